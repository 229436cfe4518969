// Goes on with a recording that was left unfinished.

part of electrons

// Why damage keeps a recording from being resumed, though it opens.
pub type TooDamaged = model_lost | out_of_step

TooDamaged is Shown {
  fn text(self) -> Text {
    match self {
      :model_lost => "the recording's latest model is damaged"
      :out_of_step => "the recording has steps out of place, which going on could lose"
    }
  }
}

// Goes on with the unfinished recording that's in these bytes, which are its whole file. Returns a
// recorder, and the bytes to append before its first step's.
pub fn Recorder.resume(bytes: [u8]) -> (Recorder, List<u8>)
    fails NotARecording | Closed | TooDamaged {
  spec found = search.find_steps(bytes)
  claim never panics
  claim terminates
  claim fails NotARecording or (fails :finished) == (found.last()?.kind == :finish)
  claim every model: Model {
    if ends_cleanly(bytes, found, model) { succeeds or not Recording.open(bytes).could_take(model) }
  }

  claim if succeeds {
    result.0.goes_on_from(Recording.open(bytes), bytes, found)
      and are_in_place(found, Recording.open(bytes).entries)
      and result.0.is_in_place_after(result.1, bytes, found)
      and completes_no_cut_step(result.1, bytes, found)
  }

  // If there are several reasons to refuse, the first of these is given.
  survey = Survey.of(bytes)
  count = survey.next_number()
  model = survey.undamaged_model(bytes)
  padding = survey.safe_filler(bytes)

  var recorder = Recorder {
    model,
    count,
    offset: (bytes.size + padding.size) % steps.modulus,
    is_finished: false,
  }

  first_bytes = padding + recorder.repeat_model_if_moved(survey.found)
  (recorder, first_bytes)
}

fn Survey.next_number(self) -> u32 fails Closed {
  if @recording.is_finished() { fail :finished }
  u32.of(@recording.count) else fail :full
}

// Returns the latest model, unless it or a later switch that opening passed over is damaged.
fn Survey.undamaged_model(self, bytes: [u8]) -> read Model fails TooDamaged {
  from self

  position = @latest_model else fail :model_lost
  model = @recording.models[position]
  if switches.has_damaged(bytes, @found, model.fingerprint) { fail :model_lost }
  model
}

// Returns the filler after which new steps can go, unless they could cost an exposure.
fn Survey.safe_filler(self, bytes: [u8]) -> List<u8> fails TooDamaged {
  last = @found.last() else fail :model_lost  // Without any step, there's no latest model.

  // A step that's in place hides all those before it that have moved.
  if @has_moved_exposure { fail :out_of_step }
  if pairs.has_uncounted(bytes, last.end, @recording.count) { fail :out_of_step }
  filler.choose(bytes, last) else fail :out_of_step
}

// New steps would hide the model's step too, if it has moved. Then this returns a switch to it.
fn Recorder.repeat_model_if_moved(edit self, found: [Step]) -> List<u8> {
  if found.last_where(search.has_model)?.shift == 0 { return [] }
  @write(:switch, @model.to_bytes())
}

// Whether the bytes end with a step that's in place and isn't a finish, this is their latest model,
// and no later switch was passed over.
spec fn ends_cleanly(bytes: [u8], found: [Step], model: Model) -> Bool {
  found.last() is some(last)
    and last.kind != :finish
    and last.shift == 0
    and last.end == bytes.size
    and not switches.passes_over_one(bytes, found)
    and model.is_saved_as(saved_before(bytes, found, found.size))
}

// Only forgery makes this false of a recording's own model.
spec fn Recording.could_take(self, model: Model) -> Bool {
  model.scheme.grid == @grid and @count < 1 << 32
}

// Whether it has the recording's count, and the last model that was found.
spec fn Recorder.goes_on_from(self, recording: Recording, bytes: [u8], found: [Step]) -> Bool {
  @exposure_count() == recording.exposure_count()
    and not @is_finished
    and @model.is_saved_as(saved_before(bytes, found, found.size))
}

// Whether its next step is in place, and so is found whatever becomes of the others. So is its
// model, which the first bytes give again if it has moved.
spec fn Recorder.is_in_place_after(self, first_bytes: [u8], bytes: [u8], found: [Step]) -> Bool {
  @offset == (bytes.size + first_bytes.size) % steps.modulus
    and first_bytes.size <= @model.to_bytes().size + 64
    and if found.last_where(search.has_model)?.shift == 0 {
      first_bytes.size <= filler.size
    } else {
      @has_switched(bytes.size, first_bytes)
    }
}

// Whether these bytes, at this offset, are any filler and then a switch to the recorder's model.
spec fn Recorder.has_switched(self, offset: Int, bytes: [u8]) -> Bool {
  saved = @model.to_bytes()
  start = bytes.size - steps.header_size(:switch, saved.size) - saved.size
  0 <= start <= filler.size
    and steps.is_step_of(bytes[start..], :switch, @count, saved, (offset + start) % steps.modulus)
}

// Whether the filler that the first bytes start with leaves every step that was cut off incomplete.
spec fn completes_no_cut_step(first_bytes: [u8], bytes: [u8], found: [Step]) -> Bool {
  every file: List<u8> {
    if file == bytes + first_bytes.first_items(filler.size) and found.last() is some(last) {
      filler.completes_nothing(file, bytes.size, last)
    }
  }
}
