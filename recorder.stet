// Writes a whole run as one recording.

part of electrons

// A recording holds at most this many exposures.
const max_exposures = 0xffff_ffff

// Why a recording takes no more: it's `:finished`, or it's `:full` and has no number left.
pub type Closed = finished | full

Closed is Shown {
  fn text(self) -> Text {
    match self {
      :finished => "the recording is finished"
      :full => "the recording has {max_exposures} exposures, and can't hold more"
    }
  }
}

// A model's width and height aren't the recording's.
pub data WrongDetector { expected: (Side, Side), actual: (Side, Side) }

WrongDetector is Shown {
  fn text(self) -> Text {
    "the model is {@actual.0} x {@actual.1}, and the recording is {@expected.0} x {@expected.1}"
  }
}

// Why damage keeps a recording from being resumed, though it opens.
pub type TooDamaged = model_lost | out_of_step

TooDamaged is Shown {
  fn text(self) -> Text {
    match self {
      :model_lost => "the recording's latest model is damaged"
      :out_of_step => "the recording has steps out of place, which going on could lose"
    }
  }
}

// Each step returns the bytes to append to the recording. One that fails changes nothing.
pub type Recorder { model: Model, count: u32, offset: steps.Offset, is_finished: Bool }

// Returns a recorder, and the recording's first bytes.
pub fn Recorder.start(take model: Model) -> (Recorder, List<u8>) {
  claim never panics
  claim terminates
  claim identical(result.0.model, model) and result.0.count == 0 and not result.0.is_finished
  claim result.1.size <= model.to_bytes().size + 64
  claim steps.is_step_of(result.1, :start, 0, model.to_bytes(), 0)
    and result.0.offset == result.1.size % steps.modulus

  saved = model.to_bytes()
  var recorder = Recorder { model, count: 0, offset: 0, is_finished: false }
  bytes = recorder.write(:start, saved)
  (recorder, bytes)
}

// Goes on with the unfinished recording that's in these bytes, which are its whole file. Returns a
// recorder, and the bytes to append before its first step's.
pub fn Recorder.resume(bytes: [u8]) -> (Recorder, List<u8>)
    fails NotARecording | Closed | TooDamaged {
  claim never panics
  claim terminates
  claim if succeeds {
    result.0.exposure_count() == Recording.open(bytes).exposure_count()
      and not result.0.is_finished
      and result.1.size <= result.0.model.to_bytes().size + 64
  }

  spec found = search.find_steps(bytes)
  claim if succeeds {
    result.0.model.is_saved_as(saved_before(bytes, found, found.size))
  }

  claim fails NotARecording or (fails :finished) == (found.last()?.kind == :finish)

  // It isn't refused if it ends with a step that's in place, its latest model loads, and no later
  // switch was passed over.
  claim every model: Model {
    if ends_between_steps(bytes, found)
        and not switches.passes_over_one(bytes, found)
        and model.is_saved_as(saved_before(bytes, found, found.size)) {
      succeeds or not Recording.open(bytes).could_take(model)
    }
  }

  // Its filler never completes a step that was cut off.
  claim every file: List<u8> {
    if succeeds
        and file == bytes + result.1.first_items(filler.size)
        and found.last() is some(last) {
      filler.completes_nothing(file, bytes.size, last)
    }
  }

  // The next step is in place, so it's found whatever becomes of the others.
  claim if succeeds {
    result.0.offset == (bytes.size + result.1.size) % steps.modulus
  }

  // So is its model, which the first bytes give again if it has moved.
  claim if succeeds {
    if found.last_where(search.has_model)?.shift == 0 {
      result.1.size <= filler.size
    } else {
      result.0.has_switched(bytes.size, result.1)
    }
  }

  // So is each exposure that reads.
  claim if succeeds { are_in_place(found, Recording.open(bytes).entries) }

  survey = Survey.of(bytes)
  recording = survey.recording
  if recording.is_finished() { fail Closed.finished }
  count = u32.of(recording.count) else fail Closed.full
  (some(last), some(latest)) =
    (survey.found.last(), survey.latest_model) else fail TooDamaged.model_lost

  model = recording.models[latest]
  if switches.has_damaged(bytes, survey.found, model.fingerprint) { fail TooDamaged.model_lost }

  // A step that's in place hides all those before it that have moved.
  if survey.has_moved_exposure { fail TooDamaged.out_of_step }
  if pairs.has_uncounted(bytes, last.end, count) { fail TooDamaged.out_of_step }

  var first_bytes = filler.choose(bytes, last) else fail TooDamaged.out_of_step
  offset = (bytes.size + first_bytes.size) % steps.modulus
  var recorder = Recorder { model, count, offset, is_finished: false }
  if survey.found.last_where(search.has_model)?.shift != 0 {
    first_bytes += recorder.write(:switch, model.to_bytes())
  }

  (recorder, first_bytes)
}

// How many exposures the recording has, which is the next one's number.
pub fn Recorder.exposure_count(self) -> Size { @count }

pub fn Recorder.add(edit self, exposure: [u16]) -> List<u8> fails Closed | WrongSize {
  claim never panics
  claim terminates
  claim succeeds == ((old self).has_room() and exposure.size == @model.width() * @model.height())
  claim if fails { identical(self, old self) }
  claim if succeeds {
    @count == old @count + 1 and identical(@model, old @model) and not @is_finished
  }

  claim if succeeds {
    @has_written(old self, result, :exposure, @model.encode(exposure))
  }

  @check_room()
  @write_packet(@model.encode(exposure))
}

// Adds an exposure that the current model has already encoded, and gives the same bytes as `add`.
pub fn Recorder.add_packet(edit self, packet: [u8]) -> List<u8> fails Closed | BadPacket {
  claim never panics
  claim terminates
  claim succeeds == ((old self).has_room() and @model.has_checksum(packet))
  claim if fails { identical(self, old self) }
  claim if succeeds {
    @count == old @count + 1 and identical(@model, old @model) and not @is_finished
  }

  claim if succeeds {
    result.size <= packet.size + if packet.size <= 1 << 20 { 12 } else { 16 }
  }

  claim if succeeds { @has_written(old self, result, :exposure, packet) }

  @check_room()
  @model.check_checksum(packet)
  @write_packet(packet)
}

// Uses another model for the exposures that follow.
pub fn Recorder.switch(edit self, take model: Model) -> List<u8> fails Closed | WrongDetector {
  claim never panics
  claim terminates
  claim succeeds == (not old @is_finished and model.scheme.grid == old @model.scheme.grid)
  claim if fails { identical(self, old self) }
  claim if succeeds {
    identical(@model, model) and @count == old @count and not @is_finished
  }

  claim if succeeds { result.size <= model.to_bytes().size + 64 }
  claim if succeeds { @has_written(old self, result, :switch, model.to_bytes()) }

  if @is_finished { fail Closed.finished }
  (expected, actual) = (@model.sides(), model.sides())
  if actual != expected { fail WrongDetector { expected, actual } }

  @model = model
  @write(:switch, @model.to_bytes())
}

pub fn Recorder.finish(edit self) -> List<u8> fails Closed {
  claim never panics
  claim terminates
  claim fails == old @is_finished and @is_finished
  claim if fails { identical(self, old self) } else { result.size <= 64 }
  claim if succeeds { @has_written(old self, result, :finish, []) }

  if @is_finished { fail Closed.finished }
  @is_finished = true
  @write(:finish, [])
}

fn Model.sides(self) -> (Side, Side) { (@width(), @height()) }

// Whether these bytes are the step that follows what was written before.
spec fn Recorder.has_written(
  self,
  before: Recorder,
  bytes: [u8],
  kind: steps.Kind,
  payload: [u8],
) -> Bool {
  steps.is_step_of(bytes, kind, before.count, payload, before.offset)
    and @offset == (before.offset + bytes.size) % steps.modulus
}

// Whether these bytes, at this offset, are any filler and then a switch to the recorder's model.
spec fn Recorder.has_switched(self, offset: Int, bytes: [u8]) -> Bool {
  saved = @model.to_bytes()
  start = bytes.size - steps.header_size(:switch, saved.size) - saved.size
  0 <= start <= filler.size
    and steps.is_step_of(bytes[start..], :switch, @count, saved, (offset + start) % steps.modulus)
}

spec fn Recorder.has_room(self) -> Bool { not @is_finished and @count < (1 << 32) - 1 }

fn Recorder.check_room(self) fails Closed {
  if @is_finished { fail :finished }
  if @count == max_exposures { fail :full }
}

fn Recorder.write_packet(edit self, packet: [u8]) -> List<u8> {
  require @count < max_exposures

  bytes = @write(:exposure, packet)
  @count += 1
  bytes
}

fn Recorder.write(edit self, kind: steps.Kind, payload: [u8]) -> List<u8> {
  bytes = steps.write(kind, @count, payload, @offset)
  @offset = (@offset + bytes.size) % steps.modulus
  bytes
}
