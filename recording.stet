// Reads any exposure of a recording, even one that's cut or damaged.

part of electrons

pub data NotARecording {}

NotARecording is Shown {
  fn text(self) -> Text { "the bytes hold no undamaged start or switch of a recording" }
}

// `:out_of_range` means that the recording has no such number. `:damaged` means that it does, but
// that the exposure's bytes or its model's are lost.
pub type BadExposure = out_of_range | damaged

BadExposure is Shown {
  fn text(self) -> Text {
    match self {
      :out_of_range => "the recording has no exposure of that number"
      :damaged => "the exposure or its model is damaged"
    }
  }
}

// An index of a recording's bytes, which it borrows. It never changes, so many threads can read at
// once.
pub type Recording {
  grid: Grid,
  count: Size,
  has_finish: Bool,
  models: List<Model>,

  // It isn't a list by number, since a few bytes can say that there are billions of exposures.
  entries: Map<Int, Entry>,
}
  claim every model in @models { model.scheme.grid == @grid }
  claim every _, entry in @entries {
    if entry is :agreed(packet) { packet.model < @models.size }
  }

// What was found under a number. Two packets that differ can't both be right, so then the number is
// `:disputed`, and gives neither. It has no entry if no packet with a right checksum was found.
type Entry = agreed(Packet) | disputed

// `model` is a position in the recording's models.
type Packet { model: Size, bytes: [u8] }

pub fn Recording.open(bytes: [u8]) -> Recording fails NotARecording {
  spec found = search.find_steps(bytes)
  claim never panics
  claim terminates
  claim if succeeds { result.is_index_of(bytes, found) } else { has_nothing_to_read(bytes, found) }

  Survey { recording, .. } = Survey.of(bytes)
  recording
}

// What one pass over a recording's steps finds. Opening keeps only the recording. The rest is for
// `Recorder.resume`, which could otherwise learn it only by checking every packet again.
type Survey {
  recording: Recording,
  found: List<Step>,

  // The position of the last start or switch's model among the recording's, unless that's lost.
  latest_model: Size?,

  // Whether some number has its packet only from a step that has moved.
  has_moved_exposure: Bool,
}
  claim if @latest_model is some(position) { position < @recording.models.size }

fn Survey.of(bytes: [u8]) -> Survey fails NotARecording {
  spec all = search.find_steps(bytes)
  claim never panics
  claim terminates
  claim if succeeds {
    result.recording.is_index_of(bytes, all)
  } else {
    has_nothing_to_read(bytes, all)
  }

  claim if succeeds { result.ends_as(bytes, all) }
  claim if succeeds {
    if result.has_moved_exposure {
      any step in all { step.shift != 0 }
    } else {
      are_in_place(all, result.recording.entries)
    }
  }

  found = search.find_steps(bytes)
  var shelf = Shelf {}, entries = Map<Int, Entry>(), current: Size? = none, count = 0
  var has_moved_exposure = false
  for at, step in found {
    invariant shelf.has_at(current, saved_before(bytes, found, at))
    invariant are_recorded(bytes, found, shelf.models, entries)
    invariant every number: Int {
      if entries.has(number) {
        number < count and any before in 0..at { is_numbered(found[before], number) }
      }
    }

    invariant every before in 0..at, model: Model {
      if is_readable(bytes, found, before, model) {
        shelf.models.size > 0
          and (not shelf.suits(model)
            or is_entered(
              shelf.models,
              entries,
              found[before].number,
              model,
              payload_of(bytes, found[before]),
            ))
      }
    }

    payload = step.payload(bytes)
    count = max(count, step.count_after())
    match step.kind {
      :start | :switch => current = shelf.load(payload)
      :exposure => if current is some(model) and shelf.models[model].owns(payload) {
        if step.shift != 0 and not entries.has(step.number) { has_moved_exposure = true }
        enter(step.number, Packet { model, bytes: payload }, edit entries)
      }
      :finish => {}
    }
  }

  // A model that has moved still gives the width and height.
  if shelf.models.is_empty() {
    _ = search.model_steps(bytes).any(step => shelf.load(step.payload(bytes)) is not none)
  }

  detector = (shelf.models.first() else fail NotARecording {}).scheme.grid
  has_finish = found.last()?.kind == :finish
  recording = Recording { grid: detector, count, has_finish, models: take shelf.models, entries }
  Survey { recording, found, latest_model: current, has_moved_exposure }
}

spec fn Recording.is_index_of(self, bytes: [u8], found: [Step]) -> Bool {
  @has_finish == (found.last()?.kind == :finish)
    // Each packet is from a step with its number, and has the model that was saved last before it.
    and are_recorded(bytes, found, @models, @entries)
    // Such a packet is always there, unless another step has its number or its model is for another
    // detector.
    and every number: Int, model: Model, packet: List<u8> {
      if is_recorded(bytes, found, number, model, packet) and is_unique(found, number) {
        model.scheme.grid != @grid or @holds(number, model, packet)
      }
    }
}

// Whether the latest model is damaged, and so is that of any number that has just one step.
spec fn has_nothing_to_read(bytes: [u8], found: [Step]) -> Bool {
  (every model: Model {
    not model.is_saved_as(saved_before(bytes, found, found.size))
  })
    and every number: Int, model: Model, packet: List<u8> {
      not (is_recorded(bytes, found, number, model, packet) and is_unique(found, number))
    }
}

fn enter(number: Int, packet: Packet, edit entries: Map<Int, Entry>) {
  from packet
  claim entries.has(number)
    and if entries[number] is :agreed(known) { known == packet } else { (old entries).has(number) }
  claim every other: Int {
    other == number or entries.get(other) == (old entries).get(other)
  }

  edit entry = entries.get_or_insert(number, :agreed(packet))
  if entry != :agreed(packet) { entry = :disputed }
}

// A recording's models. Each takes some 100 KB once it's loaded, so one that recurs is shared.
type Shelf { models: List<Model> = [], positions: Map<List<u8>, Size> = Map() }
  claim every model in @models { model.scheme.grid == @models[0].scheme.grid }
  claim every saved, position in @positions {
    position < @models.size and @models[position].is_saved_as(saved) and every model: Model {
      if model.is_saved_as(saved) { identical(@models[position], model) }
    }
  }

// Returns the model's position, or none if it's damaged or isn't for the same detector as the
// first.
fn Shelf.load(edit self, saved: [u8]) -> Size? {
  claim never panics
  claim terminates
  claim @models.size >= old @models.size
  claim every position, model in old @models { identical(@models[position], model) }
  claim @has_at(result, saved)

  if @positions.get(saved) is some(position) { return position }
  model = Model.from_bytes(saved) catch _ { return none }
  if @models.first() is some(first) and first.sides() != model.sides() { return none }

  position = @models.size
  @positions[copy saved] = position
  @models.push(model)
  position
}

pub fn Recording.width(self) -> Side { @grid.width }
pub fn Recording.height(self) -> Side { @grid.height }

// It counts those that are damaged too.
pub fn Recording.exposure_count(self) -> Size { @count }
pub fn Recording.is_finished(self) -> Bool { @has_finish }

pub fn Recording.read(self, number: Int) -> List<u16> fails BadExposure {
  claim never panics
  claim terminates
  claim (fails :out_of_range) == not (0 <= number < @exposure_count())
  claim if succeeds { result.size == @width() * @height() }
  claim if succeeds { @entries.get(number) is some(:agreed(_)) }
  claim every model: Model, packet: List<u8>, sent: List<u16> {
    if @holds(number, model, packet) and model.is_coding_of(packet, sent) {
      succeeds and result == sent
    }
  }

  found = @packet(number)
  @models[found.model].decode(found.bytes) catch _ { fail BadExposure.damaged }
}

// Reads into a buffer that's reused, whatever it held. A failure leaves the buffer alone, unless
// the packet is malformed despite a right checksum.
pub fn Recording.read_into(self, number: Int, edit exposure: [u16]) fails BadExposure | WrongSize {
  claim never panics
  claim terminates
  claim if exposure.size != @width() * @height() {
    fails WrongSize and exposure == old exposure
  } else {
    (fails :out_of_range) == not (0 <= number < @exposure_count())
  }

  claim if succeeds { @entries.get(number) is some(:agreed(_)) }
  claim every model: Model, packet: List<u8>, sent: List<u16> {
    if @holds(number, model, packet)
        and model.is_coding_of(packet, sent)
        and exposure.size == sent.size {
      succeeds and exposure == sent
    }
  }

  check_size(@grid, exposure)
  found = @packet(number)
  @models[found.model].decode_into(found.bytes, edit exposure) catch _ { fail BadExposure.damaged }
}

fn Recording.packet(self, number: Int) -> Packet fails BadExposure {
  if number < 0 or number >= @count { fail :out_of_range }
  some(:agreed(packet)) = @entries.get(number) else fail :damaged
  packet
}
