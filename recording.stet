// Reads any exposure of a recording, even one that's cut or damaged.

part of electrons

pub data NotARecording {}

NotARecording is Shown {
  fn text(self) -> Text { "the bytes hold no undamaged start or switch of a recording" }
}

// `:out_of_range` means that the recording has no such number. `:damaged` means that it does, but
// that the exposure's bytes or its model's are lost.
pub type BadExposure = out_of_range | damaged

BadExposure is Shown {
  fn text(self) -> Text {
    match self {
      :out_of_range => "the recording has no exposure of that number"
      :damaged => "the exposure or its model is damaged"
    }
  }
}

// An index of a recording's bytes, which it borrows. It never changes, so many threads can read at
// once.
pub type Recording {
  grid: Grid,
  count: Size,
  has_finish: Bool,
  models: List<Model>,

  // It isn't a list by number, since a few bytes can say that there are billions of exposures.
  entries: Map<Int, Entry?>,
}
  claim every model in @models { model.scheme.grid == @grid }
  claim every _, known in @entries {
    if known is some(entry) { entry.model < @models.size }
  }

// `model` is a position in the recording's models.
type Entry { model: Size, packet: [u8] }

pub fn Recording.open(bytes: [u8]) -> Recording fails NotARecording {
  claim never panics
  claim terminates

  // Each packet is from a step with its number, and has the model that was saved last before it.
  claim if succeeds {
    every number, known in result.entries {
      if known is some(entry) {
        is_recorded(
          bytes,
          search.find_steps(bytes),
          number,
          result.models[entry.model],
          entry.packet,
        )
      }
    }
  }

  found = search.find_steps(bytes)
  var shelf = Shelf {}, entries = Map<Int, Entry?>(), current: Size? = none, count = 0
  for at, step in found {
    invariant if current is some(model) {
      model < shelf.models.size and shelf.models[model].is_saved_as(saved_before(bytes, found, at))
    }

    invariant every number, known in entries {
      if known is some(entry) {
        entry.model < shelf.models.size
          and is_recorded(bytes, found, number, shelf.models[entry.model], entry.packet)
      }
    }

    payload = step.payload(bytes)
    count = max(count, step.count_after())
    match step.kind {
      :start | :switch => current = shelf.load(payload)
      :exposure => if current is some(model) and shelf.models[model].owns(payload) {
        enter(step.number, Entry { model, packet: payload }, edit entries)
      }
      :finish => {}
    }
  }

  // A model that has moved still gives the width and height.
  if shelf.models.is_empty() {
    _ = search.model_steps(bytes).any(step => shelf.load(step.payload(bytes)) is not none)
  }

  detector = (shelf.models.first() else fail NotARecording {}).scheme.grid
  has_finish = found.last()?.kind == :finish
  Recording { grid: detector, count, has_finish, models: take shelf.models, entries }
}

// The payload of the last start or switch among the first steps.
spec fn saved_before(bytes: [u8], found: [Step], count: Int) -> [u8] {
  claim result.size <= bytes.size

  step = found.get(count - 1) else return []
  if search.has_model(step) {
    payload_of(bytes, step)
  } else {
    saved_before(bytes, found, count - 1)
  }
}

spec fn payload_of(bytes: [u8], step: Step) -> [u8] {
  bytes.slice(step.payload_start, step.end) else []
}

spec fn is_recorded(bytes: [u8], found: [Step], number: Int, model: Model, packet: [u8]) -> Bool {
  any at, step in found {
    step.kind == :exposure
      and step.number == number
      and payload_of(bytes, step) == packet
      and model.is_saved_as(saved_before(bytes, found, at))
      and model.has_checksum(packet)
  }
}

fn Model.owns(self, packet: [u8]) -> Bool {
  @check_checksum(packet) catch _ { return false }
  true
}

// Two packets that differ can't both be right, so then their number gives neither.
fn enter(number: Int, entry: Entry, edit entries: Map<Int, Entry?>) {
  from entry

  edit known = entries.get_or_insert(number, entry)
  if known != entry { known = none }
}

// A recording's models. Each takes some 100 KB once it's loaded, so one that recurs is shared.
type Shelf { models: List<Model> = [], positions: Map<List<u8>, Size> = Map() }
  claim every model in @models { model.scheme.grid == @models[0].scheme.grid }
  claim every saved, position in @positions {
    position < @models.size and @models[position].is_saved_as(saved)
  }

// Returns the model's position, or none if it's damaged or isn't for the same detector as the
// first.
fn Shelf.load(edit self, saved: [u8]) -> Size? {
  claim never panics
  claim terminates
  claim @models.size >= old @models.size
  claim every position, model in old @models { identical(@models[position], model) }
  claim if result is some(position) {
    position < @models.size and @models[position].is_saved_as(saved)
  }

  if @positions.get(saved) is some(position) { return position }
  model = Model.from_bytes(saved) catch _ { return none }
  if @models.first() is some(first) and first.sides() != model.sides() { return none }

  position = @models.size
  @positions[copy saved] = position
  @models.push(model)
  position
}

pub fn Recording.width(self) -> Side { @grid.width }
pub fn Recording.height(self) -> Side { @grid.height }

// It counts those that are damaged too.
pub fn Recording.exposure_count(self) -> Size { @count }
pub fn Recording.is_finished(self) -> Bool { @has_finish }

pub fn Recording.read(self, number: Int) -> List<u16> fails BadExposure {
  claim never panics
  claim terminates
  claim (fails :out_of_range) == not (0 <= number < @exposure_count())
  claim if succeeds { result.size == @width() * @height() }

  entry = @entry(number)
  @models[entry.model].decode(entry.packet) catch _ { fail BadExposure.damaged }
}

// Reads into a buffer that's reused, whatever it held. A failure leaves the buffer alone, unless
// the packet is malformed despite a right checksum.
pub fn Recording.read_into(self, number: Int, edit exposure: [u16]) fails BadExposure | WrongSize {
  claim never panics
  claim terminates
  claim if exposure.size != @width() * @height() {
    fails WrongSize and exposure == old exposure
  } else {
    (fails :out_of_range) == not (0 <= number < @exposure_count())
  }

  check_size(@grid, exposure)
  entry = @entry(number)
  @models[entry.model].decode_into(entry.packet, edit exposure) catch _ { fail BadExposure.damaged }
}

fn Recording.entry(self, number: Int) -> Entry fails BadExposure {
  if number < 0 or number >= @count { fail :out_of_range }
  some(some(entry)) = @entries.get(number) else fail :damaged
  entry
}
