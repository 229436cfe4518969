// Writes a whole run as one recording.

part of electrons

// A recording holds at most this many exposures.
const max_exposures = 0xffff_ffff

// Why a recording takes no more: it's `:finished`, or it's `:full` and has no number left.
pub type Closed = finished | full

Closed is Shown {
  fn text(self) -> Text {
    match self {
      :finished => "the recording is finished"
      :full => "the recording has {max_exposures} exposures, and can't hold more"
    }
  }
}

// A model's width and height aren't the recording's.
pub data WrongDetector { expected: (Side, Side), actual: (Side, Side) }

WrongDetector is Shown {
  fn text(self) -> Text {
    "the model is {@actual.0} x {@actual.1}, and the recording is {@expected.0} x {@expected.1}"
  }
}

// Each step returns the bytes to append to the recording. One that fails changes nothing.
pub type Recorder { model: Model, count: u32, offset: steps.Offset, is_finished: Bool }

// Returns a recorder, and the recording's first bytes.
pub fn Recorder.start(take model: Model) -> (Recorder, List<u8>) {
  claim never panics
  claim terminates
  claim identical(result.0.model, model) and result.0.count == 0 and not result.0.is_finished
  claim result.1.size <= model.to_bytes().size + 64
  claim steps.is_step_of(result.1, :start, 0, model.to_bytes(), 0)
    and result.0.offset == result.1.size % steps.modulus

  saved = model.to_bytes()
  var recorder = Recorder { model, count: 0, offset: 0, is_finished: false }
  bytes = recorder.write(:start, saved)
  (recorder, bytes)
}

// How many exposures the recording has, which is the next one's number.
pub fn Recorder.exposure_count(self) -> Size { @count }

pub fn Recorder.add(edit self, exposure: [u16]) -> List<u8> fails Closed | WrongSize {
  claim never panics
  claim terminates
  claim succeeds == ((old self).has_room() and exposure.size == @model.width() * @model.height())
  claim if fails { identical(self, old self) }
  claim if succeeds {
    @count == old @count + 1 and identical(@model, old @model) and not @is_finished
  }

  claim if succeeds {
    @has_written(old self, result, :exposure, @model.encode(exposure))
  }

  @check_room()
  @write_packet(@model.encode(exposure))
}

// Adds an exposure that the current model has already encoded, and gives the same bytes as `add`.
pub fn Recorder.add_packet(edit self, packet: [u8]) -> List<u8> fails Closed | BadPacket {
  claim never panics
  claim terminates
  claim succeeds == ((old self).has_room() and @model.has_checksum(packet))
  claim if fails { identical(self, old self) }
  claim if succeeds {
    @count == old @count + 1 and identical(@model, old @model) and not @is_finished
  }

  claim if succeeds {
    result.size <= packet.size + if packet.size <= 1 << 20 { 12 } else { 16 }
  }

  claim if succeeds { @has_written(old self, result, :exposure, packet) }

  @check_room()
  @model.check_checksum(packet)
  @write_packet(packet)
}

// Uses another model for the exposures that follow.
pub fn Recorder.switch(edit self, take model: Model) -> List<u8> fails Closed | WrongDetector {
  claim never panics
  claim terminates
  claim succeeds == (not old @is_finished and model.scheme.grid == old @model.scheme.grid)
  claim if fails { identical(self, old self) }
  claim if succeeds {
    identical(@model, model) and @count == old @count and not @is_finished
  }

  claim if succeeds { result.size <= model.to_bytes().size + 64 }
  claim if succeeds { @has_written(old self, result, :switch, model.to_bytes()) }

  if @is_finished { fail Closed.finished }
  (expected, actual) = (@model.sides(), model.sides())
  if actual != expected { fail WrongDetector { expected, actual } }

  @model = model
  @write(:switch, @model.to_bytes())
}

pub fn Recorder.finish(edit self) -> List<u8> fails Closed {
  claim never panics
  claim terminates
  claim fails == old @is_finished and @is_finished
  claim if fails { identical(self, old self) } else { result.size <= 64 }
  claim if succeeds { @has_written(old self, result, :finish, []) }

  if @is_finished { fail Closed.finished }
  @is_finished = true
  @write(:finish, [])
}

fn Model.sides(self) -> (Side, Side) { (@width(), @height()) }

// Whether these bytes are the step that follows what was written before.
spec fn Recorder.has_written(
  self,
  before: Recorder,
  bytes: [u8],
  kind: steps.Kind,
  payload: [u8],
) -> Bool {
  steps.is_step_of(bytes, kind, before.count, payload, before.offset)
    and @offset == (before.offset + bytes.size) % steps.modulus
}

spec fn Recorder.has_room(self) -> Bool { not @is_finished and @count < (1 << 32) - 1 }

fn Recorder.check_room(self) fails Closed {
  if @is_finished { fail :finished }
  if @count == max_exposures { fail :full }
}

fn Recorder.write_packet(edit self, packet: [u8]) -> List<u8> {
  require @count < max_exposures

  bytes = @write(:exposure, packet)
  @count += 1
  bytes
}

fn Recorder.write(edit self, kind: steps.Kind, payload: [u8]) -> List<u8> {
  bytes = steps.write(kind, @count, payload, @offset)
  @offset = (@offset + bytes.size) % steps.modulus
  bytes
}
