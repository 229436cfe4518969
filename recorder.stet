// Writes a whole run as one recording.

part of electrons

// A recording holds at most this many exposures.
const max_exposures = 0xffff_ffff

// Why a recording takes no more: it's `:finished`, or it's `:full` and has no number left.
pub type Closed = finished | full

Closed is Shown {
  fn text(self) -> Text {
    match self {
      :finished => "the recording is finished"
      :full => "the recording has {max_exposures} exposures, and can't hold more"
    }
  }
}

// A model's width and height aren't the recording's.
pub data WrongDetector { expected: (Side, Side), actual: (Side, Side) }

WrongDetector is Shown {
  fn text(self) -> Text {
    "the model is {@actual.0} x {@actual.1}, and the recording is {@expected.0} x {@expected.1}"
  }
}

// Each step returns the bytes to append to the recording. One that fails changes nothing.
pub type Recorder { model: Model, count: u32, offset: steps.Offset, is_finished: Bool }

// Returns a recorder, and the recording's first bytes.
pub fn Recorder.start(take model: Model) -> (Recorder, List<u8>) {
  saved = model.to_bytes()
  var recorder = Recorder { model, count: 0, offset: 0, is_finished: false }
  bytes = recorder.write(:start, saved)
  (recorder, bytes)
}

// How many exposures have been added, which is the next one's number.
pub fn Recorder.exposure_count(self) -> Size { @count }

pub fn Recorder.add(edit self, exposure: [u16]) -> List<u8> fails Closed | WrongSize {
  @check_room()
  @write_packet(@model.encode(exposure))
}

// Adds an exposure that the current model has already encoded, and gives the same bytes as `add`.
pub fn Recorder.add_packet(edit self, packet: [u8]) -> List<u8> fails Closed | BadPacket {
  @check_room()
  @model.check_checksum(packet)
  @write_packet(packet)
}

// Uses another model for the exposures that follow.
pub fn Recorder.switch(edit self, take model: Model) -> List<u8> fails Closed | WrongDetector {
  if @is_finished { fail Closed.finished }
  (expected, actual) = (@model.sides(), model.sides())
  if actual != expected { fail WrongDetector { expected, actual } }

  @model = model
  @write(:switch, @model.to_bytes())
}

pub fn Recorder.finish(edit self) -> List<u8> fails Closed {
  if @is_finished { fail Closed.finished }
  @is_finished = true
  @write(:finish, [])
}

fn Model.sides(self) -> (Side, Side) { (@width(), @height()) }

fn Recorder.check_room(self) fails Closed {
  if @is_finished { fail :finished }
  if @count == max_exposures { fail :full }
}

fn Recorder.write_packet(edit self, packet: [u8]) -> List<u8> {
  require @count < max_exposures

  bytes = @write(:exposure, packet)
  @count += 1
  bytes
}

fn Recorder.write(edit self, kind: steps.Kind, payload: [u8]) -> List<u8> {
  bytes = steps.write(kind, @count, payload, @offset)
  @offset = (@offset + bytes.size) % steps.modulus
  bytes
}
