// The package's promises that take several calls to state. This file has no `pub module` line, so
// the package's users can't import it.

import ./electrons { Model, Recorder }

// Every count comes back, from any model, however unlike its training the exposure is.
pub fn round_trip(model: Model, exposure: [u16]) -> List<u16> {
  require exposure.size == model.width() * model.height()
  claim succeeds and result == exposure

  model.decode(model.encode(exposure))
}

// So it does in a buffer that's reused, whatever that held.
pub fn round_trip_into(model: Model, exposure: [u16], edit buffer: [u16]) {
  require exposure.size == buffer.size == model.width() * model.height()
  claim succeeds and buffer == exposure

  model.decode_into(model.encode(exposure), edit buffer)
}

// A saved model loads as the same model, down to its last table.
pub fn reloaded(model: Model) -> Model {
  claim succeeds and identical(result, model)

  Model.from_bytes(model.to_bytes())
}

// So a receiver needs nothing but the saved model and the packet.
pub fn sent_with_model(model: Model, exposure: [u16]) -> List<u16> {
  require exposure.size == model.width() * model.height()
  claim succeeds and result == exposure

  reloaded(model).decode(model.encode(exposure))
}

// Adding an exposure's packet gives the same bytes as adding the exposure, at any point in a run.
pub fn added_both_ways(take recorder: Recorder, model: Model, exposure: [u16]) -> Bool {
  claim if succeeds { result }

  _ = recorder.switch(model)
  var twin = copy recorder
  recorder.add(exposure) == twin.add_packet(model.encode(exposure))
}
