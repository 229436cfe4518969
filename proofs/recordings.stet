// The terms in which a recording's index is compared with the steps that were found.

part of electrons

// The payload of the last start or switch among the first steps.
spec fn saved_before(bytes: [u8], found: [Step], count: Int) -> [u8] {
  claim result.size <= bytes.size

  step = found.get(count - 1) else return []
  if search.has_model(step) {
    payload_of(bytes, step)
  } else {
    saved_before(bytes, found, count - 1)
  }
}

spec fn payload_of(bytes: [u8], step: Step) -> [u8] {
  bytes.slice(step.payload_start, step.end) else []
}

// Whether a step has this number and this packet, and this is the model that was saved before it.
spec fn is_recorded(bytes: [u8], found: [Step], number: Int, model: Model, packet: [u8]) -> Bool {
  any at, step in found {
    is_numbered(step, number)
      and payload_of(bytes, step) == packet
      and model.is_saved_as(saved_before(bytes, found, at))
      and model.has_checksum(packet)
  }
}

spec fn is_numbered(step: Step, number: Int) -> Bool {
  step.kind == :exposure and step.number == number
}

spec fn is_unique(found: [Step], number: Int) -> Bool {
  every first in 0..found.size, second in 0..first {
    not (is_numbered(found[first], number) and is_numbered(found[second], number))
  }
}

spec fn are_recorded(
  bytes: [u8],
  found: [Step],
  models: [Model],
  entries: Map<Int, Entry>,
) -> Bool {
  every number, entry in entries {
    if entry is :agreed(packet) {
      packet.model < models.size
        and is_recorded(bytes, found, number, models[packet.model], packet.bytes)
    }
  }
}

// Whether each number that has an entry has a step in place.
spec fn are_in_place(found: [Step], entries: Map<Int, Entry>) -> Bool {
  every number: Int {
    if entries.has(number) {
      any step in found { is_numbered(step, number) and step.shift == 0 }
    }
  }
}

// Whether the step at this position is the only one with its number, and is this model's packet.
spec fn is_readable(bytes: [u8], found: [Step], at: Int, model: Model) -> Bool {
  step = found.get(at) else return false
  step.kind == :exposure
    and is_unique(found, step.number)
    and model.is_saved_as(saved_before(bytes, found, at))
    and model.has_checksum(payload_of(bytes, step))
}

spec fn is_entered(
  models: [Model],
  entries: Map<Int, Entry>,
  number: Int,
  model: Model,
  packet: [u8],
) -> Bool {
  entries.get(number) is some(:agreed(known))
    and known.model < models.size
    and identical(models[known.model], model)
    and known.bytes == packet
}

spec fn Recording.holds(self, number: Int, model: Model, packet: [u8]) -> Bool {
  0 <= number < @count and is_entered(@models, @entries, number, model, packet)
}

// Whether it has these steps, and its latest model is the one that was saved last.
// That's lost only if it's damaged or for another detector.
spec fn Survey.ends_as(self, bytes: [u8], found: [Step]) -> Bool {
  saved = saved_before(bytes, found, found.size)
  if @found != found or saved.size > 1 << 48 { return false }
  if @latest_model is some(position) { return @recording.models[position].is_saved_as(saved) }
  every model: Model {
    not model.is_saved_as(saved) or model.scheme.grid != @recording.grid
  }
}

spec fn Shelf.suits(self, model: Model) -> Bool {
  @models.size > 0 and model.scheme.grid == @models[0].scheme.grid
}

// Whether this is where a saved model is. It's none only if that's damaged or for another detector.
spec fn Shelf.has_at(self, place: Size?, saved: [u8]) -> Bool {
  if saved.size > 1 << 48 { return false }
  if place is some(position) {
    position < @models.size and @models[position].is_saved_as(saved) and every model: Model {
      if model.is_saved_as(saved) { identical(@models[position], model) }
    }
  } else {
    every model: Model {
      if model.is_saved_as(saved) { @models.size > 0 and not @suits(model) }
    }
  }
}
