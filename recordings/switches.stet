// Tells a damaged switch from one that was cut off, since opening passes over both if their last
// four bytes are wrong. FORMAT.md gives the rules, under "A switch that was passed over".

import ../coder/checksum
import ./filler
import ./search
import ./steps { Step, Switch }

// Whether a switch after the last model that was found is damaged, and not just cut off. `latest`
// is that model's fingerprint.
pub fn has_damaged(bytes: [u8], found: [Step], latest: u32) -> Bool {
  claim never panics
  claim terminates
  claim if result { passes_over_one(bytes, found) }

  first = found.find_last_where(search.has_model) else return false
  var verdict = Verdict { latest }
  for position in first..found.size {
    invariant if verdict.is_damaged or verdict.missed is not none { passes_over_one(bytes, found) }

    step = found[position]
    verdict.weigh_packet(bytes, step)

    var at = step.end
    while next_switch(bytes, at, next_start(bytes, found, position)) is some(switch) {
      invariant at >= step.end

      // A resumed writer's step may start inside it, after a filler.
      Step { start, end, .. } = switch.step
      resumed_after = filler.find_mark_after(bytes[start..end])
      verdict.weigh_switch(bytes, switch, was_resumed_inside: resumed_after is not none)
      at = start + (resumed_after else end - start)
    }
  }

  verdict.is_damaged
}

// What the bytes so far show of the switches that were passed over.
type Verdict {
  // The fingerprint of the last model that was found.
  latest: u32,

  // That of the last switch that was passed over, as long as a packet could show it to be damaged.
  missed: u32? = none,
  is_damaged: Bool = false,
}

// An exposure shows which model the writer went on with.
inline fn Verdict.weigh_packet(edit self, bytes: [u8], step: Step) {
  missed = @missed else return
  packet = bytes.slice(step.payload_start, step.end) else return
  if checksum.is_right(missed, packet) { @is_damaged = true }
  if checksum.is_right(@latest, packet) { (@is_damaged, @missed) = (false, none) }
}

inline fn Verdict.weigh_switch(edit self, bytes: [u8], switch: Switch, was_resumed_inside: Bool) {
  if has_damaged_end(bytes, switch, was_resumed_inside) { @is_damaged = true }

  // After a switch to the same model, packets are alike whether or not the writer went on with it.
  @missed = if switch.fingerprint == @latest { none } else { switch.fingerprint }
}

// Whether a switch is damaged, to judge by its own bytes.
fn has_damaged_end(bytes: [u8], switch: Switch, was_resumed_inside: Bool) -> Bool {
  require switch.step.end <= bytes.size

  is_one_bit_off(bytes, switch)
    or not (was_resumed_inside
      or ends_in_filler(bytes, switch)
      or may_have_wrong_header(bytes, switch))
}

// No cut leaves that, since a filler is never within a bit of what it stands in for.
fn is_one_bit_off(bytes: [u8], switch: Switch) -> Bool {
  require switch.step.end <= bytes.size

  wrong_bits(bytes, switch).count_ones() == 1
}

// Whether the model's checksum is right up to some byte, and a filler could start there.
fn ends_in_filler(bytes: [u8], switch: Switch) -> Bool {
  require switch.step.end <= bytes.size

  checksum_start = switch.step.end - checksum.size
  right_size = wrong_bits(bytes, switch).trailing_zeros() / 8
  for kept in 0..=min(right_size, checksum.size - 1) {
    if filler.could_fill(bytes[checksum_start + kept..].first_items(filler.size)) { return true }
  }

  false
}

// Damage to a header's number leaves a whole model, and damage to its size gives a wrong end. But
// the header is right if the model's other bytes give its fingerprint.
fn may_have_wrong_header(bytes: [u8], switch: Switch) -> Bool {
  require switch.step.end <= bytes.size

  saved = switch.step.payload(bytes)
  expected = checksum.expected(checksum.model_seed, saved)
  is_model_whole = checksum.stored(saved) == expected
  is_end_wrong = bytes.get(switch.step.end) is some(next) and next != steps.mark
  expected != switch.fingerprint and (is_model_whole or is_end_wrong)
}

// The bits in which the model's last four bytes differ from the fingerprint that its header gives.
fn wrong_bits(bytes: [u8], switch: Switch) -> u32 {
  require switch.step.end <= bytes.size

  bytes.load_le32(switch.step.end - checksum.size) ^ switch.fingerprint
}

// Whether a switch's header is in place among the bytes passed over since the last model found.
pub spec fn passes_over_one(bytes: [u8], found: [Step]) -> Bool {
  found.find_last_where(search.has_model) is some(first) and any position in first..found.size {
    any start in found[position].end..next_start(bytes, found, position) {
      steps.switch_at(bytes, start) is not none
    }
  }
}

// Where the step after the one at this position starts, or else where the bytes end.
fn next_start(bytes: [u8], found: [Step], position: Size) -> Size {
  found.get(position + 1)?.start else bytes.size
}

// Returns the first switch whose header is in place, of those that lie between these offsets.
fn next_switch(bytes: [u8], from: Size, to: Size) -> Switch? {
  claim never panics
  claim terminates
  claim if result is some(Switch { step, .. }) {
    from <= step.start < to
      and step.end <= bytes.size
      and steps.switch_at(bytes, step.start) == result
  }

  for start in steps.marks(bytes.first_items(to), from) {
    if steps.switch_at(bytes, start) is some(switch) and switch.step.end <= to { return switch }
  }

  none
}
