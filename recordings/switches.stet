// Looks among the bytes that opening passed over for signs of something that resuming would lose.

import ../coder/checksum
import ./filler
import ./search
import ./steps { Step, Switch }

// Whether a switch after the last model that was found is damaged, and not just cut off. `latest`
// is that model's fingerprint. A search misses a switch whose last four bytes are wrong.
pub fn has_damaged_switch(bytes: [u8], found: [Step], latest: u32) -> Bool {
  claim never panics
  claim terminates
  claim if result { passes_over_switch(bytes, found) }

  first = found.find_last_where(search.has_model) else return false

  // `missed` is the fingerprint of the last switch that was passed over.
  var is_damaged = false, missed = latest
  for position in first..found.size {
    invariant if is_damaged or missed != latest { passes_over_switch(bytes, found) }

    step = found[position]

    // An exposure shows which model the writer went on with.
    if missed != latest and bytes.slice(step.payload_start, step.end) is some(packet) {
      if checksum.is_right(missed, packet) { is_damaged = true }
      if checksum.is_right(latest, packet) { (is_damaged, missed) = (false, latest) }
    }

    var at = step.end
    while next_switch(bytes, at, gap_end(bytes, found, position)) is some(switch) {
      invariant at >= step.end

      // A resumed writer's step may start inside it, after a filler.
      Step { start, end, .. } = switch.step
      resumed_after = filler.find_mark_after(bytes[start..end])
      if has_damaged_end(bytes, switch, resumed_after is not none) { is_damaged = true }
      missed = switch.fingerprint
      at = start + (resumed_after else end - start)
    }
  }

  is_damaged
}

// Whether a switch's header is in place in a gap after the last model that was found.
pub spec fn passes_over_switch(bytes: [u8], found: [Step]) -> Bool {
  found.find_last_where(search.has_model) is some(first) and any position in first..found.size {
    any start in found[position].end..gap_end(bytes, found, position) {
      steps.switch_at(bytes, start) is not none
    }
  }
}

fn gap_end(bytes: [u8], found: [Step], position: Size) -> Size {
  found.get(position + 1)?.start else bytes.size
}

// Returns the first switch whose header is in place, of those that lie between these offsets.
fn next_switch(bytes: [u8], from: Size, to: Size) -> Switch? {
  claim never panics
  claim terminates
  claim if result is some(Switch { step, .. }) {
    from <= step.start < to
      and step.payload_start + checksum.size <= step.end <= bytes.size
      and steps.switch_at(bytes, step.start) == result
  }

  for start in steps.marks(bytes.first_items(to), from) {
    if steps.switch_at(bytes, start) is some(switch) and switch.step.end <= to { return switch }
  }

  none
}

// Whether a switch's model ends in bytes that no cut and fillers would leave.
fn has_damaged_end(bytes: [u8], switch: Switch, has_filler_inside: Bool) -> Bool {
  require switch.step.payload_start + checksum.size <= switch.step.end <= bytes.size

  end = switch.step.end
  stored = bytes.load_le32(end - checksum.size)
  wrong_bits = stored ^ switch.fingerprint

  // A filler is never within a bit of what it stands in for.
  if wrong_bits.count_ones() == 1 { return true }
  if has_filler_inside { return false }
  for kept in 0..=min(checksum.size - 1, wrong_bits.trailing_zeros() / 8) {
    if filler.could_fill(bytes[end - checksum.size + kept..].first_items(filler.size)) {
      return false
    }
  }

  // Damage to the header's number leaves a whole model, and to its size a wrong end.
  actual = checksum.expected(checksum.model_seed, switch.step.payload(bytes))
  actual == switch.fingerprint
    or (actual != stored and (end == bytes.size or bytes[end] == steps.mark))
}
