// Looks past the last step that opening found for two whole exposures that lie end to end. Resuming
// would give their numbers out again. FORMAT.md gives the rules, under "An uncounted pair".

import ../coder/checksum
import ./search
import ./steps { Step }

// Whether two whole exposures lie end to end from this offset on, with numbers of at least `count`.
pub fn has_uncounted(bytes: [u8], from: Size, count: Size) -> Bool {
  claim never panics
  claim terminates
  claim if from >= bytes.size { not result }

  var allowance = Allowance.for_tail(bytes, from), models = Models {}
  for start in steps.marks(bytes, from) {
    pair = uncounted_pair_at(bytes, start, count) else continue
    if pair.has_moved_together() { return true }

    if not allowance.spend(pair.size()) { continue }
    fingerprint = models.fingerprint_before(bytes, start) else continue
    if pair.has_right_checksums(bytes, fingerprint) and not pair.has_flipped_headers(bytes) {
      return true
    }
  }

  false
}

// What seem to be two exposures, of which the second starts where the first ends.
data Pair { first: Step, second: Step } where first.end == second.start

inline fn uncounted_pair_at(bytes: [u8], start: Size, count: Size) -> Pair? {
  first = try steps.step_at(bytes, start)
  if not is_uncounted(first, count) { return none }
  second = try steps.step_at(bytes, first.end)
  if not is_uncounted(second, count) { return none }
  Pair { first, second }
}

fn is_uncounted(step: Step, count: Size) -> Bool { step.kind == :exposure and step.number >= count }

fn Pair.size(self) -> Size { @second.end - @first.start }

// Steps that were written in a row vouch for each other, even if their model is gone.
fn Pair.has_moved_together(self) -> Bool {
  @second.shift == @first.shift and @second.number == @first.count_after()
}

fn Pair.has_right_checksums(self, bytes: [u8], fingerprint: u32) -> Bool {
  require @second.end <= bytes.size

  checksum.is_right(fingerprint, @first.payload(bytes))
    and checksum.is_right(fingerprint, @second.payload(bytes))
}

// Whether one flipped bit in each header would put them in place and in a row. Then they're just
// damaged, and haven't moved.
fn Pair.has_flipped_headers(self, bytes: [u8]) -> Bool {
  number = steps.number_before_flip(bytes, @first.start) else return false
  next = steps.number_before_flip(bytes, @second.start) else return false
  next == Int(number) + 1
}

// How many more bytes may be checksummed. Without a limit, bytes that only look like headers could
// have all that follows them read again and again.
type Allowance { left: Int }

// Real packets don't overlap, and each is in two pairs at most, so they need only half of this.
fn Allowance.for_tail(bytes: [u8], from: Size) -> Allowance {
  Allowance { left: 4 * (bytes.size - from) }
}

// Returns false, and spends nothing, if too little is left.
fn Allowance.spend(edit self, size: Size) -> Bool {
  if size > @left { return false }
  @left -= size
  true
}

// Every start and switch, since a pair's model may be one that opening passed over. Few files need
// them, so they aren't sought until one is asked for.
type Models { found: List<Step> = [] }

// Returns the fingerprint of the last model that starts before this offset.
fn Models.fingerprint_before(edit self, bytes: [u8], offset: Size) -> u32? {
  if @found.is_empty() { @found = search.model_steps(bytes) }
  model = try @found.get(@found.partition_point(step => step.start < offset) - 1)
  bytes.le32(model.end - checksum.size)
}
