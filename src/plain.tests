// The plain version of the search's parts, which the fast ones have to match exactly.
import random { Rng }
import ./network { Comparator, HandSize, Wire, max_hand_size }
import ./outputs { Pattern }

const words_per_row = 4
const batch_size = 64 * words_per_row
const max_pairs = max_hand_size * (max_hand_size - 1) / 2

// Tails are never longer than this. The longest standard network has 63 comparators.
const max_tail_size = 128

// One wire of a batch's patterns, 64 to a word.
type Row = [u64; words_per_row]

// Lanes that are left over hold all zeros, which are in order.
type Batch = [Row; max_hand_size]

pub type Patterns { hand_size: HandSize, batches: List<Batch> }

// Returns all that can come out of the head. It's shuffled, so that a bad tail fails early.
pub fn Patterns.after(hand_size: HandSize, head: [Comparator], edit rng: Rng) -> Patterns {
  var patterns = distinct_outputs(hand_size, head)
  rng.shuffle(edit patterns)
  Patterns { hand_size, batches: patterns.chunks(batch_size).map(pack) }
}

// Runs a tail on every pattern, and mends each failure by adding comparators to its end. At the
// first failure that would take it past `room` comparators, it gives up and returns false.
// Otherwise the tail now sorts, and it's pruned of the comparators that never swapped anything.
pub fn Patterns.complete(self, edit tail: List<Comparator>, room: Int, edit rng: Rng) -> Bool {
  require tail.size <= max_tail_size, room <= max_tail_size

  var has_swapped = [false; max_tail_size]
  for patterns in @batches {
    var batch = patterns
    for position, comparator in tail { has_swapped[position] |= apply(edit batch, comparator) }

    // What's added can't upset the earlier batches, since no comparator moves a sorted pattern.
    while not is_sorted(batch, @hand_size) {
      if tail.size >= room { return false }
      comparator = random_inversion(batch, @hand_size, edit rng)
      has_swapped[tail.size] = apply(edit batch, comparator)
      tail.push(comparator)
    }
  }

  var kept = 0
  for position in 0..tail.size {
    tail[kept] = tail[position]
    kept += Int(has_swapped[position])
  }

  tail.truncate(kept)
  true
}

// Returns whether the comparator swapped anything.
fn apply(edit batch: Batch, comparator: Comparator) -> Bool {
  var low = batch[comparator.low], high = batch[comparator.high]
  for k in 0..words_per_row { batch[comparator.low][k] = low[k] & high[k] }
  for k in 0..words_per_row { batch[comparator.high][k] = low[k] | high[k] }
  is_inverted(low, high)
}

// Returns whether some pattern has a one in the low row and a zero in the high one.
fn is_inverted(low: Row, high: Row) -> Bool {
  var lanes: u64 = 0
  for k in 0..words_per_row { lanes |= low[k] & ~high[k] }
  lanes != 0
}

fn is_sorted(batch: Batch, hand_size: HandSize) -> Bool {
  for wire in 1..hand_size {
    if is_inverted(batch[wire - 1], batch[wire]) { return false }
  }

  true
}

// Chooses among the pairs of wires that are out of order. The batch mustn't be sorted.
fn random_inversion(batch: Batch, hand_size: HandSize, edit rng: Rng) -> Comparator {
  var pairs = [Comparator { low: 0, high: 1 }; max_pairs], count = 0
  for high in 1..hand_size {
    for low in 0..high {
      pairs[count] = Comparator { low: Wire(low), high: Wire(high) }
      count += Int(is_inverted(batch[low], batch[high]))
    }
  }

  pairs[rng.below(count)]
}

// A wire joins the patterns only when a comparator first needs it, which keeps them few.
pub fn distinct_outputs(hand_size: HandSize, head: [Comparator]) -> List<Pattern> {
  var set = PatternSet.new(hand_size)
  for comparator in head {
    set.join(comparator.low)
    set.join(comparator.high)
    set.apply(comparator)
  }

  for wire in 0..hand_size { set.join(Wire(wire)) }
  take set.patterns
}

// Every pattern has a zero on the wires that haven't joined.
type PatternSet { patterns: List<Pattern>, is_member: List<Bool>, joined: u16 = 0 }

fn PatternSet.new(hand_size: HandSize) -> PatternSet {
  var is_member = List.filled(1 << hand_size, false)
  is_member[0] = true
  PatternSet { patterns: [0], is_member }
}

fn PatternSet.join(edit self, wire: Wire) {
  bit = u16(1) << wire
  if (@joined & bit) != 0 { return }
  @joined |= bit
  for position in 0..@patterns.size {
    pattern = @patterns[position] | bit
    @patterns.push(pattern)
    @is_member[pattern] = true
  }
}

// Whether a pattern swaps, or is a duplicate, can't be predicted, so this loop doesn't branch.
fn PatternSet.apply(edit self, comparator: Comparator) {
  both = (u16(1) << comparator.low) | (u16(1) << comparator.high)
  var kept = 0
  for position in 0..@patterns.size {
    before = @patterns[position]
    swaps = (before >> comparator.low) & ~(before >> comparator.high) & 1
    after = before ^ (both * swaps)
    @is_member[before] = false
    @patterns[kept] = after
    kept += Int(not @is_member[after])
    @is_member[after] = true
  }

  @patterns.truncate(kept)
}

fn pack(patterns: [Pattern]) -> Batch {
  require patterns.size <= batch_size

  var batch: Batch = [[0; words_per_row]; max_hand_size]
  for lane, pattern in patterns {
    for wire in 0..max_hand_size {
      batch[wire][lane / 64] |= u64((pattern >> wire) & 1) << (lane % 64)
    }
  }

  batch
}
