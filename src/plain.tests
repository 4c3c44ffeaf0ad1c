// The plain version of the search, which the fast one has to match exactly.
import random { Rng }
import ./network { Comparator, HandSize, Network, Wire, max_hand_size }
import ./outputs { Pattern }

const words_per_row = 4
const batch_size = 64 * words_per_row
const max_pairs = max_hand_size * (max_hand_size - 1) / 2

// Tails are never longer than this. The longest standard network has 63 comparators.
const max_tail_size = 128

// One wire of a batch's patterns, 64 to a word.
type Row = [u64; words_per_row]

// Lanes that are left over hold all zeros, which are in order.
type Batch = [Row; max_hand_size]

pub type Patterns { hand_size: HandSize, batches: List<Batch> }

// Returns all that can come out of the head. It's shuffled, so that a bad tail fails early.
pub fn Patterns.after(hand_size: HandSize, head: [Comparator], edit rng: Rng) -> Patterns {
  var patterns = distinct_outputs(hand_size, head)
  rng.shuffle(edit patterns)
  Patterns { hand_size, batches: patterns.chunks(batch_size).map(pack) }
}

// Runs a tail on every pattern, and mends each failure by adding comparators to its end. At the
// first failure that would take it past `room` comparators, it gives up and returns false.
// Otherwise the tail now sorts, and it's pruned of the comparators that never swapped anything.
pub fn Patterns.complete(self, edit tail: List<Comparator>, room: Int, edit rng: Rng) -> Bool {
  require tail.size <= max_tail_size, room <= max_tail_size

  var has_swapped = [false; max_tail_size]
  for patterns in @batches {
    var batch = patterns
    for position, comparator in tail { has_swapped[position] |= apply(edit batch, comparator) }

    // What's added can't upset the earlier batches, since no comparator moves a sorted pattern.
    while not is_sorted(batch, @hand_size) {
      if tail.size >= room { return false }
      comparator = random_inversion(batch, @hand_size, edit rng)
      has_swapped[tail.size] = apply(edit batch, comparator)
      tail.push(comparator)
    }
  }

  var kept = 0
  for position in 0..tail.size {
    tail[kept] = tail[position]
    kept += Int(has_swapped[position])
  }

  tail.truncate(kept)
  true
}

// Returns whether the comparator swapped anything.
fn apply(edit batch: Batch, comparator: Comparator) -> Bool {
  var low = batch[comparator.low], high = batch[comparator.high]
  for k in 0..words_per_row { batch[comparator.low][k] = low[k] & high[k] }
  for k in 0..words_per_row { batch[comparator.high][k] = low[k] | high[k] }
  is_inverted(low, high)
}

// Returns whether some pattern has a one in the low row and a zero in the high one.
fn is_inverted(low: Row, high: Row) -> Bool {
  var lanes: u64 = 0
  for k in 0..words_per_row { lanes |= low[k] & ~high[k] }
  lanes != 0
}

fn is_sorted(batch: Batch, hand_size: HandSize) -> Bool {
  for wire in 1..hand_size {
    if is_inverted(batch[wire - 1], batch[wire]) { return false }
  }

  true
}

// Chooses among the pairs of wires that are out of order. The batch mustn't be sorted.
fn random_inversion(batch: Batch, hand_size: HandSize, edit rng: Rng) -> Comparator {
  var pairs = [Comparator { low: 0, high: 1 }; max_pairs], count = 0
  for high in 1..hand_size {
    for low in 0..high {
      pairs[count] = Comparator { low: Wire(low), high: Wire(high) }
      count += Int(is_inverted(batch[low], batch[high]))
    }
  }

  pairs[rng.below(count)]
}

// A wire joins the patterns only when a comparator first needs it, which keeps them few.
pub fn distinct_outputs(hand_size: HandSize, head: [Comparator]) -> List<Pattern> {
  var set = PatternSet.new(hand_size)
  for comparator in head {
    set.join(comparator.low)
    set.join(comparator.high)
    set.apply(comparator)
  }

  for wire in 0..hand_size { set.join(Wire(wire)) }
  take set.patterns
}

// Every pattern has a zero on the wires that haven't joined.
type PatternSet { patterns: List<Pattern>, is_member: List<Bool>, joined: u16 = 0 }

fn PatternSet.new(hand_size: HandSize) -> PatternSet {
  var is_member = List.filled(1 << hand_size, false)
  is_member[0] = true
  PatternSet { patterns: [0], is_member }
}

fn PatternSet.join(edit self, wire: Wire) {
  bit = u16(1) << wire
  if (@joined & bit) != 0 { return }
  @joined |= bit
  for position in 0..@patterns.size {
    pattern = @patterns[position] | bit
    @patterns.push(pattern)
    @is_member[pattern] = true
  }
}

// Whether a pattern swaps, or is a duplicate, can't be predicted, so this loop doesn't branch.
fn PatternSet.apply(edit self, comparator: Comparator) {
  both = (u16(1) << comparator.low) | (u16(1) << comparator.high)
  var kept = 0
  for position in 0..@patterns.size {
    before = @patterns[position]
    swaps = (before >> comparator.low) & ~(before >> comparator.high) & 1
    after = before ^ (both * swaps)
    @is_member[before] = false
    @patterns[kept] = after
    kept += Int(not @is_member[after])
    @is_member[after] = true
  }

  @patterns.truncate(kept)
}

fn pack(patterns: [Pattern]) -> Batch {
  require patterns.size <= batch_size

  var batch: Batch = [[0; words_per_row]; max_hand_size]
  for lane, pattern in patterns {
    for wire in 0..max_hand_size {
      batch[wire][lane / 64] |= u64((pattern >> wire) & 1) << (lane % 64)
    }
  }

  batch
}

type Mutation = remove | insert | rewire | move | cross | swap_wires

// Makes one change, after which the sequence may no longer sort.
pub fn mutate(edit comparators: List<Comparator>, hand_size: HandSize, edit rng: Rng) {
  require hand_size >= 2

  if comparators.is_empty() {
    comparators.push(random_comparator(hand_size, edit rng))
    return
  }

  at = rng.below(comparators.size)
  chosen = comparators[at]
  match Mutation.all[rng.below(Mutation.all.size)] {
    :remove => _ = comparators.remove(at)
    :insert => comparators.insert(at, random_comparator(hand_size, edit rng))
    :rewire => {
      kept = if rng.below(2) == 0 { chosen.low } else { chosen.high }
      comparators[at] = Comparator.between(kept, other_wire(kept, hand_size, edit rng))
    }
    :move => {
      _ = comparators.remove(at)
      comparators.insert(rng.below(comparators.size + 1), chosen)
    }
    :cross => cross(edit comparators, at, rng.below(comparators.size))
    :swap_wires => swap_wires(edit comparators[at..], random_comparator(hand_size, edit rng))
  }
}

// Puts the comparators in layers, with some put off at random, so that cutting the sequence gives a
// different head each time. Two that share a wire keep their order, so it does the same as before.
pub fn shuffle_layers(comparators: [Comparator], edit rng: Rng) -> List<Comparator> {
  var depths = [0; max_hand_size], layered = List<(Int, Comparator)>()
  for comparator in comparators {
    delay = Int(rng.below(4) == 0)
    depth = max(depths[comparator.low], depths[comparator.high]) + 1 + delay
    depths[comparator.low] = depth
    depths[comparator.high] = depth
    layered.push((depth, comparator))
  }

  layered.sort_by(((depth, _)) => depth)
  layered.map(((_, comparator)) => comparator)
}

// Two comparators trade their high wires, unless that would join a wire to itself.
fn cross(edit comparators: [Comparator], first: Int, second: Int) {
  (a, b) = (comparators[first], comparators[second])
  if a.low == b.high or b.low == a.high { return }
  comparators[first] = Comparator.between(a.low, b.high)
  comparators[second] = Comparator.between(b.low, a.high)
}

// Has the comparators read each of two wires in place of the other. That can leave one of them
// upside down. It's turned over, and its own two wires are swapped from there on to make up for it.
fn swap_wires(edit comparators: [Comparator], pair: Comparator) {
  var names: [Wire; max_hand_size] = [0, 1, 2, 3, 4, 5, 6, 7, 8, 9, 10, 11, 12, 13, 14, 15]
  names.swap(pair.low, pair.high)
  for edit comparator in comparators {
    renamed = Comparator.between(names[comparator.low], names[comparator.high])
    names[comparator.low] = renamed.low
    names[comparator.high] = renamed.high
    comparator = renamed
  }
}

fn random_comparator(hand_size: HandSize, edit rng: Rng) -> Comparator {
  require hand_size >= 2

  wire = Wire(rng.below(hand_size))
  Comparator.between(wire, other_wire(wire, hand_size, edit rng))
}

fn other_wire(wire: Wire, hand_size: HandSize, edit rng: Rng) -> Wire {
  require hand_size >= 2

  other = rng.below(hand_size - 1)
  Wire(if other >= wire { other + 1 } else { other })
}

const candidates_per_round = 250

// The head is this much of the network. A short one leaves many patterns to test, and a long one
// leaves little to change.
const min_head_percent = 30
const max_head_percent = 60

// One candidate in this many may be a comparator longer than the best, to get out of a dead end.
const uphill_odds = 50

// A candidate may be mended to this far over its limit, since pruning can bring it back.
const mending_slack = 2

pub data Walk { hand_size: HandSize, current: List<Comparator>, best: List<Comparator>, rng: Rng }

pub fn walk(start: Network, candidates: Int, rng: Rng) -> Network {
  Network { hand_size: start.hand_size, comparators: finish_walk(start, candidates, rng).best }
}

pub fn finish_walk(start: Network, candidates: Int, rng: Rng) -> Walk {
  var state = Walk {
    hand_size: start.hand_size,
    current: start.comparators,
    best: start.comparators,
    rng,
  }

  for tried in 0..candidates by candidates_per_round {
    state.run_round(min(candidates - tried, candidates_per_round))
  }

  state
}

fn Walk.run_round(edit self, candidates: Int) {
  layered = shuffle_layers(@current, edit @rng)
  cut = layered.size * @rng.between(min_head_percent, max_head_percent) / 100
  head = layered[..cut]
  patterns = Patterns.after(@hand_size, head, edit @rng)

  var tail = copy layered[cut..], candidate = List<Comparator>()
  for _ in 0..candidates {
    candidate.clear()
    candidate.extend(tail)
    for _ in 0..@rng.between(1, 2) { mutate(edit candidate, @hand_size, edit @rng) }

    limit = if @rng.below(uphill_odds) == 0 { @best.size + 1 - cut } else { tail.size }
    sorts = patterns.complete(edit candidate, limit + mending_slack, edit @rng)
    if not sorts or candidate.size > limit { continue }
    swap(edit tail, edit candidate)
    if cut + tail.size < @best.size { @best = head + tail }
  }

  @current = head + tail
}
