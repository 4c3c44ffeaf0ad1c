// The tail of a network, packed so that it fits in one vector register, and the edits to it.
import masks
import ./network { Comparator, Wire, max_hand_size }

pub const max_tail_size = 64

// No tail of a search's gets longer than this, even while it's being mended. In team.stet, a round
// starts with at most `longest_start`, which is 45, and can go uphill by 1. A candidate has at most
// 2 more than that, whether from its two mutations or from `mending_slack`. Callers of
// `Candidates.complete` have to prove the bound, so raising one of those fails the proof.
pub const longest_candidate = 48

// A comparator, with its low wire in the low four bits. 0 joins a wire to itself, which does
// nothing.
pub type Step = u8

// The steps past the end of a tail are 0.
pub type Tail = [Step; max_tail_size]

pub const empty: Tail = [0; max_tail_size]

// For each step, what every wire is called once the step's two have traded names.
const exchanges: [[Wire; max_hand_size]; 256] = make_exchanges()

// Packs two wires in the order given, so the step is upside down if `low` is the higher.
pub inline fn step_of(low: Wire, high: Wire) -> Step { low | (high << 4) }

pub inline fn step_between(a: Wire, b: Wire) -> Step {
  claim joins_two_wires(result) == (a != b)

  step_of(min(a, b), max(a, b))
}

// Joins a wire to the one that's numbered `other` among the rest.
pub inline fn step_to_other(wire: Wire, other: Wire) -> Step {
  claim joins_two_wires(result)

  step_between(wire, Wire(other + u8(other >= wire)))
}

pub inline fn low_wire(step: Step) -> Wire { step & 15 }

pub inline fn high_wire(step: Step) -> Wire { step >> 4 }

pub fn pack(comparators: [Comparator]) -> Tail {
  claim has_size(result, comparators.size)

  var tail = copy empty
  for position, comparator in comparators {
    tail[position] = step_between(comparator.low, comparator.high)
  }

  tail
}

// Adds the tail to the end of a list.
pub fn unpack(tail: Tail, edit comparators: List<Comparator>) {
  claim every size in 0..=max_tail_size {
    if has_size(tail, size) { comparators.size == (old comparators).size + size }
  }

  for step in tail {
    if step == 0 { return }
    comparators.push(Comparator { low: low_wire(step), high: high_wire(step) })
  }
}

// Returns a bit for each position that has a comparator.
pub inline fn positions(tail: Tail) -> u64 {
  claim every k in 0..max_tail_size { has_bit(result, k) == (tail[k] != 0) }

  masks.bitmask_x64(k => tail[k] != 0)
}

pub inline fn remove(edit tail: Tail, at: u8) {
  claim at >= max_tail_size or tail[max_tail_size - 1] == 0
  claim every size in 0..=max_tail_size {
    if has_size(old tail, size) and at < size { has_size(tail, size - 1) }
  }

  var steps = load(tail), later: Tail = [0; max_tail_size]
  for k in 0..max_tail_size {
    later[k] = if k + 1 < max_tail_size { steps[k + 1] } else { 0 }
  }

  for k in 0..max_tail_size {
    tail[k] = if u8(k) < at { steps[k] } else { later[k] }
  }
}

pub inline fn insert(edit tail: Tail, at: u8, step: Step) {
  // The last step falls off the end, so it mustn't be a comparator.
  proved require tail[max_tail_size - 1] == 0
  claim every size in 0..max_tail_size {
    if has_size(old tail, size) and at <= size and joins_two_wires(step) {
      has_size(tail, size + 1)
    }
  }

  var steps = load(tail), earlier: Tail = [0; max_tail_size]
  for k in 0..max_tail_size { earlier[k] = steps[max(k - 1, 0)] }
  for k in 0..max_tail_size {
    tail[k] = if u8(k) < at { steps[k] } else if u8(k) == at { step } else { earlier[k] }
  }
}

pub inline fn move(edit tail: Tail, from: u8, to: u8) {
  proved require from < max_tail_size
  claim keeps_size(old tail, tail, max(from, to) + 1)

  step = tail[from]
  remove(edit tail, from)
  insert(edit tail, to, step)
}

// A step keeps its low wire if `side` is 0, or its high one if it's 1, and is joined to another.
pub inline fn rewire(edit tail: Tail, at: u8, side: u8, other: Wire) {
  claim keeps_size(old tail, tail, at + 1)

  tail[at] = step_to_other(low_wire(tail[at] >> (4 * side)), other)
}

// Two steps trade their high wires, unless that would join a wire to itself.
pub inline fn cross(edit tail: Tail, first: u8, second: u8) {
  claim keeps_size(old tail, tail, max(first, second) + 1)

  (a, b) = (tail[first], tail[second])
  if (low_wire(a) == high_wire(b)) | (low_wire(b) == high_wire(a)) { return }
  tail[first] = step_between(low_wire(a), high_wire(b))
  tail[second] = step_between(low_wire(b), high_wire(a))
}

// Has the steps from this position on read each of a pair's wires in place of the other. Returns
// the position of the first step that this leaves upside down, or `max_tail_size` if there's none.
pub inline fn swap_wires(edit tail: Tail, from: u8, pair: Step) -> Int {
  claim keeps_size(old tail, tail, 0)

  names = exchanges[pair]
  var steps = load(tail), upside_down: u64 = 0
  for k in 0..max_tail_size {
    (low, high) = (names[low_wire(steps[k])], names[high_wire(steps[k])])

    // Different wires keep different names, so a comparator stays one.
    prove (low != high) == joins_two_wires(steps[k])
    is_changed = (u8(k) >= from) & (steps[k] != 0)
    tail[k] = if is_changed { step_of(low, high) } else { steps[k] }
    upside_down |= if is_changed & (low > high) { u64(1) << k } else { 0 }
  }

  upside_down.trailing_zeros()
}

// Copies a tail into a register. A plain copy would be read from memory again at each use.
inline fn load(tail: Tail) -> Tail {
  claim result == tail

  var steps: Tail = [0; max_tail_size]
  for k in 0..max_tail_size { steps[k] = tail[k] }
  steps
}

fn make_exchanges() -> [[Wire; max_hand_size]; 256] {
  claim every names in result { are_distinct(names) }

  var all: [[Wire; max_hand_size]; 256] = [[0; max_hand_size]; 256]
  for pair, edit names in all {
    for wire, edit name in names { name = Wire(wire) }
    names.swap(low_wire(u8(pair)), high_wire(u8(pair)))
  }

  all
}

pub spec fn joins_two_wires(step: Step) -> Bool { step % 16 != step / 16 }

// The tail has this many steps, with no gap among them and nothing after them.
pub spec fn has_size(tail: Tail, size: Int) -> Bool {
  opaque

  claim if result {
    0 <= size <= max_tail_size and (size == max_tail_size or tail[max_tail_size - 1] == 0)
  }

  0 <= size <= max_tail_size and every k in 0..max_tail_size {
    if k < size { joins_two_wires(tail[k]) } else { tail[k] == 0 }
  }
}

pub spec fn size_of(tail: Tail) -> Int {
  claim every size in 0..=max_tail_size {
    if has_size(tail, size) { result == size }
  }

  tail[..].find_or_end(0)
}

// An edit leaves a tail's size alone, as long as that was at least `least`.
pub spec fn keeps_size(before: Tail, after: Tail, least: Int) -> Bool {
  every size in least..=max_tail_size {
    if has_size(before, size) { has_size(after, size) }
  }
}

spec fn are_distinct(names: [Wire; max_hand_size]) -> Bool {
  every a in 0..max_hand_size {
    every b in 0..max_hand_size { a == b or names[a] != names[b] }
  }
}
