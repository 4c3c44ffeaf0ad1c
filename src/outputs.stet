// Finds the distinct patterns that a head can leave, out of all the hands of zeros and ones.
//
// Wires that no comparator has connected don't affect each other. So each group of connected wires
// has a short list of its own, and two lists are multiplied out only when their groups are joined.
//
// The order of the patterns decides which are tested together, and so what the search finds. Each
// pattern stands for one of the inputs that lead to it: of two that a comparator makes equal, the
// one that it didn't swap. Those inputs are ordered as numbers, in which the wire that the head
// uses first is the lowest bit.
import cpu/simd512
import ./network { Comparator, HandSize, Wire, max_hand_size }

// A hand of zeros and ones, in which bit w is the tile on wire w.
pub type Pattern = u16

// An input on its way through the head. From the lowest, it has 16 bits each of pattern, input and
// rank. Each comparator that swaps it clears a higher bit of the rank than the last one could, so
// of the entries with one pattern, the one to keep has the highest rank.
type Entry = u64

const input_shift = 16
const rank_shift = 32
const full_rank: Entry = 0xffff << rank_shift

// One bit of a rank is never cleared, so that 0 can mean none.
const max_steps = 15

const lane_count = 8

// `steps` comparators have been applied since the duplicates were last dropped. The entries are
// followed by at least a vector's worth of spare room.
type Group { entries: List<Entry> = [], size: Size = 0, steps: Int = 0 }

// Memory that's reused from head to head. `best_ranks` is indexed by pattern, and left all zeros.
pub type Outputs {
  hand_size: HandSize,
  groups: List<Group>,
  group_of: [Wire; max_hand_size] = [0; max_hand_size],
  product: Group = Group {},
  best_ranks: List<u16>,
  // A bit for each input, and how many of those come before each word.
  inputs: List<u64>,
  counts_below: List<u32>,
}

pub fn Outputs.new(hand_size: HandSize) -> Outputs {
  word_count = (1 << hand_size).ceil_div(64)
  Outputs {
    hand_size,
    groups: List.filled(hand_size, Group {}),
    best_ranks: List.filled(1 << hand_size, 0),
    inputs: List.filled(word_count, 0),
    counts_below: List.filled(word_count, 0),
  }
}

// Replaces `patterns` with all that can come out of the head. They're in the order described above
// if there are more than `max_unordered` of them.
pub simd fn Outputs.find(
  edit self,
  head: [Comparator],
  max_unordered: Size,
  edit patterns: List<Pattern>,
) {
  simd512.enable()
  @start_groups(head)
  for comparator in head {
    number = @join(comparator.low, comparator.high)
    edit group = @groups[number]
    if group.steps == max_steps { group.drop_duplicates(edit @best_ranks) }
    group.apply(comparator)
  }

  for wire in 1..@hand_size { _ = @join(0, Wire(wire)) }
  edit whole = @groups[@group_of[0]]
  whole.drop_duplicates(edit @best_ranks)
  entries = whole.entries[..whole.size]
  patterns.clear()
  patterns.grow_to(entries.size, 0)
  if entries.size > max_unordered {
    order_by_input(entries, edit @inputs, edit @counts_below, edit patterns)
  } else {
    for position, entry in entries { patterns[position] = u16.wrap(entry) }
  }
}

// Each wire starts alone, with a zero or a one on it.
inline fn Outputs.start_groups(edit self, head: [Comparator]) {
  var input_bits = [u64(0); max_hand_size], next_bit: u64 = 1 << input_shift
  for comparator in head {
    number_wire(edit input_bits[comparator.low], edit next_bit)
    number_wire(edit input_bits[comparator.high], edit next_bit)
  }

  for wire, edit group in @groups {
    number_wire(edit input_bits[wire], edit next_bit)
    @group_of[wire] = Wire(wire)
    group.resize(2)
    group.entries[0] = full_rank
    group.entries[1] = full_rank | input_bits[wire] | (u64(1) << wire)
  }
}

// Gives a wire the next bit of the input, unless it has one.
inline fn number_wire(edit input_bit: u64, edit next_bit: u64) {
  fresh = next_bit * u64(input_bit == 0)
  input_bit |= fresh
  next_bit += fresh
}

// Puts two wires in one group, and returns its number.
inline fn Outputs.join(edit self, a: Wire, b: Wire) -> Wire {
  (kept, gone) = (@group_of[a], @group_of[b])
  if kept == gone { return kept }

  @groups[kept].drop_duplicates(edit @best_ranks)
  @groups[gone].drop_duplicates(edit @best_ranks)
  (wide, narrow) = if @groups[kept].size >= @groups[gone].size {
    (kept, gone)
  } else {
    (gone, kept)
  }

  @product.multiply(@groups[wide], @groups[narrow])
  swap(edit @groups[kept], edit @product)
  for k in 0..max_hand_size {
    @group_of[k] = if @group_of[k] == gone { kept } else { @group_of[k] }
  }

  kept
}

inline fn Group.resize(edit self, size: Size) {
  if @entries.size < size + lane_count { @entries.grow_to(size + lane_count, 0) }
  (@size, @steps) = (size, 0)
}

inline fn Group.multiply(edit self, wide: Group, narrow: Group) {
  @resize(wide.size * narrow.size)
  for row, other in narrow.entries[..narrow.size] {
    for at in 0..wide.size by lane_count {
      from = wide.entries[at..at + lane_count]
      edit to = @entries[row * wide.size + at..][..lane_count]
      for k in 0..lane_count { to[k] = from[k] | other }
    }
  }
}

inline fn Group.apply(edit self, comparator: Comparator) {
  low = u64(1) << comparator.low
  both = low | (u64(1) << comparator.high)
  change = both | (u64(1) << (rank_shift + @steps))
  for at in 0..@size by lane_count {
    edit lanes = @entries[at..at + lane_count]
    for k in 0..lane_count {
      lanes[k] ^= if (lanes[k] & both) == low { change } else { 0 }
    }
  }

  @steps += 1
}

// Whether an entry is a duplicate can't be predicted, so these loops don't branch.
simd fn Group.drop_duplicates(edit self, edit best_ranks: [u16]) {
  if @steps == 0 { return }
  edit entries = @entries[..@size]
  for entry in entries {
    edit best = best_ranks[u16.wrap(entry)]
    best = max(best, u16.wrap(entry >> rank_shift))
  }

  var kept = 0
  for position in 0..entries.size {
    entry = entries[position]
    edit best = best_ranks[u16.wrap(entry)]
    is_best = u16(best == u16.wrap(entry >> rank_shift))
    best &= is_best -% 1
    entries[kept] = entry | full_rank
    kept += is_best
  }

  (@size, @steps) = (kept, 0)
}

// No two entries have the same input, so an entry's place is the number of inputs below its own.
simd fn order_by_input(
  entries: [Entry],
  edit inputs: [u64],
  edit counts_below: [u32],
  edit patterns: [Pattern],
) {
  require counts_below.size == inputs.size

  inputs.fill(0)
  for entry in entries {
    input = u16.wrap(entry >> input_shift)
    inputs[input / 64] |= u64(1) << (input % 64)
  }

  var count: u32 = 0
  for word, bits in inputs {
    counts_below[word] = count
    count += u32(bits.count_ones())
  }

  for entry in entries {
    input = u16.wrap(entry >> input_shift)
    lower = inputs[input / 64] & ((u64(1) << (input % 64)) - 1)
    patterns[Int(counts_below[input / 64]) + lower.count_ones()] = u16.wrap(entry)
  }
}
