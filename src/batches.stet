// Patterns of zeros and ones, 256 to a batch, and what's wrong with them after a tail.
import masks
import cpu/simd512
import ./network { HandSize, Wire, max_hand_size }
import ./outputs { Pattern }
import ./tails { Step, joins_two_wires }

pub const words_per_row = 4
pub const batch_size = 64 * words_per_row
pub const max_pairs = max_hand_size * (max_hand_size - 1) / 2

// One wire of a batch's patterns, 64 to a word. A row fills a vector register.
pub type Row = [u64; words_per_row]

// The wires' rows, one after another. Lanes that are left over hold all zeros, and wires past the
// hand all ones, so those are in order.
pub type Rows = [u64; words_per_row * max_hand_size]

// Where a wire's row starts.
pub type Offset = u8 where it <= words_per_row * (max_hand_size - 1)

// A set of wires, in which a wire's bit is at its offset.
pub type Wires = u64

// This has the bit at each wire's offset, which is every fourth.
const all_wires: Wires = 0x1111_1111_1111_1111

// This many words fill the widest vector, so they're compared in one instruction.
const words_per_vector = 8

// Most failures are within this many neighboring wires.
const window_size = 6

// `sorted` has each pattern as it should come out.
pub data Batch { patterns: Rows, sorted: Rows }

pub simd fn Batch.of(patterns: [Pattern], hand_size: HandSize) -> Batch {
  require patterns.size <= batch_size

  simd512.enable()
  var lanes = [Pattern(0); batch_size], rows = [[u64.max_value(); words_per_row]; max_hand_size]
  lanes[..patterns.size].copy_from(patterns)
  for wire in 0..hand_size {
    for word in 0..words_per_row {
      rows[wire][word] = masks.bitmask_x64(k => (lanes[64 * word + k] & (u16(1) << wire)) != 0)
    }
  }

  dealt = flatten(rows)
  for next in 1..max_hand_size {
    for low in reverse 0..next {
      for k in 0..words_per_row {
        (a, b) = (rows[low][k], rows[low + 1][k])
        (rows[low][k], rows[low + 1][k]) = (a & b, a | b)
      }
    }
  }

  Batch { patterns: dealt, sorted: flatten(rows) }
}

inline fn flatten(rows: [Row; max_hand_size]) -> Rows {
  var flat: Rows = [0; words_per_row * max_hand_size]
  for wire in 0..max_hand_size {
    for k in 0..words_per_row { flat[words_per_row * wire + k] = rows[wire][k] }
  }

  flat
}

pub inline fn load(edit rows: Rows, from: Rows) {
  for k in 0..words_per_row * max_hand_size { rows[k] = from[k] }
}

pub inline fn offset_of(wire: Wire) -> Offset { words_per_row * wire }

// Runs the comparator between two rows. If it swaps, this adds its bit to some word of `swapped`.
// That takes one instruction less than an OR, and is the same as long as the bit isn't there yet.
pub inline fn apply(edit rows: Rows, low: Offset, high: Offset, bit: u64, edit swapped: Row) {
  (a, b) = (row_at(rows, low), row_at(rows, high))
  for k in 0..words_per_row { rows[Int(low) + k] = a[k] & b[k] }
  for k in 0..words_per_row { rows[Int(high) + k] = a[k] | b[k] }
  for k in 0..words_per_row {
    swapped[k] = if (a[k] & b[k]) != a[k] { swapped[k] +% bit } else { swapped[k] }
  }
}

// Returns the wires on which some pattern has the wrong tile.
pub inline fn misplaced(rows: Rows, sorted: Rows) -> Wires {
  var wrong_words: u64 = 0
  for vector in 0..rows.size / words_per_vector {
    first = words_per_vector * vector
    var wrong: u64 = 0
    for k in 0..words_per_vector {
      wrong |= if rows[first + k] != sorted[first + k] { u64(1) << k } else { 0 }
    }

    wrong_words |= wrong << first
  }

  // The bits for a row's four words are folded into the first, which is at the wire's offset.
  halves = wrong_words | (wrong_words >> 1)
  (halves | (halves >> 2)) & all_wires
}

// Brings one wire of a set of misplaced ones up to date.
pub inline fn recheck(rows: Rows, sorted: Rows, offset: Offset, edit misplaced: Wires) {
  is_misplaced = not is_same(row_at(rows, offset), row_at(sorted, offset))
  misplaced = (misplaced & ~(u64(1) << offset)) | (u64(is_misplaced) << offset)
}

// Lists the pairs of wires that are out of order in some pattern, by their high wires and then
// their low ones, and returns how many there are. They all lie between the outermost misplaced
// wires.
pub inline fn list_inversions(rows: Rows, misplaced: Wires, edit pairs: [Step; max_pairs]) -> Size {
  require misplaced != 0
  claim are_listed(pairs, result)

  first = Wire(min(misplaced.trailing_zeros() / words_per_row, max_hand_size - window_size))
  last = Wire((63 - misplaced.leading_zeros()) / words_per_row)
  var count: Size = 0

  // With fixed bounds, the loops are unrolled and have no branches.
  if last - first < window_size {
    for high in 1..window_size {
      for low in 0..high {
        list_if_inverted(rows, first + u8(low), first + u8(high), edit pairs, edit count)
      }
    }
  } else {
    for high in first + 1..=last {
      for low in first..high { list_if_inverted(rows, low, high, edit pairs, edit count) }
    }
  }

  count
}

inline fn list_if_inverted(
  rows: Rows,
  low: Wire,
  high: Wire,
  edit pairs: [Step; max_pairs],
  edit count: Size,
) {
  claim if low < high and are_listed(old pairs, old count) { are_listed(pairs, count) }

  (a, b) = (row_at(rows, offset_of(low)), row_at(rows, offset_of(high)))
  var both: Row = [0; words_per_row]
  for k in 0..words_per_row { both[k] = a[k] & b[k] }
  pairs[count] = tails.step_of(low, high)
  count += Int(not is_same(both, a))
}

inline fn row_at(rows: Rows, offset: Offset) -> Row {
  var row: Row = [0; words_per_row]
  for k in 0..words_per_row { row[k] = rows[Int(offset) + k] }
  row
}

inline fn is_same(a: Row, b: Row) -> Bool {
  var words: u8 = 0
  for k in 0..words_per_row {
    words |= if a[k] == b[k] { u8(1) << k } else { 0 }
  }

  words >= (1 << words_per_row) - 1
}

spec fn are_listed(pairs: [Step; max_pairs], count: Int) -> Bool {
  0 <= count <= max_pairs and every k in 0..count { joins_two_wires(pairs[k]) }
}
