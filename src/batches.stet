// Patterns of zeros and ones, 256 to a batch, and how the search mends a tail that fails on them.
import masks
import random { Rng }
import cpu/simd512
import ./network { Comparator, HandSize, Wire, max_hand_size }
import ./outputs { Pattern }

pub const words_per_row = 4
pub const batch_size = 64 * words_per_row
pub const max_pairs = max_hand_size * (max_hand_size - 1) / 2

// Each wire has a row of words, with a bit for each pattern. A row fills a vector register. Lanes
// that are left over hold all zeros, and wires past the hand all ones, so those are in order.
pub type Rows = [u64; words_per_row * max_hand_size]

// Where a wire's row starts.
pub type Offset = u8 where it <= words_per_row * (max_hand_size - 1)

// A set of wires, in which a wire's bit is at its offset.
pub type Wires = u64

// `sorted` has each pattern as it should come out.
pub data Batch { patterns: Rows, sorted: Rows }

pub simd fn Batch.of(patterns: [Pattern], hand_size: HandSize) -> Batch {
  require patterns.size <= batch_size

  simd512.enable()
  var lanes = [Pattern(0); batch_size], rows = [[u64.max_value(); words_per_row]; max_hand_size]
  lanes[..patterns.size].copy_from(patterns)
  for wire in 0..hand_size {
    for word in 0..words_per_row {
      rows[wire][word] = masks.bitmask_x64(k => (lanes[64 * word + k] & (u16(1) << wire)) != 0)
    }
  }

  dealt = flatten(rows)
  for next in 1..max_hand_size {
    for low in reverse 0..next {
      for k in 0..words_per_row {
        (a, b) = (rows[low][k], rows[low + 1][k])
        (rows[low][k], rows[low + 1][k]) = (a & b, a | b)
      }
    }
  }

  Batch { patterns: dealt, sorted: flatten(rows) }
}

inline fn flatten(rows: [[u64; words_per_row]; max_hand_size]) -> Rows {
  var flat: Rows = [0; words_per_row * max_hand_size]
  for wire in 0..max_hand_size {
    for k in 0..words_per_row { flat[words_per_row * wire + k] = rows[wire][k] }
  }

  flat
}

// Runs the comparator between two rows, and sets `bit` in some word of `swapped` if it swaps.
pub inline fn apply(
  edit rows: Rows,
  low: Offset,
  high: Offset,
  bit: u64,
  edit swapped: [u64; words_per_row],
) {
  var a = [u64(0); words_per_row], b = [u64(0); words_per_row]
  for k in 0..words_per_row { a[k] = rows[Int(low) + k] }
  for k in 0..words_per_row { b[k] = rows[Int(high) + k] }
  for k in 0..words_per_row { rows[Int(low) + k] = a[k] & b[k] }
  for k in 0..words_per_row { rows[Int(high) + k] = a[k] | b[k] }
  for k in 0..words_per_row {
    swapped[k] |= if (a[k] & b[k]) != a[k] { bit } else { 0 }
  }
}

// Returns the wires on which some pattern has the wrong tile.
pub inline fn misplaced(rows: Rows, sorted: Rows) -> Wires {
  words = masks.bitmask_x64(k => rows[k] != sorted[k])
  halves = words | (words >> 1)
  (halves | (halves >> 2)) & 0x1111_1111_1111_1111
}

// A comparator changes only two wires, so this many of them can't put more than twice that right.
pub inline fn is_beyond_mending(misplaced: Wires, room: Size) -> Bool {
  misplaced.count_ones() > 2 * room
}

// Chooses among the pairs of wires that are out of order in some pattern. They all lie between the
// first and last wires that are misplaced.
pub inline fn random_inversion(rows: Rows, misplaced: Wires, edit rng: Rng) -> Comparator {
  require misplaced != 0

  first = misplaced.trailing_zeros() / words_per_row
  last = (63 - misplaced.leading_zeros()) / words_per_row
  var pairs = [Comparator { low: 0, high: 1 }; max_pairs], count = 0
  for high in first + 1..=last {
    for low in first..high {
      pairs[count] = Comparator { low: Wire(low), high: Wire(high) }
      count += Int(is_inverted(rows, low, high))
    }
  }

  pairs[rng.below(count)]
}

// Returns whether some pattern has a one on the low wire and a zero on the high one.
inline fn is_inverted(rows: Rows, low: Int, high: Int) -> Bool {
  var words: u8 = 0
  for k in 0..words_per_row {
    inverted = rows[words_per_row * low + k] & ~rows[words_per_row * high + k]
    words |= if inverted != 0 { u8(1) << k } else { 0 }
  }

  words != 0
}
