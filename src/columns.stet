// Many hands side by side, so that one vector instruction takes a step in all of them.
import masks
import ./network { Comparator, HandSize, Network, Tile, TileCount, max_hand_size, tile_after }

pub const column_count = 64

pub type Column = Int where 0 <= it < column_count

// The tile that each hand has on one wire.
pub type Row = [Tile; column_count]

// Each column is a hand. Rows past the end of the hands are left alone.
pub type Columns = [Row; max_hand_size]

// How many tiles the hand in each column has.
pub type Counts = [TileCount; column_count]

pub fn empty() -> Columns { [[0; column_count]; max_hand_size] }

pub fn hand_in(columns: Columns, column: Column, hand_size: TileCount) -> List<Tile> {
  claim result.size == hand_size
  claim every wire in 0..hand_size { result[wire] == columns[wire][column] }

  List.filled_by(hand_size, wire => columns[wire][column])
}

// Does what `reference.run` does, to every hand.
pub simd fn run(network: Network, edit columns: Columns) {
  claim holds(columns, network.comparators, old columns, network.hand_size)

  for done, comparator in network.comparators {
    invariant holds(columns, network.comparators[..done], old columns, network.hand_size)

    (low, high) = (load(columns[comparator.low]), load(columns[comparator.high]))
    for k in 0..column_count { columns[comparator.low][k] = min(low[k], high[k]) }
    for k in 0..column_count { columns[comparator.high][k] = max(low[k], high[k]) }
  }
}

// Each tile sinks past the larger ones before it. In a hand where it has already come to rest, the
// remaining steps change nothing.
pub simd fn insertion_sort(edit columns: Columns, hand_size: HandSize) {
  claim every column in 0..column_count {
    hand_in(columns, column, hand_size) == hand_in(old columns, column, hand_size).sorted()
  }

  // These loops have fixed bounds, so they're unrolled and the rows stay in registers.
  var rows = columns
  for next in 1..max_hand_size {
    invariant has_same_tiles(rows, columns, hand_size)
    invariant is_ordered_but(rows, min(next, hand_size) - 1, 0)

    if next < hand_size {
      for at in reverse 0..next {
        invariant has_same_tiles(rows, columns, hand_size)
        invariant is_ordered_but(rows, next, at)

        order_neighbors(edit rows, at, hand_size)
      }
    }
  }

  prove every column in 0..column_count { hand_in(rows, column, hand_size).is_sorted() }
  columns = rows
}

inline fn order_neighbors(edit rows: Columns, at: Int, hand_size: HandSize) {
  require 0 <= at < hand_size - 1
  claim has_same_tiles(rows, old rows, hand_size)
  claim every wire in 0..max_hand_size {
    wire == at or wire == at + 1 or rows[wire] == (old rows)[wire]
  }

  claim every k in 0..column_count {
    rows[at][k] == min((old rows)[at][k], (old rows)[at + 1][k])
      and rows[at + 1][k] == max((old rows)[at][k], (old rows)[at + 1][k])
  }

  spec before = rows
  for k in 0..column_count {
    (a, b) = (rows[at][k], rows[at + 1][k])
    (rows[at][k], rows[at + 1][k]) = (min(a, b), max(a, b))
  }

  prove every k in 0..column_count {
    is_permutation(hand_in(rows, k, hand_size), hand_in(before, k, hand_size))
  } by {
    if before[at][k] > before[at + 1][k] {
      prove hand_in(rows, k, hand_size) == hand_in(before, k, hand_size).swapped(at, at + 1)
    }
  }
}

// Returns a bit for each column, which is set if the two have different hands there.
pub simd fn differences(a: Columns, b: Columns, hand_size: HandSize) -> u64 {
  var found: u64 = 0
  for wire in 0..hand_size { found |= masks.bitmask_x64(k => a[wire][k] != b[wire][k]) }
  found
}

// Returns a bit for each column, which is set if its hand has two equal tiles in a row.
pub simd fn repeats(columns: Columns, hand_size: HandSize) -> u64 {
  var found: u64 = 0
  for wire in 1..hand_size {
    found |= masks.bitmask_x64(k => columns[wire - 1][k] == columns[wire][k])
  }

  found
}

// Copies a row into registers. A plain copy would be read from memory again at each use.
inline fn load(row: Row) -> Row {
  claim result == row

  var loaded: Row = [0; column_count]
  for k in 0..column_count { loaded[k] = row[k] }
  loaded
}

// Each column has what the comparators make of the hand that was dealt there.
pub spec fn holds(
  columns: Columns,
  comparators: [Comparator],
  dealt: Columns,
  hand_size: HandSize,
) -> Bool {
  every column in 0..column_count {
    every wire in 0..hand_size {
      columns[wire][column] == tile_after(comparators, hand_in(dealt, column, hand_size), wire)
    }
  }
}

spec fn has_same_tiles(a: Columns, b: Columns, hand_size: HandSize) -> Bool {
  every column in 0..column_count {
    is_permutation(hand_in(a, column, hand_size), hand_in(b, column, hand_size))
  }
}

// Up to the wire `last`, each hand is in order, but for a tile that's still sinking.
spec fn is_ordered_but(rows: Columns, last: Int, sinking: Int) -> Bool {
  require last < max_hand_size

  every column in 0..column_count {
    every i in 0..=last {
      every j in i..=last { j == sinking or rows[i][column] <= rows[j][column] }
    }
  }
}
