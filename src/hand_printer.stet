// Prints the hands in columns as lines of text.
must only panic explicitly

import ./columns { Column, Columns, Counts, column_count, hand_in }
import ./hands { line_for, spaced }
import ./network { Tile, TileCount, max_hand_size }

// The longest line has three digits and a separator for each tile.
const max_line_size = 4 * max_hand_size

pub const max_printed_size = column_count * max_line_size

// A tile's digits and then a space, with the first byte lowest.
data Spelling { bytes: u32, size: u32 where it <= 4 }

const spellings: [Spelling; 256] = make_spellings()

// Prints the first `count` columns, and returns the number of bytes.
pub simd fn print_hands(
  tiles: Columns,
  counts: Counts,
  count: Size,
  edit printed: [u8; max_printed_size],
) -> Size {
  require count <= column_count
  claim result <= printed.size and printed[..result] == lines_for(tiles, counts, count)

  var at: Size = 0
  for column in 0..count {
    // There's always room for the next line, even if it's the longest.
    invariant at <= column * max_line_size and printed[..at] == lines_for(tiles, counts, column)

    at += print_hand(tiles, column, counts[column], edit printed[at..at + max_line_size])
  }

  at
}

// Returns the size of the line. What follows it is overwritten too.
inline fn print_hand(
  tiles: Columns,
  column: Column,
  hand_size: TileCount,
  edit line: [u8],
) -> Size {
  require line.size == max_line_size
  claim result <= max_line_size and line[..result] == line_for(hand_in(tiles, column, hand_size))

  spec hand = hand_in(tiles, column, hand_size)
  var size = 0
  for wire in 0..max_hand_size {
    invariant min(wire, hand_size) <= size <= 4 * wire
    invariant line[..size] == spaced(hand[..min(wire, hand_size)])

    if wire < hand_size { size += print_tile(tiles[wire][column], size, edit line) }
  }

  // The newline takes the place of the last space, if there is one.
  end = max(size - 1, 0)
  line[end] = '\n'
  end + 1
}

inline fn print_tile(tile: Tile, at: Size, edit line: [u8]) -> Size {
  require at + 4 <= line.size
  claim 1 <= result <= 4 and line[..at + result] == (old line)[..at] + decimal(tile) + [' ']

  spelling = spellings[tile]
  line.store_le32(at, spelling.bytes)
  Size(spelling.size)
}

fn make_spellings() -> [Spelling; 256] {
  claim every tile in 0..256 { spells(result[tile], tile) }

  var all = [Spelling { bytes: 0, size: 0 }; 256]
  for tile in 0..256 { all[tile] = spelling_of(Tile(tile)) }
  all
}

fn spelling_of(tile: Tile) -> Spelling {
  claim spells(result, tile)

  text = "{tile} "
  var bytes = [u8(0); 4]
  bytes[..text.size].copy_from(text)
  Spelling { bytes: bytes.load_le32(0), size: u32(text.size) }
}

spec fn spells(spelling: Spelling, tile: Int) -> Bool {
  require tile >= 0

  spelling.bytes.le_bytes()[..spelling.size] == decimal(tile) + [' ']
}

pub spec fn lines_for(tiles: Columns, counts: Counts, count: Int) -> List<u8> {
  require 0 <= count <= column_count

  if count == 0 { return [] }
  lines_for(tiles, counts, count - 1) + line_for(hand_in(tiles, count - 1, counts[count - 1]))
}
