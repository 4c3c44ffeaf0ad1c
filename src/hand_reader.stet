// Reads lines of text into columns, a hand to each, and pads a short hand to the network's size.
// A usual line is read in one step, with masks, and any other by `hands.parse`.
must only panic explicitly

part proofs/hand_reader

import masks
import cpu/simd512
import ./columns { Column, Columns, Counts, column_count, hand_in }
import ./hands { Sizes, are_hands, is_allowed, is_hand, is_tile, stops_at, tile_of, tiles_in }
import ./network { HandSize, Tile, TileCount, max_hand_size }
import ./sorting { is_padded, padding }

// A usual line is read through a window, which has a byte for each bit of a mask.
const window_size = 64

// A tile that starts at the end of a window has two more digits after it.
const window_reach = window_size + 2

// What a digit is worth as tens and as hundreds. Hundreds that don't fit in a tile are never used.
const tens: [u8; 16] = [0, 10, 20, 30, 40, 50, 60, 70, 80, 90, 0, 0, 0, 0, 0, 0]
const hundreds: [u8; 16] = [0, 100, 200, 0, 0, 0, 0, 0, 0, 0, 0, 0, 0, 0, 0, 0]

// A line takes `size` bytes with its newline.
data Line { size: Size, tile_count: TileCount }

// Fills the columns, unless it comes to the end or to a line that isn't a hand. Returns the number
// of hands, and the number of bytes that they take.
pub simd fn read_hands(
  text: [u8],
  sizes: Sizes,
  edit tiles: Columns,
  edit counts: Counts,
) -> (Size, Size) {
  claim result.0 <= column_count and result.0 <= result.1 <= text.size
  claim has_read(text, result.0, result.1, sizes, tiles, counts)
  claim result.0 == column_count or stops_at(text.parts('\n'), result.0, sizes)

  simd512.enable()
  var at: Size = 0, numbers = [u8(0); window_size + 1]
  for column in 0..column_count {
    // The columns so far hold the lines before `at`.
    invariant column <= at <= text.size and has_read(text, column, at, sizes, tiles, counts)

    spec before = tiles
    line = if text.slice(at, at + window_reach) is some(window)
        and read_usual_line(window, sizes, column, edit numbers, edit tiles) is some(usual) {
      usual
    } else {
      read_any_line(text[at..], sizes, column, edit tiles) else {
        proof earlier_hands_stay(text, column, at, sizes, before, tiles, counts)
        return (column, at)
      }
    }

    proof earlier_hands_stay(text, column, at, sizes, before, tiles, counts)
    counts[column] = line.tile_count
    at += line.size
  }

  (column_count, at)
}

// Reads a hand whose line fits in the window, with no form feed and no tile of over three digits.
// It returns none for any other line, which may still be a hand. `numbers` is scratch space.
inline fn read_usual_line(
  window: [u8],
  sizes: Sizes,
  column: Column,
  edit numbers: [u8; window_size + 1],
  edit tiles: Columns,
) -> Line? {
  require window.size == window_reach
  claim if result is some(found) {
    1 <= found.size <= window.size and is_read(window, found, sizes, tiles, column)
  }

  claim keeps_other_columns(tiles, old tiles, column)

  newlines = masks.bitmask_x64(k => window[k] == '\n')
  line = bits_before_first(newlines)
  returns = masks.bitmask_x64(k => window[k] == '\r')
  spaces = masks.bitmask_x64(k => (window[k] == ' ') | (window[k] == '\t')) | returns

  // A digit after a carriage return is left out, which makes it a stray byte.
  digits = masks.bitmask_x64(k => window[k] -% '0' < 10) & bits_before_first(newlines | returns)
  too_large = read_numbers(window, edit numbers)
  numbers[window_size] = padding

  starts = run_starts(digits)
  unusual = unusual_bytes(line, digits, spaces, too_large)
  tile_count = starts.count_ones()
  if newlines == 0 or unusual != 0 or not sizes.allows(tile_count) { return none }

  end = masks.first_set_bit(newlines)
  prove every k in 0..64 { not has_bit(unusual, k) }
  prove every k in 0..64 { has_bit(digits, k) == (k < end and window[k].is_digit()) }
  prove every k in 0..end { window[k].is_digit() != window[k].is_space() }
  prove every k in 0..end {
    if has_bit(digits, k) and has_bit(digits, k + 1) and has_bit(digits, k + 2) {
      not has_bit(too_large, k) and not has_bit(digits, k + 3)
    }
  }

  prove every k in 0..end {
    if window[k].is_digit() { is_tile_at(window[..end], k, numbers[k]) }
  } by {
    number_is_tile(window, end, k, numbers[k], has_bit(too_large, k))
  }

  prove marks_words(starts, window[..end], 0)
  take_tiles(proof_only(window[..end]), starts, numbers, sizes.most(), column, edit tiles)
  Line { size: end + 1, tile_count }
}

inline fn bits_before_first(mask: u64) -> u64 {
  claim every k in 0..64 { has_bit(result, k) == (k < mask.trailing_zeros()) } by bits

  ~mask & (mask -% 1)
}

inline fn run_starts(mask: u64) -> u64 {
  claim every k in 0..64 {
    has_bit(result, k) == (has_bit(mask, k) and not has_bit(mask, k - 1))
  } by bits

  mask & ~(mask <<% 1)
}

// Marks each stray byte in the line, and each number that's too large or has over three digits.
inline fn unusual_bytes(line: u64, digits: u64, spaces: u64, too_large: u64) -> u64 {
  claim every k in 0..64 {
    has_bit(result, k)
      == ((has_bit(line, k) and not has_bit(digits, k) and not has_bit(spaces, k))
        or (has_bit(digits, k)
          and has_bit(digits, k + 1)
          and has_bit(digits, k + 2)
          and (has_bit(too_large, k) or has_bit(digits, k + 3))))
  } by bits

  three_digits = digits & (digits >> 1) & (digits >> 2)
  (line & ~digits & ~spaces) | (three_digits & (too_large | (digits >> 3)))
}

// Gives each byte the number that would start there, and returns a mask of those where three digits
// would overflow. Where no number starts, these are nonsense that nothing reads.
inline fn read_numbers(window: [u8], edit numbers: [u8; window_size + 1]) -> u64 {
  require window.size == window_reach
  claim every k in 0..window_size {
    is_number(window[k], window[k + 1], window[k + 2], numbers[k], has_bit(result, k))
  }

  var too_large: u64 = 0
  for k in 0..window_size {
    (number, overflows) = read_number(window[k], window[k + 1], window[k + 2])
    numbers[k] = number
    too_large |= if overflows { u64(1) << k } else { 0 }
  }

  too_large
}

inline fn read_number(a: u8, b: u8, c: u8) -> (u8, Bool) {
  claim is_number(a, b, c, result.0, result.1)

  (first, second, third) = (a -% '0', b -% '0', c -% '0')
  of_two = tens[Int(first & 15)] +% second
  of_three = hundreds[Int(first & 15)] +% tens[Int(second & 15)] +% third
  number = if second > 9 { first } else if third > 9 { of_two } else { of_three }

  // Three digits are over 255 if the first two are over 25, or over 24 when the last is over 5.
  // `of_three` can't show that, since it has wrapped.
  (number, of_two > (if third > 5 { u8(24) } else { 25 }))
}

// Copies the number at each start into the column. Once the starts run out, the next is taken to be
// at 64, so the rest of the wires get padding without a branch.
inline fn take_tiles(
  line: ProofOnly<List<u8>>,
  starts: u64,
  numbers: [u8; window_size + 1],
  wire_count: HandSize,
  column: Column,
  edit tiles: Columns,
) {
  proved require line.size < window_size
    and hands.ends_at_return(line)
    and marks_words(starts, line, 0)
    and starts.count_ones() <= wire_count
    and numbers[window_size] == padding
  proved require every k in 0..line.size {
    if not line[k].is_space() { is_tile_at(line, k, numbers[k]) }
  }

  claim is_hand(line) and holds_line(tiles, column, starts.count_ones(), wire_count, line)
  claim keeps_other_columns(tiles, old tiles, column)

  spec tile_count = starts.count_ones()
  spec words = line.word_list()
  spec var from = 0
  var left = starts

  // With a fixed bound, the loop is unrolled.
  for wire in 0..max_hand_size {
    spec done = min(wire, tile_count)

    // `from` is the end of the last word that was taken, and `left` marks the words after it.
    invariant 0 <= from <= line.size
      and is_between_words(line, from)
      and marks_words(left, line, from)
    invariant left.count_ones() == tile_count - done
    invariant done <= words.size and line[from..].word_list() == words[done..]
    invariant every i in 0..done { is_tile(words[i]) and tiles[i][column] == tile_of(words[i]) }
    invariant every i in done..min(wire, wire_count) { tiles[i][column] == padding }

    if wire < wire_count {
      proof one_bit_fewer(left)
      if left != 0 {
        spec start = masks.first_set_bit(left)
        proof first_marked_word(line, from, left, start, masks.clear_first_set_bit(left))
        spec from = line.word_end(start)
      }

      tiles[wire][column] = numbers[masks.first_set_bit(left)]
      left = masks.clear_first_set_bit(left)
    }
  }

  proof one_bit_fewer(left)
  proof no_marked_word(line, from)
}

// Reads the text's first line. Returns none if there isn't one or it isn't a hand.
fn read_any_line(text: [u8], sizes: Sizes, column: Column, edit tiles: Columns) -> Line? {
  claim if result is some(found) {
    1 <= found.size <= text.size and is_read(text, found, sizes, tiles, column)
  } else {
    not (text.find('\n') is some(end) and is_allowed(text[..end], sizes))
  }

  claim keeps_other_columns(tiles, old tiles, column)

  end = try text.find('\n')
  var hand = [padding; max_hand_size]
  tile_count = try hands.parse(text[..end], edit hand[..sizes.most()])
  if not sizes.allows(tile_count) { return none }
  for wire in 0..sizes.most() { tiles[wire][column] = hand[wire] }
  Line { size: end + 1, tile_count }
}

// The text's first `count` lines take `size` bytes, and are the hands in the first columns.
pub spec fn has_read(
  text: [u8],
  count: Int,
  size: Int,
  sizes: Sizes,
  tiles: Columns,
  counts: Counts,
) -> Bool {
  all = text.parts('\n')
  0 <= count <= column_count
    and count < all.size
    and 0 <= size <= text.size
    and text[size..].parts('\n') == all[count..]
    and size == all[..count].sum(line => line.size + 1)
    and are_hands(all[..count], sizes)
    and every column in 0..count {
      holds_line(tiles, column, counts[column], sizes.most(), all[column])
    }
}

// This is the text's first line, and it's the hand that's in the column.
spec fn is_read(text: [u8], line: Line, sizes: Sizes, tiles: Columns, column: Column) -> Bool {
  end = line.size - 1
  0 <= end < text.size
    and text[end] == '\n'
    and (every k in 0..end { text[k] != '\n' })
    and is_allowed(text[..end], sizes)
    and holds_line(tiles, column, line.tile_count, sizes.most(), text[..end])
}

// The column has the line's tiles, and then padding.
spec fn holds_line(
  tiles: Columns,
  column: Column,
  tile_count: TileCount,
  wire_count: HandSize,
  line: [u8],
) -> Bool {
  hand_in(tiles, column, tile_count) == tiles_in(line)
    and is_padded(tiles, column, tile_count, wire_count)
}

spec fn keeps_other_columns(tiles: Columns, before: Columns, column: Int) -> Bool {
  every wire in 0..max_hand_size {
    every other in 0..column_count { other == column or tiles[wire][other] == before[wire][other] }
  }
}
