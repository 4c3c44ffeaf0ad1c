// Sorts hands that are given as lines of text, many at a time.
must only panic explicitly

part proofs/lines

import masks
import cpu/simd512
import ./columns { Column, Columns, column_count, hand_in }
import ./hands { is_hand, is_tile, line_for, spaced, tile_of, tiles_in }
import ./network { HandSize, Tile, max_hand_size }
import ./sorting
import ./zero_one { Verified }

// The longest line that's printed has three digits and a separator for each tile.
const window_size = 4 * max_hand_size

// A tile that starts at the end of a window has two more digits after it.
const window_reach = window_size + 2

// A tile's digits and then a space, with the first byte lowest.
data Spelling { bytes: u32, size: u32 where it <= 4 }

// What a digit is worth in those places. Hundreds that don't fit in a tile are never used.
const tens: [u8; 16] = [0, 10, 20, 30, 40, 50, 60, 70, 80, 90, 0, 0, 0, 0, 0, 0]
const hundreds: [u8; 16] = [0, 100, 200, 0, 0, 0, 0, 0, 0, 0, 0, 0, 0, 0, 0, 0]
const spellings: [Spelling; 256] = make_spellings()

// The hands take up `size` bytes. If it's `stopped`, the line after them isn't a hand.
pub data Sorted { hands: Size, size: Size, stopped: Bool }

// Overwrites the start of the text with its hands in order, as far as the first line that isn't a
// hand or has no newline.
pub fn sort(verified: Verified, edit text: [u8]) -> Sorted {
  claim result.size <= text.size
    and is_outcome(result, text[..result.size], old text, verified.network.hand_size)
  claim never panics
  claim terminates

  hand_size = verified.network.hand_size
  spec given = text
  spec all = given.parts('\n')
  var tiles = columns.empty(), printed = [u8(0); column_count * window_size]
  var read_to: Size = 0, written_to: Size = 0, hand_count: Size = 0
  loop {
    // The output never overtakes the input, so what's still to be read is as it was given.
    invariant written_to <= read_to <= text.size and text[read_to..] == given[read_to..]
    invariant hand_count <= read_to
      and hand_count < all.size
      and given[read_to..].parts('\n') == all[hand_count..]
    invariant are_hands(all[..hand_count], hand_size)
    invariant text[..written_to] == sorted_lines(all[..hand_count])
    decreases text.size - read_to

    (count, taken) = read_hands(text[read_to..], hand_size, edit tiles)
    spec batch = all[hand_count..hand_count + count]
    spec dealt = tiles
    prove batch == text[read_to..].parts('\n')[..count]
    sorting.sort_columns(verified, edit tiles)
    size = print_hands(tiles, count, hand_size, edit printed)
    prove every column in 0..count {
      hand_in(tiles, column, hand_size) == tiles_in(batch[column]).sorted()
    }

    proof prints_sorted_lines(tiles, batch, hand_size)
    prove size <= taken
    prove all[..hand_count + count] == all[..hand_count] + batch
    prove sorted_lines(all[..hand_count + count])
      == sorted_lines(all[..hand_count]) + sorted_lines(batch)
    text[written_to..written_to + size].copy_from(printed[..size])
    (read_to, written_to, hand_count) = (read_to + taken, written_to + size, hand_count + count)
    if count < column_count { break }
  }

  Sorted { hands: hand_count, size: written_to, stopped: read_to < text.size }
}

// Fills the columns, unless it comes to the end or to a line that isn't a hand. Returns the number
// of hands, and the number of bytes that they take.
simd fn read_hands(text: [u8], hand_size: HandSize, edit tiles: Columns) -> (Size, Size) {
  claim result.0 <= column_count and result.0 <= result.1 <= text.size
  claim has_read(text, result.0, result.1, hand_size, tiles)
  claim result.0 == column_count or stops_at(text.parts('\n'), result.0, hand_size)

  simd512.enable()
  var at: Size = 0, numbers = [u8(0); window_size + 1]
  for column in 0..column_count {
    // The columns so far hold the lines before `at`.
    invariant column <= at <= text.size and has_read(text, column, at, hand_size, tiles)

    spec before = tiles
    size = if text.slice(at, at + window_reach) is some(window)
        and read_usual_line(window, hand_size, column, edit numbers, edit tiles) is some(usual) {
      usual
    } else {
      read_any_line(text[at..], hand_size, column, edit tiles) else {
        proof earlier_hands_stay(text, column, at, hand_size, before, tiles)
        return (column, at)
      }
    }

    proof earlier_hands_stay(text, column, at, hand_size, before, tiles)
    at += size
  }

  (column_count, at)
}

// Reads a line that fits in the window and has no tile of over three digits, and returns its size.
// It returns none for any other line, which may still be a hand. `numbers` is scratch space.
inline fn read_usual_line(
  window: [u8],
  hand_size: HandSize,
  column: Column,
  edit numbers: [u8; window_size + 1],
  edit tiles: Columns,
) -> Size? {
  require window.size == window_reach
  claim if result is some(size) {
    1 <= size <= window.size and is_read(window, size, hand_size, tiles, column)
  }

  claim keeps_other_columns(tiles, old tiles, column)

  newlines = masks.bitmask_x64(k => window[k] == '\n')
  line = bits_before_first(newlines)
  digits = masks.bitmask_x64(k => window[k] -% '0' < 10) & line
  spaces = masks.bitmask_x64(k => (window[k] == ' ') | (window[k] == '\t') | (window[k] == '\r'))
  too_large = read_numbers(window, edit numbers)

  starts = run_starts(digits)
  unusual = unusual_bytes(line, digits, spaces, too_large)
  if newlines == 0 or unusual != 0 or starts.count_ones() != hand_size { return none }

  end = masks.first_set_bit(newlines)
  prove every k in 0..64 { not has_bit(unusual, k) }
  prove every k in 0..64 { has_bit(digits, k) == (k < end and window[k].is_digit()) }
  prove every k in 0..end { window[k].is_digit() != window[k].is_space() }
  prove every k in 0..end {
    if has_bit(digits, k) and has_bit(digits, k + 1) and has_bit(digits, k + 2) {
      not has_bit(too_large, k) and not has_bit(digits, k + 3)
    }
  }

  prove every k in 0..end {
    if window[k].is_digit() { is_tile_at(window[..end], k, numbers[k]) }
  } by {
    number_is_tile(window, end, k, numbers[k], has_bit(too_large, k))
  }

  prove marks_words(starts, window[..end], 0)
  take_tiles(proof_only(window[..end]), starts, numbers, hand_size, column, edit tiles)
  end + 1
}

inline fn bits_before_first(mask: u64) -> u64 {
  claim every k in 0..64 { has_bit(result, k) == (k < mask.trailing_zeros()) } by bits

  ~mask & (mask -% 1)
}

inline fn run_starts(mask: u64) -> u64 {
  claim every k in 0..64 {
    has_bit(result, k) == (has_bit(mask, k) and not has_bit(mask, k - 1))
  } by bits

  mask & ~(mask <<% 1)
}

// Marks each stray byte in the line, and each number that's too large or has over three digits.
inline fn unusual_bytes(line: u64, digits: u64, spaces: u64, too_large: u64) -> u64 {
  claim every k in 0..64 {
    has_bit(result, k)
      == ((has_bit(line, k) and not has_bit(digits, k) and not has_bit(spaces, k))
        or (has_bit(digits, k)
          and has_bit(digits, k + 1)
          and has_bit(digits, k + 2)
          and (has_bit(too_large, k) or has_bit(digits, k + 3))))
  } by bits

  three_digits = digits & (digits >> 1) & (digits >> 2)
  (line & ~digits & ~spaces) | (three_digits & (too_large | (digits >> 3)))
}

// Gives each byte the number that would start there, and returns a mask of those where three digits
// would overflow. Where no number starts, these are nonsense that nothing reads.
inline fn read_numbers(window: [u8], edit numbers: [u8; window_size + 1]) -> u64 {
  require window.size == window_reach
  claim every k in 0..window_size {
    is_number(window[k], window[k + 1], window[k + 2], numbers[k], has_bit(result, k))
  }

  var too_large: u64 = 0
  for k in 0..window_size {
    (number, overflows) = read_number(window[k], window[k + 1], window[k + 2])
    numbers[k] = number
    too_large |= if overflows { u64(1) << k } else { 0 }
  }

  too_large
}

inline fn read_number(a: u8, b: u8, c: u8) -> (u8, Bool) {
  claim is_number(a, b, c, result.0, result.1)

  (first, second, third) = (a -% '0', b -% '0', c -% '0')
  of_two = tens[Int(first & 15)] +% second
  of_three = hundreds[Int(first & 15)] +% tens[Int(second & 15)] +% third
  number = if second > 9 { first } else if third > 9 { of_two } else { of_three }
  (number, of_two > (if third > 5 { u8(24) } else { 25 }))
}

// Copies the number at each start into the column.
inline fn take_tiles(
  line: ProofOnly<List<u8>>,
  starts: u64,
  numbers: [u8; window_size + 1],
  hand_size: HandSize,
  column: Column,
  edit tiles: Columns,
) {
  proved require line.size < window_size
    and marks_words(starts, line, 0)
    and starts.count_ones() == hand_size
  proved require every k in 0..line.size {
    if not line[k].is_space() { is_tile_at(line, k, numbers[k]) }
  }

  claim is_hand(line, hand_size) and hand_in(tiles, column, hand_size) == tiles_in(line)
  claim keeps_other_columns(tiles, old tiles, column)

  spec words = line.word_list()
  spec var from = 0
  var left = starts

  // With a fixed bound, the loop is unrolled.
  for wire in 0..max_hand_size {
    spec done = min(wire, hand_size)

    // `from` is the end of the last word that was taken, and `left` marks the words after it.
    invariant 0 <= from <= line.size
      and is_between_words(line, from)
      and marks_words(left, line, from)
    invariant left.count_ones() == hand_size - done
    invariant done <= words.size and line[from..].word_list() == words[done..]
    invariant every i in 0..done { is_tile(words[i]) and tiles[i][column] == tile_of(words[i]) }

    if wire < hand_size {
      proof one_bit_fewer(left)
      spec start = masks.first_set_bit(left)
      proof first_marked_word(line, from, left, start, masks.clear_first_set_bit(left))
      spec from = line.word_end(start)
      tiles[wire][column] = numbers[masks.first_set_bit(left)]
      left = masks.clear_first_set_bit(left)
    }
  }

  proof one_bit_fewer(left)
  proof no_marked_word(line, from)
}

// Returns the size of the text's first line, or none if there isn't one or it isn't a hand.
fn read_any_line(text: [u8], hand_size: HandSize, column: Column, edit tiles: Columns) -> Size? {
  claim if result is some(size) {
    1 <= size <= text.size and is_read(text, size, hand_size, tiles, column)
  } else {
    not (text.find('\n') is some(end) and is_hand(text[..end], hand_size))
  }

  claim keeps_other_columns(tiles, old tiles, column)

  end = try text.find('\n')
  var hand = [Tile(0); max_hand_size]
  if not hands.parse(text[..end], edit hand[..hand_size]) { return none }
  for wire in 0..hand_size { tiles[wire][column] = hand[wire] }
  end + 1
}

// Prints the first `count` columns, and returns the number of bytes.
simd fn print_hands(
  tiles: Columns,
  count: Size,
  hand_size: HandSize,
  edit printed: [u8; column_count * window_size],
) -> Size {
  require count <= column_count
  claim result <= printed.size and printed[..result] == lines_for(tiles, count, hand_size)

  var at: Size = 0
  for column in 0..count {
    // No line is longer than a window, so there's always room for the next.
    invariant at <= column * window_size and printed[..at] == lines_for(tiles, column, hand_size)

    at += print_hand(tiles, column, hand_size, edit printed[at..at + window_size])
  }

  at
}

// Returns the size of the line. What follows it is overwritten too.
inline fn print_hand(tiles: Columns, column: Column, hand_size: HandSize, edit line: [u8]) -> Size {
  require line.size == window_size
  claim result <= window_size and line[..result] == line_for(hand_in(tiles, column, hand_size))

  spec hand = hand_in(tiles, column, hand_size)
  var size = 0
  for wire in 0..max_hand_size {
    invariant min(wire, hand_size) <= size <= 4 * wire
    invariant line[..size] == spaced(hand[..min(wire, hand_size)])

    if wire < hand_size { size += print_tile(tiles[wire][column], size, edit line) }
  }

  line[size - 1] = '\n'
  size
}

inline fn print_tile(tile: Tile, at: Size, edit line: [u8]) -> Size {
  require at + 4 <= line.size
  claim 1 <= result <= 4 and line[..at + result] == (old line)[..at] + decimal(tile) + [' ']

  spelling = spellings[tile]
  line.store_le32(at, spelling.bytes)
  Size(spelling.size)
}

fn make_spellings() -> [Spelling; 256] {
  claim every tile in 0..256 { spells(result[tile], tile) }

  var all = [Spelling { bytes: 0, size: 0 }; 256]
  for tile in 0..256 { all[tile] = spelling_of(Tile(tile)) }
  all
}

fn spelling_of(tile: Tile) -> Spelling {
  claim spells(result, tile)

  text = "{tile} "
  var bytes = [u8(0); 4]
  bytes[..text.size].copy_from(text)
  Spelling { bytes: bytes.load_le32(0), size: u32(text.size) }
}

// What `sort` has to make of a text. It prints each line's own tiles in order, one line for one,
// and stops only where it has to.
pub spec fn is_outcome(sorted: Sorted, output: [u8], text: [u8], hand_size: Int) -> Bool {
  all = text.parts('\n')
  stops_at(all, sorted.hands, hand_size)
    and are_hands(all[..sorted.hands], hand_size)
    and output == sorted_lines(all[..sorted.hands])
    and sorted.stopped == (sorted.hands < all.size - 1 or all[sorted.hands].size > 0)
}

spec fn are_hands(lines: [List<u8>], hand_size: Int) -> Bool {
  every line in lines { is_hand(line, hand_size) }
}

spec fn sorted_lines(lines: [List<u8>]) -> List<u8> {
  lines.flat_map(line => line_for(tiles_in(line).sorted()))
}

// The last of a text's parts is what follows its last newline.
spec fn stops_at(parts: [List<u8>], at: Int, hand_size: Int) -> Bool {
  0 <= at < parts.size and (at == parts.size - 1 or not is_hand(parts[at], hand_size))
}

// The text's first `count` lines take `size` bytes, and are the hands in the first columns.
spec fn has_read(text: [u8], count: Int, size: Int, hand_size: HandSize, tiles: Columns) -> Bool {
  all = text.parts('\n')
  0 <= count <= column_count
    and count < all.size
    and 0 <= size <= text.size
    and text[size..].parts('\n') == all[count..]
    and size == all[..count].sum(line => line.size + 1)
    and are_hands(all[..count], hand_size)
    and every column in 0..count { hand_in(tiles, column, hand_size) == tiles_in(all[column]) }
}

spec fn spells(spelling: Spelling, tile: Int) -> Bool {
  require tile >= 0

  spelling.bytes.le_bytes()[..spelling.size] == decimal(tile) + [' ']
}

spec fn lines_for(tiles: Columns, count: Int, hand_size: HandSize) -> List<u8> {
  require 0 <= count <= column_count

  if count == 0 { return [] }
  lines_for(tiles, count - 1, hand_size) + line_for(hand_in(tiles, count - 1, hand_size))
}

// The text's first line takes `size` bytes with its newline, and is the hand that's in the column.
spec fn is_read(
  text: [u8],
  size: Int,
  hand_size: HandSize,
  tiles: Columns,
  column: Column,
) -> Bool {
  1 <= size <= text.size
    and text[size - 1] == '\n'
    and (every k in 0..size - 1 { text[k] != '\n' })
    and is_hand(text[..size - 1], hand_size)
    and hand_in(tiles, column, hand_size) == tiles_in(text[..size - 1])
}

spec fn keeps_other_columns(tiles: Columns, before: Columns, column: Int) -> Bool {
  every wire in 0..max_hand_size {
    every other in 0..column_count { other == column or tiles[wire][other] == before[wire][other] }
  }
}
