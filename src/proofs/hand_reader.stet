// Why the fast reader's masks and numbers are the words of a line.
part of hand_reader

// The digits at the start of these three bytes make this number, in exact arithmetic.
spec fn is_number(a: u8, b: u8, c: u8, number: u8, overflows: Bool) -> Bool {
  if not a.is_digit() { return true }
  if not b.is_digit() { return number == a - '0' }
  if not c.is_digit() { return number == 10 * (a - '0') + (b - '0') }
  overflows or number == 100 * (a - '0') + 10 * (b - '0') + (c - '0')
}

// From this byte to the next space, the line spells this tile.
spec fn is_tile_at(line: [u8], at: Int, tile: Tile) -> Bool {
  0 <= at <= line.size
    and is_tile(line[at..line.word_end(at)])
    and tile_of(line[at..line.word_end(at)]) == tile
}

spec fn starts_word(line: [u8], at: Int) -> Bool {
  0 <= at < line.size and not line[at].is_space() and (at == 0 or line[at - 1].is_space())
}

spec fn is_between_words(line: [u8], at: Int) -> Bool {
  at <= 0 or at >= line.size or line[at].is_space()
}

// The mask has a bit for each word that starts at `from` or later.
spec fn marks_words(mask: u64, line: [u8], from: Int) -> Bool {
  every k in 0..64 { has_bit(mask, k) == (k >= from and starts_word(line, k)) }
}

proof fn one_bit_fewer(mask: u64) {
  claim (mask.count_ones() == 0) == (mask == 0) by bits
  claim mask == 0 or masks.clear_first_set_bit(mask).count_ones() == mask.count_ones() - 1 by bits
}

proof fn number_is_tile(window: [u8], end: Int, at: Int, number: u8, overflows: Bool) {
  require window.size == window_reach, 0 <= at < end < window_size, window[end] == '\n'
  require every k in 0..end { window[k].is_digit() != window[k].is_space() }
  require window[at].is_digit(),
    is_number(window[at], window[at + 1], window[at + 2], number, overflows)
  require if at + 2 < end and window[at + 1].is_digit() and window[at + 2].is_digit() {
    not overflows and not window[at + 3].is_digit()
  }

  claim is_tile_at(window[..end], at, number)
}

proof fn first_marked_word(line: [u8], from: Int, mask: u64, start: Int, rest: u64) {
  require 0 <= from <= line.size < 64, is_between_words(line, from), marks_words(mask, line, from)
  require has_bit(mask, start), every k in 0..start { not has_bit(mask, k) }
  require every k in 0..64 { has_bit(rest, k) == (has_bit(mask, k) and k != start) }
  claim from <= start < line.size and not line[start].is_space()
  claim line[from..].word_list()
    == [line[start..line.word_end(start)]] + line[line.word_end(start)..].word_list()
  claim marks_words(rest, line, line.word_end(start))
}

proof fn no_marked_word(line: [u8], from: Int) {
  require 0 <= from <= line.size < 64, is_between_words(line, from), marks_words(0, line, from)
  claim line[from..].word_list() == []
}

proof fn earlier_hands_stay(
  text: [u8],
  count: Column,
  size: Int,
  sizes: Sizes,
  before: Columns,
  tiles: Columns,
  counts: Counts,
) {
  require has_read(text, count, size, sizes, before, counts),
    keeps_other_columns(tiles, before, count)
  claim has_read(text, count, size, sizes, tiles, counts)
}
