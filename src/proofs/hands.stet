// Facts about the words of a line, and about printed hands.
part of hands

// No tile is lost or made up in printing: a printed hand reads back as itself.
pub proof fn reads_back(hand: [Tile]) {
  claim is_hand(line_for(hand), hand.size) and tiles_in(line_for(hand)) == hand

  printed_words(hand)
  prove every tile in hand { is_tile(decimal(tile)) and tile_of(decimal(tile)) == tile } by {
    number_reads_back(tile, 0)
  }
}

proof fn printed_words(hand: [Tile]) {
  claim line_for(hand).word_list() == hand.map(tile => decimal(tile))
  decreases hand.size

  if hand.size == 1 {
    prove line_for(hand) == decimal(hand[0]) + ['\n'] + []
    first_word(decimal(hand[0]), '\n', [])
  } else if hand.size > 1 {
    printed_words(hand[1..])
    prove spaced(hand) == decimal(hand[0]) + [' '] + spaced(hand[1..])
    prove line_for(hand) == decimal(hand[0]) + [' '] + line_for(hand[1..])
    first_word(decimal(hand[0]), ' ', line_for(hand[1..]))
  }
}

proof fn first_word(word: [u8], gap: u8, rest: [u8]) {
  require word.size > 0, gap.is_space(), every byte in word { not byte.is_space() }
  claim (word + [gap] + rest).word_list() == [word] + rest.word_list()

  spec line = word + [gap] + rest
  prove line[0] == word[0] and line[word.size] == gap
  next_word(line, 0, 0, word.size)
  skip_spaces(line, word.size, word.size + 1)
  prove line[word.size + 1..] == rest and line[..word.size] == word
}

// The first word after `from`, given where it starts and ends.
pub proof fn next_word(line: [u8], from: Int, start: Int, end: Int) {
  require 0 <= from <= start < end <= line.size
  require every k in from..start { line[k].is_space() }
  require every k in start..end { not line[k].is_space() }
  require end == line.size or line[end].is_space()
  claim line[from..].word_list() == [line[start..end]] + line[end..].word_list()

  spec rest = line[from..]
  prove rest[start - from] == line[start]
  prove rest.word_start(0) == start - from
  prove end == line.size or rest[end - from] == line[end]
  prove rest.word_end(start - from + 1) == end - from
}

pub proof fn skip_spaces(line: [u8], from: Int, to: Int) {
  require 0 <= from <= to <= line.size, every k in from..to { line[k].is_space() }
  claim line[from..].word_list() == line[to..].word_list()

  spec start = line.word_start(to)
  if start < line.size {
    next_word(line, from, start, line.word_end(start + 1))
    next_word(line, to, start, line.word_end(start + 1))
  }
}

// In any order, a line's tiles are printed in no more room than the line and its newline took.
pub proof fn never_printed_longer(line: [u8], hand: [Tile]) {
  require hand.size >= 1, is_hand(line, hand.size), is_permutation(hand, tiles_in(line))
  claim line_for(hand).size <= line.size + 1

  spaced_size(hand)
  words_fit(line)
  prove every word in line.word_list() { decimal(tile_of(word)).size <= word.size } by {
    shortest_spelling(word)
  }

  prove hand.sum(tile => decimal(tile).size + 1)
    == tiles_in(line).sum(tile => decimal(tile).size + 1)
  prove tiles_in(line).sum(tile => decimal(tile).size + 1)
    <= line.word_list().sum(word => word.size + 1)
}

proof fn spaced_size(hand: [Tile]) {
  claim spaced(hand).size == hand.sum(tile => decimal(tile).size + 1)
}

proof fn words_fit(line: [u8]) {
  claim line.word_list().sum(word => word.size + 1)
    <= line.size + Int(line.size > 0 and not line[0].is_space())
  decreases line.size

  start = line.word_start(0)
  if start < line.size { words_fit(line[line.word_end(start + 1)..]) }
}

proof fn shortest_spelling(word: [u8]) {
  require is_tile(word)
  claim decimal(tile_of(word)).size <= word.size

  unfold value_of_digits(word, 10) 3
  unfold decimal(tile_of(word)) 3
}
