// Facts about printed hands.
part of hands

// No tile is lost or made up in printing: a printed hand reads back as itself.
pub proof fn reads_back(hand: [Tile]) {
  claim is_hand(line_for(hand)) and tiles_in(line_for(hand)) == hand

  printed_words(hand)
  prove every tile in hand { is_tile(decimal(tile)) and tile_of(decimal(tile)) == tile }
}

proof fn printed_words(hand: [Tile]) {
  claim line_for(hand).word_list() == hand.map(tile => decimal(tile))
  decreases hand.size

  if hand.size > 1 {
    printed_words(hand[1..])
    prove line_for(hand) == decimal(hand[0]) + [' '] + line_for(hand[1..])
  }
}

// In any order, a line's tiles are printed in no more room than the line and its newline took.
pub proof fn never_printed_longer(line: [u8], hand: [Tile]) {
  require is_hand(line), is_permutation(hand, tiles_in(line))
  claim line_for(hand).size <= line.size + 1

  spaced_size(hand)
  words_fit(line)
  prove every word in line.word_list() { decimal(tile_of(word)).size <= word.size } by {
    shortest_spelling(word)
  }

  prove tiles_in(line).sum(tile => decimal(tile).size + 1)
    <= line.word_list().sum(word => word.size + 1)
}

proof fn spaced_size(hand: [Tile]) {
  claim spaced(hand).size == hand.sum(tile => decimal(tile).size + 1)
}

proof fn words_fit(line: [u8]) {
  claim line.word_list().sum(word => word.size + 1)
    <= line.size + Int(line.size > 0 and not line[0].is_space())
  decreases line.size

  start = line.word_start(0)
  if start < line.size { words_fit(line[line.word_end(start + 1)..]) }
}

proof fn shortest_spelling(word: [u8]) {
  require is_tile(word)
  claim decimal(tile_of(word)).size <= word.size
}
