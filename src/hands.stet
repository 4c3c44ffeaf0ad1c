// Hands as text: one to a line, with each tile as a number from 0 to 255.
must only panic explicitly

part proofs/hands

import ./network { HandSize, Tile }

// Reads a line into `hand`, which is reused from line to line. Returns false unless the line has
// exactly one tile for each position.
pub fn parse(line: [u8], edit hand: [Tile]) -> Bool {
  claim result == is_hand(line, hand.size)
  claim if result { hand == tiles_in(line) }

  var count = 0
  for word in line.words() {
    invariant count <= line.word_list().size and _rest.remaining() == line.word_list()[count..]
    invariant every i in 0..count {
      is_tile(line.word_list()[i]) and hand[i] == tile_of(line.word_list()[i])
    }

    if count == hand.size { return false }
    number = word.parse_digits(10) else return false
    hand[count] = Tile.of(number) else return false
    count += 1
  }

  count == hand.size
}

pub fn format(hand: [Tile], edit line: Text) {
  for position, tile in hand {
    if position > 0 { line.push(' ') }
    line.add_int(tile)
  }
}

// What a line means, and how a hand is printed.

// Digits that make a number up to 255, with or without zeros in front.
pub spec fn is_tile(word: [u8]) -> Bool { word.parse_digits(10) is some(number) and number <= 255 }

// This is 0 for a word that isn't a tile.
pub spec fn tile_of(word: [u8]) -> Tile {
  if is_tile(word) { Tile(value_of_digits(word, 10)) } else { 0 }
}

pub spec fn is_hand(line: [u8], hand_size: Int) -> Bool {
  line.word_list().size == hand_size and every word in line.word_list() { is_tile(word) }
}

pub spec fn tiles_in(line: [u8]) -> List<Tile> { line.word_list().map(word => tile_of(word)) }

// Each tile in decimal, with a space after it.
pub spec fn spaced(hand: [Tile]) -> List<u8> { hand.flat_map(tile => decimal(tile) + [' ']) }

// A newline takes the place of the last space.
pub spec fn line_for(hand: [Tile]) -> List<u8> {
  spaced(hand)[..max(spaced(hand).size - 1, 0)] + ['\n']
}
