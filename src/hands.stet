// Hands as text: one to a line, with each tile as a number from 0 to 255.
must only panic explicitly

part proofs/hands

import ./network { HandSize, Tile, TileCount }

// How many tiles a line may have. A single routine takes exactly its size, and a bundle takes any
// number up to its own, including none.
pub type Sizes = exactly(HandSize) | up_to(HandSize)

pub inline fn Sizes.most(self) -> HandSize {
  match self {
    :exactly(size) | :up_to(size) => size
  }
}

pub inline fn Sizes.allows(self, count: Int) -> Bool {
  match self {
    :exactly(size) => count == size
    :up_to(size) => count <= size
  }
}

// Reads a line into the start of `hand`, and returns the number of tiles. Returns none if there are
// too many, if a word isn't a tile, or if one comes after a carriage return.
pub fn parse(line: [u8], edit hand: [Tile]) -> Size? {
  claim (result is not none) == (is_hand(line) and line.word_list().size <= hand.size)
  claim if result is some(count) { count <= hand.size }
  claim if result is some(count) { hand == tiles_in(line) + (old hand)[count..] }

  if line.trim_end().has('\r') { return none }

  var count = 0
  for word in line.words() {
    // The first `count` words are tiles, and are in the hand.
    invariant count <= line.word_list().size and _rest.remaining() == line.word_list()[count..]
    invariant every i in 0..count {
      is_tile(line.word_list()[i]) and hand[i] == tile_of(line.word_list()[i])
    }

    if count == hand.size { return none }
    number = word.parse_digits(10) else return none
    hand[count] = Tile.of(number) else return none
    count += 1
  }

  count
}

pub fn format(hand: [Tile], edit line: Text) {
  for position, tile in hand {
    if position > 0 { line.push(' ') }
    line.add_int(tile)
  }
}

// What a line means, and how a hand is printed.

// Digits that make a number up to 255, with or without zeros in front.
pub spec fn is_tile(word: [u8]) -> Bool { word.parse_digits(10) is some(number) and number <= 255 }

// This is 0 for a word that isn't a tile.
pub spec fn tile_of(word: [u8]) -> Tile {
  if is_tile(word) { Tile(value_of_digits(word, 10)) } else { 0 }
}

pub spec fn is_hand(line: [u8]) -> Bool {
  (every word in line.word_list() { is_tile(word) }) and ends_at_return(line)
}

// A carriage return may be the end of a hand, so only space can follow one.
pub spec fn ends_at_return(line: [u8]) -> Bool {
  every at in 0..line.size {
    line[at] != '\r' or every later in at..line.size { line[later].is_space() }
  }
}

pub spec fn is_allowed(line: [u8], sizes: Sizes) -> Bool {
  is_hand(line) and match sizes {
    :exactly(size) => line.word_list().size == size
    :up_to(size) => line.word_list().size <= size
  }
}

pub spec fn are_hands(lines: [List<u8>], sizes: Sizes) -> Bool {
  every line in lines { is_allowed(line, sizes) }
}

// The last of a text's parts is what follows its last newline.
pub spec fn stops_at(parts: [List<u8>], at: Int, sizes: Sizes) -> Bool {
  0 <= at < parts.size and (at == parts.size - 1 or not is_allowed(parts[at], sizes))
}

pub spec fn tiles_in(line: [u8]) -> List<Tile> { line.word_list().map(word => tile_of(word)) }

// Each tile in decimal, with a space after it.
pub spec fn spaced(hand: [Tile]) -> List<u8> { hand.flat_map(tile => decimal(tile) + [' ']) }

// A newline takes the place of the last space.
pub spec fn line_for(hand: [Tile]) -> List<u8> {
  spaced(hand)[..max(spaced(hand).size - 1, 0)] + ['\n']
}
