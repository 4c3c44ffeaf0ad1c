// Hands as text: one to a line, with each tile as a number from 0 to 255.
must only panic explicitly

import ./network { HandSize, Tile }

// Reads a line into `hand`, which is reused from line to line. Returns false unless the line has
// exactly one tile for each position.
pub fn parse(line: [u8], edit hand: [Tile]) -> Bool {
  var count = 0
  for word in line.words() {
    if count == hand.size { return false }
    number = word.parse_digits(10) else return false
    hand[count] = Tile.of(number) else return false
    count += 1
  }

  count == hand.size
}

pub fn format(hand: [Tile], edit line: Text) {
  for position, tile in hand {
    if position > 0 { line.push(' ') }
    line.add_int(tile)
  }
}
