// Returns the line's tiles, if it's a hand that fits in this much room.
fn parsed(line: Str, room: HandSize) -> List<Tile>? {
  var hand = List.filled(room, Tile(0))
  hand.truncate(try parse(line, edit hand))
  hand
}

test "a hand reads back as it was written" (hand_size: HandSize, tiles: [u8; 16]) {
  var line = ""
  format(tiles[..hand_size], edit line)
  expect parsed(line, hand_size) is some(hand) and hand == tiles[..hand_size]
}

test "spaces, tabs and form feeds separate tiles, but a carriage return doesn't" {
  expect parsed(" 0\t255  7 ", 3) == [0, 255, 7]
  expect parsed("0\u{c}255 7\r", 3) == [0, 255, 7]
  expect parsed("0 255\r7", 3) is none
}

test "a line is refused if it has too many tiles, or a word that isn't one" {
  line = each("1 2 3 4", "1 2 256", "1 2 -3", "1 2 x", "1 2 99999999999999999999")
  expect parsed(line, 3) is none
}

test "a line may have fewer tiles than there's room for" {
  expect parsed("", 3) == []
  expect parsed("1 2", 3) == [1, 2]
}

test "a short hand leaves the rest of the room alone" {
  var hand = [Tile(9); 3]
  expect parse(" \t\r", edit hand) == 0 and hand == [9, 9, 9]
  expect parse("5 4", edit hand) == 2 and hand == [5, 4, 9]
}
