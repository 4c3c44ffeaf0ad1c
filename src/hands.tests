fn parsed(line: Str, hand_size: HandSize) -> List<Tile>? {
  var hand = List.filled(hand_size, Tile(0))
  if parse(line, edit hand) == hand_size { hand } else { none }
}

test "a hand reads back as it was written" (hand_size: HandSize, tiles: [u8; 16]) {
  var line = ""
  format(tiles[..hand_size], edit line)
  expect parsed(line, hand_size) is some(hand) and hand == tiles[..hand_size]
}

test "any space separates tiles" { expect parsed(" 0\t255  7 ", 3) == [0, 255, 7] }

test "a hand has exactly its number of tiles, and each fits in a byte" {
  line = each("", "1 2", "1 2 3 4", "1 2 256", "1 2 -3", "1 2 x", "1 2 99999999999999999999")
  expect parsed(line, 3) is none
}

test "a short hand leaves the rest of the room alone" {
  var hand = [Tile(9); 3]
  expect parse(" \t\r", edit hand) == 0 and hand == [9, 9, 9]
  expect parse("5 4", edit hand) == 2 and hand == [5, 4, 9]
}
