import ./network { HandSize }
import ./standard

fn expect_same_as_insertion_sort(tiles: [Tile]) {
  var by_network = copy tiles, by_insertion = copy tiles
  sort(zero_one.verify(standard.pairwise(HandSize(tiles.size))), edit by_network)
  insertion_sort(edit by_insertion)
  expect by_network == by_insertion and by_network == tiles.sorted()
}

test "a verified network agrees with insertion sort" (hand_size: HandSize, tiles: [u8; 16]) {
  expect_same_as_insertion_sort(tiles[..hand_size])
}

test "ties, the ends of the range, and a reversed hand" {
  expect_same_as_insertion_sort([7; 16])
  expect_same_as_insertion_sort([255, 0, 128, 127, 255, 0, 128])
  expect_same_as_insertion_sort(List.filled_by(16, i => u8(255 - i)))
}
