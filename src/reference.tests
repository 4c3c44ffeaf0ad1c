import ./helpers { network_of }
import ./network { HandSize }
import ./standard

fn after(network: Network, take hand: List<Tile>) -> List<Tile> {
  run(network, edit hand)
  hand
}

test "a comparator orders its two wires and leaves the others alone" {
  expect after(network_of(3, [(0, 2)]), [9, 200, 4]) == [4, 200, 9]
  expect after(network_of(3, [(0, 2)]), [4, 0, 9]) == [4, 0, 9]
}

test "comparators run in order, and keep duplicates" {
  expect after(network_of(3, [(0, 1), (1, 2)]), [255, 7, 7]) == [7, 7, 255]
  expect after(network_of(3, [(1, 2), (0, 1)]), [255, 7, 7]) == [7, 255, 7]
}

fn expect_same_as_insertion_sort(tiles: [Tile]) {
  var by_network = copy tiles, by_insertion = copy tiles
  sort(zero_one.verify(standard.pairwise(HandSize(tiles.size))), edit by_network)
  insertion_sort(edit by_insertion)
  expect by_network == by_insertion and by_network == tiles.sorted()
}

test "a verified network agrees with insertion sort" (hand_size: HandSize, tiles: [u8; 16]) {
  expect_same_as_insertion_sort(tiles[..hand_size])
}

test "ties, the ends of the range, and a reversed hand" {
  expect_same_as_insertion_sort([7; 16])
  expect_same_as_insertion_sort([255, 0, 128, 127, 255, 0, 128])
  expect_same_as_insertion_sort(List.filled_by(16, i => u8(255 - i)))
}
