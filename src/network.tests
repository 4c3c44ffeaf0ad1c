import ./helpers { network_of }

fn after(network: Network, take hand: List<Tile>) -> List<Tile> {
  network.run(edit hand)
  hand
}

test "a comparator orders its two wires and leaves the others alone" {
  expect after(network_of(3, [(0, 2)]), [9, 200, 4]) == [4, 200, 9]
  expect after(network_of(3, [(0, 2)]), [4, 0, 9]) == [4, 0, 9]
}

test "comparators run in order, and keep duplicates" {
  expect after(network_of(3, [(0, 1), (1, 2)]), [255, 7, 7]) == [7, 7, 255]
  expect after(network_of(3, [(1, 2), (0, 1)]), [255, 7, 7]) == [7, 255, 7]
}
