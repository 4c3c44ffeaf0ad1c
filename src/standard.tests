import ./reference

test "it's as short as Batcher's network" {
  batcher = [0, 1, 3, 5, 9, 12, 16, 19, 26, 31, 37, 41, 48, 53, 59, 63]
  for hand_size in 1..=16 {
    expect pairwise(hand_size).comparators.size == batcher[hand_size - 1]
  }
}

test "it sorts" (hand_size: HandSize, tiles: [u8; 16]) {
  var hand = copy tiles[..hand_size]
  reference.run(pairwise(hand_size), edit hand)
  expect hand == tiles[..hand_size].sorted()
}
