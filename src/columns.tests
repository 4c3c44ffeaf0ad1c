import random
import ./helpers { network_of }
import ./reference

// Half of the hands have many ties.
fn random_columns(seed: u64) -> Columns {
  var columns = empty(), rng = random.new(seed)
  for edit row in columns {
    for column, edit tile in row {
      tile = Tile(rng.below(if column % 2 == 0 { 256 } else { 20 }))
    }
  }

  columns
}

test "a network does to each column what it does to one hand" (
  hand_size: HandSize,
  pairs: List<(u8, u8)>,
  seed: u64,
) {
  network = network_of(hand_size, pairs)
  dealt = random_columns(seed)
  var columns = copy dealt
  run(network, edit columns)
  for column in 0..column_count {
    var hand = hand_in(dealt, column, hand_size)
    reference.run(network, edit hand)
    expect hand_in(columns, column, hand_size) == hand
    expect ((differences(dealt, columns, hand_size) >> column) & 1)
      == u64(hand != hand_in(dealt, column, hand_size))
  }
}

test "insertion sort does to each column what it does to one hand" (
  hand_size: HandSize,
  seed: u64,
) {
  dealt = random_columns(seed)
  var columns = copy dealt
  insertion_sort(edit columns, hand_size)
  for column in 0..column_count {
    var hand = hand_in(dealt, column, hand_size)
    reference.insertion_sort(edit hand)
    expect hand_in(columns, column, hand_size) == hand
    expect ((repeats(columns, hand_size) >> column) & 1) == u64(Set.of(hand).size < hand_size)
  }
}
