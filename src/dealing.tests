import ./helpers { least_draw_for, plain_deal, rng_about_to_draw }

fn streams(seed: u64) -> List<Rng> {
  List.filled_by(table_count, table => random.stream(seed, table))
}

// Returns the hands that one table gets from some deals.
fn hands_at(table: Int, start: Tables, deals: Int) -> List<List<Tile>> {
  var tables = copy start, dealt = columns.empty(), hands = List<List<Tile>>()
  for _ in 0..deals {
    tables.deal(edit dealt)
    for turn in 0..turns_per_deal {
      hands.push(columns.hand_in(dealt, table_count * turn + table, tables.hand_size))
    }
  }

  hands
}

test "the set has two each of 53 tiles" {
  expect tile_set.size == 106 and set_size == 106
  expect tile_set.all(tile => tile_set.count(other => other == tile) == 2)
}

test "dealing keeps the set whole" (hand_size: HandSize, seed: u64) {
  var tables = Tables.new(hand_size, streams(seed)), dealt = columns.empty()
  tables.deal(edit dealt)
  for table in 0..table_count {
    pool = List.filled_by(set_size, position => tables.pools[table_count * position + table])
    expect pool.sorted() == tile_set.sorted()
  }
}

test "each table gets the hands that it would alone" (hand_size: HandSize, seed: u64) {
  for table in 0..table_count {
    var pool = copy tile_set, rng = random.stream(seed, table)
    for hand in hands_at(table, Tables.new(hand_size, streams(seed)), 3) {
      plain_deal(edit pool, hand_size, edit rng)
      expect hand == pool[..hand_size]
    }
  }
}

test "a draw that's rejected, or whose lower half matters, is picked again" {
  bits = least_draw_for(each(0, 1, 2, 52, 53, 105), set_size) +% each(u64.max_value(), 0, 1)
  expect (copy rng_about_to_draw(bits)).next() == bits

  // Table 5 takes up that generator once its first hand has been picked.
  var tables = Tables.new(4, streams(1)), pool = copy tile_set, rng = random.stream(1, 5)
  (a, b, c, d) = rng_about_to_draw(bits).stand_in()
  for word, value in [a, b, c, d] { tables.generators[word][5] = value }
  for turn, hand in hands_at(5, tables, 1) {
    if turn == 1 { rng = rng_about_to_draw(bits) }
    plain_deal(edit pool, 4, edit rng)
    expect hand == pool[..4]
  }
}
