// Deals hands from rummy sets, at several tables at once.
//
// A hand is drawn a tile at a time, by swapping one of the rest of the pool to the front. Each
// table has its own pool and its own random numbers, and gets the hands that it would if it were
// alone.
import random { Rng }
import ./columns { Columns, column_count }
import ./network { HandSize, Tile, max_hand_size }
import ./xoshiro

// A tile is 16 times its color plus its rank, so hands sort by color, and then by rank.
const colors = 4
const ranks = 13
const joker: Tile = 16 * colors

// A rummy set has two of each tile, 106 in all.
pub const tile_set: List<Tile> = make_tile_set()
const set_size = 2 * (colors * ranks + 1)

pub const table_count = 8

// One deal fills the columns with this many hands from each table.
pub const turns_per_deal = column_count / table_count

// A pool has room to spare, so that the compiler can see that every pick is inside it.
const pool_room = 128

// The lower half of a draw adds less than this to its product with a bound, in units of 2^-32.
const doubt: u64 = set_size

// A position in a pool.
type Pick = u64 where it < pool_room

pub type Tables {
  // The four words of each table's Rng, which is xoshiro256**.
  generators: [[u64; table_count]; 4] = [[0; table_count]; 4],
  // Where each tile of the next hand will come from.
  picks: [[Pick; table_count]; max_hand_size] = [[0; table_count]; max_hand_size],
  // These are interleaved, so that one store sets every table's tile at a position.
  pools: [Tile; pool_room * table_count] = [0; pool_room * table_count],
  hand_size: HandSize,
}

pub fn Tables.new(hand_size: HandSize, rngs: [Rng]) -> Tables {
  require rngs.size == table_count

  var tables = Tables { hand_size }
  for position, tile in tile_set { tables.pools.chunk(position, table_count).fill(tile) }
  for table, rng in rngs { tables.pick_alone(table, rng) }
  tables
}

// Column `table_count * turn + table` gets the hand that the table is dealt on that turn.
//
// While one hand's tiles are moved, the next one's are picked, since the two jobs use different
// parts of the processor. `Rng.below` multiplies a 64-bit draw by its bound, and this uses just the
// draw's upper half. If a product is so near a whole number that the lower half could matter, the
// hand is picked again by `Rng` itself.
//
// `Generators.guess_below` plays the same trick, but tests each draw against its own seat's bound.
// For speed, this has its own form, with one margin, `doubt`, and one test for a whole hand.
pub simd fn Tables.deal(edit self, edit hands: Columns) {
  for first_column in 0..column_count by table_count {
    var a = @generators[0], b = @generators[1], c = @generators[2], d = @generators[3]
    var least_fraction = [u64.max_value(); table_count]
    for position in 0..@hand_size {
      hands[position].store_le64(first_column, @draw_tiles(position))

      tiles_left = u32(set_size - position)
      offset = (u64(position) << 32) + doubt
      for k in 0..table_count {
        scaled = (xoshiro.draw(b[k]) >> 32) * u64(tiles_left) + offset
        @picks[position][k] = scaled >> 32
        least_fraction[k] = min(least_fraction[k], scaled & 0xffff_ffff)
        xoshiro.advance(edit a[k], edit b[k], edit c[k], edit d[k])
      }
    }

    var doubtful: u64 = 0
    for k in 0..table_count {
      doubtful |= if least_fraction[k] <= doubt { u64(1) << k } else { 0 }
    }

    if doubtful == 0 { @generators = [a, b, c, d] } else { @pick_again() }
  }
}

// Swaps each table's pick to this position, and returns those tiles, with the first table's lowest.
inline fn Tables.draw_tiles(edit self, position: Int) -> u64 {
  require 0 <= position < max_hand_size

  front = table_count * position
  var drawn: u64 = 0
  for table in reverse 0..table_count {
    picked = table_count * Int(@picks[position][table]) + table
    drawn = (drawn <<% 8) + u64(@pools[picked])
    @pools[picked] = @pools[front + table]
  }

  @pools.store_le64(front, drawn)
  drawn
}

fn Tables.pick_again(edit self) {
  for table in 0..table_count {
    [a, b, c, d] = @generators
    rng = Rng.from_stand_in((a[table], b[table], c[table], d[table]))
    @pick_alone(table, rng else panic("a generator's state is never all zeros"))
  }
}

// Picks one table's next hand, and leaves the table with the generator.
fn Tables.pick_alone(edit self, table: Int, start: Rng) {
  var rng = copy start
  for position in 0..@hand_size {
    @picks[position][table] = Pick(position + rng.below(set_size - position))
  }

  (a, b, c, d) = rng.stand_in()
  for word, value in [a, b, c, d] { @generators[word][table] = value }
}

fn make_tile_set() -> List<Tile> {
  var tiles: List<Tile> = [joker]
  for color in 0..colors {
    for rank in 1..=ranks { tiles.push(Tile(16 * color + rank)) }
  }

  tiles + tiles
}
