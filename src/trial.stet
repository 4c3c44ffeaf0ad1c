// Deals made-up hands, and compares a network with insertion sort on each.
import parallel
import random { Rng }
import ./hands
import ./network { Network, Tile }
import ./sorting

pub type HandCount = Int where it >= 0

// A tile is 16 times its color plus its rank, so hands sort by color, and then by rank.
const colors = 4
const ranks = 13
const joker: Tile = 16 * colors

// A rummy set has two of each tile, 106 in all.
const tile_set: List<Tile> = make_tile_set()

// Each run of this many hands has its own random numbers, so the cores can share the runs.
const hands_per_run = 10_000
const parallel_parts = 64

// The failure of a network that orders this hand differently from insertion sort.
pub data Mismatch { hand: List<Tile> }

Mismatch is Shown {
  fn text(self) -> Text {
    var message = "it differs from insertion sort on the hand "
    hands.format(@hand, edit message)
    message
  }
}

pub data Tally { hands: Int = 0, with_duplicates: Int = 0 }

// Fails with the first hand on which the two differ.
pub fn compare(network: Network, hand_count: HandCount, seed: u64) -> Tally {
  parallel.fold(
    hand_count.ceil_div(hands_per_run),
    parallel_parts,
    Tally {},
    (edit tally, run) => {
      count = min(hand_count - run * hands_per_run, hands_per_run)
      var rng = random.stream(seed, run)
      tally.add(compare_run(network, count, edit rng))
    },
    (edit tally, take later) => tally.add(later),
  )
}

fn Tally.add(edit self, other: Tally) {
  @hands += other.hands
  @with_duplicates += other.with_duplicates
}

fn compare_run(network: Network, hand_count: HandCount, edit rng: Rng) -> Tally {
  size = network.hand_size
  var pool = copy tile_set, tally = Tally {}
  var by_network = List.filled(size, Tile(0)), by_insertion = List.filled(size, Tile(0))
  for _ in 0..hand_count {
    deal(edit pool, size, edit rng)
    by_network.copy_from(pool[..size])
    by_insertion.copy_from(pool[..size])
    network.run(edit by_network)
    sorting.insertion_sort(edit by_insertion)
    if by_network != by_insertion { fail Mismatch { hand: pool[..size] } }

    tally.add(Tally { hands: 1, with_duplicates: Int(has_duplicates(by_network)) })
  }

  tally
}

// Draws a hand at random, and moves it to the front of the pool.
fn deal(edit pool: [Tile], hand_size: Size, edit rng: Rng) {
  for position in 0..hand_size {
    pool.swap(position, position + rng.below(pool.size - position))
  }
}

fn has_duplicates(sorted_hand: [Tile]) -> Bool {
  for position in 1..sorted_hand.size {
    if sorted_hand[position - 1] == sorted_hand[position] { return true }
  }

  false
}

fn make_tile_set() -> List<Tile> {
  var tiles: List<Tile> = [joker]
  for color in 0..colors {
    for rank in 1..=ranks { tiles.push(Tile(16 * color + rank)) }
  }

  tiles + tiles
}
