// Deals made-up hands, and compares a network with insertion sort on each.
import masks
import parallel
import random { Rng }
import ./columns { Column, column_count }
import ./dealing { Tables, table_count, turns_per_deal }
import ./hands
import ./network { Network, Tile }

pub type HandCount = Int where it >= 0

// Each run of this many hands has its own random numbers, so the cores can share the runs.
const hands_per_run = 10_000

// A group of runs is dealt side by side, one at each table.
const hands_per_group = hands_per_run * table_count
const parallel_parts = 64

// The failure of a network that orders this hand differently from insertion sort.
pub data Mismatch { hand: List<Tile> }

Mismatch is Shown {
  fn text(self) -> Text {
    var message = "it differs from insertion sort on the hand "
    hands.format(@hand, edit message)
    message
  }
}

pub data Tally { hands: Int = 0, with_duplicates: Int = 0 }

// Fails with the first hand on which the two differ.
pub fn compare(network: Network, hand_count: HandCount, seed: u64) -> Tally {
  parallel.fold(
    hand_count.ceil_div(hands_per_group),
    parallel_parts,
    Tally {},
    (edit tally, group) => {
      count = min(hand_count - group * hands_per_group, hands_per_group)
      rngs = List.filled_by(table_count, table => random.stream(seed, group * table_count + table))
      tally.add(compare_group(network, count, rngs))
    },
    (edit tally, take later) => tally.add(later),
  )
}

fn Tally.add(edit self, other: Tally) {
  @hands += other.hands
  @with_duplicates += other.with_duplicates
}

// The group's hands are numbered through the first table's run, then the second's, and so on.
fn compare_group(network: Network, hand_count: HandCount, rngs: [Rng]) -> Tally {
  size = network.hand_size
  var tables = Tables.new(size, rngs), dealt = columns.empty(), tally = Tally {}
  var first_wrong: Mismatch? = none, first_wrong_number = hand_count
  for first_turn in 0..min(hand_count, hands_per_run) by turns_per_deal {
    tables.deal(edit dealt)
    var by_network = copy dealt, by_insertion = copy dealt
    columns.run(network, edit by_network)
    columns.insertion_sort(edit by_insertion, size)

    wanted = columns_before(hand_count, first_turn)
    tally.add(Tally {
      hands: wanted.count_ones(),
      with_duplicates: (columns.repeats(by_network, size) & wanted).count_ones(),
    })

    wrong = columns.differences(by_network, by_insertion, size)
    if wrong == 0 { continue }
    for column in 0..column_count {
      number = hand_number(first_turn, column)
      if ((wrong >> column) & 1) == 1 and number < first_wrong_number {
        first_wrong = Mismatch { hand: columns.hand_in(dealt, column, size) }
        first_wrong_number = number
      }
    }
  }

  if first_wrong is some(mismatch) { fail mismatch }
  tally
}

fn hand_number(first_turn: Int, column: Column) -> Int {
  column % table_count * hands_per_run + first_turn + column / table_count
}

// Returns a bit for each column of a deal, which is set if its hand's number is below the count.
fn columns_before(hand_count: HandCount, first_turn: Int) -> u64 {
  if hand_count == hands_per_group { return u64.max_value() }
  masks.bitmask_x64(column => hand_number(first_turn, column) < hand_count)
}
