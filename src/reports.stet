// The words in which the commands report what they found.
import ./hands { Sizes }
import ./network { Network }
import ./search { Budget }
import ./trial { Tally }

// A routine or a hand that's wrong.
pub data Rejected { message: Text }

pub fn shortest(network: Network, budget: Budget, seed: u64) -> Text {
  "{describe(network)}: the shortest found with seed {seed} and budget {budget}"
}

pub fn passed_check(network: Network) -> Text {
  inputs = (1 << network.hand_size).with_commas()
  "{describe(network)}: sorts all {inputs} hands of zeros and ones"
}

pub fn passed_trial(network: Network, tally: Tally) -> Text {
  counts =
    "{tally.hands.with_commas()} dealt, {tally.with_duplicates.with_commas()} with duplicates"
  "{describe(network)}: matches insertion sort on every hand ({counts})"
}

pub fn bad_hand(line_number: Int, sizes: Sizes) -> Rejected {
  tiles = match sizes {
    :exactly(size) => size.with_noun("tile", "tiles")
    :up_to(size) => "up to {size.with_noun("tile", "tiles")}"
  }

  Rejected { message: "input line {line_number}: expected {tiles} from 0 to 255" }
}

fn describe(network: Network) -> Text {
  tiles = network.hand_size.with_noun("tile", "tiles")
  "{tiles}, {network.comparators.size.with_noun("comparator", "comparators")}"
}
