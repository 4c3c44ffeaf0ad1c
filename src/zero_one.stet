// The check that decides whether a network may be used. It runs the network on every hand of zeros
// and ones, 64 hands to a word. The search has a faster test of its own, which isn't trusted.
import ./network { Comparator, HandSize, Network, Wire, max_hand_size }

// A hand of zeros and ones, in which bit w is the tile on wire w.
pub type Input = u64 where it < 1 << max_hand_size

// Block b holds the inputs from 64 * b to 64 * b + 63.
type Block = u64 where it < 1 << (max_hand_size - 6)

// A block's inputs side by side. Bit k of word w is the tile that input k has on wire w.
type Words = [u64; max_hand_size]

// A network that has passed every zero-one input. Only `verify` can make one.
pub type Verified { pub readonly network: Network }
  claim passes_every_input(@network)

// The failure of a network that leaves this input out of order.
pub data Unsorted { hand_size: HandSize, input: Input }

Unsorted is Shown {
  fn text(self) -> Text {
    tiles = List.filled_by(@hand_size, wire => "{(@input >> wire) & 1}")
    "it doesn't sort the hand {tiles.join(" ")}"
  }
}

pub fn verify(take network: Network) -> Verified {
  claim succeeds == passes_every_input(old network)
  claim if succeeds { result.network == old network }

  if first_failure(network) is some(input) { fail Unsorted { hand_size: network.hand_size, input } }
  Verified { network }
}

fn first_failure(network: Network) -> Input? {
  claim if result is some(input) {
    input < u64(1) << network.hand_size and not passes(network, input)
  } else {
    passes_every_input(network)
  }

  input_count = u64(1) << network.hand_size
  for block in 0..(input_count + 63) / 64 {
    invariant every earlier in 0..64 * block { passes(network, earlier) }

    lanes = unsorted_lanes(network, block)
    if lanes == 0 { continue }

    // With fewer than six tiles, the one block has lanes to spare.
    input = 64 * block + u64(lanes.trailing_zeros())
    return if input < input_count { input } else { none }
  }

  none
}

// Returns a word whose bit k is set if the network leaves the block's input k out of order.
fn unsorted_lanes(network: Network, block: Block) -> u64 {
  claim every lane in 0..64 {
    has_bit(result, lane) == not passes(network, 64 * block + u64(lane))
  }

  words = outputs(network.comparators, block)
  var lanes: u64 = 0
  for wire in 1..network.hand_size { lanes |= words[wire - 1] & ~words[wire] }
  lanes
}

fn outputs(comparators: [Comparator], block: Block) -> Words {
  claim holds(result, comparators, block)

  var words: Words = [0; max_hand_size]
  for wire in 0..max_hand_size { words[wire] = input_word(block, Wire(wire)) }
  for done, comparator in comparators {
    invariant holds(words, comparators[..done], block)

    (a, b) = (words[comparator.low], words[comparator.high])
    words[comparator.low] = a & b
    words[comparator.high] = a | b
  }

  words
}

// The first six wires count from 0 to 63 across the lanes, and the rest hold the block's number.
fn input_word(block: Block, wire: Wire) -> u64 {
  claim every lane in 0..64 {
    has_bit(result, lane) == has_bit(64 * block + u64(lane), wire)
  } by bits

  match wire {
    0 => 0xaaaa_aaaa_aaaa_aaaa
    1 => 0xcccc_cccc_cccc_cccc
    2 => 0xf0f0_f0f0_f0f0_f0f0
    3 => 0xff00_ff00_ff00_ff00
    4 => 0xffff_0000_ffff_0000
    5 => 0xffff_ffff_0000_0000
    else => if ((block >> (wire - 6)) & 1) == 1 { u64.max_value() } else { 0 }
  }
}

// What the check means, one input and one wire at a time.

pub spec fn bit_after(comparators: [Comparator], input: u64, wire: Int) -> Bool {
  last = comparators.last() else return has_bit(input, wire)
  earlier = comparators[..comparators.size - 1]
  if wire == last.low {
    bit_after(earlier, input, last.low) and bit_after(earlier, input, last.high)
  } else if wire == last.high {
    bit_after(earlier, input, last.low) or bit_after(earlier, input, last.high)
  } else {
    bit_after(earlier, input, wire)
  }
}

// No one comes out before a zero.
pub spec fn passes(network: Network, input: u64) -> Bool {
  every wire in 1..network.hand_size {
    not bit_after(network.comparators, input, wire - 1)
      or bit_after(network.comparators, input, wire)
  }
}

pub spec fn passes_every_input(network: Network) -> Bool {
  every input in 0..u64(1) << network.hand_size { passes(network, input) }
}

spec fn holds(words: Words, comparators: [Comparator], block: Block) -> Bool {
  every wire in 0..max_hand_size {
    every lane in 0..64 {
      has_bit(words[wire], lane) == bit_after(comparators, 64 * block + u64(lane), wire)
    }
  }
}
