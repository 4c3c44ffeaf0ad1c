// Plain ways to sort one hand, for proofs and tests. No command runs them: the commands take 64
// hands at a time, in columns.stet and sorting.stet.
part proofs/reference

import ./network { Comparator, Network, Tile, max_hand_size, tile_after }
import ./zero_one { Verified, bit_after, passes, passes_every_input }

pub fn run(network: Network, edit hand: [Tile]) {
  require hand.size == network.hand_size
  claim is_permutation(hand, old hand)
  claim every wire in 0..network.hand_size {
    hand[wire] == tile_after(network.comparators, old hand, wire)
  }

  for comparator in network.comparators {
    (a, b) = (hand[comparator.low], hand[comparator.high])
    hand[comparator.low] = min(a, b)
    hand[comparator.high] = max(a, b)
  }
}

// Its claims are the zero-one principle: a network that sorts every hand of zeros and ones sorts
// every hand. The proof of `sorting.sort_columns` rests on them.
pub fn sort(verified: Verified, edit hand: [Tile]) {
  require hand.size == verified.network.hand_size
  claim hand.is_sorted()
  claim is_permutation(hand, old hand)
  claim hand == (old hand).sorted()
  claim every wire in 0..hand.size {
    hand[wire] == tile_after(verified.network.comparators, old hand, wire)
  }

  spec dealt = hand
  run(verified.network, edit hand)
  prove every wire in 1..hand.size { hand[wire - 1] <= hand[wire] } by {
    neighbors_in_order(verified.network, dealt, wire)
  }
}

// What a routine has to match. Like `sort`, it claims to give the sorted hand, so the two agree on
// every hand. A trial uses `columns.insertion_sort`, which claims the same.
pub fn insertion_sort(edit hand: [Tile]) {
  claim hand.is_sorted()
  claim is_permutation(hand, old hand)
  claim hand == (old hand).sorted()

  for next in 0..hand.size {
    var at = next
    while at > 0 and hand[at - 1] > hand[at] {
      // Tiles only trade places, and all are in order but the one that's sinking.
      invariant 0 <= at <= next and is_permutation(hand, old hand)
      invariant every i in 0..=next {
        every j in i..=next { j == at or hand[i] <= hand[j] }
      }

      hand.swap(at - 1, at)
      at -= 1
    }
  }
}
