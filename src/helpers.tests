// Helpers that several modules' tests share.
import random { Rng }
import ./network { Comparator, HandSize, Network, Tile, Wire }

// The plain versions run every input, so their hands are kept small enough to be quick. Ten tiles
// can still fill four batches.
pub type SmallHand = Int where 1 <= it <= 10

// A hand that has a pair of wires to compare.
pub type TwoOrMore = Int where 2 <= it <= 16

// Numbers for `network_of`, few enough that a tail of them has room to grow.
pub type Pairs = List<(u8, u8)> where it.size <= 40

// The standard network for three tiles, in each form of routine.
pub const guarded_three = """
  // Three tiles.
  #ifndef SORTNET_HAND_3
  #define SORTNET_HAND_3
  #define SORTNET_MIN(a, b) ((a) < (b) ? (a) : (b))
  #define SORTNET_MAX(a, b) ((a) > (b) ? (a) : (b))

  static inline void sort_hand_3(unsigned char *h) \{
    \{ unsigned char t = SORTNET_MIN(h[0], h[1]); h[1] = SORTNET_MAX(h[0], h[1]); h[0] = t; }
    \{ unsigned char t = SORTNET_MIN(h[0], h[2]); h[2] = SORTNET_MAX(h[0], h[2]); h[0] = t; }
    \{ unsigned char t = SORTNET_MIN(h[1], h[2]); h[2] = SORTNET_MAX(h[1], h[2]); h[1] = t; }
  }
  #endif

  """

pub const unguarded_three = """
  // Three tiles.
  #define TILE_MIN(a, b) ((a) < (b) ? (a) : (b))
  #define TILE_MAX(a, b) ((a) > (b) ? (a) : (b))

  static inline void sort_hand_3(unsigned char *h) \{
    \{ unsigned char t = TILE_MIN(h[0], h[1]); h[1] = TILE_MAX(h[0], h[1]); h[0] = t; }
    \{ unsigned char t = TILE_MIN(h[0], h[2]); h[2] = TILE_MAX(h[0], h[2]); h[0] = t; }
    \{ unsigned char t = TILE_MIN(h[1], h[2]); h[2] = TILE_MAX(h[1], h[2]); h[1] = t; }
  }

  """

// A guarded routine and a blank line, as someone would write them by hand.
pub fn routine_for(size: Int, steps: [(Int, Int)]) -> Text {
  var text = guarded_three.lines()[1..7].join("\n").replace("_3", "_{size}")
  for (low, high) in steps {
    (a, b) = ("h[{low}]", "h[{high}]")
    text.add("\n  \{ unsigned char t = SORTNET_MIN({a}, {b}); ")
    text.add("{b} = SORTNET_MAX({a}, {b}); {a} = t; }")
  }

  text + "\n}\n#endif\n\n"
}

pub fn chooser_for(size: Int) -> Text {
  cases = List.filled_by(size - 1, at => "case {at + 2}: sort_hand_{at + 2}(h); return 1;")
  """
    #ifndef SORTNET_HAND_UP_TO_{size}
    #define SORTNET_HAND_UP_TO_{size}
    static inline int sort_hand_up_to_{size}(unsigned char *h, int n) \{
      switch (n) \{
        case 0: case 1: return 1;
        {cases.join("\n    ")}
        default: return 0;
      }
    }
    #endif

    """
}

pub const own_two = routine_for(2, [(0, 1)])
pub const own_three = routine_for(3, [(0, 1), (0, 2), (1, 2)])
pub const own_four = routine_for(4, [(0, 1), (2, 3), (0, 2), (1, 3), (1, 2)])
pub const bundle_of_four = own_two + own_three + own_four + chooser_for(4)

// Builds a network from any pairs of numbers, by folding them onto the hand's wires.
pub fn network_of(hand_size: HandSize, pairs: [(u8, u8)]) -> Network {
  var comparators = List<Comparator>()
  for (a, b) in pairs {
    (first, second) = (Wire(Int(a) % hand_size), Wire(Int(b) % hand_size))
    if first != second { comparators.push(Comparator.between(first, second)) }
  }

  Network { hand_size, comparators }
}

// Returns a generator whose next 64 bits are these, by undoing xoshiro256**'s scrambler.
pub fn rng_about_to_draw(bits: u64) -> Rng {
  word = (bits *% 0x8e38_e38e_38e3_8e39).rotate_right(7) *% 0xcccc_cccc_cccc_cccd
  rng = Rng.from_stand_in((0x9e37_79b9_7f4a_7c15, word, 0xbf58_476d_1ce4_e5b9, 77))
  rng else panic("the state isn't all zeros")
}

// Returns the least draw that `Rng.below(bound)` scales to this number. It's often rejected.
pub fn least_draw_for(number: Int, bound: Int) -> u64 {
  (quotient, remainder) = u64(number).div_wide(0, u64(bound))
  quotient + u64(remainder > 0)
}

// The plain way to deal, which draws a hand at random and moves it to the front of the pool.
pub fn plain_deal(edit pool: [Tile], hand_size: Size, edit rng: Rng) {
  for position in 0..hand_size {
    pool.swap(position, position + rng.below(pool.size - position))
  }
}
