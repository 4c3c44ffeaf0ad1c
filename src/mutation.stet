// Random changes to a sequence of comparators.
import random { Rng }
import ./network { Comparator, HandSize, Wire, max_hand_size }

type Mutation = remove | insert | rewire | move | cross | swap_wires

// Makes one change, after which the sequence may no longer sort.
pub fn mutate(edit comparators: List<Comparator>, hand_size: HandSize, edit rng: Rng) {
  require hand_size >= 2

  if comparators.is_empty() {
    comparators.push(random_comparator(hand_size, edit rng))
    return
  }

  at = rng.below(comparators.size)
  chosen = comparators[at]
  match Mutation.all[rng.below(Mutation.all.size)] {
    :remove => _ = comparators.remove(at)
    :insert => comparators.insert(at, random_comparator(hand_size, edit rng))
    :rewire => {
      kept = if rng.below(2) == 0 { chosen.low } else { chosen.high }
      comparators[at] = Comparator.between(kept, other_wire(kept, hand_size, edit rng))
    }
    :move => {
      _ = comparators.remove(at)
      comparators.insert(rng.below(comparators.size + 1), chosen)
    }
    :cross => cross(edit comparators, at, rng.below(comparators.size))
    :swap_wires => swap_wires(edit comparators[at..], random_comparator(hand_size, edit rng))
  }
}

// Puts the comparators in layers, with some put off at random, so that cutting the sequence gives a
// different head each time. Two that share a wire keep their order, so it does the same as before.
pub fn shuffle_layers(comparators: [Comparator], edit rng: Rng) -> List<Comparator> {
  var depths = [0; max_hand_size], layered = List<(Int, Comparator)>()
  for comparator in comparators {
    delay = Int(rng.below(4) == 0)
    depth = max(depths[comparator.low], depths[comparator.high]) + 1 + delay
    depths[comparator.low] = depth
    depths[comparator.high] = depth
    layered.push((depth, comparator))
  }

  layered.sort_by(((depth, _)) => depth)
  layered.map(((_, comparator)) => comparator)
}

// Two comparators trade their high wires, unless that would join a wire to itself.
fn cross(edit comparators: [Comparator], first: Int, second: Int) {
  (a, b) = (comparators[first], comparators[second])
  if a.low == b.high or b.low == a.high { return }
  comparators[first] = Comparator.between(a.low, b.high)
  comparators[second] = Comparator.between(b.low, a.high)
}

// Has the comparators read each of two wires in place of the other. That can leave one of them
// upside down. It's turned over, and its own two wires are swapped from there on to make up for it.
fn swap_wires(edit comparators: [Comparator], pair: Comparator) {
  var names: [Wire; max_hand_size] = [0, 1, 2, 3, 4, 5, 6, 7, 8, 9, 10, 11, 12, 13, 14, 15]
  names.swap(pair.low, pair.high)
  for edit comparator in comparators {
    renamed = Comparator.between(names[comparator.low], names[comparator.high])
    names[comparator.low] = renamed.low
    names[comparator.high] = renamed.high
    comparator = renamed
  }
}

fn random_comparator(hand_size: HandSize, edit rng: Rng) -> Comparator {
  require hand_size >= 2

  wire = Wire(rng.below(hand_size))
  Comparator.between(wire, other_wire(wire, hand_size, edit rng))
}

fn other_wire(wire: Wire, hand_size: HandSize, edit rng: Rng) -> Wire {
  require hand_size >= 2

  other = rng.below(hand_size - 1)
  Wire(if other >= wire { other + 1 } else { other })
}
