// The plain version of the search's parts, which the fast ones have to match exactly.
import ./network { Comparator, HandSize, Wire }
import ./outputs { Pattern }

// A wire joins the patterns only when a comparator first needs it, which keeps them few.
pub fn distinct_outputs(hand_size: HandSize, head: [Comparator]) -> List<Pattern> {
  var set = PatternSet.new(hand_size)
  for comparator in head {
    set.join(comparator.low)
    set.join(comparator.high)
    set.apply(comparator)
  }

  for wire in 0..hand_size { set.join(Wire(wire)) }
  take set.patterns
}

// Every pattern has a zero on the wires that haven't joined.
type PatternSet { patterns: List<Pattern>, is_member: List<Bool>, joined: u16 = 0 }

fn PatternSet.new(hand_size: HandSize) -> PatternSet {
  var is_member = List.filled(1 << hand_size, false)
  is_member[0] = true
  PatternSet { patterns: [0], is_member }
}

fn PatternSet.join(edit self, wire: Wire) {
  bit = u16(1) << wire
  if (@joined & bit) != 0 { return }
  @joined |= bit
  for position in 0..@patterns.size {
    pattern = @patterns[position] | bit
    @patterns.push(pattern)
    @is_member[pattern] = true
  }
}

// Whether a pattern swaps, or is a duplicate, can't be predicted, so this loop doesn't branch.
fn PatternSet.apply(edit self, comparator: Comparator) {
  both = (u16(1) << comparator.low) | (u16(1) << comparator.high)
  var kept = 0
  for position in 0..@patterns.size {
    before = @patterns[position]
    swaps = (before >> comparator.low) & ~(before >> comparator.high) & 1
    after = before ^ (both * swaps)
    @is_member[before] = false
    @patterns[kept] = after
    kept += Int(not @is_member[after])
    @is_member[after] = true
  }

  @patterns.truncate(kept)
}
