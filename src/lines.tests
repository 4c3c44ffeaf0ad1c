import sim
import ./network { HandSize, Tile, TileCount }
import ./reference
import ./standard

// The plain version reads, sorts and prints one line at a time, with no network and no padding.
fn plain_sort(sizes: Sizes, text: Str) -> (Text, Sorted) {
  var hand = List.filled(sizes.most(), Tile(0)), output = "", count = 0, rest = text
  while rest.cut('\n') is (line, some(after))
      and hands.parse(line, edit hand) is some(size)
      and (sizes is :up_to(_) or size == hand.size) {
    reference.insertion_sort(edit hand[..size])
    hands.format(hand[..size], edit output)
    output.push('\n')
    (count, rest) = (count + 1, after)
  }

  (output, Sorted { hands: count, size: output.size, stopped: not rest.is_empty() })
}

// Tries the text as hands of just this size, and as hands of any size up to it.
fn expect_same_as_plain(most: HandSize, text: Str) {
  verified = zero_one.verify(standard.pairwise(most))
  for sizes in [Sizes.exactly(most), :up_to(most)] {
    var buffer = copy text.bytes
    sorted = sort(verified, sizes, edit buffer)
    expect (buffer[..sorted.size].utf8_lossy(), sorted) == plain_sort(sizes, text)
  }
}

// Most lines are as the tool prints them, and the rest have odd spaces and leading zeros.
fn any_hand(hand_size: TileCount) -> Text {
  (is_odd, least) = (Sim.below(4) == 0, sim.one_of([0, 0, 100]))
  var line: Text = if is_odd { sim.one_of(["", " ", "\t"]) } else { "" }
  for wire in 0..hand_size {
    if wire > 0 {
      line.add(if is_odd { sim.one_of([" ", "  ", "\t", "\u{c}"]) } else { " " })
    }

    line.add((least + Sim.below(256 - least)).zero_pad(if is_odd { Sim.below(5) } else { 1 }))
  }

  line + sim.one_of(["\n", "\n", "\r\n", " \n", "\r \r\t\n"])
}

fn any_hands(hand_size: HandSize, count: Int) -> Text {
  List.filled_by(count, _ => any_hand(hand_size)).join("")
}

test "it sorts what the plain version does" (hand_size: HandSize, count: u8) {
  expect_same_as_plain(hand_size, any_hands(hand_size, count))
}

test "it sorts any mix of sizes as the plain version does" (most: HandSize, count: u8) {
  expect_same_as_plain(most, List.filled_by(count, _ => any_hand(Sim.below(most + 1))).join(""))
}

test "a hand keeps its own largest tiles, and gets none from the hand that had its column before" {
  (earlier, later) = ("0 ".repeat(each(0..=16)), "255 ".repeat(each(0..16)))
  expect_same_as_plain(16, "{earlier}\n".repeat(64) + "{later}\n{later}254\n".repeat(32))
}

test "it stops where the plain version does" (hand_size: HandSize, before: u8) {
  line = any_hand(hand_size)
  at = Sim.below(line.size)
  slip = sim.one_of(["", "0", "9", " 7 ", "\n", "\r", "/", ":", "-", "+", "\u{b}", "\u{0}", "é"])
  damaged = "{line[..at]}{slip}{line[at + Sim.below(2)..]}"
  trace(damaged)
  expect_same_as_plain(hand_size, any_hands(hand_size, before % 70) + damaged + " 1".repeat(40))
}

test "every number of up to four digits is read as the plain version does" {
  for number in 0..1300 {
    expect_same_as_plain(2, "{number} 7\n{number.zero_pad(3)} {number}\n{"1 2\n".repeat(20)}")
  }
}

test "lines that end at the edge of the window, and the longest output" {
  expect_same_as_plain(2, "{" ".repeat(each(54..66))}255 128\n".repeat(3))
  expect_same_as_plain(16, "{"255 ".repeat(15)}100\n".repeat(each(0, 63, 64, 65, 128)))
}

// The lines are short and long, and those after them let the fast reader see the short ones.
test "a carriage return anywhere in a line stops the sort, unless only space follows it" {
  verified = zero_one.verify(standard.pairwise(16))
  for indent in 0..70 {
    line = "{" ".repeat(indent)}200 31\t4 \r "
    for at in 0..=line.size {
      var buffer = concat(["2 1\n{line[..at]}\r{line[at..]}\n", "\n".repeat(70)])
      sorted = sort(verified, :up_to(16), edit buffer)
      is_hand = at > indent + 7
      expect sorted.stopped == not is_hand
      expect buffer[..sorted.size].utf8_lossy()
        == if is_hand { "1 2\n4 31 200\n{"\n".repeat(70)}" } else { "1 2\n" }
    }
  }
}
