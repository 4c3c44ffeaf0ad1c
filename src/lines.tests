import sim
import ./standard

// The plain version reads, sorts and prints one line at a time.
fn plain_sort(verified: Verified, text: Str) -> (Text, Sorted) {
  var hand = List.filled(verified.network.hand_size, Tile(0)), output = "", count = 0, rest = text
  while rest.cut('\n') is (line, some(after)) and hands.parse(line, edit hand) {
    sorting.sort(verified, edit hand)
    hands.format(hand, edit output)
    output.push('\n')
    (count, rest) = (count + 1, after)
  }

  (output, Sorted { hands: count, size: output.size, stopped: not rest.is_empty() })
}

fn expect_same_as_plain(hand_size: HandSize, text: Str) {
  verified = zero_one.verify(standard.pairwise(hand_size))
  var buffer = copy text.bytes
  sorted = sort(verified, edit buffer)
  expect (buffer[..sorted.size].utf8_lossy(), sorted) == plain_sort(verified, text)
}

// Most lines are as the tool prints them, and the rest have odd spaces and leading zeros.
fn any_hand(hand_size: HandSize) -> Text {
  (is_odd, least) = (Sim.below(4) == 0, sim.one_of([0, 0, 100]))
  var line: Text = if is_odd { sim.one_of(["", " ", "\t"]) } else { "" }
  for wire in 0..hand_size {
    if wire > 0 {
      line.add(if is_odd { sim.one_of([" ", "  ", "\t", "\r", "\u{c}"]) } else { " " })
    }

    line.add((least + Sim.below(256 - least)).zero_pad(if is_odd { Sim.below(5) } else { 1 }))
  }

  line + sim.one_of(["\n", "\n", "\r\n", " \n"])
}

fn any_hands(hand_size: HandSize, count: Int) -> Text {
  List.filled_by(count, _ => any_hand(hand_size)).join("")
}

test "it sorts what the plain version does" (hand_size: HandSize, count: u8) {
  expect_same_as_plain(hand_size, any_hands(hand_size, count))
}

test "it stops where the plain version does" (hand_size: HandSize, before: u8) {
  line = any_hand(hand_size)
  at = Sim.below(line.size)
  slip = sim.one_of(["", "0", "9", " 7 ", "\n", "/", ":", "-", "+", "\u{b}", "\u{0}", "é"])
  damaged = "{line[..at]}{slip}{line[at + Sim.below(2)..]}"
  trace(damaged)
  expect_same_as_plain(hand_size, any_hands(hand_size, before % 70) + damaged + " 1".repeat(40))
}

test "every number of up to four digits is read as the plain version does" {
  for number in 0..1300 {
    expect_same_as_plain(2, "{number} 7\n{number.zero_pad(3)} {number}\n{"1 2\n".repeat(20)}")
  }
}

test "lines that end at the edge of the window, and the longest output" {
  expect_same_as_plain(2, "{" ".repeat(each(54..66))}255 128\n".repeat(3))
  expect_same_as_plain(16, "{"255 ".repeat(15)}100\n".repeat(each(0, 63, 64, 65, 128)))
}
