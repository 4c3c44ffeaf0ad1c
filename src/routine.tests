import ./helpers { network_of }
import ./standard

const three_tiles = """
  // Three tiles.
  #define TILE_MIN(a, b) ((a) < (b) ? (a) : (b))
  #define TILE_MAX(a, b) ((a) > (b) ? (a) : (b))

  static inline void sort_hand_3(unsigned char *h) \{
    \{ unsigned char t = TILE_MIN(h[0], h[1]); h[1] = TILE_MAX(h[0], h[1]); h[0] = t; }
    \{ unsigned char t = TILE_MIN(h[0], h[2]); h[2] = TILE_MAX(h[0], h[2]); h[0] = t; }
    \{ unsigned char t = TILE_MIN(h[1], h[2]); h[2] = TILE_MAX(h[1], h[2]); h[1] = t; }
  }

  """

fn expect_refused(text: Str, line_number: Int, expected: Expected) {
  _ = read(text) catch e {
    expect e == Malformed { line_number, expected }
    return
  }

  panic("the routine was accepted")
}

test "a routine is a straight run of minimums and maximums" {
  expect emit(zero_one.verify(standard.pairwise(3)), "Three tiles.") == three_tiles
}

test "any network reads back as it was written" (hand_size: HandSize, pairs: List<(u8, u8)>) {
  network = network_of(hand_size, pairs)
  expect read(write(network, "A remark.")) == network
}

test "comments, indentation and line endings don't matter" {
  expect read(three_tiles) == standard.pairwise(3)
  expect read(three_tiles.replace("\n", " \r\n\t// Hello.\r\n\t")) == standard.pairwise(3)
  expect read(three_tiles.trim()) == standard.pairwise(3)
}

test "a line that the writer wouldn't make is refused" {
  expect_refused("", 1, :min_macro)
  expect_refused(three_tiles.replace("<", ">"), 2, :min_macro)
  expect_refused(three_tiles.replace(">", "<"), 3, :max_macro)
  expect_refused(three_tiles.replace("_3", each("_0", "_17", "_03", "_")), 5, :signature)
  expect_refused(three_tiles.replace("h[1] = t", "h[0] = t"), 8, :step)
  expect_refused(three_tiles + "}", 10, :end)
}

test "a step has to name two tiles of the hand, the lower one first" {
  position = each("h[3]", "h[0]", "h[-1]", "h[02]", "h[258]", "h[99999999999999999999]")
  expect_refused(three_tiles.replace("h[2]", position), 7, :step)
  expect_refused(three_tiles.replace("h[0]", "h[2]"), 6, :step)
}

test "a routine that's cut short is refused" {
  expect read(three_tiles[..each(0..three_tiles.size - 1)]) fails Malformed { .. }
}

test "a comment that C would read differently is refused" {
  comment = each("// a \\", "// a ??/", "// a\rreturn;")
  expect_refused(three_tiles.replace("*h) \{\n", "*h) \{\n{comment}\n"), 6, :step)
}
