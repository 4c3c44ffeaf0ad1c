import ./helpers { guarded_three, network_of, unguarded_three }
import ./standard

// Returns a routine for three tiles, and how many lines its guard adds at the top.
fn three_tiles_in(form: Form) -> (Text, Int) {
  match form {
    :guarded => (guarded_three, 2)
    :unguarded => (unguarded_three, 0)
  }
}

// Returns what an unguarded routine has in place of a guarded one's line, with its newline.
fn as_unguarded(line: Str) -> Text {
  is_guard = line.contains("SORTNET_HAND") or line == "#endif"
  if is_guard { "" } else { "{line.replace("SORTNET", "TILE")}\n" }
}

fn expect_refused(text: Str, line_number: Int, expected: Expected) {
  _ = read(text) catch e {
    expect e == Malformed { line_number, expected }
    return
  }

  panic("the routine was accepted")
}

test "a routine is a straight run of minimums and maximums" {
  expect emit(zero_one.verify(standard.pairwise(3)), "Three tiles.") == guarded_three
}

test "any network reads back as it was written" (hand_size: HandSize, pairs: List<(u8, u8)>) {
  network = network_of(hand_size, pairs)
  text = write(network, "A remark.")
  expect read(text) == network
  expect read(text.lines().map(as_unguarded).join("")) == network
}

test "comments, indentation and line endings don't matter" {
  (three_tiles, _) = three_tiles_in(each(Form.all))
  expect read(three_tiles) == standard.pairwise(3)
  expect read(three_tiles.replace("\n", " \r\n\t// Hello.\r\n\t")) == standard.pairwise(3)
  expect read(three_tiles.trim()) == standard.pairwise(3)
}

test "a line that the writer wouldn't make is refused" {
  form = each(Form.all)
  (three_tiles, added) = three_tiles_in(form)
  expect_refused("", 1, :start)
  expect_refused(unguarded_three.replace("<", ">"), 2, :start)
  expect_refused(guarded_three.replace("<", ">"), 4, :min_macro(:guarded))
  expect_refused(three_tiles.replace(">", "<"), added + 3, :max_macro(form))
  expect_refused(
    three_tiles.replace("_3(", each("_0(", "_17(", "_03(", "_(")),
    added + 5,
    :signature,
  )
  expect_refused(three_tiles.replace("h[1] = t", "h[0] = t"), added + 8, :step(form))
  expect_refused(unguarded_three + "}", 10, :end(:unguarded))
}

test "a step has to name two tiles of the hand, the lower one first" {
  form = each(Form.all)
  (three_tiles, added) = three_tiles_in(form)
  position = each("h[3]", "h[0]", "h[-1]", "h[02]", "h[258]", "h[99999999999999999999]")
  expect_refused(three_tiles.replace("h[2]", position), added + 7, :step(form))
  expect_refused(three_tiles.replace("h[0]", "h[2]"), added + 6, :step(form))
}

test "a routine that's cut short is refused" {
  (three_tiles, _) = three_tiles_in(each(Form.all))
  expect read(three_tiles[..each(0..three_tiles.size - 1)]) fails Malformed { .. }
}

test "a comment that C would read differently is refused" {
  form = each(Form.all)
  (three_tiles, added) = three_tiles_in(form)
  comment = each("// a \\", "// a ??/", "// a\rreturn;")
  expect_refused(three_tiles.replace("*h) \{\n", "*h) \{\n{comment}\n"), added + 6, :step(form))
}

test "a guard's two lines and its function have the same size" {
  size = each("1", "2", "4", "13")
  expect_refused(
    guarded_three.replace("#define SORTNET_HAND_3", "#define SORTNET_HAND_{size}"),
    3,
    :guard_definition(3),
  )
  expect_refused(guarded_three.replace("sort_hand_3", "sort_hand_{size}"), 7, :size_of_guard(3))
  expect_refused(
    guarded_three.replace("#ifndef SORTNET_HAND_3", "#ifndef SORTNET_HAND_4"),
    3,
    :guard_definition(4),
  )
  expect_refused(guarded_three.replace("HAND_3", "HAND_4"), 7, :size_of_guard(4))
}

test "a guard's size is written plainly, and is from 1 to 16" {
  ending = each("_0", "_17", "_03", "_+3", "_", "_3_3", "")
  expect_refused(guarded_three.replace("HAND_3", "HAND{ending}"), 2, :start)
}

test "a guard ends after the function, and no code follows it" {
  expect_refused(guarded_three.replace("#endif\n", ""), 12, :guard_end)
  expect_refused(guarded_three.replace("#endif", "#endif int x;"), 12, :guard_end)
  expect_refused(guarded_three.replace("}\n#endif", "#endif\n}"), 11, :step(:guarded))
  expect_refused(guarded_three + each("#endif", "}", "int x;"), 13, :end(:guarded))
}

test "every mixture of the two forms' lines is refused" {
  var text = ""
  for line in guarded_three.lines() {
    other = as_unguarded(line)
    text.add(if other == "{line}\n" or each(false, true) { other } else { "{line}\n" })
  }

  if text == guarded_three or text == unguarded_three {
    expect read(text) == standard.pairwise(3)
  } else {
    expect read(text) fails Malformed { .. }
  }
}

test "a step that mixes the two forms is refused" {
  call = each("_MIN(h", "_MAX(h")
  expect_refused(guarded_three.replace("SORTNET{call}", "TILE{call}"), 8, :step(:guarded))
  expect_refused(unguarded_three.replace("TILE{call}", "SORTNET{call}"), 6, :step(:unguarded))
}
