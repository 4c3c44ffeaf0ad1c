import ./helpers { bundle_of_four, chooser_for, guarded_three, network_of, unguarded_three }
import ./standard

// Returns a routine for three tiles, and how many lines its guard adds at the top.
fn three_tiles_in(form: Form) -> (Text, Int) {
  match form {
    :guarded => (guarded_three, 2)
    :unguarded => (unguarded_three, 0)
  }
}

// Returns what an unguarded routine has in place of a guarded one's line, with its newline.
fn as_unguarded(line: Str) -> Text {
  is_guard = line.contains("SORTNET_HAND") or line == "#endif"
  if is_guard { "" } else { "{line.replace("SORTNET", "TILE")}\n" }
}

fn expect_refused(text: Str, line_number: Int, expected: Expected) {
  _ = read(text) catch e {
    expect e == Malformed { line_number, expected }
    return
  }

  panic("the routine was accepted")
}

test "a routine is a straight run of minimums and maximums" {
  expect emit(zero_one.verify(standard.pairwise(3)), "Three tiles.", Note("")) == guarded_three
}

test "any network reads back as it was written" (hand_size: HandSize, pairs: List<(u8, u8)>) {
  network = network_of(hand_size, pairs)
  text = write(network, "A remark.", Note(each("", "A note.")))
  expect read(text) == :single(network)
  expect read(text.lines().map(as_unguarded).join("")) == :single(network)
}

test "comments, indentation and line endings don't matter" {
  (three_tiles, _) = three_tiles_in(each(Form.all))
  expect read(three_tiles) == :single(standard.pairwise(3))
  expect read(three_tiles.replace("\n", " \r\n\t// Hello.\r\n\t")) == :single(standard.pairwise(3))
  expect read(three_tiles.trim()) == :single(standard.pairwise(3))
}

test "a line that the writer wouldn't make is refused" {
  form = each(Form.all)
  (three_tiles, added) = three_tiles_in(form)
  expect_refused("", 1, :start)
  expect_refused(unguarded_three.replace("<", ">"), 2, :start)
  expect_refused(guarded_three.replace("<", ">"), 4, :min_macro(:guarded))
  expect_refused(three_tiles.replace(">", "<"), added + 3, :max_macro(form))
  expect_refused(
    three_tiles.replace("_3(", each("_0(", "_17(", "_03(", "_(")),
    added + 5,
    :signature,
  )
  expect_refused(three_tiles.replace("h[1] = t", "h[0] = t"), added + 8, :step(form))
  expect_refused(unguarded_three + "}", 10, :end(:unguarded))
}

test "a step has to name two tiles of the hand, the lower one first" {
  form = each(Form.all)
  (three_tiles, added) = three_tiles_in(form)
  position = each("h[3]", "h[0]", "h[-1]", "h[02]", "h[258]", "h[99999999999999999999]")
  expect_refused(three_tiles.replace("h[2]", position), added + 7, :step(form))
  expect_refused(three_tiles.replace("h[0]", "h[2]"), added + 6, :step(form))
}

test "a routine that's cut short is refused" {
  (three_tiles, _) = three_tiles_in(each(Form.all))
  expect read(three_tiles[..each(0..three_tiles.size - 1)]) fails Malformed { .. }
}

test "a comment that C would read differently is refused" {
  form = each(Form.all)
  (three_tiles, added) = three_tiles_in(form)
  comment = each("// a \\", "// a ??/", "// a\rreturn;")
  space = each("", " ", "\t", "\r", "\u{b}", "\u{c}", "\u{0}", " \t\u{c}\u{0}\u{b}")
  expect_refused(
    three_tiles.replace("*h) \{\n", "*h) \{\n{comment}{space}\n"),
    added + 6,
    :step(form),
  )
}

test "a comment may have a backslash or its trigraph before its end" {
  (three_tiles, _) = three_tiles_in(each(Form.all))
  comment = each(`// C:\sims\club`, `// a \ .`, "// what??/why")
  expect read(three_tiles.replace("\n", "\n{comment}\n")) == :single(standard.pairwise(3))
}

test "a guard's two lines and its function have the same size" {
  size = each("1", "2", "4", "13")
  expect_refused(
    guarded_three.replace("#define SORTNET_HAND_3", "#define SORTNET_HAND_{size}"),
    3,
    :guard_definition(3),
  )
  expect_refused(guarded_three.replace("sort_hand_3", "sort_hand_{size}"), 7, :size_of_guard(3))
  expect_refused(
    guarded_three.replace("#ifndef SORTNET_HAND_3", "#ifndef SORTNET_HAND_4"),
    3,
    :guard_definition(4),
  )
  expect_refused(guarded_three.replace("HAND_3", "HAND_4"), 7, :size_of_guard(4))
}

test "a guard's size is written plainly, and is from 1 to 16" {
  ending = each("_0", "_17", "_03", "_+3", "_", "_3_3", "")
  expect_refused(guarded_three.replace("HAND_3", "HAND{ending}"), 2, :start)
}

test "a guard ends after the function, and no code follows it" {
  expect_refused(guarded_three.replace("#endif\n", ""), 12, :guard_end)
  expect_refused(guarded_three.replace("#endif", "#endif int x;"), 12, :guard_end)
  expect_refused(guarded_three.replace("}\n#endif", "#endif\n}"), 11, :step(:guarded))
  expect_refused(guarded_three + each("#endif", "}", "int x;"), 13, :end(:guarded))
}

test "every mixture of the two forms' lines is refused" {
  var text = ""
  for line in guarded_three.lines() {
    other = as_unguarded(line)
    text.add(if other == "{line}\n" or each(false, true) { other } else { "{line}\n" })
  }

  if text == guarded_three or text == unguarded_three {
    expect read(text) == :single(standard.pairwise(3))
  } else {
    expect read(text) fails Malformed { .. }
  }
}

test "a step that mixes the two forms is refused" {
  call = each("_MIN(h", "_MAX(h")
  expect_refused(guarded_three.replace("SORTNET{call}", "TILE{call}"), 8, :step(:guarded))
  expect_refused(unguarded_three.replace("TILE{call}", "SORTNET{call}"), 6, :step(:unguarded))
}

// The standard routines for these sizes, each with a comment as its first line.
fn routines_for(sizes: [HandSize]) -> Text {
  sizes.map(size => write(standard.pairwise(size), "A remark.", Note(""))).join("")
}

test "a bundle of any size is read, whatever its comments, indentation and line endings" {
  sizes = List.filled_by(each(1..16), at => HandSize(at + 2))
  text = routines_for(sizes) + chooser_for(sizes.size + 1)
  for spaced in [text, text.replace("\n", " \r\n\n\t// Hello.\r\n\t"), text.trim()] {
    expect read(spaced) == :bundle(sizes.map(standard.pairwise))
  }
}

test "a size that's missing, repeated or out of order is refused where it's first seen" {
  sizes = List.filled_by(each(1..=4), _ => HandSize(each(1..=5)))
  text = routines_for(sizes) + chooser_for(sizes[sizes.size - 1])
  var good = 0
  while sizes.get(good) == good + 2 { good += 1 }
  if good == sizes.size {
    expect read(text) == :bundle(sizes.map(standard.pairwise))
  } else if good == 0 {
    line_number = routines_for(sizes[..1]).count("\n") + min(sizes.size, 2)
    expect_refused(text, line_number, :end_of_only_routine)
  } else {
    expect_refused(text, routines_for(sizes[..good]).count("\n") + 2, :more_after(sizes[good - 1]))
  }
}

test "a bundle has no unguarded routine" {
  two = routines_for([2])
  expect_refused(two + unguarded_three + chooser_for(3), 12, :more_after(2))
  expect_refused(two.lines().map(as_unguarded).join("") + chooser_for(2), 8, :end(:unguarded))
}

test "several routines are followed by the chooser for the last, and then no code" {
  expect_refused(routines_for([2, 3]), 23, :more_after(3))
  expect_refused(routines_for([2, 3]) + chooser_for(each(2, 4)), 23, :more_after(3))
  expect_refused(bundle_of_four + each("#endif", "int x;", chooser_for(4)), 49, :end(:guarded))

  all = routines_for(List.filled_by(15, at => HandSize(at + 2)))
  expect_refused(all + "#ifndef SORTNET_HAND_17", all.count("\n") + 1, :more_after(16))
}

test "stray code after the routine for two tiles isn't taken for a bundle" {
  expect_refused(routines_for([2]) + each("#endif", "int x;"), 11, :end(:guarded))
}

test "each line of the chooser has to be there, exactly" {
  lines = chooser_for(3).lines()
  at = each(1..lines.size)
  (start, rest) = (lines[..at].join("\n"), lines[at + 1..].join("\n"))
  ending = each("", "{lines[at]};\n{rest}", "// \\\n{lines[at]}\n{rest}")
  expect_refused(
    "{routines_for([2, 3])}{start}\n{ending}",
    23 + at,
    :chooser_line(lines[at].trim()),
  )
}
