test "a marker can be in any common kind of comment" {
  line = each(
    "// @@ add kleur",
    "\t//@@add  kleur ",
    "# @@ add kleur",
    "-- @@ add kleur",
    "; @@ add kleur",
    "% @@ add kleur",
    "/* @@ add kleur */",
    "<!-- @@ add kleur-->",
  )
  expect read_line(line) == :marker(:add("kleur"))
}

expect read_line("// @@ start") == :marker(:start)
expect read_line("// @@ change a") == :marker(:change("a"))
expect read_line("// @@ remove a") == :marker(:remove("a"))
expect read_line("// @@ end") == :marker(:end)

test "commented-out code keeps the indentation on both sides of the bar" {
  expect read_line("  // @@ | circle();") == :code("  circle();")
  expect read_line("  # @@|   pass") == :code("    pass")
  expect read_line("<!-- @@ | <p>Hoi</p> -->") == :code("<p>Hoi</p>")
  expect read_line("  // @@ |") == :code("")
}

test "other lines are left as they are" {
  line =
    each("", "  x = 1; ", "// @param x", "@@start = 0", "// @@@@@@", "\"@@iterator\"", "// add a")
  expect read_line(line) == :code(line)
}

test "a mistyped marker is refused" {
  line = each("// @@", "// @@ ad a", "// @@ add", "// @@ add a b", "// @@ end a")
  expect read_line(line) fails :unknown
}

test "a marker in the wrong place is refused" {
  line = each("fill(0); // @@ add a", "} //@@end", "' @@ add a", "@@ end", "/* @@ add a")
  expect read_line(line) fails :misplaced
}

test "commented-out code in the wrong place is refused" {
  line = each("y // @@ | z", "/// @@ | z", "<!-- @@ | <p>z</p>", "y //@@|z", "' @@| z", "' @@ |")
  expect read_line(line) fails :misplaced
}

test "a marker in the wrong place is refused however it's spaced" {
  line = each("x /* @@ end*/", "<p><!--@@start-->", "'@@add ë", "' @@\tend", "y // @@\u{a0}| z")
  expect read_line(line) fails :misplaced
}

test "a marker is refused with an @ too many, or after commented-out code" {
  line = each("// @@@ add a", "// @@@ | z", "// @@ | x(); // @@ add a", "// @@ | // @@ | z")
  expect read_line(line) fails :misplaced
}

test "a marker that's both mistyped and in the wrong place is refused" {
  expect read_line(each("y // @@ chnage b", "/* @@ ad a", "/// @@ End")) fails :misplaced
}

test "a program's own uses of @@ are left as they are" {
  line = each(
    "@@change = 5",
    "x = 1; @@count += @@added",
    "/^(?:@@|#)/",
    "\"# @@ #\",",
    "|@@|",
    "// @@@ Kleuren @@@",
    "where body @@ query",
    "@@ -1,2 +1,2 @@",
  )
  expect read_line(line) == :code(line)
}

test "a line without @@ is always code" (line: Text) {
  if not line.contains("@@") { expect read_line(line) == :code(line) }
}

// Unicode's white space beyond ASCII, and its two spaces of zero width.
const odd_spaces = "\u{85}\u{a0}\u{1680}\u{2000}\u{2001}\u{2002}\u{2003}\u{2004}\u{2005}\u{2006}"
  + "\u{2007}\u{2008}\u{2009}\u{200a}\u{200b}\u{2028}\u{2029}\u{202f}\u{205f}\u{3000}\u{feff}"

test "no line that's commented out reaches pupils with an odd space before its code" {
  (opener, closer) = each(("// ", ""), ("  #", ""), ("/* ", "*/"), ("<!-- ", " -->"))
  before = each("", " ", "   ", "\t")
  after = each("", "x", " x", "\t\u{a0}é")
  for space in odd_spaces.chars {
    line = "{opener}@@ |{before}{space}{after}{closer}"
    said = "{read_line(line)}" catch e { "{e.message}" }
    expect said.contains("no-break space")
  }
}

test "an odd space further on in the code is handed out as it's written" {
  start = each("x", "é", "  🌷 ", "|")
  after = each("", "y")
  for space in odd_spaces.chars {
    expect read_line("// @@ | {start}{space}{after}") == :code("{start}{space}{after}")
  }
}
