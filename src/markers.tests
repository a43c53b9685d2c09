// The verdict on one line. What becomes of a file with a slip is in slips.tests.

// In a plan with no lesson that these lines name.
fn verdict(line: Str) -> Verdict { judge(line, Map()) }

test "a marker can be in any common kind of comment" {
  line = each(
    "// @@ add kleur",
    "\t//@@add  kleur ",
    "# @@ add kleur",
    "-- @@ add kleur",
    "; @@ add kleur",
    "% @@ add kleur",
    "/* @@ add kleur */",
    "<!-- @@ add kleur-->",
  )
  expect verdict(line) == :marker(:add("kleur"))
}

expect verdict("// @@ start") == :marker(:start)
expect verdict("// @@ change a") == :marker(:change("a"))
expect verdict("// @@ remove a") == :marker(:remove("a"))
expect verdict("// @@ end") == :marker(:end)

test "commented-out code keeps the indentation on both sides of the bar" {
  expect verdict("  // @@ | circle();") == :bar_line("  circle();")
  expect verdict("  # @@|   pass") == :bar_line("    pass")
  expect verdict("<!-- @@ | <p>Hoi</p> -->") == :bar_line("<p>Hoi</p>")
  expect verdict("  // @@ |") == :bar_line("")
}

test "other lines are left as they are" {
  line =
    each("", "  x = 1; ", "// @param x", "@@start = 0", "// @@@@@@", "\"@@iterator\"", "// add a")
  expect verdict(line) == :code
}

test "a mistyped marker is refused" {
  line = each("// @@ ad a", "// @@ add", "// @@ add a b", "// @@ end a")
  expect verdict(line) == :slip(:unknown)
}

test "what a library or a map may have too is only a suspect" {
  expect verdict(each("// @@", "// @@match logic")) == :suspect(:unknown)
  expect verdict(each("# @ |", "// @2 | x", "/@/ | x", "// @  @ | x", "/* @ | x"))
    == :suspect(:mistyped)
}

test "a unit's name gives a slip away, even behind a bar" {
  line = each("// @2 add b", "' @@ chnage b", "x; // @Change b", "// @@ | // @add b")
  expect judge(line, Map.of_pairs([("b", "b")])) == :slip(:mistyped)
  expect verdict(line) is :code | :bar_line(_)
}

test "a marker in the wrong place is refused" {
  line = each("fill(0); // @@ add a", "} //@@end", "' @@ add a", "@@ end", "/* @@ add a")
  expect verdict(line) == :slip(:misplaced)
}

test "commented-out code in the wrong place is refused" {
  line = each("y // @@ | z", "/// @@ | z", "<!-- @@ | <p>z</p>", "y //@@|z", "' @@| z", "' @@ |")
  expect verdict(line) == :slip(:misplaced)
}

test "a marker in the wrong place is refused however it's spaced" {
  line = each("x /* @@ end*/", "<p><!--@@start-->", "'@@add ë", "' @@\tend", "y // @@\u{a0}| z")
  expect verdict(line) == :slip(:misplaced)
}

test "a marker is refused with an @ too many, or after commented-out code" {
  line = each("// @@@ add a", "// @@@ | z", "// @@ | x(); // @@ add a", "// @@ | // @@ | z")
  expect verdict(line) == :slip(:misplaced)
}

test "a marker that's both mistyped and in the wrong place is refused" {
  expect verdict(each("y // @@ chnage b", "/* @@ ad a", "/// @@ End")) == :slip(:misplaced)
}

test "a program's own uses of @@ are left as they are" {
  line = each(
    "@@change = 5",
    "x = 1; @@count += @@added",
    "/^(?:@@|#)/",
    "\"# @@ #\",",
    "|@@|",
    "// @@@ Kleuren @@@",
    "where body @@ query",
    "@@ -1,2 +1,2 @@",
  )
  expect verdict(line) == :code
}

test "a line without @@ is code, unless it may be a bar line with a slip" (line: Text) {
  if not line.contains("@@") {
    expect verdict(line) == :code
      or (line.has('@') and line.has('|') and verdict(line) == :suspect(:mistyped))
  }
}

// Unicode's white space beyond ASCII, and its two spaces of zero width.
const odd_spaces = "\u{85}\u{a0}\u{1680}\u{2000}\u{2001}\u{2002}\u{2003}\u{2004}\u{2005}\u{2006}"
  + "\u{2007}\u{2008}\u{2009}\u{200a}\u{200b}\u{2028}\u{2029}\u{202f}\u{205f}\u{3000}\u{feff}"

test "no line that's commented out reaches pupils with an odd space before its code" {
  (opener, closer) = each(("// ", ""), ("  #", ""), ("/* ", "*/"), ("<!-- ", " -->"))
  before = each("", " ", "   ", "\t")
  after = each("", "x", " x", "\t\u{a0}é")
  for space in odd_spaces.chars {
    line = "{opener}@@ |{before}{space}{after}{closer}"
    expect verdict(line) is :slip(slip) and slip.message.contains("no-break space")
  }
}

test "an odd space further on in the code is handed out as it's written" {
  start = each("x", "é", "  🌷 ", "|")
  after = each("", "y")
  for space in odd_spaces.chars {
    expect verdict("// @@ | {start}{space}{after}") == :bar_line("{start}{space}{after}")
  }
}
