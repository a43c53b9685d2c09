test "a marker can be in any common kind of comment" {
  line = each(
    "// @@ add kleur",
    "\t//@@add  kleur ",
    "# @@ add kleur",
    "-- @@ add kleur",
    "; @@ add kleur",
    "% @@ add kleur",
    "/* @@ add kleur */",
    "<!-- @@ add kleur-->",
  )
  expect read_line(line) == :marker(:add("kleur"))
}

expect read_line("// @@ start") == :marker(:start)
expect read_line("// @@ change a") == :marker(:change("a"))
expect read_line("// @@ remove a") == :marker(:remove("a"))
expect read_line("// @@ end") == :marker(:end)

test "commented-out code keeps the indentation on both sides of the bar" {
  expect read_line("  // @@ | circle();") == :code("  circle();")
  expect read_line("  # @@|   pass") == :code("    pass")
  expect read_line("<!-- @@ | <p>Hoi</p> -->") == :code("<p>Hoi</p>")
  expect read_line("  // @@ |") == :code("")
}

test "other lines are left as they are" {
  line =
    each("", "  x = 1; ", "// @param x", "@@start = 0", "// @@@@@@", "\"@@iterator\"", "// add a")
  expect read_line(line) == :code(line)
}

test "a mistyped marker is refused" {
  line = each("// @@", "// @@ ad a", "// @@ add", "// @@ add a b", "// @@ end a")
  expect read_line(line) fails :unknown
}

test "a marker in the wrong place is refused" {
  line = each("fill(0); // @@ add a", "} //@@end", "' @@ add a", "@@ end", "/* @@ add a")
  expect read_line(line) fails :misplaced
}

test "a line without @@ is always code" (line: Text) {
  if not line.contains("@@") { expect read_line(line) == :code(line) }
}
