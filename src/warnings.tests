import ./course
import ./plan
import ./sketch { Sketch }

// In `short`, a comma ends a line, and @ stands for `// @@ `.
fn warnings_for(short: Str, lessons: Str) -> List<(Size, Cause)> {
  parsed = plan.parse("lesson a: A\nlesson b: B\nlesson c: C\nlesson d: D\ncourse x: {lessons}")
  var sketch = Sketch {}
  text = short.replace("@", "// @@ ").replace(",", "\n")
  sketch.add_file("s.js", text.bytes, parsed.unit_names())
  found = lost_versions(sketch.sources[0], course.approve(parsed.courses["x"]))
  found.map(warning => (warning.line, warning.cause))
}

test "versions that are taught from the top down get no warning" {
  text = "@add a,one,@change b,two,@change c,three,@remove d"
  expect warnings_for(text, each("a b c d", "a c", "a d", "a")).is_empty()
}

test "a version is lost if a lower one, or the removal, is taught earlier" {
  expect warnings_for("@start,@change c,@change b,@end", "b c") == [(2, :taught_first("b"))]
  expect warnings_for("@add b,@remove a", "a b") == [(1, :taught_first("a"))]
  expect warnings_for("@add a,@change b,@end", "b a") == [(1, :taught_first("b"))]
}

test "of the lower lessons, the one that's taught first is named" {
  text = "@add a,@change b,@change c,@remove d"
  expect warnings_for(text, "c d b a") == [(1, :taught_first("c")), (2, :taught_first("c"))]
}

test "a skipped add is named before a lower lesson" {
  expect warnings_for("@add a,@change c,@change b,@remove d", "b c d")
    == [(2, :skipped("a")), (3, :skipped("a"))]
}

test "a version whose own lesson is skipped gets no warning" {
  expect warnings_for("@add a,@change c,@change b,@end", "d").is_empty()
  expect warnings_for("@add a,@change c,@change b,@end", "a b").is_empty()
}

test "the markers of a passage around, inside or after it don't count" {
  text = each(
    "@add d,@add b,@change c,@end,@end",
    "@start,@add b,@end,@remove a",
    "@add b,@start,@change a,@remove d,@end",
    "@add b,@end,@start,@remove a",
  )
  expect warnings_for(text, "a b c").is_empty()
}

test "warnings go by line, also where passages are inside each other" {
  expect warnings_for("@add c,@add b,@remove a,@change b,@remove a", "a b c").map(x => x.0)
    == [1, 2, 4]
}
