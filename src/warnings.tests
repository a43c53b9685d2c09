import server/scenarios { CommandResult, read_file, run_command, write_file }
import ./course
import ./helpers { source_of }
import ./main { with_files }
import ./plan
import ./samples { three_lessons, whole_course }

fn warnings_for(short: Str, lessons: Str) -> List<(Size, Cause)> {
  parsed = plan.parse("lesson a: A\nlesson b: B\nlesson c: C\nlesson d: D\ncourse x: {lessons}")
  found = lost_versions(source_of(short, parsed), course.approve(parsed.courses["x"]))
  found.map(warning => (warning.line, warning.cause))
}

test "versions that are taught from the top down get no warning" {
  text = "@add a,one,@change b,two,@change c,three,@remove d"
  expect warnings_for(text, each("a b c d", "a c", "a d", "a")).is_empty()
}

test "a version is lost if a lower one, or the removal, is taught earlier" {
  expect warnings_for("@start,@change c,@change b,@end", "b c") == [(2, :taught_first("b"))]
  expect warnings_for("@add b,@remove a", "a b") == [(1, :taught_first("a"))]
  expect warnings_for("@add a,@change b,@end", "b a") == [(1, :taught_first("b"))]
}

test "of the lower lessons, the one that's taught first is named" {
  text = "@add a,@change b,@change c,@remove d"
  expect warnings_for(text, "c d b a") == [(1, :taught_first("c")), (2, :taught_first("c"))]
}

test "a skipped add is named before a lower lesson" {
  expect warnings_for("@add a,@change c,@change b,@remove d", "b c d")
    == [(2, :skipped("a")), (3, :skipped("a"))]
}

test "a version whose own lesson is skipped gets no warning" {
  expect warnings_for("@add a,@change c,@change b,@end", "d").is_empty()
  expect warnings_for("@add a,@change c,@change b,@end", "a b").is_empty()
}

test "the markers of a passage around, inside or after it don't count" {
  text = each(
    "@add d,@add b,@change c,@end,@end",
    "@start,@add b,@end,@remove a",
    "@add b,@start,@change a,@remove d,@end",
    "@add b,@end,@start,@remove a",
  )
  expect warnings_for(text, "a b c").is_empty()
}

test "warnings go by line, also where passages are inside each other" {
  expect warnings_for("@add c,@add b,@remove a,@change b,@remove a", "a b c").map(x => x.0)
    == [1, 2, 4]
}

test "build warns of versions that are never shown, and builds without them" with scenarios {
  x = "// @@ add a\n// @@ | one\n// @@ change c\nthree\n// @@ change b\n// @@ | two\n// @@ end\n"
  w = "k\n// @@ add c\n// @@ | late\n// @@ change b\n// @@ | later\n// @@ remove a\n"
  with_files([("lessons.txt", whole_course), ("x.js", x), ("w.js", w)], () => {
    stdout = """
      all: 3 lessons
        01-a  1 edit   A
        02-b  1 edit   B
        03-c  0 edits  C
        warning: w.js:2: the version for `c` is never shown, as `a` is taught first
        warning: w.js:4: the version for `b` is never shown, as `a` is taught first
        warning: x.js:3: the version for `c` is never shown, as `b` is taught first

      """
    expect run_command("build in all out") == CommandResult { stdout }
    expect read_file("out/03-c/solution/x.js") == "two\n"
    expect read_file("out/03-c/solution/w.js") == "k\n"
  })
}

test "check puts each warning under its own course" with scenarios {
  plan = "{three_lessons}course short: a, c\ncourse all: a, b, c\n"
  x = "k\n// @@ add b\n// @@ | one\n// @@ change c\ntwo\n// @@ add a\ninner\n// @@ end\n// @@ end\n"
  with_files([("lessons.txt", plan), ("x.js", x)], () => {
    stdout = """
      short: 2 lessons
        01-a  0 edits  A
        02-c  0 edits  C
        warning: x.js:4: the version for `c` is never shown, as the course skips `b`
      all: 3 lessons
        01-a  0 edits  A
        02-b  1 edit   B
        03-c  1 edit   C

      """
    expect run_command("check in") == CommandResult { stdout }
  })
}

test "warnings go by the whole of a file's name" with scenarios {
  names = ["B.js", "a-b.js", "a.js", "a/z.js", "a0.js"]
  with_files([("lessons.txt", whole_course)], () => {
    for name in names.reversed() { write_file("in/{name}", "// @@ add b\n// @@ remove a\n") }
    expect run_command("check in").stdout.lines()[4..].map(line => "{line}") == names.map(name => {
      "  warning: {name}:1: the version for `b` is never shown, as `a` is taught first"
    })
  })
}
