import ./plan

const lessons = """
  lesson a: A
  lesson b: B
    needs: a
  lesson c: C
    needs: b
  lesson d: D

  """

fn verdict(list: Str) -> Text {
  _ = approve(plan.parse("{lessons}course x: {list}").courses["x"]) catch e { return "{e}" }
  "approved"
}

test "a course may skip or move whatever isn't needed" {
  expect verdict(each("a", "d", "a b", "a b c d", "d a b c", "a d b")) == "approved"
}

test "a course that skips a needed lesson is refused" {
  expect verdict("a c") == "lessons.txt:7: course `x` skips `b`, which `c` needs"
  expect verdict("b c") == "lessons.txt:7: course `x` skips `a`, which `b` needs"
}

test "a course that has a needed lesson too late is refused" {
  expect verdict("b a") == "lessons.txt:7: course `x` has `a` too late: `b` needs it first"
}
