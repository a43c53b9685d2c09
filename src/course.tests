import ./plan

const lessons = """
  lesson a: A
  lesson b: B
    needs: a
  lesson c: C
    needs: b
  lesson d: D

  """

fn verdict(list: Str, above: Str = lessons) -> Text {
  _ = approve(plan.parse("{above}course x: {list}").courses["x"]) catch e { return "{e}" }
  "approved"
}

test "a course may skip or move whatever isn't needed" {
  expect verdict(each("a", "d", "a b", "a b c d", "d a b c", "a d b")) == "approved"
}

test "a course that skips a needed lesson is refused" {
  expect verdict("a c") == "lessons.txt:7: course `x` skips `b`, which `c` needs"
  expect verdict("b c") == "lessons.txt:7: course `x` skips `a`, which `b` needs"
}

test "a course that has a needed lesson too late is refused" {
  expect verdict("b a") == "lessons.txt:7: course `x` has `a` too late: `b` needs it first"
}

const in_parts = """
  lesson sky: Sky
  lesson mouse: Mouse
  lesson bee: Bee
    needs: sky
    part draw: Draw
    part fly: Fly
      needs: mouse
  lesson hive: Hive
    needs: bee.draw
  lesson swarm: Swarm
    needs: bee

  """

fn complaint(list: Str) -> Text {
  verdict(list, in_parts).trim_prefix("lessons.txt:12: course `x` ")
}

test "a need is met by an earlier lesson that teaches that part" {
  list = each("sky bee.draw hive", "mouse sky bee hive swarm", "sky mouse bee.fly swarm hive")
  expect complaint(list) == "approved"
}

test "a refusal gives the part's full name" {
  expect complaint("sky bee.draw swarm") == "skips `bee.fly`, which `swarm` needs"
  expect complaint("sky swarm bee.draw") == "skips `bee.fly`, which `swarm` needs"
  expect complaint("sky mouse swarm bee") == "has `bee.fly` too late: `swarm` needs it first"
  expect complaint("sky mouse hive bee") == "has `bee.draw` too late: `hive` needs it first"
}

test "a part's needs count only where it's taught, and its lesson's always" {
  expect complaint(each("sky bee.draw", "sky bee.draw mouse")) == "approved"
  expect complaint(each("sky bee", "sky bee.fly")) == "skips `mouse`, which `bee.fly` needs"
  expect complaint("sky bee mouse") == "has `mouse` too late: `bee.fly` needs it first"
  expect complaint("bee.draw") == "skips `sky`, which `bee` needs"
}
