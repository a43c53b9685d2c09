test "a plan has lessons, needs, introductions and courses" {
  plan = parse("""
    # Voor de brugklas
    title: Bloemen: een begin
    language: nl

    lesson cirkel: Je eerste cirkel
    lesson kleur: Kleur
    lesson ideeën: Eigen ideeën
      needs: cirkel, kleur
      > Verzin iets.

    course kort: kleur cirkel
    """)
  expect plan.title == "Bloemen: een begin" and plan.language == :nl
  expect plan.lessons["ideeën"] == Lesson {
    name: "ideeën",
    title: "Eigen ideeën",
    needs: ["cirkel", "kleur"],
    introduction: ["Verzin iets."],
  }

  expect plan.courses["kort"].lessons.map(lesson => lesson.name) == ["kleur", "cirkel"]
}

test "a plan may come from Notepad" {
  expect parse("\u{feff}lesson a: A\r\ncourse c: a\r\n").lessons["a"].title == "A"
}

test "a lone CR ends a line, so that a need isn't taken for a part of the title" {
  lesson = parse("lesson a: A\nlesson b: B\r  needs: a\ncourse c: b").lessons["b"]
  expect lesson == Lesson { name: "b", title: "B", needs: ["a"] }
}

test "a lesson's needs may be on several lines" {
  plan = parse("lesson a: A\nlesson b: B\nlesson c: C\nneeds: a\n> Hi\nneeds: b a\ncourse x: c")
  expect plan.courses["x"].lessons[0].needs == ["a", "b"]
}

pub fn complaint(text: Str) -> Text {
  _ = parse(text) catch e { return "{e}" }
  "accepted"
}

test "each mistake is reported with its line" {
  cases = [
    ("lesson a: A", "lessons.txt: there's no course yet"),
    ("\nlessen a: A", "lessons.txt:2: expected `title:`"),
    ("lesson a", "lessons.txt:1: expected `title:`"),
    ("lesson a:", "lessons.txt:1: the lesson needs a title"),
    ("lesson ../a: A", "lessons.txt:1: `../a` can't be a name"),
    ("lesson a: A\nlesson a: B", "lessons.txt:2: there's a lesson `a` already"),
    ("title: a\ntitle: b", "lessons.txt:2: there's a title already"),
    ("language: nl\nlanguage: en", "lessons.txt:2: there's a language already"),
    ("language: fr", "lessons.txt:1: the language is `en` or `nl`"),
    ("needs: a", "lessons.txt:1: this line belongs under a lesson"),
    ("lesson a: A\ncourse c: a\n> Hello", "lessons.txt:3: this line belongs under a lesson"),
    ("lesson a: A\nneeds: a", "lessons.txt:2: `a` needs `a`, which isn't a lesson above it"),
    ("lesson a: A\nneeds: b\nlesson b: B", "lessons.txt:2: `a` needs `b`, which isn't a lesson"),
    ("lesson a: A\ncourse c: a\nlesson b: B", "lessons.txt:3: lessons go above the courses"),
    ("lesson a: A\ncourse c:", "lessons.txt:2: the course has no lessons"),
    ("lesson a: A\ncourse c: a, a", "lessons.txt:2: `a` is in this course twice"),
    ("lesson a: A\ncourse c: a\ncourse c: a", "lessons.txt:3: there's a course `c` already"),
    ("lesson kleur: A\ncourse c: kluer", "lessons.txt:2: there's no lesson `kluer`"),
  ]
  for (text, start) in cases { expect complaint(text).first_bytes(start.size) == start }
}

test "a path may be listed anywhere, and as often as you like" {
  plan = parse("ignore: a b/\nlesson a: A\n copy : c: d \n> Hi\ncourse x: a\nignore: a b")
  expect plan.listings.map(x => (x.treatment.name, x.path, x.line))
    == [("ignored", "a b", 1), ("copied", "c: d", 3), ("ignored", "a b", 6)]
  expect plan.lessons["a"].introduction == ["Hi"]
}

test "a path stands for itself and what's in it, and has no wildcards" {
  plan = parse("ignore: a/notes\nignore: *.js\nlesson a: A\ncourse x: a")
  inside = each("a/notes", "a/notes/x", "a/notes/x/y", "*.js")
  expect plan.lists(inside, :ignored) and not plan.lists(inside, :copied)
  outside = each("a", "a/note", "a/notes2", "a/notes.txt", "notes", "b/a/notes", "x.js")
  expect not plan.lists(outside, :ignored)
}

test "the lines under a part belong to it" {
  plan = parse("""
    lesson mouse: The mouse
    lesson sky: The sky
    lesson bee: A bee
      > Buzz.
      needs: sky
      part draw: Draw it: a start
        see: A bee: yellow.
        > One.
        > Two.
      part fly: Let it fly
    needs: mouse
    lesson hive: A hive
      > Hum.
      part draw: Draw that too
    course x: bee
    """)
  expect plan.lessons["bee"] == Lesson {
    name: "bee",
    title: "A bee",
    needs: ["sky"],
    introduction: ["Buzz."],
    parts: [
      Part {
        name: "bee.draw",
        title: "Draw it: a start",
        introduction: ["One.", "Two."],
        see: "A bee: yellow.",
      },
      Part { name: "bee.fly", title: "Let it fly", needs: ["mouse"] },
    ],
  }

  expect plan.lessons["hive"].introduction == ["Hum."]
  expect plan.lessons["hive"].parts == [Part { name: "hive.draw", title: "Draw that too" }]
}

test "each mistake in a part is reported with its line" {
  expect complaint("part p: P") == "lessons.txt:1: this line belongs under a lesson"
  expect complaint("see: x") == "lessons.txt:1: this line belongs under a part"

  cases = [
    ("part q:", "3: the part needs a title after the colon"),
    ("part q.r: Q", "3: `q.r` can't be a name: use letters, digits, - and _"),
    ("part p: Again", "3: there's a part `a.p` already"),
    ("see: ", "3: say after the colon what pupils should see"),
    ("see: x\n> Hi\nsee: y", "5: `a.p` has a `see:` already"),
    ("lesson b: B\nsee: x", "4: this line belongs under a part"),
    ("course c: a\nsee: x", "4: this line belongs under a part"),
    ("course c: a\npart q: Q", "4: this line belongs under a lesson"),
    ("needs: a", "3: `a.p` needs `a`, which isn't a lesson above it"),
    ("part q: Q\nneeds: a.p", "4: `a.q` needs `a.p`, which isn't a part of a lesson above it"),
    ("lesson b: B\nneeds: a.q", "4: `b` needs `a.q`, which isn't a part of a lesson above it"),
    ("course c: a.q", "3: there's no part `a.q`"),
    ("course c: a.", "3: there's no part `a.`"),
    ("course c: a.p.p", "3: there's no part `a.p.p`"),
    ("course c: p", "3: there's no lesson `p`"),
    ("lesson b: B\ncourse c: b.p", "4: there's no part `b.p`"),
    ("course c: a.p a", "3: `a` is in this course twice"),
    ("part q: Q\ncourse c: a.p a.q", "4: `a` is in this course twice"),
  ]
  for (text, said) in cases {
    expect complaint("lesson a: A\npart p: P\n{text}") == "lessons.txt:{said}"
  }
}

const three_parts = "lesson a: A\npart p: P\npart q: Q\npart r: R\n"

test "a course teaches a lesson up to and including the part that it names" {
  (name, units) = each(("a.p", "a.p"), ("a.q", "a.p a.q"), (each("a.r", "a"), "a.p a.q a.r"))
  outline = parse("{three_parts}course x: {name}").courses["x"]
  expect outline.lessons[0].units().join(" ") == units
  expect outline.lessons.size == 1 and names.lesson_folder(outline.lessons, 0) == "01-a"
}

test "a plain name in a need stands for the last part" {
  plan = parse("{three_parts}lesson b: B\nneeds: a, a.q, a.r\ncourse x: a")
  expect plan.lessons["b"].needs == ["a.r", "a.q"]
}
