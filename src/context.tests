import server/scenarios { CommandResult, read_file, run_command }
import ./cutting { Anchor, edits_between }
import ./edits { Edit }
import ./main { with_files }
import ./plan { DeletionLimit }
import ./samples { one_edit_in_b, two_lessons }

pub fn lines(text: Str) -> List<Text> { text.split('|').map(line => "{line}") }

pub fn to_find(step: Edit) -> List<Text> { step.above + step.removed + step.below }

fn left_out(step: Edit) -> Int {
  if step.gap is some(gap) { gap.end - gap.start } else { 0 }
}

// The edit that puts these lines in place of those in start..end.
fn edit_of(text: Str, start: Size, end: Size, added: [Text], limit: DeletionLimit?) -> Edit {
  file = lines(text)
  anchors = List.filled_by(start, i => Anchor { before: i, after: i })
    + List.filled_by(file.size - end, i => Anchor {
      before: end + i,
      after: start + added.size + i,
    })

  edits = edits_between(file, file[..start] + added + file[end..], anchors, limit)
  expect edits.size == 1
  edits[0]
}

fn insertion(text: Str, at: Size) -> Edit { edit_of(text, at, at, ["new"], none) }

test "an edit has two lines of context on each side" {
  expect insertion("a|b|c|d|e|f", 3)
    == Edit { at: 1, above: ["b", "c"], removed: [], added: ["new"], below: ["d", "e"] }
}

test "context reaches past blank lines and brackets to a line with a word" {
  expect to_find(insertion("a|b|}||}||c|d", 4)) == lines("b|}||}||c")
}

test "a rule, a picture or a no-break space isn't a word, but a letter of any alphabet is" {
  expect to_find(insertion("a|b|───|\u{a0}|🌷|·|é|c", 4)) == lines("b|───|\u{a0}|🌷|·|é")
}

test "context grows while another place looks the same, whatever its indentation" {
  expect to_find(insertion("one|a|b|c|d|two|  a|  b|  c|  d|three", 3)) == lines("one|a|b|c|d|two")
}

// Lines as they may be pasted from a web page, and the same with plain spaces.
table Pasted | text: Str                 | plain: Str {
  call       | "a(1, 2)"                 | "a(1, 2)"
  indented   | "\u{a0}\u{a0}a(1, 2)"     | "  a(1, 2)"
  inside     | "a(1,\u{202f}2)"          | "a(1, 2)"
  trailing   | "a(1,\u{a0}2)\u{3000}"    | "a(1, 2) "
  no_width   | "\u{200b}a(1\u{feff}, 2)" | "a(1, 2)"
  tight      | "a(1,2)"                  | "a(1,2)"
  blank      | ""                        | ""
  spaces     | "\u{2003}"                | " "
}

test "a step shows the same lines whatever kinds of space they have" (
  above: List<Pasted>,
  removed: List<Pasted>,
  below: List<Pasted>,
  is_shortened: Bool,
) {
  all = above + removed + below
  limit: DeletionLimit? = if is_shortened { 5 } else { none }
  extents = [all.map(line => "{line.text}"), all.map(line => "{line.plain}")].map(file => {
    // The new first line makes the second edit's file differ from the one that it began with.
    after = ["a(1, 2)"] + file[..above.size] + ["new"] + file[above.size + removed.size..]
    anchors = List.filled_by(above.size, i => Anchor { before: i, after: i + 1 })
      + List.filled_by(below.size, i => {
        Anchor { before: above.size + removed.size + i, after: above.size + 2 + i }
      })

    edits = edits_between(file, after, anchors, limit)
    edits.map(step => (step.at, to_find(step).size, left_out(step)))
  })

  expect extents[0] == extents[1]
}

// The edit that deletes these lines under `shorten: 5`.
fn deletion(text: Str, start: Size, end: Size) -> Edit { edit_of(text, start, end, [], 5) }

test "only an edit with more lines to delete than the limit leaves any out" {
  expect left_out(deletion("a|b|1|2|3|4|5|6|7|c", 2, 7)) == 0
  expect left_out(deletion("a|b|1|2|3|4|5|6|7|c", 2, 8)) == 2
  expect left_out(edits_between(["a"], lines("1|2|3|4|5|6|7"), [], 5)[0]) == 0
}

test "context grows, by no more than it must, if only left-out lines tell two places apart" {
  size = each(2, 400)
  red = "a|b|1|2|{"red|".repeat(size)}3|4|c|d"
  blue = "a|b|1|2|{"blue|".repeat(size)}3|4|c|d"
  step = deletion("top|one|{red}|two|{blue}|end", 4, size + 8)
  expect to_find(step) == lines("one|{red}|two") and left_out(step) == size
}

const reds = "a|b|1|2|red|red|3|4|c|d"

test "context stays as it is if no other first line goes with a last line, or the other way around" {
  ends_otherwise = reds.replace(each("3", "c"), "x")
  begins_otherwise = reds.replace(each("a", "2"), "x")
  step = deletion("one|{begins_otherwise}|two|{reds}|three|{ends_otherwise}|end", 14, 20)
  expect to_find(step) == lines(reds) and left_out(step) == 2
}

test "context grows if a passage lower down ends the same, whatever its length and beginning" {
  other = each(reds.replace(each("a", "2"), "x"), reds.replace("3", "red|3"))
  step = deletion("one|{reds}|two|{other}|end", 3, 9)
  expect to_find(step) == lines("one|{reds}|two") and left_out(step) == 2
}

test "context grows if the first or the last lines also stand among those left out" {
  passage = "1|2|{each("a|b|1|2", "3|4|c|d", "red|3|4|c|d", "a|b|1|2|red")}|3|4"
  step = deletion("top|one|a|b|{passage}|c|d|two|end", 4, 4 + lines(passage).size)
  expect to_find(step) == lines("one|a|b|{passage}|c|d|two") and left_out(step) > 0
}

test "a passage is printed in full, with its usual context, if no more context would do" {
  expect deletion("1|2|1|2|3|4|c|d|e", 0, 6)
    == Edit { at: 0, above: [], removed: lines("1|2|1|2|3|4"), added: [], below: ["c", "d"] }
  expect deletion("x|a|b|1|2|3|4|3|4", 3, 9)
    == Edit { at: 1, above: ["a", "b"], removed: lines("1|2|3|4|3|4"), added: [], below: [] }
}

fn shape(first: Int, count: Size) -> Text {
  corners = List.filled_by(count, i => "  vertex({first + i}, {first + 2 * i});\n").join("")
  "  push();\n  beginShape();\n{corners}  endShape(CLOSE);\n  pop();\n"
}

const paint = "  noStroke();\n  fill(kleur);\n"
const turn = "  translate(40, 0);\n  rotate(hoek);\n"

test "a shortened step tells the second of two look-alike shapes from the first" with scenarios {
  second = "{paint}  // @@ start\n{shape(100, 13)}  // @@ remove b\n{turn}"
  x = "function draw() \{\n{paint}{shape(0, 12)}{turn}{second}}\n"
  with_files([("lessons.txt", "shorten: 6\n{two_lessons}"), ("x.js", x)], () => {
    expect run_command("build in x out") == CommandResult { stdout: one_edit_in_b }
    expect scenarios.holds(read_file("out/02-b/handout.html"), """
      <pre>
      <span data-line="21">  rotate(hoek);</span>
      <span data-line="22">  noStroke();</span>
      <span data-line="23">  fill(kleur);</span>
      <del data-line="24">  push();</del>
      <del data-line="25">  beginShape();</del>
      <del class="left-out">… 13 more lines …</del>
      """)
  })
}

test "a shortened step tells its last lines from those that it leaves out" with scenarios {
  both = "  // @@ start\n{shape(0, 12)}{turn}{shape(100, 13)}  // @@ remove b\n"
  x = "function draw() \{\n{paint}{both}{turn}}\n"
  with_files([("lessons.txt", "shorten: 6\n{two_lessons}"), ("x.js", x)], () => {
    expect run_command("build in x out") == CommandResult { stdout: one_edit_in_b }
    expect scenarios.holds(read_file("out/02-b/handout.html"), """
      <del class="left-out">… 31 more lines …</del>
      <del data-line="37">  endShape(CLOSE);</del>
      <del data-line="38">  pop();</del>
      <span data-line="39">  translate(40, 0);</span>
      <span data-line="40">  rotate(hoek);</span>
      <span data-line="41">}</span>
      </pre>
      """)
  })
}

test "no-break spaces don't tell a step's place from another" with scenarios {
  (indent, gap) = each(("\u{a0}", " "), (" ", "\u{a0}"))
  leaf = "function leaf() \{\n push();\n noStroke();\n dot(1, 2);\n pop();\n}\n"
  above = "{leaf}function petal() \{\n{indent}push();\n{indent}noStroke();\n"
  below = "{indent}dot(1,{gap}2);\n{indent}pop();\n}\n"
  x = "{above}// @@ add b\n fill(0);\n// @@ end\n{below}"
  with_files([("lessons.txt", two_lessons), ("x.js", x)], () => {
    expect run_command("build in x out") == CommandResult { stdout: one_edit_in_b }
    expect scenarios.holds(read_file("out/02-b/handout.html"), ">function petal() \{</span>")
    expect read_file("out/02-b/starter/x.js") == "{above}{below}"
    expect read_file("out/02-b/solution/x.js") == "{above} fill(0);\n{below}"
  })
}
