// What `shorten:` accepts, and what it changes in a handout. That a shortened step still fits only
// one place is tested in context.tests.
import server/scenarios { CommandResult, read_file, run_command, write_file }
import ./handout { handout_for }
import ./main { with_files }
import ./plan { complaint, parse }
import ./samples { one_edit_in_b, two_lessons }

const dots_plan = "lesson a: Dots\nlesson b: No dots\ncourse all: a, b\n"
const dots_summary = "all: 2 lessons\n  01-a  1 edit  Dots\n  02-b  1 edit  No dots\n"

fn dots(count: Size) -> Text { List.filled_by(count, i => "dot({i + 1});\n").join("") }

const eight_dots = "size(400);\nclear();\n// @@ add a\n{dots(8)}// @@ remove b\nshow();\nwait();\n"

test "shorten: may stand anywhere, and doesn't end its lesson or part" {
  lines: List<Text> = ["lesson a: A", "> Hi", "part p: P", "see: A dot.", "course x: a"]
  without = parse(lines.join("\n"))
  at = each(0..=lines.size)
  (written, number) = each(("5", 5), ("06", 6), ("999", 999))
  plan = parse("{lines[..at].join("\n")}\n  shorten: {written}\n{lines[at..].join("\n")}")
  expect without.shorten is none and plan.shorten == number
  expect plan.lessons == without.lessons
}

test "shorten: takes only a whole number from 5 to 999, and only once" {
  value = each("", "0", "4", "1000", "-6", "+6", "6.0", "6 lines", "six", "6:", "9".repeat(30))
  expect complaint("title: Dots\nshorten: {value}")
    == "lessons.txt:2: `shorten:` takes a whole number from 5 to 999"
  expect complaint("shorten: 6\nlesson a: A\ncourse x: a\nshorten: 6")
    == "lessons.txt:4: there's a `shorten:` already"
}

test "a bad or second shorten: is a mistake at its line" with scenarios {
  bad_number = "`shorten:` takes a whole number from 5 to 999"
  (plan, said) = each(
    ("title: Dots\nshorten: 4\n{dots_plan}", "2: {bad_number}"),
    ("{dots_plan}shorten: 1000\n", "4: {bad_number}"),
    ("shorten: 6 lines\n{dots_plan}", "1: {bad_number}"),
    ("shorten: 6\n{dots_plan}shorten: 6\n", "5: there's a `shorten:` already"),
  )
  with_files([("lessons.txt", plan), ("x.js", eight_dots)], () => {
    expect run_command(each("check in", "build in all out"))
      == CommandResult { exit_code: 1, stderr: "unfold: lessons.txt:{said}\n" }
  })
}

test "shorten: puts one row in place of the middle of a long deletion" with scenarios {
  with_files([("lessons.txt", "shorten: 6\n{dots_plan}"), ("x.js", eight_dots)], () => {
    expect run_command("build in all out") == CommandResult { stdout: dots_summary }
    expect scenarios.holds(read_file("out/02-b/handout.html"), """
      <span data-line="2">clear();</span>
      <del data-line="3">dot(1);</del>
      <del data-line="4">dot(2);</del>
      <del class="left-out">… 4 more lines …</del>
      <del data-line="9">dot(7);</del>
      <del data-line="10">dot(8);</del>
      <span data-line="11">show();</span>
      """)
  })
}

test "a part's step is shortened too, and in Dutch" with scenarios {
  plan = """
    language: nl
    lesson stip: Stippen
      part hand: Met de hand
      shorten: 5
        see: Zes stippen.
      part lus: Met een lus
    course lang: stip
    """
  sketch = """
    size(400);
    clear();
    // @@ add stip.hand
    {dots(6)}// @@ change stip.lus
    for (let i = 1; i <= 6; i++) dot(i);
    // @@ end
    show();
    """
  with_files([("lessons.txt", plan), ("x.js", sketch)], () => {
    stdout = """
      lang: 1 lesson
        01-stip  2 edits  Stippen
          part 1: 1 edit, Met de hand
          part 2: 1 edit, Met een lus

      """
    expect run_command("build in lang out") == CommandResult { stdout }
    for words in [">… nog 2 regels …</del>", ">dot(3);</ins>", "zien: Zes stippen."] {
      expect scenarios.holds(read_file("out/01-stip/handout.html"), words)
    }
  })
}

const six_lines = "1,2,3,4,5,6"

test "a long replacement loses the middle of its lines to delete, and none to type" {
  text = handout_for("top,@start,{six_lines},@change b,a,b,c,d,e,f,g,@end,end", "shorten: 5")
  expect text.contains("del.left-out \{") and text.contains("""
    <pre>
    <span data-line="1">top</span>
    <del data-line="2">1</del>
    <del data-line="3">2</del>
    <del class="left-out">… 2 more lines …</del>
    <del data-line="6">5</del>
    <del data-line="7">6</del>
    <span data-line="8">end</span>
    </pre>
    <p>Replace what’s marked − with what’s marked +, so that it reads:</p>
    <pre>
    <span data-line="1">top</span>
    <ins data-line="2">a</ins>
    <ins data-line="3">b</ins>
    <ins data-line="4">c</ins>
    <ins data-line="5">d</ins>
    <ins data-line="6">e</ins>
    <ins data-line="7">f</ins>
    <ins data-line="8">g</ins>
    <span data-line="9">end</span>
    </pre>
    """)
}

test "a handout with no more lines to delete than the limit is as it is without one" {
  short = each(
    "top,@add a,1,2,3,4,5,@remove b",
    "top,@add b,{six_lines},@end",
    "@add b,{six_lines},@end",
    "@add a,{six_lines},@remove b",
  )
  expect handout_for(short, "shorten: 5") == handout_for(short)
  expect not handout_for("top,@add a,{six_lines},@remove b").contains("left-out")
}

test "a rebuild with another shorten: has the same folders, and prints the same" with scenarios {
  with_files([("x.js", eight_dots)], () => {
    for limit in [5, 999] {
      write_file("in/lessons.txt", "{dots_plan}shorten: {limit}\n")
      expect run_command("build in all out") == CommandResult { stdout: dots_summary }
      expect run_command("check in") == CommandResult { stdout: dots_summary }
      expect read_file("out/02-b/starter/x.js")
        == "size(400);\nclear();\n{dots(8)}show();\nwait();\n"
      expect read_file("out/02-b/solution/x.js") == "size(400);\nclear();\nshow();\nwait();\n"
      expect scenarios.holds(read_file("out/02-b/handout.html"), "dot(4);") == (limit == 999)
    }
  })
}

test "a step has all its lines and no row if no context would tell its places apart"
    with scenarios {
  passage = "step();\nturn();\nstep();\nturn();\ndot();\nline();\n"
  x = "// @@ start\n{passage}// @@ remove b\nshow();\nwait();\nstop();\n"
  with_files([("lessons.txt", "shorten: 5\n{two_lessons}"), ("x.js", x)], () => {
    expect run_command("build in x out") == CommandResult { stdout: one_edit_in_b }
    page = read_file("out/02-b/handout.html") else panic("it was built")
    expect page.count("<del data-line") == 6 and not page.contains("left-out")
  })
}
