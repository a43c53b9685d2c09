// These tests run the real main on a simulated machine.
import server/scenarios { CommandResult, read_file, run_command, write_file }
import ./samples { drawing, lessons, long_summary, one_edit_in_b, short_summary, two_lessons }

// The names are paths inside the sketch, which is the folder `in`.
pub fn with_files(files: [(Text, Text)], scene: fn()) {
  paths = files.map(file => "in/{file.0}")
  on_disk = List.filled_by(files.size, at => (paths[at][..], files[at].1.bytes))
  scenarios.run(main, autostart: false, files: on_disk, scene)
}

// The paths, inside this folder, of all the files that it has.
pub fn files_in(folder: Str) -> List<Text> {
  paths = scenarios.main_host().edit_disk(disk => disk.files.keys())
  paths.filter_map(path => path.strip_prefix("{folder}/").map(name => "{name}")).sorted()
}

test "check lists every course" with scenarios {
  with_files(drawing, () => {
    expect run_command("check in") == CommandResult { stdout: "{short_summary}{long_summary}" }
  })
}

test "check reports each course that's refused, and lists the rest" with scenarios {
  with_files(drawing, () => {
    write_file("in/lessons.txt", "{lessons}course x: mouse\ncourse y: colour circle\n")
    expect run_command("check in") == CommandResult {
      exit_code: 1,
      stdout: "{short_summary}{long_summary}",
      stderr: "unfold: lessons.txt:8: course `x` skips `circle`, which `mouse` needs\n"
        + "unfold: lessons.txt:9: course `y` has `circle` too late: `colour` needs it first\n",
    }
  })
}

test "a mistake in the sketch exits with 1, and a missing file with 2" with scenarios {
  with_files(drawing, () => {
    write_file("in/lib/a.js", "\n// @@ add color\n")
    expect run_command("check in")
      == CommandResult { exit_code: 1, stderr: "unfold: lib/a.js:2: there's no lesson `color`\n" }
    expect run_command("check in/lib") == CommandResult {
      exit_code: 2,
      stderr: "unfold: in/lib/lessons.txt: no such file or folder\n",
    }
  })
}

test "build makes a starter, a solution and a handout for each lesson" with scenarios {
  with_files(drawing, () => {
    expect run_command("build in short out") == CommandResult { stdout: short_summary }

    still = "function draw() \{\n  circle(200, 200, 50);\n}\n"
    moving = "function draw() \{\n  circle(mouseX, mouseY, 50);\n}\n"
    expect read_file("out/01-circle/starter/sketch.js") == "function draw() \{\n}\n"
    expect read_file("out/01-circle/solution/sketch.js") == still
    expect read_file("out/02-mouse/starter/sketch.js") == still
    expect read_file("out/02-mouse/solution/sketch.js") == moving
    expect scenarios.holds(
      read_file("out/02-mouse/handout.html"),
      "circle(mouseX, mouseY, 50);</ins>",
    )
  })
}

test "a course that skips a needed lesson isn't built, and the others still are" with scenarios {
  with_files(drawing, () => {
    write_file("in/lessons.txt", "{lessons}course x: mouse\n")
    stderr = "unfold: lessons.txt:8: course `x` skips `circle`, which `mouse` needs\n"
    expect run_command("build in x out") == CommandResult { exit_code: 1, stderr }
    expect read_file("out/01-mouse/handout.html") is none
    expect run_command("build in long out") == CommandResult { stdout: long_summary }
  })
}

test "an unknown course is refused, with the names of those that there are" with scenarios {
  with_files(drawing, () => {
    stderr = "unfold: lessons.txt: there's no course `kort`. The courses are: short, long\n"
    expect run_command("build in kort out") == CommandResult { exit_code: 1, stderr }
  })
}

test "a wrong command line, or an OUT in a missing folder, exits with 2" with scenarios {
  with_files(drawing, () => {
    expect run_command(each("build in short", "unfold in", "build in short no/out")).exit_code == 2
  })
}

const dots_plan = "lesson a: Dots\nlesson b: No dots\ncourse all: a, b\n"
const dots_summary = "all: 2 lessons\n  01-a  1 edit  Dots\n  02-b  1 edit  No dots\n"

fn dots(count: Size) -> Text { List.filled_by(count, i => "dot({i + 1});\n").join("") }

const eight_dots = "size(400);\nclear();\n// @@ add a\n{dots(8)}// @@ remove b\nshow();\nwait();\n"

test "shorten: puts one row in place of the middle of a long deletion" with scenarios {
  with_files([("lessons.txt", "shorten: 6\n{dots_plan}"), ("x.js", eight_dots)], () => {
    expect run_command("build in all out") == CommandResult { stdout: dots_summary }
    expect scenarios.holds(read_file("out/02-b/handout.html"), """
      <span data-line="2">clear();</span>
      <del data-line="3">dot(1);</del>
      <del data-line="4">dot(2);</del>
      <del class="left-out">… 4 more lines …</del>
      <del data-line="9">dot(7);</del>
      <del data-line="10">dot(8);</del>
      <span data-line="11">show();</span>
      """)
  })
}

test "a rebuild with another shorten: has the same folders, and prints the same" with scenarios {
  with_files([("x.js", eight_dots)], () => {
    for limit in [5, 999] {
      write_file("in/lessons.txt", "{dots_plan}shorten: {limit}\n")
      expect run_command("build in all out") == CommandResult { stdout: dots_summary }
      expect run_command("check in") == CommandResult { stdout: dots_summary }
      expect read_file("out/02-b/starter/x.js")
        == "size(400);\nclear();\n{dots(8)}show();\nwait();\n"
      expect read_file("out/02-b/solution/x.js") == "size(400);\nclear();\nshow();\nwait();\n"
      expect scenarios.holds(read_file("out/02-b/handout.html"), "dot(4);") == (limit == 999)
    }
  })
}

test "a part's step is shortened too, and in Dutch" with scenarios {
  plan = """
    language: nl
    lesson stip: Stippen
      part hand: Met de hand
      shorten: 5
        see: Zes stippen.
      part lus: Met een lus
    course lang: stip
    """
  sketch = """
    size(400);
    clear();
    // @@ add stip.hand
    {dots(6)}// @@ change stip.lus
    for (let i = 1; i <= 6; i++) dot(i);
    // @@ end
    show();
    """
  with_files([("lessons.txt", plan), ("x.js", sketch)], () => {
    stdout = """
      lang: 1 lesson
        01-stip  2 edits  Stippen
          part 1: 1 edit, Met de hand
          part 2: 1 edit, Met een lus

      """
    expect run_command("build in lang out") == CommandResult { stdout }
    for words in [">… nog 2 regels …</del>", ">dot(3);</ins>", "zien: Zes stippen."] {
      expect scenarios.holds(read_file("out/01-stip/handout.html"), words)
    }
  })
}

test "a bad or second shorten: is a mistake at its line" with scenarios {
  bad_number = "`shorten:` takes a whole number from 5 to 999"
  (plan, said) = each(
    ("title: Dots\nshorten: 4\n{dots_plan}", "2: {bad_number}"),
    ("{dots_plan}shorten: 1000\n", "4: {bad_number}"),
    ("shorten: 6 lines\n{dots_plan}", "1: {bad_number}"),
    ("shorten: 6\n{dots_plan}shorten: 6\n", "5: there's a `shorten:` already"),
  )
  with_files([("lessons.txt", plan), ("x.js", eight_dots)], () => {
    expect run_command(each("check in", "build in all out"))
      == CommandResult { exit_code: 1, stderr: "unfold: lessons.txt:{said}\n" }
  })
}

fn shape(first: Int, count: Size) -> Text {
  corners = List.filled_by(count, i => "  vertex({first + i}, {first + 2 * i});\n").join("")
  "  push();\n  beginShape();\n{corners}  endShape(CLOSE);\n  pop();\n"
}

const paint = "  noStroke();\n  fill(kleur);\n"
const turn = "  translate(40, 0);\n  rotate(hoek);\n"

test "a shortened step tells the second of two look-alike shapes from the first" with scenarios {
  second = "{paint}  // @@ start\n{shape(100, 13)}  // @@ remove b\n{turn}"
  x = "function draw() \{\n{paint}{shape(0, 12)}{turn}{second}}\n"
  with_files([("lessons.txt", "shorten: 6\n{two_lessons}"), ("x.js", x)], () => {
    expect run_command("build in x out") == CommandResult { stdout: one_edit_in_b }
    expect scenarios.holds(read_file("out/02-b/handout.html"), """
      <pre>
      <span data-line="21">  rotate(hoek);</span>
      <span data-line="22">  noStroke();</span>
      <span data-line="23">  fill(kleur);</span>
      <del data-line="24">  push();</del>
      <del data-line="25">  beginShape();</del>
      <del class="left-out">… 13 more lines …</del>
      """)
  })
}

test "a shortened step tells its last lines from those that it leaves out" with scenarios {
  both = "  // @@ start\n{shape(0, 12)}{turn}{shape(100, 13)}  // @@ remove b\n"
  x = "function draw() \{\n{paint}{both}{turn}}\n"
  with_files([("lessons.txt", "shorten: 6\n{two_lessons}"), ("x.js", x)], () => {
    expect run_command("build in x out") == CommandResult { stdout: one_edit_in_b }
    expect scenarios.holds(read_file("out/02-b/handout.html"), """
      <del class="left-out">… 31 more lines …</del>
      <del data-line="37">  endShape(CLOSE);</del>
      <del data-line="38">  pop();</del>
      <span data-line="39">  translate(40, 0);</span>
      <span data-line="40">  rotate(hoek);</span>
      <span data-line="41">}</span>
      </pre>
      """)
  })
}

test "no-break spaces don't tell a step's place from another" with scenarios {
  (indent, gap) = each(("\u{a0}", " "), (" ", "\u{a0}"))
  leaf = "function leaf() \{\n push();\n noStroke();\n dot(1, 2);\n pop();\n}\n"
  above = "{leaf}function petal() \{\n{indent}push();\n{indent}noStroke();\n"
  below = "{indent}dot(1,{gap}2);\n{indent}pop();\n}\n"
  x = "{above}// @@ add b\n fill(0);\n// @@ end\n{below}"
  with_files([("lessons.txt", two_lessons), ("x.js", x)], () => {
    expect run_command("build in x out") == CommandResult { stdout: one_edit_in_b }
    expect scenarios.holds(read_file("out/02-b/handout.html"), ">function petal() \{</span>")
    expect read_file("out/02-b/starter/x.js") == "{above}{below}"
    expect read_file("out/02-b/solution/x.js") == "{above} fill(0);\n{below}"
  })
}
