// What the two commands print, and their exit codes. `with_files` runs the real main on a simulated
// machine, for these tests and for those of other subjects.
import server/scenarios { CommandResult, read_file, run_command, write_file }
import ./samples { drawing, lessons, long_summary, short_summary }

// The names are paths inside the sketch, which is the folder `in`.
pub fn with_files(files: [(Text, Text)], scene: fn()) {
  paths = files.map(file => "in/{file.0}")
  on_disk = List.filled_by(files.size, at => (paths[at][..], files[at].1.bytes))
  scenarios.run(main, autostart: false, files: on_disk, scene)
}

// The paths, inside this folder, of all the files that it has.
pub fn files_in(folder: Str) -> List<Text> {
  paths = scenarios.main_host().edit_disk(disk => disk.files.keys())
  paths.filter_map(path => path.strip_prefix("{folder}/").map(name => "{name}")).sorted()
}

test "check lists every course" with scenarios {
  with_files(drawing, () => {
    expect run_command("check in") == CommandResult { stdout: "{short_summary}{long_summary}" }
  })
}

test "check reports each course that's refused, and lists the rest" with scenarios {
  with_files(drawing, () => {
    write_file("in/lessons.txt", "{lessons}course x: mouse\ncourse y: colour circle\n")
    expect run_command("check in") == CommandResult {
      exit_code: 1,
      stdout: "{short_summary}{long_summary}",
      stderr: "unfold: lessons.txt:8: course `x` skips `circle`, which `mouse` needs\n"
        + "unfold: lessons.txt:9: course `y` has `circle` too late: `colour` needs it first\n",
    }
  })
}

test "check lists a sound course that's written below those that it refuses" with scenarios {
  plan = "lesson a: A\nlesson b: B\n  needs: a\nlesson c: C\n  needs: b\n"
    + "course one: a, c\ncourse two: b, a\ncourse three: a, b\n"
  with_files([("lessons.txt", plan), ("x.js", "k\n// @@ add b\nf();\n// @@ end\n")], () => {
    expect run_command("check in") == CommandResult {
      exit_code: 1,
      stdout: "three: 2 lessons\n  01-a  0 edits  A\n  02-b  1 edit   B\n",
      stderr: "unfold: lessons.txt:6: course `one` skips `b`, which `c` needs\n"
        + "unfold: lessons.txt:7: course `two` has `a` too late: `b` needs it first\n",
    }
  })
}

test "a mistake in the sketch exits with 1, and a missing file with 2" with scenarios {
  with_files(drawing, () => {
    write_file("in/lib/a.js", "\n// @@ add color\n")
    expect run_command("check in")
      == CommandResult { exit_code: 1, stderr: "unfold: lib/a.js:2: there's no lesson `color`\n" }
    expect run_command("check in/lib") == CommandResult {
      exit_code: 2,
      stderr: "unfold: in/lib/lessons.txt: no such file or folder\n",
    }
  })
}

test "build makes a starter, a solution and a handout for each lesson" with scenarios {
  with_files(drawing, () => {
    expect run_command("build in short out") == CommandResult { stdout: short_summary }

    still = "function draw() \{\n  circle(200, 200, 50);\n}\n"
    moving = "function draw() \{\n  circle(mouseX, mouseY, 50);\n}\n"
    expect read_file("out/01-circle/starter/sketch.js") == "function draw() \{\n}\n"
    expect read_file("out/01-circle/solution/sketch.js") == still
    expect read_file("out/02-mouse/starter/sketch.js") == still
    expect read_file("out/02-mouse/solution/sketch.js") == moving
    expect scenarios.holds(
      read_file("out/02-mouse/handout.html"),
      "circle(mouseX, mouseY, 50);</ins>",
    )
  })
}

test "a course that skips a needed lesson isn't built, and the others still are" with scenarios {
  with_files(drawing, () => {
    write_file("in/lessons.txt", "{lessons}course x: mouse\n")
    stderr = "unfold: lessons.txt:8: course `x` skips `circle`, which `mouse` needs\n"
    expect run_command("build in x out") == CommandResult { exit_code: 1, stderr }
    expect read_file("out/01-mouse/handout.html") is none
    expect run_command("build in long out") == CommandResult { stdout: long_summary }
  })
}

test "an unknown course is refused, with the names of those that there are" with scenarios {
  with_files(drawing, () => {
    stderr = "unfold: lessons.txt: there's no course `kort`. The courses are: short, long\n"
    expect run_command("build in kort out") == CommandResult { exit_code: 1, stderr }
  })
}

test "a wrong command line, or an OUT in a missing folder, exits with 2" with scenarios {
  with_files(drawing, () => {
    expect run_command(each("build in short", "unfold in", "build in short no/out")).exit_code == 2
  })
}
