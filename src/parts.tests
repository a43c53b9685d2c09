// What the commands make of a lesson in parts: its folders, its list and what's left off.
import server/scenarios { CommandResult, read_file, run_command, write_file }
import ./main { files_in, with_files }
import ./samples { all_parts, in_parts, two_dots }

const parts_summary = """
  all: 3 lessons
    01-a  0 edits  A
    02-b  3 edits  B
      part 1: 1 edit, First
      part 2: 2 edits, Second
    03-c  0 edits  C

  """

test "each part is listed under its lesson" with scenarios {
  with_files([("lessons.txt", all_parts), ("x.js", two_dots)], () => {
    expect run_command(each("build in all out", "check in"))
      == CommandResult { stdout: parts_summary }
  })
}

test "only taught parts are listed, and warnings give their full names" with scenarios {
  plan = in_parts.replace("Second\n", "Second\n    needs: a\n")
    + "  needs: b.one\ncourse short: b.one, c\ncourse all: a, b, c\n"
  files: List<(Text, Text)> = [
    ("lessons.txt", plan),
    ("x.js", "k\n// @@ add b.one\n// @@ | try();\n// @@ remove b.two\n"),
    ("y.js", "k\n// @@ add b\n// @@ | one\n// @@ change c\ntwo\n// @@ end\n"),
    ("z.js", "k\n// @@ add b\nlate\n// @@ change b.one\n// @@ | early\n// @@ end\n"),
  ]
  with_files(files, () => {
    stdout = """
      short: 2 lessons
        01-b  1 edit   B
          part 1: 1 edit, First
        02-c  0 edits  C
        warning: y.js:4: the version for `c` is never shown, as the course skips `b.two`
        warning: z.js:4: the version for `b.one` is never shown, as the course skips `b.two`
      all: 3 lessons
        01-a  0 edits  A
        02-b  4 edits  B
          part 1: 1 edit, First
          part 2: 3 edits, Second
        03-c  1 edit   C
        warning: z.js:2: the version for `b.two` is never shown, as `b.one` is taught first

      """
    expect run_command("check in") == CommandResult { stdout }
  })
}

test "parts that undo each other keep their steps" with scenarios {
  plan = all_parts.replace("Second\n", "Second\n  part three: Third\n")
  x = "k\n// @@ add b.one\n// @@ | try();\n// @@ remove b\n"
  with_files([("lessons.txt", plan), ("x.js", x)], () => {
    stdout = """
      all: 3 lessons
        01-a  0 edits  A
        02-b  2 edits  B
          part 1: 1 edit, First
          part 2: 0 edits, Second
          part 3: 1 edit, Third
        03-c  0 edits  C

      """
    expect run_command("build in all out") == CommandResult { stdout }
    for row in ["try();</ins>", "try();</del>"] {
      expect scenarios.holds(read_file("out/02-b/handout.html"), row)
    }
  })
}

test "each taught part but the last has a folder with the whole program" with scenarios {
  plan = "{all_parts}course short: a, b.one\n"
  with_files([("lessons.txt", plan), ("x.js", two_dots), ("y.png", "dot")], () => {
    expect run_command("build in all out") == CommandResult { stdout: parts_summary }
    expect read_file("out/02-b/starter/x.js") == "k\nm\n"
    expect read_file("out/02-b/part-1/x.js") == "k\nm\ndot(1);\n"
    expect read_file("out/02-b/solution/x.js") == "k\nuse();\nm\ndot(2);\n"

    ends: List<Text> = ["solution/x.js", "solution/y.png", "starter/x.js", "starter/y.png"]
    expect files_in("out/02-b").join(" ")
      == "handout.html part-1/x.js part-1/y.png {ends.join(" ")}"
    expect run_command("build in short out").exit_code == 0
    expect files_in("out/02-b").join(" ") == "handout.html {ends.join(" ")}"
  })
}

test "a rebuild replaces a part's folder, unless there's work in it" with scenarios {
  with_files([("lessons.txt", all_parts), ("x.js", two_dots)], () => {
    for _ in 0..2 {
      expect run_command("build in all out") == CommandResult { stdout: parts_summary }
    }

    name = "out/02-b/part-1/{each("x.js", "mine.js")}"
    write_file(name, "my own work\n")
    stderr =
      "unfold: {name} isn't as a build left it, and would be lost. Move it, or choose another OUT\n"
    expect run_command("build in all out") == CommandResult { exit_code: 2, stderr }
    expect read_file(name) == "my own work\n"
  })
}

test "a course that stops at a part has the program as it is there" with scenarios {
  with_files([("lessons.txt", "{in_parts}course short: a, b.one, c\n"), ("x.js", two_dots)], () => {
    expect run_command("build in short out").exit_code == 0
    for folder in ["02-b/solution", "03-c/starter", "03-c/solution"] {
      expect read_file("out/{folder}/x.js") == "k\nm\ndot(1);\n"
    }
  })
}

test "nothing of a part that's left off is in any file that's built" with scenarios {
  plan = in_parts.replace("two: Second\n", "secret: secret\n> secret\nsee: secret\n")
  files: List<(Text, Text)> = [
    ("lessons.txt", "{plan}course short: a, b.one, c\n"),
    (
      "x.js",
      "// @@ add b.one\ndot\n// @@ change b\nsecret\n// @@ end\n// @@ add c\nz\n// @@ end\n",
    ),
    ("secret.js", "// @@ add b.secret\nsecret\n// @@ change c\nsecret too\n// @@ end\n"),
  ]
  with_files(files, () => {
    expect run_command("build in short out").exit_code == 0
    expect scenarios.holds(read_file("out/02-b/handout.html"), "Run it. You should see: A dot.")
    expect scenarios.holds(read_file("out/02-b/handout.html"), "with the folder “solution”")
    for name in files_in("out") {
      expect not name.contains("secret") and not scenarios.holds(read_file("out/{name}"), "secret")
    }
  })
}

test "a course that leaves off a needed part is refused" with scenarios {
  plan = "{in_parts}  needs: b\ncourse short: a, b.one, c\n"
  with_files([("lessons.txt", plan), ("x.js", two_dots)], () => {
    stderr = "unfold: lessons.txt:10: course `short` skips `b.two`, which `c` needs\n"
    expect run_command("build in short out") == CommandResult { exit_code: 1, stderr }
  })
}

test "a lesson's name and its last part's can't both be in one passage" with scenarios {
  x = "// @@ add b\n// @@ | one\n// @@ change b.two\ntwo\n// @@ end\n"
  with_files([("lessons.txt", all_parts), ("x.js", "k\n{x}")], () => {
    stderr = "unfold: x.js:4: `b.two` already has a version of the passage from line 2\n"
    expect run_command("build in all out") == CommandResult { exit_code: 1, stderr }
  })
}
