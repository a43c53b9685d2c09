// Which of the sketch's files are handed out, left out or refused, by their names.
import server/scenarios { CommandResult, read_file, read_file_bytes, run_command, write_file }
import ./main { files_in, with_files }
import ./samples { drawing, held_back, lessons, one_edit, program, whole_course }

test "every folder gets the assets, and none gets the plan or hidden files" with scenarios {
  with_files(drawing, () => {
    picture: List<u8> = [0x89, 0, '\r', '\n', 0xff]
    write_file("in/data/tulp.png", picture)
    for name in [".git/config", "data/.DS_Store"] { write_file("in/{name}", "x") }
    expect run_command("build in short out").exit_code == 0

    for folder in [
      "01-circle/starter", "01-circle/solution", "02-mouse/starter", "02-mouse/solution",
    ] {
      expect read_file_bytes("out/{folder}/data/tulp.png") == picture
      for name in [".git/config", "data/.DS_Store", "lessons.txt"] {
        expect read_file("out/{folder}/{name}") is none
      }
    }
  })
}

test "backups and litter are left out, as files and as folders" with scenarios {
  with_files([("lessons.txt", whole_course), ("x.js", held_back)], () => {
    name = each("x.js~", "x.js.bak", "#x.js#", "Thumbs.db", "desktop.ini")
    write_file("in/{name}", held_back)
    write_file("in/lib/{name}", "// @@ ad b\n")
    for inside in [".unfold", "y.js", "a\tb"] { write_file("in/old/{name}/{inside}", held_back) }
    expect run_command("build in all out") == CommandResult { stdout: one_edit }
    expect files_in("out/03-c/solution") == ["x.js"]
  })
}

test "a name that's only like a backup's is handed out" with scenarios {
  names: List<Text> = [
    "#a/b#", "#x", "Thumbs.db.txt", "bak", "my desktop.ini", "x#", "x.bak.js", "x.baker", "~x",
  ]
  with_files([("lessons.txt", whole_course)], () => {
    for name in names { write_file("in/{name}", "x") }
    expect run_command("build in all out").exit_code == 0
    expect files_in("out/03-c/solution") == names
  })
}

test "what's ignored is left out unexamined" with scenarios {
  plan = "ignore: {each("my notes", "my notes/")}\n{whole_course}ignore: lib/y.js\n"
  with_files([("lessons.txt", plan), ("x.js", held_back), ("lib/z.js", "z")], () => {
    write_file("in/lib/y.js", each(held_back, "// @@ ad b\n", "// @@ add b\n// @@ remove a\n"))
    for name in ["y.js", ".unfold", "old/.unfold", "a\nb"] {
      write_file("in/my notes/{name}", held_back)
    }

    expect run_command("check in") == CommandResult { stdout: one_edit }
    expect run_command("build in all out") == CommandResult { stdout: one_edit }
    expect files_in("out/03-c/solution") == ["lib/z.js", "x.js"]
  })
}

test "a file that's ignored later is gone from the next build" with scenarios {
  with_files(
    [("lessons.txt", whole_course), ("x.js", held_back), ("answers.js", held_back)],
    () => {
      expect run_command("build in all out").exit_code == 0
      expect scenarios.holds(read_file("out/02-b/handout.html"), "answers.js")
      write_file("in/lessons.txt", "{whole_course}ignore: answers.js\n")
      expect run_command("build in all out") == CommandResult { stdout: one_edit }
      expect files_in("out/03-c/solution") == ["x.js"]
      expect not scenarios.holds(read_file("out/02-b/handout.html"), "answers.js")
    },
  )
}

test "a path that names nothing in the sketch is a mistake at its line" with scenarios {
  path = each(
    "answer.txt",
    "Answers.txt",
    "answers.*",
    "./answers.txt",
    "/answers.txt",
    "../in/answers.txt",
    "answers.txt/x",
    "notes//1",
    "notes/2",
    ".git/x",
    ".",
    "..",
    "",
  )
  plan = "ignore: notes\n{each("ignore", "copy")}: {path}\n{whole_course}"
  with_files([("lessons.txt", plan), ("answers.txt", "// @@ 42\n"), ("notes/1", "")], () => {
    stderr = "unfold: lessons.txt:2: there's no file or folder `{path}` in the sketch\n"
    expect run_command(each("check in", "build in all out"))
      == CommandResult { exit_code: 1, stderr }
  })
}

test "a path may name something that's left out anyway, and it stays out" with scenarios {
  path = each("notes/old/1", "notes/old", ".old/1", "x.js~", "lessons.txt")
  plan = "ignore: notes\n{each("ignore", "copy")}: {path}\n{whole_course}"
  with_files([("lessons.txt", plan)], () => {
    for name in ["x.js", "x.js~", "notes/old/1", "notes/old/.unfold", ".old/1", ".old/.unfold"] {
      write_file("in/{name}", held_back)
    }

    expect run_command("build in all out") == CommandResult { stdout: one_edit }
    expect files_in("out/03-c/solution") == ["x.js"]
  })
}

test "ignore: wins over copy:, and backups stay out of a copied folder" with scenarios {
  lines = each(
    "copy: notes/y.js\nignore: notes",
    "ignore: notes\ncopy: notes",
    "copy: notes\nignore: notes/y.js\nignore: notes/old",
  )
  with_files([("lessons.txt", "{lines}\n{whole_course}"), ("x.js.bak", "// @@ ad b\n")], () => {
    for name in ["x.js", "x.js~", "#x.js#", "notes/y.js", "notes/y.js~", "notes2/z.js"] {
      write_file("in/{name}", held_back)
    }

    write_file("in/notes/old/.unfold", "")
    stdout = "all: 3 lessons\n  01-a  0 edits  A\n  02-b  2 edits  B\n  03-c  0 edits  C\n"
    expect run_command("build in all out") == CommandResult { stdout }
    expect files_in("out/03-c/solution") == ["notes2/z.js", "x.js"]
  })
}

test "a built course that was put in the sketch isn't handed out" with scenarios {
  with_files(drawing, () => {
    expect run_command("build in long out").exit_code == 0
    for name in [".unfold", "03-mouse/solution/sketch.js"] {
      write_file("in/last-year/{name}", read_file("out/{name}") else panic("it was built"))
    }

    stderr = "unfold: last-year/.unfold: this folder holds a built course, and pupils would get "
      + "its solutions. Move it out of the sketch\n"
    expect run_command(each("build in short out", "check in"))
      == CommandResult { exit_code: 1, stderr }
    expect read_file("out/01-circle/starter/last-year/03-mouse/solution/sketch.js") is none
  })
}

test "wherever a course was built, no starter gets its solutions" with scenarios {
  with_files(drawing, () => {
    for (name, text) in [("lessons.txt", lessons), ("sketch.js", program)] {
      write_file("copy/{name}", text)
    }

    write_file("in/data/notes.txt", "x")
    place = each("in/kort", "in/data/kort", "in/.old", "in/data/.old", "inner")
    expect run_command("build copy {each("short", "long")} {place}").exit_code == 0

    is_hidden_or_outside = place.contains("/.") or not place.starts_with("in/")
    expect run_command("build in short out").exit_code == if is_hidden_or_outside { 0 } else { 1 }
    leak = "out/01-circle/starter/{place.trim_prefix("in/")}/01-circle/solution/sketch.js"
    expect read_file(leak) is none
  })
}

test "a built course isn't handed out if only its record is ignored" with scenarios {
  record = each(".unfold", "old/.unfold")
  with_files([("lessons.txt", "ignore: {record}\n{whole_course}"), (record, "")], () => {
    result = run_command("build in all out")
    expect result.exit_code == 1
    expect result.stderr.starts_with("unfold: {record}: this folder holds a built course")
  })
}

test "a file with a tab or a line break in its name is refused by check and build" with scenarios {
  with_files(drawing, () => {
    write_file("in/petal{each("\t", "\n")}list.txt", "8\n")
    stderr = "unfold: petal\u{fffd}list.txt: this name has a tab, a line break or another control "
      + "character in it. Rename it\n"
    expect run_command(each("check in", "build in short out"))
      == CommandResult { exit_code: 1, stderr }
  })
}
