// Where a course may be built, and that a build never loses the teacher's work.
import sim
import server/scenarios {
  CommandResult, check_all_or_nothing, check_concurrent, read_file, run_command, write_file,
}
import ./main { with_files }
import ./samples { drawing, lessons, short_summary }

test "a course isn't built inside the sketch" with scenarios {
  with_files(drawing, () => {
    stderr = "unfold: OUT has to be outside the sketch's folder\n"
    expect run_command("build in short {each("in", "in/out")}")
      == CommandResult { exit_code: 2, stderr }
  })
}

const no_name = "unfold: OUT has to end in a folder's name, and not in . or ..\n"

test "an OUT that ends in a dot is refused with the reason" with scenarios {
  with_files(drawing, () => {
    write_file("out/.DS_Store", "")
    expect run_command("build in short out/.") == CommandResult { exit_code: 2, stderr: no_name }
  })
}

test "however OUT is spelled, it's built if and only if its last part is a name" with scenarios {
  set_time_limit(120s)
  with_files(drawing, () => {
    write_file("work/old/.DS_Store", "")
    start = each("", "./", "work/", "work/./", "work/old/../", "work/old//")
    (last, is_name) = each((".", false), ("..", false), ("o", true), (".o", true), ("o..", true))
    out = "{start}{last}{each("", "/", "//")}"
    built = CommandResult { stdout: short_summary }
    expect run_command("build in short {out}")
      == if is_name { built } else { CommandResult { exit_code: 2, stderr: no_name } }
  })
}

test "an OUT with no name is refused as such, whatever else is wrong" with scenarios {
  with_files(drawing, () => {
    expect run_command("build in {each("short", "kort")} {each("in/.", "in/..", "missing/.", "/")}")
      == CommandResult { exit_code: 2, stderr: no_name }
  })
}

test "a file in OUT's place is left alone" with scenarios {
  with_files(drawing, () => {
    write_file("out", "mine")
    expect run_command("build in short out")
      == CommandResult { exit_code: 2, stderr: "unfold: out: it isn't a folder\n" }
    expect read_file("out") == "mine"
  })
}

test "a build replaces an earlier one, and leaves nothing of it" with scenarios {
  with_files(drawing, () => {
    expect run_command("build in long out").exit_code == 0
    write_file("out/02-colour/.DS_Store", "x")
    expect run_command("build in short out") == CommandResult { stdout: short_summary }
    expect read_file("out/02-mouse/handout.html") is not none
    expect read_file("out/02-colour/handout.html") is none
  })
}

test "a build that would lose a changed or added file is refused" with scenarios {
  with_files(drawing, () => {
    expect run_command("build in long out").exit_code == 0
    name = each("out/01-circle/starter/sketch.js", "out/notes.txt", "out/.git/config")
    write_file(name, "mine")
    stderr =
      "unfold: {name} isn't as a build left it, and would be lost. Move it, or choose another OUT\n"
    expect run_command("build in short out") == CommandResult { exit_code: 2, stderr }
    expect read_file(name) == "mine" and read_file("out/02-colour/handout.html") is not none
  })
}

test "a file isn't discarded for being like a built file, the record or litter" with scenarios {
  with_files(drawing, () => {
    expect run_command("build in long out").exit_code == 0
    built = read_file("out/01-circle/starter/sketch.js") else panic("it was built")
    name = each("01-circle/starter/copy.js", "01-circle/.unfold", "my Thumbs.db", "Thumbs.db/mine")
    write_file("out/{name}", built)
    expect run_command("build in short out").exit_code == 2
    expect read_file("out/{name}") == built
  })
}

test "a build whose record has been emptied isn't replaced" with scenarios {
  with_files(drawing, () => {
    expect run_command("build in long out").exit_code == 0
    write_file("out/.unfold", "")
    expect run_command("build in short out").exit_code == 2
    expect read_file("out/02-colour/handout.html") is not none
  })
}

test "a folder that no build made isn't replaced" with scenarios {
  with_files(drawing, () => {
    write_file("work/sketch/lessons.txt", lessons)
    expect run_command("build {each("in", "work/sketch")} short work").exit_code == 2
    expect read_file("work/sketch/lessons.txt") == lessons
  })
}

test "a mistake in the sketch leaves the earlier build as it was" with scenarios {
  with_files(drawing, () => {
    expect run_command("build in long out").exit_code == 0
    write_file("in/z.js", "y // @@ | z\n")
    expect run_command("build in short out").exit_code == 1
    expect read_file("out/02-colour/handout.html") is not none
    expect read_file("out/01-circle/starter/z.js") is none
  })
}

// Builds the short course, and saves a file just before the build's nth file operation. Returns
// none if the build ended first, and otherwise whether it had written all of the new course by
// then.
fn save_during_build(operation: Int, name: Str, text: Str) -> Bool? {
  (_, was_written) = sim.pause_at_file_operation(
    operation,
    1m,
    () => run_command("build in short out"),
    _ => {
      write_file(name, text)
      scenarios.main_host().edit_disk(disk => {
        disk.files.any((path, _) => path.ends_with("/.unfold") and path != "out/.unfold")
      })
    },
  )

  was_written
}

test "a file that's saved in OUT while the course is being written isn't lost" with scenarios {
  with_files(drawing, () => {
    expect run_command("build in long out").exit_code == 0
    expect save_during_build(50, "out/notes.txt", "mine") == false
    expect read_file("out/notes.txt") == "mine"
  })
}

test "whenever a file is saved before all of the course is written, it's kept" with scenarios {
  set_time_limit(120s)
  with_files(drawing, () => {
    built = "out/01-circle/starter/sketch.js"
    (is_rebuild, name) = each((true, built), (true, "out/new/notes.txt"), (false, built))
    if is_rebuild { expect run_command("build in short out").exit_code == 0 }

    mine = "function mine() \{\n}\n"  // It's as long as the built file.
    last = 120
    operation = each(1..=last)
    was_written = save_during_build(operation, name, mine)
    if operation == last { expect was_written != false }  // So no operation was left out.
    if was_written == false { expect read_file(name) == mine }
  })
}

test "whatever fails, the folder has the old course or the new one" with scenarios {
  set_time_limit(120s)
  with_files(drawing, () => {
    if each(false, true) { expect run_command("build in long out").exit_code == 0 }
    check_all_or_nothing("build in short out")
  })
}

test "two builds at once act as if one ran after the other" with scenarios {
  with_files(drawing, () => {
    check_concurrent("build in short out", "build in long out", busy: ["busy"])
  })
}
