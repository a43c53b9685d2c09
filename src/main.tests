// These tests run the real main on a simulated machine.
import server/scenarios { CommandResult, run_command, write_file }

const lessons = """
  lesson circle: A circle
  lesson colour: Colour
    needs: circle
  lesson mouse: The mouse
    needs: circle
  course short: circle, mouse
  course long: circle, colour, mouse

  """

const program = """
  function draw() \{
    // @@ add colour
    fill("red");
    // @@ end
    // @@ add circle
    // @@ | circle(200, 200, 50);
    // @@ change mouse
    circle(mouseX, mouseY, 50);
    // @@ end
  }

  """

fn with_sketch(scene: fn()) {
  files = [("in/lessons.txt", lessons), ("in/sketch.js", program)]
  scenarios.run(main, autostart: false, files: files.map(x => (x.0, x.1.bytes)), scene)
}

const short_summary =
  "short: 2 lessons\n  01-circle  1 edit  A circle\n  02-mouse   1 edit  The mouse\n"

const long_summary = """
  long: 3 lessons
    01-circle  1 edit  A circle
    02-colour  1 edit  Colour
    03-mouse   1 edit  The mouse

  """

test "check lists every course" with scenarios {
  with_sketch(() => {
    expect run_command("check in") == CommandResult { stdout: "{short_summary}{long_summary}" }
  })
}

test "check reports each course that's refused, and lists the rest" with scenarios {
  with_sketch(() => {
    write_file("in/lessons.txt", "{lessons}course x: mouse\ncourse y: colour circle\n")
    expect run_command("check in") == CommandResult {
      exit_code: 1,
      stdout: "{short_summary}{long_summary}",
      stderr: "unfold: lessons.txt:8: course `x` skips `circle`, which `mouse` needs\n"
        + "unfold: lessons.txt:9: course `y` has `circle` too late: `colour` needs it first\n",
    }
  })
}

test "a mistake in the sketch exits with 1, and a missing file with 2" with scenarios {
  with_sketch(() => {
    write_file("in/lib/a.js", "\n// @@ add color\n")
    expect run_command("check in")
      == CommandResult { exit_code: 1, stderr: "unfold: lib/a.js:2: there's no lesson `color`\n" }
    expect run_command("check in/lib") == CommandResult {
      exit_code: 2,
      stderr: "unfold: in/lib/lessons.txt: no such file or folder\n",
    }
  })
}
