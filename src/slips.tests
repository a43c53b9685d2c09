// Which mistyped markers get a file refused, and which of a program's own @s don't.
import server/scenarios { CommandResult, read_file, run_command }
import ./helpers {
  annotated, complaint, copy_advice, in_any_encoding, in_each_encoding, is_kept_as_asset,
  refused_copy_at, sketch_of, units,
}
import ./main { with_files }
import ./samples { one_edit_in_b, two_lessons }

// Lesson b's answer, held back only by this line.
fn with_change_marker(line: Str) -> Text { "// @@ add a\n// @@ | old\n{line}\nanswer\n// @@ end\n" }

// What pupils get after each lesson, apart from indentation, or none if the file is refused.
fn stages_of(text: Str) -> List<List<Text>>? {
  sketch = sketch_of(text) catch _ { return none }
  ["", "a", "a b", "a b c"].map(taught => {
    sketch.sources[0].lines_after(units(taught)).map(line => "{line.text.trim()}")
  })
}

test "a marker with one @ is refused" {
  line =
    each("// @ change b", "#@change b", "x; /* @Change b*/", "<!-- @ @ change b-->", "// @ | x")
  expect complaint(with_change_marker(line)).starts_with("s.js:3: this looks like a marker")
}

test "a marker that names a lesson is refused with two slips too" {
  line = each("' @@ chnage b", "x; //@@chnage b", "// @@@ Change b", "/// @@wijzig b")
  expect complaint(with_change_marker(line)).starts_with("s.js:3: this looks like a marker")
}

test "a part's name gives a slip away, as a lesson's does" {
  line = "{each("// @ change", "' @@ chnage")} {each("p", "p.q", "p.r")}"
  expect complaint(with_change_marker(line)).starts_with("s.js:3: this looks like a marker")
  expect complaint("{line}\nanswer\n").starts_with("s.js:1: this looks like a marker")
  expect complaint(in_each_encoding(line)).starts_with("s.js: a file with markers has to be saved")
}

test "a file in which every marker has one @ isn't handed out whole" {
  expect complaint("x\n// @add b\nanswer\n// @end\n")
    .starts_with("s.js:2: this looks like a marker")
  expect complaint(in_each_encoding("// @add b\nanswer\n// @end\n"))
    == "s.js: a file with markers has to be saved as UTF-8{copy_advice}"
}

test "a file whose markers are all wrong in the same way isn't taken for a library" {
  line = each("//@@Add Kleur", "// @@: add b", "#@@(add b)", "//@@voeg b", "// @@ voeg toe b")
  expect complaint("{line}\nanswer\n").starts_with("s.js:1: expected `start`")
}

test "in a file with markers, any other comment that begins with @@ is refused" {
  line = each("// @@match logic", "//@@circle();", "// @@ / old", "// @@")
  expect complaint(with_change_marker(line)).starts_with("s.js:3: expected `start`")
}

// The text with a key missed, hit twice, hit too late or shifted, or with a stray space.
fn slips_of(text: Str) -> List<Text> {
  var slips = List<Text>()
  for at in 0..text.size {
    key = text[at..at + 1]
    rest = text[at + 1..]
    late = "{rest.first_bytes(1)}{key}{rest[min(1, rest.size)..]}"
    for ending in [
      "{rest}",
      "{key}{key}{rest}",
      late,
      "{key.upper_ascii()}{rest}",
      " {key}{rest}",
    ] {
      slips.push("{text[..at]}{ending}")
    }
  }

  slips
}

test "no slip of the finger in a marker changes what pupils get without a refusal" {
  (opener, closer) = each(("//", ""), ("#", ""), ("--", ""), ("/*", " */"), ("<!--", " -->"))
  gap = each(" ", "")
  file = annotated("@start,@| old,@change a,one,@add b,two,@end,@remove c,last")
  lines = file.lines().map(line => {
    if line.strip_prefix("// @@ ") is some(words) {
      "{opener}{gap}@@{gap}{words}{closer}"
    } else {
      "{line}"
    }
  })

  meant = stages_of(lines.join("\n"))
  expect meant is not none
  for at, line in lines {
    if not line.contains("@@") { continue }

    end = line.find('|') else line.size  // What follows is the teacher's code.
    for slip in slips_of(line[..end]) {
      typed = "{slip}{line[end..]}"
      stages = stages_of((lines[..at] + [typed] + lines[at + 1..]).join("\n"))
      if stages is not none { expect (typed, stages) == (typed, meant) }
    }
  }
}

// What @@ becomes with any key in place of an @, or beside one.
fn with_stray_key() -> List<Text> {
  keys = List.filled_by(95, i => Char(u8(i + ' '))) + "\t\u{a0}²€🌷".char_list()
  keys.flat_map(key => ["K@", "@K", "K@@", "@K@", "@@K"].map(sign => sign.replace("K", "{key}")))
}

test "whichever key gets into a marker's @@, that line is refused or still means the same" {
  (opener, closer) =
    each(("//", ""), ("#", ""), ("--", ""), (";", ""), ("%", ""), ("/*", " */"), ("<!--", "-->"))
  gap = each(" ", "")
  words = ["add a", "| old", "change p.q", "remove p"]
  lines = words.map(marker => "  {opener}{gap}@@{gap}{marker}{closer}")
  at = each(0..4)
  for sign in with_stray_key() {
    if sign == "@@|" { continue }  // That makes a well-formed `@@ |` line.

    typed = lines[at].replace("@@", sign)
    file = (lines[..at] + [typed] + lines[at + 1..]).join("\n")
    if sign.trim() == "@@" {
      expect stages_of(file) == stages_of(lines.join("\n")) and complaint(file) == "accepted"
    } else {
      expect (typed, complaint(file).first_bytes(7)) == (typed, "s.js:{at + 1}:")
    }
  }
}

test "a marker for a lesson with a stray key is refused as a file's only marker, but not as a copy" {
  words = each("add b", "change p.q", "remove p")
  for sign in with_stray_key() {
    if sign.trim() is "@@" | "@@|" { continue }

    file = "x\n// {sign} {words}\nanswer\n"
    said = complaint(file)
    expect (sign, said.first_bytes(7), said.ends_with(copy_advice)) == (sign, "s.js:2:", true)
    expect refused_copy_at(file) is none
  }
}

test "a wrong key in a marker's @@ is a mistake at its line" with scenarios {
  (bar, change, line) = each(("@@", "@2", 3), ("2@", "@@", 2))
  x = "// @@ add a\n// {bar} | circle(50);\n// {change} change b\nflower();\n// @@ end\n"
  with_files([("lessons.txt", two_lessons), ("x.js", x)], () => {
    run = run_command(each("check in", "build in x out"))
    expect run.exit_code == 1 and run.stdout == ""
    expect run.stderr.starts_with("unfold: x.js:{line}: this looks like a marker with a slip")
  })
}

test "a mistyped marker in an unknown kind of comment is a mistake at its line" with scenarios {
  x = "# @@ add a\n# @@ | old()\n' @@ chnage b\nnew()\n# @@ end\n"
  with_files([("lessons.txt", two_lessons), ("x.py", x)], () => {
    run = run_command("build in x out")
    expect run.exit_code == 1 and run.stdout == ""
    expect run.stderr.starts_with("unfold: x.py:3: this looks like a marker with a slip")
  })
}

test "a no-break space after the bar is a mistake at its line" with scenarios {
  x = "# @@ add a\n# @@ |\u{a0}print(1)\n# @@ change b\nprint(2)\n# @@ end\n"
  with_files([("lessons.txt", two_lessons), ("x.py", x)], () => {
    run = run_command(each("check in", "build in x out"))
    expect run.exit_code == 1 and run.stdout == ""
    expect run.stderr.starts_with("unfold: x.py:2: ") and run.stderr.contains("no-break space")
  })
}

test "a comment is code if mending its @@ wouldn't make it a marker for a lesson or a bar line" {
  sign = each("@2", "2@", "@#", "@2@", "@q@", "@€")
  line = each(
    "// {sign} add z",
    "// {sign} add b c",
    "// {sign} see b",
    "// {sign}x | y",
    "x {sign} | y",
  )
  expect stages_of(with_change_marker(line))?.get(1) == ["old", line, "answer"]
  expect is_kept_as_asset("{line}\n# {sign} | #\n")
}

test "a program's own uses of @ are code, even beside a lesson's name" {
  line = each(
    "// @param a",
    " * @see b",
    "// @add a circle",
    "// @change handler",
    "<input @change b>",
    "draw @@ fill a",
    "# juf@school.nl | a",
  )
  expect stages_of(with_change_marker(line))?.get(1) == ["old", line.trim(), "answer"]
  expect is_kept_as_asset(line)
}

test "a map with one @ before a bar is an asset" { expect is_kept_as_asset("#####\n# @ |\n") }

test "a library whose comments begin with @@ is an asset" {
  core_js = "// @@match logic\nfixRegExpWellKnownSymbolLogic('match');\n  // @@replace logic\n"
  expect is_kept_as_asset(core_js)
  expect is_kept_as_asset(in_each_encoding(core_js))
}

test "a map with a row that begins with #@@ is an asset" {
  expect is_kept_as_asset("######\n#@@..#\n# @@ #\n######\n")
}

test "a program's own @@ doesn't make a file one with markers, wherever it stands" {
  before = each("", "x = ", "  // ", "//", "# ", "#", "-- ", ";", "% ", "/* ", "<!-- ", "x // ")
  after = each("iterator", "count = 0", "species logic", "ending", "", "..#", " #", " -1,2 +1,2 @@")
  expect is_kept_as_asset("one\n{before}@@{after}{each("", " */", " -->")}\ntwo\n")
}

test "a comment that's further from a marker is handed out as it is" with scenarios {
  comments = "// @param b\n// @2 change colour\n// @2x | for sharp screens\n"
  x = "{comments}// @@ add b\nflower();\n// @@ end\n"
  map = "########\n# @# | #\n########\n"
  with_files([("lessons.txt", two_lessons), ("x.js", x), ("map.txt", map)], () => {
    expect run_command("build in x out") == CommandResult { stdout: one_edit_in_b }
    expect read_file("out/01-a/starter/x.js") == comments
    expect read_file("out/01-a/starter/map.txt") == map
  })
}

test "the refusal of a file with no well-formed marker mentions copy:" {
  line = each("\"| @@ |\",", "// @@ ad b", "// @add b", "x; // @@ add b", "// @@ | // @add b")
  expect complaint(in_any_encoding("x\n{line}\n")).ends_with(copy_advice)
}

test "the refusal of a file with a well-formed marker doesn't mention copy:" {
  marker = each("// @@ add a", "// @@ add z", "// @@ start", "// @@ end", "// @@ | x")
  faulty = each("\"| @@ |\",", "// @add b")
  said = complaint(in_any_encoding(each("{marker}\n{faulty}\n", "{faulty}\r{marker}")))
  expect said.starts_with("s.js:") and not said.contains("copy:")
}
