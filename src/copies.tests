// What `copy:` hands out, and what it still refuses.
import server/scenarios { CommandResult, read_file, run_command }
import ./helpers { in_any_encoding, refused_copy_at }
import ./main { with_files }
import ./samples { all_parts, held_back, one_edit, two_dots, whole_course }

test "what's copied is handed out byte for byte" with scenarios {
  plan = "copy: maps/\ncopy: text art.js\n{whole_course}"
  map = "#@@|x#\n#....#\n"
  art = "const art = [\n  \"| @@ |\",\n];\n// @add b\n"
  files: List<(Text, Text)> = [
    ("lessons.txt", plan),
    ("x.js", held_back),
    ("maps/1.txt", map),
    ("text art.js", art),
  ]
  with_files(files, () => {
    expect run_command("build in all out") == CommandResult { stdout: one_edit }
    for folder in ["01-a/starter", "02-b/starter", "02-b/solution", "03-c/solution"] {
      expect read_file("out/{folder}/maps/1.txt") == map
      expect read_file("out/{folder}/text art.js") == art
    }

    expect read_file("out/01-a/starter/x.js") == "k\n"
  })
}

test "a copy may have any @s but a well-formed marker for a lesson" {
  line = each(
    "\"| @@ |\",",
    "#@@|x#",
    "// @add b",
    "// @@ ad b",
    "x; // @@ add b",
    "// @@ add b c",
    "// @@ add z",
    "// @@ add B",
    "// @@ add p.z",
    "// @@ start",
    "// @@ end",
    "// @@ | // @@ add b",
  )
  expect refused_copy_at(in_any_encoding("één\r\n{line}\rlast")) is none
}

test "a copy with a well-formed marker for a lesson is refused at its line, in any encoding" {
  line =
    each("// @@ add b", "\t#@@change café", "<!-- @@ remove ë -->", "# @@ add p", "; @@ add p.q")
  (above, number) = each(("", 1), ("‘上’\n\n", 3), ("// @@ add z\r\n", 2), ("#@@|x#\r", 2))
  bytes = in_any_encoding("{above}{line}\n// @@ add a\n")
  added = if bytes[0] == 0xe9 { 1 } else { 0 }  // The line that makes it Latin-1.
  expect refused_copy_at(bytes) == number + added
}

test "a copy's marker is found in a damaged file, or a mix of encodings" {
  marker = "// @@ add café\n"
  wide = "// @@ add b\n".bytes.flat_map(byte => [byte, 0])
  bytes =
    each(concat(["\u{0}\n", marker]), concat([[0xff, 1, '\n'], marker]), concat(["x;\n", wide]))
  expect refused_copy_at(bytes) == 2
}

test "in UTF-8, a copy's marker has to name a lesson exactly" {
  expect refused_copy_at("// @@ add {each("cafè", "é", "bé")}\n") is none
}

test "a marker for a lesson, a built course or a bad name is refused under copy:" with scenarios {
  (name, start) = each(
    ("lib/y.js", "lib/y.js:2: this is a marker for a lesson"),
    ("lib/old/.unfold", "lib/old/.unfold: this folder holds a built course"),
    ("lib/a\tb", "lib/a\u{fffd}b: this name has a tab"),
  )
  plan = "copy: lib\n{whole_course}"
  with_files([("lessons.txt", plan), ("x.js", held_back), (name, held_back)], () => {
    result = run_command(each("build in all out", "check in"))
    expect result.exit_code == 1 and result.stdout == ""
    expect result.stderr.starts_with("unfold: {start}")
  })
}

test "a marker for a part is refused under copy:" with scenarios {
  y = "k\n// @@ add {each("b.one", "b.two", "b")}\nsecret\n// @@ end\n"
  with_files(
    [("lessons.txt", "copy: lib\n{all_parts}"), ("x.js", two_dots), ("lib/y.js", y)],
    () => {
      result = run_command("build in all out")
      expect result.exit_code == 1 and result.stdout == ""
      expect result.stderr.starts_with("unfold: lib/y.js:2: this is a marker for a lesson")
    },
  )
}
