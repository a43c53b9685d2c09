import server/scenarios { CommandResult, read_file, run_command }
import ./helpers { annotated, complaint, is_kept_as_asset, shown, sketch_of }
import ./main { files_in, with_files }
import ./samples { three_lessons, two_lessons }

test "a passage arrives, changes and disappears" {
  text = "top,@add a,one,@change b,two,@remove c,bottom"
  expect shown(text, "") == "top,bottom"
  expect shown(text, "a") == "top,one,bottom"
  expect shown(text, "a b") == "top,two,bottom"
  expect shown(text, each("a b c", "a c")) == "top,bottom"
}

test "the last version whose lesson was taught is the one that's shown" {
  text = "@start,zero,@change a,one,@change b,two,@end"
  expect shown(text, "") == "zero" and shown(text, "a") == "one"
  expect shown(text, each("b", "a b")) == "two"
}

test "a passage that never arrived isn't changed" {
  expect shown("top,@add a,one,@change b,two,@end", "b") == "top"
}

test "a passage inside another is there only while that one is" {
  text = "top,@add a,one,@add b,two,@end,@remove c"
  expect shown(text, "b") == "top" and shown(text, "a b") == "top,one,two"
  expect shown(text, "a b c") == "top"
}

test "a passage can arrive and change within a lesson, whose plain name is its last part's" {
  text = "top,@add p.q,one,@change {each("p", "p.r")},two,@end,@start,old,@remove p,@add p,new,@end"
  expect shown(text, "") == "top,old" and shown(text, "p.q") == "top,one,old"
  expect shown(text, "p.q p.r") == "top,two,new"
}

test "a file with only blank lines left isn't there" {
  expect shown(",@add a,one,@end,,", "") == ""
}

test "a file keeps its line endings and its byte order mark" {
  source = sketch_of("\u{feff}// @@ add a\r\nx\r\n// @@ end").sources[0]
  expect source.contents(source.lines.map(line => line.text)) == "\u{feff}x\r\n"
}

test "a file with no markers is an asset" {
  bytes = each(concat(["a\r\nb\n@@c"]), concat([""]), [0x89, 0, '\n', '#', '@', '@', 'x', 0xff])
  expect is_kept_as_asset(bytes)
}

test "each mistake is reported with its line" {
  cases = [
    ("x,@add z,@end", "s.js:2: there's no lesson `z`"),
    ("@start,@change z,@end", "s.js:2: there's no lesson `z`"),
    ("@start,@remove z", "s.js:2: there's no lesson `z`"),
    ("x,@add a,@add b,@end", "s.js:2: this passage is never closed"),
    ("@end", "s.js:1: no passage is open here"),
    ("@change a", "s.js:1: no passage is open here"),
    ("@start,@remove a,@end", "s.js:3: no passage is open here"),
    ("@add a,@remove a", "s.js:2: `a` already has a version of the passage from line 1"),
    ("@start,@change a,@change a,@end", "s.js:3: `a` already has a version"),
    ("x,@add p.z,@end", "s.js:2: there's no part `p.z`"),
    ("x,@add a.q,@end", "s.js:2: there's no part `a.q`"),
    ("@add p,@change p.r,@end", "s.js:2: `p.r` already has a version"),
    ("@start,@change p.r,@remove p", "s.js:3: `p.r` already has a version"),
    ("@ad a", "s.js:1: expected `start`"),
    ("x; @add a", "s.js:1: a marker needs a line of its own"),
  ]
  for (text, start) in cases {
    expect complaint(annotated(text)).first_bytes(start.size) == start
  }
}

test "a passage that's never closed is a mistake at its first marker" with scenarios {
  x = "k\n// @@ add a\n// @@ add b\nf();\n// @@ end\n"
  with_files([("lessons.txt", two_lessons), ("x.js", x)], () => {
    stderr = "unfold: x.js:2: this passage is never closed by `@@ end` or `@@ remove LESSON`\n"
    expect run_command("check in") == CommandResult { exit_code: 1, stderr }
  })
}

test "each file of a sketch is unfolded in its own style, or copied" with scenarios {
  page = "\u{feff}<body>\r\n  <!-- @@ add a -->\r\n  <!-- @@ | <p>Hoi</p> -->\r\n"
    + "  <!-- @@ change c -->\r\n  <h1>Tuin</h1>\r\n  <!-- @@ end -->\r\n</body>"
  style = "/* @@ add a */\n/* @@ | p \{ color: red; } */\n/* @@ add b */\n"
    + "/* @@ | p \{ margin: 0; } */\n/* @@ end */\n/* @@ remove c */\n"
  library = "// @@match logic\r\nrun();"
  pixels = "\u{1}\u{2}\n#@@|\u{3}"
  files: List<(Text, Text)> = [
    ("lessons.txt", "{three_lessons}course x: a, b, c\n"),
    ("index.html", page),
    ("try.css", style),
    ("lib.js", library),
    ("x.js", "s = '\u{1}';\n// @@ add b\nf();\n// @@ end\n"),
    ("raw.gray", pixels),
  ]
  with_files(files, () => {
    stdout = "x: 3 lessons\n  01-a  2 edits  A\n  02-b  2 edits  B\n  03-c  2 edits  C\n"
    for _ in 0..2 {
      expect run_command("build in x out") == CommandResult { stdout }
    }

    for (name, text) in [
      ("01-a/starter/index.html", "\u{feff}<body>\r\n</body>\r\n"),
      ("01-a/starter/x.js", "s = '\u{1}';\n"),
      ("01-a/starter/lib.js", library),
      ("01-a/starter/raw.gray", pixels),
      ("01-a/solution/index.html", "\u{feff}<body>\r\n  <p>Hoi</p>\r\n</body>\r\n"),
      ("01-a/solution/try.css", "p \{ color: red; }\n"),
      ("02-b/solution/try.css", "p \{ color: red; }\np \{ margin: 0; }\n"),
      ("02-b/solution/x.js", "s = '\u{1}';\nf();\n"),
      ("03-c/solution/index.html", "\u{feff}<body>\r\n  <h1>Tuin</h1>\r\n</body>\r\n"),
    ] {
      expect read_file("out/{name}") == text
    }

    for folder in ["01-a/starter", "03-c/solution"] {
      expect files_in("out/{folder}") == ["index.html", "lib.js", "raw.gray", "x.js"]
    }
  })
}
