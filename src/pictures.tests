// A picture is copied whatever its pixels spell, and a program isn't taken for one.
import random
import server/scenarios { CommandResult, read_file, run_command }
import ./helpers { annotated, complaint, is_kept_as_asset, shown }
import ./main { with_files }
import ./samples { two_lessons }

test "a picture isn't refused for bytes that happen to look like a marker" {
  var rng = random.new(1)
  noise = List.filled_by(2000, _ => u8(rng.below(256)))
  bytes = concat([noise, each("@@ |", "\n#@@|", "; @@ x"), noise])
  expect is_kept_as_asset(bytes)
}

// How pictures begin. The first is a TGA, and the others are Netpbm's, which need no zero byte.
table Header | text: Str {
  tga        | "\u{0}\u{0}\u{3}\u{0}\u{0}\u{0}\u{0}\u{0}"
  bitmap     | "P4\n8 8\n"
  grey       | "P5 4 2 255\n"
  colour     | "P6\n# Made by hand\n4 2 # wide\n127\n"
  layered    | "P7\nWIDTH 4\nHEIGHT 2\nDEPTH 1\nMAXVAL 255\nENDHDR\n"
}

table Pixels | text: Str {
  black      | "\u{0}"
  dark       | "\u{1}\u{2}"
  grey       | "AB"
  bright     | "é"
  line_feed  | "\n"
  line_end   | "\r\n"
  bar        | "#@@|"
  spaced_bar | "@@ |"
  word       | "; @@ x"
  slip       | "// @2 add b"
}

test "a picture is kept byte for byte, however dark, and whatever its pixels spell by chance" (
  header: Header,
  pixels: List<Pixels>,
  last: u8,
) {
  expect is_kept_as_asset(concat([header.text, pixels.map(run => run.text).join(""), [last]]))
}

test "raw pixels are kept byte for byte, even with no header and no zero byte" (
  above: List<Pixels>,
  below: List<Pixels>,
) {
  pixels = (above + [:dark] + below).filter(run => run is not :black)
  bytes = pixels.map(run => run.text).join("").into_bytes()

  // With a slip that names a lesson, it may as well be a program that has a control character.
  is_kept = is_kept_as_asset(bytes) catch _ { pixels.has(:slip) }
  expect is_kept
}

test "a picture with no pixel above 127 is copied byte for byte" with scenarios {
  pixels = each("\u{0}\u{1}\n#@@|\u{3}", "\u{0}\u{1}\u{2}\u{3}@@ |")
  picture = "P5 4 2 255\n{pixels}"
  with_files([("lessons.txt", two_lessons), ("p.pgm", picture)], () => {
    stdout = "x: 2 lessons\n  01-a  0 edits  A\n  02-b  0 edits  B\n"
    expect run_command("build in x out") == CommandResult { stdout }
    for folder in ["01-a/starter", "01-a/solution", "02-b/starter", "02-b/solution"] {
      expect read_file("out/{folder}/p.pgm") == picture
    }
  })
}

test "a well-formed marker is refused in a file that isn't text, whatever its lesson's name" {
  marked = annotated(each("@add a,x,@end", "@add ë,x,@remove é"))
  expect complaint("{each(Header.all).text}\n{marked}")
    == "s.js: a file with markers has to be saved as UTF-8"
}

test "a text keeps its markers if it has a control character, or begins as a picture might" {
  first = each(
    "print(\"\u{1b}[31m\")",
    "\u{7}\u{8}\u{b}\u{1a}",
    "P5",
    "P5 notes 2027",
    "P5 2027 notes",
    "P2 4 2 255",
  )
  expect shown("{first},@| x", "") == "{first},x"
  expect complaint("{first}\n// @2 add b\n").starts_with("s.js:2: this looks like a marker")
}

test "a passage or a lesson's name shows that a file with a stray control character is a program" {
  expect shown("\u{1},@| x,@{each("start", "add a")},y,@end", "a") == "\u{1},x,y"
  line = each("// @2 add b", "// @@ ad b", "x; // @@ add b", "// @@ add z")
  expect complaint("\u{1}\n{line}\n").starts_with("s.js:2: ")
}

test "a slip that names a lesson is refused beside a stray control character" with scenarios {
  with_files([("lessons.txt", two_lessons), ("x.js", "s = '\u{1}';\n// @2 add b\nf();\n")], () => {
    run = run_command("build in x out")
    expect run.exit_code == 1 and run.stdout == ""
    expect run.stderr.starts_with("unfold: x.js:2: this looks like a marker with a slip")
  })
}
