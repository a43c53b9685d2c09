import random
import ./helpers { annotated }

// These lessons, and a lesson p with the parts p.q and p.r.
fn names(list: Str) -> Names {
  var found = Map.of("{list} p.q p.r".words().list(), word => ("{word}", "{word}"))
  found["p"] = "p.r"
  found
}

fn units(list: Str) -> List<Text> { list.words().map(word => "{word}") }

fn sketch_of(bytes: [u8]) -> Sketch {
  var sketch = Sketch {}
  sketch.add_file("s.js", bytes, names("a b c"))
  sketch
}

fn shown(short: Str, taught: Str) -> Text {
  source = sketch_of(annotated(short)).sources[0]
  source.lines_after(units(taught)).map(line => line.text[..]).join(",")
}

test "a passage arrives, changes and disappears" {
  text = "top,@add a,one,@change b,two,@remove c,bottom"
  expect shown(text, "") == "top,bottom"
  expect shown(text, "a") == "top,one,bottom"
  expect shown(text, "a b") == "top,two,bottom"
  expect shown(text, each("a b c", "a c")) == "top,bottom"
}

test "the last version whose lesson was taught is the one that's shown" {
  text = "@start,zero,@change a,one,@change b,two,@end"
  expect shown(text, "") == "zero" and shown(text, "a") == "one"
  expect shown(text, each("b", "a b")) == "two"
}

test "a passage that never arrived isn't changed" {
  expect shown("top,@add a,one,@change b,two,@end", "b") == "top"
}

test "a passage inside another is there only while that one is" {
  text = "top,@add a,one,@add b,two,@end,@remove c"
  expect shown(text, "b") == "top" and shown(text, "a b") == "top,one,two"
  expect shown(text, "a b c") == "top"
}

test "a file with only blank lines left isn't there" {
  expect shown(",@add a,one,@end,,", "") == ""
}

test "a file keeps its line endings and its byte order mark" {
  source = sketch_of("\u{feff}// @@ add a\r\nx\r\n// @@ end").sources[0]
  expect source.contents(source.lines.map(line => line.text)) == "\u{feff}x\r\n"
}

fn is_kept_as_asset(bytes: [u8]) -> Bool {
  sketch = sketch_of(bytes)
  sketch.sources.is_empty() and sketch.assets == [Asset { name: "s.js", bytes }]
}

test "a file with no markers is an asset" {
  bytes = each(concat(["a\r\nb\n@@c"]), concat([""]), [0x89, 0, '\n', '#', '@', '@', 'x', 0xff])
  expect is_kept_as_asset(bytes)
}

fn complaint(bytes: [u8]) -> Text {
  _ = sketch_of(bytes) catch e { return "{e}" }
  "accepted"
}

const copy_advice = ". If it's meant to have no markers, add `copy: s.js` to lessons.txt"

test "a file with markers in another encoding is refused, and not handed out" {
  text = annotated("@add a,x,@end")
  latin = text.bytes + [0xeb]
  wide = [0xff, 0xfe] + text.bytes.flat_map(byte => [byte, 0])
  expect complaint(each(latin, wide)) == "s.js: a file with markers has to be saved as UTF-8"
}

// Every way to save the text that isn't UTF-8. One byte can only hold the first 256 characters.
fn in_each_encoding(text: Str) -> List<u8> {
  wide = "{each("", byte_order_mark)}{text}".char_list().map(c => u32(Int(c)))
  match each(0..5) {
    0 => "é\n{text}".char_list().map(c => u8.of(Int(c)) else '?')
    1 => wide.flat_map(code => copy code.le_bytes()[..2])
    2 => wide.flat_map(code => copy code.be_bytes()[2..])
    3 => wide.flat_map(code => copy code.le_bytes()[..])
    else => wide.flat_map(code => copy code.be_bytes()[..])
  }
}

test "any sign of a marker is enough to refuse a file in another encoding" {
  (short, ending) = each(
    ("@add a,x,@end", ""),
    ("@add ë,x,@remove é", ""),
    ("‘x’,@| y", ""),
    ("x; @add a,y; @remove b", copy_advice),
    ("@ad a", copy_advice),
  )
  bytes = in_each_encoding(annotated(short).replace("\n", each("\n", "\r\n", "\r")))
  expect complaint(bytes) == "s.js: a file with markers has to be saved as UTF-8{ending}"
}

test "a file in another encoding with no markers is an asset" {
  bytes = in_each_encoding("‘één’\r\n@@count = 1\n// add a\n")
  expect is_kept_as_asset(bytes)
}

test "markers in UTF-16 that were appended to a UTF-8 file are refused" {
  first = annotated(each("x,", "@add b,x,@end,"))
  appended = annotated("@add a,x,@end").replace("\n", each("\n", "\r\n", "\r"))
  bytes = first.bytes + appended.bytes.flat_map(byte => [byte, 0])
  expect complaint(bytes) == "s.js: a file with markers has to be saved as UTF-8"
}

test "a picture isn't refused for bytes that happen to look like a marker" {
  var rng = random.new(1)
  noise = List.filled_by(2000, _ => u8(rng.below(256)))
  bytes = concat([noise, each("@@ |", "\n#@@|", "; @@ x"), noise])
  expect is_kept_as_asset(bytes)
}

// How pictures begin. The first is a TGA, and the others are Netpbm's, which need no zero byte.
table Header | text: Str {
  tga        | "\u{0}\u{0}\u{3}\u{0}\u{0}\u{0}\u{0}\u{0}"
  bitmap     | "P4\n8 8\n"
  grey       | "P5 4 2 255\n"
  colour     | "P6\n# Made by hand\n4 2 # wide\n127\n"
  layered    | "P7\nWIDTH 4\nHEIGHT 2\nDEPTH 1\nMAXVAL 255\nENDHDR\n"
}

table Pixels | text: Str {
  black      | "\u{0}"
  dark       | "\u{1}\u{2}"
  grey       | "AB"
  bright     | "é"
  line_feed  | "\n"
  line_end   | "\r\n"
  bar        | "#@@|"
  spaced_bar | "@@ |"
  word       | "; @@ x"
  slip       | "// @2 add b"
}

test "a picture is kept byte for byte, however dark, and whatever its pixels spell by chance" (
  header: Header,
  pixels: List<Pixels>,
  last: u8,
) {
  expect is_kept_as_asset(concat([header.text, pixels.map(run => run.text).join(""), [last]]))
}

test "raw pixels are kept byte for byte, even with no header and no zero byte" (
  above: List<Pixels>,
  below: List<Pixels>,
) {
  pixels = (above + [:dark] + below).filter(run => run is not :black)
  bytes = pixels.map(run => run.text).join("").into_bytes()

  // With a slip that names a lesson, it may as well be a program that has a control character.
  is_kept = is_kept_as_asset(bytes) catch _ { pixels.has(:slip) }
  expect is_kept
}

test "a flawless marker is refused in a file that isn't text, whatever its lesson's name" {
  marked = annotated(each("@add a,x,@end", "@add ë,x,@remove é"))
  expect complaint("{each(Header.all).text}\n{marked}")
    == "s.js: a file with markers has to be saved as UTF-8"
}

test "a text keeps its markers if it has a control character, or begins as a picture might" {
  first = each(
    "print(\"\u{1b}[31m\")",
    "\u{7}\u{8}\u{b}\u{1a}",
    "P5",
    "P5 notes 2027",
    "P5 2027 notes",
    "P2 4 2 255",
  )
  expect shown("{first},@| x", "") == "{first},x"
  expect complaint("{first}\n// @2 add b\n").starts_with("s.js:2: this looks like a marker")
}

test "a passage or a lesson's name shows that a file with a stray control character is a program" {
  expect shown("\u{1},@| x,@{each("start", "add a")},y,@end", "a") == "\u{1},x,y"
  line = each("// @2 add b", "// @@ ad b", "x; // @@ add b", "// @@ add z")
  expect complaint("\u{1}\n{line}\n").starts_with("s.js:2: ")
}

test "each mistake is reported with its line" {
  cases = [
    ("x,@add z,@end", "s.js:2: there's no lesson `z`"),
    ("@start,@change z,@end", "s.js:2: there's no lesson `z`"),
    ("@start,@remove z", "s.js:2: there's no lesson `z`"),
    ("x,@add a,@add b,@end", "s.js:2: this passage is never closed"),
    ("@end", "s.js:1: no passage is open here"),
    ("@change a", "s.js:1: no passage is open here"),
    ("@start,@remove a,@end", "s.js:3: no passage is open here"),
    ("@add a,@remove a", "s.js:2: `a` already has a version of the passage from line 1"),
    ("@start,@change a,@change a,@end", "s.js:3: `a` already has a version"),
    ("x,@add p.z,@end", "s.js:2: there's no part `p.z`"),
    ("x,@add a.q,@end", "s.js:2: there's no part `a.q`"),
    ("@add p,@change p.r,@end", "s.js:2: `p.r` already has a version"),
    ("@start,@change p.r,@remove p", "s.js:3: `p.r` already has a version"),
    ("@ad a", "s.js:1: expected `start`"),
    ("x; @add a", "s.js:1: a marker needs a line of its own"),
  ]
  for (text, start) in cases {
    expect complaint(annotated(text)).first_bytes(start.size) == start
  }
}

// Lesson b's answer, held back only by this line.
fn with_change_marker(line: Str) -> Text { "// @@ add a\n// @@ | old\n{line}\nanswer\n// @@ end\n" }

test "a marker with one @ is refused" {
  line =
    each("// @ change b", "#@change b", "x; /* @Change b*/", "<!-- @ @ change b-->", "// @ | x")
  expect complaint(with_change_marker(line)).starts_with("s.js:3: this looks like a marker")
}

test "a marker that names a lesson is refused with two slips too" {
  line = each("' @@ chnage b", "x; //@@chnage b", "// @@@ Change b", "/// @@wijzig b")
  expect complaint(with_change_marker(line)).starts_with("s.js:3: this looks like a marker")
}

test "a file in which every marker has one @ isn't handed out whole" {
  expect complaint("x\n// @add b\nanswer\n// @end\n")
    .starts_with("s.js:2: this looks like a marker")
  expect complaint(in_each_encoding("// @add b\nanswer\n// @end\n"))
    == "s.js: a file with markers has to be saved as UTF-8{copy_advice}"
}

// What pupils get after each lesson, apart from indentation, or none if the file is refused.
fn stages_of(text: Str) -> List<List<Text>>? {
  sketch = sketch_of(text) catch _ { return none }
  ["", "a", "a b", "a b c"].map(taught => {
    sketch.sources[0].lines_after(units(taught)).map(line => "{line.text.trim()}")
  })
}

// The text with a key missed, hit twice, hit too late or shifted, or with a stray space.
fn slips_of(text: Str) -> List<Text> {
  var slips = List<Text>()
  for at in 0..text.size {
    key = text[at..at + 1]
    rest = text[at + 1..]
    late = "{rest.first_bytes(1)}{key}{rest[min(1, rest.size)..]}"
    for ending in [
      "{rest}",
      "{key}{key}{rest}",
      late,
      "{key.upper_ascii()}{rest}",
      " {key}{rest}",
    ] {
      slips.push("{text[..at]}{ending}")
    }
  }

  slips
}

test "no slip of the finger in a marker changes what pupils get without a refusal" {
  (opener, closer) = each(("//", ""), ("#", ""), ("--", ""), ("/*", " */"), ("<!--", " -->"))
  gap = each(" ", "")
  file = annotated("@start,@| old,@change a,one,@add b,two,@end,@remove c,last")
  lines = file.lines().map(line => {
    if line.strip_prefix("// @@ ") is some(words) {
      "{opener}{gap}@@{gap}{words}{closer}"
    } else {
      "{line}"
    }
  })

  meant = stages_of(lines.join("\n"))
  expect meant is not none
  for at, line in lines {
    if not line.contains("@@") { continue }

    end = line.find('|') else line.size  // What follows is the teacher's code.
    for slip in slips_of(line[..end]) {
      typed = "{slip}{line[end..]}"
      stages = stages_of((lines[..at] + [typed] + lines[at + 1..]).join("\n"))
      if stages is not none { expect (typed, stages) == (typed, meant) }
    }
  }
}

// What @@ becomes with any key in place of an @, or beside one.
fn with_stray_key() -> List<Text> {
  keys = List.filled_by(95, i => Char(u8(i + ' '))) + "\t\u{a0}²€🌷".char_list()
  keys.flat_map(key => ["K@", "@K", "K@@", "@K@", "@@K"].map(sign => sign.replace("K", "{key}")))
}

test "whichever key gets into a marker's @@, that line is refused or still means the same" {
  (opener, closer) =
    each(("//", ""), ("#", ""), ("--", ""), (";", ""), ("%", ""), ("/*", " */"), ("<!--", "-->"))
  gap = each(" ", "")
  words = ["add a", "| old", "change p.q", "remove p"]
  lines = words.map(marker => "  {opener}{gap}@@{gap}{marker}{closer}")
  at = each(0..4)
  for sign in with_stray_key() {
    if sign == "@@|" { continue }  // That makes a flawless `@@ |` line.

    typed = lines[at].replace("@@", sign)
    file = (lines[..at] + [typed] + lines[at + 1..]).join("\n")
    if sign.trim() == "@@" {
      expect stages_of(file) == stages_of(lines.join("\n")) and complaint(file) == "accepted"
    } else {
      expect (typed, complaint(file).first_bytes(7)) == (typed, "s.js:{at + 1}:")
    }
  }
}

test "a marker for a lesson with a stray key is refused as a file's only marker, but not as a copy" {
  words = each("add b", "change p.q", "remove p")
  for sign in with_stray_key() {
    if sign.trim() is "@@" | "@@|" { continue }

    file = "x\n// {sign} {words}\nanswer\n"
    said = complaint(file)
    expect (sign, said.first_bytes(7), said.ends_with(copy_advice)) == (sign, "s.js:2:", true)
    expect refused_copy_at(file) is none
  }
}

test "a comment is code if mending its @@ wouldn't make it a marker for a lesson or a bar line" {
  sign = each("@2", "2@", "@#", "@2@", "@q@", "@€")
  line = each(
    "// {sign} add z",
    "// {sign} add b c",
    "// {sign} see b",
    "// {sign}x | y",
    "x {sign} | y",
  )
  expect stages_of(with_change_marker(line))?.get(1) == ["old", line, "answer"]
  expect is_kept_as_asset("{line}\n# {sign} | #\n")
}

test "a program's own uses of @ are code, even beside a lesson's name" {
  line = each(
    "// @param a",
    " * @see b",
    "// @add a circle",
    "// @change handler",
    "<input @change b>",
    "draw @@ fill a",
    "# juf@school.nl | a",
  )
  expect stages_of(with_change_marker(line))?.get(1) == ["old", line.trim(), "answer"]
  expect is_kept_as_asset(line)
}

test "a map with one @ before a bar is an asset" { expect is_kept_as_asset("#####\n# @ |\n") }

test "a library whose comments begin with @@ is an asset" {
  core_js = "// @@match logic\nfixRegExpWellKnownSymbolLogic('match');\n  // @@replace logic\n"
  expect is_kept_as_asset(core_js)
  expect is_kept_as_asset(in_each_encoding(core_js))
}

test "a map with a row that begins with #@@ is an asset" {
  expect is_kept_as_asset("######\n#@@..#\n# @@ #\n######\n")
}

test "a program's own @@ doesn't make a file one with markers, wherever it stands" {
  before = each("", "x = ", "  // ", "//", "# ", "#", "-- ", ";", "% ", "/* ", "<!-- ", "x // ")
  after = each("iterator", "count = 0", "species logic", "ending", "", "..#", " #", " -1,2 +1,2 @@")
  expect is_kept_as_asset("one\n{before}@@{after}{each("", " */", " -->")}\ntwo\n")
}

test "a file whose markers are all wrong in the same way isn't taken for a library" {
  line = each("//@@Add Kleur", "// @@: add b", "#@@(add b)", "//@@voeg b", "// @@ voeg toe b")
  expect complaint("{line}\nanswer\n").starts_with("s.js:1: expected `start`")
}

test "in a file with markers, any other comment that begins with @@ is refused" {
  line = each("// @@match logic", "//@@circle();", "// @@ / old", "// @@")
  expect complaint(with_change_marker(line)).starts_with("s.js:3: expected `start`")
}

// The line at which `copy:` refuses the file, or none if it's kept byte for byte.
fn refused_copy_at(bytes: [u8]) -> Size? {
  var sketch = Sketch {}
  sketch.add_copy("s.js", bytes, names("a b café ë")) catch e {
    return e.line else panic("no line")
  }

  expect sketch.sources.is_empty() and sketch.assets == [Asset { name: "s.js", bytes }]
  none
}

fn in_any_encoding(text: Str) -> List<u8> {
  if each(true, false) { concat([each("", byte_order_mark), text]) } else { in_each_encoding(text) }
}

test "a copy may have any @s but a flawless marker for a lesson" {
  line = each(
    "\"| @@ |\",",
    "#@@|x#",
    "// @add b",
    "// @@ ad b",
    "x; // @@ add b",
    "// @@ add b c",
    "// @@ add z",
    "// @@ add B",
    "// @@ add p.z",
    "// @@ start",
    "// @@ end",
    "// @@ | // @@ add b",
  )
  expect refused_copy_at(in_any_encoding("één\r\n{line}\rlast")) is none
}

test "a copy with a flawless marker for a lesson is refused at its line, in any encoding" {
  line =
    each("// @@ add b", "\t#@@change café", "<!-- @@ remove ë -->", "# @@ add p", "; @@ add p.q")
  above = each("", "‘上’\n\n", "// @@ add z\r\n", "#@@|x#\r")
  bytes = in_any_encoding("{above}{line}\n// @@ add a\n")
  added = if bytes[0] == 0xe9 { 1 } else { 0 }  // The line that makes it Latin-1.
  expect refused_copy_at(bytes) == encodings.unify_line_endings(above).count("\n") + added + 1
}

test "a copy's marker is found in a damaged file, or a mix of encodings" {
  marker = "// @@ add café\n"
  wide = "// @@ add b\n".bytes.flat_map(byte => [byte, 0])
  bytes =
    each(concat(["\u{0}\n", marker]), concat([[0xff, 1, '\n'], marker]), concat(["x;\n", wide]))
  expect refused_copy_at(bytes) == 2
}

test "in UTF-8, a copy's marker has to name a lesson exactly" {
  expect refused_copy_at("// @@ add {each("cafè", "é", "bé")}\n") is none
}

test "the refusal of a file with no sound marker mentions copy:" {
  line = each("\"| @@ |\",", "// @@ ad b", "// @add b", "x; // @@ add b", "// @@ | // @add b")
  expect complaint(in_any_encoding("x\n{line}\n")).ends_with(copy_advice)
}

test "the refusal of a file with a sound marker doesn't mention copy:" {
  sound = each("// @@ add a", "// @@ add z", "// @@ start", "// @@ end", "// @@ | x")
  faulty = each("\"| @@ |\",", "// @add b")
  said = complaint(in_any_encoding(each("{sound}\n{faulty}\n", "{faulty}\r{sound}")))
  expect said.starts_with("s.js:") and not said.contains("copy:")
}

test "a passage can arrive and change within a lesson, whose plain name is its last part's" {
  text = "top,@add p.q,one,@change {each("p", "p.r")},two,@end,@start,old,@remove p,@add p,new,@end"
  expect shown(text, "") == "top,old" and shown(text, "p.q") == "top,one,old"
  expect shown(text, "p.q p.r") == "top,two,new"
}

test "a part's name gives a slip away, as a lesson's does" {
  line = "{each("// @ change", "' @@ chnage")} {each("p", "p.q", "p.r")}"
  expect complaint(with_change_marker(line)).starts_with("s.js:3: this looks like a marker")
  expect complaint("{line}\nanswer\n").starts_with("s.js:1: this looks like a marker")
  expect complaint(in_each_encoding(line)).starts_with("s.js: a file with markers has to be saved")
}
