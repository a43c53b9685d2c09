import random
import ./helpers {
  annotated, complaint, copy_advice, in_any_encoding, in_each_encoding, is_kept_as_asset,
  refused_copy_at, shown, sketch_of,
}

test "a passage arrives, changes and disappears" {
  text = "top,@add a,one,@change b,two,@remove c,bottom"
  expect shown(text, "") == "top,bottom"
  expect shown(text, "a") == "top,one,bottom"
  expect shown(text, "a b") == "top,two,bottom"
  expect shown(text, each("a b c", "a c")) == "top,bottom"
}

test "the last version whose lesson was taught is the one that's shown" {
  text = "@start,zero,@change a,one,@change b,two,@end"
  expect shown(text, "") == "zero" and shown(text, "a") == "one"
  expect shown(text, each("b", "a b")) == "two"
}

test "a passage that never arrived isn't changed" {
  expect shown("top,@add a,one,@change b,two,@end", "b") == "top"
}

test "a passage inside another is there only while that one is" {
  text = "top,@add a,one,@add b,two,@end,@remove c"
  expect shown(text, "b") == "top" and shown(text, "a b") == "top,one,two"
  expect shown(text, "a b c") == "top"
}

test "a file with only blank lines left isn't there" {
  expect shown(",@add a,one,@end,,", "") == ""
}

test "a file keeps its line endings and its byte order mark" {
  source = sketch_of("\u{feff}// @@ add a\r\nx\r\n// @@ end").sources[0]
  expect source.contents(source.lines.map(line => line.text)) == "\u{feff}x\r\n"
}

test "a file with no markers is an asset" {
  bytes = each(concat(["a\r\nb\n@@c"]), concat([""]), [0x89, 0, '\n', '#', '@', '@', 'x', 0xff])
  expect is_kept_as_asset(bytes)
}

test "a file with markers in another encoding is refused, and not handed out" {
  text = annotated("@add a,x,@end")
  latin = text.bytes + [0xeb]
  wide = [0xff, 0xfe] + text.bytes.flat_map(byte => [byte, 0])
  expect complaint(each(latin, wide)) == "s.js: a file with markers has to be saved as UTF-8"
}

test "any sign of a marker is enough to refuse a file in another encoding" {
  (short, ending) = each(
    ("@add a,x,@end", ""),
    ("@add ë,x,@remove é", ""),
    ("‘x’,@| y", ""),
    ("x; @add a,y; @remove b", copy_advice),
    ("@ad a", copy_advice),
  )
  bytes = in_each_encoding(annotated(short).replace("\n", each("\n", "\r\n", "\r")))
  expect complaint(bytes) == "s.js: a file with markers has to be saved as UTF-8{ending}"
}

test "a file in another encoding with no markers is an asset" {
  bytes = in_each_encoding("‘één’\r\n@@count = 1\n// add a\n")
  expect is_kept_as_asset(bytes)
}

test "markers in UTF-16 that were appended to a UTF-8 file are refused" {
  first = annotated(each("x,", "@add b,x,@end,"))
  appended = annotated("@add a,x,@end").replace("\n", each("\n", "\r\n", "\r"))
  bytes = first.bytes + appended.bytes.flat_map(byte => [byte, 0])
  expect complaint(bytes) == "s.js: a file with markers has to be saved as UTF-8"
}

test "a picture isn't refused for bytes that happen to look like a marker" {
  var rng = random.new(1)
  noise = List.filled_by(2000, _ => u8(rng.below(256)))
  bytes = concat([noise, each("@@ |", "\n#@@|", "; @@ x"), noise])
  expect is_kept_as_asset(bytes)
}

// How pictures begin. The first is a TGA, and the others are Netpbm's, which need no zero byte.
table Header | text: Str {
  tga        | "\u{0}\u{0}\u{3}\u{0}\u{0}\u{0}\u{0}\u{0}"
  bitmap     | "P4\n8 8\n"
  grey       | "P5 4 2 255\n"
  colour     | "P6\n# Made by hand\n4 2 # wide\n127\n"
  layered    | "P7\nWIDTH 4\nHEIGHT 2\nDEPTH 1\nMAXVAL 255\nENDHDR\n"
}

table Pixels | text: Str {
  black      | "\u{0}"
  dark       | "\u{1}\u{2}"
  grey       | "AB"
  bright     | "é"
  line_feed  | "\n"
  line_end   | "\r\n"
  bar        | "#@@|"
  spaced_bar | "@@ |"
  word       | "; @@ x"
  slip       | "// @2 add b"
}

test "a picture is kept byte for byte, however dark, and whatever its pixels spell by chance" (
  header: Header,
  pixels: List<Pixels>,
  last: u8,
) {
  expect is_kept_as_asset(concat([header.text, pixels.map(run => run.text).join(""), [last]]))
}

test "raw pixels are kept byte for byte, even with no header and no zero byte" (
  above: List<Pixels>,
  below: List<Pixels>,
) {
  pixels = (above + [:dark] + below).filter(run => run is not :black)
  bytes = pixels.map(run => run.text).join("").into_bytes()

  // With a slip that names a lesson, it may as well be a program that has a control character.
  is_kept = is_kept_as_asset(bytes) catch _ { pixels.has(:slip) }
  expect is_kept
}

test "a flawless marker is refused in a file that isn't text, whatever its lesson's name" {
  marked = annotated(each("@add a,x,@end", "@add ë,x,@remove é"))
  expect complaint("{each(Header.all).text}\n{marked}")
    == "s.js: a file with markers has to be saved as UTF-8"
}

test "a text keeps its markers if it has a control character, or begins as a picture might" {
  first = each(
    "print(\"\u{1b}[31m\")",
    "\u{7}\u{8}\u{b}\u{1a}",
    "P5",
    "P5 notes 2027",
    "P5 2027 notes",
    "P2 4 2 255",
  )
  expect shown("{first},@| x", "") == "{first},x"
  expect complaint("{first}\n// @2 add b\n").starts_with("s.js:2: this looks like a marker")
}

test "a passage or a lesson's name shows that a file with a stray control character is a program" {
  expect shown("\u{1},@| x,@{each("start", "add a")},y,@end", "a") == "\u{1},x,y"
  line = each("// @2 add b", "// @@ ad b", "x; // @@ add b", "// @@ add z")
  expect complaint("\u{1}\n{line}\n").starts_with("s.js:2: ")
}

test "each mistake is reported with its line" {
  cases = [
    ("x,@add z,@end", "s.js:2: there's no lesson `z`"),
    ("@start,@change z,@end", "s.js:2: there's no lesson `z`"),
    ("@start,@remove z", "s.js:2: there's no lesson `z`"),
    ("x,@add a,@add b,@end", "s.js:2: this passage is never closed"),
    ("@end", "s.js:1: no passage is open here"),
    ("@change a", "s.js:1: no passage is open here"),
    ("@start,@remove a,@end", "s.js:3: no passage is open here"),
    ("@add a,@remove a", "s.js:2: `a` already has a version of the passage from line 1"),
    ("@start,@change a,@change a,@end", "s.js:3: `a` already has a version"),
    ("x,@add p.z,@end", "s.js:2: there's no part `p.z`"),
    ("x,@add a.q,@end", "s.js:2: there's no part `a.q`"),
    ("@add p,@change p.r,@end", "s.js:2: `p.r` already has a version"),
    ("@start,@change p.r,@remove p", "s.js:3: `p.r` already has a version"),
    ("@ad a", "s.js:1: expected `start`"),
    ("x; @add a", "s.js:1: a marker needs a line of its own"),
  ]
  for (text, start) in cases {
    expect complaint(annotated(text)).first_bytes(start.size) == start
  }
}

test "a copy may have any @s but a flawless marker for a lesson" {
  line = each(
    "\"| @@ |\",",
    "#@@|x#",
    "// @add b",
    "// @@ ad b",
    "x; // @@ add b",
    "// @@ add b c",
    "// @@ add z",
    "// @@ add B",
    "// @@ add p.z",
    "// @@ start",
    "// @@ end",
    "// @@ | // @@ add b",
  )
  expect refused_copy_at(in_any_encoding("één\r\n{line}\rlast")) is none
}

test "a copy with a flawless marker for a lesson is refused at its line, in any encoding" {
  line =
    each("// @@ add b", "\t#@@change café", "<!-- @@ remove ë -->", "# @@ add p", "; @@ add p.q")
  above = each("", "‘上’\n\n", "// @@ add z\r\n", "#@@|x#\r")
  bytes = in_any_encoding("{above}{line}\n// @@ add a\n")
  added = if bytes[0] == 0xe9 { 1 } else { 0 }  // The line that makes it Latin-1.
  expect refused_copy_at(bytes) == encodings.unify_line_endings(above).count("\n") + added + 1
}

test "a copy's marker is found in a damaged file, or a mix of encodings" {
  marker = "// @@ add café\n"
  wide = "// @@ add b\n".bytes.flat_map(byte => [byte, 0])
  bytes =
    each(concat(["\u{0}\n", marker]), concat([[0xff, 1, '\n'], marker]), concat(["x;\n", wide]))
  expect refused_copy_at(bytes) == 2
}

test "in UTF-8, a copy's marker has to name a lesson exactly" {
  expect refused_copy_at("// @@ add {each("cafè", "é", "bé")}\n") is none
}

test "a passage can arrive and change within a lesson, whose plain name is its last part's" {
  text = "top,@add p.q,one,@change {each("p", "p.r")},two,@end,@start,old,@remove p,@add p,new,@end"
  expect shown(text, "") == "top,old" and shown(text, "p.q") == "top,one,old"
  expect shown(text, "p.q p.r") == "top,two,new"
}
