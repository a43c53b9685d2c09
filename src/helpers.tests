// Helpers for the tests that need a sketch of just one file, s.js.
import ./plan { Plan, Spellings }
import ./sketch { Asset, Sketch, Source }

// In `short`, a comma ends a line, and @ stands for `// @@ `.
pub fn annotated(short: Str) -> Text { short.replace("@", "// @@ ").replace(",", "\n") }

pub fn source_of(short: Str, parsed: Plan) -> Source {
  var sketch = Sketch {}
  sketch.add_file("s.js", annotated(short).bytes, parsed.spellings())
  sketch.sources[0]
}

// These lessons, and a lesson p with the parts p.q and p.r.
fn spellings_of(list: Str) -> Spellings {
  var found = Map.of("{list} p.q p.r".words().list(), word => ("{word}", "{word}"))
  found["p"] = "p.r"
  found
}

pub fn units(list: Str) -> List<Text> { list.words().map(word => "{word}") }

pub fn sketch_of(bytes: [u8]) -> Sketch {
  var sketch = Sketch {}
  sketch.add_file("s.js", bytes, spellings_of("a b c"))
  sketch
}

pub fn shown(short: Str, taught: Str) -> Text {
  source = sketch_of(annotated(short)).sources[0]
  source.lines_after(units(taught)).map(line => line.text[..]).join(",")
}

pub fn is_kept_as_asset(bytes: [u8]) -> Bool {
  sketch = sketch_of(bytes)
  sketch.sources.is_empty() and sketch.assets == [Asset { name: "s.js", bytes }]
}

pub fn complaint(bytes: [u8]) -> Text {
  _ = sketch_of(bytes) catch e { return "{e}" }
  "accepted"
}

pub const copy_advice = ". If it's meant to have no markers, add `copy: s.js` to lessons.txt"

// Every way to save the text that isn't UTF-8. One byte can only hold the first 256 characters.
pub fn in_each_encoding(text: Str) -> List<u8> {
  wide = "{each("", "\u{feff}")}{text}".char_list().map(c => u32(Int(c)))
  match each(0..5) {
    0 => "é\n{text}".char_list().map(c => u8.of(Int(c)) else '?')
    1 => wide.flat_map(code => copy code.le_bytes()[..2])
    2 => wide.flat_map(code => copy code.be_bytes()[2..])
    3 => wide.flat_map(code => copy code.le_bytes()[..])
    else => wide.flat_map(code => copy code.be_bytes()[..])
  }
}

pub fn in_any_encoding(text: Str) -> List<u8> {
  if each(true, false) { concat([each("", "\u{feff}"), text]) } else { in_each_encoding(text) }
}

// The line at which `copy:` refuses the file, or none if it's kept byte for byte.
pub fn refused_copy_at(bytes: [u8]) -> Size? {
  var sketch = Sketch {}
  sketch.add_copy("s.js", bytes, spellings_of("a b café ë")) catch e {
    return e.line else panic("no line")
  }

  expect sketch.sources.is_empty() and sketch.assets == [Asset { name: "s.js", bytes }]
  none
}
