// Copes with the ways in which an editor may have saved a file.
import ./line_endings { lines_of }
import ./markers { judge, marker_in, names_a_unit, unit_in }
import ./plan { Spellings }

// Where an ASCII character's byte is in its unit. The unit's other bytes are zeros.
table Encoding | unit_size: Size | ascii_at: Size {
  single_byte  | 1               | 0
  utf16_little | 2               | 0
  utf16_big    | 2               | 1
  utf32_little | 4               | 0
  utf32_big    | 4               | 3
}

// Whether the file has markers but isn't plain UTF-8. Copying it would give its passages away.
pub fn hides_markers(bytes: [u8], spellings: Spellings) -> Bool {
  claim if not result and plain_text(bytes) is none and bytes.utf8() is some(text) {
    has_no_passage_marker(text)
  }

  if plain_text(bytes) is not none { return false }

  if not is_netpbm(bytes) {
    for encoding in Encoding.all {
      text = encoding.read_text(bytes) else continue
      if lines_of(text).any(line => judge(line, spellings).shows_markers()) { return true }
    }
  }

  // It may still be text, as in a mix of encodings. But a large picture will have `@@ |` somewhere
  // by chance, so here only a well-formed marker counts.
  (bytes.utf8() is some(text) and text.contains("@") and lines_of(text).any(is_marker))
    or lines_of(ascii_in(bytes)).any(is_marker)
}

// Whether what passes for a text is a picture with no header. A program may have a stray control
// character too, but then a passage's marker or a unit's name shows what it is.
pub fn is_raw_pixels(text: Str, spellings: Spellings) -> Bool {
  claim if result { has_stray_control(text) and has_no_passage_marker(text) }

  has_stray_control(text)
    and not lines_of(text).any(line => is_marker(line) or names_a_unit(line, spellings))
}

// Texts have those from bell to carriage return, an old end-of-file mark, and a terminal's escape.
pub fn has_stray_control(text: Str) -> Bool {
  text.bytes.any(byte => byte < ' ' and byte is not 7..=13 | 26 | 27)
}

fn is_marker(line: Str) -> Bool { marker_in(line) is not none }

// No line opens, changes or closes a passage.
pub spec fn has_no_passage_marker(text: Str) -> Bool {
  not text.contains("@") or every line in lines_of(text) {
    if marker_in(line) returns marker { marker is none }
  }
}

// The index of a line with a well-formed marker for one of these units, in whatever encoding.
pub fn find_unit_marker(bytes: [u8], spellings: Spellings) -> Size? {
  claim if result is none and bytes.utf8() is some(text) { has_no_unit_marker(text, spellings) }

  if bytes.utf8() is some(text) {
    at = lines_of(text).find_where(line => { unit_in(line) is some(name) and spellings.has(name) })

    if at is not none { return at }
  }

  known = Set.of(spellings.map((name, _) => ascii_in(name)))
  for text in guesses(bytes) {
    at = lines_of(text)
      .find_where(line => { unit_in(line) is some(name) and known.has(ascii_in(name)) })

    if at is not none { return at }
  }

  none
}

// No line reads as an `add`, a `change` or a `remove` for one of these units.
pub spec fn has_no_unit_marker(text: Str, spellings: Spellings) -> Bool {
  every line in lines_of(text) {
    if marker_in(line) returns marker
        and marker is some(:add(name) | :change(name) | :remove(name)) {
      not spellings.has(name)
    }
  }
}

// The file's text, if it's plain UTF-8. A picture with no byte above 127 is valid UTF-8 too, and so
// is UTF-16 with only ASCII letters and no byte order mark, which is full of zeros.
pub fn plain_text(bytes: [u8]) -> Str? {
  if bytes.has(0) or is_netpbm(bytes) { none } else { bytes.utf8() }
}

// Unlike other pictures, a raw PBM, PGM, PPM or PAM needn't have a zero byte. It begins with its
// kind and its size, and perhaps comments between them.
pub fn is_netpbm(bytes: [u8]) -> Bool {
  if not bytes.starts_with("P") { return false }

  var words = List<[u8]>()
  for line in bytes.split('\n') {
    for word in line.cut('#').0.words() {
      if words.size < 3 { words.push(word) }
    }

    if words.size == 3 { break }
  }

  match words {
    ["P4" | "P5" | "P6", width, height] => is_number(width) and is_number(height)
    ["P7", "WIDTH", width] => is_number(width)
    else => false
  }
}

fn is_number(word: [u8]) -> Bool { word.all(byte => byte.is_digit()) }

// What the file may say, if it isn't plain UTF-8. Only the ASCII in these texts can be trusted.
pub fn guesses(bytes: [u8]) -> List<Text> {
  if plain_text(bytes) is not none { return [] }

  var texts = List<Text>()
  for encoding in Encoding.all {
    text = encoding.read_text(bytes) else continue
    start = text.bytes.find_where(byte => byte < 0x80) else continue  // past a byte order mark
    texts.push(text[start..])
  }

  texts.push(ascii_in(bytes))
  texts
}

fn ascii_in(bytes: [u8]) -> Text { bytes.filter(byte => 0 < byte < 0x80).utf8_lossy() }

// Markers are ASCII apart from units' names, so one letter stands for every other character.
// Returns none if there's a control character that text doesn't have, as there is in any picture.
fn Encoding.read_text(self, bytes: [u8]) -> Text? {
  var text = ""
  for unit in bytes.chunks(@unit_size) {
    byte = unit.get(@ascii_at) else break
    if unit.size == 4 and not unit.has(0) { return none }  // No character is that large.

    is_ascii = byte < 0x80 and unit.sum(each_byte => Int(each_byte)) == byte
    if not is_ascii {
      text.add("ë")
    } else if byte < ' ' and not byte.is_space() {
      return none
    } else {
      text.push(byte)
    }
  }

  text
}
