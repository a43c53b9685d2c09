// Copes with the ways in which an editor may have saved a file.
import ./markers { Names, has_marker, lesson_in, read_line }

// Where an ASCII character's byte is in its unit. The unit's other bytes are zeros.
table Encoding | unit_size: Size | ascii_at: Size {
  single_byte  | 1               | 0
  utf16_little | 2               | 0
  utf16_big    | 2               | 1
  utf32_little | 4               | 0
  utf32_big    | 4               | 3
}

// A lone CR ends a line too, as it does in an editor and on a handout.
pub fn unify_line_endings(text: Str) -> Text { text.replace("\r\n", "\n").replace("\r", "\n") }

// Whether the file has markers but isn't plain UTF-8. Copying it would give its lessons away.
pub fn hides_markers(bytes: [u8], lessons: Names) -> Bool {
  if is_plain_utf8(bytes) { return false }

  for encoding in Encoding.all {
    text = encoding.read_text(bytes) else continue
    if unify_line_endings(text).lines().any(line => has_marker(line, lessons)) { return true }
  }

  // It may still be text, as in a mix of encodings. But a large picture will have `@@ |` somewhere
  // by chance, so here only a flawless marker counts.
  ascii_in(bytes)
    .split_in(ascii_set("\r\n"))
    .any(line => (read_line(line) is :marker(_)) catch _ { false })
}

// The index of a line with a flawless marker for one of these lessons, in whatever encoding.
pub fn find_lesson_marker(bytes: [u8], lessons: Names) -> Size? {
  claim if result is none and bytes.utf8() is some(text) { names_no_lesson(text, lessons) }

  if bytes.utf8() is some(text) {
    at = unify_line_endings(text)
      .lines()
      .find_where(line => { lesson_in(line) is some(name) and lessons.has(name) })

    if at is not none { return at }
  }

  known = Set.of(lessons.map((name, _) => ascii_in(name)))
  for text in guesses(bytes) {
    at = unify_line_endings(text)
      .lines()
      .find_where(line => { lesson_in(line) is some(name) and known.has(ascii_in(name)) })

    if at is not none { return at }
  }

  none
}

// No line reads as an `add`, a `change` or a `remove` for one of these lessons.
pub spec fn names_no_lesson(text: Str, lessons: Names) -> Bool {
  every line in unify_line_endings(text).lines() {
    if read_line(line) returns reading
        and reading is :marker(:add(name) | :change(name) | :remove(name)) {
      not lessons.has(name)
    }
  }
}

// With only ASCII letters and no byte order mark, UTF-16 is valid UTF-8 that's full of zeros.
fn is_plain_utf8(bytes: [u8]) -> Bool { bytes.utf8() is not none and not bytes.has(0) }

// What the file may say, if it isn't plain UTF-8. Only the ASCII in these texts can be trusted.
pub fn guesses(bytes: [u8]) -> List<Text> {
  if is_plain_utf8(bytes) { return [] }

  var texts = List<Text>()
  for encoding in Encoding.all {
    text = encoding.read_text(bytes) else continue
    start = text.bytes.find_where(byte => byte < 0x80) else continue  // past a byte order mark
    texts.push(text[start..])
  }

  texts.push(ascii_in(bytes))
  texts
}

fn ascii_in(bytes: [u8]) -> Text { bytes.filter(byte => 0 < byte < 0x80).utf8_lossy() }

// Markers are ASCII apart from lessons' names, so one letter stands for every other character.
// Returns none if there's a control character that text doesn't have, as there is in any picture.
fn Encoding.read_text(self, bytes: [u8]) -> Text? {
  var text = ""
  for unit in bytes.chunks(@unit_size) {
    byte = unit.get(@ascii_at) else break
    if unit.size == 4 and not unit.has(0) { return none }  // No character is that large.

    is_ascii = byte < 0x80 and unit.sum(each_byte => Int(each_byte)) == byte
    if not is_ascii {
      text.add("ë")
    } else if byte < ' ' and not byte.is_space() {
      return none
    } else {
      text.push(byte)
    }
  }

  text
}
