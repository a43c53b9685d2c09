// The spaces that come with pasted code, and that nobody can see.

pub fn is_space(c: Char) -> Bool { c.is_space() or has_no_width(c) }

fn has_no_width(c: Char) -> Bool { c is '\u{200b}' | '\u{feff}' }

// What a pupil can tell of a line on paper: not its indentation, and not one space from another.
pub spec fn on_paper(line: [u8]) -> [u8] { utf8_chars(line).flat_map(code => printed(code)).trim() }

spec fn printed(code: Int) -> [u8] {
  match code {
    0x200b | 0xfeff => ""
    0x85 | 0xa0 | 0x1680 | 0x2000..=0x200a | 0x2028 | 0x2029 | 0x202f | 0x205f | 0x3000 => " "
    0..=0x10ffff => utf8_of(code)
    else => ""  // There is no such character.
  }
}

// Two lines look the same on paper if this gives the same for both.
pub fn look_of(line: Str) -> Text {
  claim result == on_paper(line)

  if line.bytes.is_ascii() {
    proof ascii_is_printed(line)
    return line.trim()
  }

  var seen = ""
  for at, c in line.char_list() {
    invariant seen == utf8_chars(line)[..at].flat_map(code => printed(code))

    if has_no_width(c) { continue }
    seen.push_char(if c.is_space() and Int(c) >= 0x80 { ' ' } else { c })
  }

  seen.trim()
}

proof fn ascii_is_printed(line: [u8]) {
  require every byte in line { byte < 0x80 }

  claim utf8_chars(line).flat_map(code => printed(code)) == line
  decreases line.size

  if line.size > 0 { ascii_is_printed(line[1..]) }
}
