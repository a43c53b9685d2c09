// The spaces that come with pasted code, and that nobody can see.

pub fn is_space(c: Char) -> Bool { c.is_space() or has_no_width(c) }

fn has_no_width(c: Char) -> Bool { c is '\u{200b}' | '\u{feff}' }

// What a pupil can tell of a line on paper: not its indentation, and not one space from another.
pub spec fn on_paper(line: [u8]) -> [u8] { utf8_chars(line).flat_map(code => printed(code)).trim() }

spec fn printed(code: Int) -> [u8] {
  match code {
    0x200b | 0xfeff => ""
    0x85 | 0xa0 | 0x1680 | 0x2000..=0x200a | 0x2028 | 0x2029 | 0x202f | 0x205f | 0x3000 => " "
    0..=0x10ffff => utf8_of(code)
    else => ""  // There is no such character.
  }
}
