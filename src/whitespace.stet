// The spaces that come with pasted code, and that nobody can see.

pub fn is_space(c: Char) -> Bool { c.is_space() or has_no_width(c) }

fn has_no_width(c: Char) -> Bool { c is '\u{200b}' | '\u{feff}' }
