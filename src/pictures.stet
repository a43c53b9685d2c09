// Recognizes the pictures that could pass for text.

// Unlike other pictures, a raw PBM, PGM, PPM or PAM needn't have a zero byte. It begins with its
// kind and its size, and perhaps comments between them.
pub fn is_netpbm(bytes: [u8]) -> Bool {
  if not bytes.starts_with("P") { return false }

  var words = List<[u8]>()
  for line in bytes.split('\n') {
    for word in line.cut('#').0.words() {
      if words.size < 3 { words.push(word) }
    }

    if words.size == 3 { break }
  }

  match words {
    ["P4" | "P5" | "P6", width, height] => is_number(width) and is_number(height)
    ["P7", "WIDTH", width] => is_number(width)
    else => false
  }
}

fn is_number(word: [u8]) -> Bool { word.all(byte => byte.is_digit()) }

// All that gives away raw pixels with no header. Texts have the control characters from bell to
// carriage return, an old end-of-file mark, and a terminal's escape.
pub fn has_stray_control(text: Str) -> Bool {
  text.bytes.any(byte => byte < ' ' and byte is not 7..=13 | 26 | 27)
}
