// Guesses what a file says if it isn't plain UTF-8. Markers are ASCII apart from units' names, so
// only the ASCII in a guess can be trusted.

// Where an ASCII character's byte is among the bytes of that character. The others are zeros.
table Encoding | width: Size | ascii_at: Size {
  single_byte  | 1           | 0
  utf16_little | 2           | 0
  utf16_big    | 2           | 1
  utf32_little | 4           | 0
  utf32_big    | 4           | 3
}

// The file's text in each encoding that it could be in. A picture is in none.
pub fn decodings(bytes: [u8]) -> List<Text> {
  Encoding.all.filter_map(encoding => encoding.decode(bytes))
}

// Every text in which a well-formed marker may stand. Each decoding starts at its first ASCII, so
// that a byte order mark doesn't spoil a marker on the first line.
pub fn guesses(bytes: [u8]) -> List<Text> {
  var texts = List<Text>()
  for text in decodings(bytes) {
    start = text.bytes.find_where(byte => byte < 0x80) else continue
    texts.push(text[start..])
  }

  texts.push(ascii_in(bytes))
  texts
}

// What's left to read of a damaged file, or of a mix of encodings.
pub fn ascii_in(bytes: [u8]) -> Text { bytes.filter(byte => 0 < byte < 0x80).utf8_lossy() }

// One letter stands for every character beyond ASCII. Returns none if there's a control character
// that text doesn't have, as there is in any picture.
fn Encoding.decode(self, bytes: [u8]) -> Text? {
  var text = ""
  for code in bytes.chunks(@width) {
    byte = code.get(@ascii_at) else break
    if code.size == 4 and not code.has(0) { return none }  // No character is that large.

    is_ascii = byte < 0x80 and code.sum(each_byte => Int(each_byte)) == byte
    if not is_ascii {
      text.add("ë")
    } else if byte < ' ' and not byte.is_space() {
      return none
    } else {
      text.push(byte)
    }
  }

  text
}
