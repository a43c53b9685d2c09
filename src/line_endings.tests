expect lines_of("\u{feff}a\r\nb\rc\n\nd\r").join("|") == "a|b|c||d"

test "a text has the lines that it would have if they all ended in LF" {
  var texts: List<Text> = [""]
  for _ in 0..7 {
    for text in texts {
      unified = text.replace("\r\n", "\n").replace("\r", "\n")
      expect (text, lines_of(text)) == (text, unified.lines())
    }

    texts = texts.flat_map(text => ["\r", "\n", "a", "\u{feff}"].map(next => "{text}{next}"))
  }
}
