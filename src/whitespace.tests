test "on paper every space is a plain one, and none shows at a line's ends" {
  space = each("\u{a0}", "\u{1680}", "\u{2003}", "\u{202f}", "\u{205f}", "\u{3000}")
  expect look_of("{space} \té({space}1,{space}{space}2) {space}") == "é( 1,  2)"
  expect look_of(space) == ""
}

expect look_of("\u{feff} a\u{200b}b \u{200b}") == "ab"

test "an ASCII line loses only the spaces at its ends" (bytes: List<u8>) {
  line = bytes.map(byte => byte % 0x80).utf8_lossy()
  expect look_of(line) == line.trim() and look_of("\u{a0}{line}") == line.trim()
}

test "a tab inside a line, a second space and a look-alike letter do tell lines apart" {
  expect look_of(each("a\tb", "a  b", "\u{430} b")) != look_of("a b")
}
