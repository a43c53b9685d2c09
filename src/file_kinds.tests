// There are more in slips.tests, encodings.tests, pictures.tests and copies.tests.

fn kind(text: Str) -> Str {
  match kind_of(text, Map.of_pairs([("b", "b")])) {
    :annotated(_) => "annotated"
    :unmarked => "unmarked"
    :misencoded => "misencoded"
  }
}

test "the less a file is like a text, the more a line has to show" {
  lines = ["// @@match logic", "// @@ | x", "// @2 add b", "// @@ add b"]
  (start, kinds) = each(
    ("x", "unmarked annotated annotated annotated"),
    ("\u{1}", "unmarked unmarked annotated annotated"),
    ("P5 4 2 255", "unmarked unmarked unmarked misencoded"),
    ("\u{0}\u{0}\u{0}\u{1}\u{1}\u{0}\u{0}\u{0}", "unmarked unmarked unmarked misencoded"),
  )
  expect lines.map(line => "{kind("{start}\n{line}\n")}").join(" ") == kinds
}
