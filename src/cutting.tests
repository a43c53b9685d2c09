import ./context { lines, to_find }

test "a new file has nothing to find, and an unchanged one has no edits" {
  expect edits_between([], ["a"], [])
    == [Edit { at: 0, above: [], removed: [], added: ["a"], below: [] }]
  expect edits_between(["a"], ["a"], []).is_empty()
}

test "anchors cut the work into edits, and a later one's context has the earlier ones made" {
  edits = edits_between(lines("a|b|c"), lines("x|b|y"), [Anchor { before: 1, after: 1 }])
  expect edits.map(step => to_find(step).join("|")) == ["a|b|c", "x|b|c"]
}

// With so few lines, generated files repeat themselves a lot.
table Sample | text: Str {
  call       | "a()"
  indented   | "  a()"
  other      | "b()"
  bracket    | "}"
  blank      | ""
}

test "a pupil who searches for each edit's lines ends with the new version" (
  old_lines: List<Sample>,
  new_lines: List<Sample>,
  pairs: List<(u8, u8)>,
) {
  before = old_lines.map(line => "{line.text}")
  after = new_lines.map(line => "{line.text}")
  anchors = pairs.map(((i, j)) => Anchor { before: i % 16, after: j % 16 })
  var file = copy before
  for step in edits_between(before, after, anchors) {
    find = to_find(step)
    var places = List<Int>()
    for at in 0..=file.size - find.size {
      here = file[at..at + find.size]
      if here.map(line => line.trim()) == find.map(line => line.trim()) { places.push(at) }
    }

    expect places == [step.at]
    expect step.removed != step.added
    file = file[..step.at] + step.above + step.added + step.below + file[step.at + find.size..]
  }

  expect file == after
}
