// Chooses which lines a pupil leaves alone, so that the edits follow the teacher's passages.
import diff
import ./context
import ./cutting { Anchor }
import ./sketch { Line }

// Both versions come from one annotated file, so a line's number says that it's the same line.
// Comparing only their text could pair one function's closing bracket with another's.
pub fn anchors(before: [Line], after: [Line]) -> List<Anchor> {
  var found = List<Anchor>(), gap = Anchor { before: 0, after: 0 }
  for old_at, line in before {
    new_at = after.partition_point(other => other.number < line.number)
    if after.get(new_at)?.number != line.number { continue }

    found.append(retyped_lines(before[gap.before..old_at], after[gap.after..new_at], gap))
    found.push(Anchor { before: old_at, after: new_at })
    gap = Anchor { before: old_at + 1, after: new_at + 1 }
  }

  found + retyped_lines(before[gap.before..], after[gap.after..], gap)
}

// Finds what two versions of a passage have in common, so that a pupil needn't type it again.
fn retyped_lines(removed: [Line], added: [Line], offset: Anchor) -> List<Anchor> {
  if removed.is_empty() or added.is_empty() { return [] }

  changes = diff.items(removed.map(line => line.text), added.map(line => line.text))
  var found = List<Anchor>()
  for stretch in changes.chunks_by(change => change is :same(_, _)) {
    pairs = stretch.filter_map(change => {
      if change is :same(before, after) { Anchor { before, after } } else { none }
    })

    // A bracket that happens to match isn't worth cutting an edit in two.
    is_worth_keeping = pairs.any(pair => {
      context.is_landmark(removed[pair.before].text)
        or pair == Anchor { before: 0, after: 0 }
        or (pair.before == removed.size - 1 and pair.after == added.size - 1)
    })

    if not is_worth_keeping { continue }

    for pair in pairs {
      found.push(Anchor { before: offset.before + pair.before, after: offset.after + pair.after })
    }
  }

  found
}
