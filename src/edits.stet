// What an edit is, and what it must satisfy for a pupil to follow it. A file is a list of lines.
import unicode
import ./whitespace { on_paper }

// One step of a handout: find these lines, and make them read like those.
pub data Edit {
  at: Size,  // The index of the first line of `find`, once the earlier edits have been made.
  find: List<Text>,
  replacement: List<Text>,
  above: Size,         // This many lines at the top of both lists are only context.
  below: Size,         // And so are this many at the bottom.
  left_out: Size = 0,  // This many from the middle of the lines to delete aren't printed.
}

// A shortened edit prints this many of its lines to delete above those left out, and as many below.
pub const kept_per_side = 2

// The indexes, among the lines to find, of those that aren't printed.
pub data Gap { start: Int, end: Int }

pub fn gap_after(above: Size, left_out: Size) -> Gap {
  if left_out == 0 { return Gap { start: 0, end: 0 } }
  Gap { start: above + kept_per_side, end: above + kept_per_side + left_out }
}

// A beginner can't be expected to tell two places apart by their indentation, and nobody can by the
// kind of a space.
pub spec fn looks_like(file: [Text], at: Int, lines: [Text]) -> Bool {
  0 <= at
    and at + lines.size <= file.size
    and every i in 0..lines.size { on_paper(file[at + i]) == on_paper(lines[i]) }
}

// What's printed of the lines could be taken for file[first..end]. Nobody counts the lines in a
// gap, so it stands for any number of them, even none.
spec fn fits(file: [Text], first: Int, end: Int, lines: [Text], gap: Gap) -> Bool {
  if not (0 <= gap.start < gap.end <= lines.size) {
    return end == first + lines.size and looks_like(file, first, lines)
  }

  resumes_at = end - (lines.size - gap.end)
  first + gap.start <= resumes_at
    and looks_like(file, first, lines[..gap.start])
    and looks_like(file, resumes_at, lines[gap.end..])
}

// What's printed of the lines fits no other first line, and no other last line.
pub spec fn fits_only_at(file: [Text], at: Int, lines: [Text], gap: Gap) -> Bool {
  every first in 0..file.size + 1 {
    every end in 0..file.size + 1 {
      if fits(file, first, end, lines, gap) { first == at and end == at + lines.size }
    }
  }
}

// The lines to find are in the file where the edit says, and nothing else there looks like them.
pub spec fn has_one_place(file: [Text], step: Edit) -> Bool {
  step.at + step.find.size <= file.size
    and file[step.at..step.at + step.find.size] == step.find
    and fits_only_at(file, step.at, step.find, gap_after(step.above, step.left_out))
}

// The lines that are shown as context are the same on both sides, and what's between them isn't.
// What's left out is nothing, or all but the first two and the last two of the lines to delete.
pub spec fn marks_its_change(step: Edit) -> Bool {
  step.above + step.below <= min(step.find.size, step.replacement.size)
    and step.find[..step.above] == step.replacement[..step.above]
    and step.find[step.find.size - step.below..]
      == step.replacement[step.replacement.size - step.below..]
    and step.find != step.replacement
    and (step.left_out == 0 or step.above + 2 + step.left_out + 2 + step.below == step.find.size)
}

// On each side, the context either reaches the file's edge, or has two lines or more, of which the
// outermost has a letter or a digit.
pub spec fn has_enough_context(file: [Text], step: Edit) -> Bool {
  (step.at == 0 or (step.above >= 2 and step.find.first() is some(top) and has_word(top)))
    and (step.at + step.find.size == file.size
      or (step.below >= 2 and step.find.last() is some(bottom) and has_word(bottom)))
}

pub spec fn has_word(line: Str) -> Bool {
  any c in line.chars { unicode.is_letter(c) or c.is_digit() }
}

pub spec fn after_edit(file: [Text], step: Edit) -> [Text] {
  if step.at + step.find.size > file.size { return file }
  file[..step.at] + step.replacement + file[step.at + step.find.size..]
}

// What a pupil has after making the edits in order.
pub spec fn after_edits(file: [Text], edits: [Edit]) -> [Text] {
  last = edits.last() else return file
  after_edit(after_edits(file, edits[..edits.size - 1]), last)
}

// Each edit has one place in the file as the pupil has it by then.
pub spec fn each_has_one_place(file: [Text], edits: [Edit]) -> Bool {
  last = edits.last() else return true
  earlier = edits[..edits.size - 1]
  each_has_one_place(file, earlier) and has_one_place(after_edits(file, earlier), last)
}

// Each edit marks just what it changes, and shows enough of the file as the pupil has it by then.
pub spec fn each_has_context(file: [Text], edits: [Edit]) -> Bool {
  last = edits.last() else return true
  earlier = edits[..edits.size - 1]
  each_has_context(file, earlier)
    and marks_its_change(last)
    and has_enough_context(after_edits(file, earlier), last)
}

pub proof fn holds_partway(file: [Text], edits: [Edit], count: Size) {
  require count <= edits.size and each_has_one_place(file, edits) and each_has_context(file, edits)

  claim each_has_one_place(file, edits[..count]) and each_has_context(file, edits[..count])
  decreases edits.size

  if count < edits.size { holds_partway(file, edits[..edits.size - 1], count) }
}
