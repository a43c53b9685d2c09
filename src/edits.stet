// What an edit is, and what it must satisfy for a pupil to follow it. A file is a list of lines.
import unicode
import ./whitespace { on_paper }

// One step of a handout. The pupil finds `above`, `removed` and `below` in a row, and types `added`
// in place of `removed`. The indexes are in her file, once she has made the earlier edits.
pub data Edit {
  at: Size,  // the index of the first line to find
  above: List<Text>,
  removed: List<Text>,  // marked −
  added: List<Text>,    // marked +
  below: List<Text>,
  gap: Gap? = none,
}

// The lines of the file that a shortened step doesn't print, from the middle of those to delete.
pub data Gap { start: Size, end: Size }

// What a pupil has after making the edits in order.
pub spec fn after_edits(file: [Text], edits: [Edit]) -> [Text] {
  last = edits.last() else return file
  after_edit(after_edits(file, edits[..edits.size - 1]), last)
}

// She only deletes what's marked − and types what's marked +.
pub spec fn after_edit(file: [Text], step: Edit) -> [Text] {
  start = step.at + step.above.size
  if start + step.removed.size > file.size { return file }
  file[..start] + step.added + file[start + step.removed.size..]
}

// She can follow each edit in the file as she has it by then.
pub spec fn can_make_all(file: [Text], edits: [Edit]) -> Bool {
  last = edits.last() else return true
  earlier = edits[..edits.size - 1]
  can_make_all(file, earlier) and can_make(after_edits(file, earlier), last)
}

pub spec fn can_make(file: [Text], step: Edit) -> Bool {
  step.removed != step.added
    and hides_only_middle(step)
    and has_one_place(file, step)
    and has_enough_context(file, step)
}

// What's left out is nothing, or all but the first two and the last two of the lines to delete.
spec fn hides_only_middle(step: Edit) -> Bool {
  start = step.at + step.above.size
  if step.gap is some(gap) {
    start + 2 == gap.start and gap.start < gap.end and gap.end + 2 == start + step.removed.size
  }
}

// The lines to find are in the file where the edit says, and nothing else there looks like them.
spec fn has_one_place(file: [Text], step: Edit) -> Bool {
  find = step.above + step.removed + step.below
  end = step.at + find.size
  end <= file.size and file[step.at..end] == find and fits_only_there(file, step.at, end, step.gap)
}

// On each side, the context either reaches the file's edge, or has two lines or more, of which the
// outermost has a letter or a digit.
spec fn has_enough_context(file: [Text], step: Edit) -> Bool {
  end = step.at + step.above.size + step.removed.size + step.below.size
  (step.at == 0 or (step.above.size >= 2 and has_word(step.above[0])))
    and (end == file.size or (step.below.size >= 2 and has_word(step.below[step.below.size - 1])))
}

pub spec fn has_word(line: Str) -> Bool {
  any c in line.chars { unicode.is_letter(c) or c.is_digit() }
}

// What's printed of file[top..bottom] fits no other first line, and no other last line.
pub spec fn fits_only_there(file: [Text], top: Int, bottom: Int, gap: Gap?) -> Bool {
  is_excerpt(file, top, bottom, gap) and every first in 0..file.size + 1 {
    every end in 0..file.size + 1 {
      if fits(file, top, bottom, gap, first, end) { first == top and end == bottom }
    }
  }
}

spec fn is_excerpt(file: [Text], top: Int, bottom: Int, gap: Gap?) -> Bool {
  0 <= top <= bottom <= file.size
    and if gap is some(hidden) { top <= hidden.start < hidden.end <= bottom }
}

// What's printed of file[top..bottom] could be taken for file[first..end]. Nobody counts the lines
// in a gap, so it stands for any number of them, even none.
spec fn fits(file: [Text], top: Int, bottom: Int, gap: Gap?, first: Int, end: Int) -> Bool {
  require is_excerpt(file, top, bottom, gap)

  match gap {
    none => end - first == bottom - top and looks_like(file, first, file[top..bottom])
    some(hidden) => {
      resumes_at = end - (bottom - hidden.end)
      first + (hidden.start - top) <= resumes_at
        and looks_like(file, first, file[top..hidden.start])
        and looks_like(file, resumes_at, file[hidden.end..bottom])
    }
  }
}

// A beginner can't be expected to tell two places apart by their indentation, and nobody can by the
// kind of a space.
pub spec fn looks_like(file: [Text], at: Int, lines: [Text]) -> Bool {
  0 <= at
    and at + lines.size <= file.size
    and every i in 0..lines.size { on_paper(file[at + i]) == on_paper(lines[i]) }
}
