// Works out the edits that turn one version of a file into the next. A file is a list of lines.
import unicode
import ./plan { DeletionLimit }
import ./whitespace { look_of, on_paper }

// One step of a handout: find these lines, and make them read like those.
pub data Edit {
  at: Size,  // The index of the first line of `find`, once the earlier edits have been made.
  find: List<Text>,
  replacement: List<Text>,
  above: Size,         // This many lines at the top of both lists are only context.
  below: Size,         // And so are this many at the bottom.
  left_out: Size = 0,  // This many from the middle of the lines to delete aren't printed.
}

// A shortened edit prints this many of its lines to delete above those left out, and as many below.
pub const kept_per_side = 2

// The indexes, among the lines to find, of those that aren't printed.
pub data Gap { start: Int, end: Int }

fn gap_after(above: Size, left_out: Size) -> Gap {
  if left_out == 0 { return Gap { start: 0, end: 0 } }
  Gap { start: above + kept_per_side, end: above + kept_per_side + left_out }
}

// Proposes that a line of the old version lives on as a line of the new one.
pub data Anchor { before: Size, after: Size }

// A beginner can't be expected to tell two places apart by their indentation, and nobody can by the
// kind of a space.
spec fn looks_like(file: [Text], at: Int, lines: [Text]) -> Bool {
  0 <= at
    and at + lines.size <= file.size
    and every i in 0..lines.size { on_paper(file[at + i]) == on_paper(lines[i]) }
}

// What's printed of the lines could be taken for file[first..end]. Nobody counts the lines in a
// gap, so it stands for any number of them, even none.
spec fn fits(file: [Text], first: Int, end: Int, lines: [Text], gap: Gap) -> Bool {
  if not (0 <= gap.start < gap.end <= lines.size) {
    return end == first + lines.size and looks_like(file, first, lines)
  }

  resumes_at = end - (lines.size - gap.end)
  first + gap.start <= resumes_at
    and looks_like(file, first, lines[..gap.start])
    and looks_like(file, resumes_at, lines[gap.end..])
}

// What's printed of the lines fits no other first line, and no other last line.
pub spec fn fits_only_at(file: [Text], at: Int, lines: [Text], gap: Gap) -> Bool {
  every first in 0..file.size + 1 {
    every end in 0..file.size + 1 {
      if fits(file, first, end, lines, gap) { first == at and end == at + lines.size }
    }
  }
}

// The lines to find are in the file where the edit says, and nothing else there looks like them.
spec fn has_one_place(file: [Text], step: Edit) -> Bool {
  step.at + step.find.size <= file.size
    and file[step.at..step.at + step.find.size] == step.find
    and fits_only_at(file, step.at, step.find, gap_after(step.above, step.left_out))
}

// The lines that are shown as context are the same on both sides, and what's between them isn't.
// What's left out is nothing, or all but the first two and the last two of the lines to delete.
spec fn marks_its_change(step: Edit) -> Bool {
  step.above + step.below <= min(step.find.size, step.replacement.size)
    and step.find[..step.above] == step.replacement[..step.above]
    and step.find[step.find.size - step.below..]
      == step.replacement[step.replacement.size - step.below..]
    and step.find != step.replacement
    and (step.left_out == 0 or step.above + 2 + step.left_out + 2 + step.below == step.find.size)
}

// On each side, the context either reaches the file's edge, or has two lines or more, of which the
// outermost has a letter or a digit.
spec fn has_enough_context(file: [Text], step: Edit) -> Bool {
  (step.at == 0 or (step.above >= 2 and step.find.first() is some(top) and has_word(top)))
    and (step.at + step.find.size == file.size
      or (step.below >= 2 and step.find.last() is some(bottom) and has_word(bottom)))
}

pub spec fn has_word(line: Str) -> Bool {
  any c in line.chars { unicode.is_letter(c) or c.is_digit() }
}

spec fn after_edit(file: [Text], step: Edit) -> [Text] {
  if step.at + step.find.size > file.size { return file }
  file[..step.at] + step.replacement + file[step.at + step.find.size..]
}

// What a pupil has after making the edits in order.
pub spec fn after_edits(file: [Text], edits: [Edit]) -> [Text] {
  last = edits.last() else return file
  after_edit(after_edits(file, edits[..edits.size - 1]), last)
}

// Each edit has one place in the file as the pupil has it by then.
pub spec fn each_has_one_place(file: [Text], edits: [Edit]) -> Bool {
  last = edits.last() else return true
  earlier = edits[..edits.size - 1]
  each_has_one_place(file, earlier) and has_one_place(after_edits(file, earlier), last)
}

// Each edit marks just what it changes, and shows enough of the file as the pupil has it by then.
pub spec fn each_has_context(file: [Text], edits: [Edit]) -> Bool {
  last = edits.last() else return true
  earlier = edits[..edits.size - 1]
  each_has_context(file, earlier)
    and marks_its_change(last)
    and has_enough_context(after_edits(file, earlier), last)
}

pub proof fn holds_partway(file: [Text], edits: [Edit], count: Size) {
  require count <= edits.size and each_has_one_place(file, edits) and each_has_context(file, edits)

  claim each_has_one_place(file, edits[..count]) and each_has_context(file, edits[..count])
  decreases edits.size

  if count < edits.size { holds_partway(file, edits[..edits.size - 1], count) }
}

// A file as the pupil has it between two edits. Each edit searches all of it, so how each line
// looks is worked out just once.
type Draft { lines: List<Text>, looks: List<Text> }
  claim @looks.size == @lines.size and every at, line in @lines { @looks[at] == on_paper(line) }

fn Draft.new(take lines: List<Text>) -> Draft {
  claim result.lines == old lines

  Draft { looks: lines.map(line => look_of(line)), lines }
}

fn Draft.replace(edit self, start: Size, end: Size, added: [Text]) {
  require start <= end <= @lines.size

  claim @lines == (old @lines)[..start] + added + (old @lines)[end..]

  @lines.replace_range(start, end, added)
  @looks.replace_range(start, end, added.map(line => look_of(line)))
}

// Returns an edit for each stretch between anchors that differs, from the top down. The anchors
// only decide how the work is cut up: poor ones make the edits longer, and never wrong.
pub fn edits_between(
  before: [Text],
  after: [Text],
  anchors: [Anchor],
  limit: DeletionLimit? = none,
) -> List<Edit> {
  claim after_edits(before, result) == after
  claim each_has_one_place(before, result)
  claim each_has_context(before, result)

  var edits = List<Edit>(), file = Draft(before)
  var old_done: Size = 0, new_done: Size = 0
  for anchor in anchors {
    invariant file.lines == after[..new_done] + before[old_done..]
    invariant after_edits(before, edits) == file.lines and each_has_one_place(before, edits)

    is_usable = old_done <= anchor.before < before.size
      and new_done <= anchor.after < after.size
      and before[anchor.before] == after[anchor.after]
    if not is_usable { continue }

    end = new_done + anchor.before - old_done
    if make_edit(edit file, new_done, end, after[new_done..anchor.after], limit) is some(step) {
      edits.push(step)
    }

    old_done = anchor.before + 1
    new_done = anchor.after + 1
  }

  if make_edit(edit file, new_done, file.lines.size, after[new_done..], limit) is some(step) {
    edits.push(step)
  }

  edits
}

// Replaces file[start..end], and returns the edit that does so, or none if nothing changes.
fn make_edit(
  edit file: Draft,
  start: Size,
  end: Size,
  added: [Text],
  limit: DeletionLimit? = none,
) -> Edit? {
  require start <= end <= file.lines.size

  claim file.lines == (old file.lines)[..start] + added + (old file.lines)[end..]
  claim match result {
    some(step) =>
      has_one_place(old file.lines, step) and after_edit(old file.lines, step) == file.lines
    none => file.lines == old file.lines
  }

  claim if result is some(step) {
    marks_its_change(step) and has_enough_context(old file.lines, step)
  }

  if file.lines[start..end] == added { return none }

  is_long = limit is some(most) and end - start > most
  middle = if is_long { end - start - 2 * kept_per_side } else { 0 }
  Excerpt { top, bottom, left_out } = context_around(file, start, end, middle)
  step = Edit {
    at: top,
    find: copy file.lines[top..bottom],
    replacement: file.lines[top..start] + added + file.lines[end..bottom],
    above: start - top,
    below: bottom - end,
    left_out,
  }

  file.replace(start, end, added)
  step
}

const least_context = 2

// A step shows file[top..bottom], but for this many from the middle of its lines to delete.
data Excerpt { top: Size, bottom: Size, left_out: Size }

spec fn Excerpt.has_one_place(self, file: [Text], start: Size) -> Bool {
  @top <= start <= @bottom <= file.size
    and fits_only_at(file, @top, file[@top..@bottom], gap_after(start - @top, @left_out))
}

// Widens start..end until what's printed of it is found in only one place. To leave lines out never
// takes context away. If no amount of it makes up for those lines, they're printed after all.
fn context_around(file: Draft, start: Size, end: Size, left_out: Size) -> Excerpt {
  require start <= end <= file.lines.size
  require left_out == 0 or start + kept_per_side + left_out <= end

  claim terminates
  claim result.top <= start and end <= result.bottom <= file.lines.size
  claim result.top == 0 or (result.top + 2 <= start and has_word(file.lines[result.top]))
  claim result.bottom == file.lines.size
    or (result.bottom >= end + 2 and has_word(file.lines[result.bottom - 1]))
  claim result.left_out == 0 or result.left_out == left_out
  claim result.has_one_place(file.lines, start)

  top = landmark_above(file.lines, max(start - least_context + 1, 0))
  bottom = landmark_below(file.lines, min(end + least_context - 1, file.lines.size))
  in_full = widened(file, top, bottom, start, 0) else panic("a whole file has only one place")
  if left_out == 0 { return in_full }
  widened(file, in_full.top, in_full.bottom, start, left_out) else in_full
}

// Takes in landmarks until file[from..to] has only one place, or returns none if even the whole
// file has more. The lines to delete begin at `start`.
fn widened(file: Draft, from: Size, to: Size, start: Size, left_out: Size) -> Excerpt? {
  require from <= start <= to <= file.lines.size
  require left_out == 0 or start + kept_per_side + left_out <= to

  claim terminates
  claim match result {
    some(wide) => wide.top <= from
      and to <= wide.bottom <= file.lines.size
      and (wide.top == from or wide.top == 0 or has_word(file.lines[wide.top]))
      and (wide.bottom == to
        or wide.bottom == file.lines.size
        or has_word(file.lines[wide.bottom - 1]))
      and wide.left_out == left_out
      and wide.has_one_place(file.lines, start)
    none => left_out > 0
  }

  var top = from, bottom = to
  while is_repeated(file, top, bottom, gap_after(start - top, left_out)) {
    decreases file.lines.size - (bottom - top)

    if bottom - top == file.lines.size { return none }

    // Long strides keep a file with thousands of equal lines quick.
    stride = (bottom - top - left_out) / 16
    top = landmark_above(file.lines, max(top - stride, 0))
    bottom = landmark_below(file.lines, min(bottom + stride, file.lines.size))
  }

  Excerpt { top, bottom, left_out }
}

// Whether a pupil would recognize the line, unlike a blank one or a lone bracket.
pub fn is_landmark(line: Str) -> Bool {
  claim result == has_word(line)

  line.chars.any(c => unicode.is_letter(c) or c.is_digit())
}

// Returns where file[top..] starts once it takes in one more landmark, or else 0.
fn landmark_above(file: [Text], top: Size) -> Size {
  require top <= file.size

  claim result == 0 or (result < top and has_word(file[result]))

  file[..top].find_last_where(line => is_landmark(line)) else 0
}

// Returns where file[..bottom] ends once it takes in one more landmark, or else the file's size.
fn landmark_below(file: [Text], bottom: Size) -> Size {
  require bottom <= file.size

  claim result == file.size or (bottom < result < file.size and has_word(file[result - 1]))

  distance = file[bottom..].find_where(line => is_landmark(line)) else return file.size
  bottom + distance + 1
}

fn is_repeated(file: Draft, top: Size, bottom: Size, gap: Gap) -> Bool {
  require top <= bottom <= file.lines.size and 0 <= gap.start <= gap.end <= bottom - top

  claim if result and gap.start == gap.end { bottom - top < file.lines.size }
  claim if not result { fits_only_at(file.lines, top, file.lines[top..bottom], gap) }

  if gap.start == gap.end { return is_also_in(file, top, bottom, 0, file.lines.size) }

  // Any second place has another beginning above this one's ending, or the other way around.
  pause = top + gap.start
  resume = top + gap.end
  is_also_in(file, top, pause, 0, resume)
    or is_also_in(file, resume, bottom, pause, file.lines.size)
}

// Whether other lines of file[from..to] look like file[top..bottom].
fn is_also_in(file: Draft, top: Size, bottom: Size, from: Size, to: Size) -> Bool {
  require from <= top <= bottom <= to <= file.lines.size

  claim if result { bottom - top < to - from }
  claim if not result {
    every other in from..to - (bottom - top) + 1 {
      other == top or not looks_like(file.lines, other, file.lines[top..bottom])
    }
  }

  wanted = file.looks[top..bottom]
  for other in from..to - wanted.size + 1 {
    if other != top and file.looks[other..other + wanted.size] == wanted { return true }
  }

  false
}
