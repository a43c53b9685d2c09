// Cuts the difference between two versions of a file into edits.
import ./context { Draft, Excerpt, context_around }
import ./edits {
  Edit, after_edit, after_edits, each_has_context, each_has_one_place, has_enough_context,
  has_one_place, kept_per_side, marks_its_change,
}
import ./plan { DeletionLimit }

// Proposes that a line of the old version lives on as a line of the new one.
pub data Anchor { before: Size, after: Size }

// Returns an edit for each stretch between anchors that differs, from the top down. The anchors
// only decide how the work is cut up: poor ones make the edits longer, and never wrong.
pub fn edits_between(
  before: [Text],
  after: [Text],
  anchors: [Anchor],
  limit: DeletionLimit? = none,
) -> List<Edit> {
  claim after_edits(before, result) == after
  claim each_has_one_place(before, result)
  claim each_has_context(before, result)

  var edits = List<Edit>(), file = Draft(before)
  var old_done: Size = 0, new_done: Size = 0
  for anchor in anchors {
    invariant file.lines == after[..new_done] + before[old_done..]
    invariant after_edits(before, edits) == file.lines and each_has_one_place(before, edits)

    is_usable = old_done <= anchor.before < before.size
      and new_done <= anchor.after < after.size
      and before[anchor.before] == after[anchor.after]
    if not is_usable { continue }

    end = new_done + anchor.before - old_done
    if make_edit(edit file, new_done, end, after[new_done..anchor.after], limit) is some(step) {
      edits.push(step)
    }

    old_done = anchor.before + 1
    new_done = anchor.after + 1
  }

  if make_edit(edit file, new_done, file.lines.size, after[new_done..], limit) is some(step) {
    edits.push(step)
  }

  edits
}

// Replaces file[start..end], and returns the edit that does so, or none if nothing changes.
fn make_edit(
  edit file: Draft,
  start: Size,
  end: Size,
  added: [Text],
  limit: DeletionLimit? = none,
) -> Edit? {
  require start <= end <= file.lines.size

  claim file.lines == (old file.lines)[..start] + added + (old file.lines)[end..]
  claim match result {
    some(step) =>
      has_one_place(old file.lines, step) and after_edit(old file.lines, step) == file.lines
    none => file.lines == old file.lines
  }

  claim if result is some(step) {
    marks_its_change(step) and has_enough_context(old file.lines, step)
  }

  if file.lines[start..end] == added { return none }

  is_long = limit is some(most) and end - start > most
  middle = if is_long { end - start - 2 * kept_per_side } else { 0 }
  Excerpt { top, bottom, left_out } = context_around(file, start, end, middle)
  step = Edit {
    at: top,
    find: copy file.lines[top..bottom],
    replacement: file.lines[top..start] + added + file.lines[end..bottom],
    above: start - top,
    below: bottom - end,
    left_out,
  }

  file.replace(start, end, added)
  step
}
