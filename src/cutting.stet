// Cuts the difference between two versions of a file into edits.
import ./context { Draft, Excerpt, context_around }
import ./edits { Edit, Gap, after_edit, after_edits, can_make, can_make_all }
import ./plan { DeletionLimit }

// Proposes that a line of the old version lives on as a line of the new one.
pub data Anchor { before: Size, after: Size }

// Returns an edit for each stretch between anchors that differs, from the top down. The anchors
// only decide how the work is cut up: poor ones make the edits longer, and never wrong.
pub fn edits_between(
  before: [Text],
  after: [Text],
  anchors: [Anchor],
  limit: DeletionLimit? = none,
) -> List<Edit> {
  claim after_edits(before, result) == after
  claim can_make_all(before, result)

  var edits = List<Edit>(), file = Draft(before)
  var old_done: Size = 0, new_done: Size = 0
  for anchor in anchors {
    invariant file.lines == after[..new_done] + before[old_done..]
    invariant after_edits(before, edits) == file.lines and can_make_all(before, edits)

    is_usable = old_done <= anchor.before < before.size
      and new_done <= anchor.after < after.size
      and before[anchor.before] == after[anchor.after]
    if not is_usable { continue }

    end = new_done + anchor.before - old_done
    if make_edit(edit file, new_done, end, after[new_done..anchor.after], limit) is some(step) {
      edits.push(step)
    }

    old_done = anchor.before + 1
    new_done = anchor.after + 1
  }

  if make_edit(edit file, new_done, file.lines.size, after[new_done..], limit) is some(step) {
    edits.push(step)
  }

  edits
}

// Replaces file[start..end], and returns the edit that does so, or none if nothing changes.
fn make_edit(
  edit file: Draft,
  start: Size,
  end: Size,
  added: [Text],
  limit: DeletionLimit?,
) -> Edit? {
  require start <= end <= file.lines.size

  claim file.lines == (old file.lines)[..start] + added + (old file.lines)[end..]
  claim match result {
    some(step) => can_make(old file.lines, step) and after_edit(old file.lines, step) == file.lines
    none => file.lines == old file.lines
  }

  if file.lines[start..end] == added { return none }

  Excerpt { top, bottom, gap } = context_around(file, start, end, middle_of(start, end, limit))
  step = Edit {
    at: top,
    above: file.lines[top..start],
    removed: file.lines[start..end],
    added,
    below: file.lines[end..bottom],
    gap,
  }

  file.replace(start, end, added)
  step
}

// A shortened edit prints this many of its lines to delete above its gap, and as many below.
const kept_per_side = 2

// The lines that `shorten:` would leave out of those to delete.
fn middle_of(start: Size, end: Size, limit: DeletionLimit?) -> Gap? {
  most = try limit
  if end - start <= most { return none }
  Gap { start: start + kept_per_side, end: end - kept_per_side }
}
