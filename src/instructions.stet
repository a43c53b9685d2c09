// Decides what a handout tells a pupil to do to a file, apart from the words and the layout.
import ./edits { Edit, Gap, after_edits, fits_only_at, has_word }
import ./history { Transition }

pub type Instruction = create_file(List<Text>) | delete_file | change_lines(Change)

// The pupil finds `above`, `removed` and `below` in a row, and types `added` in place of `removed`.
pub data Change {
  at: Size,  // the index of the first of those lines
  above: List<Text>,
  removed: List<Text>,  // marked −
  added: List<Text>,    // marked +
  below: List<Text>,
  left_out: Size,  // This many from the middle of `removed` aren't printed.
}

// A pupil who starts with `before` can follow each instruction in turn, and ends with `after`.
pub spec fn lead_to(instructions: [Instruction], before: [Text], after: [Text]) -> Bool {
  can_follow_all(before, instructions) and after_all(before, instructions) == after
}

spec fn can_follow_all(file: [Text], instructions: [Instruction]) -> Bool {
  last = instructions.last() else return true
  earlier = instructions[..instructions.size - 1]
  can_follow_all(file, earlier) and can_follow(after_all(file, earlier), last)
}

spec fn after_all(file: [Text], instructions: [Instruction]) -> [Text] {
  last = instructions.last() else return file
  after_one(after_all(file, instructions[..instructions.size - 1]), last)
}

// The pupil only deletes what's marked − and types what's marked +.
spec fn after_one(file: [Text], instruction: Instruction) -> [Text] {
  match instruction {
    :create_file(lines) => lines
    :delete_file => []
    :change_lines(change) => {
      start = change.at + change.above.size
      if start + change.removed.size > file.size { return file }
      file[..start] + change.added + file[start + change.removed.size..]
    }
  }
}

spec fn can_follow(file: [Text], instruction: Instruction) -> Bool {
  match instruction {
    :create_file(lines) => file.is_empty() and not lines.is_empty()
    :delete_file => not file.is_empty()
    :change_lines(change) => change.removed != change.added and is_easy_to_find(file, change)
  }
}

// She has only the printed lines to go by, which include the first two and the last two to delete.
spec fn is_easy_to_find(file: [Text], change: Change) -> Bool {
  find = change.above + change.removed + change.below
  end = change.at + find.size
  gap = Gap { start: change.above.size + 2, end: change.above.size + 2 + change.left_out }
  end <= file.size
    and (change.left_out == 0 or change.left_out + 4 == change.removed.size)
    and file[change.at..end] == find
    and fits_only_at(file, change.at, find, gap)
    and (change.at == 0 or (change.above.size >= 2 and has_word(change.above[0])))
    and (end == file.size
      or (change.below.size >= 2 and has_word(change.below[change.below.size - 1])))
}

pub fn for_transition(transition: Transition) -> List<Instruction> {
  claim lead_to(result, transition.before, transition.after)

  if transition.before == transition.after { return [] }
  if transition.before.is_empty() { return [:create_file(transition.after)] }
  if transition.after.is_empty() { return [:delete_file] }

  var instructions = List<Instruction>()
  for at, each_edit in transition.edits {
    invariant lead_to(
      instructions,
      transition.before,
      after_edits(transition.before, transition.edits[..at]),
    )

    proof edits.holds_partway(transition.before, transition.edits, at + 1)
    instructions.push(:change_lines(split_up(each_edit)))
  }

  instructions
}

fn split_up(whole: Edit) -> Change {
  Change {
    at: whole.at,
    above: whole.find[..whole.above],
    removed: whole.find[whole.above..whole.find.size - whole.below],
    added: whole.replacement[whole.above..whole.replacement.size - whole.below],
    below: whole.find[whole.find.size - whole.below..],
    left_out: whole.left_out,
  }
}
