// Decides what a handout tells a pupil to do to a file, apart from the words and the layout.
import ./edits { Edit, after_edit, after_edits, can_make }
import ./history { Transition }

pub type Instruction = create_file(List<Text>) | delete_file | change_lines(Edit)

// A pupil who starts with `before` can follow each instruction in turn, and ends with `after`.
pub spec fn lead_to(instructions: [Instruction], before: [Text], after: [Text]) -> Bool {
  can_follow_all(before, instructions) and after_all(before, instructions) == after
}

spec fn can_follow_all(file: [Text], instructions: [Instruction]) -> Bool {
  last = instructions.last() else return true
  earlier = instructions[..instructions.size - 1]
  can_follow_all(file, earlier) and can_follow(after_all(file, earlier), last)
}

spec fn after_all(file: [Text], instructions: [Instruction]) -> [Text] {
  last = instructions.last() else return file
  after_one(after_all(file, instructions[..instructions.size - 1]), last)
}

spec fn after_one(file: [Text], instruction: Instruction) -> [Text] {
  match instruction {
    :create_file(lines) => lines
    :delete_file => []
    :change_lines(step) => after_edit(file, step)
  }
}

spec fn can_follow(file: [Text], instruction: Instruction) -> Bool {
  match instruction {
    :create_file(lines) => file.is_empty() and not lines.is_empty()
    :delete_file => not file.is_empty()
    :change_lines(step) => can_make(file, step)
  }
}

pub fn for_transition(transition: Transition) -> List<Instruction> {
  claim lead_to(result, transition.before, transition.after)

  before = transition.before
  if before == transition.after { return [] }
  if before.is_empty() { return [:create_file(transition.after)] }
  if transition.after.is_empty() { return [:delete_file] }

  var instructions = List<Instruction>()
  for at, step in transition.edits {
    invariant lead_to(instructions, before, after_edits(before, transition.edits[..at]))

    instructions.push(:change_lines(step))
  }

  instructions
}
