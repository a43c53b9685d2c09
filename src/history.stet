// Follows one annotated file through a course.
import ./alignment
import ./course { Course }
import ./edits { Edit, after_edits, each_has_context, each_has_one_place }
import ./passages
import ./plan { DeletionLimit }
import ./sketch { Line, Source }

// What one unit does to one file. A version with no lines is a file that isn't there.
pub type Step {
  pub readonly starter: List<Text>,
  pub readonly solution: List<Text>,
  pub readonly edits: List<Edit>,
}
  claim after_edits(@starter, @edits) == @solution
  claim each_has_one_place(@starter, @edits)
  claim each_has_context(@starter, @edits)

// A file's steps, one for each unit of a course.
pub type History { pub readonly source: Source, pub readonly steps: List<Step> }
  claim every at in 1..@steps.size { @steps[at].starter == @steps[at - 1].solution }

// Each step goes from the file as the markers show it before that unit, to the file after it.
pub spec fn History.follows(self, source: Source, course: Course) -> Bool {
  identical(@source, source) and @steps.size == course.units.size and every at, step in @steps {
    step.starter == shown_after(source, course.units[..at])
      and step.solution == shown_after(source, course.units[..at + 1])
  }
}

pub spec fn shown_after(source: Source, taught: [Text]) -> [Text] {
  passages.shown(source.readings, taught)
}

pub fn follow(source: Source, course: Course, limit: DeletionLimit?) -> History {
  claim result.follows(source, course)

  var steps = List<Step>()
  for at in 0..course.units.size {
    before = version(source, course.units[..at])
    after = version(source, course.units[..at + 1])
    starter = texts(before)
    solution = texts(after)
    changes = edits.edits_between(starter, solution, alignment.anchors(before, after), limit)
    steps.push(Step { starter, solution, edits: changes })
  }

  History { source, steps }
}

fn version(source: Source, taught: [Text]) -> List<Line> {
  // Nothing is given away early, and nothing outstays the unit that takes it away.
  claim every line in result {
    (every name in line.arrives_with { taught.has(name) })
      and every name in taught { not line.leaves_with.has(name) }
  }

  claim result.map(line => line.text) == shown_after(source, taught)

  source.lines_after(taught)
}

fn texts(lines: [Line]) -> List<Text> { lines.map(line => line.text) }
