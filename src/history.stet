// Follows one annotated file through a course.
import ./alignment
import ./course { Course }
import ./cutting
import ./edits { Edit, after_edits, can_make_all }
import ./passages
import ./plan { DeletionLimit }
import ./sketch { Line, Source }

// What one unit does to one file. With no lines, the file isn't there.
pub type Transition {
  pub readonly before: List<Text>,
  pub readonly after: List<Text>,
  pub readonly edits: List<Edit>,
}
  claim after_edits(@before, @edits) == @after
  claim can_make_all(@before, @edits)

// A file's transitions, one for each unit of a course.
pub type History { pub readonly source: Source, pub readonly transitions: List<Transition> }
  claim every at in 1..@transitions.size { @transitions[at].before == @transitions[at - 1].after }

// Each transition goes from the file as the markers show it before that unit, to the file after it.
pub spec fn History.follows(self, source: Source, course: Course) -> Bool {
  identical(@source, source)
    and @transitions.size == course.units.size
    and every at, transition in @transitions {
      transition.before == shown_after(source, course.units[..at])
        and transition.after == shown_after(source, course.units[..at + 1])
    }
}

pub spec fn shown_after(source: Source, taught: [Text]) -> [Text] {
  passages.shown(source.readings, taught)
}

pub fn follow(source: Source, course: Course, limit: DeletionLimit?) -> History {
  claim result.follows(source, course)

  var transitions = List<Transition>()
  for at in 0..course.units.size {
    old_lines = source.lines_after(course.units[..at])
    new_lines = source.lines_after(course.units[..at + 1])
    before = texts(old_lines)
    after = texts(new_lines)
    changes = cutting.edits_between(before, after, alignment.anchors(old_lines, new_lines), limit)
    transitions.push(Transition { before, after, edits: changes })
  }

  History { source, transitions }
}

fn texts(lines: [Line]) -> List<Text> { lines.map(line => line.text) }
