// Decides whether a course can be taught.
import ./mistake { Mistake }
import ./plan { Lesson, Outline }

// Only `approve` makes one, so everything that's built comes from a course that it passed.
pub type Course { pub readonly name: Text, pub readonly lessons: List<Lesson> }
  claim needs_come_first(@lessons)

pub spec fn needs_come_first(lessons: [Lesson]) -> Bool {
  every at, lesson in lessons {
    every need in lesson.needs {
      any earlier in 0..at { lessons[earlier].name == need }
    }
  }
}

pub fn approve(outline: Outline) -> Course {
  claim succeeds == needs_come_first(outline.lessons)
  claim if succeeds { result.lessons == outline.lessons }

  for at, lesson in outline.lessons {
    for need in lesson.needs {
      if not outline.lessons[..at].any(earlier => earlier.name == need) {
        fail refusal(outline, lesson, need)
      }
    }
  }

  Course { name: outline.name, lessons: outline.lessons }
}

fn refusal(outline: Outline, lesson: Lesson, need: Str) -> Mistake {
  message = if outline.lessons.any(other => other.name == need) {
    "course `{outline.name}` has `{need}` too late: `{lesson.name}` needs it first"
  } else {
    "course `{outline.name}` skips `{need}`, which `{lesson.name}` needs"
  }

  Mistake { file: plan.file_name, line: outline.line, message }
}

// However long the chain of "needs" that leads from a lesson to another, pupils have had that one.
// In `chain`, each lesson needs the next.
pub proof fn no_chain_of_needs_is_broken(course: Course, at: Size, chain: [Lesson]) {
  require at < course.lessons.size and chain.size > 0 and chain[0] == course.lessons[at]
  require every i in 1..chain.size { chain[i - 1].needs.has(chain[i].name) }
  require every link in chain {
    every lesson in course.lessons {
      if lesson.name == link.name { lesson == link }
    }
  }

  claim every i in 1..chain.size { course.lessons[..at].has(chain[i]) }
  decreases chain.size

  if chain.size > 1
      and course.lessons[..at].find_where(x => x.name == chain[1].name) is some(next) {
    no_chain_of_needs_is_broken(course, next, chain[1..])
  }
}
