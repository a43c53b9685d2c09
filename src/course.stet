// Decides whether a course can be taught.
import ./mistake { Mistake }
import ./plan { Lesson, Outline }

// Only `approve` makes one, so everything that's built comes from a course that it passed.
pub type Course {
  pub readonly name: Text,
  pub readonly lessons: List<Lesson>,
  pub readonly units: List<Text>,   // those of each lesson in turn
  pub readonly starts: List<Size>,  // how many come before each lesson, and then how many there are
}
  claim needs_come_first(@lessons)
  claim are_units_of(@units, @starts, @lessons)

spec fn are_units_of(units: [Text], starts: [Size], lessons: [Lesson]) -> Bool {
  starts.size == lessons.size + 1
    and starts[0] == 0
    and starts[lessons.size] == units.size
    and every at, lesson in lessons {
      starts[at] < starts[at + 1] <= units.size
        and starts[at + 1] == starts[at] + max(lesson.parts.size, 1)
        and (if lesson.parts.is_empty() { units[starts[at]] == lesson.name })
        and every i, part in lesson.parts { units[starts[at] + i] == part.name }
    }
}

pub spec fn needs_come_first(lessons: [Lesson]) -> Bool {
  every at, lesson in lessons {
    are_met(lesson.needs, lessons[..at])
      and every part in lesson.parts { are_met(part.needs, lessons[..at]) }
  }
}

spec fn are_met(needs: [Text], earlier: [Lesson]) -> Bool {
  every need in needs {
    any lesson in earlier { teaches(lesson, need) }
  }
}

spec fn teaches(lesson: Lesson, unit: Text) -> Bool {
  (lesson.parts.is_empty() and lesson.name == unit)
    or any part in lesson.parts { part.name == unit }
}

// How many parts of the lesson at this index are taught, or 1 if it has none.
pub fn Course.unit_count(self, at: Size) -> Size {
  require at < @lessons.size

  claim result == max(@lessons[at].parts.size, 1) and @starts[at] + result == @starts[at + 1]

  @lessons[at].unit_count()
}

pub fn approve(outline: Outline) -> Course {
  claim succeeds == needs_come_first(outline.lessons)
  claim if succeeds { result.lessons == outline.lessons }

  for at, lesson in outline.lessons {
    check_needs(outline, at, lesson.name, lesson.needs)
    for part in lesson.parts { check_needs(outline, at, part.name, part.needs) }
  }

  (units, starts) = list_units(outline.lessons)
  Course { name: outline.name, lessons: outline.lessons, units, starts }
}

fn list_units(lessons: [Lesson]) -> (List<Text>, List<Size>) {
  claim are_units_of(result.0, result.1, lessons)

  var units = List<Text>(), starts: List<Size> = [0]
  for lesson in lessons {
    units.append(lesson.units())
    starts.push(units.size)
  }

  (units, starts)
}

// The needs are those of `owner`, which is the lesson at this index or one of its parts.
fn check_needs(outline: Outline, at: Size, owner: Str, needs: [Text]) {
  require at < outline.lessons.size

  claim succeeds == are_met(needs, outline.lessons[..at])

  for need in needs {
    if not outline.lessons[..at].any(earlier => earlier.units().has(need)) {
      fail refusal(outline, owner, need)
    }
  }
}

fn refusal(outline: Outline, owner: Str, need: Text) -> Mistake {
  message = if outline.lessons.any(other => other.units().has(need)) {
    "course `{outline.name}` has `{need}` too late: `{owner}` needs it first"
  } else {
    "course `{outline.name}` skips `{need}`, which `{owner}` needs"
  }

  Mistake { file: plan.file_name, line: outline.line, message }
}

// However long the chain of "needs" that leads from a lesson to another, pupils have had that one.
// In `chain`, each lesson needs the next, which is cut off after the part that's needed.
pub proof fn no_chain_of_needs_is_broken(course: Course, at: Size, chain: [Lesson]) {
  require at < course.lessons.size and chain.size > 0 and chain[0].is_start_of(course.lessons[at])
  require every i in 1..chain.size { has_need(chain[i - 1], ends_with(chain[i])) }
  require every link in chain {
    every lesson in course.lessons {
      if teaches(lesson, ends_with(link)) { link.is_start_of(lesson) }
    }
  }

  claim every i in 1..chain.size {
    any lesson in course.lessons[..at] { chain[i].is_start_of(lesson) }
  }

  decreases chain.size

  if chain.size > 1
      and course.lessons[..at].find_where(x => teaches(x, ends_with(chain[1]))) is some(next) {
    no_chain_of_needs_is_broken(course, next, chain[1..])
  }
}

spec fn has_need(lesson: Lesson, unit: Text) -> Bool {
  lesson.needs.has(unit) or any part in lesson.parts { part.needs.has(unit) }
}

spec fn ends_with(lesson: Lesson) -> Text {
  if lesson.parts.last() is some(part) { part.name } else { lesson.name }
}
