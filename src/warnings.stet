// Finds the versions of a passage that pupils never get, though the course teaches their lessons.
part proofs/warnings

import ./course { Course }
import ./passages
import ./sketch { Source, Version }

pub data Warning { file: Text, line: Size, lesson: Text, cause: Cause }

pub type Cause =
  | skipped(Text)       // the lesson that adds the passage
  | taught_first(Text)  // a lesson that changes or removes the passage lower down

pub Warning is Shown {
  fn text(self) -> Text {
    reason = match @cause {
      :skipped(lesson) => "the course skips `{lesson}`"
      :taught_first(lesson) => "`{lesson}` is taught first"
    }

    "warning: {@file}:{@line}: the version for `{@lesson}` is never shown, as {reason}"
  }
}

// They're in the order of the file's lines.
pub fn lost_versions(source: Source, course: Course) -> List<Warning> {
  // No starter and no solution has a line of a version that's named here.
  claim every warning in result {
    warning.file == source.name
      and warning.lesson == passages.lesson_of(source.readings, warning.line - 1)
      and passages.is_never_shown(source.readings, warning.line - 1, course.units)
  }

  var found = List<Warning>()
  for version in source.versions {
    cause = why_lost(version, course.units) else continue
    proof is_lost(version, source.readings, course.units)
    found.push(Warning { file: source.name, line: version.line, lesson: version.lesson, cause })
  }

  found
}

fn why_lost(version: Version, taught: [Text]) -> Cause? {
  claim if result is not none { is_never_due(version, taught) }

  at = try taught.find(version.lesson)
  if version.added_by is some(lesson) and not taught.has(lesson) { return :skipped(lesson) }
  :taught_first(try taught[..at].first_where(lesson => version.leaves_with.has(lesson)))
}
