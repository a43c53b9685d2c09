// Finds the versions of a passage that pupils never get, though the course teaches their lessons.
import ./course { Course }
import ./sketch { Source, Version }

pub data Warning { file: Text, line: Size, lesson: Text, cause: Cause }

pub type Cause =
  | skipped(Text)       // the lesson that adds the passage
  | taught_first(Text)  // a lesson that changes or removes the passage lower down

pub Warning is Shown {
  fn text(self) -> Text {
    reason = match @cause {
      :skipped(lesson) => "the course skips `{lesson}`"
      :taught_first(lesson) => "`{lesson}` is taught first"
    }

    "warning: {@file}:{@line}: the version for `{@lesson}` is never shown, as {reason}"
  }
}

// They're in the order of the file's lines.
pub fn lost_versions(source: Source, course: Course) -> List<Warning> {
  taught = course.lessons.map(lesson => lesson.name)
  var found = List<Warning>()
  for version in source.versions {
    cause = why_lost(version, taught) else continue
    found.push(Warning { file: source.name, line: version.line, lesson: version.lesson, cause })
  }

  found
}

fn why_lost(version: Version, taught: [Text]) -> Cause? {
  at = try taught.find(version.lesson)
  if version.added_by is some(lesson) and not taught.has(lesson) { return :skipped(lesson) }
  :taught_first(try taught[..at].first_where(lesson => version.leaves_with.has(lesson)))
}
