// Finds the versions of a passage that pupils never get, though the course teaches their units.
part proofs/warnings

import ./course { Course }
import ./passages
import ./sketch { Source, Version }

pub data Warning { file: Text, line: Size, unit: Text, cause: Cause }

pub type Cause =
  | skipped(Text)       // the unit that adds the passage
  | taught_first(Text)  // a unit that changes or removes the passage lower down

pub Warning is Shown {
  fn text(self) -> Text {
    reason = match @cause {
      :skipped(unit) => "the course skips `{unit}`"
      :taught_first(unit) => "`{unit}` is taught first"
    }

    "warning: {@file}:{@line}: the version for `{@unit}` is never shown, as {reason}"
  }
}

// They're in the order of the file's lines.
pub fn lost_versions(source: Source, course: Course) -> List<Warning> {
  // No starter and no solution has a line of a version that's named here.
  claim every warning in result {
    warning.file == source.name
      and warning.unit == passages.unit_of(source.readings, warning.line - 1)
      and passages.is_never_shown(source.readings, warning.line - 1, course.units)
  }

  var found = List<Warning>()
  for version in source.versions {
    cause = why_lost(version, course.units) else continue
    proof is_lost(version, source.readings, course.units)
    found.push(Warning { file: source.name, line: version.line, unit: version.unit, cause })
  }

  found
}

fn why_lost(version: Version, taught: [Text]) -> Cause? {
  claim if result is not none { is_never_due(version, taught) }

  at = try taught.find(version.unit)
  if version.added_by is some(unit) and not taught.has(unit) { return :skipped(unit) }
  :taught_first(try taught[..at].first_where(unit => version.leaves_with.has(unit)))
}
