// Why a version that gets a warning is never shown.
part of warnings

import ../markers { Reading }

spec fn is_never_due(version: Version, taught: [Text]) -> Bool {
  every count in 0..taught.size + 1 { not version.is_due(taught[..count]) }
}

proof fn is_lost(version: Version, file: [Reading], taught: [Text]) {
  require version.is_marked(file) and is_never_due(version, taught)

  claim passages.is_never_shown(file, version.line - 1, taught)

  prove every count in 0..taught.size + 1 {
    every line in 0..file.size {
      if passages.is_in_version(file, version.line - 1, line) {
        not passages.is_shown(file, line, taught[..count])
      }
    }
  } by {
    if passages.is_in_version(file, version.line - 1, line)
        and passages.is_shown(file, line, taught[..count]) {
      sketch.shown_version_is_due(version, file, line, taught[..count])
    }
  }
}
