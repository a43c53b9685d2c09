// Why a version that gets a warning is never shown.
part of warnings

import ../passages { Reading }

// Pupils have had its own unit and its passage's first, and none of the lower ones.
spec fn is_due(version: Version, taught: [Text]) -> Bool {
  taught.has(version.unit)
    and (if version.added_by is some(unit) { taught.has(unit) })
    and every unit in version.leaves_with { not taught.has(unit) }
}

spec fn is_never_due(version: Version, taught: [Text]) -> Bool {
  every count in 0..taught.size + 1 { not is_due(version, taught[..count]) }
}

proof fn is_lost(version: Version, file: [Reading], taught: [Text]) {
  require version.is_marked(file) and is_never_due(version, taught)

  claim passages.is_never_shown(file, version.line - 1, taught)
}
