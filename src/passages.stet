// What the markers mean, as README.md has it, for claims to use. It looks only at where each marker
// stands, and shares no code with the parser that it checks. A marker or a line is an index.
import ./markers { Marker }

// A line of a file that's accepted: the code that pupils may get, or a marker with its unit's full
// name.
pub type Reading = code(Text) | marker(Marker)

// How many passages are open just above this line.
pub spec fn depth(file: [Reading], line: Int) -> Int {
  if line <= 0 or line > file.size { return 0 }
  depth(file, line - 1) + match file[line - 1] {
    :marker(:start | :add(_)) => 1
    :marker(:end | :remove(_)) => -1
    else => 0
  }
}

// The passage that's this deep isn't closed between these two lines.
pub spec fn stays_open(file: [Reading], level: Int, from: Int, to: Int) -> Bool {
  every line in from..to + 1 { depth(file, line) >= level }
}

// The passage that's this deep gets no new version between these two lines.
pub spec fn stays_unchanged(file: [Reading], level: Int, from: Int, to: Int) -> Bool {
  every line in from..to {
    not (file.get(line) is some(:marker(:change(_))) and depth(file, line) == level)
  }
}

// The line is in the passage that this marker adds, or in the version that it begins.
pub spec fn brings(file: [Reading], marker: Int, line: Int) -> Bool {
  level = depth(file, marker + 1)
  marker < line
    and level > 0
    and stays_open(file, level, marker + 1, line)
    and match file.get(marker) {
      some(:marker(:add(_))) => true
      some(:marker(:change(_))) => stays_unchanged(file, level, marker + 1, line)
      else => false
    }
}

// The line is in the passage that this marker changes or removes, and above the marker.
pub spec fn takes_away(file: [Reading], marker: Int, line: Int) -> Bool {
  line < marker
    and file.get(marker) is some(:marker(:change(_) | :remove(_)))
    and stays_open(file, depth(file, marker), line, marker)
}

// The line is code in the one version that this marker begins.
pub spec fn is_in_version(file: [Reading], marker: Int, line: Int) -> Bool {
  file.get(line) is some(:code(_))
    and brings(file, marker, line)
    and stays_unchanged(file, depth(file, marker + 1), marker + 1, line)
}

pub spec fn unit_of(file: [Reading], marker: Int) -> Text {
  match file.get(marker) {
    some(:marker(:add(unit) | :change(unit) | :remove(unit))) => unit
    else => ""
  }
}

// Pupils have had every unit that brings the line, and none that takes it away.
pub spec fn is_shown(file: [Reading], line: Int, taught: [Text]) -> Bool {
  every marker in 0..file.size {
    (if brings(file, marker, line) { taught.has(unit_of(file, marker)) })
      and if takes_away(file, marker, line) { not taught.has(unit_of(file, marker)) }
  }
}

// No line of this marker's version is shown, before the first of these units or after any.
pub spec fn is_never_shown(file: [Reading], marker: Int, units: [Text]) -> Bool {
  every count in 0..units.size + 1 {
    every line in 0..file.size {
      if is_in_version(file, marker, line) { not is_shown(file, line, units[..count]) }
    }
  }
}

pub spec fn shown_above(file: [Reading], end: Int, taught: [Text]) -> [Text] {
  if end <= 0 or end > file.size { return [] }
  above = shown_above(file, end - 1, taught)
  if file[end - 1] is :code(text) and is_shown(file, end - 1, taught) {
    above + [text]
  } else {
    above
  }
}

// The file as pupils have it after these units. With only blank lines, it isn't there.
pub spec fn shown(file: [Reading], taught: [Text]) -> [Text] {
  lines = shown_above(file, file.size, taught)
  if every line in lines { line.is_blank() } { [] } else { lines }
}
