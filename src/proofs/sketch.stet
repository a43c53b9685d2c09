// What the parser knows partway through a file, and why its lines are then the ones to show.
part of sketch

import ../passages { brings, depth, unit_of, stays_open, stays_unchanged, takes_away }

// How many of the lines above this one are code.
spec fn code_above(file: [Reading], line: Int) -> Int {
  claim result >= 0

  if line <= 0 or line > file.size { return 0 }
  code_above(file, line - 1) + if file[line - 1] is :code(_) { 1 } else { 0 }
}

// These are the code above line `end`, each with just the units that the markers there give it.
spec fn follow_markers(lines: [Line], file: [Reading], end: Int) -> Bool {
  lines.size == code_above(file, end) and every at, line in lines {
    0 < line.number <= end
      and file.get(line.number - 1) is some(:code(text))
      and text == line.text
      and code_above(file, line.number - 1) == at
      and arrives_as_marked(line.arrives_with, file, line.number - 1)
      and leaves_as_marked(line.leaves_with, file, line.number - 1, end)
  }
}

spec fn arrives_as_marked(units: [Text], file: [Reading], line: Int) -> Bool {
  (every marker in 0..line {
    if brings(file, marker, line) { units.has(unit_of(file, marker)) }
  })
    and every unit in units {
      any marker in 0..line { brings(file, marker, line) and unit_of(file, marker) == unit }
    }
}

spec fn leaves_as_marked(units: [Text], file: [Reading], line: Int, end: Int) -> Bool {
  (every marker in 0..end {
    if takes_away(file, marker, line) { units.has(unit_of(file, marker)) }
  })
    and every unit in units {
      any marker in 0..end {
        takes_away(file, marker, line) and unit_of(file, marker) == unit
      }
    }
}

// The version has its marker's unit, and any other unit that it names is its own passage's.
pub spec fn Version.is_marked(self, file: [Reading]) -> Bool {
  level = depth(file, @line)
  0 < @opened_at <= @line <= file.size
    and file[@line - 1] is :marker(:add(named) | :change(named))
    and named == @unit
    and depth(file, @opened_at - 1) == level - 1
    and depth(file, @opened_at) == level
    and stays_open(file, level, @opened_at, @line)
    and (if @added_by is some(unit) {
      file[@opened_at - 1] is :marker(:add(first)) and first == unit
    })
    and every unit in @leaves_with {
      any lower in @line..file.size {
        ends_version(file, @line, lower) and unit_of(file, lower) == unit
      }
    }
}

// The lower marker changes or removes the innermost passage that's open just above this line.
spec fn ends_version(file: [Reading], line: Int, lower: Int) -> Bool {
  file.get(lower) is some(:marker(:change(_) | :remove(_)))
    and depth(file, lower) == depth(file, line)
    and stays_open(file, depth(file, line), line, lower)
}

// It's as it was, except that it may leave with this unit if it's in this passage.
spec fn Version.is_retired_from(self, before: Version, passage: Passage, unit: Str) -> Bool {
  (@line, @unit, @opened_at, @added_by)
      == (before.line, before.unit, before.opened_at, before.added_by)
    and every name in @leaves_with {
      before.leaves_with.has(name) or (name == unit and @opened_at == passage.opened_at)
    }
}

// These are the passages that are open above this line, from the outermost in.
spec fn are_open(open: [Passage], file: [Reading], line: Int) -> Bool {
  open.size == depth(file, line)
    and every at, passage in open { is_open(passage, at + 1, file, line) }
}

spec fn is_open(passage: Passage, level: Int, file: [Reading], line: Int) -> Bool {
  0 < passage.opened_at <= passage.version_at <= line <= file.size
    and depth(file, passage.opened_at - 1) == level - 1
    and depth(file, passage.version_at) == level
    and stays_open(file, level, passage.opened_at, line)
    and stays_unchanged(file, level, passage.version_at, line)
    and match passage.added_by {
      some(unit) => file[passage.opened_at - 1] is :marker(:add(named)) and named == unit
      none => file[passage.opened_at - 1] is :marker(:start)
    }
    and match passage.changed_by.last() {
      some(unit) => file[passage.version_at - 1] is :marker(:change(named)) and named == unit
      none => passage.version_at == passage.opened_at
    }
}

// A passage's lines, from `first_line` on, are those below its first marker.
spec fn hold_their_lines(open: [Passage], lines: [Line]) -> Bool {
  every passage in open {
    passage.first_line <= lines.size and every at, line in lines {
      (at >= passage.first_line) == (line.number > passage.opened_at)
    }
  }
}

spec fn are_units_of(units: [Text], open: [Passage]) -> Bool {
  (every passage in open {
    (if passage.added_by is some(unit) { units.has(unit) })
      and if passage.changed_by.last() is some(unit) { units.has(unit) }
  })
    and every unit in units {
      any passage in open {
        passage.added_by == unit or passage.changed_by.last() == unit
      }
    }
}

// The passages that are open at a line are just those whose markers bring it.
proof fn open_passages_bring(open: [Passage], file: [Reading], line: Int, units: [Text]) {
  require 0 <= line <= file.size and are_open(open, file, line) and are_units_of(units, open)

  claim arrives_as_marked(units, file, line)
}

// The lines that are due are the code that the markers show.
proof fn due_lines_are_shown(lines: [Line], file: [Reading], taught: [Text], end: Int) {
  require follow_markers(lines, file, file.size) and 0 <= end <= file.size

  claim code_above(file, end) <= lines.size
  claim lines[..code_above(file, end)].filter(line => is_due(line, taught)).map(line => line.text)
    == passages.shown_above(file, end, taught)
  decreases end

  code_above_grows(file, end, file.size)
  if end > 0 {
    due_lines_are_shown(lines, file, taught, end - 1)
    if file[end - 1] is :code(_) {
      line = lines[code_above(file, end - 1)]
      code_above_grows(file, end, line.number - 1)
      code_above_grows(file, line.number, end - 1)
      prove is_due(line, taught) == passages.is_shown(file, end - 1, taught)
    }
  }
}

proof fn code_above_grows(file: [Reading], first: Int, second: Int) {
  claim if first <= second <= file.size { code_above(file, first) <= code_above(file, second) }
}
