// Reads the annotated program, and says how each of its files looks after any set of units.
part proofs/sketch

import ./encodings
import ./file_kinds
import ./line_endings { lines_of }
import ./markers { Marker, judge }
import ./mistake { Mistake }
import ./passages { Reading }
import ./plan { Spellings }

// A file with no markers, such as a picture or a library, or one that the plan says to copy. Every
// folder gets it as it is.
pub data Asset { name: Text, bytes: List<u8> }

// A file with markers.
pub type Source {
  pub readonly name: Text,
  pub readonly readings: ProofOnly<List<Reading>>,  // each line of the teacher's file
  lines: List<Line>,
  pub readonly versions: List<Version>,  // from the top down
  line_ending: Text,
  has_byte_order_mark: Bool,
}
  claim follow_markers(@lines, @readings, @readings.size)
  claim every version in @versions { version.is_marked(@readings) }

pub data Line {
  number: Size,  // in the annotated file
  text: Text,
  arrives_with: List<Text>,  // The line is there once all of these units have been taught,
  leaves_with: List<Text>,   // until any of these has.
}

// What an `add` or a `change` marker begins. Only its own passage's units are named here.
pub data Version {
  line: Size,  // the number of its marker's line
  unit: Text,
  opened_at: Size,  // the number of the line with its passage's first marker
  added_by: Text?,
  leaves_with: Set<Text> = Set(),  // the units that change or remove the passage lower down
}

pub data Sketch { sources: List<Source> = [], assets: List<Asset> = [] }

const byte_order_mark = "\u{feff}"

pub fn Sketch.add_file(edit self, name: Str, take bytes: List<u8>, spellings: Spellings) {
  spec contents = old bytes

  // The file is added in one way or the other.
  claim if succeeds and @assets == old @assets {
    @sources.last() is some(source)
      and identical(@sources, old @sources + [source])
      and contents.utf8() is some(text)
      and source.is_read_from(name, text, spellings)
  }

  claim if succeeds and @assets != old @assets {
    identical(@sources, old @sources)
      and @assets == old @assets + [Asset { name, bytes: contents }]
      and file_kinds.is_safe_to_copy(contents, spellings)
  }

  // A picture is never rewritten, even if it happens to be valid UTF-8.
  claim if succeeds and file_kinds.is_binary(contents) {
    @assets == old @assets + [Asset { name, bytes: contents }]
  }

  match file_kinds.kind_of(bytes, spellings) {
    :annotated(text) => @sources.push(parse(name, text, spellings))
    :unmarked => @assets.push(Asset { name, bytes })
    :misencoded => {
      guessed = "{encodings.guesses(bytes).join("\n")}\n{bytes.utf8() else ""}"
      ending = advice(name, lines_of(guessed), spellings)
      message = "a file with markers has to be saved as UTF-8{ending}"
      fail Mistake { file: name, line: none, message }
    }
  }
}

// Adds the file as an asset whatever @s it has, unless it's plainly meant to follow the units.
pub fn Sketch.add_copy(edit self, name: Str, take bytes: List<u8>, spellings: Spellings) {
  claim identical(@sources, old @sources)
  claim if succeeds { @assets == old @assets + [Asset { name, bytes: old bytes }] }
  claim if succeeds and (old bytes).utf8() is some(text) {
    file_kinds.has_no_unit_marker(text, spellings)
  }

  if file_kinds.find_unit_marker(bytes, spellings) is some(at) {
    message =
      "this is a marker for a lesson, but `copy:` would hand out the whole file from the start"
    fail Mistake { file: name, line: at + 1, message }
  }

  @assets.push(Asset { name, bytes })
}

// The file's lines once these units have been taught, in whatever order. With no lines, the file
// isn't there.
pub fn Source.lines_after(self, taught: [Text]) -> List<Line> {
  claim every line in result { @lines.has(line) and is_due(line, taught) }
  claim if any line in @lines { is_due(line, taught) and not line.text.is_blank() } {
    result == @lines.filter(line => is_due(line, taught))
  }

  claim result.map(line => line.text) == passages.shown(@readings, taught)

  proof due_lines_are_shown(@lines, @readings, taught, @readings.size)
  known = Set.of(taught)
  lines = @lines.filter(line => {
    line.arrives_with.all(unit => known.has(unit))
      and not line.leaves_with.any(unit => known.has(unit))
  })

  // The blank lines between passages don't make a file of their own.
  if lines.all(line => line.text.is_blank()) { [] } else { lines }
}

spec fn is_due(line: Line, taught: [Text]) -> Bool {
  (every unit in line.arrives_with { taught.has(unit) })
    and every unit in line.leaves_with { not taught.has(unit) }
}

// Joins lines into a file in this one's style.
pub fn Source.contents(self, lines: [Text]) -> Text {
  claim result == @saved_as(lines)

  var contents = ""
  if @has_byte_order_mark { contents.add(byte_order_mark) }
  for line in lines { contents.add("{line}{@line_ending}") }
  contents
}

pub spec fn Source.saved_as(self, lines: [Text]) -> [u8] {
  (if @has_byte_order_mark { byte_order_mark.bytes } else { [] })
    + lines.flat_map(line => line.bytes + @line_ending.bytes)
}

fn parse(name: Str, text: Str, spellings: Spellings) -> Source {
  claim if succeeds { result.is_read_from(name, text, spellings) }

  readings = read_lines(name, lines_of(text), spellings)
  parser = read_passages(name, readings, spellings)
  Source {
    name,
    readings: proof_only(readings),
    lines: parser.lines,
    versions: parser.versions,
    line_ending: if text.contains("\r\n") { "\r\n" } else { "\n" },
    has_byte_order_mark: text.starts_with(byte_order_mark),
  }
}

spec fn Source.is_read_from(self, name: Str, text: Str, spellings: Spellings) -> Bool {
  @name == name and are_readings_of(@readings, lines_of(text), spellings)
}

spec fn are_readings_of(readings: [Reading], lines: [Str], spellings: Spellings) -> Bool {
  readings.size == lines.size and every at, line in lines {
    match (readings[at], judge(line, spellings)) {
      (:code(code), :code) => code == line
      (:code(code), :bar_line(written)) => code == written
      (:marker(full), :marker(written)) => is_in_full(full, written, spellings)
      else => false
    }
  }
}

spec fn is_in_full(full: Marker, written: Marker, spellings: Spellings) -> Bool {
  match (full, written) {
    (:add(meant), :add(name)) | (:change(meant), :change(name)) | (:remove(meant), :remove(name)) =>
      meant == (spellings.get(name) else name)
    else => full == written
  }
}

fn read_lines(name: Str, lines: [Str], spellings: Spellings) -> List<Reading> {
  claim if succeeds { are_readings_of(result, lines, spellings) }

  var readings = List<Reading>()
  for at, line in lines {
    match judge(line, spellings) {
      :code => readings.push(:code(line))
      :bar_line(code) => readings.push(:code(code))
      :marker(marker) => readings.push(:marker(in_full(marker, spellings)))
      :slip(slip) | :suspect(slip) => {
        message = "{slip.message}{advice(name, lines, spellings)}"
        fail Mistake { file: name, line: at + 1, message }
      }
    }
  }

  readings
}

// Gives a marker's unit its full name. An unknown one is left for the parser to refuse.
fn in_full(marker: Marker, spellings: Spellings) -> Marker {
  claim is_in_full(result, marker, spellings)

  match marker {
    :add(name) if spellings.get(name) is some(full) => :add(full)
    :change(name) if spellings.get(name) is some(full) => :change(full)
    :remove(name) if spellings.get(name) is some(full) => :remove(full)
    else => marker
  }
}

// What to add to the refusal of a slip. If no line is well formed, the @s may be the file's own.
fn advice(name: Str, lines: [Str], spellings: Spellings) -> Text {
  if lines.any(line => judge(line, spellings) is :marker(_) | :bar_line(_)) { return "" }
  ". If it's meant to have no markers, add `copy: {name}` to {plan.file_name}"
}

// Works out which units bring each line of code and each version, and which take it away.
fn read_passages(name: Str, file: [Reading], spellings: Spellings) -> Parser {
  claim if succeeds { follow_markers(result.lines, file, file.size) }
  claim if succeeds {
    every version in result.versions { version.is_marked(file) }
  }

  var parser = Parser {}
  for at, reading in file {
    // The lines so far have the right units, as far as the markers so far can tell.
    invariant follow_markers(parser.lines, file, at)
    invariant are_open(parser.open, file, at)
    invariant hold_their_lines(parser.open, parser.lines)
    invariant every version in parser.versions { version.line <= at and version.is_marked(file) }

    match reading {
      :code(code) => {
        arrives_with = units_that_bring(parser.open)
        proof open_passages_bring(parser.open, file, at, arrives_with)
        parser.lines.push(Line { number: at + 1, text: code, arrives_with, leaves_with: [] })
      }
      :marker(marker) => {
        parser.add_marker(marker, at + 1, spellings) catch e {
          fail Mistake { file: name, line: at + 1, message: e.message }
        }

        // Proving this part of the invariant by itself keeps the search short.
        prove every line in parser.lines {
          leaves_as_marked(line.leaves_with, file, line.number - 1, at + 1)
        }
      }
    }
  }

  if parser.open.last() is some(passage) {
    message = "this passage is never closed by `@@ end` or `@@ remove LESSON`"
    fail Mistake { file: name, line: passage.opened_at, message }
  }

  parser
}

type Passage {
  opened_at: Size,      // the number of its first marker's line
  first_line: Size,     // an index in Parser.lines
  first_version: Size,  // an index in Parser.versions
  added_by: Text?,
  changed_by: List<Text> = [],  // The last of these brings the version that's being read.
  version_at: Size,             // the number of the line with that version's marker
}

type Parser { lines: List<Line> = [], versions: List<Version> = [], open: List<Passage> = [] }

type BadPassage { message: Text }

fn units_that_bring(open: [Passage]) -> List<Text> {
  claim are_units_of(result, open)

  var units = List<Text>()
  for passage in open {
    if passage.added_by is some(unit) { units.push(unit) }
    if passage.changed_by.last() is some(unit) { units.push(unit) }
  }

  units
}

fn Parser.add_marker(edit self, marker: Marker, number: Size, spellings: Spellings) {
  if marker is :add(unit) | :change(unit) | :remove(unit) and not spellings.has(unit) {
    fail BadPassage { message: plan.unknown_name(unit) }
  }

  match marker {
    :start => @open_passage(number, none)
    :add(unit) => @open_passage(number, unit)
    :change(unit) => {
      var passage = @take_innermost()
      @retire(passage, unit)
      passage.changed_by.push(unit)
      passage.version_at = number
      @open.push(passage)
    }
    :remove(unit) => @retire(@take_innermost(), unit)
    :end => _ = @take_innermost()
  }

  if marker is :add(unit) | :change(unit) {
    passage = @open[@open.size - 1]
    @versions.push(Version {
      line: number,
      unit,
      opened_at: passage.opened_at,
      added_by: passage.added_by,
    })
  }
}

fn Parser.open_passage(edit self, number: Size, take added_by: Text?) {
  @open.push(Passage {
    opened_at: number,
    version_at: number,
    first_line: @lines.size,
    first_version: @versions.size,
    added_by,
  })
}

fn Parser.take_innermost(edit self) -> Passage {
  @open.pop() else fail BadPassage {
    message: "no passage is open here. `@@ start` or `@@ add LESSON` opens one",
  }
}

// Makes all that the passage has held so far leave with this unit.
fn Parser.retire(edit self, passage: Passage, unit: Str) {
  claim @versions.size == (old @versions).size and every at, version in @versions {
    version.is_retired_from((old @versions)[at], passage, unit)
  }

  if passage.added_by == unit or passage.changed_by.has(unit) {
    fail BadPassage {
      message: "`{unit}` already has a version of the passage from line {passage.opened_at}",
    }
  }

  for edit line in @lines[passage.first_line..] { line.leaves_with.push(unit) }
  for edit version in @versions[passage.first_version..] {
    if version.opened_at == passage.opened_at { version.leaves_with.add(unit) }
  }
}
