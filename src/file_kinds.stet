// Says what a file of the sketch is, by its contents: one to unfold, to copy or to refuse.
import ./encodings { ascii_in }
import ./line_endings { lines_of }
import ./markers { judge, marker_in, names_a_unit, unit_in }
import ./pictures { has_stray_control, is_netpbm }
import ./plan { Spellings }

pub type Kind =
  | annotated(Str)  // It's this text, which has markers or slips. It's unfolded.
  | unmarked        // It's copied.
  | misencoded      // It has markers but isn't plain UTF-8. It's refused.

// The less a file is like a text, the more a line has to show before it counts, since a large
// picture will have `@@ |` somewhere by chance.
pub fn kind_of(bytes: [u8], spellings: Spellings) -> Kind {
  claim if result is :annotated(text) { bytes.utf8() == text and not is_binary(bytes) }
  claim if result is :unmarked { is_safe_to_copy(bytes, spellings) }

  if not bytes.has('@') { return :unmarked }

  match form_of(bytes) {
    :text(text) => if shows_markers(text, spellings) { :annotated(text) } else { :unmarked }
    :text_or_pixels(text) => if is_program(text, spellings) { :annotated(text) } else { :unmarked }
    :netpbm => if hides_passage(bytes) { :misencoded } else { :unmarked }
    :other if hides_passage(bytes) => :misencoded
    :other => {
      decodings = encodings.decodings(bytes)
      if decodings.any(text => shows_markers(text, spellings)) { :misencoded } else { :unmarked }
    }
  }
}

// Under `copy:`, a file is copied unless it has a well-formed marker for one of these units, in
// whatever encoding. Returns the index of that line.
pub fn find_unit_marker(bytes: [u8], spellings: Spellings) -> Size? {
  claim if result is none and bytes.utf8() is some(text) { has_no_unit_marker(text, spellings) }

  if bytes.utf8() is some(text) and find_marker(text, name => spellings.has(name)) is some(at) {
    return at
  }

  if form_of(bytes) is :text(_) | :text_or_pixels(_) { return none }

  known = Set.of(spellings.map((name, _) => ascii_in(name)))
  for text in encodings.guesses(bytes) {
    if find_marker(text, name => known.has(ascii_in(name))) is some(at) { return at }
  }

  none
}

type Form =
  | text(Str)            // plain UTF-8
  | text_or_pixels(Str)  // the same, but with a control character that texts seldom have
  | netpbm               // a picture by its header, whatever its pixels are
  | other                // a text in another encoding, or no text at all

// A picture with no byte above 127 is valid UTF-8 too, and so is UTF-16 with only ASCII letters and
// no byte order mark, which is full of zeros.
fn form_of(bytes: [u8]) -> Form {
  if is_netpbm(bytes) { return :netpbm }
  if bytes.has(0) { return :other }

  text = bytes.utf8() else return :other
  if has_stray_control(text) { :text_or_pixels(text) } else { :text(text) }
}

// A marker, a bar line or a slip counts.
fn shows_markers(text: Str, spellings: Spellings) -> Bool {
  lines_of(text).any(line => judge(line, spellings).shows_markers())
}

// A well-formed marker counts, and so does a slip that names a unit.
fn is_program(text: Str, spellings: Spellings) -> Bool {
  lines_of(text).any(line => marker_in(line) is not none or names_a_unit(line, spellings))
}

// Only a well-formed marker counts. One whose unit's name has no ASCII is only seen as UTF-8.
fn hides_passage(bytes: [u8]) -> Bool {
  (bytes.utf8() is some(text) and has_marker(text)) or has_marker(ascii_in(bytes))
}

fn has_marker(text: Str) -> Bool { lines_of(text).any(line => marker_in(line) is not none) }

fn find_marker(text: Str, is_unit: fn(Str) -> Bool) -> Size? {
  lines_of(text).find_where(line => { unit_in(line) is some(name) and is_unit(name) })
}

pub spec fn is_binary(bytes: [u8]) -> Bool { bytes.has(0) or is_netpbm(bytes) }

// If it's UTF-8, it has no markers, though a picture's pixels may spell `@@ |` or a slip.
pub spec fn is_safe_to_copy(bytes: [u8], spellings: Spellings) -> Bool {
  if bytes.utf8() is some(text) and text.has('@') {
    if is_binary(bytes) or has_stray_control(text) {
      has_no_passage_marker(text)
    } else {
      has_no_markers(text, spellings)
    }
  }
}

// No marker is spelled anywhere, and no line can be read as anything but itself.
spec fn has_no_markers(text: Str, spellings: Spellings) -> Bool {
  every line in lines_of(text) {
    markers.spells_no_marker(line)
      and if judge(line, spellings) returns verdict { verdict is :code | :suspect(_) }
  }
}

// No line opens, changes or closes a passage.
spec fn has_no_passage_marker(text: Str) -> Bool {
  every line in lines_of(text) {
    if marker_in(line) returns marker { marker is none }
  }
}

// No line reads as an `add`, a `change` or a `remove` for one of these units.
pub spec fn has_no_unit_marker(text: Str, spellings: Spellings) -> Bool {
  every line in lines_of(text) {
    if marker_in(line) returns marker
        and marker is some(:add(name) | :change(name) | :remove(name)) {
      not spellings.has(name)
    }
  }
}
