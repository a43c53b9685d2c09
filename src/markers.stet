// Recognizes the teacher's comments, such as `// @@ add colour`, in any language's text.
// A marker names a unit, which is a part or a lesson that has none.
import unicode
import ./plan { Spellings }
import ./whitespace

pub type Marker =
  | start         // opens a passage that's there before the first unit
  | add(Text)     // opens a passage that arrives in this unit
  | change(Text)  // begins the version that this unit puts in its place
  | remove(Text)  // closes a passage that disappears in this unit
  | end           // closes a passage that stays

pub type Reading = code(Text) | marker(Marker)

pub table BadMarker | message: Str {
  unknown           | "expected `start`, `add LESSON`, `change LESSON`, `remove LESSON`, `end` or `|` after @@"
  misplaced         | "a marker needs a line of its own, in a comment such as `// @@ end` or `# @@ end`"
  mistyped          | "this looks like a marker with a slip in it. Write it as in `// @@ add LESSON` or `// @@ | code`"
  odd_space         | "there's a no-break space, or another unusual space, between the | and the code. Type plain spaces there"
}

table Comment | opener: Str | closer: Str {
  slashes     | "//"        | ""
  hash        | "#"         | ""
  dashes      | "--"        | ""
  semicolon   | ";"         | ""
  percent     | "%"         | ""
  block       | "/*"        | "*/"
  html        | "<!--"      | "-->"
}

pub fn read_line(line: Str) -> Reading {
  // Wherever a marker stands and whatever is around it, it's never passed on as code.
  claim if succeeds and result is :code(code) { spells_no_marker(code) }

  words = marker_text(line) else return as_code(line)

  // Code that's commented out, so that the finished program doesn't run it.
  if words.strip_prefix("|") is some(code) {
    if code.is_empty() { return :code("") }
    (lead, _) = unicode.split_prefix_where(code, whitespace.is_space)
    if not lead.bytes.is_ascii() { fail BadMarker.odd_space }

    indentation = line[..line.size - line.trim_start().size]
    return as_code("{indentation}{code.trim_prefix(" ")}")
  }

  match words.words().list() {
    ["start"] => :marker(:start)
    ["add", unit] => :marker(:add(unit))
    ["change", unit] => :marker(:change(unit))
    ["remove", unit] => :marker(:remove(unit))
    ["end"] => :marker(:end)
    else => fail BadMarker.unknown
  }
}

// Gives a marker's unit its full name. An unknown one is left for the parser to refuse.
pub fn in_full(reading: Reading, spellings: Spellings) -> Reading {
  claim is_in_full(result, reading, spellings)

  match reading {
    :marker(:add(name)) if spellings.get(name) is some(full) => :marker(:add(full))
    :marker(:change(name)) if spellings.get(name) is some(full) => :marker(:change(full))
    :marker(:remove(name)) if spellings.get(name) is some(full) => :marker(:remove(full))
    else => reading
  }
}

pub spec fn is_in_full(full: Reading, written: Reading, spellings: Spellings) -> Bool {
  match (full, written) {
    (:marker(:add(meant)), :marker(:add(name)))
      | (:marker(:change(meant)), :marker(:change(name)))
      | (:marker(:remove(meant)), :marker(:remove(name))) =>
        meant == (spellings.get(name) else name)
    else => full == written
  }
}

// The unit that the line names, if it's a flawless `add`, `change` or `remove`.
pub fn unit_in(line: Str) -> Text? {
  reading = read_line(line) catch _ { return none }
  if reading is :marker(:add(unit) | :change(unit) | :remove(unit)) { unit } else { none }
}

// Whether the line is a marker with no slip in it. `@@ |` is one too.
pub fn is_sound(line: Str, spellings: Spellings) -> Bool {
  reading = read_line(line) catch _ { return false }
  if reading is :code(code) {
    check_code(code, spellings) catch _ { return false }
  }

  reading != :code(line)
}

// Whether the line shows that its file has markers, even if this one is faulty. A comment can
// begin with @@ and not show that, as `// @@match logic` does in a library.
pub fn has_marker(line: Str, spellings: Spellings) -> Bool {
  claim if not result { is_unmarked(line) }

  _ = as_code(line) catch _ { return true }
  if names_a_unit(line, spellings) { return true }

  reading = read_line(line) catch _ { return has_keyword(line) }
  reading != :code(line)
}

// No marker is spelled anywhere in the line, and it can't be read as anything but itself.
pub spec fn is_unmarked(line: Str) -> Bool {
  spells_no_marker(line) and if read_line(line) returns reading { reading == :code(line) }
}

fn has_keyword(line: Str) -> Bool {
  lowered = line.lower_ascii()
  lowered.split_in(non_letters).any(word => word is "start" | "add" | "change" | "remove" | "end")
}

// Fails if what was read as code is a marker that's too badly typed for `read_line` to know.
pub fn check_code(code: Str, spellings: Spellings) {
  if names_a_unit(code, spellings) or is_mistyped_bar(code) { fail BadMarker.mistyped }
}

// A unit's name gives away `// @ change mouse` and `' @@ chnage mouse`. With one @ the word has
// to be a marker's, since `// @param mouse` is common.
pub fn names_a_unit(line: Str, spellings: Spellings) -> Bool {
  if mendings(line).any(mended => { unit_in(mended) is some(name) and spellings.has(name) }) {
    return true
  }

  (before, some(after)) = line.cut('@') else return false
  text = without_closer(after).replace("@", "")
  [word, name] = text.words().list() else return false
  spellings.has(name)
    and (ends_with_opener(before) or not before.bytes.any(byte => word_bytes.has(byte)))
    and (after.has('@') or word.lower_ascii() is "add" | "change" | "remove")
}

// As in `// @ | code` or `// @2 | code`.
fn is_mistyped_bar(line: Str) -> Bool {
  if mendings(line).any(mended => {
    marker_text(mended) is some(words) and words.starts_with("|")
  }) {
    return true
  }

  (before, some(_)) = line.cut('|') else return false
  lead = before.bytes.filter(byte => byte != '@' and not spaces.has(byte))
  before.has('@') and Comment.all.any(comment => lead == comment.opener)
}

// Each way to read the line as a comment that begins with @@, but for one character that's missing,
// wrong or extra there. One for `// @2 end` is `//@@ end`.
fn mendings(line: Str) -> List<Text> {
  var found = List<Text>()
  if not line.has('@') { return found }

  for comment in Comment.all {
    inside = line.trim_start().strip_prefix(comment.opener)?.trim_start() else continue
    var sign = ""
    for c in inside.chars {
      sign.push_char(c)
      if sign.char_count() > 3 { break }
      if sign.count("@") >= max(sign.char_count() - 1, 1) {
        found.push("{comment.opener}@@{inside[sign.size..]}")
      }
    }
  }

  found
}

fn ends_with_opener(text: Str) -> Bool {
  Comment.all.any(comment => text.trim_end().ends_with(comment.opener))
}

fn without_closer(text: Str) -> Str {
  var rest = text.trim_end()
  for comment in Comment.all { rest = rest.trim_suffix(comment.closer) }
  rest
}

// The markers that hold code back or stand in for it, as README.md writes them.
spec fn spells_no_marker(line: [u8]) -> Bool {
  every at in 0..line.size {
    not (appears_at(line, "@@", at) and spells_marker(line[at + 2..]))
  }
}

spec fn spells_marker(after: [u8]) -> Bool {
  after.starts_with(" |")
    or after.starts_with(" add ")
    or after.starts_with(" change ")
    or after.starts_with(" remove ")
}

// Returns what follows the @@, if the line is a comment that begins with it.
fn marker_text(line: Str) -> Str? {
  trimmed = line.trim()
  for comment in Comment.all {
    inside = trimmed.strip_prefix(comment.opener) else continue
    rest = try inside.trim_start().strip_prefix("@@")
    if rest.starts_with("@") { return none }  // A row of them is decoration.
    return (try rest.strip_suffix(comment.closer)).trim()
  }

  none
}

// A marker after code, or in an unknown kind of comment, would otherwise reach the pupils along
// with the passage that it should hold back.
fn as_code(line: Str) -> Reading {
  claim if succeeds { result == :code(line) and spells_no_marker(line) }

  if not line.contains("@@") { return :code(line) }

  for at in 0..line.size {
    if line.bytes[at..].starts_with("@@") and is_meant_as_marker(line[..at], line[at + 2..]) {
      fail BadMarker.misplaced
    }
  }

  :code(line)
}

const spaces = ascii_set(" \t")
const no_break_space = "\u{a0}"  // Some keyboards make it easy to type one after an @.
const non_letters = ascii_set_where(c => c is not 'a'..='z' | 'A'..='Z')
const word_bytes = ascii_set_where(c => c is 'a'..='z' | 'A'..='Z' | '0'..='9' | '_')

// Judges an @@ by the text around it. Programs have it too, as in Ruby's `@@start`, the pattern
// `@@|#` or a map that's drawn as `# @@ #`.
fn is_meant_as_marker(before: Str, after: Str) -> Bool {
  claim if spells_marker(after) { result }

  gap = after.skip(0, spaces)
  words = after[gap..]
  is_spaced = gap > 0
  is_in_comment = ends_with_opener(before)
  if words.starts_with("|") { return is_spaced or is_in_comment or words.starts_with("| ") }

  word_end = words.skip(0, word_bytes)
  match words[..word_end] {
    "" => is_in_comment and words.starts_with(no_break_space)
    "start" | "end" => is_spaced or is_in_comment
    "add" | "change" | "remove" => is_spaced or is_in_comment or begins_with_name(words[word_end..])
    else => is_spaced and is_in_comment  // It's mistyped as well.
  }
}

fn begins_with_name(text: Str) -> Bool {
  text.trim_start().chars.first() is some(c) and (unicode.is_letter(c) or c.is_digit())
}
