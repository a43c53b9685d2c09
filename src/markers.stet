// Says what a line of any language's text is: code, a marker such as `// @@ add colour`, or a slip.
// `judge` gives the verdict, and the sections below it have its reasons.
import unicode
import ./plan { Spellings }
import ./whitespace

// A marker names a unit, which is a part or a lesson that has none.
pub type Marker =
  | start         // opens a passage that's there before the first unit
  | add(Text)     // opens a passage that arrives in this unit
  | change(Text)  // begins the version that this unit puts in its place
  | remove(Text)  // closes a passage that disappears in this unit
  | end           // closes a passage that stays

pub type Verdict =
  | code            // It's handed out as it is.
  | bar_line(Text)  // It's a well-formed `@@ |` line, and pupils get this code in its place.
  | marker(Marker)  // It's well formed, though its unit may not exist.
  | slip(Slip)      // It's refused, even if nothing else in its file is like a marker.
  | suspect(Slip)   // It's refused only in a file with markers, as other files have such lines too.

pub table Slip | message: Str {
  unknown      | "expected `start`, `add LESSON`, `change LESSON`, `remove LESSON`, `end` or `|` after @@"
  misplaced    | "a marker needs a line of its own, in a comment such as `// @@ end` or `# @@ end`"
  mistyped     | "this looks like a marker with a slip in it. Write it as in `// @@ add LESSON` or `// @@ | code`"
  odd_space    | "there's a no-break space, or another unusual space, between the | and the code. Type plain spaces there"
}

pub fn judge(line: Str, spellings: Spellings) -> Verdict {
  // Wherever a marker stands and whatever is around it, it's never passed on as code.
  claim if result is :code | :suspect(_) { spells_no_marker(line) }
  claim if result is :bar_line(code) { spells_no_marker(code) }
  claim if result is :marker(marker) { marker_in(line) == marker } else { marker_in(line) is none }

  words = marker_text(line) else return judge_code(line, spellings)
  if parse_marker(words) is some(marker) { return :marker(marker) }

  after_bar = words.strip_prefix("|") else return judge_faulty(line, :unknown, spellings)
  if after_bar.is_empty() { return :bar_line("") }
  if begins_with_odd_space(after_bar) { return judge_faulty(line, :odd_space, spellings) }

  indentation = line[..line.size - line.trim_start().size]
  code = "{indentation}{after_bar.trim_prefix(" ")}"
  if judge_code(code, spellings) is :slip(slip) | :suspect(slip) {
    :slip(slip)
  } else {
    :bar_line(code)
  }
}

// For what should be plain code: a line that isn't an @@ comment, or what's behind a bar.
fn judge_code(code: Str, spellings: Spellings) -> Verdict {
  claim result is :code | :slip(_) | :suspect(_)
  claim if result is not :slip(_) { spells_no_marker(code) }

  if not code.has('@') { return :code }
  if has_marker_anywhere(code) { return :slip(:misplaced) }
  if names_a_unit(code, spellings) { return :slip(:mistyped) }
  if is_mistyped_bar(code) { return :suspect(:mistyped) }  // A map may have the row `# @ |`.
  :code
}

// For an @@ comment that isn't well formed. It may be a library's own, as `// @@match logic` is.
fn judge_faulty(line: Str, slip: Slip, spellings: Spellings) -> Verdict {
  claim result is :slip(_) or (result is :suspect(_) and spells_no_marker(line))

  if has_marker_anywhere(line) or names_a_unit(line, spellings) or has_keyword(line) {
    :slip(slip)
  } else {
    :suspect(slip)
  }
}

// Whether a line with this verdict makes its file one with markers.
pub fn Verdict.shows_markers(self) -> Bool { self is not :code | :suspect(_) }

// The markers that hold code back or stand in for it, as README.md writes them.
pub spec fn spells_no_marker(line: [u8]) -> Bool {
  every at in 0..line.size {
    not (appears_at(line, "@@", at) and spells_marker(line[at + 2..]))
  }
}

spec fn spells_marker(after: [u8]) -> Bool {
  after.starts_with(" |")
    or after.starts_with(" add ")
    or after.starts_with(" change ")
    or after.starts_with(" remove ")
}

// Well-formed markers

table Comment | opener: Str | closer: Str {
  slashes     | "//"        | ""
  hash        | "#"         | ""
  dashes      | "--"        | ""
  semicolon   | ";"         | ""
  percent     | "%"         | ""
  block       | "/*"        | "*/"
  html        | "<!--"      | "-->"
}

// The marker that `judge` finds in the line, for callers that don't care about slips or bar lines.
pub fn marker_in(line: Str) -> Marker? { parse_marker(try marker_text(line)) }

// The unit that the line names, if it's a well-formed `add`, `change` or `remove`.
pub fn unit_in(line: Str) -> Text? { unit_named_by(try marker_text(line)) }

fn unit_named_by(words: Str) -> Text? {
  if parse_marker(words) is some(:add(unit) | :change(unit) | :remove(unit)) { unit } else { none }
}

// Returns what follows the @@, if the line is a comment that begins with it.
fn marker_text(line: Str) -> Str? {
  trimmed = line.trim_start()
  for comment in Comment.all {
    inside = trimmed.strip_prefix(comment.opener) else continue
    return comment.words_in(try inside.trim_start().strip_prefix("@@"))
  }

  none
}

// `rest` is the comment from just after its @@ to the end of the line.
fn Comment.words_in(self, rest: Str) -> Str? {
  if rest.starts_with("@") { return none }  // A row of them is decoration.
  (try rest.trim_end().strip_suffix(@closer)).trim()
}

fn parse_marker(words: Str) -> Marker? {
  if words.starts_with("|") { return none }  // A bar line's code needn't be split into words.

  match words.words().list() {
    ["start"] => :start
    ["add", unit] => :add(unit)
    ["change", unit] => :change(unit)
    ["remove", unit] => :remove(unit)
    ["end"] => :end
    else => none
  }
}

// A marker in the wrong place

const spaces = ascii_set(" \t")
const no_break_space = "\u{a0}"  // Some keyboards make it easy to type one after an @.
const word_bytes = ascii_set_where(c => c is 'a'..='z' | 'A'..='Z' | '0'..='9' | '_')

// A marker after code, or in an unknown kind of comment, would otherwise reach the pupils along
// with the passage that it should hold back.
fn has_marker_anywhere(line: Str) -> Bool {
  claim if not result { spells_no_marker(line) }

  if not line.contains("@@") { return false }

  for at in 0..line.size {
    if line.bytes[at..].starts_with("@@") and is_meant_as_marker(line[..at], line[at + 2..]) {
      return true
    }
  }

  false
}

// Judges an @@ by the text around it. Programs have it too, as in Ruby's `@@start`, the pattern
// `@@|#` or a map that's drawn as `# @@ #`.
fn is_meant_as_marker(before: Str, after: Str) -> Bool {
  claim if spells_marker(after) { result }

  gap = after.skip(0, spaces)
  words = after[gap..]
  is_spaced = gap > 0
  is_in_comment = ends_with_opener(before)
  if words.starts_with("|") { return is_spaced or is_in_comment or words.starts_with("| ") }

  word_end = words.skip(0, word_bytes)
  match words[..word_end] {
    "" => is_in_comment and words.starts_with(no_break_space)
    "start" | "end" => is_spaced or is_in_comment
    "add" | "change" | "remove" => is_spaced or is_in_comment or begins_with_name(words[word_end..])
    else => is_spaced and is_in_comment  // It's mistyped as well.
  }
}

fn begins_with_name(text: Str) -> Bool {
  text.trim_start().chars.first() is some(c) and (unicode.is_letter(c) or c.is_digit())
}

fn ends_with_opener(text: Str) -> Bool {
  Comment.all.any(comment => text.trim_end().ends_with(comment.opener))
}

// A mistyped marker
//
// Each kind is looked for in two ways, and neither finds all that the other does. Mending the @@
// allows any wrong key there, but needs the rest of the line to be right. Going by the line's shape
// allows slips in the rest of it, but no other key among the @s.

// Whether the line is meant as a marker for one of these units, however it's typed.
pub fn names_a_unit(line: Str, spellings: Spellings) -> Bool {
  mendings(line).any(words => { unit_named_by(words) is some(name) and spellings.has(name) })
    or is_word_and_unit(line, spellings)
}

// As in `' @@ chnage mouse` or `x; // @Change mouse`. With one @ the word has to be a marker's,
// since `// @param mouse` is common.
fn is_word_and_unit(line: Str, spellings: Spellings) -> Bool {
  (before, some(after)) = line.cut('@') else return false
  text = without_closer(after).replace("@", "")
  [word, name] = text.words().list() else return false
  spellings.has(name)
    and (ends_with_opener(before) or not before.bytes.any(byte => word_bytes.has(byte)))
    and (after.has('@') or word.lower_ascii() is "add" | "change" | "remove")
}

fn is_mistyped_bar(line: Str) -> Bool {
  (lead, some(_)) = line.cut('|') else return false
  is_opener_and_ats(lead) or mendings(line).any(words => words.starts_with("|"))
}

// As before the bar of `/@/ | code`, `// @  @ | code` or a `/* @ | code` that's never closed.
fn is_opener_and_ats(lead: Str) -> Bool {
  if not lead.has('@') { return false }

  rest = lead.bytes.filter(byte => byte != '@' and not spaces.has(byte))
  Comment.all.any(comment => rest == comment.opener)
}

// What follows the @@ in each way to read the line as a comment that begins with it, but for one
// character that's missing, wrong or extra there. One for `// @2 end` is `end`.
fn mendings(line: Str) -> List<Str> {
  var found = List<Str>()
  if not line.has('@') { return found }

  trimmed = line.trim_start()
  for comment in Comment.all {
    inside = trimmed.strip_prefix(comment.opener)?.trim_start() else continue
    var sign_end = 0, char_count = 0, at_count = 0
    for c in inside.chars {
      sign_end += c.utf8_size()
      char_count += 1
      if c == '@' { at_count += 1 }
      if char_count > 3 { break }

      is_nearly_right = at_count >= max(char_count - 1, 1)
      if is_nearly_right and comment.words_in(inside[sign_end..]) is some(words) {
        found.push(words)
      }
    }
  }

  found
}

fn without_closer(text: Str) -> Str {
  var rest = text.trim_end()
  for comment in Comment.all { rest = rest.trim_suffix(comment.closer) }
  rest
}

// A faulty @@ comment

// Nobody can see it, and Python for one stops at it.
fn begins_with_odd_space(code: Str) -> Bool {
  (lead, _) = unicode.split_prefix_where(code, whitespace.is_space)
  not lead.bytes.is_ascii()
}

const non_letters = ascii_set_where(c => c is not 'a'..='z' | 'A'..='Z')

fn has_keyword(line: Str) -> Bool {
  lowered = line.lower_ascii()
  lowered.split_in(non_letters).any(word => word is "start" | "add" | "change" | "remove" | "end")
}
