// Recognizes the teacher's comments, such as `// @@ add colour`, in any language's text.

pub type Marker =
  | start         // opens a passage that's there before the first lesson
  | add(Text)     // opens a passage that arrives in this lesson
  | change(Text)  // begins the version that this lesson puts in its place
  | remove(Text)  // closes a passage that disappears in this lesson
  | end           // closes a passage that stays

pub type Reading = code(Text) | marker(Marker)

pub table BadMarker | message: Str {
  unknown           | "expected `start`, `add LESSON`, `change LESSON`, `remove LESSON`, `end` or `|` after @@"
  misplaced         | "a marker needs a line of its own, in a comment such as `// @@ end` or `# @@ end`"
}

table Comment | opener: Str | closer: Str {
  slashes     | "//"        | ""
  hash        | "#"         | ""
  dashes      | "--"        | ""
  semicolon   | ";"         | ""
  percent     | "%"         | ""
  block       | "/*"        | "*/"
  html        | "<!--"      | "-->"
}

pub fn read_line(line: Str) -> Reading {
  words = marker_text(line) else {
    if has_stray_marker(line) { fail BadMarker.misplaced }
    return :code(line)
  }

  // Code that's commented out, so that the finished program doesn't run it.
  if words.strip_prefix("|") is some(code) {
    if code.is_empty() { return :code("") }
    indentation = line[..line.size - line.trim_start().size]
    return :code("{indentation}{code.trim_prefix(" ")}")
  }

  match words.words().list() {
    ["start"] => :marker(:start)
    ["add", lesson] => :marker(:add(lesson))
    ["change", lesson] => :marker(:change(lesson))
    ["remove", lesson] => :marker(:remove(lesson))
    ["end"] => :marker(:end)
    else => fail BadMarker.unknown
  }
}

// Returns what follows the @@, if the line is a comment that begins with it.
fn marker_text(line: Str) -> Str? {
  trimmed = line.trim()
  for comment in Comment.all {
    inside = trimmed.strip_prefix(comment.opener) else continue
    rest = try inside.trim_start().strip_prefix("@@")
    if rest.starts_with("@") { return none }  // A row of them is decoration.
    return (try rest.strip_suffix(comment.closer)).trim()
  }

  none
}

// A marker after code, or in an unknown kind of comment, would otherwise reach the pupils along
// with the passage that it should hold back. Ruby's `@@start` isn't one.
fn has_stray_marker(line: Str) -> Bool {
  var rest = line
  while rest.cut_text("@@") is (before, some(after)) {
    is_set_apart = after.starts_with(" ")
      or Comment.all.any(comment => before.trim_end().ends_with(comment.opener))
    if is_set_apart
        and after.words().first() is some("start" | "add" | "change" | "remove" | "end") {
      return true
    }

    rest = after
  }

  false
}
