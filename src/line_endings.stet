// Says where a line ends, in the plan and in the sketch alike.

// A lone CR ends a line too, as it does in an editor and on a handout. A byte order mark at the
// start isn't part of the first line.
pub fn lines_of(text: Str) -> List<Str> {
  if not text.has('\r') { return text.lines() }

  var lines = List<Str>()
  for stretch in text.lines() {
    for line in stretch.split('\r') { lines.push(line) }
  }

  if text.ends_with("\r") { _ = lines.pop() }  // No empty line follows the last ending.
  lines
}
