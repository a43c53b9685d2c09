// Searches for the lines to show around a change, so that a pupil finds it in only one place.
import unicode
import ./edits { Gap, fits_only_there, has_word, looks_like }
import ./whitespace { look_of, on_paper }

// A file as the pupil has it between two edits. Each edit searches all of it, so how each line
// looks is worked out just once.
pub type Draft { pub readonly lines: List<Text>, looks: List<Text> }
  claim @looks.size == @lines.size and every at, line in @lines { @looks[at] == on_paper(line) }

pub fn Draft.new(take lines: List<Text>) -> Draft {
  claim result.lines == old lines

  Draft { looks: lines.map(line => look_of(line)), lines }
}

pub fn Draft.replace(edit self, start: Size, end: Size, added: [Text]) {
  require start <= end <= @lines.size

  claim @lines == (old @lines)[..start] + added + (old @lines)[end..]

  @lines.replace_range(start, end, added)
  @looks.replace_range(start, end, added.map(line => look_of(line)))
}

const least_context = 2

// A step shows file[top..bottom], but for the gap.
pub data Excerpt { top: Size, bottom: Size, gap: Gap? }

// Widens start..end until what's printed of it is found in only one place. To leave lines out never
// takes context away. If no amount of it makes up for those lines, they're printed after all.
pub fn context_around(file: Draft, start: Size, end: Size, gap: Gap?) -> Excerpt {
  require start <= end <= file.lines.size
  require if gap is some(hidden) { start <= hidden.start < hidden.end <= end }

  claim terminates
  claim result.top <= start and end <= result.bottom <= file.lines.size
  claim result.top == 0 or (result.top + 2 <= start and has_word(file.lines[result.top]))
  claim result.bottom == file.lines.size
    or (result.bottom >= end + 2 and has_word(file.lines[result.bottom - 1]))
  claim result.gap is none or result.gap == gap
  claim fits_only_there(file.lines, result.top, result.bottom, result.gap)

  top = landmark_above(file.lines, max(start - least_context + 1, 0))
  bottom = landmark_below(file.lines, min(end + least_context - 1, file.lines.size))
  in_full = widened(file, top, bottom, none) else panic("a whole file has only one place")
  if gap is none { return in_full }
  widened(file, in_full.top, in_full.bottom, gap) else in_full
}

// Takes in landmarks until file[from..to] has only one place, or returns none if even the whole
// file has more.
fn widened(file: Draft, from: Size, to: Size, gap: Gap?) -> Excerpt? {
  require from <= to <= file.lines.size
  require if gap is some(hidden) { from <= hidden.start < hidden.end <= to }

  claim terminates
  claim match result {
    some(wide) => wide.top <= from
      and to <= wide.bottom <= file.lines.size
      and (wide.top == from or wide.top == 0 or has_word(file.lines[wide.top]))
      and (wide.bottom == to
        or wide.bottom == file.lines.size
        or has_word(file.lines[wide.bottom - 1]))
      and wide.gap == gap
      and fits_only_there(file.lines, wide.top, wide.bottom, gap)
    none => gap is not none
  }

  unprinted = if gap is some(hidden) { hidden.end - hidden.start } else { 0 }
  var top = from, bottom = to
  while is_repeated(file, top, bottom, gap) {
    decreases file.lines.size - (bottom - top)

    if bottom - top == file.lines.size { return none }

    // Long strides keep a file with thousands of equal lines quick.
    stride = (bottom - top - unprinted) / 16
    top = landmark_above(file.lines, max(top - stride, 0))
    bottom = landmark_below(file.lines, min(bottom + stride, file.lines.size))
  }

  Excerpt { top, bottom, gap }
}

// Whether a pupil would recognize the line, unlike a blank one or a lone bracket.
pub fn is_landmark(line: Str) -> Bool {
  claim result == has_word(line)

  line.chars.any(c => unicode.is_letter(c) or c.is_digit())
}

// Returns where file[top..] starts once it takes in one more landmark, or else 0.
fn landmark_above(file: [Text], top: Size) -> Size {
  require top <= file.size

  claim result == 0 or (result < top and has_word(file[result]))

  file[..top].find_last_where(line => is_landmark(line)) else 0
}

// Returns where file[..bottom] ends once it takes in one more landmark, or else the file's size.
fn landmark_below(file: [Text], bottom: Size) -> Size {
  require bottom <= file.size

  claim result == file.size or (bottom < result < file.size and has_word(file[result - 1]))

  distance = file[bottom..].find_where(line => is_landmark(line)) else return file.size
  bottom + distance + 1
}

fn is_repeated(file: Draft, top: Size, bottom: Size, gap: Gap?) -> Bool {
  require top <= bottom <= file.lines.size
  require if gap is some(hidden) { top <= hidden.start < hidden.end <= bottom }

  claim if result and gap is none { bottom - top < file.lines.size }
  claim if not result { fits_only_there(file.lines, top, bottom, gap) }

  Gap { start, end } = gap else return is_also_in(file, top, bottom, 0, file.lines.size)

  // Any second place has another beginning above this one's ending, or the other way around.
  is_also_in(file, top, start, 0, end) or is_also_in(file, end, bottom, start, file.lines.size)
}

// Whether other lines of file[from..to] look like file[top..bottom].
fn is_also_in(file: Draft, top: Size, bottom: Size, from: Size, to: Size) -> Bool {
  require from <= top <= bottom <= to <= file.lines.size

  claim if result { bottom - top < to - from }
  claim if not result {
    every other in from..to - (bottom - top) + 1 {
      other == top or not looks_like(file.lines, other, file.lines[top..bottom])
    }
  }

  wanted = file.looks[top..bottom]
  for other in from..to - wanted.size + 1 {
    if other != top and file.looks[other..other + wanted.size] == wanted { return true }
  }

  false
}
