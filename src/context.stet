// Searches for the lines to show around a change, so that a pupil finds it in only one place.
import unicode
import ./edits { fits_only_at, gap_after, has_word, kept_per_side, looks_like, Gap }
import ./whitespace { look_of, on_paper }

// A file as the pupil has it between two edits. Each edit searches all of it, so how each line
// looks is worked out just once.
pub type Draft { pub readonly lines: List<Text>, looks: List<Text> }
  claim @looks.size == @lines.size and every at, line in @lines { @looks[at] == on_paper(line) }

pub fn Draft.new(take lines: List<Text>) -> Draft {
  claim result.lines == old lines

  Draft { looks: lines.map(line => look_of(line)), lines }
}

pub fn Draft.replace(edit self, start: Size, end: Size, added: [Text]) {
  require start <= end <= @lines.size

  claim @lines == (old @lines)[..start] + added + (old @lines)[end..]

  @lines.replace_range(start, end, added)
  @looks.replace_range(start, end, added.map(line => look_of(line)))
}

const least_context = 2

// A step shows file[top..bottom], but for this many from the middle of its lines to delete.
pub data Excerpt { top: Size, bottom: Size, left_out: Size }

spec fn Excerpt.has_one_place(self, file: [Text], start: Size) -> Bool {
  @top <= start <= @bottom <= file.size
    and fits_only_at(file, @top, file[@top..@bottom], gap_after(start - @top, @left_out))
}

// Widens start..end until what's printed of it is found in only one place. To leave lines out never
// takes context away. If no amount of it makes up for those lines, they're printed after all.
pub fn context_around(file: Draft, start: Size, end: Size, left_out: Size) -> Excerpt {
  require start <= end <= file.lines.size
  require left_out == 0 or start + kept_per_side + left_out <= end

  claim terminates
  claim result.top <= start and end <= result.bottom <= file.lines.size
  claim result.top == 0 or (result.top + 2 <= start and has_word(file.lines[result.top]))
  claim result.bottom == file.lines.size
    or (result.bottom >= end + 2 and has_word(file.lines[result.bottom - 1]))
  claim result.left_out == 0 or result.left_out == left_out
  claim result.has_one_place(file.lines, start)

  top = landmark_above(file.lines, max(start - least_context + 1, 0))
  bottom = landmark_below(file.lines, min(end + least_context - 1, file.lines.size))
  in_full = widened(file, top, bottom, start, 0) else panic("a whole file has only one place")
  if left_out == 0 { return in_full }
  widened(file, in_full.top, in_full.bottom, start, left_out) else in_full
}

// Takes in landmarks until file[from..to] has only one place, or returns none if even the whole
// file has more. The lines to delete begin at `start`.
fn widened(file: Draft, from: Size, to: Size, start: Size, left_out: Size) -> Excerpt? {
  require from <= start <= to <= file.lines.size
  require left_out == 0 or start + kept_per_side + left_out <= to

  claim terminates
  claim match result {
    some(wide) => wide.top <= from
      and to <= wide.bottom <= file.lines.size
      and (wide.top == from or wide.top == 0 or has_word(file.lines[wide.top]))
      and (wide.bottom == to
        or wide.bottom == file.lines.size
        or has_word(file.lines[wide.bottom - 1]))
      and wide.left_out == left_out
      and wide.has_one_place(file.lines, start)
    none => left_out > 0
  }

  var top = from, bottom = to
  while is_repeated(file, top, bottom, gap_after(start - top, left_out)) {
    decreases file.lines.size - (bottom - top)

    if bottom - top == file.lines.size { return none }

    // Long strides keep a file with thousands of equal lines quick.
    stride = (bottom - top - left_out) / 16
    top = landmark_above(file.lines, max(top - stride, 0))
    bottom = landmark_below(file.lines, min(bottom + stride, file.lines.size))
  }

  Excerpt { top, bottom, left_out }
}

// Whether a pupil would recognize the line, unlike a blank one or a lone bracket.
pub fn is_landmark(line: Str) -> Bool {
  claim result == has_word(line)

  line.chars.any(c => unicode.is_letter(c) or c.is_digit())
}

// Returns where file[top..] starts once it takes in one more landmark, or else 0.
fn landmark_above(file: [Text], top: Size) -> Size {
  require top <= file.size

  claim result == 0 or (result < top and has_word(file[result]))

  file[..top].find_last_where(line => is_landmark(line)) else 0
}

// Returns where file[..bottom] ends once it takes in one more landmark, or else the file's size.
fn landmark_below(file: [Text], bottom: Size) -> Size {
  require bottom <= file.size

  claim result == file.size or (bottom < result < file.size and has_word(file[result - 1]))

  distance = file[bottom..].find_where(line => is_landmark(line)) else return file.size
  bottom + distance + 1
}

fn is_repeated(file: Draft, top: Size, bottom: Size, gap: Gap) -> Bool {
  require top <= bottom <= file.lines.size and 0 <= gap.start <= gap.end <= bottom - top

  claim if result and gap.start == gap.end { bottom - top < file.lines.size }
  claim if not result { fits_only_at(file.lines, top, file.lines[top..bottom], gap) }

  if gap.start == gap.end { return is_also_in(file, top, bottom, 0, file.lines.size) }

  // Any second place has another beginning above this one's ending, or the other way around.
  pause = top + gap.start
  resume = top + gap.end
  is_also_in(file, top, pause, 0, resume)
    or is_also_in(file, resume, bottom, pause, file.lines.size)
}

// Whether other lines of file[from..to] look like file[top..bottom].
fn is_also_in(file: Draft, top: Size, bottom: Size, from: Size, to: Size) -> Bool {
  require from <= top <= bottom <= to <= file.lines.size

  claim if result { bottom - top < to - from }
  claim if not result {
    every other in from..to - (bottom - top) + 1 {
      other == top or not looks_like(file.lines, other, file.lines[top..bottom])
    }
  }

  wanted = file.looks[top..bottom]
  for other in from..to - wanted.size + 1 {
    if other != top and file.looks[other..other + wanted.size] == wanted { return true }
  }

  false
}
