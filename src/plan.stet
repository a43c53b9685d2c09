// Reads lessons.txt, which lists the lessons and their parts, what each one needs, the courses, and
// the files to copy or leave out.
import unicode
import ./line_endings { lines_of }
import ./mistake { Mistake }
import ./names

pub const file_name = "lessons.txt"

pub type Language = en | nl

// A step with more lines to delete than this is shortened in the handout.
pub type DeletionLimit = Int where 5 <= it <= 999

pub data Lesson {
  name: Text,
  title: Text,
  needs: List<Text> = [],
  introduction: List<Text> = [],  // A blank line separates paragraphs.
  parts: List<Part> = [],
}

pub data Part {
  name: Text,  // in full, as in `bee.draw`
  title: Text,
  needs: List<Text> = [],
  introduction: List<Text> = [],
  see: Text? = none,  // what pupils should see when they run the program after this part
}

// A unit is a part, or a lesson that has none. Markers and needs are about units.
pub fn Lesson.units(self) -> List<Text> {
  claim result.size > 0
  claim if @parts.is_empty() { result == [@name] } else { result == @parts.map(part => part.name) }

  if @parts.is_empty() { [@name] } else { @parts.map(part => part.name) }
}

pub fn Lesson.unit_count(self) -> Size { max(@parts.size, 1) }

fn Lesson.last_unit(self) -> Text { @parts.last()?.name else @name }

// It's that lesson, except that some of the parts after the first may be left off the end.
pub spec fn Lesson.is_start_of(self, whole: Lesson) -> Bool {
  (@name, @title, @needs, @introduction)
      == (whole.name, whole.title, whole.needs, whole.introduction)
    and @parts.size <= whole.parts.size
    and @parts == whole.parts[..@parts.size]
    and @parts.is_empty() == whole.parts.is_empty()
}

// A course as the teacher wrote it, which may still skip a needed lesson. Its lessons have only the
// parts that it teaches.
pub data Outline { name: Text, line: Size, lessons: List<Lesson> }

pub type Treatment = copied | ignored

// A line that names a file or a folder, by its path in the sketch with no slash at the end.
pub data Listing { treatment: Treatment, path: Text, line: Size }

pub type Plan {
  pub readonly title: Text? = none,
  pub readonly language: Language? = none,
  pub readonly shorten: DeletionLimit? = none,
  pub readonly listings: List<Listing> = [],
  pub readonly lessons: Map<Text, Lesson> = Map(),
  pub readonly courses: Map<Text, Outline> = Map(),
}
  claim every name, lesson in @lessons { lesson.name == name }
  // A course has copies of its lessons. None is out of date, which could hide one of its needs.
  claim every _, outline in @courses {
    every lesson in outline.lessons {
      @lessons.get(lesson.name) is some(whole) and lesson.is_start_of(whole)
    }
  }

// Each name that a marker may use, and the unit that it stands for, as `bee` does for `bee.fly`.
pub type Spellings = Map<Text, Text>

pub fn Plan.spellings(self) -> Spellings {
  var found = Map<Text, Text>()
  for name, lesson in @lessons {
    found[name] = lesson.last_unit()
    for part in lesson.parts { found[part.name] = part.name }
  }

  found
}

// Whether the plan asks for this of the file or folder, or of a folder that it's in.
pub fn Plan.lists(self, name: Str, treatment: Treatment) -> Bool {
  claim result == @covers(name, treatment)

  @listings.any(listing => {
    listing.treatment == treatment
      and name.strip_prefix(listing.path) is some(rest)
      and (rest.is_empty() or rest.starts_with("/"))
  })
}

pub spec fn Plan.covers(self, name: [u8], treatment: Treatment) -> Bool {
  any listing in @listings {
    listing.treatment == treatment
      and (name == listing.path or name.starts_with(listing.path.bytes + "/"))
  }
}

type BadLine { message: Text }

pub fn parse(text: Str) -> Plan {
  var plan = Plan {}
  for index, line in lines_of(text) {
    plan.add_line(line.trim(), index + 1) catch e {
      fail Mistake { file: file_name, line: index + 1, message: e.message }
    }
  }

  if plan.courses.is_empty() {
    message = "there's no course yet. Add a line such as `course short: circle, colour`"
    fail Mistake { file: file_name, line: none, message }
  }

  plan
}

fn Plan.add_line(edit self, line: Str, number: Size) {
  if line.is_empty() or line.starts_with("#") { return }
  if line.strip_prefix(">") is some(words) {
    @describe(words.trim())
    return
  }

  (head, rest) = line.cut(':')
  value = (rest else fail unknown_line()).trim()
  match head.words().list() {
    ["title"] => @set_title(value)
    ["language"] => @set_language(value)
    ["shorten"] => @set_shorten(value)
    ["copy"] => @add_listing(:copied, value, number)
    ["ignore"] => @add_listing(:ignored, value, number)
    ["lesson", name] => @add_lesson(name, value)
    ["part", name] => @add_part(name, value)
    ["needs"] => @add_needs(value)
    ["see"] => @set_see(value)
    ["course", name] => @add_course(name, value, number)
    else => fail unknown_line()
  }
}

fn unknown_line() -> BadLine {
  BadLine {
    message: "expected `title:`, `language:`, `shorten:`, `copy:`, `ignore:`, `lesson NAME:`, "
      + "`part NAME:`, `needs:`, `see:`, `>` or `course NAME:`",
  }
}

fn Plan.set_title(edit self, title: Str) {
  if @title is not none { fail BadLine { message: "there's a title already" } }
  @title = title
}

fn Plan.set_language(edit self, code: Str) {
  if @language is not none { fail BadLine { message: "there's a language already" } }
  @language = Language.from_name(code) else fail BadLine { message: "the language is `en` or `nl`" }
}

fn Plan.set_shorten(edit self, digits: Str) {
  if @shorten is not none { fail BadLine { message: "there's a `shorten:` already" } }

  bad_number = BadLine { message: "`shorten:` takes a whole number from 5 to 999" }
  number = digits.parse_digits(10) else fail bad_number
  @shorten = DeletionLimit.of(number) else fail bad_number
}

fn Plan.add_listing(edit self, treatment: Treatment, path: Str, line: Size) {
  @listings.push(Listing { treatment, path: path.trim_suffix("/"), line })
}

fn Plan.add_lesson(edit self, name: Str, title: Str) {
  check_name(name)
  if not @courses.is_empty() { fail BadLine { message: "lessons go above the courses" } }
  if @lessons.has(name) {
    fail BadLine { message: "there's a lesson `{name}` already" }
  }

  if title.is_empty() {
    fail BadLine { message: "the lesson needs a title after the colon" }
  }

  @lessons[name] = Lesson { name, title }
}

// The name of the lesson that a line belongs to. If it has parts by now, the line is the last
// one's.
fn Plan.open_lesson(self) -> Text {
  if @courses.is_empty() and @lessons.keys().last() is some(name) { return name }
  fail BadLine { message: "this line belongs under a lesson" }
}

fn Plan.add_part(edit self, short_name: Str, title: Str) {
  lesson = @open_lesson()
  check_name(short_name)
  name = "{lesson}.{short_name}"
  if @lessons[lesson].parts.any(part => part.name == name) {
    fail BadLine { message: "there's a part `{name}` already" }
  }

  if title.is_empty() {
    fail BadLine { message: "the part needs a title after the colon" }
  }

  @lessons[lesson].parts.push(Part { name, title })
}

fn Plan.describe(edit self, words: Str) {
  name = @open_lesson()
  edit lesson = @lessons[name]
  if edit lesson.parts.last() is some(part) {
    part.introduction.push(words)
  } else {
    lesson.introduction.push(words)
  }
}

fn Plan.set_see(edit self, words: Str) {
  misplaced = BadLine { message: "this line belongs under a part" }
  lesson = @open_lesson() catch _ { fail misplaced }
  edit part = @lessons[lesson].parts.last() else fail misplaced
  if part.see is not none {
    fail BadLine { message: "`{part.name}` has a `see:` already" }
  }

  if words.is_empty() {
    fail BadLine { message: "say after the colon what pupils should see" }
  }

  part.see = words
}

// A lesson and its parts may only need lessons above it, so that needs can't go round in a circle.
fn Plan.add_needs(edit self, list: Str) {
  name = @open_lesson()
  for need in names_in(list) {
    needed = @lesson_up_to(need) else fail not_above(@lessons[name], need)
    if needed.name == name { fail not_above(@lessons[name], need) }

    edit lesson = @lessons[name]
    if edit lesson.parts.last() is some(part) {
      part.needs.push_unique(needed.last_unit())
    } else {
      lesson.needs.push_unique(needed.last_unit())
    }
  }
}

fn not_above(lesson: Lesson, need: Str) -> BadLine {
  wanted = if need.has('.') { "a part of a lesson" } else { "a lesson" }
  BadLine { message: "`{lesson.last_unit()}` needs `{need}`, which isn't {wanted} above it" }
}

// All of the lesson for `bee`, and for `bee.draw` the lesson without the parts after that one.
fn Plan.lesson_up_to(self, name: Str) -> Lesson? {
  claim if result is some(lesson) {
    @lessons.get(lesson.name) is some(whole)
      and lesson.is_start_of(whole)
      and if name == lesson.name { lesson == whole } else { lesson.parts.last()?.name == name }
  }

  (lesson_name, part_name) = name.cut('.')
  var lesson = copy try @lessons.get(lesson_name)
  if part_name is not none {
    at = try lesson.parts.find_where(part => part.name == name)
    lesson.parts.truncate(at + 1)
  }

  lesson
}

// What to say of a name that's neither a lesson's nor a part's.
pub fn unknown_name(name: Str) -> Text {
  if name.has('.') { "there's no part `{name}`" } else { "there's no lesson `{name}`" }
}

fn Plan.add_course(edit self, name: Str, list: Str, line: Size) {
  check_name(name)
  if @courses.has(name) {
    fail BadLine { message: "there's a course `{name}` already" }
  }

  var lessons = List<Lesson>(), seen = Set<Text>()
  for each_name in names_in(list) {
    lesson = @lesson_up_to(each_name) else fail BadLine { message: unknown_name(each_name) }
    if seen.has(lesson.name) {
      fail BadLine { message: "`{lesson.name}` is in this course twice" }
    }

    seen.add(lesson.name)
    lessons.push(lesson)
  }

  if lessons.is_empty() { fail BadLine { message: "the course has no lessons" } }

  for at in 0..lessons.size {
    folder = names.lesson_folder(lessons, at)
    if folder.size > names.max_part_bytes {
      message = "`{folder}` is too long for a folder. Give the lesson a shorter name"
      fail BadLine { message }
    }
  }

  @courses[name] = Outline { name, line, lessons }
}

fn names_in(list: Str) -> List<Str> {
  list.split_in(ascii_set(", \t")).filter(name => not name.is_empty())
}

// A name becomes part of a folder's name, on whatever computer a pupil has.
fn check_name(name: Str) {
  if not name.char_list().all(c => unicode.is_letter(c) or c.is_digit() or c is '-' | '_') {
    fail BadLine { message: "`{name}` can't be a name: use letters, digits, - and _" }
  }
}
