// Names the folders of a build, and says which names it can write, so that the others are refused
// before it begins.
import ./plan { Lesson }

// A path in OUT may have this many parts, and this many bytes.
pub const max_depth = 128
pub const max_path_bytes = 4096

// Disks allow no more in one part of a path.
pub const max_part_bytes = 255

// The folder of a course's lesson at this index. The numbers are all as long as each other, so that
// the folders sort in the course's order.
pub fn lesson_folder(lessons: [Lesson], at: Size) -> Text {
  require at < lessons.size

  width = max("{lessons.size}".size, 2)
  "{(at + 1).zero_pad(width)}-{lessons[at].name}"
}

// The folder, inside a lesson's, with the program after this many of its units.
pub fn stage_folder(done: Size, unit_count: Size) -> Text {
  if done == 0 { "starter" } else if done == unit_count { "solution" } else { "part-{done}" }
}

// The path of each folder that has the whole program: the starters, the parts and the solutions.
pub fn program_folders(lessons: [Lesson]) -> List<Text> {
  var found = List<Text>()
  for at, lesson in lessons {
    folder = lesson_folder(lessons, at)
    count = lesson.unit_count()
    for done in 0..=count { found.push("{folder}/{stage_folder(done, count)}") }
  }

  found
}

// Why one of the sketch's files can't be written in this folder of OUT, or none if it can.
pub fn problem(name: Str, folder: Str) -> Text? {
  path = "{folder}/{name}"
  if name.char_list().any(c => c < ' ' or '\u{7f}' <= c <= '\u{9f}') {
    "this name has a tab, a line break or another control character in it. Rename it"
  } else if path.split('/').count() > max_depth {
    "this file is too many folders deep. Move it up"
  } else if path.size > max_path_bytes {
    "this file's path is too long. Shorten it"
  } else {
    none
  }
}
