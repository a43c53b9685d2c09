// Reads the teacher's folder: her plan, and the sketch that's all the other files in it.
import io
import printf
import ./course { Course }
import ./mistake { Mistake }
import ./names
import ./output
import ./plan { Plan }
import ./sketch { Sketch }

pub data Workshop { plan: Plan, sketch: Sketch }

pub fn load(folder: Path) -> Workshop {
  parsed = plan.parse(io.read_text("{folder}/{plan.file_name}"))
  lessons = Set.of(parsed.lessons.keys())
  folders = parsed.courses.values().flat_map(outline => outline.folders())
  longest_folder = folders.max_by(name => name.size) else panic("a plan has a course with a lesson")

  var files = Sketch {}
  for entry in io.walk(folder, name => not is_always_left_out(name)) {
    // A build's files have no markers, so they'd be copied into every starter.
    if entry.name.split('/').last() == output.record_name {
      message = "this folder holds a built course, and pupils would get its solutions. "
        + "Move it out of the sketch"
      fail Mistake { file: entry.name, line: none, message }
    }

    if is_always_left_out(entry.name)
        or entry.name == plan.file_name
        or entry.stat.kind is :folder {
      continue
    }

    if names.problem(entry.name, longest_folder) is some(message) {
      fail Mistake { file: printf.replace_control_chars(entry.name), line: none, message }
    }

    if entry.stat.kind is not :file {
      message = "this is a link or a special file. Put a copy of the real file in its place"
      fail Mistake { file: entry.name, line: none, message }
    }

    files.add_file(entry.name, io.read(entry.path), lessons)
  }

  Workshop { plan: parsed, sketch: files }
}

// Hidden names, file managers' litter and editors' backups, and all that's in such a folder.
fn is_always_left_out(path: Str) -> Bool {
  path.split('/').any(name => {
    name.starts_with(".")
      or output.litter.has(name)
      or name.ends_with("~")
      or name.ends_with(".bak")
      or (name.starts_with("#") and name.ends_with("#"))
  })
}

pub fn Workshop.course_named(self, name: Str) -> Course {
  // It's the course that was asked for, and no other course's needs can get it refused.
  claim match @plan.courses.get(name) {
    some(outline) => succeeds == course.needs_come_first(outline.lessons)
      and if succeeds { result.lessons == outline.lessons }
    none => fails
  }

  outline = @plan.courses.get(name) else {
    message = "there's no course `{name}`. The courses are: {@plan.courses.keys().join(", ")}"
    fail Mistake { file: plan.file_name, line: none, message }
  }

  course.approve(outline)
}
