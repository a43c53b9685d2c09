// Reads the teacher's folder: her plan, and the sketch that's all the other files in it.
import io
import printf
import ./course { Course }
import ./mistake { Mistake }
import ./names
import ./output
import ./plan { Plan }
import ./sketch { Sketch }

// Every folder and handout is made from these files, so what's ignored can't reach one.
pub type Workshop { pub readonly plan: Plan, pub readonly sketch: Sketch }
  claim has_nothing_ignored(@sketch, @plan)

spec fn has_nothing_ignored(files: Sketch, parsed: Plan) -> Bool {
  (every asset in files.assets { not parsed.covers(asset.name, :ignored) })
    and every source in files.sources { not parsed.covers(source.name, :ignored) }
}

pub fn load(folder: Path) -> Workshop {
  parsed = plan.parse(io.read_text("{folder}/{plan.file_name}"))
  spellings = parsed.spellings()
  folders = parsed.courses.values().flat_map(outline => names.program_folders(outline.lessons))
  longest_folder = folders.max_by(name => name.size) else panic("a plan has a course with a lesson")

  var files = Sketch {}
  for entry in list_entries(folder, parsed) {
    // A build's files have no markers, so they'd be copied into every starter.
    if built_course(entry.name) is some(built) and not is_left_out(built, parsed) {
      message = "this folder holds a built course, and pupils would get its solutions. "
        + "Move it out of the sketch"
      fail Mistake { file: entry.name, line: none, message }
    }

    if is_left_out(entry.name, parsed)
        or entry.name == plan.file_name
        or entry.stat.kind is :folder {
      continue
    }

    if names.problem(entry.name, longest_folder) is some(message) {
      fail Mistake { file: printf.replace_control_chars(entry.name), line: none, message }
    }

    if entry.stat.kind is not :file {
      message = "this is a link or a special file. Put a copy of the real file in its place"
      fail Mistake { file: entry.name, line: none, message }
    }

    bytes = io.read(entry.path)
    if parsed.lists(entry.name, :copied) {
      files.add_copy(entry.name, bytes, spellings)
    } else {
      files.add_file(entry.name, bytes, spellings)
    }
  }

  Workshop { plan: parsed, sketch: files }
}

// Goes into a folder that's left out only to look for a path that the plan lists there. Paths are
// matched with these entries, since a disk may also find `notes` as `Notes` or `./notes`.
fn list_entries(folder: Path, parsed: Plan) -> List<io.WalkEntry> {
  entries = io.walk(folder, name => {
    not is_left_out(name, parsed)
      or parsed.listings.any(listing => listing.path.starts_with("{name}/"))
  })

  found = Set.of(entries.map(entry => entry.name))
  if parsed.listings.first_where(listing => not found.has(listing.path)) is some(listing) {
    message = "there's no file or folder `{listing.path}` in the sketch"
    fail Mistake { file: plan.file_name, line: listing.line, message }
  }

  entries
}

// If this is a build's record, the folder that it's in, which is "" for the sketch's own.
fn built_course(path: Str) -> Str? {
  if path == output.record_name { "" } else { path.strip_suffix("/{output.record_name}") }
}

fn is_left_out(path: Str, parsed: Plan) -> Bool {
  is_always_left_out(path) or parsed.lists(path, :ignored)
}

// Hidden names, file managers' litter and editors' backups, and all that's in such a folder.
fn is_always_left_out(path: Str) -> Bool {
  path.split('/').any(name => {
    name.starts_with(".")
      or output.litter.has(name)
      or name.ends_with("~")
      or name.ends_with(".bak")
      or (name.starts_with("#") and name.ends_with("#"))
  })
}

pub fn Workshop.course_named(self, name: Str) -> Course {
  // It's the course that was asked for, and no other course's needs can get it refused.
  claim match @plan.courses.get(name) {
    some(outline) => succeeds == course.needs_come_first(outline.lessons)
      and if succeeds { result.lessons == outline.lessons }
    none => fails
  }

  outline = @plan.courses.get(name) else {
    message = "there's no course `{name}`. The courses are: {@plan.courses.keys().join(", ")}"
    fail Mistake { file: plan.file_name, line: none, message }
  }

  course.approve(outline)
}
