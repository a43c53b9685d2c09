// unfold: makes a starter, a solution and a handout for each lesson, from one annotated program.
import cli
import error
import file_trees
import io
import printf
import ./course
import ./materials { Materials }
import ./mistake { Mistake }
import ./output
import ./workshop

// Unfolds one annotated program into a starter, a solution and a handout for each lesson.
// SKETCH is a folder with the program's files and a lessons.txt.
data Options { command: Command }

type Command =
  | check(sketch: cli.File)  // look for mistakes, and list every course's lessons
  | build(sketch: cli.File, course: Text, out: cli.File)  // make one course's folders in OUT

Options is cli.Cli { command as "COMMAND" }

// Nothing is written or removed except by saving a whole tree.
claim never uses files except [
  io.read,
  io.read_text,
  io.walk,
  io.exists,
  io.is_within,
  file_trees.save_tree_with,
  file_trees.TreeWriter.add_folder,
  file_trees.TreeWriter.add_file,
]

// A folder is only replaced after a look that found none of the teacher's work in it.
claim before file_trees.save_tree_with(to, _, _) { output.check_replaceable(to) returned _ }

const refused: u8 = 1
const file_trouble: u8 = 2

// Goes on past a course that's refused, so that the teacher hears about all of them.
fn check(folder: Path) -> u8 {
  loaded = workshop.load(folder)
  var exit_code: u8 = 0
  for _, outline in loaded.plan.courses {
    approved = course.approve(outline) catch e {
      exit_code = complain(refused, "{e}")
      continue
    }

    print_summary(Materials(loaded, approved))
  }

  exit_code
}

fn build(folder: Path, course_name: Str, out: Path) -> u8 {
  loaded = workshop.load(folder)
  built = Materials(loaded, loaded.course_named(course_name))
  output.save(built, folder, out)
  print_summary(built)
  0
}

fn print_summary(materials: Materials) {
  for line in materials.summary().lines() { Console.print(printf.replace_control_chars(line)) }
}

fn complain(exit_code: u8, message: Str) -> u8 {
  io.print_error("unfold: {message}")
  exit_code
}

fn main() -> u8 {
  options = cli.read<Options>("unfold") catch e { return cli.report(e) }
  match options.command {
    :check(sketch) => check(sketch.path())
    :build(sketch, course_name, out) => {
      output.check_name(out.setting().path_text())
      build(sketch.path(), course_name, out.path())
    }
  } catch e {
    match e {
      Mistake(mistake) => complain(refused, "{mistake}")
      output.Refusal(refusal) => complain(file_trouble, "{refusal}")
      error.Error(problem) => complain(file_trouble, "{problem.detail()}")
      io.Error(problem) => complain(file_trouble, "{problem.unquoted()}")
    }
  }
}
