// Lays out a lesson's edits as one web page, to read on a screen or to print.
import markup
import ./course { Course }
import ./edits { Edit }
import ./instructions { Instruction }
import ./phrases { Phrases, phrases_in }
import ./plan { Lesson, Part, Plan }

const style: Html = embed "style.html"
const parts_style: Html = embed "parts_style.html"
const shortened_style: Html = embed "shortened_style.html"

// What a unit has a pupil do to one file.
pub data FileWork { name: Text, instructions: List<Instruction> }

// A pupil who has done a unit's work has what's in `folder`.
pub data UnitWork { files: List<FileWork>, folder: Text }

// The handout for the course's lesson at this index.
pub fn page(plan: Plan, course: Course, at: Size, units: [UnitWork]) -> Html {
  require at < course.lessons.size and units.size == course.unit_count(at)

  lesson = course.lessons[at]
  language = plan.language else :en
  words = phrases_in(language)
  start = if units.any(has_steps) { words.how_to_start } else { words.no_edits }

  """
    <!doctype html>
    <html lang="{language.name}">
    <meta charset="utf-8">
    <meta name="viewport" content="width=device-width, initial-scale=1">
    <title>{words.lesson} {at + 1}: {lesson.title}</title>
    {style_sheets(lesson, units)}{header(plan, course, at, words)}
    {paragraphs(lesson.introduction)}<aside>{start}</aside>{body(lesson, units, words)}
    </html>

    """
}

fn has_steps(unit: UnitWork) -> Bool { unit.files.any(file => not file.instructions.is_empty()) }

// A page carries only the styles that it uses. So parts elsewhere in the plan, or a `shorten:` that
// shortens none of its steps, leave it byte for byte the same.
fn style_sheets(lesson: Lesson, units: [UnitWork]) -> List<Html> {
  var sheets: List<Html> = [style]
  if not lesson.parts.is_empty() { sheets.push(parts_style) }
  if units.any(unit => unit.files.any(is_shortened)) { sheets.push(shortened_style) }
  sheets
}

fn is_shortened(file: FileWork) -> Bool {
  file.instructions.any(instruction => instruction is :change_lines(step) and step.gap is not none)
}

fn header(plan: Plan, course: Course, at: Size, words: Phrases) -> Html {
  workshop = if plan.title is some(title) { "{title} · " } else { "" }
  """
    <header>
    <p>{workshop}{words.lesson} {at + 1} {words.out_of} {course.lessons.size}</p>
    <h1>{course.lessons[at].title}</h1>
    </header>
    """
}

// Each unit's steps and the folder to compare with. A part has its heading and words even if it has
// no steps, while a lesson with no parts and no steps has nothing here.
fn body(lesson: Lesson, units: [UnitWork], words: Phrases) -> List<Html> {
  var found = List<Html>(), earlier_steps: Size = 0
  for i, unit in units {
    steps = numbered_steps(unit.files, earlier_steps, words)
    earlier_steps += steps.size
    check: Html = "<p>{words.how_to_check.replace("FOLDER", unit.folder)}</p>"
    if lesson.parts.get(i) is some(part) {
      found.push("\n{opening(part, i + 1, words)}{steps}{what_to_see(part, words)}{check}")
    } else if not steps.is_empty() {
      found.push("\n{steps}{check}")
    }
  }

  found
}

fn opening(part: Part, number: Int, words: Phrases) -> Html {
  "<h2 class=\"part\">{words.part} {number}: {part.title}</h2>\n{paragraphs(part.introduction)}"
}

fn what_to_see(part: Part, words: Phrases) -> Html {
  if part.see is some(see) { "<p class=\"see\">{words.run_it} {see}</p>\n" } else { "" }
}

// A section for each step, numbered on from the lesson's earlier steps.
fn numbered_steps(files: [FileWork], earlier_steps: Size, words: Phrases) -> List<Html> {
  var found = List<Html>()
  for file in files {
    for instruction in file.instructions {
      number = earlier_steps + found.size + 1
      heading: Html = "<h2>{words.step} {number} <code>{file.name}</code></h2>"
      found.push("<section>\n{heading}\n{explanation(instruction, words)}\n</section>\n")
    }
  }

  found
}

fn paragraphs(lines: [Text]) -> List<Html> {
  var found = List<Html>()
  for paragraph in lines.split_where(line => line.is_empty()) {
    if not paragraph.is_empty() { found.push("<p>{paragraph.join(" ")}</p>\n") }
  }

  found
}

fn explanation(instruction: Instruction, words: Phrases) -> Html {
  match instruction {
    :create_file(lines) => "<p>{words.create_file}</p>\n<pre>\n{rows(0, lines, :added)}</pre>"
    :delete_file => "<p>{words.delete_file}</p>"
    :change_lines(step) => {
      action = if step.removed.is_empty() {
        words.add
      } else if step.added.is_empty() {
        words.remove
      } else {
        words.replace
      }

      start = step.at + step.above.size
      find = listing(step, removed_rows(start, step, words), step.removed.size)
      outcome = listing(step, rows(start, step.added, :added), step.added.size)
      "<p>{words.find}</p>\n{find}\n<p>{action}</p>\n{outcome}"
    }
  }
}

type Mark = context | added | removed

// Shows one side of an edit: the rows for its marked lines, between the same context as the other
// side has.
fn listing(step: Edit, marked: [Html], line_count: Size) -> Html {
  above = rows(step.at, step.above, :context)
  below = rows(step.at + step.above.size + line_count, step.below, :context)
  "<pre>\n{above}{marked}{below}</pre>"
}

// The lines to delete begin at this index. One row with no number stands for those in the gap.
fn removed_rows(start: Int, step: Edit, words: Phrases) -> List<Html> {
  gap = step.gap else return rows(start, step.removed, :removed)

  how_many = words.more_lines.replace("COUNT", "{gap.end - gap.start}")
  var found = rows(start, step.removed[..gap.start - start], :removed)
  found.push("<del class=\"left-out\">{how_many}</del>\n")
  found + rows(gap.end, step.removed[gap.end - start..], :removed)
}

// The first of the lines has this index. They're numbered from 1, as in the pupil's editor.
fn rows(at: Int, lines: [Text], mark: Mark) -> List<Html> {
  List.filled_by(lines.size, i => row(at + i + 1, lines[i], mark))
}

fn row(number: Int, line: Str, mark: Mark) -> Html {
  match mark {
    :context => "<span data-line=\"{number}\">{line}</span>\n"
    :added => "<ins data-line=\"{number}\">{line}</ins>\n"
    :removed => "<del data-line=\"{number}\">{line}</del>\n"
  }
}
