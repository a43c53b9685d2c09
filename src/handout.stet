// Lays out a lesson's edits as one web page, to read on a screen or to print.
import markup
import ./course { Course }
import ./instructions { Change, Instruction }
import ./phrases { Phrases, phrases_in }
import ./plan { Plan }

const style: Html = embed "style.html"

// What a unit has a pupil do to one file.
pub data FileWork { name: Text, instructions: List<Instruction> }

pub data UnitWork { files: List<FileWork> }

// The handout for the course's lesson at this index.
pub fn page(plan: Plan, course: Course, at: Size, units: [UnitWork]) -> Html {
  require at < course.lessons.size

  lesson = course.lessons[at]
  language = plan.language else :en
  words = phrases_in(language)
  workshop = if plan.title is some(title) { "{title} · " } else { "" }

  var sections = List<Html>()
  for file in units.flat_map(unit => unit.files) {
    for instruction in file.instructions {
      heading: Html = "<h2>{words.step} {sections.size + 1} <code>{file.name}</code></h2>"
      sections.push("<section>\n{heading}\n{explanation(instruction, words)}\n</section>\n")
    }
  }

  work: Html = if sections.is_empty() {
    "<aside>{words.no_edits}</aside>"
  } else {
    "<aside>{words.how_to_start}</aside>\n{sections}<p>{words.how_to_check}</p>"
  }

  """
    <!doctype html>
    <html lang="{language.name}">
    <meta charset="utf-8">
    <meta name="viewport" content="width=device-width, initial-scale=1">
    <title>{words.lesson} {at + 1}: {lesson.title}</title>
    {style}<header>
    <p>{workshop}{words.lesson} {at + 1} {words.out_of} {course.lessons.size}</p>
    <h1>{lesson.title}</h1>
    </header>
    {paragraphs(lesson.introduction)}{work}
    </html>

    """
}

fn paragraphs(lines: [Text]) -> List<Html> {
  var found = List<Html>()
  for paragraph in lines.split_where(line => line.is_empty()) {
    if not paragraph.is_empty() { found.push("<p>{paragraph.join(" ")}</p>\n") }
  }

  found
}

fn explanation(instruction: Instruction, words: Phrases) -> Html {
  match instruction {
    :create_file(lines) => "<p>{words.create_file}</p>\n<pre>\n{rows(0, lines, :added)}</pre>"
    :delete_file => "<p>{words.delete_file}</p>"
    :change_lines(change) => {
      action = if change.removed.is_empty() {
        words.add
      } else if change.added.is_empty() {
        words.remove
      } else {
        words.replace
      }

      find = listing(change, change.removed, :removed)
      outcome = listing(change, change.added, :added)
      "<p>{words.find}</p>\n{find}\n<p>{action}</p>\n{outcome}"
    }
  }
}

type Mark = context | added | removed

// Shows one side of a change: the marked lines, between the same context as the other side has.
fn listing(change: Change, marked: [Text], mark: Mark) -> Html {
  start = change.at + change.above.size
  above = rows(change.at, change.above, :context)
  below = rows(start + marked.size, change.below, :context)
  "<pre>\n{above}{rows(start, marked, mark)}{below}</pre>"
}

// The first of the lines has this index. They're numbered from 1, as in the pupil's editor.
fn rows(at: Int, lines: [Text], mark: Mark) -> List<Html> {
  List.filled_by(lines.size, i => row(at + i + 1, lines[i], mark))
}

fn row(number: Int, line: Str, mark: Mark) -> Html {
  match mark {
    :context => "<span data-line=\"{number}\">{line}</span>\n"
    :added => "<ins data-line=\"{number}\">{line}</ins>\n"
    :removed => "<del data-line=\"{number}\">{line}</del>\n"
  }
}
