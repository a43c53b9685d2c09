// Lays out a lesson's edits as one web page, to read on a screen or to print.
import markup
import ./course { Course }
import ./edits { Edit }
import ./history { History, Step }
import ./phrases { Phrases, phrases_in }
import ./plan { Plan }

const style: Html = embed "style.html"

// The handout for the course's lesson at this index.
pub fn page(plan: Plan, course: Course, histories: [History], at: Size) -> Html {
  require at < course.lessons.size

  lesson = course.lessons[at]
  language = plan.language else :en
  words = phrases_in(language)
  workshop = if plan.title is some(title) { "{title} · " } else { "" }

  var sections = List<Html>()
  for history in histories {
    step = history.steps[at]
    for change in step.edits {
      heading: Html = "<h2>{words.step} {sections.size + 1} <code>{history.source.name}</code></h2>"
      sections.push("<section>\n{heading}\n{instructions(step, change, words)}\n</section>\n")
    }
  }

  work: Html = if sections.is_empty() {
    "<aside>{words.no_edits}</aside>"
  } else {
    "<aside>{words.how_to_start}</aside>\n{sections}<p>{words.how_to_check}</p>"
  }

  """
    <!doctype html>
    <html lang="{language.name}">
    <meta charset="utf-8">
    <meta name="viewport" content="width=device-width, initial-scale=1">
    <title>{words.lesson} {at + 1}: {lesson.title}</title>
    {style}<header>
    <p>{workshop}{words.lesson} {at + 1} {words.out_of} {course.lessons.size}</p>
    <h1>{lesson.title}</h1>
    </header>
    {paragraphs(lesson.introduction)}{work}
    </html>

    """
}

fn paragraphs(lines: [Text]) -> List<Html> {
  var found = List<Html>()
  for paragraph in lines.split_where(line => line.is_empty()) {
    if not paragraph.is_empty() { found.push("<p>{paragraph.join(" ")}</p>\n") }
  }

  found
}

fn instructions(step: Step, change: Edit, words: Phrases) -> Html {
  if step.solution.is_empty() { return "<p>{words.delete_file}</p>" }

  outcome = listing(change, change.replacement, :added)
  if step.starter.is_empty() { return "<p>{words.create_file}</p>\n{outcome}" }

  context = change.above + change.below
  action = if change.find.size == context {
    words.add
  } else if change.replacement.size == context {
    words.remove
  } else {
    words.replace
  }

  "<p>{words.find}</p>\n{listing(change, change.find, :removed)}\n<p>{action}</p>\n{outcome}"
}

type Mark = context | added | removed

// Shows one side of an edit, numbered as in the pupil's editor, with `mark` on all but its context.
fn listing(change: Edit, lines: [Text], mark: Mark) -> Html {
  var rows = List<Html>()
  for i, line in lines {
    is_changed = change.above <= i < lines.size - change.below
    rows.push(row(change.at + i + 1, line, if is_changed { mark } else { :context }))
  }

  "<pre>\n{rows}</pre>"
}

fn row(number: Int, line: Str, mark: Mark) -> Html {
  match mark {
    :context => "<span data-line=\"{number}\">{line}</span>\n"
    :added => "<ins data-line=\"{number}\">{line}</ins>\n"
    :removed => "<del data-line=\"{number}\">{line}</del>\n"
  }
}
