// Decides what's in a course's folder, and what it's all called.
import unicode
import ./course { Course }
import ./history { History }
import ./workshop { Workshop }

pub type Materials { workshop: read Workshop, course: Course, histories: List<History> }

pub fn Materials.new(workshop: Workshop, take course: Course) -> Materials {
  histories = workshop.sketch.sources.map(source => history.follow(source, course))
  Materials { workshop, course, histories }
}

// The course's name, and a line for each lesson with how much work it is.
pub fn Materials.summary(self) -> Text {
  var rows = List<List<Text>>()
  for at, lesson in @course.lessons {
    edit_count = @histories.sum(file => file.steps[at].edits.size)
    rows.push(["  {@lesson_folder(at)}", edit_count.with_noun("edit", "edits"), lesson.title])
  }

  heading = "{@course.name}: {@course.lessons.size.with_noun("lesson", "lessons")}"
  "{heading}\n{unicode.format_table(rows, [:left, :left, :left])}"
}

// The numbers are all as long as each other, so that the folders sort in the course's order.
fn Materials.lesson_folder(self, at: Size) -> Text {
  width = max("{@course.lessons.size}".size, 2)
  "{(at + 1).zero_pad(width)}-{@course.lessons[at].name}"
}
