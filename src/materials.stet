// Decides what's in a course's folder, and what it's all called.
import unicode
import ./course { Course }
import ./handout
import ./history { History }
import ./workshop { Workshop }

pub type Materials { workshop: read Workshop, course: Course, histories: List<History> }

type Stage = starter | solution

pub fn Materials.new(workshop: Workshop, take course: Course) -> Materials {
  histories = workshop.sketch.sources.map(source => history.follow(source, course))
  Materials { workshop, course, histories }
}

// The course's name, and a line for each lesson with how much work it is.
pub fn Materials.summary(self) -> Text {
  var rows = List<List<Text>>()
  for at, lesson in @course.lessons {
    edit_count = @histories.sum(file => file.steps[at].edits.size)
    rows.push(["  {@lesson_folder(at)}", edit_count.with_noun("edit", "edits"), lesson.title])
  }

  heading = "{@course.name}: {@course.lessons.size.with_noun("lesson", "lessons")}"
  "{heading}\n{unicode.format_table(rows, [:left, :left, :left])}"
}

// The numbers are all as long as each other, so that the folders sort in the course's order.
fn Materials.lesson_folder(self, at: Size) -> Text {
  width = max("{@course.lessons.size}".size, 2)
  "{(at + 1).zero_pad(width)}-{@course.lessons[at].name}"
}

// The folders that have to be there even with no file in them, as a first starter may be.
pub fn Materials.folders(self) -> List<Text> {
  var names = List<Text>()
  for at in 0..@course.lessons.size {
    for stage in Stage.all { names.push("{@lesson_folder(at)}/{stage.name}") }
  }

  names
}

// Passes on each file's name and contents, one at a time, since there may be many large pictures.
pub fn Materials.each_file<E>(self, add: fn(Str, [u8]) fails E) {
  for at in 0..@course.lessons.size {
    lesson = @lesson_folder(at)
    add("{lesson}/handout.html", handout.page(@workshop.plan, @course, @histories, at).text())
    for stage in Stage.all {
      folder = "{lesson}/{stage.name}"
      for asset in @workshop.sketch.assets { add("{folder}/{asset.name}", asset.bytes) }
      for file in @histories {
        lines = match stage {
          :starter => file.steps[at].starter
          :solution => file.steps[at].solution
        }

        if not lines.is_empty() {
          add("{folder}/{file.source.name}", file.source.contents(lines))
        }
      }
    }
  }
}
