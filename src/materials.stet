// Decides what's in a course's folder, and what it's all called.
import unicode
import ./course { Course }
import ./handout { FileWork }
import ./history { History, shown_after }
import ./instructions
import ./names
import ./warnings
import ./workshop { Workshop }

pub type Materials { workshop: read Workshop, course: Course, histories: List<History> }
  claim @histories.size == @workshop.sketch.sources.size
  claim every i, source in @workshop.sketch.sources { @histories[i].follows(source, @course) }

type Stage = starter | solution

pub fn Materials.new(workshop: Workshop, take course: Course) -> Materials {
  claim identical(result.workshop, workshop) and result.course == old course

  histories = workshop.sketch.sources.map(source => history.follow(source, course))
  Materials { workshop, course, histories }
}

// The course's name, a line for each lesson with how much work it is, and any warnings.
pub fn Materials.summary(self) -> Text {
  var rows = List<List<Text>>()
  for at, lesson in @course.lessons {
    edit_count = @histories.sum(file => file.steps[at].edits.size)
    rows.push(["  {@lesson_folder(at)}", edit_count.with_noun("edit", "edits"), lesson.title])
  }

  heading = "{@course.name}: {@course.lessons.size.with_noun("lesson", "lessons")}"
  var summary = "{heading}\n{unicode.format_table(rows, [:left, :left, :left])}"
  for source in @workshop.sketch.sources {
    for warning in warnings.lost_versions(source, @course) { summary.add("  {warning}\n") }
  }

  summary
}

fn Materials.lesson_folder(self, at: Size) -> Text {
  names.lesson_folder(@course.lessons[at].name, at, @course.lessons.size)
}

// The folders that have to be there even with no file in them, as a first starter may be.
pub fn Materials.folders(self) -> List<Text> {
  var folders = List<Text>()
  for at in 0..@course.lessons.size {
    for stage in Stage.all { folders.push("{@lesson_folder(at)}/{stage.name}") }
  }

  folders
}

// Passes on each file's name and contents, one at a time, since there may be many large pictures.
pub fn Materials.each_file<E>(self, add: fn(Str, [u8]) fails E) {
  // Whatever is passed on belongs to the lesson in whose folder it goes.
  claim before pass_on(name, bytes, _) {
    any at in 0..@course.lessons.size { @belongs_to(at, name, bytes) }
  } except [add]

  // No lesson goes without its handout, or a file of its starter or its solution.
  claim if succeeds {
    every at in 0..@course.lessons.size { @is_complete(at) }
  } except [add]

  for at in 0..@course.lessons.size {
    invariant every earlier in 0..at { @is_complete(earlier) }

    lesson = @lesson_folder(at)
    page = handout.page(@workshop.plan, @course, at, @work(at))
    pass_on("{lesson}/handout.html", page.text(), add)
    @pass_on_program("{lesson}/starter", at, :starter, add)
    @pass_on_program("{lesson}/solution", at, :solution, add)
  }
}

fn Materials.pass_on_program<E>(
  self,
  folder: Str,
  at: Size,
  stage: Stage,
  add: fn(Str, [u8]) fails E,
) {
  require at < @course.lessons.size

  spec taught = @course.units[..@course.starts[if stage is :starter { at } else { at + 1 }]]
  claim if succeeds { @has_program(folder, taught) } except [add]

  for asset in @workshop.sketch.assets { pass_on("{folder}/{asset.name}", asset.bytes, add) }

  for done, file in @histories {
    invariant every source in @workshop.sketch.sources[..done] {
      shown_after(source, taught).is_empty() or was_passed_on(folder + "/" + source.name)
    }

    lines = match stage {
      :starter => file.steps[at].starter
      :solution => file.steps[at].solution
    }

    if not lines.is_empty() {
      pass_on("{folder}/{file.source.name}", file.source.contents(lines), add)
    }
  }
}

// A claim can name this function's calls, and not a parameter's.
fn pass_on<E>(name: Str, bytes: [u8], add: fn(Str, [u8]) fails E) { add(name, bytes) }

spec fn Materials.belongs_to(self, at: Size, name: [u8], bytes: [u8]) -> Bool {
  lesson = @lesson_folder(at)
  (name == "{lesson}/handout.html"
      and bytes == handout.page(@workshop.plan, @course, at, @work(at)).text())
    or @is_in_program(name, bytes, "{lesson}/starter", @course.units[..@course.starts[at]])
    or @is_in_program(name, bytes, "{lesson}/solution", @course.units[..@course.starts[at + 1]])
}

// It's an asset, or a file as the markers show it after these lessons.
spec fn Materials.is_in_program(
  self,
  name: [u8],
  bytes: [u8],
  folder: [u8],
  taught: [Text],
) -> Bool {
  (any asset in @workshop.sketch.assets {
    name == folder + "/" + asset.name and bytes == asset.bytes
  })
    or any source in @workshop.sketch.sources {
      lines = shown_after(source, taught)
      name == folder + "/" + source.name and lines.size > 0 and bytes == source.saved_as(lines)
    }
}

spec fn Materials.is_complete(self, at: Size) -> Bool {
  lesson = @lesson_folder(at)
  was_passed_on("{lesson}/handout.html")
    and @has_program("{lesson}/starter", @course.units[..@course.starts[at]])
    and @has_program("{lesson}/solution", @course.units[..@course.starts[at + 1]])
}

spec fn Materials.has_program(self, folder: [u8], taught: [Text]) -> Bool {
  (every asset in @workshop.sketch.assets { was_passed_on(folder + "/" + asset.name) })
    and every source in @workshop.sketch.sources {
      shown_after(source, taught).is_empty() or was_passed_on(folder + "/" + source.name)
    }
}

spec fn was_passed_on(path: [u8]) -> Bool {
  any pass_on(name, _, _) returned _ { name == path }
}

// What this lesson's handout has a pupil do.
fn Materials.work(self, at: Size) -> List<FileWork> {
  require at < @course.lessons.size

  claim result.size == @workshop.sketch.sources.size
  claim every i, source in @workshop.sketch.sources {
    result[i].name == source.name
      and instructions.lead_to(
        result[i].instructions,
        shown_after(source, @course.units[..@course.starts[at]]),
        shown_after(source, @course.units[..@course.starts[at + 1]]),
      )
  }

  @histories.map(file => {
    FileWork { name: file.source.name, instructions: instructions.for_step(file.steps[at]) }
  })
}
