// Decides what's in a course's folder.
import unicode
import ./course { Course }
import ./handout { FileWork, UnitWork }
import ./history { History, shown_after }
import ./instructions
import ./names
import ./warnings
import ./workshop { Workshop }

pub type Materials {
  workshop: read Workshop,
  pub readonly course: Course,
  histories: List<History>,
}
  claim @histories.size == @workshop.sketch.sources.size
  claim every i, source in @workshop.sketch.sources { @histories[i].follows(source, @course) }

pub fn Materials.new(workshop: Workshop, take course: Course) -> Materials {
  claim identical(result.workshop, workshop) and result.course == old course

  limit = workshop.plan.shorten
  histories = workshop.sketch.sources.map(source => history.follow(source, course, limit))
  Materials { workshop, course, histories }
}

// The course's name, a line for each lesson and part with how much work it is, and any warnings.
pub fn Materials.summary(self) -> Text {
  var rows = List<List<Text>>()
  for at, lesson in @course.lessons {
    edit_count = @edit_count(@course.starts[at], @course.starts[at + 1])
    rows.push(["  {names.lesson_folder(@course.lessons, at)}", edit_count, lesson.title])
  }

  var summary = "{@course.name}: {@course.lessons.size.with_noun("lesson", "lessons")}\n"
  for at, row in unicode.format_table(rows, [:left, :left, :left]).lines() {
    summary.add("{row}\n")
    for i, part in @course.lessons[at].parts {
      unit = @course.starts[at] + i
      summary.add("    part {i + 1}: {@edit_count(unit, unit + 1)}, {part.title}\n")
    }
  }

  for source in @workshop.sketch.sources {
    for warning in warnings.lost_versions(source, @course) { summary.add("  {warning}\n") }
  }

  summary
}

// How many edits the units in first..end take together, in words.
fn Materials.edit_count(self, first: Size, end: Size) -> Text {
  count = @histories.sum(file => file.transitions[first..end].sum(unit => unit.edits.size))
  count.with_noun("edit", "edits")
}

// Passes on each file's name and contents, one at a time, since there may be many large pictures.
pub fn Materials.each_file<E>(self, add: fn(Str, [u8]) fails E) {
  // Whatever is passed on belongs to the lesson in whose folder it goes.
  claim before pass_on(name, bytes, _) {
    any at in 0..@course.lessons.size { @belongs_to(at, name, bytes) }
  } except [add]

  // No lesson goes without its handout, or a file of its starter, its parts or its solution.
  claim if succeeds {
    every at in 0..@course.lessons.size { @is_complete(at) }
  } except [add]

  for at in 0..@course.lessons.size {
    invariant every earlier in 0..at { @is_complete(earlier) }

    lesson = names.lesson_folder(@course.lessons, at)
    page = handout.page(@workshop.plan, @course, at, @work(at))
    pass_on("{lesson}/handout.html", page.text(), add)

    for done in 0..@course.unit_count(at) + 1 {
      invariant every earlier in 0..done { @has_stage(at, earlier) }

      @pass_on_program(at, done, add)
    }
  }
}

// The program as it is after this many of the lesson's units.
fn Materials.pass_on_program<E>(self, at: Size, done: Size, add: fn(Str, [u8]) fails E) {
  require at < @course.lessons.size and done <= @course.unit_count(at)

  claim before pass_on(name, bytes, _) { @is_in_stage(at, done, name, bytes) } except [add]
  claim if succeeds { @has_stage(at, done) } except [add]

  spec taught = @taught_by(at, done)
  lesson = names.lesson_folder(@course.lessons, at)
  folder = "{lesson}/{names.stage_folder(done, @course.unit_count(at))}"
  prove folder.bytes == @stage_path(at, done)
  for asset in @workshop.sketch.assets { pass_on("{folder}/{asset.name}", asset.bytes, add) }

  first = @course.starts[at]
  for file in @histories {
    lines = if done == 0 {
      file.transitions[first].before
    } else {
      file.transitions[first + done - 1].after
    }

    // Either end of a transition is what the markers call for.
    prove lines == shown_after(file.source, taught)
    if not lines.is_empty() {
      pass_on("{folder}/{file.source.name}", file.source.contents(lines), add)
    }
  }
}

// A claim can name this function's calls, and not a parameter's.
fn pass_on<E>(name: Str, bytes: [u8], add: fn(Str, [u8]) fails E) { add(name, bytes) }

spec fn Materials.belongs_to(self, at: Size, name: [u8], bytes: [u8]) -> Bool {
  lesson = names.lesson_folder(@course.lessons, at)
  (name == "{lesson}/handout.html"
      and bytes == handout.page(@workshop.plan, @course, at, @work(at)).text())
    or any done in 0..@course.unit_count(at) + 1 { @is_in_stage(at, done, name, bytes) }
}

spec fn Materials.is_in_stage(self, at: Size, done: Size, name: [u8], bytes: [u8]) -> Bool {
  @is_in_program(name, bytes, @stage_path(at, done), @taught_by(at, done))
}

spec fn Materials.stage_path(self, at: Size, done: Size) -> [u8] {
  names.lesson_folder(@course.lessons, at).bytes + "/" + @stage_name(at, done)
}

// What the folder is called that has the program after this many of a lesson's units.
spec fn Materials.stage_name(self, at: Size, done: Size) -> Text {
  if done == 0 { return "starter" }
  if done < @course.lessons[at].parts.size { "part-{done}" } else { "solution" }
}

// The units of the earlier lessons, and this many of this one's.
spec fn Materials.taught_by(self, at: Size, done: Size) -> [Text] {
  @course.units[..@course.starts[at] + done]
}

// It's an asset, or a file as the markers show it after these units.
spec fn Materials.is_in_program(
  self,
  name: [u8],
  bytes: [u8],
  folder: [u8],
  taught: [Text],
) -> Bool {
  (any asset in @workshop.sketch.assets {
    name == folder + "/" + asset.name and bytes == asset.bytes
  })
    or any source in @workshop.sketch.sources {
      lines = shown_after(source, taught)
      name == folder + "/" + source.name and lines.size > 0 and bytes == source.saved_as(lines)
    }
}

spec fn Materials.is_complete(self, at: Size) -> Bool {
  lesson = names.lesson_folder(@course.lessons, at)
  was_passed_on("{lesson}/handout.html")
    and every done in 0..@course.unit_count(at) + 1 { @has_stage(at, done) }
}

spec fn Materials.has_stage(self, at: Size, done: Size) -> Bool {
  @has_program(@stage_path(at, done), @taught_by(at, done))
}

spec fn Materials.has_program(self, folder: [u8], taught: [Text]) -> Bool {
  (every asset in @workshop.sketch.assets { was_passed_on(folder + "/" + asset.name) })
    and every source in @workshop.sketch.sources {
      shown_after(source, taught).is_empty() or was_passed_on(folder + "/" + source.name)
    }
}

spec fn was_passed_on(path: [u8]) -> Bool {
  any pass_on(name, _, _) returned _ { name == path }
}

// What this lesson's handout has a pupil do, a unit at a time.
fn Materials.work(self, at: Size) -> List<UnitWork> {
  require at < @course.lessons.size

  claim result.size == @course.unit_count(at)
  claim every i, unit in result {
    @leads_through(unit.files, @course.starts[at] + i) and unit.folder == @stage_name(at, i + 1)
  }

  count = @course.unit_count(at)
  List.filled_by(count, i => {
    UnitWork { files: @file_work(@course.starts[at] + i), folder: names.stage_folder(i + 1, count) }
  })
}

fn Materials.file_work(self, unit: Size) -> List<FileWork> {
  require unit < @course.units.size

  claim @leads_through(result, unit)

  @histories.map(file => {
    transition = file.transitions[unit]
    FileWork { name: file.source.name, instructions: instructions.for_transition(transition) }
  })
}

// The instructions turn each file as it is before this unit into the file as it is after it.
spec fn Materials.leads_through(self, files: [FileWork], unit: Int) -> Bool {
  0 <= unit < @course.units.size
    and files.size == @workshop.sketch.sources.size
    and every i, source in @workshop.sketch.sources {
      files[i].name == source.name
        and instructions.lead_to(
          files[i].instructions,
          shown_after(source, @course.units[..unit]),
          shown_after(source, @course.units[..unit + 1]),
        )
    }
}
