# unfold

Keep one finished drawing program, with comments that say in which lesson each passage arrives,
changes or disappears. `unfold` makes a starter folder, a solution folder and a printable handout
for every lesson of a course, short or long. It treats the code as plain text, so any programming
language will do. Handouts are in Dutch or English.

    stet build -o unfold
    ./unfold check examples/bloementuin
    ./unfold build examples/bloementuin kort kort

`check SKETCH` looks for mistakes and lists every course. `build SKETCH COURSE OUT` makes the folder
OUT, with `01-cirkel/starter/`, `01-cirkel/solution/`, `01-cirkel/handout.html` and so on. Build
again whenever you like: it replaces the earlier build, unless you've changed or added a file there.
OUT has to end in a folder's name, and not in `.` or `..`.

The exit code is 1 for a mistake in your files or a refused course, and 2 for a wrong command line
or a file or folder that can't be used.

## The plan

SKETCH is a folder with your program and a `lessons.txt`:

    # The title and the language (en or nl) may be left out.
    title: Flowers
    language: en

    lesson circle: Your first circle
      > An introduction for the handout. A lone > starts a new paragraph.
    lesson colour: Adding colour
      needs: circle
    lesson mouse: Follow the mouse
      needs: circle

    course short: circle, mouse
    course long: circle, colour, mouse

A lesson can need any lessons above it. A course can have its lessons in any order, so long as each
comes after those that it needs.

## The markers

    function draw() {
      // @@ start
      // @@ | // Your drawing goes here.
      // @@ remove circle
      // @@ add colour
      fill("gold");
      // @@ end
      // @@ add circle
      // @@ | circle(200, 200, 50);
      // @@ change mouse
      circle(mouseX, mouseY, 50);
      // @@ end
    }

| Marker | Meaning |
|-|-|
| `@@ add LESSON` | Opens a passage that arrives in this lesson. |
| `@@ start` | Opens a passage that's there from the start. |
| `@@ change LESSON` | What follows takes the passage's place in this lesson. There can be several. |
| `@@ remove LESSON` | Closes the passage, which disappears in this lesson. |
| `@@ end` | Closes the passage, which stays. |
| `@@ \| code` | A line that pupils get as plain code. Use it for old versions, so that your own copy still runs. |

A marker has a line of its own, in a `//`, `#`, `--`, `;`, `%`, `/* */` or `<!-- -->` comment. Write
a passage's versions in the order of their lessons: pupils get the last one whose lesson they've
had. Passages can be inside each other. Put a whole file in a passage to have it arrive or
disappear. Files without markers, such as pictures, are copied into every folder. Processing wants a
sketch's folder named after it, so keep that folder inside SKETCH, beside `lessons.txt`.

Code that's pasted from a web page may have no-break spaces, or Unicode's other spaces. One between
`@@ |` and the code is a mistake at its line. One further on is handed out as you wrote it. On
paper they're plain spaces, so no step relies on one to tell two places apart.

Most mistyped markers are refused at their line, as `// @2 change mouse` is. "Limits" lists the
slips that aren't.

## A lesson in parts

Cut a lesson into parts, and pupils type a little, run it, and catch up if they're stuck:

    lesson bee: A bee
      > The lesson's introduction.
      part draw: Draw the bee
        > Your words for this part.
        see: A bee sits in the corner.
      part fly: Let it fly
        needs: mouse

    course short: circle, bee.draw

Parts are taught in the order written. The `>` and `needs:` lines under a part belong to it, and it
may have one `see:`. `bee.draw` names a part in markers, needs and courses, and plain `bee` stands
for its last part. Markers treat a part as a lesson, so a passage can arrive in `bee.draw` and
change in `bee.fly`.

A course with `bee.draw` teaches the lesson up to and including that part, and leaves off the rest.
A need is met if an earlier lesson of the course teaches that part, and a part's own needs count
only where it's taught.

The handout has each part's heading, your words, its steps, "Run it. You should see:" with your
`see:` text, and the folder to compare with. That's `part-1`, `part-2` and so on, beside `starter`,
and `solution` for the last part that's taught. `check` and `build` list the parts:

      02-bee     3 edits  A bee
        part 1: 1 edit, Draw the bee
        part 2: 2 edits, Let it fly

## Shortening long deletions

To save paper, write this once, anywhere in `lessons.txt`, with a whole number from 5 to 999:

    shorten: 6

A step with more lines marked − than that shows only the first two and the last two. One row says
how many are between them (in Dutch, `… nog 36 regels …`), and the line numbers stay those in the
pupil's editor:

     3 − petal(0);
     4 − petal(9);
       − … 36 more lines …
    41 − petal(342);
    42 − petal(351);

Lines marked + and new files are always printed in full. The folders, the number of steps and what
`check` and `build` print stay the same. Pupils needn't count lines: what's printed fits only one
first line and one last line, however many the row stands for. Where it wouldn't, the step shows
more lines around the passage. If that doesn't help either, it shows the whole passage.

## Files to copy or leave out

Anywhere in `lessons.txt`, and as often as you like, you can name a file or a folder by its path
inside SKETCH. Put `/` between the parts. There are no wildcards, and a path that names nothing is a
mistake.

    copy: maps/level 1.txt
    ignore: notes

A folder stands for all that's in it. `ignore:` leaves it out unexamined, and wins where both apply.
`copy:` hands it out byte for byte whatever @s it has, as text art or a map may. But a flawless
`add`, `change` or `remove` for one of your lessons or parts is refused there, as are links and
built courses.

These files and folders are always left out: Thumbs.db, desktop.ini, and any name that begins with a
dot, ends in `~` or `.bak`, or begins and ends with `#`.

## Versions that pupils never get

A course may teach a version's lesson and still never show it. You get a warning if it skips the
lesson that adds the passage, or teaches a lower `change` or `remove` of the passage earlier. Only
the passage's own markers count, and the course is built all the same:

    warning: x.js:4: the version for `c` is never shown, as the course skips `b`
    warning: x.js:9: the version for `c` is never shown, as `b` is taught first

## What's proved, and what's only tested

The proofs start once each line has been read as code or as a marker, and the plan as lessons, parts
and needs. So they say nothing of a marker that's mistyped and taken for code. They stop at a
handout's list of steps, before it becomes a page, and at the files' names and contents, before
they're saved. Between those, this is proved for every sketch that's accepted:
- A starter has exactly the lines that your markers call for after the earlier lessons. A part's
  folder has those after that part, and a solution those after that lesson, so it's the next
  starter. No line comes early or stays too long, and `shorten:` changes none of them.
  src/passages.stet defines what the markers call for.
- What a part would bring is in no starter, part's folder or solution if the course leaves it off.
- Every lesson gets a handout with its own steps, and its folders have every file that's due, of
  those that were found in the sketch.
- A pupil who does those steps in order, typing only what's marked + and deleting only what's
  marked −, turns the starter's lines into exactly the solution's. After each part, she has the
  lines of the folder that's named there. A step's unmarked lines are the same before and after it.
- The lines that a step says to find are in exactly one place in her file at that point, even if
  she ignores indentation and takes a no-break space, or another of Unicode's, for a plain one.
  There are at least two on each side of the change, out to one with a letter or a digit, unless the
  file ends first.
- A shortened step leaves out only lines to delete, and never the first two or the last two. What it
  prints fits only one first line and one last line, whatever number of lines the row stands for.
- A UTF-8 text with a marker is never copied whole, and pupils get no line of it that still says
  `@@ |`, `@@ add `, `@@ change ` or `@@ remove `. Under `copy:` less is proved: a UTF-8 file is
  never copied if it has an `add`, `change` or `remove` marker for one of your lessons or parts.
- A file that isn't UTF-8, has a zero byte or is known for a picture by its header doesn't count as
  such a text. If it's handed out, that's byte for byte. One with a control character that texts
  don't have may be copied too, as raw pixels. But outside `copy:`, no file that's valid UTF-8 is
  copied if it has a flawless `start`, `add`, `change`, `remove` or `end`.
- No folder or handout is made from a file that `ignore:` covers.
- A course passes the check of needs if, and only if, every lesson comes after all that it and its
  taught parts need. It then also comes after what those need, and so on. Only the `needs:` that you
  write count.
- No line of a version that gets a warning is in any starter, part or solution of that course.
- Nothing is written except by saving OUT as a whole. Before that begins, each file that's found
  there is checked against the last build's record of what it wrote. The exceptions are that record
  and file managers' litter, such as Thumbs.db.

Only tested:
- Reading the plan, finding the sketch's files, and telling which marker a line is. That a sound
  sketch is accepted. That markers in another encoding, a built course in the sketch and most
  mistyped markers are refused. "Limits" lists the slips that get through.
- Knowing a raw PBM, PGM, PPM or PAM by its header, and pixels with no header by their control
  characters. That a picture isn't refused for an `@@ |` that its pixels happen to spell.
- Which part a name in a marker, a need or a course stands for. That a handout shows each taught
  part's words and folder beside its steps, and no words or code of a part that's left off.
- That backups and hidden names are left out, and that what's ignored isn't examined. That just the
  files under `copy:` are treated so, and that a path that names nothing is refused.
- That `check` and `build` both refuse a name that can't be written.
- That a lesson's folders get no other files than those above.
- Turning steps into HTML, with its words and line numbers, naming a lesson's folder, choosing a
  file's line endings and byte order mark, and writing the files. A script reads the built handouts
  and follows them as a pupil would, on the example and on random workshops. It also compares those
  with a plain model, and gives each a slip that has to be refused.
- That the commands hand these parts the sketch and the course that you named, and their exit codes.
- That every version that should get a warning does, with the right reason and in the right order,
  and printing the warnings and the list of lessons and parts.
- That just the steps above your `shorten:` number are shortened, get more context only if they need
  it, and lose their row only if no context would do. That the number of steps stays the same, as
  does what `check` and `build` print. That the page has the row and every line to type. A script
  compares random workshops with and without `shorten:`.
- That edits are small, keep to your passages and go from the top down.
- That the record's fingerprints tell your work from a build's, what counts as litter, and that OUT
  is looked at again once the course is written. That a crash, a full disk or a second build at the
  same time leaves a whole course.

## Limits

- Nothing checks that a lesson's program runs, since `unfold` doesn't know its language.
- A tab inside a line, two spaces for one, and a look-alike letter such as a Cyrillic а do tell two
  places apart, though they may look the same on paper.
- A removal and an addition that cancel out are counted as edits, though the handout has no step.
- Some real code is refused as a marker, such as `@add b` if you have a lesson `b`.
- If lessons.txt is a link to a file in the sketch, that file is handed out.
- A file that you save in OUT during a build stops it, except in the last moments, while the new
  course is flushed to the disk. Then the file may be lost.

These slips in a marker can pass for code. Pupils may then get that line, or a passage too early.
- There's a wrong, extra or missing character in the `@@` of `start` or `end`. A passage that's left
  unopened or unclosed is still refused.
- There's such a slip in a `|` line, and the file has no other marker.
- The line has no `@` at all, as in `// 22 change mouse`, or two slips, as in `// @2 change muose`.
- The slip is in the comment's opening, as in `/@/@ change mouse` or `/ @@|circle();`.
- A bar comes straight after the `@@`, since `// @@| change mouse` is a `|` line.
