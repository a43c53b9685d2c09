# unfold

`unfold` is for a teacher whose class builds a program lesson by lesson. You keep one finished
program, with comments that say in which lesson each passage arrives, changes or disappears. For
every lesson of a course, `unfold` makes a starter folder, a solution folder and a printable handout
with the steps from the one to the other. One program can serve both a short and a long course.

It treats the code as plain text, so it isn't tied to a programming language. Handouts are in Dutch
or English.

## An example

The folder examples/bloementuin has a Dutch workshop that draws flowers. These comments in its
index.html say that a line arrives in the part `hart` of the lesson `bloem`:

    <!-- @@ add bloem.hart -->
    <script src="bloem.js"></script>
    <!-- @@ end -->

Run these commands at the top of this project. The first compiles `unfold`, and the second builds
the short course, `kort`, in a new folder of that name.

    stet build -o unfold
    ./unfold build examples/bloementuin kort kort

The second one prints the course's lessons, and how much there is to do in each:

    kort: 3 lessons
      01-cirkel  2 edits  Je eerste cirkel
      02-bloem   4 edits  Van cirkel naar bloem
        part 1: 3 edits, Een eigen bestand
        part 2: 1 edit, Blaadjes in een kring
      03-muis    1 edit   Zelf planten
        part 1: 1 edit, Klik en plant

Each lesson now has a folder in kort/, with `starter`, `solution` and `handout.html`. Open
kort/02-bloem/handout.html in a browser, and you'll see that the comments above became its second
step. It tells pupils to find three lines, and to type in the one that's marked +.

    Stap 2 index.html
    Zoek dit op:
    3   <title>Bloementuin</title>
    4   <canvas id="doek" width="600" height="400"></canvas>
    5   <script src="schets.js"></script>
    Typ de code met + erbij, zodat je dit krijgt:
    3   <title>Bloementuin</title>
    4   <canvas id="doek" width="600" height="400"></canvas>
    5 + <script src="bloem.js"></script>
    6   <script src="schets.js"></script>

## The commands

`unfold build SKETCH COURSE OUT` makes the folder OUT for one course. You can build again whenever
you like. That replaces the earlier build, unless you've changed or added a file there. OUT has to
end in a folder's name, and not in `.` or `..`.

`unfold check SKETCH` looks for mistakes and lists every course, without writing anything.

The exit code is 1 for a mistake in your files or a refused course, and 2 for a wrong command line
or a file or folder that can't be used.

## What's proved

The proofs cover every sketch that's accepted. They start once the plan has been read, and each line
has been taken for code or for a marker. They stop at a handout's list of steps, before it becomes a
page, and at the files' names and contents, before they're saved. These are the main promises:

1. **The steps work.** A pupil who does them in order turns the starter's lines into exactly the
   solution's. After each part of a lesson, she has the lines of the folder that's named there.
2. **Each solution is the next starter.** Every folder has just the lines that your markers call for
   by then, so no line comes early or stays too long. src/passages.stet defines what they call for.
3. **Each step has one place.** What it says to find fits only one place in her file at that point,
   even if she ignores indentation and the kind of a space, and even if the step is shortened.
4. **A course that skips a needed lesson is refused.** It passes that check if, and only if, every
   lesson comes after all that it and its taught parts need. Only the `needs:` that you write count.
5. **A build looks before it replaces.** Nothing is written except by saving OUT as a whole. Before
   that, each file found there is checked against the last build's record, apart from the record
   itself and litter such as Thumbs.db.

These smaller things are proved too:
- Every lesson gets a handout, and its folders get every file that's due, of those that were found.
- A step shows at least two lines on each side, out to one with a letter or a digit, unless the file
  ends first. A shortened step leaves out only the middle of its lines to delete.
- No folder has the code of a part that's left off, a version that gets a warning, or a file that
  `ignore:` covers.
- Pupils get no line of a plain UTF-8 text that still says `@@ |`, `@@ add `, `@@ change ` or
  `@@ remove `, unless it's under `copy:` or taken for a picture. No file that's valid UTF-8 is
  copied if it has a well-formed `add`, `change` or `remove` for one of your lessons.
- A file that isn't UTF-8, has a zero byte or is known for a picture by its header is never
  rewritten.

## What's only tested

- **The handout's page.** Its words, line numbers and parts are only tested. A script follows the
  built handouts as a pupil would, on the example and on random workshops, and compares the folders
  with a plain model.
- **Reading your files.** Finding them, understanding the plan and telling which marker a line is
  are only tested. So are refusing slips and other encodings, recognizing pictures, choosing what's
  left out or copied, and accepting a sketch that has no mistakes.
- **Saving.** The folders' names and the files' line endings are only tested. Tests also show that
  the record tells your work from a build's, and that a crash, a full disk or a second build at the
  same time leaves a whole course.
- **The size of the steps.** It's only tested that they're small, that they go from the top down,
  and that just the long deletions are shortened.
- **What the commands print.** The lists, the messages and the exit codes are only tested, and so is
  that every warning that's due is given.

## The plan

SKETCH is a folder with your program and a `lessons.txt`, which lists the lessons and the courses:

    # The title and the language (en or nl) may be left out.
    title: Flowers
    language: en

    lesson circle: Your first circle
      > An introduction for the handout. A lone > starts a new paragraph.
    lesson colour: Adding colour
      needs: circle
    lesson mouse: Follow the mouse
      needs: circle

    course short: circle, mouse
    course long: circle, colour, mouse

A lesson can need any lessons above it. A course can have its lessons in any order, so long as each
comes after those that it needs.

## The markers

A comment that begins with `@@` is a marker. These go with the plan above:

    function draw() {
      // @@ start
      // @@ | // Your drawing goes here.
      // @@ remove circle
      // @@ add colour
      fill("gold");
      // @@ end
      // @@ add circle
      // @@ | circle(200, 200, 50);
      // @@ change mouse
      circle(mouseX, mouseY, 50);
      // @@ end
    }

| Marker | Meaning |
|-|-|
| `@@ add LESSON` | Opens a passage that arrives in this lesson. |
| `@@ start` | Opens a passage that's there from the start. |
| `@@ change LESSON` | What follows takes the passage's place in this lesson. There can be several. |
| `@@ remove LESSON` | Closes the passage, which disappears in this lesson. |
| `@@ end` | Closes the passage, which stays. |
| `@@ \| code` | A line that pupils get as plain code. Use it for old versions, so that your own copy still runs. |

A marker has a line of its own, in a `//`, `#`, `--`, `;`, `%`, `/* */` or `<!-- -->` comment. Write
a passage's versions in the order of their lessons: pupils get the last one whose lesson they've
had. Passages can be inside each other. Put a whole file in a passage to have it arrive or
disappear. Files without markers, such as pictures, are copied into every folder. Processing wants a
sketch's folder named after it, so keep that folder inside SKETCH, beside `lessons.txt`.

Code that's pasted from a web page may have no-break spaces, or Unicode's other spaces. One between
`@@ |` and the code is a mistake at its line. One further on is handed out as you wrote it. On
paper they're plain spaces, so no step relies on one to tell two places apart.

Most mistyped markers are refused at their line, as `// @2 change mouse` is. "Limits" lists the
slips that aren't.

## A lesson in parts

Cut a lesson into parts, and pupils type a little, run it, and catch up if they're stuck:

    lesson bee: A bee
      > The lesson's introduction.
      part draw: Draw the bee
        > Your words for this part.
        see: A bee sits in the corner.
      part fly: Let it fly
        needs: mouse

    course short: circle, bee.draw

Parts are taught in the order written. The `>` and `needs:` lines under a part belong to it, and it
may have one `see:`. `bee.draw` names a part in markers, needs and courses, and plain `bee` stands
for its last part. Markers treat a part as a lesson, so a passage can arrive in `bee.draw` and
change in `bee.fly`.

A course with `bee.draw` teaches the lesson up to and including that part, and leaves off the rest.
A need is met if an earlier lesson of the course teaches that part, and a part's own needs count
only where it's taught.

The handout has each part's heading, your words, its steps, "Run it. You should see:" with your
`see:` text, and the folder to compare with. That's `part-1`, `part-2` and so on, beside `starter`,
and `solution` for the last part that's taught. `check` and `build` list the parts:

      02-bee     3 edits  A bee
        part 1: 1 edit, Draw the bee
        part 2: 2 edits, Let it fly

## Shortening long deletions

To save paper, write this once, anywhere in `lessons.txt`, with a whole number from 5 to 999:

    shorten: 6

A step with more lines marked − than that shows only the first two and the last two. One row says
how many are between them (in Dutch, `… nog 36 regels …`), and the line numbers stay those in the
pupil's editor:

     3 − petal(0);
     4 − petal(9);
       − … 36 more lines …
    41 − petal(342);
    42 − petal(351);

Lines marked + and new files are always printed in full. The folders, the number of steps and what
`check` and `build` print stay the same. Pupils needn't count lines: what's printed fits only one
first line and one last line, however many the row stands for. Where it wouldn't, the step shows
more lines around the passage. If that doesn't help either, it shows the whole passage.

## Files to copy or leave out

Anywhere in `lessons.txt`, and as often as you like, you can name a file or a folder by its path
inside SKETCH. Put `/` between the parts. There are no wildcards, and a path that names nothing is a
mistake.

    copy: maps/level 1.txt
    ignore: notes

A folder stands for all that's in it. `ignore:` leaves it out unexamined, and wins where both apply.
`copy:` hands it out byte for byte whatever @s it has, as text art or a map may. But a
well-formed `add`, `change` or `remove` for one of your lessons or parts is refused there, as are
links and built courses.

These files and folders are always left out: Thumbs.db, desktop.ini, and any name that begins with a
dot, ends in `~` or `.bak`, or begins and ends with `#`.

## Versions that pupils never get

A course may teach a version's lesson and still never show it. You get a warning if it skips the
lesson that adds the passage, or teaches a lower `change` or `remove` of the passage earlier. Only
the passage's own markers count, and the course is built all the same:

    warning: x.js:4: the version for `c` is never shown, as the course skips `b`
    warning: x.js:9: the version for `c` is never shown, as `b` is taught first

## Limits

- Nothing checks that a lesson's program runs, since `unfold` doesn't know its language.
- A tab inside a line, two spaces for one, and a look-alike letter such as a Cyrillic а do tell two
  places apart, though they may look the same on paper.
- A removal and an addition that cancel out are counted as edits, though the handout has no step.
- Some real code is refused as a marker, such as `@add b` if you have a lesson `b`.
- If lessons.txt is a link to a file in the sketch, that file is handed out.
- A file that you save in OUT during a build stops it, except in the last moments, while the new
  course is flushed to the disk. Then the file may be lost.

These slips in a marker can pass for code. Pupils may then get that line, or a passage too early.
- There's a wrong, extra or missing character in the `@@` of `start` or `end`. A passage that's left
  unopened or unclosed is still refused.
- There's such a slip in a `|` line, and the file has no other marker.
- The line has no `@` at all, as in `// 22 change mouse`, or two slips, as in `// @2 change muose`.
- The slip is in the comment's opening, as in `/@/@ change mouse` or `/ @@|circle();`.
- A bar comes straight after the `@@`, since `// @@| change mouse` is a `|` line.

## Working on it

`stet prove` checks the claims, and `stet test --scripts` runs the tests. Those in src/ are in files
named for their subject, such as slips.tests or output.tests. The scripts in test/ run the built
program on a real disk.
