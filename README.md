# unfold

Keep one finished drawing program, with comments that say in which lesson each passage arrives,
changes or disappears. `unfold` makes a starter folder, a solution folder and a printable handout
for every lesson of a course, short or long. It treats the code as plain text, so any programming
language will do. Handouts are in Dutch or English.

    stet build -o unfold
    ./unfold check examples/bloementuin
    ./unfold build examples/bloementuin kort kort

`check SKETCH` looks for mistakes and lists every course. `build SKETCH COURSE OUT` makes the folder
OUT, with `01-cirkel/starter/`, `01-cirkel/solution/`, `01-cirkel/handout.html` and so on. Build
again whenever you like: it replaces the earlier build, unless you've changed or added a file there.

The exit code is 1 for a mistake in your files or a refused course, and 2 for a wrong command line
or a file or folder that can't be used.

## The plan

SKETCH is a folder with your program and a `lessons.txt`:

    # The title and the language (en or nl) may be left out.
    title: Flowers
    language: en

    lesson circle: Your first circle
      > An introduction for the handout. A lone > starts a new paragraph.
    lesson colour: Adding colour
      needs: circle
    lesson mouse: Follow the mouse
      needs: circle

    course short: circle, mouse
    course long: circle, colour, mouse

A lesson can need any lessons above it. A course can have its lessons in any order, so long as each
comes after those that it needs.

## The markers

    function draw() {
      // @@ start
      // @@ | // Your drawing goes here.
      // @@ remove circle
      // @@ add colour
      fill("gold");
      // @@ end
      // @@ add circle
      // @@ | circle(200, 200, 50);
      // @@ change mouse
      circle(mouseX, mouseY, 50);
      // @@ end
    }

| Marker | Meaning |
|-|-|
| `@@ add LESSON` | Opens a passage that arrives in this lesson. |
| `@@ start` | Opens a passage that's there from the start. |
| `@@ change LESSON` | What follows takes the passage's place in this lesson. There can be several. |
| `@@ remove LESSON` | Closes the passage, which disappears in this lesson. |
| `@@ end` | Closes the passage, which stays. |
| `@@ \| code` | A line that pupils get as plain code. Use it for old versions, so that your own copy still runs. |

A marker has a line of its own, in a `//`, `#`, `--`, `;`, `%`, `/* */` or `<!-- -->` comment.
Passages can be inside each other. Put a whole file in a passage to have it arrive or disappear.
Files without markers, such as pictures, are copied into every folder. Processing wants a sketch's
folder named after it, so keep that folder inside SKETCH, beside `lessons.txt`.

## What's proved, and what's only tested

Proved, for all inputs:
- Making a lesson's edits in order turns each file's starter lines into exactly its solution lines,
  and those are the next lesson's starter lines.
- The lines that an edit says to find are in exactly one place in the file at that point, even if
  you ignore indentation.
- A course is approved if, and only if, every lesson comes after all that it needs. Then no longer
  chain of needs is broken either.
- A line is never there before the lessons that bring it, or after one that takes it away.
- Nothing is written except by saving OUT as a whole, after the check for your own work has passed.

Only tested:
- Reading the plan and the markers, which says what each lesson needs and which lessons a line
  belongs to, and turning lines and edits into files and handouts. A script reads the built
  handouts and follows them as a pupil would, on the example and on random workshops, which it also
  compares with a plain model.
- That edits are small and keep to your passages.
- That the check for your own work finds it, and that a crash, a full disk or a second build at the
  same time leaves a whole course. A file that you save in OUT while a build is running isn't noticed.

Nothing checks that a lesson's program runs, since `unfold` doesn't know its language.
