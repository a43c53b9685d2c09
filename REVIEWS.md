# Reviews

## 2027-01-07, after `shorten:`

I tried 3,000 random workshops, with parts, nested passages, reordered courses and `shorten:`,
against a model of my own and a pupil who follows the handouts. All agreed. I also tried 685
one-key slips in markers, 572 real files with `@@` in them, odd titles, names and encodings, files
cut short, one project inside another, and links and odd paths for OUT. Three builds at once and a
killed build left a whole course. A 30,000-line passage, a 300 MB file and 90,000 built files each
took 11 s or less. There was no browser, so I read the handouts only as HTML.

Each case below is run by `unfold build s x o`, with this `s/lessons.txt`:

    lesson a: A
    lesson b: B
    course x: a, b

### Bugs, worst first

**1. One wrong key in `@@` gives a later lesson's code away, with no warning.** Letting go of Shift
too soon types `@2`. `s/x.js`:

    // @@ add a
    // @@ | circle(50);
    // @2 change b
    flower();
    // @@ end

- Right: a mistake at x.js:3. NOTES.md says that a mistyped marker is refused, and excuses only a
  line with no @ or with several slips. Its rule 5 says that pupils never see a passage early.
- Seen: `check` and `build` exit with 0. Lesson a's handout has pupils type `circle(50);`,
  `// @2 change b` and `flower();`, its solution has all three, and lesson b has 0 edits.
- `2@`, `@!`, `@#`, `@"` and `@2@` pass too. So does `// @2 | circle(50);`, which pupils get as that
  comment, in place of the code. Slips in this passage's `add` and `end` were all caught.

**2. A picture with no byte above 127 is searched for `@@ |`, and is damaged or refused.** That's
rare, and I made these two by hand.

    printf 'P5 4 2 255\n\0\1\n#@@|\3' > s/p.pgm
    printf 'P5 4 2 255\n\0\1\2\3@@ |' > s/p.pgm

- Right: each is copied byte for byte. NOTES.md says that `@@ |` doesn't count in a picture, and
  that a file with zero bytes is never accepted as one with markers.
- Seen: the first exits with 0, and the starter's copy has 5 of its 8 pixels, `\0\1\n\3\n`. The
  second is refused for a misplaced marker. With `\377` for `\1`, the first is copied whole.

**3. A lesson that changes nothing is listed with edits.** `s/x.js`:

    // @@ start
    dot();
    // @@ remove b
    dot();
    // @@ add b
    dot();
    // @@ end

- Right: `02-b  0 edits`. NOTES.md says that such a lesson is listed with 0 edits.
- Seen: `02-b  2 edits`, while its handout has no steps and says that the code doesn't change. The
  folders are right.

### For the owner to decide

README.md or NOTES.md allows each of these. I saw each happen, and each could hurt.

- **Work saved in OUT late in a build is lost.** With 3,000 files in the sketch, I saved
  `o/mine.txt` about 0.1 s after the new course's last file was written, and 0.8 s before the build
  ended. In five tries of five, the build exited with 0 and the file was gone. Saved earlier, it
  stopped the build.
- **A shortened step can look like two places** (the open question in NOTES.md). Take two shapes
  with the same four lines above and below their `vertex` lines, of which the first has 9 and the
  second 10. With `shorten: 6`, every line of code in the step that deletes the second also fits
  the first, which a pupil meets first. Only the line numbers and `… 10 more lines …` differ.
- **A lesson's folder that's copied into the sketch goes to the pupils.** With `o/02-b` copied to
  `s/02-b`, lesson a's starter has b's solution and handout. A spare plan, `s/old/lessons.txt`, is
  handed out too. Neither gets a warning.
- **Text art can lose characters with no warning.** In a map with no other @s, the row `# @@ | #`
  is a marker, and pupils get `#`. `copy:` avoids it, if the teacher notices.
- **A passage inside a skipped lesson's passage gets no warning.** With `add b` inside `add a`, a
  course of b alone is built without b's code. The only sign is a lower count of edits.

## 2027-01-07, a second look at the same code

I looked where the review above didn't, and don't repeat its findings. I tried 1,500 random
workshops against a model of needs, warnings, `copy:`, `ignore:` and left-off parts' words, and fed
each built course's last solution back in as a sketch. All agreed. I also tried 8,036 slips over
every kind of comment and spacing, 13,120 characters in a handout, no-break spaces, other languages'
uses of @, a linked plan, names that aren't UTF-8, Ctrl-C, and limits on file size and open files.
Repetitive 16,000-line tables, ten courses of 300 parts and a 1 GB film under `copy:` (`check` alone
for those two) each took under 6 s. I too had no browser, and no disk that ignores capitals.

The cases use the command and the plan of the review above. `␣` stands for a no-break space, U+00A0,
which comes with code that's pasted from a web page, or from Option-space on a Mac.

### Bugs, worst first

**4. A step fits two places, if one is indented with no-break spaces.** JavaScript allows those, so
the teacher's program runs. `s/x.js`:

    function leaf() {
     push();
     noStroke();
     dot();
     pop();
    }
    function petal() {
    ␣push();
    ␣noStroke();
    // @@ add b
     fill(0);
    // @@ end
    ␣dot();
    ␣pop();
    }

- Right: the context reaches `function petal() {`, as it does with plain spaces. SPEC.md says that
  it matches only one place, and README.md calls that proved "even if she ignores indentation".
- Seen: lesson b's step shows only `push();`, `noStroke();`, `dot();` and `pop();`. Those fit
  `leaf` too, which a pupil meets first. Only the line numbers tell the two apart.

**5. A no-break space after `@@ |` gives pupils a program that doesn't run.** `s/x.py`:

    # @@ add a
    # @@ |␣print(1)
    # @@ change b
    print(2)
    # @@ end

- Right: a mistake at x.py:2, or else plain `print(1)`. NOTES.md says that a mistyped marker is
  refused, and the same slip before the `|` is. The teacher can't see it, and her own copy runs.
- Seen: `build` exits with 0. Lesson a's solution, and so b's starter, has `␣print(1)`, and Python
  stops with `SyntaxError: invalid non-printable character U+00A0`.

**6. Ordinary code with an @ is refused as a marker.** `s/x.coffee`, where `@add b` calls a method.
A lesson `circle` and the line `@add circle` do the same.

    # @@ add a
    plant = (b) ->
      @add b
    # @@ end

- Right: it's built. README.md says that any language will do, and NOTES.md refuses a line with one
  @ only if it's a comment.
- Seen: exit 1, `x.coffee:3: this looks like a marker with a slip in it`. `copy:` is refused too, as
  the file has markers, so she has to rewrite her code or rename the lesson.
- Ruby's `@size, @colour` on a line of its own, with a lesson `colour`, is refused the same way.
  `def setup; @@start = Time.now; end` is refused as a misplaced marker.

**7. With no spaces around the bar, a slip in the comment's opening isn't refused.** Unlike bug 1,
the `@@` is whole. `// @@|circle(50);` is accepted as a marker, and here it has lost a slash:

    // @@ add a
    / @@|circle(50);
    // @@ end

- Right: a mistake at x.js:2, as with a space on either side of the bar. NOTES.md says that a marker
  that's mistyped or in an unknown kind of comment is refused.
- Seen: exit 0, and lesson a's solution has `/ @@|circle(50);`. All seven kinds of comment have such
  slips, and `REM @@|x` passes too.
- Two more for whoever fixes bug 1: `// @q@ change b` and `/@/@ change b` are taken for code.

**8. If lessons.txt is a link, pupils get the plan.** That's rare.

    mv s/lessons.txt s/plan.txt; ln -s plan.txt s/lessons.txt

- Right: the link is refused, or the plan is left out. NOTES.md says that the plan is always left
  out, and its rule 10 that a left-off part's words never reach pupils.
- Seen: exit 0, and every starter and solution has plan.txt, with the words of any left-off part.
- A link to a plan outside the sketch exits with 2, but tells the teacher to edit package.stet.

### For the owner to decide

README.md or NOTES.md allows each of these. I saw each happen, with no warning, and each could hurt.

- **A `needs:` below a lesson's parts is the last part's, however it's indented.** With
  `needs: mouse` below `part fly:`, lined up with the `part` lines, a course of only `bee.draw` is
  built, though it skips `mouse`.
- **What running the finished program leaves behind goes to the pupils.** After `python3 main.py` in
  the sketch, lesson a's starter has `__pycache__/flower.cpython-311.pyc`, the compiled form of a
  file that arrives in b, with its strings readable. `ignore:` avoids it, if the teacher notices.
- **Under `copy:`, a wrong name in a marker hands the file out whole.** With `add bee.flight` for
  `bee.fly`, as after a renaming, the first starter has the passage and its markers.
- **So does a habit that's wrong in two ways.** A file with `REM @@ Add b` and `REM @@ End` is
  copied into every starter.
- **A step can tell pupils to replace a line with what looks like itself.** With
  `background(220); ` in two versions, the `@@ |` one loses its last space. The handout then has a
  step whose only change can't be seen on paper.
- **A file that starts out empty isn't in the starter.** With all of sketch.js in `add a`, the first
  starter's index.html loads a file that isn't there. An empty `__init__.py` in a passage never
  arrives at all.
- **Permissions and empty folders are lost.** `run.sh` isn't executable in a starter, and an empty
  `frames/` isn't there. A `solution` that the teacher closed with `chmod 700` is open to all again
  after the next build.
