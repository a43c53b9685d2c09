# Reviews

## 2027-01-07, after `shorten:`

I tried 3,000 random workshops, with parts, nested passages, reordered courses and `shorten:`,
against a model of my own and a pupil who follows the handouts. All agreed. I also tried 685
one-key slips in markers, 572 real files with `@@` in them, odd titles, names and encodings, files
cut short, one project inside another, and links and odd paths for OUT. Three builds at once and a
killed build left a whole course. A 30,000-line passage, a 300 MB file and 90,000 built files each
took 11 s or less. There was no browser, so I read the handouts only as HTML.

Each case below is run by `unfold build s x o`, with this `s/lessons.txt`:

    lesson a: A
    lesson b: B
    course x: a, b

### Bugs, worst first

**1. One wrong key in `@@` gives a later lesson's code away, with no warning.** Letting go of Shift
too soon types `@2`. `s/x.js`:

    // @@ add a
    // @@ | circle(50);
    // @2 change b
    flower();
    // @@ end

- Right: a mistake at x.js:3. NOTES.md says that a mistyped marker is refused, and excuses only a
  line with no @ or with several slips. Its rule 5 says that pupils never see a passage early.
- Seen: `check` and `build` exit with 0. Lesson a's handout has pupils type `circle(50);`,
  `// @2 change b` and `flower();`, its solution has all three, and lesson b has 0 edits.
- `2@`, `@!`, `@#`, `@"` and `@2@` pass too. So does `// @2 | circle(50);`, which pupils get as that
  comment, in place of the code. Slips in this passage's `add` and `end` were all caught.

**2. A picture with no byte above 127 is searched for `@@ |`, and is damaged or refused.** That's
rare, and I made these two by hand.

    printf 'P5 4 2 255\n\0\1\n#@@|\3' > s/p.pgm
    printf 'P5 4 2 255\n\0\1\2\3@@ |' > s/p.pgm

- Right: each is copied byte for byte. NOTES.md says that `@@ |` doesn't count in a picture, and
  that a file with zero bytes is never accepted as one with markers.
- Seen: the first exits with 0, and the starter's copy has 5 of its 8 pixels, `\0\1\n\3\n`. The
  second is refused for a misplaced marker. With `\377` for `\1`, the first is copied whole.

**3. A lesson that changes nothing is listed with edits.** `s/x.js`:

    // @@ start
    dot();
    // @@ remove b
    dot();
    // @@ add b
    dot();
    // @@ end

- Right: `02-b  0 edits`. NOTES.md says that such a lesson is listed with 0 edits.
- Seen: `02-b  2 edits`, while its handout has no steps and says that the code doesn't change. The
  folders are right.

### For the owner to decide

README.md or NOTES.md allows each of these. I saw each happen, and each could hurt.

- **Work saved in OUT late in a build is lost.** With 3,000 files in the sketch, I saved
  `o/mine.txt` about 0.1 s after the new course's last file was written, and 0.8 s before the build
  ended. In five tries of five, the build exited with 0 and the file was gone. Saved earlier, it
  stopped the build.
- **A shortened step can look like two places** (the open question in NOTES.md). Take two shapes
  with the same four lines above and below their `vertex` lines, of which the first has 9 and the
  second 10. With `shorten: 6`, every line of code in the step that deletes the second also fits
  the first, which a pupil meets first. Only the line numbers and `… 10 more lines …` differ.
- **A lesson's folder that's copied into the sketch goes to the pupils.** With `o/02-b` copied to
  `s/02-b`, lesson a's starter has b's solution and handout. A spare plan, `s/old/lessons.txt`, is
  handed out too. Neither gets a warning.
- **Text art can lose characters with no warning.** In a map with no other @s, the row `# @@ | #`
  is a marker, and pupils get `#`. `copy:` avoids it, if the teacher notices.
- **A passage inside a skipped lesson's passage gets no warning.** With `add b` inside `add a`, a
  course of b alone is built without b's code. The only sign is a lower count of edits.
