# Notes

## Open questions about the spec
- What else looks the same on paper? For now, only indentation, spaces at a line's end and Unicode's
  other spaces tell no places apart. A tab for spaces inside a line still does, as do one space for
  two, and look-alike letters such as a Cyrillic а.

## Rules that must always hold
1. If I make a handout's edits in my starter, I have that lesson's solution, exactly.
2. A lesson's solution is the next lesson's starter.
3. The lines that an edit tells me to find are in only one place in my file, as I have it at that
   step and as it looks on paper, where a no-break space is a space. In a shortened step only what's
   printed counts, and the row stands for any number of lines. It fits only one first line and one
   last line, without the row's count or the line numbers.
4. A course that skips a needed lesson or part, or teaches it too late, is refused. No other is
   refused for its needs. Only the needs that I write count, and a part's only where it's taught.
5. Pupils never see a passage before its lesson or part, or after the one that takes it away.
6. A build never destroys my own work, and never leaves half a course. README.md states the one gap,
   which isn't worth wider file access.
7. Nothing that I leave out reaches a pupil's folder or a handout.
8. A warning never changes what's built, and the version that it names is in none of that course's
   folders.
9. If I do the steps to the end of any part, I have exactly the folder that the handout names there.
   Starting from that folder, the remaining steps work too.
10. Nothing of a part that the course leaves off reaches pupils, neither its code nor my words.
11. Every line that a pupil has to type is printed.
12. `shorten:` changes no starter, part's folder or solution.
13. A picture that's handed out is byte for byte mine.

## Other rules
- Short and long versions are courses. A lesson has one handout in each course.
- Every rule about markers treats a part as a lesson, and plain `bee` as its last part. So `bee` and
  `bee.fly` can't both be among one passage's markers, and under `copy:` a marker for an unknown
  part passes, as one for an unknown lesson does.
- Indentation means nothing in lessons.txt. A `>`, `needs:` or `see:` line belongs to the nearest
  part above it in its lesson, so the lesson's own lines go above its first part.
- A part can't need another part of its own lesson. A refusal names the part whose need it is, or
  the lesson if the need is written above its parts.
- A part with no `see:` has no "Run it" line, but still names its folder. A handout doesn't say how
  many parts there are. It says that the code doesn't change only if no taught part has a step.
- Of a passage's versions, pupils get the last one in the file whose lesson they've had. So the
  program depends on which lessons were taught, and not on their order.
- An `add` or `change` marker whose lesson is taught gets a warning if the course skips the lesson
  that adds its passage, or else teaches a lower `change` or `remove` of that passage earlier. The
  warning names the first of those to be taught. Only the passage's own markers count.
- A version that's replaced before its passage arrives gets no warning: with `add a`, `change b`,
  `change c` and a course of b, c, a, only a's does.
- Warnings go to standard output under their course's lessons, by file name and then by line.
- One lesson can't have two of a passage's markers, and can't be in a course twice, even as two
  different parts.
- A name has only letters, digits, - and _. Lessons go above the courses in lessons.txt.
- A file is refused if its path has a control character or over 126 parts, or would be over 4096
  bytes in any course's folder. So is a plan that gives a lesson a folder name of over 255 bytes.
- Handouts are in English unless the plan says otherwise. The folders' names are always English.
- An edit shows at least two lines on each side, where the file has them. The context reaches to a
  line with a letter or a digit, and grows until it's unique.
- A shortened step has the context that it has without `shorten:`. If what's printed would then fit
  a second place, the context grows further, even if that takes more paper than the row saves. If
  even the whole file wouldn't do, the step is printed as it is without `shorten:`.
- In telling places apart, the row may also stand for no lines. That a step reaches the top or the
  bottom of its file tells none apart, as the paper doesn't show it.
- The number after `shorten:` is written in digits alone, so `06` is 6 and `+6` is a mistake.
- A handout's steps go by part, then by file name, and from the top of each file down. Their numbers
  run on through the lesson. Its line numbers are those in the pupil's editor at that step.
- A lesson that changes nothing in a course is still built. Its handout says so, and it's listed
  with 0 edits.
- A file with markers isn't there while it has only blank lines. It keeps its byte order mark. All
  its lines, even the last, end in CR LF if any did, and otherwise in LF.
- A file with markers has to be UTF-8 with no zero bytes, or it's refused. In one that isn't text in
  any encoding, such as a picture, only a flawless marker counts, and `@@ |` doesn't. A file that
  begins as a raw PBM, PGM, PPM or PAM does, as in `P5 4 2`, is a picture whatever its pixels are.
- Any other UTF-8 file with a control character, apart from bell, backspace, white space, Ctrl-Z,
  escape and delete, is taken for raw pixels and copied. That's unless a line is a flawless marker
  other than `@@ |`, or a faulty one that names a lesson.
- A marker that's mistyped, after code or in an unknown kind of comment is refused, and so is one
  after `@@ |`. So is a comment with one @ that goes on as a marker does, with a lesson's name or,
  in a file with markers, a |. A line with no @ is code, and one with several slips may be.
- The wrong or extra character in an @@ can be any at all, and an extra one can be before, between
  or after the @s. But `// @@| add b` is a sound `@@ |` line, whose code is `add b`.
- In a file with markers, any other comment that begins with @@ is refused. A file with only such
  comments, as a library's `// @@match logic`, is copied, unless one has a space and a word after
  the @@, has a marker's word, or is a word and a lesson's name.
- The refusal of a faulty marker mentions `copy:` if no line of that file is a sound marker. `@@ |`
  counts as one, and so does a well-formed marker for a lesson that doesn't exist.
- A `@@ |` line loses the ASCII spaces at its end. A no-break space after the bar is a mistake even
  if no code follows.
- Unicode's other spaces are all its white space beyond ASCII, and the two of zero width, U+200B and
  U+FEFF. In telling places apart, those two count as nothing, and each of the rest as one space.
- A lone CR ends a line, in lessons.txt too. A handout doesn't show a new file's line endings or
  byte order mark, so in those a pupil's file may differ from the solution.
- Empty folders and permissions aren't copied. A link is refused, unless it's left out.
- These files and folders are always left out, even if `copy:` names them: the plan, Thumbs.db,
  desktop.ini, and a name that begins with a dot, ends in ~ or .bak, or begins and ends with #.
  Capitals count, so A.BAK is handed out.
- The path after `copy:` or `ignore:` has to be spelled as the folder lists it, so `./notes` and
  `Notes` don't name `notes`. It has to name something even inside a folder that's left out.
- `ignore:` wins over `copy:`, whichever comes first or names the smaller part.
- A flawless `add`, `change` or `remove` for one of the lessons is refused under `copy:` in any
  encoding. Where the file isn't UTF-8, lessons are told apart only by the ASCII in their names.
- A sketch with a built course in it is refused, unless that's in a folder that's left out. It's
  known by its .unfold, so a single lesson's folder passes for a part of the program. To ignore
  only the .unfold doesn't get it accepted.
- `build` ignores missing needs in other courses. `check` reports them for every course.
- OUT's last part can't be . or .., even with a slash after it. Nor can OUT be /.
- OUT has to be outside SKETCH, in a folder that exists. A build lists what it wrote in OUT/.unfold.
  When it replaces OUT, it discards empty folders, .DS_Store, Thumbs.db and desktop.ini.
