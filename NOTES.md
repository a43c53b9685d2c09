# Notes

## Rules that must always hold
README.md's "Limits" gives the few known exceptions.

For a pupil:
1. If I do a handout's steps to the end of a part or a lesson, I have exactly the folder that it
   names there. Starting from that folder, the remaining steps work too.
2. A lesson's solution is the next lesson's starter.
3. The lines that a step tells me to find are in only one place in my file, as I have it at that
   step and as it looks on paper. In a shortened step only what's printed counts: it fits only one
   first line and one last line, without the row's count or the line numbers.
4. Every line that I have to type is printed.

For the teacher:

5. A course that skips a needed lesson or part, or teaches it too late, is refused. No other is
   refused for its needs. Only the needs that I write count, and a part's only where it's taught.
6. Pupils never see a passage before its lesson or part, or after the one that takes it away.
7. Nothing that I leave out reaches a pupil's folder or a handout. That goes for files, and for both
   the code and my words of a part that the course leaves off.
8. A picture that's handed out is byte for byte mine.
9. Neither a warning nor `shorten:` changes a starter, a part's folder or a solution. A warning
   changes no handout either, and the version that it names is in none of that course's folders.
10. A build never destroys my own work, and never leaves half a course. The one gap isn't worth
    wider file access.

## Other rules
These are the ones that neither SPEC.md nor README.md gives.

### The plan
- A name has only letters, digits, - and _. Lessons go above the courses, and a lesson can't be in a
  course twice, even as two different parts.
- Indentation means nothing, so a lesson's own `>` and `needs:` lines go above its first part.
- A part can't need another part of its own lesson. A refusal names the part whose need it is, or
  the lesson if the need is written above its parts.
- `check` reports missing needs for every course, and `build` only for the one that it builds.
- The number after `shorten:` is written in digits alone, so `06` is 6 and `+6` is a mistake.
- The path after `copy:` or `ignore:` has to be spelled as the folder lists it, so `./notes` and
  `Notes` don't name `notes`. It has to name something even inside a folder that's left out.

### Markers and slips
- The program depends on which lessons were taught, and not on their order.
- One lesson or part can't have two of a passage's markers. Nor can `bee` and its last part.
- `// @@| add b` is a `|` line whose code is `add b`. A `|` line loses the ASCII spaces at its end.
- These slips are refused in any text:
  - A marker after code, in an unknown kind of comment or behind `@@ |`.
  - An `add`, `change` or `remove` for one of the lessons whose `@@` has one character missing,
    wrong or extra. That can be any character, and before, between or after the @s.
  - A comment that begins with @@ and isn't a marker, if it has a space and a word after the @@, has
    a marker's word, or is a word and a lesson's name.
  - One of Unicode's other spaces after the bar, even if no code follows.
- These are refused only in a file that has a marker or one of those slips: any other comment that
  begins with @@, such as a library's `// @@match logic`, and a `|` line with a slip in its `@@`.
- The refusal of a slip mentions `copy:` if no line of that file is a well-formed marker. `@@ |`
  counts as one, and so does a marker for a lesson that doesn't exist.

### Texts, pictures and other files
- A lone CR ends a line, in lessons.txt too.
- A file with markers isn't there while it has only blank lines. It keeps its byte order mark. All
  its lines, even the last, end in CR LF if any did, and otherwise in LF.
- A file with markers has to be UTF-8 with no zero bytes. One in another encoding is refused.
- A picture is copied whatever `@@ |` or slip its pixels spell, and is refused only for a
  well-formed `start`, `add`, `change`, `remove` or `end`. A picture is a file that isn't text in
  any encoding, or that begins as a raw PBM, PGM, PPM or PAM does, as in `P5 4 2`.
- Other UTF-8 is taken for raw pixels, and copied, if it has a control character apart from bell,
  backspace, white space, Ctrl-Z, escape and delete. But it's a program if it has one of those five
  markers, or a slip that names a lesson.
- Under `copy:`, a marker for one of the lessons is refused in any encoding. Where the file isn't
  UTF-8, lessons are told apart only by the ASCII in their names. A marker for an unknown lesson or
  part passes.
- The plan and the names that are always left out stay out even if `copy:` names them. Capitals
  count, so A.BAK is handed out.
- Empty folders and permissions aren't copied. A link is refused, unless it's left out.
- A file is refused if its path has a control character or over 126 parts, or would be over 4096
  bytes in any course's folder. So is a plan that gives a lesson a folder name of over 255 bytes.
- A sketch with a built course in it is refused, unless that's in a folder that's left out. It's
  known by its .unfold, so a single lesson's folder passes for a part of the program. To ignore
  only the .unfold doesn't get it accepted.

### Handouts
- Handouts are in English unless the plan says otherwise. The folders' names are always English.
- Steps go by part, then by file name, and from the top of each file down. Their numbers run on
  through the lesson. Line numbers are those in the pupil's editor at that step.
- A step's context grows until it fits only one place. That it reaches the top or the bottom of its
  file tells no places apart, as the paper doesn't show it.
- A shortened step never has less context than it has without `shorten:`, and gets more even if that
  takes more paper than the row saves. In telling places apart, the row may also stand for no lines.
  If even the whole file wouldn't do, the step is printed as it is without `shorten:`.
- Unicode's other spaces are all its white space beyond ASCII, and the two of zero width, U+200B and
  U+FEFF. In telling places apart, those two count as nothing, and each of the rest as one space.
  Spaces at a line's end count as nothing too.
- A part with no `see:` has no "Run it" line, but still names its folder. A handout doesn't say how
  many parts there are.
- A lesson that takes no edits in a course is still built, and is listed with 0 edits. A handout
  says that the code doesn't change if none of its taught parts has a step.
- A handout doesn't show a new file's line endings or byte order mark, so in those a pupil's file
  may differ from the solution.

### Warnings
- A warning is for an `add` or a `change`. It names the skipped lesson that adds the passage, or
  else the first of the passage's lower lessons to be taught.
- A version that's replaced before its passage arrives gets no warning: with `add a`, `change b`,
  `change c` and a course of b, c, a, only a's does.
- Warnings go to standard output under their course's lessons, by file name and then by line.

### OUT
- OUT has to be outside SKETCH, in a folder that exists. It can't be /, and a slash after . or ..
  doesn't make that a name.
- A build lists what it wrote in OUT/.unfold. When it replaces OUT, it discards empty folders,
  .DS_Store, Thumbs.db and desktop.ini.
