# Notes

## Open questions about the spec
- **What are "short and long versions"?** They're taken to be courses: named lists of lessons, of
  which the teacher may have any number. A lesson has one handout, with no short and long form.
- **When must an edit's context match only one place?** In the file as the pupil has it on reaching
  that edit, with the handout's earlier edits made. The handout says to work in order.
- **Does a lesson need the lesson that added a passage which it changes?** Only if the teacher says
  so. If a course skips the lesson that adds a passage, the passage never appears there, and
  changes to it are left out.
- **Should a version that no pupil sees be refused?** With `change c` above `change b`, a course
  of b and then c never shows c's version. Nor is a passage shown if its `remove` is taught before
  its `add`. Both build with no warning, since a course may reorder its lessons.
- **Should there be a way to have a file copied or left out?** There's none. A drawing in text with
  `| @@ |` in it is refused, and a row such as `#@@|x#` is read as a marker. An editor's backup,
  such as `sketch.js~`, is handed out, and gets steps of its own in the handouts.
- **Is it worth wider file access to close rule 6's last gap?** A file that's saved in OUT while a
  new course is being flushed to the disk may be lost. To look at the old folder after the swap,
  `unfold` would need to edit the folder that holds OUT, and not only OUT.

## Rules that must always hold
1. If I make a handout's edits in my starter, I have that lesson's solution, exactly.
2. A lesson's solution is the next lesson's starter.
3. The lines that an edit tells me to find are in only one place in my file.
4. A course that skips a needed lesson, or teaches it too late, is refused. No other is refused for
   its needs.
5. Pupils never see a passage before its lesson, or after the lesson that takes it away.
6. A build never destroys my own work, and never leaves half a course.

## Other rules
- Of a passage's versions, pupils get the last one in the file whose lesson they've had. So the
  program depends on which lessons were taught, and not on their order.
- One lesson can't have two of a passage's markers, and can't be in a course twice.
- A name has only letters, digits, - and _. Lessons go above the courses in lessons.txt.
- Handouts are in English unless the plan says otherwise. The folders' names are always English.
- An edit shows at least two lines on each side, where the file has them. The context reaches to a
  line with a letter or a digit, and grows until it's unique.
- A handout's steps go by file name, and from the top of each file down. Its line numbers are those
  in the pupil's editor at that step.
- A lesson that changes nothing in a course is still built. Its handout says so, and it's listed
  with 0 edits.
- A file with markers isn't there while it has only blank lines. It keeps its byte order mark. All
  its lines, even the last, end in CR LF if any did, and otherwise in LF.
- A file with markers has to be UTF-8 with no zero bytes, or it's refused. In one that isn't text in
  any encoding, such as a picture, only a flawless marker counts, and `@@ |` doesn't.
- A marker that's mistyped, after code or in an unknown kind of comment is refused, and so is one
  after `@@ |`. So is a comment with one @ that goes on as a marker does, with a lesson's name or,
  in a file with markers, a |. A line with no @ is code, and one with several slips may be.
- In a file with markers, any other comment that begins with @@ is refused. A file with only such
  comments, as a library's `// @@match logic`, is copied, unless one has a space and a word after
  the @@, has a marker's word, or is a word and a lesson's name.
- A `@@ |` line loses the spaces at its end.
- A lone CR ends a line, in lessons.txt too. A handout doesn't show a new file's line endings or
  byte order mark, so in those a pupil's file may differ from the solution.
- Names that begin with a dot, empty folders and permissions aren't copied. A link is refused.
- A sketch with a built course in it is refused, unless that's in a hidden folder. It's known by its
  .unfold, so a single lesson's folder passes for a part of the program.
- `build` ignores missing needs in other courses. `check` reports them for every course.
- OUT has to be outside SKETCH, in a folder that exists. A build lists what it wrote in OUT/.unfold.
  When it replaces OUT, it discards empty folders, .DS_Store, Thumbs.db and desktop.ini.
