# Notes

## Open questions about the spec
- **What are "short and long versions"?** They're taken to be courses: named lists of lessons, of
  which the teacher may have any number. A lesson has one handout, with no short and long form.
- **When must an edit's context match only one place?** In the file as the pupil has it on reaching
  that edit, with the handout's earlier edits made. The handout says to work in order.
- **Does a lesson need the lesson that added a passage which it changes?** Only if the teacher says
  so. If a course skips the lesson that adds a passage, the passage never appears there, and
  changes to it are left out.

## Rules that must always hold
1. If I make a handout's edits in my starter, I have that lesson's solution, exactly.
2. A lesson's solution is the next lesson's starter.
3. The lines that an edit tells me to find are in only one place in my file.
4. A course that skips a needed lesson, or teaches it too late, is refused. No other is refused for
   its needs.
5. Pupils never see a passage before its lesson, or after the lesson that takes it away.
6. A build never destroys my own work, and never leaves half a course.
