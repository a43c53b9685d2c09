# unfold

Unfolds one annotated program into a starter folder, a solution folder and a handout for every
lesson of a course. SPEC.md has the brief, and NOTES.md the rules.
