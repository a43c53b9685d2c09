// Helpers for the tests that need a sketch of just one file, s.js.
import ./plan { Plan }
import ./sketch { Sketch, Source }

// In `short`, a comma ends a line, and @ stands for `// @@ `.
pub fn annotated(short: Str) -> Text { short.replace("@", "// @@ ").replace(",", "\n") }

pub fn source_of(short: Str, parsed: Plan) -> Source {
  var sketch = Sketch {}
  sketch.add_file("s.js", annotated(short).bytes, parsed.unit_names())
  sketch.sources[0]
}
