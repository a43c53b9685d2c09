import ./course
import ./history
import ./plan
import ./sketch { Sketch }

// The handout for lesson b. In `short`, a comma ends a line, and @ stands for `// @@ `.
fn handout_for(short: Str, settings: Str = "") -> Text {
  parsed = plan.parse("lesson a: A\nlesson b: B & B\n{settings}\ncourse x: a b")
  chosen = course.approve(parsed.courses["x"])
  var sketch = Sketch {}
  text = short.replace("@", "// @@ ").replace(",", "\n")
  sketch.add_file("s.js", text.bytes, parsed.unit_names())
  units = history.follow(sketch.sources[0], chosen).steps[1..].map(step => {
    UnitWork { files: [FileWork { name: "s.js", instructions: instructions.for_step(step) }] }
  })

  page(parsed, chosen, 1, units).into_text()
}

test "a step shows the lines to find and what they become, numbered and escaped" {
  expect handout_for("one,two,three,@start,a < b,@change b,  </pre>,&lt;,@end").contains("""
    <h2>Step 1 <code>s.js</code></h2>
    <p>Find this:</p>
    <pre>
    <span data-line="2">two</span>
    <span data-line="3">three</span>
    <del data-line="4">a &lt; b</del>
    </pre>
    <p>Replace what’s marked − with what’s marked +, so that it reads:</p>
    <pre>
    <span data-line="2">two</span>
    <span data-line="3">three</span>
    <ins data-line="4">  &lt;/pre&gt;</ins>
    <ins data-line="5">&amp;lt;</ins>
    </pre>
    """)
}

test "each kind of step has its own instruction" {
  expect handout_for("top,@add b,x,@end").contains("Type in what’s marked +")
  expect handout_for("top,@add a,x,@remove b").contains("Delete what’s marked −")
  expect handout_for("@add b,x,@end").contains("Make a new file")
  expect handout_for("@add a,x,@remove b").contains("Delete this file.")
  expect handout_for("@add a,x,@end").contains("The code doesn’t change in this lesson.")
}

test "a handout can be in Dutch, and has the teacher's introduction" {
  text = handout_for("top,@add b,x,@end", "> Eén\n> zin.\n>\n> Twee.\nlanguage: nl\ntitle: Tuin")
  expect text.contains("<html lang=\"nl\">") and text.contains("Zoek dit op:")
  expect text.contains("""
    <p>Tuin · Les 2 van 2</p>
    <h1>B &amp; B</h1>
    </header>
    <p>Eén zin.</p>
    <p>Twee.</p>
    """)
}

test "steps go by part, with numbers that run on and the lines as they are by then" {
  text = handout_for("top,@add b.q,use,@end,mid,@add b.p,make,@end", "part p: P\npart q: Q")
  (first, some(second)) = text.cut_text("<h2>Step 2 ") else panic("there are two steps")
  expect first.contains("<ins data-line=\"3\">make</ins>") and not first.contains(">use<")
  expect second.contains("""
    <ins data-line="2">use</ins>
    <span data-line="3">mid</span>
    <span data-line="4">make</span>
    """)
}
