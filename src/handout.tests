import ./course
import ./helpers { source_of }
import ./history
import ./names
import ./plan

// The handout for lesson b.
pub fn handout_for(short: Str, settings: Str = "") -> Text {
  parsed = plan.parse("lesson a: A\nlesson b: B & B\n{settings}\ncourse x: a b")
  chosen = course.approve(parsed.courses["x"])
  file = history.follow(source_of(short, parsed), chosen, parsed.shorten)
  transitions = file.transitions[1..]
  units = List.filled_by(transitions.size, i => {
    work = FileWork { name: "s.js", instructions: instructions.for_transition(transitions[i]) }
    UnitWork { files: [work], folder: names.stage_folder(i + 1, transitions.size) }
  })

  page(parsed, chosen, 1, units).into_text()
}

test "a step shows the lines to find and what they become, numbered and escaped" {
  expect handout_for("one,two,three,@start,a < b,@change b,  </pre>,&lt;,@end").contains("""
    <h2>Step 1 <code>s.js</code></h2>
    <p>Find this:</p>
    <pre>
    <span data-line="2">two</span>
    <span data-line="3">three</span>
    <del data-line="4">a &lt; b</del>
    </pre>
    <p>Replace what’s marked − with what’s marked +, so that it reads:</p>
    <pre>
    <span data-line="2">two</span>
    <span data-line="3">three</span>
    <ins data-line="4">  &lt;/pre&gt;</ins>
    <ins data-line="5">&amp;lt;</ins>
    </pre>
    """)
}

test "each kind of step has its own instruction" {
  expect handout_for("top,@add b,x,@end").contains("Type in what’s marked +")
  expect handout_for("top,@add a,x,@remove b").contains("Delete what’s marked −")
  expect handout_for("@add b,x,@end").contains("Make a new file")
  expect handout_for("@add a,x,@remove b").contains("Delete this file.")
  expect handout_for("@add a,x,@end").contains("The code doesn’t change in this lesson.")
}

test "a handout can be in Dutch, and has the teacher's introduction" {
  text = handout_for("top,@add b,x,@end", "> Eén\n> zin.\n>\n> Twee.\nlanguage: nl\ntitle: Tuin")
  expect text.contains("<html lang=\"nl\">") and text.contains("Zoek dit op:")
  expect text.contains("""
    <p>Tuin · Les 2 van 2</p>
    <h1>B &amp; B</h1>
    </header>
    <p>Eén zin.</p>
    <p>Twee.</p>
    """)
}

test "steps go by part, with numbers that run on and the lines as they are by then" {
  text = handout_for("top,@add b.q,use,@end,mid,@add b.p,make,@end", "part p: P\npart q: Q")
  (first, some(second)) = text.cut_text("<h2>Step 2 ") else panic("there are two steps")
  expect first.contains("<ins data-line=\"3\">make</ins>") and not first.contains(">use<")
  expect second.contains("""
    <ins data-line="2">use</ins>
    <span data-line="3">mid</span>
    <span data-line="4">make</span>
    """)
}

const three_parts = """
  > Hello.
  part p: <P>
    > One
    > <b>line</b>.
    >
    > Two.
    see: A & B.
  part q: Q
    > Only think.
  part r: R
    see: FOLDER
  """

// The lines below the header, without the steps' listings and orders.
fn outline_of(page: Str) -> Text {
  (_, some(body)) = page.cut_text("</header>\n") else panic("a handout has a header")
  var kept = List<Str>(), is_in_step = false
  for line in body.lines() {
    if line == "<section>" { is_in_step = true }
    if not is_in_step or line.starts_with("<h2") { kept.push(line) }
    if line == "</section>" { is_in_step = false }
  }

  kept.join("\n")
}

test "each part has its heading, words, steps, what to see and the folder to compare with" {
  expect outline_of(handout_for("top,@add b.p,x,@remove b", three_parts)) == """
    <p>Hello.</p>
    <aside>Open the folder “starter”, and do the steps in order.</aside>
    <h2 class="part">Part 1: &lt;P&gt;</h2>
    <p>One &lt;b&gt;line&lt;/b&gt;.</p>
    <p>Two.</p>
    <h2>Step 1 <code>s.js</code></h2>
    <p class="see">Run it. You should see: A &amp; B.</p>
    <p>Finished, or stuck? Compare your work with the folder “part-1”.</p>
    <h2 class="part">Part 2: Q</h2>
    <p>Only think.</p>
    <p>Finished, or stuck? Compare your work with the folder “part-2”.</p>
    <h2 class="part">Part 3: R</h2>
    <h2>Step 2 <code>s.js</code></h2>
    <p class="see">Run it. You should see: FOLDER</p>
    <p>Finished, or stuck? Compare your work with the folder “solution”.</p>
    </html>
    """
}

test "parts are in Dutch too, and keep their words in a lesson with no edits" {
  settings = "part p: P\n> Kijk.\nsee: Een bij.\npart q: Q\nlanguage: nl"
  expect outline_of(handout_for("top,@add a,x,@end", settings)) == """
    <aside>In deze les verandert de code niet. Je vindt hem in de map ‘starter’.</aside>
    <h2 class="part">Deel 1: P</h2>
    <p>Kijk.</p>
    <p class="see">Voer het uit. Dit moet je zien: Een bij.</p>
    <p>Klaar, of loop je vast? Vergelijk je werk met de map ‘part-1’.</p>
    <h2 class="part">Deel 2: Q</h2>
    <p>Klaar, of loop je vast? Vergelijk je werk met de map ‘solution’.</p>
    </html>
    """
}
