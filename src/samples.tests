// The small workshops that several subjects' tests run the commands on.

pub const lessons = """
  lesson circle: A circle
  lesson colour: Colour
    needs: circle
  lesson mouse: The mouse
    needs: circle
  course short: circle, mouse
  course long: circle, colour, mouse

  """

pub const program = """
  function draw() \{
    // @@ add colour
    fill("red");
    // @@ end
    // @@ add circle
    // @@ | circle(200, 200, 50);
    // @@ change mouse
    circle(mouseX, mouseY, 50);
    // @@ end
  }

  """

pub const drawing: List<(Text, Text)> = [("lessons.txt", lessons), ("sketch.js", program)]

pub const short_summary =
  "short: 2 lessons\n  01-circle  1 edit  A circle\n  02-mouse   1 edit  The mouse\n"

pub const long_summary = """
  long: 3 lessons
    01-circle  1 edit  A circle
    02-colour  1 edit  Colour
    03-mouse   1 edit  The mouse

  """

pub const three_lessons = "lesson a: A\nlesson b: B\nlesson c: C\n"
pub const whole_course = "{three_lessons}course all: a, b, c\n"

pub const held_back = "k\n// @@ add b\nsecret\n// @@ end\n"

pub const one_edit = "all: 3 lessons\n  01-a  0 edits  A\n  02-b  1 edit   B\n  03-c  0 edits  C\n"

pub const in_parts = """
  lesson a: A
  lesson b: B
    > Introduction.
    part one: First
      > Words.
      see: A dot.
    part two: Second
  lesson c: C

  """

pub const all_parts = "{in_parts}course all: a, b, c\n"

pub const two_dots = "k\n// @@ add b.two\nuse();\n// @@ end\nm\n"
  + "// @@ add b.one\n// @@ | dot(1);\n// @@ change b\ndot(2);\n// @@ end\n"

pub const two_lessons = "lesson a: A\nlesson b: B\ncourse x: a, b\n"

pub const one_edit_in_b = "x: 2 lessons\n  01-a  0 edits  A\n  02-b  1 edit   B\n"
