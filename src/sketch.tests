import ./helpers { annotated, complaint, is_kept_as_asset, shown, sketch_of }

test "a passage arrives, changes and disappears" {
  text = "top,@add a,one,@change b,two,@remove c,bottom"
  expect shown(text, "") == "top,bottom"
  expect shown(text, "a") == "top,one,bottom"
  expect shown(text, "a b") == "top,two,bottom"
  expect shown(text, each("a b c", "a c")) == "top,bottom"
}

test "the last version whose lesson was taught is the one that's shown" {
  text = "@start,zero,@change a,one,@change b,two,@end"
  expect shown(text, "") == "zero" and shown(text, "a") == "one"
  expect shown(text, each("b", "a b")) == "two"
}

test "a passage that never arrived isn't changed" {
  expect shown("top,@add a,one,@change b,two,@end", "b") == "top"
}

test "a passage inside another is there only while that one is" {
  text = "top,@add a,one,@add b,two,@end,@remove c"
  expect shown(text, "b") == "top" and shown(text, "a b") == "top,one,two"
  expect shown(text, "a b c") == "top"
}

test "a passage can arrive and change within a lesson, whose plain name is its last part's" {
  text = "top,@add p.q,one,@change {each("p", "p.r")},two,@end,@start,old,@remove p,@add p,new,@end"
  expect shown(text, "") == "top,old" and shown(text, "p.q") == "top,one,old"
  expect shown(text, "p.q p.r") == "top,two,new"
}

test "a file with only blank lines left isn't there" {
  expect shown(",@add a,one,@end,,", "") == ""
}

test "a file keeps its line endings and its byte order mark" {
  source = sketch_of("\u{feff}// @@ add a\r\nx\r\n// @@ end").sources[0]
  expect source.contents(source.lines.map(line => line.text)) == "\u{feff}x\r\n"
}

test "a file with no markers is an asset" {
  bytes = each(concat(["a\r\nb\n@@c"]), concat([""]), [0x89, 0, '\n', '#', '@', '@', 'x', 0xff])
  expect is_kept_as_asset(bytes)
}

test "each mistake is reported with its line" {
  cases = [
    ("x,@add z,@end", "s.js:2: there's no lesson `z`"),
    ("@start,@change z,@end", "s.js:2: there's no lesson `z`"),
    ("@start,@remove z", "s.js:2: there's no lesson `z`"),
    ("x,@add a,@add b,@end", "s.js:2: this passage is never closed"),
    ("@end", "s.js:1: no passage is open here"),
    ("@change a", "s.js:1: no passage is open here"),
    ("@start,@remove a,@end", "s.js:3: no passage is open here"),
    ("@add a,@remove a", "s.js:2: `a` already has a version of the passage from line 1"),
    ("@start,@change a,@change a,@end", "s.js:3: `a` already has a version"),
    ("x,@add p.z,@end", "s.js:2: there's no part `p.z`"),
    ("x,@add a.q,@end", "s.js:2: there's no part `a.q`"),
    ("@add p,@change p.r,@end", "s.js:2: `p.r` already has a version"),
    ("@start,@change p.r,@remove p", "s.js:3: `p.r` already has a version"),
    ("@ad a", "s.js:1: expected `start`"),
    ("x; @add a", "s.js:1: a marker needs a line of its own"),
  ]
  for (text, start) in cases {
    expect complaint(annotated(text)).first_bytes(start.size) == start
  }
}
