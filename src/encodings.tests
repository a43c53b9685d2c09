import server/scenarios { CommandResult, run_command }
import ./helpers { annotated, complaint, copy_advice, in_each_encoding, is_kept_as_asset }
import ./main { with_files }
import ./samples { two_lessons }

test "a file with markers in another encoding is refused, and not handed out" {
  text = annotated("@add a,x,@end")
  latin = text.bytes + [0xeb]
  wide = [0xff, 0xfe] + text.bytes.flat_map(byte => [byte, 0])
  expect complaint(each(latin, wide)) == "s.js: a file with markers has to be saved as UTF-8"
}

test "any sign of a marker is enough to refuse a file in another encoding" {
  (short, ending) = each(
    ("@add a,x,@end", ""),
    ("@add ë,x,@remove é", ""),
    ("‘x’,@| y", ""),
    ("x; @add a,y; @remove b", copy_advice),
    ("@ad a", copy_advice),
  )
  bytes = in_each_encoding(annotated(short).replace("\n", each("\n", "\r\n", "\r")))
  expect complaint(bytes) == "s.js: a file with markers has to be saved as UTF-8{ending}"
}

test "a file in another encoding with no markers is an asset" {
  bytes = in_each_encoding("‘één’\r\n@@count = 1\n// add a\n")
  expect is_kept_as_asset(bytes)
}

test "markers in UTF-16 that were appended to a UTF-8 file are refused" {
  first = annotated(each("x,", "@add b,x,@end,"))
  appended = annotated("@add a,x,@end").replace("\n", each("\n", "\r\n", "\r"))
  bytes = first.bytes + appended.bytes.flat_map(byte => [byte, 0])
  expect complaint(bytes) == "s.js: a file with markers has to be saved as UTF-8"
}

test "check refuses markers in UTF-16 that's also valid UTF-8" with scenarios {
  wide = annotated("@add b,f();,@end,").char_list().map(c => "{c}\u{0}").join("")
  with_files([("lessons.txt", two_lessons), ("x.js", wide)], () => {
    stderr = "unfold: x.js: a file with markers has to be saved as UTF-8\n"
    expect run_command("check in") == CommandResult { exit_code: 1, stderr }
  })
}
