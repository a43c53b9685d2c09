import ./course
import ./helpers { source_of }
import ./plan

fn transitions_of(short: Str, lessons: Str) -> List<Transition> {
  parsed = plan.parse("lesson a: A\nlesson b: B\ncourse x: {lessons}")
  follow(source_of(short, parsed), course.approve(parsed.courses["x"]), none).transitions
}

// Each edit of lesson a, without its context, as "removed>added".
fn changes_in(short: Str) -> List<Text> {
  edits = transitions_of(short, "a")[0].edits
  edits.map(step => "{step.removed.join(",")}>{step.added.join(",")}")
}

test "each lesson starts where the last one ended, in the course's order" {
  transitions = transitions_of("top,@add a,one,@end,@add b,two,@end", "b a")
  expect transitions.map(unit => unit.before.join(",")) == ["top", "top,two"]
  expect transitions.map(unit => unit.after.join(",")) == ["top,two", "top,one,two"]
}

test "a passage is added whole, even if it ends as its neighbor does" {
  expect changes_in("f(,x,),@add a,g(,x,),@end") == [">g(,x,)"]
  expect changes_in("@add a,f(,x,),@end,f(,y,)") == [">f(,x,)"]
}

test "what two versions of a passage share isn't typed again" {
  expect changes_in("@start,f(,one,x,two,),@change a,f(,1,x,2,),@end") == ["one>1", "two>2"]
  expect changes_in("@start,(,one,),@change a,(,1,),@end") == ["one>1"]
}

test "a shared bracket doesn't cut an edit in two" {
  expect changes_in("@start,one,),two,@change a,1,),2,@end") == ["one,),two>1,),2"]
}

test "a version that's the same as the last needs no edit" {
  expect changes_in("@start,one,),@change a,one,),@end").is_empty()
}
