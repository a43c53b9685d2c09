// Something that the teacher has to put right in one of her files.
pub data Mistake { file: Text, line: Size?, message: Text }

pub Mistake is Shown {
  fn text(self) -> Text {
    if @line is some(line) { "{@file}:{line}: {@message}" } else { "{@file}: {@message}" }
  }
}
