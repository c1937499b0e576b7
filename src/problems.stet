// Something that a person has to put right, in words that are meant for them.
import system

pub data Problem { message: Text }

pub fn Problem.new(message: Str) -> Problem { Problem { message } }

pub Problem is Shown {
  fn text(self) -> LogLine { system.unquoted_line(@message) }
}

pub fn Problem.in_file(self, file: Path) -> Problem { Problem("{file.display()}: {@message}") }
