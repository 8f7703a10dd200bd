// What the readers of files share: how they report a mistake, and how they read a length.
pub module

import /src/units/length { Length }

// A mistake in a file. It has no line if it's about the file as a whole.
pub data Mistake { line: Int?, message: Text }

// A piece of text from a file, with what a message needs to point at it.
pub data Field { line: Int, name: Str, text: Str }

pub fn Field.mistake(self, problem: Str) -> Mistake {
  Mistake { line: @line, message: "{@name}: {problem}" }
}

pub fn Field.length(self) -> Length {
  length.parse(@text) else fail @mistake(length.complaint(@text))
}

// Reads a name that will be printed in the output.
pub fn Field.label(self) -> Text {
  if @text.is_empty() or @text.char_list().any(c => c.is_unsafe_to_print()) {
    fail @mistake("must be printable text")
  }

  @text
}
