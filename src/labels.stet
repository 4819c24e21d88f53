// An exhibit's label, read from text that's already translated into Unicode braille.
import ./cells

// The label's cells, end to end, and the position of the first cell of each line.
pub data Label { cells: List<u8>, line_starts: Set<Int> }

pub data NotBraille { line: Int, column: Int, char: Char }

NotBraille is Shown {
  fn text(self) -> Text {
    code = Int(@char).hex(4).upper_ascii()
    "line {@line}, column {@column}: U+{code} is neither a braille cell nor a space"
  }
}

pub fn parse(text: Str) -> Label {
  var label = Label { cells: [], line_starts: Set() }
  for index, line in text.lines() {
    if line.is_empty() { continue }
    label.line_starts.add(label.cells.size)
    for at, char in line.char_list() {
      cell = cells.from_char(char) else fail NotBraille { line: index + 1, column: at + 1, char }
      label.cells.push(cell)
    }
  }

  label
}
