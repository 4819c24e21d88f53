// An exhibit's label, read from text that's already translated into Unicode braille.
import ./cells { dots, is_cell }

// The label's cells, end to end, and the position of the first cell of each line.
pub data Label { cells: List<u8>, line_starts: Set<Int> }

pub data NotBraille { line: Int, column: Int, char: Char }

NotBraille is Shown {
  fn text(self) -> Text {
    code = Int(@char).hex(4).upper_ascii()
    "line {@line}, column {@column}: U+{code} is neither a braille cell nor a space"
  }
}

spec fn cells_in(text: [u8]) -> [u8] {
  utf8_chars(text).filter(code => is_cell(code)).map(code => dots(code))
}

spec fn is_braille(line: [u8]) -> Bool {
  every code in utf8_chars(line) { is_cell(code) }
}

// Whether a line that isn't empty has this many cells above it.
spec fn starts_a_line(lines: [Str], at: Int) -> Bool {
  any i in 0..lines.size {
    lines[i].size > 0 and at == lines[..i].sum(line => utf8_chars(line).size)
  }
}

pub fn parse(text: Str) -> Label {
  claim succeeds == every line in text.lines() { is_braille(line) }

  // Every cell in the text is kept, in order, and none is added.
  claim if succeeds { result.cells == cells_in(text) }
  claim if succeeds {
    every at: Int {
      result.line_starts.has(at) == starts_a_line(text.lines(), at)
    }
  }

  var label = Label { cells: [], line_starts: Set() }
  lines = text.lines()
  for index, line in lines {
    invariant every done in lines[..index] { is_braille(done) }
    invariant label.cells
      == lines[..index]
        .flat_map(done => utf8_chars(done).filter(code => is_cell(code)))
        .map(code => dots(code))
    invariant label.cells.size == lines[..index].sum(done => utf8_chars(done).size)
    invariant every at: Int {
      label.line_starts.has(at) == starts_a_line(lines[..index], at)
    }

    if line.is_empty() { continue }
    label.line_starts.add(label.cells.size)
    spec above = label.cells
    for at, char in line.char_list() {
      invariant label.cells == above + utf8_chars(line)[..at].map(code => dots(code))
      invariant every code in utf8_chars(line)[..at] { is_cell(code) }

      cell = cells.from_char(char) else fail NotBraille { line: index + 1, column: at + 1, char }
      label.cells.push(cell)
    }
  }

  proof utf8_chars_lines(text, code => is_cell(code))
  label
}
