test "a label keeps its cells, its blanks and where its lines start" {
  expect parse("⠁⠃ ⠉\n\n ⠙\u{2800}\n")
    == Label { cells: [1, 3, 0, 9, 0, 25, 0], line_starts: Set.of([0, 4]) }
}

test "a file from Windows reads the same" { expect parse("\u{feff}⠁\r\n⠃\r\n") == parse("⠁\n⠃") }

test "text that wasn't translated is refused, with its place" {
  expect parse("⠁\n\n⠃⠉d") fails NotBraille { line: 3, column: 3, char: 'd' }
  expect parse("⠁\t⠃") fails NotBraille { line: 1, column: 2, char: '\t' }
}

test "a stray carriage return or byte order mark is refused, and not dropped" {
  expect parse("⠁\r⠃") fails NotBraille { line: 1, column: 2, char: '\r' }
  expect parse("⠁\n\u{feff}⠃") fails NotBraille { line: 2, column: 1, char: '\u{feff}' }
}

test "any cells read back from their text" (lines: List<List<u8>>) {
  label = parse(lines.map(line => cells.to_text(line)).join("\n"))
  expect label.cells == lines.flat_map(line => line)
  expect label.line_starts.size == lines.count(line => not line.is_empty())
}
