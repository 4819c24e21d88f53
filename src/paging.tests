import ./labels

// In these tests a letter stands for a cell, a space for a blank, and | for the end of a page.
fn label_of(text: Str) -> Label {
  labels.parse(text.split('\n').map(line => cells.to_text(line.replace(" ", "\0"))).join("\n"))
}

fn paged(text: Str, width: Width) -> Text {
  label = label_of(text)
  paginate(label, width)
    .map(page => label.cells[page.start..page.end].utf8_lossy().replace("\0", " "))
    .join("|")
}

test "a word that fits on a row moves to the next page whole" {
  expect paged("the old bronze bell", 8) == "the old |bronze |bell"
  expect paged("a bronze", 6) == "a |bronze"
  expect paged("a bronze", 8) == "a bronze"
}

test "a word that fits on no row is split where the row ends" {
  expect paged("a bronze", 5) == "a bro|nze"
  expect paged("archaeopteryx egg", 4) == "arch|aeop|tery|x |egg"
  expect paged("ab c", 1) == "a|b| |c"
}

test "blanks are cells, and none is dropped" {
  expect paged("bell jar", 4) == "bell| jar"
  expect paged("bell jars", 4) == "bell| |jars"
  expect paged("  a     b ", 4) == "  a |    |b "
}

test "each line starts a page, and an empty line adds none" {
  expect paged("bell\n\nold one\n", 20) == "bell|old one"
  expect paged("a bel\nlow", 4) == "a |bel|low"
  expect paged("bell\njar", 4) == "bell|jar"
}

test "an empty label is one blank page" {
  expect paginate(label_of(""), 3) == [Page { start: 0, end: 0 }]
  expect row(label_of(""), Page { start: 0, end: 0 }, 3) == [0, 0, 0]
}

test "a row is blank after its page" {
  expect row(label_of("ab cd"), Page { start: 3, end: 5 }, 4) == ['c', 'd', 0, 0]
}

// Lays out one word at a time, as a typist would.
fn typed(line: Str, width: Int) -> List<Text> {
  var pages: List<Text> = [""]
  for index, word in line.split(' ').list() {
    if index > 0 { type_cell(edit pages, ' ', width) }
    if word.size <= width < pages[pages.size - 1].size + word.size { pages.push("") }
    for letter in word.chars { type_cell(edit pages, letter, width) }
  }

  pages.filter(page => not page.is_empty())
}

fn type_cell(edit pages: List<Text>, cell: Char, width: Int) {
  if pages[pages.size - 1].size == width { pages.push("") }
  pages[pages.size - 1].push_char(cell)
}

table Piece | text: Str {
  letter    | "a"
  letters   | "bcd"
  space     | " "
  newline   | "\n"
}

test "pages match a typist's" (pieces: List<Piece>) {
  text = pieces.map(piece => piece.text).join("")
  for width in 1..=9 {
    expect paged(text, width) == text.lines().flat_map(line => typed(line, width)).join("|")
  }
}
