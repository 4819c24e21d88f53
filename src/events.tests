test "a log may have comments, blank lines and stray spaces" {
  expect parse("# Monday\r\n  hello\t255 \r\n\r\nack 0 # at last\nnext")
    == [:hello(255), :ack(0), :next]
}

test "any events read back from their text" (events: List<Event>) {
  expect parse(events.map(event => "{event}").join("\n")) == events
}

test "a width that no frame could address is refused" {
  expect parse(
    "\nhello {each("", "0", "256", "-1", "wide", "99999999999999999999")}"
  ) fails InvalidLine { line: 2, problem: :bad_width }
}

test "an ack's number is one byte" {
  expect parse("ack {each("256", "-1", "one")}") fails InvalidLine { line: 1, problem: :bad_number }
}

test "any other line is refused" {
  expect parse(each("nxet", "next 2", "home 1", "hello 2 40", "NEXT")) fails InvalidLine {
    line: 1,
    problem: :unknown,
  }
}

test "a comment doesn't swallow the events after a lone carriage return" {
  expect parse("hello 8\nack # shown\rreset\rnext\r") fails InvalidLine {
    line: 2,
    problem: :bad_ending,
  }
}

table Ending | text: Str | has_line_feed: Bool {
  lf         | "\n"      | true
  cr_lf      | "\r\n"    | true
  cr_cr_lf   | "\r\r\n"  | true
  lf_cr      | "\n\r"    | true
  cr         | "\r"      | false
}

data Line { event: Event, has_comment: Bool, ending: Ending }

test "whatever its comments and line endings, a log is read whole or refused" (lines: List<Line>) {
  log = lines
    .map(line => "{line.event}{if line.has_comment { " # next" } else { "" }}{line.ending.text}")
    .join("")
  if lines.find_where(line => not line.ending.has_line_feed) is some(at) and at + 1 < lines.size {
    expect parse(log) fails InvalidLine { .. }
  } else {
    expect parse(log) == lines.map(line => line.event)
  }
}
