import ./cells { Width }

fn heard(input: [u8]) -> List<Heard> {
  var listener = Listener.new(), all = List<Heard>()
  for byte in input { all.push(listener.hear(byte) else continue) }
  all
}

test "a line counts at its line feed, and comments and empty lines are passed over" {
  expect heard("# Monday\r\n  hello\t8 \r\n\nack 01 # at last\nnext")
    == [:intact(:hello(8)), :intact(:ack(1))]
}

test "a damaged line is one reset, which has its line's number" {
  all = heard(concat(["\n# é\nne?t\nack # 2\nnext # ", [0xff], "\nnext\rreset\nnext\n"]))
  expect all == [
    :damaged(3, :refused(:unknown)),
    :damaged(4, :bare_ack),
    :damaged(5, :not_utf8),
    :damaged(6, :refused(:bad_ending)),
    :intact(:next),
  ]
  expect all.map(line => line.event()) == [:reset, :reset, :reset, :reset, :next]
}

test "a line may have 1,000 bytes before its line feed, whatever they are" {
  start = each("next #", "#", "", "next #é")
  ending = each("", "\r")
  full = start + " ".repeat(1000 - start.size - ending.size)
  expect heard("{full}{ending}\n") == if start.starts_with("next") { [:intact(:next)] } else { [] }
  expect heard("{full}{" ".repeat(each(1, 2, 5000))}{ending}\nnext\n")
    == [:damaged(1, :too_long), :intact(:next)]
}

test "as in a log, only the first line may have a byte order mark" {
  expect heard("\u{feff}next\n\u{feff}next\n") == [:intact(:next), :damaged(2, :refused(:unknown))]
  expect heard("\u{feff}\u{feff}next\n") == [:damaged(1, :refused(:unknown))]
}

table Piece | text: Str {
  hello     | "hello"
  ack       | "ack"
  next      | "next"
  number    | " 8"
  space     | " "
  comment   | "#"
  cr        | "\r"
  mark      | "\u{feff}"
  null      | "\0"
}

test "a line means what it would in a log, or else is a reset" (lines: List<List<Piece>>) {
  var input = "", expected = List<Event>()
  for index, pieces in lines {
    line = pieces.map(piece => piece.text).join("") + "\n"
    input.add(line)
    logged = events.parse("\n".repeat(index) + line) catch _ { [Event.reset] }
    expected.extend(if line.size > 1001 or logged == [:ack(none)] { [Event.reset] } else { logged })
  }

  expect heard(input).map(line => line.event()) == expected
}

type Noise = byte(u8) | piece(Piece)

test "whatever damage comes before a greeting on its line, the greeting is heard" (
  noise: List<Noise>,
  width: Width,
) {
  ending = each("", "\r", " # swapped")
  var line = List<u8>()
  for item in noise {
    match item {
      :byte(byte) => if byte != '\n' { line.push(byte) }
      :piece(piece) => line.extend(piece.text)
    }
  }

  line.extend("hello {width}{ending}")

  // A line that a log accepts isn't damaged, and means the same live.
  logged = events.parse("\n" + (line.utf8() else "?")) catch _ { [Event.hello(width)] }
  expected: List<Event> = if line.size > 1000 {
    [:reset]
  } else if logged == [:ack(none)] {
    [:hello(width)]
  } else {
    logged
  }

  expect heard(concat(["\n", line, "\n"])).map(said => said.event()) == expected
}
