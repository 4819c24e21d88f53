import ./cells { Width }

fn heard(input: [u8]) -> List<Heard> {
  var listener = Listener.new(), all = List<Heard>()
  for byte in input { all.push(listener.hear(byte) else continue) }
  all
}

test "a line counts at its line feed, and comments and empty lines are passed over" {
  expect heard("# Monday\r\n  hello\t8 \r\n\nack 01 # at last\nnext")
    == [:intact(:hello(8)), :intact(:ack(1))]
}

test "a damaged line is one reset, which has its line's number" {
  all = heard(concat(["\n# é\nne?t\nack # 2\nnext # ", [0xff], "\nnext\rreset\nnext\n"]))
  expect all == [
    :damaged(3, :refused(:unknown)),
    :damaged(4, :bare_ack),
    :damaged(5, :not_utf8),
    :damaged(6, :refused(:bad_ending)),
    :intact(:next),
  ]
  expect all.map(line => line.event()) == [:reset, :reset, :reset, :reset, :next]
}

test "a damaged line greets only if it's a greeting from its last hello to its end" {
  expect heard(concat([[0xff], "hello 8\nnext\rhello 9\nne?t # hello 10\n"]))
    == [:rescued(1, 8), :rescued(2, 9), :rescued(3, 10)]
  for ending in [" hello", " # hello", "next", "\rreset"] {
    expect heard("\0hello 8{ending}\n").map(line => line.event()) == [:reset]
  }

  expect heard(concat(["hello 8 # ", [0xff], "\n"])) == [:damaged(1, :not_utf8)]
  expect heard("# hello 8\nnext # hello 8\n") == [:intact(:next)]
}

test "a line may have 1,000 bytes before its line feed, whatever they are" {
  start = each("next #", "#", "", "next #é")
  ending = each("", "\r")
  full = start + " ".repeat(1000 - start.size - ending.size)
  expect heard("{full}{ending}\n") == if start.starts_with("next") { [:intact(:next)] } else { [] }
  expect heard("{full}{" ".repeat(each(1, 2, 5000))}{ending}\nnext\n")
    == [:damaged(1, :too_long), :intact(:next)]
}

test "as in a log, only the first line may have a byte order mark" {
  expect heard("\u{feff}next\n\u{feff}next\n") == [:intact(:next), :damaged(2, :refused(:unknown))]
  expect heard("\u{feff}\u{feff}next\n") == [:damaged(1, :refused(:unknown))]
}

table Piece | text: Str {
  hello     | "hello"
  ack       | "ack"
  next      | "next"
  number    | " 8"
  space     | " "
  comment   | "#"
  cr        | "\r"
  mark      | "\u{feff}"
  null      | "\0"
}

// What a damaged line of these pieces counts as.
fn stand_in(pieces: [Piece]) -> Event {
  start = pieces.find_last_where(piece => piece == :hello) else return :reset
  logged = events.parse(pieces[start..].map(piece => piece.text).join("")) catch _ { return :reset }
  logged[0]
}

test "a line means what it would in a log, or else is its last greeting or a reset" (
  lines: List<List<Piece>>,
) {
  var input = "", expected = List<Event>()
  for index, pieces in lines {
    line = pieces.map(piece => piece.text).join("") + "\n"
    input.add(line)
    logged = events.parse("\n".repeat(index) + line) catch _ { [stand_in(pieces)] }
    if line.size > 1001 {
      expected.push(:reset)
    } else {
      expected.extend(if logged == [:ack(none)] { [stand_in(pieces)] } else { logged })
    }
  }

  expect heard(input).map(line => line.event()) == expected
}

type Noise = byte(u8) | piece(Piece)

test "whatever damage comes before a greeting on its line, the greeting is heard" (
  noise: List<Noise>,
  width: Width,
) {
  ending = each("", "\r", " # swapped")
  var line = List<u8>()
  for item in noise {
    match item {
      :byte(byte) => if byte != '\n' { line.push(byte) }
      :piece(piece) => line.extend(piece.text)
    }
  }

  line.extend("hello {width}{ending}")

  // A line that a log accepts isn't damaged, and means the same live.
  logged = events.parse("\n" + (line.utf8() else "?")) catch _ { [Event.hello(width)] }
  expected: List<Event> = if line.size > 1000 {
    [:reset]
  } else if logged == [:ack(none)] {
    [:hello(width)]
  } else {
    logged
  }

  expect heard(concat(["\n", line, "\n"])).map(said => said.event()) == expected
}
