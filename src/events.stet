// The log of what the display said, with one event on each line.
import ./cells { Width }

pub type Event =
  | hello(Width)
  | next
  | previous
  | home
  | ack(u8?)  // With no number, it answers the latest update.
  | timeout
  | reset

pub Event is Shown {
  fn text(self) -> Text {
    match self {
      :hello(width) => "hello {width}"
      :next => "next"
      :previous => "previous"
      :home => "home"
      :ack(some(number)) => "ack {number}"
      :ack(none) => "ack"
      :timeout => "timeout"
      :reset => "reset"
    }
  }
}

pub table Problem | message: Str {
  unknown         | "expected hello WIDTH, next, previous, home, ack, ack NUMBER, timeout or reset"
  bad_width       | "hello needs a width from 1 to 255"
  bad_number      | "an ack's number is from 0 to 255"
  bad_ending      | "a line has to end with a line feed, and not just a carriage return"
}

pub type InvalidLine { line: Int, problem: Problem }

pub InvalidLine is Shown {
  fn text(self) -> Text { "line {@line}: {@problem.message}" }
}

pub fn parse(log: Str) -> List<Event> {
  var events = List<Event>()
  for index, line in log.lines() {
    event = parse_line(line) catch problem { fail InvalidLine { line: index + 1, problem } }
    events.push(event else continue)
  }

  events
}

// A # starts a comment. Returns none if the line has nothing else.
pub fn parse_line(line: Str) -> Event? {
  // What follows a carriage return may be another event, which a comment would hide.
  if line.trim().has('\r') { fail Problem.bad_ending }
  words = line.cut('#').0.words().list()
  if words.is_empty() { none } else { parse_event(words) }
}

fn parse_event(words: [Str]) -> Event {
  match words {
    ["hello"] => fail Problem.bad_width
    ["hello", digits] => :hello(parse_width(digits) else fail Problem.bad_width)
    ["next"] => :next
    ["previous"] => :previous
    ["home"] => :home
    ["ack"] => :ack(none)
    ["ack", digits] => :ack(parse_number(digits) else fail Problem.bad_number)
    ["timeout"] => :timeout
    ["reset"] => :reset
    else => fail Problem.unknown
  }
}

fn parse_width(digits: Str) -> Width? { Width.of(try digits.parse_digits(10)) }
fn parse_number(digits: Str) -> u8? { u8.of(try digits.parse_digits(10)) }
