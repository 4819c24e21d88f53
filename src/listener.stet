// Reads what a live display says, a byte at a time, from a line that may be noisy.
import ./cells { Width }
import ./counts
import ./events { Event }

const max_line_bytes = 1000

pub type Listener {
  pub readonly line_number: Int = 1,    // of the line that's arriving
  pub readonly partial: List<u8> = [],  // that line so far, or enough of it to be too long
}
  claim @partial.size <= 1001

pub type Heard =
  | intact(Event)
  | rescued(line_number: Int, Width)  // a damaged line that ends in a greeting
  | damaged(line_number: Int, Damage)

pub type Damage = refused(events.Problem) | not_utf8 | too_long | bare_ack

pub Damage is Shown {
  fn text(self) -> Text {
    match self {
      :refused(problem) => problem.message
      :not_utf8 => "it isn't UTF-8"
      :too_long => "it has over {max_line_bytes.with_commas()} bytes"
      :bare_ack => "a live ack needs its update's number"
    }
  }
}

// A damaged line may have been a reset, so it counts as one. A greeting rewrites the row too.
pub fn Heard.event(self) -> Event {
  match self {
    :intact(event) => event
    :rescued(_, width) => :hello(width)
    :damaged(_, _) => :reset
  }
}

pub fn Listener.new() -> Listener { Listener {} }

// Returns what the line said, if this byte ends one that isn't empty or just a comment.
pub fn Listener.hear(edit self, byte: u8) -> Heard? {
  claim if byte != '\n' { succeeds and result is none }

  // A bare ack could be a late answer, so it's never passed on.
  claim if succeeds and result is some(heard) { heard.event() != :ack(none) }

  if byte != '\n' {
    if @partial.size <= max_line_bytes { @partial.push(byte) }
    return none
  }

  line = replace(edit @partial, [])
  number = @line_number
  @line_number = counts.add(number, 1)
  event = parse(line, is_first: number == 1) catch damage {
    if damage != :too_long and closing_greeting(line) is some(width) {
      return :rescued(number, width)
    }

    return :damaged(number, damage)
  }

  :intact(try event)
}

// A display that's switched on may send stray bytes first, or may have lost power part way through
// a line. It greets only once, so that mustn't be lost.
fn closing_greeting(line: [u8]) -> Width? {
  for start in reverse 0..line.size {
    if not line[start..].starts_with("hello") { continue }
    event = parse(line[start..], is_first: false) catch _ { return none }
    return if event is some(:hello(width)) { width } else { none }
  }

  none
}

fn parse(line: [u8], is_first: Bool) -> Event? {
  if line.size > max_line_bytes { fail Damage.too_long }
  text = line.utf8() else fail Damage.not_utf8

  // A log may start with a byte order mark.
  unmarked = if is_first { text.trim_prefix("\u{feff}") } else { text }
  event = events.parse_line(unmarked) catch problem { fail Damage.refused(problem) }
  if event is some(:ack(none)) { fail Damage.bare_ack }
  event
}
