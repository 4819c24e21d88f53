import ./decoder

// The letters stand for cells. At a width of 8 the pages are "bell one", "bell two" and "end".
fn bells() -> Label {
  Label { cells: copy "bell\0onebell\0twoend".bytes, line_starts: Set.of([0, 8, 16]) }
}

// Plays a log to a display that gets every frame, and lists what each frame is and leaves.
fn played(log: Str) -> List<Text> {
  var session = Session.new(bells(), 8), pins = List<u8>(), updates = List<Text>()
  for event in events.parse(log.replace(", ", "\n")) {
    if event is :hello(width) { pins = List.filled(width, u8('?')) }
    frame = session.handle(event) else continue
    got = decoder.decode(pins, frame) else panic("the frame was refused")
    pins = got.row
    updates.push("{if got.is_rewrite { "R" } else { "P" }} {pins.utf8_lossy().replace("\0", "_")}")
  }

  updates
}

test "buttons turn acknowledged pages, and stop at both ends" {
  expect played("hello 8, ack 1, previous, next, ack 2, next, ack 3, next, previous")
    == ["R bell_one", "P bell_two", "R end_____", "R bell_two"]
}

test "a reset, a greeting or a missing acknowledgment rewrites the same page" {
  expect played(
    "hello 8, ack, next, {each("reset", "ack, reset", "ack, hello 8", "timeout", "next", "previous")}"
  ) == ["R bell_one", "P bell_two", "R bell_two"]
}

test "a late answer to an earlier update doesn't count" {
  expect played("hello 8, {each("reset", "timeout")}, ack 1, next")
    == ["R bell_one", "R bell_one", "R bell_one"]
}

test "a repeated answer or a stray timeout changes nothing" {
  expect played("hello 8, ack 1, ack 1, ack 9, timeout, next") == ["R bell_one", "P bell_two"]
}

test "a new width keeps the place" {
  expect played("hello 8, ack, next, ack, hello 5, ack, next, ack, hello 12")
    == ["R bell_one", "P bell_two", "R bell_", "R two__", "R bell_two____"]
}

test "update numbers go from 255 to 0" {
  expect played("hello 8{", timeout".repeat(255)}, ack 0, next").last() == "P bell_two"
}

// What can happen on a bad line. The frames and the answers each keep their order.
type Mishap =
  | press_next
  | press_previous
  | time_out
  | deliver_frame
  | lose_frame
  | deliver_answer
  | lose_answer
  | deliver_all
  | scramble_and_reset

type Exhibit {
  session: Session,
  pins: List<u8>,
  frames: Deque<List<u8>> = Deque(),
  answers: Deque<u8> = Deque(),
}

fn Exhibit.tell(edit self, event: Event) {
  if @session.handle(event) is some(frame) { @frames.push_back(frame) }
}

fn Exhibit.deliver_frame(edit self) {
  frame = @frames.pop_front() else return
  got = decoder.decode(@pins, frame) else return
  @pins = got.row
  @answers.push_back(got.number)
}

fn Exhibit.deliver_answer(edit self) {
  if @answers.pop_front() is some(number) { @tell(:ack(number)) }
}

test "on a bad line, an acknowledged page is on the pins and none is passed unshown" (
  mishaps: List<Mishap>,
) {
  pages = ["bell\0one", "bell\0two", "end\0\0\0\0\0"]
  var exhibit = Exhibit { session: Session.new(bells(), 8), pins: List.filled(8, u8('?')) }
  var shown = Set<Int>()
  exhibit.tell(:hello(8))
  for mishap in mishaps {
    match mishap {
      :press_next => exhibit.tell(:next)
      :press_previous => exhibit.tell(:previous)
      :time_out => exhibit.tell(:timeout)
      :deliver_frame => exhibit.deliver_frame()
      :lose_frame => _ = exhibit.frames.pop_front()
      :deliver_answer => exhibit.deliver_answer()
      :lose_answer => _ = exhibit.answers.pop_front()
      :deliver_all => {
        while not exhibit.frames.is_empty() { exhibit.deliver_frame() }
        while not exhibit.answers.is_empty() { exhibit.deliver_answer() }
      }
      :scramble_and_reset => {
        exhibit.pins = List.filled(8, u8('?'))
        exhibit.tell(:reset)
      }
    }

    page = exhibit.session.page
    if exhibit.session.state == :acknowledged { expect exhibit.pins == pages[page].bytes }
    if pages.find_where(row => row.bytes == exhibit.pins) is some(on_pins) { shown.add(on_pins) }
    for earlier in 0..page { expect shown.has(earlier) }
  }
}
