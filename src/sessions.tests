import random
import ./decoder

// The letters stand for cells. At a width of 8 the pages are "bell one", "bell two" and "end".
fn bells() -> Label {
  Label { cells: copy "bell\0onebell\0twoend".bytes, line_starts: Set.of([0, 8, 16]) }
}

// Plays a log to a display that gets every frame, and lists what each frame is and leaves.
fn played(log: Str) -> List<Text> {
  said = events.parse(log.replace(", ", "\n"))
  :hello(first_width) = said[0] else panic("a session starts with a greeting")
  var (session, first_frame) = start(bells(), first_width)
  var pins = List.filled(first_width, u8('?'))
  var updates: List<Text> = [apply(first_frame, edit pins)]
  for event in said[1..] {
    if event is :hello(width) { pins = List.filled(width, u8('?')) }
    frame = session.handle(event) else continue
    updates.push(apply(frame, edit pins))
  }

  updates
}

fn apply(frame: [u8], edit pins: List<u8>) -> Text {
  got = decoder.decode(pins, frame) else panic("the frame was refused")
  pins = got.row
  "{if got.is_rewrite { "R" } else { "P" }} {pins.utf8_lossy().replace("\0", "_")}"
}

test "buttons turn acknowledged pages, and stop at both ends" {
  expect played("hello 8, ack 1, previous, next, ack 2, next, ack 3, next, previous")
    == ["R bell_one", "P bell_two", "R end_____", "R bell_two"]
}

test "a reset, a greeting or a missing acknowledgment rewrites the same page" {
  expect played(
    "hello 8, ack, next, {each("reset", "ack, reset", "ack, hello 8", "timeout", "next", "previous")}"
  ) == ["R bell_one", "P bell_two", "R bell_two"]
}

test "home goes to the first page in one update, and the visitor reads on from there" {
  expect played("hello 8, ack, next, ack, next, ack, home, ack 4, home, next")
    == ["R bell_one", "P bell_two", "R end_____", "R bell_one", "P bell_two"]
}

test "home doesn't leave an unacknowledged page, or take it to be showing" {
  expect played("hello 8, ack, next, home, ack 2, home, ack 4, home")
    == ["R bell_one", "P bell_two", "R bell_two", "R bell_two", "P bell_one"]
  expect played("hello 8, home") == ["R bell_one", "R bell_one"]
}

test "after home, a new width keeps the visitor at the start" {
  expect played("hello 8, ack, next, ack, home{each("", ", ack")}, hello 5").last() == "R bell_"
}

test "home moves the place to the start, even if a wider row has put it on the first page" {
  on_one = "hello 5, ack, next, ack, hello 8{", timeout".repeat(each(0, 253))}"
  expect played("{on_one}, home, hello 5").last() == "R bell_"
}

test "a late answer to an earlier update doesn't count" {
  expect played("hello 8, {each("reset", "timeout")}, ack 1, next")
    == ["R bell_one", "R bell_one", "R bell_one"]
}

test "a repeated answer or a stray timeout changes nothing" {
  expect played("hello 8, ack 1, ack 1, ack 9, timeout, next") == ["R bell_one", "P bell_two"]
}

test "a new width keeps the place" {
  expect played("hello 8, ack, next, ack, hello 5, ack, next, ack, hello 12")
    == ["R bell_one", "P bell_two", "R bell_", "R two__", "R bell_two____"]
}

test "the place moves only to a page that's turned to or acknowledged" {
  on_one = "hello 5, ack, next{each("", ", ack")}"
  expect played("{on_one}, hello 8, hello 5").last() == "R one__"
  expect played("{on_one}, hello 8, ack, hello 5").last() == "R bell_"
}

test "update numbers go from 255 to 0" {
  expect played("hello 8{", timeout".repeat(255)}, ack 0, next").last() == "P bell_two"
}

test "a number that could still be answered isn't used for another update" {
  jammed = "hello 8, ack 1, next{", timeout".repeat(300)}"
  expect played("{jammed}, ack {each(1..256)}, next").last() == "R bell_two"
  expect played("{jammed}, ack 0, next").last() == "R end_____"
  expect played("{jammed}, ack 0, previous, ack 1, next").last() == "P bell_two"
}

test "home doesn't make a repeated number stand for another page" {
  jammed = "hello 5, ack, next{", timeout".repeat(300)}"
  expect played("{jammed}, hello 8, home, hello 5").last() == "R one__"
}

// What can happen on a bad line. The frames and the answers each keep their order.
type Mishap =
  | press_next
  | press_previous
  | press_home
  | time_out
  | deliver_frame
  | lose_frame
  | deliver_answer
  | lose_answer
  | deliver_all
  | scramble_and_reset

type Exhibit {
  session: Session,
  pins: List<u8>,
  shown: List<Bool>,  // for each of the label's cells, whether it has been on the pins
  frames: Deque<(List<u8>, Page)> = Deque(),  // each with the page that it was sent for
  answers: Deque<Event> = Deque(),  // Greetings wait their turn here too, but aren't lost.
}

fn Exhibit.new(label: Label, width: Width) -> Exhibit {
  (session, frame) = start(label, width)
  var exhibit = Exhibit {
    session,
    pins: List.filled(width, u8('?')),
    shown: List.filled(label.cells.size, false),
  }

  exhibit.send(frame)
  exhibit
}

fn Exhibit.tell(edit self, event: Event) {
  if @session.handle(event) is some(frame) { @send(frame) }
}

fn Exhibit.send(edit self, frame: [u8]) {
  @frames.push_back((frame, @session.pages[@session.page]))
}

fn Exhibit.has_on_pins(self, page: Page, width: Int) -> Bool {
  var due = copy @session.label.cells[page.start..page.end]
  due.grow_to(width, 0)
  @pins == due
}

fn Exhibit.deliver_frame(edit self) {
  (frame, page) = @frames.pop_front() else return
  got = decoder.decode(@pins, frame) else return
  @pins = got.row
  if @has_on_pins(page, @pins.size) {
    for cell in page.start..page.end { @shown[cell] = true }
  }

  @answers.push_back(:ack(got.number))
}

fn Exhibit.deliver_answer(edit self) {
  if @answers.pop_front() is some(answer) { @tell(answer) }
}

fn Exhibit.suffer(edit self, mishap: Mishap) {
  match mishap {
    :press_next => @tell(:next)
    :press_previous => @tell(:previous)
    :press_home => @tell(:home)
    :time_out => @tell(:timeout)
    :deliver_frame => @deliver_frame()
    :lose_frame => _ = @frames.pop_front()
    :deliver_answer => @deliver_answer()
    :lose_answer => if @answers.first() is some(:ack(_)) { _ = @answers.pop_front() }
    :deliver_all => {
      while not @frames.is_empty() { @deliver_frame() }
      while not @answers.is_empty() { @deliver_answer() }
    }
    :scramble_and_reset => {
      // A reset may overtake earlier answers, which is worse than a real line. But not while a
      // number is being repeated, since no program could tell them from answers to the rewrite.
      while @session.numbers_in_use == 256 and not @answers.is_empty() { @deliver_answer() }
      @pins = List.filled(@pins.size, u8('?'))
      @tell(:reset)
    }
  }
}

test "on a bad line, an acknowledged page is on the pins and none is passed unshown" (
  mishaps: List<Mishap>,
) {
  pages = ["bell\0one", "bell\0two", "end\0\0\0\0\0"]
  var exhibit = Exhibit(bells(), 8), shown = Set<Int>()
  for mishap in mishaps {
    exhibit.suffer(mishap)
    page = exhibit.session.page
    if exhibit.session.is_acknowledged { expect exhibit.pins == pages[page].bytes }
    if pages.find_where(row => row.bytes == exhibit.pins) is some(on_pins) { shown.add(on_pins) }
    for earlier in 0..page { expect shown.has(earlier) }
  }
}

// The test above found this, in a long search.
test "an answer that comes 256 updates late isn't taken for the latest" {
  var exhibit = Exhibit(bells(), 8)
  for _ in 0..252 { exhibit.suffer(:press_next) }
  for mishap in [Mishap.deliver_frame, :scramble_and_reset] { exhibit.suffer(mishap) }
  for _ in 0..3 { exhibit.suffer(:press_next) }
  exhibit.suffer(:deliver_answer)
  expect not exhibit.session.is_acknowledged
}

test "a chattering button on a slow line skips no page" {
  var exhibit = Exhibit(bells(), 8)
  for _ in 0..each(255, 256, 257, 512) { exhibit.suffer(:press_next) }

  // The backlog never clears, so each page takes up to 768 presses to get through.
  for _ in 0..2000 {
    for mishap in [Mishap.deliver_frame, :deliver_answer, :press_next] {
      exhibit.suffer(mishap)
      exhibit.check()
    }
  }

  expect exhibit.shown.all(was_shown => was_shown)
}

// Another display is plugged in. The old one's frames and answers may still be on their way.
fn Exhibit.swap_display(edit self, width: Width) {
  @pins = List.filled(width, u8('?'))
  @answers.push_back(:hello(width))
}

test "a late answer isn't taken for another page after the width changes and changes back" {
  var exhibit = Exhibit(bells(), 5)
  for mishap in [Mishap.deliver_all, :press_next, :lose_frame] { exhibit.suffer(mishap) }
  for _ in 0..300 {
    for mishap in [Mishap.time_out, :lose_frame] { exhibit.suffer(mishap) }
  }

  exhibit.suffer(:time_out)  // This frame is slow, and arrives after both greetings.
  for width in [8, 5] {
    exhibit.swap_display(width)
    exhibit.suffer(:deliver_answer)
  }

  for mishap in [Mishap.deliver_frame, :deliver_answer] { exhibit.suffer(mishap) }
  expect exhibit.session.is_acknowledged and exhibit.pins == "one\0\0".bytes
  expect exhibit.session.row() == exhibit.pins
}

// No cell has been passed unshown, and an acknowledged page is on the pins.
fn Exhibit.check(self) {
  page = @session.pages[@session.page]
  expect @shown[..page.start].all(was_shown => was_shown)

  is_greeting_on_its_way = @answers.any(answer => answer is :hello(_))
  if @session.is_acknowledged and not is_greeting_on_its_way {
    expect @has_on_pins(page, @session.width)
  }
}

// With so few kinds of cell, pages are often alike, and so are patched. Two kinds need escapes.
fn random_label(edit rng: random.Rng) -> Label {
  kinds: [u8; 6] = [0, 'a', 'a', 'a', 0x11, 0x7e]
  var label = Label { cells: [], line_starts: Set() }
  for at in 0..rng.below(80) {
    if at == 0 or rng.below(15) == 0 { label.line_starts.add(at) }
    label.cells.push(kinds[rng.below(6)])
  }

  label
}

fn random_width(edit rng: random.Rng) -> Width {
  widths: [Width; 8] = [1, 2, 3, 5, 8, 12, 20, 255]
  widths[rng.below(8)]
}

test "on a bad line with any label and changing displays, a visitor can read every cell" (
  seed: u64,
) {
  var rng = random.new(seed)
  label = random_label(edit rng)
  var exhibit = Exhibit(label, random_width(edit rng))
  for _ in 0..150 {
    // A page only turns once it has got through, so those two steps come up most.
    match rng.below(20) {
      0 => exhibit.swap_display(random_width(edit rng))
      1..=5 => exhibit.suffer(:deliver_all)
      6..=9 => exhibit.suffer(:press_next)
      else => exhibit.suffer(Mishap.all[rng.below(Mishap.all.size)])
    }

    exhibit.check()
  }

  // Once the line is mended, one timeout is enough to recover, and each press turns a page.
  for mishap in [Mishap.deliver_all, :time_out, :deliver_all] { exhibit.suffer(mishap) }
  for page in exhibit.session.page..exhibit.session.pages.size {
    expect exhibit.session.page == page and exhibit.session.is_acknowledged
    exhibit.check()
    exhibit.suffer(:press_next)
    exhibit.suffer(:deliver_all)
  }

  expect exhibit.shown.all(was_shown => was_shown)
}

fn outlast_silences(seed: u64, mishaps: [Mishap]) {
  var rng = random.new(seed)
  label = random_label(edit rng)
  widths = [random_width(edit rng), random_width(edit rng)]
  var exhibit = Exhibit(label, widths[0])
  for _ in 0..4 {
    for _ in 0..rng.below(4) {
      exhibit.suffer(:deliver_all)
      exhibit.check()
      exhibit.suffer(:press_next)
    }

    // A silence uses up the numbers, or nearly. Then the frames are slower than the greetings.
    for _ in 0..250 + rng.below(20) {
      for mishap in [Mishap.lose_frame, :time_out] { exhibit.suffer(mishap) }
    }

    for _ in 0..30 {
      match rng.below(10) {
        0..=2 => exhibit.swap_display(widths[rng.below(2)])
        3..=6 => exhibit.suffer(:deliver_answer)
        else => exhibit.suffer(mishaps[rng.below(mishaps.size)])
      }

      exhibit.check()
    }
  }
}

test "once a number is repeated, an acknowledged page is still on the pins, whatever displays come" (
  seed: u64,
) {
  outlast_silences(seed, Mishap.all)
}

// A long search found this seed, which draws from the mishaps other than the home key.
test "a display may show and answer a page before its greeting is heard" {
  outlast_silences(17092653009287749632, Mishap.all.filter(mishap => mishap != :press_home))
}

test "whatever came before, a visitor who goes home is shown what the first visitor was" (
  seed: u64,
  earlier: List<Event>,
  later: List<Event>,
) {
  var rng = random.new(seed)
  var session = start(random_label(edit rng), random_width(edit rng)).0
  for _ in 0..rng.below(30) {
    for event in [Event.ack(none), :next] { _ = session.handle(event) }
  }

  for event in earlier + [:ack(none), :home, :ack(none)] { _ = session.handle(event) }
  var first = start(session.label, session.width).0
  _ = first.handle(:ack(none))

  // The update numbers have carried on, so the display's answers have too.
  lead = session.number -% first.number
  for event in later {
    renumbered = if event is :ack(some(number)) { Event.ack(number +% lead) } else { event }
    expect session.row() == first.row()
    expect (session.handle(renumbered) is none) == (first.handle(event) is none)
  }

  expect session.row() == first.row()
}
