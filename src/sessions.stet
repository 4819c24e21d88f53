// The conversation with one display: which page it should show, and what to send for each event.
import ./cells { Width }
import ./encoder
import ./events { Event }
import ./labels { Label }
import ./paging { Page }

// An update's number is one byte.
const number_count = 256

pub type Session {
  pub readonly label: Label,
  pub readonly width: Width,
  pub readonly pages: List<Page>,
  pub readonly page: Size = 0,
  pub readonly place: Size = 0,           // where the page last turned to or acknowledged starts
  pub readonly number: u8 = 1,            // of the latest update
  pub readonly numbers_in_use: Size = 1,  // that an answer could still have, up to the latest
  pub readonly is_acknowledged: Bool = false,
}
  claim @pages == paging.paginate(@label, @width) and @page < @pages.size
  claim @pages[@page].start <= @place < max(@pages[@page].end, 1)
  claim @numbers_in_use <= number_count

// A session starts at the display's first greeting. Returns the frame to send for that, too.
pub fn start(take label: Label, width: Width) -> (Session, List<u8>) {
  spec session = result.0
  claim identical(session.label, old label) and session.width == width
  claim session.page == 0 and session.place == 0 and not session.is_acknowledged
  claim session.number == 1 and session.numbers_in_use == 1
  claim encoder.is_rewrite(result.1, 1, session.row()) and result.1.size <= encoder.max_frame_size

  pages = paging.paginate(label, width)
  started = Session { label, width, pages }
  frame = encoder.rewrite(started.number, started.row())
  (started, frame)
}

// What the pins should be. The claims on `handle` rest on this one.
pub fn Session.row(self) -> List<u8> {
  spec page_cells = @label.cells[@pages[@page].start..@pages[@page].end]
  claim result == page_cells + repeated_byte(0, @width - page_cells.size)

  paging.row(@label, @pages[@page], @width)
}

// Returns the frame to send, if the event calls for one.
pub fn Session.handle(edit self, event: Event) -> List<u8>? {
  spec is_button = event is :next | :previous | :home
  spec was_acknowledged = old @is_acknowledged
  spec may_turn = is_button and was_acknowledged
  spec is_ack_missing = not was_acknowledged and (is_button or event is :timeout)
  spec is_answer = not was_acknowledged and (event == :ack(none) or event == :ack(old @number))

  // A page is acknowledged only by an answer to the latest update, and never changes unsent.
  claim if result is none {
    @row() == (old self).row() and @is_acknowledged == (was_acknowledged or is_answer)
  } else {
    not @is_acknowledged
  }

  // Each update takes the next number, unless all of them are in use.
  claim if result is not none and not (old self).are_all_numbers_in_use() {
    @number == old @number +% 1 and @numbers_in_use == old @numbers_in_use + 1
  } else {
    @number == old @number and @numbers_in_use == if is_answer { 1 } else { old @numbers_in_use }
  }

  // A reset or a missing acknowledgment forces a rewrite. Any other frame turns the page from the
  // acknowledged row, as briefly as it can safely be done.
  claim if event is :hello(_) | :reset or is_ack_missing {
    result is some(frame) and encoder.is_rewrite(frame, @number, @row())
  } else if @page != old @page {
    result is some(frame) and encoder.is_page_turn(frame, @number, (old self).row(), @row())
  } else {
    result is none
  }

  claim if result is some(frame) { frame.size <= encoder.max_frame_size }

  // A button moves by one page or to the first, and only from a page that the visitor was shown.
  claim if @width == old @width {
    @page == match event {
      :next if may_turn => min(old @page + 1, @pages.size - 1)
      :previous if may_turn => max(old @page - 1, 0)
      :home if may_turn => 0
      else => old @page
    }
  }

  // A new width keeps the visitor's place, which is always on the current page.
  claim identical(@label, old @label)
  claim @width == if event is :hello(width) { width } else { old @width }
  claim @place
    == if is_answer or (may_turn and @page != old @page) {
      @pages[@page].start
    } else if event is :home and @page == 0 and @number != old @number {
      0
    } else {
      old @place
    }

  match event {
    :hello(width) => {
      if width != @width { @resize(width) }
      @rewrite()
    }
    :reset => @rewrite()
    :next => @press(@page + 1)
    :previous => @press(@page - 1)
    :home => @press(0)
    :timeout => if @is_acknowledged { none } else { @rewrite() }
    :ack(number) => {
      if not @is_acknowledged and (number else @number) == @number { @take_answer() }
      none
    }
  }
}

// A button asks for a page, but never leaves one that hasn't been acknowledged.
fn Session.press(edit self, wanted: Int) -> List<u8>? {
  if @is_acknowledged { return @turn_to(wanted) }

  // If the wanted page is the one on its way, a wider row may have left the place part way along
  // it. That can only move with a new number, or a repeated one would stand for two narrower pages.
  if wanted == @page and not @are_all_numbers_in_use() { @place = @pages[@page].start }
  @rewrite()
}

fn Session.take_answer(edit self) {
  @is_acknowledged = true
  @place = @pages[@page].start
  @numbers_in_use = 1  // Answers keep their order, so no earlier one is still to come.
}

// Pages the label again, and moves to the page that has the visitor's place. That stays put while
// an answer is awaited, so a repeated number stands for just one page at each width.
fn Session.resize(edit self, width: Width) {
  @width = width
  @pages = paging.paginate(@label, width)
  @page = @pages.find_last_where(page => page.start <= @place) else panic("a page starts at 0")
}

fn Session.rewrite(edit self) -> List<u8> {
  @begin_update()
  encoder.rewrite(@number, @row())
}

fn Session.turn_to(edit self, page: Int) -> List<u8>? {
  if page == @page or not (0 <= page < @pages.size) { return none }
  shown = @row()
  @page = page
  @place = @pages[page].start
  @begin_update()
  encoder.page_turn(@number, shown, @row())
}

// If the numbers came round while they're all in use, a late answer could pass for the answer to a
// later page. So the last one is repeated, and the page isn't turned until that's answered.
fn Session.begin_update(edit self) {
  if not @are_all_numbers_in_use() {
    @number +%= 1
    @numbers_in_use += 1
  }

  @is_acknowledged = false
}

fn Session.are_all_numbers_in_use(self) -> Bool { @numbers_in_use == number_count }
