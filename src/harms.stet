// What must never happen to a visitor, over a whole log. These claims don't say how the encoder
// should act, so they would catch a mistake in the rules of visits.stet too.
//
// Each `proof fn` here is a promise. Their lemmas are in proofs/harms.stet.
part proofs/harms

import ./decoder { decode }
import ./encoder
import ./events { Event }
import ./flips
import ./labels { Label }
import ./paging { paginate }
import ./replay { Step, follows }
import ./visits { Visit, duty, first_cell, next_visit, page_with, row, visit_after }

pub spec data Display { pins: List<u8>, has_applied_latest: Bool }

// A display that gets each step's frame in turn, except at the positions in `lost`. Its pins drop
// when it greets or resets.
pub spec fn display_after(steps: [Step], lost: Set<Int>) -> Display {
  claim result.pins.size <= 255

  step = steps.last() else return Display { pins: [], has_applied_latest: false }
  before = display_after(steps[..steps.size - 1], lost)
  pins = match step.event {
    :hello(width) => repeated_byte(0, width)
    :reset => repeated_byte(0, before.pins.size)
    else => before.pins
  }

  :sent(update) = step.outcome else return Display { ..before, pins }
  if not lost.has(steps.size - 1) and decode(pins, update.frame) is some(got) {
    Display { pins: got.row, has_applied_latest: true }
  } else {
    Display { pins, has_applied_latest: false }
  }
}

// An answer that names the latest update comes only after the display has applied it.
// This goes by what the display said, and not by what the program made of it.
pub spec fn answers_truly(label: Label, log: [Event], steps: [Step], lost: Set<Int>) -> Bool {
  steps.size == log.size and every at, event in log {
    if event is :ack(number)
        and visit_after(label, log[..at]) is some(latest)
        and (number is none or number == latest.number) {
      display_after(steps[..at], lost).has_applied_latest
    }
  }
}

// If no frame is lost, the pins are the intended page after each event.
pub proof fn frames_decode_in_order(label: Label, log: [Event], steps: [Step], done: Int) {
  require follows(label, log, steps), 0 <= done <= log.size
  claim if visit_after(label, log[..done]) is some(visit) {
    display_after(steps[..done], Set()).pins == row(label, visit)
  }

  display_keeps_up(label, log, steps, Set(), done)
}

// Whichever frames are lost, a page that counts as acknowledged is the one on the pins.
pub proof fn acknowledged_page_is_on_the_pins(
  label: Label,
  log: [Event],
  steps: [Step],
  lost: Set<Int>,
  done: Int,
) {
  require follows(label, log, steps), answers_truly(label, log, steps, lost), 0 <= done <= log.size
  claim if visit_after(label, log[..done]) is some(visit) and visit.is_acknowledged {
    display_after(steps[..done], lost).pins == row(label, visit)
  }

  display_keeps_up(label, log, steps, lost, done)
}

// Whichever frames are lost, no one flipped bit in a patch makes the display accept a row that
// isn't the page.
pub proof fn no_flipped_bit_in_a_patch_raises_another_row(
  label: Label,
  log: [Event],
  steps: [Step],
  lost: Set<Int>,
  at: Int,
) {
  require follows(label, log, steps), answers_truly(label, log, steps, lost), 0 <= at < log.size
  claim if steps[at].outcome is :sent(update) {
    visit_after(label, log[..at + 1]) is some(visit)
      and (encoder.is_rewrite(update.frame, visit.number, row(label, visit))
        or not flips.is_fragile(
          update.frame,
          display_after(steps[..at], lost).pins,
          row(label, visit),
        ))
  }

  display_keeps_up(label, log, steps, lost, at)
}

// Whether none of the events from `start` up to `end` is taken as an answer.
pub spec fn is_one_wait(label: Label, log: [Event], start: Int, end: Int) -> Bool {
  0 <= start <= end <= log.size and every at in start..end {
    visit_after(label, log[..at]) is some(visit) and duty(label, visit, log[at]) != :take_answer
  }
}

// However long the wait for an answer, one number never stands for two pages of the same width.
pub proof fn a_number_stands_for_one_page(label: Label, log: [Event], start: Int, end: Int) {
  require is_one_wait(label, log, start, end)
  claim if visit_after(label, log[..start]) is some(first)
      and visit_after(label, log[..end]) is some(latest)
      and first.number == latest.number
      and first.width == latest.width {
    row(label, first) == row(label, latest)
  }

  a_wait_frees_no_number(label, log, start, end)
  number_follows_count(label, log, start)
  one_number_has_one_place(label, log, start, end)
  page_has_the_place(label, log, start)
}

// A line that may delay or lose any frame or answer, but keeps their order. When the display says
// event `at`, the last frame to have reached it was the latest one after `reached[at]` events. An
// answer names that update, which was made for the display's width. A bare one is never late.
pub spec fn answers_in_order(label: Label, log: [Event], reached: [Int]) -> Bool {
  reached.size == log.size
    and every at in 0..log.size { 0 <= reached[at] <= at }
    and every at in 1..log.size { reached[at - 1] <= reached[at] }
    and every at in 0..log.size {
      if log[at] is :ack(number) and visit_after(label, log[..at]) is some(latest) {
        visit_after(label, log[..reached[at]]) is some(answered)
          and answered.width == latest.width
          and if number is some(named) { named == answered.number } else { reached[at] == at }
      }
    }
}

// However late an answer is, and whatever has happened since, the only page that it can acknowledge
// is the one that the display answered.
pub proof fn only_an_answered_page_is_acknowledged(
  label: Label,
  log: [Event],
  reached: [Int],
  at: Int,
) {
  require answers_in_order(label, log, reached), 0 <= at < log.size
  claim if visit_after(label, log[..at]) is some(before)
      and visit_after(label, log[..at + 1]) is some(after)
      and after.is_acknowledged
      and not before.is_acknowledged {
    log[at] is :ack(_)
      and visit_after(label, log[..reached[at]]) is some(answered)
      and answered.width == after.width
      and answered.page == after.page
  }

  answers_name_numbers_in_use(label, log, reached, at)
  number_follows_count(label, log, reached[at])
  one_number_has_one_place(label, log, reached[at], at)
  page_has_the_place(label, log, reached[at])
}

// Whether the display acknowledged a page with this cell, at some point in the first `done` events.
pub spec fn was_shown(label: Label, log: [Event], done: Int, cell: Int) -> Bool {
  any earlier in 0..min(done, log.size) + 1 {
    visit_after(label, log[..earlier]) is some(visit)
      and visit.is_acknowledged
      and paginate(label, visit.width).get(visit.page) is some(page)
      and page.start <= cell < page.end
  }
}

// No buttons, resets or changes of width take a visitor past a cell that they weren't shown.
pub proof fn no_cell_is_passed_unshown(label: Label, log: [Event], done: Int, cell: Int) {
  require 0 <= done <= log.size
  claim if visit_after(label, log[..done]) is some(visit) and 0 <= cell < first_cell(label, visit) {
    was_shown(label, log, done, cell)
  }

  page_has_the_place(label, log, done)
  all_before_the_place_was_shown(label, log, done, cell)
}

// Whether the event at `home` is that key, pressed on an acknowledged page, and `next` isn't
// pressed from then up to `end`.
pub spec fn has_gone_home(label: Label, log: [Event], home: Int, end: Int) -> Bool {
  0 <= home < end <= log.size
    and log[home] == :home
    and visit_after(label, log[..home]) is some(before)
    and before.is_acknowledged
    and every at in home..end { log[at] != :next }
}

// No resets, late answers or changes of width take a visitor who has gone home away from the start.
pub proof fn home_stays_at_the_start(label: Label, log: [Event], home: Int, end: Int) {
  require has_gone_home(label, log, home, end)
  claim visit_after(label, log[..end]) is some(visit) and visit.page == 0 and visit.place == 0

  acknowledged_page_starts_at_the_place(label, log, home)
  if end > home + 1 { home_stays_at_the_start(label, log, home, end - 1) }
}

// What a display would say in place of this, if the update numbers were `lead` further on.
pub spec fn renumbered(event: Event, lead: u8) -> Event {
  if event is :ack(some(number)) { :ack(number +% lead) } else { event }
}

// Whether the log goes on from `start` as a first visitor's does once their first page is answered.
pub spec fn repeats_first_visit(label: Label, log: [Event], start: Int, first: [Event]) -> Bool {
  0 <= start <= log.size
    and first.size == 2 + log.size - start
    and visit_after(label, log[..start]) is some(visit)
    and visit.is_acknowledged
    and first[0] == :hello(visit.width)
    and first[1] == :ack(1)
    and every at in start..log.size {
      log[at] == renumbered(first[2 + at - start], visit.number -% 1)
    }
}

// Whatever came before, a visitor who has gone home is on the first visitor's page after each
// event. Only the update numbers differ.
pub proof fn home_gives_the_first_visitors_pages(
  label: Label,
  log: [Event],
  home: Int,
  start: Int,
  first: [Event],
  done: Int,
) {
  require has_gone_home(label, log, home, start), repeats_first_visit(label, log, start, first)
  require start <= done <= log.size
  claim visit_after(label, log[..start]) is some(at_home)
    and visit_after(label, first[..2 + done - start]) is some(expected)
    and visit_after(label, log[..done])
      == Visit { ..expected, number: expected.number +% (at_home.number -% 1) }

  if done == start {
    home_stays_at_the_start(label, log, home, start)
    prove visit_after(label, first[..1]) is not none
  } else {
    home_gives_the_first_visitors_pages(label, log, home, start, first, done - 1)
  }
}
