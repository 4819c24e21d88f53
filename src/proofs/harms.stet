// Why the promises in ../harms.stet hold.
part of harms

proof fn display_keeps_up(label: Label, log: [Event], steps: [Step], lost: Set<Int>, done: Int) {
  require follows(label, log, steps), 0 <= done <= log.size
  require lost.is_empty() or answers_truly(label, log, steps, lost)

  spec display = display_after(steps[..done], lost)
  claim if visit_after(label, log[..done]) is some(visit) {
    display.pins.size == visit.width
      and (if visit.is_acknowledged or lost.is_empty() { display.has_applied_latest })
      and if display.has_applied_latest { display.pins == row(label, visit) }
  }

  if done > 0 { display_keeps_up(label, log, steps, lost, done - 1) }
}

proof fn page_has_the_place(label: Label, log: [Event], done: Int) {
  require 0 <= done <= log.size
  claim if visit_after(label, log[..done]) is some(visit) {
    0 <= visit.place < max(label.cells.size, 1)
      and visit.page == page_with(label, visit.width, visit.place)
  }

  if done > 0 { page_has_the_place(label, log, done - 1) }
}

proof fn acknowledged_page_starts_at_the_place(label: Label, log: [Event], done: Int) {
  require 0 <= done <= log.size
  claim if visit_after(label, log[..done]) is some(visit) and visit.is_acknowledged {
    visit.place == first_cell(label, visit)
  }

  if done > 0 { acknowledged_page_starts_at_the_place(label, log, done - 1) }
}

proof fn all_before_the_place_was_shown(label: Label, log: [Event], done: Int, cell: Int) {
  require 0 <= done <= log.size
  claim if visit_after(label, log[..done]) is some(visit) and 0 <= cell < visit.place {
    was_shown(label, log, done, cell)
  }

  if done == 0 { return }
  page_has_the_place(label, log, done - 1)
  all_before_the_place_was_shown(label, log, done - 1, cell)
}

// How often the update number has moved on in the first `done` events.
spec fn renumberings(label: Label, log: [Event], done: Int) -> Int {
  claim result >= 0

  if not (0 < done <= log.size) { return 0 }
  before = visit_after(label, log[..done - 1]) else return 0
  renumberings(label, log, done - 1)
    + if next_visit(label, before, log[done - 1]).number == before.number { 0 } else { 1 }
}

proof fn number_follows_count(label: Label, log: [Event], done: Int) {
  require 0 <= done <= log.size
  claim if visit_after(label, log[..done]) is some(visit) {
    visit.number == (1 + renumberings(label, log, done)) % 256
  } else {
    renumberings(label, log, done) == 0
  }

  if done > 0 { number_follows_count(label, log, done - 1) }
}

proof fn one_number_has_one_place(label: Label, log: [Event], start: Int, end: Int) {
  require 0 <= start <= end <= log.size
  claim renumberings(label, log, start) <= renumberings(label, log, end)
  claim if visit_after(label, log[..start]) is some(first) {
    visit_after(label, log[..end]) is some(latest)
      and if renumberings(label, log, start) == renumberings(label, log, end)
          and not latest.is_acknowledged {
            latest.place == first.place
          }
  }

  if end > start { one_number_has_one_place(label, log, start, end - 1) }
}

// The display is never further behind than the numbers in use allow.
proof fn answers_name_numbers_in_use(label: Label, log: [Event], reached: [Int], at: Int) {
  require answers_in_order(label, log, reached), 0 <= at < log.size
  claim if visit_after(label, log[..at]) is some(visit) {
    renumberings(label, log, at) - renumberings(label, log, reached[at]) < visit.numbers_in_use
  }

  if at == 0 { return }
  answers_name_numbers_in_use(label, log, reached, at - 1)
  one_number_has_one_place(label, log, reached[at - 1], reached[at])
  number_follows_count(label, log, reached[at - 1])
}

// Every number that's taken during a wait is still in use, so they can't have come round.
proof fn a_wait_frees_no_number(label: Label, log: [Event], start: Int, end: Int) {
  require is_one_wait(label, log, start, end)
  claim if visit_after(label, log[..end]) is some(latest) {
    renumberings(label, log, end) - renumberings(label, log, start) < latest.numbers_in_use
      and if latest.is_acknowledged { visit_after(label, log[..start]) == latest }
  }

  if end > start { a_wait_frees_no_number(label, log, start, end - 1) }
}
