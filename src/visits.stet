// What a whole log calls for, worked out from the label and the events alone. It's only for claims,
// and repeats the table in README.md without using a Session, so that it can judge one.
import ./cells { Width }
import ./events { Event }
import ./labels { Label }
import ./paging { paginate }

// The latest update since the display's first greeting.
pub spec data Visit {
  width: Width,
  page: Int,
  place: Int,  // the cell that a new width keeps on the row
  number: u8,
  numbers_in_use: Int,
  is_acknowledged: Bool,
}

pub spec type Duty = rewrite | turn(Int) | take_answer | nothing

// A reset or a missing acknowledgment forces a rewrite, and only an acknowledged page is turned.
pub spec fn duty(label: Label, visit: Visit, event: Event) -> Duty {
  match event {
    :hello(_) | :reset => :rewrite
    :next | :previous | :home | :timeout if not visit.is_acknowledged => :rewrite
    :next if visit.page + 1 < paginate(label, visit.width).size => :turn(visit.page + 1)
    :previous if visit.page > 0 => :turn(visit.page - 1)
    :home if visit.page > 0 => :turn(0)
    :ack(number) if not visit.is_acknowledged and (number else visit.number) == visit.number =>
      :take_answer
    else => :nothing
  }
}

pub spec fn first_visit(width: Width) -> Visit {
  Visit { width, page: 0, place: 0, number: 1, numbers_in_use: 1, is_acknowledged: false }
}

pub spec fn next_visit(label: Label, visit: Visit, event: Event) -> Visit {
  number = if visit.numbers_in_use < 256 { visit.number +% 1 } else { visit.number }
  numbers_in_use = min(visit.numbers_in_use + 1, 256)
  sent = Visit { ..visit, number, numbers_in_use, is_acknowledged: false }
  if event is :hello(width) and width != visit.width {
    return Visit { ..sent, width, page: page_with(label, width, visit.place) }
  }

  match duty(label, visit, event) {
    :rewrite if event is :home and visit.page == 0 and number != visit.number => Visit {
      ..sent,
      place: 0,
    }
    :rewrite => sent
    :turn(page) => Visit { ..sent, page, place: first_cell(label, Visit { ..visit, page }) }
    :take_answer => Visit {
      ..visit,
      place: first_cell(label, visit),
      numbers_in_use: 1,
      is_acknowledged: true,
    }
    :nothing => visit
  }
}

// It's none until the display has announced its width.
pub spec fn visit_after(label: Label, log: [Event]) -> Visit? {
  claim if result is some(visit) { 0 <= visit.page < paginate(label, visit.width).size }
  claim if result is some(visit) {
    1 <= visit.numbers_in_use <= if visit.is_acknowledged { 1 } else { 256 }
  }

  event = log.last() else return none
  if visit_after(label, log[..log.size - 1]) is some(visit) {
    return next_visit(label, visit, event)
  }

  :hello(width) = event else return none
  first_visit(width)
}

// The page's cells, and then blanks to the end of the row.
pub spec fn row(label: Label, visit: Visit) -> [u8] {
  page = paginate(label, visit.width).get(visit.page) else return []
  label.cells[page.start..page.end] + repeated_byte(0, visit.width - (page.end - page.start))
}

pub spec fn first_cell(label: Label, visit: Visit) -> Int {
  page = paginate(label, visit.width).get(visit.page) else return 0
  page.start
}

pub spec fn page_with(label: Label, width: Width, cell: Int) -> Int {
  paginate(label, width).find_where(page => page.start <= cell < page.end) else 0
}
