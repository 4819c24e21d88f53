// Cuts a label into pages, each of which fits on the display's one row.
import ./cells { Width, blank }
import ./labels { Label }

// The label's cells from `start` up to, but not including, `end`.
pub data Page { start: Size, end: Size }

// A word is a run of cells with dots, on one line, that can't be made longer.
pub spec fn is_word(label: Label, start: Int, end: Int) -> Bool {
  0 <= start < end <= label.cells.size
    and every at in start..end { label.cells[at] != blank }
    and every at in start + 1..end { not label.line_starts.has(at) }
    and (start == 0 or label.cells[start - 1] == blank or label.line_starts.has(start))
    and (end == label.cells.size or label.cells[end] == blank or label.line_starts.has(end))
}

pub spec fn splits_no_short_word(label: Label, width: Int, cut: Int) -> Bool {
  every start in 0..cut {
    every end in cut + 1..start + width + 1 { not is_word(label, start, end) }
  }
}

pub spec fn is_on_one_line(label: Label, start: Int, end: Int) -> Bool {
  every at in start + 1..end { not label.line_starts.has(at) }
}

// A page stops short of the row's end only where the label or a line does, or before a word that
// fits on a row but not on what's left of this one.
pub spec fn is_full(label: Label, width: Int, start: Int, end: Int) -> Bool {
  end == start + width
    or end == label.cells.size
    or label.line_starts.has(end)
    or any word_end in start + width + 1..end + width + 1 { is_word(label, end, word_end) }
}

// Each page fits the row and starts where the last one ended, from the first cell to the last.
pub spec fn covers(pages: [Page], size: Int, width: Int) -> Bool {
  pages.size > 0
    and pages[0].start == 0
    and pages[pages.size - 1].end == size
    and every page in pages { page.start <= page.end <= min(page.start + width, size) }
    and every i in 1..pages.size { pages[i].start == pages[i - 1].end }
}

// A label with no cells has one page, which is blank.
pub fn paginate(label: Label, width: Width) -> List<Page> {
  claim never panics
  claim terminates
  claim covers(result, label.cells.size, width)
  claim every j in 0..result.size {
    every i in 0..j { result[i].end <= result[j].start }
  }

  claim every page in result { splits_no_short_word(label, width, page.end) }
  claim every page in result { is_on_one_line(label, page.start, page.end) }
  claim every page in result { is_full(label, width, page.start, page.end) }
  claim if label.cells.size > 0 {
    every page in result { page.start < page.end }
  } else {
    result.size == 1
  }

  var pages = List<Page>(), start = 0
  loop {
    decreases label.cells.size - start

    end = page_end(label, start, width)
    pages.push(Page { start, end })
    if end == label.cells.size { return pages }
    start = end
  }
}

fn page_end(label: Label, start: Size, width: Width) -> Size {
  require start <= label.cells.size
  claim min(start + 1, label.cells.size) <= result <= min(start + width, label.cells.size)
  claim splits_no_short_word(label, width, result)
  claim is_on_one_line(label, start, result) and is_full(label, width, start, result)

  row_end = min(start + width, label.cells.size)
  for at in start + 1..row_end {
    if label.line_starts.has(at) { return at }
  }

  // If the row ends inside a word, find that word, looking no further than it takes to see that
  // it's too long for any row.
  var word_start = row_end, word_end = row_end
  while word_start > start and is_inside_word(label, word_start) { word_start -= 1 }
  while word_end - word_start <= width and is_inside_word(label, word_end) { word_end += 1 }

  // This is the word that moves to the next page, if one does.
  prove if word_start < row_end and word_end - word_start <= width {
    is_word(label, word_start, word_end)
  }

  if word_end - word_start <= width { word_start } else { row_end }
}

// The rules leave no choice: a page that keeps them would break one if it were any longer.
pub proof fn no_page_could_be_longer(label: Label, width: Width, page: Page, later_end: Int) {
  require is_full(label, width, page.start, page.end)
  require page.start < page.end < later_end <= min(page.start + width, label.cells.size)
  claim not (is_on_one_line(label, page.start, later_end)
    and splits_no_short_word(label, width, later_end))
}

// Whether the cells on both sides of this position belong to the same word.
fn is_inside_word(label: Label, at: Int) -> Bool {
  0 < at < label.cells.size
    and label.cells[at - 1] != blank
    and label.cells[at] != blank
    and not label.line_starts.has(at)
}

// What the pins should be for a page: its cells, and then blanks to the end of the row.
pub fn row(label: Label, page: Page, width: Width) -> List<u8> {
  require page.start <= page.end <= min(page.start + width, label.cells.size)
  claim result.size == width
  claim result[..page.end - page.start] == label.cells[page.start..page.end]
  claim every at in page.end - page.start..width { result[at] == blank }

  var pins = copy label.cells[page.start..page.end]
  pins.grow_to(width, blank)
  pins
}
