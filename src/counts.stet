// Counts of a run that has no set end. No real one fills an Int, but the command mustn't panic.

pub type Overflow {}

pub Overflow is Shown {
  fn text(self) -> LogLine { "the run is too long to count" }
}

pub fn add(count: Int, more: Int) -> Int { count.checked_add(more) else fail Overflow {} }

expect add(2, 3) == 5
expect add(Int.max_value(), 1) fails Overflow {}
