fn is_sent_whole(before: [u8], after: [u8]) -> Bool {
  (decode(before, shortest(0, before, after)) else panic("the frame was refused")).is_rewrite
}

test "a small change is patched, and a large one rewrites the row" {
  expect not is_sent_whole("abcdef", "abcxef")
  expect is_sent_whole("abcdef", "uvwxyz")
}

test "a tie goes to the rewrite" { expect is_sent_whole("abc", "xbc") }

test "escapes can tip the choice" {
  expect is_sent_whole("--ab", "xyab")
  expect not is_sent_whole("--a~", "xya~")
}

// What happens to a cell from one row to the next. A ~ needs an escape.
table Change   | before: u8 | after: u8 {
  kept         | 'a'        | 'a'
  kept_escaped | '~'        | '~'
  changed      | 'a'        | 'b'
  now_escaped  | 'a'        | '~'
}

// Builds every patch that could mend the row from `from` on.
fn all_patches(before: [u8], after: [u8], from: Int) -> List<List<u8>> {
  if from == after.size { return [[]] }
  var found = List<List<u8>>()
  if before[from] == after[from] { found = all_patches(before, after, from + 1) }
  for end in from + 1..=after.size {
    for rest in all_patches(before, after, end) {
      found.push(concat([[u8(from), u8(end - from)], after[from..end], rest]))
    }
  }

  found
}

// The changes come at positions 15 to 21, since 17 and 19 need escapes.
test "no frame found by brute force is shorter" (number: u8, tail: [Change; 7]) {
  before = concat([List.filled(15, u8(0)), tail.map(change => change.before)])
  after = concat([List.filled(15, u8(0)), tail.map(change => change.after)])
  sizes = all_patches(before, after, 14)
    .map(stretches => frame(number, concat(["P", stretches]), after).size)
  sent = shortest(number, before, after)
  expect sent.size == sizes.min()
  expect decode(before, sent)?.row == after
}
