fn is_sent_whole(before: [u8], after: [u8]) -> Bool {
  (decode(before, page_turn(0, before, after)) else panic("the frame was refused")).is_rewrite
}

test "a small change is patched, and a large one rewrites the row" {
  expect not is_sent_whole("abcdef", "abcxef")
  expect is_sent_whole("abcdef", "uvwxyz")
}

test "a tie goes to the rewrite" { expect is_sent_whole("abc", "xbc") }

test "escapes can tip the choice" {
  expect is_sent_whole("--ab", "xyab")
  expect not is_sent_whole("--a~", "xya~")
}

// With its position changed from 0 to 1, the patch would leave another row with the same checksum.
test "a shorter patch gives way to the rewrite if one flipped bit could make it another row" {
  pair: [u8; 8] = [0x0f, 0x01, 0x0a, 0x17, 0, 0, 0, 0]
  real: [u8; 8] = [0x17, 0x11, 0x01, 0x07, 0, 0, 0, 0]
  expect shortest_patch(0, pair, real).size < rewrite(0, real).size
  expect is_sent_whole(pair, real) and not is_sent_whole(real, pair)
}

// What happens to a cell from one row to the next. A ~ needs an escape.
table Change   | before: u8 | after: u8 {
  kept         | 'a'        | 'a'
  kept_escaped | '~'        | '~'
  changed      | 'a'        | 'b'
  now_escaped  | 'a'        | '~'
}

// Builds every patch that could mend the row from `from` on.
fn all_patches(before: [u8], after: [u8], from: Int) -> List<List<u8>> {
  if from == after.size { return [[]] }
  var found = List<List<u8>>()
  if before[from] == after[from] { found = all_patches(before, after, from + 1) }
  for end in from + 1..=after.size {
    for rest in all_patches(before, after, end) {
      found.push(concat([[u8(from), u8(end - from)], after[from..end], rest]))
    }
  }

  found
}

// The changes come at positions 15 to 21, since 17 and 19 need escapes.
test "no frame found by brute force is shorter" (number: u8, tail: [Change; 7]) {
  before = concat([List.filled(15, u8(0)), tail.map(change => change.before)])
  after = concat([List.filled(15, u8(0)), tail.map(change => change.after)])
  sizes = all_patches(before, after, 14)
    .map(stretches => frame(number, concat(["P", stretches]), after).size)
  patch = shortest_patch(number, before, after)
  expect patch.size == sizes.min()
  expect decode(before, patch)?.row == after

  is_safe = flips.withstands_any_flip(patch, before, after)
  expect page_turn(number, before, after) == if is_safe { patch } else { rewrite(number, after) }
}
