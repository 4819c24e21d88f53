// A row of 40 blanks, with x in these places.
fn row_with(changed: [Int]) -> List<u8> {
  List.filled_by(40, at => if changed.has(at) { u8('x') } else { 0 })
}

test "an unchanged row needs no stretch" { expect cheapest_stretches("abc", "abc") == [] }

test "a short gap is sent again, and a long one is skipped" {
  expect cheapest_stretches("-a-", "xay") == [0, 3, 'x', 'a', 'y']
  expect cheapest_stretches("-abc-", "xabcy") == [0, 1, 'x', 4, 1, 'y']
}

test "a short gap is skipped if its cells need escapes" {
  expect cheapest_stretches("-~a-", "x~ay") == [0, 1, 'x', 3, 1, 'y']
}

test "a longer gap is sent again if the position after it needs an escape" {
  expect cheapest_stretches(row_with([]), row_with([14, 17])) == [14, 4, 'x', 0, 0, 'x']
}

test "a stretch starts early if that spares both its position and its count an escape" {
  after = row_with(List.filled_by(17, i => 17 + i))
  expect cheapest_stretches(row_with([]), after) == concat([[16, 18], after[16..34]])
}

test "the widest row can change in every cell" {
  after = List.filled(255, u8(0x7e))
  expect cheapest_stretches(List.filled(255, u8(0)), after) == concat([[0, 255], after])
}
