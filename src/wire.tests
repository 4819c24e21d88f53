test "the four reserved bytes are escaped, and no others" {
  expect frame([0x00, 0x7e, 0x7d, 0x11, 0x12, 0x13])
    == [0x7e, 0x00, 0x7d, 0x5e, 0x7d, 0x5d, 0x7d, 0x31, 0x12, 0x7d, 0x33, 0x7e]
  expect frame(List.filled_by(256, byte => u8(byte))).size == 256 + 4 + 2
}

test "a payload reads back" (payload: List<u8>) { expect unframe(frame(payload)) == payload }

test "what isn't one whole frame is refused" {
  expect unframe([]) is none and unframe([0x7e]) is none
  expect unframe([0x7e, 1]) is none and unframe([1, 0x7e]) is none
  expect unframe([0x7e, 1, 0x7e, 2, 0x7e]) is none
  expect unframe([0x7e, 0x11, 0x7e]) is none
  expect unframe([0x7e, 0x7d, 0x7e]) is none
  expect unframe([0x7e, 0x7d, 0x21, 0x7e]) is none
}
