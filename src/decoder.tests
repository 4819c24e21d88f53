// Decodes update 7, which has this change and the checksum of `meant`, onto the pins "abcde".
fn row_after(change: [u8], meant: [u8]) -> Text? {
  frame = wire.frame(concat([[7], change, checksum(7, meant)]))
  (try decode("abcde", frame)).row.utf8_lossy()
}

test "a rewrite replaces every cell" { expect row_after("Rvwxyz", "vwxyz") == "vwxyz" }

test "a patch changes its stretches and nothing else" {
  expect row_after("P", "abcde") == "abcde"
  expect row_after(['P', 0, 1, 'x', 3, 2, 'y', 'z'], "xbcyz") == "xbcyz"
}

test "a rewrite of another width is refused" {
  expect row_after("Rwxyz", "wxyz") is none
  expect row_after("Ruvwxyz", "uvwxyz") is none
}

test "a patch that was meant for other pins is refused" {
  expect row_after(['P', 0, 1, 'x'], "xbcdz") is none
}

test "a malformed change is refused" {
  expect row_after("", "abcde") is none
  expect row_after("Qabcde", "abcde") is none
  expect row_after(['P', 0], "abcde") is none
  expect row_after(['P', 0, 0], "abcde") is none
  expect row_after(['P', 0, 2, 'a'], "abcde") is none
  expect row_after(['P', 4, 2, 'e', 'f'], "abcdef") is none
  expect row_after(['P', 1, 1, 'b', 0, 1, 'a'], "abcde") is none
}

test "this one patch is refused, whichever of its bytes is damaged and however" {
  frame = wire.frame(concat([[7, 'P', 1, 2, 0x7e, 'y'], checksum(7, "a~yde")]))
  expect decode("abcde", frame) == Decoded { number: 7, is_rewrite: false, row: copy "a~yde".bytes }
  for at, byte in frame {
    for flipped_bits in 1..256 {
      var damaged = copy frame
      damaged[at] = byte ^ u8(flipped_bits)
      expect decode("abcde", damaged) is none
    }
  }
}

// That's why the encoder tries every bit of a patch before it sends it.
test "one flipped bit does get another patch past the checksum" {
  pair: [u8; 8] = [0x0f, 0x01, 0x0a, 0x17, 0, 0, 0, 0]
  var frame: [u8; 13] = [0x7e, 2, 'P', 0, 4, 0x17, 0x7d, 0x31, 0x01, 0x07, 0x80, 0xf3, 0x7e]
  expect decode(pair, frame)?.row == [0x17, 0x11, 0x01, 0x07, 0, 0, 0, 0]  // "real"
  frame[3] = 1
  expect decode(pair, frame)?.row == [0x0f, 0x17, 0x11, 0x01, 0x07, 0, 0, 0]  // "preal"
}

test "no patch crashes the decoder or changes the width" (pins: List<u8>, stretches: List<u8>) {
  if patched(pins, stretches) is some(row) { expect row.size == pins.size }
}
