// What one flipped bit can do to a frame. The checksum covers the row that results, so a bit that
// moves a stretch or cuts a frame short changes many cells at once, and now and then gets past it.
import ./decoder { decode }
import ./wire

// Whether the display would take any part of these bytes for a frame that leaves another row.
pub spec fn misleads(line: [u8], pins: [u8], row: [u8]) -> Bool {
  any start in 0..line.size {
    any end in start..line.size + 1 {
      decode(pins, line[start..end]) is some(got) and got.row != row
    }
  }
}

spec fn flipped(frame: [u8], at: Int, bit: Int) -> [u8] {
  if not (0 <= at < frame.size and 0 <= bit < 8) { return frame }
  frame[..at] + [frame[at] ^ (u8(1) << bit)] + frame[at + 1..]
}

// Whether flipping some one bit between the frame's flags would mislead the display.
pub spec fn is_fragile(frame: [u8], pins: [u8], row: [u8]) -> Bool {
  any at in 1..frame.size - 1 {
    any bit in 0..8 { misleads(flipped(frame, at, bit), pins, row) }
  }
}

pub fn withstands_any_flip(frame: [u8], pins: [u8], row: [u8]) -> Bool {
  proved require wire.is_one_frame(frame)
  claim result == not is_fragile(frame, pins, row)

  var damaged = copy frame
  for at in 1..frame.size - 1 {
    invariant damaged == frame

    for bit in 0..8 {
      invariant every lower in 0..bit { not misleads(flipped(frame, at, lower), pins, row) }

      damaged[at] = frame[at] ^ (u8(1) << bit)
      prove damaged == flipped(frame, at, bit)
      if is_misread(damaged, at, pins, row) { return false }
    }

    damaged[at] = frame[at]
  }

  true
}

// A new flag at `at` ends one frame and starts another, and the display may accept either. Both
// meet the same pins, since no part of a shortest frame leaves the right row.
fn is_misread(damaged: [u8], at: Size, pins: [u8], row: [u8]) -> Bool {
  require at < damaged.size
  proved require 0 < at < damaged.size - 1
  proved require every other in 1..damaged.size - 1 { other == at or damaged[other] != wire.flag }
  claim result == misleads(damaged, pins, row)

  if damaged[at] != wire.flag { return leaves_another_row(damaged, pins, row) }
  leaves_another_row(damaged[..at + 1], pins, row) or leaves_another_row(damaged[at..], pins, row)
}

fn leaves_another_row(frame: [u8], pins: [u8], row: [u8]) -> Bool {
  decode(pins, frame) is some(got) and got.row != row
}
