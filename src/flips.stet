// What one flipped bit can do to a frame. The checksum covers the row that results, so a bit that
// moves a stretch or cuts a frame short changes many cells at once, and now and then gets past it.
import ./decoder { decode }

// Whether the display would take any part of these bytes for a frame that leaves another row.
pub spec fn misleads(line: [u8], pins: [u8], row: [u8]) -> Bool {
  any start in 0..line.size {
    any end in start..line.size + 1 {
      decode(pins, line[start..end]) is some(got) and got.row != row
    }
  }
}

// Whether flipping some one bit between the frame's flags would do that.
pub spec fn is_fragile(frame: [u8], pins: [u8], row: [u8]) -> Bool {
  any at in 1..frame.size - 1 {
    any bit in 0..8 {
      misleads(frame[..at] + [frame[at] ^ (u8(1) << bit)] + frame[at + 1..], pins, row)
    }
  }
}
