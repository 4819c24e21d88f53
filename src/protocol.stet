// What the encoder and the display agree on. A frame's payload is
//
//     number, change, checksum
//
// where the change is either `R` and every cell of the row, or `P` and any number of stretches.
// A stretch is a position, a count and that many cells. Stretches go from left to right.
import crc
import ./wire { byte_cost, cost }

pub const rewrite_tag: u8 = 'R'
pub const patch_tag: u8 = 'P'
pub const checksum_size = 2

const ppp_crc = crc.Crc.of(0x8408)

// The checksum covers the row that the update should leave, and not the bytes that are sent. So a
// display refuses a patch that was meant for other pins, and all ways to send a row have the same
// checksum, whose escapes then can't affect which of them is shortest.
pub fn checksum(number: u8, row: [u8]) -> [u8; checksum_size] {
  (~u16.wrap(ppp_crc.update_raw(ppp_crc.update_raw(0xffff, [number]), row))).le_bytes()
}

// The catalog's check value for CRC-16/X-25 is 0x906e.
expect checksum('1', "23456789") == [0x6e, 0x90]

// The bytes of an update's frame that don't depend on how its row is sent.
pub spec fn overhead(number: u8, sum: [u8]) -> Int { 2 + byte_cost(number) + cost(sum) }

// Whether the change takes a display from the row `before` to the row `after`.
pub spec fn changes(change: [u8], before: [u8], after: [u8]) -> Bool {
  before.size == after.size
    and change.size > 0
    and if change[0] == rewrite_tag {
      change[1..] == after
    } else {
      change[0] == patch_tag and patches(change[1..], before, after, 0)
    }
}

// Whether the stretches do the same for the cells from `from` on, and touch none before it.
pub spec fn patches(stretches: [u8], before: [u8], after: [u8], from: Int) -> Bool {
  decreases stretches.size

  if before.size != after.size or not (0 <= from <= after.size) { return false }
  if stretches.size < 2 {
    return stretches.size == 0 and before[from..] == after[from..]
  }

  start = Int(stretches[0])
  count = Int(stretches[1])
  from <= start < start + count <= after.size
    and 2 + count <= stretches.size
    and before[from..start] == after[from..start]
    and stretches[2..2 + count] == after[start..start + count]
    and patches(stretches[2 + count..], before, after, start + count)
}
