// Builds the frame for one update.
import ./decoder { Decoded, decode }
import ./flips
import ./patching
import ./protocol { changes, checksum, overhead, patch_tag, rewrite_tag }
import ./wire

// Two flags and a tag, and then a number, 255 cells and a checksum, if every one is escaped.
pub const max_frame_size = 3 + 2 * (1 + 255 + 2)

// Whether the frame is a rewrite that leaves this row, whatever the pins were.
pub spec fn is_rewrite(sent: [u8], number: u8, row: [u8]) -> Bool {
  every pins: List<u8> {
    if pins.size == row.size {
      decode(pins, sent) is some(got) and got.number == number and got.row == row and got.is_rewrite
    }
  }
}

// Whether the frame takes the pins from `before` to `after`, and no shorter frame does.
pub spec fn is_shortest(sent: [u8], number: u8, before: [u8], after: [u8]) -> Bool {
  updates(sent, number, before, after) and every other: List<u8> {
    if updates(other, number, before, after) { sent.size <= other.size }
  }
}

// Whether the frame is the shortest, and a patch only if no flipped bit could make it leave another
// row, or else is the rewrite that replaces a shortest frame that is that fragile.
pub spec fn is_page_turn(sent: [u8], number: u8, before: [u8], after: [u8]) -> Bool {
  if is_rewrite(sent, number, after) {
    updates(sent, number, before, after) and any best: List<u8> {
      is_shortest(best, number, before, after)
        and (best.size == sent.size or flips.is_fragile(best, before, after))
    }
  } else {
    is_shortest(sent, number, before, after) and not flips.is_fragile(sent, before, after)
  }
}

pub spec fn updates(sent: [u8], number: u8, before: [u8], after: [u8]) -> Bool {
  decode(before, sent) is some(got) and got.number == number and got.row == after
}

// A frame that sets every pin, for when nothing is known about them.
pub fn rewrite(number: u8, row: [u8]) -> List<u8> {
  claim is_rewrite(result, number, row)
  claim if row.size <= 255 { result.size <= max_frame_size }

  frame(number, concat([[rewrite_tag], row]), row)
}

// The shortest frame, unless that's a patch that one flipped bit could turn into another row. A tie
// goes to the rewrite, which doesn't depend on the pins.
pub fn page_turn(number: u8, before: [u8], after: [u8]) -> List<u8> {
  require before.size == after.size, after.size <= 255
  claim is_page_turn(result, number, before, after) and result.size <= max_frame_size

  whole = rewrite(number, after)
  patch = shortest_patch(number, before, after)
  prove is_shortest(patch, number, before, after) or is_shortest(whole, number, before, after)
  if patch.size < whole.size and flips.withstands_any_flip(patch, before, after) {
    patch
  } else {
    whole
  }
}

// Only the rewrite could take the pins from `before` to `after` in fewer bytes.
fn shortest_patch(number: u8, before: [u8], after: [u8]) -> List<u8> {
  require before.size == after.size, after.size <= 255
  claim updates(result, number, before, after)
  claim every change: List<u8> {
    if changes(change, before, after) and change[0] == patch_tag {
      result.size <= overhead(number, checksum(number, after)) + wire.cost(change)
    }
  } by {
    prove if change.size > 0 {
      wire.cost(change) == wire.byte_cost(change[0]) + wire.cost(change[1..])
    }
  }

  frame(number, concat([[patch_tag], patching.cheapest_stretches(before, after)]), after)
}

fn frame(number: u8, change: [u8], row: [u8]) -> List<u8> {
  claim result.size == overhead(number, checksum(number, row)) + wire.cost(change)
  claim every pins: List<u8> {
    if changes(change, pins, row) {
      decode(pins, result) == Decoded { number, is_rewrite: change[0] == rewrite_tag, row }
    }
  }

  wire.frame(concat([[number], change, checksum(number, row)]))
}
