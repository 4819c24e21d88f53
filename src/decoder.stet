// The display's side of the protocol: what a frame does to the pins.
import ./protocol { changes, checksum, checksum_size, overhead, patch_tag, patches, rewrite_tag }
import ./wire

pub data Decoded { number: u8, is_rewrite: Bool, row: List<u8> }

// Returns none for a frame that the display would refuse, and so not acknowledge.
pub fn decode(pins: [u8], frame: [u8]) -> Decoded? {
  claim if result is not none { wire.is_one_frame(frame) }

  // Every frame that's accepted pays for some change, so the cheapest change is the shortest frame.
  claim if result is some(got) {
    any change: List<u8> {
      changes(change, pins, got.row)
        and frame.size == overhead(got.number, checksum(got.number, got.row)) + wire.cost(change)
    }
  }

  payload = try wire.unframe(frame)
  change_end = payload.size - checksum_size
  change = try payload.slice(1, change_end)
  row = try changed(pins, change)
  if payload[change_end..] != checksum(payload[0], row) { return none }
  Decoded { number: payload[0], is_rewrite: change[0] == rewrite_tag, row }
}

fn changed(pins: [u8], change: [u8]) -> List<u8>? {
  claim if result is some(row) { changes(change, pins, row) }
  claim every row: List<u8> {
    if changes(change, pins, row) { result == row }
  }

  tag = try change.first()
  if tag == patch_tag { return patched(pins, change[1..]) }
  if tag == rewrite_tag and change.size == 1 + pins.size { copy change[1..] } else { none }
}

fn patched(pins: [u8], stretches: [u8]) -> List<u8>? {
  claim if result is some(row) { patches(stretches, pins, row, 0) }
  claim every row: List<u8> {
    if patches(stretches, pins, row, 0) { result == row }
  }

  var row = List<u8>(), rest = stretches
  while not rest.is_empty() {
    invariant every after: List<u8> {
      patches(stretches, pins, after, 0)
        == (row.is_prefix_of(after) and patches(rest, pins, after, row.size))
    }

    start = Int(rest[0])
    count = Int(try rest.get(1))
    if count == 0 or start < row.size or start + count > pins.size { return none }
    row.extend(pins[row.size..start])
    row.extend(try rest.slice(2, 2 + count))
    rest = rest[2 + count..]
  }

  row.extend(pins[row.size..])
  row
}
