// Frames on the serial line. A frame is a flag, an escaped payload and another flag, as in PPP.

pub const flag: u8 = 0x7e
const escape: u8 = 0x7d
const escaped_bit: u8 = 0x20

// A serial driver may swallow these two, and they are the common braille letters e and h.
const xon: u8 = 0x11
const xoff: u8 = 0x13

fn is_reserved(byte: u8) -> Bool {
  byte == flag or byte == escape or byte == xon or byte == xoff
}

// How many bytes it takes to send this one.
pub fn byte_cost(byte: u8) -> Int {
  if is_reserved(byte) { 2 } else { 1 }
}

pub spec fn cost(payload: [u8]) -> Int { payload.sum(byte => byte_cost(byte)) }

spec fn escaped(payload: [u8]) -> [u8] {
  claim result.size == cost(payload)
  claim every byte in result { byte != flag and byte != xon and byte != xoff }

  first = payload.first() else return []
  (if is_reserved(first) { [escape, first ^ escaped_bit] } else { [first] }) + escaped(payload[1..])
}

// Whether `bytes` is the frame that carries `payload`.
pub spec fn carries(bytes: [u8], payload: [u8]) -> Bool {
  bytes == [flag] + escaped(payload) + [flag]
}

// A flag at each end, and between them nothing that could be taken for a flag or for flow control.
pub spec fn is_one_frame(bytes: [u8]) -> Bool {
  bytes.size >= 2
    and bytes[0] == 0x7e
    and bytes[bytes.size - 1] == 0x7e
    and every at in 1..bytes.size - 1 { bytes[at] is not 0x7e | 0x11 | 0x13 }
}

// The frames that a receiver finds, if it cuts the line after every second flag.
pub spec fn frames_in(line: [u8]) -> [List<u8>] {
  decreases line.size

  if line.size == 0 or line[0] != 0x7e { return [] }
  inside_size = line[1..].find_where(byte => byte == 0x7e) else return []
  [line[..inside_size + 2]] + frames_in(line[inside_size + 2..])
}

pub proof fn joined_frames_come_apart(frames: [List<u8>]) {
  require every one in frames { is_one_frame(one) }

  spec line = frames.flat_map(one => one)
  claim frames_in(line) == frames
  claim every byte in line { byte != 0x11 and byte != 0x13 }

  if frames.size > 0 {
    joined_frames_come_apart(frames[1..])
    prove line == frames[0] + frames[1..].flat_map(one => one)
  }
}

proof fn escaped_join(front: [u8], back: [u8]) {
  claim escaped(front + back) == escaped(front) + escaped(back)
}

pub fn frame(payload: [u8]) -> List<u8> {
  claim carries(result, payload)
  claim result.size == cost(payload) + 2
  claim every byte in result[1..result.size - 1] { byte != 0x7e and byte != 0x11 and byte != 0x13 }

  var bytes: List<u8> = [flag]
  for at, byte in payload {
    proof escaped_join(payload[..at], [byte])
    if is_reserved(byte) { bytes.extend([escape, byte ^ escaped_bit]) } else { bytes.push(byte) }
  }

  bytes.push(flag)
  bytes
}

// Returns the payload, or none if the bytes aren't exactly one frame.
pub fn unframe(bytes: [u8]) -> List<u8>? {
  claim if result is some(payload) { carries(bytes, payload) and bytes.size == cost(payload) + 2 }
  claim if result is not none { is_one_frame(bytes) }
  claim every payload: List<u8> {
    if carries(bytes, payload) { result == payload }
  }

  if bytes.size < 2 or bytes[0] != flag or bytes[bytes.size - 1] != flag { return none }
  inside = bytes[1..bytes.size - 1]
  var payload = List<u8>(), at = 0
  while at < inside.size {
    invariant 0 <= at <= inside.size and inside[..at] == escaped(payload)
    invariant every whole: List<u8> {
      if inside == escaped(whole) {
        payload.is_prefix_of(whole) and inside[at..] == escaped(whole[payload.size..])
      }
    }

    is_escaped = inside[at] == escape
    byte = if is_escaped { (try inside.get(at + 1)) ^ escaped_bit } else { inside[at] }
    if is_reserved(byte) != is_escaped { return none }
    proof escaped_join(payload, [byte])
    payload.push(byte)
    at += if is_escaped { 2 } else { 1 }  // This loop takes twice as long with `byte_cost`.
  }

  payload
}
