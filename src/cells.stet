// A braille cell is a byte with one bit for each pin: dot 1 is the lowest bit, and dot 8 the
// highest. Unicode's braille patterns are numbered the same way, from U+2800.

// The number of cells in a display's row. A frame gives a position or a count in one byte.
pub type Width = Int where 1 <= it <= 255

pub const blank: u8 = 0
const first_pattern: u32 = 0x2800

pub spec fn is_cell(code_point: Int) -> Bool { code_point == ' ' or 0x2800 <= code_point <= 0x28ff }

pub spec fn dots(code_point: Int) -> u8 {
  if 0x2800 <= code_point <= 0x28ff { u8(code_point - 0x2800) } else { 0 }
}

// Translators write a blank cell either as a space or as the empty pattern.
pub fn from_char(char: Char) -> u8? {
  claim result == if is_cell(Int(char)) { some(dots(Int(char))) } else { none }

  if char == ' ' { return blank }
  u8.of(Int(char) - first_pattern)
}

pub fn to_text(row: [u8]) -> Text {
  var text = ""
  for cell in row { text.push_char(Char(first_pattern + cell)) }
  text
}

expect from_char(' ') == 0 and from_char('\u{2800}') == 0
expect from_char('⠁') == 0x01 and from_char('⣿') == 0xff
expect from_char('\u{27ff}') is none and from_char('\u{2900}') is none and from_char('a') is none
expect to_text([0x13, 0, 0xff]) == "⠓\u{2800}⣿"
