// Describes a replay for staff. The rows come from decoding the frames, and not from the label, so
// they show what a display would.
import ./cells
import ./decoder { Decoded }
import ./replay { Replay, Update }

pub fn write<E>(played: Replay, add: fn([u8]) fails E) {
  var pins = List<u8>(), update_count = 0, byte_count = 0
  for step in played.steps {
    add("{step.event}\n")
    if step.event is :hello(width) { pins = List.filled(width, cells.blank) }
    match step.outcome {
      :sent(update) => {
        decoded = decoder.decode(pins, update.frame) else panic("the encoder's frames decode")
        add(describe(update, decoded))
        pins = decoded.row
        update_count += 1
        byte_count += update.frame.size
      }
      :acknowledged => {}
      :before_greeting => add("  ignored: the display hasn't announced its width\n")
      :no_such_page => add("  ignored: there's no page that way\n")
      :not_awaited => add("  ignored: no such update is waiting for an answer\n")
    }
  }

  add("\n{update_count.with_noun("update", "updates")}, {byte_count.with_commas()} bytes\n")
  if not played.ends_acknowledged { add("The last update wasn't acknowledged.\n") }
}

fn describe(update: Update, decoded: Decoded) -> Text {
  page = "page {update.page + 1} of {update.page_count}"
  kind = if decoded.is_rewrite { "rewrite" } else { "patch" }
  hex = update.frame.map(byte => Int(byte).hex(2)).join(" ")
  "  update {decoded.number}: {page}, {kind}, {update.frame.size} bytes\n"
    + "  |{cells.to_text(decoded.row)}|\n"
    + "  {hex}\n"
}
