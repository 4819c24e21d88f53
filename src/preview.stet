// Describes a replay for staff. The rows come from decoding the frames, and not from the label, so
// they show what a display would.
import ./cells
import ./counts
import ./decoder { Decoded }
import ./replay { Outcome, Replay, Step, Update }
import ./visits { row, visit_after }

// Whether this is the update for the event at `at`, and its row is the page that's due then.
spec fn is_due(played: Replay, at: Int, update: Update, decoded: Decoded) -> Bool {
  played.steps.get(at)?.outcome == Outcome.sent(update)
    and visit_after(played.label, played.log[..at + 1]) is some(visit)
    and decoded.number == visit.number
    and decoded.row == row(played.label, visit)
}

spec fn updates_in(steps: [Step]) -> Int { steps.count(step => step.outcome is :sent(_)) }

pub fn write<E>(played: Replay, add: fn([u8]) fails E) {
  // Each update is described once, in order, with the row of its page.
  claim if succeeds { describe.calls.size == updates_in(played.steps) }
  claim before describe(update, decoded) {
    any at in 0..played.steps.size {
      is_due(played, at, update, decoded) and describe.calls.size == updates_in(played.steps[..at])
    }
  }

  var preview = Preview.new()
  for at, step in played.steps {
    invariant describe.calls.size == updates_in(played.steps[..at])
    invariant if visit_after(played.label, played.log[..at]) is some(visit) {
      preview.pins == row(played.label, visit)
    }

    preview.write_step(step, add)
  }

  add(preview.closing_lines(played.ends_acknowledged))
}

// What a preview carries from one step to the next.
pub type Preview { pub readonly pins: List<u8> = [], update_count: Int = 0, byte_count: Int = 0 }

pub fn Preview.new() -> Preview { Preview {} }

pub fn Preview.write_step<E>(edit self, step: Step, add: fn([u8]) fails E) {
  add("{step.event}\n")
  if step.event is :hello(width) { @pins = List.filled(width, cells.blank) }
  match step.outcome {
    :sent(update) => {
      decoded = decoder.decode(@pins, update.frame) else never
      add(describe(update, decoded))
      @pins = decoded.row
      @update_count = counts.add(@update_count, 1)
      @byte_count = counts.add(@byte_count, update.frame.size)
    }
    :acknowledged => {}
    :before_greeting => add("  ignored: the display hasn't announced its width\n")
    :no_such_page => add("  ignored: there's no page that way\n")
    :not_awaited => add("  ignored: no such update is waiting for an answer\n")
  }
}

pub fn Preview.closing_lines(self, ends_acknowledged: Bool) -> Text {
  "\n{@update_count.with_noun("update", "updates")}, {@byte_count.with_commas()} bytes\n"
    + if ends_acknowledged { "" } else { "The last update wasn't acknowledged.\n" }
}

fn describe(update: Update, decoded: Decoded) -> Text {
  page = "page {update.page + 1} of {update.page_count}"
  kind = if decoded.is_rewrite { "rewrite" } else { "patch" }
  hex = update.frame.map(byte => Int(byte).hex(2)).join(" ")
  "  update {decoded.number}: {page}, {kind}, {update.frame.size} bytes\n"
    + "  |{cells.to_text(decoded.row)}|\n"
    + "  {hex}\n"
}
