import ./labels { Label }
import ./replay

// Whether the turn from one full row to the other, as update 2, is sent as a rewrite.
fn is_rewritten(before: [u8], after: [u8]) -> Bool {
  label = Label { cells: concat([before, after]), line_starts: Set.of([0, before.size]) }
  played = replay.run(label, [:hello(before.size), :ack(1), :next])
  :sent(update) = played.steps[2].outcome else panic("the page wasn't turned")
  got = decode(before, update.frame) else panic("the frame was refused")
  expect got.row == after
  got.is_rewrite
}

// Each patch is shorter than the rewrite, and just one kind of flipped bit gets past its checksum.
// A ~ is the flag, and a > is one bit from it. A = is one bit from the escape.
table Flip       | before: Str    | after: Str {
  in_tag         | "abc~~"        | "eXd~~"
  in_position    | "jeuo~~"       | "dzjq~~"
  makes_escape   | "jvdvitgzpmkj" | "h=1vitg\u{3}cc\u{5}j"
  unmakes_escape | "fwsgzjgproco" | "f~\u{4}gzagprnco"
  ends_early     | "bfoj~~"       | ">mPj~~"
  starts_late    | "pqul~~"       | ">wPl~~"
}

test "wherever the bit is that would raise another row, the rewrite is sent" {
  flip = each(Flip.all)
  expect is_rewritten(flip.before, flip.after)
}

// The stretch has a cell to spare, since a count of 17 needs an escape. So it can move by one.
test "a flipped bit that still raises the page doesn't cost a rewrite" {
  expect not is_rewritten("xxx{"-".repeat(17)}xxxxxx", "x".repeat(26))
}
