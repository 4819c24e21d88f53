# Notes

## Open questions
- **Does a real display refuse all that the program's decoder does?** Rule 13 is judged by that
  decoder. It refuses an escape before a byte that needs none, a bare `11` or `13`, and stretches
  that are empty or out of order. A display that lets those pass, or a driver that swallows `11` and
  `13`, could still accept a rare flipped bit. Guarding against that would cost more rewrites.
- **Should a `hello` after a `#` rescue a damaged line?** Here it does, as in `ne?t # hello 5`,
  since the noise before a greeting may hold a `#`. A line that's only a comment, or a valid event
  and a comment, isn't damaged, and so never greets that way.
- **Should the record be refused as any terminal?** `--record "$(tty)" > /dev/tty` still shares one,
  since nothing that the program may read says which terminal `/dev/tty` stands for. The ticket
  names only `/dev/tty` as the record, so another terminal is still allowed.

## Rules that must always hold
1. Once the display acknowledges an update, its pins are exactly the page, blank to the end of the
   row.
2. After a reset or a missing acknowledgment, the whole row is written again.
3. A visitor misses nothing: every cell is on one page, in order, and a button never leaves a page
   that the display hasn't acknowledged.
4. A word that fits on one row is never split.
5. No update takes more bytes on the line than it has to, escapes included. The only exception is
   the rewrite that's sent just when the shortest patch would break rule 13.
6. No cell can be mistaken for the edge of a frame, or for flow control.
7. A late answer is never taken for the answer to another page.
8. All of those hold live too, whatever the timing. Noise that can't be noticed can still break
   them, as when a damaged frame has the right checksum, or a line becomes another valid one.
9. Replaying a greeted live run's record as a log gives the same frames and preview, byte for byte,
   with or without `home` or a rescued greeting in it.
10. An event is in the record before its frame is sent.
11. A live run's memory doesn't grow with the length of the run, or of a line.
12. After going home, a visitor is shown the same pages, in the same order, as the first visitor at
    that width.
13. No one flipped bit between a patch's flags makes the display accept a row that isn't the page.
14. A live run never reads its own output from a file or a pipe, or writes a warning into the
    frames' file or pipe.

## Other rules
- Events before the first greeting are ignored, and a log with no greeting is refused.
- A log's lines end with a line feed. One with a carriage return in its middle is refused, even in
  a comment.
- A blank between words is a cell like any other. So after a word that ends in the last cell, the
  next page starts with a blank. A space at the end of a full row, or alone on a line, makes a blank
  page.
- A button that points past the first or the last page sends nothing, if that page is acknowledged.
  Nor does `home` on the first page. Until it's acknowledged, a page doesn't count as showing.
- `home` on an unacknowledged first page rewrites it, and a new width then keeps the visitor at the
  start. But while an update's number is being repeated, the place stays where it was (rule 7).
- A reset keeps the page and the width. Update numbers carry on through resets and greetings.
- If a patch and a rewrite are the same size, the rewrite is sent.
- A patch that would break rule 13 gives way to the rewrite, and never to another patch. If a
  flipped bit makes a flag, the bytes on each side of it count as a frame.
- A page turn takes under 10 ms to work out, at 255 cells.
- Turning to a page with the same cells still sends an update, with no stretches, to be acknowledged.
- An empty line in a label adds no page, and a label with no cells is one blank page.
- The preview shows each update as if it arrived. A log that ends unacknowledged is noted there, and
  isn't an error.
- A mistake in the label or the log saves and previews nothing. `--out` may not be one of the inputs,
  or the file or pipe that the preview goes to.
- Live, `--out` may be standard input or standard error only if it's a device, such as a port. A
  socket isn't one. The record may share nothing, not even a device, with the label, the input, the
  frames, the preview or standard error. It's never `/dev/tty`, even if nothing else uses that.
- A refusal's own message goes to standard error, even if that's the file that was shared.
- Live, a run opens `--out` before it empties the record, and waits for a named pipe to have a reader.
- Live, input that's already waiting is read before the clock runs out, up to 4,096 bytes of it. So
  a slow reader of the preview doesn't make an answer late.
- A button, a reset or a `timeout` line that causes an update starts the clock again, with the wait
  as it stands.
- Live, a line counts only at its line feed, however long it is. So a reset that lost its line feed
  isn't acted on until the display next speaks, and that message is lost with it, unless it's a
  greeting.
- A line's 1,000 bytes include any comment and carriage return. Line numbers count every line of the
  input, and not the greeting for `--width`. As in a log, only the first line may have a byte order
  mark.
- The record and the live frames outlast a killed run, but aren't synced against a power cut.
- If `--out` and the record meet only through a link to a missing file, the refusal leaves that file,
  empty.
- If a write to the record fails, that event isn't acted on, and any part of its line is cut off again.
