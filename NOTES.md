# Notes

## Rules that must always hold
1. Once the display acknowledges an update, its pins are exactly the page, blank to the end of the
   row. A late answer is never taken for the answer to another page.
2. After a reset or a missing acknowledgment, the whole row is written again.
3. A visitor misses nothing: every cell is on one page, in order, and a button never leaves a page
   that the display hasn't acknowledged.
4. A word that fits on one row is never split.
5. After going home, a visitor is shown the same pages, in the same order, as the first visitor at
   that width.
6. No cell can be mistaken for the edge of a frame, or for flow control.
7. No one flipped bit between a patch's flags makes the display accept a row that isn't the page. If
   the bit makes a flag, the bytes on each side of it count as a frame.
8. No update takes more bytes on the line than it has to, escapes included, unless the shortest
   patch would break rule 7. Just then it gives way to the rewrite, and never to another patch.
9. All of those hold live too, whatever the timing. Noise that can't be noticed can still break
   them, as when a damaged frame has the right checksum, or a line becomes another valid one.
10. An event is in the record before its frame is sent, and replaying a greeted run's record as a
    log gives the same frames and preview, byte for byte.
11. A live run's memory doesn't grow with the length of the run, or of a line.
12. A run never writes over its input, reads its own output, or mixes text into the frames' file or
    pipe. So it's refused if any of these are the same place:
    - `--out` and the label or the log.
    - `--out` and the preview, or live, standard input or standard error. They may share a device,
      such as a port, but a socket isn't one.
    - Live, standard input and the preview or standard error. They may share a device or a socket.
    - The record and the label, standard input, `--out`, the preview or standard error, even on a
      device. Nor is the record ever `/dev/tty`, even if nothing else uses that.

    The refusal goes to standard error, even if that's what was shared, and changes no other file.
    But if `--out` and the record meet only through a link to a missing file, it leaves that file,
    empty.

## Other rules

### Pages and updates
- A blank between words is a cell like any other. So after a word that ends in the last cell, the
  next page starts with a blank. A space at the end of a full row, or alone on a line, makes a blank
  page.
- An empty line in a label adds no page, and a label with no cells is one blank page.
- Events before the first greeting are ignored.
- A button that points past the first or the last page sends nothing, if that page is acknowledged.
- Turning to a page with the same cells still sends an update, with no stretches, to be
  acknowledged.
- A reset keeps the page and the width. Update numbers carry on through resets and greetings.

### Logs and the preview
- A log's lines end with a line feed. One with a carriage return in its middle is refused, even in
  a comment. Only the first line may have a byte order mark, in a log or live.
- The preview shows each update as if it arrived. A log that ends unacknowledged is noted there, and
  isn't an error.

### Live runs
- A line counts only at its line feed, however long it is. So a reset that lost its line feed isn't
  acted on until the display next speaks, and that message is lost with it, unless it's a greeting.
- A line's 1,000 bytes include any comment and carriage return. Line numbers count every line of the
  input, and not the greeting for `--width`.
- A button, a reset or a `timeout` line that causes an update starts the clock again, with the wait
  as it stands.
- Input that's already waiting is read before the clock runs out, up to 4,096 bytes of it. So a slow
  reader of the preview doesn't make an answer late.
- A run opens `--out` before it empties the record, and waits for a named pipe to have a reader.
- If a write to the record fails, that event isn't acted on, and any part of its line is cut off
  again.
- The record and the frames outlast a killed run, but aren't synced against a power cut.
