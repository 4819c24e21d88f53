# Notes

## Open questions
- **Which display is it?** SPEC.md names no protocol, so the frames and the log are this project's
  own design. A real display needs firmware that speaks it.
- **Should a button turn the page while an acknowledgment is missing?** Here it doesn't: it sends
  the same page again, in full. If that page was lost on the way, turning would skip it unread. The
  price is that a very quick second press has to be repeated.
- **Is a blank between words a cell that mustn't be skipped?** Here it is. So after a word that ends
  in the last cell, the next page starts with a blank, and is only that blank if the next word is
  exactly as wide as the row. A space at the end of a full row, or alone on a line, makes a blank
  page too.
- **Is one byte enough for an update's number?** Here the last number is repeated once all 256 could
  still be answered, so that a late answer can't pass for a later page's. That relies on the display's
  answers, resets and greetings arriving in the order that it said them. A wider number would put
  that off for longer, but change the frames.
- **Should a bare `ack` count while several updates could still be answered?** Here it answers the
  latest. If it was really for an earlier one, as the second is in `hello 8, timeout, ack, next, ack,
  next`, and the page turn between them was lost, that page is skipped. Requiring the number in
  such a log would prevent that, but refuse some hand-written ones. `ack #2` is a bare `ack` too.
- **Should `--out` set up a serial port?** Here it's written like any file. A port that isn't in raw
  mode turns `0a`, the letter i, into `0d 0a`, so the display refuses that frame. The command could
  set the mode or refuse a port, or the frames could escape `0a`.

## Rules that must always hold
1. Once the display acknowledges an update, its pins are exactly the page, blank to the end of the
   row.
2. After a reset or a missing acknowledgment, the whole row is written again.
3. A visitor misses nothing: every cell is on one page, in order, and a button never leaves a page
   that the display hasn't acknowledged.
4. A word that fits on one row is never split.
5. No update takes more bytes on the line than it has to, escapes included.
6. No cell can be mistaken for the edge of a frame, or for flow control.
7. A late answer is never taken for the answer to another page.

## Other rules
- Events before the first greeting are ignored, and a log with no greeting is refused.
- A log's lines end with a line feed. One with a carriage return in its middle is refused, even in
  a comment.
- A button that points past the first or the last page sends nothing, if that page is acknowledged.
- A reset keeps the page and the width. Update numbers carry on through resets and greetings.
- If a patch and a rewrite are the same size, the rewrite is sent.
- Turning to a page with the same cells still sends an update, with no stretches, to be acknowledged.
- An empty line in a label adds no page, and a label with no cells is one blank page.
- The preview shows each update as if it arrived. A log that ends unacknowledged is noted there, and
  isn't an error.
- A mistake in the label or the log saves and previews nothing. `--out` may not be one of the inputs,
  or the file or pipe that the preview goes to.
