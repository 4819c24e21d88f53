# Reviews

## 2027-01-07, after the home key (45d6da5)
One small bug. None was found in the pages, the frames or the clock.

### Bug: the record can share the terminal with the preview and standard error
- **Input:** at a terminal, `echo noise | tmp/main examples/bell.txt --live -w 8 --record /dev/tty`.
- **Right answer:** exit 2, as with `--record "$(tty)"`. NOTES.md says that the record may share
  "nothing, not even a device" with the preview or standard error.
- **What it did:** it ran, mixed the record's lines with the preview and the warning, and exited
  with 0. No file is harmed.

### For the owner to decide
Each of these was seen on the built program. Most are deliberate, or named in README.md or NOTES.md.
1. **Noise can lose a reset, with no warning.** Live, `hello 8`, `ack 1`, `#eset`, `next` turns to
   page 2, though page 1 dropped from the pins and was never written again. Likewise, a `hello 20`
   that arrives as `hello 28` gets frames that the display can't accept, until it greets again.
   README.md names this gap, but NOTES.md's rule 8 promises "whatever the noise". Should events
   have a checksum, or the rule an exception?
2. **One stray byte at power-on loses the greeting.** After a zero byte and then `hello 20`, there's
   a warning, and every button is ignored until staff switch the display off and on.
3. **A second run empties a record that's in use.** Start a run with `-w 8 --record day.log`, and
   then one with `-w 20` and the same record. The first run's events so far are lost, both runs'
   later ones are mixed, and both exit with 0. A plain restart loses the day's record too.
4. **`home` on an unacknowledged page is dropped** (the open question in NOTES.md). `hello 8`,
   `ack 1`, `next`, `home`, `ack 3` ends on page 2, and the new visitor isn't told.
5. **Warnings can overwrite the frames.** With `echo noise | … --live -w 8 -o frames 2> frames`, the
   warning replaces the first frame, and the exit code is 0. The record is refused there, but
   `--out` isn't.
6. **A mistyped record costs the old frames.** `--live -o frames --record missing/day.log` exits
   with 2, but has already emptied `frames`.
7. **A blank page can fall in the middle of a line.** `⠁⠁⠁⠁ ⠃⠃⠃⠃` at width 4 has three pages, and the
   second is blank. A visitor could take it for the end of the label.
8. **A log that's cut short is taken as whole.** With no last line feed, `ack 12` cut to `ack`
   acknowledges the latest update, and `hello 20` cut to `hello 2` sets the width. A live run
   would drop that line, with a warning.
9. **After a quick restart, an old answer counts.** With `-w 8`, an `ack 1` that's already waiting
   acknowledges the first page, so `next` leaves it. The owner has accepted this one.

### What was tried
- 600 random labels and logs, about 100,000 updates, against a separate model of the pages, the
  checksum and the shortest update. They had ties, escaped cells, positions and counts, widths from
  1 to 255, `home`, and numbers that wrap or repeat. Each ran live, and replayed from its record.
- 100 live runs of random noise, which all replayed byte for byte, and lines of 1,000 and 1,001 bytes.
- The clock: doubling, half a line across timeouts, and an answer that waits while the run is
  suspended or the preview's pipe is full.
- A pseudo-terminal unplugged at four moments, a socket, closed streams, a full disk, a record that
  reaches a size limit, and a label or a record that's replaced during a run.
- Links to inputs, to folders and to missing files, cut-off labels, and the program piped into itself.
- A label of 3 million cells and a log of a million events. Each took under 2 seconds, or 5 with a
  thousand changes of width on that label.

Nothing was tried on a real display.

## 2027-01-07, a second look at the same code (995f314)
One new bug, which is rare. The bug and the gaps above are still open.

### Bug: one flipped bit in a patch can raise the wrong word, which is then acknowledged
- **Input:** a label of two lines, `⠏⠁⠊⠗` and `⠗⠑⠁⠇` ("pair" and "real"), live on a port. The display
  says `hello 20`, `ack 1`, `next`. Noise flips one bit of update 2, in its position:

      sent      7e 02 50 00 04 17 7d 31 01 07 7c fc 7e
      received  7e 02 50 01 04 17 7d 31 01 07 7c fc 7e

- **Right answer:** the display refuses the frame, and the page is rewritten after the timeout.
  SPEC.md says that after each acknowledged update the row equals the page, and NOTES.md's rules 1
  and 8 promise that "whatever the noise". README.md says that the checksum catches damage. No
  checksum catches everything, but this is a single bit, and the test "a frame with one damaged byte
  is refused" expects more than that, of the one frame that it tries.
- **What it did:** the damaged frame is valid by README.md's "The frames", and test/display.py's
  display accepts it too. The pins read `⠏⠗⠑⠁⠇` ("preal"), and the display answers `ack 2`. The
  preview shows `⠗⠑⠁⠇`, there's no warning, and nothing more is sent. The same bit gets through at
  widths 8, 12, 32, 40 and 80.
- **How often:** of 300,000 patches between short English lines, 13 had such a bit in their first
  position or count. No single bit got through in 5,000 rewrites.

### For the owner to decide
Each was seen on the built program. Where there was a port, it was a pseudo-terminal.

10. **Two runs can drive one display, with no warning.** Start a run with a new label, and forget to
    stop the old one. Each takes some of the events, so `next` goes back and forth between the two
    exhibits' labels.
11. **A port that isn't raw strands the visitor, with no warning.** README.md asks for `stty raw`,
    but nothing checks it. Without it, examples/bell.txt at width 20 shows page 1, but page 2 never
    arrives, since its `⠊` is the byte for a line feed. Every button just sends page 2 again.
12. **Pausing the preview stops the display.** After Ctrl-S at the staff's terminal, no button and
    no timeout sends a frame until Ctrl-Q.
13. **A display whose answers count as damaged is rewritten without a pause.** One that answers with
    a bare `ack`, or adds a line `OK` to each answer, got 98 rewrites of page 1 in 3 seconds, as fast
    as it could answer. The wait doubles for timeouts, but nothing slows these.
14. **A display that ends its lines with just a carriage return gets no frames and no warning,**
    even after 2,000 bytes, for as long as the run lasts. A log like that is refused with the reason.
15. **Pressing `next` faster than the display answers never turns the page.** Each press sends a
    rewrite with a new number, so the answer on its way is ignored. Ten such presses stayed on page 2.
16. **Live, the preview may go where the events come from.** `--live < day.log >> day.log` reads its
    own preview, and grew the file to 150 MB in 2 seconds, until it was stopped. With the port as
    standard output and `--out`, the preview's text goes to the display between the frames.

### What was tried
- Every single-bit error in 30,000 more patches, of which none got through.
- Labels and logs with byte order marks, UTF-16, each kind of line ending, odd spaces, and numbers
  with signs or too many digits. The logs ran live too.
- Repeated, joined, empty and mistyped options, and file names that are long or aren't UTF-8.
- `--out` and `--record` through hard links, `..` after a link, named pipes and open descriptors.
  A save that's killed, that reaches a size limit, or that four runs make at once, is whole or absent.
- Signals, ignored or not, a port that's non-blocking or has its output stopped, a closed terminal,
  and a record that's emptied during a run. An idle run uses no processor time.
- 100,000 page turns at width 255 took 6 seconds, and a year's record of timeouts 1 second and 91 MB.

Nothing was tried on a real display, and README.md's list of what's proved wasn't checked again.
