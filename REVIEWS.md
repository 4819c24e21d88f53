# Reviews

## 2027-01-07, after the home key (45d6da5)
One small bug. None was found in the pages, the frames or the clock.

### Bug: the record can share the terminal with the preview and standard error
- **Input:** at a terminal, `echo noise | tmp/main examples/bell.txt --live -w 8 --record /dev/tty`.
- **Right answer:** exit 2, as with `--record "$(tty)"`. NOTES.md says that the record may share
  "nothing, not even a device" with the preview or standard error.
- **What it did:** it ran, mixed the record's lines with the preview and the warning, and exited
  with 0. No file is harmed.

### For the owner to decide
Each of these was seen on the built program. Most are deliberate, or named in README.md or NOTES.md.
1. **Noise can lose a reset, with no warning.** Live, `hello 8`, `ack 1`, `#eset`, `next` turns to
   page 2, though page 1 dropped from the pins and was never written again. Likewise, a `hello 20`
   that arrives as `hello 28` gets frames that the display can't accept, until it greets again.
   README.md names this gap, but NOTES.md's rule 8 promises "whatever the noise". Should events
   have a checksum, or the rule an exception?
2. **One stray byte at power-on loses the greeting.** After a zero byte and then `hello 20`, there's
   a warning, and every button is ignored until staff switch the display off and on.
3. **A second run empties a record that's in use.** Start a run with `-w 8 --record day.log`, and
   then one with `-w 20` and the same record. The first run's events so far are lost, both runs'
   later ones are mixed, and both exit with 0. A plain restart loses the day's record too.
4. **`home` on an unacknowledged page is dropped** (the open question in NOTES.md). `hello 8`,
   `ack 1`, `next`, `home`, `ack 3` ends on page 2, and the new visitor isn't told.
5. **Warnings can overwrite the frames.** With `echo noise | … --live -w 8 -o frames 2> frames`, the
   warning replaces the first frame, and the exit code is 0. The record is refused there, but
   `--out` isn't.
6. **A mistyped record costs the old frames.** `--live -o frames --record missing/day.log` exits
   with 2, but has already emptied `frames`.
7. **A blank page can fall in the middle of a line.** `⠁⠁⠁⠁ ⠃⠃⠃⠃` at width 4 has three pages, and the
   second is blank. A visitor could take it for the end of the label.
8. **A log that's cut short is taken as whole.** With no last line feed, `ack 12` cut to `ack`
   acknowledges the latest update, and `hello 20` cut to `hello 2` sets the width. A live run
   would drop that line, with a warning.
9. **After a quick restart, an old answer counts.** With `-w 8`, an `ack 1` that's already waiting
   acknowledges the first page, so `next` leaves it. The owner has accepted this one.

### What was tried
- 600 random labels and logs, about 100,000 updates, against a separate model of the pages, the
  checksum and the shortest update. They had ties, escaped cells, positions and counts, widths from
  1 to 255, `home`, and numbers that wrap or repeat. Each ran live, and replayed from its record.
- 100 live runs of random noise, which all replayed byte for byte, and lines of 1,000 and 1,001 bytes.
- The clock: doubling, half a line across timeouts, and an answer that waits while the run is
  suspended or the preview's pipe is full.
- A pseudo-terminal unplugged at four moments, a socket, closed streams, a full disk, a record that
  reaches a size limit, and a label or a record that's replaced during a run.
- Links to inputs, to folders and to missing files, cut-off labels, and the program piped into itself.
- A label of 3 million cells and a log of a million events. Each took under 2 seconds, or 5 with a
  thousand changes of width on that label.

Nothing was tried on a real display.
