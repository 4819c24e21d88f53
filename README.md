# braille

Pages an exhibit's label for a one-row refreshable braille display, and encodes each page as the
shortest serial update: either the whole row, or just the stretches that changed, if one flipped bit
couldn't turn those into another row. It replays a log of what the display said, saves the frames,
and decodes them again into a preview. With `--live`, it drives a display as the events arrive.

    stet build                                                # writes tmp/main
    tmp/main examples/bell.txt examples/visit.log -o tmp/frames
    tmp/main examples/bell.txt --width 12                     # every page, with no log

The preview lists each event, and under it the update's row and bytes:

    next
      update 4: page 3 of 4, patch, 16 bytes
      |⠠⠗⠕⠕⠍⠀⠼⠉⠀⠀⠀⠀⠀⠀⠀⠀⠀⠀⠀⠀|
      7e 04 50 00 08 20 17 15 15 0d 00 3c 09 d9 0a 7e

`-o` saves those bytes, end to end. The exit code is 1 for a mistake in the label or the log, and 2
for a wrong command line or a file that can't be read or written. Before you send the bytes to a
serial port, put it in raw mode, as `stty raw` does, or it will change some of them.

## The label and the log
The label is UTF-8 text of Unicode braille cells, with six or eight dots. A space is a blank cell,
and each line starts a new page. A word that's wider than the row is split where the row ends.

The log has one event on each line, and `#` starts a comment. Its name may be `-`, for standard
input.

| Event | What happens |
|-|-|
| `hello 20` | The display has 20 cells (from 1 to 255). The row is rewritten. |
| `ack 3` | The display has applied update 3. Only the latest update's number counts. A bare `ack` stands for that one. |
| `next`, `previous` | The page turns. If the current one wasn't acknowledged, it's rewritten instead. |
| `home` | The label goes back to its first page in one update, unless it's there already. If the current page wasn't acknowledged, it's rewritten instead. |
| `timeout` | No answer came in time. If one was due, the row is rewritten. |
| `reset` | The display lost its pins. The row is rewritten. |

A new width keeps the visitor's place. It goes to the page that has the first cell of the page that
was last turned to or acknowledged. Once `home` has sent the first page, that's the start, unless
its update had to repeat a number (see "The frames").

## Driving a display live
Put the port in raw mode with no echo, at the display's speed. Then use it for both the events and
the frames:

    stty -F /dev/ttyUSB0 9600 raw -echo clocal
    tmp/main examples/bell.txt --live -o /dev/ttyUSB0 --record day.log < /dev/ttyUSB0

Then switch the display on, so that it greets. If it's already on, add `--width 20`, which stands
for `hello 20`. Each event is acted on as soon as its line has arrived, by the table above.

- **The clock.** An update that isn't answered in `--timeout MS` (1 to 60000, by default 1000) gets
  a `timeout`. Each time, the wait doubles, up to a minute. An accepted answer or a greeting puts it
  back.
- **Noise.** A damaged line counts as one `reset`, and standard error says which line and why.
  That's a line that a log would refuse, that isn't UTF-8, that has over 1,000 bytes, or that's a
  bare `ack`.
- **Noise before a greeting.** A damaged line that's a valid greeting from its last `hello` to its
  end, such as `nehello 20`, counts as that greeting instead, unless it has over 1,000 bytes.
  That goes for a `hello` after a `#` too, though a line that's only a comment, or a valid event and
  a comment, isn't damaged. Standard error says so, and the preview and the record show just
  `hello 20`. If the greeting itself was damaged, switch the display off and on.
- **The record.** `--record` keeps every event, each before its frame is sent.
  `tmp/main examples/bell.txt day.log` then gives the same frames and preview. It needs a file of
  its own, which isn't `/dev/tty` or where standard error goes. The record and `--out` are emptied
  at the start, so use a new name to keep yesterday's.
- **Shared files.** A run is refused, with exit code 2, if its preview or standard error goes to the
  file or pipe that its events come from. A terminal, a port or a socket may serve both ways.
  It's also refused if `--out` is the file or pipe that the preview or standard error goes to.
  `--record "$(tty)" > /dev/tty` isn't caught, and mixes the record with the preview.
- **A quick restart.** Each run numbers its updates from 1, and trusts its input to hold only
  answers to this run. After a quick restart with `--width`, an old `ack 1` that's still on its way
  would pass for the first page's. So let the display go quiet before you start again.
- **The end.** When the input ends, the run prints its totals and exits with 0, or exits with 1 if
  there was no greeting. A last line with no line feed is dropped, with a warning. A failed read or
  write, as when the port is unplugged, exits with 2. Ctrl-C stops it with no totals.

## The frames

    7e  number  52  cell...                      checksum  7e    rewrite: every cell of the row
    7e  number  50  (position count cell...)...  checksum  7e    patch: stretches, left to right

- A cell is one byte, with dot 1 as its lowest bit. Positions start at 0, and a count is at least 1.
- Updates are numbered from 1, and 0 follows 255. A number isn't used again while it could still be
  answered: after 255 updates since the last acknowledged one (or 256 from the start), rewrites
  repeat the latest number until that's answered.
- Between the two flags, `7e`, `7d`, `11` and `13` are sent as `7d` and then the byte xor `20`.
- The checksum is CRC-16/X-25, low byte first, of the number and then **the whole row that
  results**. If it doesn't match, the display keeps its pins and doesn't answer.
- A page turn sends the shortest frame, with one exception. If flipping some one bit between the
  shortest patch's flags would let the display accept a row that isn't the page, the rewrite is
  sent.
- That check assumes that the display is as strict as the program's decoder. It has to refuse an
  escape before a byte that needs none, a bare `11` or `13`, and stretches that are empty or out of
  order.

### What noise can still do
- **No checksum catches all damage.** Two or more flipped bits, or bytes that are lost or added, can
  get past this one. Very rarely, so could one bit in a rewrite, since only patches are checked for
  that. The display then raises a wrong row and acknowledges it, with no warning.
- **Events have no checksum.** Noise that turns one valid line into another, or into a comment, goes
  unnoticed, and can leave the pins blank or stale.

## What's proved, and what's tested
The proofs take the events on trust. They assume that the program hears every reset and greeting,
that events come in the order that the display said them, and that each answer is a true one to this
run. A bare `ack` has to answer the latest update. Apart from the rule about one flipped bit, they
also assume that a frame arrives intact or not at all.

Proved, for every label and width:
- Reading a label keeps every cell of its text, in order, and where each line starts. It refuses
  just those texts with a line that holds anything else.
- The pages hold every cell once, in order, and never split a word that fits on a row. Each line
  starts a page, and no page could hold more.

Proved, for every list of events:
- Each event is played once, in order, as the table above says. A list is refused only if it has no
  greeting. From the first greeting on, a greeting, a reset or a missing acknowledgment always sends
  a rewrite, which works from any pins.
- A button moves by one page, or for `home` to the first, and only from an acknowledged one. A new
  width keeps the visitor's place. Nothing takes a visitor past a cell that wasn't on an
  acknowledged page. That page may have been an earlier visitor's, since the display can't tell
  visitors apart.
- After `home` on an acknowledged page, the visitor stays on the first page until `next`, whatever
  the widths and resets. Once that page is acknowledged, any events give the same pages, in the same
  order, as they would give the first visitor at that width. Only the update numbers differ.
- The frames decode in order to the intended pages, blank to the end of the row. The preview decodes
  each of them once, in order, to that same row.
- Whichever frames are lost, an acknowledged page is the one on the pins. The proof assumes that a
  frame arrives before the next event or never, and that the display answers with the latest number
  only once it has applied the latest frame. With delayed frames, this rule is only tested.
- During one wait for an answer, an update's number never stands for two pages of the same width.
- However late an answer is, it can only acknowledge the page that the display answered. The proof
  assumes that the line keeps frames in order, and that the display answers only frames of its width.
- No one flipped bit between a patch's flags makes the display accept a row that isn't the page,
  from the whole frame or from any part of it. The proof has the same assumptions as for lost
  frames, and tries each part on the pins that the patch was sent to.
- A page turn takes the fewest bytes that any valid frame with its number could, escapes included,
  unless one of the shortest frames has such a bit. Then it may be the rewrite.
- The bytes to be saved are those frames, end to end. They come apart at the flags into the same
  frames, and hold no flow-control byte.

Proved of a run without `--live`:
- It parses all that it read from the files that were named, and plays that label with those events.
  With `--width`, it goes through every page in turn.
- It saves and previews nothing until the label and the log are accepted.

Proved of a live run:
- The events that it acts on are played by the same rules as a log's, with the label that was named.
  So the rules above hold for those events, with the same assumptions. None is a bare `ack`.
- Each frame is written once, and only after its event's write to the record has succeeded. That
  the frames go to `--out`, and the events to `--record`, is only tested.
- The clock runs just while an answer is awaited. Only an update or its answer moves the deadline,
  and the wait doubles and goes back as described. That the clock is given the right times, and that
  a `timeout` follows when it runs out, is only tested.
- No more than 1,001 bytes of a line are kept.
- No file is emptied until the label is accepted, and the check for shared files has passed. But if
  the record then can't be opened, `--out` has already been emptied.

With or without `--live`, it never crashes, unless memory runs out.

Only tested:
- Reading the log's text into events, and the preview's text.
- That without `--live`, `--out` gets the frames, whole or not at all.
- That a live run acts on each event that arrives, once and in order, and on `--width` as a
  greeting. Also which lines are damaged, and that each is one reset or a greeting.
- The record's text, and that it replays to the same frames and preview.
- Which files may not be shared, the exit codes, and that a live run's memory stays level.
  test/live.py tries a pseudo-terminal, pipes, a kill and a flood of input.
- That the checksum is the standard one, that a tie goes to the rewrite, and that a page turn takes
  under 10 ms at 255 cells.
- That the decoder in the proofs follows "The frames" above. test/display.py checks the built
  program against a separate display, on a long label and a long log.
- Whole conversations on a line that delays frames and answers as well as losing them, with resets
  and changes of width, and that the visitor can read on once the line is mended.

The command hasn't been tried on a real display.

src/visits.stet says what a log calls for, and src/harms.stet what must never happen to a visitor.
