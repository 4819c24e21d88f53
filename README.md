# braille

This command is for museum staff who offer an exhibit's label on a refreshable braille display,
which is one row of cells with movable pins. You give it a label that's already translated into
braille. It cuts the label into pages that fit the row, and works out the bytes to send down the
serial line each time that a visitor presses a button.

Those bytes are called a *frame*. To keep it short, a frame is either a *rewrite* of the whole row,
or a *patch* of just the stretches that changed. The command can replay a log of what a display
said, or drive a display live. It hasn't been tried on a real display yet, so read
[Limits](#limits) before you set one up.

## Try it
Run these in the project's folder. The first builds the command as tmp/main. The second plays a
sample label against the log of a short visit, and saves the frames, end to end, in tmp/frames.

    stet build
    tmp/main examples/bell.txt examples/visit.log -o tmp/frames

It prints a preview, which lists each event, and under it the update's row and bytes. The rows come
from decoding the frames again. This is an excerpt, with the fourth of the five updates:

    next
      update 4: page 3 of 4, patch, 16 bytes
      |⠠⠗⠕⠕⠍⠀⠼⠉⠀⠀⠀⠀⠀⠀⠀⠀⠀⠀⠀⠀|
      7e 04 50 00 08 20 17 15 15 0d 00 3c 09 d9 0a 7e
    ack 4

To see every page of a label, give the display's width in place of a log:

    tmp/main examples/bell.txt --width 12

The exit code is 1 for a mistake in the label or the log. It's 2 for a wrong command line, or a file
that can't be read or written. That includes a run in which one file would spoil another, as when
`-o` names the label. Rule 12 in NOTES.md lists which files may not be shared.

## The label and the log
The label is UTF-8 text of Unicode braille cells, with six or eight dots. A space is a blank cell,
and each line starts a new page. A word that's wider than the row is split where the row ends.

The log has one event on each line, and `#` starts a comment. It has to have a `hello`, which is the
display's greeting. The log's name may be `-`, for standard input.

| Event | What happens |
|-|-|
| `hello 20` | The display has 20 cells (from 1 to 255). The row is rewritten. |
| `ack 3` | The display has applied update 3. Only the latest update's number counts. A bare `ack` stands for that one. |
| `next`, `previous` | The page turns. If the current one wasn't acknowledged, it's rewritten instead. |
| `home` | The label goes back to its first page in one update, unless it's there already. If the current page wasn't acknowledged, it's rewritten instead. |
| `timeout` | No answer came in time. If one was due, the row is rewritten. |
| `reset` | The display lost its pins. The row is rewritten. |

A new width keeps the visitor's place. It goes to the page that has the first cell of the page that
was last turned to or acknowledged. Once `home` has sent the first page, that's the start, unless
its update had to repeat a number (see "The frames").

## Driving a display live
Put the port in raw mode with no echo, at the display's speed. Then use it for both the events and
the frames. Here the port is /dev/ttyUSB0, and the speed is 9600:

    stty -F /dev/ttyUSB0 9600 raw -echo clocal
    tmp/main examples/bell.txt --live -o /dev/ttyUSB0 --record day.log < /dev/ttyUSB0

Then switch the display on, so that it greets. If it's already on, add `--width 20`, which stands
for `hello 20`. Each event is acted on as soon as its line has arrived, by the table above.

- **The clock.** An update that isn't answered in `--timeout MS` (1 to 60000, by default 1000) gets
  a `timeout`. Each time, the wait doubles, up to a minute. An accepted answer or a greeting puts it
  back.
- **Noise.** A damaged line counts as one `reset`, and standard error says which line and why.
  That's a line that a log would refuse, that isn't UTF-8, that has over 1,000 bytes, or that's a
  bare `ack`.
- **Noise before a greeting.** A damaged line that's a valid greeting from its last `hello` to its
  end, such as `nehello 20`, counts as that greeting instead, unless it has over 1,000 bytes.
  Standard error says so, and the preview and the record show just `hello 20`. The `hello` may even
  follow a `#`, as in `ne?t # hello 5`. But a line that's only a comment, or a valid event and a
  comment, isn't damaged, and so doesn't greet this way.
- **The record.** `--record` keeps every event, each before its frame is sent.
  `tmp/main examples/bell.txt day.log` then gives the same frames and preview. It needs a file of
  its own.
- **The end.** When the input ends, the run prints its totals and exits with 0, or exits with 1 if
  there was no greeting. A last line with no line feed is dropped, with a warning. A failed read or
  write, as when the port is unplugged, exits with 2. Ctrl-C stops it with no totals.

## Limits

### The port and the files
- Nothing checks that the port is raw. If it isn't, it changes some of the bytes, and a page may
  never arrive. That goes for saved frames that you send to a port yourself, too.
- Nothing stops two runs from sharing a port or a record. Each then takes some of the events, or
  their records are mixed. So stop the old run before you start another.
- Each run numbers its updates from 1. After a quick restart with `--width`, an old `ack 1` that's
  still on its way would pass for the first page's. So let the display go quiet first.
- A live run empties `--out` and the record at its start, so use a new name to keep yesterday's.
  If the record can't be opened, `--out` has already been emptied.
- Pausing the preview, as Ctrl-S does at a terminal, stops the display until the preview goes on.
- A port that's also standard output gets the preview's text between the frames.
- `--record "$(tty)" > /dev/tty` isn't refused, and mixes the record with the preview.
- A log that's cut short is taken as whole. If its last line, `hello 20`, is cut to `hello 2`, the
  width is 2.

### The display
- It has to end its lines with a line feed. If it sends just a carriage return, it gets no frames,
  and there's no warning while the run lasts.
- It has to number its answers. Live, a bare `ack` counts as a reset, so the page is rewritten as
  fast as the display answers.
- It has to refuse every frame that the program's own decoder does, as "The frames" lists. If it
  lets one pass, or if a serial driver swallows the bytes `11` and `13`, one flipped bit in a patch
  could still raise a wrong row.

### What a visitor may notice
- Pressing a button faster than the display answers doesn't turn the page. Each press sends the
  current page again.
- A blank page can fall in the middle of a line, and could be taken for the label's end. At a width
  of 4, `⠁⠁⠁⠁ ⠃⠃⠃⠃` has three pages, and the second holds just the blank between the words.

### Noise
- No checksum catches all damage. Two or more flipped bits, or bytes that are lost or added, can get
  past this one. Very rarely, so could one bit in a rewrite, since only patches are checked for
  that. The display then raises a wrong row and acknowledges it, with no warning.
- Events have no checksum. Noise that turns one valid line into another, or into a comment, goes
  unnoticed, and can leave the pins blank or stale.
- A display greets only once. If that greeting is damaged, switch the display off and on.

## The frames
Bytes are given in hexadecimal. The `7e` at each end of a frame is called a flag.

    7e  number  52  cell...                      checksum  7e    rewrite: every cell of the row
    7e  number  50  (position count cell...)...  checksum  7e    patch: stretches, left to right

- A cell is one byte, with dot 1 as its lowest bit. Positions start at 0, and a count is at least 1.
- Updates are numbered from 1, and 0 follows 255. A number isn't used again while it could still be
  answered: after 255 updates since the last acknowledged one (or 256 from the start), rewrites
  repeat the latest number until that's answered.
- Between the two flags, `7e`, `7d`, `11` and `13` are sent as `7d` and then the byte xor `20`.
- The checksum is CRC-16/X-25, low byte first, of the number and then **the whole row that
  results**. If it doesn't match, the display keeps its pins and doesn't answer.
- A page turn sends the shortest frame, and a tie goes to the rewrite. There's one exception. If
  flipping some one bit between the shortest patch's flags would let the display accept a row that
  isn't the page, the rewrite is sent.

That check for a flipped bit assumes a strict display. Besides a wrong checksum, it has to refuse:
- an escape before a byte that needs none, or at the frame's end
- a bare `11` or `13`
- a frame that's neither a rewrite nor a patch, or a rewrite of another width
- a stretch that's empty, is cut short, starts before the last one ended, or runs past the row

## What's proved, and what's tested
`stet prove` checks the proofs, which cover every input that meets their assumptions.
`stet test --scripts` runs the tests, which try chosen and random inputs.

### What the proofs assume
- The events are true. The program hears every reset and greeting, events come in the order that the
  display said them, and each answer is a true one to this run. A bare `ack` answers the latest
  update.
- The display decodes frames just as the program's strict decoder does.
- A frame arrives intact or not at all, except in the rule about one flipped bit.
- In the rules about **lost frames** and **one flipped bit**, a frame arrives before the next event
  or never, and the display answers with the latest number only once it has applied the latest
  frame. Each part of a damaged patch is tried on the pins that the patch was sent to.
- In the rule about **late answers**, the line keeps frames in order, and the display answers only
  frames of its width.

### What's proved
These hold for every label and width:
- Reading a label keeps every cell of its text, in order, and where each line starts. It refuses
  just those texts with a line that holds anything else.
- The pages hold every cell once, in order, and never split a word that fits on a row. Each line
  starts a page, and no page could hold more.

These hold for every list of events:
- Each event is played once, in order, as the table above says. A list is refused only if it has no
  greeting. From the first greeting on, a greeting, a reset or a missing acknowledgment always sends
  a rewrite, which works from any pins.
- A button moves by one page, or for `home` to the first, and only from an acknowledged one. A new
  width keeps the visitor's place. Nothing takes a visitor past a cell that wasn't on an
  acknowledged page. That page may have been an earlier visitor's, since the display can't tell
  visitors apart.
- After `home` on an acknowledged page, the visitor stays on the first page until `next`, whatever
  the widths and resets. Once that page is acknowledged, any events give the same pages, in the same
  order, as they would give the first visitor at that width. Only the update numbers differ.
- The frames decode in order to the intended pages, blank to the end of the row. The preview decodes
  each of them once, in order, to that same row.
- **Lost frames.** Whichever frames are lost, an acknowledged page is the one on the pins. With
  delayed frames, this rule is only tested.
- During one wait for an answer, an update's number never stands for two pages of the same width.
- **Late answers.** However late an answer is, it can only acknowledge the page that the display
  answered.
- **One flipped bit.** No one flipped bit between a patch's flags makes the display accept a row
  that isn't the page, from the whole frame or from any part of it.
- A page turn takes the fewest bytes that any valid frame with its number could, escapes included,
  unless one of the shortest frames has such a bit. Then it may be the rewrite.
- The bytes to be saved are those frames, end to end. They come apart at the flags into the same
  frames, and hold no flow-control byte.

These hold of a run without `--live`:
- It parses all that it read from the files that were named, and plays that label with those events.
  With `--width`, it goes through every page in turn.
- It saves and previews nothing until the label and the log are accepted.

These hold of a live run:
- The events that it acts on are played by the same rules as a log's, with the label that was named.
  So the rules above hold for those events, with the same assumptions. None is a bare `ack`.
- Each frame is written once, and only after its event's write to the record has succeeded. That
  the frames go to `--out`, and the events to `--record`, is only tested.
- The clock runs just while an answer is awaited. Only an update or its answer moves the deadline,
  and the wait doubles and goes back as described. That the clock is given the right times, and that
  a `timeout` follows when it runs out, is only tested.
- No more than 1,001 bytes of a line are kept.
- No file is emptied until the label is accepted, and the check for shared files has passed.

With or without `--live`, it never crashes, unless memory runs out.

### What's only tested
- The log's text is read into the right events, and the preview's text is right.
- Without `--live`, `--out` gets the frames, whole or not at all.
- A live run acts on each event that arrives, once and in order, and on `--width` as a greeting. It
  picks out the damaged lines, and counts each as one reset or a greeting.
- The record's text is right, and it replays to the same frames and preview.
- The right runs are refused for sharing a file, each with its message. test/sharing.py tries every
  pair of a live run's streams and files, on a file, a pipe, a terminal and a socket.
- The exit codes are as described, and a live run's memory stays level. test/live.py tries a
  pseudo-terminal, pipes, a kill and a flood of input.
- The checksum is the standard one, a tie goes to the rewrite, and a page turn takes under 10 ms at
  255 cells.
- The decoder in the proofs follows "The frames" above. test/display.py checks the built program
  against a separate display, on a long label and a long log.
- An acknowledged page is on the pins, and no cell is skipped, on a line that delays frames and
  answers as well as losing them, with resets and changes of width. The visitor can read on once the
  line is mended.

## For the next programmer
NOTES.md has the rules that must always hold, and the smaller ones that this page leaves out.

src/sessions.stet decides what to send for each event, src/encoder.stet builds the frame, and
src/sharing.stet says which files may be shared. src/visits.stet says what a log calls for, and
src/harms.stet says what must never happen to a visitor. Those two are only for the proofs, and are
kept apart from the code that they judge.

A module's tests are beside it. The tests of the whole command are in src/runs/, with a file for
each subject, and the scripts in test/ try the built program.
