# braille

Pages an exhibit's label for a one-row refreshable braille display, and encodes each page as the
shortest serial update: either the whole row, or just the stretches that changed. It replays a log
of what the display said, saves the frames, and decodes them again into a preview.

    stet build                                                # writes tmp/main
    tmp/main examples/bell.txt examples/visit.log -o tmp/frames
    tmp/main examples/bell.txt --width 12                     # every page, with no log

The preview lists each event, and under it the update's row and bytes:

    next
      update 4: page 3 of 4, patch, 16 bytes
      |⠠⠗⠕⠕⠍⠀⠼⠉⠀⠀⠀⠀⠀⠀⠀⠀⠀⠀⠀⠀|
      7e 04 50 00 08 20 17 15 15 0d 00 3c 09 d9 0a 7e

`-o` saves those bytes, end to end. The exit code is 1 for a mistake in the label or the log, and 2
for a wrong command line or a file that can't be read or written.

## The label and the log
The label is UTF-8 text of Unicode braille cells, with six or eight dots. A space is a blank cell,
and each line starts a new page. A word that's wider than the row is split where the row ends.

The log has one event on each line, and `#` starts a comment. Its name may be `-`, for standard
input.

| Event | What happens |
|-|-|
| `hello 20` | The display has 20 cells (from 1 to 255). The row is rewritten. |
| `ack 3` | The display has applied update 3. Only the latest update's number counts. A bare `ack` stands for that one. |
| `next`, `previous` | The page turns. If the current one wasn't acknowledged, it's rewritten instead. |
| `timeout` | No answer came in time. If one was due, the row is rewritten. |
| `reset` | The display lost its pins. The row is rewritten. |

## The frames

    7e  number  52  cell...                      checksum  7e    rewrite: every cell of the row
    7e  number  50  (position count cell...)...  checksum  7e    patch: stretches, left to right

- A cell is one byte, with dot 1 as its lowest bit. Positions start at 0, and a count is at least 1.
- Updates are numbered from 1, and 0 follows 255. A number isn't used again while it could still be
  answered: after 255 updates since the last acknowledged one (or 256 from the start), rewrites
  repeat the latest number until that's answered.
- Between the two flags, `7e`, `7d`, `11` and `13` are sent as `7d` and then the byte xor `20`.
- The checksum is CRC-16/X-25, low byte first, of the number and then **the whole row that
  results**. If it doesn't match, the display keeps its pins and doesn't answer.

## What's proved, and what's tested
Proved, for every label, width and event:
- The pages hold every cell once, in order, and never split a word that fits on a row.
- Each update decodes to its page, blank to the end of the row. A page turn does so from the
  acknowledged row, and a rewrite from any pins.
- A greeting, a reset or a missing acknowledgment always sends a rewrite.
- A button moves by one page, and only from an acknowledged one. A new width goes to the page that
  has the first cell of the current one.
- No frame that the decoder accepts could make a page turn in fewer bytes, escapes included.
- No flag or flow-control byte appears inside a frame.

Only tested: that the command never crashes; reading the label and the log, passing the events on in
order, the preview's text and the saved file; that pages are as full as they can be and that each
line starts one; that the checksum is the standard one and catches damage; and whole conversations
on a line that loses and delays frames and answers. test/display.py checks the built program against
a separate decoder. It hasn't been tried on a real display.

The log is trusted to list what the display said in the order that it said it.
