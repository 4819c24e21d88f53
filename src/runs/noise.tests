// Live lines that are damaged or cut off.
import server/scenarios { CommandResult, read_file, read_file_bytes, run_command }
import /src/main { blanks, events_in, hello_8, rooms, with_label }

test "--live resets for noise, and drops a last line that was cut off" with scenarios {
  input = "hello 8\nack 1 #{"x".repeat(993)}\nnext #{"x".repeat(995)}\nhello 256\nack 3"
  stdout = """
    {hello_8}
    ack 1
    reset
      update 2: page 1 of 3, rewrite, 14 bytes
      |⠠⠗⠕⠕⠍\u{2800}⠼⠉|
      7e 02 52 20 17 15 15 0d 00 3c 09 53 23 7e
    reset
      update 3: page 1 of 3, rewrite, 14 bytes
      |⠠⠗⠕⠕⠍\u{2800}⠼⠉|
      7e 03 52 20 17 15 15 0d 00 3c 09 ae 6e 7e

    3 updates, 42 bytes
    The last update wasn't acknowledged.

    """
  stderr = """
    braille: line 3: it has over 1,000 bytes, so it counts as a reset
    braille: line 4: hello needs a width from 1 to 255, so it counts as a reset
    braille: line 5: it was cut off before its line feed, so it's dropped

    """
  with_label(rooms, () => {
    expect run_command("label --live", input: input) == CommandResult { stdout, stderr }
  })
}

test "a cut-off line isn't a reset, however damaged it is" with scenarios {
  with_label(rooms, () => {
    result = run_command("label --live -w 8", input: "?".repeat(each(1, 5000)))
    expect result.exit_code == 0 and events_in(result.stdout) == "hello 8"
    expect result.stderr.contains("line 1: it was cut off")
  })
}

test "a greeting that follows noise on its line still greets, and replays from the record"
    with scenarios {
  input = "\0hello 8\nack 1\nnext\nack 2\nnehello 20\nack 3\nhello 20hello 8 # swapped\r\nack 4\n"
  stdout = """
    {hello_8}
    ack 1
    next
      update 2: page 2 of 3, patch, 9 bytes
      |⠠⠗⠕⠕⠍\u{2800}⠼⠙|
      7e 02 50 07 01 19 d2 33 7e
    ack 2
    hello 20
      update 3: page 2 of 3, rewrite, 26 bytes
      |⠠⠗⠕⠕⠍\u{2800}⠼⠙{blanks(12)}|
      7e 03 52 20 17 15 15 0d 00 3c 19 00 00 00 00 00 00 00 00 00 00 00 00 0d d4 7e
    ack 3
    hello 8
      update 4: page 2 of 3, rewrite, 14 bytes
      |⠠⠗⠕⠕⠍\u{2800}⠼⠙|
      7e 04 52 20 17 15 15 0d 00 3c 19 cd 97 7e
    ack 4

    4 updates, 63 bytes

    """
  stderr = """
    braille: line 1: it's damaged, but ends in hello 8, so it counts as a greeting
    braille: line 5: it's damaged, but ends in hello 20, so it counts as a greeting
    braille: line 7: it's damaged, but ends in hello 8, so it counts as a greeting

    """
  with_label(rooms, () => {
    expect run_command("label --live --timeout 60000 --record day.log -o frames", input: input)
      == CommandResult { stdout, stderr }
    expect read_file("day.log") == "hello 8\nack 1\nnext\nack 2\nhello 20\nack 3\nhello 8\nack 4\n"
    expect run_command("label day.log -o again") == CommandResult { stdout }
    expect read_file_bytes("again") == read_file_bytes("frames")
  })
}

test "any other damaged line is still a reset, and a comment is still a comment" with scenarios {
  input = "hello 8\nack 1\n\0next\n\0hello 256\n# hello 5\n"
    + "{"x".repeat(994)}hello 5\n{"x".repeat(993)}hello 5\nack 5\n"
  expected = """
    {hello_8}
    ack 1
    reset
      update 2: page 1 of 3, rewrite, 14 bytes
      |⠠⠗⠕⠕⠍\u{2800}⠼⠉|
      7e 02 52 20 17 15 15 0d 00 3c 09 53 23 7e
    reset
      update 3: page 1 of 3, rewrite, 14 bytes
      |⠠⠗⠕⠕⠍\u{2800}⠼⠉|
      7e 03 52 20 17 15 15 0d 00 3c 09 ae 6e 7e
    reset
      update 4: page 1 of 3, rewrite, 14 bytes
      |⠠⠗⠕⠕⠍\u{2800}⠼⠉|
      7e 04 52 20 17 15 15 0d 00 3c 09 4c 87 7e
    hello 5
      update 5: page 1 of 6, rewrite, 11 bytes
      |⠠⠗⠕⠕⠍|
      7e 05 52 20 17 15 15 0d fd 9b 7e
    ack 5

    5 updates, 67 bytes

    """
  with_label(rooms, () => {
    result = run_command("label --live --timeout 60000", input: input)
    expect result.exit_code == 0 and result.stdout == expected
    expect result.stderr.contains("line 6: it has over 1,000 bytes, so it counts as a reset")
    expect result.stderr.contains("line 7: it's damaged, but ends in hello 5")
  })
}
