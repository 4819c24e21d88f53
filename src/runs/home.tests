// The home key, in a log and live.
import server/scenarios { CommandResult, read_file, run_command }
import /src/main { blanks, expect_preview, hello_8, rooms, rooms_apart, with_label }

test "home rewrites the first page if that's shorter, and next goes to the second" with scenarios {
  log = "hello 8\nack\nnext\nack\nnext\nack\nhome\nack\nnext\nack\n"
  expected = """
    {hello_8}
    ack
    next
      update 2: page 2 of 3, patch, 9 bytes
      |⠠⠗⠕⠕⠍\u{2800}⠼⠙|
      7e 02 50 07 01 19 d2 33 7e
    ack
    next
      update 3: page 3 of 3, rewrite, 15 bytes
      |⠠⠃⠗⠕⠝⠵⠑\u{2800}|
      7e 03 52 20 03 17 15 1d 35 7d 31 00 7f ce 7e
    ack
    home
      update 4: page 1 of 3, rewrite, 14 bytes
      |⠠⠗⠕⠕⠍\u{2800}⠼⠉|
      7e 04 52 20 17 15 15 0d 00 3c 09 4c 87 7e
    ack
    next
      update 5: page 2 of 3, patch, 9 bytes
      |⠠⠗⠕⠕⠍\u{2800}⠼⠙|
      7e 05 50 07 01 19 30 da 7e
    ack

    5 updates, 61 bytes

    """
  with_label(rooms, () => expect_preview(log, expected))
}

test "home patches the first page if that's shorter, however far away it is" with scenarios {
  log = "hello 8\nack 1\nnext\nack 2\nnext\nack 3\nhome\nack 4\n"
  expected = """
    {hello_8}
    ack 1
    next
      update 2: page 2 of 3, rewrite, 15 bytes
      |⠠⠃⠗⠕⠝⠵⠑\u{2800}|
      7e 02 52 20 03 17 15 1d 35 7d 31 00 82 83 7e
    ack 2
    next
      update 3: page 3 of 3, rewrite, 15 bytes
      |⠠⠗⠕⠕⠍\u{2800}⠼⠙|
      7e 03 52 20 17 15 15 0d 00 3c 19 2f 7d 5e 7e
    ack 3
    home
      update 4: page 1 of 3, patch, 9 bytes
      |⠠⠗⠕⠕⠍\u{2800}⠼⠉|
      7e 04 50 07 01 09 4c 87 7e
    ack 4

    4 updates, 53 bytes

    """
  with_label(rooms_apart, () => expect_preview(log, expected))
}

test "home is ignored before the greeting, and on the first page" with scenarios {
  log = "home\nhello 8\nack\nhome\nnext\nack\nhome\nack\nhome\nprevious\n"
  expected = """
    home
      ignored: the display hasn't announced its width
    {hello_8}
    ack
    home
      ignored: there's no page that way
    next
      update 2: page 2 of 3, patch, 9 bytes
      |⠠⠗⠕⠕⠍\u{2800}⠼⠙|
      7e 02 50 07 01 19 d2 33 7e
    ack
    home
      update 3: page 1 of 3, patch, 9 bytes
      |⠠⠗⠕⠕⠍\u{2800}⠼⠉|
      7e 03 50 07 01 09 ae 6e 7e
    ack
    home
      ignored: there's no page that way
    previous
      ignored: there's no page that way

    3 updates, 32 bytes

    """
  with_label(rooms, () => expect_preview(log, expected))
}

test "a greeting after home shows the first page at its width" with scenarios {
  log = "hello 8\nack\nnext\nack\nnext\nack\nhome\nack\nhello 5\nack\n"
  expected = """
    {hello_8}
    ack
    next
      update 2: page 2 of 3, rewrite, 15 bytes
      |⠠⠃⠗⠕⠝⠵⠑\u{2800}|
      7e 02 52 20 03 17 15 1d 35 7d 31 00 82 83 7e
    ack
    next
      update 3: page 3 of 3, rewrite, 15 bytes
      |⠠⠗⠕⠕⠍\u{2800}⠼⠙|
      7e 03 52 20 17 15 15 0d 00 3c 19 2f 7d 5e 7e
    ack
    home
      update 4: page 1 of 3, patch, 9 bytes
      |⠠⠗⠕⠕⠍\u{2800}⠼⠉|
      7e 04 50 07 01 09 4c 87 7e
    ack
    hello 5
      update 5: page 1 of 6, rewrite, 11 bytes
      |⠠⠗⠕⠕⠍|
      7e 05 52 20 17 15 15 0d fd 9b 7e
    ack

    5 updates, 64 bytes

    """
  with_label(rooms_apart, () => expect_preview(log, expected))
}

// At a width of 5, "one" is page 2. At 8, it's part way along page 1.
const bells = "⠃⠑⠇⠇ ⠕⠝⠑\n⠃⠑⠇⠇ ⠞⠺⠕\n"

test "home on an unacknowledged first page moves the place to the start" with scenarios {
  log = "hello 5\nack 1\nnext\nack 2\nhello 8\nhello 5\nack 3\n"
    + "previous\nhello 8\nhome\nhello 5\nack 8\n"
  expected = """
    hello 5
      update 1: page 1 of 4, rewrite, 12 bytes
      |⠃⠑⠇⠇\u{2800}|
      7e 01 52 03 7d 31 07 07 00 7f f0 7e
    ack 1
    next
      update 2: page 2 of 4, rewrite, 12 bytes
      |⠕⠝⠑{blanks(2)}|
      7e 02 52 15 1d 7d 31 00 00 aa fa 7e
    ack 2
    hello 8
      update 3: page 1 of 2, rewrite, 16 bytes
      |⠃⠑⠇⠇\u{2800}⠕⠝⠑|
      7e 03 52 03 7d 31 07 07 00 15 1d 7d 31 e8 73 7e
    hello 5
      update 4: page 2 of 4, rewrite, 12 bytes
      |⠕⠝⠑{blanks(2)}|
      7e 04 52 15 1d 7d 31 00 00 50 e2 7e
    ack 3
      ignored: no such update is waiting for an answer
    previous
      update 5: page 2 of 4, rewrite, 12 bytes
      |⠕⠝⠑{blanks(2)}|
      7e 05 52 15 1d 7d 31 00 00 7b e6 7e
    hello 8
      update 6: page 1 of 2, rewrite, 16 bytes
      |⠃⠑⠇⠇\u{2800}⠕⠝⠑|
      7e 06 52 03 7d 31 07 07 00 15 1d 7d 31 f0 01 7e
    home
      update 7: page 1 of 2, rewrite, 16 bytes
      |⠃⠑⠇⠇\u{2800}⠕⠝⠑|
      7e 07 52 03 7d 31 07 07 00 15 1d 7d 31 0d 4c 7e
    hello 5
      update 8: page 1 of 4, rewrite, 12 bytes
      |⠃⠑⠇⠇\u{2800}|
      7e 08 52 03 7d 31 07 07 00 0c d5 7e
    ack 8

    8 updates, 108 bytes

    """
  with_label(bells, () => expect_preview(log, expected))
}

test "home leaves the place alone while an update's number is being repeated" with scenarios {
  log = "hello 5\nack 1\nnext\n{"timeout\n".repeat(255)}"
    + "hello 8\nhome\nhello 5\nack 1\nack 0\nnext\nack 1\n"
  start = """
    hello 5
      update 1: page 1 of 4, rewrite, 12 bytes
      |⠃⠑⠇⠇\u{2800}|
      7e 01 52 03 7d 31 07 07 00 7f f0 7e
    ack 1
    next
      update 2: page 2 of 4, rewrite, 12 bytes
      |⠕⠝⠑{blanks(2)}|
      7e 02 52 15 1d 7d 31 00 00 aa fa 7e

    """
  end = """
    timeout
      update 255: page 2 of 4, rewrite, 12 bytes
      |⠕⠝⠑{blanks(2)}|
      7e ff 52 15 1d 7d 31 00 00 d6 0f 7e
    timeout
      update 0: page 2 of 4, rewrite, 12 bytes
      |⠕⠝⠑{blanks(2)}|
      7e 00 52 15 1d 7d 31 00 00 fc f2 7e
    timeout
      update 0: page 2 of 4, rewrite, 12 bytes
      |⠕⠝⠑{blanks(2)}|
      7e 00 52 15 1d 7d 31 00 00 fc f2 7e
    hello 8
      update 0: page 1 of 2, rewrite, 16 bytes
      |⠃⠑⠇⠇\u{2800}⠕⠝⠑|
      7e 00 52 03 7d 31 07 07 00 15 1d 7d 31 ef a5 7e
    home
      update 0: page 1 of 2, rewrite, 16 bytes
      |⠃⠑⠇⠇\u{2800}⠕⠝⠑|
      7e 00 52 03 7d 31 07 07 00 15 1d 7d 31 ef a5 7e
    hello 5
      update 0: page 2 of 4, rewrite, 12 bytes
      |⠕⠝⠑{blanks(2)}|
      7e 00 52 15 1d 7d 31 00 00 fc f2 7e
    ack 1
      ignored: no such update is waiting for an answer
    ack 0
    next
      update 1: page 3 of 4, rewrite, 12 bytes
      |⠃⠑⠇⠇\u{2800}|
      7e 01 52 03 7d 31 07 07 00 7f f0 7e
    ack 1

    261 updates, 3,148 bytes

    """
  with_label(bells, () => {
    result = run_command("label -", input: log)
    expect result.exit_code == 0
    expect result.stdout.starts_with(start) and result.stdout.ends_with(end)
    for number in 3..255 {
      expect result.stdout.contains("timeout\n  update {number}: page 2 of 4, rewrite")
    }
  })
}

test "live, home is recorded and replays, and with a number it's a damaged line" with scenarios {
  input = "ack 1\nnext\nack 2\nhome 1\nack 3\nnext\nack 4\nhome # a new visitor\nack 5\n"
  expected = """
    {hello_8}
    ack 1
    next
      update 2: page 2 of 3, rewrite, 15 bytes
      |⠠⠃⠗⠕⠝⠵⠑\u{2800}|
      7e 02 52 20 03 17 15 1d 35 7d 31 00 82 83 7e
    ack 2
    reset
      update 3: page 2 of 3, rewrite, 15 bytes
      |⠠⠃⠗⠕⠝⠵⠑\u{2800}|
      7e 03 52 20 03 17 15 1d 35 7d 31 00 7f ce 7e
    ack 3
    next
      update 4: page 3 of 3, rewrite, 14 bytes
      |⠠⠗⠕⠕⠍\u{2800}⠼⠙|
      7e 04 52 20 17 15 15 0d 00 3c 19 cd 97 7e
    ack 4
    home
      update 5: page 1 of 3, patch, 9 bytes
      |⠠⠗⠕⠕⠍\u{2800}⠼⠉|
      7e 05 50 07 01 09 b1 ca 7e
    ack 5

    5 updates, 67 bytes

    """
  with_label(rooms_apart, () => {
    result = run_command("label --live --width 8 --timeout 60000 --record day.log", input: input)
    expect result.exit_code == 0 and result.stdout == expected and result.stderr.contains("line 4")
    expect read_file("day.log")
      == "hello 8\nack 1\nnext\nack 2\nreset\nack 3\nnext\nack 4\nhome\nack 5\n"
    expect run_command("label day.log") == CommandResult { stdout: expected }
  })
}
