// How a label's text comes out as pages and frames.
import server/scenarios { CommandResult, run_command }
import /src/main { blanks, expect_preview, with_label }

test "a blank between two full rows gets a page, and a word wider than the row is split"
    with scenarios {
  expected = """
    hello 4
      update 1: page 1 of 6, rewrite, 10 bytes
      |⠁{blanks(3)}|
      7e 01 52 01 00 00 00 88 d8 7e
    ack
    next
      update 2: page 2 of 6, rewrite, 11 bytes
      |⠃⠑⠇⠇|
      7e 02 52 03 7d 31 07 07 cc 1a 7e
    ack
    next
      update 3: page 3 of 6, rewrite, 10 bytes
      |{blanks(4)}|
      7e 03 52 00 00 00 00 bb d2 7e
    ack
    next
      update 4: page 4 of 6, rewrite, 10 bytes
      |⠚⠁⠗⠎|
      7e 04 52 1a 01 17 0e 53 96 7e
    ack
    next
      update 5: page 5 of 6, rewrite, 10 bytes
      |⠁\u{2800}⠃⠗|
      7e 05 52 01 00 03 17 ce bb 7e
    ack
    next
      update 6: page 6 of 6, rewrite, 11 bytes
      |⠕⠝⠵⠑|
      7e 06 52 15 1d 35 7d 31 e1 ea 7e
    ack

    6 updates, 62 bytes

    """
  with_label("⠁ ⠃⠑⠇⠇ ⠚⠁⠗⠎\n⠁ ⠃⠗⠕⠝⠵⠑\n", () => {
    expect run_command("label --width 4") == CommandResult { stdout: expected }
  })
}

test "a label from Windows reads the same, and reserved cells are escaped" with scenarios {
  expected = """
    hello 6
      update 1: page 1 of 2, rewrite, 16 bytes
      |⡾⡽⠑⠓⣿\u{2800}|
      7e 01 52 7d 5e 7d 5d 7d 31 7d 33 ff 00 aa cc 7e
    ack
    next
      update 2: page 2 of 2, patch, 9 bytes
      |⡾⡽⠑⠓⠁\u{2800}|
      7e 02 50 04 01 01 dc 82 7e
    ack

    2 updates, 25 bytes

    """
  with_label("\u{feff}⡾⡽⠑⠓⣿\r\n\r\n⡾⡽⠑⠓⠁\r\n", () => {
    expect run_command("label --width 6") == CommandResult { stdout: expected }
  })
}

test "a label with no cells is one blank page" with scenarios {
  log = "hello 3\nack 1\nnext\nhome\n"
  expected = """
    hello 3
      update 1: page 1 of 1, rewrite, 9 bytes
      |{blanks(3)}|
      7e 01 52 00 00 00 65 e0 7e
    ack 1
    next
      ignored: there's no page that way
    home
      ignored: there's no page that way

    1 update, 9 bytes

    """
  with_label("\n", () => expect_preview(log, expected))
}

test "a tie goes to the rewrite, and an unchanged row is a patch with no stretches" with scenarios {
  expected = """
    hello 3
      update 1: page 1 of 3, rewrite, 9 bytes
      |⠁⠃⠉|
      7e 01 52 01 03 09 10 0d 7e
    ack
    next
      update 2: page 2 of 3, rewrite, 9 bytes
      |⠙⠃⠉|
      7e 02 52 19 03 09 8a 6b 7e
    ack
    next
      update 3: page 3 of 3, patch, 6 bytes
      |⠙⠃⠉|
      7e 03 50 31 77 7e
    ack

    3 updates, 24 bytes

    """
  with_label("⠁⠃⠉\n⠙⠃⠉\n⠙⠃⠉\n", () => {
    expect run_command("label --width 3") == CommandResult { stdout: expected }
  })
}
