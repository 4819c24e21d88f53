// Patches that give way to the rewrite, because one flipped bit could make them another row.
import server/scenarios { CommandResult, run_command }
import /src/main { blanks, expect_preview, with_label }

// With its position changed from 00 to 01, the patch for "real" would raise "preal".
test "a patch that one flipped bit would turn into another word is sent as a rewrite"
    with scenarios {
  log = "hello 20\nack 1\nnext\nack 2\nprevious\nack 3\n"
  expected = """
    hello 20
      update 1: page 1 of 2, rewrite, 26 bytes
      |⠏⠁⠊⠗{blanks(16)}|
      7e 01 52 0f 01 0a 17 00 00 00 00 00 00 00 00 00 00 00 00 00 00 00 00 3c 78 7e
    ack 1
    next
      update 2: page 2 of 2, rewrite, 27 bytes
      |⠗⠑⠁⠇{blanks(16)}|
      7e 02 52 17 7d 31 01 07 00 00 00 00 00 00 00 00 00 00 00 00 00 00 00 00 7c fc 7e
    ack 2
    previous
      update 3: page 1 of 2, patch, 12 bytes
      |⠏⠁⠊⠗{blanks(16)}|
      7e 03 50 00 04 0f 01 0a 17 e4 16 7e
    ack 3

    3 updates, 65 bytes

    """
  with_label("⠏⠁⠊⠗\n⠗⠑⠁⠇\n", () => expect_preview(log, expected))
}

test "live and for home too, such a patch is sent as a rewrite" with scenarios {
  input = "ack 1\nnext\nack 2\nhome\nack 3\n"
  expected = """
    hello 8
      update 1: page 1 of 2, rewrite, 15 bytes
      |⠗⠑⠁⠇{blanks(4)}|
      7e 01 52 17 7d 31 01 07 00 00 00 00 87 25 7e
    ack 1
    next
      update 2: page 2 of 2, patch, 12 bytes
      |⠏⠁⠊⠗{blanks(4)}|
      7e 02 50 00 04 0f 01 0a 17 e8 a9 7e
    ack 2
    home
      update 3: page 1 of 2, rewrite, 16 bytes
      |⠗⠑⠁⠇{blanks(4)}|
      7e 03 52 17 7d 31 01 07 00 00 00 00 7d 5d be 7e
    ack 3

    3 updates, 43 bytes

    """
  with_label("⠗⠑⠁⠇\n⠏⠁⠊⠗\n", () => {
    expect run_command("label --live --timeout 60000 --width 8", input: input)
      == CommandResult { stdout: expected }
  })
}

// If the patch's last cell, 3e, became a flag, the two bytes before it would pass as a checksum.
test "with --width too, and if the flipped bit would cut the patch short" with scenarios {
  expected = """
    hello 20
      update 1: page 1 of 2, rewrite, 26 bytes
      |⠅⠍⠵⠽\u{2800}⠵⠽⠍⠙⠵\u{2800}⠮{blanks(8)}|
      7e 01 52 05 0d 35 3d 00 35 3d 0d 19 35 00 2e 00 00 00 00 00 00 00 00 a0 ca 7e
    ack
    next
      update 2: page 2 of 2, rewrite, 26 bytes
      |⠙⠇⠎⠁\u{2800}⠵⠽⠍⠙⠵\u{2800}⠾{blanks(8)}|
      7e 02 52 19 07 0e 01 00 35 3d 0d 19 35 00 3e 00 00 00 00 00 00 00 00 9f fe 7e
    ack

    2 updates, 52 bytes

    """
  with_label("⠅⠍⠵⠽ ⠵⠽⠍⠙⠵ ⠮\n⠙⠇⠎⠁ ⠵⠽⠍⠙⠵ ⠾\n", () => {
    expect run_command("label --width 20") == CommandResult { stdout: expected }
  })
}
