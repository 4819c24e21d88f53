// A live run, from its start to its end.
import server/scenarios {
  CommandResult, read_file, read_file_bytes, run_command, start_command, write_file,
}
import /src/main { bytes_listed_in, events_in, hello_8, rooms, say, with_label }

test "--live plays the events of standard input" with scenarios {
  input = "next\nhello 8\r\nack 1\n\nnext # a visitor\ntimeout\nack 2\nack 3\n"
  expected = """
    next
      ignored: the display hasn't announced its width
    {hello_8}
    ack 1
    next
      update 2: page 2 of 3, patch, 9 bytes
      |⠠⠗⠕⠕⠍\u{2800}⠼⠙|
      7e 02 50 07 01 19 d2 33 7e
    timeout
      update 3: page 2 of 3, rewrite, 15 bytes
      |⠠⠗⠕⠕⠍\u{2800}⠼⠙|
      7e 03 52 20 17 15 15 0d 00 3c 19 2f 7d 5e 7e
    ack 2
      ignored: no such update is waiting for an answer
    ack 3

    3 updates, 38 bytes

    """
  with_label(rooms, () => {
    expect run_command("label --live -o frames", input: input) == CommandResult { stdout: expected }
    expect read_file_bytes("frames") == bytes_listed_in(expected)
  })
}

test "--live writes each frame and its preview before it waits for more" with scenarios {
  with_label(rooms, () => {
    tool = start_command("label --live -w 8 -o frames")
    for (text, events) in [
      ("", "hello 8"),
      ("ack 1\nne", "hello 8, ack 1"),
      ("xt\n", "hello 8, ack 1, next"),
    ] {
      say(tool, text, 10)
      expect events_in(tool.stdout()) == events
      expect read_file_bytes("frames") == bytes_listed_in(tool.stdout())
    }

    tool.close_input()
    expect tool.wait_for_exit(10ms) == 0
  })
}

test "a live run with no greeting exits with 1, and has no closing lines" with scenarios {
  ignored = "  ignored: the display hasn't announced its width\n"
  with_label(rooms, () => {
    result = run_command("label --live", input: "next\nhullo 8\n")
    expect result.exit_code == 1 and result.stdout == "next\n{ignored}reset\n{ignored}"
    expect result.stderr.contains("never announces its width")
  })
}

test "--live empties the frames at the start, but not if it's refused" with scenarios {
  with_label(rooms, () => {
    write_file("print", "Room 3")
    for (arguments, exit_code) in [
      ("label label --live -o frames", 2),
      ("label - --live -o frames", 2),
      ("label --live -o ./label", 2),
      ("missing --live -o frames", 2),
      ("print --live -o frames", 1),
    ] {
      result = run_command(arguments, input: "hello 8\n")
      expect result.exit_code == exit_code and result.stdout == ""
      expect read_file("frames") == "old" and read_file("label") == rooms
    }

    expect run_command("label --live -o frames").exit_code == 1 and read_file("frames") == ""
  })
}
