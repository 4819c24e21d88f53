// The record of a live run.
import server/scenarios {
  CommandResult, read_file, read_file_bytes, run_command, start_command, write_file,
}
import /src/events { Event }
import /src/main { hello_8, refusal, rooms, say, with_label }

test "the record has each event as it's previewed, and replays as a log" with scenarios {
  input = "ack 1\nne?t\nack 2\nnext\nack\nnext\nack 5\n"
  expected = """
    {hello_8}
    ack 1
    reset
      update 2: page 1 of 3, rewrite, 14 bytes
      |⠠⠗⠕⠕⠍\u{2800}⠼⠉|
      7e 02 52 20 17 15 15 0d 00 3c 09 53 23 7e
    ack 2
    next
      update 3: page 2 of 3, patch, 10 bytes
      |⠠⠗⠕⠕⠍\u{2800}⠼⠙|
      7e 03 50 07 01 19 2f 7d 5e 7e
    reset
      update 4: page 2 of 3, rewrite, 14 bytes
      |⠠⠗⠕⠕⠍\u{2800}⠼⠙|
      7e 04 52 20 17 15 15 0d 00 3c 19 cd 97 7e
    next
      update 5: page 2 of 3, rewrite, 14 bytes
      |⠠⠗⠕⠕⠍\u{2800}⠼⠙|
      7e 05 52 20 17 15 15 0d 00 3c 19 30 da 7e
    ack 5

    5 updates, 66 bytes

    """
  with_label(rooms, () => {
    write_file("day.log", "hello 3\nnext\n".repeat(20))
    result = run_command("label --live --width 8 --timeout 60000 --record day.log", input: input)
    expect result.exit_code == 0 and result.stdout == expected and result.stderr.contains("line 5")
    expect read_file("day.log") == "hello 8\nack 1\nreset\nack 2\nnext\nreset\nnext\nack 5\n"
    expect run_command("label day.log") == CommandResult { stdout: expected }
  })
}

test "a refused run leaves the record and the other files alone" with scenarios {
  with_label(rooms, () => {
    write_file("print", "Room 3")
    write_file("day.log", "hello 8\n")
    for (arguments, exit_code) in [
      ("label --live -o frames --record label", 2),
      ("label --live -o frames --record ./frames", 2),
      ("label --live -o both --record ./both", 2),
      ("label --live -o missing/frames --record day.log", 2),
      ("label -w 8 --record day.log", 2),
      ("print --live --record day.log", 1),
    ] {
      result = run_command(arguments, input: "hello 8\n")
      expect result.exit_code == exit_code and result.stdout == ""
      expect read_file("frames") == "old" and read_file("label") == rooms
      expect read_file("day.log") == "hello 8\n" and read_file("both") is none
    }
  })
}

test "if both the frames and the record would replace the label, the refusal names --out"
    with scenarios {
  with_label(rooms, () => {
    expect run_command("label --live -o label --record label", input: "hello 8\n")
      == refusal(2, "--out is one of the inputs (see --help)")
    expect read_file("label") == rooms
  })
}

type Traffic = event(Event) | answer | noise(List<u8>) | half_a_line | pause(u8)

test "whatever the noise and timing, the record replays to the same frames and preview" (
  traffic: List<Traffic>,
) with scenarios {
  with_label(rooms, () => {
    tool = start_command("label --live --timeout 20 -o frames --record day.log")
    for item in traffic.first_items(30) + [:noise(['\n']), :event(:hello(8))] {
      match item {
        :event(event) => tool.type_text("{event}\n")
        :answer => tool.type_text("ack {tool.stdout().count("  update ") % 256}\n")
        :noise(bytes) => tool.type_bytes(bytes)
        :half_a_line => tool.type_text("ne")
        :pause(ms) => say(tool, "", ms)
      }
    }

    tool.close_input()
    expect tool.wait_for_exit(1m) == 0
    expect run_command("label day.log -o again") == CommandResult { stdout: tool.stdout() }
    expect read_file_bytes("again") == read_file_bytes("frames")
  })
}

test "wherever the disk fails, the run stops, and its record accounts for every frame"
    with scenarios {
  with_label(rooms, () => {
    tool = start_command("label --live -w 8 -o frames --record day.log")
    say(tool, "", 100)
    failing = each(0..7)
    scenarios.main_host().edit_disk(disk => disk.failing_changes = [failing])
    say(tool, "ack 1\nnext\nnoise\nnext\n", 100)
    expect tool.exit_code() == 2 and not tool.stdout().contains("updates,")

    sent = read_file_bytes("frames") else panic("it was opened")
    expect run_command("label day.log -o again").exit_code == 0
    expect read_file_bytes("again")?.starts_with(sent) == true
  })
}
