// These tests run the real main on a simulated machine.
import codec
import sim
import tasks
import server/scenarios {
  CommandResult, HostProcess, check_all_or_nothing, read_file, read_file_bytes, run_command,
  start_command, write_file,
}

const halls = "⠓⠁⠇⠇ ⠼⠁\n⠓⠁⠇⠇ ⠼⠃\n"

// At a width of 8, each line is a page. The two rooms differ by one cell, and so are patched.
const rooms = "⠠⠗⠕⠕⠍ ⠼⠉\n⠠⠗⠕⠕⠍ ⠼⠙\n⠠⠃⠗⠕⠝⠵⠑\n"
const rooms_apart = "⠠⠗⠕⠕⠍ ⠼⠉\n⠠⠃⠗⠕⠝⠵⠑\n⠠⠗⠕⠕⠍ ⠼⠙\n"

// How the preview of either of those starts.
const hello_8 = """
  hello 8
    update 1: page 1 of 3, rewrite, 14 bytes
    |⠠⠗⠕⠕⠍\u{2800}⠼⠉|
    7e 01 52 20 17 15 15 0d 00 3c 09 54 f5 7e
  """

// The machine also has a log with just a greeting, and the frames of an earlier run.
fn with_label(label: [u8], scene: fn()) {
  files = [("label", label), ("log", "hello 8\n".bytes), ("frames", "old".bytes)]
  scenarios.run(main, autostart: false, files: files, scene)
}

fn expect_preview(log: Str, expected: Str) {
  write_file("log", log)
  expect run_command("label log") == CommandResult { stdout: expected }
}

fn bytes_listed_in(preview: Str) -> List<u8>? {
  listed = preview.lines().filter(line => line.starts_with("  7e "))
  codec.from_hex(listed.join("").replace(" ", ""))
}

fn events_in(preview: Str) -> Text {
  preview.lines().filter(line => line.get(0) is some('a'..='z')).join(", ")
}

fn blanks(count: Size) -> Text { "\u{2800}".repeat(count) }

fn refusal(exit_code: Int, message: Str) -> CommandResult {
  CommandResult { exit_code, stderr: "braille: {message}\n" }
}

test "the preview has each event, with the row and the bytes of its update" with scenarios {
  log = "next\nhello 8\nack 1\nprevious\nnext\nack 1\ntimeout\n"
  expected = """
    next
      ignored: the display hasn't announced its width
    hello 8
      update 1: page 1 of 2, rewrite, 15 bytes
      |⠓⠁⠇⠇\u{2800}⠼⠁\u{2800}|
      7e 01 52 7d 33 01 07 07 00 3c 01 00 bf a4 7e
    ack 1
    previous
      ignored: there's no page that way
    next
      update 2: page 2 of 2, patch, 9 bytes
      |⠓⠁⠇⠇\u{2800}⠼⠃\u{2800}|
      7e 02 50 06 01 03 08 41 7e
    ack 1
      ignored: no such update is waiting for an answer
    timeout
      update 3: page 2 of 2, rewrite, 15 bytes
      |⠓⠁⠇⠇\u{2800}⠼⠃\u{2800}|
      7e 03 52 7d 33 01 07 07 00 3c 03 00 f5 0c 7e

    3 updates, 39 bytes
    The last update wasn't acknowledged.

    """
  with_label(halls, () => {
    expect run_command("label -", input: log) == CommandResult { stdout: expected }
  })
}

test "a mistake in the label or the log exits with 1, and prints no preview" with scenarios {
  with_label(halls, () => {
    expect run_command("log log")
      == refusal(1, "label: line 1, column 1: U+0068 is neither a braille cell nor a space")
    expect run_command("label -", input: "hello 8\nhello 0")
      == refusal(1, "log: line 2: hello needs a width from 1 to 255")
    expect run_command("label -", input: "next")
      == refusal(1, "log: the display never announces its width, as in \"hello 20\"")
    expect run_command("label -", input: [0xff]) == refusal(1, "the log isn't UTF-8")
  })
}

test "a missing file or operand exits with 2" with scenarios {
  with_label(halls, () => {
    expect run_command("x log") == refusal(2, "\"x\": no such file or folder")
    expect run_command("label").exit_code == 2
  })
}

test "--out saves the very frames that the preview shows" with scenarios {
  with_label(halls, () => {
    preview = run_command("label - -o new", input: "hello 8\nack\nnext\nreset").stdout
    expect preview.count("\n  7e ") == 3
    expect read_file_bytes("new") == bytes_listed_in(preview)
  })
}

test "--out never replaces an input" with scenarios {
  with_label(halls, () => {
    result = run_command("label log -o {each("label", "./log")}")
    expect result.exit_code == 2 and result.stderr.contains("--out is one of the inputs")
    expect read_file("label") == halls and read_file("log") == "hello 8\n"
  })
}

test "a mistake late in the log leaves the old frames alone" with scenarios {
  with_label(halls, () => {
    expect run_command("label - -o frames", input: "hello 8\nack\nnxet").exit_code == 1
    expect read_file("frames") == "old"
  })
}

test "whatever fails, the frames are saved whole or not at all" with scenarios {
  with_label(halls, () => check_all_or_nothing("label log -o new"))
}

test "--width goes through every page, as a visitor's log would" with scenarios {
  with_label(halls, () => {
    toured = run_command("label --width 5")
    expect toured.stdout.contains("page 4 of 4")
    expect toured == run_command("label -", input: "hello 5\nack\n" + "next\nack\n".repeat(3))
  })
}

test "there has to be one log or one possible width" with scenarios {
  with_label(halls, () => {
    result = run_command(each("label log -w 5", "label -w 0", "label -w 256"))
    expect result.exit_code == 2 and result.stdout == ""
  })
}

const sample_label: [u8] = embed "../examples/bell.txt"
const sample_log: [u8] = embed "../examples/visit.log"

test "the sample visit gives the update that README.md shows" with scenarios {
  with_label(sample_label, () => {
    write_file("log", sample_log)
    result = run_command("label log -o new")
    expect result.exit_code == 0 and result.stdout.ends_with("\n5 updates, 122 bytes\n")
    expect result.stdout.contains("  update 4: page 3 of 4, patch, 16 bytes\n")
    expect result.stdout.contains("  7e 04 50 00 08 20 17 15 15 0d 00 3c 09 d9 0a 7e\n")
    expect read_file_bytes("new")?.size == 122
  })
}

test "--live plays the events of standard input" with scenarios {
  input = "next\nhello 8\r\nack 1\n\nnext # a visitor\ntimeout\nack 2\nack 3\n"
  expected = """
    next
      ignored: the display hasn't announced its width
    {hello_8}
    ack 1
    next
      update 2: page 2 of 3, patch, 9 bytes
      |⠠⠗⠕⠕⠍\u{2800}⠼⠙|
      7e 02 50 07 01 19 d2 33 7e
    timeout
      update 3: page 2 of 3, rewrite, 15 bytes
      |⠠⠗⠕⠕⠍\u{2800}⠼⠙|
      7e 03 52 20 17 15 15 0d 00 3c 19 2f 7d 5e 7e
    ack 2
      ignored: no such update is waiting for an answer
    ack 3

    3 updates, 38 bytes

    """
  with_label(rooms, () => {
    expect run_command("label --live -o frames", input: input) == CommandResult { stdout: expected }
    expect read_file_bytes("frames") == bytes_listed_in(expected)
  })
}

test "--live resets for noise, and drops a last line that was cut off" with scenarios {
  input = "hello 8\nack 1 #{"x".repeat(993)}\nnext #{"x".repeat(995)}\nhello 256\nack 3"
  stdout = """
    {hello_8}
    ack 1
    reset
      update 2: page 1 of 3, rewrite, 14 bytes
      |⠠⠗⠕⠕⠍\u{2800}⠼⠉|
      7e 02 52 20 17 15 15 0d 00 3c 09 53 23 7e
    reset
      update 3: page 1 of 3, rewrite, 14 bytes
      |⠠⠗⠕⠕⠍\u{2800}⠼⠉|
      7e 03 52 20 17 15 15 0d 00 3c 09 ae 6e 7e

    3 updates, 42 bytes
    The last update wasn't acknowledged.

    """
  stderr = """
    braille: line 3: it has over 1,000 bytes, so it counts as a reset
    braille: line 4: hello needs a width from 1 to 255, so it counts as a reset
    braille: line 5: it was cut off before its line feed, so it's dropped

    """
  with_label(rooms, () => {
    expect run_command("label --live", input: input) == CommandResult { stdout, stderr }
  })
}

test "a cut-off line isn't a reset, however damaged it is" with scenarios {
  with_label(rooms, () => {
    result = run_command("label --live -w 8", input: "?".repeat(each(1, 5000)))
    expect result.exit_code == 0 and events_in(result.stdout) == "hello 8"
    expect result.stderr.contains("line 1: it was cut off")
  })
}

test "a live run with no greeting exits with 1, and has no closing lines" with scenarios {
  ignored = "  ignored: the display hasn't announced its width\n"
  with_label(rooms, () => {
    result = run_command("label --live", input: "next\nhullo 8\n")
    expect result.exit_code == 1 and result.stdout == "next\n{ignored}reset\n{ignored}"
    expect result.stderr.contains("never announces its width")
  })
}

// Types the text, and lets that many milliseconds pass.
fn say(tool: HostProcess, text: Str, then_ms: Int) {
  tool.type_text(text)
  _ = tasks.sleep(Duration.from_ms(then_ms))
}

test "--live writes each frame and its preview before it waits for more" with scenarios {
  with_label(rooms, () => {
    tool = start_command("label --live -w 8 -o frames")
    for (text, events) in [
      ("", "hello 8"),
      ("ack 1\nne", "hello 8, ack 1"),
      ("xt\n", "hello 8, ack 1, next"),
    ] {
      say(tool, text, 10)
      expect events_in(tool.stdout()) == events
      expect read_file_bytes("frames") == bytes_listed_in(tool.stdout())
    }

    tool.close_input()
    expect tool.wait_for_exit(10ms) == 0
  })
}

test "--live empties the frames at the start, but not if it's refused" with scenarios {
  with_label(rooms, () => {
    write_file("print", "Room 3")
    for (arguments, exit_code) in [
      ("label label --live -o frames", 2),
      ("label - --live -o frames", 2),
      ("label --live -o ./label", 2),
      ("missing --live -o frames", 2),
      ("print --live -o frames", 1),
    ] {
      result = run_command(arguments, input: "hello 8\n")
      expect result.exit_code == exit_code and result.stdout == ""
      expect read_file("frames") == "old" and read_file("label") == rooms
    }

    expect run_command("label --live -o frames").exit_code == 1 and read_file("frames") == ""
  })
}

// The fakes usually take a few milliseconds, which would blur what these tests measure.
fn with_exact_time(scene: fn()) {
  sim.set_max_delay(0ms)
  with_label(rooms, scene)
}

fn timeouts(tool: HostProcess) -> Int { tool.stdout().lines().count(line => line == "timeout") }

// Expects the clock to run out that long from now, give or take a millisecond, and just once.
fn expect_timeout_in(tool: HostProcess, ms: Int) {
  before = timeouts(tool)
  say(tool, "", ms - 1)
  expect timeouts(tool) == before
  for _ in 0..20 {
    if timeouts(tool) == before { _ = tasks.sleep(100us) }
  }

  expect timeouts(tool) == before + 1
}

test "the wait starts at a second, and doubles up to a minute" with scenarios {
  with_exact_time(() => {
    tool = start_command("label --live -w 8")
    for seconds in [1, 2, 4, 8, 16, 32, 60, 60] { expect_timeout_in(tool, 1000 * seconds) }
    tool.close_input()
    expect tool.wait_for_exit(1ms) == 0
  })
}

test "an accepted answer or a greeting puts the wait back, and nothing else changes it"
    with scenarios {
  (text, wait_ms) = each(
    ("ack 3\nnext\n", 100),
    ("hello 8\n", 100),
    ("ack 2\nnext\n", 400),
    ("timeout\n", 400),
    ("reset\n", 400),
    ("home\n", 400),
    ("ack\n", 400),
  )

  with_exact_time(() => {
    tool = start_command("label --live -w 8 --timeout 100")
    for ms in [100, 200] { expect_timeout_in(tool, ms) }
    say(tool, "", 50)
    say(tool, text, 10)
    expect_timeout_in(tool, wait_ms - 10)
  })
}

test "other input doesn't put the clock off, and the clock loses no half of a line" with scenarios {
  with_exact_time(() => {
    tool = start_command("label --live -w 8 --timeout 100")
    for text in ["ack 9\n", "# a comment\n", "\n", "ac"] { say(tool, text, 20) }
    expect_timeout_in(tool, 20)
    say(tool, "k 2\n", 1)
    expect events_in(tool.stdout()) == "hello 8, ack 9, timeout, ack 2" and tool.stderr() == ""
  })
}

test "no clock runs while nothing is awaited" with scenarios {
  with_exact_time(() => {
    tool = start_command("label --live")
    for text in ["next\n", "hello 8\nack 1\n", "previous\n"] { say(tool, text, 3_600_000) }
    expect events_in(tool.stdout()) == "next, hello 8, ack 1, previous"
  })
}

test "--timeout needs --live, and is from 1 to 60000" with scenarios {
  with_label(halls, () => {
    for arguments in ["log --timeout 500", "--live --timeout 0", "--live --timeout 60001"] {
      result = run_command("label {arguments}", input: "hello 8\n")
      expect result.exit_code == 2 and result.stdout == ""
    }

    expect run_command("label --live -w 8 --timeout {each(1, 60000)}").exit_code == 0
  })
}

test "the record has each event as it's previewed, and replays as a log" with scenarios {
  input = "ack 1\nne?t\nack 2\nnext\nack\nnext\nack 5\n"
  expected = """
    {hello_8}
    ack 1
    reset
      update 2: page 1 of 3, rewrite, 14 bytes
      |⠠⠗⠕⠕⠍\u{2800}⠼⠉|
      7e 02 52 20 17 15 15 0d 00 3c 09 53 23 7e
    ack 2
    next
      update 3: page 2 of 3, patch, 10 bytes
      |⠠⠗⠕⠕⠍\u{2800}⠼⠙|
      7e 03 50 07 01 19 2f 7d 5e 7e
    reset
      update 4: page 2 of 3, rewrite, 14 bytes
      |⠠⠗⠕⠕⠍\u{2800}⠼⠙|
      7e 04 52 20 17 15 15 0d 00 3c 19 cd 97 7e
    next
      update 5: page 2 of 3, rewrite, 14 bytes
      |⠠⠗⠕⠕⠍\u{2800}⠼⠙|
      7e 05 52 20 17 15 15 0d 00 3c 19 30 da 7e
    ack 5

    5 updates, 66 bytes

    """
  with_label(rooms, () => {
    write_file("day.log", "hello 3\nnext\n".repeat(20))
    result = run_command("label --live --width 8 --timeout 60000 --record day.log", input: input)
    expect result.exit_code == 0 and result.stdout == expected and result.stderr.contains("line 5")
    expect read_file("day.log") == "hello 8\nack 1\nreset\nack 2\nnext\nreset\nnext\nack 5\n"
    expect run_command("label day.log") == CommandResult { stdout: expected }
  })
}

test "a refused run leaves the record and the other files alone" with scenarios {
  with_label(rooms, () => {
    write_file("print", "Room 3")
    write_file("day.log", "hello 8\n")
    for (arguments, exit_code) in [
      ("label --live -o frames --record label", 2),
      ("label --live -o frames --record ./frames", 2),
      ("label --live -o both --record ./both", 2),
      ("label --live -o missing/frames --record day.log", 2),
      ("label -w 8 --record day.log", 2),
      ("print --live --record day.log", 1),
    ] {
      result = run_command(arguments, input: "hello 8\n")
      expect result.exit_code == exit_code and result.stdout == ""
      expect read_file("frames") == "old" and read_file("label") == rooms
      expect read_file("day.log") == "hello 8\n" and read_file("both") is none
    }
  })
}

type Traffic = event(Event) | answer | noise(List<u8>) | half_a_line | pause(u8)

test "whatever the noise and timing, the record replays to the same frames and preview" (
  traffic: List<Traffic>,
) with scenarios {
  with_label(rooms, () => {
    tool = start_command("label --live --timeout 20 -o frames --record day.log")
    for item in traffic.first_items(30) + [:noise(['\n']), :event(:hello(8))] {
      match item {
        :event(event) => tool.type_text("{event}\n")
        :answer => tool.type_text("ack {tool.stdout().count("  update ") % 256}\n")
        :noise(bytes) => tool.type_bytes(bytes)
        :half_a_line => tool.type_text("ne")
        :pause(ms) => say(tool, "", ms)
      }
    }

    tool.close_input()
    expect tool.wait_for_exit(1m) == 0
    expect run_command("label day.log -o again") == CommandResult { stdout: tool.stdout() }
    expect read_file_bytes("again") == read_file_bytes("frames")
  })
}

test "wherever the disk fails, the run stops, and its record accounts for every frame"
    with scenarios {
  with_label(rooms, () => {
    tool = start_command("label --live -w 8 -o frames --record day.log")
    say(tool, "", 100)
    failing = each(0..7)
    scenarios.main_host().edit_disk(disk => disk.failing_changes = [failing])
    say(tool, "ack 1\nnext\nnoise\nnext\n", 100)
    expect tool.exit_code() == 2 and not tool.stdout().contains("updates,")

    sent = read_file_bytes("frames") else panic("it was opened")
    expect run_command("label day.log -o again").exit_code == 0
    expect read_file_bytes("again")?.starts_with(sent) == true
  })
}

test "home rewrites the first page if that's shorter, and next goes to the second" with scenarios {
  log = "hello 8\nack\nnext\nack\nnext\nack\nhome\nack\nnext\nack\n"
  expected = """
    {hello_8}
    ack
    next
      update 2: page 2 of 3, patch, 9 bytes
      |⠠⠗⠕⠕⠍\u{2800}⠼⠙|
      7e 02 50 07 01 19 d2 33 7e
    ack
    next
      update 3: page 3 of 3, rewrite, 15 bytes
      |⠠⠃⠗⠕⠝⠵⠑\u{2800}|
      7e 03 52 20 03 17 15 1d 35 7d 31 00 7f ce 7e
    ack
    home
      update 4: page 1 of 3, rewrite, 14 bytes
      |⠠⠗⠕⠕⠍\u{2800}⠼⠉|
      7e 04 52 20 17 15 15 0d 00 3c 09 4c 87 7e
    ack
    next
      update 5: page 2 of 3, patch, 9 bytes
      |⠠⠗⠕⠕⠍\u{2800}⠼⠙|
      7e 05 50 07 01 19 30 da 7e
    ack

    5 updates, 61 bytes

    """
  with_label(rooms, () => expect_preview(log, expected))
}

test "home patches the first page if that's shorter, however far away it is" with scenarios {
  log = "hello 8\nack 1\nnext\nack 2\nnext\nack 3\nhome\nack 4\n"
  expected = """
    {hello_8}
    ack 1
    next
      update 2: page 2 of 3, rewrite, 15 bytes
      |⠠⠃⠗⠕⠝⠵⠑\u{2800}|
      7e 02 52 20 03 17 15 1d 35 7d 31 00 82 83 7e
    ack 2
    next
      update 3: page 3 of 3, rewrite, 15 bytes
      |⠠⠗⠕⠕⠍\u{2800}⠼⠙|
      7e 03 52 20 17 15 15 0d 00 3c 19 2f 7d 5e 7e
    ack 3
    home
      update 4: page 1 of 3, patch, 9 bytes
      |⠠⠗⠕⠕⠍\u{2800}⠼⠉|
      7e 04 50 07 01 09 4c 87 7e
    ack 4

    4 updates, 53 bytes

    """
  with_label(rooms_apart, () => expect_preview(log, expected))
}

test "home is ignored before the greeting, and on the first page" with scenarios {
  log = "home\nhello 8\nack\nhome\nnext\nack\nhome\nack\nhome\nprevious\n"
  expected = """
    home
      ignored: the display hasn't announced its width
    {hello_8}
    ack
    home
      ignored: there's no page that way
    next
      update 2: page 2 of 3, patch, 9 bytes
      |⠠⠗⠕⠕⠍\u{2800}⠼⠙|
      7e 02 50 07 01 19 d2 33 7e
    ack
    home
      update 3: page 1 of 3, patch, 9 bytes
      |⠠⠗⠕⠕⠍\u{2800}⠼⠉|
      7e 03 50 07 01 09 ae 6e 7e
    ack
    home
      ignored: there's no page that way
    previous
      ignored: there's no page that way

    3 updates, 32 bytes

    """
  with_label(rooms, () => expect_preview(log, expected))
}

test "a greeting after home shows the first page at its width" with scenarios {
  log = "hello 8\nack\nnext\nack\nnext\nack\nhome\nack\nhello 5\nack\n"
  expected = """
    {hello_8}
    ack
    next
      update 2: page 2 of 3, rewrite, 15 bytes
      |⠠⠃⠗⠕⠝⠵⠑\u{2800}|
      7e 02 52 20 03 17 15 1d 35 7d 31 00 82 83 7e
    ack
    next
      update 3: page 3 of 3, rewrite, 15 bytes
      |⠠⠗⠕⠕⠍\u{2800}⠼⠙|
      7e 03 52 20 17 15 15 0d 00 3c 19 2f 7d 5e 7e
    ack
    home
      update 4: page 1 of 3, patch, 9 bytes
      |⠠⠗⠕⠕⠍\u{2800}⠼⠉|
      7e 04 50 07 01 09 4c 87 7e
    ack
    hello 5
      update 5: page 1 of 6, rewrite, 11 bytes
      |⠠⠗⠕⠕⠍|
      7e 05 52 20 17 15 15 0d fd 9b 7e
    ack

    5 updates, 64 bytes

    """
  with_label(rooms_apart, () => expect_preview(log, expected))
}

test "live, home is recorded and replays, and with a number it's a damaged line" with scenarios {
  input = "ack 1\nnext\nack 2\nhome 1\nack 3\nnext\nack 4\nhome # a new visitor\nack 5\n"
  expected = """
    {hello_8}
    ack 1
    next
      update 2: page 2 of 3, rewrite, 15 bytes
      |⠠⠃⠗⠕⠝⠵⠑\u{2800}|
      7e 02 52 20 03 17 15 1d 35 7d 31 00 82 83 7e
    ack 2
    reset
      update 3: page 2 of 3, rewrite, 15 bytes
      |⠠⠃⠗⠕⠝⠵⠑\u{2800}|
      7e 03 52 20 03 17 15 1d 35 7d 31 00 7f ce 7e
    ack 3
    next
      update 4: page 3 of 3, rewrite, 14 bytes
      |⠠⠗⠕⠕⠍\u{2800}⠼⠙|
      7e 04 52 20 17 15 15 0d 00 3c 19 cd 97 7e
    ack 4
    home
      update 5: page 1 of 3, patch, 9 bytes
      |⠠⠗⠕⠕⠍\u{2800}⠼⠉|
      7e 05 50 07 01 09 b1 ca 7e
    ack 5

    5 updates, 67 bytes

    """
  with_label(rooms_apart, () => {
    result = run_command("label --live --width 8 --timeout 60000 --record day.log", input: input)
    expect result.exit_code == 0 and result.stdout == expected and result.stderr.contains("line 4")
    expect read_file("day.log")
      == "hello 8\nack 1\nnext\nack 2\nreset\nack 3\nnext\nack 4\nhome\nack 5\n"
    expect run_command("label day.log") == CommandResult { stdout: expected }
  })
}

test "in a log, home takes no number, and the message for an unknown event lists it"
    with scenarios {
  known = "hello WIDTH, next, previous, home, ack, ack NUMBER, timeout or reset"
  with_label(rooms, () => {
    expect run_command("label -", input: "hello 8\nack\n{each("home 1", "start")}\n")
      == refusal(1, "log: line 3: expected {known}")
  })
}

// With its position changed from 00 to 01, the patch for "real" would raise "preal".
test "a patch that one flipped bit would turn into another word is sent as a rewrite"
    with scenarios {
  log = "hello 20\nack 1\nnext\nack 2\nprevious\nack 3\n"
  expected = """
    hello 20
      update 1: page 1 of 2, rewrite, 26 bytes
      |⠏⠁⠊⠗{blanks(16)}|
      7e 01 52 0f 01 0a 17 00 00 00 00 00 00 00 00 00 00 00 00 00 00 00 00 3c 78 7e
    ack 1
    next
      update 2: page 2 of 2, rewrite, 27 bytes
      |⠗⠑⠁⠇{blanks(16)}|
      7e 02 52 17 7d 31 01 07 00 00 00 00 00 00 00 00 00 00 00 00 00 00 00 00 7c fc 7e
    ack 2
    previous
      update 3: page 1 of 2, patch, 12 bytes
      |⠏⠁⠊⠗{blanks(16)}|
      7e 03 50 00 04 0f 01 0a 17 e4 16 7e
    ack 3

    3 updates, 65 bytes

    """
  with_label("⠏⠁⠊⠗\n⠗⠑⠁⠇\n", () => expect_preview(log, expected))
}

test "live and for home too, such a patch is sent as a rewrite" with scenarios {
  input = "ack 1\nnext\nack 2\nhome\nack 3\n"
  expected = """
    hello 8
      update 1: page 1 of 2, rewrite, 15 bytes
      |⠗⠑⠁⠇{blanks(4)}|
      7e 01 52 17 7d 31 01 07 00 00 00 00 87 25 7e
    ack 1
    next
      update 2: page 2 of 2, patch, 12 bytes
      |⠏⠁⠊⠗{blanks(4)}|
      7e 02 50 00 04 0f 01 0a 17 e8 a9 7e
    ack 2
    home
      update 3: page 1 of 2, rewrite, 16 bytes
      |⠗⠑⠁⠇{blanks(4)}|
      7e 03 52 17 7d 31 01 07 00 00 00 00 7d 5d be 7e
    ack 3

    3 updates, 43 bytes

    """
  with_label("⠗⠑⠁⠇\n⠏⠁⠊⠗\n", () => {
    expect run_command("label --live --timeout 60000 --width 8", input: input)
      == CommandResult { stdout: expected }
  })
}

// If the patch's last cell, 3e, became a flag, the two bytes before it would pass as a checksum.
test "with --width too, and if the flipped bit would cut the patch short" with scenarios {
  expected = """
    hello 20
      update 1: page 1 of 2, rewrite, 26 bytes
      |⠅⠍⠵⠽\u{2800}⠵⠽⠍⠙⠵\u{2800}⠮{blanks(8)}|
      7e 01 52 05 0d 35 3d 00 35 3d 0d 19 35 00 2e 00 00 00 00 00 00 00 00 a0 ca 7e
    ack
    next
      update 2: page 2 of 2, rewrite, 26 bytes
      |⠙⠇⠎⠁\u{2800}⠵⠽⠍⠙⠵\u{2800}⠾{blanks(8)}|
      7e 02 52 19 07 0e 01 00 35 3d 0d 19 35 00 3e 00 00 00 00 00 00 00 00 9f fe 7e
    ack

    2 updates, 52 bytes

    """
  with_label("⠅⠍⠵⠽ ⠵⠽⠍⠙⠵ ⠮\n⠙⠇⠎⠁ ⠵⠽⠍⠙⠵ ⠾\n", () => {
    expect run_command("label --width 20") == CommandResult { stdout: expected }
  })
}

test "a greeting that follows noise on its line still greets, and replays from the record"
    with scenarios {
  input = "\0hello 8\nack 1\nnext\nack 2\nnehello 20\nack 3\nhello 20hello 8 # swapped\r\nack 4\n"
  stdout = """
    {hello_8}
    ack 1
    next
      update 2: page 2 of 3, patch, 9 bytes
      |⠠⠗⠕⠕⠍\u{2800}⠼⠙|
      7e 02 50 07 01 19 d2 33 7e
    ack 2
    hello 20
      update 3: page 2 of 3, rewrite, 26 bytes
      |⠠⠗⠕⠕⠍\u{2800}⠼⠙{blanks(12)}|
      7e 03 52 20 17 15 15 0d 00 3c 19 00 00 00 00 00 00 00 00 00 00 00 00 0d d4 7e
    ack 3
    hello 8
      update 4: page 2 of 3, rewrite, 14 bytes
      |⠠⠗⠕⠕⠍\u{2800}⠼⠙|
      7e 04 52 20 17 15 15 0d 00 3c 19 cd 97 7e
    ack 4

    4 updates, 63 bytes

    """
  stderr = """
    braille: line 1: it's damaged, but ends in hello 8, so it counts as a greeting
    braille: line 5: it's damaged, but ends in hello 20, so it counts as a greeting
    braille: line 7: it's damaged, but ends in hello 8, so it counts as a greeting

    """
  with_label(rooms, () => {
    expect run_command("label --live --timeout 60000 --record day.log -o frames", input: input)
      == CommandResult { stdout, stderr }
    expect read_file("day.log") == "hello 8\nack 1\nnext\nack 2\nhello 20\nack 3\nhello 8\nack 4\n"
    expect run_command("label day.log -o again") == CommandResult { stdout }
    expect read_file_bytes("again") == read_file_bytes("frames")
  })
}

test "any other damaged line is still a reset, and a comment is still a comment" with scenarios {
  input = "hello 8\nack 1\n\0next\n\0hello 256\n# hello 5\n"
    + "{"x".repeat(994)}hello 5\n{"x".repeat(993)}hello 5\nack 5\n"
  expected = """
    {hello_8}
    ack 1
    reset
      update 2: page 1 of 3, rewrite, 14 bytes
      |⠠⠗⠕⠕⠍\u{2800}⠼⠉|
      7e 02 52 20 17 15 15 0d 00 3c 09 53 23 7e
    reset
      update 3: page 1 of 3, rewrite, 14 bytes
      |⠠⠗⠕⠕⠍\u{2800}⠼⠉|
      7e 03 52 20 17 15 15 0d 00 3c 09 ae 6e 7e
    reset
      update 4: page 1 of 3, rewrite, 14 bytes
      |⠠⠗⠕⠕⠍\u{2800}⠼⠉|
      7e 04 52 20 17 15 15 0d 00 3c 09 4c 87 7e
    hello 5
      update 5: page 1 of 6, rewrite, 11 bytes
      |⠠⠗⠕⠕⠍|
      7e 05 52 20 17 15 15 0d fd 9b 7e
    ack 5

    5 updates, 67 bytes

    """
  with_label(rooms, () => {
    result = run_command("label --live --timeout 60000", input: input)
    expect result.exit_code == 0 and result.stdout == expected
    expect result.stderr.contains("line 6: it has over 1,000 bytes, so it counts as a reset")
    expect result.stderr.contains("line 7: it's damaged, but ends in hello 5")
  })
}

test "a log still refuses a greeting that follows noise" with scenarios {
  with_label(rooms, () => {
    result = run_command("label -", input: "hello 8\nack 1\nnehello 8\n")
    expect result.exit_code == 1 and result.stdout == "" and result.stderr.contains("line 3")
  })
}
