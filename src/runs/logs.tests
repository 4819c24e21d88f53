// Runs without --live: the preview, the saved frames, and mistakes in what's given.
import server/scenarios {
  CommandResult, check_all_or_nothing, read_file, read_file_bytes, run_command, write_file,
}
import /src/main { bytes_listed_in, halls, refusal, rooms, with_label }

test "the preview has each event, with the row and the bytes of its update" with scenarios {
  log = "next\nhello 8\nack 1\nprevious\nnext\nack 1\ntimeout\n"
  expected = """
    next
      ignored: the display hasn't announced its width
    hello 8
      update 1: page 1 of 2, rewrite, 15 bytes
      |⠓⠁⠇⠇\u{2800}⠼⠁\u{2800}|
      7e 01 52 7d 33 01 07 07 00 3c 01 00 bf a4 7e
    ack 1
    previous
      ignored: there's no page that way
    next
      update 2: page 2 of 2, patch, 9 bytes
      |⠓⠁⠇⠇\u{2800}⠼⠃\u{2800}|
      7e 02 50 06 01 03 08 41 7e
    ack 1
      ignored: no such update is waiting for an answer
    timeout
      update 3: page 2 of 2, rewrite, 15 bytes
      |⠓⠁⠇⠇\u{2800}⠼⠃\u{2800}|
      7e 03 52 7d 33 01 07 07 00 3c 03 00 f5 0c 7e

    3 updates, 39 bytes
    The last update wasn't acknowledged.

    """
  with_label(halls, () => {
    expect run_command("label -", input: log) == CommandResult { stdout: expected }
  })
}

const sample_label: [u8] = embed "../../examples/bell.txt"
const sample_log: [u8] = embed "../../examples/visit.log"

test "the sample visit gives the update that README.md shows" with scenarios {
  with_label(sample_label, () => {
    write_file("log", sample_log)
    result = run_command("label log -o new")
    expect result.exit_code == 0 and result.stdout.ends_with("\n5 updates, 122 bytes\n")
    expect result.stdout.contains("  update 4: page 3 of 4, patch, 16 bytes\n")
    expect result.stdout.contains("  7e 04 50 00 08 20 17 15 15 0d 00 3c 09 d9 0a 7e\n")
    expect read_file_bytes("new")?.size == 122
  })
}

test "--width goes through every page, as a visitor's log would" with scenarios {
  with_label(halls, () => {
    toured = run_command("label --width 5")
    expect toured.stdout.contains("page 4 of 4")
    expect toured == run_command("label -", input: "hello 5\nack\n" + "next\nack\n".repeat(3))
  })
}

test "there has to be one log or one possible width" with scenarios {
  with_label(halls, () => {
    result = run_command(each("label log -w 5", "label -w 0", "label -w 256"))
    expect result.exit_code == 2 and result.stdout == ""
  })
}

test "a missing file or operand exits with 2" with scenarios {
  with_label(halls, () => {
    expect run_command("x log") == refusal(2, "\"x\": no such file or folder")
    expect run_command("label").exit_code == 2
  })
}

test "a mistake in the label or the log exits with 1, and prints no preview" with scenarios {
  with_label(halls, () => {
    expect run_command("log log")
      == refusal(1, "label: line 1, column 1: U+0068 is neither a braille cell nor a space")
    expect run_command("label -", input: "hello 8\nhello 0")
      == refusal(1, "log: line 2: hello needs a width from 1 to 255")
    expect run_command("label -", input: "next")
      == refusal(1, "log: the display never announces its width, as in \"hello 20\"")
    expect run_command("label -", input: [0xff]) == refusal(1, "the log isn't UTF-8")
  })
}

test "a mistake in the label is placed by its line and column, counting empty lines"
    with scenarios {
  with_label("⠃⠑⠇⠇\n\n⠚⠁r\n", () => {
    expect run_command("label --width 8")
      == refusal(1, "label: line 3, column 3: U+0072 is neither a braille cell nor a space")
  })
}

test "in a log, home takes no number, and the message for an unknown event lists it"
    with scenarios {
  known = "hello WIDTH, next, previous, home, ack, ack NUMBER, timeout or reset"
  with_label(rooms, () => {
    expect run_command("label -", input: "hello 8\nack\n{each("home 1", "start")}\n")
      == refusal(1, "log: line 3: expected {known}")
  })
}

test "a log still refuses a greeting that follows noise" with scenarios {
  with_label(rooms, () => {
    result = run_command("label -", input: "hello 8\nack 1\nnehello 8\n")
    expect result.exit_code == 1 and result.stdout == "" and result.stderr.contains("line 3")
  })
}

test "--out saves the very frames that the preview shows" with scenarios {
  with_label(halls, () => {
    preview = run_command("label - -o new", input: "hello 8\nack\nnext\nreset").stdout
    expect preview.count("\n  7e ") == 3
    expect read_file_bytes("new") == bytes_listed_in(preview)
  })
}

test "--out never replaces an input" with scenarios {
  with_label(halls, () => {
    result = run_command("label log -o {each("label", "./log")}")
    expect result.exit_code == 2 and result.stderr.contains("--out is one of the inputs")
    expect read_file("label") == halls and read_file("log") == "hello 8\n"
  })
}

test "a mistake late in the log leaves the old frames alone" with scenarios {
  with_label(halls, () => {
    expect run_command("label - -o frames", input: "hello 8\nack\nnxet").exit_code == 1
    expect read_file("frames") == "old"
  })
}

test "whatever fails, the frames are saved whole or not at all" with scenarios {
  with_label(halls, () => check_all_or_nothing("label log -o new"))
}
