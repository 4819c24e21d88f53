// Helpers for the tests in runs/, which run the real main on a simulated machine. That folder has a
// file for each subject. Their expected bytes are written out, and never come from the encoder.
import codec
import tasks
import server/scenarios { CommandResult, HostProcess, run_command, write_file }

pub const halls = "⠓⠁⠇⠇ ⠼⠁\n⠓⠁⠇⠇ ⠼⠃\n"

// At a width of 8, each line is a page. The two rooms differ by one cell, and so are patched.
pub const rooms = "⠠⠗⠕⠕⠍ ⠼⠉\n⠠⠗⠕⠕⠍ ⠼⠙\n⠠⠃⠗⠕⠝⠵⠑\n"
pub const rooms_apart = "⠠⠗⠕⠕⠍ ⠼⠉\n⠠⠃⠗⠕⠝⠵⠑\n⠠⠗⠕⠕⠍ ⠼⠙\n"

// How the preview of either of those starts.
pub const hello_8 = """
  hello 8
    update 1: page 1 of 3, rewrite, 14 bytes
    |⠠⠗⠕⠕⠍\u{2800}⠼⠉|
    7e 01 52 20 17 15 15 0d 00 3c 09 54 f5 7e
  """

// The machine also has a log with just a greeting, and the frames of an earlier run.
pub fn with_label(label: [u8], scene: fn()) {
  files = [("label", label), ("log", "hello 8\n".bytes), ("frames", "old".bytes)]
  scenarios.run(main, autostart: false, files: files, scene)
}

pub fn expect_preview(log: Str, expected: Str) {
  write_file("log", log)
  expect run_command("label log") == CommandResult { stdout: expected }
}

pub fn bytes_listed_in(preview: Str) -> List<u8>? {
  listed = preview.lines().filter(line => line.starts_with("  7e "))
  codec.from_hex(listed.join("").replace(" ", ""))
}

pub fn events_in(preview: Str) -> Text {
  preview.lines().filter(line => line.get(0) is some('a'..='z')).join(", ")
}

pub fn blanks(count: Size) -> Text { "\u{2800}".repeat(count) }

pub fn refusal(exit_code: Int, message: Str) -> CommandResult {
  CommandResult { exit_code, stderr: "braille: {message}\n" }
}

// Types the text, and lets that many milliseconds pass.
pub fn say(tool: HostProcess, text: Str, then_ms: Int) {
  tool.type_text(text)
  _ = tasks.sleep(Duration.from_ms(then_ms))
}
