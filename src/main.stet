// The command: reads a label and a log or live events, writes the frames and prints their preview.
must not panic

import cli
import file_changes
import io
import system
import ./cells { Width }
import ./counts
import ./events { Event }
import ./labels { Label }
import ./live
import ./preview
import ./replay
import ./timer { WaitMs }

// Turns a braille label into serial updates for a one-row display, and previews them.
data Options {
  label: cli.File,       // the label, in Unicode braille
  log: cli.FileOrDash?,  // what the display said, or - for standard input
  width: Width?,         // in place of a log, go through every page on a display this wide
  out: cli.File?,        // save the frames here, as raw bytes
  live: Bool,            // act on events from standard input as they come; --width is the greeting
  timeout: WaitMs?,      // live, how long to wait for an answer at first, by default 1000
  record: cli.File?,     // live, keep the events here, as a log
}
  where live or (log is none) != (width is none), "give either a LOG or --width",
    not live or log is none, "--live reads standard input, and takes no LOG",
    live or timeout is none, "--timeout needs --live",
    live or record is none, "--record needs --live"

Options is cli.Cli {
  label as "LABEL",
  log as "LOG",
  width as "-w --width CELLS",
  out as "-o --out FILE",
  timeout as "--timeout MS",
  record as "--record FILE"
}

// A mistake in the label or the log.
type InvalidInput { message: Text }

fn read_text(name: Str, path: Path?) -> Text {
  claim before io.reader_or_stdin(opened) { opened == path }
  claim if succeeds {
    last io.Reader.read_all returned contents and result.bytes == contents
  }

  bytes = io.reader_or_stdin(path).read_all()
  bytes.into_text() else fail InvalidInput { message: "the {name} isn't UTF-8" }
}

fn read_label(path: Path) -> Label {
  claim if succeeds {
    last labels.parse returned parsed and identical(result, parsed)
  }

  claim before labels.parse(text) { last read_text(_, some(path)) returned read and text == read }

  text = read_text("label", path)
  labels.parse(text) catch e { fail InvalidInput { message: "label: {e}" } }
}

fn read_log(path: Path?) -> List<Event> {
  claim if succeeds { last events.parse returned parsed and result == parsed }
  claim before events.parse(text) { last read_text(_, path) returned read and text == read }

  text = read_text("log", path)
  events.parse(text) catch e { fail InvalidInput { message: "log: {e}" } }
}

fn would_overwrite_input(options: Options) -> Bool {
  out = options.out?.path() else return false
  io.is_same_file(out, options.label.path())
    or (options.log is some(log) and io.is_same_file(out, log.path() else "/dev/stdin"))
}

// A file or a pipe would mix the frames with the stream. A device may serve both: /dev/null keeps
// neither, and a port carries frames one way and events the other.
fn would_mix_frames(options: Options, stream: Path) -> Bool {
  out = options.out?.path() else return false
  io.is_same_file(out, stream) and io.stat(out)?.kind != :char_device
}

fn would_feed_input(options: Options) -> Bool { would_mix_frames(options, "/dev/stdin") }
fn would_share_output(options: Options) -> Bool { would_mix_frames(options, "/dev/stdout") }
fn would_share_warnings(options: Options) -> Bool { would_mix_frames(options, "/dev/stderr") }

fn run(options: Options) {
  proved require not options.live

  // Nothing is saved or previewed until the whole of the label and the log has been accepted.
  claim before io.save_or_print(_, _) {
    would_overwrite_input returned false
      and would_share_output returned false
      and replay.run returned _
  }

  claim before io.with_stdout(_) { replay.run returned _ }
  claim before replay.run(label, log) {
    (last read_label returned read and identical(read, label))
      and ((last read_log returned logged and logged == log)
        or (last replay.every_page returned tour and tour == log))
  }

  // They're the label, the log and the width that the command line names.
  claim before read_label(path) { path == options.label.path() }
  claim before read_log(path) { options.log is some(log) and path == log.path() }
  claim before replay.every_page(label, width) {
    options.width == width and last read_label returned read and identical(read, label)
  }

  claim never uses files except [files.read, io.save_or_print]

  if would_overwrite_input(options) { fail cli.invalid("braille", "--out is one of the inputs") }
  if would_share_output(options) {
    fail cli.invalid("braille", "--out is where the preview goes")
  }

  label = read_label(options.label.path())
  log = if options.width is some(width) {
    replay.every_page(label, width)
  } else {
    read_log(options.log?.path())
  }

  played = replay.run(label, log) catch e { fail InvalidInput { message: "log: {e}" } }
  if options.out is some(out) { io.save_or_print(out.path(), add => add(played.frames())) }
  io.with_stdout(add => preview.write(played, add))
}

// A terminal, a port or a socket may serve both ways. A file or a pipe gives back what's written.
fn would_read_back(output: Path) -> Bool {
  io.is_same_file(output, "/dev/stdin")
    and io.stat(output)?.kind is not some(:char_device | :socket)
}

fn check_streams() {
  if would_read_back("/dev/stdout") {
    fail cli.invalid("braille", "standard input is where the preview goes")
  }

  if would_read_back("/dev/stderr") {
    fail cli.invalid("braille", "standard input is where standard error goes")
  }
}

fn check_record(options: Options) {
  record = options.record?.path() else return
  if io.is_same_file(record, options.label.path()) or io.is_same_file(record, "/dev/stdin") {
    fail cli.invalid("braille", "--record is one of the inputs")
  }

  if io.is_same_file(record, "/dev/stdout") {
    fail cli.invalid("braille", "--record is where the preview goes")
  }

  if io.is_same_file(record, "/dev/stderr") {
    fail cli.invalid("braille", "--record is where standard error goes")
  }

  // It stands for the run's terminal, but never compares equal to that terminal's own name.
  if io.is_same_file(record, "/dev/tty") {
    fail cli.invalid(
      "braille",
      "--record is the terminal, which the preview and warnings may share",
    )
  }

  if options.out is some(out) and is_same_place(record, out.path()) {
    fail cli.invalid("braille", "--record is where the frames go")
  }
}

// Neither has to exist yet. io.is_within would say too, but can't be proved not to panic.
fn is_same_place(first: Path, second: Path) -> Bool {
  if io.exists(first) { return io.is_same_file(first, second) }
  first.name() == second.name() and folder_of(first).is_same_file(folder_of(second))
}

// The limits don't list the folder, so it can't be looked up by its own name.
fn folder_of(path: Path) -> io.Stat {
  match FileInfo.open_parent(path, :read) {
    :ok(folder) => io.File.of(folder, path.display()).stat()
    :failed(reason) => fail io.error(path, reason)
  }
}

fn run_live(options: Options) {
  // No file is emptied until the command line and the label have been accepted.
  claim before file_changes.create(_, _) {
    would_overwrite_input returned false
      and would_feed_input returned false
      and would_share_output returned false
      and would_share_warnings returned false
      and check_streams returned _
      and last check_record returned _
      and read_label returned _
  }

  // Nor is any event read, even if there's no file to empty.
  claim before live.serve(_, _, _, _) { check_streams returned _ }
  claim before read_label(path) { path == options.label.path() }
  claim before live.serve(label, width, wait_ms, _) {
    (last read_label returned read and identical(read, label))
      and width == options.width
      and wait_ms == (options.timeout else 1000)
  }

  claim never uses files except [files.read, file_changes.create, live.serve]

  if would_overwrite_input(options) or would_feed_input(options) {
    fail cli.invalid("braille", "--out is one of the inputs")
  }

  if would_share_output(options) {
    fail cli.invalid("braille", "--out is where the preview goes")
  }

  if would_share_warnings(options) {
    fail cli.invalid("braille", "--out is where standard error goes")
  }

  check_streams()
  check_record(options)
  label = read_label(options.label.path())
  out = create(options.out)
  check_record(options)  // A link to a missing file only shows where it leads once that's made.
  files = live.Files { out, record: create(options.record) }
  live.serve(
    label,
    options.width,
    options.timeout else timer.default_wait_ms,
    files,
  ) catch replay.NoGreeting(e) {
    fail InvalidInput { message: "{e}" }
  }
}

fn create(file: cli.File?) -> io.File? { file_changes.create(try file?.path(), durable: false) }

fn main() -> u8 {
  options = cli.read<Options>("braille") catch e { return cli.report(e) }
  (if options.live { run_live(options) } else { run(options) }) catch failure {
    return match failure {
      InvalidInput(invalid) => io.report(1, "braille: {system.unquoted_line(invalid.message)}")
      cli.Error(error) => cli.report(error)
      io.Error(error) => io.report(2, "braille: {error}")
      counts.Overflow(error) => io.report(2, "braille: {error}")
    }
  }

  0
}
