// The command: reads a label and a log or live events, writes the frames and prints their preview.
must not panic

import cli
import file_changes
import io
import system
import ./cells { Width }
import ./counts
import ./events { Event }
import ./labels { Label }
import ./live
import ./preview
import ./replay
import ./sharing
import ./timer { WaitMs }

// Turns a braille label into serial updates for a one-row display, and previews them.
data Options {
  label: cli.File,       // the label, in Unicode braille
  log: cli.FileOrDash?,  // what the display said, or - for standard input
  width: Width?,         // in place of a log, go through every page on a display this wide
  out: cli.File?,        // save the frames here, as raw bytes
  live: Bool,            // act on events from standard input as they come; --width is the greeting
  timeout: WaitMs?,      // live, how long to wait for an answer at first, by default 1000
  record: cli.File?,     // live, keep the events here, as a log
}
  where live or (log is none) != (width is none), "give either a LOG or --width",
    not live or log is none, "--live reads standard input, and takes no LOG",
    live or timeout is none, "--timeout needs --live",
    live or record is none, "--record needs --live"

Options is cli.Cli {
  label as "LABEL",
  log as "LOG",
  width as "-w --width CELLS",
  out as "-o --out FILE",
  timeout as "--timeout MS",
  record as "--record FILE"
}

// A mistake in the label or the log.
type InvalidInput { message: Text }

fn read_text(name: Str, path: Path?) -> Text {
  claim before io.reader_or_stdin(opened) { opened == path }
  claim if succeeds {
    last io.Reader.read_all returned contents and result.bytes == contents
  }

  bytes = io.reader_or_stdin(path).read_all()
  bytes.into_text() else fail InvalidInput { message: "the {name} isn't UTF-8" }
}

fn read_label(path: Path) -> Label {
  claim if succeeds {
    last labels.parse returned parsed and identical(result, parsed)
  }

  claim before labels.parse(text) { last read_text(_, some(path)) returned read and text == read }

  text = read_text("label", path)
  labels.parse(text) catch e { fail InvalidInput { message: "label: {e}" } }
}

fn read_log(path: Path?) -> List<Event> {
  claim if succeeds { last events.parse returned parsed and result == parsed }
  claim before events.parse(text) { last read_text(_, path) returned read and text == read }

  text = read_text("log", path)
  events.parse(text) catch e { fail InvalidInput { message: "log: {e}" } }
}

fn paths_of(options: Options) -> sharing.Paths {
  sharing.Paths {
    label: options.label.path(),
    log: if options.log is some(log) { log.path() else "/dev/stdin" } else { none },
    input: if options.live { "/dev/stdin" } else { none },
    warnings: if options.live { "/dev/stderr" } else { none },
    out: options.out?.path(),
    record: options.record?.path(),
  }
}

fn run(options: Options) {
  proved require not options.live

  // Nothing is saved or previewed until the whole of the label and the log has been accepted.
  claim before io.save_or_print(_, _) { sharing.check returned _ and replay.run returned _ }
  claim before io.with_stdout(_) { replay.run returned _ }
  claim before replay.run(label, log) {
    (last read_label returned read and identical(read, label))
      and ((last read_log returned logged and logged == log)
        or (last replay.every_page returned tour and tour == log))
  }

  // They're the label, the log and the width that the command line names.
  claim before read_label(path) { path == options.label.path() }
  claim before read_log(path) { options.log is some(log) and path == log.path() }
  claim before replay.every_page(label, width) {
    options.width == width and last read_label returned read and identical(read, label)
  }

  claim never uses files except [files.read, io.save_or_print]

  sharing.check(paths_of(options))
  label = read_label(options.label.path())
  log = if options.width is some(width) {
    replay.every_page(label, width)
  } else {
    read_log(options.log?.path())
  }

  played = replay.run(label, log) catch e { fail InvalidInput { message: "log: {e}" } }
  if options.out is some(out) { io.save_or_print(out.path(), add => add(played.frames())) }
  io.with_stdout(add => preview.write(played, add))
}

fn run_live(options: Options) {
  // No file is emptied until the command line and the label have been accepted.
  claim before file_changes.create(_, _) {
    sharing.check returned _ and sharing.check_record never failed and read_label returned _
  }

  // Nor is any event read, even if there's no file to empty.
  claim before live.serve(_, _, _, _) {
    sharing.check returned _ and sharing.check_record returned _
  }

  claim before read_label(path) { path == options.label.path() }
  claim before live.serve(label, width, wait_ms, _) {
    (last read_label returned read and identical(read, label))
      and width == options.width
      and wait_ms == (options.timeout else 1000)
  }

  claim never uses files except [files.read, file_changes.create, live.serve]

  paths = paths_of(options)
  sharing.check(paths)
  label = read_label(options.label.path())
  out = create(options.out)
  sharing.check_record(paths)
  files = live.Files { out, record: create(options.record) }
  live.serve(
    label,
    options.width,
    options.timeout else timer.default_wait_ms,
    files,
  ) catch replay.NoGreeting(e) {
    fail InvalidInput { message: "{e}" }
  }
}

fn create(file: cli.File?) -> io.File? { file_changes.create(try file?.path(), durable: false) }

fn main() -> u8 {
  options = cli.read<Options>("braille") catch e { return cli.report(e) }
  (if options.live { run_live(options) } else { run(options) }) catch failure {
    return match failure {
      InvalidInput(invalid) => io.report(1, "braille: {system.unquoted_line(invalid.message)}")
      cli.Error(error) => cli.report(error)
      io.Error(error) => io.report(2, "braille: {error}")
      counts.Overflow(error) => io.report(2, "braille: {error}")
    }
  }

  0
}
