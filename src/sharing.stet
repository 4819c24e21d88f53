// Which of a run's files and streams may be the same place, and what's said if they may not.
import cli
import io

// Where a run reads and writes. Each is none in a run that doesn't use it.
pub data Paths {
  label: Path,
  log: Path?,
  input: Path?,     // a live run's events
  warnings: Path?,  // about those events
  out: Path?,
  record: Path?,
}

type Place = label | log | input | preview | warnings | tty | out | record

// What two of them may both be. A file or a pipe mixes all that's written to it, and gives it back
// to a reader. But /dev/null keeps nothing, and a terminal, a port or a socket goes both ways.
type Exception = nothing | device | device_or_socket

// The pairs that may not be the same place. Any other pair may. If several rules are broken, the
// first of them gives the message.
table Rule        | written: Place | other: Place | except: Exception {
  out_label       | :out           | :label       | :nothing
  out_log         | :out           | :log         | :nothing
  out_input       | :out           | :input       | :device
  out_preview     | :out           | :preview     | :device
  out_warnings    | :out           | :warnings    | :device
  preview_input   | :preview       | :input       | :device_or_socket
  warnings_input  | :warnings      | :input       | :device_or_socket
  record_label    | :record        | :label       | :nothing
  record_input    | :record        | :input       | :nothing
  record_preview  | :record        | :preview     | :nothing
  record_warnings | :record        | :warnings    | :nothing
  record_tty      | :record        | :tty         | :nothing
  record_out      | :record        | :out         | :nothing
}

table message(rule: Rule) -> LogLine {
  :out_label       => "--out is one of the inputs"
  :out_log         => "--out is one of the inputs"
  :out_input       => "--out is one of the inputs"
  :out_preview     => "--out is where the preview goes"
  :out_warnings    => "--out is where standard error goes"
  :preview_input   => "standard input is where the preview goes"
  :warnings_input  => "standard input is where standard error goes"
  :record_label    => "--record is one of the inputs"
  :record_input    => "--record is one of the inputs"
  :record_preview  => "--record is where the preview goes"
  :record_warnings => "--record is where standard error goes"
  :record_tty      => "--record is the terminal, which the preview and warnings may share"
  :record_out      => "--record is where the frames go"
}

// Refuses the run if it breaks a rule.
pub fn check(paths: Paths) {
  claim if succeeds {
    every rule in Rule.all { is_broken(rule, paths) returned false }
  }

  for rule in Rule.all {
    if is_broken(rule, paths) { fail cli.invalid("braille", message(rule)) }
  }
}

// A link to a missing file only shows where it leads once that's made. So after a live run has made
// its --out, it checks the record again.
pub fn check_record(paths: Paths) {
  for rule in Rule.all {
    if rule.written == :record and is_broken(rule, paths) {
      fail cli.invalid("braille", message(rule))
    }
  }
}

fn is_broken(rule: Rule, paths: Paths) -> Bool {
  written = paths.of(rule.written) else return false
  other = paths.of(rule.other) else return false
  is_shared = if rule == :record_out {
    is_same_place(written, other)
  } else {
    io.is_same_file(written, other)
  }

  is_shared and not is_excepted(written, rule.except)
}

fn Paths.of(self, place: Place) -> Path? {
  match place {
    :label => @label
    :log => @log
    :input => @input
    :preview => "/dev/stdout"
    :warnings => @warnings
    :out => @out
    :record => @record

    // It stands for the run's terminal, but never compares equal to that terminal's own name.
    :tty => "/dev/tty"
  }
}

fn is_excepted(path: Path, exception: Exception) -> Bool {
  match exception {
    :nothing => false
    :device => io.stat(path)?.kind == :char_device
    :device_or_socket => io.stat(path)?.kind is some(:char_device | :socket)
  }
}

// Neither has to exist yet. io.is_within would say too, but can't be proved not to panic.
fn is_same_place(first: Path, second: Path) -> Bool {
  if io.exists(first) { return io.is_same_file(first, second) }
  first.name() == second.name() and folder_of(first).is_same_file(folder_of(second))
}

// The limits don't list the folder, so it can't be looked up by its own name.
fn folder_of(path: Path) -> io.Stat {
  match FileInfo.open_parent(path, :read) {
    :ok(folder) => io.File.of(folder, path.display()).stat()
    :failed(reason) => fail io.error(path, reason)
  }
}
