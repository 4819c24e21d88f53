// Serves a display: acts on each event from standard input as soon as its line has arrived.
import io
import tasks
import ./cells { Width }
import ./decoder
import ./events { Event }
import ./labels { Label }
import ./listener { Listener }
import ./preview { Preview }
import ./replay { Player }
import ./timer { Timer, WaitMs }
import ./visits { row, visit_after }

// The clock is looked at after each read, so a flood of input holds it up for only this much.
const max_read_bytes = 4096

pub data Files { out: io.File?, record: io.File? }

type Run { player: Player, preview: Preview, timer: Timer, files: Files }

// The clock runs just while an answer is awaited, and the preview has the page that's due.
spec fn is_in_step(run: Run) -> Bool {
  visit = visit_after(run.player.label, run.player.log) else return run.timer.deadline is none
  (run.timer.deadline is none) == visit.is_acknowledged
    and run.preview.pins == row(run.player.label, visit)
}

pub fn serve(take label: Label, width: Width?, wait_ms: WaitMs, take files: Files) {
  claim before Player.play(player, event) { identical(player.label, label) and event != :ack(none) }
  claim never uses Player.play except [Run.act]
  claim never uses files except [Run.act, io.File.close]

  var run = Run {
    player: Player.new(label),
    preview: Preview.new(),
    timer: Timer.new(wait_ms),
    files,
  }

  var listener = Listener.new()
  if width is some(announced) { run.act(:hello(announced)) }
  while read_input(run.timer) is some(bytes) {
    invariant is_in_step(run) and identical(run.player.label, old label)

    // Acting on these bytes may take a while, and an answer could arrive in time meanwhile.
    read_at = Clock.monotonic()
    for byte in bytes {
      heard = listener.hear(byte) else continue
      match heard {
        :intact(_) => {}
        :rescued(number, _) =>
          warn(number, "it's damaged, but ends in {heard.event()}, so it counts as a greeting")
        :damaged(number, damage) => warn(number, "{damage}, so it counts as a reset")
      }

      run.act(heard.event())
    }

    if run.timer.run_out(read_at) { run.act(:timeout) }
  }

  if not listener.partial.is_empty() {
    warn(listener.line_number, "it was cut off before its line feed, so it's dropped")
  }

  run.finish()
}

// Returns no bytes if none came in time, and none at the end of the input.
fn read_input(clock: Timer) -> List<u8>? {
  loop {
    match tasks.limit_waits(clock.patience(Clock.monotonic()), () => Stdin.read(max_read_bytes)) {
      :ok(bytes) => return bytes
      :timed_out => return List<u8>()
      :closed => return none
      :failed(reason) => fail io.Error { path: "standard input", reason }
      :malformed => fail io.Error { path: "standard input", reason: :other }

      // On a busy machine, the time can pass before the read begins. An answer may be waiting.
      :canceled => {}
    }
  }
}

fn Run.act(edit self, event: Event) {
  proved require is_in_step(self)
  claim if succeeds { is_in_step(self) }
  claim identical(@player.label, old @player.label)
  claim (@files.record is none) == (old @files.record is none)
  claim (@files.out is none) == (old @files.out is none)
  claim Player.play.calls.size <= 1 and keep.calls.size <= 1 and send.calls.size <= 1
  claim before Player.play(_, played) { played == event }
  claim before keep(_, kept) { kept == event }

  // A frame is the one that the event calls for, and isn't sent until the event is in the record.
  claim before send(_, frame) {
    (old @files.record is none or keep returned _)
      and last Player.play returned step
      and step.outcome is :sent(update)
      and frame == update.frame
  }

  claim if succeeds and old @files.record is not none { keep returned _ }
  claim if succeeds and old @files.out is not none {
    last Player.play returned step and (step.outcome is not :sent(_) or send returned _)
  }

  claim never uses files except [keep, send]

  step = @player.play(event)
  prove if visit_after(@player.label, @player.log) is some(visit) {
    pins = if event is :hello(width) { repeated_byte(0, width) } else { @preview.pins[..] }
    if step.outcome is :sent(update) {
      decoder.decode(pins, update.frame)?.row == row(@player.label, visit)
    } else {
      pins == row(@player.label, visit)
    }
  }

  if @files.record is some(file) { keep(file, event) }
  if step.outcome is :sent(update) and @files.out is some(file) { send(file, update.frame) }
  @timer.follow(step, Clock.monotonic())
  io.with_stdout(add => @preview.write_step(step, add))
}

fn send(out: io.File, frame: [u8]) {
  claim before io.File.add(_, bytes) { bytes == frame and io.File.add never called }
  claim if succeeds { io.File.add returned _ }

  out.add(frame)
}

fn keep(record: io.File, event: Event) {
  claim if succeeds { io.File.add returned _ }

  whole_size = record.size()
  record.add("{event}\n") catch failure {
    // Part of a line would spoil the record as a log. If it can't be cut off, as in a pipe, the
    // write's failure is still the one to report.
    record.resize(whole_size) catch _ {}
    fail failure
  }
}

fn Run.finish(take self) {
  Run { player, preview, files, .. } = take self
  if take files.record is some(file) { file.close() }
  if take files.out is some(file) { file.close() }
  ends_acknowledged = player.finish()
  io.with_stdout(add => add(preview.closing_lines(ends_acknowledged)))
}

fn warn(line_number: Int, message: Str) { io.print_error("braille: line {line_number}: {message}") }
