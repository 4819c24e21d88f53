// Serves a display: acts on each event from standard input as soon as its line has arrived.
import io
import ./cells { Width }
import ./events { Event }
import ./labels { Label }
import ./listener { Listener }
import ./preview { Preview }
import ./replay { Player }

type Run { player: Player, preview: Preview, out: io.File? }

pub fn serve(take label: Label, width: Width?, take out: io.File?) {
  var run = Run { player: Player.new(label), preview: Preview.new(), out }
  var listener = Listener.new()
  if width is some(announced) { run.act(:hello(announced)) }
  while io.read_stdin_chunk() is some(bytes) {
    for byte in bytes {
      heard = listener.hear(byte) else continue
      if heard is :damaged(number, damage) { warn(number, "{damage}, so it counts as a reset") }
      run.act(heard.event())
    }
  }

  if not listener.partial.is_empty() {
    warn(listener.line_number, "it was cut off before its line feed, so it's dropped")
  }

  run.finish()
}

fn Run.act(edit self, event: Event) {
  step = @player.play(event)
  if step.outcome is :sent(update) and @out is some(file) { file.add(update.frame) }
  io.with_stdout(add => @preview.write_step(step, add))
}

fn Run.finish(take self) {
  Run { player, preview, out } = take self
  if take out is some(file) { file.close() }
  ends_acknowledged = player.finish()
  io.with_stdout(add => add(preview.closing_lines(ends_acknowledged)))
}

fn warn(line_number: Int, message: Str) { io.print_error("braille: line {line_number}: {message}") }
