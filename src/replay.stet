// Runs a whole log through a session, and keeps what came of each event.
import ./cells { Width }
import ./events { Event }
import ./labels { Label }
import ./paging
import ./sessions { Session }

pub data Replay { steps: List<Step>, ends_acknowledged: Bool }
pub data Step { event: Event, outcome: Outcome }
pub data Update { frame: List<u8>, page: Size, page_count: Size }

pub type Outcome = sent(Update) | acknowledged | before_greeting | no_such_page | not_awaited

pub type NoGreeting {}

pub NoGreeting is Shown {
  fn text(self) -> LogLine { "the display never announces its width, as in \"hello 20\"" }
}

// The log of a visitor who reads the whole label, on a display that answers every update.
pub fn every_page(label: Label, width: Width) -> List<Event> {
  var log: List<Event> = [:hello(width), :ack(none)]
  for _ in 1..paging.paginate(label, width).size { log.extend([:next, :ack(none)]) }
  log
}

pub fn run(label: Label, log: [Event]) -> Replay {
  var steps = List<Step>()
  for at, event in log {
    if event is :hello(width) {
      var session = Session.new(label, width)
      for later in log[at..] {
        steps.push(Step { event: later, outcome: play(edit session, later) })
      }

      return Replay { steps, ends_acknowledged: session.state == :acknowledged }
    }

    steps.push(Step { event, outcome: :before_greeting })
  }

  fail NoGreeting {}
}

fn play(edit session: Session, event: Event) -> Outcome {
  state_before = session.state
  if session.handle(event) is some(frame) {
    return :sent(Update { frame, page: session.page, page_count: session.pages.size })
  }

  if session.state != state_before { return :acknowledged }
  if event is :next | :previous { :no_such_page } else { :not_awaited }
}

// All that goes down the serial line, in order.
pub fn Replay.frames(self) -> List<u8> {
  var bytes = List<u8>()
  for step in @steps {
    if step.outcome is :sent(update) { bytes.extend(update.frame) }
  }

  bytes
}
