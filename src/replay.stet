// Plays events through a session, one at a time or a whole log at once, and says what came of each.
import ./cells { Width }
import ./decoder
import ./encoder { max_frame_size }
import ./events { Event }
import ./labels { Label }
import ./paging
import ./sessions { Session }
import ./visits { Visit, duty, next_visit, row, visit_after }
import ./wire

pub type Replay {
  pub readonly label: ProofOnly<Label>,
  pub readonly log: ProofOnly<List<Event>>,
  pub readonly steps: List<Step>,
  pub readonly ends_acknowledged: Bool,
}
  claim follows(@label, @log, @steps)
  claim visit_after(@label, @log) is some(visit) and @ends_acknowledged == visit.is_acknowledged

pub data Step { event: Event, outcome: Outcome }
pub data Update { frame: List<u8>, page: Size, page_count: Size } where frame.size <= max_frame_size

pub type Outcome = sent(Update) | acknowledged | before_greeting | no_such_page | not_awaited

pub type NoGreeting {}

pub NoGreeting is Shown {
  fn text(self) -> LogLine { "the display never announces its width, as in \"hello 20\"" }
}

spec fn ends_on(label: Label, log: [Event], width: Width, page: Int) -> Bool {
  visit_after(label, log) is some(visit)
    and visit.width == width
    and visit.page == page
    and visit.is_acknowledged
}

// The log of a visitor who reads the whole label, on a display that answers every update.
pub fn every_page(label: Label, width: Width) -> List<Event> {
  claim result.size == 2 * paging.paginate(label, width).size
  claim every page in 0..result.size / 2 { ends_on(label, result[..2 * page + 2], width, page) }

  var log: List<Event> = [:hello(width), :ack(none)]
  prove ends_on(label, log, width, 0)
  for next in 1..paging.paginate(label, width).size {
    invariant log.size == 2 * next and ends_on(label, log, width, next - 1)

    log.extend([:next, :ack(none)])
    prove ends_on(label, log, width, next) by { unfold visit_after(label, log) 2 }
  }

  log
}

// Whether this is what has to come of the event. `before` is none until the first greeting.
spec fn is_right(label: Label, before: Visit?, event: Event, outcome: Outcome) -> Bool {
  visit = before else return match event {
    :hello(width) => rewrites(label, visits.first_visit(width), outcome)
    else => outcome is :before_greeting
  }

  after = next_visit(label, visit, event)
  match duty(label, visit, event) {
    :rewrite => rewrites(label, after, outcome)
    :turn(_) => outcome is :sent(update)
      and names_page(label, after, update)
      and encoder.is_page_turn(update.frame, after.number, row(label, visit), row(label, after))
    :take_answer => outcome is :acknowledged
    :nothing => if event is :next | :previous | :home {
      outcome is :no_such_page
    } else {
      outcome is :not_awaited
    }
  }
}

spec fn rewrites(label: Label, visit: Visit, outcome: Outcome) -> Bool {
  outcome is :sent(update)
    and names_page(label, visit, update)
    and encoder.is_rewrite(update.frame, visit.number, row(label, visit))
}

spec fn names_page(label: Label, visit: Visit, update: Update) -> Bool {
  update.page == visit.page and update.page_count == paging.paginate(label, visit.width).size
}

// Each event has one step, in order, with the outcome that the events before it call for.
pub spec fn follows(label: Label, log: [Event], steps: [Step]) -> Bool {
  steps.size == log.size and every at, step in steps {
    step.event == log[at] and is_right(label, visit_after(label, log[..at]), log[at], step.outcome)
  }
}

spec fn visit_of(session: Session) -> Visit {
  Visit {
    width: session.width,
    page: session.page,
    place: session.place,
    number: session.number,
    numbers_in_use: session.numbers_in_use,
    is_acknowledged: session.is_acknowledged,
  }
}

// Plays events as they come. Only the claims keep the earlier ones, so it doesn't grow.
pub type Player {
  pub readonly label: Label,
  pub readonly log: ProofOnly<List<Event>> = proof_only([]),
  pub readonly steps: ProofOnly<List<Step>> = proof_only([]),
  session: Session? = none,  // from the first greeting on
}
  claim follows(@label, @log, @steps)
  claim if @session is some(session) {
    identical(session.label, @label) and visit_after(@label, @log) == visit_of(session)
  } else {
    visit_after(@label, @log) is none
  }

pub fn Player.new(take label: Label) -> Player {
  claim identical(result.label, old label) and result.log == [] and result.steps == []

  Player { label }
}

pub fn Player.play(edit self, event: Event) -> Step {
  claim identical(@label, old @label)
  claim @log == old @log + [event] and @steps == old @steps + [result]

  outcome = if edit @session is some(session) {
    respond(edit session, event)
  } else if event is :hello(width) {
    (session, frame) = sessions.start(@label, width)
    greeted = sent(session, frame)
    @session = session
    greeted
  } else {
    :before_greeting
  }

  step = Step { event, outcome }
  @log = proof_only(@log + [event])
  @steps = proof_only(@steps + [step])
  step
}

// Whether the latest update has been acknowledged.
pub fn Player.finish(self) -> Bool {
  claim succeeds == (visit_after(@label, @log) is not none)
  claim if succeeds {
    visit_after(@label, @log) is some(visit) and result == visit.is_acknowledged
  }

  session = @session else fail NoGreeting {}
  session.is_acknowledged
}

pub fn run(label: Label, log: [Event]) -> Replay {
  claim succeeds == any event in log { event is :hello(_) }
  claim if succeeds { identical(result.label, label) and result.log == log }

  var player = Player.new(label), steps = List<Step>()
  for at, event in log {
    invariant identical(player.label, label) and player.log == log[..at] and player.steps == steps
    invariant (visit_after(label, log[..at]) is not none)
      == any earlier in log[..at] { earlier is :hello(_) }

    steps.push(player.play(event))
  }

  ends_acknowledged = player.finish()
  Replay { label: proof_only(label), log: proof_only(log), steps, ends_acknowledged }
}

fn respond(edit session: Session, event: Event) -> Outcome {
  claim identical(session.label, old session.label)
  claim visit_of(session) == next_visit(session.label, visit_of(old session), event)
  claim is_right(session.label, visit_of(old session), event, result)

  was_acknowledged = session.is_acknowledged
  if session.handle(event) is some(frame) { return sent(session, frame) }
  if session.is_acknowledged and not was_acknowledged { return :acknowledged }
  if event is :next | :previous | :home { :no_such_page } else { :not_awaited }
}

fn sent(session: Session, take frame: List<u8>) -> Outcome {
  require frame.size <= max_frame_size

  :sent(Update { frame, page: session.page, page_count: session.pages.size })
}

spec fn sent_frames(steps: [Step]) -> [List<u8>] {
  step = steps.last() else return []
  earlier = sent_frames(steps[..steps.size - 1])
  if step.outcome is :sent(update) { earlier + [update.frame] } else { earlier }
}

proof fn sends_whole_frames(label: Label, log: [Event], steps: [Step], done: Int) {
  require follows(label, log, steps), 0 <= done <= steps.size
  claim every frame in sent_frames(steps[..done]) { wire.is_one_frame(frame) }

  if done == 0 { return }
  sends_whole_frames(label, log, steps, done - 1)
  if steps[done - 1].outcome is :sent(update) and visit_after(label, log[..done]) is some(visit) {
    prove wire.is_one_frame(update.frame)
  }
}

// All that goes down the serial line, in order.
pub fn Replay.frames(self) -> List<u8> {
  claim result == sent_frames(@steps).flat_map(frame => frame)

  // A receiver finds just those frames, and nothing stops the line.
  claim wire.frames_in(result) == sent_frames(@steps)
  claim every byte in result { byte != 0x11 and byte != 0x13 }

  var bytes = List<u8>()
  for step in @steps {
    if step.outcome is :sent(update) { bytes.extend(update.frame) }
  }

  proof sends_whole_frames(@label, @log, @steps, @steps.size)
  proof wire.joined_frames_come_apart(sent_frames(@steps))
  bytes
}
