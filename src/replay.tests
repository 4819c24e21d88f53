import ./encoder

fn replayed(log: [Event]) -> Replay { run(labels.parse("⠁\n⠃"), log) }

test "each event gets an outcome" {
  replay = replayed([:reset, :next, :hello(1), :ack(2), :ack(1), :timeout, :previous, :next])
  expect replay.steps.map(step => step.outcome) == [
    :before_greeting,
    :before_greeting,
    :sent(Update { frame: encoder.rewrite(1, [1]), page: 0, page_count: 2 }),
    :not_awaited,
    :acknowledged,
    :not_awaited,
    :no_such_page,
    :sent(Update { frame: encoder.rewrite(2, [3]), page: 1, page_count: 2 }),
  ]
  expect replay.frames() == encoder.rewrite(1, [1]) + encoder.rewrite(2, [3])
  expect not replay.ends_acknowledged
  expect replayed([:hello(1), :ack(none)]).ends_acknowledged
}

test "a log has to have a greeting" {
  expect replayed([]) fails NoGreeting {}
  expect replayed([:next, :ack(none)]) fails NoGreeting {}
}
