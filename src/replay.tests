import ./encoder

fn replayed(log: [Event]) -> Replay { run(labels.parse("⠁\n⠃"), log) }

test "each event gets an outcome" {
  replay = replayed([:reset, :next, :hello(1), :ack(2), :ack(1), :timeout, :previous, :next])
  expect replay.steps.map(step => step.outcome) == [
    :before_greeting,
    :before_greeting,
    :sent(Update { frame: encoder.rewrite(1, [1]), page: 0, page_count: 2 }),
    :not_awaited,
    :acknowledged,
    :not_awaited,
    :no_such_page,
    :sent(Update { frame: encoder.rewrite(2, [3]), page: 1, page_count: 2 }),
  ]
  expect replay.frames() == encoder.rewrite(1, [1]) + encoder.rewrite(2, [3])
  expect not replay.ends_acknowledged
  expect replayed([:hello(1), :ack(none)]).ends_acknowledged
}

test "a log has to have a greeting" {
  expect replayed([]) fails NoGreeting {}
  expect replayed([:next, :ack(none)]) fails NoGreeting {}
}

test "a player says how things stand after each event" {
  var player = Player.new(labels.parse("⠁"))
  expect player.play(:next) == Step { event: :next, outcome: :before_greeting }
  expect player.finish() fails NoGreeting {}
  expect player.play(:hello(1)).outcome is :sent(_) and not player.finish()
  expect player.play(:ack(1)).outcome == :acknowledged and player.finish()
}
