import system { FakeStdin }

// test/live.py found this, on a busy machine.
test "a read that was too late to begin is tried again" with Stdin = FakeStdin.new("ack 1\n") {
  Stdin.read.answer_next(:canceled)
  expect read_input(Timer.new(1))?.utf8() == "ack 1\n"
}
