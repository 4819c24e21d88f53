// How long a live run waits for an answer.
import sim
import tasks
import server/scenarios { HostProcess, run_command, start_command }
import /src/main { events_in, halls, rooms, say, with_label }

// The fakes usually take a few milliseconds, which would blur what these tests measure.
fn with_exact_time(scene: fn()) {
  sim.set_max_delay(0ms)
  with_label(rooms, scene)
}

fn timeouts(tool: HostProcess) -> Int { tool.stdout().lines().count(line => line == "timeout") }

// Expects the clock to run out that long from now, give or take a millisecond, and just once.
fn expect_timeout_in(tool: HostProcess, ms: Int) {
  before = timeouts(tool)
  say(tool, "", ms - 1)
  expect timeouts(tool) == before
  for _ in 0..20 {
    if timeouts(tool) == before { _ = tasks.sleep(100us) }
  }

  expect timeouts(tool) == before + 1
}

test "the wait starts at a second, and doubles up to a minute" with scenarios {
  with_exact_time(() => {
    tool = start_command("label --live -w 8")
    for seconds in [1, 2, 4, 8, 16, 32, 60, 60] { expect_timeout_in(tool, 1000 * seconds) }
    tool.close_input()
    expect tool.wait_for_exit(1ms) == 0
  })
}

test "an accepted answer or a greeting puts the wait back, and nothing else changes it"
    with scenarios {
  (text, wait_ms) = each(
    ("ack 3\nnext\n", 100),
    ("hello 8\n", 100),
    ("ack 2\nnext\n", 400),
    ("timeout\n", 400),
    ("reset\n", 400),
    ("home\n", 400),
    ("ack\n", 400),
  )

  with_exact_time(() => {
    tool = start_command("label --live -w 8 --timeout 100")
    for ms in [100, 200] { expect_timeout_in(tool, ms) }
    say(tool, "", 50)
    say(tool, text, 10)
    expect_timeout_in(tool, wait_ms - 10)
  })
}

test "other input doesn't put the clock off, and the clock loses no half of a line" with scenarios {
  with_exact_time(() => {
    tool = start_command("label --live -w 8 --timeout 100")
    for text in ["ack 9\n", "# a comment\n", "\n", "ac"] { say(tool, text, 20) }
    expect_timeout_in(tool, 20)
    say(tool, "k 2\n", 1)
    expect events_in(tool.stdout()) == "hello 8, ack 9, timeout, ack 2" and tool.stderr() == ""
  })
}

test "no clock runs while nothing is awaited" with scenarios {
  with_exact_time(() => {
    tool = start_command("label --live")
    for text in ["next\n", "hello 8\nack 1\n", "previous\n"] { say(tool, text, 3_600_000) }
    expect events_in(tool.stdout()) == "next, hello 8, ack 1, previous"
  })
}

test "--timeout needs --live, and is from 1 to 60000" with scenarios {
  with_label(halls, () => {
    for arguments in ["log --timeout 500", "--live --timeout 0", "--live --timeout 60001"] {
      result = run_command("label {arguments}", input: "hello 8\n")
      expect result.exit_code == 2 and result.stdout == ""
    }

    expect run_command("label --live -w 8 --timeout {each(1, 60000)}").exit_code == 0
  })
}
