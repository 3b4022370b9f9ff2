// Compares the real main with the plain model in model.tests, on random input.
import random
import server/scenarios { CommandResult }
import ./main { expect_run }
import ./model { Model }

// Most events deliver a recent message, so that jobs get far before B takes over. The few names
// differ in length, and arrive out of byte order.
fn random_line(edit rng: random.Rng, message_count: Int) -> Text {
  node = ["A", "B"][rng.below(2)]
  job = ["b", "a-1", "a", "10", "9"][rng.below(5)]
  match rng.below(44) {
    0..=3 => "submit {node} {job}"
    4..=8 => "release {node} {job}"
    9..=10 => "tick A"
    11..=14 => "tick B"
    15 => "crash {node}"
    16..=18 => "restart {node}"
    19 => "show {node}"
    20 => "show P"
    21..=22 => "failback {node}"
    23..=24 => "clear {node}"
    _ if message_count == 0 => "submit A {job}"
    25..=28 => "deliver {1 + rng.below(message_count)}"
    else => "deliver {message_count - rng.below(min(message_count, 3))}"
  }
}

test "a long random run prints what the model does" (seed: u32) with scenarios {
  var rng = random.new(seed), expected = Model(), input = "", stdout = ""
  for _ in 0..300 {
    line = random_line(edit rng, expected.message_count())
    input.add("{line}\n")
    stdout.add("{expected.run(line)}\n")
  }

  expect_run(input, CommandResult { stdout })
}

// The test above has five jobs and short lines. Here each tick and each `show` lists up to hundreds
// of jobs, in a mix of states, and some messages are delivered long after they were sent.
test "a run with hundreds of jobs prints what the model does" (seed: u32) with scenarios {
  set_time_limit(120s)
  var rng = random.new(seed), expected = Model(), input = "", stdout = ""
  for round in 0..8 {
    for at in 0..400 {
      count = expected.message_count()
      node = if round < 5 { "A" } else { ["A", "B"][rng.below(2)] }
      line: Text = match at {
        0 => "tick A"
        1..=3 => if round < 5 { "restart B" } else { "tick B" }
        4..=6 => "show {["A", "B", "P"][at - 4]}"
        7 if round % 3 == 2 => "clear {["A", "B"][rng.below(2)]}"
        _ if at % 5 == 0 => "submit {node} {rng.below(1000)}"
        _ if at % 5 == 1 => "deliver {1 + rng.below(count)}"
        else => "deliver {count}"
      }

      input.add("{line}\n")
      stdout.add("{expected.run(line)}\n")
    }
  }

  expect_run(input, CommandResult { stdout })
}
