// Reads events from standard input, and prints one line for each.
import io
import system { Stdout }
import ./commands { Malformed }
import ./simulation { Missing, Simulation }

fn main() -> u8 {
  var nodes = Simulation(), line_number = 0
  io.with_stdout(add => io.each_stdin_line(line => {
    line_number += 1
    if commands.parse(line) is some(command) { add(nodes.run(command) + "\n") }
  })) catch e {
    // Exit codes 1 and 2 say that the earlier output was kept, so its loss comes first.
    if Stdout.flush() is :failed(reason) { return io.report(3, "can't write the output: {reason}") }
    return match e {
      Malformed(_) => io.report(2, "line {line_number}: malformed")
      Missing(_) => io.report(1, "line {line_number}: missing")
      io.Error(reason) => io.report(3, "can't read the input: {reason}")
    }
  }

  0
}
