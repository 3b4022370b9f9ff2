// Reads events from standard input, and prints one line for each.
import io
import ./commands { Malformed }
import ./simulation { Missing, Simulation }

fn main() -> u8 {
  var nodes = Simulation(), line_number = 0
  io.each_stdin_line(line => {
    line_number += 1
    if commands.parse(line) is some(command) { Console.print(nodes.run(command)) }
  }) catch e {
    return match e {
      Malformed(_) => io.report(2, "line {line_number}: malformed")
      Missing(_) => io.report(1, "line {line_number}: missing")
      io.Error(reason) => io.report(3, "can't read the input: {reason}")
    }
  }

  0
}
