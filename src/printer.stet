// The printer, P (R5).
import ./protocol { Job, Message }

pub type Printer {
  copies: Map<Job, Int> = Map(),
  printed_numbers: Set<Int> = Set(),  // The PRINT messages that have made their copy.
}

pub fn Printer.new() -> Printer { Printer {} }

// Handles the message that has this number, and returns the reply to its sender.
pub fn Printer.receive(edit self, number: Int, message: Message) -> Message? {
  match message {
    :about(:print, job) => {
      if @printed_numbers.add(number) { @copies.increment(job) }
      :about(:done, job)
    }
    :about(:query, job) => :about(if @copies.has(job) { :done } else { :unseen }, job)
    else => none
  }
}

pub fn Printer.copies_in_order(self) -> List<(Job, Int)> {
  @copies.keys().sorted().map(job => (job, @copies[job]))
}

test "each PRINT makes one copy, however often it's delivered" {
  var printer = Printer()
  for (number, job) in [(1, "b"), (1, "b"), (2, "a"), (3, "b"), (1, "b")] {
    expect printer.receive(number, :about(:print, job)) == :about(:done, job)
  }

  expect printer.copies_in_order() == [("a", 1), ("b", 2)]
}

test "a QUERY says whether the job was ever printed, and prints nothing" {
  var printer = Printer()
  expect printer.receive(1, :about(:query, "j")) == :about(:unseen, "j")
  expect printer.copies_in_order().is_empty()

  _ = printer.receive(2, :about(:print, "j"))
  expect printer.receive(1, :about(:query, "j")) == :about(:done, "j")
}
