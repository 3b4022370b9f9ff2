// The printer, P (R5).
import ./protocol { Job, Message }

pub type Printer {
  copies: Map<Job, Int> = Map(),
  printed_numbers: Set<Int> = Set(),  // The PRINT messages that have made their copy.
}
  // There are as many copies as distinct PRINTs, and a job is only listed once it has one.
  claim @copies.values().sum() == @printed_numbers.size
  claim every _, count in @copies { count >= 1 }

pub spec fn Printer.copies_of(self, job: Job) -> Int { @copies.get(job) else 0 }
pub spec fn Printer.has_printed(self, number: Int) -> Bool { @printed_numbers.has(number) }

pub fn Printer.new() -> Printer {
  claim every job: Job { result.copies_of(job) == 0 }
  claim every number: Int { not result.has_printed(number) }

  Printer {}
}

// Handles the message that has this number, and returns the reply to its sender.
pub fn Printer.receive(edit self, number: Int, message: Message) -> Message? {
  // A PRINT makes one copy of its job the first time that its number is seen. Nothing else does.
  claim every job: Job {
    is_new_print = message == :about(:print, job) and not (old self).has_printed(number)
    @copies_of(job) == (old self).copies_of(job) + if is_new_print { 1 } else { 0 }
  }

  claim every other: Int {
    @has_printed(other)
      == ((old self).has_printed(other) or (other == number and message is :about(:print, _)))
  }

  // UNSEEN invites the operator to print again, so it's only said of a job with no copy.
  claim result == match message {
    :about(:print, job) => :about(:done, job)
    :about(:query(asked), job) =>
      :about(if @copies_of(job) == 0 { :unseen(asked) } else { :done }, job)
    else => none
  }

  match message {
    :about(:print, job) => {
      if @printed_numbers.add(number) { @copies.increment(job) }
      :about(:done, job)
    }
    :about(:query(asked), job) => :about(if @copies.has(job) { :done } else { :unseen(asked) }, job)
    else => none
  }
}

pub fn Printer.copies_in_order(self) -> List<(Job, Int)> {
  // `show P` hides no copy, and invents none.
  claim every (job, copies) in result { copies == @copies_of(job) and copies > 0 }
  claim every job: Job {
    @copies_of(job) == 0 or any (listed, _) in result { listed == job }
  }

  @copies.keys().sorted().map(job => (job, @copies[job]))
}

test "each PRINT makes one copy, however often it's delivered" {
  var printer = Printer()
  for (number, job) in [(1, "b"), (1, "b"), (2, "a"), (3, "b"), (1, "b")] {
    expect printer.receive(number, :about(:print, job)) == :about(:done, job)
  }

  expect printer.copies_in_order() == [("a", 1), ("b", 2)]
}

test "a QUERY says whether the job was ever printed, and prints nothing" {
  asked = each(protocol.Asked.after_releases(2), :on_beat)
  var printer = Printer()
  expect printer.receive(1, :about(:query(asked), "j")) == :about(:unseen(asked), "j")
  expect printer.copies_in_order().is_empty()

  _ = printer.receive(2, :about(:print, "j"))
  expect printer.receive(1, :about(:query(asked), "j")) == :about(:done, "j")
}
