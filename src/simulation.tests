import random
import ./protocol { Job }

test "messages are numbered across the nodes, and can be delivered again" {
  var simulation = Simulation()
  expect simulation.run(:event(:a, :submit("j"))) == "copying | 1 A>B COPY j"
  expect simulation.run(:event(:a, :tick)) == "primary | 2 A>B BEAT | 3 A>B COPY j"
  expect simulation.run(:deliver(3)) == "queued | 4 B>A STORED j"
  expect simulation.run(:deliver(3)) == "queued | 5 B>A STORED j"
  expect simulation.run(:deliver(2)) == "ok"
  expect simulation.run(:show(:b)) == "standby j=queued"
}

test "a message that was never sent is missing" {
  var simulation = Simulation()
  _ = simulation.run(:event(:a, :tick))
  expect simulation.run(:deliver(each(0, 2))) fails Missing {}
}

test "a message to a crashed node can be delivered after its restart" {
  var simulation = Simulation()
  _ = simulation.run(:event(:a, :submit("j")))
  expect simulation.run(:event(:b, :crash)) == "ok"
  expect simulation.run(:deliver(1)) == "down"
  expect simulation.run(:show(:b)) == "down"
  expect simulation.run(:event(:b, :restart)) == "ok"
  expect simulation.run(:deliver(1)) == "queued | 2 B>A STORED j"
}

// A simulation, with what an observer has seen of it.
type Run {
  simulation: Simulation = Simulation(),
  releases: List<Job> = [],  // Only those that succeeded.
  delivered: Set<Int> = Set(),
}

// Runs the command, and then checks P4 and P5.
fn Run.check(edit self, command: Command) {
  line = @simulation.run(command)
  if command is :event(_, :release(job)) and line.starts_with("sent") { @releases.push(job) }
  if command is :deliver(number) { @delivered.add(number) }

  for (job, copies) in @simulation.printer.copies_in_order() {
    expect copies <= 1 + @releases.count(released => released == job)
  }

  for (job, state) in @simulation.a.jobs.in_order() {
    expect state == :copying or @simulation.b.jobs.state(job) is not none
  }
}

// Every command that can change something, given that these are the only jobs.
fn Run.choices(self, jobs: [Job]) -> List<Command> {
  var choices = List.filled_by(@simulation.network.size, at => Command.deliver(at + 1))
  for name in SpoolerName.all {
    choices.extend([:event(name, :tick), :event(name, :crash), :event(name, :restart)])
    for job in jobs {
      choices.extend([:event(name, :submit(job)), :event(name, :release(job))])
    }
  }

  choices
}

// Two runs with the same summary have the same futures, apart from message numbers. Equal messages
// are interchangeable, except that each PRINT that's still on its way is one more copy.
fn Run.summary(self) -> Text {
  Simulation { a, b, printer, network, releases: _ } = @simulation
  var messages = List<Text>()
  for at, envelope in network {
    if envelope.message is :about(:print, _) and not @delivered.has(at + 1) {
      messages.push("on its way: {envelope}")
    } else {
      messages.push_unique("{envelope}")
    }
  }

  spoolers = "{a.is_up} {a.jobs.in_order()} {b.is_up} {b.role} {b.silence} {b.jobs.in_order()}"
  releases = "{@releases.size} {a.release_count("j")} {b.release_count("j")}"
  "{spoolers} {show_printer(printer)} {releases} {messages.sorted()}"
}

test "P4 and P5 hold in every state that one job can reach, with up to two releases" {
  set_time_limit(120s)
  var seen = Set<Text>(), waiting = Deque<Run>(), most_copies = 0
  waiting.push_back(Run {})
  while waiting.pop_front() is some(run) {
    for (_, copies) in run.simulation.printer.copies_in_order() {
      most_copies = max(most_copies, copies)
    }

    for command in run.choices(["j"]) {
      var next = copy run
      next.check(command)
      if next.releases.size <= 2 and seen.add(next.summary()) { waiting.push_back(next) }
    }
  }

  expect most_copies == 3  // The search gets as far as the limit that P4 sets.
}

test "P4 and P5 hold in a long random run with several jobs" (seed: u32) {
  var rng = random.new(seed), run = Run {}
  for _ in 0..200 {
    choices = run.choices(["a", "b", "c"])
    run.check(choices[rng.below(choices.size)])

    // Without quick replies, B would nearly always take over before it had granted anything.
    while not run.simulation.network.is_empty() and rng.below(3) > 0 {
      run.check(:deliver(run.simulation.network.size))
    }
  }
}
