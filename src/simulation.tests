import random
import ./protocol { Job }

test "messages are numbered across the nodes, and can be delivered again" {
  var simulation = Simulation()
  expect simulation.run(:event(:a, :submit("j"))) == "copying | 1 A>B COPY j"
  expect simulation.run(:event(:a, :tick)) == "primary | 2 A>B BEAT | 3 A>B COPY j"
  expect simulation.run(:deliver(3)) == "queued | 4 B>A STORED j"
  expect simulation.run(:deliver(3)) == "queued | 5 B>A STORED j"
  expect simulation.run(:deliver(2)) == "ok"
  expect simulation.run(:show(:b)) == "standby j=queued"
}

test "a message that was never sent is missing" {
  var simulation = Simulation()
  _ = simulation.run(:event(:a, :tick))
  expect simulation.run(:deliver(each(0, 2))) fails Missing {}
}

test "a message to a crashed node can be delivered after its restart" {
  var simulation = Simulation()
  _ = simulation.run(:event(:a, :submit("j")))
  expect simulation.run(:event(:b, :crash)) == "ok"
  expect simulation.run(:deliver(1)) == "down"
  expect simulation.run(:show(:b)) == "down"
  expect simulation.run(:event(:b, :restart)) == "ok"
  expect simulation.run(:deliver(1)) == "queued | 2 B>A STORED j"
}

// A simulation, with what an observer has seen of it.
type Run {
  simulation: Simulation = Simulation(),
  releases: List<Job> = [],  // Only those that succeeded.
  delivered: Set<Int> = Set(),
  // For each spooler and job, the QUERYs that it has sent since its latest release, other than on
  // a BEAT, and their replies.
  fresh: Map<(Node, Job), Set<Int>> = Map(),
  // The OFFERs that B has sent by or since its latest failback, and their replies.
  fresh_offers: Set<Int> = Set(),
  // The jobs that were `done` when their spooler was cleared.
  cleared: List<(SpoolerName, Job)> = [],
}

fn Run.spooler(self, name: SpoolerName) -> read Spooler {
  if name == :a { @simulation.a } else { @simulation.b }
}

fn SpoolerName.node(self) -> Node {
  if self == :a { :a } else { :b }
}

fn Run.is_fresh(self, node: Node, job: Job, number: Int) -> Bool {
  @fresh.get((node, job)) is some(numbers) and numbers.has(number)
}

fn Run.held(self) -> List<(SpoolerName, Job)> {
  SpoolerName.all.flat_map(
    name => @spooler(name).jobs
      .listed_in_order()
      .filter_map(((job, state)) => if state == :held { (name, job) } else { none })
  )
}

// Runs the command, notes what an observer sees of it, and returns its line.
fn Run.observe(edit self, command: Command) -> Text {
  sent_before = @simulation.network.size
  if command is :event(name, :clear) and @spooler(name).is_up {
    for (job, state) in @spooler(name).jobs.listed_in_order() {
      if state == :done { @cleared.push((name, job)) }
    }
  }

  line = @simulation.run(command)
  if command is :event(name, :release(job)) and line.starts_with("sent") {
    @releases.push(job)
    @fresh.swap_remove((name.node(), job))
  }

  if command is :event(_, :failback) and line.starts_with("returning") { @fresh_offers = Set() }
  if command is :deliver(number) { @delivered.add(number) }
  is_on_beat = command is :deliver(number) and @simulation.network[number - 1].message is :beat
  for at in sent_before..@simulation.network.size {
    Envelope { from, to, message } = @simulation.network[at]
    if message is :offer(_) { @fresh_offers.add(at + 1) }
    if message is :accept(_) and command is :deliver(offer) and @fresh_offers.has(offer) {
      @fresh_offers.add(at + 1)
    }

    :about(kind, job) = message else continue
    if kind is :query(_) and not is_on_beat { @fresh.get_or_insert((from, job), Set()).add(at + 1) }
    if kind is :unseen(_) and command is :deliver(query) and @is_fresh(to, job, query) {
      @fresh[(to, job)].add(at + 1)
    }
  }

  line
}

// Runs the command, and checks each promise that one command can break.
fn Run.check(edit self, command: Command) {
  if command is :event(name, :clear) { @check_clear(name) }  // P10 and P11

  held_before = @held()
  was_standby = @simulation.b.role == :standby
  sent_before = @simulation.network.size
  line = @observe(command)
  sent = @simulation.network[sent_before..]

  @check_copies_within_releases()                       // P4
  @check_b_knows_jobs()                                 // P5
  @check_held_by_fresh_unseen(command, held_before)     // P6 and P14
  @check_standby_by_fresh_accept(command, was_standby)  // P8
  @check_none_stranded(command, sent)                   // P9
  @check_done_answer_is_listed(command, line)           // P12
  @check_cleared_jobs_stay_off()                        // R16
}

// P4
fn Run.check_copies_within_releases(self) {
  for (job, copies) in @simulation.printer.copies_in_order() {
    expect copies <= 1 + @releases.count(released => released == job)
  }
}

// P5, for the jobs that A lists and for those that have been cleared.
fn Run.check_b_knows_jobs(self) {
  for (job, state) in @simulation.a.jobs.listed_in_order() {
    expect state == :copying or @simulation.b.jobs.state(job) is not none
  }

  for (_, job) in @cleared { expect @simulation.b.jobs.state(job) is not none }
}

// P6 and P14, given the jobs that were `held` before the command.
fn Run.check_held_by_fresh_unseen(self, command: Command, held_before: [(SpoolerName, Job)]) {
  for (name, job) in @held() {
    expect held_before.has((name, job))
      or (command is :deliver(number) and @is_fresh(name.node(), job, number))
  }
}

// P8, given whether B was a standby before the command.
fn Run.check_standby_by_fresh_accept(self, command: Command, was_standby: Bool) {
  if @simulation.b.role == :standby and not was_standby {
    expect command is :deliver(number) and @fresh_offers.has(number)
  }
}

// P9, given the messages that the command sent.
fn Run.check_none_stranded(self, command: Command, sent: [Envelope]) {
  if not @simulation.b.is_up { return }
  if command is :deliver(number)
      and @simulation.network[number - 1].message is :about(:copy | :claim, job) {
    expect sent.any(reply => reply.to == :a and reply.message is :about(_, named) and named == job)
  }

  if command is :event(:b, :tick) {
    // A takeover prints a queued job, and the reply to that PRINT says how it ended.
    for (job, state) in @simulation.b.jobs.listed_in_order() {
      asked =
        sent.count(each => each.to == :p and each.message is :about(_, named) and named == job)
      expect asked == if state is :sent | :held { 1 } else { 0 }
    }
  }
}

// Tries P10 and P11 on a copy of the simulation.
fn Run.check_clear(self, name: SpoolerName) {
  before = @spooler(name).jobs.listed_in_order()
  var next = Run { simulation: @simulation }
  line = next.simulation.run(:event(name, :clear))
  after = next.spooler(name).jobs.listed_in_order()
  if @spooler(name).is_up {
    expect after == before.filter(((_, state)) => state != :done)
    expect line == "cleared {before.size - after.size}"
  } else {
    expect after == before and line == "down"
  }
}

// P12, given the line that the command printed.
fn Run.check_done_answer_is_listed(self, command: Command, line: Str) {
  if command is :event(name, :submit(job)) and line.starts_with("done") {
    expect show_spooler(@spooler(name)).contains(" {job}=done")
  }
}

// R16
fn Run.check_cleared_jobs_stay_off(self) {
  for (name, job) in @cleared {
    jobs = @spooler(name).jobs
    expect jobs.state(job) == :done and jobs.listed_in_order().all(((listed, _)) => listed != job)
  }
}

// Tries P7 on a copy of the run, for each job that it applies to. Returns how many there were.
fn Run.check_held_jobs_finish(self) -> Int {
  printed = @simulation.printer.copies_in_order()
  on_paper =
    @held().filter(((name, job)) => @spooler(name).is_up and printed.any(each => each.0 == job))
  for (name, job) in on_paper {
    var next = copy self
    next.check(:event(name, :tick))
    query = next.simulation.network.find_last_where(
      envelope => envelope.message is :about(:query(_), asked) and asked == job
    ) else panic("no QUERY was sent")
    expect query >= @simulation.network.size
    next.check(:deliver(query + 1))
    next.check(:deliver(next.simulation.network.size))
    expect next.spooler(name).jobs.state(job) == :done
    expect next.simulation.printer.copies_in_order() == printed
  }

  on_paper.size
}

// Runs the command, and delivers every message that it leads to.
fn Simulation.run_without_loss(edit self, command: Command) {
  var delivered = @network.size
  _ = @run(command)
  while delivered < @network.size {
    delivered += 1
    _ = @run(:deliver(delivered))
  }
}

// Whatever was lost so far, no job that's on paper stays unfinished on either list once both
// spoolers are healthy. A may need one tick to learn that a job has moved, and one to ask about it.
fn Run.check_printed_jobs_finish(self) {
  on_paper = @simulation.printer.copies_in_order()
  var next = copy @simulation
  for event in [Event.restart, :tick, :tick] {
    for name in SpoolerName.all { next.run_without_loss(:event(name, event)) }
  }

  expect next.b.role != :active or @simulation.b.role == :active  // It took no takeover.
  for (job, copies) in on_paper {
    expect next.a.jobs.state(job) is none | :done
    expect next.b.jobs.state(job) == :done
    expect next.printer.copies_in_order().has((job, copies))
  }
}

// Every command that can change something, given that these are the only jobs.
fn Run.choices(self, jobs: [Job]) -> List<Command> {
  var choices = List.filled_by(@simulation.network.size, at => Command.deliver(at + 1))
  for name in SpoolerName.all {
    choices.extend([:event(name, :tick), :event(name, :crash), :event(name, :restart)])
    choices.extend([:event(name, :failback), :event(name, :clear)])
    for job in jobs {
      choices.extend([:event(name, :submit(job)), :event(name, :release(job))])
    }
  }

  choices
}

// Two runs with the same summary have the same futures, apart from message numbers. Equal messages
// are interchangeable, except that each PRINT that's still on its way is one more copy, and that P6
// and P8 tell fresh ones from old ones.
fn Run.summary(self) -> Text {
  Simulation { a, b, printer, network, releases: _, replies: _, beats: _, failback_mark: _ } =
    @simulation
  var messages = List<Text>()
  for at, envelope in network {
    if envelope.message is :about(:print, _) and not @delivered.has(at + 1) {
      messages.push("on its way: {envelope}")
    } else {
      is_fresh = @fresh_offers.has(at + 1) or @fresh.any((_, numbers) => numbers.has(at + 1))
      messages.push_unique("{envelope} {is_fresh}")
    }
  }

  spoolers =
    "{a.is_up} {a.jobs.listed_in_order()} {b.is_up} {b.role} {b.silence} {b.jobs.listed_in_order()}"
  releases = "{@releases.size} {a.release_count("j")} {b.release_count("j")}"
  cleared = SpoolerName.all.map(name => @cleared.has((name, "j")))
  "{spoolers} {cleared} {show_printer(printer)} {releases} {b.failbacks} {messages.sorted()}"
}

// Visits every state that one job can reach within these limits. From each, it tries every command
// with `Run.check`, and checks that held jobs (P7) and all other printed jobs finish.
// `max_cleared` is how many of the spoolers may have cleared the job.
fn check_every_state(max_releases: Int, max_failbacks: Int, max_cleared: Int = 0) {
  var seen = Set<Text>(), waiting = Deque<Run>()
  var most_copies = 0, held_on_paper = 0, most_failbacks = 0, most_cleared = 0
  waiting.push_back(Run {})
  while waiting.pop_front() is some(run) {
    for (_, copies) in run.simulation.printer.copies_in_order() {
      most_copies = max(most_copies, copies)
    }

    b = run.simulation.b
    if b.role == :standby { most_failbacks = max(most_failbacks, b.failbacks) }
    most_cleared = max(most_cleared, run.cleared.size)
    held_on_paper += run.check_held_jobs_finish()
    run.check_printed_jobs_finish()
    for command in run.choices(["j"]) {
      var next = copy run
      next.check(command)
      if next.releases.size > max_releases
          or next.simulation.b.failbacks > max_failbacks
          or next.cleared.size > max_cleared {
        continue
      }

      if seen.add(next.summary()) { waiting.push_back(next) }
    }
  }

  expect most_copies == 1 + max_releases  // The search gets as far as the limit that P4 sets.
  expect most_failbacks == max_failbacks
  expect most_cleared == max_cleared
  expect held_on_paper > 0
}

test "the promises hold in every state of one job, with up to two releases" {
  set_time_limit(480s)
  check_every_state(max_releases: 2, max_failbacks: 0)
}

test "the promises hold in every state of one job, with a release and a failback" {
  set_time_limit(1920s)
  check_every_state(max_releases: 1, max_failbacks: 1)
}

test "the promises hold in every state of one job, with up to two failbacks" {
  set_time_limit(960s)
  check_every_state(max_releases: 0, max_failbacks: 2)
}

test "the promises hold in every state of one job, with clears and a release or failback" {
  set_time_limit(480s)
  releases = each(0, 1)
  check_every_state(max_releases: releases, max_failbacks: 1 - releases, max_cleared: 2)
}

test "the promises hold in a long random run with several jobs" (seed: u32) {
  var rng = random.new(seed), run = Run {}
  for _ in 0..200 {
    choices = run.choices(["a", "b", "c"])
    run.check(choices[rng.below(choices.size)])

    // Without quick replies, B would nearly always take over before it had granted anything.
    while not run.simulation.network.is_empty() and rng.below(3) > 0 {
      run.check(:deliver(run.simulation.network.size))
    }

    _ = run.check_held_jobs_finish()
    run.check_printed_jobs_finish()
  }
}
