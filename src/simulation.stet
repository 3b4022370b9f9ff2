// The two spoolers, the printer and the network between them.
part simulation_terms

import ./commands { Command, SpoolerName }
import ./output { outcome_line, show_printer, show_spooler }
import ./printer { Printer }
import ./protocol { Job, Kind, Message, Node, Send }
import ./spooler {
  Answer, Event, Outcome, Spooler, follows_rules, has_message, must_send, must_signal, print_count,
}

data Envelope { from: Node, to: Node, message: Message }

pub type Simulation {
  a: Spooler = Spooler.primary(),
  b: Spooler = Spooler.standby(),
  printer: Printer = Printer(),
  // Every message stays here, since any of them may be delivered again (R1). The first is number 1.
  network: List<Envelope> = [],
  releases: ProofOnly<List<Release>> = proof_only([]),  // Only those that succeeded.
  replies: ProofOnly<List<Reply>> = proof_only([]),     // The printer's, and A's ACCEPTs.
  beats: ProofOnly<List<Beat>> = proof_only([]),        // One for each delivery of a BEAT.
  // How many messages had been sent before the latest successful failback.
  failback_mark: ProofOnly<Int> = proof_only(0),
}
  claim @a.role == :primary and @b.role != :primary

  // P4
  claim every job: Job { @printer.copies_of(job) <= 1 + releases_of(@releases, job) }

  // P5
  claim every job: Job {
    if is_beyond_copying(@a, job) { knows(@b, job) }
  }

  // No job is quietly lost: one that's `done` is on paper, and one that's `moved` is in B's hands.
  claim every job: Job {
    if @a.jobs.state(job) == :done or @b.jobs.state(job) == :done { @printer.copies_of(job) >= 1 }
  }

  claim every job: Job {
    if @a.jobs.state(job) == :moved { has_taken_on(@b, job) }
  }

  // However late a message arrives, it's still safe to act on.
  claim every envelope in @network { is_still_true(envelope, @a, @b) }
  claim every envelope in @network {
    match envelope.message {
      :about(:done, job) => @printer.copies_of(job) >= 1
      :about(:moved, job) => has_taken_on(@b, job)
      else => true
    }
  }

  // The takeover leaves no job waiting for A.
  claim every job: Job {
    not knows(@b, job)
      or has_taken_on(@b, job)
      or (@b.role == :standby and @b.jobs.state(job) is :queued | :granted)
  }

  // P4 holds because each copy comes from a PRINT of its own, and just one needs no release.
  claim every number: Int {
    if @printer.has_printed(number) { 1 <= number <= @network.size }
  }
  claim every job: Job {
    @printer.copies_of(job) == prints_delivered(@network, @printer, job)
  }
  claim every job: Job { automatic_prints(@network, @releases, job) <= 1 }

  // B prints a job by itself only while there's no GRANT for it, and A only once there is one.
  claim every job: Job {
    if @b.jobs.state(job) is none | :queued {
      automatic_prints(@network, @releases, job) <= 0 and not has_grant(@network, job)
    }
  }

  claim every job: Job {
    if @a.jobs.state(job) is none | :copying | :claiming
        and (@b.jobs.state(job) == :granted or has_grant(@network, job)) {
      automatic_prints(@network, @releases, job) <= 0
    }
  }

  // P6 holds because a QUERY's count is out of date just when the QUERY is from before a release,
  // and each UNSEEN has the count of the QUERY that it answers.
  claim every release in @releases { release.sent_before <= @network.size }
  claim every at, envelope in @network {
    if envelope.message is :about(:query(:after_releases(count)), job) {
      current = (if envelope.from == :a { @a } else { @b }).release_count(job)
      count <= current
        and (count < current) == is_before_release(@releases, envelope.from, job, at + 1)
    }
  }

  // P14 holds because a QUERY says `on_beat` just when it was sent on a BEAT.
  claim every beat in @beats { beat.sent_after <= @network.size }
  claim every at, envelope in @network {
    if envelope.message is :about(:query(asked), _) {
      (asked is :on_beat) == is_sent_on_beat(@beats, at + 1)
    }
  }

  claim every reply in @replies {
    1 <= reply.request < reply.number <= @network.size
      and echoes(@network[reply.number - 1], @network[reply.request - 1])
  }

  claim every at, envelope in @network {
    if envelope.from == :p or envelope.message is :accept(_) {
      any reply in @replies { reply.number == at + 1 }
    }
  }

  // P8 holds in the same way: each ACCEPT has the count of the OFFER that it answers, which is out
  // of date just when the OFFER is from before the latest failback.
  claim @failback_mark <= @network.size
  claim every at, envelope in @network {
    if envelope.message is :offer(count) {
      count <= @b.failbacks and (count < @b.failbacks) == (at < @failback_mark)
    }
  }

  // Each release or failback sends a message, so a count of them can't overflow.
  claim @b.failbacks <= @network.size
  claim every job: Job {
    @a.release_count(job) <= @network.size and @b.release_count(job) <= @network.size
  }

// No message with that number has been sent.
pub type Missing {}

pub fn Simulation.new() -> Simulation {
  claim result.releases.is_empty() and result.replies.is_empty() and result.network.is_empty()
  claim result.beats.is_empty() and result.failback_mark == 0
  claim result.a.is_up and result.b.is_up and result.b.role == :standby and result.b.silence == 0
  claim every job: Job {
    not knows(result.a, job) and not knows(result.b, job) and result.printer.copies_of(job) == 0
  }

  Simulation {}
}

// Returns the command's line of output.
pub fn Simulation.run(edit self, command: Command) -> Text {
  // In particular, no delivery leaves its job unknown to the recipient.
  claim never panics

  // Only a message that was never sent is missing, and asking for it changes nothing.
  claim fails == (command is :deliver(number) and (number < 1 or number > old @network.size))
  claim if fails { identical(self, old self) }

  // R1: a message keeps its number, and can always be delivered again.
  claim (old @network).is_prefix_of(@network)

  // A command or a message reaches the node that it names and no other, and what that node sends
  // reaches the network.
  claim if succeeds {
    match command {
      :event(name, event) => spooler_acted(old self, name, event, self)
      :deliver(number) => was_delivered(old self, number, self)
      :show(_) => identical(self, old self)
    }
  }

  // The releases that P4 counts are those of a `held` job, at a spooler that's up (R10).
  claim @releases
    == old @releases + match command {
      :event(name, event) => released(old self, name, event)
      else => []
    }

  // The failback that P8 goes by is the latest at a B that was up and active (R13).
  claim @failback_mark == match command {
    :event(name, event) => next_failback_mark(old self, name, event)
    else => old @failback_mark
  }

  // The replies that P6 and P8 go by are those that were sent, each to the message delivered.
  claim @replies
    == old @replies + match command {
      :deliver(number) => replied(old self, number)
      else => []
    }

  // The BEATs that P14 goes by are those that were delivered, each with what it prompted.
  claim @beats
    == old @beats + match command {
      :deliver(number) => delivered_beat(old self, number, @network.size)
      else => []
    }

  // P6, P14 and their converse: a job becomes `held` exactly when it's `sent`, and its running
  // spooler gets an UNSEEN that isn't old.
  claim every name: SpoolerName, job: Job {
    before = spooler_of(old self, name)
    (before.jobs.state(job) != :held and spooler_of(self, name).jobs.state(job) == :held)
      == (before.is_up
        and before.jobs.state(job) == :sent
        and command is :deliver(number)
        and is_fresh_unseen(old self, node_of(name), job, number))
  }

  // P8, and its converse: B goes back to `standby` exactly when it's running and `returning`, and
  // gets an ACCEPT that isn't old.
  claim (old @b.role != :standby and @b.role == :standby)
    == (old @b.is_up
      and old @b.role == :returning
      and command is :deliver(number)
      and is_fresh_accept(old self, number))

  match command {
    :event(name, event) => @step(name, event, proof_only(0))
    :deliver(number) => @deliver(number)
    :show(:a) => show_spooler(@a)
    :show(:b) => show_spooler(@b)
    :show(:p) => show_printer(@printer)
  }
}

// P7. The four states are those before and after a tick and two deliveries, as `run` relates them.
pub proof fn held_job_on_paper_finishes(
  start: Simulation,
  ticked: Simulation,
  asked: Simulation,
  end: Simulation,
  name: SpoolerName,
  job: Job,
  query: Int,
) {
  require spooler_of(start, name).is_up and spooler_of(start, name).jobs.state(job) == :held
  require start.printer.copies_of(job) >= 1
  require spooler_acted(start, name, :tick, ticked)

  // The tick asks the printer.
  claim any envelope in sent_since(start, ticked) { is_query(envelope, node_of(name), job) }

  // Delivering that QUERY, and then the reply, finishes the job and prints nothing.
  claim if ticked.network.get(query - 1) is some(envelope)
      and is_query(envelope, node_of(name), job)
      and was_delivered(ticked, query, asked)
      and was_delivered(asked, asked.network.size, end) {
    spooler_of(end, name).jobs.state(job) == :done
      and end.printer.copies_of(job) == start.printer.copies_of(job)
  }

  spec node = spooler_of(start, name)
  spec kind = Kind.query(:after_releases(node.release_count(job)))
  prove carries(sent_since(start, ticked), :about(kind, job))

  prove spooler_of(ticked, name).is_up and spooler_of(ticked, name).jobs.state(job) == :held
  if ticked.network.get(query - 1) is some(envelope)
      and is_query(envelope, node_of(name), job)
      and was_delivered(ticked, query, asked) {
    prove asked.printer.copies_of(job) == start.printer.copies_of(job)
    prove asked.network.get(asked.network.size - 1)
      == Envelope { from: :p, to: node_of(name), message: :about(:done, job) }
  }
}

// P13. The four states are those before and after three deliveries, as `run` relates them.
pub proof fn granted_job_on_paper_finishes(
  start: Simulation,
  heard: Simulation,
  asked: Simulation,
  end: Simulation,
  job: Job,
  beat: Int,
  query: Int,
) {
  require start.b.is_up and start.b.role == :standby and start.b.jobs.state(job) == :granted
  require start.printer.copies_of(job) >= 1
  require is_beat(start, beat) and was_delivered(start, beat, heard)

  // The BEAT has B ask the printer.
  claim any envelope in sent_since(start, heard) { is_query(envelope, :b, job) }

  // Delivering that QUERY, and then the reply, finishes the job and prints nothing.
  claim if heard.network.get(query - 1) is some(envelope)
      and is_query(envelope, :b, job)
      and was_delivered(heard, query, asked)
      and was_delivered(asked, asked.network.size, end) {
    end.b.jobs.state(job) == :done and end.printer.copies_of(job) == start.printer.copies_of(job)
  }

  prove start.network.get(beat - 1) == Envelope { from: :a, to: :b, message: :beat }
  prove carries(sent_since(start, heard), :about(:query(:on_beat), job))

  prove heard.b.is_up and heard.b.jobs.state(job) == :granted

  if heard.network.get(query - 1) is some(envelope)
      and is_query(envelope, :b, job)
      and was_delivered(heard, query, asked) {
    prove asked.printer.copies_of(job) == start.printer.copies_of(job)
    prove asked.network.get(asked.network.size - 1)
      == Envelope { from: :p, to: :b, message: :about(:done, job) }
  }
}

// P9, for the states before and after a delivery, as `run` relates them. B may have any role.
pub proof fn copy_or_claim_is_answered(start: Simulation, end: Simulation, number: Int, job: Job) {
  require start.b.is_up and was_delivered(start, number, end)
  require start.network.get(number - 1) is some(request)
    and request.message is :about(:copy | :claim, named)
    and named == job

  claim any envelope in sent_since(start, end) { is_reply_to_a(envelope, job) }

  spec sent = sent_since(start, end)
  prove carries(sent, :about(:stored, job))
    or carries(sent, :about(:grant, job))
    or carries(sent, :about(:moved, job))
}

// P9, for the states before and after a tick.
pub proof fn tick_asks_about_own_job(start: Simulation, end: Simulation, job: Job) {
  require start.b.is_up and spooler_acted(start, :b, :tick, end)
  require start.b.jobs.state(job) is :sent | :held

  claim any envelope in sent_since(start, end) { is_query(envelope, :b, job) }

  spec kind = Kind.query(:after_releases(start.b.release_count(job)))
  prove carries(sent_since(start, end), :about(kind, job))
}

// P10 and P11, for the lists that `show` is written from before and after a `clear`.
pub proof fn clear_drops_just_done_jobs(start: Simulation, end: Simulation, name: SpoolerName) {
  require spooler_acted(start, name, :clear, end)

  claim every (job, state) in spooler_of(start, name).jobs.listed_in_order() {
    state == :done or spooler_of(end, name).jobs.listed_in_order().has((job, state))
  }

  claim if spooler_of(start, name).is_up {
    every (_, state) in spooler_of(end, name).jobs.listed_in_order() { state != :done }
  }
}

// `number` is that of the message received, or 0 for any other event. This is inline so that a
// delivery needn't copy its message.
inline fn Simulation.step(
  edit self,
  name: SpoolerName,
  event: Event,
  number: ProofOnly<Int>,
) -> Text {
  proved require if event is :receive(from, message) {
    @network.get(number - 1) == Envelope { from, to: node_of(name), message }
  } else {
    number == 0
  }

  claim spooler_acted(old self, name, event, self)

  @releases = proof_only(@releases + released(self, name, event))
  @replies = proof_only(@replies + replied(old self, number))
  @failback_mark = proof_only(next_failback_mark(old self, name, event))
  (from, outcome) = match name {
    :a => (Node.a, @a.step(event))
    :b => (Node.b, @b.step(event))
  }

  line = outcome_line(from, outcome, @network.size)
  post(edit @network, from, outcome.sends)
  @beats = proof_only(@beats + delivered_beat(old self, number, @network.size))
  proof sending_prints_nothing(old @network, @network, @printer)
  line
}

fn Simulation.deliver(edit self, number: Int) -> Text {
  if not (1 <= number <= @network.size) { fail Missing {} }
  Envelope { from, to, message } = @network[number - 1]
  match to {
    :a => @step(:a, :receive(from, message), proof_only(number))
    :b => @step(:b, :receive(from, message), proof_only(number))
    :p => {
      var outcome = Outcome { answer: :ok }
      if @printer.receive(number, message) is some(reply) {
        prove if reply is :about(:done, job) { @printer.copies_of(job) >= 1 }
        outcome.sends.push(Send { to: from, message: reply })
      }

      prove every job: Job { @printer.copies_of(job) >= (old @printer).copies_of(job) }
      @replies = proof_only(@replies + [Reply { number: @network.size + 1, request: number }])
      line = outcome_line(:p, outcome, @network.size)
      post(edit @network, :p, outcome.sends)
      proof delivery_counts_once(old @network, old @printer, @printer, number)
      proof sending_prints_nothing(old @network, @network, @printer)
      line
    }
  }
}

// Puts a node's messages on the network.
fn post(edit network: List<Envelope>, from: Node, take sends: List<Send>) {
  claim network == old network + envelopes(from, old sends)
  claim every job: Job {
    prints_sent(network, job) == prints_sent(old network, job) + print_count(old sends, job)
  }

  claim every job: Job {
    has_grant(network, job) == (has_grant(old network, job) or has_message(old sends, :grant, job))
  }

  for Send { to, message } in take sends { network.push(Envelope { from, to, message }) }
}
