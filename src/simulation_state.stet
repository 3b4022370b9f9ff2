// The state of a run, and the invariants that every command keeps.
part of simulation

data Envelope { from: Node, to: Node, message: Message }

pub type Simulation {
  a: Spooler = Spooler.primary(),
  b: Spooler = Spooler.standby(),
  printer: Printer = Printer(),
  // Every message stays here, since any of them may be delivered again (R1). The first is number 1.
  network: List<Envelope> = [],
  releases: ProofOnly<List<Release>> = proof_only([]),  // Only those that succeeded.
  replies: ProofOnly<List<Reply>> = proof_only([]),     // The printer's, and A's ACCEPTs.
  beats: ProofOnly<List<Beat>> = proof_only([]),        // One for each delivery of a BEAT.
  // How many messages had been sent before the latest successful failback.
  failback_mark: ProofOnly<Int> = proof_only(0),
}
  claim @a.role == :primary and @b.role != :primary

  // P4
  claim every job: Job { @printer.copies_of(job) <= 1 + releases_of(@releases, job) }

  // P5
  claim every job: Job {
    if is_beyond_copying(@a, job) { knows(@b, job) }
  }

  // No job is quietly lost: one that's `done` is on paper, and one that's `moved` is in B's hands.
  claim every job: Job {
    if @a.jobs.state(job) == :done or @b.jobs.state(job) == :done { @printer.copies_of(job) >= 1 }
  }

  claim every job: Job {
    if @a.jobs.state(job) == :moved { has_taken_on(@b, job) }
  }

  // However late a message arrives, it's still safe to act on.
  claim every envelope in @network { is_still_true(envelope, @a, @b) }
  claim every envelope in @network {
    match envelope.message {
      :about(:done, job) => @printer.copies_of(job) >= 1
      :about(:moved, job) => has_taken_on(@b, job)
      else => true
    }
  }

  // The takeover leaves no job waiting for A.
  claim every job: Job {
    not knows(@b, job)
      or has_taken_on(@b, job)
      or (@b.role == :standby and @b.jobs.state(job) is :queued | :granted)
  }

  // P4 holds because each copy comes from a PRINT of its own, and just one needs no release.
  claim every number: Int {
    if @printer.has_printed(number) { 1 <= number <= @network.size }
  }
  claim every job: Job {
    @printer.copies_of(job) == prints_delivered(@network, @printer, job)
  }
  claim every job: Job { automatic_prints(@network, @releases, job) <= 1 }

  // B prints a job by itself only while there's no GRANT for it, and A only once there is one.
  claim every job: Job {
    if @b.jobs.state(job) is none | :queued {
      automatic_prints(@network, @releases, job) <= 0 and not has_grant(@network, job)
    }
  }

  claim every job: Job {
    if @a.jobs.state(job) is none | :copying | :claiming
        and (@b.jobs.state(job) == :granted or has_grant(@network, job)) {
      automatic_prints(@network, @releases, job) <= 0
    }
  }

  // P6 holds because a QUERY's count is out of date just when the QUERY is from before a release,
  // and each UNSEEN has the count of the QUERY that it answers.
  claim every release in @releases { release.sent_before <= @network.size }
  claim every at, envelope in @network {
    if envelope.message is :about(:query(:after_releases(count)), job) {
      current = (if envelope.from == :a { @a } else { @b }).release_count(job)
      count <= current
        and (count < current) == is_before_release(@releases, envelope.from, job, at + 1)
    }
  }

  // P14 holds because a QUERY says `on_beat` just when it was sent on a BEAT.
  claim every beat in @beats { beat.sent_after <= @network.size }
  claim every at, envelope in @network {
    if envelope.message is :about(:query(asked), _) {
      (asked is :on_beat) == is_sent_on_beat(@beats, at + 1)
    }
  }

  claim every reply in @replies {
    1 <= reply.request < reply.number <= @network.size
      and echoes(@network[reply.number - 1], @network[reply.request - 1])
  }

  claim every at, envelope in @network {
    if envelope.from == :p or envelope.message is :accept(_) {
      any reply in @replies { reply.number == at + 1 }
    }
  }

  // P8 holds in the same way: each ACCEPT has the count of the OFFER that it answers, which is out
  // of date just when the OFFER is from before the latest failback.
  claim @failback_mark <= @network.size
  claim every at, envelope in @network {
    if envelope.message is :offer(count) {
      count <= @b.failbacks and (count < @b.failbacks) == (at < @failback_mark)
    }
  }

  // Each release or failback sends a message, so a count of them can't overflow.
  claim @b.failbacks <= @network.size
  claim every job: Job {
    @a.release_count(job) <= @network.size and @b.release_count(job) <= @network.size
  }

pub fn Simulation.new() -> Simulation {
  claim result.releases.is_empty() and result.replies.is_empty() and result.network.is_empty()
  claim result.beats.is_empty() and result.failback_mark == 0
  claim result.a.is_up and result.b.is_up and result.b.role == :standby and result.b.silence == 0
  claim every job: Job {
    not knows(result.a, job) and not knows(result.b, job) and result.printer.copies_of(job) == 0
  }

  Simulation {}
}
