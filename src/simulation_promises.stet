// The proofs of P7, P9, P10, P11 and P13, which follow from what `Simulation.run` claims.
part of simulation

// P7. The four states are those before and after a tick and two deliveries, as `run` relates them.
pub proof fn held_job_on_paper_finishes(
  start: Simulation,
  ticked: Simulation,
  asked: Simulation,
  end: Simulation,
  name: SpoolerName,
  job: Job,
  query: Int,
) {
  require spooler_of(start, name).is_up and spooler_of(start, name).jobs.state(job) == :held
  require start.printer.copies_of(job) >= 1
  require spooler_acted(start, name, :tick, ticked)

  // The tick asks the printer.
  claim any envelope in sent_since(start, ticked) { is_query(envelope, node_of(name), job) }

  // Delivering that QUERY, and then the reply, finishes the job and prints nothing.
  claim if query_was_answered(ticked, asked, end, name, job, query) {
    spooler_of(end, name).jobs.state(job) == :done
      and end.printer.copies_of(job) == start.printer.copies_of(job)
  }

  spec node = spooler_of(start, name)
  spec kind = Kind.query(:after_releases(node.release_count(job)))
  prove carries(sent_since(start, ticked), :about(kind, job))

  answered_query_finishes_job(ticked, asked, end, name, job, query)
}

// P13. The four states are those before and after three deliveries, as `run` relates them.
pub proof fn granted_job_on_paper_finishes(
  start: Simulation,
  heard: Simulation,
  asked: Simulation,
  end: Simulation,
  job: Job,
  beat: Int,
  query: Int,
) {
  require start.b.is_up and start.b.role == :standby and start.b.jobs.state(job) == :granted
  require start.printer.copies_of(job) >= 1
  require is_beat(start, beat) and was_delivered(start, beat, heard)

  // The BEAT has B ask the printer.
  claim any envelope in sent_since(start, heard) { is_query(envelope, :b, job) }

  // Delivering that QUERY, and then the reply, finishes the job and prints nothing.
  claim if query_was_answered(heard, asked, end, :b, job, query) {
    end.b.jobs.state(job) == :done and end.printer.copies_of(job) == start.printer.copies_of(job)
  }

  prove start.network.get(beat - 1) == Envelope { from: :a, to: :b, message: :beat }
  prove carries(sent_since(start, heard), :about(:query(:on_beat), job))

  answered_query_finishes_job(heard, asked, end, :b, job, query)
}

// What P7 and P13 share, from the QUERY onward.
proof fn answered_query_finishes_job(
  start: Simulation,
  asked: Simulation,
  end: Simulation,
  name: SpoolerName,
  job: Job,
  query: Int,
) {
  require spooler_of(start, name).is_up and knows(spooler_of(start, name), job)
  require start.printer.copies_of(job) >= 1

  claim if query_was_answered(start, asked, end, name, job, query) {
    spooler_of(end, name).jobs.state(job) == :done
      and end.printer.copies_of(job) == start.printer.copies_of(job)
  }

  if query_was_answered(start, asked, end, name, job, query) {
    prove asked.printer.copies_of(job) == start.printer.copies_of(job)
    prove asked.network.get(asked.network.size - 1)
      == Envelope { from: :p, to: node_of(name), message: :about(:done, job) }
  }
}

// P9, for the states before and after a delivery, as `run` relates them. B may have any role.
pub proof fn copy_or_claim_is_answered(start: Simulation, end: Simulation, number: Int, job: Job) {
  require start.b.is_up and was_delivered(start, number, end)
  require start.network.get(number - 1) is some(request)
    and request.message is :about(:copy | :claim, named)
    and named == job

  claim any envelope in sent_since(start, end) { is_reply_to_a(envelope, job) }

  spec sent = sent_since(start, end)
  prove carries(sent, :about(:stored, job))
    or carries(sent, :about(:grant, job))
    or carries(sent, :about(:moved, job))
}

// P9, for the states before and after a tick.
pub proof fn tick_asks_about_own_job(start: Simulation, end: Simulation, job: Job) {
  require start.b.is_up and spooler_acted(start, :b, :tick, end)
  require start.b.jobs.state(job) is :sent | :held

  claim any envelope in sent_since(start, end) { is_query(envelope, :b, job) }

  spec kind = Kind.query(:after_releases(start.b.release_count(job)))
  prove carries(sent_since(start, end), :about(kind, job))
}

// P10 and P11, for the lists that `show` is written from before and after a `clear`.
pub proof fn clear_drops_just_done_jobs(start: Simulation, end: Simulation, name: SpoolerName) {
  require spooler_acted(start, name, :clear, end)

  claim every (job, state) in spooler_of(start, name).jobs.listed_in_order() {
    state == :done or spooler_of(end, name).jobs.listed_in_order().has((job, state))
  }

  claim if spooler_of(start, name).is_up {
    every (_, state) in spooler_of(end, name).jobs.listed_in_order() { state != :done }
  }
}
