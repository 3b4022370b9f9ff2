// The terms that the claims about a whole run use.
part of simulation

// A successful release, and how many messages had been sent before it.
spec data Release { node: Node, job: Job, sent_before: Int }

// The printer or A sent the message with this number in reply to the one numbered `request`.
spec data Reply { number: Int, request: Int }

// How many messages had been sent before a delivery of a BEAT, and how many after it.
spec data Beat { sent_before: Int, sent_after: Int }

spec fn knows(node: Spooler, job: Job) -> Bool { node.jobs.state(job) is not none }

spec fn is_beyond_copying(a: Spooler, job: Job) -> Bool {
  knows(a, job) and a.jobs.state(job) != :copying
}

// B is asking the printer about the job, holds it for the operator, or has seen it finish.
spec fn has_taken_on(b: Spooler, job: Job) -> Bool { b.jobs.state(job) is :sent | :held | :done }

// The messages that can be on the network, and what each shows about its job. A job never goes
// back, so these facts last.
spec fn is_still_true(envelope: Envelope, a: Spooler, b: Spooler) -> Bool {
  if envelope.message is :offer(_) { return envelope.from == :b and envelope.to == :a }
  :about(kind, job) = envelope.message else return envelope.from == :a and envelope.to == :b
  match (envelope.from, envelope.to, kind) {
    (:a, :b, :copy) => knows(a, job)
    (:b, :a, :stored | :grant | :moved) => knows(a, job) and knows(b, job)
    (:a, :b, :claim | :done) | (:a, :p, :print | :query(_)) | (:p, :a, :done | :unseen(_)) =>
      is_beyond_copying(a, job)
    (:b, :p, :print | :query(_)) | (:p, :b, :done | :unseen(_)) => knows(b, job)
    else => false
  }
}

spec fn envelopes(from: Node, sends: [Send]) -> [Envelope] {
  sends.map(sent => Envelope { from, to: sent.to, message: sent.message })
}

spec fn node_of(name: SpoolerName) -> Node {
  if name == :a { :a } else { :b }
}

spec fn peer_of(name: SpoolerName) -> SpoolerName {
  if name == :a { :b } else { :a }
}

spec fn spooler_of(run: Simulation, name: SpoolerName) -> Spooler {
  if name == :a { run.a } else { run.b }
}

// The release that the event makes, if it does.
spec fn released(run: Simulation, name: SpoolerName, event: Event) -> [Release] {
  node = spooler_of(run, name)
  if event is :release(job) and node.is_up and node.jobs.state(job) == :held {
    [Release { node: node_of(name), job, sent_before: run.network.size }]
  } else {
    []
  }
}

spec fn releases_of(releases: [Release], job: Job) -> Int {
  releases.count(release => release.job == job)
}

// The printer's reply to the delivery of this message, or A's if it's an OFFER.
spec fn replied(run: Simulation, request: Int) -> [Reply] {
  envelope = run.network.get(request - 1) else return []
  is_answered = envelope.to == :p or (envelope.message is :offer(_) and run.a.is_up)
  if is_answered { [Reply { number: run.network.size + 1, request }] } else { [] }
}

// The node has released the job since the message with this number was sent.
spec fn is_before_release(releases: [Release], node: Node, job: Job, number: Int) -> Bool {
  any release in releases {
    release.node == node and release.job == job and number <= release.sent_before
  }
}

// The record of this message's delivery, if it's a BEAT.
spec fn delivered_beat(run: Simulation, number: Int, sent_after: Int) -> [Beat] {
  if is_beat(run, number) { [Beat { sent_before: run.network.size, sent_after }] } else { [] }
}

spec fn is_sent_on_beat(beats: [Beat], number: Int) -> Bool {
  any beat in beats { beat.sent_before < number <= beat.sent_after }
}

// R6 in the spec's own terms, which don't mention the counts that messages carry: this message is
// an UNSEEN that answers a QUERY which the node sent after all its releases of the job, and not on
// a BEAT.
spec fn is_fresh_unseen(run: Simulation, node: Node, job: Job, number: Int) -> Bool {
  run.network.get(number - 1) is some(envelope)
    and envelope.to == node
    and envelope.message is :about(:unseen(_), named)
    and named == job
    and any reply in run.replies {
      reply.number == number
        and not is_before_release(run.releases, node, job, reply.request)
        and not is_sent_on_beat(run.beats, reply.request)
    }
}

// How many messages had been sent before the latest successful failback, once the event is over.
spec fn next_failback_mark(run: Simulation, name: SpoolerName, event: Event) -> Int {
  is_failback = name == :b and event is :failback and run.b.is_up and run.b.role == :active
  if is_failback { run.network.size } else { run.failback_mark }
}

// R14 in the spec's own terms, likewise: this message is an ACCEPT that answers an OFFER which B
// sent by or since its latest successful failback.
spec fn is_fresh_accept(run: Simulation, number: Int) -> Bool {
  run.network.get(number - 1) is some(envelope)
    and envelope.message is :accept(_)
    and any reply in run.replies { reply.number == number and reply.request > run.failback_mark }
}

spec fn is_beat(run: Simulation, number: Int) -> Bool {
  run.network.get(number - 1) is some(envelope) and envelope.message is :beat
}

spec fn is_query(envelope: Envelope, from: Node, job: Job) -> Bool {
  envelope.from == from
    and envelope.to == :p
    and envelope.message is :about(:query(_), named)
    and named == job
}

spec fn is_reply_to_a(envelope: Envelope, job: Job) -> Bool {
  envelope.from == :b
    and envelope.to == :a
    and envelope.message is :about(:stored | :grant | :moved, named)
    and named == job
}

spec fn echoes(reply: Envelope, request: Envelope) -> Bool {
  match reply.message {
    :about(:unseen(asked), job) =>
      request.from == reply.to and request.message == :about(:query(asked), job)
    :accept(count) => request.message == :offer(count)
    else => true
  }
}

spec fn sent_since(before: Simulation, after: Simulation) -> [Envelope] {
  after.network.last_items(max(after.network.size - before.network.size, 0))
}

spec fn carries(network: [Envelope], message: Message) -> Bool {
  any envelope in network { envelope.message == message }
}

spec fn spooler_acted(
  before: Simulation,
  name: SpoolerName,
  event: Event,
  after: Simulation,
) -> Bool {
  node = spooler_of(before, name)
  sent = sent_since(before, after)
  follows_rules(node, event, spooler_of(after, name))
    and identical(spooler_of(after, peer_of(name)), spooler_of(before, peer_of(name)))
    and identical(after.printer, before.printer)
    and (every envelope in sent { envelope.from == node_of(name) })
    and (every message: Message {
      message is :about(_, _) or carries(sent, message) == must_signal(node, event, message)
    })
    and every kind: Kind, job: Job {
      carries(sent, :about(kind, job)) == must_send(node, event, kind, job)
    }
}

spec fn was_delivered(before: Simulation, number: Int, after: Simulation) -> Bool {
  Envelope { from, to, message } = before.network.get(number - 1) else return false
  match to {
    :a => spooler_acted(before, :a, :receive(from, message), after)
    :b => spooler_acted(before, :b, :receive(from, message), after)
    :p => message is :about(kind, job)
      and identical(after.a, before.a)
      and identical(after.b, before.b)
      and (every other: Int {
        after.printer.has_printed(other)
          == (before.printer.has_printed(other) or (other == number and kind == :print))
      })
      and (kind == :print or every other: Job {
        after.printer.copies_of(other) == before.printer.copies_of(other)
      })
      and sent_since(before, after) == [
        Envelope {
          from: :p,
          to: from,
          message: :about(printer_reply(kind, after.printer.copies_of(job)), job),
        },
      ]
  }
}

// The message with this number is the spooler's QUERY about the job. Delivering it led from `start`
// to `asked`, and delivering the printer's reply led on to `end`.
spec fn query_was_answered(
  start: Simulation,
  asked: Simulation,
  end: Simulation,
  name: SpoolerName,
  job: Job,
  query: Int,
) -> Bool {
  start.network.get(query - 1) is some(envelope)
    and is_query(envelope, node_of(name), job)
    and was_delivered(start, query, asked)
    and was_delivered(asked, asked.network.size, end)
}

// R5
spec fn printer_reply(request: Kind, copies: Int) -> Kind {
  if request is :query(asked) and copies == 0 { :unseen(asked) } else { :done }
}

spec fn prints_sent(network: [Envelope], job: Job) -> Int {
  network.count(envelope => envelope.message == :about(:print, job))
}

spec fn prints_delivered(network: [Envelope], printer: Printer, job: Job) -> Int {
  claim 0 <= result <= prints_sent(network, job)

  last = network.last() else return 0
  is_delivered = last.message == :about(:print, job) and printer.has_printed(network.size)
  prints_delivered(network[..network.size - 1], printer, job) + if is_delivered { 1 } else { 0 }
}

// The job's PRINTs that no release accounts for.
spec fn automatic_prints(network: [Envelope], releases: [Release], job: Job) -> Int {
  prints_sent(network, job) - releases_of(releases, job)
}

spec fn has_grant(network: [Envelope], job: Job) -> Bool { carries(network, :about(:grant, job)) }

proof fn sending_prints_nothing(before: [Envelope], after: [Envelope], printer: Printer) {
  require before.is_prefix_of(after)
  require every number: Int {
    if printer.has_printed(number) { number <= before.size }
  }

  claim every job: Job {
    prints_delivered(after, printer, job) == prints_delivered(before, printer, job)
  }

  if after.size > before.size {
    sending_prints_nothing(before, after[..after.size - 1], printer)
  }
}

proof fn delivery_counts_once(network: [Envelope], before: Printer, after: Printer, number: Int) {
  require every other: Int {
    other == number or after.has_printed(other) == before.has_printed(other)
  }

  require if before.has_printed(number) { after.has_printed(number) }
  claim every job: Job {
    is_new_print = 1 <= number <= network.size
      and network[number - 1].message == :about(:print, job)
      and after.has_printed(number)
      and not before.has_printed(number)
    prints_delivered(network, after, job)
      == prints_delivered(network, before, job) + if is_new_print { 1 } else { 0 }
  }

  if network.size > 0 {
    delivery_counts_once(network[..network.size - 1], before, after, number)
  }
}
