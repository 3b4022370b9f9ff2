// The terms that the claims about a whole run use.
part of simulation

spec fn knows(node: Spooler, job: Job) -> Bool { node.jobs.state(job) is not none }

spec fn is_beyond_copying(a: Spooler, job: Job) -> Bool {
  knows(a, job) and a.jobs.state(job) != :copying
}

// The messages that can be on the network, and what each shows about its job. A job never goes
// back, so these facts last.
spec fn is_still_true(envelope: Envelope, a: Spooler, b: Spooler) -> Bool {
  :about(kind, job) = envelope.message else return envelope.from == :a and envelope.to == :b
  match (envelope.from, envelope.to, kind) {
    (:a, :b, :copy) => knows(a, job)
    (:b, :a, :stored | :grant | :moved) => knows(a, job) and knows(b, job)
    (:a, :b, :claim | :done) | (:a, :p, :print | :query) | (:p, :a, :done | :unseen) =>
      is_beyond_copying(a, job)
    (:b, :p, :print | :query) | (:p, :b, :done | :unseen) => knows(b, job)
    else => false
  }
}

spec fn envelopes(from: Node, sends: [Send]) -> [Envelope] {
  sends.map(sent => Envelope { from, to: sent.to, message: sent.message })
}

spec fn node_of(name: SpoolerName) -> Node {
  if name == :a { :a } else { :b }
}
