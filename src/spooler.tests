fn from(node: Node, kind: Kind, job: Job = "j") -> Event { :receive(node, :about(kind, job)) }

// Returns the spooler with the job j in the given state.
fn Spooler.holding(take self, state: State) -> Spooler {
  @jobs.set("j", state)
  self
}

// The outcome of an event that leaves j in this state, and sends one message about it.
fn sending(state: State, to: Node, kind: Kind) -> Outcome {
  Outcome { answer: :state(state), sends: [send(to, kind, "j")] }
}

fn silent(state: State) -> Outcome { Outcome { answer: :state(state) } }

test "A prints a job once B has stored and granted it" {
  var a = Spooler.primary()
  expect a.step(:submit("j")) == sending(:copying, :b, :copy)
  expect a.step(:submit("j")) == silent(:copying)
  expect a.step(from(:b, :grant)) == silent(:copying)
  expect a.step(from(:b, :stored)) == sending(:claiming, :b, :claim)
  expect a.step(from(:b, :grant)) == sending(:sent, :p, :print)
  expect a.step(from(:b, :grant)) == silent(:sent)
  expect a.step(from(:p, :done)) == sending(:done, :b, :done)
  expect a.step(from(:p, :done)) == silent(:done)
}

test "standby B stores and grants, and replies again to a repeated message" {
  var b = Spooler.standby()
  expect b.step(:submit("j")) == Outcome { answer: :role(:standby) }
  expect b.step(from(:a, :claim)) == Outcome { answer: :unknown_job }
  expect b.step(from(:a, :copy)) == sending(:queued, :a, :stored)
  expect b.step(from(:a, :claim)) == sending(:granted, :a, :grant)
  expect b.step(from(:a, :claim)) == sending(:granted, :a, :grant)
  expect b.step(from(:a, :done)) == silent(:done)
  expect b.step(from(:a, :copy)) == sending(:done, :a, :moved)
  expect b.step(from(:a, :claim)) == sending(:done, :a, :moved)
}

test "a job that the printer hasn't seen is held until it's released" {
  var a = Spooler.primary().holding(:sent)
  expect a.step(:release(each("j", "other"))) == Outcome { answer: :refused }
  expect a.step(from(:p, :unseen(:after_releases(0)))) == silent(:held)
  expect a.step(:release("j")) == sending(:sent, :p, :print)
}

test "only an UNSEEN from after the latest release holds a job again, but any DONE finishes it" {
  var node = Spooler { role: each(:primary, :active) }.holding(:held)
  for releases in 1..=3 {
    expect node.step(:release("j")) == sending(:sent, :p, :print)
    for earlier in 0..releases {
      expect node.step(from(:p, :unseen(:after_releases(earlier)))) == silent(:sent)
    }

    expect node.step(:tick).sends.last() == send(:p, :query(:after_releases(releases)), "j")
    expect node.step(from(:p, :unseen(:after_releases(releases)))) == silent(:held)
  }

  expect node.step(from(:p, :done)).answer == :state(:done)
}

test "A gives up a moved job only if it hasn't sent it" {
  var unsent = Spooler.primary().holding(each(:copying, :claiming))
  expect unsent.step(from(:b, :moved)) == silent(:moved)
  expect unsent.step(from(:b, :grant)) == silent(:moved)

  var sent = Spooler.primary().holding(:sent)
  expect sent.step(from(:b, :moved)) == silent(:sent)
}

test "A's tick sends a beat, and then retries its jobs in order" {
  var a = Spooler.primary()
  for state in [State.sent, :moved, :held, :done, :copying, :claiming] {
    a.jobs.set(state.name, state)
  }

  expect a.step(:tick).sends == [
    Send { to: :b, message: :beat },
    send(:b, :claim, "claiming"),
    send(:b, :copy, "copying"),
    send(:p, :query(:after_releases(0)), "held"),
    send(:p, :query(:after_releases(0)), "moved"),
    send(:p, :query(:after_releases(0)), "sent"),
  ]
}

test "a crashed spooler does nothing, and keeps its jobs" {
  var a = Spooler.primary().holding(:held)
  expect a.step(:crash) == Outcome { answer: :ok }
  expect a.step(each(:submit("k"), :release("j"), :tick, from(:p, :done)))
    == Outcome { answer: :down }
  expect a.step(:crash) == Outcome { answer: :ok }
  expect a.step(:restart) == Outcome { answer: :ok }
  expect a == Spooler.primary().holding(:held)
}

fn Spooler.tick_twice(edit self) {
  for _ in 0..2 { expect @step(:tick) == Outcome { answer: :role(:standby) } }
}

test "on its third silent tick B prints what's queued, and asks about what's granted" {
  var b = Spooler.standby()
  for (job, state) in [("d", State.queued), ("c", :done), ("b", :granted), ("a", :queued)] {
    b.jobs.set(job, state)
  }

  b.tick_twice()
  expect b.step(:tick) == Outcome {
    answer: :role(:active),
    sends: [
      send(:p, :print, "a"),
      send(:p, :query(:after_releases(0)), "b"),
      send(:p, :print, "d"),
    ],
  }

  expect b.step(:tick).sends == [
    send(:p, :query(:after_releases(0)), "a"),
    send(:p, :query(:after_releases(0)), "b"),
    send(:p, :query(:after_releases(0)), "d"),
  ]
}

test "a restart, or any message from A, starts the count of silence again" {
  var b = Spooler.standby()
  b.tick_twice()
  _ = b.step(each(:restart, :receive(:a, :beat), from(:a, :copy), from(:a, :done)))
  b.tick_twice()
  expect b.step(:tick).answer == :role(:active)
}

test "B stays active after it hears from A, or crashes" {
  var b = Spooler { role: :active }
  for event in [Event.receive(:a, :beat), :crash, :restart] { _ = b.step(event) }
  expect b.step(:tick) == Outcome { answer: :role(:active) }
}

test "active B prints a new job itself, and tells A that it has moved" {
  var b = Spooler { role: :active }
  message = from(:a, each(:copy, :claim))
  expect b.step(message).sends == [send(:p, :print, "j"), send(:a, :moved, "j")]
  expect b.step(message) == sending(:sent, :a, :moved)
  expect b.step(:submit("j")) == silent(:sent)
  expect b.step(:submit("k")).sends == [send(:p, :print, "k")]
  expect b.step(from(:p, :done)) == silent(:done)
}

test "standby B replies only MOVED about a job that it has taken on" {
  state = each(State.sent, :held, :done)
  var b = Spooler.standby().holding(state)
  expect b.step(from(:a, each(:copy, :claim))) == sending(state, :a, :moved)
  expect b.step(:submit("j")) == Outcome { answer: :role(:standby) }
}

test "standby B asks about a job that it has taken on, and holds, releases and finishes it" {
  var b = Spooler.standby().holding(:sent)
  b.jobs.set("k", each(:queued, :granted))
  expect b.step(:tick)
    == Outcome { answer: :role(:standby), sends: [send(:p, :query(:after_releases(0)), "j")] }
  expect b.step(from(:p, :unseen(:after_releases(0)))) == silent(:held)
  expect b.step(:tick)
    == Outcome { answer: :role(:standby), sends: [send(:p, :query(:after_releases(0)), "j")] }
  expect b.step(:release("j")) == sending(:sent, :p, :print)
  expect b.step(from(:p, :unseen(:after_releases(0)))) == silent(:sent)
  expect b.step(from(:p, :done)) == silent(:done)
}

test "on a BEAT, only standby B asks about its granted jobs, and about no others" {
  var b = Spooler { role: each(:standby, :active, :returning) }
  for state in State.all { b.jobs.set(state.name, state) }
  sends: List<Send> = if b.role == :standby { [send(:p, :query(:on_beat), "granted")] } else { [] }
  expect b.step(:receive(:a, :beat)) == Outcome { answer: :ok, sends }
}

test "the UNSEEN for a BEAT's QUERY changes nothing, but a DONE finishes the job" {
  state = each(State.granted, :sent, :held)
  var b = Spooler { role: each(:standby, :active, :returning) }.holding(state)
  expect b.step(from(:p, :unseen(:on_beat))) == silent(state)
  expect b.step(from(:p, :done)) == silent(:done)
}

test "a takeover sends one message for each unfinished job, and leaves a held one held" {
  var b = Spooler.standby()
  b.tick_twice()
  for state in [State.sent, :queued, :held, :granted, :done] { b.jobs.set(state.name, state) }
  expect b.step(:tick).sends == [
    send(:p, :query(:after_releases(0)), "granted"),
    send(:p, :query(:after_releases(0)), "held"),
    send(:p, :print, "queued"),
    send(:p, :query(:after_releases(0)), "sent"),
  ]

  expect b.jobs.listed_in_order().map(((_, state)) => state) == [:done, :sent, :held, :sent, :sent]
}
