// The terms that a spooler's claims use. They are written from SPEC.md, and are kept apart from the
// code that they judge, so that one slip can't change both.
part of spooler

pub spec fn print_count(sends: [Send], job: Job) -> Int {
  sends.count(each => each.message == :about(:print, job))
}

pub spec fn is_addressed_right(sender: Role, sent: Send) -> Bool {
  match sent.message {
    :beat | :accept(_) | :about(:copy | :claim | :done, _) => sender == :primary and sent.to == :b
    :offer(_) | :about(:stored | :grant | :moved, _) => sender != :primary and sent.to == :a
    :about(:print | :query(_), _) => sent.to == :p
    :about(:unseen(_), _) => false
  }
}

// What has to be true of a spooler as it sends the message.
pub spec fn stands_behind(sender: Spooler, message: Message) -> Bool {
  :about(kind, job) = message else return true
  state = sender.jobs.state(job)
  match kind {
    :copy => state == :copying
    :stored => sender.role == :standby and state is not none
    :claim => state == :claiming
    :grant => sender.role == :standby and state == :granted
    :moved => is_own_job(sender, job) and state is not none
    :print => state == :sent
    :query(:on_beat) => sender.role == :standby and state == :granted
    :query(:after_releases(count)) =>
      awaits_printer(sender, job) and count == sender.release_count(job)
    :done => state == :done
    :unseen(_) => false
  }
}

pub spec fn has_message(sends: [Send], kind: Kind, job: Job) -> Bool {
  any sent in sends { sent.message == :about(kind, job) }
}

// A signal is a message that names no job.
pub spec fn has_signal(sends: [Send], signal: Message) -> Bool {
  any sent in sends { sent.message == signal }
}

pub spec fn receives(node: Spooler, event: Event, kind: Kind, job: Job) -> Bool {
  node.is_up and event is :receive(_, message) and message == :about(kind, job)
}

// B sees this job through itself: it's in charge of all jobs, or has taken this one on (R3 and R9).
spec fn is_own_job(node: Spooler, job: Job) -> Bool {
  node.role is :active | :returning
    or (node.role == :standby and node.jobs.state(job) is :sent | :held | :done)
}

// This is the third tick of silence.
spec fn takes_over(node: Spooler, event: Event) -> Bool {
  node.is_up and node.role == :standby and node.silence == 2 and event is :tick
}

// This is a successful failback.
spec fn fails_back(node: Spooler, event: Event) -> Bool {
  node.is_up and node.role == :active and event is :failback
}

// The cases that P1 lists.
spec fn must_print(node: Spooler, event: Event, job: Job) -> Bool {
  state = node.jobs.state(job)
  is_new_at_active = node.role is :active | :returning and state is none
  node.is_up and match event {
    :receive(_, :about(:grant, named)) =>
      named == job and node.role == :primary and state == :claiming
    :tick => takes_over(node, event) and state == :queued
    :submit(named) | :receive(_, :about(:copy | :claim, named)) => named == job and is_new_at_active
    :release(named) => named == job and state == :held
    else => false
  }
}

// When each message about a job is sent.
pub spec fn must_send(node: Spooler, event: Event, kind: Kind, job: Job) -> Bool {
  state = node.jobs.state(job)
  is_a = node.role == :primary
  is_retry = event is :tick and must_retry(node, kind, job)
  node.is_up
    and (is_retry or match kind {
      :copy => is_a and event == :submit(job) and state is none
      :stored =>
        node.role == :standby and receives(node, event, :copy, job) and not is_own_job(node, job)
      :claim => is_a and receives(node, event, :stored, job) and state == :copying
      :grant =>
        node.role == :standby and receives(node, event, :claim, job) and state is :queued | :granted
      :moved => is_own_job(node, job)
        and (receives(node, event, :copy, job) or receives(node, event, :claim, job))
      :print => must_print(node, event, job)
      :query(:on_beat) =>
        node.role == :standby and event is :receive(_, :beat) and state == :granted
      :query(:after_releases(count)) =>
        takes_over(node, event) and state == :granted and count == node.release_count(job)
      :done => is_a and receives(node, event, :done, job) and state is not none and state != :done
      :unseen(_) => false
    })
}

// R7
spec fn must_retry(node: Spooler, kind: Kind, job: Job) -> Bool {
  state = node.jobs.state(job)
  match kind {
    :copy => node.role == :primary and state == :copying
    :claim => node.role == :primary and state == :claiming
    :query(:after_releases(count)) => awaits_printer(node, job) and count == node.release_count(job)
    else => false
  }
}

spec fn awaits_printer(node: Spooler, job: Job) -> Bool {
  state = node.jobs.state(job)
  state is :sent | :held or (node.role == :primary and state == :moved)
}

// When each signal is sent.
pub spec fn must_signal(node: Spooler, event: Event, signal: Message) -> Bool {
  offers_again = node.role == :returning and event is :tick and node.silence < 2
  node.is_up and match signal {
    :beat => node.role == :primary and event is :tick
    :offer(count) =>
      (fails_back(node, event) or offers_again) and count == next_failbacks(node, event)
    :accept(count) =>
      node.role == :primary and event is :receive(_, :offer(offered)) and count == offered
    :about(_, _) => false
  }
}

// The event took the spooler from `before` to `after`, as the rules say.
pub spec fn follows_rules(before: Spooler, event: Event, after: Spooler) -> Bool {
  after.role == next_role(before, event)
    and after.failbacks == next_failbacks(before, event)
    and after.is_up == (event is :restart or (before.is_up and event is not :crash))
    and (after.role is :primary | :active or after.silence == next_silence(before, event))
    and (every job: Job { after.jobs.state(job) == next_state(before, event, job) })
    and (every job: Job {
      after.jobs.is_cleared(job) == next_is_cleared(before, event, job)
    })
    and every job: Job {
      after.release_count(job) == next_release_count(before, event, job)
    }
}

// R8, and R13 to R15
spec fn next_role(node: Spooler, event: Event) -> Role {
  if not node.is_up { return node.role }
  match (node.role, event) {
    (:standby | :returning, :tick) if node.silence == 2 => :active
    (:active, :failback) => :returning
    (:returning, :receive(_, :accept(count))) if count == node.failbacks => :standby
    else => node.role
  }
}

spec fn next_failbacks(node: Spooler, event: Event) -> Int {
  node.failbacks + if fails_back(node, event) { 1 } else { 0 }
}

// R2 to R15, and R17
spec fn next_state(node: Spooler, event: Event, job: Job) -> State? {
  state = node.jobs.state(job)
  if takes_over(node, event) { return after_takeover(state) }
  if not node.is_up or subject(event) != job { return state }
  match (node.role, event, state) {
    (:primary, :submit(_), none) => :copying
    (:active | :returning, :submit(_), none) => :sent
    (_, :release(_), :held) => :sent

    // An old UNSEEN changes nothing. Its QUERY was sent on a BEAT (R17), or before a release (R6).
    (_, :receive(_, :about(:unseen(:on_beat), _)), _) => state
    (_, :receive(_, :about(:unseen(:after_releases(count)), _)), _)
      if count != node.release_count(job) => state

    (_, :receive(_, :about(kind, _)), _) => after_message(node.role, kind, state)
    else => state
  }
}

// Only a successful release counts, and nothing takes one back.
spec fn next_release_count(node: Spooler, event: Event, job: Job) -> Int {
  is_released = node.is_up and event == :release(job) and node.jobs.state(job) == :held
  node.release_count(job) + if is_released { 1 } else { 0 }
}

// R16
spec fn next_is_cleared(node: Spooler, event: Event, job: Job) -> Bool {
  node.jobs.is_cleared(job) or (node.is_up and event is :clear and node.jobs.state(job) == :done)
}

spec fn after_takeover(state: State?) -> State? {
  if state is :queued | :granted { :sent } else { state }
}

spec fn after_message(role: Role, kind: Kind, state: State?) -> State? {
  match kind {
    :copy if role == :standby and state is none => :queued
    :claim if role == :standby and state == :queued => :granted
    :copy | :claim if role is :active | :returning and state is none => :sent
    :stored if role == :primary and state == :copying => :claiming
    :grant if role == :primary and state == :claiming => :sent
    :moved if role == :primary and state is :copying | :claiming => :moved
    :done if state is not none => :done
    :unseen(_) if state == :sent => :held
    else => state
  }
}

// The job that the event names.
pub spec fn subject(event: Event) -> Job? {
  match event {
    :submit(job) | :release(job) | :receive(_, :about(_, job)) => job
    :tick | :failback | :clear | :crash | :restart => none
    :receive(_, :beat | :offer(_) | :accept(_)) => none
  }
}

// R8, R11, R13 and R15, for a B that the event leaves standby or returning.
spec fn next_silence(node: Spooler, event: Event) -> Int {
  match event {
    :restart => 0
    :failback if fails_back(node, event) => 0
    :receive(:a, _) if node.is_up => 0
    :tick if node.is_up => node.silence + 1
    else => node.silence
  }
}

spec fn is_right_answer(answer: Answer, before: Spooler, event: Event, after: Spooler) -> Bool {
  match event {
    :crash | :restart => answer == :ok
    _ if not before.is_up => answer == :down
    :failback if before.role != :active => answer == :refused
    :tick | :failback | :receive(_, :offer(_) | :accept(_)) => answer == :role(after.role)
    :receive(_, :beat) => answer == :ok
    :clear =>
      answer is :cleared(count) and count == before.jobs.listed_count() - after.jobs.listed_count()
    :submit(_) if before.role == :standby => answer == :role(:standby)
    :submit(job) if before.jobs.is_cleared(job) => answer == :refused
    :release(job) if before.jobs.state(job) != :held => answer == :refused
    :submit(job) | :release(job) | :receive(_, :about(_, job)) => answer
      == if after.jobs.state(job) is some(state) { :state(state) } else { :unknown_job }
  }
}

// This spooler has sent the job's PRINT, or knows that the other one may have.
spec fn may_be_printed(state: State?) -> Bool { state is :granted | :sent | :held | :moved | :done }

// A known job stays known, and a finished one stays finished.
spec fn keeps(before: State?, after: State?) -> Bool {
  match before {
    none => true
    :done => after == :done
    else => after is not none
  }
}
