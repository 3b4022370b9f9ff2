// The step function of a spooler, A or B. The numbers R1 to R17 and P1 to P14 refer to SPEC.md.
part spooler_terms

import ./jobs { Jobs, State }
import ./protocol { Asked, Job, Kind, Message, Node, Send }

// Standby or returning B becomes active on this many ticks without a message from A.
const takeover_silence = 3

type Silence = Int where 0 <= it < takeover_silence

pub type Role = primary | standby | active | returning

pub type Event =
  | submit(Job)
  | release(Job)
  | tick
  | failback
  | clear
  | crash
  | restart
  | receive(from: Node, Message)

pub type Answer =
  | ok
  | down
  | refused
  | role(Role)
  | state(State)
  | cleared(count: Int)
  | unknown_job  // No run gives this, as the claims on Simulation prove.

pub data Outcome { answer: Answer, sends: List<Send> = [] }

pub type Spooler {
  pub readonly role: Role,
  pub readonly is_up: Bool = true,
  pub readonly silence: Silence = 0,
  pub readonly jobs: Jobs = Jobs(),
  pub readonly failbacks: Int = 0,  // How many succeeded.
  releases: Map<Job, Int> = Map(),  // How many succeeded, for each job that has had any.
}

pub fn Spooler.primary() -> Spooler { Spooler { role: :primary } }
pub fn Spooler.standby() -> Spooler { Spooler { role: :standby } }

pub fn Spooler.release_count(self, job: Job) -> Int { @releases.get(job) else 0 }

// Its claims give the rules first, then SPEC.md's promises, and last the harm that they prevent.
pub fn Spooler.step(edit self, event: Event) -> Outcome {
  // The rules: the new state, the answer and the messages are just those that SPEC.md gives.
  claim follows_rules(old self, event, self)
  claim is_right_answer(result.answer, old self, event, self)
  claim every kind: Kind, job: Job {
    has_message(result.sends, kind, job) == must_send(old self, event, kind, job)
  }

  claim every message: Message {
    message is :about(_, _)
      or has_signal(result.sends, message) == must_signal(old self, event, message)
  }

  claim every sent in result.sends { is_addressed_right(@role, sent) }

  // P1: a step sends just the PRINTs that it must, and never the same one twice.
  claim every job: Job {
    print_count(result.sends, job) == if must_print(old self, event, job) { 1 } else { 0 }
  }

  // P2: no job is forgotten, and a `done` job stays `done`.
  claim every job: Job { keeps((old self).jobs.state(job), @jobs.state(job)) }

  // P3: an event that's turned away has no effect.
  claim if result.answer is :down | :refused {
    identical(self, old self) and result.sends.is_empty()
  }

  // P12, for any state and any command: what an operator is told of a job, `show` bears out.
  claim if event is not :receive(_, _) and result.answer is :state(state) {
    subject(event) is some(job) and @jobs.listed_in_order().has((job, state))
  }

  // The harm behind P1: a job that may already be on paper is only printed again by a release.
  claim every job: Job {
    if may_be_printed((old self).jobs.state(job)) and print_count(result.sends, job) > 0 {
      event == :release(job)
    }
  }

  // A job gains that protection with its first PRINT, and never loses it.
  claim every job: Job {
    if may_be_printed((old self).jobs.state(job)) or print_count(result.sends, job) > 0 {
      may_be_printed(@jobs.state(job))
    }
  }

  // No other node is misled: a message never says more than its sender's state bears out.
  claim every sent in result.sends { stands_behind(self, sent.message) }

  match event {
    :crash => {
      @is_up = false
      Outcome { answer: :ok }
    }
    :restart => {
      @is_up = true
      @silence = 0
      Outcome { answer: :ok }
    }
    _ if not @is_up => Outcome { answer: :down }
    :submit(job) => @submit(job)
    :release(job) => @release(job)
    :tick => @tick()
    :failback => @fail_back()
    :clear => Outcome { answer: :cleared(@jobs.clear_done()) }
    :receive(from, message) => @receive(from, message)
  }
}

fn send(to: Node, kind: Kind, job: Job) -> Send { Send { to, message: :about(kind, job) } }

// Gives the job a new state, and returns the message that goes with the change.
fn Spooler.advance(edit self, job: Job, state: State, to: Node, kind: Kind) -> List<Send> {
  proved require @jobs.state(job) != :done

  @jobs.set(job, state)
  [send(to, kind, job)]
}

fn Spooler.answer_for(self, job: Job) -> Answer {
  if @jobs.state(job) is some(state) { :state(state) } else { :unknown_job }
}

// R2
fn Spooler.submit(edit self, job: Job) -> Outcome {
  if @role == :standby { return Outcome { answer: :role(:standby) } }
  if @jobs.is_cleared(job) { return Outcome { answer: :refused } }
  sends = @start(job)
  Outcome { answer: @answer_for(job), sends }
}

// Starts a new job at A, or at active or returning B, which has no standby to ask.
fn Spooler.start(edit self, job: Job) -> List<Send> {
  if @jobs.state(job) is not none { return [] }
  if @role == :primary {
    @advance(job, :copying, :b, :copy)
  } else {
    @advance(job, :sent, :p, :print)
  }
}

// R10
fn Spooler.release(edit self, job: Job) -> Outcome {
  if @jobs.state(job) != :held { return Outcome { answer: :refused } }
  @releases.get_or_insert(job, 0) += 1
  Outcome { answer: :state(:sent), sends: @advance(job, :sent, :p, :print) }
}

// R13
fn Spooler.fail_back(edit self) -> Outcome {
  if @role != :active { return Outcome { answer: :refused } }
  @role = :returning
  @silence = 0
  @failbacks += 1
  Outcome { answer: :role(@role), sends: [@offer()] }
}

fn Spooler.offer(self) -> Send { Send { to: :a, message: :offer(@failbacks) } }

fn Spooler.tick(edit self) -> Outcome {
  sends: List<Send> = match @role {
    :primary => [Send { to: :b, message: :beat }] + @retries()
    :active => @retries()

    // R8
    :standby if @silence + 1 == takeover_silence => @take_over()
    :standby => {
      @silence += 1
      @retries()
    }

    // R15
    :returning if @silence + 1 == takeover_silence => {
      @role = :active
      @retries()
    }
    :returning => {
      @silence += 1
      [@offer()] + @retries()
    }
  }

  Outcome { answer: :role(@role), sends }
}

// The QUERY that a tick sends.
fn Spooler.query(self, job: Job) -> Send {
  send(:p, :query(:after_releases(@release_count(job))), job)
}

// R7. A job that's `sent`, `held` or `moved` is only asked about, since its PRINT may still arrive.
fn Spooler.retries(self) -> List<Send> {
  // It sends just the messages that R7 lists. Each names a job, and none is a PRINT.
  claim every kind: Kind, job: Job {
    has_message(result, kind, job) == must_retry(self, kind, job)
  }

  claim every sent in result { sent.message is :about(:copy | :claim | :query(_), _) }
  claim every job: Job { print_count(result, job) == 0 }
  claim every sent in result {
    is_addressed_right(@role, sent) and stands_behind(self, sent.message)
  }

  @jobs.pending_in_order().filter_map(job => match @jobs.state(job) {
    :copying if @role == :primary => send(:b, :copy, job)
    :claiming if @role == :primary => send(:b, :claim, job)
    :moved if @role == :primary => @query(job)
    :sent | :held => @query(job)
    else => none
  })
}

// A may have printed a job that was granted, so only one that wasn't is safe to print.
fn Spooler.take_over(edit self) -> List<Send> {
  claim @role == :active
  claim every sent in result {
    is_addressed_right(@role, sent) and stands_behind(self, sent.message)
  }

  claim every sent in result { sent.message is :about(:query(_) | :print, _) }

  claim every job: Job {
    before = (old self).jobs.state(job)
    @jobs.state(job) == after_takeover(before)
      and print_count(result, job) == if before == :queued { 1 } else { 0 }
      and has_message(result, :query(:after_releases(@release_count(job))), job)
        == (before is :granted | :sent | :held)
  }

  @role = :active
  unfinished = @jobs.unfinished_in_order()
  var sends = List<Send>()
  for at, job in unfinished {
    invariant every other: Job {
      before = (old self).jobs.state(other)
      is_swept = unfinished[..at].has(other)
      @jobs.state(other) == (if is_swept { after_takeover(before) } else { before })
        and print_count(sends, other) == if is_swept and before == :queued { 1 } else { 0 }
        and has_message(sends, :query(:after_releases(@release_count(other))), other)
          == (is_swept and before is :granted | :sent | :held)
    }

    sends.append(match @jobs.state(job) {
      :queued => @advance(job, :sent, :p, :print)
      :granted => {
        @jobs.set(job, :sent)
        [@query(job)]
      }
      :sent | :held => [@query(job)]
      else => continue
    })
  }

  sends
}

fn Spooler.receive(edit self, from: Node, message: Message) -> Outcome {
  if from == :a { @silence = 0 }
  match message {
    // R17. A sends its DONE just once, so B can't count on hearing how a granted job ended.
    :beat if @role == :standby => Outcome {
      answer: :ok,
      sends: @jobs.granted_in_order().map(job => send(:p, :query(:on_beat), job)),
    }
    :beat => Outcome { answer: :ok }
    :about(kind, job) => {
      sends = @react(kind, job)
      Outcome { answer: @answer_for(job), sends }
    }

    // R14. An ACCEPT with a lower count answers an OFFER from before the latest failback.
    :offer(failbacks) if @role == :primary => Outcome {
      answer: :role(@role),
      sends: [Send { to: :b, message: :accept(failbacks) }],
    }
    :accept(failbacks) if @role == :returning and failbacks == @failbacks => {
      @role = :standby
      Outcome { answer: :role(@role) }
    }
    :offer(_) | :accept(_) => Outcome { answer: :role(@role) }
  }
}

fn Spooler.react(edit self, kind: Kind, job: Job) -> List<Send> {
  match (@role, kind, @jobs.state(job)) {
    // R3
    (:standby, :copy | :claim, :sent | :held | :done) => [send(:a, :moved, job)]
    (:standby, :copy, none) => @advance(job, :queued, :a, :stored)
    (:standby, :copy, some(_)) => [send(:a, :stored, job)]
    (:standby, :claim, :queued | :granted) => @advance(job, :granted, :a, :grant)

    // R4
    (:primary, :stored, :copying) => @advance(job, :claiming, :b, :claim)
    (:primary, :grant, :claiming) => @advance(job, :sent, :p, :print)
    (:primary, :moved, :copying | :claiming) => {
      @jobs.set(job, :moved)
      []
    }

    // R6
    (:primary, :done, some(state)) if state != :done => @advance(job, :done, :b, :done)
    (_, :done, some(state)) if state != :done => {
      @jobs.set(job, :done)
      []
    }
    (_, :unseen(asked), :sent) if not @is_old_unseen(asked, job) => {
      @jobs.set(job, :held)
      []
    }

    // R9 and R15
    (:active | :returning, :copy | :claim, _) => @start(job) + [send(:a, :moved, job)]

    // R12
    else => []
  }
}

// R6 and R17
fn Spooler.is_old_unseen(self, asked: Asked, job: Job) -> Bool {
  match asked {
    :on_beat => true  // A may simply not have printed yet.
    :after_releases(count) => count != @release_count(job)
  }
}
