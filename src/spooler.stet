// The step function of a spooler, A or B. The numbers R1 to R12 and P1 to P5 refer to SPEC.md.
import ./jobs { Jobs, State }
import ./protocol { Job, Kind, Message, Node, Send }

pub type Role = primary | standby

pub type Event = submit(Job) | release(Job) | tick | crash | restart | receive(from: Node, Message)

pub type Answer =
  | ok
  | down
  | refused
  | role(Role)
  | state(State)
  | unknown_job  // No run gives this, since a spooler is only sent word of jobs that it can store.

pub data Outcome { answer: Answer, sends: List<Send> = [] }

pub type Spooler {
  pub readonly role: Role,
  pub readonly is_up: Bool = true,
  pub readonly jobs: Jobs = Jobs(),
}

pub fn Spooler.primary() -> Spooler { Spooler { role: :primary } }
pub fn Spooler.standby() -> Spooler { Spooler { role: :standby } }

pub fn Spooler.step(edit self, event: Event) -> Outcome {
  match event {
    :crash => {
      @is_up = false
      Outcome { answer: :ok }
    }
    :restart => {
      @is_up = true
      Outcome { answer: :ok }
    }
    _ if not @is_up => Outcome { answer: :down }
    :submit(job) => @submit(job)
    :release(job) => @release(job)
    :tick => @tick()
    :receive(_, message) => @receive(message)
  }
}

fn send(to: Node, kind: Kind, job: Job) -> Send { Send { to, message: :about(kind, job) } }

// Gives the job a new state, and returns the message that goes with the change.
fn Spooler.advance(edit self, job: Job, state: State, to: Node, kind: Kind) -> List<Send> {
  @jobs.set(job, state)
  [send(to, kind, job)]
}

fn Spooler.answer_for(self, job: Job) -> Answer {
  if @jobs.state(job) is some(state) { :state(state) } else { :unknown_job }
}

// R2
fn Spooler.submit(edit self, job: Job) -> Outcome {
  if @role == :standby { return Outcome { answer: :role(:standby) } }
  if @jobs.state(job) is some(state) { return Outcome { answer: :state(state) } }
  Outcome { answer: :state(:copying), sends: @advance(job, :copying, :b, :copy) }
}

// R10
fn Spooler.release(edit self, job: Job) -> Outcome {
  if @jobs.state(job) != :held { return Outcome { answer: :refused } }
  Outcome { answer: :state(:sent), sends: @advance(job, :sent, :p, :print) }
}

fn Spooler.tick(edit self) -> Outcome {
  sends: List<Send> = match @role {
    :primary => [Send { to: :b, message: :beat }] + @retries()
    :standby => []
  }

  Outcome { answer: :role(@role), sends }
}

// R7. A job that's `sent` is only asked about, since its PRINT may still arrive.
fn Spooler.retries(self) -> List<Send> {
  @jobs.pending_in_order().filter_map(job => match @jobs.state(job) {
    :copying => send(:b, :copy, job)
    :claiming => send(:b, :claim, job)
    :sent => send(:p, :query, job)
    else => none
  })
}

fn Spooler.receive(edit self, message: Message) -> Outcome {
  :about(kind, job) = message else return Outcome { answer: :ok }
  sends = @react(kind, job)
  Outcome { answer: @answer_for(job), sends }
}

fn Spooler.react(edit self, kind: Kind, job: Job) -> List<Send> {
  match (@role, kind, @jobs.state(job)) {
    // R3
    (:standby, :copy, none) => @advance(job, :queued, :a, :stored)
    (:standby, :copy, some(_)) => [send(:a, :stored, job)]
    (:standby, :claim, :queued | :granted) => @advance(job, :granted, :a, :grant)

    // R4
    (:primary, :stored, :copying) => @advance(job, :claiming, :b, :claim)
    (:primary, :grant, :claiming) => @advance(job, :sent, :p, :print)
    (:primary, :moved, :copying | :claiming) => {
      @jobs.set(job, :moved)
      []
    }

    // R6
    (:primary, :done, some(state)) if state != :done => @advance(job, :done, :b, :done)
    (_, :done, some(_)) => {
      @jobs.set(job, :done)
      []
    }
    (_, :unseen, :sent) => {
      @jobs.set(job, :held)
      []
    }

    // R12
    else => []
  }
}
