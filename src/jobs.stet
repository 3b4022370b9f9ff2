// One spooler's jobs.
import ./protocol { Job }

// A job is pending while its spooler's next sweep (a tick, or the takeover) has work to do for it.
pub table State | is_pending: Bool {
  copying       | true
  claiming      | true
  queued        | true
  granted       | true
  sent          | true
  held          | true
  moved         | true
  done          | false
}

// Jobs are never removed, so the pending ones are also kept apart. That way a tick doesn't get
// slower as finished jobs pile up.
pub type Jobs { states: Map<Job, State> = Map(), pending: Set<Job> = Set() }
  claim every job: Job {
    @pending.has(job) == (@states.get(job) is some(state) and state.is_pending)
  }

pub fn Jobs.new() -> Jobs { Jobs {} }

pub fn Jobs.state(self, job: Job) -> State? { @states.get(job) }

pub fn Jobs.set(edit self, job: Job, state: State) {
  claim @state(job) == state
  claim every other: Job { other == job or @state(other) == (old self).state(other) }

  @states[job] = state
  if state.is_pending { @pending.add(job) } else { @pending.swap_remove(job) }
}

pub fn Jobs.pending_in_order(self) -> List<Job> {
  claim every job: Job {
    result.has(job) == (@state(job) is some(state) and state.is_pending)
  }

  claim every i in 0..result.size {
    every j in 0..i { result[j] != result[i] }
  }

  @pending.keys().sorted()
}

pub fn Jobs.in_order(self) -> List<(Job, State)> {
  // `show` hides no job, and invents none.
  claim every (job, state) in result { @state(job) == state }
  claim every job: Job {
    @state(job) is none or any (listed, _) in result { listed == job }
  }

  @states.keys().sorted().map(job => (job, @states[job]))
}

test "jobs are listed in byte order of name" {
  var jobs = Jobs()
  for job in ["b", "a0", "a", "9", "10", "a-"] { jobs.set(job, :sent) }
  expect jobs.pending_in_order() == ["10", "9", "a", "a-", "a0", "b"]
  expect jobs.in_order().map(((job, _)) => job) == jobs.pending_in_order()
}

test "a job stays on the pending list when it's held or sent again, and leaves when it's done" {
  var jobs = Jobs()
  for state in [State.sent, :held, :sent] {
    jobs.set("j", state)
    expect jobs.state("j") == state
    expect jobs.pending_in_order() == ["j"]
  }

  jobs.set("j", :done)
  expect jobs.pending_in_order().is_empty()
}
