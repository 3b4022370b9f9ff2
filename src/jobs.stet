// One spooler's jobs.
import ./protocol { Job }

// A job is pending while each tick of its spooler sends a message about it.
pub table State | is_pending: Bool {
  copying       | true
  claiming      | true
  queued        | false
  granted       | false
  sent          | true
  held          | true
  moved         | true
  done          | false
}

// Jobs are never forgotten, so they're kept apart by what's left to do with them. That way a tick
// or a BEAT only looks at the jobs that it sends a message about, and `show` and `clear` at those
// that are still listed, however many others pile up.
pub type Jobs {
  unfinished: Map<Job, State> = Map(),
  listed_done: Set<Job> = Set(),
  cleared: Set<Job> = Set(),  // These are `done` too, and are kept so that none is printed again.
  pending: Set<Job> = Set(),
  granted: Set<Job> = Set(),
}
  claim every job, state in @unfinished { state != :done and not @listed_done.has(job) }
  claim every job in @cleared { not @unfinished.has(job) and not @listed_done.has(job) }

  claim every job: Job {
    @pending.has(job) == (@unfinished.get(job) is some(state) and state.is_pending)
  }

  claim every job: Job { @granted.has(job) == (@unfinished.get(job) == :granted) }

pub fn Jobs.new() -> Jobs { Jobs {} }

pub fn Jobs.state(self, job: Job) -> State? {
  if @unfinished.get(job) is some(state) { return state }
  if @listed_done.has(job) or @cleared.has(job) { :done } else { none }
}

pub fn Jobs.is_cleared(self, job: Job) -> Bool { @cleared.has(job) }
pub spec fn Jobs.listed_count(self) -> Int { @unfinished.size + @listed_done.size }

pub fn Jobs.set(edit self, job: Job, state: State) {
  proved require @state(job) != :done
  claim @state(job) == state
  claim every other: Job { other == job or @state(other) == (old self).state(other) }
  claim every other: Job { @is_cleared(other) == (old self).is_cleared(other) }

  if state == :done {
    @unfinished.swap_remove(job)
    @listed_done.add(job)
  } else {
    @unfinished[job] = state
  }

  if state.is_pending { @pending.add(job) } else { @pending.swap_remove(job) }
  if state == :granted { @granted.add(job) } else { @granted.swap_remove(job) }
}

// Takes the `done` jobs off the list, and returns how many there were.
pub fn Jobs.clear_done(edit self) -> Int {
  claim every job: Job { @state(job) == (old self).state(job) }
  claim every job: Job { @is_cleared(job) == (@state(job) == :done) }
  claim result == (old self).listed_count() - @listed_count()

  // `Set.clear` would keep the room that the largest batch took.
  batch = replace(edit @listed_done, Set())
  @cleared.add_all(batch)
  batch.size
}

pub fn Jobs.pending_in_order(self) -> List<Job> {
  claim every job: Job {
    result.has(job) == (@state(job) is some(state) and state.is_pending)
  }

  claim every i in 0..result.size {
    every j in 0..i { result[j] != result[i] }
  }

  @pending.keys().sorted()
}

pub fn Jobs.granted_in_order(self) -> List<Job> {
  claim every job: Job { result.has(job) == (@state(job) == :granted) }

  @granted.keys().sorted()
}

pub fn Jobs.unfinished_in_order(self) -> List<Job> {
  claim every job: Job {
    result.has(job) == (@state(job) is some(state) and state != :done)
  }

  claim every i in 0..result.size {
    every j in 0..i { result[j] != result[i] }
  }

  @unfinished.keys().sorted()
}

pub fn Jobs.listed_in_order(self) -> List<(Job, State)> {
  // `show` hides just the cleared jobs, and invents none.
  claim every (job, state) in result { @state(job) == state and not @is_cleared(job) }
  claim every job: Job {
    @state(job) is none or @is_cleared(job) or any (listed, _) in result { listed == job }
  }

  claim result.size == @listed_count()

  (@unfinished.keys() + @listed_done.keys()).sorted()
    .map(job => (job, @unfinished.get(job) else :done))
}

test "jobs are listed in byte order of name" {
  var jobs = Jobs()
  for job in ["b", "a0", "a", "9", "10", "a-"] { jobs.set(job, :sent) }
  expect jobs.pending_in_order() == ["10", "9", "a", "a-", "a0", "b"]
  expect jobs.listed_in_order().map(((job, _)) => job) == jobs.pending_in_order()
}

test "a job stays on the pending list when it's held or sent again, and leaves when it's done" {
  var jobs = Jobs()
  for state in [State.sent, :held, :sent] {
    jobs.set("j", state)
    expect jobs.state("j") == state
    expect jobs.pending_in_order() == ["j"]
  }

  jobs.set("j", :done)
  expect jobs.pending_in_order().is_empty()
}

test "a queued or granted job isn't pending, but is listed once among the unfinished jobs" {
  var jobs = Jobs()
  for job in ["d", "c", "b", "a"] { jobs.set(job, :queued) }
  for (job, state) in [("a", State.granted), ("b", :sent), ("d", :done)] { jobs.set(job, state) }
  expect jobs.pending_in_order() == ["b"]
  expect jobs.unfinished_in_order() == ["a", "b", "c"]
}

test "a job is on the granted list once, and only while it's granted" {
  var jobs = Jobs()
  for job in ["c", "b", "a", "b"] { jobs.set(job, :granted) }
  jobs.set("d", :queued)
  expect jobs.granted_in_order() == ["a", "b", "c"]

  jobs.set("b", each(:sent, :done))
  expect jobs.granted_in_order() == ["a", "c"]
}

test "clearing takes just the done jobs off the list, and counts each once" {
  var jobs = Jobs()
  for state in State.all { jobs.set(state.name, state) }
  unfinished = jobs.listed_in_order().filter(((_, state)) => state != :done)
  expect jobs.clear_done() == 1
  expect jobs.clear_done() == 0
  expect jobs.listed_in_order() == unfinished
  expect jobs.state("done") == :done
}
