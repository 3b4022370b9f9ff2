// A slow, plain version of SPEC.md for the tests to compare with. It works on words, and shares no
// code with the program. It only takes valid lines.

type ModelNode {
  role: Text,
  is_down: Bool = false,
  silence: Int = 0,
  jobs: Map<Text, Text> = Map(),
  dropped: List<Text> = [],                // The jobs that `clear` has taken off the list.
  released_after: Map<Text, Int> = Map(),  // The last message before each job's latest release.
}

type ModelMessage { from: Text, to: Text, kind: Text, job: Text }

pub type Model {
  nodes: Map<Text, ModelNode> =
    Map.of_pairs([("A", ModelNode { role: "primary" }), ("B", ModelNode { role: "standby" })]),
  messages: List<ModelMessage> = [],
  printed: Map<Int, Text> = Map(),  // The job of each PRINT that has been delivered, by number.
  answered: Map<Int, Int> = Map(),  // What each ACCEPT or reply of P's answers, by number.
  failed_back_after: Int = 0,       // The last message before the latest failback.
  sent_on_beat: Set<Int> = Set(),   // The numbers of the QUERYs that B sent on a BEAT.
}

pub fn Model.new() -> Model { Model {} }

pub fn Model.message_count(self) -> Int { @messages.size }

pub fn Model.run(edit self, line: Str) -> Text {
  sent_before = @messages.size
  var output = @answer(line.split(' ').list())
  for at in sent_before..@messages.size {
    ModelMessage { from, to, kind, job } = @messages[at]
    output.add(" | {at + 1} {from}>{to} {kind} {job}".trim_end())
  }

  output
}

fn Model.answer(edit self, words: [Str]) -> Text {
  match words {
    ["show", name] => @show(name)
    ["deliver", number] => @deliver(number.to_int() else panic("not a number"))
    ["crash", name] => {
      @nodes[name].is_down = true
      "ok"
    }
    ["restart", name] => {
      @nodes[name].is_down = false
      @nodes[name].silence = 0
      "ok"
    }
    [_, name, ..] if @nodes[name].is_down => "down"
    ["submit", name, job] if @nodes[name].role != "standby" and @nodes[name].dropped.has(job) =>
      "refused"
    ["submit", name, job] => @submit(name, job)
    ["release", name, job] => {
      if @state(name, job) != "held" { return "refused" }
      @nodes[name].released_after[job] = @messages.size
      @set(name, job, "sent")
      @send(name, "P", "PRINT", job)
      "sent"
    }
    ["tick", name] => @tick(name)
    ["clear", name] => {
      done = @listed(name).filter(job => @state(name, job) == "done")
      @nodes[name].dropped.extend(done)
      "cleared {done.size}"
    }
    ["failback", name] => {
      if @nodes[name].role != "active" { return "refused" }
      @nodes["B"].role = "returning"
      @nodes["B"].silence = 0
      @failed_back_after = @messages.size
      @send("B", "A", "OFFER", "")
      "returning"
    }
    else => panic("not an event")
  }
}

fn Model.state(self, name: Str, job: Str) -> Text { @nodes[name].jobs.get(job) else "unknown" }
fn Model.set(edit self, name: Str, job: Str, state: Str) { @nodes[name].jobs[job] = state }

fn Model.send(edit self, from: Str, to: Str, kind: Str, job: Str) {
  @messages.push(ModelMessage { from, to, kind, job })
}

fn Model.listed(self, name: Str) -> List<Text> {
  @nodes[name].jobs.keys().sorted().filter(job => not @nodes[name].dropped.has(job))
}

fn Model.show(self, name: Str) -> Text {
  if name == "P" {
    var jobs = @printed.values().sorted()
    jobs.dedup()
    return "printer" + jobs.map(job => " {job}={@printed.count((_, each) => each == job)}").join("")
  }

  node = @nodes[name]
  role: Text = if node.is_down { "down" } else { node.role }
  role + @listed(name).map(job => " {job}={node.jobs[job]}").join("")
}

fn Model.submit(edit self, name: Str, job: Str) -> Text {
  if @nodes[name].role == "standby" { return "standby" }
  if @state(name, job) == "unknown" {
    @set(name, job, if name == "A" { "copying" } else { "sent" })
    if name == "A" { @send("A", "B", "COPY", job) } else { @send("B", "P", "PRINT", job) }
  }

  @state(name, job)
}

fn Model.tick(edit self, name: Str) -> Text {
  jobs = @nodes[name].jobs.keys().sorted()
  if name == "A" {
    @send("A", "B", "BEAT", "")
    for job in jobs {
      if @state("A", job) == "copying" { @send("A", "B", "COPY", job) }
      if @state("A", job) == "claiming" { @send("A", "B", "CLAIM", job) }
      if @state("A", job) is "sent" | "held" | "moved" { @send("A", "P", "QUERY", job) }
    }
  } else {
    if @nodes["B"].role is "standby" | "returning" {
      @nodes["B"].silence += 1
      if @nodes["B"].silence == 3 { @nodes["B"].role = "active" }
      if @nodes["B"].role == "returning" { @send("B", "A", "OFFER", "") }
    }

    for job in jobs {
      state = @state("B", job)
      if state is "sent" | "held" { @send("B", "P", "QUERY", job) }
      if @nodes["B"].role == "active" {
        if state == "queued" { @send("B", "P", "PRINT", job) }
        if state == "granted" { @send("B", "P", "QUERY", job) }
        if state is "queued" | "granted" { @set("B", job, "sent") }
      }
    }
  }

  @nodes[name].role
}

fn Model.deliver(edit self, number: Int) -> Text {
  ModelMessage { from, to, kind, job } = copy @messages[number - 1]
  if to == "P" {
    if kind == "PRINT" { @printed[number] = job }
    @send("P", from, if @printed.values().has(job) { "DONE" } else { "UNSEEN" }, job)
    @answered[@messages.size] = number
    return "ok"
  }

  if @nodes[to].is_down { return "down" }
  if from == "A" { @nodes[to].silence = 0 }
  if kind == "BEAT" {
    for listed in @listed("B") {
      if @nodes["B"].role == "standby" and @state("B", listed) == "granted" {
        @send("B", "P", "QUERY", listed)
        @sent_on_beat.add(@messages.size)
      }
    }

    return "ok"
  }

  if kind == "OFFER" {
    @send("A", "B", "ACCEPT", "")
    @answered[@messages.size] = number
    return "primary"
  }

  if kind == "ACCEPT" {
    is_old = @answered[number] <= @failed_back_after
    if @nodes["B"].role == "returning" and not is_old { @nodes["B"].role = "standby" }
    return @nodes["B"].role
  }

  role = @nodes[to].role
  state = @state(to, job)
  if role == "standby" and kind is "COPY" | "CLAIM" and state is "sent" | "held" | "done" {
    @send("B", "A", "MOVED", job)
  } else if role == "standby" and kind == "COPY" {
    if state == "unknown" { @set("B", job, "queued") }
    @send("B", "A", "STORED", job)
  } else if role == "standby" and kind == "CLAIM" and state is "queued" | "granted" {
    @set("B", job, "granted")
    @send("B", "A", "GRANT", job)
  } else if role is "active" | "returning" and kind is "COPY" | "CLAIM" {
    _ = @submit("B", job)
    @send("B", "A", "MOVED", job)
  } else if to == "A" and kind == "STORED" and state == "copying" {
    @set("A", job, "claiming")
    @send("A", "B", "CLAIM", job)
  } else if to == "A" and kind == "GRANT" and state == "claiming" {
    @set("A", job, "sent")
    @send("A", "P", "PRINT", job)
  } else if to == "A" and kind == "MOVED" and state is "copying" | "claiming" {
    @set("A", job, "moved")
  } else if kind == "DONE" and state != "unknown" {
    @set(to, job, "done")
    if to == "A" and state != "done" { @send("A", "B", "DONE", job) }
  } else if kind == "UNSEEN" and state == "sent" {
    is_old = @nodes[to].released_after.get(job) is some(last) and @answered[number] <= last
    if not is_old and not @sent_on_beat.has(@answered[number]) { @set(to, job, "held") }
  }

  @state(to, job)
}
