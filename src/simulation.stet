// The two spoolers, the printer and the network between them.
part simulation_terms

import ./commands { Command, SpoolerName }
import ./printer { Printer }
import ./protocol { Job, Message, Node, Send }
import ./spooler { Answer, Event, Outcome, Spooler }

data Envelope { from: Node, to: Node, message: Message }

pub type Simulation {
  a: Spooler = Spooler.primary(),
  b: Spooler = Spooler.standby(),
  printer: Printer = Printer(),
  // Every message stays here, since any of them may be delivered again (R1). The first is number 1.
  network: List<Envelope> = [],
}
  claim @a.role == :primary and @b.role != :primary

  // P5
  claim every job: Job {
    if is_beyond_copying(@a, job) { knows(@b, job) }
  }

  // However late a message arrives, it's still safe to act on.
  claim every envelope in @network { is_still_true(envelope, @a, @b) }

// No message with that number has been sent.
pub type Missing {}

pub fn Simulation.new() -> Simulation { Simulation {} }

// Returns the command's line of output.
pub fn Simulation.run(edit self, command: Command) -> Text {
  // In particular, no delivery leaves its job unknown to the recipient.
  claim never panics

  match command {
    :event(name, event) => @step(name, event)
    :deliver(number) => @deliver(number)
    :show(:a) => show_spooler(@a)
    :show(:b) => show_spooler(@b)
    :show(:p) => show_printer(@printer)
  }
}

fn Simulation.step(edit self, name: SpoolerName, event: Event) -> Text {
  proved require if event is :receive(from, message) {
    @network.has(Envelope { from, to: node_of(name), message })
  }

  match name {
    :a => post(edit @network, :a, @a.step(event))
    :b => post(edit @network, :b, @b.step(event))
  }
}

fn Simulation.deliver(edit self, number: Int) -> Text {
  if not (1 <= number <= @network.size) { fail Missing {} }
  Envelope { from, to, message } = @network[number - 1]
  match to {
    :a => @step(:a, :receive(from, message))
    :b => @step(:b, :receive(from, message))
    :p => {
      var outcome = Outcome { answer: :ok }
      if @printer.receive(number, message) is some(reply) {
        outcome.sends.push(Send { to: from, message: reply })
      }

      post(edit @network, :p, outcome)
    }
  }
}

// Puts a node's messages on the network, and returns the line that reports its outcome.
fn post(edit network: List<Envelope>, from: Node, take outcome: Outcome) -> Text {
  claim network == old network + envelopes(from, (old outcome).sends)

  var line: Text = answer_word(outcome.answer)
  for Send { to, message } in take outcome.sends {
    line.add(" | {network.size + 1} {from.label}>{to.label} ")
    match message {
      :beat => line.add("BEAT")
      :about(kind, job) => line.add("{kind.label} {job}")
    }

    network.push(Envelope { from, to, message })
  }

  line
}

fn answer_word(answer: Answer) -> Str {
  match answer {
    :ok => "ok"
    :down => "down"
    :refused => "refused"
    :role(role) => role.name
    :state(state) => state.name
    :unknown_job => panic("a spooler was sent a message about a job that it can't know")
  }
}

fn show_spooler(node: Spooler) -> Text {
  var line: Text = if node.is_up { node.role.name } else { "down" }
  for (job, state) in node.jobs.in_order() { line.add(" {job}={state.name}") }
  line
}

fn show_printer(node: Printer) -> Text {
  var line = "printer"
  for (job, copies) in node.copies_in_order() { line.add(" {job}={copies}") }
  line
}
