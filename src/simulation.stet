// Runs each command on the two spoolers, the printer and the network between them.
part simulation_state, simulation_terms, simulation_promises

import ./commands { Command, SpoolerName }
import ./output { outcome_line, show_printer, show_spooler }
import ./printer { Printer }
import ./protocol { Job, Kind, Message, Node, Send }
import ./spooler {
  Event, Outcome, Spooler, follows_rules, has_message, must_send, must_signal, print_count,
}

// No message with that number has been sent.
pub type Missing {}

// Returns the command's line of output.
pub fn Simulation.run(edit self, command: Command) -> Text {
  // In particular, no delivery leaves its job unknown to the recipient.
  claim never panics

  // Only a message that was never sent is missing, and asking for it changes nothing.
  claim fails == (command is :deliver(number) and (number < 1 or number > old @network.size))
  claim if fails { identical(self, old self) }

  // R1: a message keeps its number, and can always be delivered again.
  claim (old @network).is_prefix_of(@network)

  // A command or a message reaches the node that it names and no other, and what that node sends
  // reaches the network.
  claim if succeeds {
    match command {
      :event(name, event) => spooler_acted(old self, name, event, self)
      :deliver(number) => was_delivered(old self, number, self)
      :show(_) => identical(self, old self)
    }
  }

  // The releases that P4 counts are those of a `held` job, at a spooler that's up (R10).
  claim @releases
    == old @releases + match command {
      :event(name, event) => released(old self, name, event)
      else => []
    }

  // The failback that P8 goes by is the latest at a B that was up and active (R13).
  claim @failback_mark == match command {
    :event(name, event) => next_failback_mark(old self, name, event)
    else => old @failback_mark
  }

  // The replies that P6 and P8 go by are those that were sent, each to the message delivered.
  claim @replies
    == old @replies + match command {
      :deliver(number) => replied(old self, number)
      else => []
    }

  // The BEATs that P14 goes by are those that were delivered, each with what it prompted.
  claim @beats
    == old @beats + match command {
      :deliver(number) => delivered_beat(old self, number, @network.size)
      else => []
    }

  // P6, P14 and their converse: a job becomes `held` exactly when it's `sent`, and its running
  // spooler gets an UNSEEN that isn't old.
  claim every name: SpoolerName, job: Job {
    before = spooler_of(old self, name)
    (before.jobs.state(job) != :held and spooler_of(self, name).jobs.state(job) == :held)
      == (before.is_up
        and before.jobs.state(job) == :sent
        and command is :deliver(number)
        and is_fresh_unseen(old self, node_of(name), job, number))
  }

  // P8, and its converse: B goes back to `standby` exactly when it's running and `returning`, and
  // gets an ACCEPT that isn't old.
  claim (old @b.role != :standby and @b.role == :standby)
    == (old @b.is_up
      and old @b.role == :returning
      and command is :deliver(number)
      and is_fresh_accept(old self, number))

  match command {
    :event(name, event) => @step(name, event, proof_only(0))
    :deliver(number) => @deliver(number)
    :show(:a) => show_spooler(@a)
    :show(:b) => show_spooler(@b)
    :show(:p) => show_printer(@printer)
  }
}

// `number` is that of the message received, or 0 for any other event. This is inline so that a
// delivery needn't copy its message.
inline fn Simulation.step(
  edit self,
  name: SpoolerName,
  event: Event,
  number: ProofOnly<Int>,
) -> Text {
  proved require if event is :receive(from, message) {
    @network.get(number - 1) == Envelope { from, to: node_of(name), message }
  } else {
    number == 0
  }

  claim spooler_acted(old self, name, event, self)

  @releases = proof_only(@releases + released(self, name, event))
  @replies = proof_only(@replies + replied(old self, number))
  @failback_mark = proof_only(next_failback_mark(old self, name, event))
  (from, outcome) = match name {
    :a => (Node.a, @a.step(event))
    :b => (Node.b, @b.step(event))
  }

  line = outcome_line(from, outcome, @network.size)
  post(edit @network, from, outcome.sends)
  @beats = proof_only(@beats + delivered_beat(old self, number, @network.size))
  proof sending_prints_nothing(old @network, @network, @printer)
  line
}

fn Simulation.deliver(edit self, number: Int) -> Text {
  if not (1 <= number <= @network.size) { fail Missing {} }
  Envelope { from, to, message } = @network[number - 1]
  match to {
    :a => @step(:a, :receive(from, message), proof_only(number))
    :b => @step(:b, :receive(from, message), proof_only(number))
    :p => {
      var outcome = Outcome { answer: :ok }
      if @printer.receive(number, message) is some(reply) {
        prove if reply is :about(:done, job) { @printer.copies_of(job) >= 1 }
        outcome.sends.push(Send { to: from, message: reply })
      }

      prove every job: Job { @printer.copies_of(job) >= (old @printer).copies_of(job) }
      @replies = proof_only(@replies + [Reply { number: @network.size + 1, request: number }])
      line = outcome_line(:p, outcome, @network.size)
      post(edit @network, :p, outcome.sends)
      proof delivery_counts_once(old @network, old @printer, @printer, number)
      proof sending_prints_nothing(old @network, @network, @printer)
      line
    }
  }
}

// Puts a node's messages on the network.
fn post(edit network: List<Envelope>, from: Node, take sends: List<Send>) {
  claim network == old network + envelopes(from, old sends)
  claim every job: Job {
    prints_sent(network, job) == prints_sent(old network, job) + print_count(old sends, job)
  }

  claim every job: Job {
    has_grant(network, job) == (has_grant(old network, job) or has_message(old sends, :grant, job))
  }

  for Send { to, message } in take sends { network.push(Envelope { from, to, message }) }
}
