// Writes the line that each command prints.
import ./printer { Printer }
import ./protocol { Node, Send }
import ./spooler { Answer, Outcome, Spooler }

// A node's answer, and then its messages, which are numbered after those that were sent before.
pub fn outcome_line(from: Node, outcome: Outcome, sent_before: Size) -> Text {
  var line = answer_text(outcome.answer)
  for at, Send { to, message } in outcome.sends {
    line.add(" | {sent_before + at + 1} {from.label}>{to.label} {message.label()}")
    if message is :about(_, job) { line.add(" {job}") }
  }

  line
}

fn answer_text(answer: Answer) -> Text {
  match answer {
    :ok => "ok"
    :down => "down"
    :refused => "refused"
    :role(role) => role.name
    :state(state) => state.name
    :cleared(count) => "cleared {count}"
    :unknown_job => panic("a spooler was sent a message about a job that it can't know")
  }
}

pub fn show_spooler(node: Spooler) -> Text {
  var line: Text = if node.is_up { node.role.name } else { "down" }
  for (job, state) in node.jobs.listed_in_order() { line.add(" {job}={state.name}") }
  line
}

pub fn show_printer(node: Printer) -> Text {
  var line = "printer"
  for (job, copies) in node.copies_in_order() { line.add(" {job}={copies}") }
  line
}
