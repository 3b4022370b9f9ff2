// What the transcripts in this folder share. Each of the other files has those of one topic.
import server/scenarios { CommandResult }
import /src/main { expect_run }

// Each line of a transcript has an event, a colon, and the line that the event prints.
pub fn expect_transcript(transcript: Str) {
  var input = "", stdout = ""
  for line in transcript.lines() {
    (event, some(answer)) = line.cut(':') else panic("a line of the transcript has no colon")
    input.add("{event}\n")
    stdout.add("{answer.trim()}\n")
  }

  expect_run(input, CommandResult { stdout })
}

// Runs one of the openings below and then the transcript, and checks the lines of both.
pub fn expect_after(opening: Str, transcript: Str) { expect_transcript("{opening}\n{transcript}") }

// B takes over with no jobs. No message has been sent.
pub const takeover: Text = """
  tick B: standby
  tick B: standby
  tick B: active
  """

// B gives A permission to print j. Its GRANT, message 4, is still on its way.
pub const j_granted: Text = """
  submit A j: copying | 1 A>B COPY j
  deliver 1:  queued | 2 B>A STORED j
  deliver 2:  claiming | 3 A>B CLAIM j
  deliver 3:  granted | 4 B>A GRANT j
  """

// A gets that permission. Its PRINT, message 5, is still on its way.
pub const j_sent_by_a: Text = """
  {j_granted}
  deliver 4: sent | 5 A>P PRINT j
  """

// j is printed, and both spoolers hear of it. Messages 1 to 7 have been sent and delivered.
pub const j_done_at_both: Text = """
  {j_sent_by_a}
  deliver 5: ok | 6 P>A DONE j
  deliver 6: done | 7 A>B DONE j
  deliver 7: done
  """
