// What the transcripts in this folder share. Each of the other files has those of one topic.
import server/scenarios { CommandResult }
import /src/main { expect_run }

// Each line of a transcript has an event, a colon, and the line that the event prints.
pub fn expect_transcript(transcript: Str) {
  var input = "", stdout = ""
  for line in transcript.lines() {
    (event, some(answer)) = line.cut(':') else panic("a line of the transcript has no colon")
    input.add("{event}\n")
    stdout.add("{answer.trim()}\n")
  }

  expect_run(input, CommandResult { stdout })
}
