// These tests run the real main on a simulated machine.
import random
import server/scenarios { CommandResult, run_command }
import ./model { Model }

fn expect_run(input: Str, expected: CommandResult) {
  scenarios.run(main, autostart: false, () => { expect run_command("", input: input) == expected })
}

// Each line of a transcript has an event, a colon, and the line that the event prints.
fn expect_transcript(transcript: Str) {
  var input = "", stdout = ""
  for line in transcript.lines() {
    (event, some(answer)) = line.cut(':') else panic("a line of the transcript has no colon")
    input.add("{event}\n")
    stdout.add("{answer.trim()}\n")
  }

  expect_run(input, CommandResult { stdout })
}

test "a job is printed once, though its messages are repeated" with scenarios {
  expect_transcript("""
    submit A j: copying | 1 A>B COPY j
    deliver 1:  queued | 2 B>A STORED j
    deliver 2:  claiming | 3 A>B CLAIM j
    deliver 3:  granted | 4 B>A GRANT j
    deliver 4:  sent | 5 A>P PRINT j
    deliver 5:  ok | 6 P>A DONE j
    deliver 6:  done | 7 A>B DONE j
    deliver 7:  done
    deliver 4:  done
    deliver 5:  ok | 8 P>A DONE j
    deliver 8:  done
    show P:     printer j=1
    """)
}

test "B takes over a queued job, and A learns that it has moved" with scenarios {
  expect_transcript("""
    submit A j: copying | 1 A>B COPY j
    deliver 1:  queued | 2 B>A STORED j
    tick B:     standby
    tick B:     standby
    tick B:     active | 3 B>P PRINT j
    deliver 2:  claiming | 4 A>B CLAIM j
    deliver 4:  sent | 5 B>A MOVED j
    deliver 5:  moved
    deliver 3:  ok | 6 P>B DONE j
    deliver 6:  done
    show A:     primary j=moved
    show P:     printer j=1
    """)
}

test "B holds a granted job that the printer hasn't seen, until it's released" with scenarios {
  expect_transcript("""
    submit A j:  copying | 1 A>B COPY j
    deliver 1:   queued | 2 B>A STORED j
    deliver 2:   claiming | 3 A>B CLAIM j
    deliver 3:   granted | 4 B>A GRANT j
    crash A:     ok
    tick B:      standby
    tick B:      standby
    tick B:      active | 5 B>P QUERY j
    deliver 5:   ok | 6 P>B UNSEEN j
    deliver 6:   held
    tick B:      active | 7 B>P QUERY j
    release B j: sent | 8 B>P PRINT j
    release B j: refused
    deliver 7:   ok | 9 P>B UNSEEN j
    show P:      printer
    deliver 8:   ok | 10 P>B DONE j
    show P:      printer j=1
    """)
}

test "B finds that a granted job was printed" with scenarios {
  expect_transcript("""
    submit A j: copying | 1 A>B COPY j
    deliver 1:  queued | 2 B>A STORED j
    deliver 2:  claiming | 3 A>B CLAIM j
    deliver 3:  granted | 4 B>A GRANT j
    deliver 4:  sent | 5 A>P PRINT j
    deliver 5:  ok | 6 P>A DONE j
    crash A:    ok
    tick B:     standby
    tick B:     standby
    tick B:     active | 7 B>P QUERY j
    deliver 7:  ok | 8 P>B DONE j
    deliver 8:  done
    restart A:  ok
    tick A:     primary | 9 A>B BEAT | 10 A>P QUERY j
    show P:     printer j=1
    """)
}

test "B's tick finds that a held job was printed late" with scenarios {
  expect_transcript("""
    submit A j:  copying | 1 A>B COPY j
    deliver 1:   queued | 2 B>A STORED j
    deliver 2:   claiming | 3 A>B CLAIM j
    deliver 3:   granted | 4 B>A GRANT j
    deliver 4:   sent | 5 A>P PRINT j
    crash A:     ok
    tick B:      standby
    tick B:      standby
    tick B:      active | 6 B>P QUERY j
    deliver 6:   ok | 7 P>B UNSEEN j
    deliver 7:   held
    deliver 5:   ok | 8 P>A DONE j
    tick B:      active | 9 B>P QUERY j
    show B:      active j=held
    deliver 9:   ok | 10 P>B DONE j
    deliver 10:  done
    release B j: refused
    tick B:      active
    show P:      printer j=1
    """)
}

test "A's tick asks about a held job, in order with its other jobs" with scenarios {
  expect_transcript("""
    submit A j: copying | 1 A>B COPY j
    deliver 1:  queued | 2 B>A STORED j
    deliver 2:  claiming | 3 A>B CLAIM j
    deliver 3:  granted | 4 B>A GRANT j
    deliver 4:  sent | 5 A>P PRINT j
    tick A:     primary | 6 A>B BEAT | 7 A>P QUERY j
    deliver 7:  ok | 8 P>A UNSEEN j
    deliver 8:  held
    submit A k: copying | 9 A>B COPY k
    submit A a: copying | 10 A>B COPY a
    tick A:     primary | 11 A>B BEAT | 12 A>B COPY a | 13 A>P QUERY j | 14 A>B COPY k
    deliver 13: ok | 15 P>A UNSEEN j
    deliver 15: held
    deliver 5:  ok | 16 P>A DONE j
    deliver 13: ok | 17 P>A DONE j
    deliver 17: done | 18 A>B DONE j
    show P:     printer j=1
    """)
}

test "an UNSEEN that's delivered again doesn't undo a release" with scenarios {
  expect_transcript("""
    tick B:      standby
    tick B:      standby
    tick B:      active
    submit B j:  sent | 1 B>P PRINT j
    tick B:      active | 2 B>P QUERY j
    deliver 2:   ok | 3 P>B UNSEEN j
    deliver 3:   held
    release B j: sent | 4 B>P PRINT j
    deliver 4:   ok | 5 P>B DONE j
    deliver 3:   sent
    release B j: refused
    deliver 5:   done
    show P:      printer j=1
    """)
}

test "an UNSEEN is old by when its QUERY was sent, and stays old after a crash" with scenarios {
  expect_transcript("""
    tick B:      standby
    tick B:      standby
    tick B:      active
    submit B j:  sent | 1 B>P PRINT j
    tick B:      active | 2 B>P QUERY j
    deliver 2:   ok | 3 P>B UNSEEN j
    deliver 3:   held
    tick B:      active | 4 B>P QUERY j
    release B j: sent | 5 B>P PRINT j
    deliver 4:   ok | 6 P>B UNSEEN j
    deliver 6:   sent
    deliver 2:   ok | 7 P>B UNSEEN j
    deliver 7:   sent
    tick B:      active | 8 B>P QUERY j
    release B j: refused
    deliver 8:   ok | 9 P>B UNSEEN j
    deliver 9:   held
    release B j: sent | 10 B>P PRINT j
    crash B:     ok
    restart B:   ok
    deliver 9:   sent
    deliver 10:  ok | 11 P>B DONE j
    deliver 2:   ok | 12 P>B DONE j
    deliver 12:  done
    show P:      printer j=1
    """)
}

test "a release of another job, or at a crashed node, makes no UNSEEN old" with scenarios {
  expect_transcript("""
    tick B:      standby
    tick B:      standby
    tick B:      active
    submit B b:  sent | 1 B>P PRINT b
    submit B a:  sent | 2 B>P PRINT a
    tick B:      active | 3 B>P QUERY a | 4 B>P QUERY b
    deliver 3:   ok | 5 P>B UNSEEN a
    deliver 4:   ok | 6 P>B UNSEEN b
    deliver 5:   held
    tick B:      active | 7 B>P QUERY a | 8 B>P QUERY b
    release B a: sent | 9 B>P PRINT a
    crash B:     ok
    release B b: down
    restart B:   ok
    deliver 6:   held
    deliver 5:   sent
    show B:      active a=sent b=held
    """)
}

test "a release at A makes none of B's UNSEENs old" with scenarios {
  expect_transcript("""
    submit A j:  copying | 1 A>B COPY j
    deliver 1:   queued | 2 B>A STORED j
    deliver 2:   claiming | 3 A>B CLAIM j
    deliver 3:   granted | 4 B>A GRANT j
    deliver 4:   sent | 5 A>P PRINT j
    tick A:      primary | 6 A>B BEAT | 7 A>P QUERY j
    tick B:      standby
    tick B:      standby
    tick B:      active | 8 B>P QUERY j
    deliver 7:   ok | 9 P>A UNSEEN j
    deliver 8:   ok | 10 P>B UNSEEN j
    deliver 9:   held
    release A j: sent | 11 A>P PRINT j
    deliver 9:   sent
    deliver 10:  held
    deliver 11:  ok | 12 P>A DONE j
    tick B:      active | 13 B>P QUERY j
    deliver 13:  ok | 14 P>B DONE j
    deliver 14:  done
    show P:      printer j=1
    """)
}

test "a beat delays the takeover" with scenarios {
  expect_transcript("""
    tick B:     standby
    tick B:     standby
    tick A:     primary | 1 A>B BEAT
    deliver 1:  ok
    tick B:     standby
    tick B:     standby
    submit B j: standby
    tick B:     active
    submit A j: copying | 2 A>B COPY j
    deliver 2:  sent | 3 B>P PRINT j | 4 B>A MOVED j
    submit B j: sent
    """)
}

test "a crashed A keeps its jobs, and retries them in order" with scenarios {
  expect_transcript("""
    submit A b:  copying | 1 A>B COPY b
    submit A a:  copying | 2 A>B COPY a
    submit A b:  copying
    crash A:     ok
    submit A c:  down
    show A:      down a=copying b=copying
    restart A:   ok
    tick A:      primary | 3 A>B BEAT | 4 A>B COPY a | 5 A>B COPY b
    release A c: refused
    """)
}

test "A asks about a moved job until it's printed, and never holds it" with scenarios {
  expect_transcript("""
    tick B:      standby
    tick B:      standby
    tick B:      active
    submit A j:  copying | 1 A>B COPY j
    deliver 1:   sent | 2 B>P PRINT j | 3 B>A MOVED j
    deliver 3:   moved
    tick A:      primary | 4 A>B BEAT | 5 A>P QUERY j
    deliver 5:   ok | 6 P>A UNSEEN j
    deliver 6:   moved
    release A j: refused
    deliver 2:   ok | 7 P>B DONE j
    deliver 5:   ok | 8 P>A DONE j
    deliver 8:   done | 9 A>B DONE j
    deliver 9:   done
    tick A:      primary | 10 A>B BEAT
    show P:      printer j=1
    """)
}

test "a standby that was never active replies MOVED about a done job" with scenarios {
  expect_transcript("""
    submit A j: copying | 1 A>B COPY j
    deliver 1:  queued | 2 B>A STORED j
    deliver 2:  claiming | 3 A>B CLAIM j
    deliver 3:  granted | 4 B>A GRANT j
    deliver 4:  sent | 5 A>P PRINT j
    deliver 5:  ok | 6 P>A DONE j
    deliver 6:  done | 7 A>B DONE j
    deliver 7:  done
    deliver 1:  done | 8 B>A MOVED j
    deliver 3:  done | 9 B>A MOVED j
    deliver 8:  done
    tick B:     standby
    show A:     primary j=done
    show P:     printer j=1
    """)
}

test "after a failback A prints new jobs, and B can take over again" with scenarios {
  expect_transcript("""
    tick B:     standby
    tick B:     standby
    tick B:     active
    failback B: returning | 1 B>A OFFER
    show B:     returning
    deliver 1:  primary | 2 A>B ACCEPT
    deliver 2:  standby
    submit B j: standby
    submit A j: copying | 3 A>B COPY j
    deliver 3:  queued | 4 B>A STORED j
    deliver 4:  claiming | 5 A>B CLAIM j
    deliver 5:  granted | 6 B>A GRANT j
    deliver 6:  sent | 7 A>P PRINT j
    deliver 7:  ok | 8 P>A DONE j
    submit A k: copying | 9 A>B COPY k
    deliver 9:  queued | 10 B>A STORED k
    crash A:    ok
    tick B:     standby
    tick B:     standby
    tick B:     active | 11 B>P QUERY j | 12 B>P PRINT k
    deliver 11: ok | 13 P>B DONE j
    deliver 12: ok | 14 P>B DONE k
    show P:     printer j=1 k=1
    """)
}

test "only active B fails back, and it gives up if A stays silent" with scenarios {
  expect_transcript("""
    failback A: refused
    failback B: refused
    tick B:     standby
    tick B:     standby
    tick B:     active
    crash A:    ok
    failback A: down
    crash B:    ok
    failback B: down
    restart B:  ok
    failback B: returning | 1 B>A OFFER
    failback B: refused
    deliver 1:  down
    submit B j: sent | 2 B>P PRINT j
    tick B:     returning | 3 B>A OFFER | 4 B>P QUERY j
    tick B:     returning | 5 B>A OFFER | 6 B>P QUERY j
    tick B:     active | 7 B>P QUERY j
    restart A:  ok
    deliver 3:  primary | 8 A>B ACCEPT
    deliver 8:  active
    show B:     active j=sent
    """)
}

test "an ACCEPT is old by when its OFFER was sent, and stays old after a crash" with scenarios {
  expect_transcript("""
    tick B:     standby
    tick B:     standby
    tick B:     active
    failback B: returning | 1 B>A OFFER
    deliver 1:  primary | 2 A>B ACCEPT
    deliver 2:  standby
    tick B:     standby
    tick B:     standby
    tick B:     active
    deliver 2:  active
    failback B: returning | 3 B>A OFFER
    tick B:     returning | 4 B>A OFFER
    tick B:     returning | 5 B>A OFFER
    deliver 2:  returning
    tick B:     returning | 6 B>A OFFER
    deliver 1:  primary | 7 A>B ACCEPT
    deliver 7:  returning
    tick B:     returning | 8 B>A OFFER
    tick B:     returning | 9 B>A OFFER
    crash B:    ok
    restart B:  ok
    tick B:     returning | 10 B>A OFFER
    deliver 2:  returning
    deliver 4:  primary | 11 A>B ACCEPT
    deliver 11: standby
    deliver 11: standby
    """)
}

test "as a standby again, B holds, releases and finishes its own jobs" with scenarios {
  expect_transcript("""
    tick B:      standby
    tick B:      standby
    tick B:      active
    submit B b:  sent | 1 B>P PRINT b
    submit B a:  sent | 2 B>P PRINT a
    failback B:  returning | 3 B>A OFFER
    deliver 3:   primary | 4 A>B ACCEPT
    deliver 4:   standby
    tick B:      standby | 5 B>P QUERY a | 6 B>P QUERY b
    deliver 5:   ok | 7 P>B UNSEEN a
    deliver 7:   held
    submit A a:  copying | 8 A>B COPY a
    deliver 8:   held | 9 B>A MOVED a
    deliver 9:   moved
    release A a: refused
    release B a: sent | 10 B>P PRINT a
    deliver 7:   sent
    deliver 10:  ok | 11 P>B DONE a
    deliver 11:  done
    tick A:      primary | 12 A>B BEAT | 13 A>P QUERY a
    deliver 13:  ok | 14 P>A DONE a
    deliver 14:  done | 15 A>B DONE a
    show A:      primary a=done
    show B:      standby a=done b=sent
    show P:      printer a=1
    """)
}

test "returning B takes on new jobs, and A learns how its moved jobs ended" with scenarios {
  expect_transcript("""
    submit A j: copying | 1 A>B COPY j
    deliver 1:  queued | 2 B>A STORED j
    deliver 2:  claiming | 3 A>B CLAIM j
    tick B:     standby
    tick B:     standby
    tick B:     active | 4 B>P PRINT j
    deliver 4:  ok | 5 P>B DONE j
    deliver 5:  done
    failback B: returning | 6 B>A OFFER
    submit A k: copying | 7 A>B COPY k
    deliver 7:  sent | 8 B>P PRINT k | 9 B>A MOVED k
    deliver 6:  primary | 10 A>B ACCEPT
    deliver 10: standby
    deliver 3:  done | 11 B>A MOVED j
    deliver 11: moved
    deliver 9:  moved
    tick A:     primary | 12 A>B BEAT | 13 A>P QUERY j | 14 A>P QUERY k
    deliver 13: ok | 15 P>A DONE j
    deliver 14: ok | 16 P>A UNSEEN k
    deliver 15: done | 17 A>B DONE j
    deliver 16: moved
    show A:     primary j=done k=moved
    show P:     printer j=1
    """)
}

test "a second takeover sends one message for each unfinished job, in order" with scenarios {
  expect_transcript("""
    tick B:     standby
    tick B:     standby
    tick B:     active
    submit B b: sent | 1 B>P PRINT b
    submit B d: sent | 2 B>P PRINT d
    tick B:     active | 3 B>P QUERY b | 4 B>P QUERY d
    deliver 3:  ok | 5 P>B UNSEEN b
    deliver 5:  held
    failback B: returning | 6 B>A OFFER
    deliver 6:  primary | 7 A>B ACCEPT
    deliver 7:  standby
    submit A a: copying | 8 A>B COPY a
    deliver 8:  queued | 9 B>A STORED a
    deliver 9:  claiming | 10 A>B CLAIM a
    deliver 10: granted | 11 B>A GRANT a
    submit A c: copying | 12 A>B COPY c
    deliver 12: queued | 13 B>A STORED c
    tick B:     standby | 14 B>P QUERY b | 15 B>P QUERY d
    tick B:     standby | 16 B>P QUERY b | 17 B>P QUERY d
    tick B:     active | 18 B>P QUERY a | 19 B>P QUERY b | 20 B>P PRINT c | 21 B>P QUERY d
    show B:     active a=sent b=held c=sent d=sent
    """)
}

test "a GRANT from before a takeover and a failback still makes just one copy" with scenarios {
  expect_transcript("""
    submit A j:  copying | 1 A>B COPY j
    deliver 1:   queued | 2 B>A STORED j
    deliver 2:   claiming | 3 A>B CLAIM j
    deliver 3:   granted | 4 B>A GRANT j
    tick B:      standby
    tick B:      standby
    tick B:      active | 5 B>P QUERY j
    deliver 5:   ok | 6 P>B UNSEEN j
    deliver 6:   held
    failback B:  returning | 7 B>A OFFER
    deliver 7:   primary | 8 A>B ACCEPT
    deliver 8:   standby
    deliver 3:   held | 9 B>A MOVED j
    deliver 4:   sent | 10 A>P PRINT j
    deliver 9:   sent
    deliver 10:  ok | 11 P>A DONE j
    tick B:      standby | 12 B>P QUERY j
    deliver 12:  ok | 13 P>B DONE j
    deliver 13:  done
    release B j: refused
    show P:      printer j=1
    """)
}

test "a clear drops the done jobs of one spooler, and counts them once" with scenarios {
  expect_transcript("""
    submit A j: copying | 1 A>B COPY j
    deliver 1:  queued | 2 B>A STORED j
    deliver 2:  claiming | 3 A>B CLAIM j
    deliver 3:  granted | 4 B>A GRANT j
    deliver 4:  sent | 5 A>P PRINT j
    deliver 5:  ok | 6 P>A DONE j
    deliver 6:  done | 7 A>B DONE j
    deliver 7:  done
    clear A:    cleared 1
    show A:     primary
    show B:     standby j=done
    clear A:    cleared 0
    clear B:    cleared 1
    show B:     standby
    show P:     printer j=1
    """)
}

test "a job that's done after a clear is listed until the next" with scenarios {
  expect_transcript("""
    tick B:      standby
    tick B:      standby
    tick B:      active
    submit B a:  sent | 1 B>P PRINT a
    submit B b:  sent | 2 B>P PRINT b
    submit B c:  sent | 3 B>P PRINT c
    submit B d:  sent | 4 B>P PRINT d
    deliver 1:   ok | 5 P>B DONE a
    deliver 5:   done
    deliver 4:   ok | 6 P>B DONE d
    deliver 6:   done
    tick B:      active | 7 B>P QUERY b | 8 B>P QUERY c
    deliver 7:   ok | 9 P>B UNSEEN b
    deliver 9:   held
    clear B:     cleared 2
    show B:      active b=held c=sent
    tick B:      active | 10 B>P QUERY b | 11 B>P QUERY c
    release B b: sent | 12 B>P PRINT b
    deliver 12:  ok | 13 P>B DONE b
    deliver 13:  done
    show B:      active b=done c=sent
    clear B:     cleared 1
    show B:      active c=sent
    show P:      printer a=1 b=1 d=1
    """)
}

test "a crashed spooler isn't cleared, and a crash brings no job back" with scenarios {
  expect_transcript("""
    tick B:     standby
    tick B:     standby
    tick B:     active
    submit B j: sent | 1 B>P PRINT j
    deliver 1:  ok | 2 P>B DONE j
    deliver 2:  done
    crash B:    ok
    clear B:    down
    show B:     down j=done
    restart B:  ok
    clear B:    cleared 1
    crash B:    ok
    show B:     down
    restart B:  ok
    show B:     active
    clear B:    cleared 0
    """)
}

test "a clear leaves unfinished jobs and the count of silence alone" with scenarios {
  expect_transcript("""
    submit A a: copying | 1 A>B COPY a
    submit A b: copying | 2 A>B COPY b
    deliver 1:  queued | 3 B>A STORED a
    deliver 2:  queued | 4 B>A STORED b
    deliver 3:  claiming | 5 A>B CLAIM a
    deliver 5:  granted | 6 B>A GRANT a
    tick B:     standby
    tick B:     standby
    clear A:    cleared 0
    clear B:    cleared 0
    show A:     primary a=claiming b=copying
    show B:     standby a=granted b=queued
    tick B:     active | 7 B>P QUERY a | 8 B>P PRINT b
    """)
}

test "a moved job is only cleared once it's done" with scenarios {
  expect_transcript("""
    tick B:     standby
    tick B:     standby
    tick B:     active
    submit A j: copying | 1 A>B COPY j
    deliver 1:  sent | 2 B>P PRINT j | 3 B>A MOVED j
    deliver 3:  moved
    deliver 2:  ok | 4 P>B DONE j
    clear A:    cleared 0
    show A:     primary j=moved
    tick A:     primary | 5 A>B BEAT | 6 A>P QUERY j
    deliver 6:  ok | 7 P>A DONE j
    deliver 7:  done | 8 A>B DONE j
    clear A:    cleared 1
    show A:     primary
    show B:     active j=sent
    deliver 8:  done
    show B:     active j=done
    tick A:     primary | 9 A>B BEAT
    """)
}

test "returning B can be cleared, and no change of role brings a job back" with scenarios {
  expect_transcript("""
    tick B:     standby
    tick B:     standby
    tick B:     active
    submit B j: sent | 1 B>P PRINT j
    submit B k: sent | 2 B>P PRINT k
    deliver 1:  ok | 3 P>B DONE j
    deliver 3:  done
    failback B: returning | 4 B>A OFFER
    clear B:    cleared 1
    show B:     returning k=sent
    deliver 4:  primary | 5 A>B ACCEPT
    deliver 5:  standby
    show B:     standby k=sent
    tick B:     standby | 6 B>P QUERY k
    tick B:     standby | 7 B>P QUERY k
    tick B:     active | 8 B>P QUERY k
    show B:     active k=sent
    """)
}

test "no late message or repeated submit lists a cleared job, or prints it again" with scenarios {
  expect_transcript("""
    submit A j:  copying | 1 A>B COPY j
    deliver 1:   queued | 2 B>A STORED j
    deliver 2:   claiming | 3 A>B CLAIM j
    deliver 3:   granted | 4 B>A GRANT j
    deliver 4:   sent | 5 A>P PRINT j
    deliver 5:   ok | 6 P>A DONE j
    deliver 6:   done | 7 A>B DONE j
    deliver 7:   done
    clear A:     cleared 1
    clear B:     cleared 1
    submit A j:  refused
    release A j: refused
    deliver 1:   done | 8 B>A MOVED j
    deliver 2:   done
    deliver 3:   done | 9 B>A MOVED j
    deliver 4:   done
    deliver 6:   done
    deliver 7:   done
    deliver 8:   done
    tick B:      standby
    tick B:      standby
    tick B:      active
    submit B j:  refused
    deliver 1:   done | 10 B>A MOVED j
    show A:      primary
    show B:      active
    clear A:     cleared 0
    clear B:     cleared 0
    show P:      printer j=1
    """)
}

test "A isn't allowed to print a job that B has printed and cleared" with scenarios {
  expect_transcript("""
    tick B:     standby
    tick B:     standby
    tick B:     active
    submit B j: sent | 1 B>P PRINT j
    deliver 1:  ok | 2 P>B DONE j
    deliver 2:  done
    clear B:    cleared 1
    failback B: returning | 3 B>A OFFER
    deliver 3:  primary | 4 A>B ACCEPT
    deliver 4:  standby
    submit A j: copying | 5 A>B COPY j
    deliver 5:  done | 6 B>A MOVED j
    deliver 6:  moved
    show A:     primary j=moved
    show B:     standby
    show P:     printer j=1
    """)
}

test "a new job with a cleared name is refused, and one with a new name starts" with scenarios {
  expect_transcript("""
    submit A payroll:   copying | 1 A>B COPY payroll
    deliver 1:          queued | 2 B>A STORED payroll
    deliver 2:          claiming | 3 A>B CLAIM payroll
    deliver 3:          granted | 4 B>A GRANT payroll
    deliver 4:          sent | 5 A>P PRINT payroll
    deliver 5:          ok | 6 P>A DONE payroll
    deliver 6:          done | 7 A>B DONE payroll
    deliver 7:          done
    clear A:            cleared 1
    clear B:            cleared 1
    submit A payroll:   refused
    show A:             primary
    submit A payroll-2: copying | 8 A>B COPY payroll-2
    show P:             printer payroll=1
    """)
}

test "only a running spooler that has cleared a name refuses it" with scenarios {
  expect_transcript("""
    submit A j: copying | 1 A>B COPY j
    deliver 1:  queued | 2 B>A STORED j
    deliver 2:  claiming | 3 A>B CLAIM j
    deliver 3:  granted | 4 B>A GRANT j
    deliver 4:  sent | 5 A>P PRINT j
    deliver 5:  ok | 6 P>A DONE j
    deliver 6:  done | 7 A>B DONE j
    deliver 7:  done
    clear B:    cleared 1
    submit A j: done
    submit B j: standby
    clear A:    cleared 1
    crash A:    ok
    submit A j: down
    restart A:  ok
    submit A j: refused
    deliver 6:  done
    deliver 1:  done | 8 B>A MOVED j
    show A:     primary
    """)
}

test "active and returning B refuse a cleared name, but still answer A's COPY" with scenarios {
  expect_transcript("""
    tick B:     standby
    tick B:     standby
    tick B:     active
    submit B j: sent | 1 B>P PRINT j
    deliver 1:  ok | 2 P>B DONE j
    deliver 2:  done
    submit B j: done
    clear B:    cleared 1
    submit B j: refused
    submit A j: copying | 3 A>B COPY j
    deliver 3:  done | 4 B>A MOVED j
    failback B: returning | 5 B>A OFFER
    submit B j: refused
    show B:     returning
    show P:     printer j=1
    """)
}

test "after a BEAT, B finds that a granted job was printed, though A's DONE was lost"
    with scenarios {
  expect_transcript("""
    submit A j: copying | 1 A>B COPY j
    deliver 1:  queued | 2 B>A STORED j
    deliver 2:  claiming | 3 A>B CLAIM j
    deliver 3:  granted | 4 B>A GRANT j
    deliver 4:  sent | 5 A>P PRINT j
    deliver 5:  ok | 6 P>A DONE j
    deliver 6:  done | 7 A>B DONE j
    clear A:    cleared 1
    tick A:     primary | 8 A>B BEAT
    deliver 8:  ok | 9 B>P QUERY j
    deliver 9:  ok | 10 P>B DONE j
    deliver 10: done
    deliver 8:  ok
    clear B:    cleared 1
    show B:     standby
    show P:     printer j=1
    """)
}

test "each BEAT has running B ask about just its granted jobs, in order" with scenarios {
  expect_transcript("""
    submit A b: copying | 1 A>B COPY b
    submit A a: copying | 2 A>B COPY a
    submit A c: copying | 3 A>B COPY c
    deliver 1:  queued | 4 B>A STORED b
    deliver 2:  queued | 5 B>A STORED a
    deliver 3:  queued | 6 B>A STORED c
    deliver 4:  claiming | 7 A>B CLAIM b
    deliver 5:  claiming | 8 A>B CLAIM a
    deliver 7:  granted | 9 B>A GRANT b
    deliver 8:  granted | 10 B>A GRANT a
    tick A:     primary | 11 A>B BEAT | 12 A>B CLAIM a | 13 A>B CLAIM b | 14 A>B COPY c
    tick B:     standby
    tick B:     standby
    deliver 11: ok | 15 B>P QUERY a | 16 B>P QUERY b
    tick B:     standby
    deliver 15: ok | 17 P>B UNSEEN a
    deliver 17: granted
    crash B:    ok
    deliver 11: down
    restart B:  ok
    deliver 11: ok | 18 B>P QUERY a | 19 B>P QUERY b
    show B:     standby a=granted b=granted c=queued
    """)
}

test "the UNSEEN for a BEAT's QUERY is still old after a takeover" with scenarios {
  expect_transcript("""
    submit A j:  copying | 1 A>B COPY j
    deliver 1:   queued | 2 B>A STORED j
    deliver 2:   claiming | 3 A>B CLAIM j
    deliver 3:   granted | 4 B>A GRANT j
    deliver 4:   sent | 5 A>P PRINT j
    tick A:      primary | 6 A>B BEAT | 7 A>P QUERY j
    deliver 6:   ok | 8 B>P QUERY j
    deliver 8:   ok | 9 P>B UNSEEN j
    tick B:      standby
    tick B:      standby
    tick B:      active | 10 B>P QUERY j
    deliver 9:   sent
    deliver 8:   ok | 11 P>B UNSEEN j
    deliver 11:  sent
    release B j: refused
    deliver 6:   ok
    deliver 10:  ok | 12 P>B UNSEEN j
    deliver 12:  held
    deliver 5:   ok | 13 P>A DONE j
    deliver 8:   ok | 14 P>B DONE j
    deliver 14:  done
    show P:      printer j=1
    """)
}

test "a BEAT doesn't have B ask about the jobs that it has taken on" with scenarios {
  expect_transcript("""
    tick B:     standby
    tick B:     standby
    tick B:     active
    submit B a: sent | 1 B>P PRINT a
    failback B: returning | 2 B>A OFFER
    deliver 2:  primary | 3 A>B ACCEPT
    deliver 3:  standby
    submit A b: copying | 4 A>B COPY b
    deliver 4:  queued | 5 B>A STORED b
    deliver 5:  claiming | 6 A>B CLAIM b
    deliver 6:  granted | 7 B>A GRANT b
    tick A:     primary | 8 A>B BEAT | 9 A>B CLAIM b
    deliver 8:  ok | 10 B>P QUERY b
    tick B:     standby | 11 B>P QUERY a
    deliver 11: ok | 12 P>B UNSEEN a
    deliver 12: held
    deliver 8:  ok | 13 B>P QUERY b
    show B:     standby a=held b=granted
    """)
}

test "a missing message stops the run" with scenarios {
  expect_run("show B\ndeliver 1\nshow A\n", CommandResult {
    exit_code: 1,
    stdout: "standby\n",
    stderr: "line 2: missing\n",
  })
}

test "a malformed line stops the run, and blank lines count toward its number" with scenarios {
  expect_run("show P\n\ncrash P\n", CommandResult {
    exit_code: 2,
    stdout: "printer\n",
    stderr: "line 3: malformed\n",
  })
}

test "a failback at the printer is malformed" with scenarios {
  expect_run("show B\nfailback P\n", CommandResult {
    exit_code: 2,
    stdout: "standby\n",
    stderr: "line 2: malformed\n",
  })
}

test "a clear at the printer, or of one job, is malformed" with scenarios {
  expect_run("clear A\nclear P\nshow A\n", CommandResult {
    exit_code: 2,
    stdout: "cleared 0\n",
    stderr: "line 2: malformed\n",
  })

  expect_run("submit A j\nclear A j\nshow A\n", CommandResult {
    exit_code: 2,
    stdout: "copying | 1 A>B COPY j\n",
    stderr: "line 2: malformed\n",
  })
}

test "a line is checked even if its node is down" with scenarios {
  expect_run("crash A\nsubmit A J\n", CommandResult {
    exit_code: 2,
    stdout: "ok\n",
    stderr: "line 2: malformed\n",
  })
}

test "the input may be empty, use CR LF or lack its last line ending" with scenarios {
  expect_run("", CommandResult {})
  expect_run("show A\r\n\r\nshow B", CommandResult { stdout: "primary\nstandby\n" })
}

test "extra spaces are ignored, but a tab is malformed even alone" with scenarios {
  expect_run("  submit   A  j \r\n \r\nshow A\r\n\t\nshow B", CommandResult {
    exit_code: 2,
    stdout: "copying | 1 A>B COPY j\nprimary j=copying\n",
    stderr: "line 4: malformed\n",
  })
}

test "a message number may have leading zeros, and number 0 is missing" with scenarios {
  expect_run("tick A\ndeliver 001\ndeliver 0\n", CommandResult {
    exit_code: 1,
    stdout: "primary | 1 A>B BEAT\nok\n",
    stderr: "line 3: missing\n",
  })
}

test "a byte-order mark is only ignored at the start of the input" with scenarios {
  expect_run("\u{feff}show A\n\u{feff}show A\n", CommandResult {
    exit_code: 2,
    stdout: "primary\n",
    stderr: "line 2: malformed\n",
  })
}

test "command-line arguments are ignored" with scenarios {
  scenarios.run(main, autostart: false, () => {
    expect run_command("--help file", input: "show A\n") == CommandResult { stdout: "primary\n" }
  })
}

// Most events deliver a recent message, so that jobs get far before B takes over. The few names
// differ in length, and arrive out of byte order.
fn random_line(edit rng: random.Rng, message_count: Int) -> Text {
  node = ["A", "B"][rng.below(2)]
  job = ["b", "a-1", "a", "10", "9"][rng.below(5)]
  match rng.below(44) {
    0..=3 => "submit {node} {job}"
    4..=8 => "release {node} {job}"
    9..=10 => "tick A"
    11..=14 => "tick B"
    15 => "crash {node}"
    16..=18 => "restart {node}"
    19 => "show {node}"
    20 => "show P"
    21..=22 => "failback {node}"
    23..=24 => "clear {node}"
    _ if message_count == 0 => "submit A {job}"
    25..=28 => "deliver {1 + rng.below(message_count)}"
    else => "deliver {message_count - rng.below(min(message_count, 3))}"
  }
}

test "a long random run prints what the model does" (seed: u32) with scenarios {
  var rng = random.new(seed), expected = Model(), input = "", stdout = ""
  for _ in 0..300 {
    line = random_line(edit rng, expected.message_count())
    input.add("{line}\n")
    stdout.add("{expected.run(line)}\n")
  }

  expect_run(input, CommandResult { stdout })
}

// The test above has five jobs and short lines. Here each tick and each `show` lists up to hundreds
// of jobs, in a mix of states, and some messages are delivered long after they were sent.
test "a run with hundreds of jobs prints what the model does" (seed: u32) with scenarios {
  set_time_limit(120s)
  var rng = random.new(seed), expected = Model(), input = "", stdout = ""
  for round in 0..8 {
    for at in 0..400 {
      count = expected.message_count()
      node = if round < 5 { "A" } else { ["A", "B"][rng.below(2)] }
      line: Text = match at {
        0 => "tick A"
        1..=3 => if round < 5 { "restart B" } else { "tick B" }
        4..=6 => "show {["A", "B", "P"][at - 4]}"
        7 if round % 3 == 2 => "clear {["A", "B"][rng.below(2)]}"
        _ if at % 5 == 0 => "submit {node} {rng.below(1000)}"
        _ if at % 5 == 1 => "deliver {1 + rng.below(count)}"
        else => "deliver {count}"
      }

      input.add("{line}\n")
      stdout.add("{expected.run(line)}\n")
    }
  }

  expect_run(input, CommandResult { stdout })
}
