// Printing a job at A, and B's takeover (R1 to R9, R11).
import server/scenarios
import ./helpers { expect_after, expect_transcript, j_done_at_both, j_sent_by_a, takeover }

test "a job is printed once, though its messages are repeated" with scenarios {
  expect_after(j_done_at_both, """
    deliver 4: done
    deliver 5: ok | 8 P>A DONE j
    deliver 8: done
    show P:    printer j=1
    """)
}

test "a standby that was never active replies MOVED about a done job" with scenarios {
  expect_after(j_done_at_both, """
    deliver 1: done | 8 B>A MOVED j
    deliver 3: done | 9 B>A MOVED j
    deliver 8: done
    tick B:    standby
    show A:    primary j=done
    show P:    printer j=1
    """)
}

test "a crashed A keeps its jobs, and retries them in order" with scenarios {
  expect_transcript("""
    submit A b:  copying | 1 A>B COPY b
    submit A a:  copying | 2 A>B COPY a
    submit A b:  copying
    crash A:     ok
    submit A c:  down
    show A:      down a=copying b=copying
    restart A:   ok
    tick A:      primary | 3 A>B BEAT | 4 A>B COPY a | 5 A>B COPY b
    release A c: refused
    """)
}

test "a beat delays the takeover" with scenarios {
  expect_transcript("""
    tick B:     standby
    tick B:     standby
    tick A:     primary | 1 A>B BEAT
    deliver 1:  ok
    tick B:     standby
    tick B:     standby
    submit B j: standby
    tick B:     active
    submit A j: copying | 2 A>B COPY j
    deliver 2:  sent | 3 B>P PRINT j | 4 B>A MOVED j
    submit B j: sent
    """)
}

test "B takes over a queued job, and A learns that it has moved" with scenarios {
  expect_transcript("""
    submit A j: copying | 1 A>B COPY j
    deliver 1:  queued | 2 B>A STORED j
    tick B:     standby
    tick B:     standby
    tick B:     active | 3 B>P PRINT j
    deliver 2:  claiming | 4 A>B CLAIM j
    deliver 4:  sent | 5 B>A MOVED j
    deliver 5:  moved
    deliver 3:  ok | 6 P>B DONE j
    deliver 6:  done
    show A:     primary j=moved
    show P:     printer j=1
    """)
}

test "B finds that a granted job was printed" with scenarios {
  expect_after(j_sent_by_a, """
    deliver 5: ok | 6 P>A DONE j
    crash A:   ok
    tick B:    standby
    tick B:    standby
    tick B:    active | 7 B>P QUERY j
    deliver 7: ok | 8 P>B DONE j
    deliver 8: done
    restart A: ok
    tick A:    primary | 9 A>B BEAT | 10 A>P QUERY j
    show P:    printer j=1
    """)
}

test "A asks about a moved job until it's printed, and never holds it" with scenarios {
  expect_after(takeover, """
    submit A j:  copying | 1 A>B COPY j
    deliver 1:   sent | 2 B>P PRINT j | 3 B>A MOVED j
    deliver 3:   moved
    tick A:      primary | 4 A>B BEAT | 5 A>P QUERY j
    deliver 5:   ok | 6 P>A UNSEEN j
    deliver 6:   moved
    release A j: refused
    deliver 2:   ok | 7 P>B DONE j
    deliver 5:   ok | 8 P>A DONE j
    deliver 8:   done | 9 A>B DONE j
    deliver 9:   done
    tick A:      primary | 10 A>B BEAT
    show P:      printer j=1
    """)
}

test "A prints no new job while B is down" with scenarios {
  expect_transcript("""
    crash B:     ok
    submit A j:  copying | 1 A>B COPY j
    deliver 1:   down
    tick A:      primary | 2 A>B BEAT | 3 A>B COPY j
    tick B:      down
    release A j: refused
    show A:      primary j=copying
    restart B:   ok
    deliver 1:   queued | 4 B>A STORED j
    deliver 4:   claiming | 5 A>B CLAIM j
    deliver 5:   granted | 6 B>A GRANT j
    deliver 3:   granted | 7 B>A STORED j
    deliver 7:   claiming
    deliver 5:   granted | 8 B>A GRANT j
    deliver 8:   sent | 9 A>P PRINT j
    deliver 6:   sent
    """)
}

test "a moved job whose PRINT was lost waits for a crashed B" with scenarios {
  expect_after(takeover, """
    submit A j:  copying | 1 A>B COPY j
    deliver 1:   sent | 2 B>P PRINT j | 3 B>A MOVED j
    deliver 3:   moved
    crash B:     ok
    tick A:      primary | 4 A>B BEAT | 5 A>P QUERY j
    deliver 5:   ok | 6 P>A UNSEEN j
    deliver 6:   moved
    release A j: refused
    show B:      down j=sent
    restart B:   ok
    tick B:      active | 7 B>P QUERY j
    deliver 7:   ok | 8 P>B UNSEEN j
    deliver 8:   held
    release B j: sent | 9 B>P PRINT j
    deliver 9:   ok | 10 P>B DONE j
    show P:      printer j=1
    """)
}

test "a repeated message from A, or a restart of B, puts off the takeover" with scenarios {
  expect_transcript("""
    submit A j: copying | 1 A>B COPY j
    deliver 1:  queued | 2 B>A STORED j
    crash A:    ok
    tick B:     standby
    tick B:     standby
    deliver 1:  queued | 3 B>A STORED j
    tick B:     standby
    tick B:     standby
    restart B:  ok
    tick B:     standby
    tick B:     standby
    show B:     standby j=queued
    tick B:     active | 4 B>P PRINT j
    """)
}
