// Holding a job that the printer hasn't seen, and releasing it (R6, R7, R10).
import server/scenarios
import ./helpers { expect_after, j_granted, j_sent_by_a, takeover }

test "B holds a granted job that the printer hasn't seen, until it's released" with scenarios {
  expect_after(j_granted, """
    crash A:     ok
    tick B:      standby
    tick B:      standby
    tick B:      active | 5 B>P QUERY j
    deliver 5:   ok | 6 P>B UNSEEN j
    deliver 6:   held
    tick B:      active | 7 B>P QUERY j
    release B j: sent | 8 B>P PRINT j
    release B j: refused
    deliver 7:   ok | 9 P>B UNSEEN j
    show P:      printer
    deliver 8:   ok | 10 P>B DONE j
    show P:      printer j=1
    """)
}

test "B's tick finds that a held job was printed late" with scenarios {
  expect_after(j_sent_by_a, """
    crash A:     ok
    tick B:      standby
    tick B:      standby
    tick B:      active | 6 B>P QUERY j
    deliver 6:   ok | 7 P>B UNSEEN j
    deliver 7:   held
    deliver 5:   ok | 8 P>A DONE j
    tick B:      active | 9 B>P QUERY j
    show B:      active j=held
    deliver 9:   ok | 10 P>B DONE j
    deliver 10:  done
    release B j: refused
    tick B:      active
    show P:      printer j=1
    """)
}

test "A's tick asks about a held job, in order with its other jobs" with scenarios {
  expect_after(j_sent_by_a, """
    tick A:     primary | 6 A>B BEAT | 7 A>P QUERY j
    deliver 7:  ok | 8 P>A UNSEEN j
    deliver 8:  held
    submit A k: copying | 9 A>B COPY k
    submit A a: copying | 10 A>B COPY a
    tick A:     primary | 11 A>B BEAT | 12 A>B COPY a | 13 A>P QUERY j | 14 A>B COPY k
    deliver 13: ok | 15 P>A UNSEEN j
    deliver 15: held
    deliver 5:  ok | 16 P>A DONE j
    deliver 13: ok | 17 P>A DONE j
    deliver 17: done | 18 A>B DONE j
    show P:     printer j=1
    """)
}

test "an UNSEEN that's delivered again doesn't undo a release" with scenarios {
  expect_after(takeover, """
    submit B j:  sent | 1 B>P PRINT j
    tick B:      active | 2 B>P QUERY j
    deliver 2:   ok | 3 P>B UNSEEN j
    deliver 3:   held
    release B j: sent | 4 B>P PRINT j
    deliver 4:   ok | 5 P>B DONE j
    deliver 3:   sent
    release B j: refused
    deliver 5:   done
    show P:      printer j=1
    """)
}

test "an UNSEEN is old by when its QUERY was sent, and stays old after a crash" with scenarios {
  expect_after(takeover, """
    submit B j:  sent | 1 B>P PRINT j
    tick B:      active | 2 B>P QUERY j
    deliver 2:   ok | 3 P>B UNSEEN j
    deliver 3:   held
    tick B:      active | 4 B>P QUERY j
    release B j: sent | 5 B>P PRINT j
    deliver 4:   ok | 6 P>B UNSEEN j
    deliver 6:   sent
    deliver 2:   ok | 7 P>B UNSEEN j
    deliver 7:   sent
    tick B:      active | 8 B>P QUERY j
    release B j: refused
    deliver 8:   ok | 9 P>B UNSEEN j
    deliver 9:   held
    release B j: sent | 10 B>P PRINT j
    crash B:     ok
    restart B:   ok
    deliver 9:   sent
    deliver 10:  ok | 11 P>B DONE j
    deliver 2:   ok | 12 P>B DONE j
    deliver 12:  done
    show P:      printer j=1
    """)
}

test "a release of another job, or at a crashed node, makes no UNSEEN old" with scenarios {
  expect_after(takeover, """
    submit B b:  sent | 1 B>P PRINT b
    submit B a:  sent | 2 B>P PRINT a
    tick B:      active | 3 B>P QUERY a | 4 B>P QUERY b
    deliver 3:   ok | 5 P>B UNSEEN a
    deliver 4:   ok | 6 P>B UNSEEN b
    deliver 5:   held
    tick B:      active | 7 B>P QUERY a | 8 B>P QUERY b
    release B a: sent | 9 B>P PRINT a
    crash B:     ok
    release B b: down
    restart B:   ok
    deliver 6:   held
    deliver 5:   sent
    show B:      active a=sent b=held
    """)
}

test "a release at A makes none of B's UNSEENs old" with scenarios {
  expect_after(j_sent_by_a, """
    tick A:      primary | 6 A>B BEAT | 7 A>P QUERY j
    tick B:      standby
    tick B:      standby
    tick B:      active | 8 B>P QUERY j
    deliver 7:   ok | 9 P>A UNSEEN j
    deliver 8:   ok | 10 P>B UNSEEN j
    deliver 9:   held
    release A j: sent | 11 A>P PRINT j
    deliver 9:   sent
    deliver 10:  held
    deliver 11:  ok | 12 P>A DONE j
    tick B:      active | 13 B>P QUERY j
    deliver 13:  ok | 14 P>B DONE j
    deliver 14:  done
    show P:      printer j=1
    """)
}

test "both spoolers can hold a job, and each release makes a copy" with scenarios {
  expect_after(j_sent_by_a, """
    tick A:      primary | 6 A>B BEAT | 7 A>P QUERY j
    deliver 7:   ok | 8 P>A UNSEEN j
    deliver 8:   held
    tick B:      standby
    tick B:      standby
    tick B:      active | 9 B>P QUERY j
    deliver 9:   ok | 10 P>B UNSEEN j
    deliver 10:  held
    release A j: sent | 11 A>P PRINT j
    deliver 11:  ok | 12 P>A DONE j
    deliver 12:  done | 13 A>B DONE j
    show B:      active j=held
    release B j: sent | 14 B>P PRINT j
    deliver 14:  ok | 15 P>B DONE j
    deliver 5:   ok | 16 P>A DONE j
    deliver 14:  ok | 17 P>B DONE j
    show P:      printer j=3
    """)
}
