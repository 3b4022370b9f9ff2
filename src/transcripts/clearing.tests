// Clearing `done` jobs off a list, and what becomes of their names (R2, R16).
import server/scenarios
import ./helpers { expect_after, expect_transcript, j_done_at_both, j_sent_by_a, takeover }

test "a clear drops the done jobs of one spooler, and counts them once" with scenarios {
  expect_after(j_done_at_both, """
    clear A: cleared 1
    show A:  primary
    show B:  standby j=done
    clear A: cleared 0
    clear B: cleared 1
    show B:  standby
    show P:  printer j=1
    """)
}

test "a job that's done after a clear is listed until the next" with scenarios {
  expect_after(takeover, """
    submit B a:  sent | 1 B>P PRINT a
    submit B b:  sent | 2 B>P PRINT b
    submit B c:  sent | 3 B>P PRINT c
    submit B d:  sent | 4 B>P PRINT d
    deliver 1:   ok | 5 P>B DONE a
    deliver 5:   done
    deliver 4:   ok | 6 P>B DONE d
    deliver 6:   done
    tick B:      active | 7 B>P QUERY b | 8 B>P QUERY c
    deliver 7:   ok | 9 P>B UNSEEN b
    deliver 9:   held
    clear B:     cleared 2
    show B:      active b=held c=sent
    tick B:      active | 10 B>P QUERY b | 11 B>P QUERY c
    release B b: sent | 12 B>P PRINT b
    deliver 12:  ok | 13 P>B DONE b
    deliver 13:  done
    show B:      active b=done c=sent
    clear B:     cleared 1
    show B:      active c=sent
    show P:      printer a=1 b=1 d=1
    """)
}

test "a crashed spooler isn't cleared, and a crash brings no job back" with scenarios {
  expect_after(takeover, """
    submit B j: sent | 1 B>P PRINT j
    deliver 1:  ok | 2 P>B DONE j
    deliver 2:  done
    crash B:    ok
    clear B:    down
    show B:     down j=done
    restart B:  ok
    clear B:    cleared 1
    crash B:    ok
    show B:     down
    restart B:  ok
    show B:     active
    clear B:    cleared 0
    """)
}

test "a clear leaves unfinished jobs and the count of silence alone" with scenarios {
  expect_transcript("""
    submit A a: copying | 1 A>B COPY a
    submit A b: copying | 2 A>B COPY b
    deliver 1:  queued | 3 B>A STORED a
    deliver 2:  queued | 4 B>A STORED b
    deliver 3:  claiming | 5 A>B CLAIM a
    deliver 5:  granted | 6 B>A GRANT a
    tick B:     standby
    tick B:     standby
    clear A:    cleared 0
    clear B:    cleared 0
    show A:     primary a=claiming b=copying
    show B:     standby a=granted b=queued
    tick B:     active | 7 B>P QUERY a | 8 B>P PRINT b
    """)
}

test "a moved job is only cleared once it's done" with scenarios {
  expect_after(takeover, """
    submit A j: copying | 1 A>B COPY j
    deliver 1:  sent | 2 B>P PRINT j | 3 B>A MOVED j
    deliver 3:  moved
    deliver 2:  ok | 4 P>B DONE j
    clear A:    cleared 0
    show A:     primary j=moved
    tick A:     primary | 5 A>B BEAT | 6 A>P QUERY j
    deliver 6:  ok | 7 P>A DONE j
    deliver 7:  done | 8 A>B DONE j
    clear A:    cleared 1
    show A:     primary
    show B:     active j=sent
    deliver 8:  done
    show B:     active j=done
    tick A:     primary | 9 A>B BEAT
    """)
}

test "returning B can be cleared, and no change of role brings a job back" with scenarios {
  expect_after(takeover, """
    submit B j: sent | 1 B>P PRINT j
    submit B k: sent | 2 B>P PRINT k
    deliver 1:  ok | 3 P>B DONE j
    deliver 3:  done
    failback B: returning | 4 B>A OFFER
    clear B:    cleared 1
    show B:     returning k=sent
    deliver 4:  primary | 5 A>B ACCEPT
    deliver 5:  standby
    show B:     standby k=sent
    tick B:     standby | 6 B>P QUERY k
    tick B:     standby | 7 B>P QUERY k
    tick B:     active | 8 B>P QUERY k
    show B:     active k=sent
    """)
}

test "no late message or repeated submit lists a cleared job, or prints it again" with scenarios {
  expect_after(j_done_at_both, """
    clear A:     cleared 1
    clear B:     cleared 1
    submit A j:  refused
    release A j: refused
    deliver 1:   done | 8 B>A MOVED j
    deliver 2:   done
    deliver 3:   done | 9 B>A MOVED j
    deliver 4:   done
    deliver 6:   done
    deliver 7:   done
    deliver 8:   done
    tick B:      standby
    tick B:      standby
    tick B:      active
    submit B j:  refused
    deliver 1:   done | 10 B>A MOVED j
    show A:      primary
    show B:      active
    clear A:     cleared 0
    clear B:     cleared 0
    show P:      printer j=1
    """)
}

test "A isn't allowed to print a job that B has printed and cleared" with scenarios {
  expect_after(takeover, """
    submit B j: sent | 1 B>P PRINT j
    deliver 1:  ok | 2 P>B DONE j
    deliver 2:  done
    clear B:    cleared 1
    failback B: returning | 3 B>A OFFER
    deliver 3:  primary | 4 A>B ACCEPT
    deliver 4:  standby
    submit A j: copying | 5 A>B COPY j
    deliver 5:  done | 6 B>A MOVED j
    deliver 6:  moved
    show A:     primary j=moved
    show B:     standby
    show P:     printer j=1
    """)
}

test "a new job with a cleared name is refused, and one with a new name starts" with scenarios {
  expect_transcript("""
    submit A payroll:   copying | 1 A>B COPY payroll
    deliver 1:          queued | 2 B>A STORED payroll
    deliver 2:          claiming | 3 A>B CLAIM payroll
    deliver 3:          granted | 4 B>A GRANT payroll
    deliver 4:          sent | 5 A>P PRINT payroll
    deliver 5:          ok | 6 P>A DONE payroll
    deliver 6:          done | 7 A>B DONE payroll
    deliver 7:          done
    clear A:            cleared 1
    clear B:            cleared 1
    submit A payroll:   refused
    show A:             primary
    submit A payroll-2: copying | 8 A>B COPY payroll-2
    show P:             printer payroll=1
    """)
}

test "only a running spooler that has cleared a name refuses it" with scenarios {
  expect_after(j_done_at_both, """
    clear B:    cleared 1
    submit A j: done
    submit B j: standby
    clear A:    cleared 1
    crash A:    ok
    submit A j: down
    restart A:  ok
    submit A j: refused
    deliver 6:  done
    deliver 1:  done | 8 B>A MOVED j
    show A:     primary
    """)
}

test "active and returning B refuse a cleared name, but still answer A's COPY" with scenarios {
  expect_after(takeover, """
    submit B j: sent | 1 B>P PRINT j
    deliver 1:  ok | 2 P>B DONE j
    deliver 2:  done
    submit B j: done
    clear B:    cleared 1
    submit B j: refused
    submit A j: copying | 3 A>B COPY j
    deliver 3:  done | 4 B>A MOVED j
    failback B: returning | 5 B>A OFFER
    submit B j: refused
    show B:     returning
    show P:     printer j=1
    """)
}

test "a release's extra copy can come out after the job is done and cleared" with scenarios {
  expect_after(j_sent_by_a, """
    tick A:      primary | 6 A>B BEAT | 7 A>P QUERY j
    deliver 7:   ok | 8 P>A UNSEEN j
    deliver 8:   held
    release A j: sent | 9 A>P PRINT j
    deliver 9:   ok | 10 P>A DONE j
    deliver 10:  done | 11 A>B DONE j
    deliver 11:  done
    clear A:     cleared 1
    clear B:     cleared 1
    show P:      printer j=1
    deliver 5:   ok | 12 P>A DONE j
    deliver 12:  done
    show A:      primary
    show B:      standby
    show P:      printer j=2
    """)
}
