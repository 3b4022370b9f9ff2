// Handing printing back to A after a takeover (R13 to R15).
import server/scenarios
import ./helpers { expect_after, expect_transcript, j_granted, takeover }

test "after a failback A prints new jobs, and B can take over again" with scenarios {
  expect_after(takeover, """
    failback B: returning | 1 B>A OFFER
    show B:     returning
    deliver 1:  primary | 2 A>B ACCEPT
    deliver 2:  standby
    submit B j: standby
    submit A j: copying | 3 A>B COPY j
    deliver 3:  queued | 4 B>A STORED j
    deliver 4:  claiming | 5 A>B CLAIM j
    deliver 5:  granted | 6 B>A GRANT j
    deliver 6:  sent | 7 A>P PRINT j
    deliver 7:  ok | 8 P>A DONE j
    submit A k: copying | 9 A>B COPY k
    deliver 9:  queued | 10 B>A STORED k
    crash A:    ok
    tick B:     standby
    tick B:     standby
    tick B:     active | 11 B>P QUERY j | 12 B>P PRINT k
    deliver 11: ok | 13 P>B DONE j
    deliver 12: ok | 14 P>B DONE k
    show P:     printer j=1 k=1
    """)
}

test "only active B fails back, and it gives up if A stays silent" with scenarios {
  expect_transcript("""
    failback A: refused
    failback B: refused
    tick B:     standby
    tick B:     standby
    tick B:     active
    crash A:    ok
    failback A: down
    crash B:    ok
    failback B: down
    restart B:  ok
    failback B: returning | 1 B>A OFFER
    failback B: refused
    deliver 1:  down
    submit B j: sent | 2 B>P PRINT j
    tick B:     returning | 3 B>A OFFER | 4 B>P QUERY j
    tick B:     returning | 5 B>A OFFER | 6 B>P QUERY j
    tick B:     active | 7 B>P QUERY j
    restart A:  ok
    deliver 3:  primary | 8 A>B ACCEPT
    deliver 8:  active
    show B:     active j=sent
    """)
}

test "an ACCEPT is old by when its OFFER was sent, and stays old after a crash" with scenarios {
  expect_after(takeover, """
    failback B: returning | 1 B>A OFFER
    deliver 1:  primary | 2 A>B ACCEPT
    deliver 2:  standby
    tick B:     standby
    tick B:     standby
    tick B:     active
    deliver 2:  active
    failback B: returning | 3 B>A OFFER
    tick B:     returning | 4 B>A OFFER
    tick B:     returning | 5 B>A OFFER
    deliver 2:  returning
    tick B:     returning | 6 B>A OFFER
    deliver 1:  primary | 7 A>B ACCEPT
    deliver 7:  returning
    tick B:     returning | 8 B>A OFFER
    tick B:     returning | 9 B>A OFFER
    crash B:    ok
    restart B:  ok
    tick B:     returning | 10 B>A OFFER
    deliver 2:  returning
    deliver 4:  primary | 11 A>B ACCEPT
    deliver 11: standby
    deliver 11: standby
    """)
}

test "as a standby again, B holds, releases and finishes its own jobs" with scenarios {
  expect_after(takeover, """
    submit B b:  sent | 1 B>P PRINT b
    submit B a:  sent | 2 B>P PRINT a
    failback B:  returning | 3 B>A OFFER
    deliver 3:   primary | 4 A>B ACCEPT
    deliver 4:   standby
    tick B:      standby | 5 B>P QUERY a | 6 B>P QUERY b
    deliver 5:   ok | 7 P>B UNSEEN a
    deliver 7:   held
    submit A a:  copying | 8 A>B COPY a
    deliver 8:   held | 9 B>A MOVED a
    deliver 9:   moved
    release A a: refused
    release B a: sent | 10 B>P PRINT a
    deliver 7:   sent
    deliver 10:  ok | 11 P>B DONE a
    deliver 11:  done
    tick A:      primary | 12 A>B BEAT | 13 A>P QUERY a
    deliver 13:  ok | 14 P>A DONE a
    deliver 14:  done | 15 A>B DONE a
    show A:      primary a=done
    show B:      standby a=done b=sent
    show P:      printer a=1
    """)
}

test "returning B takes on new jobs, and A learns how its moved jobs ended" with scenarios {
  expect_transcript("""
    submit A j: copying | 1 A>B COPY j
    deliver 1:  queued | 2 B>A STORED j
    deliver 2:  claiming | 3 A>B CLAIM j
    tick B:     standby
    tick B:     standby
    tick B:     active | 4 B>P PRINT j
    deliver 4:  ok | 5 P>B DONE j
    deliver 5:  done
    failback B: returning | 6 B>A OFFER
    submit A k: copying | 7 A>B COPY k
    deliver 7:  sent | 8 B>P PRINT k | 9 B>A MOVED k
    deliver 6:  primary | 10 A>B ACCEPT
    deliver 10: standby
    deliver 3:  done | 11 B>A MOVED j
    deliver 11: moved
    deliver 9:  moved
    tick A:     primary | 12 A>B BEAT | 13 A>P QUERY j | 14 A>P QUERY k
    deliver 13: ok | 15 P>A DONE j
    deliver 14: ok | 16 P>A UNSEEN k
    deliver 15: done | 17 A>B DONE j
    deliver 16: moved
    show A:     primary j=done k=moved
    show P:     printer j=1
    """)
}

test "a second takeover sends one message for each unfinished job, in order" with scenarios {
  expect_after(takeover, """
    submit B b: sent | 1 B>P PRINT b
    submit B d: sent | 2 B>P PRINT d
    tick B:     active | 3 B>P QUERY b | 4 B>P QUERY d
    deliver 3:  ok | 5 P>B UNSEEN b
    deliver 5:  held
    failback B: returning | 6 B>A OFFER
    deliver 6:  primary | 7 A>B ACCEPT
    deliver 7:  standby
    submit A a: copying | 8 A>B COPY a
    deliver 8:  queued | 9 B>A STORED a
    deliver 9:  claiming | 10 A>B CLAIM a
    deliver 10: granted | 11 B>A GRANT a
    submit A c: copying | 12 A>B COPY c
    deliver 12: queued | 13 B>A STORED c
    tick B:     standby | 14 B>P QUERY b | 15 B>P QUERY d
    tick B:     standby | 16 B>P QUERY b | 17 B>P QUERY d
    tick B:     active | 18 B>P QUERY a | 19 B>P QUERY b | 20 B>P PRINT c | 21 B>P QUERY d
    show B:     active a=sent b=held c=sent d=sent
    """)
}

test "a GRANT from before a takeover and a failback still makes just one copy" with scenarios {
  expect_after(j_granted, """
    tick B:      standby
    tick B:      standby
    tick B:      active | 5 B>P QUERY j
    deliver 5:   ok | 6 P>B UNSEEN j
    deliver 6:   held
    failback B:  returning | 7 B>A OFFER
    deliver 7:   primary | 8 A>B ACCEPT
    deliver 8:   standby
    deliver 3:   held | 9 B>A MOVED j
    deliver 4:   sent | 10 A>P PRINT j
    deliver 9:   sent
    deliver 10:  ok | 11 P>A DONE j
    tick B:      standby | 12 B>P QUERY j
    deliver 12:  ok | 13 P>B DONE j
    deliver 13:  done
    release B j: refused
    show P:      printer j=1
    """)
}
