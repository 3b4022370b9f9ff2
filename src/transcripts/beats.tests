// The QUERYs that standby B sends on a BEAT (R17).
import server/scenarios
import ./helpers { expect_after, expect_transcript, j_sent_by_a, takeover }

test "after a BEAT, B finds that a granted job was printed, though A's DONE was lost"
    with scenarios {
  expect_after(j_sent_by_a, """
    deliver 5:  ok | 6 P>A DONE j
    deliver 6:  done | 7 A>B DONE j
    clear A:    cleared 1
    tick A:     primary | 8 A>B BEAT
    deliver 8:  ok | 9 B>P QUERY j
    deliver 9:  ok | 10 P>B DONE j
    deliver 10: done
    deliver 8:  ok
    clear B:    cleared 1
    show B:     standby
    show P:     printer j=1
    """)
}

test "each BEAT has running B ask about just its granted jobs, in order" with scenarios {
  expect_transcript("""
    submit A b: copying | 1 A>B COPY b
    submit A a: copying | 2 A>B COPY a
    submit A c: copying | 3 A>B COPY c
    deliver 1:  queued | 4 B>A STORED b
    deliver 2:  queued | 5 B>A STORED a
    deliver 3:  queued | 6 B>A STORED c
    deliver 4:  claiming | 7 A>B CLAIM b
    deliver 5:  claiming | 8 A>B CLAIM a
    deliver 7:  granted | 9 B>A GRANT b
    deliver 8:  granted | 10 B>A GRANT a
    tick A:     primary | 11 A>B BEAT | 12 A>B CLAIM a | 13 A>B CLAIM b | 14 A>B COPY c
    tick B:     standby
    tick B:     standby
    deliver 11: ok | 15 B>P QUERY a | 16 B>P QUERY b
    tick B:     standby
    deliver 15: ok | 17 P>B UNSEEN a
    deliver 17: granted
    crash B:    ok
    deliver 11: down
    restart B:  ok
    deliver 11: ok | 18 B>P QUERY a | 19 B>P QUERY b
    show B:     standby a=granted b=granted c=queued
    """)
}

test "the UNSEEN for a BEAT's QUERY is still old after a takeover" with scenarios {
  expect_after(j_sent_by_a, """
    tick A:      primary | 6 A>B BEAT | 7 A>P QUERY j
    deliver 6:   ok | 8 B>P QUERY j
    deliver 8:   ok | 9 P>B UNSEEN j
    tick B:      standby
    tick B:      standby
    tick B:      active | 10 B>P QUERY j
    deliver 9:   sent
    deliver 8:   ok | 11 P>B UNSEEN j
    deliver 11:  sent
    release B j: refused
    deliver 6:   ok
    deliver 10:  ok | 12 P>B UNSEEN j
    deliver 12:  held
    deliver 5:   ok | 13 P>A DONE j
    deliver 8:   ok | 14 P>B DONE j
    deliver 14:  done
    show P:      printer j=1
    """)
}

test "a BEAT doesn't have B ask about the jobs that it has taken on" with scenarios {
  expect_after(takeover, """
    submit B a: sent | 1 B>P PRINT a
    failback B: returning | 2 B>A OFFER
    deliver 2:  primary | 3 A>B ACCEPT
    deliver 3:  standby
    submit A b: copying | 4 A>B COPY b
    deliver 4:  queued | 5 B>A STORED b
    deliver 5:  claiming | 6 A>B CLAIM b
    deliver 6:  granted | 7 B>A GRANT b
    tick A:     primary | 8 A>B BEAT | 9 A>B CLAIM b
    deliver 8:  ok | 10 B>P QUERY b
    tick B:     standby | 11 B>P QUERY a
    deliver 11: ok | 12 P>B UNSEEN a
    deliver 12: held
    deliver 8:  ok | 13 B>P QUERY b
    show B:     standby a=held b=granted
    """)
}

test "the printer's replies to a BEAT's QUERY don't put off a takeover" with scenarios {
  expect_after(j_sent_by_a, """
    tick A:     primary | 6 A>B BEAT | 7 A>P QUERY j
    deliver 6:  ok | 8 B>P QUERY j
    tick B:     standby
    deliver 8:  ok | 9 P>B UNSEEN j
    deliver 9:  granted
    tick B:     standby
    deliver 5:  ok | 10 P>A DONE j
    deliver 8:  ok | 11 P>B DONE j
    deliver 11: done
    tick B:     active
    show B:     active j=done
    """)
}
