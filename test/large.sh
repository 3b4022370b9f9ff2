#!/bin/sh
# Runs large inputs through the built program. Work that grew with the square of their size would
# run into the timeout.
set -eu

jobs=200000

expect_equal() {
  [ "$1" = "$2" ] || { echo "expected '$2', but got '$1'"; exit 1; }
}

# A prints every job, and ticks after each. A job and its tick take eight messages.
awk -v jobs=$jobs 'BEGIN {
  for (job = 0; job < jobs; job++) {
    print "submit A job-" job
    for (message = 1; message <= 7; message++) print "deliver " (8 * job + message)
    print "tick A"
  }
  print "show P"
}' > in
timeout 60 "$PROGRAM" < in > out
expect_equal "$(tail -n 2 out | head -n 1)" "primary | $((8 * jobs)) A>B BEAT"
expect_equal "$(tail -n 1 out | tr ' ' '\n' | grep -c '=1$')" $jobs

# B takes over every job at once, and prints them in byte order.
awk -v jobs=$jobs 'BEGIN {
  for (job = 0; job < jobs; job++) print "submit A job-" job "\ndeliver " (2 * job + 1)
  print "tick B\ntick B\ntick B"
}' > in
timeout 60 "$PROGRAM" < in > out
tail -n 1 out | tr '|' '\n' | awk '$3 == "PRINT" { print $4 }' > printed
awk '$1 == "submit" { print $3 }' in | LC_ALL=C sort | cmp - printed

# B holds every job, asks about them all in one tick, and releases them. Those QUERYs' UNSEENs are
# then old, so every job stays `sent`. Each round sends one message for each job.
awk -v jobs=$jobs '
  function each_job(event) { for (job = 0; job < jobs; job++) print event " B job-" job }
  function deliver(round) { for (at = 1; at <= jobs; at++) print "deliver " (round * jobs + at) }
  BEGIN {
    print "tick B\ntick B\ntick B"
    each_job("submit"); print "tick B"; deliver(1); deliver(2)
    print "tick B"; each_job("release"); deliver(3); deliver(5)
    print "show B"
  }' > in
timeout 60 "$PROGRAM" < in > out
expect_equal "$(grep -c '^held$' out)" $jobs
expect_equal "$(tr '|' '\n' < out | grep -c ' UNSEEN ')" $((2 * jobs))
expect_equal "$(tail -n 1 out | tr ' ' '\n' | grep -c '=sent$')" $jobs

# B finishes every job, and fails back and takes over again after each. A round sends four messages.
awk -v jobs=$jobs 'BEGIN {
  for (job = 0; job < jobs; job++) {
    print "tick B\ntick B\ntick B\nsubmit B job-" job "\nfailback B"
    for (message = 1; message <= 4; message++) print "deliver " (4 * job + message)
  }
  print "show B"
}' > in
timeout 60 "$PROGRAM" < in > out
expect_equal "$(grep -c '^returning | [0-9]* B>A OFFER$' out)" $jobs
expect_equal "$(tail -n 1 out | cut -d ' ' -f 1)" standby
expect_equal "$(tail -n 1 out | tr ' ' '\n' | grep -c '=done$')" $jobs

# Standby B ticks as queued jobs pile up. It has nothing to ask about them.
awk -v jobs=$jobs 'BEGIN {
  for (job = 0; job < jobs; job++) print "submit A job-" job "\ndeliver " (2 * job + 1) "\ntick B"
}' > in
timeout 60 "$PROGRAM" < in > out
expect_equal "$(grep -c '^standby$' out)" $jobs

# A prints every job. After the first half, both lists are cleared and shown after each job, which
# must cost nothing for the jobs that were cleared before, even in one large batch.
awk -v jobs=$jobs 'BEGIN {
  for (job = 0; job < jobs; job++) {
    print "submit A job-" job
    for (message = 1; message <= 7; message++) print "deliver " (7 * job + message)
    if (job >= jobs / 2) print "show A\nclear A\nclear B\nshow B"
  }
}' > in
timeout 60 "$PROGRAM" < in > out
expect_equal "$(grep -c "^cleared $((jobs / 2 + 1))\$" out)" 2
expect_equal "$(grep -c '^cleared 1$' out)" $((jobs - 2))
expect_equal "$(grep -c '^primary job-[0-9]*=done$' out)" $((jobs / 2 - 1))
expect_equal "$(grep -c '^standby$' out)" $((jobs / 2))

# Both spoolers are cleared as unfinished jobs pile up. There's nothing to take off their lists.
awk -v jobs=$jobs 'BEGIN {
  for (job = 0; job < jobs; job++) {
    print "submit A job-" job "\ndeliver " (2 * job + 1) "\nclear A\nclear B"
  }
  print "show B"
}' > in
timeout 60 "$PROGRAM" < in > out
expect_equal "$(grep -c '^cleared 0$' out)" $((2 * jobs))
expect_equal "$(tail -n 1 out | tr ' ' '\n' | grep -c '=queued$')" $jobs

# B grants every job, and A prints them all, but every DONE from A to B is lost. One BEAT finishes
# them. Half are cleared, as many more are queued, and BEATs then cost nothing for any of those.
# Each round sends one message for each job.
awk -v jobs=$jobs '
  function deliver(from, to) { for (at = from + 1; at <= to; at++) print "deliver " at }
  BEGIN {
    for (job = 0; job < jobs; job++) print "submit A job-" job
    deliver(0, 6 * jobs)
    beat = 7 * jobs + 1
    print "clear A\ntick A\ndeliver " beat
    deliver(beat, beat + 1.5 * jobs); print "clear B"; deliver(beat + 1.5 * jobs, beat + 2 * jobs)
    for (job = 0; job < jobs; job++) print "submit A next-" job
    deliver(beat + 2 * jobs, beat + 3 * jobs)
    for (job = 0; job < jobs; job++) print "deliver " beat "\nsubmit A job-" job
    print "show B\nshow P"
  }' > in
timeout 60 "$PROGRAM" < in > out
grep '^ok | [0-9]* B>P QUERY ' out | tr '|' '\n' | awk '$3 == "QUERY" { print $4 }' > asked
grep '^submit A job-' in | cut -d ' ' -f 3 | LC_ALL=C sort -u | cmp - asked
expect_equal "$(grep -c "^cleared $((jobs / 2))\$" out)" 1
expect_equal "$(grep -c '^ok$' out)" $jobs
expect_equal "$(grep -c '^refused$' out)" $jobs
expect_equal "$(tail -n 2 out | tr ' ' '\n' | grep -c '=done$')" $((jobs / 2))
expect_equal "$(tail -n 2 out | tr ' ' '\n' | grep -c '=queued$')" $jobs
expect_equal "$(tail -n 1 out | tr ' ' '\n' | grep -c '=1$')" $jobs
