# Reviews

## 2027-01-06, at e72af3c
**No bug found.**

### What was tried, on the built program
- The 31 given cases, and 4,000 random runs (2.3 million events, up to 18 jobs) against a new model of SPEC.md's rules. They mixed lost, late and repeated messages with crashes, releases, takeovers, failbacks and clears. Every line matched. Once both spoolers were up, new messages arrived and `held` jobs were released, every accepted job got printed.
- Odd text: byte-order marks, stray CRs, tabs, NUL, UTF-16, names and numbers at their limits, a last line cut short, a 300 MB line, CR LF split between reads, a byte at a time, and the program piped into itself.
- Closed and non-blocking input and output, a full disk, and a reader or a writer that stalls for two minutes.
- A million jobs, cleared singly, by hundreds or all at once, and 200,000 rounds of clear, show, failback and takeover after that last. Each run took under 5 seconds.

### For the owner to decide
The program follows SPEC.md in each of these, but each could hurt an operator. Commas separate lines of input. START stands for `submit A j, deliver 1, deliver 2, deliver 3, deliver 4`, which leaves A's PRINT on its way as message 5.

1. **A new job that reuses a cleared name is answered `done`, and is never printed** (R16, and the open question in NOTES.md). After `START, deliver 5, deliver 6, deliver 7, clear A, clear B`, `submit A j` answers `done`, and neither spooler's list shows that the name is taken. Should that submit have an answer of its own? *Since settled: it's refused (R2).*
2. **A job that's on paper can be `held`, and releasing it prints it again** (R6, P4). `START, tick A, deliver 7, deliver 5, deliver 8` answers `held` with j printed. `release A j, deliver 10, show P` then gives `j=2`. Should a release ask the printer first?
3. **Both spoolers can hold the same job, and a release at one leaves it `held` at the other** (R8, R10). `START, tick A, deliver 7, deliver 8, tick B, tick B, tick B, deliver 9, deliver 10` holds j at both. `release A j, deliver 11, deliver 12, clear A, release B j, deliver 14, deliver 5, show P` then gives `j=3`. Should only one spooler be able to release a job?
4. **If A's one DONE to B is lost, standby B can't clear the job** (R6, R7). `START, deliver 5, deliver 6, clear A, tick A, deliver 8, tick B, clear B, show B` ends with `cleared 0` and `standby j=granted`. Such jobs pile up on B's list until it takes over and asks the printer. Should standby B ask about `granted` jobs? *Since settled: it does, on each BEAT (R17).*
5. **Memory grows with every tick while jobs wait** (R1, R7). A thousand `held` jobs and 10,000 ticks took about 600 MB, and `clear` frees no message. Is a run ever that long?

## 2027-01-06, second review, at 45891b2
**No bug found.** This review looked where the first didn't.

### What was tried, on the built program
- Against another new model of SPEC.md, with every line matching:
  - Every submit, release, tick, failback, clear and kind of delivery in each of the 349 states that the nodes can reach with one job, leaving aside counts of copies, releases and failbacks. Each was tried with both spoolers up, and with both crashed and then restarted (19,574 runs).
  - 70,000 releases of one job at each spooler, and 70,000 failbacks, with UNSEENs and ACCEPTs of many ages.
  - Names that look like events, states or numbers, are prefixes of each other, or differ in one byte. Also 60,000 names of 32 characters in awkward orders. Each run took under a second.
- Live sessions: 20,000 events that each wait for the last answer, and a terminal with Ctrl-D in the middle of a line.
- A socket that's reset partway through a line, and a terminal that hangs up. Each exits with 3, and half a line isn't applied.
- Signals, stopping and continuing during writes, a closed or full standard error, and stray arguments.
- An input file that's reached by a link, partly read already, or replaced, cut or extended during the run.
- 100 million messages with nine-digit deliveries and 5.3 GB of output (13 seconds, 7.7 GB of memory), and a bad line at number 4,294,967,301. The last answers and the line numbers were right.
- 20,000 random runs, most with a byte added, changed or dropped, a Unicode space put in, or the input cut short or doubled, against a third model that also parses. Output and errors shared one pipe. Every line, its order and every exit code matched.
- Running out of memory, with the data limited to 200 MB and to 400 MB. Each run says so and exits with 102, and its output ends with a whole line.
- Half a million rounds of `show` and `clear`, with a tick or a resubmitted name, when just one job is left of 500,000. Each run took under 2 seconds.
- A folder as input (exit 3), and output appended to the input file (exit 2, at the first answer).

### For the owner to decide
These follow SPEC.md too. The numbers go on from the first review's, and START is as it is there.

6. **While B is down, a healthy A can print no new job** (R2, R4). `crash B, submit A j, deliver 1, tick A, deliver 3, release A j, show A` ends with `refused` and `primary j=copying`. So losing the standby stops new printing. Should an operator be able to let A go on alone?
7. **A `moved` job that was never printed waits for a crashed B** (R6, R10). In `tick B, tick B, tick B, submit A j, deliver 1, deliver 3, crash B, tick A, deliver 5, deliver 6, release A j`, B's PRINT is lost and A is told UNSEEN. But j stays `moved`, and the release is `refused`. Should A show that it needs attention?
8. **A second copy can come out after a job is `done` and cleared at both spoolers** (R5, P4). `START, tick A, deliver 7, deliver 8, release A j, deliver 9, deliver 10, deliver 11, clear A, clear B` leaves one copy. `deliver 5, deliver 12, show P` then gives `j=2`, and both spoolers' lists stay empty. Nothing was on paper at the release, so asking the printer first, as case 2 suggests, wouldn't help. Should the printer ignore a PRINT from before a release once it has printed the job?
9. **Repeats of an old message, or restarts of B, can put off a takeover for ever** (R8, R11). `submit A j, deliver 1, crash A, tick B, tick B, deliver 1, tick B, tick B, restart B, tick B, tick B, show B` gives `standby j=queued`, six ticks after A crashed. Should a repeated message count as a sign that A is alive?
