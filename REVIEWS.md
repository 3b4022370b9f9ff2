# Reviews

## 2027-01-06, at e72af3c
**No bug found.**

### What was tried, on the built program
- The 31 given cases, and 4,000 random runs (2.3 million events, up to 18 jobs) against a new model of SPEC.md's rules. They mixed lost, late and repeated messages with crashes, releases, takeovers, failbacks and clears. Every line matched. Once both spoolers were up, new messages arrived and `held` jobs were released, every accepted job got printed.
- Odd text: byte-order marks, stray CRs, tabs, NUL, UTF-16, names and numbers at their limits, a last line cut short, a 300 MB line, CR LF split between reads, a byte at a time, and the program piped into itself.
- Closed and non-blocking input and output, a full disk, and a reader or a writer that stalls for two minutes.
- A million jobs, cleared singly, by hundreds or all at once, and 200,000 rounds of clear, show, failback and takeover after that last. Each run took under 5 seconds.

### For the owner to decide
The program follows SPEC.md in each of these, but each could hurt an operator. Commas separate lines of input. START stands for `submit A j, deliver 1, deliver 2, deliver 3, deliver 4`, which leaves A's PRINT on its way as message 5.

1. **A new job that reuses a cleared name is answered `done`, and is never printed** (R16, and the open question in NOTES.md). After `START, deliver 5, deliver 6, deliver 7, clear A, clear B`, `submit A j` answers `done`, and neither spooler's list shows that the name is taken. Should that submit have an answer of its own?
2. **A job that's on paper can be `held`, and releasing it prints it again** (R6, P4). `START, tick A, deliver 7, deliver 5, deliver 8` answers `held` with j printed. `release A j, deliver 10, show P` then gives `j=2`. Should a release ask the printer first?
3. **Both spoolers can hold the same job, and a release at one leaves it `held` at the other** (R8, R10). `START, tick A, deliver 7, deliver 8, tick B, tick B, tick B, deliver 9, deliver 10` holds j at both. `release A j, deliver 11, deliver 12, clear A, release B j, deliver 14, deliver 5, show P` then gives `j=3`. Should only one spooler be able to release a job?
4. **If A's one DONE to B is lost, standby B can't clear the job** (R6, R7). `START, deliver 5, deliver 6, clear A, tick A, deliver 8, tick B, clear B, show B` ends with `cleared 0` and `standby j=granted`. Such jobs pile up on B's list until it takes over and asks the printer. Should standby B ask about `granted` jobs?
5. **Memory grows with every tick while jobs wait** (R1, R7). A thousand `held` jobs and 10,000 ticks took about 600 MB, and `clear` frees no message. Is a run ever that long?
