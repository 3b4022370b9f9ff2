# Failover print job spooler

Simulates a primary spooler A, a standby B and a printer P, on a network that can lose, reorder and repeat messages. B takes over when A goes quiet, and `failback B` hands printing back once A answers. B then finishes the jobs that it took on, as A's standby. A job whose outcome is unknown is queried or held for the operator, and never reprinted automatically. Each tick asks the printer about `held` and `moved` jobs too, and an UNSEEN that answers a QUERY from before a release doesn't undo that release. On each BEAT, standby B asks the printer about its `granted` jobs, so it learns that one was printed even if A's DONE is lost. `clear A` or `clear B` takes the `done` jobs off that spooler's list. It still remembers them, so a late message doesn't print one again. SPEC.md has the events and the rules, and NOTES.md what was decided where it's silent.

**Each new job needs a new name.** A name means one job for the whole run, at both spoolers, and `clear` frees neither the name nor its memory. Only a spooler that has cleared the name answers `refused` to a submit of it. One that still lists the job answers its state, even `done`. If only B knows the name, A accepts it as that same job, and makes no new copy.

## Running it
`stet build` writes the program to tmp/main. It reads one event per line, and prints the answer and the messages sent. Here B takes over a job that A never had permission to print:

    $ printf '%s\n' 'submit A j' 'deliver 1' 'tick B' 'tick B' 'tick B' 'deliver 3' 'show P' | tmp/main
    copying | 1 A>B COPY j
    queued | 2 B>A STORED j
    standby
    standby
    active | 3 B>P PRINT j
    ok | 4 P>B DONE j
    printer j=1

It exits with 2 at a malformed line, with 1 at a message that was never sent, and with 3 if it can't read its input or write its output. `deliver` takes at most nine digits, so a message after number 999,999,999 can't be delivered. Any message can be delivered again, so memory grows with the number sent, and each tick sends one for every job that's waiting, `held` or `moved`, as each BEAT does for every `granted` job. `clear` doesn't free a job's memory, but neither it nor `show A` or `show B` looks at the jobs that were cleared before. A million jobs with eight million messages took about 3.5 seconds and 700 MB.

## What's proved
**Of every run,** with any number of jobs, releases, takeovers, failbacks and clears, and any loss, order, repetition and crashes (`Simulation` in src/simulation.stet):
- **P4.** A job never has more copies than one plus its successful releases, at A and B together.
- **P5.** B knows every job that A has taken beyond `copying`.
- **P6 and P14.** A job becomes `held` exactly when it's `sent`, and its running spooler gets an UNSEEN for it that isn't old. An UNSEEN is old if that spooler has released the job since it sent the QUERY, or if B sent the QUERY on a BEAT.
- **P7.** If a `held` job is on paper, a tick of its running spooler sends a QUERY. Delivering that and then its reply, with no other event in between, makes the job `done` without another copy.
- **P8.** B goes back to `standby` exactly when it's running and `returning`, and gets an ACCEPT that answers an OFFER sent by or since its latest successful `failback`.
- **P9.** In every role, running B replies to each COPY and CLAIM, and each of its ticks sends a QUERY for every job that it had `sent` or `held` as the tick began.
- **P10.** Every unfinished job that's on a spooler's list before a `clear` is on it afterward, in the same state.
- **P11.** Right after a running spooler is cleared, its list has no `done` job.
- **P13.** If a job that running standby B has `granted` is on paper, delivering a BEAT makes B send a QUERY. Delivering that and then its reply, with no other event in between, makes the job `done` without another copy.
- A job that's `done` at either spooler has been printed. A job that's `moved` at A is `sent`, `held` or `done` at B.
- No command panics. In particular, a running spooler that gets a message about a job always has a state to answer with.
- The nodes start up and empty, with B a standby.
- A message, or any command but `show`, reaches the node that it names and changes no other. `show` changes none. What a spooler must send reaches the network, and the printer replies to whoever asked.
- A message keeps its number. `deliver` fails just for a number that was never sent, and then changes nothing.

**Of one step of one spooler,** from any state and for any event (`Spooler.step` in src/spooler.stet):
- **P1.** It sends PRINT for a job exactly in the four cases that SPEC.md lists, and then just one. Every message goes to the right node.
- Once a job is `granted`, `sent`, `held`, `moved` or `done` at a spooler, or that spooler has sent its PRINT, only the operator's release makes that spooler send a PRINT for it.
- **The handshake.** B sends GRANT only as a standby and for a job that it leaves `granted`, and STORED or MOVED only for a job that it knows. It sends each of the three exactly when R3 and R9 say.
- Every other message is sent exactly when the rules say too, so a tick retries every job that R7 lists, a BEAT to standby B asks about just the `granted` jobs, and a takeover asks about every `granted`, `sent` or `held` job. That includes OFFER and ACCEPT.
- It follows R2 to R17 in its answer, its role, whether it's up, and each job's state and count of releases. So does B's silence count, while B is `standby` or `returning`.
- A job leaves the list exactly when it's `done` and its running spooler gets `clear`, and nothing puts it back. The count that `clear` answers is how much shorter the list got.
- **P12.** When a submit or a release answers a state, such as `done`, the job is on that spooler's list in that state.
- **P2.** No job is forgotten, and a `done` job stays `done`, even once it's cleared.
- **P3.** An answer of `down` or `refused` changes nothing and sends nothing.

**Of the printer** (src/printer.stet):
- It makes one copy for each distinct PRINT number, and no others, and replies DONE to every PRINT.
- It replies UNSEEN to a QUERY for a job that it has never printed, and DONE to any other.

**Of the lists that `show` is written from** (`Jobs.in_order` and `Printer.copies_in_order`): a spooler's list has just the jobs that it knows and hasn't cleared, each with its state. The printer's has just the printed jobs, each with its copies.

The proofs start from a parsed command, and stop before the answer and the messages are written as text. Apart from P7 and P13, they say what may happen, and not that a job is ever finished. They don't cover running out of memory.

`held` doesn't mean unprinted. A `held` job may be on paper already, its PRINT may still be on its way, or the other spooler may have released it. Releasing it can then make an extra copy, which P4 allows.

## What's only tested
- That no message but PRINT is sent twice in a step, that `show P` lists no job twice, and the order of messages and of listed jobs.
- That `main` runs each command in turn, that `show` reads the node that it names, and the text of each line.
- Those are compared with a separate plain model on random runs of five jobs and of hundreds, and with worked examples. P4 to P12 and P14 are also checked from the outside, in random runs with three jobs, and in every state that one job can reach with up to two releases, up to two failbacks, or one of each. Those searches stop at a job's first clear. Another goes on through clears at both spoolers, with one release or one failback.
- That every job on paper is `done` at each spooler that knows it, once both are up and have ticked twice with nothing lost. That's tried from each state of those searches, and after each round of those random runs.
- Parsing is tested on every ASCII character of a job name, and on every line of up to three arguments from a few good and bad words. Line numbers, line endings and exit codes have example tests.
- test/lost_output.sh cuts the output off at several places, and checks that the exit code says so.
- test/large.sh runs 200,000 jobs through the built program: printed by A, taken over by B, held and released, queued at a ticking standby, with a takeover and a failback for each, with a `clear` after each, and with every DONE from A to B lost. That's the only check on the speed of `clear`, `show` and a BEAT.
