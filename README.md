# Failover print job spooler

This program simulates a standby print spooler taking over from a failed one without printing a cheque or a label twice. There is a primary spooler A, a standby B and a printer P. You play both the operator and the network, so you can see what happens when a spooler crashes, or when messages are lost, late or repeated.

A prints a job only with B's permission. If A goes quiet, B takes over and prints the jobs that it never gave permission for. It asks the printer about the others. A job whose outcome is still unknown is held for the operator, and is never printed again automatically.

## Running it
`stet build` writes the program to tmp/main. It reads one event per line from standard input, and prints one line for each. That line has the answer, and then each message that was sent, with its number, its sender and its recipient. A message arrives only when you `deliver` it.

In this example, A tells B about the job `cheque` and then crashes. B takes over on its third tick, and the cheque is printed once.

    $ printf '%s\n' 'submit A cheque' 'deliver 1' 'crash A' 'tick B' 'tick B' 'tick B' \
        'deliver 3' 'deliver 4' 'show P' | tmp/main
    copying | 1 A>B COPY cheque
    queued | 2 B>A STORED cheque
    ok
    standby
    standby
    active | 3 B>P PRINT cheque
    ok | 4 P>B DONE cheque
    done
    printer cheque=1

The program exits with 0 at the end of its input. It stops with 2 at a malformed line, with 1 at a message number that was never sent, and with 3 if it can't read its input or write its output.

### Events
N is `A` or `B`, J is a job's name, and M is a message's number.

| Event | What it does |
|-|-|
| `submit N J` | The operator gives the spooler a job. While B is only a standby, it answers `standby` and doesn't take the job. |
| `deliver M` | The message reaches its recipient. You can deliver messages in any order, more than once or never. |
| `tick N` | Time passes at the spooler, and it asks again about the jobs that it's waiting on. A also tells B that it's alive. Standby B takes over on its third tick without a message from A. |
| `release N J` | The operator has a `held` job sent to the printer. For any other job, the answer is `refused`. |
| `failback N` | After a takeover, the operator has B offer printing back to A. Any spooler but an active B answers `refused`. |
| `clear N` | The operator takes the `done` jobs off the spooler's list. The spooler still remembers them. |
| `crash N` | The spooler stops, and answers `down` until it's restarted. It keeps its jobs and its role. |
| `restart N` | The spooler runs again. |
| `show N` | This prints the spooler's role, or `down`, and the state of each job on its list. |
| `show P` | This prints how many copies the printer has made of each job. |

A's role is always `primary`. B starts as `standby`, and is `active` once it has taken over. After a `failback` it's `returning`. It becomes `standby` again when A accepts, or `active` again on its third tick without a message from A. Either way, it keeps the jobs that it took on.

### Job states
Each spooler has its own state for a job.

| State | At | What it means |
|-|-|-|
| `copying` | A | A has sent B the job, and is waiting to hear that it's stored. |
| `queued` | B | B has stored the job, and hasn't yet allowed A to print it. |
| `claiming` | A | A has asked B for permission to print the job. |
| `granted` | B | B has given that permission, so A may have printed the job. |
| `sent` | both | The job has gone to the printer, or may have, and the spooler is waiting to hear. |
| `held` | both | The printer said that it hadn't seen the job. The operator may release it. |
| `moved` | A | B has taken the job on, so A won't print it. |
| `done` | both | The job has been printed. |

### Messages
- A sends B a new job with COPY, and B replies STORED. A then asks to print it with CLAIM, and B replies GRANT. If B has taken the job on itself, it replies MOVED to either.
- PRINT asks the printer for a copy, and the printer replies DONE. A passes DONE on to B.
- QUERY asks the printer about a job. It replies DONE if it has printed the job, and UNSEEN if it hasn't.
- BEAT tells B that A is alive. Standby B then asks the printer about its `granted` jobs, in case A's DONE was lost.
- OFFER asks A to take printing back, and A replies ACCEPT.

SPEC.md has the exact rules. NOTES.md has those that must always hold, and a few that SPEC.md leaves open.

## Limits
- **Each new job needs a new name,** of 1 to 32 lower-case letters (a to z), digits and hyphens. A name means one job for the whole run, at both spoolers, and `clear` doesn't free it. Only a spooler that has cleared the name answers `refused` to a submit of it. One that still lists the job answers its state, even `done`. If only B knows the name, A accepts it as that same job, and makes no new copy.
- **`held` doesn't mean unprinted.** A `held` job may be on paper already, or its PRINT may still be on its way. Releasing it can then make an extra copy.
- **Both spoolers can hold the same job.** A release at one leaves it `held` at the other, and each release can make a copy.
- **A release's extra copy can come out late,** even after the job is `done` and cleared at both spoolers.
- **While B is down, A prints no new job,** since it can't get permission. An unprinted `moved` job whose PRINT was lost also waits for B, and A can't release it.
- **A takeover can be put off forever.** Any message from A, even a repeat of an old one, and any restart of B start the count of three ticks again.
- **Memory grows with every job and every message,** since any message can be delivered again, and `clear` frees neither. Each tick sends a message for every job that its spooler has `copying`, `claiming`, `sent`, `held` or `moved`, as each BEAT does for every `granted` job. A million jobs with eight million messages took about 3.5 seconds and 700 MB. A thousand `held` jobs and 10,000 ticks took about 600 MB.
- **A message after number 999,999,999 can't be delivered,** since `deliver` takes at most nine digits.

## What's proved
`stet prove --thorough` proves the following for every run, with any number of jobs, releases, crashes, takeovers, failbacks and clears, and however messages are lost, reordered or repeated.

**No job is printed twice unless an operator releases it.**
- A job never has more copies than one plus its successful releases, at A and B together.
- A running spooler sends one PRINT for a job in exactly four cases. A gets the permission that it was waiting for, B takes over with the job `queued`, active or returning B gets a job that it didn't know, or the operator releases a `held` job.
- The printer makes one copy for each PRINT that reaches it, however often that message is delivered. It replies UNSEEN only about a job that it has never printed.

**No job is lost, or wrongly reported.**
- A spooler never forgets a job, and B knows every job that A has taken beyond `copying`.
- A `done` job has been printed, and stays `done` even once it's cleared. A job that's `moved` at A is `sent`, `held` or `done` at B.
- When a submit or a release answers with a state, the job is on that spooler's list in that state.
- An event that a spooler turns away with `down` or `refused` changes nothing and sends nothing.
- `clear` takes every `done` job off a running spooler's list, takes no other, and counts them correctly. Nothing puts a cleared job back.
- A spooler's list has just the jobs that it knows and hasn't cleared, each with its state. The printer's has just the printed jobs, each with its copies.

**An old reply undoes nothing.**
- A job becomes `held` exactly when it's `sent`, and its running spooler gets an UNSEEN for it that isn't old. An UNSEEN is old if that spooler has released the job since it sent the QUERY, or if B sent the QUERY on a BEAT.
- B goes back to `standby` exactly when it's running and `returning`, and gets an ACCEPT that answers an OFFER sent by or since its latest successful `failback`.

**A waiting job is followed up.**
- In every role, running B replies to each COPY and CLAIM, and each of its ticks asks the printer about every job that it had `sent` or `held`.
- If a `held` job is on paper, a tick of its running spooler sends a QUERY. If a job that running standby B has `granted` is on paper, a BEAT makes B send one. Delivering that QUERY and then its reply, with no other event in between, makes the job `done` without another copy.

**The simulation follows its rules.**
- The spoolers and the printer start empty, with both spoolers running and B a standby.
- For each event, a spooler's answer, its new state and which messages it sends are just those that the rules give.
- An event or a message reaches the spooler or printer that it names, and changes no other. `show` changes nothing. Every message goes on the network, addressed to the right recipient, and keeps its number.
- `deliver` fails just for a number that was never sent, and then changes nothing. No event makes the simulation panic.

The proofs start from an event that has been parsed, and stop before the answer and the messages are written as text. Apart from the two cases of a job on paper above, they say what may happen, and not that a job ever finishes. They don't cover running out of memory.

## What's only tested
`stet test --thorough --scripts` runs the tests, which take several minutes.
- The text of each line, the order of messages and of listed jobs, and that `show` reads the spooler or printer that it names are only tested. So is that events run in turn, that no event sends the same message twice (which is proved for PRINT), and that `show P` lists no job twice. The output is compared with worked examples, and with a separate plain model on random runs of five jobs and of hundreds.
- It's only tested that every job on paper is `done` at each spooler that knows it, once both are running and have ticked twice with nothing lost. That's tried in random runs with three jobs. It's also tried from every state that one job can reach with up to two releases, up to two failbacks or one of each, and through clears with one release or one failback. Those tests check the main proved promises again, from the outside.
- Reading the input is tested on every ASCII character of a job's name, and on every line of up to three arguments from a few good and bad words. Line numbers, line endings and exit codes have example tests, and test/lost_output.sh checks the exit code when output is cut off.
- Speed is only tested. test/large.sh runs 200,000 jobs through printing, takeovers, releases, failbacks, clears and BEATs, and fails if the work grows with the square of their number.

## Where the code is
In src/, main.stet reads the lines, commands.stet parses them, simulation.stet runs them and output.stet writes their answers. A spooler's rules are in spooler.stet, its jobs in jobs.stet, the printer in printer.stet and the messages in protocol.stet.

What's proved of one event is claimed on `Spooler.step` and `Simulation.run`. What holds throughout a run is in simulation_state.stet, and the promises that follow are in simulation_promises.stet. The terms that those claims use (spooler_terms.stet and simulation_terms.stet), the observer in simulation.tests and the model in model.tests restate the rules on purpose. Keep them apart from the code that they check, so that one slip can't change both.
