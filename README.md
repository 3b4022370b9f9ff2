# Failover print job spooler

Simulates a primary spooler A, a standby B and a printer P, on a network that can lose, reorder and repeat messages. B takes over when A goes quiet. A job whose outcome is unknown is queried or held for the operator, and never reprinted automatically. SPEC.md has the events and the rules, and NOTES.md what was decided where it's silent.

## Running it
`stet build` writes the program to tmp/main. It reads one event per line, and prints the answer and the messages sent. Here B takes over a job that A never had permission to print:

    $ printf '%s\n' 'submit A j' 'deliver 1' 'tick B' 'tick B' 'tick B' 'deliver 3' 'show P' | tmp/main
    copying | 1 A>B COPY j
    queued | 2 B>A STORED j
    standby
    standby
    active | 3 B>P PRINT j
    ok | 4 P>B DONE j
    printer j=1

It exits with 2 at a malformed line, and with 1 at a message that was never sent. Any message can be delivered again, so memory grows with the number sent. A million jobs with eight million messages took about 2 seconds and 700 MB.

## What's proved
These are claims on `Spooler.step` in src/spooler.stet. They hold for one step of one spooler, from any state and for any event.
- **P1.** It sends PRINT for a job exactly in the four cases that SPEC.md lists, and then only one.
- Once a job is `granted`, `sent`, `held`, `moved` or `done` at a spooler, or that spooler has sent its PRINT, only the operator's release makes that spooler send a PRINT for it.
- **P2.** No job is removed, and a `done` job stays `done`.
- **P3.** An answer of `down` or `refused` changes nothing and sends nothing.

## What's only tested
- **P4** (no more copies than one plus the releases) and **P5** (B knows every job that A has beyond `copying`) are checked in every state that one job can reach with up to two releases, and in random runs with three jobs.
- The other rules, the printer, message delivery and the output are compared with a separate plain model on random runs, and with the spec's examples.
- Parsing and exit codes have example tests, and test/large.sh runs 200,000 jobs through the built program.

The spec gives no answer for a delivery that leaves its job unknown to the recipient. None of those tests reaches one, and the program would panic if it did.
