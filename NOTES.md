# Notes

## Open questions
None.

## Rules that must always hold
1. A spooler asks for a print only when it has permission, takes over a job that nobody had permission for, gets a new job while active or returning, or is told to by the operator. A job whose outcome is unknown is queried or held (P1).
2. No job is forgotten, and a finished job stays finished, even once it's cleared off the list (P2).
3. An event that's answered `down` or `refused` has no effect (P3).
4. Whatever the network does, whoever crashes and however many takeovers and failbacks there are, no cheque is printed twice unless an operator released it: each release allows one more copy (P4).
5. The standby knows every job that the primary has taken beyond `copying` (P5).
6. A job is only `done` once it has been printed, and only `moved` once B has taken it on.
7. A bad line stops the run, isn't applied, and loses none of the earlier output. Exit codes 0, 1 and 2 always come with the whole output.
8. A released job is held again only by the answer to a QUERY that its spooler sent after that release (P6).
9. If a `held` job is on paper, one tick of its running spooler, with that QUERY and its reply delivered, makes it `done` without another copy (P7).
10. B goes back to `standby` only on an ACCEPT that answers an OFFER sent by or since its latest successful `failback` (P8).
11. A failback strands no job: in every role, running B replies to each COPY and CLAIM, and each of its ticks asks about every job that it has `sent` or `held` (P9).
12. `clear` never takes an unfinished job off a list (P10).
13. Right after a running spooler is cleared, its list has no `done` job (P11).
14. A submit is never answered `done` for a job that isn't on that spooler's list (P12).
15. If a job that running standby B has `granted` is on paper, one BEAT, with its QUERY and the reply delivered, makes it `done` without another copy (P13).
16. The answer to a QUERY that B sent on a BEAT never makes a job `held` (P14).

## Other rules
- A message number may have leading zeros, so `deliver 007` delivers message 7. `deliver 0` is `missing`, and not `malformed`.
- Command-line arguments are ignored.
- If the reader of the output closes its pipe, the run ends quietly with exit code 141, and not with the 3 of other lost output.
