# Notes

## Rules that must always hold
1. Whatever the network does, whoever crashes and however many takeovers and failbacks there are, no job is printed twice unless an operator released it: each release allows one more copy (P4).
2. A spooler asks for a print only when it has permission, takes over a job that nobody had permission for, gets a new job while active or returning, or is told to by the operator. A job whose outcome is unknown is queried or held (P1).
3. No job is forgotten, and a `done` job stays `done`, even once it's cleared off the list (P2).
4. A job is only `done` once it has been printed, and only `moved` once B has taken it on.
5. B knows every job that A has taken beyond `copying` (P5).
6. A job is made `held` only by the answer to a QUERY that its spooler sent after its latest release of that job, if there was one, and not on a BEAT (P6, P14).
7. A job that's on paper becomes `done`, without another copy, once one QUERY and its reply are delivered. For a `held` job, one tick of its running spooler sends that QUERY. For a job that running standby B has `granted`, one BEAT does (P7, P13).
8. B goes back to `standby` only on an ACCEPT that answers an OFFER sent by or since its latest successful `failback` (P8).
9. A failback strands no job: in every role, running B replies to each COPY and CLAIM, and each of its ticks asks about every job that it has `sent` or `held` (P9).
10. `clear` takes every `done` job off a running spooler's list, and never an unfinished one (P10, P11).
11. A submit is never answered `done` for a job that isn't on that spooler's list (P12).
12. An event that's answered `down` or `refused` has no effect (P3).
13. A bad line stops the run, isn't applied, and loses none of the earlier output. Exit codes 0, 1 and 2 always come with the whole output.

## Other rules
- A message number may have leading zeros, so `deliver 007` delivers message 7. `deliver 0` is `missing`, and not `malformed`.
- Command-line arguments are ignored.
- If the reader of the output closes its pipe, the run ends quietly with exit code 141, and not with the 3 of other lost output.
