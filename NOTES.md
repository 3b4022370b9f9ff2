# Notes

## Open questions
- **What counts as a space or a line ending?** SPEC.md only says that words are "separated by spaces". Any run of spaces separates words, spaces at either end of a line are ignored, and a line with nothing else is blank. A tab is not a space, so it makes the line malformed. A line ends with LF or CR LF, and the last needs neither. A byte-order mark at the start of the input is ignored. The stricter reading would make a CR or a byte-order mark malformed, and a looser one would skip a line of tabs as blank.
- **Should an old UNSEEN undo a release?** By R6 it does: a repeated or late UNSEEN turns a released job back to `held`, even after the release's PRINT has made its copy. That invites a second release, and one more copy. P4 allows it. The alternative is to ignore an UNSEEN whose QUERY was sent before the latest release.
- **Should a tick ask about a `held` job?** By R7 it doesn't. If A's PRINT arrives late and A stays down, B shows the job as `held` for good, though it's on paper, and a release prints it twice. Only `show P` reveals that. The alternative is to send QUERY for `held` jobs too.
- **What happens after message 999,999,999?** Event counts have no limit, but M has at most nine digits. Later messages are numbered as usual, and `deliver` of one is malformed. Getting there takes tens of GB of memory. The alternative is to allow longer numbers.
- **What if input or output fails?** SPEC.md has no exit code for it. If standard input can't be read, or output is lost, as on a full disk, the run stops with a message and exit code 3. Lost output is reported in place of a later bad line, since codes 1 and 2 say that the earlier output was kept.

## Rules that must always hold
1. A spooler asks for a print only when it has permission, takes over a job that nobody had permission for, gets a new job while active, or is told to by the operator. A job whose outcome is unknown is queried or held (P1).
2. No job is forgotten, and a finished job stays finished (P2).
3. An event that's answered `down` or `refused` has no effect (P3).
4. Whatever the network does and whoever crashes, no cheque is printed twice unless an operator released it: each release allows one more copy (P4).
5. The standby knows every job that the primary has taken beyond `copying` (P5).
6. A job is only `done` once it has been printed, and only `moved` once B has taken it on.
7. A bad line stops the run, isn't applied, and loses none of the earlier output. Exit codes 0, 1 and 2 always come with the whole output.

## Other rules
- A message number may have leading zeros, so `deliver 007` delivers message 7. `deliver 0` is `missing`, and not `malformed`.
- Command-line arguments are ignored.
- If the reader of the output closes its pipe, the run ends quietly with exit code 141.
