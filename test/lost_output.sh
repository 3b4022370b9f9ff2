#!/bin/sh
# However a run ends and wherever its output is cut off, the spec's exit codes (0, 1 and 2) come
# with all of the output. A run that has lost any says so, and exits with 3.
set -eu

trap '' XFSZ  # A write past the limit on a file's size then fails, as on a full disk.
failures=0

complain() {
  echo "$1"
  failures=$((failures + 1))
}

# check EVENTS LAST_LINE CODE BLOCKS: the output file has room for that many blocks.
check() {
  { yes 'show A' | head -n "$1"; echo "$2"; } > in
  yes primary | head -n "$1" > whole
  code=0
  error=$(ulimit -f "$4"; "$PROGRAM" < in 2>&1 > out) || code=$?
  if cmp -s whole out; then
    [ "$code" = "$3" ] && return 0
  else
    case "$code $error" in "3 can't write the output: "*) return 0 ;; esac
  fi

  complain "$1 events and then '$2', with room for $4 blocks: exit code $code, $error"
}

for events in 0 1 64 65 5000 100000; do
  for blocks in 0 1 200 unlimited; do
    check $events '' 0 $blocks
    check $events 'deliver 1' 1 $blocks
    check $events 'print j' 2 $blocks
  done
done

# The run stops when it loses output, and doesn't wait for its input to end.
code=0
yes 'show A' | timeout 20 "$PROGRAM" > /dev/full 2> error || code=$?
[ "$code" = 3 ] || complain "endless input: exit code $code"

# A slow reader loses nothing.
{ yes 'show A' | head -n 100000; echo 'print j'; } > in
lines=$("$PROGRAM" < in 2> error | { sleep 3; wc -l; })
[ "$lines" -eq 100000 ] || complain "a slow reader got $lines lines"
[ "$(cat error)" = 'line 100001: malformed' ] || complain "a slow reader: $(cat error)"

[ $failures = 0 ]
