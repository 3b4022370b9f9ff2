#!/bin/sh
# Tests the output and exit codes of the built program, $PROGRAM. It runs in an empty folder.
set -eu

# expect INPUT CODE OUTPUT: standard output and error share a file, which shows their order.
expect() {
  code=0
  printf "$1" | "$PROGRAM" > out 2>&1 || code=$?
  printf "$3" | diff - out
  [ "$code" = "$2" ] || { echo "expected exit code $2, but got $code"; exit 1; }
}

expect 'submit A j\ndeliver 1\n' 0 'copying | 1 A>B COPY j\nqueued | 2 B>A STORED j\n'
expect 'show B\ndeliver 1\nshow A\n' 1 'standby\nline 2: missing\n'
expect 'show P\n\nsubmit A \377\nshow A\n' 2 'printer\nline 3: malformed\n'

# A line has no limit on its length.
expect 'show%1000000sA\n' 0 'primary\n'

# A folder can't be read as input.
code=0
"$PROGRAM" < . > out 2> error || code=$?
[ "$code" = 3 ] || { echo "expected exit code 3, but got $code"; exit 1; }
diff /dev/null out
grep -q "^can't read the input: " error

# Exit code 2 says that the earlier output was kept, so it isn't given when the disk is full.
code=0
printf 'submit A j\nprint j\n' | "$PROGRAM" > /dev/full 2> error || code=$?
[ "$code" = 3 ] || { echo "expected exit code 3, but got $code"; exit 1; }
grep -q "^can't write the output: " error
