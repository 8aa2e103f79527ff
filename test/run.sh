#!/bin/sh
# Tests the output and exit codes of the built program, $PROGRAM. It runs in an empty folder.
set -eu

printf '1 R 10 8\n1 R 18 8\n' | "$PROGRAM" | grep -q '^2 accesses'
"$PROGRAM" --help | grep -q usage

code=0
printf '1 R 10 8\n1 R\n' | "$PROGRAM" > out 2> err || code=$?
test "$code" = 1
test ! -s out
grep -q 'line 2' err

# A trace that's read on all cores gives one report from a file, a redirect, a pipe and a named pipe.
awk 'BEGIN { for (at = 0; at < 300000; at++) printf "I  10,3\n L %x,8\n", 4000 * (at % 500) + 8 * int(at / 500) }' > trace
"$PROGRAM" trace > report
grep -q '^300,000 accesses' report
"$PROGRAM" < trace | cmp - report
cat trace | "$PROGRAM" | cmp - report
mkfifo fifo
cat trace > fifo &
"$PROGRAM" fifo | cmp - report

# With its last newline cut off, it's refused in each of those ways.
refuses() {
  code=0
  "$PROGRAM" "$@" > out 2> err || code=$?
  test "$code" = 1
  test ! -s out
  grep -q 'line 600000: .*no newline' err
}

truncate -s -1 trace
refuses trace
refuses --expand < trace
cat trace | refuses
cat trace > fifo &
refuses fifo
