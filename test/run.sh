#!/bin/sh
# Tests the output and exit codes of the built program, $PROGRAM. It runs in an empty folder.
set -eu

printf '1 R 10 8\n1 R 18 8\n' | "$PROGRAM" | grep -q '^2 accesses'
"$PROGRAM" --help | grep -q usage

code=0
printf '1 R 10 8\n1 R\n' | "$PROGRAM" > out 2> err || code=$?
test "$code" = 1
test ! -s out
grep -q 'line 2' err
