#!/bin/sh
# Traces examples/frames.c, and times and checks its report in both notations.
# It takes two minutes and 3.6 GB of disk. Run it from the project's top, after `stet build`.
set -eu

program=${PROGRAM:-tmp/main}
work=$(mktemp -d)
trap 'rm -rf "$work"' EXIT

gcc -O1 -no-pie examples/frames.c -o "$work/frames"
valgrind --tool=lackey --trace-mem=yes --log-file="$work/lackey" "$work/frames" > /dev/null

# The plain notation is written without the program's help, so that it can check --expand.
awk -F '[ ,]+' '
  function trimmed(hex) { sub(/^0+/, "", hex); return hex == "" ? "0" : hex }
  /^I/ { pc = $2 }
  /^ / { print trimmed(pc), ($2 == "L" ? "R" : $2 == "S" ? "W" : "M"), trimmed($3), $4 }
' "$work/lackey" > "$work/plain"
sync "$work/lackey" "$work/plain"

for notation in lackey plain; do
  env time -f "$notation: %e s, %M KB" "$program" "$work/$notation" > "$work/$notation.report"
done

cmp "$work/lackey.report" "$work/plain.report"
test "$(grep -c 'Suggestion: swap loops j and k' "$work/plain.report")" = 3
grep -qF '12,582,912 -> about 1,572,864 (88% fewer)' "$work/plain.report"
grep -qF '8,192,000 -> about 512,000 (94% fewer)' "$work/plain.report"
"$program" --expand "$work/lackey" | cmp - "$work/plain"
