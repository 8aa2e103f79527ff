#!/bin/sh
# Times a walk over 2000 by 2000 doubles with a short loop in each iteration, and checks that it
# stays under 250 MB.
# It takes half a minute and 1.1 GB of disk. Run it from the project's top, after `stet build`.
set -eu

program=${PROGRAM:-tmp/main}
work=$(mktemp -d)
trap 'rm -rf "$work"' EXIT

# The loop makes $1 reads.
measure() {
  awk -v count="$1" 'BEGIN {
    for (k = 0; k < count; k++) reads = reads sprintf("14 R %x 8\n", 268435456 + 8 * k)
    for (x = 0; x < 2000; x++)
      for (y = 0; y < 2000; y++) printf "10 R %x 8\n%s", 1048576 + 16000 * y + 8 * x, reads
  }' > "$work/trace"
  sync "$work/trace"

  for option in '' --best; do
    env time -o "$work/used" -f '%e %M' "$program" $option "$work/trace" > "$work/report"
    read -r seconds kibibytes < "$work/used"
    echo "$1 reads $option: $seconds s, $kibibytes KB"
    grep -qF "$2" "$work/report"
    test "$((kibibytes * 1024))" -lt 250000000
  done
}

measure 4 "4,000,001 -> about 500,001 (87% fewer), in the loops' 19,999,996 accesses"
measure 16 "4,000,002 -> about 500,002 (87% fewer), in the loops' 67,999,984 accesses"
