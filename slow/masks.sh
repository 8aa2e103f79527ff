#!/bin/sh
# Times `a[y][x] += a[y-1][x]` by columns over 3000 by 3000 doubles, with and without a mask of bytes,
# and checks that it stays under 500 MB.
# It takes two minutes and 0.7 GB of disk. Run it from the project's top, after `stet build`.
set -eu

program=${PROGRAM:-tmp/main}
work=$(mktemp -d)
trap 'rm -rf "$work"' EXIT

# Writes mask[y][x] for one pixel in $2, or never if that's 0. If $3 is 1, it also reads mask[y-1][x].
measure() {
  awk -v one_in="$2" -v is_read="$3" 'BEGIN {
    for (x = 0; x < 3000; x++)
      for (y = 1; y < 3000; y++) {
        pixel = 1048576 + 24000 * y + 8 * x
        flag = 134217728 + 3000 * y + x
        printf "10 R %x 8\n14 R %x 8\n18 W %x 8\n", pixel - 24000, pixel, pixel
        if (is_read) printf "1c R %x 1\n", flag - 3000
        if (rand() * one_in < 1 && one_in) printf "20 W %x 1\n", flag
      }
  }' > "$work/trace"
  sync "$work/trace"

  env time -o "$work/used" -f '%e %M' "$program" "$work/trace" > "$work/report"
  read -r seconds kibibytes < "$work/used"
  echo "$1: $seconds s, $kibibytes KB"
  grep -qF 'Suggestion: swap loops i and j.' "$work/report"
  test "$((kibibytes * 1024))" -lt 500000000
}

measure 'no mask' 0 0
measure 'written' 1 0
measure 'written and read' 1 1
measure 'written for 1 in 50' 50 0
measure 'written for 1 in 50, and read' 50 1
