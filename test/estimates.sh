#!/bin/sh
# Checks the estimate for large loops against what a separate simulation of the swapped source gave.
set -eu

# Keeps a spectrum for each pixel. Half of the readings in the middle half of the detector are hits.
awk 'BEGIN {
  pixels = 512 * 512
  for (p = 0; p < pixels; p++)
    for (t = 0; t < 32; t++) {
      printf "10 R %x 4\n", 16777216 + 4 * ((pixels + 16) * t + p)
      if (p < pixels / 4 || p >= 3 * pixels / 4) continue
      random = ((random ? random : 1) * 1664525 + 1013904223) % 4294967296
      at = 128 * p + 4 * t
      if (random >= 2147483648) printf "14 W %x 4\n18 W %x 4\n", 67108864 + at, 100663296 + at
    }
}' > trace

for option in '' --best; do
  timeout 20 "$PROGRAM" $option trace > out
  grep -qF '1,048,566 -> about 4,722,694 ' out
  grep -qF 'No suggestion: a swap would save under 10% of the misses.' out
done

# Sums 8 frames of a megapixel detector, in a cache that holds the sums.
awk 'BEGIN {
  for (p = 0; p < 1048576; p++)
    for (t = 0; t < 8; t++)
      printf "10 R %x 4\n20 M %x 4\n", 268435456 + 4194368 * t + 4 * p, 1073741824 + 4 * p
}' > trace
"$PROGRAM" --cache-kib 16384 --cache-ways 16 trace > out
grep -qF '589,824 -> about 589,824 (no change)' out
rm trace

# Has a loop of four reads in each iteration. slow/short_loops.sh measures the memory for it.
awk 'BEGIN {
  for (k = 0; k < 4; k++) reads = reads sprintf("14 R %x 8\n", 268435456 + 8 * k)
  for (x = 0; x < 2000; x++)
    for (y = 0; y < 2000; y++) printf "10 R %x 8\n%s", 1048576 + 16000 * y + 8 * x, reads
}' | "$PROGRAM" > out
grep -qF "4,000,001 -> about 500,001 (87% fewer), in the loops' 19,999,996 accesses" out
