#!/bin/sh
# Pipes in 18 million accesses.
set -eu

# Scales a 3000 by 3000 array by columns. With 1, one access near the very end forbids the swap.
trace() {
  awk -v late_hazard="$1" 'BEGIN {
    for (column = 0; column < 3000; column++)
      for (row = 0; row < 3000; row++) {
        address = 1048576 + 24000 * row + 8 * column
        printf "10 R %x 8\n14 W %x 8\n", address, address
        if (late_hazard && column == 2999 && row == 2997) printf "18 R %x 8\n", address + 47992
      }
  }'
}

trace 0 | "$PROGRAM" > out
grep -qF '18,000,000 accesses by 2 instructions: 18,000,000 in 2 formulas, 0 irregular' out
grep -qF 'for i in 0..3000, j in 0..3000: 0x100000 + 8*i + 24000*j' out
grep -qF '9,000,000 -> about 1,125,000 (88% fewer)' out
grep -qF 'Suggestion: swap loops i and j.' out

trace 1 | "$PROGRAM" > out
grep -qF "No suggestion: a swap might move 0x18's read of 0x45aa1f0 ahead of an earlier write" out

# Transposes a 3000 by 3000 array in place. Both orders miss as often, but the swapped one begins
# with short rows that fit in the cache.
awk 'BEGIN {
  for (x = 0; x < 3000; x++)
    for (y = x + 1; y < 3000; y++) {
      below = 1048576 + 24000 * y + 8 * x
      above = 1048576 + 24000 * x + 8 * y
      printf "10 R %x 8\n14 R %x 8\n18 W %x 8\n1c W %x 8\n", below, above, below, above
    }
}' | "$PROGRAM" > out
grep -qF 'No suggestion: a swap would save under 10% of the misses.' out

# Runs a[y][x] = a[y + down][x - back] by columns, and skips every ninth x or y.
with_gaps() {
  awk -v skips="$1" -v down="$2" -v back="$3" 'BEGIN {
    for (x = back; x < 450; x++)
      for (y = 0; y < 450; y++) {
        if ((skips == "x" ? x : y) % 9 == 8) continue
        address = 1048576 + 3600 * y + 8 * x
        printf "10 R %x 8\n14 W %x 8\n", address + 3600 * down - 8 * back, address
      }
  }' | "$PROGRAM" > out
}

with_gaps x 1 9
grep -qF 'No suggestion: two of these loops may be one in the source' out
with_gaps y 8 1
grep -qF 'No suggestion: two of these loops may be one in the source' out
with_gaps x 0 9
grep -qF 'Suggestion: swap loops j and k.' out
with_gaps y 0 1
grep -qF 'Suggestion: swap loops i and k.' out

# With --best, a 3000 by 3000 transpose gets tiles, in under ten seconds from a file.
awk 'BEGIN {
  for (x = 0; x < 3000; x++)
    for (y = 0; y < 3000; y++)
      printf "10 R %x 8\n14 W %x 8\n", 1048576 + 24000 * y + 8 * x, 268435456 + 24000 * x + 8 * y
}' > trace
timeout 10 "$PROGRAM" --best trace > out
grep -qF 'With i and j in tiles of 8 by 8:' out
grep -qF '10,125,000 -> about 2,250,000 (78% fewer)' out
cat trace | "$PROGRAM" --best | cmp - out

# With --only, half of those accesses are shown, and the estimate still has them all.
cat trace | "$PROGRAM" --best --only 10..14 > out
grep -qF '9,000,000 accesses by 1 instruction: 9,000,000 in 1 formula, 0 irregular' out
grep -qF "10,125,000 -> about 2,250,000 (78% fewer), in the loops' 18,000,000 accesses" out
test "$("$PROGRAM" --expand --only 14..18 trace | cksum)" = "$(grep '^14 ' trace | cksum)"
rm trace
