# strides

Reads an address trace once, and folds each instruction's addresses into nested loops, including
triangular ones. It keeps irregular accesses apart, finds walks down the columns of arrays that are
stored by rows, and says whether swapping two loops is safe and how many cache misses it would save.

## Running it

`stet build` writes the program to tmp/main. This traces a sample on Valgrind's simulated machine:

    gcc -O1 -no-pie examples/detector.c -o tmp/detector
    valgrind --tool=lackey --trace-mem=yes --log-file=tmp/trace tmp/detector
    tmp/main tmp/trace

Part of the report, whose addresses will vary:

    0x4011d1, 0x4011d9, 0x4011e1 walk down columns
      for i in 0..599, j in 0..599: 0x6c4500 + 8*i + 4800*j
      With i and j swapped:
        inner stride  4800 -> 8 bytes
        cache misses  403,652 -> about 45,002 (89% fewer), in the loops' 1,076,403 accesses
      Keep this order: a swap would move 0x4011d1's read of 0x6c4508 ahead of an earlier write of it.

    0x401172, 0x401177, 0x40117c walk down columns
      for i in 0..600, j in i..600: 0x404040 + 8*i + 4800*j
      With i and j swapped:
        inner stride  4800 -> 8 bytes
        cache misses  295,640 -> about 45,600 (85% fewer), in the loops' 540,900 accesses
      Suggestion: swap loops i and j. No write would cross another access to its address.

The outermost loop comes first, a range leaves out its upper end, and strides are in bytes. Trace
optimized code: without `-O`, loop counters are written to memory, which rules out every swap.

Any other simulator can write one access on each line, as `PC KIND ADDRESS [SIZE]`. PC and ADDRESS
are hexadecimal, KIND is R, W or M (read and then write), and SIZE is decimal, and 1 if it's left
out. A line that begins with `#` is skipped. With no file, the trace is read from standard input:

    printf '40 R %x 8\n' 0 8 16 24 32 999 | tmp/main

| Option | What it does |
|-|-|
| `--all` | Lists every instruction, formula and leftover, and not just the largest |
| `--expand` | Prints the whole trace again, rebuilt from the formulas and leftovers |
| `--min-repeats N` | Claims a stride only after N passes of its loop (4) |
| `--cache-kib N`, `--cache-ways N`, `--line-bytes N` | The cache for the estimate (32, 8, 64) |

It exits with 1 for a damaged trace, 2 for a wrong option or a file that can't be read, and 3 if
output was lost.

**A suggestion is about this trace, and the loops as they're printed.** A trace doesn't show values
that are carried in registers, such as a running total, or what other input would do. NOTES.md has
the details.

## Speed

`slow/frames.sh` traces four frames of a detector program, which make 48 million accesses, and times
the report. On four cores, with the file in the system's cache:

| Notation | Size | Time | Time just to read the file | Memory |
|-|-|-|-|-|
| Valgrind's | 2.7 GB | 0.13 s | 0.10 s | 14 MB |
| Plain | 0.9 GB | 0.06 s | 0.03 s | 16 MB |

Each core reads its own part of a file, so a pipe is about ten times slower. A loop's passes are read
by comparing their text with an earlier pass's. Code that's full of branches is read a line at a
time, at 70 million accesses a second in the plain notation, and 45 million in Valgrind's.

An irregular access takes up to 8 bytes, and under 3 if it stays within an 8 MB array of doubles.
An update in place, such as `a[y][x] *= 2`, is usually seen to be safe from its formulas. Other
swaps are checked address by address. That takes about 2.5 times the size of an array of doubles
that's written, and up to 170 bytes for each scattered write, for as many loop nests at once as
there are cores.

## How far to trust it

**Proved**
- A swap is suggested only if the search for a reversal found none, no access was counted as
  outside the checked loops, the walk wasn't found to be in parts, and the estimate has fewer misses.
  It's withheld for too small a gain only if the estimated gain is under a tenth.
- For one address, the two numbers that the search keeps show a reversal exactly when some earlier
  access could end up after the new one, and one of the two is a write. Finding a loop's accesses,
  their new positions and the addresses that they share is only tested. So is skipping the search
  for an update in place.
- No line of a trace can crash the parsers that read a line at a time. Cutting the trace into lines,
  and reading a loop's passes by comparing their text, are only tested.

**Checked on every run**
- Each loop of a formula made enough passes, in the longest of its executions.

**Only tested**
- Formulas and leftovers expand to exactly the addresses that were read, in order. One test runs the
  printed loops themselves.
- No reversal is missed. Random loop nests are compared with a check of every pair of accesses.
- Rectangles, triangles and pyramids are recovered, and column-wise walks are found.
- The estimate is what running the swapped loops through the cache model gives.
- Damaged lines are refused.
- The fast ways give the plain ways' answers. On random traces, reading is compared with parsing each
  line, folding with adding each address, the estimate with sorting and simulating every access, and
  the search for a reversal with looking at every byte (src/plain.tests).
