# Reviews

## 2027-01-08, at 653402a

### What I tried
- About 45 routines in C under Valgrind, at -O1 and most at -O3 too: triangles, stencils, binning,
  masks, LU and Cholesky. Traces of `sort`, `gzip`, Python and gcc, of up to 1.7 GB.
- 31,000 random nests against a separate model, for the printed formulas, `--expand` and `--only`.
  For those that are one formula, it also checked safety and, without conditions, the misses. There
  was no panic, no wrong address or count, and no printed order that's unsafe.
- Sixteen large shapes of up to 36 million accesses, with and without `--best`.
- Odd ranges for `--only`, pipes, links, a part-read standard input, a file that's cut off or that
  shrinks while it's read, a full disk, CRLF, a trace twice over, and `--expand` piped back in. All
  were right.

### Bugs, worst first

**1. It suggests a swap that makes 4.5 times as many misses, and calls it 24% fewer.** Build this
with `gcc -O1 -no-pie`, and trace it as in README.md:

    #define P (512*512)
    float frames[32][P+16], counts[P][32], errors[P][32];
    __attribute__((noinline)) void spectra(void) {
      for (int p = 0; p < P; p++) for (int t = 0; t < 32; t++) {
        float v = frames[t][p];
        if (v > 0) { counts[p][t] = v; errors[p][t] = v / 10; }
      }
    }
    int main(void) {  // Half of the readings in the middle half of the detector are hits.
      unsigned r = 1;
      for (int t = 0; t < 32; t++) for (int p = P/4; p < 3*P/4; p++)
        frames[t][p] = (r = r*1664525 + 1013904223) >> 31;
      spectra();
    }

- Right: no suggestion. With the two loops swapped in the source and traced again, the same cache has
  4,722,696 misses where it had 1,040,006. NOTES.md allows sampling, but names only an error against
  the swap, and README.md said that a sampled estimate stays close.
- It printed `1,040,004 -> about 786,673 (24% fewer)` and `Suggestion: swap loops i and j`. `--best`
  gives the same figures, and says to use the order j, i.

**2. A triangle whose columns shorten at both ends isn't seen as column-wise.**

    python3 -c "
    for x in range(300):
      for y in range(x, 600-x): print('10 R %x 8' % (0x100000 + 8*x + 4800*y))" | tmp/main

- Right: `for i in 0..300, j in i..600-i: 0x100000 + 8*i + 4800*j`, named as a walk down columns.
  SPEC.md asks for triangular loops and for such walks, and this isn't a band, which NOTES.md excepts.
  By rows it has 11,552 misses and not 26,012.
- It printed `No column-wise walks were found`, and `j in 2*i..600: 0x100000 - 4792*i + 4800*j`. That
  gives the right addresses, but not the loops. `y in 300-x..301+x` isn't found either.

**3. Several inner loops in one outer loop take minutes.** Fortran's `a(i,:) = ...` statements have
this shape.

    python3 -c "
    for x in range(1000):
      for k in range(40):
        for y in range(400): print('%x M %x 8' % (16 + 16*k, (k+1 << 26) + 8*x + 8000*y))" > tmp/t
    tmp/main --best tmp/t

- Right: seconds. It's 16 million regular accesses, and README.md gives 0.8 to 5 s for about as many.
- It took 171 s on four cores, and 27 s and 1.2 GB without `--best`. With 20 inner loops that's 45 s
  and 6 s, and with 10 it's 10 s and 2 s.
- Less likely, but as slow: 6,000 instructions that each update their own 60 by 60 array, in one nest
  by columns. I stopped that plain report of 22 million accesses after 100 s.

**4. A regular loop over a megapixel detector gets a wrong estimate in a large cache.**

    python3 -c "
    for p in range(2**20):
      for t in range(8): print('10 R %x 4\n20 M %x 4' % (0x10000000 + 4194368*t + 4*p, 2**30 + 4*p))
    " | tmp/main --cache-kib 16384 --cache-ways 16

- Right: `589,824 -> about 589,824 (no change)`, as simulating both orders gives. NOTES.md allows
  sampling only for conditional or scattered accesses, and there are none.
- It printed `589,824 -> about 1,048,576 (78% more)`. The verdict is the same either way.

**5. A sound Valgrind trace is refused if the program calls `VALGRIND_PRINTF("start\n")`.**
- Right: a report. Valgrind prints `**30523** start`, and NOTES.md accepts what Valgrind prints.
- It exited with 1: `line 164620: expected a hexadecimal number of at most 64 bits`.

### For the owner to decide
README.md or NOTES.md names or implies each of these gaps. I tried them, and they could hurt a user.

**The report says "swap", with no warning, and swapping the source's loops changes the results.**
- A skewed triangle: `for x in 1..n, y in 0..n-x: b[x+y][x] += b[x+y][x-1] / 2`. It's printed as
  `j in i..599`, whose swap is safe but isn't the source's.
- A branch for the whole first column: `if (x == 0) s[y] += 1; else b[y][x] = s[y+1]`. README.md
  spoke only of the very first iteration.
- A write in the last iteration of `y in 0..n-x`, to something that every iteration reads.
- A loop that goes on from frame to frame: `f[x/100][y][x%100] += f[x/100-1][y+1][x%100]`.
- A running total in a register: `b[y][x] = t += a[y][x]`.

**A swap that would help is missed or withheld.**
- A call in the loop, as in `b[y][x] = h(a[y][x])`, gets "Keep this order" for its return address on
  the stack, though the swap would save 87%. README.md warns only of code built without `-O`.
- "No column-wise walks were found" is the answer for `y in x/2..n`, for a rectangle with
  `if (x != y)`, and for the plain triangle `y in x..n` when gcc builds it with `-O3`.
- In LU, `a[y][x] -= a[y][k] * a[k][x]` in the order k, x, y, the safe swap of x and y would save 92%.
  It's withheld because "other instructions show these loops differently".

**A trace that's cut off between two columns** gets a report that looks complete.

## 2027-01-08, a second review, at 62be6cb

The code hasn't changed since the review above, so its bugs are still open, and these are numbered on
from them.

### What I tried
- About 30 loops in C under Valgrind, at -O1 or -O2, each also swapped in the source and traced again.
  I compared the advice with the real misses, from a separate cache model, and with the real results.
- 10,000 plain nests of three loops, most with a moving bound, with the advice applied to the source's
  loops and not the printed ones. That found bug 6, and nothing else.
- 416 triangles, in every direction and called up to six times. All were recovered and found.
- 12,000 random traces with several calls, conditions, code between the loops, odd caches and
  `--min-repeats`, with `--best`. None panicked, and a file and a pipe always gave the same report.
- Seventeen large shapes of up to 18 million accesses, such as 500,000 small calls, and sampled
  triangles and cubes. None panicked.
- C++, Rust, OpenMP, `fork`, unrolled AVX2 and static builds, Valgrind's other options, wrong options
  and damaged text.

### Bugs, worst first

**6. A plain triangle gets the wrong bound, and then a swap that changes the results.** This is a table
of differences for each pixel. Build it with `gcc -O1 -no-pie`, and trace it as in README.md:

    #include <stdio.h>
    double d[40][40][600];
    __attribute__((noinline)) void differences(void) {
      for (int p = 0; p < 600; p++) for (int n = 1; n < 40; n++) for (int t = 0; t < 40-n; t++)
        d[n][t][p] = d[n-1][t+1][p] - d[n-1][t][p];
    }
    int main(void) {
      for (int t = 0; t < 40; t++) for (int p = 0; p < 600; p++) d[0][t][p] = t*t;
      differences();
      printf("%g\n", d[2][5][0]);
    }

- Right: `k in 0..39-j` with `192000*j`, which is the size of a plane, and no swap of i and k. With the
  loops over p and t swapped, `d[n-1][t+1][p]` is read before it's written, and the program prints -11
  where it printed 2. SPEC.md asks for triangular loops, and rules out such a swap.
- It printed `j in 0..39, k in j..39` with `187200*j`, and `Suggestion: swap loops i and k. No write
  would cross another access to its address.` Those loops give the right addresses and are safe to
  swap, but they aren't the program's. README.md's warning about a skewed index doesn't apply, since
  the source has none. At -O2 it's the same, and `--best` says to use the order k, j, i.
- Two loops by rows are misprinted too. `for y in 0..600, x in 0..600-y: a[y][x]`, with rows of 4,800
  bytes, comes out as `j in i..600: 0x100000 + 4792*i + 8*j`.

**7. It suggests a swap that doubles the misses, and calls it 87% fewer, when each column has its own
constants.** Nothing here is conditional or sampled, unlike in bug 1. Build it the same way:

    double a[600][600], gain[600][8], dark[600][8];
    __attribute__((noinline)) void calibrate(void) {
      for (int x = 0; x < 600; x++) for (int y = 0; y < 600; y++)
        a[y][x] = (a[y][x] - dark[x][0]) * gain[x][0];
    }
    int main(void) { calibrate(); }

- Right: no suggestion. The compiler reads `gain` and `dark` once for each column, but once the loops
  are swapped they have to be read for each pixel. Swapped in the source and traced again, the routine
  has 765,001 misses where it had 361,201. Rule 4 in NOTES.md wants the whole body to gain. NOTES.md
  lets code at the top of a loop be *checked* as part of one iteration, but says nothing of the kind
  about the estimate.
- It printed `361,200 -> about 46,200 (87% fewer)` and `Suggestion: swap loops i and j`. `--best` and
  -O2 give the same figures.

**8. A large `--min-repeats` takes over a minute on loops that are just too short for it.** Few would
ask for so many, but `--help` allows it.

    python3 -c "
    for x in range(999):
      for y in range(999):
        for k in range(16): print('%x R %x 8' % (16 + 4*k, (k+1 << 32) + 8*x + 8000*y))" > tmp/t
    tmp/main --min-repeats 1000 tmp/t

- Right: seconds. It's 16 million accesses, and without the option the report takes 0.3 s.
- It took 85 s to say, rightly, that all of them are irregular.

### For the owner to decide
README.md or NOTES.md names or implies each of these gaps. The arrays are 600 by 600 doubles, and the
loops are `for x, for y`.

**One row out of line hides a whole walk.** The report is "No column-wise walks were found", though a
swap would save nearly 90%. README.md says only that some walks are missed.
- A `double **a` whose rows come from `calloc`, if the program prints its first line after it has
  allocated row 0. Without that `puts`, the same loops get their suggestion.
- A dead row that's skipped, as with `if (y == 100) continue`.

**The report says "swap", and swapping the source adds misses,** where the walk is under a condition
and the rest of the body goes by rows. With `t += a[x][y]; if (...) b[y][x] += c[y][x]`:

| Condition | The report | Really |
|-|-|-|
| `x < 60` | 76,500 -> 14,100 (82% fewer) | 117,002 -> 369,602 |
| `y % 4 == 0` | 225,000 -> 156,899 (30% fewer) | 225,002 -> 382,502 |

**The report says "swap", and swapping the source changes the results,** where the first or last *row*
has its own branch, as in `if (y == 0) s[x] = a[1][x-1]; else a[y][x] += b[y][x]`, with x from 1.
README.md's Limits speak only of the first column.

**Smaller**
- `b[x][599-y] = a[y][x] * 2`, which gcc vectorizes at -O2, gets "44% fewer" and "swap". Swapping the
  source saves nothing.
- A program that forks writes both processes into one log. It's read as one, with no warning, and a
  plain walk in both wasn't found.
- As in bug 5, Valgrind's log is refused as damaged if it's made with `--trace-superblocks=yes`,
  `--trace-syscalls=yes` or `-v -v`.
