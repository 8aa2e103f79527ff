# strides

Reads an address trace once, and folds each instruction's addresses into nested loops, including
triangular ones. It keeps irregular accesses apart, finds walks down the columns of arrays that are
stored by rows, and says whether swapping two loops is safe and how many cache misses it would save.
It can also find the best order of the loops, or tiles.

## Running it

`stet build` writes the program to tmp/main. This traces a sample on Valgrind's simulated machine:

    gcc -O1 -no-pie examples/detector.c -o tmp/detector
    valgrind --tool=lackey --trace-mem=yes --log-file=tmp/trace tmp/detector
    tmp/main tmp/trace

Part of the report, whose addresses will vary:

    0x4011d1, 0x4011d9, 0x4011e1 walk down columns
      for i in 0..599, j in 0..599: 0x6c4500 + 8*i + 4800*j
      With i and j swapped:
        inner stride  4800 -> 8 bytes
        cache misses  403,652 -> about 45,002 (89% fewer), in the loops' 1,076,403 accesses
      Keep this order: a swap would move 0x4011d1's read of 0x6c4508 ahead of an earlier write of it.

    0x401172, 0x401177, 0x40117c walk down columns
      for i in 0..600, j in i..600: 0x404040 + 8*i + 4800*j
      With i and j swapped:
        inner stride  4800 -> 8 bytes
        cache misses  295,640 -> about 45,600 (85% fewer), in the loops' 540,900 accesses
      Suggestion: swap loops i and j. No write would cross another access to its address.

The outermost loop comes first, a range leaves out its upper end, and strides are in bytes. Trace
optimized code: without `-O`, loop counters are written to memory, which rules out every swap.

Any other simulator can write one access on each line, as `PC KIND ADDRESS [SIZE]`. PC and ADDRESS
are hexadecimal, KIND is R, W or M (read and then write), and SIZE is decimal, and 1 if it's left
out. A line that begins with `#` is skipped. In either notation the last line has to end in a
newline, or the trace is refused as cut off. With no file, the trace is read from standard input:

    printf '40 R %x 8\n' 0 8 16 24 32 999 | tmp/main

| Option | What it does |
|-|-|
| `--all` | Lists every instruction, formula and leftover, and not just the largest |
| `--best` | Tries other orders of the loops, and tiles, for each column-wise walk |
| `--expand` | Prints the whole trace again, rebuilt from the formulas and leftovers |
| `--only LOW..HIGH` | Shows only the instructions whose PC is at least LOW and less than HIGH |
| `--min-repeats N` | Claims a stride only after N passes of its loop (4) |
| `--cache-kib N`, `--cache-ways N`, `--line-bytes N` | The cache for the estimate (32, 8, 64) |

It exits with 1 for a damaged trace, 2 for a wrong option or a file that can't be read, and 3 if
output was lost. A closed pipe, as with `| head`, ends it quietly with 141.

To look at one routine, give `--only` its address and the next one's, in hexadecimal, as `nm -n` lists
them for a program that's built with `-no-pie`:

    tmp/main --only 0000000000401152..00000000004011b0 tmp/trace

The report and `--expand` then have only those instructions. The whole trace is still read and
checked, so the report takes about as long. The estimates and the checks of safety still cover
everything in the loops, such as a helper that the routine calls, so the reason against a swap can
name an instruction outside the range.

A loop that skips columns or rows regularly is printed as two. So a swap is suggested only if a
*second order* is safe too, which moves innermost the outer of the two loops and the unbroken run of
loops just outside it that go along the row. With skipped columns that's k, i, j, and with skipped
rows it's j, k, i. Either is the swap of the two loops that the source has. NOTES.md has the details.

Different loops can make the same trace, so advice also has to be safe in their other *forms*:
- Where a loop's length follows an outer loop whose stride is at least as long as its own, either end
  of its range may be the one that moves. `k in j..39` may be your `k in 0..39-j`.
- Code at the top or bottom of an outer loop may be a row of its own, as with `if (y == 0)`.

The estimate runs every access of the new order through the cache. What's read or written once for
each column, such as a constant, counts again each time the new order comes back to that column.

With `--best`, the loops that the second order rearranges may move. It tries the second order, the
swap, every other order of up to four loops, and tiles of 8, 16, 32 and 64 in the swap's two loops.
Of those that are safe and save 10%, it takes the first with at most 1.1 times the fewest misses:

    0x10 walks down columns
      for i in 0..1000, j in 0..1000: 0x100000 + 8*i + 8000*j
      With i and j in tiles of 8 by 8:
        cache misses  1,125,000 -> about 250,000 (78% fewer), in the loops' 2,000,000 accesses
      Suggestion: use these tiles. No write would cross another access to its address.

An order names all the printed loops, outermost first. For tiles, every loop keeps its place, the two
step by N from 0, and two new innermost loops run over the tile in the same order.

## Limits

- **A suggestion is about this trace.** A trace doesn't show values that are carried in registers,
  such as a running total, or what other input would do.
- **Code that runs only in the very first or last iteration is taken to be outside the loops.** It
  looks just like code before or after them. That can hide a reversal in a triangle such as
  `y in 0..n-x`, whose last iteration the swap moves. So can a separate branch for the whole first
  column, such as `if (x == 0)`.
- **Your source may have loops that none of the forms cover.** Only the printed advice and the second
  order are checked, in the forms above. If one loop of yours shows as two in another way, as when it
  goes on from one frame to the next, or the compiler has rearranged your loops, then swapping yours
  may be neither.
- **A trace can't show a skewed index in two loops.** `for x, y in 0..n-x: a[x+y][x]` is printed and
  checked as `for x, y in x..n: a[y][x]`, whose swap isn't yours. With `y in 0..n-2*x`, it looks like
  columns that shorten at both ends.
- **Only one extra row is checked at each end.** That doesn't cover separate branches for the first two
  rows.
- **The estimate is for the loops that the walk shows.** If the walk itself is under a condition, such
  as `x < 60`, and the rest of the body goes by rows, swapping your loops can add misses.
- **A trace that's cut off between two lines looks complete,** and gets a report on what's there.

## Speed

`slow/frames.sh` traces four frames of a detector program, which make 48 million accesses, and times
the report. These are medians on four shared cores, with the file in the system's cache. Single runs
there can take twice as long.

| Notation | Size | Time | Time just to read the file | Memory | Time from a pipe |
|-|-|-|-|-|-|
| Valgrind's | 2.7 GB | 0.36 s | 0.21 s | 15 MB | 10 s |
| Plain | 0.9 GB | 0.18 s | 0.09 s | 16 MB | 2.6 s |

Each core reads its own part of a file, which a pipe doesn't allow. A loop's passes are read by
comparing their text with an earlier pass's. Code that's full of branches is read a line at a time.
A trace of `sort` is reported on at 44 million accesses a second in the plain notation, and 33
million in Valgrind's.

An irregular access takes up to 9 bytes, and about 3 if it stays within an 8 MB array of doubles.
An update in place, such as `a[y][x] *= 2`, is usually seen to be safe from its formulas. Other
swaps are checked address by address, for as many loop nests at once as there are cores, and then
again if they have a different second order or form. Each range whose end is in doubt doubles the
forms. A check takes about 21 bytes for each item of a written array, whether it's a double or a byte,
and up to 170 bytes for each scattered write.
`slow/masks.sh` measures `a[y][x] += a[y-1][x]`, by columns over 3000 by 3000 doubles:

| A separate `mask[y][x]` of bytes | Time | Memory |
|-|-|-|
| None | 1.8 s | 190 MB |
| Written | 3.6 s | 375 MB |
| Written, and `mask[y-1][x]` read | 3.7 s | 375 MB |
| Written for one pixel in fifty | 2.2 s | 220 MB |
| The same, and `mask[y-1][x]` read | 4.0 s | 380 MB |

Where the loops use single bytes inside most of an array's items, or its accesses aren't aligned,
each byte counts as an item. A byte inside each of those doubles takes 1,470 MB, and one access of
65,535 bytes takes up to 1.4 MB.

The estimate takes a few nanoseconds for each access in regular loops. It holds one execution of the
loops at a time, in about 90 bytes for each instruction in each column. Where a column is broken up by
conditional or scattered accesses, or by a loop of under 8, that's about 36 bytes for each access.
Each column-wise nest also costs a pass over the trace from its first call to its last, so 4,000 of
them, called in turn over 4 million accesses, take about a second.

`--best` makes up to 27 estimates for a nest, as many at once as there are cores, and then checks
only the candidates that could be chosen. These times are from a file:

| Loops | Accesses | Without | With `--best` | Memory with it |
|-|-|-|-|-|
| A 3000 by 3000 transpose | 18 million | 0.4 s | 0.8 s | 190 MB |
| The same, with a conditional lookup | 21 million | 3.4 s | 10 s | 800 MB |
| A spectrum for each of 512 by 512 pixels | 13 million | 1.7 s | 5 s | 410 MB |
| Four loops that may move | 18 million | 0.3 s | 2 s | 150 MB |

## How far to trust it

Here, an order of the loops is *safe* if it reverses no write and another access to the same byte.
The names in brackets say where to find the claims.

**Proved**
- **The trace is read as it's written.** Each stretch of text gives the accesses that reading it a line
  at a time would. Otherwise it's refused, with the number and the problem of its first damaged line.
  One that stops inside a line is never accepted (`scanner.scan`, `Scanner.add`, `Progress.add`).
- **Expansion is exact.** Each instruction's formulas and leftovers give back its addresses, in order.
  The order between instructions is kept too (`Recording`, `Expander.next`).
- **A stride is claimed only after enough repetitions.** Each loop of a formula makes enough passes at
  least once, and is never empty (`Folded`).
- **A suggested swap is safe,** and so is each second order that's checked for it, in each form of the
  loops that was found (`advise`, `Advice.withhold_if_unsafe`).
- **An order or tiles that `--best` chooses are safe,** and so is each second order that's checked for
  them, in each of those forms (`best.find`, `Question.best`).
- **A suggestion saves at least 10% of the estimated misses** (`advise`, `best.find`). A swap is turned
  down as saving under 10% only if the estimate says so.
- **`--best` chooses nearly the fewest estimated misses:** at most 1.1 times those of any candidate that
  it can show safe. It takes the first such candidate that saves 10% (`best.find`, `choose`).
- **Nothing is suggested for a walk that was only partly checked,** because it was found to have accesses
  outside its loops, or to go over an array in parts (`advise`, `Question.best`).
- **`--only` selects just the instructions in its range,** each once (`selected_ids`). A walk is given
  the formula of the first instruction that's named (`Advice.keep_selected`).
- **No text can crash the parsing of a line, or of a loop's repeated lines.** That doesn't cover the
  counts and tables around them.

**Where those proofs stop.** Each of these jobs is only tested.
- **Estimating the misses.** The estimate is tested to be what a plain simulation gives, and what random
  programs give when they're really rewritten in another order or in tiles.
- **Finding what to check for safety.** Safety is proved among the instructions that were found in the
  recovered loops. Finding them, and the iteration that each access belongs to, isn't proved. Nor is
  choosing the two loops, a triangle's moving bound, the second orders or the candidates for `--best`.
  Nor is finding the forms: which ends are in doubt, what the loops are with the other end moving, and
  which code is at a loop's top or bottom. See also Limits, above.
- **Finding the other reasons against a suggestion:** accesses outside the loops, an array walked in
  parts, another instruction that shows the loops differently, or a call in which fewer loops may move.
- **Giving the same advice with `--only` as without it.** It's proved only that leaving names out of the
  advice changes no estimate or verdict. Safety is proved for one instruction's loops, and it's tested
  that the formula printed in its place has the same ones.
- **Reading the options and the input,** which includes cutting all of a file or pipe into stretches of
  whole lines, and passing those on in order.
- **Printing:** the report, its formulas and their bounds, `--expand`, leaving out what isn't selected,
  and printing nothing for a refused trace.

The other proofs are about runs that finish, and don't rule out a crash. Indexes, sums and a few
assumptions are checked on every run, and a slip there stops the program with exit code 101.

**Also only tested**
- Rectangles, triangles and pyramids are recovered, and column-wise walks are found, including columns
  that shorten or lengthen at both ends. Some are missed, such as one with a single row out of line.
- Safe swaps are suggested, and no reversal is made up in unconditional code. Random loop nests are
  compared with a check of every pair of accesses.
- Two loops with regular gaps aren't told to swap if really swapping them would be unsafe.
- Carrying out the advice on a random program's own loops is safe, whichever ends of its ranges move,
  and with branches for its first and last rows.
- `--best` chooses what really running random loops in every order and tiling does.
- Separate arrays whose items differ in size take no more memory to check together than apart.
- A loop's repeated lines are read the fast way, and a long trace can come from a pipe.

The claims rest on three short definitions, which the program never runs: what a trace's text means
(src/notation.stet), what a formula means (src/shape.stet), and what's safe (src/safety.stet and the
top of src/forms.stet). Most of the lemmas are in src/proofs/.
