# strides

`strides` helps you find out whether a slow routine reads memory in a poor order. You give it a
*trace*, which is a list of every address that your program read or wrote. It recovers the nested
loops that made those accesses, and finds the ones that walk down the columns of an array that's
stored by rows. For each of those, it estimates how many cache misses you would save by swapping two
loops, and checks whether the swap could change your results.

## Getting a report

Build the program, trace the sample on Valgrind's simulated machine, and report on the trace:

    stet build
    gcc -O1 -no-pie examples/detector.c -o tmp/detector
    valgrind --tool=lackey --trace-mem=yes --log-file=tmp/trace tmp/detector
    tmp/main tmp/trace

When you trace your own program, build it with optimization. Without `-O`, loop counters are written
to memory, and that rules out every swap.

The report begins with the walks down columns. Here are two of the sample's three, though your
addresses may differ:

    0x4011d1, 0x4011d9, 0x4011e1 walk down columns
      for i in 0..599, j in 0..599: 0x6c4500 + 8*i + 4800*j
      With i and j swapped:
        inner stride  4800 -> 8 bytes
        cache misses  403,652 -> about 45,000 (89% fewer), in the loops' 1,076,403 accesses
      Keep this order: a swap would move 0x4011d1's read of 0x6c4508 ahead of an earlier write of it.

    0x401172, 0x401177, 0x40117c walk down columns
      for i in 0..600, j in i..600: 0x404040 + 8*i + 4800*j
      With i and j swapped:
        inner stride  4800 -> 8 bytes
        cache misses  295,640 -> about 45,600 (85% fewer), in the loops' 540,900 accesses
      Suggestion: swap loops i and j. No write would cross another access to its address.

- The first line names the *walkers*, which are the instructions that go down the columns. Each is
  named by its *PC*, which is the instruction's own address.
- The second line is a *formula* for the first walker's addresses. The outermost loop comes first, and
  a range leaves out its upper end. A loop's *stride* is how many bytes each of its passes moves on.
- The last line is the advice. A swap is suggested only if it saves at least 10% of the misses and is
  *safe*. That means that it reverses no write and another access to the same byte.

The rest of the report lists the busiest instructions with their formulas. Addresses that fit no
formula are *leftovers*, and are listed as irregular. Please read [Limits](#limits) before you change
your code, since a trace doesn't show everything.

## Options

| Option | What it does |
|-|-|
| `--all` | Lists every instruction, formula and leftover, and not just the largest |
| `--best` | Tries other orders of the loops, and tiles, for each column-wise walk |
| `--expand` | Prints the whole trace again, rebuilt from the formulas and leftovers |
| `--only LOW..HIGH` | Shows only the instructions whose PC is at least LOW and less than HIGH |
| `--min-repeats N` | Claims a stride only after N passes of its loop (4) |
| `--cache-kib N`, `--cache-ways N`, `--line-bytes N` | Sets the cache for the estimate (32, 8, 64) |

The program exits with 1 for a damaged trace, 2 for a wrong option or a file that can't be read, and 3
if output was lost. A closed pipe, as with `| head`, ends it quietly with 141.

### Looking at one routine

Give `--only` the routine's address and the next one's, in hexadecimal. `nm -n` lists them for a program
that's built with `-no-pie`:

    tmp/main --only 0000000000401152..00000000004011b0 tmp/trace

The report and `--expand` then have only those instructions. The whole trace is still read and
checked, so the report takes about as long. The estimates and the checks of safety still cover
everything in the loops, such as a helper that the routine calls, so the reason against a swap can
name an instruction outside the range.

### Finding the best order

A swap isn't always the best cure. `--best` also tries other orders of the loops, and *tiles*, which
work through the array one small square at a time. This is what it says of a transpose:

    0x10 walks down columns
      for i in 0..1000, j in 0..1000: 0x100000 + 8*i + 8000*j
      With i and j in tiles of 8 by 8:
        cache misses  1,125,000 -> about 250,000 (78% fewer), in the loops' 2,000,000 accesses
      Suggestion: use these tiles. No write would cross another access to its address.

For tiles of N by N, every loop keeps its place, the two that are named step by N from 0, and two new
innermost loops run over the tile in the same order. If it suggests an order instead, it names all the
printed loops, outermost first.

### Using another simulator

Any other simulator can write one access on each line, as `PC KIND ADDRESS [SIZE]`. PC and ADDRESS
are hexadecimal, and a colon may follow the PC. KIND is R, W or M (read and then write). SIZE is
decimal, and is 1 if it's left out. A line that begins with `#` is skipped. In this notation and in
Valgrind's, the last line has to end in a newline, or the trace is refused as cut off. With no file,
the trace is read from standard input:

    printf '40 R %x 8\n' 0 8 16 24 32 999 | tmp/main

## How the advice is chosen

Different loops can make the same trace, so the printed loops may not be quite the ones in your source.
The program allows for that in two ways. NOTES.md has the details of both.

First, a loop that regularly skips columns or rows is printed as two loops, so swapping yours isn't the
printed swap. The order that your swap would give is called the *second order*, and it has to be safe
too. It takes the outer of the swap's two loops, with the unbroken chain of loops just outside it that
go along the row, and moves them innermost. Both groups of loops keep their own order. With skipped
columns, i, j, k becomes k, i, j, and with skipped rows it becomes j, k, i.

Second, the advice has to be safe in the other *forms* that your loops could have:
- Where a loop's length follows an outer loop whose stride is at least as long as its own, either end
  of its range may be the one that moves. `k in j..39` may be your `k in 0..39-j`.
- Code at the top or bottom of an outer loop may be a row of its own, as with `if (y == 0)`.

The estimate runs every access of the new order through a simulated cache. What's read or written once
for each column, such as a constant, counts again each time the new order comes back to that column.

With `--best`, the loops that the second order rearranges may move, and those further out stay. The
*candidates*, from the most preferred, are the second order, the swap, every other order if at most
four loops may move, and tiles of 8, 16, 32 and 64 in the swap's two loops. Of those that are safe and
save 10%, it takes the first with at most 1.1 times the fewest misses.

## Limits

**The advice can be wrong for your source.**
- A suggestion is about this trace. A trace doesn't show values that are carried in registers, such as
  a running total, or what other input would do.
- Code that runs only in the very first or last iteration is taken to be outside the loops, since it
  looks just like code before or after them. That can hide a reversal in a triangle such as
  `y in 0..n-x`, whose last iteration the swap moves. So can a separate branch for the whole first
  column, such as `if (x == 0)`.
- Your source may have loops that none of the forms cover. If one loop of yours shows as two in another
  way, as when it goes on from one frame to the next, or the compiler has rearranged your loops, then
  swapping yours may be neither the printed advice nor the second order.
- A trace can't show a skewed index in two loops. `for x, y in 0..n-x: a[x+y][x]` is printed and
  checked as `for x, y in x..n: a[y][x]`, whose swap isn't yours. With `y in 0..n-2*x`, it looks like
  columns that shorten at both ends.
- Only one extra row is checked at each end, which doesn't cover separate branches for the first two.
- The estimate is for the loops that the walk shows. If the walk itself is under a condition, such as
  `x < 60`, and the rest of the body goes by rows, swapping your loops can add misses.
- Swapping the source of a vectorized loop may not save what's estimated.

**Some good swaps are missed, and some loops are printed differently.**
- A call in the loop rules out the swap, because it writes its return address. The swap in LU
  decomposition is ruled out too, because its instructions show the loops differently.
- No walk is found if one row is skipped, under `if (x != y)`, with `y in x/2..n`, or in a triangle
  that's built with `-O3`.
- A triangle that goes by rows may be printed with its other end moving.

**Some traces are slow, refused or misread.**
- Forty inner loops in one outer loop take half a minute and 1.2 GB, and longer with `--best`.
  `--min-repeats 1000` can take minutes.
- A Valgrind log is refused if it has `VALGRIND_PRINTF` lines, or was made with
  `--trace-superblocks=yes`, `--trace-syscalls=yes` or `-v -v`.
- The log of a program that forks is read as one process.
- A trace that's cut off between two lines looks complete, and gets a report on what's there.

## What is proved, and what is only tested

Stet's compiler proves claims about the code for every input. The names in brackets say where to find
them.

**These are proved.**
- **The trace is read as it's written.** Each stretch of text gives the accesses that reading it a line
  at a time would. Otherwise it's refused, with the number and the problem of its first damaged line.
  One that stops inside a line is never accepted (`scanner.scan`, `Scanner.add`, `Progress.add`).
- **Expansion is exact.** Each instruction's formulas and leftovers give back its addresses, in order.
  The sequence in which the instructions ran is kept too (`Recording`, `Expander.next`).
- **A stride is claimed only after enough repetitions.** Each loop of a formula makes enough passes at
  least once, and is never empty (`Folded`).
- **A suggested swap is safe,** and so is each second order that's checked for it, in each form of the
  loops that was found (`Findings.verdict`).
- **An order or tiles that `--best` chooses are safe,** and so is each second order that's checked for
  them, in each of those forms (`best.find`, `Findings.best`).
- **A suggestion saves at least 10% of the estimated misses** (`Findings.verdict`, `best.find`). A swap
  is turned down as saving under 10% only if the estimate says so.
- **`--best` chooses nearly the fewest estimated misses.** Its choice has at most 1.1 times those of any
  candidate that it can show safe, and is the first such that saves 10% (`best.find`, `choose`).
- **Nothing is suggested for a walk that was only partly checked,** because it was found to have accesses
  outside its loops, or to go over an array in parts (`Findings.verdict`, `Findings.best`).
- **`--only` selects just the instructions in its range,** each once (`selected_ids`). A walk is given
  the formula of the first walker that's named (`Findings.advise`).
- **No text can crash the parsing of a line, or of a loop's repeated lines.** That doesn't cover the
  counts and tables around them.

The other proofs are about runs that finish, and don't rule out a crash. Indexes, sums and a few
assumptions are checked on every run, and a slip there stops the program with exit code 101.

**Those proofs rely on these jobs, which are only tested.**
- **Estimating the misses.** The estimate is tested to be what a plain simulation gives, and what random
  programs give when they're really rewritten in another order or in tiles.
- **Finding what to check for safety.** Safety is proved among the instructions that were found in the
  recovered loops. Finding them, and the iteration that each access belongs to, isn't proved. Nor is
  choosing the two loops, a triangle's moving bound, the second orders or the candidates for `--best`.
  Nor is finding the forms: which ends are in doubt, what the loops are with the other end moving, and
  which code is at a loop's top or bottom.
- **Finding the other reasons against a suggestion.** Those are accesses outside the loops, an array
  walked in parts, another walker that shows the loops differently, and a call in which fewer loops may
  move.
- **Giving the same advice with `--only` as without it.** It's proved only that leaving names out of the
  advice changes no estimate or verdict. Safety is proved for one walker's loops, and it's tested that
  the formula printed in its place has the same ones.
- **Reading the options and the input.** That includes cutting all of a file or pipe into stretches of
  whole lines, and passing those on in order.
- **Printing.** That covers the report, its formulas and their bounds, `--expand`, leaving out what
  isn't selected, and printing nothing for a refused trace.

**These are also only tested.**
- Rectangles, triangles and pyramids are recovered, and column-wise walks are found, including columns
  that shorten or lengthen at both ends.
- Safe swaps are suggested, and no reversal is made up in unconditional code. Random loop nests are
  compared with a check of every pair of accesses.
- Two loops with regular gaps aren't told to swap if really swapping them would be unsafe.
- Carrying out the advice on a random program's own loops is safe, whichever ends of its ranges move,
  and with branches for its first and last rows.
- `--best` chooses what really running random loops in every order and tiling does.
- A regular loop inside each iteration isn't kept address by address.
- Separate arrays whose items differ in size take no more memory to check together than apart.
- A loop's repeated lines are read the fast way, and a long trace can come from a pipe.

The claims rest on three definitions, which the program never runs: what a trace's text means
(src/notation.stet), what a formula means (src/shape.stet), and what's safe (src/safety.stet). Most of
the lemmas are in src/proofs/. To check the proofs and run the tests, run `stet prove --thorough` and
then `stet test --thorough --scripts`.

## Speed

`slow/frames.sh` traces four frames of a detector program, which make 48 million accesses, and times
the report. These are medians on four shared cores, with the file in the system's cache. Single runs
there can take twice as long.

| Notation | Size | Time | Time just to read the file | Memory | Time from a pipe |
|-|-|-|-|-|-|
| Valgrind's | 2.7 GB | 0.36 s | 0.21 s | 15 MB | 10 s |
| Plain | 0.9 GB | 0.18 s | 0.09 s | 16 MB | 2.6 s |

Each core reads its own part of a file, which a pipe doesn't allow. A loop's passes are read by
comparing their text with an earlier pass's. Code that's full of branches is read a line at a time.
A trace of `sort` is reported on at 44 million accesses a second in the plain notation, and 33
million in Valgrind's.

An irregular access takes up to 9 bytes, and about 3 if it stays within an 8 MB array of doubles.
An update in place, such as `a[y][x] *= 2`, is usually seen to be safe from its formulas. Other
swaps are checked address by address, for as many loop nests at once as there are cores, and then
again if they have a different second order or form. Each range whose end is in doubt doubles the
forms. A check takes about 21 bytes for each item of a written array, whether it's a double or a byte,
and up to 170 bytes for each scattered write.
`slow/masks.sh` measures `a[y][x] += a[y-1][x]`, by columns over 3000 by 3000 doubles:

| A separate `mask[y][x]` of bytes | Time | Memory |
|-|-|-|
| None | 1.8 s | 190 MB |
| Written | 3.6 s | 375 MB |
| Written, and `mask[y-1][x]` read | 3.7 s | 375 MB |
| Written for one pixel in fifty | 2.2 s | 220 MB |
| The same, and `mask[y-1][x]` read | 4.0 s | 380 MB |

Where the loops use single bytes inside most of an array's items, or its accesses aren't aligned,
each byte counts as an item. A byte inside each of those doubles takes 1,470 MB, and one access of
65,535 bytes takes up to 1.4 MB.

The estimate takes a few nanoseconds for each access in regular loops. It holds one execution of the
loops at a time, in about 90 bytes for each instruction in each column. A further loop inside each
iteration is also held once for each column, if its addresses move evenly from one iteration to the
next. `slow/short_loops.sh` measures that for 2000 by 2000 doubles, which take about 20 MB. Where a
column is broken up by conditional or scattered accesses, the estimate takes about 36 bytes for each
access. A further loop whose length keeps changing is held again for each iteration.

Each column-wise nest also costs a pass over the trace from its first call to its last, so 4,000 of
them, called in turn over 4 million accesses, take about a second.

`--best` makes up to 27 estimates for a nest, as many at once as there are cores, and then checks
only the candidates that could be chosen. These times are from a file:

| Loops | Accesses | Without | With `--best` | Memory with it |
|-|-|-|-|-|
| A 3000 by 3000 transpose | 18 million | 0.4 s | 0.8 s | 190 MB |
| The same, with a conditional lookup | 21 million | 3.4 s | 10 s | 800 MB |
| A spectrum for each of 512 by 512 pixels | 13 million | 1.7 s | 5 s | 410 MB |
| Four loops that may move | 18 million | 0.3 s | 2 s | 150 MB |
