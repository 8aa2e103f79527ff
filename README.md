# strides

Reads an address trace once, and folds each instruction's addresses into nested loops, including
triangular ones. It keeps irregular accesses apart, finds walks down the columns of arrays that are
stored by rows, and says whether swapping two loops is safe and how many cache misses it would save.
It can also find the best order of the loops, or tiles.

## Running it

`stet build` writes the program to tmp/main. This traces a sample on Valgrind's simulated machine:

    gcc -O1 -no-pie examples/detector.c -o tmp/detector
    valgrind --tool=lackey --trace-mem=yes --log-file=tmp/trace tmp/detector
    tmp/main tmp/trace

Part of the report, whose addresses will vary:

    0x4011d1, 0x4011d9, 0x4011e1 walk down columns
      for i in 0..599, j in 0..599: 0x6c4500 + 8*i + 4800*j
      With i and j swapped:
        inner stride  4800 -> 8 bytes
        cache misses  403,652 -> about 45,002 (89% fewer), in the loops' 1,076,403 accesses
      Keep this order: a swap would move 0x4011d1's read of 0x6c4508 ahead of an earlier write of it.

    0x401172, 0x401177, 0x40117c walk down columns
      for i in 0..600, j in i..600: 0x404040 + 8*i + 4800*j
      With i and j swapped:
        inner stride  4800 -> 8 bytes
        cache misses  295,640 -> about 45,600 (85% fewer), in the loops' 540,900 accesses
      Suggestion: swap loops i and j. No write would cross another access to its address.

The outermost loop comes first, a range leaves out its upper end, and strides are in bytes. Trace
optimized code: without `-O`, loop counters are written to memory, which rules out every swap.

Any other simulator can write one access on each line, as `PC KIND ADDRESS [SIZE]`. PC and ADDRESS
are hexadecimal, KIND is R, W or M (read and then write), and SIZE is decimal, and 1 if it's left
out. A line that begins with `#` is skipped. In either notation the last line has to end in a
newline, or the trace is refused as cut off. With no file, the trace is read from standard input:

    printf '40 R %x 8\n' 0 8 16 24 32 999 | tmp/main

| Option | What it does |
|-|-|
| `--all` | Lists every instruction, formula and leftover, and not just the largest |
| `--best` | Tries other orders of the loops, and tiles, for each column-wise walk |
| `--expand` | Prints the whole trace again, rebuilt from the formulas and leftovers |
| `--only LOW..HIGH` | Shows only the instructions whose PC is at least LOW and less than HIGH |
| `--min-repeats N` | Claims a stride only after N passes of its loop (4) |
| `--cache-kib N`, `--cache-ways N`, `--line-bytes N` | The cache for the estimate (32, 8, 64) |

It exits with 1 for a damaged trace, 2 for a wrong option or a file that can't be read, and 3 if
output was lost. A closed pipe, as with `| head`, ends it quietly with 141.

To look at one routine, give `--only` its address and the next one's, in hexadecimal, as `nm -n` lists
them for a program that's built with `-no-pie`:

    tmp/main --only 0000000000401152..00000000004011b0 tmp/trace

The report and `--expand` then have only those instructions. The whole trace is still read and
checked, so the report takes about as long. The estimates and the checks of safety still cover
everything in the loops, such as a helper that the routine calls, so the reason against a swap can
name an instruction outside the range.

A loop that skips columns or rows regularly is printed as two. So a swap is suggested only if a
*second order* is safe too, which moves innermost the outer of the two loops and the unbroken run of
loops just outside it that go along the row. With skipped columns that's k, i, j, and with skipped
rows it's j, k, i. Either is the swap of the two loops that the source has. NOTES.md has the details.

With `--best`, the loops that the second order rearranges may move. It tries the second order, the
swap, every other order of up to four loops, and tiles of 8, 16, 32 and 64 in the swap's two loops.
Of those that are safe and save 10%, it takes the first with at most 1.1 times the fewest misses:

    0x10 walks down columns
      for i in 0..1000, j in 0..1000: 0x100000 + 8*i + 8000*j
      With i and j in tiles of 8 by 8:
        cache misses  1,125,000 -> about 250,000 (78% fewer), in the loops' 2,000,000 accesses
      Suggestion: use these tiles. No write would cross another access to its address.

An order names all the printed loops, outermost first. For tiles, every loop keeps its place, the two
step by N from 0, and two new innermost loops run over the tile in the same order.

## Limits

- **A suggestion is about this trace.** A trace doesn't show values that are carried in registers,
  such as a running total, or what other input would do.
- **Code that runs only in the very first or last iteration is taken to be outside the loops.** It
  looks just like code before or after them. That can hide a reversal in a triangle such as
  `y in 0..n-x`, whose last iteration the swap moves.
- **Your source may have loops that the second order doesn't cover.** Only the printed advice and the
  second order are checked. If one loop of yours shows as two in another way, as when it goes on from
  one frame to the next, or the compiler has rearranged your loops, then swapping yours may be neither.
- **A trace that's cut off between two lines looks complete,** and gets a report on what's there.

## Speed

`slow/frames.sh` traces four frames of a detector program, which make 48 million accesses, and times
the report. These are medians on four shared cores, with the file in the system's cache. Single runs
there can take twice as long.

| Notation | Size | Time | Time just to read the file | Memory | Time from a pipe |
|-|-|-|-|-|-|
| Valgrind's | 2.7 GB | 0.36 s | 0.21 s | 15 MB | 10 s |
| Plain | 0.9 GB | 0.18 s | 0.09 s | 16 MB | 2.6 s |

Each core reads its own part of a file, which a pipe doesn't allow. A loop's passes are read by
comparing their text with an earlier pass's. Code that's full of branches is read a line at a time.
A trace of `sort` is reported on at 44 million accesses a second in the plain notation, and 33
million in Valgrind's.

An irregular access takes up to 9 bytes, and about 3 if it stays within an 8 MB array of doubles.
An update in place, such as `a[y][x] *= 2`, is usually seen to be safe from its formulas. Other
swaps are checked address by address, for as many loop nests at once as there are cores, and then
again if they have a different second order. That takes about 21 bytes for each item of a written
array, whether it's a double or a byte, and up to 170 bytes for each scattered write.
`slow/masks.sh` measures `a[y][x] += a[y-1][x]`, by columns over 3000 by 3000 doubles:

| A separate `mask[y][x]` of bytes | Time | Memory |
|-|-|-|
| None | 1.8 s | 190 MB |
| Written | 3.6 s | 375 MB |
| Written, and `mask[y-1][x]` read | 3.7 s | 375 MB |
| Written for one pixel in fifty | 2.2 s | 220 MB |
| The same, and `mask[y-1][x]` read | 4.0 s | 380 MB |

Where the loops use single bytes inside most of an array's items, or its accesses aren't aligned,
each byte counts as an item. A byte inside each of those doubles takes 1,470 MB, and one access of
65,535 bytes takes up to 1.4 MB.

The estimate takes a few nanoseconds for each access in regular loops. Each column-wise nest also
costs a pass over the trace from its first call to its last, so 4,000 of them, called in turn
over 4 million accesses, take about a second.

`--best` makes up to 27 estimates for a nest, as many at once as there are cores, and then checks
only the candidates that could be chosen. These times are from a file:

| Loops | Accesses | Without | With `--best` | Memory with it |
|-|-|-|-|-|
| A 3000 by 3000 transpose | 18 million | 0.4 s | 0.8 s | 190 MB |
| The same, with a conditional lookup | 21 million | 1.4 s | 5 s | 300 MB |
| Four loops that may move | 18 million | 0.3 s | 2 s | 150 MB |

## How far to trust it

The claims rest on three short definitions, which the program never runs: what a trace's text means
(src/notation.stet), what a formula means (src/shape.stet), and what a safe order or
tiling is (src/safety.stet). Most of the lemmas are in src/proofs/. Unless it says otherwise, a proof is about
runs that finish, and doesn't rule out a crash.

**Proved, and where each proof stops**
- **Expansion is exact.** Each instruction's formulas and leftovers expand to the addresses that
  were read, in order, and the order between instructions is kept too. That covers batches, folding,
  the packed and shared leftovers, the order's pages and the expander (`Recording`,
  `Expander.next`). Printing is only tested: the loop behind `--expand`, and the report's text,
  including its loops' upper bounds.
- **A stride is claimed only after enough repetitions.** No loop of a formula is ever empty, and
  each makes enough passes in the longest of its executions (`Folded`). That `--min-repeats` sets
  the number is only tested.
- **A suggested swap reverses no write and another access to the same byte,** among the instructions
  that were found in the loops (`advise`). That covers leaving out instructions whose addresses are
  apart, the shortcut for an update in place, the swapped positions and the search itself. Finding
  those instructions, and whether each runs before the walker in its iteration, after it or either,
  is only tested. So is choosing the two loops, and which bound of a triangle moves: the claim takes
  those from `column_wise`, and assumes that it returns. It's about the loops that are printed.
  Withholding the swap when another instruction shows different loops is only tested.
- **Nor does any second order that's checked,** with the same limits, and that check changes no verdict
  but a suggestion (`Advice.withhold_if_unsafe`). It moves the whole unbroken run (`Plan.depth`).
  Telling that a loop goes along the row is only tested. So is listing the second orders to check,
  which leaves out repeats and those that are just the swap.
- A swap is suggested only if no access was counted as outside the checked loops, the walk wasn't
  found to be in parts, and the estimated gain is at least a tenth. It's withheld for too small a
  gain only if that's under a tenth. That count, the parts and the estimate are only tested.
- **An order or tiles that `--best` chooses reverse no write and another access to the same byte**
  (`best.find`), with the same limits as for a swap. Tiles are proved safe whenever the second order
  is. Printing the choice is only tested, and so is checking the printed second order in a call with
  a shorter run.
- **The choice saves at least a tenth of the estimated misses, and has at most 1.1 times those of any
  candidate that's shown safe** (`best.find`). Among the estimates that it's given, `choose` takes the
  first such, and takes one if there is one. Listing the candidates and estimating them is only tested.
- Nothing is chosen if an access was counted as outside the loops, the walk was found to be in parts,
  another instruction's loops were found unsafe, or a second order that's checked may be unsafe
  (`Question.best`). Finding the first three is only tested.
- **`--only` selects just the instructions in its range, each once** (`selected_ids`). Leaving the others
  out of a walk's advice keeps its estimate and verdict, and gives it the formula of the first that's
  named (`Advice.keep_selected`). Reading the range, and printing just what's selected, is only tested.
  So is that `--best` chooses as it does without the option, where the same loops may move.
- **The fast readers change nothing.** A stretch of text gives the accesses that reading it a line at
  a time does, or else is refused at its first damaged line, with that line's number and problem
  (`scanner.scan`, `Scanner.add`, `Progress.add`). That covers both line parsers and the templates.
  Cutting the input into stretches of whole lines, and passing those on in order, is only tested.
- **A stretch that stops inside a line is never accepted** (`Progress.add`). That the last stretch
  reaches the end of the file or pipe, and that nothing is printed, is only tested.
- **No text can crash the line parsers or the templates.** That doesn't cover the scanner's own
  counts and tables around them.

**Checked on every run**
- Indexes, sums and a few assumptions, such as that no instruction is in a loop's body twice. A slip
  there would stop the program with exit code 101. That no trace sets one off is only tested.

**Only tested,** besides what's named above
- Rectangles, triangles and pyramids are recovered, and column-wise walks are found.
- Safe swaps are suggested, and no reversal is made up in unconditional code. Random loop nests are
  compared with a check of every pair of accesses, which also tests the search's inputs.
- Two loops with regular gaps aren't told to swap if really swapping them would reverse something.
- `--best` chooses what really running random loops in every order and tiling does (src/best.tests).
- Separate arrays whose items differ in size take no more memory to check together than apart.
- The estimate is what sorting and simulating the loops' accesses gives (src/plain.tests). Where
  they're sampled, it stays close to simulating them all.
- Loops are read by templates at all, and a long trace can come from a pipe.
