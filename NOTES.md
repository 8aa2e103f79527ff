# Notes

README.md explains the terms that are used here, such as walker, second order and form.

## Open questions
- **Does rule 5 also cover very short columns, and a regular condition such as `if (y % 2 == 0)`?** The
  estimate holds each column once, which is nearly address by address if columns have only four rows.
  It holds a column that a condition breaks up one access at a time. For now both stay so, and
  README.md gives what they cost.

## Rules that must always hold
1. Expanding an instruction's formulas and leftovers gives back its addresses, exactly and in order.
2. A stride is claimed only after enough repetitions.
3. I'm never told to use a swap, an order or tiles if that, or the second order, would reverse a write
   and another access to the same address, whichever instructions made them, in any form of my loops.
4. What I'm told to use saves at least 10% of the estimated misses of the whole loop body. With
   `--best`, it also has at most 1.1 times those of any candidate that can be shown safe.
5. The trace is read once, so it can come from a pipe, and regular loops aren't kept address by
   address.
6. A damaged trace, such as one that stops inside a line, is refused with the line's number. It never
   gives a report that looks complete.
7. With `--only`, a selected instruction's formulas and leftovers are the same as without it, and
   `--expand` gives back exactly the selected instructions' accesses, in order.
8. However large the loops, the estimate is what running the whole new order through the cache gives.

## Other rules

### The trace and its formulas
- A size is from 1 to 65,535, and M counts as a write. An empty trace is accepted.
- A last line with no newline is named as cut off, even if it's blank, a comment or wrong in some other
  way. An earlier damaged line is named first.
- An instruction that makes accesses of several kinds or sizes is listed once for each.
- Formulas are taken modulo 2^64. A triangle's short rows belong to its formula, as long as enough
  of its rows repeat enough by themselves. By default that takes four rows of four or more.
- A range is printed with both ends moving, towards each other or apart, only if the loop that it
  follows then makes its whole sweep within one of its steps. Otherwise one end moves: the one that
  leaves the outer loop the shorter stride.
- Without `--all`, the report lists every column-wise walk, the 20 busiest instructions, the 5 largest
  pieces of each, and 4 addresses of each irregular piece.

### Walks and verdicts
- A loop goes along the row if its stride isn't zero and its whole sweep fits within one step of the
  innermost loop. A nest is column-wise if it has such a loop, so a band (`y in x..x+30`) and
  `a[y][x][k]` with k innermost aren't, even with `--best`. The swap exchanges the innermost loop with
  the loop along the row that has the shortest stride.
- One verdict or choice covers every call of a routine.
- A swap that isn't suggested still has its gain given, with the first of these reasons that applies.
  With `--best`, any of reasons 3 to 5 rules out every choice, whichever one the report gives, and so
  does a second order that's unsafe in any form.
  1. It could reverse a write and another access, in any call.
  2. It saves under 10%.
  3. The walker also made accesses outside such nests, as when a trace is cut off inside a column.
  4. The nests start at different places in one array.
  5. An instruction that runs in step shows different loops, as `gain[y][x % 8]` and `a[y][x]` do, and
     the swap of those is unsafe.
  6. A second order can't be shown safe, so two of the loops may be one in the source.
  7. The swap or a second order is unsafe only in another form, so the source's loops may differ.
- A trace has no branches, so a conditional access counts as part of both the iteration before it and
  the one after. That withholds some safe swaps, such as of `if (a[y][x] < 0) a[y][x] = 0`.
- Each call of a routine has its own second order, and so does each walker that runs in step, even if
  it's listed under other loops. All of them have to be safe, with the code between their loops' passes.
- Both ends of a range are also checked where two loops follow one, as in
  `for x, y in 0..n-x, z in x..n`: if the outer loop's stride isn't zero, its sweep doesn't fit in one
  step of the range's loop, and a loop further in follows it too. Ends that are in doubt are checked in
  every combination, for any call and any walker that runs in step.
- An instruction is at the top or bottom of an outer loop if it runs more often between two passes of
  that loop than it ever does between two iterations of the innermost. So it may be conditional, or a
  shared helper's. Such code is checked as moving with the first or last iteration inside the loop, and
  again with all of it in an extra pass of the innermost loop, just before the first or after the last.

### The estimate
- The cache has one level, evicts the least recently used line, starts empty and doesn't prefetch.
- It leaves out what the loops' instructions do elsewhere in the trace. If it isn't known where an
  instruction is in the loops, it counts only between their first iteration and their last.
- An instruction that runs exactly once in each pass of an outer loop runs again in each pass of the
  innermost new loop that's that loop or was outside it: on entering if it's at the top, and on leaving
  if it's at the bottom. So it's in every iteration after two loops are swapped, and in every row of a
  tile. Only the misses after the change count this. If its end isn't known, it's at the top if it
  first ran before the loops did.

### With `--best`
- The printed formula alone decides which loops may move, even if the walkers that are listed with it
  have other second orders. Each candidate is estimated over everything in those loops.
- The second order is printed for the largest call. If another call has a shorter chain of loops along
  the row, it's chosen only if it's safe both with that chain and with the printed loops moved. A loop
  with no stride is taken to call the routine, and stays.
- The orders after the second order and the swap are preferred alphabetically, and after n, loops count
  in their printed order. They're left out if the number of loops that may move differs between calls.
- Tiles begin where the printed variables are multiples of N, and edges and triangles clip them. They're
  safe whenever the second order is.
- A choice replaces the lines on the swap. With no choice, those lines stay and one more says so. That
  goes for a suggested swap too, which may save 10% of its own loops' misses but not of all the loops
  that may move.

### With `--only LOW..HIGH`
- Each bound fits in 64 bits, in either case, with or without `0x` or `0X`, and with any leading zeros.
  Any other range, or one whose LOW isn't less than its HIGH, is a wrong option. Of several ranges, the
  last counts.
- The first line counts only the selected instructions, so the loops' accesses can be more than that.
  If none is selected, the output is an empty trace's.
- The formula that's printed for a walk is that of the first instruction that's named. If its second
  order isn't that of the formula printed without the option, `--best` may choose differently.

### Time and memory
- A spectrum of 32 readings for each of 512 by 512 pixels, with hits in a quarter of them, takes under
  20 seconds and 1 GB, also with `--best`.
- A walk over 2000 by 2000 doubles, with a loop of 4 or 16 reads in each iteration, takes under 250 MB.
- A mask of bytes doesn't multiply the memory for the other arrays. Checking 3000 by 3000 doubles and
  a mask takes under 500 MB.
- With `--best`, a 3000 by 3000 transpose takes under ten seconds from a file.
