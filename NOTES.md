# Notes

## Open questions
- **What does a trace look like?** SPEC.md doesn't say. The command reads one access on each line,
  as `PC KIND ADDRESS [SIZE]`, and also what Valgrind's simulated machine prints.
- **How many repetitions are enough?** Four passes of a loop, so the stride was seen three times
  running. With three, random data is full of accidental loops. The user can choose another number.
- **Should a swap that can't be shown safe be suggested?** It isn't, though its gain is still given.
  A trace has no branches, so a conditional access counts as part of both the iteration before it and
  the one after. That withholds some safe swaps, such as of `if (a[y][x] < 0) a[y][x] = 0`.
- **Whose strides decide the second order?** Instructions in one body can differ: with every ninth
  column skipped, the outer loop goes along the row for `a[y][x]`, but not for `gain[y][x % 9]`. Each
  column-wise instruction that runs in step has its second order checked, even if it's listed under
  other loops, and any unsafe one withholds the swap. The alternative is to go by the printed formula
  alone, which suggests an unsafe swap whenever `gain` is read first.

## Rules that must always hold
1. Expanding an instruction's formulas and leftovers gives back its addresses, exactly and in order.
2. A stride is claimed only after enough repetitions.
3. I'm never told to swap two loops if the swap, or the second order, would reverse a write and
   another access to the same address, whichever instructions made them.
4. I'm never told to swap two loops unless the whole loop body is estimated to gain by it.
5. The trace is read once, so it can come from a pipe, and regular loops aren't kept address by
   address.
6. A damaged trace is refused, with the line's number. It never gives a report that looks complete.
7. A trace that stops inside a line is never accepted.

## Other rules
- A last line with no newline is named as cut off, even if it's blank, a comment or wrong in some other
  way. An earlier damaged line is named first. An empty trace is accepted.
- An instruction that makes accesses of several kinds or sizes is listed once for each. M is a write.
- Two accesses are to the same address if they share a byte. A size is from 1 to 65,535.
- Formulas are taken modulo 2^64. A triangle's short rows belong to its formula, as long as enough
  of its rows repeat enough by themselves. By default that takes four rows of four or more.
- A loop goes along the row if its stride isn't zero and its whole sweep fits within one step of the
  innermost loop. A nest is column-wise if it has such a loop. The swap exchanges the innermost loop
  with the one of those that has the shortest stride.
- The second order takes the outer of those two, with the unbroken run of loops just outside it that go
  along the row, and moves them innermost. Both groups keep their own order. Each call of a routine has
  its own run, and the code between that run's passes is checked too.
- A suggestion is about the recovered loops, as the machine ran them, and their second order.
- If the second order can't be shown safe, the report says that two of the loops may be one in the
  source. It says so only in place of a suggestion, so any other reason comes first.
- Only the innermost loop is ever swapped. A band (`y in x..x+30`) and `a[y][x][k]` with k innermost
  get their formulas, but aren't column-wise.
- Code that runs only in the very first or last iteration is taken to stay outside the loops.
- Code at the top or bottom of an outer loop is checked as moving with the first or last iteration
  inside it.
- One verdict covers every call of a routine. There's no suggestion if any call is unsafe, if the
  instruction also made accesses outside such nests (as when a trace is cut off inside a column), or
  if its nests start at different places in one array.
- Instructions that run in step can show different loops, as `gain[y][x % 8]` and `a[y][x]` do. If
  the swap is unsafe for the loops that one of them walks by columns, it's suggested for neither.
- A swap is suggested only if it saves at least 10% of the misses of everything in its loops.
- The estimate leaves out what the loops' instructions do elsewhere in the trace. If it isn't known
  where an instruction is in the loops, it counts only between their first iteration and their last.
- The cache has one level, evicts the least recently used line, starts empty and doesn't prefetch.
  Where conditional or scattered accesses leave one execution of the loops in over 2^20 pieces, the
  misses after the swap are scaled up from 32 evenly spaced samples of 65,536 accesses. Each sample
  starts with an empty cache, which counts against the swap, and more so in a large cache.
- A mask of bytes doesn't multiply the memory for the other arrays. Checking 3000 by 3000 doubles and
  a mask takes under 500 MB.
- Without `--all`, the report lists every column-wise walk, the 20 busiest instructions, the 5 largest
  pieces of each, and 4 addresses of each irregular piece.
