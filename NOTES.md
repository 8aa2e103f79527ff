# Notes

## Open questions
- **Is a range's end also in doubt where two loops follow one?** `for x, y in 0..n-x, z in x..n:
  a[z][y][x]` is printed with the wrong end of y moving, though x's printed stride is the shorter. To
  keep rules 3 and 8, it is: both ends are checked if the outer loop's stride isn't zero, its sweep
  doesn't fit in one step of that loop, and a loop further in follows it too.
- **May the estimate hold a body with a very short loop address by address?** Rule 5 is against that,
  and rule 12 needs every access. For now it does, for one execution of the loops, if a loop inside
  the walk's innermost makes under 8 accesses.

## Rules that must always hold
1. Expanding an instruction's formulas and leftovers gives back its addresses, exactly and in order.
2. A stride is claimed only after enough repetitions.
3. I'm never told to swap two loops if the swap, or the second order, would reverse a write and
   another access to the same address, whichever instructions made them, in any form of my loops that's
   given below.
4. I'm never told to swap two loops unless the whole loop body is estimated to gain by it.
5. The trace is read once, so it can come from a pipe, and regular loops aren't kept address by
   address.
6. A damaged trace is refused, with the line's number. It never gives a report that looks complete.
7. A trace that stops inside a line is never accepted.
8. I'm never told to use an order or tiles that would reverse a write and another access to the same
   address, whichever instructions made them, in any of those forms.
9. What I'm told to use saves at least 10% of the estimated misses, and has at most 1.1 times those of
   any candidate that can be shown safe.
10. With `--only`, `--expand` gives back exactly the selected instructions' accesses, in order.
11. A selected instruction's formulas and leftovers are the same as without `--only`.
12. However large the loops, the estimate is what running the whole new order through the cache gives.

## Other rules
- A trace has one access on each line, as `PC KIND ADDRESS [SIZE]`, or is what Valgrind's simulated
  machine prints.
- Enough repetitions are four passes of a loop, so the stride was seen three times running. The user
  can choose another number.
- A swap that can't be shown safe isn't suggested, though its gain is still given. A trace has no
  branches, so a conditional access counts as part of both the iteration before it and the one after.
  That withholds some safe swaps, such as of `if (a[y][x] < 0) a[y][x] = 0`.
- A last line with no newline is named as cut off, even if it's blank, a comment or wrong in some other
  way. An earlier damaged line is named first. An empty trace is accepted.
- An instruction that makes accesses of several kinds or sizes is listed once for each. M is a write.
- Two accesses are to the same address if they share a byte. A size is from 1 to 65,535.
- Formulas are taken modulo 2^64. A triangle's short rows belong to its formula, as long as enough
  of its rows repeat enough by themselves. By default that takes four rows of four or more.
- A range is printed with both ends moving, towards each other or apart, only if the loop that it
  follows then makes its whole sweep within one of its steps. Otherwise one end moves: the one that
  leaves the outer loop the shorter stride.
- A loop goes along the row if its stride isn't zero and its whole sweep fits within one step of the
  innermost loop. A nest is column-wise if it has such a loop. The swap exchanges the innermost loop
  with the one of those that has the shortest stride.
- The second order takes the outer of those two, with the unbroken run of loops just outside it that go
  along the row, and moves them innermost. Both groups keep their own order. Each call of a routine has
  its own run, and the code between that run's passes is checked too.
- Each column-wise instruction that runs in step has its own second order checked, even if it's listed
  under other loops, and any unsafe one withholds the swap.
- A suggestion is about the recovered loops, as the machine ran them, their second order, and the other
  forms below.
- If the second order can't be shown safe, the report says that two of the loops may be one in the
  source. It says so only in place of a suggestion, so any other reason comes first.
- Without `--best`, only the innermost loop is ever swapped. A band (`y in x..x+30`) and `a[y][x][k]`
  with k innermost get their formulas, but aren't column-wise, so `--best` leaves them alone too.
- Where a loop's length follows an outer loop whose printed stride is at least as long as its own, the
  swap and each second order have to be safe with either end of its range moving, in every
  combination. That goes for any call, and for any column-wise instruction that runs in step.
- If the swap or a second order is unsafe only in another form of the loops, the report says that the
  source's loops may differ. Every other reason comes first.
- Code that runs only in the very first or last iteration is taken to stay outside the loops.
- Code at the top or bottom of an outer loop is checked as moving with the first or last iteration
  inside it. It's checked again as a row of its own: all of it in an extra pass of the innermost loop,
  just before the first iteration or just after the last. That's another form of the loops.
- An instruction counts as such code if it runs more often between two passes of an outer loop than it
  ever does between two iterations of the innermost. So it may be conditional, or a shared helper's.
- One verdict covers every call of a routine. There's no suggestion if any call is unsafe, if the
  instruction also made accesses outside such nests (as when a trace is cut off inside a column), or
  if its nests start at different places in one array.
- Instructions that run in step can show different loops, as `gain[y][x % 8]` and `a[y][x]` do. If
  the swap is unsafe for the loops that one of them walks by columns, it's suggested for neither.
- A swap is suggested only if it saves at least 10% of the misses of everything in its loops.
- The estimate leaves out what the loops' instructions do elsewhere in the trace. If it isn't known
  where an instruction is in the loops, it counts only between their first iteration and their last.
- In every estimate, an instruction that runs once in each pass of an outer loop runs again each time
  the new order or tiles come back to that pass: at its top on entering, and at its bottom on leaving.
  That's in each pass of the innermost new loop that's that loop or was outside it. So it's in every
  iteration after two loops are swapped, and in every row of a tile. Only the misses after the change
  count this.
- If it isn't known at which end such an instruction is, it's at the top if it first ran before the
  loops did. One that skips some passes, or runs several times in one, isn't run again.
- The cache has one level, evicts the least recently used line, starts empty and doesn't prefetch.
- A spectrum of 32 readings for each of 512 by 512 pixels, with hits in a quarter of them, takes under
  20 seconds and 1 GB, also with `--best`.
- A mask of bytes doesn't multiply the memory for the other arrays. Checking 3000 by 3000 doubles and
  a mask takes under 500 MB.
- Without `--all`, the report lists every column-wise walk, the 20 busiest instructions, the 5 largest
  pieces of each, and 4 addresses of each irregular piece.

### With `--best`
- The loops that the second order rearranges may move, and those further out stay where they are.
- Instructions that are listed together can have different second orders, as `gain[y][x % 9]` and
  `a[y][x]` do. All of those have to be safe, but the printed formula alone decides which loops may move.
- The second order is printed for the largest call. If another call has a shorter run, it's chosen only
  if it's safe both with that run and with the printed loops moved. A loop with no stride is taken to
  call the routine, and stays.
- The candidates, in order of preference, are the second order, the swap, every other order of those
  loops alphabetically, and tiles of 8, 16, 32 and 64. The other orders are left out if more than four
  loops may move, or if that number differs between calls. After n, loops count in their printed order.
- Tiles are in the swap's two loops. Every loop keeps its place, those two step by N, and two new
  innermost loops run over the tile in the same order. Tiles begin where the printed variables are
  multiples of N, and edges and triangles clip them.
- Each candidate is estimated as a swap is, over everything in the loops that may move. Of those that
  save 10% and can be shown safe, the most preferred within 1.1 times the fewest misses is chosen.
- Nothing is chosen if the swap would be ruled out by an unsafe second order, accesses outside the
  loops, an array walked in parts, or instructions that show the loops differently, whichever reason
  the report gives. Otherwise tiles are always safe.
- A candidate has to be safe in every form of the loops, and nothing is chosen unless each second order
  is too.
- A choice replaces the lines on the swap, and covers every call of a routine. With no choice, those
  lines stay and one more says so. That goes for a suggested swap too, which may save 10% of its own
  loops' misses but not of all the loops that may move.
- The walks keep their order, and `--expand` is unchanged.
- A 3000 by 3000 transpose takes under ten seconds from a file.

### With `--only LOW..HIGH`
- It selects the instructions whose PC is at least LOW and less than HIGH. Each bound is hexadecimal
  and fits in 64 bits, in either case, with or without `0x` or `0X`, and with any leading zeros.
- Any other range, or one whose LOW isn't less than its HIGH, is a wrong option. Of several
  ranges, the last counts.
- The first line, the instructions that are named as walking down columns, "Recovered loops" and
  `--expand` have only the selected instructions. If there are none, the output is an empty trace's.
- It doesn't hide other instructions from the advice. A walk's estimate and verdict are the same as
  without the option, and so cover everything in its loops. The loops' accesses can be more than the
  first line counts, and the reason against a swap can name an instruction that isn't selected.
- The formula that's printed for a walk is that of the first instruction that's named. If its second
  order isn't that of the formula printed without the option, `--best` may choose differently.
- A damaged line is refused, whatever its PC.
