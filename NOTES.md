# Notes

## Open questions
- **What does a trace look like?** SPEC.md doesn't say. The command reads one access on each line,
  as `PC KIND ADDRESS [SIZE]`, and also what Valgrind's simulated machine prints.
- **How many repetitions are enough?** Four passes of a loop, so the stride was seen three times
  running. With three, random data is full of accidental loops. The user can choose another number.

## Rules that must always hold
1. Expanding an instruction's formulas and leftovers gives back its addresses, exactly and in order.
2. A stride is claimed only after enough repetitions.
3. I'm never told to swap two loops if that would reverse a write and another access to the same
   address, whichever instructions made them.
4. I'm never told to swap two loops unless the whole loop body is estimated to gain by it.
5. The trace is read once, so it can come from a pipe, and regular loops aren't kept address by
   address.
6. A damaged trace is refused, with the line's number. It never gives a report that looks complete.
