// Finds the instructions that walk down the columns of an array that's stored by rows.
import ./folded { Folded, Piece }
import ./forms { Form }
import ./formula { Formula, Span, distance, moved }
import ./loops { Nest, Pair }
import ./schedule
import ./shape { are_real }

// The swap exchanges the innermost loop with the one that's `reach` loops further out.
pub data Walk {
  reach: Int,
  largest: Nest,
  accesses: Int,  // How many of the instruction's accesses are in nests that the swap applies to.

  // Whether two of those nests share an array, and so may be parts of one execution of the loops.
  is_fragmented: Bool,
  second_depths: List<Int>,  // How many loops the second order rearranges, in each of those nests.
  open_pairs: List<Pair>,    // In any of those nests.
}

// Whether its second order is anything but the swap, which is all that it can be for two loops.
pub fn Walk.has_second_order(self) -> Bool { @second_depths.any(depth => depth > 2) }

// Returns the printed loops in that order, outermost first.
pub fn Walk.loops_in(self, order: Order) -> List<Int> {
  schedule.new_order(@largest, Plan { reach: @reach, order })
}

// Whether two instructions that run in step see the same loops, and want the same two swapped.
pub fn Walk.moves_with(self, other: Walk) -> Bool {
  @reach == other.reach and @accesses == other.accesses and @largest.has_bounds_of(other.largest)
}

pub fn Walk.has_second_order_of(self, other: Walk) -> Bool {
  @moves_with(other) and @second_depths == other.second_depths
}

// Whether a loop moves, and makes its whole sweep within one step of the innermost.
fn goes_along_row(nest: Nest, at: Int) -> Bool {
  require 0 <= at < nest.loops.size

  nest.fits_in_a_step(at, nest.loops.size - 1)
}

// A nest is column-wise if some outer loop goes along the row. This returns how far out that loop
// is, choosing the shortest stride if there are several.
pub fn swap_reach(nest: Nest) -> Int? {
  claim if result is some(reach) { 1 <= reach < nest.loops.size }

  innermost = nest.loops.size - 1
  outward = List.filled_by(innermost, at => innermost - 1 - at)
  along_row = outward.filter(at => goes_along_row(nest, at))

  innermost - try along_row.min_by(at => distance(nest.loops[at].stride))
}

// A new order for the nests whose swap has that reach, and the form that their source is taken to
// have.
//
// A loop that skips columns or rows looks like two, so swapping the source's loops may not be the
// swap of the recovered ones. The second order takes the outer of the two loops, with the unbroken
// chain of loops just outside it that go along the row, and moves those innermost.
pub data Plan { reach: Int, order: Order = :swap, form: Form = Form {} }

// The loops that the second order rearranges are those that may move. Every order but `swap` takes
// in all of them, along with the code between their passes.
pub type Order =
  | swap
  | second
  | wide_swap            // The same two loops change places as in the swap.
  | listed(Arrangement)  // It's only for nests in which just that many loops may move.

  // The second order, with its chain stretched until it rearranges that many loops, if the nest has
  // them. A loop with no stride only does the walk again, and ends the chain.
  | stretched(Int)

// Some loops in a new order, outermost first. They're numbered from 0 in their old order.
pub type Arrangement = List<Int> where is_arrangement(it)

fn is_arrangement(loops: [Int]) -> Bool {
  every place, at in loops {
    0 <= at < loops.size and loops.find(at) == place and loops.has(place)
  }
}

// Returns how many of the nest's innermost loops the plan rearranges.
pub fn Plan.depth(self, nest: Nest) -> Int {
  require 0 <= @reach < nest.loops.size

  @order.depth(nest, @reach)
}

fn Order.depth(self, nest: Nest, reach: Int) -> Int {
  require 0 <= reach < nest.loops.size
  claim never panics
  claim terminates
  spec first = nest.loops.size - result
  claim reach < result <= nest.loops.size
  claim match self {
    :swap => result == reach + 1
    :stretched(depth) => result >= depth or first == 0 or nest.loops[first - 1].stride == 0
    else => (first == 0 or not goes_along_row(nest, first - 1))
      and every at in first..nest.loops.size - 1 - reach { goes_along_row(nest, at) }
  }

  var outermost = nest.loops.size - 1 - reach
  while self is not :swap and outermost > 0 and goes_along_row(nest, outermost - 1) {
    outermost -= 1
  }

  while self is :stretched(depth)
      and nest.loops.size - outermost < depth
      and outermost > 0
      and nest.loops[outermost - 1].stride != 0 {
    outermost -= 1
  }

  nest.loops.size - outermost
}

// Returns the piece's loops, if it's a column-wise nest.
pub fn column_wise(piece: Piece) -> (Nest, Int)? {
  claim if result is some((nest, reach)) {
    piece is :regular(formula)
      and 1 <= reach < nest.loops.size
      and nest.loops.size == formula.outer.size + 1
      and (nest.describes(formula) or not are_real(formula.addresses()))
  }

  :regular(formula) = piece else return none
  if formula.outer.is_empty() { return none }

  nest = Nest.of(formula)
  reach = try swap_reach(nest)
  (nest, reach)
}

// Returns the piece's loops if the plan applies to it: first as they're printed, which decides
// which of them move, and then as the plan takes the source to have them.
pub fn Plan.loops_of(self, piece: Piece) -> (Nest, Nest)? {
  claim if result is some((printed, source)) {
    column_wise(piece) == (printed, @reach)
      and piece is :regular(formula)
      and 1 <= @reach < printed.loops.size
      and printed.loops.size == formula.outer.size + 1
      and source.loops.size == printed.loops.size
      and (source.describes(formula) or not are_real(formula.addresses()))
  }

  (nest, reach) = try column_wise(piece)
  :regular(formula) = piece else return none
  if reach != @reach { return none }

  source = nest.with_flipped(formula, @form.flipped)
  (nest, source)
}

// The largest of an instruction's column-wise nests decides which swap is considered.
pub fn find(addresses: Folded) -> Walk? {
  candidates = addresses.pieces.filter(piece => column_wise(piece) is not none)
  (largest, reach) = try column_wise(try candidates.max_by(piece => piece.size()))
  var accesses = 0, areas = List<Area>(), second_depths = List<Int>(), open_pairs = List<Pair>()
  for piece in candidates {
    if piece is :regular(formula) and column_wise(piece) is some((nest, own)) and own == reach {
      accesses += formula.size()
      areas.push(Area { span: span_of(formula), start: formula.first.start })
      second_depths.push(Plan { reach, order: :second }.depth(nest))
      for pair in nest.open_pairs() { open_pairs.push_unique(pair) }
    }
  }

  is_fragmented = any_interleave(areas)
  Walk { reach, largest, accesses, is_fragmented, second_depths, open_pairs }
}

fn span_of(formula: Formula) -> Span {
  var span = Span { low: u64.max_value(), high: 0 }
  formula.each_run((run, _) => {
    last = moved(run.start, run.stride, run.count - 1)
    span.low = min(span.low, min(run.start, last))
    span.high = max(span.high, max(run.start, last))
  })

  span
}

// The memory that a nest goes over, and the address that it comes to first.
data Area { span: Span, start: u64 }

// Nests that start at the same address and go as low are the same walk done again, and don't count.
fn any_interleave(take areas: List<Area>) -> Bool {
  areas.sort_by(area => (area.span.low, area.span.high))
  for at in 1..areas.size {
    (lower, upper) = (areas[at - 1], areas[at])
    is_done_again = lower.start == upper.start and lower.span.low == upper.span.low
    if not is_done_again and not lower.span.is_apart_from(upper.span) { return true }
  }

  false
}
