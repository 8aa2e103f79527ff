// Says where each iteration of a column-wise walk would come if its loops were reordered.
//
// An iteration is one access by the walking instruction. A sweep is one execution of the loops that
// the plan rearranges, and iterations only move within their sweep. An access that the plan doesn't
// apply to is a sweep by itself.
part proofs/schedule

import ./folded { Folded, Piece, piece_is_at_its_offset }
import ./formula { Formula }
import ./loops { Nest, are_in_one_sweep }
import ./shape { Spot }
import ./sums { dot }
import ./tiles { Side }
import ./walks { Plan }

// This is more than any number of loops.
pub const new_sweep = Int.max_value()

// The positions leave room for this many more passes of the innermost loop, one at each end.
pub const spare_passes = 2

pub data Iteration {
  position: Int,  // The reordered loops run the iterations by this. Some numbers may be skipped.
  sweep: Int,  // These count from 0.
  restarted: Int,  // How many loops begin again here. It's `new_sweep` at a sweep's start.
  is_reordered: Bool = false,  // Whether it's in a nest that the plan applies to.
  step: Int = 0,  // If so, how many positions later the innermost loop's next pass comes.
}

// Returns the position of the pass that's `shift` on from it, in a numbering that has the spare
// ones.
pub inline fn Iteration.shifted(self, shift: Int) -> Int { @position + (1 + shift) * @step }

// A pass of the innermost loop: an iteration's own, or with a shift of -1 or 1, the one just before
// or just after it.
pub spec data Pass { iteration: Int, shift: Int = 0 }

pub type Schedule {
  pub readonly plan: Plan,
  current: Iteration = Iteration { position: -1, sweep: -1, restarted: 0 },
  next_piece: Int = 0,
  next_base: Int = 0,  // The first position that's left for later pieces.

  // The rest of the current run, or of a piece that the plan doesn't apply to.
  left: Int = 0,
  pub readonly step: Int = 1,
  reordered: ReorderedNest? = none,
}

// An iteration's position is `base`, plus each loop's variable times its weight.
type ReorderedNest {
  nest: Nest,  // As the plan takes the source to have it.
  depth: Int,  // How many loops a sweep has.
  base: Int,
  weights: List<Int>,
  passes: List<Int>,
  point: List<Int>,
}

// The values of the source's variables in a pass.
spec fn point_of(source: Nest, formula: Formula, pass: Pass) -> [Int] {
  require source.loops.size > 0

  point = source.point_at(formula, pass.iteration)
  point.with_item_at(point.size - 1, point[point.size - 1] + pass.shift)
}

// The same pass, counted from the start of one of the walker's pieces.
pub spec fn Pass.within(self, walker: Folded, at: Int) -> Pass {
  require 0 <= at < walker.pieces.size

  Pass { ..self, iteration: @iteration - walker.offset(at) }
}

spec fn share_a_sweep(nest: Nest, formula: Formula, plan: Plan, first: Pass, second: Pass) -> Bool {
  require 0 <= plan.reach < nest.loops.size

  0 <= min(first.iteration, second.iteration)
    and max(first.iteration, second.iteration) < formula.addresses().size
    and are_in_one_sweep(formula, plan.depth(nest) - 1, first.iteration, second.iteration)
}

// Which loop comes at that place in the new order. The outermost is 0.
spec fn loop_at(nest: Nest, plan: Plan, place: Int) -> Int {
  require 0 <= plan.reach < nest.loops.size

  (first, last) = (nest.loops.size - plan.depth(nest), nest.loops.size - 1)
  outer = last - plan.reach
  match plan.order {
    :swap | :wide_swap => if place == last { outer } else if place == outer { last } else { place }
    :second | :stretched(_) if place < first => place
    :second | :stretched(_) if place < first + plan.reach => outer + 1 + (place - first)
    :second | :stretched(_) => place - plan.reach
    :listed(loops) if loops.size == plan.depth(nest) and first <= place <= last =>
      first + loops[place - first]
    :listed(_) => place
  }
}

// Whether two points first differ at that place in the new order, and `first` is the lower there.
spec fn is_ahead(nest: Nest, plan: Plan, first: [Int], second: [Int], place: Int) -> Bool {
  require 0 <= plan.reach < nest.loops.size

  (every outer in 0..place {
    first.get(loop_at(nest, plan, outer)) == second.get(loop_at(nest, plan, outer))
  })
    and (first.get(loop_at(nest, plan, place)) else 0)
      < (second.get(loop_at(nest, plan, place)) else 0)
}

pub spec fn runs_first_in(piece: Piece, plan: Plan, first: Pass, second: Pass) -> Bool {
  :regular(formula) = piece else return false
  (nest, source) = plan.loops_of(piece) else return false
  (here, there) = (point_of(source, formula, first), point_of(source, formula, second))
  share_a_sweep(nest, formula, plan, first, second)
    and any place in 0..nest.loops.size { is_ahead(nest, plan, here, there, place) }
}

// Whether two passes are in one sweep, and the reordered loops would come to `first` before
// `second`. The walker's iterations are numbered in the trace's order.
pub spec fn runs_first(walker: Folded, plan: Plan, first: Pass, second: Pass) -> Bool {
  opaque

  any at in 0..walker.pieces.size {
    runs_first_in(walker.pieces[at], plan, first.within(walker, at), second.within(walker, at))
  }
}

// A point's variables in the tiled loops, outermost first. The swap's two count tiles.
spec fn in_tiles(point: [Int], reach: Int, side: Side) -> [Int] {
  require 1 <= reach < point.size

  (outer, inner) = (point.size - 1 - reach, point.size - 1)
  range_list(0, point.size)
      .map(at => if at == outer or at == inner { point[at].floor_div(side) } else { point[at] })
    + [point[outer], point[inner]]
}

// Whether two points first differ at that place, and `first` is the lower there.
spec fn is_lower(first: [Int], second: [Int], place: Int) -> Bool {
  (every outer in 0..place { first.get(outer) == second.get(outer) })
    and (first.get(place) else 0) < (second.get(place) else 0)
}

spec fn tiles_reverse_in(piece: Piece, plan: Plan, side: Side, first: Pass, second: Pass) -> Bool {
  :regular(formula) = piece else return false
  (nest, source) = plan.loops_of(piece) else return false
  (here, there) = (point_of(source, formula, first), point_of(source, formula, second))
  share_a_sweep(nest, formula, plan, first, second)
    and (any place in 0..here.size { is_lower(there, here, place) })
    and any place in 0..here.size + 2 {
      is_lower(in_tiles(here, plan.reach, side), in_tiles(there, plan.reach, side), place)
    }
}

// Whether two passes are in one sweep, and tiles would come to `first` before `second` though the
// loops as they are come to it later.
pub spec fn tiles_reverse(
  walker: Folded,
  plan: Plan,
  side: Side,
  first: Pass,
  second: Pass,
) -> Bool {
  opaque

  any at in 0..walker.pieces.size {
    tiles_reverse_in(
      walker.pieces[at],
      plan,
      side,
      first.within(walker, at),
      second.within(walker, at),
    )
  }
}

// Positions are in the order of the reordered loops.
pub proof fn positions_follow_the_plan(walker: Folded, plan: Plan, first: Pass, second: Pass) {
  require runs_first(walker, plan, first, second), first.shift.abs() <= 1, second.shift.abs() <= 1
  claim first.position(walker, plan) < second.position(walker, plan)

  prove every at in 0..walker.pieces.size {
    if runs_first_in(walker.pieces[at], plan, first.within(walker, at), second.within(walker, at)) {
      first.position(walker, plan) < second.position(walker, plan)
    }
  } by {
    (here, there) = (first.within(walker, at), second.within(walker, at))
    position_in_piece(walker, plan, at, here.iteration)
    position_in_piece(walker, plan, at, there.iteration)
    ranks_follow_the_plan(walker.pieces[at], plan, here, there)
  }
}

// Whether it has returned the first `count` of the walker's iterations.
pub spec fn Schedule.is_at(self, walker: Folded, plan: Plan, count: Int) -> Bool {
  @plan == plan and @follows(walker) and @given(walker) == count
}

pub fn Schedule.new(plan: Plan) -> Schedule { Schedule { plan } }

// Returns the iterations in the trace's order, and then none.
pub inline fn Schedule.next(edit self, addresses: Folded) -> Iteration? {
  spec given = (old self).given(addresses)
  claim if (old self).follows(addresses) {
    if result is some(next) {
      given < addresses.addresses().size
        and @is_at(addresses, old @plan, given + 1)
        and next.is_number(addresses, @plan, given)
    } else {
      given == addresses.addresses().size and @is_at(addresses, old @plan, given)
    }
  }

  if @left > 0 {
    @left -= 1
    @begin(@current.position + @step, if @reordered is none { new_sweep } else { 0 })
    proof if (old self).follows(addresses) { goes_along(old self, self, addresses, 1) }
  } else if not @next_run(addresses) {
    if @next_piece == addresses.pieces.size { return none }
    @begin_piece(addresses)
  }

  proof if (old self).follows(addresses) { current_position(self, addresses) }
  @current
}

// Returns how many more iterations the current run has, if the plan applies to it. Each comes
// `step` positions after the one before.
pub fn Schedule.left_in_run(self) -> Int {
  if @reordered is none { 0 } else { @left }
}

// Passes over some of those, and returns the last.
pub fn Schedule.skip(edit self, walker: ProofOnly<Folded>, count: Int) -> ignorable Iteration {
  require 0 <= count <= @left_in_run()
  spec given = (old self).given(walker) + count
  claim if (old self).follows(walker) {
    @is_at(walker, old @plan, given)
      and (given == 0 or result.is_number(walker, @plan, given - 1))
      and given <= walker.addresses().size
  }

  if count > 0 {
    @left -= count
    @begin(@current.position + count * @step, 0)
    proof if (old self).follows(walker) { goes_along(old self, self, walker, count) }
  }

  proof if (old self).follows(walker) and given > 0 { current_position(self, walker) }
  @current
}

inline fn Schedule.begin(edit self, position: Int, restarted: Int) {
  sweep = @current.sweep + Int(restarted == new_sweep)
  @current = Iteration {
    position,
    sweep,
    restarted,
    is_reordered: @reordered is not none,
    step: if @reordered is none { 0 } else { @step },
  }
}

fn Schedule.next_run(edit self, addresses: Folded) -> Bool {
  proved require @left <= 0
  spec given = (old self).given(addresses)
  claim if (old self).follows(addresses) {
    @is_at(addresses, old @plan, given + Int(result))
      and (result or given == addresses.offset(@next_piece))
  }

  edit reordered = @reordered else return false
  :regular(formula) = addresses.pieces[@next_piece - 1] else panic("a nest is a formula")
  level = formula.advance(edit reordered.passes) else return false
  @left = formula.run_at(reordered.passes).count - 1
  position = reordered.run_position()
  @begin(position, if level + 1 < reordered.depth { level + 1 } else { new_sweep })
  proof if (old self).follows(addresses) { goes_to_next_run(old self, self, addresses, level) }
  true
}

fn Schedule.begin_piece(edit self, addresses: Folded) {
  claim if (old self).follows(addresses) {
    @is_at(addresses, old @plan, addresses.offset(old @next_piece) + 1)
  }

  piece = addresses.pieces[@next_piece]
  proof { begins_piece(addresses, @plan, @next_piece) }

  @next_piece += 1
  base = @next_base
  if piece is :regular(formula) and @plan.loops_of(piece) is some((nest, source)) {
    (weights, volume) = weights_in_new_order(nest, source, @plan)
    point = List.filled(nest.loops.size, 0)
    (depth, passes) = (@plan.depth(nest), formula.first_passes())
    var reordered = ReorderedNest { nest: source, depth, base, weights, passes, point }
    (@left, @step, @next_base) = (formula.first.count - 1, weights[weights.size - 1], base + volume)
    position = reordered.run_position()
    proof shape.through_run(formula.shape(), reordered.passes)
    prove reordered.passes == formula.shape().spot(0).passes
    @reordered = reordered
    @begin(position, new_sweep)
  } else {
    size = piece.size()
    (@left, @step, @next_base) = (size - 1, 1, base + size)
    @reordered = none
    @begin(base, new_sweep)
  }
}

fn ReorderedNest.run_position(edit self) -> Int {
  claim result == @base + dot(@weights, @nest.point_in(Spot { passes: @passes }), @nest.loops.size)

  @nest.locate_run(@passes, edit @point)
  var position = @base
  for at, value in @point {
    invariant position == @base + dot(@weights, @point, at)

    position += value * @weights[at]
  }

  position
}

// A nest's positions begin at `start`, and those along one of the walker's runs are `step` apart.
//
// A visit to a pass of the loop that's `level` loops outside the innermost takes up
// `visit_sizes[level]` positions. The last of those is a whole sweep's.
pub data Grid { start: Int, step: Int, visit_sizes: List<Int> }

// In some of a routine's calls, that loop may be outside the sweep.
pub fn Grid.visit_size(self, level: Int) -> Int { @visit_sizes[min(level, @visit_sizes.size - 1)] }

// Returns a grid for each nest that the plan applies to, in order.
pub fn grids(addresses: Folded, plan: Plan) -> List<Grid> {
  var found = List<Grid>(), schedule = Schedule.new(plan)
  for _ in addresses.pieces {
    schedule.begin_piece(addresses)
    reordered = schedule.reordered else continue

    // A visit lasts for as long as that loop, and each one outside it, stays on its pass.
    count = reordered.nest.loops.size
    sweep_size =
      (schedule.next_base - reordered.base) / reordered.nest.volume(0, count - reordered.depth)
    visit_sizes = List.filled_by(reordered.depth + 1, level => {
      reordered.weights[count - reordered.depth..count - level].min() else sweep_size
    })

    found.push(Grid { start: reordered.base, step: schedule.step, visit_sizes })
  }

  found
}

// Returns all of the nest's loops in the plan's order, outermost first.
pub fn new_order(nest: Nest, plan: Plan) -> List<Int> {
  require 0 <= plan.reach < nest.loops.size
  claim result.size == nest.loops.size
  claim every place, at in result { at == loop_at(nest, plan, place) }
  claim if plan.order is :listed(listed) { listed.size == plan.depth(nest) }

  count = nest.loops.size
  (first, outer) = (count - plan.depth(nest), count - 1 - plan.reach)
  var loops = List.filled_by(count, at => at)
  match plan.order {
    :swap | :wide_swap => loops.swap(outer, count - 1)
    :second | :stretched(_) => loops = loops[..first] + loops[outer + 1..] + loops[first..outer + 1]
    :listed(listed) => {
      if first + listed.size != count { panic("an order lists every loop that may move") }
      loops = loops[..first] + listed.map(at => first + at)
    }
  }

  loops
}

// Numbers the points of the box around `source` in the reordered loops, as digits make a number.
// Returns each loop's weight, and how many points there are.
fn weights_in_new_order(nest: Nest, source: Nest, plan: Plan) -> (List<Int>, Int) {
  require 0 <= plan.reach < nest.loops.size, source.loops.size == nest.loops.size
  claim result.0 == weights_from(nest, source, plan, 0)
    and result.1 == volume_from(nest, source, plan, 0)

  var weights = List.filled(nest.loops.size, 0), volume = 1
  for place, at in reverse new_order(nest, plan) {
    invariant weights == weights_from(nest, source, plan, place)
      and volume == volume_from(nest, source, plan, place)

    weights[at] = volume
    volume *= source.loops[at].extent + if at == nest.loops.size - 1 { spare_passes } else { 0 }
  }

  (weights, volume)
}
