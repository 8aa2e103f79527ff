// Says where each iteration of a column-wise walk would come if its loops were reordered.
//
// An iteration is one access by the walking instruction. A sweep is one execution of the loops that
// the plan rearranges, and iterations only move within their sweep. An access that the plan doesn't
// apply to is a sweep by itself.
part proofs/schedule

import ./folded { Folded, Piece, piece_is_at_its_offset }
import ./formula { Formula }
import ./loops { Nest }
import ./safety { Pass, is_ahead, loop_at, point_of, runs_first, runs_first_in }
import ./shape { Spot }
import ./sums { dot }
import ./walks { Plan }

// This is more than any number of loops.
pub const new_sweep = Int.max_value()

// The positions leave room for this many more passes of the innermost loop, one at each end.
pub const spare_passes = 2

pub data Iteration {
  position: Int,  // The reordered loops run the iterations by this. Some numbers may be skipped.
  sweep: Int,  // These count from 0.
  restarted: Int,  // How many loops begin again here. It's `new_sweep` at a sweep's start.
  is_reordered: Bool = false,  // Whether it's in a nest that the plan applies to.
  step: Int = 0,  // If so, how many positions later the innermost loop's next pass comes.
}

// Returns the position of the pass that's `shift` on from it, in a numbering that has the spare
// ones.
pub inline fn Iteration.shifted(self, shift: Int) -> Int { @position + (1 + shift) * @step }

pub type Schedule {
  pub readonly plan: Plan,
  current: Iteration = Iteration { position: -1, sweep: -1, restarted: 0 },
  next_piece: Int = 0,
  next_base: Int = 0,  // The first position that's left for later pieces.

  // The rest of the current run, or of a piece that the plan doesn't apply to.
  left: Int = 0,
  pub readonly step: Int = 1,
  reordered: ReorderedNest? = none,
}

// An iteration's position is `base`, plus each loop's variable times its weight.
type ReorderedNest {
  nest: Nest,  // As the plan takes the source to have it.
  depth: Int,  // How many loops a sweep has.
  base: Int,
  weights: List<Int>,
  passes: List<Int>,
  point: List<Int>,
}

// Positions are in the order of the reordered loops.
pub proof fn positions_follow_the_plan(walker: Folded, plan: Plan, first: Pass, second: Pass) {
  require runs_first(walker, plan, first, second), first.shift.abs() <= 1, second.shift.abs() <= 1
  claim position_of_pass(walker, plan, first) < position_of_pass(walker, plan, second)

  prove every at in 0..walker.pieces.size {
    if runs_first_in(walker.pieces[at], plan, first.within(walker, at), second.within(walker, at)) {
      position_of_pass(walker, plan, first) < position_of_pass(walker, plan, second)
    }
  } by {
    (here, there) = (first.within(walker, at), second.within(walker, at))
    position_in_piece(walker, plan, at, here.iteration)
    position_in_piece(walker, plan, at, there.iteration)
    ranks_follow_the_plan(walker.pieces[at], plan, here, there)
  }
}

// Whether it has returned the first `count` of the walker's iterations.
pub spec fn Schedule.is_at(self, walker: Folded, plan: Plan, count: Int) -> Bool {
  @plan == plan and @follows(walker) and @given(walker) == count
}

pub fn Schedule.new(plan: Plan) -> Schedule { Schedule { plan } }

// Returns the iterations in the trace's order, and then none.
pub inline fn Schedule.next(edit self, addresses: Folded) -> Iteration? {
  spec given = (old self).given(addresses)
  claim if (old self).follows(addresses) {
    if result is some(next) {
      given < addresses.addresses().size
        and @is_at(addresses, old @plan, given + 1)
        and next.is_number(addresses, @plan, given)
    } else {
      given == addresses.addresses().size and @is_at(addresses, old @plan, given)
    }
  }

  if @left > 0 {
    @left -= 1
    @begin(@current.position + @step, if @reordered is none { new_sweep } else { 0 })
    proof if (old self).follows(addresses) { goes_along(old self, self, addresses, 1) }
  } else if not @next_run(addresses) {
    if @next_piece == addresses.pieces.size { return none }
    @begin_piece(addresses)
  }

  proof if (old self).follows(addresses) { current_position(self, addresses) }
  @current
}

// Returns how many more iterations the current run has, if the plan applies to it. Each comes
// `step` positions after the one before.
pub fn Schedule.left_in_run(self) -> Int {
  if @reordered is none { 0 } else { @left }
}

// Passes over some of those, and returns the last.
pub fn Schedule.skip(edit self, walker: ProofOnly<Folded>, count: Int) -> ignorable Iteration {
  require 0 <= count <= @left_in_run()
  spec given = (old self).given(walker) + count
  claim if (old self).follows(walker) {
    @is_at(walker, old @plan, given)
      and (given == 0 or result.is_number(walker, @plan, given - 1))
      and given <= walker.addresses().size
  }

  if count > 0 {
    @left -= count
    @begin(@current.position + count * @step, 0)
    proof if (old self).follows(walker) { goes_along(old self, self, walker, count) }
  }

  proof if (old self).follows(walker) and given > 0 { current_position(self, walker) }
  @current
}

inline fn Schedule.begin(edit self, position: Int, restarted: Int) {
  sweep = @current.sweep + Int(restarted == new_sweep)
  @current = Iteration {
    position,
    sweep,
    restarted,
    is_reordered: @reordered is not none,
    step: if @reordered is none { 0 } else { @step },
  }
}

fn Schedule.next_run(edit self, addresses: Folded) -> Bool {
  proved require @left <= 0
  spec given = (old self).given(addresses)
  claim if (old self).follows(addresses) {
    @is_at(addresses, old @plan, given + Int(result))
      and (result or given == addresses.offset(@next_piece))
  }

  edit reordered = @reordered else return false
  :regular(formula) = addresses.pieces[@next_piece - 1] else panic("a nest is a formula")
  level = formula.advance(edit reordered.passes) else return false
  @left = formula.run_at(reordered.passes).count - 1
  position = reordered.run_position()
  @begin(position, if level + 1 < reordered.depth { level + 1 } else { new_sweep })
  proof if (old self).follows(addresses) { goes_to_next_run(old self, self, addresses, level) }
  true
}

fn Schedule.begin_piece(edit self, addresses: Folded) {
  claim if (old self).follows(addresses) {
    @is_at(addresses, old @plan, addresses.offset(old @next_piece) + 1)
  }

  piece = addresses.pieces[@next_piece]
  proof { begins_piece(addresses, @plan, @next_piece) }

  @next_piece += 1
  base = @next_base
  if piece is :regular(formula) and @plan.loops_of(piece) is some((nest, source)) {
    (weights, volume) = weights_in_new_order(nest, source, @plan)
    point = List.filled(nest.loops.size, 0)
    (depth, passes) = (@plan.depth(nest), formula.first_passes())
    var reordered = ReorderedNest { nest: source, depth, base, weights, passes, point }
    (@left, @step, @next_base) = (formula.first.count - 1, weights[weights.size - 1], base + volume)
    position = reordered.run_position()
    proof shape.through_run(formula.shape(), reordered.passes)
    prove reordered.passes == formula.shape().spot(0).passes
    @reordered = reordered
    @begin(position, new_sweep)
  } else {
    size = piece.size()
    (@left, @step, @next_base) = (size - 1, 1, base + size)
    @reordered = none
    @begin(base, new_sweep)
  }
}

fn ReorderedNest.run_position(edit self) -> Int {
  claim result == @base + dot(@weights, @nest.point_in(Spot { passes: @passes }), @nest.loops.size)

  @nest.locate_run(@passes, edit @point)
  var position = @base
  for at, value in @point { position += value * @weights[at] }

  position
}

// A nest's positions begin at `start`, and those along one of the walker's runs are `step` apart.
//
// A visit to a pass of the loop that's `level` loops outside the innermost takes up
// `visit_sizes[level]` positions. The last of those is a whole sweep's.
pub data Grid { start: Int, step: Int, visit_sizes: List<Int> }

// In some of a routine's calls, that loop may be outside the sweep.
pub fn Grid.visit_size(self, level: Int) -> Int { @visit_sizes[min(level, @visit_sizes.size - 1)] }

// Returns a grid for each nest that the plan applies to, in order.
pub fn grids(addresses: Folded, plan: Plan) -> List<Grid> {
  var found = List<Grid>(), schedule = Schedule.new(plan)
  for _ in addresses.pieces {
    schedule.begin_piece(addresses)
    reordered = schedule.reordered else continue

    // A visit lasts for as long as that loop, and each one outside it, stays on its pass.
    count = reordered.nest.loops.size
    sweep_size =
      (schedule.next_base - reordered.base) / reordered.nest.volume(0, count - reordered.depth)
    visit_sizes = List.filled_by(reordered.depth + 1, level => {
      reordered.weights[count - reordered.depth..count - level].min() else sweep_size
    })

    found.push(Grid { start: reordered.base, step: schedule.step, visit_sizes })
  }

  found
}

// Returns all of the nest's loops in the plan's order, outermost first.
pub fn new_order(nest: Nest, plan: Plan) -> List<Int> {
  require 0 <= plan.reach < nest.loops.size
  claim result.size == nest.loops.size
  claim every place, at in result { at == loop_at(nest, plan, place) }
  claim if plan.order is :listed(listed) { listed.size == plan.depth(nest) }

  count = nest.loops.size
  (first, outer) = (count - plan.depth(nest), count - 1 - plan.reach)
  var loops = List.filled_by(count, at => at)
  match plan.order {
    :swap | :wide_swap => loops.swap(outer, count - 1)
    :second | :stretched(_) => loops = loops[..first] + loops[outer + 1..] + loops[first..outer + 1]
    :listed(listed) => {
      if first + listed.size != count { panic("an order lists every loop that may move") }
      loops = loops[..first] + listed.map(at => first + at)
    }
  }

  loops
}

// Numbers the points of the box around `source` in the reordered loops, as digits make a number.
// Returns each loop's weight, and how many points there are.
fn weights_in_new_order(nest: Nest, source: Nest, plan: Plan) -> (List<Int>, Int) {
  require 0 <= plan.reach < nest.loops.size, source.loops.size == nest.loops.size
  claim result.0 == weights_from(nest, source, plan, 0)
    and result.1 == volume_from(nest, source, plan, 0)

  var weights = List.filled(nest.loops.size, 0), volume = 1
  for place, at in reverse new_order(nest, plan) {
    invariant weights == weights_from(nest, source, plan, place)
      and volume == volume_from(nest, source, plan, place)

    weights[at] = volume
    volume *= source.loops[at].extent + if at == nest.loops.size - 1 { spare_passes } else { 0 }
  }

  (weights, volume)
}
