// What each iteration's position is, and why a Schedule gives those.
part of schedule

// The inverse of `loop_at`.
pub spec fn place_of(nest: Nest, plan: Plan, at: Int) -> Int {
  require 0 <= plan.reach < nest.loops.size

  (first, outer) = (nest.loops.size - plan.depth(nest), nest.loops.size - 1 - plan.reach)
  match plan.order {
    :swap | :wide_swap => loop_at(nest, plan, at)
    :second | :stretched(_) if at < first => at
    :second | :stretched(_) if at <= outer => at + plan.reach
    :second | :stretched(_) => first + (at - outer - 1)
    :listed(loops) if loops.size == plan.depth(nest) and loops.find(at - first) is some(place) =>
      first + place
    :listed(_) => at
  }
}

// How many values a loop has room for.
spec fn room_of(source: Nest, at: Int) -> Int {
  (source.loops.get(at)?.extent else 0) + if at == source.loops.size - 1 { spare_passes } else { 0 }
}

spec fn has_room_for(source: Nest, point: [Int]) -> Bool {
  point.size == source.loops.size
    and every at in 0..point.size { 0 <= point[at] < room_of(source, at) }
}

// How many points the loops from that place in have, in the new order.
spec fn volume_from(nest: Nest, source: Nest, plan: Plan, place: Int) -> Int {
  opaque

  require 0 <= plan.reach < nest.loops.size
  decreases nest.loops.size - place

  if place >= nest.loops.size { return 1 }
  volume_from(nest, source, plan, place + 1) * room_of(source, loop_at(nest, plan, place))
}

spec fn weight_of(nest: Nest, source: Nest, plan: Plan, from: Int, at: Int) -> Int {
  require 0 <= plan.reach < nest.loops.size

  place = place_of(nest, plan, at)
  if place >= from { volume_from(nest, source, plan, place + 1) } else { 0 }
}

spec fn weights_from(nest: Nest, source: Nest, plan: Plan, place: Int) -> [Int] {
  opaque

  require 0 <= plan.reach < nest.loops.size
  claim result.size == nest.loops.size
    and every at in 0..result.size { result[at] == weight_of(nest, source, plan, place, at) }

  range_list(0, nest.loops.size).map(at => weight_of(nest, source, plan, place, at))
}

spec fn rank_from(nest: Nest, source: Nest, plan: Plan, place: Int, point: [Int]) -> Int {
  require 0 <= plan.reach < nest.loops.size

  dot(weights_from(nest, source, plan, place), point, nest.loops.size)
}

proof fn rank_is_a_number(nest: Nest, source: Nest, plan: Plan, place: Int, point: [Int]) {
  require 0 <= plan.reach < nest.loops.size, 0 <= place <= nest.loops.size
  require source.loops.size == nest.loops.size, has_room_for(source, point)
  decreases nest.loops.size - place
  claim 0 <= rank_from(nest, source, plan, place, point) < volume_from(nest, source, plan, place)
  claim if place < nest.loops.size {
    rank_from(nest, source, plan, place, point)
      == rank_from(nest, source, plan, place + 1, point)
        + volume_from(nest, source, plan, place + 1) * point[loop_at(nest, plan, place)]
  }

  if place < nest.loops.size {
    (at, weight) = (loop_at(nest, plan, place), volume_from(nest, source, plan, place + 1))
    rank_is_a_number(nest, source, plan, place + 1, point)
    sums.one_factor_differs(
      weights_from(nest, source, plan, place + 1),
      weights_from(nest, source, plan, place),
      at,
      point,
      nest.loops.size,
    )
    prove 0 <= weight * point[at] <= weight * (room_of(source, at) - 1)
  }
}

proof fn ahead_ranks_lower(
  nest: Nest,
  source: Nest,
  plan: Plan,
  first: [Int],
  second: [Int],
  place: Int,
  from: Int,
) {
  require 0 <= plan.reach < nest.loops.size, 0 <= from <= place < nest.loops.size
  require source.loops.size == nest.loops.size,
    has_room_for(source, first),
    has_room_for(source, second)
  require is_ahead(nest, plan, first, second, place)
  decreases place - from
  claim rank_from(nest, source, plan, from, first) < rank_from(nest, source, plan, from, second)

  rank_is_a_number(nest, source, plan, from, first)
  rank_is_a_number(nest, source, plan, from, second)
  if from < place {
    ahead_ranks_lower(nest, source, plan, first, second, place, from + 1)
  } else {
    rank_is_a_number(nest, source, plan, from + 1, first)
    rank_is_a_number(nest, source, plan, from + 1, second)
  }
}

// An iteration's position, counted from its piece's first.
spec fn rank_in(piece: Piece, plan: Plan, number: Int) -> Int {
  :regular(formula) = piece else return number
  (nest, source) = plan.loops_of(piece) else return number
  rank_from(nest, source, plan, 0, source.point_at(formula, number))
}

spec fn step_in(piece: Piece, plan: Plan) -> Int {
  (nest, source) = plan.loops_of(piece) else return 0
  weights_from(nest, source, plan, 0)[nest.loops.size - 1]
}

spec fn rank_of_pass(piece: Piece, plan: Plan, pass: Pass) -> Int {
  rank_in(piece, plan, pass.iteration) + (1 + pass.shift) * step_in(piece, plan)
}

// A pass's point, once the innermost loop counts from the spare pass before its first.
spec fn point_in_room(source: Nest, formula: Formula, pass: Pass) -> [Int] {
  require source.loops.size > 0

  point_of(source, formula, Pass { ..pass, shift: pass.shift + 1 })
}

proof fn pass_ranks_as_its_point(
  nest: Nest,
  source: Nest,
  formula: Formula,
  plan: Plan,
  pass: Pass,
) {
  require plan.loops_of(:regular(formula)) == (nest, source), shape.are_real(formula.addresses())
  require 0 <= pass.iteration < formula.addresses().size, pass.shift.abs() <= 1

  spec point = point_in_room(source, formula, pass)
  claim has_room_for(source, point)
  claim rank_of_pass(:regular(formula), plan, pass) == rank_from(nest, source, plan, 0, point)

  (own, count) = (source.point_at(formula, pass.iteration), nest.loops.size)
  sums.one_value_differs(weights_from(nest, source, plan, 0), own, point, count - 1, count)
}

proof fn ranks_follow_the_plan(piece: Piece, plan: Plan, first: Pass, second: Pass) {
  require runs_first_in(piece, plan, first, second), first.shift.abs() <= 1, second.shift.abs() <= 1
  require piece is :regular(formula) and shape.are_real(formula.addresses())
  claim rank_of_pass(piece, plan, first) < rank_of_pass(piece, plan, second)

  if piece is :regular(formula) and plan.loops_of(piece) is some((nest, source)) {
    (here, there) = (point_in_room(source, formula, first), point_in_room(source, formula, second))
    pass_ranks_as_its_point(nest, source, formula, plan, first)
    pass_ranks_as_its_point(nest, source, formula, plan, second)
    prove every place in 0..nest.loops.size {
      if is_ahead(
        nest,
        plan,
        point_of(source, formula, first),
        point_of(source, formula, second),
        place,
      ) {
        rank_from(nest, source, plan, 0, here) < rank_from(nest, source, plan, 0, there)
      }
    } by {
      ahead_ranks_lower(nest, source, plan, here, there, place, 0)
    }
  }
}

// How many positions a piece of that size takes up.
spec fn room_for(piece: Piece, plan: Plan, size: Int) -> Int {
  (nest, source) = plan.loops_of(piece) else return size
  volume_from(nest, source, plan, 0)
}

// The first position that's left for a piece.
spec fn base_of(walker: Folded, plan: Plan, at: Int) -> Int {
  opaque

  decreases at

  earlier = walker.pieces.get(at - 1) else return 0
  base_of(walker, plan, at - 1) + room_for(earlier, plan, walker.offset(at) - walker.offset(at - 1))
}

// The piece that has an iteration, if it's among the first `count`.
spec fn piece_of(walker: Folded, iteration: Int, count: Int) -> Int {
  opaque

  decreases count

  if count <= 0 or iteration >= walker.offset(count - 1) {
    count - 1
  } else {
    piece_of(walker, iteration, count - 1)
  }
}

spec fn position_of(walker: Folded, plan: Plan, iteration: Int) -> Int {
  opaque

  at = piece_of(walker, iteration, walker.pieces.size)
  piece = walker.pieces.get(at) else return 0
  base_of(walker, plan, at) + rank_in(piece, plan, iteration - walker.offset(at))
}

spec fn step_of(walker: Folded, plan: Plan, iteration: Int) -> Int {
  opaque

  piece = walker.pieces.get(piece_of(walker, iteration, walker.pieces.size)) else return 0
  step_in(piece, plan)
}

// Whether it's the walker's iteration that has that many before it.
pub spec fn Iteration.is_number(self, walker: Folded, plan: Plan, number: Int) -> Bool {
  @position == position_of(walker, plan, number) and @step == step_of(walker, plan, number)
}

pub spec fn position_of_pass(walker: Folded, plan: Plan, pass: Pass) -> Int {
  position_of(walker, plan, pass.iteration)
    + (1 + pass.shift) * step_of(walker, plan, pass.iteration)
}

proof fn finds_piece(walker: Folded, iteration: Int, at: Int, count: Int) {
  require 0 <= at < count <= walker.pieces.size,
    walker.offset(at) <= iteration < walker.offset(at + 1)
  decreases count
  claim piece_of(walker, iteration, count) == at and iteration < walker.offset(count)

  if at + 1 < count { finds_piece(walker, iteration, at, count - 1) }
}

proof fn position_in_piece(walker: Folded, plan: Plan, at: Int, number: Int) {
  require 0 <= at < walker.pieces.size, 0 <= number < walker.offset(at + 1) - walker.offset(at)
  claim position_of(walker, plan, walker.offset(at) + number)
    == base_of(walker, plan, at) + rank_in(walker.pieces[at], plan, number)
  claim step_of(walker, plan, walker.offset(at) + number) == step_in(walker.pieces[at], plan)

  finds_piece(walker, walker.offset(at) + number, at, walker.pieces.size)
}

pub spec fn Schedule.given(self, walker: Folded) -> Int {
  if @reordered is some(reordered)
      and walker.pieces.get(@next_piece - 1) is some(:regular(formula)) {
    walker.offset(@next_piece - 1) + formula.shape().run_end(reordered.passes) - @left
  } else {
    walker.offset(@next_piece) - @left
  }
}

// How many of its piece's iterations came before the current one.
spec fn Schedule.number(self, walker: Folded) -> Int {
  @given(walker) - 1 - walker.offset(@next_piece - 1)
}

pub spec fn Schedule.follows(self, walker: Folded) -> Bool {
  opaque

  claim if result { @given(walker) >= 0 }

  if @next_base != base_of(walker, @plan, @next_piece) { return false }
  piece = walker.pieces.get(@next_piece - 1)
    else return @next_piece == 0 and @left == 0 and @reordered is none
  (base, number) = (base_of(walker, @plan, @next_piece - 1), @number(walker))
  if @left < 0 or number < 0 or @current.position != base + rank_in(piece, @plan, number) {
    return false
  }

  if @current.step != step_in(piece, @plan) { return false }

  reordered = @reordered else return @plan.loops_of(piece) is none and @step == 1
  :regular(formula) = piece else return false
  (nest, source) = @plan.loops_of(piece) else return false
  spot = formula.shape().spot(number)
  reordered.nest == source
    and reordered.base == base
    and reordered.weights == weights_from(nest, reordered.nest, @plan, 0)
    and reordered.weights.last() == @step
    and formula.shape().reaches(spot.passes)
    and formula.shape().has_run(spot.passes)
    and formula.shape().run_end(spot.passes) <= formula.addresses().size
    and reordered.passes == spot.passes
    and spot.at + @left + 1 == formula.shape().run(spot.passes).count
}

proof fn current_position(schedule: Schedule, walker: Folded) {
  require schedule.follows(walker), schedule.given(walker) > 0
  claim schedule.given(walker) <= walker.addresses().size
  claim schedule.current.is_number(walker, schedule.plan, schedule.given(walker) - 1)

  piece_is_at_its_offset(walker, schedule.next_piece - 1)
  position_in_piece(walker, schedule.plan, schedule.next_piece - 1, schedule.number(walker))
}

proof fn goes_along(before: Schedule, after: Schedule, walker: Folded, count: Int) {
  require before.follows(walker),
    0 < count <= before.left,
    after == Schedule { ..before, left: after.left, current: after.current }
  require after.left == before.left - count,
    after.current.position == before.current.position + count * before.step
  require after.current.step == if before.reordered is none { 0 } else { before.step }
  claim after.follows(walker)

  unfold before.follows(walker)
  if before.reordered is some(reordered)
      and walker.pieces[before.next_piece - 1] is :regular(formula) {
    (nest, number) = (reordered.nest, before.number(walker))
    shape.further_along_run(formula.shape(), number, count)
    loops.along_run(nest, formula.shape().spot(number))
    sums.one_value_differs(
      reordered.weights,
      nest.point_at(formula, number),
      nest.point_at(formula, number + count),
      nest.loops.size - 1,
      nest.loops.size,
    )
    (here, there) = (nest.point_at(formula, number), nest.point_at(formula, number + count))
    prove dot(reordered.weights, there, nest.loops.size)
      == dot(reordered.weights, here, nest.loops.size) + count * before.step
  }
}

proof fn goes_to_next_run(before: Schedule, after: Schedule, walker: Folded, level: Int) {
  require before.follows(walker),
    before.left == 0,
    after
      == Schedule { ..before, left: after.left, current: after.current, reordered: after.reordered }
  require before.reordered is some(was)
    and after.reordered is some(now)
    and walker.pieces.get(before.next_piece - 1) is some(:regular(formula))
    and now == ReorderedNest { ..was, passes: now.passes, point: now.point }
    and formula.shape().advances(was.passes, now.passes, level)
    and after.current.step == before.step
    and after.left == formula.shape().run(now.passes).count - 1
    and after.current.position
      == now.base
        + dot(now.weights, now.nest.point_in(Spot { passes: now.passes }), now.nest.loops.size)
  claim after.follows(walker) and after.given(walker) == before.given(walker) + 1

  if after.reordered is some(now) and walker.pieces[before.next_piece - 1] is :regular(formula) {
    number = before.number(walker)
    shape.next_run(formula.shape(), formula.shape().spot(number).passes, now.passes, level)
    shape.through_run(formula.shape(), now.passes)
    shape.start_of_next_run(formula.shape(), number, now.passes, level)
  }
}

proof fn begins_piece(walker: Folded, plan: Plan, at: Int) {
  require 0 <= at < walker.pieces.size

  spec piece = walker.pieces[at]
  spec size = walker.offset(at + 1) - walker.offset(at)
  claim size > 0 and match piece {
    :regular(formula) => size == formula.addresses().size
      and formula.shape().spot(0) == Spot { passes: formula.outer.map(_ => 0) }
    :irregular(stretch) => size == stretch.to - stretch.from
  }

  claim base_of(walker, plan, at + 1) == base_of(walker, plan, at) + room_for(piece, plan, size)

  piece_is_at_its_offset(walker, at)
  if piece is :regular(formula) { shape.has_an_address(formula.shape()) }
}
