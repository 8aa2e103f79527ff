// Why a nest gives its formula's addresses, and its variables stay in their ranges.
//
// A point has the value of each variable, and its indexes say which pass each loop is on. In both,
// the outermost loop is first.
part of loops

spec fn Bound.value(self, point: [Int]) -> Int { @constant + dot(@factors, point, @factors.size) }

spec fn Nest.starts(self) -> [Bound] { @loops.map(each_loop => each_loop.from) }
spec fn Nest.strides(self) -> [Int] { @loops.map(each_loop => Int(each_loop.stride)) }

spec fn are_nested(starts: [Bound]) -> Bool {
  every at in 0..starts.size { starts[at].factors.size == at }
}

spec fn are_zero(starts: [Bound]) -> Bool {
  every start in starts {
    start.constant == 0 and every factor in start.factors { factor == 0 }
  }
}

spec fn indexes_at(spot: Spot) -> [Int] {
  opaque

  claim result.size == spot.passes.size + 1 and result[spot.passes.size] == spot.at
  claim every at in 0..spot.passes.size { result[at] == spot.passes[spot.passes.size - 1 - at] }

  spot.passes.reversed() + [spot.at]
}

spec fn strides_of(loops: Shape) -> [Int] {
  indexes_at(Spot { passes: loops.outer.map(level => Int(level.stride)), at: loops.stride })
}

spec fn indexes_of(starts: [Bound], point: [Int]) -> [Int] {
  opaque

  claim result.size == starts.size
  claim every at in 0..min(starts.size, point.size) {
    result[at] == point[at] - starts[at].value(point)
  }

  range_list(0, starts.size).map(at => (point.get(at) else 0) - starts[at].value(point))
}

spec fn point_of(starts: [Bound], indexes: [Int]) -> [Int] {
  opaque

  claim result.size == starts.size

  last = starts.last() else return []
  outer = point_of(starts[..starts.size - 1], indexes)
  outer + [last.value(outer) + (indexes.get(outer.size) else 0)]
}

proof fn point_has_its_indexes(starts: [Bound], indexes: [Int]) {
  require are_nested(starts), starts.size <= indexes.size
  decreases starts.size

  spec point = point_of(starts, indexes)
  claim every at in 0..starts.size { point[at] == starts[at].value(point) + indexes[at] }
  claim indexes_of(starts, point) == indexes[..starts.size]

  if starts.size > 0 { point_has_its_indexes(starts[..starts.size - 1], indexes) }
}

proof fn same_indexes_same_point(starts: [Bound], these: [Int], those: [Int], count: Int) {
  require are_nested(starts),
    these.size == starts.size,
    those.size == starts.size,
    count <= starts.size
  require every at in 0..count {
    indexes_of(starts, these)[at] == indexes_of(starts, those)[at]
  }

  decreases count
  claim every at in 0..count { these[at] == those[at] }

  if count > 0 { same_indexes_same_point(starts, these, those, count - 1) }
}

proof fn point_along_run(starts: [Bound], spot: Spot) {
  require are_nested(starts), starts.size == spot.passes.size + 1

  spec last = spot.passes.size
  spec first = point_of(starts, indexes_at(Spot { passes: spot.passes }))
  spec point = point_of(starts, indexes_at(spot))
  claim point == first.with_item_at(last, first[last] + spot.at)

  point_has_its_indexes(starts, indexes_at(spot))
  point_has_its_indexes(starts, indexes_at(Spot { passes: spot.passes }))
  same_indexes_same_point(starts, first, point, last)
}

pub proof fn along_run(nest: Nest, spot: Spot) {
  require nest.loops.size == spot.passes.size + 1

  spec first = nest.point_in(Spot { passes: spot.passes })
  claim nest.point_in(spot)
    == first.with_item_at(spot.passes.size, first[spot.passes.size] + spot.at)

  point_along_run(nest.starts(), spot)
}

proof fn start_of_run(loops: Shape, spot: Spot, level: Int) {
  require spot.passes.size == loops.outer.size, 0 <= level <= loops.outer.size

  spec fixed = loops.outer.size - level

  decreases fixed

  claim loops.inside(spot.passes, level).start
    == wrapped(loops.start + dot(strides_of(loops), indexes_at(spot), fixed))
  claim loops.inside(spot.passes, level).stride == loops.stride

  if fixed > 0 {
    start_of_run(loops, spot, level + 1)
    shape.fixing_a_loop(loops, spot.passes, level)
  }
}

spec fn address_of(loops: Shape, indexes: [Int]) -> Int {
  wrapped(loops.start + dot(strides_of(loops), indexes, loops.outer.size + 1))
}

proof fn address_of_spot(loops: Shape, number: Int) {
  require are_real(loops.addresses()), 0 <= number < loops.addresses().size

  spec spot = loops.spot(number)
  claim loops.addresses()[number] == address_of(loops, indexes_at(spot))

  shape.spot_is_in_its_run(loops, number)
  start_of_run(loops, spot, 0)
}

spec fn Nest.agrees_at(self, loops: Shape, point: Point) -> Bool {
  opaque

  point.values.size != @loops.size
    or @address_at(point.values) == address_of(loops, indexes_of(@starts(), point.values))
}

spec fn Nest.agrees_with(self, loops: Shape) -> Bool {
  @loops.size == loops.outer.size + 1 and every point: Point { @agrees_at(loops, point) }
}

proof fn agrees_from_zero(nest: Nest, loops: Shape) {
  require are_zero(nest.starts()), nest.origin == loops.start, nest.strides() == strides_of(loops)
  claim nest.agrees_with(loops)

  prove every point: Point { nest.agrees_at(loops, point) } by {
    prove every start in nest.starts() { start.value(point.values) == 0 }
  }
}

// Whether no lower bound follows a loop yet, from `inner`'s first `count` factors on.
spec fn Nest.is_unrecovered(self, inner: Int, count: Int) -> Bool {
  every at in max(inner, 0)..@loops.size {
    every outer, factor in @loops[at].from.factors {
      factor == 0 or (at == inner and outer >= count)
    }
  }
}

proof fn still_agrees(
  before: Nest,
  after: Nest,
  loops: Shape,
  inner: Int,
  outer: Int,
  growth: Int,
) {
  spec (size, factors) = (before.loops.size, before.loops[inner].from.factors)

  require 0 <= outer < inner < size, after.loops.size == size, after.origin == before.origin
  require before.agrees_with(loops), before.is_unrecovered(inner, outer + 1)

  spec stride = stepped(before.loops[outer].stride, before.loops[inner].stride, growth)

  require every at in 0..size {
    after.loops[at].stride == if at == outer { stride } else { before.loops[at].stride }
  }

  require every at in 0..size { at == inner or after.loops[at].from == before.loops[at].from }
  require after.loops[inner].from.constant == before.loops[inner].from.constant
  require after.loops[inner].from.factors.size == inner,
    every at in 0..inner {
      after.loops[inner].from.factors[at] == if at == outer { -growth } else { factors[at] }
    }

  claim after.agrees_with(loops)

  prove after.strides() == before.strides().with_item_at(outer, stride)
  unfold stepped(before.loops[outer].stride, before.loops[inner].stride, growth)
  prove every point: Point { after.agrees_at(loops, point) } by {
    values = point.values
    earlier = values.with_item_at(inner, values[inner] + growth * values[outer])
    prove before.agrees_at(loops, Point { values: earlier })
    prove every at in 0..size {
      indexes_of(after.starts(), values)[at] == indexes_of(before.starts(), earlier)[at]
    } by {
      if at > inner {
        sums.dot_of_zeros(before.loops[at].from.factors, values, at)
      } else {
        sums.same_dot(before.loops[at].from.factors, values, earlier, at)
        sums.one_factor_differs(factors, after.loops[inner].from.factors, outer, values, inner)
      }
    }

    sums.one_factor_differs(before.strides(), after.strides(), outer, values, size)
    sums.one_value_differs(before.strides(), values, earlier, inner, size)
    rest = before.origin
      + dot(before.strides(), values, size)
      - before.loops[outer].stride * values[outer]
    sums.wrapped_product(
      rest,
      before.loops[outer].stride + before.loops[inner].stride * growth,
      values[outer],
    )
  }
}

// Whether they take in a run of that many addresses that begins at `point`.
spec fn Ranges.cover(self, point: [Int], count: Int) -> Bool {
  @lows.size == point.size and @highs.size == point.size and every at in 0..point.size {
    @lows[at] <= point[at]
      and @highs[at] >= if at == point.size - 1 { point[at] + count - 1 } else { point[at] }
  }
}

spec fn run_start(starts: [Bound], passes: [Int]) -> [Int] {
  point_of(starts, indexes_at(Spot { passes }))
}

spec fn Ranges.cover_run(self, starts: [Bound], loops: Shape, passes: [Int]) -> Bool {
  opaque

  @cover(run_start(starts, passes), loops.run(passes).count)
}

spec fn Ranges.cover_corners(self, starts: [Bound], loops: Shape) -> Bool {
  every corner: Spot {
    if loops.is_corner(corner.passes) { @cover_run(starts, loops, corner.passes) }
  }
}

proof fn mixes_dot(factors: [Int], points: Between, count: Int) {
  require points.mix.is_valid(),
    count <= min(points.mixed.size, min(points.first.size, points.second.size))
  require every at in 0..count {
    points.mix.gives(points.mixed[at], points.first[at], points.second[at])
  }

  decreases count
  claim points.mix.gives(
    dot(factors, points.mixed, count),
    dot(factors, points.first, count),
    dot(factors, points.second, count),
  )

  if count > 0 {
    at = count - 1
    mixes_dot(factors, points, at)
    shape.mixes_sum(
      points.mix,
      (
        dot(factors, points.mixed, at),
        dot(factors, points.first, at),
        dot(factors, points.second, at),
      ),
      factors.get(at) else 0,
      (points.mixed[at], points.first[at], points.second[at]),
    )
  }
}

proof fn mixes_points(starts: [Bound], runs: Between, count: Int) {
  require are_nested(starts),
    runs.holds_from(0),
    starts.size == runs.mixed.size + 1,
    count <= starts.size
  decreases count

  spec (mixed, first, second) =
    (run_start(starts, runs.mixed), run_start(starts, runs.first), run_start(starts, runs.second))
  claim every at in 0..count { runs.mix.gives(mixed[at], first[at], second[at]) }

  if count > 0 {
    at = count - 1
    (constant, factors) = (starts[at].constant, starts[at].factors)
    (a, b, c) = (
      indexes_at(Spot { passes: runs.mixed }),
      indexes_at(Spot { passes: runs.first }),
      indexes_at(Spot { passes: runs.second }),
    )
    mixes_points(starts, runs, at)
    mixes_dot(factors, Between { mix: runs.mix, mixed, first, second }, at)
    point_has_its_indexes(starts, a)
    point_has_its_indexes(starts, b)
    point_has_its_indexes(starts, c)
    shape.mixes_sum(
      runs.mix,
      (starts[at].value(mixed), starts[at].value(first), starts[at].value(second)),
      1,
      (a[at], b[at], c[at]),
    )
  }
}

proof fn corners_cover_run(ranges: Ranges, starts: [Bound], loops: Shape, run: Spot, level: Int) {
  require are_nested(starts), starts.size == loops.outer.size + 1, are_real(loops.addresses())
  require ranges.cover_corners(starts, loops), level >= 0, loops.is_at_ends(run.passes, 0, level)
  decreases loops.outer.size - level
  claim ranges.cover_run(starts, loops, run.passes)

  if level == loops.outer.size {} else if run.passes[level] == 0 {
    corners_cover_run(ranges, starts, loops, run, level + 1)
  } else {
    runs = loops.ends_around(run.passes, level)
    corners_cover_run(ranges, starts, loops, Spot { passes: runs.first }, level + 1)
    corners_cover_run(ranges, starts, loops, Spot { passes: runs.second }, level + 1)
    covers_run_between(ranges, starts, loops, runs)
  }
}

proof fn covers_run_between(ranges: Ranges, starts: [Bound], loops: Shape, runs: Between) {
  require are_nested(starts),
    starts.size == loops.outer.size + 1,
    runs.holds_from(0),
    runs.mixed.size == loops.outer.size
  require ranges.cover_run(starts, loops, runs.first), ranges.cover_run(starts, loops, runs.second)
  claim ranges.cover_run(starts, loops, runs.mixed)

  (mixed, first, second) =
    (run_start(starts, runs.mixed), run_start(starts, runs.first), run_start(starts, runs.second))
  (last, counts) = (
    loops.outer.size,
    (loops.run(runs.mixed).count, loops.run(runs.first).count, loops.run(runs.second).count),
  )
  mixes_points(starts, runs, starts.size)
  prove every at in 0..starts.size {
    min(first[at], second[at]) <= mixed[at] <= max(first[at], second[at])
  }

  shape.mixes_count(loops, runs, 0, 0)
  shape.mix_is_between(
    runs.mix,
    mixed[last] + counts.0,
    first[last] + counts.1,
    second[last] + counts.2,
  )
}

spec fn is_shifted(after: Loop, before: Loop, ranges: Ranges, at: Int) -> Bool {
  ranges.lows.get(at) is some(low)
    and ranges.highs.get(at) is some(high)
    and after.extent == high - low + 1
    and after.stride == before.stride
    and after.from.factors == before.from.factors
    and after.from.constant == before.from.value(ranges.lows) - low
}

proof fn shifted_nest_describes(before: Nest, after: Nest, formula: Formula, ranges: Ranges) {
  spec (size, loops, lows) = (before.loops.size, formula.shape(), ranges.lows)

  require are_real(formula.addresses()),
    before.agrees_with(loops),
    ranges.cover_corners(before.starts(), loops),
    lows.size == size
  require after.loops.size == size,
    after.origin == wrapped(before.origin + dot(before.strides(), lows, size))
  require every at in 0..size { is_shifted(after.loops[at], before.loops[at], ranges, at) }

  claim after.describes(formula)

  prove after.strides() == before.strides()
  prove every number in 0..formula.addresses().size {
    after.has_point(after.point_at(formula, number))
      and after.address_at(after.point_at(formula, number)) == formula.addresses()[number]
  } by {
    (spot, point, earlier) =
      (loops.spot(number), after.point_at(formula, number), before.point_at(formula, number))
    unshifted = range_list(0, size).map(at => point[at] + lows[at])
    point_has_its_indexes(after.starts(), indexes_at(spot))
    point_has_its_indexes(before.starts(), indexes_at(spot))
    prove every at in 0..size {
      indexes_of(before.starts(), unshifted)[at] == indexes_at(spot)[at]
    } by {
      sums.dot_of_sum(before.loops[at].from.factors, unshifted, point, lows, at)
    }

    same_indexes_same_point(before.starts(), unshifted, earlier, size)
    prove unshifted == earlier
    shape.spot_is_in_its_run(loops, number)
    corners_cover_run(ranges, before.starts(), loops, spot, 0)
    point_along_run(before.starts(), spot)
    prove after.has_point(point)
    address_of_spot(loops, number)
    prove before.agrees_at(loops, Point { values: earlier })
    unfold before.agrees_at(loops, Point { values: earlier })
    sums.dot_of_sum(before.strides(), earlier, point, lows, size)
  }
}
