// Why loops that each step over the shorter ones never come back to the same bytes.
part of loops

spec fn signed(stride: u64) -> Int {
  if stride >= 1 << 63 { Int(stride) - (1 << 64) } else { Int(stride) }
}

spec fn Nest.steps(self) -> [Int] { @loops.map(each_loop => signed(each_loop.stride)) }

// Whether a change to the variables, if it's only to those that are `moving`, goes far enough to
// clear an access of that size, and keeps both accesses within `covered` bytes.
spec fn Nest.move_is_within(self, change: Point, moving: [Int], size: Int, covered: Int) -> Bool {
  opaque

  bytes = dot(@steps(), change.values, @loops.size).abs()
  is_allowed = change.values.size == @loops.size and every at, value in change.values {
    value == 0 or (moving.has(at) and value.abs() < @loops[at].extent)
  }

  not is_allowed
    or (bytes + size <= covered and (bytes >= size or every value in change.values { value == 0 }))
}

spec fn Nest.moves_within(self, moving: [Int], size: Int, covered: Int) -> Bool {
  every change: Point { @move_is_within(change, moving, size, covered) }
}

proof fn no_loop_moves(nest: Nest, size: Int) { claim nest.moves_within([], size, size) }

proof fn one_more_loop_moves(nest: Nest, moving: [Int], at: Int, size: Int, covered: Int) {
  require 0 <= at < nest.loops.size, size >= 1, nest.moves_within(moving, size, covered)

  spec step = signed(nest.loops[at].stride)
  spec wider = covered + step.abs() * max(nest.loops[at].extent - 1, 0)

  require step.abs() >= covered

  claim nest.moves_within(moving + [at], size, wider)

  prove every change: Point { nest.move_is_within(change, moving + [at], size, wider) } by {
    unfold nest.move_is_within(change, moving + [at], size, wider)
    (value, others) = (change.values[at], Point { values: change.values.with_item_at(at, 0) })
    prove nest.move_is_within(others, moving, size, covered)
    sums.one_value_differs(nest.steps(), others.values, change.values, at, nest.loops.size)
    prove (step * value).abs() <= wider - covered
    prove value == 0 or (step * value).abs() >= step.abs()
  }
}

proof fn steps_are_strides(nest: Nest, values: [Int], count: Int) {
  require count <= nest.loops.size, values.size == nest.loops.size
  decreases count
  claim wrapped(dot(nest.steps(), values, count) - dot(nest.strides(), values, count)) == 0

  if count > 0 { steps_are_strides(nest, values, count - 1) }
}

proof fn moves_separate(nest: Nest, moving: [Int], depth: Int, size: Int, covered: Int) {
  spec count = nest.loops.size

  require nest.moves_within(moving, size, covered), covered <= 1 << 64, depth >= 0, size >= 1
  require every at in count - depth..count { moving.has(at) }

  claim nest.separates(depth, size)

  prove every first: Point {
    every second: Point {
      if nest.are_in_one_execution(first.values, second.values, depth) {
        (nest.address_at(first.values) - nest.address_at(second.values)).abs() >= size
      }
    }
  } by {
    change = Point { values: range_list(0, count).map(at => first.values[at] - second.values[at]) }
    prove nest.move_is_within(change, moving, size, covered)
    unfold nest.move_is_within(change, moving, size, covered)
    steps_are_strides(nest, change.values, count)
    sums.dot_of_sum(nest.strides(), first.values, second.values, change.values, count)
  }
}

// Whether two of a formula's addresses come from one execution of its `reach + 1` innermost loops.
pub spec fn are_in_one_sweep(formula: Formula, reach: Int, first: Int, second: Int) -> Bool {
  every level in max(reach, 0)..formula.outer.size {
    formula.shape().spot(first).passes[level] == formula.shape().spot(second).passes[level]
  }
}

pub proof fn addresses_are_apart(
  nest: Nest,
  formula: Formula,
  reach: Int,
  size: Int,
  first: Int,
  second: Int,
) {
  spec addresses = formula.addresses()

  require are_real(addresses),
    nest.describes(formula),
    nest.loops.size == formula.outer.size + 1,
    reach >= 0,
    nest.separates(reach + 1, size)
  require 0 <= first < addresses.size,
    0 <= second < addresses.size,
    first != second,
    are_in_one_sweep(formula, reach, first, second)

  claim (addresses[first] - addresses[second]).abs() >= size

  (this, that) = (formula.shape().spot(first), formula.shape().spot(second))
  (here, there) = (
    Point { values: nest.point_at(formula, first) },
    Point { values: nest.point_at(formula, second) },
  )
  shape.spot_is_in_its_run(formula.shape(), first)
  shape.spot_is_in_its_run(formula.shape(), second)
  point_has_its_indexes(nest.starts(), indexes_at(this))
  point_has_its_indexes(nest.starts(), indexes_at(that))
  same_indexes_same_point(nest.starts(), here.values, there.values, formula.outer.size - reach)
  if here == there {
    prove every level in 0..formula.outer.size { this.passes[level] == that.passes[level] }
  }

  prove nest.are_in_one_execution(here.values, there.values, reach + 1)
}
