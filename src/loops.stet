// A formula as the loops that a programmer would have written.
//
// A formula counts every loop from 0, so to it `for j in i..n` is a shrinking loop whose start
// slides along a diagonal. This recovers the lower bound, which matters as soon as loops are
// swapped.
part proofs/loops, proofs/apart

import ./formula { Formula, distance, is_downward, moved }
import ./shape { Between, Shape, Spot, are_real, is_later, stepped }
import ./sums { Point, dot, wrapped }

// A constant, plus a multiple of the variable of each loop further out.
data Bound { constant: Int, factors: List<Int> }

// Over the whole nest, the loop's variable stays in `0..extent`.
pub type Loop { from: Bound, to: Bound, pub readonly stride: u64, pub readonly extent: Int = 0 }

// The outermost loop is first. `origin` is the address at which every variable is 0.
pub type Nest { pub readonly loops: List<Loop>, origin: u64 }
  claim are_nested(@loops.map(each_loop => each_loop.from))

// A loop whose length follows another's variable. They're counted from the innermost, which is 0,
// since some of a routine's calls may have more loops around them.
pub data Pair { inner: Int, outer: Int }

// The values of the variables, when the formula makes the address with `number` others before it.
pub spec fn Nest.point_at(self, formula: Formula, number: Int) -> [Int] {
  @point_in(formula.shape().spot(number))
}

pub spec fn Nest.point_in(self, spot: Spot) -> [Int] { point_of(@starts(), indexes_at(spot)) }

pub spec fn Nest.has_point(self, point: [Int]) -> Bool {
  point.size == @loops.size and every at in 0..point.size { 0 <= point[at] < @loops[at].extent }
}

spec fn Nest.address_at(self, point: [Int]) -> Int {
  wrapped(@origin + dot(@strides(), point, @loops.size))
}

// Whether it gives each of the formula's addresses, with its variables in their ranges.
pub spec fn Nest.describes(self, formula: Formula) -> Bool {
  opaque

  every number in 0..formula.addresses().size {
    @has_point(@point_at(formula, number))
      and @address_at(@point_at(formula, number)) == formula.addresses()[number]
  }
}

fn Bound.at(self, point: [Int]) -> Int {
  claim result == @value(point)

  var value = @constant
  for outer, factor in @factors { value += factor * point[outer] }

  value
}

// Returns the loops that are printed.
pub fn Nest.of(formula: Formula) -> Nest {
  claim result.loops.size == formula.outer.size + 1
  claim if are_real(formula.addresses()) { result.describes(formula) }

  usual = recover(formula, :one_end, [])
  if not usual.has_pair((inner, outer) => usual.growth(inner, outer).abs() > 1) { return usual }

  other = recover(formula, :both_ends, [])
  if other.has_two_ended_columns() { other } else { usual }
}

// Takes the formula's printed loops, and returns those in which each pair's other end moves.
pub fn Nest.with_flipped(self, formula: Formula, flipped: [Pair]) -> Nest {
  require @loops.size == formula.outer.size + 1
  claim result.loops.size == @loops.size
  claim if are_real(formula.addresses()) and @describes(formula) { result.describes(formula) }

  if flipped.is_empty() { return self }

  recover(formula, if @has_two_ended_columns() { :both_ends } else { :one_end }, flipped)
}

// How many of a range's ends may follow one outer loop.
type Moving = one_end | both_ends

// Any choice of the lower bounds gives the same addresses.
fn recover(formula: Formula, moving: Moving, flipped: [Pair]) -> Nest {
  claim result.loops.size == formula.outer.size + 1
  claim if are_real(formula.addresses()) { result.describes(formula) }

  var nest = Nest { loops: [], origin: formula.first.start }
  for level in reverse 0..formula.outer.size {
    invariant nest.strides() == strides_of(formula.shape())[..formula.outer.size - level]

    growth = formula.outer[level + 1..].map(above => above.growth[level])
    nest.push_inner(formula.outer[level].count, growth.reversed(), formula.outer[level].stride)
  }

  run_growth = formula.outer.map(above => above.run_growth)
  nest.push_inner(formula.first.count, run_growth.reversed(), formula.first.stride)
  proof agrees_from_zero(nest, formula.shape())
  for inner in 1..nest.loops.size {
    invariant nest.agrees_with(formula.shape()) and nest.is_unrecovered(inner, inner)

    for outer in reverse 0..inner {
      factor = nest.lower_factor(inner, outer, moving, flipped.has(nest.pair(inner, outer)))
      nest.move_lower_bound(inner, outer, factor, proof_only(formula.shape()))
    }
  }

  nest.measure(formula)
  nest
}

fn Nest.push_inner(edit self, count: Int, take growth: List<Int>, stride: u64) {
  proved require growth.size == @loops.size and are_zero(@starts())
  claim are_zero(@starts()) and @strides() == (old self).strides() + [Int(stride)]

  from = Bound { constant: 0, factors: List.filled(growth.size, 0) }
  @loops.push(Loop { from, to: Bound { constant: count, factors: growth }, stride })
}

// How much longer the inner loop gets with each pass of the outer one.
fn Nest.growth(self, inner: Int, outer: Int) -> Int {
  @loops[inner].to.factors[outer] - @loops[inner].from.factors[outer]
}

// Returns the factor of the outer loop's variable in the inner one's lower bound.
fn Nest.lower_factor(self, inner: Int, outer: Int, moving: Moving, is_flipped: Bool) -> Int {
  factor = match moving {
    :one_end => @likelier_factor(inner, outer)
    :both_ends => @shared_factor(inner, outer)
  }

  if not is_flipped { factor } else if factor == 0 { -@growth(inner, outer) } else { 0 }
}

// If the inner loop's count follows the outer loop, either of its bounds could be the one that
// moves. This takes it to be the lower one if that leaves the outer loop a shorter stride.
fn Nest.likelier_factor(self, inner: Int, outer: Int) -> Int {
  growth = @growth(inner, outer)
  stride = moved(@loops[outer].stride, @loops[inner].stride, growth)
  if distance(stride) < distance(@loops[outer].stride) { -growth } else { 0 }
}

// This shares the growth between the two bounds so as to leave the outer loop the shortest stride,
// once the loops further in that take longer steps have had their share of it.
fn Nest.shared_factor(self, inner: Int, outer: Int) -> Int {
  // A loop that follows another of these has its share in that one's stride.
  sharers = List
    .filled_by(@loops.size - inner, at => inner + at)
    .filter(at => @loops[at].to.factors[inner..].all(factor => factor == 0))

  var stride = @loops[outer].stride
  for at in sharers.sorted_by(at => ~distance(@loops[at].stride)) {
    if at == inner { break }
    stride = moved(stride, @loops[at].stride, -@steps_in(stride, at, outer))
  }

  @steps_in(stride, inner, outer)
}

// Returns the number of the inner loop's steps that's nearest to a stride, of those that keep its
// two bounds from moving the same way.
fn Nest.steps_in(self, stride: u64, inner: Int, outer: Int) -> Int {
  (step, most) = (i128(Int.wrap(@loops[inner].stride)), -@growth(inner, outer))
  if step == 0 { return 0 }

  nearest = (2 * i128(Int.wrap(stride)) + step).floor_div(2 * step)
  Int(nearest.clamp(min(most, 0), max(most, 0)))
}

// Whether some ranges move at both ends, and each of those follows a loop along its row.
fn Nest.has_two_ended_columns(self) -> Bool {
  @has_pair((inner, outer) => @moves_both_ends(inner, outer)) and not @has_pair((inner, outer) => {
    @moves_both_ends(inner, outer) and not @fits_in_a_step(outer, inner)
  })
}

fn Nest.moves_both_ends(self, inner: Int, outer: Int) -> Bool {
  @loops[inner].from.factors[outer] != 0 and @loops[inner].to.factors[outer] != 0
}

// Whether it's so of any loop and one further out.
fn Nest.has_pair(self, is_so: fn(Int, Int) -> Bool) -> Bool {
  for inner in 1..@loops.size {
    for outer in 0..inner {
      if is_so(inner, outer) { return true }
    }
  }

  false
}

fn Nest.move_lower_bound(edit self, inner: Int, outer: Int, factor: Int, meant: ProofOnly<Shape>) {
  proved require 0 <= outer < inner and @agrees_with(meant) and @is_unrecovered(inner, outer + 1)
  claim @agrees_with(meant) and @is_unrecovered(inner, outer)

  if factor == 0 { return }

  @loops[outer].stride = moved(@loops[outer].stride, @loops[inner].stride, -factor)
  @loops[inner].from.factors[outer] = factor
  @loops[inner].to.factors[outer] += factor
  for edit deeper in @loops[inner + 1..] {
    deeper.to.factors[outer] -= factor * deeper.to.factors[inner]
  }

  proof still_agrees(old self, self, meant, inner, outer, -factor)
}

fn Nest.pair(self, inner: Int, outer: Int) -> Pair {
  Pair { inner: @loops.size - 1 - inner, outer: @loops.size - 1 - outer }
}

// Whether one loop's length follows the other, directly or by way of a loop between them.
pub fn Nest.follows(self, inner: Int, outer: Int) -> Bool {
  for between in outer..inner {
    if @growth(inner, between) != 0 and (between == outer or @follows(between, outer)) {
      return true
    }
  }

  false
}

// Whether a loop moves, and makes its whole sweep within one step of another.
pub fn Nest.fits_in_a_step(self, at: Int, other: Int) -> Bool {
  require 0 <= at < @loops.size, 0 <= other < @loops.size

  step = distance(@loops[other].stride)
  0 < i128(distance(@loops[at].stride)) * (i128(@loops[at].extent) - 1) < step
}

// Returns the pairs in which the addresses leave it open which end of the range moves.
pub fn Nest.open_pairs(self) -> List<Pair> {
  var found = List<Pair>()
  for inner in 1..@loops.size {
    for outer in 0..inner {
      if @follows(inner, outer) and @is_open(inner, outer) { found.push(@pair(inner, outer)) }
    }
  }

  found
}

fn Nest.is_open(self, inner: Int, outer: Int) -> Bool {
  // Rows of 40 with `t in 0..40-n` make the same addresses as rows of 39 with `t in n..40`.
  (stride, step) = (distance(@loops[outer].stride), distance(@loops[inner].stride))
  if stride >= step { return true }

  // This end was chosen before the later loops', and what those add to the stride can mislead it.
  stride > 0
    and not @fits_in_a_step(outer, inner)
    and any later in inner + 1..@loops.size { @follows(later, outer) }
}

// Finds each variable's range, and shifts it to start at 0.
fn Nest.measure(edit self, formula: Formula) {
  proved require @agrees_with(formula.shape())
  claim @loops.size == old @loops.size
  claim if are_real(formula.addresses()) { @describes(formula) }

  ranges = @ranges(formula)
  Ranges { lows, highs } = ranges
  spec (starts, strides) = (@starts(), @strides())
  for at in 0..@loops.size {
    invariant @loops.size == old @loops.size
      and @origin == wrapped(old @origin + dot(strides, lows, at))

    edit each_loop = @loops[at]
    each_loop.extent = highs[at] - lows[at] + 1
    each_loop.from.constant = each_loop.from.at(lows) - lows[at]
    each_loop.to.constant = each_loop.to.at(lows) - lows[at]
    @origin = moved(@origin, each_loop.stride, lows[at])
  }

  proof if are_real(formula.addresses()) { shifted_nest_describes(old self, self, formula, ranges) }
}

// The least and the greatest value of each variable.
data Ranges { lows: List<Int>, highs: List<Int> }

fn Nest.ranges(self, formula: Formula) -> Ranges {
  spec starts = @starts()
  spec loops = formula.shape()
  claim result.lows.size == @loops.size and result.highs.size == @loops.size
  claim result.cover_corners(starts, loops)

  var point = List.filled(@loops.size, 0), passes = formula.first_passes()
  var ranges = Ranges { lows: point, highs: point }
  loop {
    invariant every corner: Spot {
      if loops.is_corner(corner.passes) and is_later(passes, corner.passes) {
        ranges.cover_run(starts, loops, corner.passes)
      }
    }

    @locate_run(passes, edit point)
    ranges.widen(point, formula.run_at(passes).count)

    if not formula.next_corner(edit passes) { return ranges }
  }
}

// Takes in a run that begins at `point`.
inline fn Ranges.widen(edit self, point: [Int], count: Int) {
  proved require @lows.size == point.size and @highs.size == point.size
  claim @cover(point, count)
  claim every at in 0..point.size {
    @lows[at] <= (old @lows)[at] and @highs[at] >= (old @highs)[at]
  }

  for at, value in point {
    @lows[at] = min(@lows[at], value)
    @highs[at] = max(@highs[at], if at == point.size - 1 { value + count - 1 } else { value })
  }
}

// Sets `point` to the values of the variables at the start of one of the formula's runs.
pub fn Nest.locate_run(self, passes: [Int], edit point: [Int]) {
  require passes.size + 1 == @loops.size, point.size == @loops.size
  spec indexes = indexes_at(Spot { passes })
  claim point == point_of(@starts(), indexes)

  proof point_has_its_indexes(@starts(), indexes)
  for at, each_loop in @loops {
    proof sums.same_dot(each_loop.from.factors, point, point_of(@starts(), indexes), at)
    pass = if at < passes.size { passes[passes.size - 1 - at] } else { 0 }
    point[at] = each_loop.from.at(point) + pass
  }
}

// Returns how many points there are in the box around the loops `from..to`.
pub fn Nest.volume(self, from: Int, to: Int) -> Int {
  var points = 1
  for each_loop in @loops[from..to] { points *= each_loop.extent }

  points
}

pub fn Nest.has_bounds_of(self, other: Nest) -> Bool {
  @loops.map(mine => (mine.from, mine.to)) == other.loops.map(theirs => (theirs.from, theirs.to))
}

// Whether any two points that differ only in the `depth` innermost loops are `size` bytes apart.
pub spec fn Nest.separates(self, depth: Int, size: Int) -> Bool {
  opaque

  every first: Point {
    every second: Point {
      if @are_in_one_execution(first.values, second.values, depth) {
        (@address_at(first.values) - @address_at(second.values)).abs() >= size
      }
    }
  }
}

spec fn Nest.are_in_one_execution(self, first: [Int], second: [Int], depth: Int) -> Bool {
  @has_point(first)
    and @has_point(second)
    and first != second
    and every at in 0..@loops.size - max(depth, 0) { first[at] == second[at] }
}

// Whether no two accesses of this size share a byte, in one execution of the `depth` innermost
// loops. That's so if each loop steps over all that the loops with shorter strides cover.
pub fn Nest.keeps_apart(self, depth: Int, size: Int) -> Bool {
  require 0 <= depth <= @loops.size, size >= 1
  claim if result { @separates(depth, size) }

  inner = List.filled_by(depth, at => @loops.size - depth + at)
  spec unsorted = inner
  by_stride = inner.sorted_by(at => distance(@loops[at].stride))
  prove every at in @loops.size - depth..@loops.size { by_stride.has(at) } by {
    prove unsorted[at - @loops.size + depth] == at
  }

  proof no_loop_moves(self, size)

  var covered = u64(size)
  for done, at in by_stride {
    invariant covered >= size and @moves_within(by_stride[..done], size, covered)

    each_loop = @loops[at]
    if distance(each_loop.stride) < covered { return false }
    proof one_more_loop_moves(self, by_stride[..done], at, size, covered)
    length = distance(each_loop.stride).checked_mul(u64(each_loop.extent - 1)) else return false
    covered = covered.checked_add(length) else return false
  }

  proof moves_separate(self, by_stride, depth, size, covered)
  true
}

pub fn variable_name(position: Int) -> Text {
  if position < 6 { "{Char(u8('i') + u8(position))}" } else { "v{position + 1}" }
}

// For example, "for i in 0..9, j in i..9: 0x1000 + 72*i + 8*j".
pub fn Nest.text(self) -> Text {
  var ranges = List<Text>(), address = "0x{@origin.hex(1)}"
  for at, each_loop in @loops {
    name = variable_name(at)
    ranges.push("{name} in {each_loop.from.text()}..{each_loop.to.text()}")
    sign = if is_downward(each_loop.stride) { "-" } else { "+" }
    if each_loop.stride != 0 { address.add(" {sign} {distance(each_loop.stride)}*{name}") }
  }

  "for {ranges.join(", ")}: {address}"
}

// Puts the constant last, as in "i+1", unless that would start with a minus sign, as in "9-i".
fn Bound.text(self) -> Text {
  var terms = ""
  for at, factor in @factors {
    if factor == 0 { continue }
    terms.add(if factor < 0 { "-" } else { "+" })
    if factor.abs() != 1 { terms.add("{factor.abs()}*") }
    terms.add(variable_name(at))
  }

  leading = terms.strip_prefix("+") else return "{@constant}{terms}"
  if @constant == 0 {
    leading
  } else {
    "{leading}{if @constant > 0 { "+" } else { "" }}{@constant}"
  }
}
