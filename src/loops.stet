// A formula as the loops that a programmer would have written.
//
// A formula counts every loop from 0, so to it `for j in i..n` is a shrinking loop whose start
// slides along a diagonal. This recovers the lower bound, which matters as soon as loops are
// swapped.
import ./formula { Formula, distance, is_downward, moved }

// A constant, plus a multiple of the variable of each loop further out.
data Bound { constant: Int, factors: List<Int> }

// Over the whole nest, the loop's variable stays in `0..extent`.
pub type Loop { from: Bound, to: Bound, pub readonly stride: u64, pub readonly extent: Int = 0 }

// The outermost loop is first. `origin` is the address at which every variable is 0.
pub type Nest { pub readonly loops: List<Loop>, origin: u64 }

fn Bound.at(self, point: [Int]) -> Int {
  var value = @constant
  for outer, factor in @factors { value += factor * point[outer] }
  value
}

pub fn Nest.of(formula: Formula) -> Nest {
  var nest = Nest { loops: [], origin: formula.first.start }
  for level in reverse 0..formula.outer.size {
    growth = formula.outer[level + 1..].map(above => above.growth[level])
    nest.push_inner(formula.outer[level].count, growth.reversed(), formula.outer[level].stride)
  }

  row_growth = formula.outer.map(above => above.row_growth)
  nest.push_inner(formula.first.count, row_growth.reversed(), formula.first.stride)
  for inner in 1..nest.loops.size {
    for outer in reverse 0..inner { nest.recover_lower_bound(inner, outer) }
  }

  nest.measure(formula)
  nest
}

fn Nest.push_inner(edit self, count: Int, take growth: List<Int>, stride: u64) {
  from = Bound { constant: 0, factors: List.filled(growth.size, 0) }
  @loops.push(Loop { from, to: Bound { constant: count, factors: growth }, stride })
}

// If the inner loop's count follows the outer loop, either of its bounds could be the one that
// moves. This takes it to be the lower one if that leaves the outer loop a shorter stride.
fn Nest.recover_lower_bound(edit self, inner: Int, outer: Int) {
  growth = @loops[inner].to.factors[outer]
  stride = moved(@loops[outer].stride, @loops[inner].stride, growth)
  if distance(stride) >= distance(@loops[outer].stride) { return }

  @loops[outer].stride = stride
  @loops[inner].from.factors[outer] = -growth
  @loops[inner].to.factors[outer] = 0
  for edit deeper in @loops[inner + 1..] {
    deeper.to.factors[outer] += growth * deeper.to.factors[inner]
  }
}

// Finds each variable's range, and shifts it to start at 0.
fn Nest.measure(edit self, formula: Formula) {
  var point = List.filled(@loops.size, 0), lows = copy point, highs = copy point
  formula.each_corner((row, passes) => {
    @locate_row(passes, edit point)
    for at, value in point {
      lows[at] = min(lows[at], value)
      highs[at] = max(highs[at], if at == passes.size { value + row.count - 1 } else { value })
    }
  })

  for at, edit each_loop in @loops {
    each_loop.extent = highs[at] - lows[at] + 1
    each_loop.from.constant = each_loop.from.at(lows) - lows[at]
    each_loop.to.constant = each_loop.to.at(lows) - lows[at]
    @origin = moved(@origin, each_loop.stride, lows[at])
  }
}

// Sets `point` to the values of the variables at the start of one of the formula's rows.
pub fn Nest.locate_row(self, passes: [Int], edit point: [Int]) {
  for at, each_loop in @loops {
    pass = if at < passes.size { passes[passes.size - 1 - at] } else { 0 }
    point[at] = each_loop.from.at(point) + pass
  }
}

pub fn Nest.has_bounds_of(self, other: Nest) -> Bool {
  @loops.map(mine => (mine.from, mine.to)) == other.loops.map(theirs => (theirs.from, theirs.to))
}

// Whether no two accesses of this size share a byte, in one execution of the `depth` innermost
// loops. That's so if each loop steps over all that the loops with shorter strides cover.
pub fn Nest.keeps_apart(self, depth: Int, size: Int) -> Bool {
  var covered = u64(size)
  for each_loop in @loops.last_items(depth).sorted_by(inner => distance(inner.stride)) {
    if distance(each_loop.stride) < covered { return false }
    length = distance(each_loop.stride).checked_mul(u64(each_loop.extent - 1)) else return false
    covered = covered.checked_add(length) else return false
  }

  true
}

pub fn variable_name(position: Int) -> Text {
  if position < 6 { "{Char(u8('i') + u8(position))}" } else { "v{position + 1}" }
}

// For example, "for i in 0..9, j in i..9: 0x1000 + 72*i + 8*j".
pub fn Nest.text(self) -> Text {
  var ranges = List<Text>(), address = "0x{@origin.hex(1)}"
  for at, each_loop in @loops {
    name = variable_name(at)
    ranges.push("{name} in {each_loop.from.text()}..{each_loop.to.text()}")
    sign = if is_downward(each_loop.stride) { "-" } else { "+" }
    if each_loop.stride != 0 { address.add(" {sign} {distance(each_loop.stride)}*{name}") }
  }

  "for {ranges.join(", ")}: {address}"
}

// Puts the constant last, as in "i+1", unless that would start with a minus sign, as in "9-i".
fn Bound.text(self) -> Text {
  var terms = ""
  for at, factor in @factors {
    if factor == 0 { continue }
    terms.add(if factor < 0 { "-" } else { "+" })
    if factor.abs() != 1 { terms.add("{factor.abs()}*") }
    terms.add(variable_name(at))
  }

  leading = terms.strip_prefix("+") else return "{@constant}{terms}"
  if @constant == 0 {
    leading
  } else {
    "{leading}{if @constant > 0 { "+" } else { "" }}{@constant}"
  }
}
