// Nested formulas of start, stride and count.
//
// Addresses and strides are taken modulo 2^64, so a step down is a very large stride.
// shape.stet says what a formula means, and the claims here tie the code to that.
import ./shape { Level, Shape, Spot, are_real, is_later, spaced, stepped }

// The addresses of one execution of an innermost loop. It may be a row of an array, or a column.
pub data Run { start: u64, stride: u64, count: Int }

// A loop around the runs. `count` is its number of passes when every loop outside it is on its
// first. Each pass moves the runs by `stride`, and in a triangular nest it also changes the counts
// inside: that of the runs by `run_growth`, and that of `outer[level]` by `growth[level]`.
pub data Loop { count: Int, stride: u64, run_growth: Int = 0, growth: List<Int> = [] }

// `outer` begins with the loop that's just outside the runs. A list of `passes` picks one run, by
// saying which pass each of those loops is on. No loop is ever empty.
pub data Formula { first: Run, outer: List<Loop> = [] }

pub spec fn Run.addresses(self) -> [Int] { spaced(@start, @stride, @count) }

pub spec fn Run.shape(self) -> Shape {
  Shape { start: @start, stride: @stride, count: @count, outer: [] }
}

pub spec fn Loop.level(self) -> Level {
  Level { count: @count, stride: @stride, run_growth: @run_growth, growth: @growth }
}

pub spec fn Formula.shape(self) -> Shape {
  Shape { ..@first.shape(), outer: @outer.map(outer => outer.level()) }
}

pub spec fn Formula.addresses(self) -> [Int] { @shape().addresses() }

pub inline fn moved(address: u64, stride: u64, times: Int) -> u64 {
  claim result == stepped(address, stride, times)

  address +% stride *% u64.wrap(times)
}

pub fn is_downward(stride: u64) -> Bool { stride >> 63 == 1 }

// Returns how many bytes a stride moves, up or down.
pub fn distance(stride: u64) -> u64 {
  if is_downward(stride) { u64(0) -% stride } else { stride }
}

// Removes the run's first address, and returns it.
pub inline fn Run.take_first(edit self) -> u64 {
  claim result == old @start and @count == old @count - 1 and @stride == old @stride
  claim @start == stepped(old @start, @stride, 1)
  claim if old @count > 0 { (old self).addresses() == [Int(result)] + @addresses() }

  @count -= 1
  replace(edit @start, @start +% @stride)
}

// Removes the run's first `count` addresses.
pub inline fn Run.skip(edit self, count: Int) {
  claim @count == old @count - count and @stride == old @stride
  claim @start == stepped(old @start, @stride, count)
  claim if 0 <= count <= old @count {
    (old self).addresses() == spaced(old @start, @stride, count) + @addresses()
  }

  @start = moved(@start, @stride, count)
  @count -= count
}

// The lowest and the highest of some addresses.
pub data Span { low: u64, high: u64 }

pub fn Span.is_apart_from(self, other: Span) -> Bool { @high < other.low or other.high < @low }

// Returns none if the run goes past either end of memory.
pub fn Run.span(self) -> Span? {
  claim if result is some(span) {
    every address in @addresses() { span.low <= address <= span.high }
  }

  length = try distance(@stride).checked_mul(u64(@count - 1))
  spec change = if is_downward(@stride) { -Int(distance(@stride)) } else { Int(@stride) }
  prove every at in 0..@count {
    @addresses()[at] == (@start + change * at).floor_mod(1 << 64)
      and 0 <= distance(@stride) * at <= length
  } by {
    shape.stepped_by(@start, @stride, change, at)
  }

  if is_downward(@stride) {
    Span { low: try @start.checked_sub(length), high: @start }
  } else {
    Span { low: @start, high: try @start.checked_add(length) }
  }
}

// Returns where the first three addresses in a row that are evenly spaced begin.
pub simd fn find_even_spacing(addresses: [u64]) -> Int? {
  for at in 0..addresses.size - 2 {
    if addresses[at + 1] -% addresses[at] == addresses[at + 2] -% addresses[at + 1] { return at }
  }

  none
}

pub fn Formula.depth(self) -> Int { @outer.size + 1 }

// Returns the count of the outermost loop.
pub fn Formula.pass_count(self) -> Int {
  claim result == @shape().pass_count()

  @outer.last()?.count else @first.count
}

pub fn Formula.first_passes(self) -> List<Int> {
  claim result.size == @outer.size and every pass in result { pass == 0 }
  claim @shape().reaches(result) and @shape().offset(result) == 0
  claim @shape().run(result) == @first.shape()

  passes = List.filled(@outer.size, 0)
  proof shape.first_run(@shape(), passes)
  passes
}

pub fn Formula.run_at(self, passes: [Int]) -> Run {
  claim result.shape() == @shape().run(passes)

  var run = @first
  for level, outer in reverse @outer {
    invariant run.shape() == Shape { ..@shape().inside(passes, level), outer: [] }

    proof shape.fixing_a_loop(@shape(), passes, level)
    run.start = moved(run.start, outer.stride, passes[level])
    run.count += outer.run_growth * passes[level]
  }

  run
}

fn Formula.count_at(self, level: Int, passes: [Int]) -> Int {
  claim result == @shape().count_at(passes, level)

  var count = @outer[level].count
  for above in reverse level + 1..@outer.size {
    invariant count == @shape().inside(passes, above).outer[level].count

    proof shape.fixing_a_loop(@shape(), passes, above)
    count += @outer[above].growth[level] * passes[above]
  }

  count
}

// Whether no loop is empty there. A formula that's carried on past its ends may have no such run.
pub fn Formula.has_run(self, passes: [Int]) -> Bool {
  claim result == @shape().has_run(passes)

  for level in 0..@outer.size {
    if @count_at(level, passes) < 1 { return false }
  }

  @run_at(passes).count >= 1
}

// Moves to the next run, and returns the level of the loop that began a new pass. After the last
// run, it returns none and changes nothing.
pub fn Formula.advance(self, edit passes: [Int]) -> Int? {
  require passes.size == @outer.size
  spec nest = @shape()
  claim if result is some(level) {
    nest.advances(old passes, passes, level)
  } else {
    passes == old passes and nest.is_last(passes, @outer.size)
  }

  // No address is skipped or visited twice.
  claim if nest.reaches(old passes) and nest.has_run(old passes) {
    nest.reaches(passes)
      and nest.run_end(old passes)
        == if result is none { @addresses().size } else { nest.offset(passes) }
  }

  for level in 0..@outer.size {
    if passes[level] + 1 < @count_at(level, passes) {
      passes[level] += 1
      passes[..level].fill(0)

      proof if nest.reaches(old passes) and nest.has_run(old passes) {
        shape.next_run(nest, old passes, passes, level)
      }

      return level
    }
  }

  proof if nest.reaches(passes) and nest.has_run(passes) { shape.last_run(nest, passes) }
  none
}

pub fn Formula.each_run(self, visit: fn(Run, [Int])) {
  var passes = @first_passes()
  loop {
    visit(@run_at(passes), passes)
    if @advance(edit passes) is none { return }
  }
}

// Moves to the next corner, which is a run at which every loop is on its first pass or its last.
// Since no loop is empty, anything that's linear in the passes has its least and greatest values
// among those. It returns false after the last.
pub fn Formula.next_corner(self, edit passes: [Int]) -> Bool {
  proved require every pass in passes { pass >= 0 }
  claim every pass in passes { pass >= 0 }

  // No corner is skipped.
  claim every corner: Spot {
    if @shape().is_corner(corner.passes) and (not result or is_later(passes, corner.passes)) {
      corner.passes == old passes or is_later(old passes, corner.passes)
    }
  }

  level = @advance(edit passes) else {
    prove every corner: Spot {
      if @shape().is_corner(corner.passes) {
        corner.passes == passes or is_later(passes, corner.passes)
      }
    } by {
      shape.no_corner_is_after_the_last(@shape(), passes, corner.passes, passes.size)
    }

    return false
  }

  spec next = passes
  proof { shape.same_count(@shape(), old passes, next, level) }

  passes[level] = @count_at(level, passes) - 1
  prove every corner: Spot {
    if @shape().is_corner(corner.passes) and is_later(passes, corner.passes) {
      corner.passes == old passes or is_later(old passes, corner.passes)
    }
  } by {
    shape.no_corner_is_skipped(@shape(), old passes, next, level, corner.passes)
  }

  true
}

// Returns the number of addresses.
pub fn Formula.size(self) -> Int {
  claim if are_real(@addresses()) { result == @addresses().size }

  var passes = @first_passes(), size = 0
  loop {
    invariant if are_real(@addresses()) {
      @shape().reaches(passes) and size == @shape().offset(passes)
    }

    proof if are_real(@addresses()) { shape.run_is_at_its_offset(@shape(), passes) }
    size += @run_at(passes).count
    if @advance(edit passes) is none { return size }
  }
}

// Returns what the outermost loop does on one pass, which may be before its first or past its last.
pub fn Formula.pass(self, number: Int) -> Formula {
  claim @outer.size > 0 and result.shape() == @shape().pass(number)

  top = @outer.last() else panic("only a nest has passes")
  var inner = copy @outer[..@outer.size - 1]
  for level in 0..inner.size {
    invariant every at in 0..level { inner[at].level() == @shape().pass(number).outer[at] }

    inner[level].count += top.growth[level] * number
  }

  first = Run {
    start: moved(@first.start, top.stride, number),
    stride: @first.stride,
    count: @first.count + top.run_growth * number,
  }

  Formula { first, outer: inner }
}

// Returns the same nest with its outermost loop running over passes `from..to`.
pub fn Formula.with_passes(self, from: Int, to: Int) -> Formula {
  claim shape.starts_at_pass(result.shape(), @shape(), from)
    and result.shape().pass_count() == to - from
  claim if from < to { result.addresses() == @shape().passes(from, to) }

  var nest = @pass(from)
  nest.outer.push(Loop { ..@outer[@outer.size - 1], count: to - from })
  proof shape.same_passes(nest.shape(), @shape(), from, to - from)
  nest
}

pub fn Formula.has_empty_loop(self) -> Bool {
  claim if not result { are_real(@addresses()) }

  var passes = @first_passes()
  while @has_run(passes) {
    proof shape.real_through_run(@shape(), passes)
    if @advance(edit passes) is none { return false }
  }

  true
}

// Whether each loop makes at least `repeats` passes, in the longest of its executions.
pub fn Formula.repeats_at_least(self, repeats: Int) -> Bool {
  claim if result and are_real(@addresses()) and repeats > 1 { @shape().repeats(repeats) }

  if @first.count >= repeats and @outer.all(outer => outer.count >= repeats) {
    proof if repeats > 1 { shape.first_executions_repeat(@shape(), repeats) }
    return true
  }

  spec applies = are_real(@addresses()) and repeats > 1
  var passes = @first_passes(), longest_run = 0, last_passes = @first_passes()
  loop {
    invariant if applies {
      @shape().reaches(passes) and shape.has_made(@shape(), longest_run, last_passes, repeats)
    }

    proof if applies { shape.run_has_made(@shape(), passes, repeats) }
    longest_run = max(longest_run, @run_at(passes).count)
    for level, pass in passes {
      invariant if applies { shape.has_made(@shape(), longest_run, last_passes, repeats) }

      last_passes[level] = max(last_passes[level], pass)
    }

    if @advance(edit passes) is none { break }
  }

  longest_run >= repeats and last_passes.all(pass => pass + 1 >= repeats)
}

// Whether the two run the same loops, whatever their addresses.
pub fn Formula.has_counts_of(self, other: Formula) -> Bool {
  claim if result { shape.have_same_counts(@shape(), other.shape()) }

  @first.count == other.first.count
    and @outer.map(mine => Loop { ..mine, stride: 0 })
      == other.outer.map(theirs => Loop { ..theirs, stride: 0 })
}

// Returns the loop of two passes that does this formula and then `next`, if there is one.
pub fn Formula.loop_to(self, next: Formula) -> Loop? {
  claim if result is some(step) { next.shape() == @shape().shifted(step.level(), 1) }

  if @first.stride != next.first.stride or @outer.size != next.outer.size { return none }

  var growth = List<Int>()
  for level, mine in @outer {
    invariant growth.size == level
    invariant every at in 0..level {
      next.outer[at].level() == Level { ..@outer[at].level(), count: @outer[at].count + growth[at] }
    }

    theirs = next.outer[level]
    if mine.stride != theirs.stride or mine.run_growth != theirs.run_growth { return none }
    if mine.growth != theirs.growth { return none }
    growth.push(theirs.count - mine.count)
  }

  stride = next.first.start -% @first.start
  step = Loop { count: 2, stride, run_growth: next.first.count - @first.count, growth }
  step
}
