// Why going from run to run visits a shape's addresses in order.
part of shape

// A stride can be taken as a step down.
pub proof fn stepped_by(address: u64, stride: u64, change: Int, times: Int) {
  require change == stride or change == stride - (1 << 64)
  claim stepped(address, stride, times) == (address + change * times).floor_mod(1 << 64)
}

pub proof fn first_steps(address: u64, stride: u64) {
  claim stepped(address, stride, 0) == address and stepped(address, stride, 1) == address +% stride
}

pub proof fn spaced_splits(start: u64, stride: u64, count: Int, at: Int) {
  require 0 <= at <= count
  claim spaced(start, stride, count)
    == spaced(start, stride, at) + spaced(stepped(start, stride, at), stride, count - at)
}

pub proof fn passes_split(shape: Shape, from: Int, at: Int, to: Int) {
  require from <= at <= to
  decreases to - at
  claim shape.passes(from, to) == shape.passes(from, at) + shape.passes(at, to)

  if at < to { passes_split(shape, from, at, to - 1) }
}

pub proof fn around_pass(shape: Shape, number: Int) {
  require shape.outer.size > 0, 0 <= number < shape.pass_count()
  claim shape.addresses()
    == shape.passes(0, number)
      + shape.pass(number).addresses()
      + shape.passes(number + 1, shape.pass_count())

  passes_split(shape, 0, number + 1, shape.pass_count())
}

// Fixing one more loop is taking a pass of what's left.
pub proof fn one_level_in(shape: Shape, passes: [Int], level: Int) {
  require 0 <= level < shape.outer.size
  decreases shape.outer.size
  claim shape.inside(passes, level)
    == shape.inside(passes, level + 1).pass(passes.get(level) else 0)

  inner = shape.pass(passes.get(shape.outer.size - 1) else 0)
  if level + 1 < shape.outer.size { one_level_in(inner, passes, level) }
}

// A run of a nest is a run of one of its passes.
pub proof fn within_pass(shape: Shape, passes: [Int]) {
  require 0 < shape.outer.size <= passes.size

  spec top = shape.outer.size - 1
  spec inner = shape.pass(passes[top])
  claim shape.run(passes) == inner.run(passes) and shape.count_at(passes, top) == shape.pass_count()
  claim every level in 0..top {
    shape.count_at(passes, level) == inner.count_at(passes, level)
  }

  claim shape.has_run(passes) == (shape.pass_count() >= 1 and inner.has_run(passes))
  claim shape.reaches(passes)
    == ((passes[top] == 0 or 0 < passes[top] < shape.pass_count()) and inner.reaches(passes))
  claim shape.offset(passes)
    == if shape.pass_count() < 1 {
      0
    } else {
      shape.passes(0, passes[top]).size + inner.offset(passes)
    }
}

pub proof fn first_run(shape: Shape, passes: [Int]) {
  require shape.outer.size <= passes.size, every level in 0..shape.outer.size { passes[level] == 0 }
  decreases shape.outer.size
  claim shape.reaches(passes) and shape.offset(passes) == 0
  claim shape.run(passes) == Shape { ..shape, outer: [] }

  if shape.outer.size > 0 { first_run(shape.pass(0), passes) }
}

pub proof fn run_is_at_its_offset(shape: Shape, passes: [Int]) {
  require shape.reaches(passes)
  decreases shape.outer.size

  spec all = shape.addresses()
  spec run = shape.run(passes)
  claim shape.offset(passes) < all.size
  claim shape.has_run(passes) == (all[shape.offset(passes)] != no_address)
  claim if shape.has_run(passes) {
    run.count >= 1
      and shape.run_end(passes) <= all.size
      and all[shape.offset(passes)..shape.run_end(passes)]
        == spaced(run.start, run.stride, run.count)
  }

  if shape.outer.size > 0 {
    within_pass(shape, passes)
    number = passes[shape.outer.size - 1]
    if shape.pass_count() >= 1 {
      run_is_at_its_offset(shape.pass(number), passes)
      around_pass(shape, number)
    }
  }
}

pub proof fn last_run(shape: Shape, passes: [Int]) {
  require shape.reaches(passes), shape.has_run(passes), shape.is_last(passes, shape.outer.size)
  decreases shape.outer.size
  claim shape.run_end(passes) == shape.addresses().size

  if shape.outer.size > 0 { last_run(shape.pass(passes[shape.outer.size - 1]), passes) }
}

pub proof fn next_run(shape: Shape, before: [Int], after: [Int], level: Int) {
  require shape.reaches(before), shape.has_run(before), shape.advances(before, after, level)
  decreases shape.outer.size
  claim shape.reaches(after) and shape.offset(after) == shape.run_end(before)

  top = shape.outer.size - 1
  within_pass(shape, before)
  if level == top {
    last_run(shape.pass(before[top]), before)
    first_run(shape.pass(after[top]), after)
  } else {
    next_run(shape.pass(before[top]), before, after, level)
  }
}

proof fn only_counts_change(shape: Shape, passes: [Int], level: Int) {
  require 0 <= level <= shape.outer.size
  decreases shape.outer.size - level

  spec inside = shape.inside(passes, level)
  claim every at in 0..level {
    inside.outer[at] == Level { ..shape.outer[at], count: inside.outer[at].count }
  }

  if level < shape.outer.size { only_counts_change(shape, passes, level + 1) }
}

pub proof fn fixing_a_loop(shape: Shape, passes: [Int], level: Int) {
  require 0 <= level < shape.outer.size

  spec number = passes.get(level) else 0
  spec fixed = shape.outer[level]
  spec outer = shape.inside(passes, level + 1)
  spec inner = shape.inside(passes, level)
  claim inner.start == stepped(outer.start, fixed.stride, number) and inner.stride == outer.stride
  claim inner.count == outer.count + fixed.run_growth * number
  claim every at in 0..level {
    inner.outer[at].count == outer.outer[at].count + (fixed.growth.get(at) else 0) * number
  }

  only_counts_change(shape, passes, level + 1)
}

pub proof fn has_an_address(shape: Shape) {
  claim shape.addresses().size >= 1
  claim if are_real(shape.addresses()) { shape.pass_count() >= 1 }
}

// A run shows that each loop has made at least as many passes as it took to get there.
pub proof fn run_shows_passes(shape: Shape, passes: [Int], depth: Int, made: Int) {
  require shape.reaches(passes),
    shape.has_run(passes),
    0 <= depth <= shape.outer.size <= passes.size
  require made <= if depth == 0 { shape.run(passes).count } else { passes[depth - 1] + 1 }
  decreases shape.outer.size
  claim shape.ever_makes(depth, made)

  if shape.outer.size > 0 {
    if depth < shape.outer.size {
      run_shows_passes(shape.pass(passes[shape.outer.size - 1]), passes, depth, made)
    }
  }
}

pub proof fn shifts_add(shape: Shape, around: Level, again: Level, first: Int, second: Int) {
  require again == Level { ..around, count: again.count }
  claim shape.shifted(around, first).shifted(again, second) == shape.shifted(around, first + second)
}

// Whether `nest` is a loop like `around`, with any count, whose first pass is `first`.
pub spec fn is_loop_over(nest: Shape, first: Shape, around: Level) -> Bool {
  nest == Shape { ..first, outer: first.outer + [Level { ..around, count: nest.pass_count() }] }
}

pub proof fn pass_of_loop(nest: Shape, base: Shape, around: Level, from: Int, number: Int) {
  require is_loop_over(nest, base.shifted(around, from), around)
  claim nest.pass(number) == base.shifted(around, from + number)
}

// Whether `nest` is `whole`, with its outermost loop beginning at pass `from` and ending anywhere.
pub spec fn starts_at_pass(nest: Shape, whole: Shape, from: Int) -> Bool {
  whole.outer.size > 0 and is_loop_over(nest, whole.pass(from), whole.outer[whole.outer.size - 1])
}

pub proof fn same_pass(nest: Shape, whole: Shape, from: Int, number: Int) {
  require starts_at_pass(nest, whole, from)
  claim nest.pass(number) == whole.pass(from + number)
}

pub proof fn same_passes(nest: Shape, whole: Shape, from: Int, count: Int) {
  require starts_at_pass(nest, whole, from)
  decreases max(count, 0)
  claim nest.passes(0, count) == whole.passes(from, from + count)

  if count > 0 {
    same_passes(nest, whole, from, count - 1)
    same_pass(nest, whole, from, count - 1)
  }
}

proof fn more_passes_still_make(nest: Shape, whole: Shape, from: Int, depth: Int, passes: Int) {
  require starts_at_pass(nest, whole, from),
    from <= 0,
    from + nest.pass_count() >= whole.pass_count()
  require whole.ever_makes(depth, passes)
  claim nest.ever_makes(depth, passes)

  prove every number in 0..whole.pass_count() { whole.pass(number) == nest.pass(number - from) }
}

pub proof fn more_passes_still_repeat(nest: Shape, whole: Shape, from: Int, passes: Int) {
  require starts_at_pass(nest, whole, from),
    from <= 0,
    from + nest.pass_count() >= whole.pass_count()
  require whole.repeats(passes)
  claim nest.repeats(passes)

  prove every depth in 0..nest.outer.size + 1 { nest.ever_makes(depth, passes) } by {
    more_passes_still_make(nest, whole, from, depth, passes)
  }
}

pub proof fn real_through_run(shape: Shape, passes: [Int]) {
  require shape.reaches(passes), shape.has_run(passes)
  require are_real(shape.addresses().first_items(shape.offset(passes)))
  claim 0 <= shape.run_end(passes)
    and are_real(shape.addresses().first_items(shape.run_end(passes)))

  run_is_at_its_offset(shape, passes)
}

// A loop around enough passes repeats enough, if its first pass does.
pub proof fn loop_repeats(nest: Shape, passes: Int) {
  require nest.pass_count() >= passes >= 1, nest.outer.size == 0 or nest.pass(0).repeats(passes)
  claim nest.repeats(passes)
}

pub proof fn first_executions_repeat(shape: Shape, passes: Int) {
  require shape.count >= passes >= 1, every level in shape.outer { level.count >= passes }
  decreases shape.outer.size
  claim shape.repeats(passes)

  if shape.outer.size > 0 { first_executions_repeat(shape.pass(0), passes) }
}

// Whether each loop that seems to have made enough passes, by these numbers, really has.
pub spec fn has_made(shape: Shape, longest_run: Int, last_passes: [Int], enough: Int) -> Bool {
  (longest_run < enough or shape.ever_makes(0, enough)) and every level in 0..last_passes.size {
    last_passes[level] + 1 < enough or shape.ever_makes(level + 1, enough)
  }
}

pub proof fn run_has_made(shape: Shape, passes: [Int], enough: Int) {
  require shape.reaches(passes), are_real(shape.addresses()), passes.size == shape.outer.size
  claim shape.has_run(passes) and has_made(shape, shape.run(passes).count, passes, enough)

  run_is_at_its_offset(shape, passes)
  if shape.run(passes).count >= enough { run_shows_passes(shape, passes, 0, enough) }
}

// The first `taken` addresses of a run that begins among the shape's first `count`.
pub proof fn run_of_first(shape: Shape, passes: [Int], count: Int, taken: Int) {
  spec from = shape.offset(passes)
  spec run = shape.run(passes)

  require shape.reaches(passes),
    from < count <= shape.addresses().size,
    are_real(shape.addresses()[..count])
  require taken == min(run.count, count - from)

  claim shape.has_run(passes) and taken > 0
  claim shape.addresses()[..from + taken]
    == shape.addresses()[..from] + spaced(run.start, run.stride, taken)

  run_is_at_its_offset(shape, passes)
}

pub proof fn real_pass(shape: Shape, number: Int) {
  require shape.outer.size > 0, 0 <= number < shape.pass_count(), are_real(shape.addresses())
  claim are_real(shape.passes(0, number)) and are_real(shape.pass(number).addresses())
  claim shape.passes(0, number + 1) == shape.passes(0, number) + shape.pass(number).addresses()
  claim shape.passes(0, number + 1).is_prefix_of(shape.addresses())
  claim shape.addresses() == shape.passes(0, shape.pass_count())

  around_pass(shape, number)
}

pub proof fn one_more_step(start: u64, stride: u64, count: Int) {
  claim stepped(start, stride, count + 1) == stepped(start, stride, count) +% stride
  claim stepped(start, stride, 0) == start
}

pub proof fn through_run(shape: Shape, passes: [Int]) {
  require shape.reaches(passes), are_real(shape.addresses())

  spec run = shape.run(passes)
  claim shape.has_run(passes) and run.count > 0 and shape.run_end(passes) <= shape.addresses().size
  claim shape.addresses()[..shape.run_end(passes)]
    == shape.addresses()[..shape.offset(passes)] + spaced(run.start, run.stride, run.count)

  run_is_at_its_offset(shape, passes)
}
