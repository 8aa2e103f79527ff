// Where each address is in a shape's loops, and how its corners bound its other runs.
part of shape

proof fn finds_next_passes(shape: Shape, passes: [Int], level: Int) {
  require passes.size == shape.outer.size, level >= 0, shape.is_last(passes, level)
  require shape.reaches(passes),
    shape.has_run(passes),
    shape.run_end(passes) < shape.addresses().size
  decreases passes.size - level

  spec next = shape.next_passes(passes, level)
  claim shape.reaches(next) and shape.offset(next) == shape.run_end(passes)

  if level == passes.size {
    last_run(shape, passes)
  } else if passes[level] + 1 >= shape.count_at(passes, level) {
    finds_next_passes(shape, passes, level + 1)
  } else {
    next_run(shape, passes, next, level)
  }
}

pub proof fn spot_is_in_its_run(shape: Shape, number: Int) {
  require are_real(shape.addresses()), 0 <= number < shape.addresses().size
  decreases number

  spec spot = shape.spot(number)
  spec run = shape.run(spot.passes)
  claim shape.reaches(spot.passes) and shape.has_run(spot.passes) and 0 <= spot.at < run.count
  claim shape.offset(spot.passes) + spot.at == number
    and shape.run_end(spot.passes) <= shape.addresses().size
  claim shape.addresses()[number] == stepped(run.start, run.stride, spot.at)

  if number == 0 {
    first_run(shape, spot.passes)
  } else {
    spot_is_in_its_run(shape, number - 1)
    if spot.at == 0 { finds_next_passes(shape, shape.spot(number - 1).passes, 0) }
  }

  run_is_at_its_offset(shape, spot.passes)
}

pub proof fn further_along_run(shape: Shape, number: Int, more: Int) {
  spec spot = shape.spot(number)

  require number >= 0, more >= 0, spot.at + more < shape.run(spot.passes).count
  decreases more

  claim shape.spot(number + more) == Spot { ..spot, at: spot.at + more }

  if more > 0 { further_along_run(shape, number, more - 1) }
}

proof fn advances_to_next_passes(shape: Shape, before: [Int], after: [Int], level: Int, from: Int) {
  require shape.advances(before, after, level), 0 <= from <= level
  decreases level - from
  claim shape.next_passes(before, from) == after

  if from < level {
    advances_to_next_passes(shape, before, after, level, from + 1)
  }
}

pub proof fn start_of_next_run(shape: Shape, number: Int, after: [Int], level: Int) {
  spec last = shape.spot(number)

  require number >= 0,
    last.at + 1 == shape.run(last.passes).count,
    shape.advances(last.passes, after, level)

  claim shape.spot(number + 1) == Spot { passes: after }

  advances_to_next_passes(shape, last.passes, after, level, 0)
}

// Whether the two run the same loops, whatever their addresses.
pub spec fn have_same_counts(first: Shape, second: Shape) -> Bool {
  first.count == second.count
    and first.outer.size == second.outer.size
    and every at in 0..first.outer.size {
      first.outer[at] == Level { ..second.outer[at], stride: first.outer[at].stride }
    }
}

proof fn same_counts_inside(first: Shape, second: Shape, passes: [Int], level: Int) {
  require have_same_counts(first, second)
  decreases first.outer.size
  claim have_same_counts(first.inside(passes, level), second.inside(passes, level))

  number = passes.get(first.outer.size - 1) else 0
  if first.outer.size > max(level, 0) {
    same_counts_inside(first.pass(number), second.pass(number), passes, level)
  }
}

proof fn same_next_passes(first: Shape, second: Shape, passes: [Int], level: Int) {
  require have_same_counts(first, second), level >= 0
  decreases passes.size - level
  claim first.next_passes(passes, level) == second.next_passes(passes, level)

  same_counts_inside(first, second, passes, level + 1)
  if level < passes.size { same_next_passes(first, second, passes, level + 1) }
}

pub proof fn same_spot(first: Shape, second: Shape, number: Int) {
  require have_same_counts(first, second)
  decreases number
  claim first.spot(number) == second.spot(number)

  if number > 0 {
    same_spot(first, second, number - 1)
    same_counts_inside(first, second, first.spot(number - 1).passes, 0)
    same_next_passes(first, second, first.spot(number - 1).passes, 0)
  }
}

// A loop's count depends only on the passes of the loops outside it.
pub proof fn same_count(shape: Shape, these: [Int], those: [Int], level: Int) {
  require these.size == those.size, 0 <= level < shape.outer.size <= these.size
  require every above in level + 1..these.size { these[above] == those[above] }
  decreases shape.outer.size
  claim shape.count_at(these, level) == shape.count_at(those, level)

  if level + 1 < shape.outer.size {
    same_count(shape.pass(these[shape.outer.size - 1]), these, those, level)
  }
}

// A point between two others, as the weights of an average.
pub spec data Mix { first: Int, second: Int }

pub spec fn Mix.gives(self, mixed: Int, first: Int, second: Int) -> Bool {
  opaque

  @first >= 0
    and @second >= 0
    and @first + @second > 0
    and (@first + @second) * mixed == @first * first + @second * second
}

pub spec fn Mix.is_valid(self) -> Bool { @first >= 0 and @second >= 0 and @first + @second > 0 }

pub proof fn mixes_constant(mix: Mix, value: Int) {
  require mix.is_valid()
  claim mix.gives(value, value, value)
}

pub proof fn mixes_sum(mix: Mix, sum: (Int, Int, Int), factor: Int, term: (Int, Int, Int)) {
  require mix.gives(sum.0, sum.1, sum.2), mix.gives(term.0, term.1, term.2)
  claim mix.gives(sum.0 + factor * term.0, sum.1 + factor * term.1, sum.2 + factor * term.2)
}

pub proof fn mix_is_between(mix: Mix, mixed: Int, first: Int, second: Int) {
  require mix.gives(mixed, first, second)
  claim min(first, second) <= mixed <= max(first, second)
}

// Three runs, of which the first is between the others in the loops from some level out.
pub spec data Between { mix: Mix, mixed: List<Int>, first: List<Int>, second: List<Int> }

pub spec fn Between.holds_from(self, level: Int) -> Bool {
  @mix.is_valid()
    and level >= 0
    and @first.size == @mixed.size
    and @second.size == @mixed.size
    and every at in level..@mixed.size { @mix.gives(@mixed[at], @first[at], @second[at]) }
}

// The count of the loop at that depth, of which the runs' is 0.
pub spec fn Shape.count_of(self, depth: Int) -> Int { @outer.get(depth - 1)?.count else @count }

pub proof fn mixes_count(shape: Shape, runs: Between, level: Int, depth: Int) {
  require runs.holds_from(level),
    0 <= depth <= level <= shape.outer.size,
    runs.mixed.size == shape.outer.size
  decreases shape.outer.size - level
  claim runs.mix.gives(
    shape.inside(runs.mixed, level).count_of(depth),
    shape.inside(runs.first, level).count_of(depth),
    shape.inside(runs.second, level).count_of(depth),
  )

  if level < shape.outer.size {
    mixes_count(shape, runs, level + 1, depth)
    fixing_a_loop(shape, runs.mixed, level)
    fixing_a_loop(shape, runs.first, level)
    fixing_a_loop(shape, runs.second, level)
  }
}

// Whether the run is there, and the loops in `from..to` are each on their first pass or their last.
pub spec fn Shape.is_at_ends(self, passes: [Int], from: Int, to: Int) -> Bool {
  passes.size == @outer.size
    and @reaches(passes)
    and 0 <= from
    and to <= passes.size
    and every level in from..to {
      passes[level] == 0 or passes[level] == @count_at(passes, level) - 1
    }
}

pub spec fn Shape.is_corner(self, passes: [Int]) -> Bool {
  opaque

  @is_at_ends(passes, 0, @outer.size)
}

proof fn to_last_pass(shape: Shape, passes: [Int], level: Int, to: Int) {
  require are_real(shape.addresses()),
    0 <= level < to,
    shape.is_at_ends(passes, level + 1, to),
    every inner in 0..level { passes[inner] == 0 }

  spec last = passes.with_item_at(level, shape.count_at(passes, level) - 1)
  claim shape.is_at_ends(last, 0, to)

  through_run(shape, passes)
  prove every above in level..passes.size {
    shape.count_at(last, above) == shape.count_at(passes, above)
  } by {
    same_count(shape, last, passes, above)
  }
}

// Puts the loops inside `level` of the two outer runs at the same ends as the middle one's.
spec fn with_same_ends(shape: Shape, runs: Between, level: Int, to: Int) -> Between {
  opaque

  require are_real(shape.addresses()),
    0 <= level < to,
    runs.holds_from(level),
    shape.is_at_ends(runs.mixed, 0, level)
  require shape.is_at_ends(runs.first, 0, to), shape.is_at_ends(runs.second, 0, to)
  require every inner in 0..level { runs.first[inner] == 0 and runs.second[inner] == 0 }
  decreases level
  claim result.mixed == runs.mixed and result.holds_from(0)
  claim shape.is_at_ends(result.first, 0, to) and shape.is_at_ends(result.second, 0, to)

  if level == 0 { return runs }
  at = level - 1
  mixes_constant(runs.mix, 0)
  if runs.mixed[at] == 0 { return with_same_ends(shape, runs, at, to) }

  counts = (
    shape.count_at(runs.mixed, at),
    shape.count_at(runs.first, at),
    shape.count_at(runs.second, at),
  )
  mixes_count(shape, runs, level, level)
  unfold shape.count_at(runs.mixed, at)
  unfold shape.count_at(runs.first, at)
  unfold shape.count_at(runs.second, at)
  mixes_constant(runs.mix, 1)
  mixes_sum(runs.mix, counts, -1, (1, 1, 1))
  to_last_pass(shape, runs.first, at, to)
  to_last_pass(shape, runs.second, at, to)
  (first, second) =
    (runs.first.with_item_at(at, counts.1 - 1), runs.second.with_item_at(at, counts.2 - 1))
  with_same_ends(shape, Between { ..runs, first, second }, at, to)
}

// A run is between two that have one more loop at an end. So in the end it's between corners.
pub spec fn Shape.ends_around(self, passes: [Int], level: Int) -> Between {
  opaque

  require are_real(@addresses()),
    @is_at_ends(passes, 0, level),
    0 <= level < passes.size,
    passes[level] != 0
  claim result.mixed == passes and result.holds_from(0)
  claim @is_at_ends(result.first, 0, level + 1) and @is_at_ends(result.second, 0, level + 1)

  first = passes[..level + 1].map(_ => 0) + passes[level + 1..]
  last = @count_at(passes, level) - 1
  prove every above in level..passes.size {
    @count_at(first, above) == @count_at(passes, above)
  } by {
    same_count(self, first, passes, above)
  }

  unfold @reaches(passes)
  unfold @reaches(first)
  to_last_pass(self, first, level, level + 1)
  mix = Mix { first: last - passes[level], second: passes[level] }
  prove mix.gives(passes[level], 0, last)
  prove every pass in passes { mix.gives(pass, pass, pass) } by { mixes_constant(mix, pass) }
  with_same_ends(
    self,
    Between { mix, mixed: passes, first, second: first.with_item_at(level, last) },
    level,
    level + 1,
  )
}

spec fn is_later_at(later: [Int], earlier: [Int], level: Int) -> Bool {
  later.size == earlier.size
    and 0 <= level < later.size
    and later[level] > earlier[level]
    and every above in level + 1..later.size { later[above] == earlier[above] }
}

pub spec fn is_later(later: [Int], earlier: [Int]) -> Bool {
  opaque

  any level in 0..later.size { is_later_at(later, earlier, level) }
}

pub proof fn no_corner_is_after_the_last(shape: Shape, last: [Int], corner: [Int], level: Int) {
  require shape.is_corner(corner),
    last.size == shape.outer.size,
    level >= 0,
    shape.is_last(last, level)
  require every above in level..last.size { corner.get(above) == last[above] }
  require every pass in last { pass >= 0 }
  decreases level
  claim corner == last or is_later(last, corner)

  if level > 0 and corner[level - 1] == last[level - 1] {
    no_corner_is_after_the_last(shape, last, corner, level - 1)
  } else if level > 0 {
    same_count(shape, last, corner, level - 1)
  }
}

pub proof fn no_corner_is_skipped(
  shape: Shape,
  before: [Int],
  next: [Int],
  level: Int,
  corner: [Int],
) {
  require shape.is_corner(corner),
    before.size == shape.outer.size,
    shape.advances(before, next, level),
    0 <= level < next.size
  require every pass in before { pass >= 0 }

  spec after = next.with_item_at(level, shape.count_at(next, level) - 1)
  claim if is_later(after, corner) { corner == before or is_later(before, corner) }

  prove every at in 0..after.size {
    if is_later_at(after, corner, at) { corner == before or is_later(before, corner) }
  } by {
    if at == level and corner[level] == before[level] {
      no_corner_is_after_the_last(shape, before, corner, level)
    } else {
      if at == level { same_count(shape, next, corner, level) }
    }
  }
}
