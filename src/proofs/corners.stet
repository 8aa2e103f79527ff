// Where each address is in a shape's loops, and how its corners bound its other rows.
part of shape

proof fn finds_next_passes(shape: Shape, passes: [Int], level: Int) {
  require passes.size == shape.outer.size, level >= 0, shape.is_last(passes, level)
  require shape.reaches(passes),
    shape.has_row(passes),
    shape.row_end(passes) < shape.addresses().size
  decreases passes.size - level

  spec next = shape.next_passes(passes, level)
  claim shape.reaches(next) and shape.offset(next) == shape.row_end(passes)

  if level == passes.size {
    last_row(shape, passes)
  } else if passes[level] + 1 >= shape.count_at(passes, level) {
    finds_next_passes(shape, passes, level + 1)
  } else {
    next_row(shape, passes, next, level)
  }
}

pub proof fn spot_is_in_its_row(shape: Shape, number: Int) {
  require are_real(shape.addresses()), 0 <= number < shape.addresses().size
  decreases number

  spec spot = shape.spot(number)
  spec row = shape.row(spot.passes)
  claim shape.reaches(spot.passes) and shape.has_row(spot.passes) and 0 <= spot.at < row.count
  claim shape.offset(spot.passes) + spot.at == number
    and shape.row_end(spot.passes) <= shape.addresses().size
  claim shape.addresses()[number] == stepped(row.start, row.stride, spot.at)

  if number == 0 {
    first_row(shape, spot.passes)
  } else {
    spot_is_in_its_row(shape, number - 1)
    if spot.at == 0 { finds_next_passes(shape, shape.spot(number - 1).passes, 0) }
  }

  row_is_at_its_offset(shape, spot.passes)
}

pub proof fn further_along_row(shape: Shape, number: Int, more: Int) {
  spec spot = shape.spot(number)

  require number >= 0, more >= 0, spot.at + more < shape.row(spot.passes).count
  decreases more

  claim shape.spot(number + more) == Spot { ..spot, at: spot.at + more }

  if more > 0 { further_along_row(shape, number, more - 1) }
}

proof fn advances_to_next_passes(shape: Shape, before: [Int], after: [Int], level: Int, from: Int) {
  require shape.advances(before, after, level), 0 <= from <= level
  decreases level - from
  claim shape.next_passes(before, from) == after

  if from < level {
    advances_to_next_passes(shape, before, after, level, from + 1)
  }
}

pub proof fn start_of_next_row(shape: Shape, number: Int, after: [Int], level: Int) {
  spec last = shape.spot(number)

  require number >= 0,
    last.at + 1 == shape.row(last.passes).count,
    shape.advances(last.passes, after, level)

  claim shape.spot(number + 1) == Spot { passes: after }

  advances_to_next_passes(shape, last.passes, after, level, 0)
}

// Whether the two run the same loops, whatever their addresses.
pub spec fn have_same_counts(first: Shape, second: Shape) -> Bool {
  first.count == second.count
    and first.outer.size == second.outer.size
    and every at in 0..first.outer.size {
      first.outer[at] == Level { ..second.outer[at], stride: first.outer[at].stride }
    }
}

proof fn same_counts_inside(first: Shape, second: Shape, passes: [Int], level: Int) {
  require have_same_counts(first, second)
  decreases first.outer.size
  claim have_same_counts(first.inside(passes, level), second.inside(passes, level))

  number = passes.get(first.outer.size - 1) else 0
  if first.outer.size > max(level, 0) {
    same_counts_inside(first.pass(number), second.pass(number), passes, level)
  }
}

proof fn same_next_passes(first: Shape, second: Shape, passes: [Int], level: Int) {
  require have_same_counts(first, second), level >= 0
  decreases passes.size - level
  claim first.next_passes(passes, level) == second.next_passes(passes, level)

  same_counts_inside(first, second, passes, level + 1)
  if level < passes.size { same_next_passes(first, second, passes, level + 1) }
}

pub proof fn same_spot(first: Shape, second: Shape, number: Int) {
  require have_same_counts(first, second)
  decreases number
  claim first.spot(number) == second.spot(number)

  if number > 0 {
    same_spot(first, second, number - 1)
    same_counts_inside(first, second, first.spot(number - 1).passes, 0)
    same_next_passes(first, second, first.spot(number - 1).passes, 0)
  }
}

// A loop's count depends only on the passes of the loops outside it.
pub proof fn same_count(shape: Shape, these: [Int], those: [Int], level: Int) {
  require these.size == those.size, 0 <= level < shape.outer.size <= these.size
  require every above in level + 1..these.size { these[above] == those[above] }
  decreases shape.outer.size
  claim shape.count_at(these, level) == shape.count_at(those, level)

  if level + 1 < shape.outer.size {
    same_count(shape.pass(these[shape.outer.size - 1]), these, those, level)
  }
}

// A point between two others, as the weights of an average.
pub spec data Mix { first: Int, second: Int }

pub spec fn Mix.gives(self, mixed: Int, first: Int, second: Int) -> Bool {
  opaque

  @first >= 0
    and @second >= 0
    and @first + @second > 0
    and (@first + @second) * mixed == @first * first + @second * second
}

pub spec fn Mix.is_valid(self) -> Bool { @first >= 0 and @second >= 0 and @first + @second > 0 }

pub proof fn mixes_constant(mix: Mix, value: Int) {
  require mix.is_valid()
  claim mix.gives(value, value, value)
}

pub proof fn mixes_sum(mix: Mix, sum: (Int, Int, Int), factor: Int, term: (Int, Int, Int)) {
  require mix.gives(sum.0, sum.1, sum.2), mix.gives(term.0, term.1, term.2)
  claim mix.gives(sum.0 + factor * term.0, sum.1 + factor * term.1, sum.2 + factor * term.2)
}

pub proof fn mix_is_between(mix: Mix, mixed: Int, first: Int, second: Int) {
  require mix.gives(mixed, first, second)
  claim min(first, second) <= mixed <= max(first, second)
}

// Three rows, of which the first is between the others in the loops from some level out.
pub spec data Between { mix: Mix, mixed: List<Int>, first: List<Int>, second: List<Int> }

pub spec fn Between.holds_from(self, level: Int) -> Bool {
  @mix.is_valid()
    and level >= 0
    and @first.size == @mixed.size
    and @second.size == @mixed.size
    and every at in level..@mixed.size { @mix.gives(@mixed[at], @first[at], @second[at]) }
}

// The count of the loop at that depth, of which the rows' is 0.
pub spec fn Shape.count_of(self, depth: Int) -> Int { @outer.get(depth - 1)?.count else @count }

pub proof fn mixes_count(shape: Shape, rows: Between, level: Int, depth: Int) {
  require rows.holds_from(level),
    0 <= depth <= level <= shape.outer.size,
    rows.mixed.size == shape.outer.size
  decreases shape.outer.size - level
  claim rows.mix.gives(
    shape.inside(rows.mixed, level).count_of(depth),
    shape.inside(rows.first, level).count_of(depth),
    shape.inside(rows.second, level).count_of(depth),
  )

  if level < shape.outer.size {
    mixes_count(shape, rows, level + 1, depth)
    fixing_a_loop(shape, rows.mixed, level)
    fixing_a_loop(shape, rows.first, level)
    fixing_a_loop(shape, rows.second, level)
    counts = (
      shape.inside(rows.mixed, level + 1).count_of(depth),
      shape.inside(rows.first, level + 1).count_of(depth),
      shape.inside(rows.second, level + 1).count_of(depth),
    )
    growth = if depth == 0 {
      shape.outer[level].row_growth
    } else {
      shape.outer[level].growth.get(depth - 1) else 0
    }

    mixes_sum(rows.mix, counts, growth, (rows.mixed[level], rows.first[level], rows.second[level]))
  }
}

// Whether the row is there, and the loops in `from..to` are each on their first pass or their last.
pub spec fn Shape.is_at_ends(self, passes: [Int], from: Int, to: Int) -> Bool {
  passes.size == @outer.size
    and @reaches(passes)
    and 0 <= from
    and to <= passes.size
    and every level in from..to {
      passes[level] == 0 or passes[level] == @count_at(passes, level) - 1
    }
}

pub spec fn Shape.is_corner(self, passes: [Int]) -> Bool {
  opaque

  @is_at_ends(passes, 0, @outer.size)
}

proof fn to_last_pass(shape: Shape, passes: [Int], level: Int, to: Int) {
  require are_real(shape.addresses()),
    0 <= level < to,
    shape.is_at_ends(passes, level + 1, to),
    every inner in 0..level { passes[inner] == 0 }

  spec last = passes.with_item_at(level, shape.count_at(passes, level) - 1)
  claim shape.is_at_ends(last, 0, to)

  through_row(shape, passes)
  prove every above in level..passes.size {
    shape.count_at(last, above) == shape.count_at(passes, above)
  } by {
    same_count(shape, last, passes, above)
  }
}

// Puts the loops inside `level` of the two outer rows at the same ends as the middle one's.
spec fn with_same_ends(shape: Shape, rows: Between, level: Int, to: Int) -> Between {
  opaque

  require are_real(shape.addresses()),
    0 <= level < to,
    rows.holds_from(level),
    shape.is_at_ends(rows.mixed, 0, level)
  require shape.is_at_ends(rows.first, 0, to), shape.is_at_ends(rows.second, 0, to)
  require every inner in 0..level { rows.first[inner] == 0 and rows.second[inner] == 0 }
  decreases level
  claim result.mixed == rows.mixed and result.holds_from(0)
  claim shape.is_at_ends(result.first, 0, to) and shape.is_at_ends(result.second, 0, to)

  if level == 0 { return rows }
  at = level - 1
  mixes_constant(rows.mix, 0)
  if rows.mixed[at] == 0 { return with_same_ends(shape, rows, at, to) }

  counts = (
    shape.count_at(rows.mixed, at),
    shape.count_at(rows.first, at),
    shape.count_at(rows.second, at),
  )
  mixes_count(shape, rows, level, level)
  unfold shape.count_at(rows.mixed, at)
  unfold shape.count_at(rows.first, at)
  unfold shape.count_at(rows.second, at)
  mixes_constant(rows.mix, 1)
  mixes_sum(rows.mix, counts, -1, (1, 1, 1))
  to_last_pass(shape, rows.first, at, to)
  to_last_pass(shape, rows.second, at, to)
  (first, second) =
    (rows.first.with_item_at(at, counts.1 - 1), rows.second.with_item_at(at, counts.2 - 1))
  with_same_ends(shape, Between { ..rows, first, second }, at, to)
}

// A row is between two that have one more loop at an end. So in the end it's between corners.
pub spec fn Shape.ends_around(self, passes: [Int], level: Int) -> Between {
  opaque

  require are_real(@addresses()),
    @is_at_ends(passes, 0, level),
    0 <= level < passes.size,
    passes[level] != 0
  claim result.mixed == passes and result.holds_from(0)
  claim @is_at_ends(result.first, 0, level + 1) and @is_at_ends(result.second, 0, level + 1)

  first = passes[..level + 1].map(_ => 0) + passes[level + 1..]
  last = @count_at(passes, level) - 1
  prove every above in level..passes.size {
    @count_at(first, above) == @count_at(passes, above)
  } by {
    same_count(self, first, passes, above)
  }

  unfold @reaches(passes)
  unfold @reaches(first)
  to_last_pass(self, first, level, level + 1)
  mix = Mix { first: last - passes[level], second: passes[level] }
  prove mix.gives(passes[level], 0, last)
  prove every pass in passes { mix.gives(pass, pass, pass) } by { mixes_constant(mix, pass) }
  with_same_ends(
    self,
    Between { mix, mixed: passes, first, second: first.with_item_at(level, last) },
    level,
    level + 1,
  )
}

spec fn is_later_at(later: [Int], earlier: [Int], level: Int) -> Bool {
  later.size == earlier.size
    and 0 <= level < later.size
    and later[level] > earlier[level]
    and every above in level + 1..later.size { later[above] == earlier[above] }
}

pub spec fn is_later(later: [Int], earlier: [Int]) -> Bool {
  opaque

  any level in 0..later.size { is_later_at(later, earlier, level) }
}

pub proof fn no_corner_is_after_the_last(shape: Shape, last: [Int], corner: [Int], level: Int) {
  require shape.is_corner(corner),
    last.size == shape.outer.size,
    level >= 0,
    shape.is_last(last, level)
  require every above in level..last.size { corner.get(above) == last[above] }
  require every pass in last { pass >= 0 }
  decreases level
  claim corner == last or is_later(last, corner)

  if level > 0 and corner[level - 1] == last[level - 1] {
    no_corner_is_after_the_last(shape, last, corner, level - 1)
  } else if level > 0 {
    same_count(shape, last, corner, level - 1)
  }
}

pub proof fn no_corner_is_skipped(
  shape: Shape,
  before: [Int],
  next: [Int],
  level: Int,
  corner: [Int],
) {
  require shape.is_corner(corner),
    before.size == shape.outer.size,
    shape.advances(before, next, level),
    0 <= level < next.size
  require every pass in before { pass >= 0 }

  spec after = next.with_item_at(level, shape.count_at(next, level) - 1)
  claim if is_later(after, corner) { corner == before or is_later(before, corner) }

  prove every at in 0..after.size {
    if is_later_at(after, corner, at) { corner == before or is_later(before, corner) }
  } by {
    if at == level and corner[level] == before[level] {
      no_corner_is_after_the_last(shape, before, corner, level)
    } else {
      if at == level { same_count(shape, next, corner, level) }
    }
  }
}
