// What a formula means: the addresses that its loops make, and how often those loops repeat.
//
// Only claims use this. It runs the loops from the outside in, with numbers that can't overflow,
// and shares nothing with the code in formula.stet, which goes from run to run.
part proofs/shape, proofs/corners

// These have the fields of a Formula and its Loops.
pub spec data Shape { start: u64, stride: u64, count: Int, outer: List<Level> }
pub spec data Level { count: Int, stride: u64, run_growth: Int, growth: List<Int> }

// An empty loop gives this, so a formula that has one never equals a list of real addresses.
const no_address = -1

pub spec fn are_real(addresses: [Int]) -> Bool {
  every at in 0..addresses.size { addresses[at] != no_address }
}

pub spec fn stepped(address: u64, stride: u64, times: Int) -> u64 {
  opaque

  u64((address + stride * times).floor_mod(1 << 64))
}

pub spec fn spaced(start: u64, stride: u64, count: Int) -> [Int] {
  opaque

  claim result.size == max(count, 0)
  claim every at in 0..count { result[at] == stepped(start, stride, at) }

  range_list(0, count).map(at => Int(stepped(start, stride, at)))
}

// The count of the outermost loop.
pub spec fn Shape.pass_count(self) -> Int {
  if @outer.size == 0 { @count } else { @outer[@outer.size - 1].count }
}

// What these loops become after some passes of a loop around them.
pub spec fn Shape.shifted(self, around: Level, times: Int) -> Shape {
  opaque

  claim result.start == stepped(@start, around.stride, times) and result.stride == @stride
  claim result.count == @count + around.run_growth * times and result.outer.size == @outer.size
  claim every at in 0..@outer.size {
    result.outer[at]
      == Level { ..@outer[at], count: @outer[at].count + (around.growth.get(at) else 0) * times }
  }

  Shape {
    start: stepped(@start, around.stride, times),
    stride: @stride,
    count: @count + around.run_growth * times,
    outer: range_list(0, @outer.size).map(at => {
      Level { ..@outer[at], count: @outer[at].count + (around.growth.get(at) else 0) * times }
    }),
  }
}

// What the outermost loop does on one pass.
pub spec fn Shape.pass(self, number: Int) -> Shape {
  opaque

  claim result.outer.size == max(@outer.size - 1, 0)

  if @outer.size == 0 { return self }
  Shape { ..self, outer: @outer[..@outer.size - 1] }.shifted(@outer[@outer.size - 1], number)
}

pub spec fn Shape.addresses(self) -> [Int] {
  opaque

  decreases (2 * @outer.size + 1, 0)

  if @pass_count() < 1 { return [no_address] }
  if @outer.size == 0 { spaced(@start, @stride, @count) } else { @passes(0, @pass_count()) }
}

// The addresses of the outermost loop's passes `from..to`.
pub spec fn Shape.passes(self, from: Int, to: Int) -> [Int] {
  opaque

  decreases (2 * @outer.size, max(to - from, 0))

  if to <= from or @outer.size == 0 { return [] }
  @passes(from, to - 1) + @pass(to - 1).addresses()
}

// Whether some execution of a loop makes that many passes. The innermost loop's depth is 0.
pub spec fn Shape.ever_makes(self, depth: Int, passes: Int) -> Bool {
  opaque

  decreases @outer.size

  if @outer.size <= max(depth, 0) { return @pass_count() >= passes }
  any number in 0..@pass_count() { @pass(number).ever_makes(depth, passes) }
}

pub spec fn Shape.repeats(self, passes: Int) -> Bool {
  opaque

  every depth in 0..@outer.size + 1 { @ever_makes(depth, passes) }
}

// In the rest of this file, a list of `passes` picks a run, as it does for a Formula.

// What's left once the loops from `level` out are each fixed at their pass.
pub spec fn Shape.inside(self, passes: [Int], level: Int) -> Shape {
  opaque

  decreases @outer.size
  claim result.outer.size == min(@outer.size, max(level, 0))

  if @outer.size <= max(level, 0) { return self }
  @pass(passes.get(@outer.size - 1) else 0).inside(passes, level)
}

pub spec fn Shape.run(self, passes: [Int]) -> Shape { @inside(passes, 0) }

pub spec fn Shape.count_at(self, passes: [Int], level: Int) -> Int {
  opaque

  @inside(passes, level + 1).pass_count()
}

// Whether the loops get there, unless one of them is empty.
pub spec fn Shape.reaches(self, passes: [Int]) -> Bool {
  opaque

  passes.size >= @outer.size and every level in 0..@outer.size {
    passes[level] == 0 or 0 < passes[level] < @count_at(passes, level)
  }
}

pub spec fn Shape.has_run(self, passes: [Int]) -> Bool {
  opaque

  @run(passes).count >= 1 and every level in 0..@outer.size { @count_at(passes, level) >= 1 }
}

// How many addresses come before the run.
pub spec fn Shape.offset(self, passes: [Int]) -> Int {
  opaque

  decreases @outer.size
  claim result >= 0

  if @outer.size == 0 or @pass_count() < 1 { return 0 }
  number = passes.get(@outer.size - 1) else 0
  @passes(0, number).size + @pass(number).offset(passes)
}

pub spec fn Shape.run_end(self, passes: [Int]) -> Int { @offset(passes) + @run(passes).count }

// Whether each loop inside `level` is on its last pass.
pub spec fn Shape.is_last(self, passes: [Int], level: Int) -> Bool {
  level <= passes.size and every inner in 0..level { passes[inner] + 1 >= @count_at(passes, inner) }
}

// A run, and a place in it.
pub spec data Spot { passes: List<Int>, at: Int = 0 }

// The run that follows, if the loops inside `level` are on their last passes.
spec fn Shape.next_passes(self, passes: [Int], level: Int) -> [Int] {
  opaque

  require level >= 0
  decreases passes.size - level
  claim result.size == passes.size

  if level >= passes.size { return passes }
  if passes[level] + 1 >= @count_at(passes, level) { return @next_passes(passes, level + 1) }
  passes[..level].map(_ => 0) + [passes[level] + 1] + passes[level + 1..]
}

// Where the loops are when they make the address that has `number` others before it.
pub spec fn Shape.spot(self, number: Int) -> Spot {
  opaque

  decreases number
  claim result.passes.size == @outer.size

  if number <= 0 { return Spot { passes: @outer.map(_ => 0) } }
  last = @spot(number - 1)
  if last.at + 1 < @run(last.passes).count { return Spot { ..last, at: last.at + 1 } }
  Spot { passes: @next_passes(last.passes, 0) }
}

// Whether `after` is the run that follows `before`, because the loop at `level` begins a new pass.
pub spec fn Shape.advances(self, before: [Int], after: [Int], level: Int) -> Bool {
  opaque

  0 <= level < @outer.size <= before.size
    and after.size == before.size
    and @is_last(before, level)
    and after[level] == before[level] + 1
    and after[level] < @count_at(before, level)
    and (every inner in 0..level { after[inner] == 0 })
    and (every above in level + 1..after.size { after[above] == before[above] })
}
