// What a folder's open formula stands for, and what holds of it between the steps of folding.
part of folder

// The pass that an open nest predicts.
spec fn next_pass(nest: Formula) -> Shape { nest.shape().pass(nest.shape().pass_count()) }

spec fn Folder.arrived(self) -> Int { @predicted - @expected.count }

// All of the addresses that have been added.
pub spec fn Folder.addresses(self) -> [Int] {
  open = @open else return @folded.addresses()
  @folded.addresses()
    + if open.outer.size == 0 {
      spaced(open.first.start, open.first.stride, @arrived())
    } else {
      open.addresses() + next_pass(open).addresses().first_items(max(@arrived(), 0))
    }
}

spec fn Folder.can_close(self) -> Bool {
  open = @open else return false
  if open.outer.size == 0 { return @arrived() >= @min_repeats() }

  may_be_claimed(open, @min_repeats())
    and 0 <= @expected.count <= @predicted <= next_pass(open).addresses().size
    and are_real(next_pass(open).addresses()[..@predicted])
}

spec fn is_in_next_pass(nest: Formula, passes: [Int]) -> Bool {
  passes.size == nest.outer.size
    and passes.last() == nest.shape().pass_count()
    and next_pass(nest).reaches(passes)
}

spec fn Folder.is_between_runs(self) -> Bool {
  nest = @open else return false
  @can_close()
    and is_in_next_pass(nest, @passes)
    and @expected.count == 0
    and @predicted == next_pass(nest).offset(@passes)
}

// Whether what it expects is just what would carry the open formula on.
pub spec fn Folder.is_valid(self) -> Bool {
  open = @open else return @expected.count == 0
  if not @can_close() { return false }
  if open.outer.size == 0 {
    return @expected.stride == open.first.stride
      and @expected.start == stepped(open.first.start, open.first.stride, @arrived())
  }

  next = next_pass(open)
  is_in_next_pass(open, @passes)
    and next.has_run(@passes)
    and @predicted == next.run_end(@passes)
    and next.addresses()[@arrived()..@predicted] == @expected.addresses()
}

proof fn predictions_arrive(before: Folder, after: Folder, count: Int) {
  spec run = before.expected

  require before.is_valid(),
    0 < count <= run.count,
    identical(after, Folder { ..before, expected: after.expected })
  require after.expected.start == stepped(run.start, run.stride, count),
    after.expected.stride == run.stride,
    after.expected.count == run.count - count

  claim after.extends(before, spaced(run.start, run.stride, count))

  shape.spaced_splits(run.start, run.stride, run.count, count)
  if before.open is some(open) and open.outer.size == 0 {
    shape.spaced_splits(open.first.start, run.stride, after.arrived(), before.arrived())
  }
}

proof fn leaves_run(nest: Formula, before: [Int], after: [Int], level: Int?) {
  spec next = next_pass(nest)

  require is_in_next_pass(nest, before), next.has_run(before)
  require if level is some(moving) {
    nest.shape().advances(before, after, moving)
  } else {
    nest.shape().is_last(before, nest.outer.size)
  }

  claim if level is none {
    next.run_end(before) == next.addresses().size
  } else {
    is_in_next_pass(nest, after) and next.offset(after) == next.run_end(before)
  }

  shape.within_pass(nest.shape(), before)
  if level is some(moving) {
    shape.next_run(next, before, after, moving)
  } else {
    shape.last_run(next, before)
  }
}

proof fn one_more_pass(before: Formula, after: Formula, min_repeats: Int) {
  spec top = before.outer.size - 1

  require top >= 0, may_be_claimed(before, min_repeats), are_real(next_pass(before).addresses())
  require after.first == before.first,
    after.outer.size == top + 1,
    after.outer[..top] == before.outer[..top]
  require after.outer[top].level()
    == shape.Level { ..before.outer[top].level(), count: before.outer[top].count + 1 }

  claim may_be_claimed(after, min_repeats)
  claim after.addresses() == before.addresses() + next_pass(before).addresses()

  (shorter, longer) = (before.shape(), after.shape())
  shape.same_passes(longer, shorter, 0, longer.pass_count())
  shape.more_passes_still_repeat(longer, shorter, 0, min_repeats)
}

proof fn earlier_pass(nest: Shape, from: Int, to: Int) {
  require nest.outer.size > 0,
    from < to,
    are_real(nest.pass(from).addresses()),
    are_real(nest.passes(from + 1, to))
  claim nest.passes(from, to) == nest.pass(from).addresses() + nest.passes(from + 1, to)
  claim are_real(nest.passes(from, to))
}
