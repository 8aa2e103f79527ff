// Folds one instruction's addresses as they arrive.
//
// An address is a leftover until enough in a row are evenly spaced, and those become a run. In the
// same way, enough formulas in a row that are evenly spaced become a nest. The newest formula is
// open: it predicts what comes next, so a regular address costs one comparison and no memory. When
// a prediction is wrong, the formula keeps its whole passes, and the rest is folded again.
part proofs/folder

import ./folded { Folded, Repeats, may_be_claimed }
import ./formula { Formula, Run, find_even_spacing, moved }
import ./leftovers { SharedBlocks }
import ./shape { Shape, are_real, spaced, stepped }

pub type Folder {
  // The rest of the predicted run.
  expected: Run = Run { start: 0, stride: 0, count: 0 },

  // How many addresses of the open run, or of the open nest's unfinished pass, have been predicted.
  // This includes those that are still expected.
  predicted: Int = 0,

  // The formula that's still growing, which comes after everything in `folded`. A nest's outermost
  // loop counts only its finished passes, and `passes` picks the predicted run, in the next one.
  open: Formula? = none,
  passes: List<Int> = [],
  folded: Folded,
}

pub spec fn Folder.min_repeats(self) -> Int { @folded.min_repeats }

// Whether it's what `earlier` was, with those addresses added and nothing lost.
pub spec fn Folder.extends(self, earlier: Folder, added: [Int]) -> Bool {
  @is_valid()
    and @addresses() == earlier.addresses() + added
    and @min_repeats() == earlier.min_repeats()
}

pub fn Folder.new(min_repeats: Repeats) -> Folder {
  claim result.is_valid() and result.addresses() == [] and result.min_repeats() == min_repeats

  Folder { folded: Folded.new(min_repeats) }
}

pub inline fn Folder.add(edit self, address: u64) {
  proved require @is_valid()
  claim @extends(old self, [Int(address)])

  if @expects(address) { @take_expected(1) } else { @add_unexpected(address) }
}

// This gives what adding the addresses one at a time would.
pub fn Folder.add_all(edit self, addresses: [u64]) {
  proved require @is_valid()
  claim @extends(old self, addresses)

  var at = 0
  while at < addresses.size {
    @add(addresses[at])
    at += 1

    // With no formula open, none can open until three addresses are evenly spaced.
    if at >= 2 and @open is none {
      irregular = find_even_spacing(addresses[at - 2..]) else addresses.size - at
      @folded.push_leftovers(addresses[at..at + irregular])
      at += irregular
    }
  }
}

// So does this.
pub fn Folder.add_run(edit self, run: Run) {
  proved require @is_valid()
  claim @extends(old self, run.addresses())

  var rest = run
  while rest.count > 0 {
    invariant @addresses() + rest.addresses() == (old self).addresses() + run.addresses()

    if @expects(rest.start) and @expected.stride == rest.stride {
      shared = min(rest.count, @expected.count)
      rest.skip(shared)
      @take_expected(shared)
    } else {
      @add(rest.take_first())
    }
  }
}

pub fn Folder.share_leftovers(edit self, edit known: SharedBlocks) {
  proved require @is_valid()
  claim @extends(old self, [])

  @folded.share_leftovers(edit known)
}

pub fn Folder.finish(take self) -> Folded {
  proved require @is_valid()
  claim result.addresses() == @addresses() and result.min_repeats == @min_repeats()

  while @open is not none {
    invariant @extends(old self, [])

    @give_way()
  }

  @folded
}

inline fn Folder.expects(self, address: u64) -> Bool {
  @expected.count > 0 and @expected.start == address
}

inline fn Folder.take_expected(edit self, count: Int) {
  proved require @is_valid() and 0 < count <= @expected.count
  claim @extends(old self, spaced(old @expected.start, old @expected.stride, count))
  claim if count == 1 { @extends(old self, [Int(old @expected.start)]) }

  proof shape.first_steps(@expected.start, @expected.stride)
  @expected.skip(count)
  proof predictions_arrive(old self, self, count)
}

fn Folder.add_unexpected(edit self, address: u64) {
  proved require @is_valid()
  claim @extends(old self, [Int(address)])

  while @open is not none {
    invariant @extends(old self, [])

    @give_way()
    if @expects(address) {
      @take_expected(1)
      return
    }
  }

  @folded.push_leftover(address)
  if @folded.take_run() is some(run) { @open_run(run) }
}

// Drops a prediction that's used up or wrong.
fn Folder.give_way(edit self) {
  proved require @is_valid()
  claim @extends(old self, [])

  if @expected.count == 0 {
    @leave_run()
    @predict_run()
  } else {
    @close()
  }
}

// A run is predicted to go on forever.
fn Folder.open_run(edit self, run: Run) {
  proved require @open is none and run.count >= @min_repeats()
  claim @extends(old self, run.addresses())

  @open = Formula { first: run }
  @predicted = Int.max_value()
  start = moved(run.start, run.stride, run.count)
  @expected = Run { start, stride: run.stride, count: @predicted - run.count }
}

fn Folder.open_nest(edit self, take nest: Formula) {
  proved require @open is none and @expected.count == 0
  proved require nest.outer.size > 0 and may_be_claimed(nest, @min_repeats())
  claim @extends(old self, nest.addresses())

  @passes = nest.first_passes()
  @passes[nest.outer.size - 1] = nest.pass_count()
  @predicted = 0
  proof shape.first_run(next_pass(nest), @passes)
  @open = nest
  @predict_run()
}

// Moves on from a run that has arrived in full, and counts the pass if that was its last.
fn Folder.leave_run(edit self) {
  proved require @is_valid() and @expected.count == 0
  claim @is_between_runs() and @addresses() == (old self).addresses()

  edit nest = @open else panic("a nest is open")
  spec before = nest
  level = nest.advance(edit @passes)
  proof if nest.outer.size > 0 { leaves_run(nest, old @passes, @passes, level) }
  if level is none {
    top = nest.outer.size - 1
    nest.outer[top].count += 1
    @passes.fill(0)
    @passes[top] = nest.outer[top].count
    @predicted = 0
    proof one_more_pass(before, nest, @min_repeats())
    proof shape.first_run(next_pass(nest), @passes)
  }
}

fn Folder.predict_run(edit self) {
  proved require @is_between_runs()
  claim @extends(old self, [])

  nest = @open else panic("a nest is open")
  if nest.has_run(@passes) {
    proof {
      shape.within_pass(nest.shape(), @passes)
      shape.run_is_at_its_offset(next_pass(nest), @passes)
    }

    @expected = nest.run_at(@passes)
    @predicted += @expected.count
  } else {
    @close()  // A triangle has shrunk to nothing.
  }
}

// This may leave another formula open.
fn Folder.close(edit self) {
  proved require @can_close()
  claim @extends(old self, [])

  var formula = @open.take() else panic("a formula is open")
  arrived = @predicted - replace(edit @expected.count, 0)
  if formula.outer.last() is some(top) {
    unfinished = formula.pass(top.count)
    @settle(formula)
    @add_first(unfinished, arrived)
  } else {
    formula.first.count = arrived
    @settle(formula)
  }
}

// Adds a formula's first `count` addresses, and doesn't look at what follows them. Past a
// triangle's end, even the first run may not exist.
fn Folder.add_first(edit self, formula: Formula, count: Int) {
  proved require @is_valid()
  proved require 0 <= count <= formula.addresses().size and are_real(formula.addresses()[..count])
  claim @extends(old self, formula.addresses()[..count])

  if count == 0 { return }

  var passes = formula.first_passes(), done = 0
  loop {
    invariant formula.shape().reaches(passes) and done == formula.shape().offset(passes)
    invariant done < count and @extends(old self, formula.addresses()[..done])

    run = formula.run_at(passes)
    taken = min(run.count, count - done)
    proof shape.run_of_first(formula.shape(), passes, count, taken)
    @add_run(Run { ..run, count: taken })
    done += taken
    if done == count { return }
    _ = formula.advance(edit passes) else panic("the formula has that many addresses")
  }
}

fn Folder.settle(edit self, take formula: Formula) {
  proved require @open is none and @expected.count == 0 and may_be_claimed(formula, @min_repeats())
  claim @extends(old self, formula.addresses())

  @folded.push_formula(formula)
  if @folded.take_nest() is some(nest) { @open_nest(@extended_backward(nest)) }
}

// The first passes of a growing triangle are too short to be formulas, and any first pass may have
// run into what came before it. They can only be recognized once the nest is known.
fn Folder.extended_backward(edit self, take nest: Formula) -> Formula {
  proved require nest.outer.size > 0 and may_be_claimed(nest, @min_repeats())
  claim result.outer.size > 0 and may_be_claimed(result, @min_repeats())
  claim @folded.addresses() + result.addresses() == (old @folded).addresses() + nest.addresses()
  claim @min_repeats() == (old self).min_repeats()

  spec (loops, to) = (nest.shape(), nest.shape().pass_count())

  var from = 0
  loop {
    earlier = nest.pass(from - 1)
    if earlier.has_empty_loop() or not @folded.take_matching(earlier) { break }
    from -= 1
    proof earlier_pass(loops, from, to)
  }

  extended = nest.with_passes(from, nest.pass_count())
  proof shape.more_passes_still_repeat(extended.shape(), loops, from, @min_repeats())
  extended
}
