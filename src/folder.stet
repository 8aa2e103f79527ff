// Folds one instruction's addresses as they arrive.
//
// An address is a leftover until enough in a row are evenly spaced, and those become a run. In the
// same way, enough formulas in a row that are evenly spaced become a nest. The newest formula is
// open: it predicts what comes next, so a regular address costs one comparison and no memory. When
// a prediction is wrong, the formula keeps its whole passes, and the rest is folded again.
import ./folded { Folded, Repeats }
import ./formula { Formula, Run, find_even_spacing, moved }
import ./leftovers { SharedBlocks }

pub type Folder {
  // The rest of the predicted row.
  expected: Run = Run { start: 0, stride: 0, count: 0 },

  // How many addresses of the open run, or of the open nest's unfinished pass, have been predicted.
  // This includes those that are still expected.
  predicted: Int = 0,

  // The formula that's still growing, which comes after everything in `folded`. A nest's outermost
  // loop counts only its finished passes, and `passes` picks the predicted row, in the next one.
  open: Formula? = none,
  passes: List<Int> = [],
  folded: Folded,
}

pub fn Folder.new(min_repeats: Repeats) -> Folder { Folder { folded: Folded.new(min_repeats) } }

pub inline fn Folder.add(edit self, address: u64) {
  if @expects(address) { _ = @expected.take_first() } else { @add_unexpected(address) }
}

// This gives what adding the addresses one at a time would.
pub fn Folder.add_all(edit self, addresses: [u64]) {
  var at = 0
  while at < addresses.size {
    @add(addresses[at])
    at += 1

    // With no formula open, none can open until three addresses are evenly spaced.
    if at >= 2 and @open is none {
      irregular = find_even_spacing(addresses[at - 2..]) else addresses.size - at
      @folded.push_leftovers(addresses[at..at + irregular])
      at += irregular
    }
  }
}

// So does this.
pub fn Folder.add_run(edit self, run: Run) {
  var rest = run
  while rest.count > 0 {
    if @expects(rest.start) and @expected.stride == rest.stride {
      shared = min(rest.count, @expected.count)
      rest.skip(shared)
      @expected.skip(shared)
    } else {
      @add(rest.take_first())
    }
  }
}

pub fn Folder.share_leftovers(edit self, edit known: SharedBlocks) {
  @folded.share_leftovers(edit known)
}

pub fn Folder.finish(take self) -> Folded {
  while @open is not none { @give_way() }
  @folded
}

inline fn Folder.expects(self, address: u64) -> Bool {
  @expected.count > 0 and @expected.start == address
}

fn Folder.add_unexpected(edit self, address: u64) {
  while @open is not none {
    @give_way()
    if @expects(address) {
      _ = @expected.take_first()
      return
    }
  }

  @folded.push_leftover(address)
  if @folded.take_run() is some(run) { @open_run(run) }
}

// Drops a prediction that's used up or wrong.
fn Folder.give_way(edit self) {
  if @expected.count == 0 {
    @leave_row()
    @predict_row()
  } else {
    @close()
  }
}

// A run is predicted to go on forever.
fn Folder.open_run(edit self, run: Run) {
  @open = Formula { first: run }
  @predicted = Int.max_value()
  start = moved(run.start, run.stride, run.count)
  @expected = Run { start, stride: run.stride, count: @predicted - run.count }
}

fn Folder.open_nest(edit self, take nest: Formula) {
  @passes = nest.first_passes()
  @passes[nest.outer.size - 1] = nest.pass_count()
  @predicted = 0
  @open = nest
  @predict_row()
}

// Moves on from a row that has arrived in full, and counts the pass if that was its last.
fn Folder.leave_row(edit self) {
  edit nest = @open else panic("a nest is open")
  if nest.advance(edit @passes) is none {
    top = nest.outer.size - 1
    nest.outer[top].count += 1
    @passes.fill(0)
    @passes[top] = nest.outer[top].count
    @predicted = 0
  }
}

fn Folder.predict_row(edit self) {
  nest = @open else panic("a nest is open")
  if nest.has_row(@passes) {
    @expected = nest.row_at(@passes)
    @predicted += @expected.count
  } else {
    @close()  // A triangle has shrunk to nothing.
  }
}

// This may leave another formula open.
fn Folder.close(edit self) {
  var formula = @open.take() else panic("a formula is open")
  arrived = @predicted - replace(edit @expected.count, 0)
  if formula.outer.last() is some(top) {
    unfinished = formula.pass(top.count)
    @settle(formula)
    unfinished.each_row_of_first(arrived, row => @add_run(row))
  } else {
    formula.first.count = arrived
    @settle(formula)
  }
}

fn Folder.settle(edit self, take formula: Formula) {
  @folded.push_formula(formula)
  if @folded.take_nest() is some(nest) { @open_nest(@extended_backward(nest)) }
}

// The first passes of a growing triangle are too short to be formulas, and any first pass may have
// run into what came before it. They can only be recognized once the nest is known.
fn Folder.extended_backward(edit self, take nest: Formula) -> Formula {
  var from = 0
  loop {
    earlier = nest.pass(from - 1)
    if earlier.has_empty_loop() or not @folded.take_matching(earlier) { break }
    from -= 1
  }

  nest.with_passes(from, nest.pass_count())
}
