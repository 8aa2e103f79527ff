// Folds one instruction's addresses as they arrive.
//
// An address is a leftover until enough in a row are evenly spaced. Those become the open run,
// which predicts what comes next, so a regular address costs one comparison and no memory.
import ./folded { Folded, Repeats }
import ./formula { Formula, Run, moved }

pub type Folder {
  // The rest of the predicted row.
  expected: Run = Run { start: 0, stride: 0, count: 0 },

  // How many addresses have been predicted, including those that are still expected.
  predicted: Int = 0,

  // The formula that's still growing, which comes after everything in `folded`.
  open: Formula? = none,
  folded: Folded,
}

pub fn Folder.new(min_repeats: Repeats) -> Folder { Folder { folded: Folded.new(min_repeats) } }

pub inline fn Folder.add(edit self, address: u64) {
  if @expects(address) { _ = @expected.take_first() } else { @add_unexpected(address) }
}

pub fn Folder.finish(take self) -> Folded {
  while @open is not none { @close() }
  @folded
}

inline fn Folder.expects(self, address: u64) -> Bool {
  @expected.count > 0 and @expected.start == address
}

fn Folder.add_unexpected(edit self, address: u64) {
  if @open is not none { @close() }
  @folded.push_leftover(address)
  if @folded.take_run() is some(run) { @open_run(run) }
}

// A run is predicted to go on forever.
fn Folder.open_run(edit self, run: Run) {
  @open = Formula { first: run }
  @predicted = Int.max_value()
  start = moved(run.start, run.stride, run.count)
  @expected = Run { start, stride: run.stride, count: @predicted - run.count }
}

fn Folder.close(edit self) {
  var formula = @open.take() else panic("a formula is open")
  formula.first.count = @predicted - replace(edit @expected.count, 0)
  @folded.push_formula(formula)
}
