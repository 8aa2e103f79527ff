// Says where each iteration of a column-wise walk would come if its loops were swapped.
//
// An iteration is one access by the walking instruction. A sweep is one execution of the outer of
// the two loops, and the swap only moves iterations within their sweep. An access that the swap
// doesn't apply to is a sweep by itself.
import ./folded { Folded }
import ./loops { Nest }
import ./walks

pub data Iteration {
  position: Int,   // Iterations run in this order after the swap. Some numbers may be skipped.
  sweep: Int,      // These count from 0.
  restarted: Int,  // How many loops begin again here. It's more than the reach in a new sweep.
}

pub type Schedule {
  reach: Int,
  current: Iteration = Iteration { position: -1, sweep: -1, restarted: 0 },
  next_piece: Int = 0,
  next_base: Int = 0,  // The first position that's left for later pieces.

  // The rest of the current row, or of a piece that the swap doesn't apply to.
  left: Int = 0,
  pub readonly step: Int = 1,
  swapped: SwappedNest? = none,
}

// An iteration's position is `base`, plus each loop's variable times its weight.
type SwappedNest { nest: Nest, base: Int, weights: List<Int>, passes: List<Int>, point: List<Int> }

pub fn Schedule.new(reach: Int) -> Schedule { Schedule { reach } }

// Returns the iterations in the trace's order, and then none.
pub inline fn Schedule.next(edit self, addresses: Folded) -> Iteration? {
  if @left > 0 {
    @left -= 1
    @begin(@current.position + @step, if @swapped is none { @reach + 1 } else { 0 })
  } else if not @next_row(addresses) {
    if @next_piece == addresses.pieces.size { return none }
    @begin_piece(addresses)
  }

  @current
}

// Returns how many more iterations the current row has, if the swap applies to it. Each comes
// `step` positions after the one before.
pub fn Schedule.left_in_row(self) -> Int {
  if @swapped is none { 0 } else { @left }
}

// Passes over some of those, and returns the last.
pub fn Schedule.skip(edit self, count: Int) -> ignorable Iteration {
  require 0 <= count <= @left_in_row()

  if count > 0 {
    @left -= count
    @begin(@current.position + count * @step, 0)
  }

  @current
}

inline fn Schedule.begin(edit self, position: Int, restarted: Int) {
  @current = Iteration { position, sweep: @current.sweep + Int(restarted > @reach), restarted }
}

fn Schedule.next_row(edit self, addresses: Folded) -> Bool {
  edit swapped = @swapped else return false
  :regular(formula) = addresses.pieces[@next_piece - 1] else panic("a nest is a formula")
  level = formula.advance(edit swapped.passes) else return false
  @left = formula.row_at(swapped.passes).count - 1
  position = swapped.row_position()
  @begin(position, level + 1)
  true
}

fn Schedule.begin_piece(edit self, addresses: Folded) {
  piece = addresses.pieces[@next_piece]
  @next_piece += 1
  base = @next_base
  if piece is :regular(formula)
      and walks.column_wise(piece) is some((nest, reach))
      and reach == @reach {
    (weights, volume) = swapped_weights(nest, reach)
    point = List.filled(nest.loops.size, 0)
    var swapped = SwappedNest { nest, base, weights, passes: formula.first_passes(), point }
    (@left, @step, @next_base) = (formula.first.count - 1, weights[weights.size - 1], base + volume)
    @begin(swapped.row_position(), reach + 1)
    @swapped = swapped
  } else {
    size = piece.size()
    (@left, @step, @next_base) = (size - 1, 1, base + size)
    @begin(base, @reach + 1)
    @swapped = none
  }
}

fn SwappedNest.row_position(edit self) -> Int {
  @nest.locate_row(@passes, edit @point)
  var position = @base
  for at, value in @point { position += value * @weights[at] }
  position
}

// Numbers the points of the box around the nest in the swapped order, as digits make a number.
// Returns each loop's weight, and how many points there are.
fn swapped_weights(nest: Nest, reach: Int) -> (List<Int>, Int) {
  depth = nest.loops.size
  var new_order = List.filled_by(depth, at => at), weights = List.filled(depth, 0), volume = 1
  new_order.swap(depth - 1 - reach, depth - 1)
  for at in reverse new_order {
    weights[at] = volume
    volume *= nest.loops[at].extent
  }

  (weights, volume)
}
