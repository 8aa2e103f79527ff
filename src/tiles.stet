// Says where each iteration of a column-wise walk would come if the swap's two loops ran in tiles.
//
// Every loop keeps its place, but those two step by the tile's side, and two new innermost loops
// run over the tile. Each tile has all of its positions, even if an edge or a triangle clips it.
//
// A stripe is the tiles of one step of the outer of the two loops. No iteration leaves its stripe.
import ./body { Body }
import ./recording { Recording }
import ./schedule { Grid }
import ./strips { Slot }
import ./walks

pub type Side = Int where it >= 1

pub type Tiling {
  pub readonly side: Side,
  layouts: List<Layout> = [],
  pub readonly grids: List<Grid> = [],
}

// A nest's first position in the second order and in tiles, and how many points these parts have.
data Layout {
  start: Int,
  tiled_start: Int,
  chain: Int,  // The loops that may move and are outside the swap's two.
  outer: Int,
  middle: Int,  // The loops between the swap's two.
  inner: Int,
}

fn Layout.stripe_size(self, side: Side) -> Int { @middle * @inner.round_up(side) * side }

// `body` is that of the second order.
pub fn Tiling.new(recording: Recording, body: Body, side: Side) -> Tiling {
  require body.plan.order is :second

  (walker, second) = (recording.streams[body.members[0].id].addresses, body.plan)
  nests = walker.pieces.filter_map(piece => {
    (nest, reach) = try walks.column_wise(piece)
    if reach == second.reach { nest } else { none }
  })

  var tiling = Tiling { side }, tiled_start = 0
  for at, grid in schedule.grids(walker, second) {
    nest = nests[at]
    (first, last) = (nest.loops.size - second.depth(nest), nest.loops.size - 1)
    outer = last - second.reach
    layout = Layout {
      start: grid.start,
      tiled_start,
      chain: nest.volume(first, outer),
      outer: nest.loops[outer].extent,
      middle: nest.volume(outer + 1, last),
      inner: nest.loops[last].extent,
    }

    // Each row of a tile is a visit to the loops from the swap's outer one in.
    all_stripes = layout.outer.ceil_div(side) * layout.stripe_size(side)
    visit_sizes = List.filled_by(last - first + 2, level => {
      if level == 0 {
        1
      } else if level <= second.reach {
        side
      } else {
        nest.volume(last + 1 - level, outer) * all_stripes
      }
    })

    tiling.layouts.push(layout)
    tiling.grids.push(Grid { start: tiled_start, step: tiling.step(), visit_sizes })
    tiled_start += nest.volume(0, outer) * all_stripes
  }

  tiling
}

// How many positions apart two tiles are, along the innermost loop.
pub fn Tiling.step(self) -> Int { @side * @side }

// Takes an access's slot in the second order. Either of its iterations may come first in tiles.
pub fn Tiling.earliest(self, slot: Slot) -> Int {
  position = @position(slot.earliest)
  if slot.latest == slot.earliest { position } else { min(position, @position(slot.latest)) }
}

// Returns the first position after the stripe that has this one.
pub fn Tiling.stripe_end(self, position: Int) -> Int {
  layout = @layouts[@layouts.partition_point(other => other.tiled_start <= position) - 1]
  layout.tiled_start + (position - layout.tiled_start + 1).round_up(layout.stripe_size(@side))
}

pub fn Tiling.position(self, in_second_order: Int) -> Int {
  layout = @layouts[@layouts.partition_point(other => other.start <= in_second_order) - 1]
  var number = in_second_order - layout.start
  outer = take_digit(edit number, layout.outer)
  chain = take_digit(edit number, layout.chain)
  inner = take_digit(edit number, layout.inner + schedule.spare_passes)
  middle = take_digit(edit number, layout.middle)

  number = number * layout.chain + chain
  number = number * layout.outer.ceil_div(@side) + outer / @side
  number = number * layout.middle + middle
  number = number * layout.inner.ceil_div(@side) + inner / @side
  layout.tiled_start + (number * @side + outer % @side) * @side + inner % @side
}

// Removes the lowest digit of a number, and returns it.
inline fn take_digit(edit number: Int, base: Int) -> Int {
  digit = number % base
  number /= base
  digit
}
