// A history for each cell of memory.
//
// Two accesses that share a byte share a cell, so no reversal is missed whatever size the cells
// are. None is made up either, as long as every access covers whole cells. There's a layer for
// each size of cell, so that writing single bytes doesn't split every double into eight cells.
import ./history { History, Touch }
import ./safety { conflict }
import ./trace { Access }

const cells_per_block = 8

pub type CellBits = Int where 0 <= it < 64

// An access would move ahead of an earlier one at this address.
pub data Overtaking { address: u64, is_of_write: Bool }

// An access, and the latest position that it could have in the new order.
pub spec data Placed { access: Access, latest: Int }

// Each access is kept in one layer, and compared with all of them.
pub type Shadow { layers: List<Layer> = [] }

pub fn Shadow.new() -> Shadow { Shadow {} }

pub spec fn Shadow.has(self, placed: Placed) -> Bool {
  opaque

  any layer in @layers { layer.has(placed) }
}

// Takes an access that could have any position from `earliest` to `latest`, and keeps it in cells
// of that size.
pub inline fn Shadow.add(edit self, access: Access, cell_bits: CellBits, earliest: Int, latest: Int)
    fails Overtaking {
  // Unless it fails, the access stays after each earlier one that it conflicts with.
  claim if succeeds {
    @has(Placed { access, latest }) and every earlier: Placed {
      if (old self).has(earlier) {
        @has(earlier) and (earliest >= earlier.latest or not conflict(earlier.access, access))
      }
    }
  }

  // Most loops need only one layer, and this saves them about a tenth of their time.
  if @layers.size == 1 and @layers[0].cell_bits == cell_bits {
    return @layers[0].add(access, earliest, latest)
  }

  own = @layers.find_where(layer => layer.cell_bits == cell_bits) else @layers.size
  if own == @layers.size { @layers.push(Layer { cell_bits }) }

  var found: Overtaking? = none
  for at, layer in @layers {
    invariant found is not none
      or every done in 0..at { done == own or @layers[done].lets_follow(access, earliest) }

    if at != own {
      layer.check(access, earliest) catch one { found = one.or_first(found) }
    }
  }

  @layers[own].add(access, earliest, latest) catch one { found = one.or_first(found) }
  if found is some(first) { fail first }
}

// Returns the one at the lower address, or at the same address the one that's of a write.
fn Overtaking.or_first(self, other: Overtaking?) -> Overtaking {
  known = other else return self
  if (@address, not @is_of_write) < (known.address, not known.is_of_write) { self } else { known }
}

type Layer {
  cell_bits: CellBits,
  block_starts: Map<u64, Int> = Map(),
  cells: List<History> = [],
  recent: (u64, Int)? = none,  // The entry that was used last, which saves many lookups.
  lowest_block: u64 = u64.max_value(),
  highest_block: u64 = 0,
}
  claim every block, _ in @block_starts { @lowest_block <= block <= @highest_block }
  claim if @recent is some((block, start)) { @block_starts.get(block) == start }
  // Each block has cells of its own.
  claim @cells.size % cells_per_block == 0
  claim every _, start in @block_starts {
    start % cells_per_block == 0 and 0 <= start < @cells.size
  }
  claim every block, start in @block_starts {
    every other, theirs in @block_starts { other == block or theirs != start }
  }

spec fn Layer.history_of(self, cell: u64) -> History {
  opaque

  start = @block_starts.get(cell / cells_per_block) else return History {}
  @cells.get(start + cell % cells_per_block) else History {}
}

// Whether the history of each of the access's bytes takes it into account.
spec fn Layer.has(self, placed: Placed) -> Bool {
  opaque

  Access { instruction, address } = placed.access
  every byte: u64 {
    if address <= byte < address + instruction.size {
      @history_of(byte >> @cell_bits).includes(instruction.kind.is_write, placed.latest)
    }
  }
}

// Whether the access would stay after each one in the layer that it conflicts with.
spec fn Layer.lets_follow(self, access: Access, earliest: Int) -> Bool {
  every earlier: Placed {
    if @has(earlier) {
      earliest >= earlier.latest or not conflict(earlier.access, access)
    }
  }
}

// Compares an access with those in the layer, and doesn't keep it.
fn Layer.check(self, access: Access, earliest: Int) fails Overtaking {
  require earliest >= 0
  claim if succeeds { @lets_follow(access, earliest) }

  touch = Touch { is_write: access.instruction.kind.is_write, earliest, latest: earliest }
  end = access.address + u64(access.instruction.size - 1)
  (first, last) = (access.address >> @cell_bits, end >> @cell_bits)
  from = max(first / cells_per_block, @lowest_block)
  for block in from..min(last / cells_per_block, @highest_block) + 1 {
    invariant @is_clear(first, min(last + 1, block * cells_per_block), touch)

    start = @block_starts.get(block) else continue
    for within in 0..cells_per_block {
      (cell, earlier) = (block * cells_per_block + u64(within), @cells[start + within])
      if first <= cell <= last and earlier.is_reversed_by(touch) {
        address = max(cell <<% @cell_bits, access.address)
        fail Overtaking { address, is_of_write: earliest < earlier.write }
      }
    }
  }
}

// Whether the touch would reverse nothing in the cells `from..to`.
spec fn Layer.is_clear(self, from: Int, to: Int, touch: Touch) -> Bool {
  every cell: u64 {
    not (from <= cell < to and @history_of(cell).is_reversed_by(touch))
  }
}

inline fn Layer.add(edit self, access: Access, earliest: Int, latest: Int) fails Overtaking {
  // Unless it fails, the access stays after each earlier one that it conflicts with.
  claim if succeeds {
    @has(Placed { access, latest }) and every earlier: Placed {
      if (old self).has(earlier) {
        @has(earlier) and (earliest >= earlier.latest or not conflict(earlier.access, access))
      }
    }
  }

  touch = Touch { is_write: access.instruction.kind.is_write, earliest, latest }
  end = access.address + u64(access.instruction.size - 1)
  (first, last) = (access.address >> @cell_bits, end >> @cell_bits)
  var cell = first
  loop {
    invariant first <= cell
      and @cell_bits == old @cell_bits
      and @has_touched(old self, first, cell, touch)

    if @touch(cell, touch) is some(earlier) {
      fail Overtaking { address: cell <<% @cell_bits, is_of_write: earliest < earlier.write }
    }

    if cell >= last { break }
    cell += 1
  }

  prove every byte: u64 {
    if access.address <= byte <= end { first <= byte >> @cell_bits <= last }
  }

  prove every earlier: Placed {
    if (old self).has(earlier) {
      @has(earlier) and (earliest >= earlier.latest or not conflict(earlier.access, access))
    }
  } by {
    if conflict(earlier.access, access) {
      shared = max(access.address, earlier.access.address) >> @cell_bits
      prove first <= shared <= last
    }
  }
}

// Whether it's what `earlier` was, with a touch added to the cells `from..to` that reverses
// nothing.
spec fn Layer.has_touched(self, earlier: Layer, from: Int, to: Int, touch: Touch) -> Bool {
  every cell: u64 {
    was = earlier.history_of(cell)
    if from <= cell < to {
      not was.is_reversed_by(touch) and @history_of(cell) == history.with_touch(was, touch)
    } else {
      @history_of(cell) == was
    }
  }
}

// Adds to a cell's history, or returns that history if the touch would reverse some of it.
inline fn Layer.touch(edit self, cell: u64, touch: Touch) -> History? {
  claim if result is some(found) {
    found == (old self).history_of(cell) and found.is_reversed_by(touch)
  } else {
    @has_touched(old self, cell, cell + 1, touch)
  }

  index = @index_of(cell)
  if @cells[index].is_reversed_by(touch) { return @cells[index] }

  spec before = self
  @cells[index].add(touch)
  prove every other: u64 {
    @history_of(other) == if other == cell { @cells[index] } else { before.history_of(other) }
  }

  none
}

inline fn Layer.index_of(edit self, cell: u64) -> Int {
  claim @block_starts.get(cell / cells_per_block) is some(start)
    and result == start + cell % cells_per_block
  claim @cells.get(result) == @history_of(cell)
  claim every other: u64 { @history_of(other) == (old self).history_of(other) }

  (block, within) = (cell / cells_per_block, Int(cell % cells_per_block))
  if @recent is some((known, its_start)) and known == block { return its_start + within }

  start = @block_starts.get_or_insert(block, @cells.size)
  @recent = (block, start)
  if start == @cells.size {
    @cells.grow_by(cells_per_block, History {})
    (@lowest_block, @highest_block) = (min(@lowest_block, block), max(@highest_block, block))
  }

  start + within
}
