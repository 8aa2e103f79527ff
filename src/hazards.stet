// Checks every access in a walk's loops for one that the swap would reverse.
import ./body { Body, Member }
import ./folded { Expander }
import ./history { History, Touch }
import ./order { Id }
import ./recording { Recording, Stream }
import ./strips

// This access would move ahead of an earlier one to the same address, and one of them is a write.
pub data Reversal {
  id: Id,
  address: u64,
  overtakes_write: Bool,

  // This is false if it may only be because some instruction's place in the loops is unknown.
  is_certain: Bool,
}

pub fn first_reversal(recording: Recording, body: Body) -> Reversal? {
  footprints = body.members.map(member => Footprint.of(member, recording.streams[member.id]))
  at_risk = footprints.filter(mine => footprints.any(theirs => mine.may_conflict_with(theirs)))
  if at_risk.is_empty() { return none }

  var odd_bits = u64(0)
  for footprint in at_risk { odd_bits |= footprint.odd_bits }

  chosen = at_risk.map(footprint => footprint.member)
  is_certain = chosen.all(member => member.place is not :unknown)
  var shadow = Shadow { cell_bits: odd_bits.trailing_zeros() }
  strips.replay(recording, body, chosen, strip => strip.each_access((id, address, slot) => {
    instruction = recording.streams[id].instruction
    touch = Touch {
      is_write: instruction.kind.is_write,
      earliest: slot.earliest,
      latest: slot.latest,
    }

    for cell in 0..instruction.size >> shadow.cell_bits {
      cell_address = address + u64(cell << shadow.cell_bits)
      index = shadow.index_of(cell_address)
      edit history = shadow.cells[index]
      if history.is_reversed_by(touch) {
        overtakes_write = touch.earliest < history.write
        fail Reversal { id, address: cell_address, overtakes_write, is_certain }
      }

      history.add(touch)
    }
  })) catch reversal {
    return reversal
  }

  none
}

// The bytes from `low` to `high` hold all of an instruction's accesses. `odd_bits` has every bit
// that's set in their size or in any of their addresses.
data Footprint { member: Member, is_write: Bool, low: u64, high: u64, odd_bits: u64 }

fn Footprint.of(member: Member, stream: Stream) -> Footprint {
  size = u64(stream.instruction.size)
  var expander = Expander.new(), low = u64.max_value(), high = u64(0), odd_bits = size
  for _ in 0..stream.count {
    address = expander.next(stream.addresses)
    (low, high, odd_bits) = (min(low, address), max(high, address), odd_bits | address)
  }

  Footprint {
    member,
    is_write: stream.instruction.kind.is_write,
    low,
    high: high + (size - 1),
    odd_bits,
  }
}

fn Footprint.may_conflict_with(self, other: Footprint) -> Bool {
  (@is_write or other.is_write) and @low <= other.high and other.low <= @high
}

const cells_per_block = 8

// A history for each cell of memory. Cells are as large as they can be while every access covers
// whole ones, so two accesses share a cell exactly when they share a byte.
type Shadow { cell_bits: Int, block_starts: Map<u64, Int> = Map(), cells: List<History> = [] }

inline fn Shadow.index_of(edit self, address: u64) -> Int {
  cell = address >> @cell_bits
  start = @block_starts.get_or_insert(cell / cells_per_block, @cells.size)
  if start == @cells.size { @cells.grow_by(cells_per_block, History {}) }
  start + Int(cell % cells_per_block)
}
