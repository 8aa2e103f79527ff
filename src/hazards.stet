// Checks every access in a walk's loops for one that the swap would reverse.
import ./body { Body, Member }
import ./folded { Expander, Piece }
import ./loops { Nest }
import ./order { Id }
import ./recording { Recording, Stream }
import ./shadow { Shadow }
import ./strips
import ./trace { Access }
import ./walks

// This access would move ahead of an earlier one to the same address, and one of them is a write.
pub data Reversal {
  id: Id,
  address: u64,
  overtakes_write: Bool,

  // This is false if it may only be because some instruction's place in the loops is unknown.
  is_certain: Bool,
}

pub fn first_reversal(recording: Recording, body: Body) -> Reversal? {
  footprints = body.members.map(member => Footprint.of(member, recording.streams[member.id]))
  at_risk = footprints.filter(mine => footprints.any(theirs => mine.may_conflict_with(theirs)))
  if updates_in_place(recording, body, at_risk) { return none }

  var odd_bits = u64(0)
  for footprint in at_risk { odd_bits |= footprint.odd_bits }

  chosen = at_risk.map(footprint => footprint.member)
  is_certain = chosen.all(member => member.place is not :unknown)
  var shadow = Shadow.new(odd_bits.trailing_zeros())
  strips.replay(recording, body, chosen, strip => {
    strip.each_access((id, address, slot) => {
      access = Access { instruction: recording.streams[id].instruction, address }
      shadow.add(access, slot.earliest, slot.latest) catch found {
        fail Reversal { id, address: found.address, overtakes_write: found.is_of_write, is_certain }
      }
    })
  }) catch reversal {
    return reversal
  }

  none
}

// The bytes from `low` to `high` hold all of an instruction's accesses. The lowest bit of
// `odd_bits` is the lowest that's set in their size or in any of their addresses.
data Footprint { member: Member, is_write: Bool, low: u64, high: u64, odd_bits: u64 }

fn Footprint.of(member: Member, stream: Stream) -> Footprint {
  size = u64(stream.instruction.size)
  var expander = Expander.new(), low = u64.max_value(), high = u64(0), odd_bits = size
  var left = stream.count
  while left > 0 {
    address = expander.next(stream.addresses)
    (low, high, odd_bits) = (min(low, address), max(high, address), odd_bits | address)
    left -= 1

    rest = expander.row
    if rest.count > 0 and rest.span() is some(span) {
      (low, high, odd_bits) = (min(low, span.low), max(high, span.high), odd_bits | rest.stride)
      expander.skip(stream.addresses, rest.count)
      left -= rest.count
    }
  }

  Footprint {
    member,
    is_write: stream.instruction.kind.is_write,
    low,
    high: high + (size - 1),
    odd_bits,
  }
}

fn Footprint.may_conflict_with(self, other: Footprint) -> Bool {
  (@is_write or other.is_write) and @low <= other.high and other.low <= @high
}

// Whether the formulas show that no two iterations of a sweep can conflict, as in `a[y][x] *= 2`.
// A swap keeps the order within an iteration, and that of the sweeps, so it then reverses nothing.
fn updates_in_place(recording: Recording, body: Body, at_risk: [Footprint]) -> Bool {
  walker = recording.streams[body.members[0].id]
  at_risk.all(mine => {
    stream = recording.streams[mine.member.id]
    mine.member.keeps_step
      and gives_each_iteration_its_own_bytes(stream, walker.addresses.pieces, body.reach)
      and at_risk.all(theirs => {
        not mine.may_conflict_with(theirs)
          or recording.streams[theirs.member.id].addresses.pieces == stream.addresses.pieces
      })
  })
}

// It takes an instruction that keeps step with the walker, and only compares iterations of one
// sweep.
fn gives_each_iteration_its_own_bytes(stream: Stream, walker: [Piece], reach: Int) -> Bool {
  pieces = stream.addresses.pieces
  if pieces.size != walker.size { return false }

  for at, piece in pieces {
    if piece.size() != walker[at].size() { return false }
    if walks.column_wise(walker[at])?.1 != reach { continue }  // Each access is a sweep by itself.

    (:regular(mine), :regular(leader)) = (piece, walker[at]) else return false
    if not mine.has_counts_of(leader) { return false }
    if not Nest.of(mine).keeps_apart(reach + 1, stream.instruction.size) { return false }
  }

  true
}
