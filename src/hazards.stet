// Checks every access in a walk's loops for one that the plan would reverse.
part proofs/hazards

import ./body { Body, Member }
import ./folded { Expander, Folded, Piece, piece_is_at_its_offset }
import ./formula { Formula, Span }
import ./loops { Nest }
import ./pace
import ./recording { Recording, Stream, access_is_in_its_stream }
import ./safety {
  Act, Pass, could_reverse, has_walker, is_safe_among, runs_first, runs_first_in, walker_of,
}
import ./search { is_safe_within, is_seen }
import ./sequence { Id }
import ./shadow { CellBits, Overtaking }
import ./shape
import ./walks { Plan }

// This access would move ahead of an earlier one to the same address, and one of them is a write.
pub data Reversal {
  id: Id,
  address: u64,
  overtakes_write: Bool,

  // This is false if it may only be because some instruction's place in the loops is unknown.
  is_certain: Bool,
}

const all_of_memory = Span { low: 0, high: u64.max_value() }

pub fn first_reversal(recording: Recording, body: Body) -> Reversal? {
  // If it finds none, the plan reverses no write and another access by any of the members.
  claim if result is none { is_safe_among(recording, body, body.members) }

  at_risk = footprints_at_risk(recording, body)
  if updates_in_place(recording, body, at_risk) { return none }

  chosen = at_risk.map(footprint => footprint.member)
  cell_bits = at_risk.map(footprint => footprint.cell_bits(at_risk))
  is_certain = chosen.all(member => member.place.owner() is not :either)
  search.check(recording, body, chosen, cell_bits, [all_of_memory]) catch found {
    Overtaking { address, is_of_write } = found.overtaking
    return Reversal { id: found.id, address, overtakes_write: is_of_write, is_certain }
  }

  none
}

// Takes a body that's safe as it is, and checks it with the code at its edges as rows of their own.
pub fn are_edge_rows_safe(recording: Recording, body: Body) -> Bool {
  claim if result and is_safe_among(recording, body, body.members) {
    is_safe_among(recording, body.with_edge_rows(), body.members)
  }

  if not body.members.any(member => member.place.is_at_an_edge()) {
    proof if is_safe_among(recording, body, body.members) { no_edge_matters(recording, body) }
    return true
  }

  // Only that code moves, so a new reversal is of an address that it uses.
  other = body.with_edge_rows()
  at_risk = footprints_at_risk(recording, other)
  windows = at_risk
    .filter(footprint => footprint.member.place.is_at_an_edge())
    .map(footprint => Span { low: footprint.low, high: footprint.high })

  if not windows.is_empty() {
    chosen = at_risk.map(footprint => footprint.member)
    cell_bits = at_risk.map(footprint => footprint.cell_bits(at_risk))
    search.check(recording, other, chosen, cell_bits, windows) catch _ { return false }
  }

  proof if is_safe_among(recording, body, body.members) {
    only_edges_matter(recording, body, at_risk, windows)
  }

  true
}

// The bytes from `low` to `high` hold all of an instruction's accesses. The lowest bit of
// `odd_bits` is the lowest that's set in their size or in any of their addresses. That of
// `step_bits` is the lowest that differs between any two of those.
data Footprint {
  member: Member,
  is_write: Bool,
  count: Int,
  low: u64,
  high: u64,
  odd_bits: u64,
  step_bits: u64,
}

// Leaves out the members that can't conflict with any.
fn footprints_at_risk(recording: Recording, body: Body) -> List<Footprint> {
  claim every footprint in result {
    body.members.has(footprint.member) and footprint.is_right(recording)
  }

  claim if is_safe_among(recording, body, members_of(result)) {
    is_safe_among(recording, body, body.members)
  }

  footprints = body.members.map(member => Footprint.of(member, recording))
  at_risk = footprints.filter(mine => footprints.any(theirs => mine.may_conflict_with(theirs)))

  proof if is_safe_among(recording, body, members_of(at_risk)) {
    others_are_safe(recording, body, footprints, at_risk)
  }

  at_risk
}

fn Footprint.of(member: Member, recording: Recording) -> Footprint {
  claim result.member == member and result.is_right(recording)

  stream = recording.streams[member.id]
  spec addresses = stream.addresses.addresses()
  size = u64(stream.instruction.size)
  var expander = Expander.new(), low = u64.max_value(), high = u64(0), odd_bits = size
  var left = stream.count, step_bits = u64(0)
  while left > 0 {
    invariant expander.is_at(stream.addresses, stream.count - left)
    invariant every at in 0..stream.count - left { low <= addresses[at] <= high }

    address = expander.next(stream.addresses)
    if left < stream.count { step_bits |= address -% low }
    (low, high, odd_bits) = (min(low, address), max(high, address), odd_bits | address)
    left -= 1

    rest = expander.run
    if rest.count > 0 and rest.span() is some(span) {
      (low, high, odd_bits) = (min(low, span.low), max(high, span.high), odd_bits | rest.stride)
      step_bits |= rest.stride
      expander.skip(stream.addresses, rest.count)
      left -= rest.count
    }
  }

  Footprint {
    member,
    is_write: stream.instruction.kind.is_write,
    count: stream.count,
    low,
    high: high + (size - 1),
    odd_bits,
    step_bits,
  }
}

// Returns the largest cells that its accesses cover whole, unless another instruction uses part of
// most of its items. That needs small cells all over the array anyway, and sharing those is cheaper
// than having both sizes. The choice changes no verdict.
fn Footprint.cell_bits(self, all: [Footprint]) -> CellBits {
  var odd_bits = @odd_bits
  for other in all {
    steps_by_items = other.step_bits.trailing_zeros() >= @odd_bits.trailing_zeros()
    if steps_by_items and @overlaps(other) and 2 * other.count > @count {
      odd_bits |= other.odd_bits
    }
  }

  odd_bits.trailing_zeros()
}

fn Footprint.overlaps(self, other: Footprint) -> Bool { @low <= other.high and other.low <= @high }

fn Footprint.may_conflict_with(self, other: Footprint) -> Bool {
  (@is_write or other.is_write) and @overlaps(other)
}

// Whether the formulas show that no two iterations of a sweep can conflict, as in `a[y][x] *= 2`.
// A plan keeps the order within an iteration, and that of the sweeps, so it then reverses nothing.
fn updates_in_place(recording: Recording, body: Body, at_risk: [Footprint]) -> Bool {
  proved require every footprint in at_risk {
    body.members.has(footprint.member) and footprint.is_right(recording)
  }

  claim if result { is_safe_among(recording, body, members_of(at_risk)) }

  walker = recording.streams[body.members[0].id]
  for mine in at_risk {
    stream = recording.streams[mine.member.id]
    is_in_place = gives_each_iteration_its_own_bytes(stream, walker.addresses, body.plan)
      and at_risk.all(theirs => {
        not mine.may_conflict_with(theirs)
          or recording.streams[theirs.member.id].addresses.pieces == stream.addresses.pieces
      })
      and not body.has_own_row(mine.member)
      and pace.keeps_step(recording, body, mine.member)

    if not is_in_place { return false }
  }

  proof updates_in_place_are_safe(recording, body, at_risk)
  true
}

// It takes an instruction that keeps step with the walker, and only compares iterations of one
// sweep.
fn gives_each_iteration_its_own_bytes(stream: Stream, walker: Folded, plan: Plan) -> Bool {
  claim if result { has_own_bytes(stream, walker, plan, walker.pieces.size) }

  pieces = stream.addresses.pieces
  if pieces.size != walker.pieces.size { return false }

  for at, piece in pieces {
    invariant has_own_bytes(stream, walker, plan, at)

    proof { piece_is_at_its_offset(walker, at) }

    walked = walker.pieces[at]
    if piece.size() != walked.size() { return false }
    (walked_nest, reach) = walks.column_wise(walked) else continue
    if reach != plan.reach { continue }  // Either way, each access is a sweep by itself.

    (:regular(mine), :regular(leader)) = (piece, walked) else return false
    if not mine.has_counts_of(leader) { return false }

    (nest, depth) = (Nest.of(mine), plan.depth(walked_nest))
    if not nest.keeps_apart(depth, stream.instruction.size) { return false }
    proof nest_keeps_sweeps_apart(nest, mine, depth - 1, stream.instruction.size)
  }

  true
}
