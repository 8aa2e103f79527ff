// What it means for a new order or tiles to be safe, from the top down. Only claims use this.
//
// A time is a position in the trace, and an iteration is one of the walker's accesses. A change is
// to the order of the body's plan, unless `tiles` gives the side of tiles in the swap's two loops.
part proofs/safety

import ./best { Candidate }
import ./body { Body, Member }
import ./folded { Folded, Piece }
import ./forms { Form }
import ./formula { Formula }
import ./loops { Nest, are_in_one_sweep }
import ./recording { Recording }
import ./schedule
import ./tiles { Side }
import ./trace { Access }
import ./walks { Plan, Walk }

pub spec fn is_safe(recording: Recording, body: Body, walk: Walk) -> Bool {
  is_change_safe(recording, body, walk, none)
}

// `second` is the body of the second order, which has all the code in the loops that may move.
pub spec fn is_candidate_safe(
  recording: Recording,
  second: Body,
  walk: Walk,
  candidate: Candidate,
) -> Bool {
  match candidate {
    :order(order) => is_safe(recording, second.in_order(order), walk)
    :tiles(side) => is_change_safe(recording, second, walk, side)
  }
}

// Whether the change reverses no write and another access to the same address, in any form of the
// loops: whichever end moves in each of the walk's open pairs, and whether or not the code at an
// edge is a row of its own.
spec fn is_change_safe(recording: Recording, body: Body, walk: Walk, tiles: Side?) -> Bool {
  has_walker(recording, body)
    and is_safe_both_ways(recording, body, tiles)
    and every flipped in forms.flips(walker_of(recording, body), body.plan, walk) {
      is_safe_both_ways(recording, body.in_form(Form { flipped }), tiles)
    }
}

spec fn is_safe_both_ways(recording: Recording, body: Body, tiles: Side?) -> Bool {
  reverses_nothing(recording, body, body.members, tiles)
    and reverses_nothing(recording, body.with_edge_rows(), body.members, tiles)
}

// Whether the plan is safe for some of the members, in just its own form.
pub spec fn is_safe_among(recording: Recording, body: Body, members: [Member]) -> Bool {
  reverses_nothing(recording, body, members, none)
}

spec fn reverses_nothing(
  recording: Recording,
  body: Body,
  members: [Member],
  tiles: Side?,
) -> Bool {
  has_walker(recording, body) and every earlier: Act {
    every later: Act {
      not (members.has(earlier.member)
        and members.has(later.member)
        and could_change_reverse(recording, body, tiles, earlier, later))
    }
  }
}

pub spec fn has_walker(recording: Recording, body: Body) -> Bool {
  body.members.size > 0 and body.members[0].id < recording.streams.size
}

pub spec fn walker_of(recording: Recording, body: Body) -> Folded {
  require has_walker(recording, body)

  recording.streams[body.members[0].id].addresses
}

// An access, by the member that made it and its time.
pub spec data Act { member: Member, time: Int }

// Whether the plan could reverse a write and another access to the same byte.
pub spec fn could_reverse(recording: Recording, body: Body, earlier: Act, later: Act) -> Bool {
  require has_walker(recording, body)

  could_change_reverse(recording, body, none, earlier, later)
}

pub spec fn could_change_reverse(
  recording: Recording,
  body: Body,
  tiles: Side?,
  earlier: Act,
  later: Act,
) -> Bool {
  opaque

  require has_walker(recording, body)

  if not 0 <= earlier.time < later.time < recording.accesses.size { return false }
  (a, b) = passes_of(recording, body, earlier)
  (c, d) = passes_of(recording, body, later)
  (walker, plan) = (walker_of(recording, body), body.plan)
  recording.ids()[earlier.time] == earlier.member.id
    and recording.ids()[later.time] == later.member.id
    and conflict(recording.accesses[earlier.time], recording.accesses[later.time])
    and (overtakes(walker, plan, tiles, c, a)
      or overtakes(walker, plan, tiles, c, b)
      or overtakes(walker, plan, tiles, d, a)
      or overtakes(walker, plan, tiles, d, b))
}

// Whether two accesses share a byte, and one of them is a write.
pub spec fn conflict(first: Access, second: Access) -> Bool {
  (first.instruction.kind is not :load or second.instruction.kind is not :load)
    and first.address < second.address + second.instruction.size
    and second.address < first.address + first.instruction.size
}

// A pass of the innermost loop: an iteration's own, or with a shift of -1 or 1, the one just before
// or just after it.
pub spec data Pass { iteration: Int, shift: Int = 0 }

// The first and the last pass of the innermost loop that it could belong to. Code that's a row of
// its own is in the pass after an iteration that came before it, and before one that comes after.
pub spec fn passes_of(recording: Recording, body: Body, act: Act) -> (Pass, Pass) {
  require has_walker(recording, body)

  (first, last) = iterations_at(recording, body, act.member, act.time)
  if not body.has_own_row(act.member) {
    return (Pass { iteration: first }, Pass { iteration: last })
  }

  walked = recording.count_before(body.members[0].id, act.time + 1)
  (
    Pass { iteration: first, shift: if first < walked { 1 } else { -1 } },
    Pass { iteration: last, shift: if last < walked { 1 } else { -1 } },
  )
}

// The first and the last iteration that a member's access at that time could belong to.
pub spec fn iterations_at(
  recording: Recording,
  body: Body,
  member: Member,
  time: Int,
) -> (Int, Int) {
  require has_walker(recording, body)

  walked = recording.count_before(body.members[0].id, time + 1)
  last = walker_of(recording, body).addresses().size - 1
  (previous, next) = (min(max(walked - 1, 0), last), min(walked, last))
  match member.place.owner() {
    :previous => (previous, previous)
    :next => (next, next)
    :either => (previous, next)
  }
}

spec fn overtakes(walker: Folded, plan: Plan, tiles: Side?, first: Pass, second: Pass) -> Bool {
  side = tiles else return runs_first(walker, plan, first, second)
  tiles_reverse(walker, plan, side, first, second)
}

// Whether two passes are in one sweep, and the reordered loops would come to `first` before
// `second`. The walker's iterations are numbered in the trace's order.
pub spec fn runs_first(walker: Folded, plan: Plan, first: Pass, second: Pass) -> Bool {
  opaque

  any at in 0..walker.pieces.size {
    runs_first_in(walker.pieces[at], plan, first.within(walker, at), second.within(walker, at))
  }
}

// The same pass, counted from the start of one of the walker's pieces.
pub spec fn Pass.within(self, walker: Folded, at: Int) -> Pass {
  require 0 <= at < walker.pieces.size

  Pass { ..self, iteration: @iteration - walker.offset(at) }
}

pub spec fn runs_first_in(piece: Piece, plan: Plan, first: Pass, second: Pass) -> Bool {
  :regular(formula) = piece else return false
  (nest, source) = plan.loops_of(piece) else return false
  (here, there) = (point_of(source, formula, first), point_of(source, formula, second))
  share_a_sweep(nest, formula, plan, first, second)
    and any place in 0..nest.loops.size { is_ahead(nest, plan, here, there, place) }
}

// The values of the source's variables in a pass.
pub spec fn point_of(source: Nest, formula: Formula, pass: Pass) -> [Int] {
  require source.loops.size > 0

  point = source.point_at(formula, pass.iteration)
  point.with_item_at(point.size - 1, point[point.size - 1] + pass.shift)
}

spec fn share_a_sweep(nest: Nest, formula: Formula, plan: Plan, first: Pass, second: Pass) -> Bool {
  require 0 <= plan.reach < nest.loops.size

  0 <= min(first.iteration, second.iteration)
    and max(first.iteration, second.iteration) < formula.addresses().size
    and are_in_one_sweep(formula, plan.depth(nest) - 1, first.iteration, second.iteration)
}

// Whether two points first differ at that place in the new order, and `first` is the lower there.
pub spec fn is_ahead(nest: Nest, plan: Plan, first: [Int], second: [Int], place: Int) -> Bool {
  require 0 <= plan.reach < nest.loops.size

  (every outer in 0..place {
    first.get(loop_at(nest, plan, outer)) == second.get(loop_at(nest, plan, outer))
  })
    and (first.get(loop_at(nest, plan, place)) else 0)
      < (second.get(loop_at(nest, plan, place)) else 0)
}

// Which loop comes at that place in the new order. The outermost is 0.
pub spec fn loop_at(nest: Nest, plan: Plan, place: Int) -> Int {
  require 0 <= plan.reach < nest.loops.size

  (first, last) = (nest.loops.size - plan.depth(nest), nest.loops.size - 1)
  outer = last - plan.reach
  match plan.order {
    :swap | :wide_swap => if place == last { outer } else if place == outer { last } else { place }
    :second | :stretched(_) if place < first => place
    :second | :stretched(_) if place < first + plan.reach => outer + 1 + (place - first)
    :second | :stretched(_) => place - plan.reach
    :listed(loops) if loops.size == plan.depth(nest) and first <= place <= last =>
      first + loops[place - first]
    :listed(_) => place
  }
}

// Whether two passes are in one sweep, and tiles would come to `first` before `second` though the
// loops as they are come to it later.
spec fn tiles_reverse(walker: Folded, plan: Plan, side: Side, first: Pass, second: Pass) -> Bool {
  opaque

  any at in 0..walker.pieces.size {
    tiles_reverse_in(
      walker.pieces[at],
      plan,
      side,
      first.within(walker, at),
      second.within(walker, at),
    )
  }
}

spec fn tiles_reverse_in(piece: Piece, plan: Plan, side: Side, first: Pass, second: Pass) -> Bool {
  :regular(formula) = piece else return false
  (nest, source) = plan.loops_of(piece) else return false
  (here, there) = (point_of(source, formula, first), point_of(source, formula, second))
  share_a_sweep(nest, formula, plan, first, second)
    and (any place in 0..here.size { is_lower(there, here, place) })
    and any place in 0..here.size + 2 {
      is_lower(in_tiles(here, plan.reach, side), in_tiles(there, plan.reach, side), place)
    }
}

// A point's variables in the tiled loops, outermost first. The swap's two count tiles.
spec fn in_tiles(point: [Int], reach: Int, side: Side) -> [Int] {
  require 1 <= reach < point.size

  (outer, inner) = (point.size - 1 - reach, point.size - 1)
  range_list(0, point.size)
      .map(at => if at == outer or at == inner { point[at].floor_div(side) } else { point[at] })
    + [point[outer], point[inner]]
}

// Whether two points first differ at that place, and `first` is the lower there.
spec fn is_lower(first: [Int], second: [Int], place: Int) -> Bool {
  (every outer in 0..place { first.get(outer) == second.get(outer) })
    and (first.get(place) else 0) < (second.get(place) else 0)
}
