// What it means for a new order or tiles to be safe. Only claims use this.
//
// A time is a position in the trace, and an iteration is one of the walker's accesses.
part proofs/safety

import ./body { Body, Member }
import ./folded { Folded }
import ./recording { Recording }
import ./schedule { Pass, runs_first, tiles_reverse }
import ./shadow { conflict }
import ./tiles { Side }

pub spec fn has_walker(recording: Recording, body: Body) -> Bool {
  body.members.size > 0 and body.members[0].id < recording.streams.size
}

pub spec fn walker_of(recording: Recording, body: Body) -> Folded {
  require has_walker(recording, body)

  recording.streams[body.members[0].id].addresses
}

// The first and the last iteration that a member's access at that time could belong to.
pub spec fn iterations_at(
  recording: Recording,
  body: Body,
  member: Member,
  time: Int,
) -> (Int, Int) {
  require has_walker(recording, body)

  walked = recording.count_before(body.members[0].id, time + 1)
  last = walker_of(recording, body).addresses().size - 1
  (previous, next) = (min(max(walked - 1, 0), last), min(walked, last))
  match member.place.owner() {
    :previous => (previous, previous)
    :next => (next, next)
    :either => (previous, next)
  }
}

// An access, by the member that made it and its time.
pub spec data Act { member: Member, time: Int }

// The first and the last pass of the innermost loop that it could belong to. Code that's a row of
// its own is in the pass after an iteration that came before it, and before one that comes after.
pub spec fn passes_of(recording: Recording, body: Body, act: Act) -> (Pass, Pass) {
  require has_walker(recording, body)

  (first, last) = iterations_at(recording, body, act.member, act.time)
  if not body.has_own_row(act.member) {
    return (Pass { iteration: first }, Pass { iteration: last })
  }

  walked = recording.count_before(body.members[0].id, act.time + 1)
  (
    Pass { iteration: first, shift: if first < walked { 1 } else { -1 } },
    Pass { iteration: last, shift: if last < walked { 1 } else { -1 } },
  )
}

// Whether the plan could reverse a write and another access to the same byte.
pub spec fn could_reverse(recording: Recording, body: Body, earlier: Act, later: Act) -> Bool {
  opaque

  require has_walker(recording, body)

  if not 0 <= earlier.time < later.time < recording.accesses.size { return false }
  (a, b) = passes_of(recording, body, earlier)
  (c, d) = passes_of(recording, body, later)
  (walker, plan) = (walker_of(recording, body), body.plan)
  recording.ids()[earlier.time] == earlier.member.id
    and recording.ids()[later.time] == later.member.id
    and conflict(recording.accesses[earlier.time], recording.accesses[later.time])
    and (runs_first(walker, plan, c, a)
      or runs_first(walker, plan, c, b)
      or runs_first(walker, plan, d, a)
      or runs_first(walker, plan, d, b))
}

pub spec fn is_safe_among(recording: Recording, body: Body, members: [Member]) -> Bool {
  has_walker(recording, body) and every earlier: Act {
    every later: Act {
      not (members.has(earlier.member)
        and members.has(later.member)
        and could_reverse(recording, body, earlier, later))
    }
  }
}

// The same for tiles in the swap's two loops.
spec fn could_tiles_reverse(
  recording: Recording,
  body: Body,
  side: Side,
  earlier: Act,
  later: Act,
) -> Bool {
  opaque

  require has_walker(recording, body)

  if not 0 <= earlier.time < later.time < recording.accesses.size { return false }
  (a, b) = passes_of(recording, body, earlier)
  (c, d) = passes_of(recording, body, later)
  (walker, plan) = (walker_of(recording, body), body.plan)
  recording.ids()[earlier.time] == earlier.member.id
    and recording.ids()[later.time] == later.member.id
    and conflict(recording.accesses[earlier.time], recording.accesses[later.time])
    and (tiles_reverse(walker, plan, side, c, a)
      or tiles_reverse(walker, plan, side, c, b)
      or tiles_reverse(walker, plan, side, d, a)
      or tiles_reverse(walker, plan, side, d, b))
}

pub spec fn are_tiles_safe(recording: Recording, body: Body, side: Side) -> Bool {
  has_walker(recording, body) and every earlier: Act {
    every later: Act {
      not (body.members.has(earlier.member)
        and body.members.has(later.member)
        and could_tiles_reverse(recording, body, side, earlier, later))
    }
  }
}
