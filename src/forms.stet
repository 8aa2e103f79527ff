// Checks a new order in the other forms that the source's loops could have.
//
// Different loops can make the same trace, and the same order of them can then do different things.
import ./body { Body }
import ./folded { Folded }
import ./hazards
import ./loops { Pair }
import ./recording { Recording }
import ./safety { is_safe }
import ./schedule
import ./walks { Plan, Walk }

// A way for the source to have the loops. With neither change, it's the printed one.
pub data Form {
  flipped: List<Pair> = [],  // In these, the range moves at the other end from the printed one.

  // Whether the code at an edge is in an extra pass of the innermost loop, and not in its first or
  // last.
  has_edge_rows: Bool = false,
}

pub fn are_all_safe(recording: Recording, body: Body, walk: Walk) -> Bool {
  claim if result { is_safe(recording, body, walk) }

  hazards.first_reversal(recording, body) is none and are_others_safe(recording, body, walk)
}

// Checks all but the printed form.
pub fn are_others_safe(recording: Recording, body: Body, walk: Walk) -> Bool {
  claim if result and safety.is_safe_among(recording, body, body.members) {
    is_safe(recording, body, walk)
  }

  if not hazards.are_edge_rows_safe(recording, body) { return false }

  walker = recording.streams[body.members[0].id].addresses
  for flipped in flips(walker, body.plan, walk) {
    other = body.in_form(Form { flipped })
    if hazards.first_reversal(recording, other) is not none { return false }
    if not hazards.are_edge_rows_safe(recording, other) { return false }
  }

  true
}

// Returns each choice of one or more of the open pairs, unless they'd all run in the same order.
pub fn flips(walker: Folded, plan: Plan, walk: Walk) -> List<List<Pair>> {
  if walk.open_pairs.is_empty() or not moves_past_a_bound(walker, plan) { return [] }

  var choices: List<List<Pair>> = [[]]
  for pair in walk.open_pairs { choices.append(choices.map(others => others + [pair])) }
  choices.split_off(1)
}

// Whether the plan puts some loop outside one that its length follows. Only then does it matter
// where the loop's range begins.
fn moves_past_a_bound(walker: Folded, plan: Plan) -> Bool {
  walker.pieces.any(piece => {
    (nest, _) = plan.loops_of(piece) else return false
    order = schedule.new_order(nest, plan)
    for place, moved in order {
      if order[place + 1..].any(passed => nest.follows(moved, passed)) { return true }
    }

    false
  })
}
