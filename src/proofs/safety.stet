// Why tiles are safe whenever the second order is, and why edge rows move only the code at an edge.
part of safety

pub proof fn tiles_are_safe(recording: Recording, second: Body, walk: Walk, side: Side) {
  require second.plan.order is :second, is_safe(recording, second, walk)
  claim is_candidate_safe(recording, second, walk, :tiles(side))

  // It's so in each form by itself: the printed one, and then those with other ends moving.
  tiles_are_safe_in_one_form(recording, second, side)
  tiles_are_safe_in_one_form(recording, second.with_edge_rows(), side)
  prove every flipped in forms.flips(walker_of(recording, second), second.plan, walk) {
    is_safe_both_ways(recording, second.in_form(Form { flipped }), side)
  } by {
    tiles_are_safe_in_one_form(recording, second.in_form(Form { flipped }), side)
    tiles_are_safe_in_one_form(recording, second.in_form(Form { flipped }).with_edge_rows(), side)
  }
}

proof fn tiles_are_safe_in_one_form(recording: Recording, body: Body, side: Side) {
  require body.plan.order is :second, is_safe_among(recording, body, body.members)
  claim reverses_nothing(recording, body, body.members, side)

  prove every earlier: Act {
    every later: Act {
      if could_change_reverse(recording, body, side, earlier, later) {
        could_reverse(recording, body, earlier, later)
      }
    }
  } by {
    (walker, plan) = (walker_of(recording, body), body.plan)
    (a, b) = passes_of(recording, body, earlier)
    (c, d) = passes_of(recording, body, later)

    // Either access may be in either of its passes.
    second_order_reverses_too(walker, plan, side, c, a)
    second_order_reverses_too(walker, plan, side, c, b)
    second_order_reverses_too(walker, plan, side, d, a)  // The later one is in its last pass.
    second_order_reverses_too(walker, plan, side, d, b)  // Both are.
  }
}

// Tiles can only reverse points that first differ in the swap's outer loop, and they do so by a
// loop inside that. The second order moves all of those outside it.
proof fn ahead_in_tiles(
  nest: Nest,
  plan: Plan,
  side: Side,
  here: [Int],
  there: [Int],
  printed: Int,
  tiled: Int,
) {
  require 1 <= plan.reach < nest.loops.size, plan.order is :second
  require here.size == nest.loops.size, there.size == nest.loops.size
  require 0 <= printed < here.size, is_lower(there, here, printed)
  require 0 <= tiled < here.size + 2,
    is_lower(in_tiles(here, plan.reach, side), in_tiles(there, plan.reach, side), tiled)
  claim any place in 0..nest.loops.size { is_ahead(nest, plan, here, there, place) }

  outer = here.size - 1 - plan.reach
  prove printed == outer and outer < tiled < here.size
  prove every at in 0..tiled { at == outer or here[at] == there[at] } by {
    prove in_tiles(here, plan.reach, side).get(at) == in_tiles(there, plan.reach, side).get(at)
  }

  prove is_ahead(nest, plan, here, there, schedule.place_of(nest, plan, tiled))
}

proof fn second_order_reverses_too(
  walker: Folded,
  plan: Plan,
  side: Side,
  first: Pass,
  second: Pass,
) {
  require plan.order is :second
  claim if tiles_reverse(walker, plan, side, first, second) {
    runs_first(walker, plan, first, second)
  }

  prove every at in 0..walker.pieces.size {
    if tiles_reverse_in(
      walker.pieces[at],
      plan,
      side,
      first.within(walker, at),
      second.within(walker, at),
    ) {
      runs_first_in(walker.pieces[at], plan, first.within(walker, at), second.within(walker, at))
    }
  } by {
    reverses_too_in(
      walker.pieces[at],
      plan,
      side,
      first.within(walker, at),
      second.within(walker, at),
    )
  }
}

proof fn reverses_too_in(piece: Piece, plan: Plan, side: Side, first: Pass, second: Pass) {
  require plan.order is :second, tiles_reverse_in(piece, plan, side, first, second)
  claim runs_first_in(piece, plan, first, second)

  if piece is :regular(formula) and plan.loops_of(piece) is some((nest, source)) {
    (here, there) = (point_of(source, formula, first), point_of(source, formula, second))
    prove every printed in 0..here.size {
      every tiled in 0..here.size + 2 {
        if is_lower(there, here, printed)
            and is_lower(
              in_tiles(here, plan.reach, side),
              in_tiles(there, plan.reach, side),
              tiled,
            ) {
          any place in 0..nest.loops.size { is_ahead(nest, plan, here, there, place) }
        }
      }
    } by {
      ahead_in_tiles(nest, plan, side, here, there, printed, tiled)
    }
  }
}

pub proof fn edge_rows_move_only_edges(recording: Recording, body: Body, earlier: Act, later: Act) {
  require has_walker(recording, body)
  claim if could_reverse(recording, body.with_edge_rows(), earlier, later) {
    earlier.member.place.is_at_an_edge()
      or later.member.place.is_at_an_edge()
      or could_reverse(recording, body, earlier, later)
  }

  (walker, plan, other) = (walker_of(recording, body), body.plan, body.with_edge_rows().plan)
  (a, b) = passes_of(recording, body, earlier)
  (c, d) = passes_of(recording, body, later)
  edge_rows_keep_the_order(walker, plan, other, c, a)
  edge_rows_keep_the_order(walker, plan, other, c, b)
  edge_rows_keep_the_order(walker, plan, other, d, a)
  edge_rows_keep_the_order(walker, plan, other, d, b)
}

proof fn edge_rows_keep_the_order(
  walker: Folded,
  plan: Plan,
  other: Plan,
  first: Pass,
  second: Pass,
) {
  require other == Plan { ..plan, form: Form { ..plan.form, has_edge_rows: true } }
  claim if runs_first(walker, other, first, second) { runs_first(walker, plan, first, second) }

  prove every at in 0..walker.pieces.size {
    (here, there) = (first.within(walker, at), second.within(walker, at))
    if runs_first_in(walker.pieces[at], other, here, there) {
      runs_first_in(walker.pieces[at], plan, here, there)
    }
  }
}
