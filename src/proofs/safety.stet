// Why tiles are safe whenever the second order is.
part of safety

pub proof fn tiles_are_safe(recording: Recording, body: Body, side: Side) {
  require body.plan.order is :second, is_safe_among(recording, body, body.members)
  claim are_tiles_safe(recording, body, side)

  prove every earlier: Act {
    every later: Act {
      if could_tiles_reverse(recording, body, side, earlier, later) {
        could_reverse(recording, body, earlier, later)
      }
    }
  } by {
    (walker, plan) = (walker_of(recording, body), body.plan)
    (a, b) = passes_of(recording, body, earlier)
    (c, d) = passes_of(recording, body, later)

    // Either access may be in either of its passes.
    schedule.second_order_reverses_too(walker, plan, side, c, a)
    schedule.second_order_reverses_too(walker, plan, side, c, b)
    schedule.second_order_reverses_too(walker, plan, side, d, a)
    schedule.second_order_reverses_too(walker, plan, side, d, b)
  }
}
