// Decides whether a new order would reverse a write and another access to one address.

// An access, and the positions that it could have in the new order. Accesses at the same position
// keep their order.
pub data Touch { is_write: Bool, earliest: Int, latest: Int }

// The latest position that any access so far could have, and the same for writes alone.
pub data History { any_access: Int = -1, write: Int = -1 }

// Whether it takes into account an access that could come as late as that.
pub spec fn History.includes(self, is_write: Bool, latest: Int) -> Bool {
  @any_access >= latest and (@write >= latest or not is_write)
}

pub inline fn History.add(edit self, touch: Touch) {
  @any_access = max(@any_access, touch.latest)
  if touch.is_write { @write = max(@write, touch.latest) }
}

pub inline fn History.is_reversed_by(self, touch: Touch) -> Bool {
  touch.earliest < if touch.is_write { @any_access } else { @write }
}

spec fn history_of(touches: [Touch]) -> History {
  last = touches.last() else return History {}
  with_touch(history_of(touches[..touches.size - 1]), last)
}

pub fn with_touch(take history: History, touch: Touch) -> History {
  history.add(touch)
  history
}

// Two numbers say as much as comparing the new access with every earlier one would.
pub proof fn finds_exactly_the_reversals(earlier: [Touch], next: Touch) {
  require next.earliest >= 0
  claim history_of(earlier).is_reversed_by(next) == any touch in earlier {
    (touch.is_write or next.is_write) and next.earliest < touch.latest
  }

  if earlier.size > 0 {
    finds_exactly_the_reversals(earlier[..earlier.size - 1], next)
  }
}

test "only a write and another access can be reversed" {
  (first_writes, second_writes) = (each(false, true), each(false, true))
  history = with_touch(History {}, Touch { is_write: first_writes, earliest: 5, latest: 5 })
  expect history.is_reversed_by(Touch { is_write: second_writes, earliest: 4, latest: 4 })
    == (first_writes or second_writes)
  expect not history.is_reversed_by(Touch { is_write: second_writes, earliest: 5, latest: 5 })
}
