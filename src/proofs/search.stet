// What the search knows when it has reached some time in the trace.
part of search

spec fn Scope.is_chosen(self, id: Id) -> Bool {
  any member in @chosen { member.id == id }
}

spec fn Scope.needs(self, id: Id) -> Bool { @body.members.first()?.id == id or @is_chosen(id) }

spec fn Scope.has(self, act: Act) -> Bool {
  @sees(act) and @recording.ids().get(act.time) == act.member.id
}

spec fn Scope.sees(self, act: Act) -> Bool {
  @chosen.has(act.member) and is_seen(@recording, act, @windows)
}

// The earliest and the latest position that an access could have.
spec fn Scope.positions(self, act: Act) -> (Int, Int) {
  require has_walker(@recording, @body)

  (first, last) = passes_of(@recording, @body, act)
  (walker, plan) = (walker_of(@recording, @body), @body.plan)
  (one, other) = (position_of_pass(walker, plan, first), position_of_pass(walker, plan, last))
  (min(one, other), max(one, other))
}

spec fn Scope.placed(self, act: Act) -> Placed {
  opaque

  require has_walker(@recording, @body), 0 <= act.time < @recording.accesses.size

  Placed { access: @recording.accesses[act.time], latest: @positions(act).1 }
}

// Whether the shadow has each chosen access before that time, and none of them is reversed.
spec fn Scope.is_checked(self, shadow: Shadow, time: Int) -> Bool {
  opaque

  require has_walker(@recording, @body)

  (every act: Act {
    if @has(act) and act.time < time { shadow.has(@placed(act)) }
  })
    and every earlier: Act {
      every later: Act {
        not (later.time < time
          and @sees(earlier)
          and @sees(later)
          and could_reverse(@recording, @body, earlier, later))
      }
    }
}

spec fn Search.has_reached(self, scope: Scope, time: Int) -> Bool {
  (recording, body) = (scope.recording, scope.body)
  has_walker(recording, body)
    and @walker == body.members[0].id
    and 0 <= time <= recording.ids().size
    and @indexes.are_of(scope.chosen.map(member => member.id))
    and @gap.is_after(walker_of(recording, body), body.plan, recording.count_before(@walker, time))
    and scope.is_checked(@shadow, time)
    and @stances == scope.chosen.map(member => Stance.of(body, member))
    and @expanders.size == scope.chosen.size
    and every index, member in scope.chosen {
      recording.streams.get(member.id) is some(stream)
        and @expanders[index].is_at(stream.addresses, recording.count_before(member.id, time))
    }
}

proof fn counts_after(recording: Recording, from: Int, to: Int) {
  require 0 <= from <= to <= recording.ids().size
  claim every id: Id {
    recording.count_before(id, to)
      == recording.count_before(id, from) + recording.ids()[from..to].count_of(id)
  }
}

// Where no chosen member runs, only the gap moves.
proof fn skips(before: Search, after: Search, scope: Scope, from: Int, to: Int) {
  spec ids = scope.recording.ids()

  require before.has_reached(scope, from),
    from <= to <= ids.size,
    every id in ids[from..to] { not scope.is_chosen(id) }
  require identical(after, Search { ..before, gap: after.gap })
  require after.gap.is_past(
    before.gap,
    walker_of(scope.recording, scope.body),
    ids[from..to].count_of(before.walker),
  )

  claim after.has_reached(scope, to)

  counts_after(scope.recording, from, to)
  prove every member in scope.chosen { ids[from..to].count_of(member.id) == 0 }

  prove every earlier: Act {
    every later: Act {
      not (from <= later.time < to
        and scope.chosen.has(later.member)
        and could_reverse(scope.recording, scope.body, earlier, later))
    }
  }
}

proof fn passes_over(search: Search, scope: Scope, from: Int, to: Int) {
  require search.has_reached(scope, from), from <= to <= scope.recording.ids().size
  require every id in scope.recording.ids()[from..to] { not scope.needs(id) }
  claim search.has_reached(scope, to)

  skips(search, search, scope, from, to)
}

proof fn count_in_loop(ids: [Id], times: Int, wanted: Id) {
  require times >= 0
  decreases times
  claim cycled(ids, ids.size * times).count_of(wanted) == times * ids.count(id => id == wanted)

  if times > 0 {
    count_in_loop(ids, times - 1, wanted)
    sequence.after_whole_passes(ids, times - 1, ids.size)
  }
}

proof fn pass_of_loop(all: [Id], done: [Id], ids: [Id], pass: Int, times: Int) {
  require 0 <= pass < times, (done + cycled(ids, ids.size * times)).is_prefix_of(all)

  spec from = done.size + ids.size * pass
  claim 0 <= from <= all.size - ids.size and every at, id in ids { all[from + at] == id }
}

proof fn reversal_shows_in_positions(scope: Scope, earlier: Act, later: Act) {
  require has_walker(scope.recording, scope.body),
    could_reverse(scope.recording, scope.body, earlier, later)
  claim scope.positions(later).0 < scope.positions(earlier).1

  (walker, plan) = (walker_of(scope.recording, scope.body), scope.body.plan)
  (a, b) = passes_of(scope.recording, scope.body, earlier)
  (c, d) = passes_of(scope.recording, scope.body, later)

  // Either access may be in either of its passes.
  if runs_first(walker, plan, c, a) { schedule.positions_follow_the_plan(walker, plan, c, a) }
  if runs_first(walker, plan, c, b) { schedule.positions_follow_the_plan(walker, plan, c, b) }
  if runs_first(walker, plan, d, a) { schedule.positions_follow_the_plan(walker, plan, d, a) }
  if runs_first(walker, plan, d, b) { schedule.positions_follow_the_plan(walker, plan, d, b) }
}

proof fn one_more_is_unseen(scope: Scope, shadow: Shadow, act: Act) {
  require has_walker(scope.recording, scope.body), scope.is_checked(shadow, act.time)
  require not is_seen(scope.recording, act, scope.windows)
  claim scope.is_checked(shadow, act.time + 1)
}

proof fn one_more_is_checked(scope: Scope, before: Shadow, after: Shadow, act: Act) {
  require has_walker(scope.recording, scope.body),
    scope.has(act),
    scope.is_checked(before, act.time)
  require every member in scope.chosen { member.id != act.member.id or member == act.member }

  spec access = scope.recording.accesses[act.time]

  require after.has(Placed { access, latest: scope.positions(act).1 })
  require every earlier: Placed {
    if before.has(earlier) {
      after.has(earlier)
        and (scope.positions(act).0 >= earlier.latest or not conflict(earlier.access, access))
    }
  }

  claim scope.is_checked(after, act.time + 1)

  prove every earlier: Act {
    not (scope.sees(earlier) and could_reverse(scope.recording, scope.body, earlier, act))
  } by {
    reversal_shows_in_positions(scope, earlier, act)
  }
}
