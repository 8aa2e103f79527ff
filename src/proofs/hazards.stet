// Why members whose footprints are apart, and updates in place, need no search.
part of hazards

spec fn members_of(footprints: [Footprint]) -> [Member] {
  footprints.map(footprint => footprint.member)
}

spec fn Footprint.is_right(self, recording: Recording) -> Bool {
  stream = recording.streams.get(@member.id) else return false
  @is_write == (stream.instruction.kind is not :load)
    and every address in stream.addresses.addresses() {
      @low <= address and address + stream.instruction.size - 1 <= @high
    }
}

// The footprint of an act's member.
spec fn footprint_for(footprints: [Footprint], act: Act) -> Footprint {
  opaque

  require members_of(footprints).has(act.member)
  claim footprints.has(result) and result.member == act.member

  footprints[members_of(footprints).find(act.member) else 0]
}

proof fn footprints_overlap(
  recording: Recording,
  body: Body,
  earlier: Act,
  later: Act,
  mine: Footprint,
  theirs: Footprint,
) {
  require has_walker(recording, body), could_reverse(recording, body, earlier, later)
  require mine.member == earlier.member,
    theirs.member == later.member,
    mine.is_right(recording),
    theirs.is_right(recording)
  claim mine.may_conflict_with(theirs) and theirs.may_conflict_with(mine)

  access_is_in_its_stream(recording, earlier.time)
  access_is_in_its_stream(recording, later.time)
}

proof fn others_are_safe(recording: Recording, body: Body, all: [Footprint], at_risk: [Footprint]) {
  require members_of(all) == body.members, every footprint in all { footprint.is_right(recording) }
  require every mine in all {
    every theirs in all {
      if mine.may_conflict_with(theirs) { at_risk.has(mine) }
    }
  }

  require is_safe_among(recording, body, members_of(at_risk))
  claim is_safe_among(recording, body, body.members)

  prove every earlier: Act {
    every later: Act {
      if body.members.has(earlier.member)
          and body.members.has(later.member)
          and could_reverse(recording, body, earlier, later) {
        members_of(at_risk).has(earlier.member) and members_of(at_risk).has(later.member)
      }
    }
  } by {
    (mine, theirs) = (footprint_for(all, earlier), footprint_for(all, later))
    footprints_overlap(recording, body, earlier, later, mine, theirs)
  }
}

// Whether the addresses of any one sweep are at least `size` apart.
spec fn keeps_sweeps_apart(formula: Formula, reach: Int, size: Int) -> Bool {
  opaque

  every first, here in formula.addresses() {
    every second, there in formula.addresses() {
      first == second
        or not loops.are_in_one_sweep(formula, reach, first, second)
        or (here - there).abs() >= size
    }
  }
}

proof fn nest_keeps_sweeps_apart(nest: Nest, formula: Formula, reach: Int, size: Int) {
  require shape.are_real(formula.addresses()),
    nest.describes(formula),
    nest.loops.size == formula.outer.size + 1
  require reach >= 0, nest.separates(reach + 1, size)
  claim keeps_sweeps_apart(formula, reach, size)

  prove every first, here in formula.addresses() {
    every second, there in formula.addresses() {
      first == second
        or not loops.are_in_one_sweep(formula, reach, first, second)
        or (here - there).abs() >= size
    }
  } by {
    loops.addresses_are_apart(nest, formula, reach, size, first, second)
  }
}

// Whether its first `count` pieces run the walker's loops, and never use a byte twice in a sweep.
spec fn has_own_bytes(stream: Stream, walker: Folded, plan: Plan, count: Int) -> Bool {
  count <= walker.pieces.size
    and stream.addresses.pieces.size == walker.pieces.size
    and (every at in 0..count + 1 { stream.addresses.offset(at) == walker.offset(at) })
    and every at in 0..count {
      if plan.loops_of(walker.pieces[at]) is some((nest, _)) {
        stream.addresses.pieces[at] is :regular(mine)
          and walker.pieces[at] is :regular(leader)
          and shape.have_same_counts(mine.shape(), leader.shape())
          and keeps_sweeps_apart(mine, plan.depth(nest) - 1, stream.instruction.size)
      }
    }
}

spec fn Footprint.is_in_place(
  self,
  recording: Recording,
  body: Body,
  at_risk: [Footprint],
) -> Bool {
  stream = recording.streams.get(@member.id) else return false
  has_walker(recording, body)
    and not body.has_own_row(@member)
    and pace.is_in_step(recording, body, @member)
    and has_own_bytes(
      stream,
      walker_of(recording, body),
      body.plan,
      walker_of(recording, body).pieces.size,
    )
    and every theirs in at_risk {
      not @may_conflict_with(theirs)
        or (recording.streams.get(theirs.member.id) is some(other)
          and other.addresses.pieces == stream.addresses.pieces)
    }
}

// Whether the two share no byte, in one's iteration `first` and the other's `second`.
spec fn are_apart(one: Stream, other: Stream, first: Int, second: Int) -> Bool {
  one.addresses.addresses().get(first) is some(here)
    and other.addresses.addresses().get(second) is some(there)
    and (here - there).abs() >= max(one.instruction.size, other.instruction.size)
}

proof fn reordered_iterations_are_apart(
  one: Stream,
  other: Stream,
  walker: Folded,
  plan: Plan,
  first: Int,
  second: Int,
) {
  require has_own_bytes(one, walker, plan, walker.pieces.size),
    has_own_bytes(other, walker, plan, walker.pieces.size)
  require one.addresses.pieces == other.addresses.pieces
  require runs_first(walker, plan, Pass { iteration: first }, Pass { iteration: second })
  claim are_apart(one, other, first, second)

  prove every at in 0..walker.pieces.size {
    if runs_first_in(
      walker.pieces[at],
      plan,
      Pass { iteration: first }.within(walker, at),
      Pass { iteration: second }.within(walker, at),
    ) {
      are_apart(one, other, first, second)
    }
  } by {
    (here, there) = (first - walker.offset(at), second - walker.offset(at))
    piece_is_at_its_offset(walker, at)
    piece_is_at_its_offset(one.addresses, at)
    piece_is_at_its_offset(other.addresses, at)
    if one.addresses.pieces[at] is :regular(mine)
        and walker.pieces[at] is :regular(leader)
        and plan.loops_of(walker.pieces[at]) is some((nest, _)) {
      // With the same counts, a sweep of the walker's is a sweep of the member's.
      shape.same_spot(mine.shape(), leader.shape(), here)
      shape.same_spot(mine.shape(), leader.shape(), there)
      prove here != there and loops.are_in_one_sweep(mine, plan.depth(nest) - 1, here, there)
    }
  }
}

proof fn updates_in_place_are_safe(recording: Recording, body: Body, at_risk: [Footprint]) {
  require has_walker(recording, body)
  require every footprint in at_risk {
    body.members.has(footprint.member)
      and footprint.is_right(recording)
      and footprint.is_in_place(recording, body, at_risk)
  }

  claim is_safe_among(recording, body, members_of(at_risk))

  prove every earlier: Act {
    every later: Act {
      not (members_of(at_risk).has(earlier.member)
        and members_of(at_risk).has(later.member)
        and could_reverse(recording, body, earlier, later))
    }
  } by {
    (mine, theirs) = (footprint_for(at_risk, earlier), footprint_for(at_risk, later))
    (own, other) = (
      recording.count_before(mine.member.id, earlier.time),
      recording.count_before(theirs.member.id, later.time),
    )
    footprints_overlap(recording, body, earlier, later, mine, theirs)

    // Both keep step, so each access's place in its stream is its iteration.
    unfold pace.is_in_step(recording, body, mine.member)
    unfold pace.is_in_step(recording, body, theirs.member)
    reordered_iterations_are_apart(
      recording.streams[theirs.member.id],
      recording.streams[mine.member.id],
      walker_of(recording, body),
      body.plan,
      other,
      own,
    )
    access_is_in_its_stream(recording, earlier.time)
    access_is_in_its_stream(recording, later.time)
  }
}

proof fn no_edge_matters(recording: Recording, body: Body) {
  require is_safe_among(recording, body, body.members)
  require every member in body.members { not member.place.is_at_an_edge() }
  claim is_safe_among(recording, body.with_edge_rows(), body.members)

  prove every earlier: Act {
    every later: Act {
      not (body.members.has(earlier.member)
        and body.members.has(later.member)
        and could_reverse(recording, body.with_edge_rows(), earlier, later))
    }
  } by {
    safety.edge_rows_move_only_edges(recording, body, earlier, later)
  }
}

// Two accesses that aren't at an edge have the same passes with edge rows as without.
proof fn only_edges_matter(
  recording: Recording,
  body: Body,
  at_risk: [Footprint],
  windows: [Span],
) {
  spec other = body.with_edge_rows()

  require is_safe_among(recording, body, body.members)
  require every footprint in at_risk {
    body.members.has(footprint.member)
      and footprint.is_right(recording)
      and (not footprint.member.place.is_at_an_edge()
        or windows.has(Span { low: footprint.low, high: footprint.high }))
  }

  require windows.is_empty() or is_safe_within(recording, other, members_of(at_risk), windows)

  claim is_safe_among(recording, other, members_of(at_risk))

  prove every earlier: Act {
    every later: Act {
      not (members_of(at_risk).has(earlier.member)
        and members_of(at_risk).has(later.member)
        and could_reverse(recording, other, earlier, later))
    }
  } by {
    // The reversal is new, so one of the two has moved. They share a byte, which is in its window.
    safety.edge_rows_move_only_edges(recording, body, earlier, later)
    access_is_in_its_stream(recording, earlier.time)
    access_is_in_its_stream(recording, later.time)
    prove is_seen(recording, later, windows)
  }
}
