// Goes through the accesses of some of a loop body's members, for one that the plan would reverse.
part proofs/search

import ./body { Body, Member, Owner }
import ./folded { Expander, Folded }
import ./formula { Span }
import ./indexes { Indexes }
import ./recording { Recording, access_is_in_its_stream }
import ./safety { Act, conflict, could_reverse, has_walker, passes_of, runs_first, walker_of }
import ./schedule { Iteration, Schedule, position_of_pass }
import ./sequence { Id, cycled, ids_of }
import ./shadow { CellBits, Overtaking, Placed, Shadow }
import ./trace { Access }
import ./walks { Plan }

pub data Found { id: Id, overtaking: Overtaking }

// Whether the access that's made then has a byte in one of the windows.
pub spec fn is_seen(recording: Recording, act: Act, windows: [Span]) -> Bool {
  recording.accesses.get(act.time) is some(access) and any window in windows {
    window.low < access.address + access.instruction.size and access.address <= window.high
  }
}

inline fn is_in_a_window(access: Access, windows: [Span]) -> Bool {
  last = access.address + u64(access.instruction.size - 1)
  windows.any(window => window.low <= last and access.address <= window.high)
}

// Whether the plan reverses no two of the members' accesses that are both in windows.
pub spec fn is_safe_within(
  recording: Recording,
  body: Body,
  members: [Member],
  windows: [Span],
) -> Bool {
  has_walker(recording, body) and every earlier: Act {
    every later: Act {
      not (members.has(earlier.member)
        and members.has(later.member)
        and could_reverse(recording, body, earlier, later)
        and is_seen(recording, earlier, windows)
        and is_seen(recording, later, windows))
    }
  }
}

// `cell_bits` has a size of cell for each chosen member, which all of its accesses cover whole.
pub fn check(
  recording: Recording,
  body: Body,
  chosen: [Member],
  cell_bits: [CellBits],
  windows: [Span],
) fails Found {
  claim if succeeds { is_safe_within(recording, body, chosen, windows) }

  scope = Scope { recording, body, chosen, cell_bits, windows }
  var search = Search.new(scope)
  needed = chosen.map(member => member.id) + [search.walker]
  (from, to) = recording.page_range(needed)
  prove every id in recording.ids() { needed.has(id) or not scope.needs(id) }
  proof {
    sequence.first_pages_come_first(recording.pages, from)
    passes_over(search, scope, 0, ids_of(recording.pages[..from]).size)
  }

  for at in from..to {
    invariant search.has_reached(scope, ids_of(recording.pages[..at]).size)

    search.add_page(scope, at)
  }

  proof passes_over(
    search,
    scope,
    ids_of(recording.pages[..max(from, to)]).size,
    recording.ids().size,
  )
  proof unfold scope.is_checked(search.shadow, recording.ids().size)
}

data Scope {
  recording: read Recording,
  body: read Body,
  chosen: [Member],
  cell_bits: [CellBits],
  windows: [Span],
}

type Search {
  walker: Id,
  indexes: Indexes,  // These are into `chosen`.
  expanders: List<Expander>,
  stances: List<Stance>,
  gap: Gap,
  shadow: Shadow,
}

// What decides the positions of a member's accesses. It's slower to work this out for each of them.
data Stance { owner: Owner, has_own_row: Bool }

fn Stance.of(body: Body, member: Member) -> Stance {
  Stance { owner: member.place.owner(), has_own_row: body.has_own_row(member) }
}

fn Search.new(scope: Scope) -> Search {
  require scope.chosen.all(member => member.id < scope.recording.streams.size)
  claim result.has_reached(scope, 0)

  (walker, expander) = (scope.body.members[0].id, Expander.new())
  prove every each_stream in scope.recording.streams { expander.is_at(each_stream.addresses, 0) }

  stream = scope.recording.streams[walker]
  Search {
    walker,
    indexes: Indexes.of(scope.chosen.map(member => member.id)),
    expanders: List.filled(scope.chosen.size, expander),
    stances: scope.chosen.map(member => Stance.of(scope.body, member)),
    gap: Gap.first(stream.addresses, stream.count, scope.body.plan),
    shadow: Shadow.new(),
  }
}

fn Search.add_page(edit self, scope: Scope, at: Size) fails Found {
  require at < scope.recording.pages.size
  spec before = ids_of(scope.recording.pages[..at])
  spec through = ids_of(scope.recording.pages[..at + 1])
  proved require @has_reached(scope, before.size)
  claim if succeeds { @has_reached(scope, through.size) }

  page = scope.recording.pages[at]
  proof sequence.first_pages_come_first(scope.recording.pages, at + 1)
  if not page.has_any(id => id == @walker or @indexes.has(id)) {
    proof passes_over(self, scope, before.size, through.size)
    return
  }

  ids = page.unpacked()
  @add_stretch(scope, ids, 1, proof_only(before))
  @add_stretch(scope, ids.last_items(page.loop_size), page.passes, proof_only(before + ids))
}

// Takes ids that come that many times running, after those that are `done`.
fn Search.add_stretch(edit self, scope: Scope, ids: [Id], times: Int, done: ProofOnly<List<Id>>)
    fails Found {
  spec end = done.size + ids.size * times
  proved require @has_reached(scope, done.size) and times >= 0
  proved require (done + cycled(ids, ids.size * times)).is_prefix_of(scope.recording.ids())
  claim if succeeds { @has_reached(scope, end) }

  if not ids.any(id => @indexes.has(id)) {
    @gap.skip(scope.recording.streams[@walker].addresses, times * ids.count(id => id == @walker))
    proof {
      prove scope.recording.ids()[done.size..end] == cycled(ids, ids.size * times)
      count_in_loop(ids, times, @walker)
      skips(old self, self, scope, done.size, end)
    }

    return
  }

  for _pass in 0..times {
    spec from = done.size + ids.size * _pass
    proof pass_of_loop(scope.recording.ids(), done, ids, _pass, times)
    for _at, id in ids {
      @add(scope, id, proof_only(scope.recording.ids()[..from + _at]))
    }
  }
}

inline fn Search.add(edit self, scope: Scope, id: Id, done: ProofOnly<List<Id>>) fails Found {
  proved require @has_reached(scope, done.size) and scope.recording.ids().get(done.size) == id
  claim if succeeds { @has_reached(scope, done.size + 1) }

  proof {
    access_is_in_its_stream(scope.recording, done.size)
    counts_after(scope.recording, done.size, done.size + 1)
  }

  if id == @walker { @gap.advance(scope.recording.streams[id].addresses) }

  index = @indexes.get(id) else {
    proof skips(old self, self, scope, done.size, done.size + 1)
    return
  }

  stream = scope.recording.streams[id]
  access = Access {
    instruction: stream.instruction,
    address: @expanders[index].next(stream.addresses),
  }

  spec act = Act { member: scope.chosen[index], time: done.size }
  prove access == scope.recording.accesses[done.size]
  if not is_in_a_window(access, scope.windows) {
    proof one_more_is_unseen(scope, @shadow, act)
    return
  }

  (earliest, latest) = @gap.positions(@stances[index])
  prove (earliest, latest) == scope.positions(act)
  @shadow.add(access, scope.cell_bits[index], earliest, latest) catch overtaking {
    fail Found { id, overtaking }
  }

  proof one_more_is_checked(scope, old @shadow, @shadow, act)
}

// The walker's latest iteration and its next. At either end, they're the same.
type Gap { schedule: Schedule, previous: Iteration, next: Iteration, walked: Int = 0, count: Int }

spec fn Gap.is_after(self, walker: Folded, plan: Plan, walked: Int) -> Bool {
  last = walker.addresses().size - 1
  @walked == walked
    and walked >= 0
    and last >= 0
    and @count == last + 1
    and @schedule.is_at(walker, plan, min(walked, last) + 1)
    and @previous.is_number(walker, plan, min(max(walked - 1, 0), last))
    and @next.is_number(walker, plan, min(walked, last))
}

spec fn Gap.is_past(self, earlier: Gap, walker: Folded, count: Int) -> Bool {
  plan = earlier.schedule.plan
  not earlier.is_after(walker, plan, earlier.walked)
    or @is_after(walker, plan, earlier.walked + count)
}

fn Gap.first(walker: Folded, count: Int, plan: Plan) -> Gap {
  proved require count == walker.addresses().size
  claim result.is_after(walker, plan, 0)

  var iterations = Schedule.new(plan)
  first = iterations.next(walker) else panic("the walker made an access")
  Gap { schedule: iterations, previous: first, next: first, count }
}

inline fn Gap.advance(edit self, walker: Folded) {
  claim @is_past(old self, walker, 1)

  (@previous, @walked) = (@next, @walked + 1)
  @next = @schedule.next(walker) else @previous
}

// Advances `count` times, a run at a time.
fn Gap.skip(edit self, walker: Folded, count: Int) {
  require count >= 0
  claim @is_past(old self, walker, count)

  var left = count
  while left > 0 {
    invariant 0 <= left <= count and @is_past(old self, walker, count - left)

    along_run = min(left - 1, @schedule.left_in_run())
    @previous = @schedule.skip(proof_only(walker), along_run)
    @next = @schedule.next(walker) else @previous
    @walked += along_run + 1
    left -= along_run + 1
  }
}

// Returns the earliest and the latest position that an access in this gap could have.
inline fn Gap.positions(self, stance: Stance) -> (Int, Int) {
  Stance { owner, has_own_row } = stance
  previous = @previous.shifted(if not has_own_row { 0 } else if @walked > 0 { 1 } else { -1 })
  next = @next.shifted(if not has_own_row { 0 } else if @walked < @count { -1 } else { 1 })
  match owner {
    :previous => (previous, previous)
    :next => (next, next)
    :either => (min(previous, next), max(previous, next))
  }
}
