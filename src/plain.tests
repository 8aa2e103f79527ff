// Slow, plain models of the analysis, which go an access at a time. The tests compare it with them.
import ./body { Body, Member, Owner, PerPass }
import ./cache { Cache, Geometry }
import ./folded { Folded }
import ./helpers { tiny }
import ./history { History, Touch }
import ./loops { Nest }
import ./recording { Recording }
import ./schedule { Iteration, Schedule, new_sweep }
import ./sequence { Id }
import ./strips { Slot }
import ./trace { Access, Instruction }
import ./walks { Plan }

type Tally {
  count: Int = 0,
  lowest_level: Int = Int.max_value(),
  last_gap: Int = -1,
  ran_twice_in_a_gap: Bool = false,
}

// Returns each member's id, the iteration that it belongs to, and whether it runs once in each
// iteration.
pub fn members(recording: Recording, walker: Id, reach: Int) -> List<(Id, Owner, Bool)> {
  leader = recording.streams[walker]
  var tallies = Map<Id, Tally>(), gaps_by_level = List.filled(reach + 1, 0), sweeps = 1
  var schedule = Schedule.new(Plan { reach }), gap = 0, level = reach + 1
  _ = schedule.next(leader.addresses)
  recording.replay(recording.all_ids(), (id, _) => {
    if id == walker {
      level = reach + 1
      next = schedule.next(leader.addresses) else return
      (gap, level, sweeps) = (gap + 1, next.restarted, next.sweep + 1)
      if level <= reach { gaps_by_level[level] += 1 }
    } else if level <= reach {
      edit tally = tallies.get_or_insert(Id(id), Tally {})
      tally.count += 1
      tally.lowest_level = min(tally.lowest_level, level)
      if tally.last_gap == gap { tally.ran_twice_in_a_gap = true }
      tally.last_gap = gap
    }
  })

  var found: List<(Id, Owner, Bool)> = [(walker, :previous, true)]
  for id, tally in tallies {
    stream = recording.streams[id]
    is_regular = not tally.ran_twice_in_a_gap
      and tally.count == gaps_by_level[tally.lowest_level..].sum()
      and stream.count == tally.count + sweeps
    owner: Owner = match (
      stream.first_time < leader.first_time,
      stream.last_time < leader.last_time,
    ) {
      (true, true) if is_regular => :next
      (false, false) if is_regular => :previous
      else => :either
    }

    found.push((id, owner, owner is not :either and tally.lowest_level == 0))
  }

  found
}

// Returns the accesses of a body's members in the trace's order, and whether each is in the loops.
fn replay(
  recording: Recording,
  body: Body,
  is_for_estimate: Bool = false,
) -> List<(Id, u64, Slot, Bool)> {
  walker = body.members[0].id
  ids = body.members.map(member => member.id)
  var found = List<(Id, u64, Slot, Bool)>()

  addresses = recording.streams[walker].addresses
  var schedule = Schedule.new(body.plan)
  var next = schedule.next(addresses) else panic("an instruction has an access")
  var previous = next
  recording.replay(ids, (index, address) => {
    if ids[index] == walker {
      previous = next
      next = schedule.next(addresses) else previous
    }

    Member { id, place } = body.members[index]
    is_inside = match place.owner() {
      :previous => previous.is_reordered
      :next => next.is_reordered
      :either => previous != next and next.restarted != new_sweep
    }

    likeliest: Owner = match place.repeated_code() {
      some(code) if is_for_estimate => if code.is_at_top { :next } else { :previous }
      else => place.owner()
    }

    found.push((id, address, slot_between(previous, next, likeliest), is_inside))
  })

  found
}

pub fn in_the_loops(recording: Recording, body: Body) -> List<(Id, u64, Slot)> {
  replay(recording, body, is_for_estimate: true)
    .filter(one => one.3)
    .map(one => (one.0, one.1, one.2))
}

fn slot_between(previous: Iteration, next: Iteration, owner: Owner) -> Slot {
  (a, b) = match owner {
    :previous => (previous, previous)
    :next => (next, next)
    :either => (previous, next)
  }

  Slot {
    earliest: min(a.position, b.position),
    latest: max(a.position, b.position),
    sweep: a.sweep,
  }
}

// Runs the accesses through the tiny cache.
pub fn misses_of(accesses: [Access]) -> Int {
  var simulated = Cache.new(tiny)
  for one in accesses { simulated.touch(one.address, one.instruction.size) }
  simulated.misses
}

// Returns the body's misses in the trace's order, and in the new order.
pub fn misses(recording: Recording, body: Body, geometry: Geometry) -> (Int, Int) {
  var original = Cache.new(geometry)
  for (id, address, _) in in_the_loops(recording, body) {
    original.touch(address, recording.streams[id].instruction.size)
  }

  pieces = recording.streams[body.members[0].id].addresses.pieces
  orders = pieces.map(piece => {
    (nest, reach) = try walks.column_wise(piece)
    if reach == body.plan.reach { schedule.new_order(nest, body.plan) } else { none }
  })

  after = misses_in_new_loops(recording, body, geometry, (point, level) => {
    loops = orders[point[0]] else panic("the plan applies to it")
    needed = loops.find_last_where(at => at < loops.size - level) else -1
    [point[0]] + loops[..needed + 1].map(at => point[at + 1])
  })

  (original.misses, after)
}

// The same for tiles.
pub fn misses_in_tiles(recording: Recording, second: Body, geometry: Geometry, side: Int) -> Int {
  misses_in_new_loops(recording, second, geometry, (point, level) => {
    tiled = in_tiles(point, second.plan.reach, side)
    if level > second.plan.reach {
      copy point[..point.size - level]
    } else {
      copy tiled[..tiled.size - min(level, 1)]
    }
  })
}

// Returns the values of the printed variables in each of the walker's iterations, after the number
// of its piece.
fn points(walker: Folded) -> List<List<Int>> {
  var found = List<List<Int>>()
  for number, piece in walker.pieces {
    :regular(formula) = piece else {
      found.grow_by(piece.size(), [number])
      continue
    }

    nest = Nest.of(formula)
    var point = List.filled(nest.loops.size, 0)
    formula.each_run((run, passes) => {
      nest.locate_run(passes, edit point)
      for at in 0..run.count {
        found.push([number] + point[..point.size - 1] + [point[point.size - 1] + at])
      }
    })
  }

  found
}

// `key` takes a point and a level. It returns the variables of the new loops that are around the
// code at that level, whose iterations' is 0.
fn misses_in_new_loops(
  recording: Recording,
  body: Body,
  geometry: Geometry,
  key: fn([Int], Int) -> List<Int>,
) -> Int {
  walker = recording.streams[body.members[0].id].addresses
  var schedule = Schedule.new(body.plan), by_position = Map<Int, List<Int>>()
  for point in points(walker) {
    iteration = schedule.next(walker) else panic("each point has an iteration")
    if iteration.is_reordered { by_position[iteration.position] = point }
  }

  // A loop's top comes before all that has its key's variables, and its bottom after.
  var timed = List<(List<Int>, Id, u64)>(), passes = Map<(Int, List<Int>), Set<List<Int>>>()
  for level in Set.of(body.members.filter_map(member => member.place.repeated_code()?.level)) {
    for _, point in by_position {
      passes.get_or_insert((level, copy point[..point.size - level]), Set()).add(key(point, level))
    }
  }

  for (id, address, slot) in in_the_loops(recording, body) {
    both = [slot.earliest, slot.latest].map(at => by_position.get(at) else panic("it's in a nest"))
    member = body.members.first_where(one => one.id == id) else panic("it's a member")
    PerPass { level, is_at_top } = member.place.repeated_code() else {
      keys = both.map(point => key(point, 0))
      timed.push((keys[Int(keys[1] < keys[0])] + [0], id, address))
      continue
    }

    visits =
      passes.get((level, copy both[0][..both[0].size - level])) else panic("it has iterations")
    for visit in visits {
      timed.push((visit + if is_at_top { [] } else { [Int.max_value()] }, id, address))
    }
  }

  var cache = Cache.new(geometry)
  for (_, id, address) in timed.sorted_by(one => one.0[..]) {
    cache.touch(address, recording.streams[id].instruction.size)
  }

  cache.misses
}

// The values of the tiled loops' variables, outermost first.
pub fn in_tiles(point: [Int], reach: Int, side: Int) -> List<Int> {
  (outer, inner) = (point.size - 1 - reach, point.size - 1)
  var tiled = point + [point[outer], point[inner]]
  tiled[outer] = point[outer].round_down(side)
  tiled[inner] = point[inner].round_down(side)
  tiled
}

// Returns the first access that the plan could move ahead of a conflicting one, and the byte at
// which it would. It looks at every byte of every member's accesses.
pub fn first_reversal(recording: Recording, body: Body) -> (Id, u64, Bool)? {
  var histories = Map<u64, History>()
  for (id, address, slot, _) in replay(recording, body) {
    Instruction { kind, size, .. } = recording.streams[id].instruction
    touch = Touch { is_write: kind.is_write, earliest: slot.earliest, latest: slot.latest }
    for byte in address..address + u64(size) {
      edit history = histories.get_or_insert(byte, History {})
      if history.is_reversed_by(touch) { return (id, byte, touch.earliest < history.write) }
      history.add(touch)
    }
  }

  none
}

// Returns the body of each column-wise walk.
pub fn bodies(recording: Recording) -> List<Body> {
  recording.all_ids().filter_map(id => {
    Body.find(recording, id, Plan {
      reach: (try walks.find(recording.streams[id].addresses)).reach,
    })
  })
}
