// Replays the accesses of a loop's body in the trace's order, many passes at a time where it can.
import ./body { Body, Member }
import ./folded { Expander }
import ./formula { Run, moved }
import ./sequence { Id }
import ./indexes { Indexes }
import ./recording { Recording }
import ./schedule { Iteration, Schedule }
import ./trace { ByteCount }
import ./turns { Turns }

// The positions that an access could have in the new order.
pub data Slot { earliest: Int, latest: Int, sweep: Int }

// An access that's made on each pass of a strip. `address` and `slot` are the first pass's.
pub data Lane { id: Id, size: ByteCount, address: u64, stride: u64 = 0, slot: Slot }

pub fn Lane.run(self, passes: Int) -> Run {
  Run { start: @address, stride: @stride, count: passes }
}

// Each pass makes the lanes' accesses in order, `step` positions later than the pass before. If
// there's more than one pass, they're all in one run of the walker.
pub data Strip { lanes: [Lane], passes: Int = 1, step: Int = 0 }

pub inline fn Strip.each_access<E>(self, visit: fn(Id, u64, Slot) fails E) {
  for pass in 0..@passes {
    later = pass * @step
    for lane in @lanes {
      Slot { earliest, latest, sweep } = lane.slot
      slot = Slot { earliest: earliest + later, latest: latest + later, sweep }
      visit(lane.id, moved(lane.address, lane.stride, pass), slot)
    }
  }
}

// Visits the accesses that the body's members make in the loops, and none that they make elsewhere.
pub fn replay<E>(recording: Recording, body: Body, visit: fn(Strip) fails E) {
  walker = body.members[0]
  tracks = body.members.map(member => Track { member })
  members = body.members.map(member => member.id)
  indexes = Indexes.of(members)

  var schedule = Schedule.new(body.plan), turns = Turns.new(walker.id)
  next = schedule.next(recording.streams[walker.id].addresses) else panic("it made an access")
  var player = Player { walker: walker.id, tracks, indexes, schedule, previous: next, next }
  for page in recording.pages_of(members) {
    if not page.has_any(id => indexes.has(id)) { continue }
    turns.add_page(
      page,
      id => indexes.has(id),
      (ids, times) => { player.play(recording, ids, times, visit) },
    )
  }

  turns.flush((ids, times) => player.play(recording, ids, times, visit))
  visit(Strip { lanes: player.lanes })
}

type Track {
  member: Member,
  expander: Expander = Expander.new(),
  last_pass: Int = -1,  // The latest that it made an access in.
}

// Accesses that make no longer strip are passed on about this many at a time.
const most_lanes = 256

const fewest_passes = 4

type Player {
  walker: Id,
  tracks: List<Track>,
  indexes: Indexes,  // These are into `tracks`.
  schedule: Schedule,
  previous: Iteration,  // That of the walker's latest access.
  next: Iteration,
  pass: Int = 0,
  lanes: List<Lane> = [],  // These haven't been visited yet.
}

fn Player.play<E>(
  edit self,
  recording: Recording,
  ids: [Id],
  times: Int,
  visit: fn(Strip) fails E,
) {
  var left = times
  while left > 0 {
    from = @lanes.size
    more = min(@play_once(recording, ids), left - 1)
    if ids[0] == @walker and 1 + more >= fewest_passes {
      if from > 0 { visit(Strip { lanes: @lanes[..from] }) }
      visit(Strip { lanes: @lanes[from..], passes: 1 + more, step: @schedule.step })
      @lanes.clear()
      @skip(recording, ids, more)
      left -= more
    } else if @lanes.size >= most_lanes {
      visit(Strip { lanes: @lanes })
      @lanes.clear()
    }

    left -= 1
  }
}

// Adds a lane for each access in the loops. If the ids are a turn, it returns how many more such
// turns would go on in the same runs.
inline fn Player.play_once(edit self, recording: Recording, ids: [Id]) -> Int {
  var more = Int.max_value(), needs_next = false
  @pass += 1
  for id in ids {
    stream = recording.streams[id]
    if id == @walker { @advance(recording) }

    edit track = @tracks[@indexes.at(id)]
    address = track.expander.next(stream.addresses)
    run = track.expander.run
    more = if replace(edit track.last_pass, @pass) == @pass { 0 } else { min(more, run.count) }
    needs_next = needs_next or track.member.place.owner() is not :previous
    slot = slot_between(@previous, @next, track.member) else continue
    @lanes.push(Lane { id, size: stream.instruction.size, address, stride: run.stride, slot })
  }

  // After a run's last iteration, the next one isn't a step further on.
  if @next.restarted > 0 { 0 } else { min(more, @schedule.left_in_run() + Int(not needs_next)) }
}

fn Player.skip(edit self, recording: Recording, ids: [Id], passes: Int) {
  for id in ids {
    @tracks[@indexes.at(id)].expander.skip(recording.streams[id].addresses, passes)
  }

  _walker = recording.streams[@walker].addresses
  @next = @schedule.skip(proof_only(_walker), passes - 1)
  @advance(recording)
}

inline fn Player.advance(edit self, recording: Recording) {
  @previous = @next
  @next = @schedule.next(recording.streams[@walker].addresses) else @previous
}

// Returns none outside the loops. If an access's place is unknown, that's anywhere but between two
// iterations of one sweep.
inline fn slot_between(previous: Iteration, next: Iteration, member: Member) -> Slot? {
  match member.place.owner() {
    :previous => slot_in(previous)
    :next => slot_in(next)
    :either if previous.sweep != next.sweep or previous.position == next.position => none
    :either if member.place is :probably_per_pass(code) =>
      slot_in(if code.is_at_top { next } else { previous })
    :either => Slot {
      earliest: min(previous.position, next.position),
      latest: max(previous.position, next.position),
      sweep: previous.sweep,
    }
  }
}

inline fn slot_in(iteration: Iteration) -> Slot? {
  if not iteration.is_reordered { return none }
  Slot { earliest: iteration.position, latest: iteration.position, sweep: iteration.sweep }
}
