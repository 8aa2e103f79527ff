// Replays the accesses of a loop's body in the trace's order, many passes at a time where it can.
import ./body { Body, Member }
import ./folded { Expander }
import ./formula { Run, moved }
import ./indexes { Indexes }
import ./recording { Recording }
import ./schedule { Iteration, Schedule }
import ./sequence { Id }
import ./trace { ByteCount }
import ./turns { Turns }

// The positions that an access could have in the new order.
pub data Slot { earliest: Int, latest: Int, sweep: Int }

// An access that's made on each pass of a strip. `address` and `slot` are the first pass's.
pub data Lane { id: Id, size: ByteCount, address: u64, stride: u64 = 0, slot: Slot }

pub fn Lane.run(self, passes: Int) -> Run {
  Run { start: @address, stride: @stride, count: passes }
}

// Each pass makes the lanes' accesses in order, `step` positions later than the pass before. If
// there's more than one pass, they're all in one run of the walker.
pub data Strip {
  lanes: [Lane],
  passes: Int = 1,
  step: Int = 0,
  has_side_loop: Bool = false,  // Whether it has several passes, with an instruction twice in each.
}

// Visits the accesses that the body's members make in the loops, and none that they make elsewhere.
pub fn replay<E>(recording: Recording, body: Body, visit: fn(Strip) fails E) {
  walker = body.members[0]
  tracks = body.members.map(member => Track { member })
  members = body.members.map(member => member.id)
  indexes = Indexes.of(members)

  var schedule = Schedule.new(body.plan), turns = Turns.new(walker.id)
  next = schedule.next(recording.streams[walker.id].addresses) else panic("it made an access")
  var player = Player { walker: walker.id, tracks, indexes, schedule, previous: next, next }
  for page in recording.pages_of(members) {
    if not page.has_any(id => indexes.has(id)) { continue }
    turns.add_page(
      page,
      id => indexes.has(id),
      (ids, times) => { player.play(recording, ids, times, visit) },
    )
  }

  turns.flush((ids, times) => player.play(recording, ids, times, visit))
  visit(Strip { lanes: player.lanes })
}

type Track {
  member: Member,
  expander: Expander = Expander.new(),
  last_pass: Int = -1,  // The latest that it made an access in.
}

// Accesses that make no longer strip are passed on about this many at a time.
const most_lanes = 256

const fewest_passes = 4

type Player {
  walker: Id,
  tracks: List<Track>,
  indexes: Indexes,  // These are into `tracks`.
  schedule: Schedule,
  previous: Iteration,  // That of the walker's latest access.
  next: Iteration,
  pass: Int = 0,
  lanes: List<Lane> = [],   // These haven't been visited yet.
  joined: List<Lane> = [],  // Scratch space.
}

fn Player.play<E>(
  edit self,
  recording: Recording,
  ids: [Id],
  times: Int,
  visit: fn(Strip) fails E,
) {
  var left = times
  while left > 0 {
    from = @lanes.size
    outlook = @play_once(recording, ids)
    left -= 1

    in_run = if ids[0] == @walker { min(outlook.in_run, left) } else { 0 }
    if outlook.has_side_loop {
      if 1 + in_run >= fewest_passes { left -= @join_turns(recording, ids, in_run, visit) }
    } else if 1 + min(in_run, outlook.in_formulas) >= fewest_passes {
      more = min(in_run, outlook.in_formulas)
      if from > 0 { visit(Strip { lanes: @lanes[..from] }) }
      visit(Strip { lanes: @lanes[from..], passes: 1 + more, step: @schedule.step })
      @lanes.clear()
      @skip(recording, ids, more)
      left -= more
    }

    if @lanes.size >= most_lanes {
      visit(Strip { lanes: @lanes })
      @lanes.clear()
    }
  }
}

// If the ids that were played are a turn, this says how many more such turns would be in the same
// run of the walker, and how many would go on by the lanes' strides.
data Outlook { in_run: Int, in_formulas: Int, has_side_loop: Bool }

// Adds a lane for each access in the loops.
inline fn Player.play_once(edit self, recording: Recording, ids: [Id]) -> Outlook {
  var in_formulas = Int.max_value(), has_side_loop = false, needs_next = false
  @pass += 1
  for id in ids {
    stream = recording.streams[id]
    if id == @walker { @advance(recording) }

    edit track = @tracks[@indexes.at(id)]
    address = track.expander.next(stream.addresses)
    run = track.expander.run
    in_formulas = min(in_formulas, run.count)
    if replace(edit track.last_pass, @pass) == @pass { has_side_loop = true }
    needs_next = needs_next or track.member.place.owner() is not :previous
    slot = slot_between(@previous, @next, track.member) else continue
    @lanes.push(Lane { id, size: stream.instruction.size, address, stride: run.stride, slot })
  }

  // After a run's last iteration, the next one isn't a step further on.
  in_run = if @next.restarted > 0 { 0 } else { @schedule.left_in_run() + Int(not needs_next) }
  Outlook { in_run, in_formulas, has_side_loop }
}

// A side loop's own strides don't say where it is in the next turn. So after one turn, this plays
// up to `most` more, for as long as each of their accesses moves evenly. If enough do, it visits
// them as a strip. Returns how many it played.
fn Player.join_turns<E>(
  edit self,
  recording: Recording,
  ids: [Id],
  most: Int,
  visit: fn(Strip) fails E,
) -> Int {
  (from, to) = (@lanes.size - ids.size, @lanes.size)
  _ = @play_once(recording, ids)
  @joined.clear()
  for at, first in @lanes[from..to] {
    @joined.push(Lane { ..first, stride: @lanes[to + at].address -% first.address })
  }

  var passes = 2, played = 1
  while played < most {
    _ = @play_once(recording, ids)
    played += 1
    if not is_pass_of(@lanes.last_items(ids.size), @joined, passes) { break }

    passes += 1
    if passes >= fewest_passes { @lanes.truncate(from) }
  }

  if passes >= fewest_passes {
    if from > 0 { visit(Strip { lanes: @lanes[..from] }) }
    visit(Strip { lanes: @joined, passes, step: @schedule.step, has_side_loop: true })
    @lanes.remove_range(0, from)  // This leaves any turn that didn't fit.
  }

  played
}

inline fn is_pass_of(turn: [Lane], lanes: [Lane], pass: Int) -> Bool {
  every at, lane in lanes { turn[at].address == moved(lane.address, lane.stride, pass) }
}

fn Player.skip(edit self, recording: Recording, ids: [Id], passes: Int) {
  for id in ids {
    @tracks[@indexes.at(id)].expander.skip(recording.streams[id].addresses, passes)
  }

  _walker = recording.streams[@walker].addresses
  @next = @schedule.skip(proof_only(_walker), passes - 1)
  @advance(recording)
}

inline fn Player.advance(edit self, recording: Recording) {
  @previous = @next
  @next = @schedule.next(recording.streams[@walker].addresses) else @previous
}

// Returns none outside the loops. If an access's place is unknown, that's anywhere but between two
// iterations of one sweep.
inline fn slot_between(previous: Iteration, next: Iteration, member: Member) -> Slot? {
  match member.place.owner() {
    :previous => slot_in(previous)
    :next => slot_in(next)
    :either if previous.sweep != next.sweep or previous.position == next.position => none
    :either if member.place is :probably_per_pass(code) =>
      slot_in(if code.is_at_top { next } else { previous })
    :either => Slot {
      earliest: min(previous.position, next.position),
      latest: max(previous.position, next.position),
      sweep: previous.sweep,
    }
  }
}

inline fn slot_in(iteration: Iteration) -> Slot? {
  if not iteration.is_reordered { return none }
  Slot { earliest: iteration.position, latest: iteration.position, sweep: iteration.sweep }
}
