// Finds what else runs in the loops of a column-wise walk, and in which iteration.
//
// A trace has no branches in it, so an access between two of the walker's could belong to the end
// of one iteration or to the start of the next. That's settled for an instruction that runs exactly
// once on every pass of one of the loops. Any other is taken to be in both.
import ./folded { Folded }
import ./indexes { Indexes }
import ./loops { Pair }
import ./sequence { Id }
import ./recording { Recording, Stream }
import ./schedule { Schedule, new_sweep }
import ./turns { Turns }
import ./walks { Order, Plan }

// Where an instruction is in the loops, compared with the walker.
pub type Place = walker | before | after | unknown

pub data Member {
  id: Id,
  place: Place,
  runs_once_per_iteration: Bool,

  // Whether it's at the top or the bottom of an outer loop, since it runs more often between two
  // runs than it ever does between two iterations of one.
  is_at_edge: Bool = false,
  per_pass: PerPass? = none,
}

// Code that runs once in each pass of the loop that's `level` loops outside the innermost.
pub data PerPass { level: Int, is_at_top: Bool }

pub type Body {
  pub readonly plan: Plan,
  pub readonly members: List<Member>,  // The walker is the first.

  // Whether the members at an edge are taken to be in an extra pass of the innermost loop, and not
  // in its first or last.
  pub readonly has_edge_rows: Bool = false,
}

// What an instruction did in the gaps between the iterations of a sweep. A gap's level is the
// number of loops that restart after it.
type Tally {
  id: Id,
  count: Int = 0,
  lowest_level: Int = Int.max_value(),
  last_gap: Int = -1,
  in_last_gap: Int = 0,

  // The most times that it ran in one gap.
  most_in_a_run: Int = 0,
  most_between_runs: Int = 0,
}

type Survey {
  walker: Id,
  schedule: Schedule,
  gap: Int = 0,
  level: Int = new_sweep,  // The current gap's.
  sweeps: Int = 1,
  gaps_by_level: List<Int> = [],
  tallies: List<Tally> = [],
  indexes: Indexes = Indexes.new(),  // These are into `tallies`.
}

pub fn Body.find(recording: Recording, walker: Id, plan: Plan) -> Body {
  claim result.plan == plan and result.members.first()?.id == walker

  survey = Survey.of(recording, walker, plan)
  var members: List<Member> = [Member { id: walker, place: :walker, runs_once_per_iteration: true }]

  for tally in survey.tallies {
    (stream, leader) = (recording.streams[tally.id], recording.streams[walker])
    place = survey.place(tally, stream, leader)
    members.push(Member {
      id: tally.id,
      place,
      runs_once_per_iteration: place is not :unknown and tally.lowest_level == 0,
      is_at_edge: tally.most_between_runs > tally.most_in_a_run,
      per_pass: survey.per_pass(tally, stream, leader),
    })
  }

  Body { plan, members }
}

// The members stay the same, so it takes an order whose sweeps do too.
pub fn Body.in_order(self, take order: Order) -> Body {
  Body { ..self, plan: Plan { ..@plan, order } }
}

pub fn Body.with_flipped(self, take flipped: List<Pair>) -> Body {
  Body { ..self, plan: Plan { ..@plan, flipped } }
}

pub fn Body.with_edge_rows(self) -> Body { Body { ..self, has_edge_rows: true } }

pub fn Body.has_own_row(self, member: Member) -> Bool { @has_edge_rows and member.is_at_edge }

fn Survey.of(recording: Recording, walker: Id, plan: Plan) -> Survey {
  var turns = Turns.new(walker)
  var survey = Survey { walker, schedule: Schedule.new(plan) }
  addresses = recording.streams[walker].addresses
  _ = survey.schedule.next(addresses)
  for page in recording.pages_of([walker]) {
    if not page.has_any(id => id == walker) {
      turns.flush((ids, times) => survey.add_turns(addresses, ids, times))
      if survey.level == new_sweep and not page.has_any(id => survey.indexes.has(id)) { continue }
    }

    turns.add_page(page, _ => true, (ids, times) => survey.add_turns(addresses, ids, times))
  }

  turns.flush((ids, times) => survey.add_turns(addresses, ids, times))
  survey
}

fn Survey.add_turns(edit self, addresses: Folded, ids: [Id], times: Int) {
  var left = times
  while left > 0 {
    for id in ids {
      if id == @walker { @begin_gap(addresses) } else { @count(id, 1) }
    }

    left -= 1
    if ids[0] != @walker and left > 0 {
      for id in ids { @count(id, left) }  // They're all in the same gap.
      return
    }

    // The run's other gaps only add to the counts.
    more = if @level == 0 { min(left, @schedule.left_in_run()) } else { 0 }
    if more == 0 { continue }

    @schedule.skip(proof_only(addresses), more)
    @gap += more
    @gaps_by_level[0] += more
    left -= more
    for id in ids[1..] {
      edit tally = @tallies[@indexes.at(id)]
      (tally.count, tally.last_gap) = (tally.count + more, @gap)
    }
  }
}

inline fn Survey.begin_gap(edit self, addresses: Folded) {
  next = @schedule.next(addresses) else {
    @level = new_sweep
    return
  }

  (@gap, @level, @sweeps) = (@gap + 1, next.restarted, next.sweep + 1)
  if @level == new_sweep { return }

  @gaps_by_level.grow_to(@level + 1, 0)
  @gaps_by_level[@level] += 1
}

inline fn Survey.count(edit self, id: Id, times: Int) {
  if @level == new_sweep { return }

  if not @indexes.has(id) {
    @indexes.add(id, @tallies.size)
    @tallies.push(Tally { id })
  }

  @tallies[@indexes.at(id)].add(@gap, @level, times)
}

inline fn Tally.add(edit self, gap: Int, level: Int, times: Int) {
  @count += times
  @lowest_level = min(@lowest_level, level)
  @in_last_gap = times + if @last_gap == gap { @in_last_gap } else { 0 }
  @last_gap = gap

  edit most = if level == 0 { @most_in_a_run } else { @most_between_runs }
  most = max(most, @in_last_gap)
}

// An instruction that runs on every pass of a loop is seen once in each gap at that level or above,
// and once more for each sweep. Its first and last accesses show at which end of the sweep that is.
fn Survey.place(self, tally: Tally, stream: Stream, walker: Stream) -> Place {
  if not @is_once_in_every_gap(tally) or stream.count != tally.count + @sweeps { return :unknown }

  match (stream.first_time < walker.first_time, stream.last_time < walker.last_time) {
    (true, true) => :before
    (false, false) => :after
    else => :unknown
  }
}

// This is only for the estimate, so the instruction's place needn't be certain. It isn't if the
// instruction is also used elsewhere, or runs in a pass whose inner loop is empty.
fn Survey.per_pass(self, tally: Tally, stream: Stream, walker: Stream) -> PerPass? {
  if tally.lowest_level == 0 or not @is_once_in_every_gap(tally) or stream.count == tally.count {
    return none
  }

  PerPass { level: tally.lowest_level, is_at_top: stream.first_time < walker.first_time }
}

// That's every gap at its lowest level or above.
fn Survey.is_once_in_every_gap(self, tally: Tally) -> Bool {
  max(tally.most_in_a_run, tally.most_between_runs) == 1
    and tally.count == @gaps_by_level[tally.lowest_level..].sum()
}
