// Finds what else runs in the loops of a column-wise walk, and in which iteration.
//
// A trace has no branches in it, so an access between two of the walker's could belong to the end
// of one iteration or to the start of the next. That's settled for an instruction that runs exactly
// once on every pass of one of the loops. Any other is taken to be in both.
import ./folded { Folded }
import ./forms { Form }
import ./indexes { Indexes }
import ./recording { Recording, Stream }
import ./schedule { Schedule, new_sweep }
import ./sequence { Id }
import ./turns { Turns }
import ./walks { Order, Plan }

pub data Member { id: Id, place: Place }

// Where an instruction is in the loops.
pub type Place =
  | walker
  | before  // It runs once in each iteration, before the walker.
  | after
  | per_pass(PerPass)

  // It seems to, but it's also used elsewhere, or runs in a pass whose inner loop is empty. That's
  // good enough for the estimate, and not for a check of safety.
  | probably_per_pass(PerPass)

  // It's somewhere at the top or the bottom of an outer loop, since it runs more often between two
  // runs than it ever does between two iterations of one.
  | at_an_edge
  | unknown

// Code that runs once in each pass of the loop that's `level` loops outside the innermost.
pub data PerPass { level: Int, is_at_top: Bool }

// The iteration that an access belongs to, when it comes between two of the walker's. The walker's
// own access counts as coming just after itself.
pub type Owner = previous | next | either

pub inline fn Place.owner(self) -> Owner {
  match self {
    :walker | :after => :previous
    :before => :next
    :per_pass(code) => if code.is_at_top { :next } else { :previous }
    :probably_per_pass(_) | :at_an_edge | :unknown => :either
  }
}

pub fn Place.is_once_per_iteration(self) -> Bool { self is :walker | :before | :after }

pub fn Place.is_at_an_edge(self) -> Bool {
  self is :per_pass(_) | :probably_per_pass(_) | :at_an_edge
}

// Returns what the estimate runs again, whenever a new order comes back to a pass of an outer loop.
pub fn Place.repeated_code(self) -> PerPass? {
  if self is :per_pass(code) | :probably_per_pass(code) { code } else { none }
}

pub type Body {
  pub readonly plan: Plan,
  pub readonly members: List<Member>,  // The walker is the first.
}

// What an instruction did in the gaps between the iterations of a sweep. A gap's level is the
// number of loops that restart after it.
type Tally {
  id: Id,
  count: Int = 0,
  lowest_level: Int = Int.max_value(),
  last_gap: Int = -1,
  in_last_gap: Int = 0,

  // The most times that it ran in one gap.
  most_within_a_run: Int = 0,
  most_between_runs: Int = 0,
}

type Survey {
  walker: Id,
  schedule: Schedule,
  gap: Int = 0,
  level: Int = new_sweep,  // The current gap's.
  sweeps: Int = 1,
  gaps_by_level: List<Int> = [],
  tallies: List<Tally> = [],
  indexes: Indexes = Indexes.new(),  // These are into `tallies`.
}

pub fn Body.find(recording: Recording, walker: Id, plan: Plan) -> Body {
  claim result.plan == plan and result.members.first()?.id == walker

  survey = Survey.of(recording, walker, plan)
  others = survey.tallies.map(tally => {
    place = survey.place(tally, recording.streams[tally.id], recording.streams[walker])
    Member { id: tally.id, place }
  })

  Body { plan, members: [Member { id: walker, place: :walker }] + others }
}

// The members stay the same, so it takes an order whose sweeps do too.
pub fn Body.in_order(self, take order: Order) -> Body {
  Body { ..self, plan: Plan { ..@plan, order } }
}

pub fn Body.in_form(self, take form: Form) -> Body { Body { ..self, plan: Plan { ..@plan, form } } }

pub fn Body.with_edge_rows(self) -> Body { @in_form(Form { ..@plan.form, has_edge_rows: true }) }

pub fn Body.has_own_row(self, member: Member) -> Bool {
  @plan.form.has_edge_rows and member.place.is_at_an_edge()
}

fn Survey.of(recording: Recording, walker: Id, plan: Plan) -> Survey {
  var turns = Turns.new(walker)
  var survey = Survey { walker, schedule: Schedule.new(plan) }
  addresses = recording.streams[walker].addresses
  _ = survey.schedule.next(addresses)
  for page in recording.pages_of([walker]) {
    if not page.has_any(id => id == walker) {
      turns.flush((ids, times) => survey.add_turns(addresses, ids, times))
      if survey.level == new_sweep and not page.has_any(id => survey.indexes.has(id)) { continue }
    }

    turns.add_page(page, _ => true, (ids, times) => survey.add_turns(addresses, ids, times))
  }

  turns.flush((ids, times) => survey.add_turns(addresses, ids, times))
  survey
}

fn Survey.add_turns(edit self, addresses: Folded, ids: [Id], times: Int) {
  var left = times
  while left > 0 {
    for id in ids {
      if id == @walker { @begin_gap(addresses) } else { @count(id, 1) }
    }

    left -= 1
    if ids[0] != @walker and left > 0 {
      for id in ids { @count(id, left) }  // They're all in the same gap.
      return
    }

    // The run's other gaps only add to the counts.
    more = if @level == 0 { min(left, @schedule.left_in_run()) } else { 0 }
    if more == 0 { continue }

    @schedule.skip(proof_only(addresses), more)
    @gap += more
    @gaps_by_level[0] += more
    left -= more
    for id in ids[1..] {
      edit tally = @tallies[@indexes.at(id)]
      (tally.count, tally.last_gap) = (tally.count + more, @gap)
    }
  }
}

inline fn Survey.begin_gap(edit self, addresses: Folded) {
  next = @schedule.next(addresses) else {
    @level = new_sweep
    return
  }

  (@gap, @level, @sweeps) = (@gap + 1, next.restarted, next.sweep + 1)
  if @level == new_sweep { return }

  @gaps_by_level.grow_to(@level + 1, 0)
  @gaps_by_level[@level] += 1
}

inline fn Survey.count(edit self, id: Id, times: Int) {
  if @level == new_sweep { return }

  if not @indexes.has(id) {
    @indexes.add(id, @tallies.size)
    @tallies.push(Tally { id })
  }

  @tallies[@indexes.at(id)].add(@gap, @level, times)
}

inline fn Tally.add(edit self, gap: Int, level: Int, times: Int) {
  @count += times
  @lowest_level = min(@lowest_level, level)
  @in_last_gap = times + if @last_gap == gap { @in_last_gap } else { 0 }
  @last_gap = gap

  edit most = if level == 0 { @most_within_a_run } else { @most_between_runs }
  most = max(most, @in_last_gap)
}

// An instruction that runs on every pass of a loop is seen once in each gap at that level or above,
// and once more for each sweep. Its first and last accesses show at which end of the sweep that is.
fn Survey.place(self, tally: Tally, stream: Stream, walker: Stream) -> Place {
  if not @is_once_in_every_gap(tally) {
    return if tally.most_between_runs > tally.most_within_a_run { :at_an_edge } else { :unknown }
  }

  is_first = stream.first_time < walker.first_time
  is_certain =
    stream.count == tally.count + @sweeps and is_first == (stream.last_time < walker.last_time)
  if tally.lowest_level == 0 {
    return if not is_certain { :unknown } else if is_first { :before } else { :after }
  }

  code = PerPass { level: tally.lowest_level, is_at_top: is_first }
  if is_certain {
    :per_pass(code)
  } else if stream.count > tally.count {
    :probably_per_pass(code)
  } else {
    :at_an_edge
  }
}

// That's every gap at its lowest level or above.
fn Survey.is_once_in_every_gap(self, tally: Tally) -> Bool {
  max(tally.most_within_a_run, tally.most_between_runs) == 1
    and tally.count == @gaps_by_level[tally.lowest_level..].sum()
}
