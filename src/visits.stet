// Finds when a new order or tiles come back to a pass of an outer loop.
//
// The code at that loop's top runs on entering each such visit, and that at its bottom on leaving.
// A visit is one pass of the innermost new loop that the code needs, so it has a range of
// positions.
import ./body { Body, PerPass }
import ./folded { Folded }
import ./indexes { Indexes }
import ./schedule { Grid, Iteration, Schedule }
import ./sequence { Id }
import ./tiles { Tiling }

// Where the code runs in some visits: at `position`, and then at every `step` after it.
pub data Visits { position: Int, count: Int, step: Int }

pub type Itinerary {
  walker: read Folded,
  grids: List<Grid> = [],
  indexes: Indexes = Indexes.new(),  // These are into `cursors`.
  cursors: List<Cursor> = [],
  pub readonly per_iteration: Int = 0,  // How many members usually come to run in every iteration.
}

// Goes through the passes of one loop, for the members at one of its ends.
type Cursor {
  per_pass: PerPass,
  schedule: Schedule,
  next: Iteration?,
  runs: List<RunEnds> = [],  // Those of the current pass.
}

// The positions of the first and the last iteration of one of the walker's runs.
data RunEnds { first: Int, last: Int }

pub fn Itinerary.new(walker: Folded, body: Body, tiling: Tiling?) -> Itinerary {
  from walker

  var itinerary = Itinerary { walker }
  for member in body.members {
    per_pass = member.place.repeated_code() else continue
    if itinerary.grids.is_empty() {
      itinerary.grids = if tiling is some(tiles) {
        tiles.grids
      } else {
        schedule.grids(walker, body.plan)
      }
    }

    itinerary.add(member.id, per_pass, body)
  }

  itinerary
}

fn Itinerary.add(edit self, id: Id, per_pass: PerPass, body: Body) {
  at = @cursors.find_where(cursor => cursor.per_pass == per_pass) else @cursors.size
  if at == @cursors.size {
    var iterations = Schedule.new(body.plan)
    next = iterations.next(@walker)
    @cursors.push(Cursor { per_pass, schedule: iterations, next })
  }

  @indexes.add(id, at)
  @per_iteration += Int(@grids[0].visit_size(per_pass.level) == 1)
}

// Returns none unless the instruction runs once in each pass of an outer loop.
pub inline fn Itinerary.per_pass(self, id: Id) -> PerPass? {
  @cursors[try @indexes.get(id)].per_pass
}

// Takes such an instruction's accesses in the trace's order, each with the position of the
// iteration that it's next to. Returns every visit to that pass.
pub fn Itinerary.visits(edit self, id: Id, position: Int, tiling: Tiling?) -> List<Visits> {
  edit cursor = @cursors[@indexes.at(id)]
  while cursor.edge() != position { cursor.next_pass(@walker) }

  var found = List<Visits>()
  for run in cursor.runs {
    (first, last) = if tiling is some(tiles) {
      (tiles.position(run.first), tiles.position(run.last))
    } else {
      (run.first, run.last)
    }

    grid = @grids[@grids.partition_point(other => other.start <= first) - 1]
    size = grid.visit_size(cursor.per_pass.level)
    (from, to) = ((first - grid.start).round_down(size), (last - grid.start).round_down(size))
    found.push(Visits {
      position: grid.start + from + if cursor.per_pass.is_at_top { 0 } else { size - 1 },
      count: (to - from) / grid.step + 1,
      step: grid.step,
    })
  }

  if found.size == 1 { found } else { merged(found) }
}

// The position of the iteration at the cursor's end of the current pass.
fn Cursor.edge(self) -> Int? {
  if @per_pass.is_at_top { @runs.first()?.first } else { @runs.last()?.last }
}

fn Cursor.next_pass(edit self, walker: Folded) {
  @runs.clear()
  loop {
    first = @next else panic("each access is in one of the walker's passes")
    last = @schedule.skip(proof_only(walker), @schedule.left_in_run())
    @runs.push(RunEnds { first: first.position, last: last.position })
    @next = @schedule.next(walker)
    if not (@next is some(next) and next.restarted < @per_pass.level) { return }
  }
}

// Several of a pass's runs can go through the same visit. This leaves each visit in only once.
fn merged(take all: List<Visits>) -> List<Visits> {
  all.sort_by(one => (one.position % one.step, one.position))
  var kept = List<Visits>()
  for one in all {
    if edit kept.last() is some(last)
        and one.position % one.step == last.position % last.step
        and one.position < last.position + last.count * last.step {
      last.count = max(last.count, (one.position - last.position) / one.step + one.count)
    } else {
      kept.push(one)
    }
  }

  kept
}
