// Runs each sweep through a cache, in the order that a plan or tiles would give it.
//
// A strip's lane is kept as one column, whose accesses are `step` positions apart. The new
// order goes across the columns, a round of `step` positions at a time.
//
// With tiles, a round is one tile, and a column has `side` accesses next to each other in each
// round. Otherwise `side` is 1.
//
// Code that runs once in each pass of an outer loop is kept as columns too, with an access for each
// visit to that pass.
import ./body { Body }
import ./cache { Cache, Geometry }
import ./formula { moved }
import ./sequence { Id }
import ./side_loops { SideLoop }
import ./strips { Lane, Slot, Strip }
import ./recording { Recording }
import ./tiles { Side, Tiling }
import ./visits { Itinerary }

// What runs at one position, in order: a loop's top, an iteration, and a loop's bottom.
type Phase = entering | inside | leaving

// A single access, or the first of a column. Accesses in one phase keep the order in which they
// were added. That's the order of their ranks, and a column's rank is odd and its own.
data Entry { position: Int, phase: Phase = :inside, address: u64, size: u16, rank: u32 = 0 }

// An entry of this size is a whole side loop, and its address is that one's index.
const side_loop = 0

// Numbers the phases of all the positions.
inline fn moment(position: Int, phase: Phase) -> Int { Phase.all.size * position + Int(phase) }

data Column { stride: u64, passes: Int }

// The accesses of a sweep, or of some of its stripes.
type Held {
  entries: List<Entry> = [],
  columns: List<Column> = [],  // An entry's is at half its rank.
  step: Int = 0,
  side_loops: List<SideLoop> = [],
}

// An entry that has an access in the current round, `offset` moments from its start.
data Crossing { offset: Int, rank: u32, size: u16, address: u64, stride: u64, end_round: Int }

pub type ReorderedCache {
  cache: Cache,
  walker: Id,
  itinerary: Itinerary,
  tiling: Tiling?,
  side: Side,
  misses: Int = 0,
  width: Int = 1,  // How many accesses an iteration usually has.

  // Accesses are held until the walker leaves the sweep. Tiles don't have to wait as long, so once
  // there are more than `enough` entries, it's only until the `end` of their stripe.
  held: Held = Held {},
  sweep: Int = 0,
  enough: Int,
  end: Int? = none,
  beyond: Held = Held {},  // Other instructions may get there first.

  // A routine's calls often make the same accesses. The second such sweep leaves the cache as it
  // found it, so each later one misses as often.
  latest: Held = Held {},
  repeat_misses: Int? = none,

  // Scratch space.
  crossings: List<Crossing> = [],
  lines: List<u64> = [],
}

// For tiles, the body's plan has to be the second order.
pub fn ReorderedCache.new(
  recording: Recording,
  body: Body,
  geometry: Geometry,
  tile_side: Side? = none,
  enough: Int = Int.max_value(),
) -> ReorderedCache {
  walker = body.members[0].id
  addresses = recording.streams[walker].addresses
  tiling = tile_side.map(side => Tiling.new(addresses, body.plan, side))
  itinerary = Itinerary.new(addresses, body, tiling)
  ReorderedCache {
    cache: Cache.new(geometry),
    walker,
    itinerary,
    tiling,
    side: tile_side else 1,
    enough,
  }
}

// Takes the strips in the trace's order.
pub fn ReorderedCache.add(edit self, strip: Strip) {
  if strip.passes == 1 { return @add_singles(strip.lanes) }

  // A lane that's a step ahead comes to each position a pass before the others do.
  first = strip.lanes[0].slot.earliest
  for lane in strip.lanes {
    if lane.slot.earliest > first { @add_lane(lane, strip.passes, strip.step) }
  }

  for lane in strip.lanes {
    if lane.slot.earliest <= first { @add_lane(lane, strip.passes, strip.step) }
  }

  @width = strip.lanes.size + @itinerary.per_iteration
}

// Returns the misses of all the sweeps.
pub fn ReorderedCache.finish(take self) -> Int {
  @run_held()
  @run_held()  // This is what was beyond.
  @misses
}

fn ReorderedCache.add_singles(edit self, lanes: [Lane]) {
  var at = 0
  while at < lanes.size {
    if SideLoop.at_start_of(lanes[at..]) is some(found) {
      slot = lanes[at].slot
      at += found.size()
      @add_side_loop(found, slot)
    } else {
      @add_lane(lanes[at], 1, 0)
      at += 1
    }
  }
}

fn ReorderedCache.add_side_loop(edit self, take found: SideLoop, slot: Slot) {
  position = @position_of(slot)
  edit held = if @is_beyond(slot.sweep, position) { @beyond } else { @held }
  entry = Entry { position, address: u64(held.side_loops.size), size: side_loop }
  held.add(entry, Column { stride: 0, passes: 1 }, 0)
  held.side_loops.push(found)
}

inline fn ReorderedCache.position_of(self, slot: Slot) -> Int {
  if @tiling is some(tiling) { tiling.earliest(slot) } else { slot.earliest }
}

inline fn ReorderedCache.add_lane(edit self, lane: Lane, passes: Int, step: Int) {
  if @itinerary.per_pass(lane.id) is some(own) {
    return @add_visits(lane, if own.is_at_top { :entering } else { :leaving })
  }

  position = @position_of(lane.slot)
  if lane.id == @walker { @walk_to(lane.slot.sweep, position) }

  entry = Entry { position, address: lane.address, size: u16(lane.size) }
  column = Column { stride: lane.stride, passes }
  edit held = if @is_beyond(lane.slot.sweep, position) { @beyond } else { @held }
  if @tiling is none {
    held.add(entry, column, step)
  } else {
    held.add_in_tiles(entry, column, @side)
  }
}

fn ReorderedCache.add_visits(edit self, lane: Lane, phase: Phase) {
  for one in @itinerary.visits(lane.id, lane.slot.earliest, @tiling) {
    entry = Entry { position: one.position, phase, address: lane.address, size: u16(lane.size) }
    edit held = if @is_beyond(lane.slot.sweep, one.position) { @beyond } else { @held }
    held.add(entry, Column { stride: 0, passes: one.count }, one.step)
  }
}

inline fn ReorderedCache.is_beyond(self, sweep: Int, position: Int) -> Bool {
  sweep > @sweep or (@end is some(end) and position >= end)
}

inline fn ReorderedCache.walk_to(edit self, sweep: Int, position: Int) {
  if @is_beyond(sweep, position) {
    @run_held()
    (@sweep, @end) = (sweep, none)
  } else if @held.entries.size > @enough and @end is none {
    @end = @tiling.map(tiling => tiling.stripe_end(position))
  }
}

// A column that begins inside a tile has to end there, so the rest becomes a second one.
fn Held.add_in_tiles(edit self, entry: Entry, column: Column, side: Side) {
  (step, skipped) = (side * side, entry.position % side)
  passes = if skipped == 0 { column.passes } else { min(column.passes, side - skipped) }
  @add(entry, Column { ..column, passes }, step)
  if passes == column.passes { return }

  rest = Entry {
    ..entry,
    position: entry.position - skipped + step,
    address: moved(entry.address, column.stride, passes),
  }

  @add(rest, Column { ..column, passes: column.passes - passes }, step)
}

// This gives the entry its rank.
inline fn Held.add(edit self, entry: Entry, column: Column, step: Int) {
  @entries.push(Entry { ..entry, rank: u32(2 * @columns.size + Int(column.passes > 1)) })
  if column.passes > 1 {
    @columns.push(column)
    @step = step
  }
}

inline fn Held.column_of(self, entry: Entry) -> Column {
  if entry.rank % 2 == 1 { @columns[entry.rank / 2] } else { Column { stride: 0, passes: 1 } }
}

fn ReorderedCache.run_held(edit self) {
  var held = replace(edit @held, replace(edit @beyond, Held {}))
  if held.entries.is_empty() { return }

  held.entries.sort_by_int(entry => moment(entry.position, entry.phase))
  first = held.entries[0].position.round_down(@side)
  for edit entry in held.entries { entry.position -= first }

  is_repeat = held == @latest
  known = if is_repeat { @repeat_misses } else { none }
  misses = known else @run(held)
  @misses += misses
  @repeat_misses = if is_repeat { misses } else { none }
  @latest = held
}

// Takes sorted entries, and returns how many of their accesses miss.
fn ReorderedCache.run(edit self, held: Held) -> Int {
  earlier = @cache.misses
  if held.columns.is_empty() {
    for entry in held.entries { held.touch(edit @cache, entry.address, entry.size) }
  } else {
    @run_rounds(held)
  }

  @cache.misses - earlier
}

inline fn Held.touch(self, edit cache: Cache, address: u64, size: u16) {
  if size == side_loop { @side_loops[address].run(edit cache) } else { cache.touch(address, size) }
}

fn ReorderedCache.run_rounds(edit self, held: Held) {
  var next = 0, round = 0, first_end = Int.max_value()
  while not (@crossings.is_empty() and next == held.entries.size) {
    if @crossings.is_empty() { round = held.entries[next].position / held.step }

    var is_sorted = true, has_side_loop = false
    while held.entries.get(next) is some(entry) and entry.position < (round + 1) * held.step {
      held.each_crossing(entry, round, @side, crossing => {
        is_sorted =
          is_sorted and @crossings.last().map(last => last.key() <= crossing.key()) != false
        first_end = min(first_end, crossing.end_round)
        @crossings.push(crossing)
      })

      has_side_loop = has_side_loop or entry.size == side_loop
      next += 1
    }

    if not is_sorted { @crossings.sort_by(crossing => crossing.key()) }

    if has_side_loop {
      for one in @crossings {
        held.touch(edit @cache, moved(one.address, one.stride, round), one.size)
      }
    } else {
      list_lines(@crossings, round, @cache.line_bits, edit @lines)
      @cache.touch_lines(@lines, @width)
    }

    round += 1
    if round == first_end {
      @crossings.retain(crossing => crossing.end_round > round)
      first_end = Int.max_value()
      for crossing in @crossings { first_end = min(first_end, crossing.end_round) }
    }
  }
}

// Takes an entry that begins in this round, and gives a crossing for each of its accesses there. A
// crossing's address is what it would be in round 0.
inline fn Held.each_crossing(self, entry: Entry, round: Int, side: Side, visit: fn(Crossing)) {
  Entry { position, phase, address, size, rank } = entry
  column = @column_of(entry)
  first = Crossing {
    offset: moment(position - round * @step, phase),
    rank,
    size,
    address: moved(address, column.stride, -round * side),
    stride: column.stride *% u64(side),
    end_round: round + column.passes,
  }

  if side == 1 or phase is not :inside { return visit(first) }

  for pass in 0..min(side, column.passes) {
    visit(Crossing {
      ..first,
      offset: moment(position - round * @step + pass, phase),
      address: moved(first.address, column.stride, pass),
      end_round: round + (column.passes - pass).ceil_div(side),
    })
  }
}

inline fn Crossing.key(self) -> (Int, u32) { (@offset, @rank) }

// Replaces `lines` by those that the round touches, in order.
fn list_lines(crossings: [Crossing], round: Int, line_bits: Int, edit lines: List<u64>) {
  lines.truncate(crossings.size)
  lines.grow_to(crossings.size, 0)

  // Nearly always, each access is within one line.
  var changed_bits = u64(0)
  for at, crossing in crossings {
    address = moved(crossing.address, crossing.stride, round)
    lines[at] = address >> line_bits
    changed_bits |= address ^ (address + u64(crossing.size - 1))
  }

  if changed_bits >> line_bits == 0 { return }

  lines.clear()
  for crossing in crossings {
    address = moved(crossing.address, crossing.stride, round)
    for line in address >> line_bits..=(address + u64(crossing.size - 1)) >> line_bits {
      lines.push(line)
    }
  }
}
