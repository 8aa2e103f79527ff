// Runs each sweep through a cache, in the order that a swap or tiles would give it.
//
// A strip's lane is kept as one column, whose accesses are `step` positions apart. The swapped
// order goes across the columns, a row of `step` positions at a time.
//
// With tiles, a row is one tile, and a column has `side` accesses next to each other in each row.
// Otherwise `side` is 1.
//
// Irregular code has too many single accesses to keep. Its sweep is divided into bands of rows, and
// each band's misses are scaled up from its first accesses. One sample wouldn't do, since rows can
// differ as much as a triangle's. Tiles are run a few stripes at a time, so they seldom need that.
import ./cache { Cache, Geometry }
import ./formula { moved }
import ./schedule { Grid }
import ./strips { Lane, Strip }
import ./tiles { Side, Tiling }

const band_count = 32

// A sweep is divided once it has more entries than this many samples have accesses.
const most_samples = 16

// A single access, or the first of a column. Accesses at one position keep the order in which they
// were added. That's the order of their ranks, and a column's rank is odd and its own.
data Entry { position: Int, address: u64, size: u16, rank: u32 }

data Column { stride: u64, passes: Int }

// The accesses of a sweep, or those that would begin one of its bands.
type Sample {
  entries: List<Entry> = [],
  columns: List<Column> = [],  // An entry's is at half its rank.
  step: Int = 0,
}

type Band {
  size: Int = 0,  // How many accesses it has in all.
  sample: Sample = Sample {},
  cutoff: Int = Int.max_value(),  // The sample is full of accesses that come before this position.
}

// Each band has `span` positions, and the first begins at `start`.
type Bands { start: Int, span: Int, side: Side, all: List<Band> }

// An entry that has an access in the current row, `offset` positions from its start.
data Crossing { offset: Int, rank: u32, size: u16, address: u64, stride: u64, end_row: Int }

pub type SwappedRun {
  cache: Cache,
  grids: List<Grid>,
  sample_size: Int,
  tiling: Tiling? = none,
  side: Side = 1,
  stripe_end: Int = 0,
  misses: Int = 0,
  sweep: Int = 0,
  width: Int = 1,  // How many accesses an iteration usually has.

  // The current sweep is in `whole` until it's divided.
  whole: Sample = Sample {},
  bands: Bands? = none,

  // A routine's calls often make the same accesses. The second such sweep leaves the cache as it
  // found it, so each later one misses as often.
  latest: Sample = Sample {},
  repeat_misses: Int? = none,

  // Scratch space.
  crossings: List<Crossing> = [],
  lines: List<u64> = [],
}

pub fn SwappedRun.new(geometry: Geometry, take grids: List<Grid>, sample_size: Int) -> SwappedRun {
  SwappedRun { cache: Cache.new(geometry), grids, sample_size }
}

// Its strips are to have the positions of the second order.
pub fn SwappedRun.in_tiles(
  geometry: Geometry,
  take tiling: Tiling,
  sample_size: Int,
) -> SwappedRun {
  SwappedRun { ..SwappedRun.new(geometry, tiling.grids, sample_size), side: tiling.side, tiling }
}

// Takes the strips in the trace's order.
pub fn SwappedRun.add(edit self, strip: Strip) {
  if strip.passes == 1 {
    for lane in strip.lanes { @add_lane(lane, 1, 0) }
    return
  }

  // A lane that's a step ahead comes to each position a pass before the others do.
  first = strip.lanes[0].slot.earliest
  for lane in strip.lanes {
    if lane.slot.earliest > first { @add_lane(lane, strip.passes, strip.step) }
  }

  for lane in strip.lanes {
    if lane.slot.earliest <= first { @add_lane(lane, strip.passes, strip.step) }
  }

  @width = strip.lanes.size
}

// Returns the misses of all the sweeps.
pub fn SwappedRun.finish(take self) -> Int {
  @end_sweep()
  @misses
}

inline fn SwappedRun.add_lane(edit self, lane: Lane, passes: Int, step: Int) {
  if lane.slot.sweep > @sweep {
    @end_sweep()
    @sweep = lane.slot.sweep
  }

  entry = Entry {
    position: lane.slot.earliest,
    address: lane.address,
    size: u16(lane.size),
    rank: 0,
  }

  column = Column { stride: lane.stride, passes }
  if @tiling is some(tiling) {
    @add_in_tiles(Entry { ..entry, position: tiling.earliest(lane.slot) }, column)
  } else {
    @add_column(entry, column, step)
  }
}

// Samples of a whole sweep could all come from the tops of stripes, and miss what's further down.
fn SwappedRun.begin_stripe(edit self, position: Int) {
  if @bands is not none or @whole.entries.size > @sample_size { @end_sweep() }

  grid = @grid_around(position)
  @stripe_end = grid.start + grid.rows * grid.step
}

// A column that begins inside a tile has to end there, so the rest becomes a second one.
fn SwappedRun.add_in_tiles(edit self, entry: Entry, column: Column) {
  if entry.position >= @stripe_end { @begin_stripe(entry.position) }

  (step, skipped) = (@side * @side, entry.position % @side)
  passes = if skipped == 0 { column.passes } else { min(column.passes, @side - skipped) }
  @add_column(entry, Column { ..column, passes }, step)
  if passes == column.passes { return }

  rest = Entry {
    ..entry,
    position: entry.position - skipped + step,
    address: moved(entry.address, column.stride, passes),
  }

  @add_column(rest, Column { ..column, passes: column.passes - passes }, step)
}

inline fn SwappedRun.add_column(edit self, entry: Entry, column: Column, step: Int) {
  if edit @bands is some(bands) {
    bands.add(entry, column, step, @sample_size)
  } else {
    @whole.add(entry, column, step)
    if @whole.entries.size > most_samples * @sample_size { @divide() }
  }
}

// Returns the grid that starts with that position's sweep.
fn SwappedRun.grid_around(self, position: Int) -> Grid {
  grid = @grids[@grids.partition_point(other => other.start <= position) - 1]
  Grid { ..grid, start: position - (position - grid.start) % (grid.rows * grid.step) }
}

fn SwappedRun.divide(edit self) {
  whole = replace(edit @whole, Sample {})
  grid = @grid_around(if @tiling is none { whole.entries[0].position } else { @stripe_end - 1 })
  var bands = Bands {
    start: grid.start,
    span: grid.rows.ceil_div(band_count) * grid.step,
    side: @side,
    all: List.filled(band_count, Band {}),
  }

  for entry in whole.entries {
    bands.add(entry, whole.column_of(entry), whole.step, @sample_size)
  }

  @bands = bands
}

// Gives each band its part of the column.
inline fn Bands.add(edit self, entry: Entry, column: Column, step: Int, sample_size: Int) {
  var next = entry, left = column.passes
  while left > 0 {
    // The last access of the sweep before can come after the first of this one, and a stripe's
    // first band takes any stripes that were held with it.
    number = max(next.position - @start, 0) / @span
    end = @start + (number + 1) * @span
    rows = if left == 1 { 1 } else { (end - next.position).ceil_div(step) }
    passes = min(left, rows * @side)
    @all[number].add(next, Column { ..column, passes }, step, sample_size)
    next.position += rows * step
    next.address = moved(next.address, column.stride, passes)
    left -= passes
  }
}

inline fn Band.add(edit self, entry: Entry, column: Column, step: Int, sample_size: Int) {
  @size += column.passes
  if entry.position >= @cutoff { return }

  @sample.add(entry, column, step)
  if @sample.entries.size == 2 * sample_size {
    @sample.sort()
    @sample.entries.truncate(sample_size)
    @cutoff = @sample.entries[sample_size - 1].position
  }
}

// This gives the entry its rank.
inline fn Sample.add(edit self, entry: Entry, column: Column, step: Int) {
  @entries.push(Entry { ..entry, rank: u32(2 * @columns.size + Int(column.passes > 1)) })
  if column.passes > 1 {
    @columns.push(column)
    @step = step
  }
}

inline fn Sample.column_of(self, entry: Entry) -> Column {
  if entry.rank % 2 == 1 { @columns[entry.rank / 2] } else { Column { stride: 0, passes: 1 } }
}

fn Sample.sort(edit self) { @entries.sort_by_int(entry => entry.position) }

fn SwappedRun.end_sweep(edit self) {
  if @bands.take() is some(bands) {
    for band in take bands.all { @run_band(band) }
    @latest = Sample {}
  } else if not @whole.entries.is_empty() {
    @run_whole()
  }
}

fn SwappedRun.run_band(edit self, take band: Band) {
  band.sample.sort()
  misses = @run(band.sample, @sample_size)
  if band.size <= @sample_size {
    @misses += misses
  } else {
    @misses += Int(i128(misses) * band.size / @sample_size)
    @cache.evict_all()  // The rest of the band would have pushed the sample's lines out.
  }
}

fn SwappedRun.run_whole(edit self) {
  var sample = replace(edit @whole, Sample {})
  sample.sort()
  first = sample.entries[0].position.round_down(@side)
  for edit entry in sample.entries { entry.position -= first }

  is_repeat = sample == @latest
  known = if is_repeat { @repeat_misses } else { none }
  misses = known else @run(sample, Int.max_value())
  @misses += misses
  @repeat_misses = if is_repeat { misses } else { none }
  @latest = sample
}

// Takes a sorted sample, and returns how many of its first `limit` accesses miss.
fn SwappedRun.run(edit self, sample: Sample, limit: Int) -> Int {
  earlier = @cache.misses
  if sample.columns.is_empty() {
    for entry in sample.entries.first_items(limit) { @cache.touch(entry.address, entry.size) }
  } else {
    @run_rows(sample, limit)
  }

  @cache.misses - earlier
}

fn SwappedRun.run_rows(edit self, sample: Sample, limit: Int) {
  var left = limit, next = 0, row = 0, first_end = Int.max_value()
  @crossings.clear()
  while left > 0 and not (@crossings.is_empty() and next == sample.entries.size) {
    if @crossings.is_empty() { row = sample.entries[next].position / sample.step }

    var is_sorted = true
    while sample.entries.get(next) is some(entry) and entry.position < (row + 1) * sample.step {
      sample.each_crossing(entry, row, @side, crossing => {
        is_sorted =
          is_sorted and @crossings.last().map(last => last.key() <= crossing.key()) != false
        first_end = min(first_end, crossing.end_row)
        @crossings.push(crossing)
      })

      next += 1
    }

    if not is_sorted { @crossings.sort_by(crossing => crossing.key()) }

    list_lines(@crossings.first_items(left), row, @cache.line_bits, edit @lines)
    @cache.touch_lines(@lines, @width)
    left -= @crossings.size
    row += 1
    if row == first_end {
      @crossings.retain(crossing => crossing.end_row > row)
      first_end = Int.max_value()
      for crossing in @crossings { first_end = min(first_end, crossing.end_row) }
    }
  }
}

// Takes an entry that begins in this row, and gives a crossing for each of its accesses there. A
// crossing's address is what it would be in row 0.
inline fn Sample.each_crossing(self, entry: Entry, row: Int, side: Side, visit: fn(Crossing)) {
  Entry { position, address, size, rank } = entry
  column = @column_of(entry)
  first = Crossing {
    offset: position - row * @step,
    rank,
    size,
    address: moved(address, column.stride, -row * side),
    stride: column.stride *% u64(side),
    end_row: row + column.passes,
  }

  if side == 1 { return visit(first) }

  for pass in 0..min(side, column.passes) {
    visit(Crossing {
      ..first,
      offset: first.offset + pass,
      address: moved(first.address, column.stride, pass),
      end_row: row + (column.passes - pass).ceil_div(side),
    })
  }
}

inline fn Crossing.key(self) -> (Int, u32) { (@offset, @rank) }

// Replaces `lines` by those that the row touches, in order.
fn list_lines(crossings: [Crossing], row: Int, line_bits: Int, edit lines: List<u64>) {
  lines.truncate(crossings.size)
  lines.grow_to(crossings.size, 0)

  // Nearly always, each access is within one line.
  var changed_bits = u64(0)
  for at, crossing in crossings {
    address = moved(crossing.address, crossing.stride, row)
    lines[at] = address >> line_bits
    changed_bits |= address ^ (address + u64(crossing.size - 1))
  }

  if changed_bits >> line_bits == 0 { return }

  lines.clear()
  for crossing in crossings {
    address = moved(crossing.address, crossing.stride, row)
    for line in address >> line_bits..=(address + u64(crossing.size - 1)) >> line_bits {
      lines.push(line)
    }
  }
}
