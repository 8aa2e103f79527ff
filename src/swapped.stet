// Runs the start of each sweep through a cache, in the order that a swap would give it.
//
// A strip's lane is kept as one column, whose accesses are `step` positions apart. The swapped
// order goes across the columns, a row of `step` positions at a time.
import ./cache { Cache, Geometry }
import ./formula { moved }
import ./strips { Lane, Strip }

// A single access, or the first of a column. Accesses at one position keep the order in which they
// were added. That's the order of their ranks, and a column's rank is odd and its own.
data Entry { position: Int, address: u64, size: u16, rank: u32 }

data Column { stride: u64, passes: Int }

// The accesses that would begin one swapped sweep.
type Sample {
  entries: List<Entry> = [],
  columns: List<Column> = [],  // An entry's is at half its rank.
  step: Int = 0,
  width: Int = 0,  // How many accesses an iteration usually has.
}

// An entry that has an access in the current row, `offset` positions from its start.
data Crossing { offset: Int, rank: u32, size: u16, address: u64, stride: u64, end_row: Int }

pub type SwappedRun {
  cache: Cache,
  sample_size: Int,
  misses: Int = 0,
  sweep: Int = 0,
  sweep_size: Int = 0,
  sample: Sample = Sample {},
  cutoff: Int = Int.max_value(),  // The sample is full of accesses that come before this position.

  // A routine's calls often give the same sample, and a full one leaves the cache empty for the
  // next.
  is_cache_empty: Bool = true,
  remembered: (Sample, Int)? = none,

  // Scratch space.
  crossings: List<Crossing> = [],
  lines: List<u64> = [],
}

pub fn SwappedRun.new(geometry: Geometry, sample_size: Int) -> SwappedRun {
  SwappedRun { cache: Cache.new(geometry), sample_size }
}

// Takes the strips in the trace's order.
pub fn SwappedRun.add(edit self, strip: Strip) {
  if strip.passes == 1 {
    for lane in strip.lanes { @add_lane(lane, 1) }
    return
  }

  // A lane that's a step ahead comes to each position a pass before the others do.
  first = strip.lanes[0].slot.earliest
  for lane in strip.lanes {
    if lane.slot.earliest > first { @add_lane(lane, strip.passes) }
  }

  for lane in strip.lanes {
    if lane.slot.earliest <= first { @add_lane(lane, strip.passes) }
  }

  (@sample.step, @sample.width) = (strip.step, strip.lanes.size)
}

// Returns the misses of all the sweeps.
pub fn SwappedRun.finish(take self) -> Int {
  @end_sweep()
  @misses
}

inline fn SwappedRun.add_lane(edit self, lane: Lane, passes: Int) {
  if lane.slot.sweep > @sweep {
    @end_sweep()
    @sweep = lane.slot.sweep
  }

  @sweep_size += passes
  position = lane.slot.earliest
  if position >= @cutoff { return }

  rank = u32(2 * @sample.columns.size + Int(passes > 1))
  @sample.entries.push(Entry { position, address: lane.address, size: u16(lane.size), rank })
  if passes > 1 { @sample.columns.push(Column { stride: lane.stride, passes }) }
  if @sample.entries.size == 2 * @sample_size {
    @sort_and_trim()
    @cutoff = @sample.entries[@sample_size - 1].position
  }
}

fn SwappedRun.sort_and_trim(edit self) {
  @sample.entries.sort_by_int(entry => entry.position)
  @sample.entries.truncate(@sample_size)
}

fn SwappedRun.end_sweep(edit self) {
  if @sweep_size == 0 { return }

  @sort_and_trim()
  first = @sample.entries[0].position
  for edit entry in @sample.entries { entry.position -= first }

  if @sweep_size <= @sample_size {
    @misses += @run_sample()
  } else {
    @misses += Int(i128(@run_full_sample()) * @sweep_size / @sample_size)
    @cache.evict_all()  // The rest of the sweep would have pushed the sample's lines out.
  }

  @is_cache_empty = @sweep_size > @sample_size
  @sample.entries.clear()
  @sample.columns.clear()
  (@sweep_size, @cutoff) = (0, Int.max_value())
}

fn SwappedRun.run_full_sample(edit self) -> Int {
  if not @is_cache_empty or @sample.entries.size > @sample_size / 8 { return @run_sample() }
  if @remembered is some((sample, misses)) and sample == @sample { return misses }

  misses = @run_sample()
  @remembered = (@sample, misses)
  misses
}

// Returns how many of the sample's accesses miss.
fn SwappedRun.run_sample(edit self) -> Int {
  earlier = @cache.misses
  if @sample.columns.is_empty() {
    for entry in @sample.entries { @cache.touch(entry.address, entry.size) }
  } else {
    @run_rows()
  }

  @cache.misses - earlier
}

fn SwappedRun.run_rows(edit self) {
  var left = @sample_size, next = 0, row = 0, first_end = Int.max_value()
  @crossings.clear()
  while left > 0 and not (@crossings.is_empty() and next == @sample.entries.size) {
    if @crossings.is_empty() { row = @sample.entries[next].position / @sample.step }

    var is_sorted = true
    while @sample.entries.get(next) is some(entry) and entry.position < (row + 1) * @sample.step {
      crossing = @sample.crossing(entry, row)
      is_sorted = is_sorted and @crossings.last().map(last => last.key() <= crossing.key()) != false
      first_end = min(first_end, crossing.end_row)
      @crossings.push(crossing)
      next += 1
    }

    if not is_sorted { @crossings.sort_by(crossing => crossing.key()) }

    list_lines(@crossings.first_items(left), row, @cache.line_bits, edit @lines)
    @cache.touch_lines(@lines, @sample.width)
    left -= @crossings.size
    row += 1
    if row == first_end {
      @crossings.retain(crossing => crossing.end_row > row)
      first_end = Int.max_value()
      for crossing in @crossings { first_end = min(first_end, crossing.end_row) }
    }
  }
}

// Takes an entry that begins in this row. The crossing's address is what it would be in row 0.
inline fn Sample.crossing(self, entry: Entry, row: Int) -> Crossing {
  Entry { position, address, size, rank } = entry
  column = if rank % 2 == 1 { @columns[rank / 2] } else { Column { stride: 0, passes: 1 } }
  Crossing {
    offset: position - row * @step,
    rank,
    size,
    address: moved(address, column.stride, -row),
    stride: column.stride,
    end_row: row + column.passes,
  }
}

inline fn Crossing.key(self) -> (Int, u32) { (@offset, @rank) }

// Replaces `lines` by those that the row touches, in order.
fn list_lines(crossings: [Crossing], row: Int, line_bits: Int, edit lines: List<u64>) {
  lines.truncate(crossings.size)
  lines.grow_to(crossings.size, 0)

  // Nearly always, each access is within one line.
  var changed_bits = u64(0)
  for at, crossing in crossings {
    address = moved(crossing.address, crossing.stride, row)
    lines[at] = address >> line_bits
    changed_bits |= address ^ (address + u64(crossing.size - 1))
  }

  if changed_bits >> line_bits == 0 { return }

  lines.clear()
  for crossing in crossings {
    address = moved(crossing.address, crossing.stride, row)
    for line in address >> line_bits..=(address + u64(crossing.size - 1)) >> line_bits {
      lines.push(line)
    }
  }
}
