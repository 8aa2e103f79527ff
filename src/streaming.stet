// Runs strips through a cache, without simulating every pass of those that stream past it.
//
// A strip streams if it goes on to new lines in each pass, as a walk down a column does. Once it
// has flushed the sets that it uses, each of those lines is a miss, and what it leaves in the cache
// depends only on its last passes. The counts are exactly those of a simulation.
import ./cache { Cache, Geometry }
import ./formula { Span, distance, moved }
import ./strips { Lane, Strip }

pub type StripCache {
  geometry: Geometry,
  cache: Cache,
  extra_misses: Int = 0,  // What to add to the cache's own count.

  // The last passes of the latest strip, if they've been counted but not yet run.
  tail: List<Lane> = [],
  tail_flow: Flow? = none,
}

// How a strip streams.
data Flow {
  new_lines: Int,  // In each pass.

  // Any this many passes in a row bring enough new lines to fill each set that they use.
  flush_passes: Int,
  uses_every_set: Bool,
}

pub fn StripCache.new(geometry: Geometry) -> StripCache {
  StripCache { geometry, cache: Cache.new(geometry) }
}

pub fn StripCache.misses(self) -> Int { @cache.misses + @extra_misses }

pub fn StripCache.run(edit self, strip: Strip) {
  flow = flow_of(strip, @geometry) else {
    @run_tail()
    simulate_passes(edit @cache, strip.lanes, strip.passes)
    return
  }

  var simulated = 0
  if not @makes_tail_moot(strip, flow) {
    @run_tail()
    simulate_passes(edit @cache, strip.lanes, flow.flush_passes)
    simulated = flow.flush_passes
  }

  @extra_misses += (strip.passes - simulated) * flow.new_lines
  @tail_flow = flow
  @tail.clear()
  for lane in strip.lanes {
    address = moved(lane.address, lane.stride, strip.passes - flow.flush_passes)
    @tail.push(Lane { ..lane, address })
  }
}

// Whether the cache would hold only the tail's lines, and the strip would evict them all unused.
fn StripCache.makes_tail_moot(self, strip: Strip, flow: Flow) -> Bool {
  earlier = @tail_flow else return false
  earlier.uses_every_set and flow.uses_every_set and strip.lanes.all(lane => {
    head = lines_of(lane, flow.flush_passes, @geometry)
    lane.stride != 0
      and @tail.all(other => head.is_apart_from(lines_of(other, earlier.flush_passes, @geometry)))
  })
}

fn StripCache.run_tail(edit self) {
  flow = @tail_flow.take() else return
  counted = @cache.misses
  simulate_passes(edit @cache, @tail, flow.flush_passes)
  @extra_misses -= @cache.misses - counted
}

fn simulate_passes(edit cache: Cache, lanes: [Lane], passes: Int) {
  for pass in 0..passes {
    for lane in lanes {
      cache.touch(moved(lane.address, lane.stride, pass), lane.size)
    }
  }
}

// Returns none unless the strip streams, and is long enough to gain by it.
fn flow_of(strip: Strip, geometry: Geometry) -> Flow? {
  // With no more lanes than ways, a line that was touched within the last pass is still there.
  if strip.passes <= 2 * geometry.ways or strip.lanes.size > geometry.ways { return none }

  line_bytes = u64(geometry.line_bytes)
  way_bytes = u64(geometry.kibibytes * 1024 / geometry.ways)
  var flow = Flow { new_lines: 0, flush_passes: 1, uses_every_set: false }
  for at, lane in strip.lanes {
    if not is_simple(lane, strip.passes, line_bytes) { return none }

    earlier = strip.lanes[..at]
    if earlier.any(other => other.address == lane.address and other.stride == lane.stride) {
      continue
    }

    mine = lines_of(lane, strip.passes, geometry)
    if not earlier.all(other => mine.is_apart_from(lines_of(other, strip.passes, geometry))) {
      return none
    }

    if lane.stride == 0 { continue }

    // In each round, the lane comes once to every place in a way that's a multiple of `spacing` on.
    spacing = distance(lane.stride).gcd(way_bytes)
    rounds = u64(geometry.ways).ceil_div(max(line_bytes / spacing, 1))
    flow.new_lines += 1
    flow.flush_passes = max(flow.flush_passes, Int(rounds * (way_bytes / spacing)))
    flow.uses_every_set = flow.uses_every_set or spacing <= line_bytes
  }

  if strip.passes > 2 * flow.flush_passes { flow } else { none }
}

// Whether each of the lane's accesses is within one line, which is always the same or always new.
fn is_simple(lane: Lane, passes: Int, line_bytes: u64) -> Bool {
  size = u64(lane.size)
  size.is_power_of_two()
    and size <= line_bytes
    and (lane.address | lane.stride) & (size - 1) == 0
    and (lane.stride == 0 or distance(lane.stride) >= line_bytes)
    and lane.run(passes).span() is not none
}

// Returns the lowest and highest lines of a simple lane's first passes.
fn lines_of(lane: Lane, passes: Int, geometry: Geometry) -> Span {
  span = lane.run(passes).span() else panic("a simple lane doesn't wrap around")
  bits = u64(geometry.line_bytes).trailing_zeros()
  Span { low: span.low >> bits, high: span.high >> bits }
}
