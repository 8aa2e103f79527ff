// Estimates what a swap would gain, by running the whole loop body through a cache in both orders.
import ./body { Body }
import ./cache { Geometry }
import ./recording { Recording }
import ./schedule
import ./streaming { StripCache }
import ./strips
import ./swapped { SwappedRun }
import ./tiles { Side, Tiling }

// Cache misses in the trace's order, and after the swap.
pub data Estimate { accesses: Int, before: Int, after: Size }

pub const min_gain_percent = 10

pub fn gains_enough(misses: Estimate) -> Bool {
  misses.after < misses.before and misses.after * 100 <= misses.before * (100 - min_gain_percent)
}

const default_sample_size = 1 << 16

// If a sweep has too many irregular accesses to keep, only `sample_size` accesses from each band of
// it are run in the swapped order.
pub fn misses(
  recording: Recording,
  body: Body,
  geometry: Geometry,
  sample_size: Int = default_sample_size,
) -> Estimate {
  var original = StripCache.new(geometry), accesses = 0
  grids = schedule.grids(recording.streams[body.members[0].id].addresses, body.plan)
  var swapped = SwappedRun.new(geometry, grids, sample_size)
  strips.replay(recording, body, strip => {
    accesses += strip.passes * strip.lanes.size
    original.run(strip)
    swapped.add(strip)
  })

  Estimate { accesses, before: original.misses(), after: swapped.finish() }
}

// The estimate for leaving the loops as they are.
pub fn unchanged(recording: Recording, body: Body, geometry: Geometry) -> Estimate {
  var original = StripCache.new(geometry), accesses = 0
  strips.replay(recording, body, strip => {
    accesses += strip.passes * strip.lanes.size
    original.run(strip)
  })

  Estimate { accesses, before: original.misses(), after: original.misses() }
}

// Returns just the misses in the plan's order. With a `tile_side` they're those of tiles instead,
// and the plan has to be the second order.
pub fn misses_after(
  recording: Recording,
  body: Body,
  geometry: Geometry,
  tile_side: Side? = none,
  sample_size: Int = default_sample_size,
) -> Int {
  walker = recording.streams[body.members[0].id].addresses
  var swapped = if tile_side is some(side) {
    SwappedRun.in_tiles(geometry, Tiling.new(walker, body.plan, side), sample_size)
  } else {
    SwappedRun.new(geometry, schedule.grids(walker, body.plan), sample_size)
  }

  strips.replay(recording, body, strip => swapped.add(strip))
  swapped.finish()
}
