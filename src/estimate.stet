// Estimates what a new order or tiles would gain, by running the whole loop body through a cache.
import ./body { Body }
import ./cache { Geometry }
import ./recording { Recording }
import ./streaming { StripCache }
import ./strips
import ./reordered { ReorderedCache }
import ./tiles { Side }

// Cache misses in the trace's order, and in the new order.
pub data Estimate { accesses: Int, before: Int, after: Size }

pub const min_gain_percent = 10

pub fn gains_enough(misses: Estimate) -> Bool {
  misses.after < misses.before and misses.after * 100 <= misses.before * (100 - min_gain_percent)
}

pub fn misses(recording: Recording, body: Body, geometry: Geometry) -> Estimate {
  var original = StripCache.new(geometry), accesses = 0
  var reordered = ReorderedCache.new(recording, body, geometry)
  strips.replay(recording, body, strip => {
    accesses += strip.passes * strip.lanes.size
    original.run(strip)
    reordered.add(strip)
  })

  Estimate { accesses, before: original.misses(), after: reordered.finish() }
}

// The estimate for leaving the loops as they are.
pub fn unchanged(recording: Recording, body: Body, geometry: Geometry) -> Estimate {
  var original = StripCache.new(geometry), accesses = 0
  strips.replay(recording, body, strip => {
    accesses += strip.passes * strip.lanes.size
    original.run(strip)
  })

  Estimate { accesses, before: original.misses(), after: original.misses() }
}

// Tiles are run a few stripes at a time, when about this many pieces of them have come.
const default_pieces = 1 << 16

// Returns just the misses in the plan's order. With a `tile_side` they're those of tiles instead,
// and the plan has to be the second order.
pub fn misses_after(
  recording: Recording,
  body: Body,
  geometry: Geometry,
  tile_side: Side? = none,
  pieces: Int = default_pieces,
) -> Int {
  var reordered = ReorderedCache.new(recording, body, geometry, tile_side, pieces)
  strips.replay(recording, body, strip => reordered.add(strip))
  reordered.finish()
}
