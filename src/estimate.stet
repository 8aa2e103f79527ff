// Estimates what a new order or tiles would gain, by running the whole loop body through a cache.
import ./body { Body }
import ./cache { Geometry }
import ./recording { Recording }
import ./reordered { ReorderedCache }
import ./streaming { StripCache }
import ./strips { Strip }
import ./tiles { Tiling }

// Cache misses in the trace's order, and in the new order.
pub data Estimate { accesses: Int, before: Int, after: Size }

pub const min_gain_percent = 10

pub fn gains_enough(misses: Estimate) -> Bool {
  misses.after < misses.before and misses.after * 100 <= misses.before * (100 - min_gain_percent)
}

// Gives the misses in both orders, from one replay of the body.
pub fn misses(recording: Recording, body: Body, geometry: Geometry) -> Estimate {
  var reordered = ReorderedCache.new(recording, body, geometry)
  traced = unchanged(recording, body, geometry, strip => reordered.add(strip))
  Estimate { ..traced, after: reordered.finish() }
}

// The estimate for leaving the loops as they are. It passes on each strip that it replays.
pub fn unchanged(
  recording: Recording,
  body: Body,
  geometry: Geometry,
  pass_on: fn(Strip),
) -> Estimate {
  var original = StripCache.new(geometry), accesses = 0
  strips.replay(recording, body, strip => {
    accesses += strip.passes * strip.lanes.size
    original.run(strip)
    pass_on(strip)
  })

  Estimate { accesses, before: original.misses(), after: original.misses() }
}

// Tiles are run a few stripes at a time, when about this many pieces of them have come.
const default_pieces = 1 << 16

// Returns just the misses in the plan's order, or in the tiles if they're given.
pub fn misses_after(
  recording: Recording,
  body: Body,
  geometry: Geometry,
  take tiling: Tiling? = none,
  pieces: Int = default_pieces,
) -> Int {
  var reordered = ReorderedCache.new(recording, body, geometry, tiling, pieces)
  strips.replay(recording, body, strip => reordered.add(strip))
  reordered.finish()
}
