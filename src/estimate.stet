// Estimates what a swap would gain, by running the whole loop body through a cache in both orders.
import ./body { Body }
import ./cache { Geometry }
import ./recording { Recording }
import ./streaming { StripCache }
import ./strips
import ./swapped { SwappedRun }

// Cache misses in the trace's order, and after the swap.
pub data Estimate { accesses: Int, before: Int, after: Int }

const default_sample_size = 1 << 20

// Of a sweep with more than `sample_size` accesses, only that many are run in the swapped order.
pub fn misses(
  recording: Recording,
  body: Body,
  geometry: Geometry,
  sample_size: Int = default_sample_size,
) -> Estimate {
  var original = StripCache.new(geometry), accesses = 0
  var swapped = SwappedRun.new(geometry, sample_size)
  strips.replay(recording, body, strip => {
    accesses += strip.passes * strip.lanes.size
    original.run(strip)
    swapped.add(strip)
  })

  Estimate { accesses, before: original.misses(), after: swapped.finish() }
}
