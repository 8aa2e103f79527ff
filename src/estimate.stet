// Estimates what a swap would gain, by running the whole loop body through a cache in both orders.
import ./body { Body }
import ./cache { Cache, Geometry }
import ./recording { Recording }
import ./streaming { StripCache }
import ./strips

// Cache misses in the trace's order, and after the swap.
pub data Estimate { accesses: Int, before: Int, after: Int }

const default_sample_size = 1 << 20

// Of a sweep with more than `sample_size` accesses, only that many are run in the swapped order.
pub fn misses(
  recording: Recording,
  body: Body,
  geometry: Geometry,
  sample_size: Int = default_sample_size,
) -> Estimate {
  var original = StripCache.new(geometry), accesses = 0
  var swapped = SwappedRun { cache: Cache.new(geometry), sample_size }
  strips.replay(recording, body, body.members, strip => {
    accesses += strip.passes * strip.lanes.size
    original.run(strip)
    strip.each_access((id, address, slot) => {
      if slot.sweep > swapped.sweep {
        swapped.end_sweep()
        swapped.sweep = slot.sweep
      }

      size = recording.streams[id].instruction.size
      swapped.add(Pending { position: slot.earliest, address, size })
    })
  })

  swapped.end_sweep()
  Estimate { accesses, before: original.misses(), after: swapped.misses }
}

data Pending { position: Int, address: u64, size: Int }

// Collects the accesses that would begin a swapped sweep, which arrive in the trace's order.
type SwappedRun {
  cache: Cache,
  sample_size: Int,
  misses: Int = 0,
  sweep: Int = 0,
  sweep_size: Int = 0,
  sample: List<Pending> = [],
  cutoff: Int = Int.max_value(),  // The sample is full of accesses that come before this position.
}

inline fn SwappedRun.add(edit self, access: Pending) {
  @sweep_size += 1
  if access.position >= @cutoff { return }

  @sample.push(access)
  if @sample.size == 2 * @sample_size {
    @sort_and_trim()
    @cutoff = @sample[@sample_size - 1].position
  }
}

fn SwappedRun.sort_and_trim(edit self) {
  @sample.sort_by_int(access => access.position)
  @sample.truncate(@sample_size)
}

fn SwappedRun.end_sweep(edit self) {
  if @sample.is_empty() { return }

  @sort_and_trim()
  earlier = @cache.misses
  for access in @sample { @cache.touch(access.address, access.size) }
  @misses += Int(i128(@cache.misses - earlier) * @sweep_size / @sample.size)

  // The rest of the sweep would have pushed the sample's lines out.
  if @sample.size < @sweep_size { @cache.evict_all() }
  @sample.clear()
  (@sweep_size, @cutoff) = (0, Int.max_value())
}
