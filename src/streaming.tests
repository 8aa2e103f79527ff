import random
import ./strips { Slot }

fn lane(address: Int, stride: Int, size: Int = 8) -> Lane {
  slot = Slot { earliest: 0, latest: 0, sweep: 0 }
  Lane { id: 0, size, address: u64.wrap(address), stride: u64.wrap(stride), slot }
}

fn runs_past_the_end(one: Lane, passes: Int) -> Bool {
  List
    .filled_by(passes, pass => moved(one.address, one.stride, pass))
    .any(address => address.checked_add(u64(one.size - 1)) is none)
}

// Returns how many of the strips streamed.
fn check_against_simulation(seed: u64) -> Int {
  var rng = random.new(seed), streamed = 0
  (kibibytes, ways, line_bytes) =
    [(1, 4, 64), (1, 2, 64), (3, 4, 128), (1, 1, 32), (1, 8, 128)][rng.below(5)]
  geometry = Geometry { kibibytes, ways, line_bytes }
  var fast = StripCache.new(geometry), plain = Cache.new(geometry)
  strides = [0, 8, 64, 80, 144, 144, 200, 256, 512, 1024, -208, -512]
  usual = strides[rng.below(12)]
  for _ in 0..30 {
    lanes = List.filled_by(rng.between(1, [1, 2, 5][rng.below(3)]), _ => {
      stride = if rng.chance(0.8) { usual } else { strides[rng.below(12)] }
      base = [0, 1 << 20, 1 << 20, 2 << 20][rng.below(4)] + [0, 0, 8, 60, 64][rng.below(5)]
      lane(
        base + stride * [0, 0, 40, 90][rng.below(4)],
        stride,
        [8, 8, 4, 4, 4, 4, 12, 256][rng.below(8)],
      )
    })

    strip = Strip { lanes, passes: [1, rng.between(1, 200), 100][rng.below(3)] }

    // The parser refuses an access that runs past the end of memory.
    if lanes.any(one => runs_past_the_end(one, strip.passes)) { continue }

    streamed += Int(flow_of(strip, geometry) is not none)
    fast.run(strip)
    for pass in 0..strip.passes {
      for one in lanes {
        plain.touch(one.address +% one.stride *% u64(pass), one.size)
      }
    }

    expect fast.misses() == plain.misses
  }

  streamed
}

test "strips miss as often as in a simulation of every access" (seed: u64) {
  set_time_limit(120s)
  _ = check_against_simulation(seed)
}

test "plenty of the random strips stream" {
  set_time_limit(120s)
  expect List.filled_by(300, seed => check_against_simulation(u64(seed))).sum() > 1000
}

test "a walk back up a column hits what the walk down it left" {
  var cache = StripCache.new(Geometry { kibibytes: 1, ways: 4, line_bytes: 64 })
  for _ in 0..2 { cache.run(Strip { lanes: [lane(0, 64)], passes: 100 }) }
  cache.run(Strip { lanes: [lane(6336, -64)], passes: 100 })
  expect cache.misses() == 284
}
