// A regular loop that runs between two of the walker's iterations, as a second inner loop does.
//
// A new order moves all of it together, so it needn't be kept address by address.
import ./cache { Cache }
import ./formula { moved }
import ./strips { Lane }
import ./trace { ByteCount }

// A shorter loop takes about as little memory as single accesses.
const fewest_accesses = 8

// Any two passes are evenly spaced.
const fewest_passes = 3

// This bounds the search through code that isn't a loop.
const longest_body = 64

pub type SideLoop { steps: List<Step>, passes: Int }

SideLoop is Equal

// It moves by `stride` in each pass, and by `shift` from one of the walker's iterations to the
// next.
data Step { address: u64, stride: u64, shift: u64, size: ByteCount }

// Takes some of a strip's lanes, and returns the loop that they begin with.
pub inline fn SideLoop.at_start_of(lanes: [Lane]) -> SideLoop? {
  if lanes.get(fewest_accesses - 1)?.slot == lanes[0].slot { SideLoop.find(lanes) } else { none }
}

fn SideLoop.find(lanes: [Lane]) -> SideLoop? {
  first = lanes[0]
  period = 1 + try lanes[1..].first_items(longest_body).find_where(lane => lane.id == first.id)
  var end = period
  while lanes.get(end) is some(lane)
      and lane.slot == first.slot
      and follows(lanes[..end], period, lane) {
    end += 1
  }

  passes = end / period
  if passes < fewest_passes or passes * period < fewest_accesses { return none }

  steps = List.filled_by(period, at => {
    Lane { address, stride, size, .. } = lanes[at]
    Step { address, stride: lanes[period + at].address -% address, shift: stride, size }
  })

  SideLoop { steps, passes }
}

// Whether the lane repeats the one `period` before it, with its address evenly spaced.
inline fn follows(earlier: [Lane], period: Int, lane: Lane) -> Bool {
  last = earlier[earlier.size - period]
  lane.id == last.id
    and lane.stride == last.stride
    and (earlier.size < 2 * period
      or lane.address -% last.address == last.address -% earlier[earlier.size - 2 * period].address)
}

// Returns how many accesses it makes.
pub fn SideLoop.size(self) -> Int { @steps.size * @passes }

// Runs it as it is that many of the walker's iterations later.
pub fn SideLoop.run(self, edit cache: Cache, later: Int) {
  for pass in 0..@passes {
    for step in @steps {
      cache.touch(moved(moved(step.address, step.shift, later), step.stride, pass), step.size)
    }
  }
}
