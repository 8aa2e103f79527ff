// A regular loop that runs between two of the walker's iterations, as a second inner loop does.
//
// A new order moves all of it together, so it needn't be kept address by address.
import ./cache { Cache }
import ./formula { moved }
import ./strips { Lane }
import ./trace { ByteCount }

// A shorter loop takes about as little memory as single accesses.
const fewest_accesses = 8

// This bounds the search through code that isn't a loop.
const longest_body = 64

pub type SideLoop { steps: List<Step>, passes: Int }

SideLoop is Equal

data Step { address: u64, stride: u64, size: ByteCount }

// Takes single accesses in the trace's order, and returns the loop that they begin with.
pub inline fn SideLoop.at_start_of(lanes: [Lane]) -> SideLoop? {
  if lanes.get(fewest_accesses - 1)?.slot == lanes[0].slot { SideLoop.find(lanes) } else { none }
}

fn SideLoop.find(lanes: [Lane]) -> SideLoop? {
  first = lanes[0]
  period = 1 + try lanes[1..].first_items(longest_body).find_where(lane => lane.id == first.id)
  var end = period
  while lanes.get(end) is some(lane)
      and lane.slot == first.slot
      and follows(lane, lanes[end - period]) {
    end += 1
  }

  passes = end / period
  if passes < 2 or passes * period < fewest_accesses { return none }

  steps = lanes[..period].map(lane => Step {
    address: lane.address,
    stride: lane.stride,
    size: lane.size,
  })

  SideLoop { steps, passes }
}

fn follows(lane: Lane, earlier: Lane) -> Bool {
  lane == Lane { ..earlier, address: earlier.address +% earlier.stride }
}

// Returns how many accesses it makes.
pub fn SideLoop.size(self) -> Int { @steps.size * @passes }

pub fn SideLoop.run(self, edit cache: Cache) {
  for pass in 0..@passes {
    for step in @steps {
      cache.touch(moved(step.address, step.stride, pass), step.size)
    }
  }
}
