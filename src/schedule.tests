import ./helpers { by_columns, load, record }
import ./trace { Access }

fn iterations(accesses: [Access], reach: Int) -> List<Iteration> {
  recording = record(accesses)
  var schedule = Schedule.new(reach), all = List<Iteration>()
  while schedule.next(recording.streams[0].addresses) is some(iteration) { all.push(iteration) }
  all
}

fn addresses_after_swap(accesses: [Access], reach: Int) -> List<u64> {
  all = iterations(accesses, reach)
  expect all.size == accesses.size
  List
    .filled_by(all.size, at => at)
    .sorted_by(at => all[at].position)
    .map(at => accesses[at].address)
}

fn in_shape(shape: Int, row: Int, column: Int) -> Bool {
  [true, row <= column, row >= column, row + column < 12, row + column >= 11][shape]
}

test "a swapped rectangle or triangle goes through memory in order" {
  shape = each(0..5)
  accesses = by_columns(12, 12, (row, column) => {
    if in_shape(shape, row, column) { [load(1, 9000 + 800 * row + 8 * column)] } else { [] }
  })

  expect addresses_after_swap(accesses, 1) == accesses.map(one => one.address).sorted()
}

test "a swap can reach past a middle loop" {
  cube = List.filled_by(125, at => load(1, 8 * (at / 25) + 64 * (at / 5 % 5) + 512 * (at % 5)))
  expect addresses_after_swap(cube, 2) == cube.map(one => one.address).sorted()
  expect iterations(cube, 2)[24..27].map(one => one.restarted) == [0, 2, 0]
}

test "nothing moves out of its sweep" {
  frame = by_columns(5, 5, (row, column) => [load(1, 800 * row + 8 * column)])
  sorted = frame.map(one => one.address).sorted()
  accesses = frame + frame + frame + frame + [load(1, 7), load(1, 3)] + frame
  expect addresses_after_swap(accesses, 1) == sorted + sorted + sorted + sorted + [7, 3] + sorted
  expect iterations(accesses, 1)[99..103].map(one => one.sweep) == [3, 4, 5, 6]
}

// The claims on safety would say too little if `runs_first` left out some pairs.
fn check_runs_first(_walker: Folded, _reach: Int) {
  spec addresses = _walker.addresses()
  tested claim if _walker.pieces.size == 1 and addresses.first() == 77_000 {
    every first, here in addresses {
      every second, there in addresses {
        runs_first(_walker, _reach, first, second) == (here < there)
      }
    }
  }
}

test "the order that the claims speak of is that of the swapped loops" {
  set_max_claim_steps(100_000_000)
  shape = each(0..3)
  accesses = by_columns(7, 7, (row, column) => {
    if in_shape(shape, row, column) { [load(1, 77_000 + 800 * row + 8 * column)] } else { [] }
  })

  walker = record(accesses).streams[0].addresses
  expect walker.pieces.size == 1
  check_runs_first(walker, 1)
}
