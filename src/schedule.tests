import ./helpers { by_columns, in_shape, inner_swap, load, nest_of, record }
import ./trace { Access }
import ./walks { Order }

fn iterations(accesses: [Access], plan: Plan) -> List<Iteration> {
  recording = record(accesses)
  var schedule = Schedule.new(plan), all = List<Iteration>()
  while schedule.next(recording.streams[0].addresses) is some(iteration) { all.push(iteration) }
  all
}

fn reordered_addresses(accesses: [Access], plan: Plan) -> List<u64> {
  all = iterations(accesses, plan)
  expect all.size == accesses.size
  List
    .filled_by(all.size, at => at)
    .sorted_by(at => all[at].position)
    .map(at => accesses[at].address)
}

test "a swapped rectangle or triangle goes through memory in order" {
  shape = each(0..5)
  accesses = by_columns(12, 12, (row, column) => {
    if in_shape(shape, row, column) { [load(1, 9000 + 800 * row + 8 * column)] } else { [] }
  })

  expect reordered_addresses(accesses, inner_swap) == accesses.map(one => one.address).sorted()
}

test "a swap can reach past a middle loop" {
  cube = List.filled_by(125, at => load(1, 8 * (at / 25) + 64 * (at / 5 % 5) + 512 * (at % 5)))
  expect reordered_addresses(cube, Plan { reach: 2 }) == cube.map(one => one.address).sorted()
  expect iterations(cube, Plan { reach: 2 })[24..27].map(one => one.restarted) == [0, 2, 0]
}

test "nothing moves out of its sweep" {
  frame = by_columns(5, 5, (row, column) => [load(1, 800 * row + 8 * column)])
  sorted = frame.map(one => one.address).sorted()
  accesses = frame + frame + frame + frame + [load(1, 7), load(1, 3)] + frame
  expect reordered_addresses(accesses, inner_swap)
    == sorted + sorted + sorted + sorted + [7, 3] + sorted
  expect iterations(accesses, inner_swap)[99..103].map(one => one.sweep) == [3, 4, 5, 6]
}

test "the second order moves the outer loop innermost, with the chain along the row outside it" {
  // The loops' strides, the swap's reach, and the strides in the second order.
  (strides, reach, reordered) = each(
    ([200, 40, 8, 4000], 1, [4000, 200, 40, 8]),
    ([0, 40, 8, 4000], 1, [0, 4000, 40, 8]),
    ([40, 90_000, 8, 4000], 1, [40, 90_000, 4000, 8]),
    ([90_000, 8, 20_000, 4000], 2, [90_000, 20_000, 4000, 8]),
    ([40, 8, 20_000, 4000], 2, [20_000, 4000, 40, 8]),
    ([8, 40, 200, 4000], 3, [40, 200, 4000, 8]),
  )

  expect reordered_addresses(nest_of(strides), Plan { reach, order: :second })
    == nest_of(reordered).map(one => one.address)
}

test "the loops that may move can take any order, and those further out stay" {
  (order, reordered) = each(
    (Order.wide_swap, [0, 40, 4000, 8]),
    (Order.listed([1, 0, 2]), [0, 8, 40, 4000]),
    (Order.listed([1, 2, 0]), [0, 8, 4000, 40]),
    (Order.listed([2, 1, 0]), [0, 4000, 8, 40]),
  )

  (accesses, plan) = (nest_of([0, 40, 8, 4000]), Plan { reach: 1, order })
  expect reordered_addresses(accesses, plan) == nest_of(reordered).map(one => one.address)
  expect [63, 64].map(at => iterations(accesses, plan)[at].sweep) == [0, 1]

  [grid] = grids(record(accesses).streams[0].addresses, plan) else panic("there's one nest")
  expect grid.visit_size(3) == 16 * (4 + spare_passes)
}

test "each nest has its own chain along the row" {
  accesses = nest_of([0, 40, 8, 4000]) + nest_of([200, 40, 8, 5000])
  all = iterations(accesses, Plan { reach: 1, order: :second })
  expect [63, 64, 255, 256, 511].map(at => all[at].sweep) == [0, 1, 3, 4, 4]
}
