import ./helpers { by_columns, in_shape, inner_swap, load, offset, points, record }
import ./loops { Pair }

// The claims on safety would say too little if `runs_first` left out some pairs.
fn check_runs_first(_walker: Folded, _plan: Plan) {
  spec addresses = _walker.addresses()
  tested claim if _walker.pieces.size == 1 and addresses.first() == 77_000 {
    every first, here in addresses {
      every second, there in addresses {
        runs_first(_walker, _plan, Pass { iteration: first }, Pass { iteration: second })
          == (here < there)
      }
    }
  }
}

test "the order that the claims speak of is that of the swapped loops" {
  set_max_claim_steps(100_000_000)
  shape = each(0..3)
  accesses = by_columns(7, 7, (row, column) => {
    if in_shape(shape, row, column) { [load(1, 77_000 + 800 * row + 8 * column)] } else { [] }
  })

  walker = record(accesses).streams[0].addresses
  expect walker.pieces.size == 1
  check_runs_first(walker, inner_swap)
}

test "the second order that the claims speak of is that of the source's loops, swapped" {
  set_max_claim_steps(100_000_000)
  (row_gap, column_gap, reach) = each((0, 1, 1), (1, 0, 2))
  accesses = by_columns(4 + 12 * row_gap, 4 + 12 * column_gap, (row, column) => {
    [load(1, 77_000 + 800 * (row + row / 4) + 8 * (column + column / 4))]
  })

  walker = record(accesses).streams[0].addresses
  expect walker.pieces.size == 1
  check_runs_first(walker, Plan { reach, order: :second })
}

test "a listed order that the claims speak of is that of the listed loops" {
  set_max_claim_steps(100_000_000)
  accesses = List.filled_by(64, at => {
    load(1, 77_000 + 8 * (at / 16) + 800 * (at / 4 % 4) + 40 * (at % 4))
  })

  walker = record(accesses).streams[0].addresses
  expect walker.pieces.size == 1
  check_runs_first(walker, Plan { reach: 2, order: :listed([1, 2, 0]) })
}

// `times` has each iteration's time in the swapped source, where an extra pass is 1000 away.
fn check_other_form(_walker: Folded, _plan: Plan, _times: [Int], _shift: Int) {
  tested claim if _walker.pieces.size == 1 and _times.first() == 77_000 {
    every first, here in _times {
      every second, there in _times {
        runs_first(
          _walker,
          _plan,
          Pass { iteration: first, shift: _shift },
          Pass { iteration: second },
        ) == (here + 1000 * _shift < there)
      }
    }
  }
}

test "the other forms that the claims speak of are those of the source's loops" {
  set_max_claim_steps(100_000_000)
  inside = points([3, 5, 5]).filter(point => point[1] + point[2] < 5)
  walker =
    record(inside.map(point => load(1, offset([8, 8000, 800], point))), 3).streams[0].addresses
  expect walker.pieces.size == 1

  plan = Plan { reach: 2, form: Form { flipped: [Pair { inner: 0, outer: 1 }] } }
  times = inside.map(point => 77_000 + offset([1, 10, 1000], point))
  check_other_form(walker, plan, times, each(-1, 1))
}

// The claim on tiles would say too little if `tiles_reverse` left out some pairs.
fn check_tiles_reverse(_walker: Folded) {
  spec addresses = _walker.addresses()
  spec times = addresses.map(address => {
    (row, column) = ((address - 77_000) / 800, (address - 77_000) % 800 / 8)
    1000 * (column / 3) + 100 * (row / 3) + 10 * column + row
  })

  tested claim if _walker.pieces.size == 1 and addresses.first() == 77_000 {
    every first, here in times {
      every second, there in times {
        tiles_reverse(
          _walker,
          Plan { reach: 1, order: :second },
          3,
          Pass { iteration: first },
          Pass { iteration: second },
        ) == (here < there and first > second)
      }
    }
  }
}

test "the tiles that the claims speak of are those of the tiled loops" {
  set_max_claim_steps(100_000_000)
  shape = each(0..3)
  accesses = by_columns(7, 7, (row, column) => {
    if in_shape(shape, row, column) { [load(1, 77_000 + 800 * row + 8 * column)] } else { [] }
  })

  walker = record(accesses).streams[0].addresses
  expect walker.pieces.size == 1
  check_tiles_reverse(walker)
}
