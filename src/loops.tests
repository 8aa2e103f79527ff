import random
import ./formula as formulas

fn flat(count: Int, stride: Int, runs: Int, run_stride: Int, run_growth: Int) -> Nest {
  Nest.of(Formula {
    first: formulas.Run { start: 0x1000, stride: u64.wrap(stride), count },
    outer: [formulas.Loop { count: runs, stride: u64.wrap(run_stride), run_growth }],
  })
}

test "loops are written as a programmer would" {
  expect flat(9, -8, 5, 0, 0).text() == "for i in 0..5, j in 0..9: 0x1000 - 8*j"
  expect flat(1, 8, 9, 72, 1).text() == "for i in 0..9, j in 0..i+1: 0x1000 + 72*i + 8*j"
  expect flat(9, 8, 9, 80, -1).text() == "for i in 0..9, j in i..9: 0x1000 + 72*i + 8*j"
  expect flat(9, 72, 5, 8, -2).text() == "for i in 0..5, j in 0..9-2*i: 0x1000 + 8*i + 72*j"
  expect flat(1, 72, 9, -64, 1).text() == "for i in 0..9, j in 8-i..9: 0xdc0 + 8*i + 72*j"
}

test "both ends move only where that shows a walk down columns" {
  expect flat(19, 800, 9, 808, -2).text() == "for i in 0..9, j in i..19-i: 0x1000 + 8*i + 800*j"
  expect flat(19, -800, 5, -1608, -3).text()
    == "for i in 0..5, j in 2*i..19-i: 0x1000 - 8*i - 800*j"

  // These are a triangle by rows, a list that's read from both ends in, and two bands.
  expect flat(19, 8, 9, 808, -2).text() == "for i in 0..9, j in 2*i..19: 0x1000 + 792*i + 8*j"
  expect flat(19, 8, 9, 8, -2).text() == "for i in 0..9, j in 0..19-2*i: 0x1000 + 8*i + 8*j"
  expect flat(19, 800, 9, 808, 0).text() == "for i in 0..9, j in 0..19: 0x1000 + 808*i + 800*j"
  expect flat(19, 800, 9, 808, 2).text() == "for i in 0..9, j in 0..2*i+19: 0x1000 + 808*i + 800*j"
}

// Runs the loops as they're written.
fn run(nest: Nest, point: [Int], edit addresses: List<u64>) {
  next = nest.loops.get(point.size) else {
    var address = nest.origin
    for at, value in point { address +%= nest.loops[at].stride *% u64(value) }
    addresses.push(address)
    return
  }

  for value in next.from.at(point)..next.to.at(point) {
    expect 0 <= value < next.extent
    run(nest, point + [value], edit addresses)
  }
}

test "the written loops give the formula's addresses" (seed: u64) {
  var rng = random.new(seed)
  outer = List.filled_by(rng.below(4), level => formulas.Loop {
    count: rng.between(1, 5),
    stride: u64.wrap(rng.between(-9, 9)),
    run_growth: rng.between(-1, 2),
    growth: List.filled_by(level, _ => rng.between(-1, 1)),
  })

  first = formulas.Run { start: 50, stride: u64.wrap(rng.between(-9, 9)), count: rng.between(1, 9) }
  formula = Formula { first, outer }
  if formula.has_empty_loop() { return }

  var expected = List<u64>(), written = List<u64>()
  formula.each_run((one, _) => {
    for at in 0..one.count { expected.push(moved(one.start, one.stride, at)) }
  })

  run(Nest.of(formula), [], edit written)
  expect written == expected

  // Each variable reaches both ends of its extent.
  nest = Nest.of(formula)
  var point = List.filled(nest.loops.size, 0), seen = List.filled(point.size, Set<Int>())
  formula.each_run((one, passes) => {
    nest.locate_run(passes, edit point)
    for at, value in point { seen[at].add(value) }
    seen[point.size - 1].add(point[point.size - 1] + one.count - 1)
  })

  for at, values in seen {
    expect values.has(0) and values.has(nest.loops[at].extent - 1)
  }
}
