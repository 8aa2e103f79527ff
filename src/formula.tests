fn addresses(formula: Formula) -> List<u64> {
  var all = List<u64>()
  formula.each_run((run, _) => {
    for at in 0..run.count { all.push(moved(run.start, run.stride, at)) }
  })

  expect all.size == formula.size()
  all
}

// for i in 0..3, for j in 0..=i, for k in 0..=j: 100*i + 10*j + k
const pyramid = Formula {
  first: Run { start: 0, stride: 1, count: 1 },
  outer: [
    Loop { count: 1, stride: 10, run_growth: 1 },
    Loop { count: 3, stride: 100, growth: [1] },
  ],
}

test "a run can go down, and past either end of memory" {
  run = Formula { first: Run { start: 8, stride: u64.wrap(-8), count: 3 } }
  expect addresses(run) == [8, 0, u64.wrap(-8)]
  expect distance(run.first.stride) == 8
}

test "inner counts follow the outer loops" {
  expect addresses(pyramid) == [0, 100, 110, 111, 200, 210, 211, 220, 221, 222]
  expect addresses(pyramid.pass(1)) == [100, 110, 111]
  expect pyramid.pass(3).size() == 10
}

test "a loop is judged by its longest execution" {
  expect pyramid.repeats_at_least(3)
  expect not pyramid.repeats_at_least(4)
}
