import ./helpers {
  access, by_columns, cell, load, offset, points, record, store, tiny_four_way, with_edges,
}
import ./trace { Access }

fn verdicts(accesses: [Access]) -> List<Verdict> {
  for_every_walk(record(accesses), tiny_four_way).map(advice => advice.verdict)
}

fn scale(base: Int, rows: Int = 40) -> List<Access> {
  by_columns(rows, 16, (row, column) => {
    [load(1, base + cell(row, column)), store(2, base + cell(row, column))]
  })
}

test "the walkers of one loop body get one suggestion" {
  [advice] = for_every_walk(record(scale(0)), tiny_four_way) else panic("there's one nest")
  expect advice.walkers == [0, 1] and advice.verdict == :swap
  expect advice.estimate == Estimate { accesses: 1280, before: 640, after: 80 }
}

test "there's no suggestion if the columns fit in the cache" {
  expect verdicts(scale(0, rows: 8)) == [:gains_too_little]
}

test "there's no suggestion if another array would lose what this one gains" {
  transpose = by_columns(40, 40, (row, column) => {
    [load(1, cell(row, column)), store(2, 64_000 + cell(column, row))]
  })

  expect verdicts(transpose) == [:gains_too_little]
}

fn shift(to: Int) -> List<Access> {
  by_columns(40, 16, (row, column) => {
    [load(1, cell(row + 1, column - 1)), store(2, to + cell(row, column))]
  })
}

test "one unsafe call of a routine is enough to withhold the suggestion" {
  expect verdicts(shift(64_000) + shift(128_000)) == [:swap]
  expect verdicts(shift(64_000) + shift(0)) is [:reverses(_)]
}

test "a walk that can't all be checked gets no suggestion" {
  expect verdicts(scale(0)[..1210]) == [:has_strays(5)]
  expect verdicts(scale(0) + scale(8 * 17)) == [:fragmented]
}

test "what runs before and after the loops doesn't hold them back" {
  fill = List.filled_by(1600, at => store(3, 64_000 + 8 * at))
  total = List.filled_by(1600, at => access(4, :modify, 64_000 + 8 * at))
  frame = fill + scale(0) + total
  expect verdicts(List.filled(each(1, 2, 6), frame).flat_map(accesses => accesses)) == [:swap]
}

test "a table that repeats every 8 columns doesn't hide a reversal across its repeats" {
  accesses = by_columns(40, 32, (row, column) => {
    gain = load(3, 64_000 + cell(row, column % 8))
    [gain, load(1, cell(row + 1, column - 8)), store(2, cell(row, column))]
  })

  expect verdicts(accesses) is [:disputed(_), :reverses(_)]
}

test "walkers that agree on the loops each get their own verdict" {
  accesses = List.filled_by(8, i => i).flat_map(i => {
    by_columns(40, 8, (k, j) => {
      sum = access(3, :modify, 8 * (i + k))  // Swapping i and k would reverse these.
      [load(1, 64_000 * i + cell(k, j)), load(2, 640_000 + 16_000 * j + cell(k, i)), sum]
    })
  })

  expect verdicts(accesses) is [:swap, :reverses(_)]
}

test "a walk that turns back over its own columns is in parts" {
  folded_image = by_columns(40, 16, (row, x) => {
    column = min(x, 15 - x)
    [load(1, cell(row + 1, column)), store(2, cell(row, column))]
  })

  expect verdicts(folded_image) == [:fragmented]
}

test "what a helper reads elsewhere doesn't hide the loops' gain" {
  elsewhere = List.filled_by(9000, at => load(2, 640_000 + 64 * at))
  loops = by_columns(40, 16, (row, column) => [load(1, cell(row, column)), load(2, 0)])
  expect verdicts(elsewhere + loops) == [:swap]
}

// Columns come in modules of four, with a dead column after each.
fn by_modules(body: fn(Int, Int) -> List<Access>) -> List<Access> {
  by_columns(40, 32, (row, done) => body(row, done + done / 4))
}

test "a second order that's unsafe for any walker in step withholds the swap" {
  (period, expected) = each((5, 1), (10, 2))  // The longer table shows other loops.
  accesses = by_modules((row, column) => {
    gain = load(3, 64_000 + cell(row, column % period - column % period / 5))
    [gain, load(1, cell(row + 1, column - 10)), store(2, cell(row, column))]
  })

  expect verdicts(accesses) == List.filled(expected, Verdict.may_be_one_loop)
}

test "code between two modules is in the second order's loops" {
  (row_read, back, expected) =
    each((39, 2, Verdict.may_be_one_loop), (0, 2, Verdict.loops_may_differ), (0, 0, Verdict.swap))
  accesses = by_modules((row, column) => {
    starts_module = row == 0 and column % 5 == 0
    edge: List<Access> = if starts_module { [load(2, cell(row_read, column - back))] } else { [] }
    edge + [store(1, cell(row, column))]
  })

  expect verdicts(accesses) == [expected]
}

test "a sum for each column can be swapped, though only one call has gaps" {
  sums = by_columns(40, 48, (row, done) => {
    (base, column) = if done < 32 { (0, done + done / 4) } else { (64_000, done - 32) }
    start: List<Access> = if row == 0 { [store(2, 8 * column)] } else { [] }
    start + [load(1, base + cell(row, column)), access(3, :modify, 8 * column)]
  })

  expect verdicts(sums) == [:swap]
}

test "an unsafe second order changes no verdict but a suggestion" {
  accesses = by_modules((row, column) => {
    [load(1, cell(row + 1, column - 5)), store(2, cell(row, column))]
  })

  packed = by_modules((row, column) => {
    done = load(3, 64_000 + cell(row, column - column / 5))
    [done, load(1, cell(row + 1, column - 5)), store(2, cell(row, column))]
  })

  expect verdicts(accesses) == [:may_be_one_loop]
  expect verdicts(accesses + [load(1, 8), store(2, 8)]) == [:has_strays(1)]
  expect verdicts(packed) is [:reverses(_), :disputed(_)]
}

// Returns each walk's verdict on the swap, and whether an order or tiles were chosen.
fn with_best(accesses: [Access], geometry: Geometry = tiny_four_way) -> List<(Verdict, Bool)> {
  recording = record(accesses)
  all = for_every_walk(recording, geometry, :best)
  expect all.map(one => Advice { ..one, best: :not_sought }) == for_every_walk(recording, geometry)
  all.map(one => (one.verdict, one.best is :found(_)))
}

fn transposed(row: Int, column: Int) -> Access { store(5, 640_000 + cell(column, row)) }

test "nothing is chosen for a walk that can't all be checked, whatever reason is given" {
  whole = by_columns(40, 40, (row, column) => [load(1, cell(row, column)), transposed(row, column)])
  expect with_best(whole) == [(:gains_too_little, true)]
  expect with_best(whole + [load(1, 8)]) == [(:gains_too_little, false)]
  expect with_best(whole[..1600] + whole[1680..]) == [(:gains_too_little, false)]
}

test "nothing is chosen if another walker's loops can't be swapped, whatever reason is given" {
  (back, is_chosen) = each((32, false), (0, true))
  accesses = by_columns(40, 128, (row, column) => {
    pixel = 64_000 + 1600 * row + 8 * column
    gain = load(3, 256_000 + 1600 * row + 8 * (column % 32))
    by_rows = List.filled_by(3, at => load(6 + at, 640_000 + 64_064 * at + cell(column, row)))
    [gain, load(1, pixel + 1600 - 8 * back), store(2, pixel)] + by_rows
  })

  found = with_best(accesses, Geometry { ..tiny_four_way, kibibytes: 2 })
  expect found.size == 2 and found.any(one => one.0 is :gains_too_little)
  expect found.all(one => one.1 == is_chosen)
}

test "nothing is chosen if the second order is unsafe for any walker in step" {
  (back, expected) = each((10, (Verdict.may_be_one_loop, false)), (0, (Verdict.swap, true)))
  accesses = by_modules((row, column) => {
    gain = load(3, 64_000 + cell(row, column % 5))
    [gain, load(1, cell(row + 1, column - back)), store(2, cell(row, column))]
  })

  expect with_best(accesses) == [expected]
}

test "one choice covers every call of a routine" {
  expect with_best(shift(64_000) + shift(128_000)) == [(:swap, true)]
  expect with_best(shift(64_000) + shift(0)) is [(:reverses(_), false)]
}

test "a choice is estimated over the code between two modules too" {
  (reads, is_chosen) = each((40, true), (3000, false))
  accesses = by_modules((row, column) => {
    count = if row == 0 and column % 5 == 0 and column > 0 { reads } else { 0 }
    List.filled_by(count, at => load(2, 640_000 + 64 * at)) + [load(1, cell(row, column))]
  })

  [one] = for_every_walk(record(accesses), tiny_four_way, :best) else panic("there's one nest")
  expect one.verdict == :swap and one.estimate.accesses == 1280
  expect (one.best is :found(_)) == is_chosen
  if one.best is :found(choice) { expect choice.estimate.accesses == 1280 + 7 * reads }
}

// The advice for one instruction, with `--best`.
fn for_only(pc: u64, accesses: [Access]) -> List<Advice> {
  for_every_walk(record(accesses), tiny_four_way, :best, PcRange { low: pc, high: pc + 1 })
}

test "only a selected walker is named, with its own formula and the whole body's estimate" {
  [one] = for_only(2, shift(64_000) + [load(3, 0)]) else panic("there's one nest")
  expect one.walkers == [1] and one.verdict == :swap and one.estimate.accesses == 1280
  expect one.walk.largest.text() == "for i in 0..16, j in 0..40: 0x1f400 + 8*i + 320*j"
  expect for_only(3, shift(64_000) + [load(3, 0)]).is_empty()
}

test "an instruction that isn't selected still rules out a swap and a choice" {
  tiled = by_columns(40, 32, (row, column) => {
    gain = load(3, 64_000 + cell(row, column % 8))
    [gain, load(1, cell(row + 1, column - 8)), store(2, cell(row, column))]
  })

  gapped = by_modules((row, column) => {
    gain = load(3, 64_000 + cell(row, column % 5))
    [gain, load(1, cell(row + 1, column - 10)), store(2, cell(row, column))]
  })

  in_parts = by_columns(40, 32, (row, done) => {
    (call, column) = (done / 16, done % 16)
    [load(1, cell(row, column + 17 * call)), load(2, 64_000 * (call + 1) + cell(row, column))]
  })

  expect for_only(each(1, 2), shift(0)) is [Advice { verdict: :reverses(_), best: :not_found, .. }]
  expect for_only(3, tiled) is [Advice { verdict: :disputed(_), best: :not_found, .. }]
  expect for_only(3, gapped) is [Advice { verdict: :may_be_one_loop, best: :not_found, .. }]
  expect for_only(2, in_parts) is [Advice { verdict: :fragmented, best: :not_found, .. }]
}

test "conditional code between two walkers counts the same whichever is selected" {
  (at_row, at_column) = (each(0, 1, 38, 39), each(0, 1, 14, 15))
  accesses = by_columns(40, 16, (row, column) => {
    is_fixed = row == at_row and column == at_column
    fixed: List<Access> = if is_fixed { [store(3, cell(row, column))] } else { [] }
    [load(1, cell(row, column))] + fixed + [store(2, cell(row, column))]
  })

  [whole] = for_every_walk(record(accesses), tiny_four_way, :best) else panic("there's one nest")
  expect for_only(2, accesses) == [Advice { ..whole, walkers: [whole.walkers[1]] }]
}

test "the selected walker's formula decides which loops may move" {
  accesses = by_modules((row, column) => {
    [load(3, 64_000 + cell(row, column % 5)), store(2, cell(row, column))]
  })

  (pc, expected) = each((3, [0, 2, 1]), (2, [2, 0, 1]))
  [Advice { walk, best: :found(choice), .. }] = for_only(u64(pc), accesses) else panic("it's safe")
  :order(order) = choice.candidate else panic("tiles gain no more")
  expect walk.loops_in(order) == expected
}

test "the first walker's swap has to be safe, though another's formula decides" {
  // This write comes before the selected walker's first access, so it only shows in the other's
  // loops.
  (written, is_chosen) = each((cell(0, 1), false), (8, true))
  accesses = by_modules((row, column) => {
    early: List<Access> = if row == 0 and column == 0 { [store(4, written)] } else { [] }
    [load(3, 64_000 + cell(row, column % 5))] + early + [load(2, cell(row, column))]
  })

  expect for_only(2, accesses).map(one => one.best is :found(_)) == [is_chosen]
}

// `for p, n, t in 0..8-n: a[p][n][t] = a[p][n-1][t+ahead]`, with these strides. The loops first
// read an array for each of the `others`.
fn triangle(strides: [Int], ahead: Int, others: [List<Int>] = []) -> List<Access> {
  points([8, 8, 8]).filter(point => point[1] + point[2] < 8).flat_map(point => {
    address = 64_000 + offset(strides, point)
    List.filled_by(others.size, at => load(3 + at, 640_000 + offset(others[at], point)))
      + [load(1, address - strides[1] + ahead * strides[2]), store(2, address)]
  })
}

test "a triangle that's safe whichever end moves is told to swap" {
  expect verdicts(triangle([8, 2880, 320], 0)) == [:swap]
  expect verdicts(triangle([8, 2880, 320], 1)) == [:loops_may_differ]
}

test "a range's end is in doubt only if the outer loop's printed stride is as long as its own" {
  (printed, expected) = each((320, Verdict.loops_may_differ), (312, Verdict.swap))
  accesses = points([8, 8, 8]).filter(point => point[1] + point[2] < 8).flat_map(point => {
    one_for_each_printed_k = store(2, 8 * (point[1] + point[2]) + 64 * point[0])
    [load(1, 64_000 + offset([8, printed + 320, 320], point)), one_for_each_printed_k]
  })

  expect verdicts(accesses)[0] == expected
}

test "an end that's in doubt for any walker in step is checked, whichever is selected" {
  // The first walker's stride is too short to leave it in doubt, but its index may be skewed.
  accesses = triangle([8, 2880, 320], 1, [[8, 3200, 2880]])
  expect with_best(accesses) == [(:loops_may_differ, true)]
  expect for_only(each(1, 3), accesses) is [Advice { verdict: :loops_may_differ, .. }]
}

test "two loops that follow one may both be printed with the wrong end moving" {
  // `for x, y in 0..8-x, z in x..8: a[z][y][x] = a[z][y+1][x-1]`
  inside = points([8, 8, 8]).filter(point => point[0] + point[1] < 8 and point[2] >= point[0])
  accesses = inside.flat_map(point => {
    address = 64_000 + offset([8, 328, 5256], point)
    [load(1, address + 320), store(2, address)]
  })

  expect with_best(accesses) == [(:loops_may_differ, false)]
}

fn update(row: Int, column: Int) -> Access { access(1, :modify, cell(row, column)) }

test "a row of its own may be conditional, or have an instruction twice" {
  (times, one_in) = each((1, 1), (1, 3), (2, 1))
  (row, expected) = each((0, Verdict.loops_may_differ), (-1, Verdict.swap))
  accesses = with_edges(
    40,
    16,
    x => List.filled(times * Int(x % one_in == 0), load(2, cell(row, x - 2))),
    update,
    _ => [],
  )
  expect with_best(accesses) == [(expected, expected is :swap)]
}

test "a row of its own may call a helper that the other rows call too" {
  accesses = by_columns(40, 16, (row, column) => {
    first: List<Access> = if row == 0 { [load(2, cell(0, column - 2))] } else { [] }
    first + [load(2, 64_000 + cell(row, column)), store(1, cell(row, column))]
  })

  expect verdicts(accesses) == [:loops_may_differ]
}

test "conditional code in every row isn't taken for a row of its own" {
  accesses = by_columns(40, 16, (row, column) => {
    sometimes: List<Access> = if row % 7 == 0 { [load(2, cell(0, column - 2))] } else { [] }
    sometimes + [store(1, cell(row, column))]
  })

  expect verdicts(accesses) == [:swap]
}

test "rows of their own stay within their call" {
  call = with_edges(40, 16, x => [store(2, cell(0, x))], update, x => [store(3, cell(39, x))])
  expect verdicts(call.repeat(each(1, 2, 5))) == [:swap]
}

test "every other reason comes before that the loops may differ" {
  accesses = with_edges(40, 16, x => [load(2, cell(0, x - 1))], update, _ => [])
  expect verdicts(accesses) == [:loops_may_differ]
  expect verdicts(accesses + [access(1, :modify, 8)]) == [:has_strays(1)]
  expect for_every_walk(record(accesses), Geometry { ..tiny_four_way, kibibytes: 32 })[0].verdict
    == :gains_too_little
}
