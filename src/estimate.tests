import random
import sim
import ./helpers { by_columns, inner_swap, load, offset, points, record, scanned, store, tiny }
import ./plain { misses_of }
import ./programs
import ./tiles { Side }
import ./trace { Access }
import ./walks { Plan }

fn estimate(accesses: [Access]) -> Estimate {
  recording = record(accesses)
  misses(recording, Body.find(recording, 0, inner_swap), tiny)
}

fn read_cell(row: Int, column: Int) -> List<Access> { [load(1, 320 * row + 8 * column)] }

test "a column walk misses every time, and a row walk once for each line" {
  accesses = by_columns(64, 40, read_cell)
  expect estimate(accesses) == Estimate { accesses: 2560, before: 2560, after: 320 }
}

fn transpose(row: Int, column: Int) -> List<Access> {
  read_cell(row, column) + [store(2, 64_000 + 320 * column + 8 * row)]
}

test "the estimate is what really running the swapped loops gives" {
  frames = each(1, 2, 5)
  original = List.filled(frames, by_columns(30, 40, transpose)).flat_map(frame => frame)
  swapped = List.filled(frames, by_columns(40, 30, (column, row) => transpose(row, column)))
    .flat_map(frame => frame)
  expect estimate(original + [load(3, 1 << 30)])
    == Estimate { accesses: original.size, before: misses_of(original), after: misses_of(swapped) }
}

test "each sweep of irregular loops has its own misses" {
  frames = by_columns(64, 40, read_cell).repeat(5)
  expect estimate(frames).after == 5 * 320

  // The lookups' line stays in the cache.
  lookups = by_columns(
    64,
    40,
    (row, column) => read_cell(row, column) + [load(2, 1_000_000 + (row * row + column) % 7)],
  )
  expect estimate(lookups.repeat(5)).after == 5 * 320 + 1
}

test "the estimate is what sorting and simulating every access gives" (seed: u64) {
  set_time_limit(120s)
  var rng = random.new(seed)
  recording = scanned(programs.random_calls(edit rng))
  geometry = Geometry {
    kibibytes: [1, 1, 3][rng.below(3)],
    ways: [1, 2, 4, 8][rng.below(4)],
    line_bytes: [16, 64, 128][rng.below(3)],
  }

  for body in plain.bodies(recording) {
    found = misses(recording, body, geometry)
    expect (found.before, found.after) == plain.misses(recording, body, geometry)
  }
}

test "what a helper reads elsewhere doesn't make a useless swap look good" {
  loops = by_columns(64, 64, (row, column) => {
    [load(1, 576 * row + 8 * column), load(3, 0), store(2, 64_000 + 576 * column + 8 * row)]
  })

  recording = record(List.filled(2000, load(3, 0)) + loops)
  found = misses(recording, Body.find(recording, 1, inner_swap), tiny)
  expect found.after * 10 > found.before * 9
}

test "the estimate doesn't depend on what the loops' instructions do outside them" (seed: u64) {
  set_time_limit(120s)
  var rng = random.new(seed)
  calls = programs.random_calls(edit rng)
  instructions = record(calls).streams.map(stream => stream.instruction)
  var estimates = List<List<Estimate>>()
  for most_rounds in [1, 200] {
    var accesses = List<Access>()
    for part in 0..3 {
      if part > 0 { accesses.extend(calls) }
      for _ in 0..rng.between(1, most_rounds) {
        for instruction in instructions {
          accesses.push(Access { instruction, address: u64(rng.below(1 << 50)) })
        }
      }
    }

    recording = record(accesses)
    estimates.push(plain.bodies(recording).map(body => misses(recording, body, tiny)))
  }

  expect estimates[0] == estimates[1]
}

// Loops whose swapped rows aren't all alike: a triangle, code that runs on only some rows, or a
// second inner loop. Most have an irregular lookup.
fn uneven_loops(edit rng: random.Rng) -> List<Access> {
  (shape, has_second_loop, has_lookup) = (rng.below(3), rng.chance(0.3), rng.chance(0.7))
  statements = List.filled_by(rng.between(1, 2), _ => {
    (per_row, per_column) = [(8, 832), (832, 8), (0, 0)][rng.below(3)]
    (per_row, per_column, rng.below(96), rng.chance(0.5))
  })

  by_columns(96, 96, (row, column) => {
    var accesses = List<Access>()
    if [true, row >= column, row + column < 96][shape] {
      accesses.push(load(0, 832 * row + 8 * column))
      if has_lookup { accesses.push(load(8, 800_000 + 8 * rng.below(8))) }
      for at, (per_row, per_column, edge, is_below) in statements {
        address = 100_000 * (at + 1) + per_row * row + per_column * column
        if (row >= edge) == is_below { accesses.push(load(at + 1, address)) }
      }
    }

    if has_second_loop and row == 95 { accesses.grow_by(40, load(9, 900_000)) }
    accesses
  })
}

test "uneven loops get the misses of every access" (seed: u64) {
  set_time_limit(120s)
  var rng = random.new(seed)
  recording = record(uneven_loops(edit rng))
  body = Body.find(recording, 0, inner_swap)
  expect misses(recording, body, tiny).after == plain.misses(recording, body, tiny).1
}

const inner_second = Plan { reach: 1, order: :second }

fn in_tiles(accesses: [Access], side: Side, pieces: Int = default_pieces) -> Int {
  recording = record(accesses)
  body = Body.find(recording, 0, inner_second)
  misses_after(recording, body, tiny, Tiling.new(recording, body, side), pieces)
}

test "the estimate for tiles is what really running them gives" {
  (side, shape, frames) = (each(8, 16, 64), each(0..3), each(1, 5))
  var original = List<Access>(), tiled = List<Access>()
  rows = List.filled_by(30, x => [(0, 37), (x, 37), (30 - x, 37)][shape])
  for x, (from, to) in rows {
    for y in from..to { original.append(transpose(y, x)) }
  }

  // The printed variables begin at 0, so the last shape's tiles begin at row 1.
  for left in 0..30 by side {
    for top in Int(shape == 2)..37 by side {
      for x in left..min(left + side, 30) {
        for y in max(top, rows[x].0)..min(top + side, 37) { tiled.append(transpose(y, x)) }
      }
    }
  }

  expect in_tiles(original.repeat(frames), side) == misses_of(tiled.repeat(frames))
}

test "the estimate for tiles is what sorting and simulating every access gives" (seed: u64) {
  set_time_limit(120s)
  var rng = random.new(seed)
  recording = scanned(programs.random_calls(edit rng))
  (side, pieces) = ([2, 8, 16, 64][rng.below(4)], [default_pieces, rng.below(30)][rng.below(2)])
  for one in plain.bodies(recording).first_items(2) {
    reach = one.plan.reach
    body = Body.find(recording, one.members[0].id, Plan { reach, order: :second })
    expect misses_after(recording, body, tiny, Tiling.new(recording, body, side), pieces)
      == plain.misses_in_tiles(recording, body, tiny, side)
  }
}

test "running tiles a few stripes at a time changes nothing" (seed: u64) {
  set_time_limit(120s)
  var rng = random.new(seed)
  (accesses, side) = (uneven_loops(edit rng), [8, 16][rng.below(2)])
  expect in_tiles(accesses, side, rng.below(400)) == in_tiles(accesses, side, accesses.size)
}

test "a stripe is run whole, however many pieces it has" {
  // Each access of the lookup is a piece, and the columns below it are long.
  accesses = by_columns(2400, 16, (row, column) => {
    lookup = load(2, 9_000_000 + 64 * ((row * row + column) % 7))
    below: List<Access> = [load(1, 832 * row + 8 * column)]
    if row < 1600 { below + [lookup] } else { below }
  })

  expect in_tiles(accesses, 8, pieces: 1400) == in_tiles(accesses, 8)
}

test "the estimate for tiles takes in what only the lower rows do" {
  accesses = by_columns(64, 256, (row, column) => {
    lookup = load(2, 9_000_000 + 64 * (row * row + 4096 * column))
    walk: List<Access> = [load(1, 2112 * row + 8 * column)]
    if row >= 32 { walk + [lookup] } else { walk }
  })

  expect in_tiles(accesses, 8, pieces: 200) == in_tiles(accesses, 8)
}

test "a constant is read in every iteration even if its place in the loops isn't certain" {
  // The last column is empty, and its constant is read all the same.
  accesses = List
    .filled_by(
      41,
      x => [load(2, 64_000 + 64 * x)] + List.filled_by(40 - x, y => read_cell(y, x)[0]),
    )
    .join([])

  recording = record(accesses)
  body = Body.find(recording, 1, inner_swap)
  expect body.members[1].place is :probably_per_pass(_)

  // It counts only between the first iteration and the last, which leaves out the first column's.
  swapped = by_columns(40, 40, (x, y) => {
    constant: List<Access> = if x > 0 { [load(2, 64_000 + 64 * x)] } else { [] }
    if x + y < 40 { constant + read_cell(y, x) } else { [] }
  })

  expect misses(recording, body, tiny).after == misses_of(swapped)
}

test "code that's left out of some passes isn't run again" {
  accesses = by_columns(64, 40, (row, column) => {
    every_other: List<Access> = if row == 0 and column % 2 == 1 {
      [load(2, 64_000 + 64 * column)]
    } else {
      []
    }

    every_other + read_cell(row, column)
  })

  expect estimate(accesses).after == 320 + 20
}

// After some rows of each column, there's another loop of a few instructions, with a jump in it.
fn with_side_loops(rows: Int, passes: Int, width: Int, every_nth: Int) -> List<Access> {
  by_columns(rows, 12, (row, column) => {
    count = if (row + 1) % every_nth == 0 { passes } else { 0 }
    read_cell(row, column) + List.filled_by(count * width, at => {
      (pass, pc) = (at / width, at % width)
      load(2 + pc, 100_000 * (pc + 1) + 8 * column + (24 + 296 * pc) * (pass + pass / 50))
    })
  })
}

test "a second inner loop gets the misses of every access" {
  accesses = with_side_loops(20, each(3, 17, 130), each(1, 3), each(7, 20))
  recording = record(accesses.repeat(each(1, 3)))
  body = Body.find(recording, 0, inner_second)
  expect misses(recording, body, tiny).after == plain.misses(recording, body, tiny).1
  expect misses_after(recording, body, tiny, Tiling.new(recording, body, 8), 10)
    == plain.misses_in_tiles(recording, body, tiny, 8)
}

// Each iteration has the same short loops, in two instructions. `shift` says where in their arrays
// they begin.
fn with_short_loops(rows: Int, counts: [Int], shift: fn(Int, Int) -> Int) -> List<Access> {
  offsets = points(counts).map(point => offset([200, 8].last_items(counts.size), point))
  by_columns(rows, 12, (row, column) => {
    read_cell(row, column)
      + offsets.flat_map(at => {
        [load(2, 100_000 + at + shift(row, column)), load(3, 200_000 + 3 * at)]
      })
      + [store(4, 300_000 + 320 * row + 8 * column)]
  })
}

test "short loops in each iteration get the misses of every access" {
  set_time_limit(120s)
  (counts, pattern) = (each([1], [2], [3], [4], [9], copy [3, 3][..], copy [2, 5][..]), each(0..4))
  accesses = with_short_loops(21, counts, (row, column) => {
    [0, 328 * row + 8 * column, 64 * (row % 7), 8 * row * row][pattern]
  })

  recording = record(accesses.repeat(each(1, 3)))
  body = Body.find(recording, 0, inner_second)
  found = misses(recording, body, tiny)
  expect (found.before, found.after) == plain.misses(recording, body, tiny)
  expect misses_after(recording, body, tiny, Tiling.new(recording, body, 8), 10)
    == plain.misses_in_tiles(recording, body, tiny, 8)
}

// The memory that it takes to hold the accesses, beyond what replaying them takes.
fn bytes_to_hold(accesses: [Access]) -> Int {
  recording = record(accesses)
  body = Body.find(recording, 0, inner_swap)
  sim.bytes_allocated(() => { _ = misses(recording, body, tiny) }) - sim.bytes_allocated(() => {
    _ = unchanged(recording, body, tiny, _ => {})
  })
}

test "short loops in each iteration take about as much memory in columns ten times as long" {
  set_time_limit(120s)
  (counts, pitch) = (each([2], [4], [16], copy [3, 3][..], copy [2, 5][..]), each(0, 328))
  [short, long] = [40, 400].map(rows => {
    bytes_to_hold(with_short_loops(rows, counts, (row, column) => pitch * row + 8 * column))
  }) else panic("there are two")

  expect long < short * 5 / 4
}

test "a long loop in each iteration takes about as much memory as one a tenth as long" {
  set_time_limit(120s)
  [short, long] = [50, 500].map(count => {
    bytes_to_hold(with_short_loops(8, [count], (row, _) => 8000 * row))
  }) else panic("there are two")

  expect long < short * 5 / 4
}

test "a second inner loop isn't kept address by address" {
  accesses = with_side_loops(20, 5000, 2, 20)
  expect bytes_to_hold(accesses) < 8 * accesses.size
}
