import random
import ./helpers { by_columns, in_strips, inner_swap, load, scanned, store }
import ./plain
import ./programs

test "strips hold the accesses and slots that a plain replay gives" (seed: u64) {
  set_time_limit(120s)
  var rng = random.new(seed)
  recording = scanned(programs.random_calls(edit rng))
  for body in plain.bodies(recording) {
    expect in_strips(recording, body) == plain.in_the_loops(recording, body)
  }
}

test "each column of a regular loop is one strip" {
  recording = scanned(by_columns(900, 8, (row, column) => {
    [load(1, 800 * row + 8 * column), store(2, 8 * column)]
  }))

  body = Body.find(recording, 0, inner_swap)
  var passes = List<Int>()
  replay(recording, body, strip => passes.push(strip.passes))
  expect passes[..8] == List.filled(8, 900)
}

test "a column with a side loop is a strip for as long as the loop moves evenly" {
  (period, expected) = each((900, copy [899][..]), (300, copy [300, 299, 298][..]))
  recording = scanned(by_columns(900, 4, (row, column) => {
    side_loop = List.filled_by(3, at => load(2, 1_000_000 + 8 * at + 24 * (row % period)))
    [load(1, 800 * row + 8 * column)] + side_loop
  }))

  // The last turn, and one that breaks off a strip, are left as single accesses.
  body = Body.find(recording, 0, inner_swap)
  var passes = List<Int>()
  replay(recording, body, strip => if strip.has_side_loop { passes.push(strip.passes) })
  expect passes == expected.repeat(4)
  expect in_strips(recording, body) == plain.in_the_loops(recording, body)
}
