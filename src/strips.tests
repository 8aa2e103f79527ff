import random
import ./helpers { by_columns, inner_swap, load, scanned, store }
import ./plain
import ./programs

test "strips hold the accesses and slots that a plain replay gives" (seed: u64) {
  set_time_limit(120s)
  var rng = random.new(seed)
  recording = scanned(programs.random_calls(edit rng))
  for body in plain.bodies(recording) {
    var found = List<(Id, u64, Slot)>()
    replay(recording, body, strip => {
      strip.each_access((id, address, slot) => found.push((id, address, slot)))
    })

    expect found == plain.in_the_loops(recording, body)
  }
}

test "each column of a regular loop is one strip" {
  recording = scanned(by_columns(900, 8, (row, column) => {
    [load(1, 800 * row + 8 * column), store(2, 8 * column)]
  }))

  body = Body.find(recording, 0, inner_swap)
  var passes = List<Int>()
  replay(recording, body, strip => passes.push(strip.passes))
  expect passes[..8] == List.filled(8, 900)
}
