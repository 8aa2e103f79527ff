import random
import ./helpers { by_columns, inner_swap, load, record, scanned, store }
import ./plain
import ./programs
import ./trace { Access }

test "one access in another gap breaks step, even between calls" {
  gaps = [0, 1, 5, 16, 17, 32, 47, 48]
  (lead, from, to) = (each(0, 1), each(gaps[1..7]), each(gaps))
  walk = by_columns(4, 4, (row, column) => [load(0, 800 * row + 8 * column)]).repeat(3)
  var accesses = List<Access>()
  for gap in 0..=walk.size {
    accesses.grow_by(
      Int(lead <= gap < walk.size + lead) - Int(gap == from) + Int(gap == to),
      store(1, 0),
    )
    if walk.get(gap) is some(next) { accesses.push(next) }
  }

  recording = record(accesses)
  body = Body.find(recording, Id(accesses[0].instruction.pc), inner_swap)
  expect keeps_step(recording, body, body.members[0])
  expect keeps_step(recording, body, body.members[1]) == (from == to)
}

test "a member keeps step just if it and the walker take turns" (seed: u64) {
  set_time_limit(120s)
  var rng = random.new(seed)
  recording = scanned(programs.random_calls(edit rng))
  for body in plain.bodies(recording) {
    for member in body.members[1..] {
      var turns = List<Int>()
      recording.replay([body.members[0].id, member.id], (index, _) => turns.push(index))
      alternates = turns == [turns[0], 1 - turns[0]].repeat(turns.size / 2)
      expect keeps_step(recording, body, member) == alternates
    }
  }
}
