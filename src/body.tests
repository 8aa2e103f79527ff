import random
import ./helpers { by_columns, in_strips, inner_swap, load, record, scanned, store }
import ./plain
import ./programs
import ./trace { Access }

// Instruction 3 is the walker.
fn routine() -> List<Access> {
  loops = by_columns(5, 5, (row, column) => {
    var accesses = List<Access>()
    if row == 0 { accesses.push(store(1, 0)) }
    accesses.extend([load(2, 0), load(3, 800 * row + 8 * column), store(4, 0)])
    if row == 4 and column == 1 { accesses.push(store(5, 0)) }
    accesses.extend([load(6, 0), load(6, 0)])
    if row == 4 { accesses.push(store(7, 0)) }
    accesses
  })

  [store(0, 0)] + loops + [load(8, 0)]
}

fn id_of(recording: Recording, pc: Int) -> Id {
  Id(recording.streams.find_where(stream => stream.instruction.pc == pc) else panic("it ran"))
}

fn member_at(recording: Recording, body: Body, pc: Int) -> Member? {
  body.members.first_where(member => member.id == id_of(recording, pc))
}

test "each instruction is placed in the loops, however often the routine is called" {
  recording = record(List.filled(each(1, 2, 5), routine()).flat_map(accesses => accesses))
  body = Body.find(recording, id_of(recording, 3), inner_swap)
  top = Place.per_pass(PerPass { level: 1, is_at_top: true })
  bottom = Place.per_pass(PerPass { level: 1, is_at_top: false })
  expect List.filled_by(9, pc => member_at(recording, body, pc)?.place)
    == [none, top, :before, :walker, :after, :at_an_edge, :unknown, bottom, none]
  expect body.members
      .filter(member => member.place.is_once_per_iteration())
      .map(member => member.id)
    == [3, 4, 2].map(pc => id_of(recording, pc))
  expect List
      .filled_by(9, pc => pc)
      .filter(pc => member_at(recording, body, pc)?.place.is_at_an_edge() == true)
    == [1, 5, 7]
}

test "an instruction that's also used elsewhere isn't placed" {
  recording = record([store(4, 0)] + routine())
  expect member_at(recording, Body.find(recording, id_of(recording, 3), inner_swap), 4)?.place
    == :unknown
}

fn slots_of(pc: Int) -> List<(Int, Int)> {
  recording = record(routine())
  body = Body.find(recording, id_of(recording, 3), inner_swap)
  member = member_at(recording, body, pc) else panic("it's in the loops")
  in_strips(recording, body)
    .filter(((id, _, _)) => id == member.id)
    .map(((_, _, slot)) => (slot.earliest, slot.latest))
}

test "an access moves with its iteration, or with either if that isn't known" {
  expect slots_of(1) == [(0, 0), (1, 1), (2, 2), (3, 3), (4, 4)]
  expect slots_of(7) == [(20, 20), (21, 21), (22, 22), (23, 23), (24, 24)]
  expect slots_of(2) == slots_of(3) and slots_of(4) == slots_of(3)
  expect slots_of(5) == [(2, 21)]
}

test "the members are those that looking at every access finds" (seed: u64) {
  set_time_limit(120s)
  var rng = random.new(seed)
  recording = scanned(programs.random_calls(edit rng))
  for body in plain.bodies(recording) {
    expect body.members[0].place is :walker
    expect body.members.map(one => (one.id, one.place.owner(), one.place.is_once_per_iteration()))
      == plain.members(recording, body.members[0].id, body.plan.reach)
  }
}

test "a long loop without the walker is counted in its gap" {
  inner = List.filled(9000, load(2, 0))
  accesses = by_columns(4, 4, (row, column) => {
    [load(3, 800 * row + 8 * column)] + if row == 3 and column < 3 { copy inner } else { [] }
  })

  recording = scanned(accesses + inner + [store(4, 0)] + accesses)
  expect Body.find(recording, 0, inner_swap).members.map(member => member.place)
    == [:walker, :at_an_edge]
}
