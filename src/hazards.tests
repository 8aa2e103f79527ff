import random
import sim
import ./helpers { access, by_columns, cell, inner_swap, load, record, scanned, store }
import ./plain
import ./programs { accesses_of, random_routine, reverses_in, routine_swap }
import ./trace { Access }

fn reversal_in(accesses: [Access], walker_pc: Int = 0) -> Reversal? {
  recording = record(accesses)
  walker =
    recording.streams.find_where(stream => stream.instruction.pc == walker_pc) else panic("it ran")
  walk = walks.find(recording.streams[walker].addresses) else panic("it's column-wise")
  first_reversal(recording, Body.find(recording, Id(walker), Plan { reach: walk.reach }))
}

test "a stencil can be swapped unless it reads along the other diagonal" {
  (down, right) = (each(-1, 0, 1), each(-1, 0, 1))
  accesses = by_columns(6, 6, (row, column) => {
    [load(1, cell(row + down, column + right)), store(0, cell(row, column))]
  })

  expect (reversal_in(accesses) is not none) == (down * right < 0)
}

test "a sum for each column can be swapped, but not one total" {
  sums = by_columns(6, 6, (row, column) => {
    start: List<Access> = if row == 0 { [store(2, 8 * column)] } else { [] }
    start + [load(0, cell(row, column)), access(1, :modify, 8 * column)]
  })

  expect reversal_in(sums) is none

  total = by_columns(6, 6, (row, column) => [load(0, cell(row, column)), access(1, :modify, 64)])
  expect reversal_in(total)
    == Reversal { id: 1, address: 64, overtakes_write: true, is_certain: true }
}

test "one shared byte is enough" {
  offset = each(-8, -7, 0, 1)
  accesses = by_columns(6, 6, (row, column) => {
    // This is 5000 only at the top of the second column, which the swap moves ahead of the first.
    written = 5000 + 99 * (row + 6 * (column - 1))
    [load(0, cell(row, column)), load(1, 5000 + offset), access(2, :store, written, 1)]
  })

  expect (reversal_in(accesses) is not none) == (-8 < offset <= 0)
}

test "a conditional write could belong to the next iteration" {
  accesses = by_columns(6, 6, (row, column) => {
    fixed: List<Access> = if (row + column) % 4 == 0 { [store(1, cell(row, column))] } else { [] }
    [load(0, cell(row, column))] + fixed
  })

  expect reversal_in(accesses)?.is_certain == false
}

test "an update in place is safe, unless one row runs into the next" {
  size = each(8, 9)
  accesses = by_columns(6, 6, (row, column) => [access(0, :modify, 48 * row + 8 * column, size)])
  expect (reversal_in(accesses) is none) == (size == 8)
}

test "a write that falls an iteration behind between calls isn't taken for an update in place" {
  call = by_columns(6, 6, (row, column) => [load(0, cell(row, column))])
  writes = call.map(one => store(1, Int(one.address))).repeat(3)
  var accesses = List<Access>(), written = 0
  for at, one in call.repeat(3) {
    accesses.push(one)
    for _ in 0..if at == 35 { 0 } else if at == 71 { 2 } else { 1 } {
      accesses.push(writes[written])
      written += 1
    }
  }

  expect reversal_in(accesses) is not none
}

test "the search keeps its place through long columns that it has no need to look at" {
  rows = each(5000, 20_000)
  shrink = each(0, 1)
  accesses = by_columns(rows, 5, (row, column) => {
    last = rows - 1 - shrink * column
    walk: List<Access> = if row <= last { [load(0, cell(row, column))] } else { [] }
    walk + if row == last { [store(1, 64)] } else { [] }
  })

  // If each column ends a row sooner, the swap runs their last iterations in the opposite order.
  recording = scanned(accesses)
  expect (first_reversal(recording, Body.find(recording, 0, inner_swap)) is none) == (shrink == 0)
}

test "the first reversal is the one that looking at every byte finds" (seed: u64) {
  set_time_limit(120s)
  var rng = random.new(seed)
  recording = scanned(programs.random_calls(edit rng))
  for body in plain.bodies(recording) {
    found = first_reversal(recording, body).map(one => (one.id, one.address, one.overtakes_write))
    expect found == plain.first_reversal(recording, body)
  }
}

// Compares every pair of a random routine's accesses. Returns whether the swap really reverses one.
fn check_routine(seed: u64) -> Bool {
  var rng = random.new(seed)
  (routine, walker) = random_routine(edit rng)
  is_unconditional = routine.statements.all(statement => statement.when is :always)
  events = routine.run()
  found = reversal_in(accesses_of(events), walker)
  reverses = reverses_in(events, routine_swap)
  if reverses {
    expect found is not none
  } else {
    expect found is none or (not is_unconditional and found?.is_certain == false)
  }

  reverses
}

test "no reversal is missed, and none is made up in unconditional code" (seed: u64) {
  set_time_limit(120s)
  _ = check_routine(seed)
}

test "the random routines include plenty of safe and unsafe ones" {
  set_time_limit(120s)
  expect 60
    < List.filled_by(300, seed => check_routine(u64(seed))).count(reverses => reverses)
    < 240
}

// The memory that it takes to find that a swap is safe. Instruction 0 is the walker, and is first.
fn bytes_to_check(accesses: [Access]) -> Int {
  recording = record(accesses)
  body = Body.find(recording, 0, inner_swap)
  sim.bytes_allocated(() => { expect first_reversal(recording, body) is none })
}

test "a mask takes about as much memory as the doubles beside it" {
  (one_in, is_read) = (each(1, 50), each(false, true))
  accesses = by_columns(64, 64, (row, column) => {
    flag = 900_000 + 64 * row + column
    var made: List<Access> = [
      load(0, cell(row - 1, column, 800)),
      access(1, :modify, cell(row, column, 800)),
    ]
    if is_read { made.push(access(2, :load, flag - 64, 1)) }
    if (row + 64 * column) % one_in == 0 { made.push(access(3, :store, flag, 1)) }
    made
  })

  without_mask = bytes_to_check(accesses.filter(one => one.instruction.size == 8))
  expect bytes_to_check(accesses) < without_mask * 500 / 185
}

test "checking two arrays takes no more memory than checking each, whatever their items' sizes" {
  set_time_limit(120s)
  (first, second) = (each(2, 4, 8, 16), each(1, 2, 4, 8))
  if second >= first { return }

  // The second array comes after all of the first, or their rows take turns.
  (pitch, offset) = each((1024, 65_536), (2048, 1024))
  [one, other] = [(first, 0), (second, offset)].map(((size, base)) => {
    by_columns(32, 64, (row, column) => {
      address = 1_048_576 + base + pitch * row + size * column
      [access(2 * base, :load, address - pitch, size), access(2 * base + 1, :store, address, size)]
    })
  }) else panic("there are two")

  both = List.filled_by(one.size / 2, at => one[2 * at..][..2] + other[2 * at..][..2]).join([])
  expect bytes_to_check(both) <= bytes_to_check(one) + bytes_to_check(other)
}

test "using part of every item takes no more memory than the parts alone" {
  size = each(1, 4)
  accesses = by_columns(64, 64, (row, column) => {
    part_of_it = cell(row, column, 800) + 4
    [
      access(0, :load, part_of_it - 800, size),
      access(1, :store, part_of_it, size),
      store(2, cell(row, column, 800)),
    ]
  })

  parts_alone = bytes_to_check(accesses.filter(one => one.instruction.size == size))
  expect bytes_to_check(accesses) < parts_alone * 11 / 10
}
