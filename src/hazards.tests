import random
import sim
import ./advice
import ./cache { Geometry }
import ./helpers { access, by_columns, cell, inner_swap, load, record, scanned, store }
import ./plain
import ./programs { Event, accesses_of, random_routine, reverses_in, routine_swap }
import ./selection { PcRange }
import ./trace { Access }

fn reversal_in(accesses: [Access], walker_pc: Int = 0) -> Reversal? {
  recording = record(accesses)
  walker =
    recording.streams.find_where(stream => stream.instruction.pc == walker_pc) else panic("it ran")
  walk = walks.find(recording.streams[walker].addresses) else panic("it's column-wise")
  first_reversal(recording, Body.find(recording, Id(walker), Plan { reach: walk.reach }))
}

test "a stencil can be swapped unless it reads along the other diagonal" {
  (down, right) = (each(-1, 0, 1), each(-1, 0, 1))
  accesses = by_columns(6, 6, (row, column) => {
    [load(1, cell(row + down, column + right)), store(0, cell(row, column))]
  })

  expect (reversal_in(accesses) is not none) == (down * right < 0)
}

test "a sum for each column can be swapped, but not one total" {
  sums = by_columns(6, 6, (row, column) => {
    start: List<Access> = if row == 0 { [store(2, 8 * column)] } else { [] }
    start + [load(0, cell(row, column)), access(1, :modify, 8 * column)]
  })

  expect reversal_in(sums) is none

  total = by_columns(6, 6, (row, column) => [load(0, cell(row, column)), access(1, :modify, 64)])
  expect reversal_in(total)
    == Reversal { id: 1, address: 64, overtakes_write: true, is_certain: true }
}

test "one shared byte is enough" {
  offset = each(-8, -7, 0, 1)
  accesses = by_columns(6, 6, (row, column) => {
    // This is 5000 only at the top of the second column, which the swap moves ahead of the first.
    written = 5000 + 99 * (row + 6 * (column - 1))
    [load(0, cell(row, column)), load(1, 5000 + offset), access(2, :store, written, 1)]
  })

  expect (reversal_in(accesses) is not none) == (-8 < offset <= 0)
}

test "a conditional write could belong to the next iteration" {
  accesses = by_columns(6, 6, (row, column) => {
    fixed: List<Access> = if (row + column) % 4 == 0 { [store(1, cell(row, column))] } else { [] }
    [load(0, cell(row, column))] + fixed
  })

  expect reversal_in(accesses)?.is_certain == false
}

test "an update in place is safe, unless one row runs into the next" {
  size = each(8, 9)
  accesses = by_columns(6, 6, (row, column) => [access(0, :modify, 48 * row + 8 * column, size)])
  expect (reversal_in(accesses) is none) == (size == 8)
}

test "a write that falls an iteration behind between calls isn't taken for an update in place" {
  call = by_columns(6, 6, (row, column) => [load(0, cell(row, column))])
  writes = call.map(one => store(1, Int(one.address))).repeat(3)
  var accesses = List<Access>(), written = 0
  for at, one in call.repeat(3) {
    accesses.push(one)
    for _ in 0..if at == 35 { 0 } else if at == 71 { 2 } else { 1 } {
      accesses.push(writes[written])
      written += 1
    }
  }

  expect reversal_in(accesses) is not none
}

test "the search keeps its place through long columns that it has no need to look at" {
  rows = each(5000, 20_000)
  shrink = each(0, 1)
  accesses = by_columns(rows, 5, (row, column) => {
    last = rows - 1 - shrink * column
    walk: List<Access> = if row <= last { [load(0, cell(row, column))] } else { [] }
    walk + if row == last { [store(1, 64)] } else { [] }
  })

  // If each column ends a row sooner, the swap runs their last iterations in the opposite order.
  recording = scanned(accesses)
  expect (first_reversal(recording, Body.find(recording, 0, inner_swap)) is none) == (shrink == 0)
}

test "the first reversal is the one that looking at every byte finds" (seed: u64) {
  set_time_limit(120s)
  var rng = random.new(seed)
  recording = scanned(programs.random_calls(edit rng))
  for body in plain.bodies(recording) {
    found = first_reversal(recording, body).map(one => (one.id, one.address, one.overtakes_write))
    expect found == plain.first_reversal(recording, body)
  }
}

// The rest of this file runs random loop nests in both orders, and compares every pair of accesses.

// The advice that names the walker may have been worked out for another walker.
fn verdict_on(accesses: [Access], walker_pc: Int) -> advice.Verdict {
  recording = record(accesses)
  all = advice.for_every_walk(recording, Geometry { kibibytes: 1, ways: 1, line_bytes: 256 })
  [named] = all.filter(
    one => one.walkers.any(id => recording.streams[id].instruction.pc == walker_pc)
  ) else panic("each walker is advised once")
  named.verdict
}

// Returns whether the swap really reverses something.
fn check_routine(seed: u64) -> Bool {
  var rng = random.new(seed)
  (routine, walker) = random_routine(edit rng)
  is_unconditional = routine.statements.all(statement => statement.when is :always)
  events = routine.run()
  accesses = accesses_of(events)
  found = reversal_in(accesses, walker)
  reverses = reverses_in(events, routine_swap)
  if reverses {
    expect found is not none
    expect verdict_on(accesses, walker) is :reverses(_)
  } else {
    expect found is none or (not is_unconditional and found?.is_certain == false)
  }

  reverses
}

test "no reversal is missed, and none is made up in unconditional code" (seed: u64) {
  set_time_limit(120s)
  _ = check_routine(seed)
}

test "the random routines include plenty of safe and unsafe ones" {
  set_time_limit(120s)
  expect 60
    < List.filled_by(300, seed => check_routine(u64(seed))).count(reverses => reverses)
    < 240
}

test "selecting some instructions changes no advice, and hides no reversal" (
  seed: u64,
  ends: (u8, u8),
) {
  set_time_limit(120s)
  var rng = random.new(seed)
  (routine, walker) = random_routine(edit rng)
  events = routine.run()
  recording = record(accesses_of(events))
  (low, count) = (u64(ends.0 % 5), 1 + u64(ends.1 % 3))
  geometry = Geometry { kibibytes: 1, ways: 1, line_bytes: 256 }
  expected = advice.for_every_walk(recording, geometry, :best).filter_map(one => {
    walkers = one.walkers.filter(id => low <= recording.streams[id].instruction.pc < low + count)
    walk = try walks.find(recording.streams[try walkers.first()].addresses)
    advice.Advice { ..one, walkers, walk }
  })

  found = advice.for_every_walk(recording, geometry, :best, PcRange { low, high: low + count })
  expect found == expected
  if reverses_in(events, routine_swap) {
    for one in found {
      is_named = one.walkers.any(id => recording.streams[id].instruction.pc == walker)
      expect not is_named or (one.verdict is :reverses(_) and one.best is :not_found)
    }
  }
}

fn advice_on(events: [Event]) -> List<advice.Advice> {
  recording = record(accesses_of(events))
  advice.for_every_walk(recording, Geometry { kibibytes: 1, ways: 1, line_bytes: 256 })
}

fn suggests_a_swap(events: [Event]) -> Bool { advice_on(events).any(one => one.verdict is :swap) }

// Ways to index an array that make two loops look like others.
type Indexing = direct | repeating | mirrored | with_gaps | from_the_diagonal

fn Indexing.address(self, row: Int, column: Int) -> Int {
  match self {
    :direct => cell(row, column, 800)
    :repeating => cell(row, column % 4, 800)
    :mirrored => cell(row, min(column, 15 - column), 800)
    :with_gaps => cell(row, column + column / 4, 800)
    :from_the_diagonal => cell(row - column, column, 800)
  }
}

// Two loops that copy within an array and read another. Either one is indexed directly.
fn routine_of(
  indexing: Indexing,
  is_copy_direct: Bool,
  down: Int,
  back: Int,
  is_triangle: Bool,
) -> List<Event> {
  (copied, other) = if is_copy_direct {
    (Indexing.direct, indexing)
  } else {
    (indexing, Indexing.direct)
  }

  var events = List<Event>()
  for column in 0..16 {
    for row in (if is_triangle { column } else { 0 })..20 {
      address = copied.address(row, column)
      accesses = [
        load(0, 50_000 + other.address(row, column)),
        load(1, address + 800 * down - 8 * back),
        store(2, address),
      ]

      for one in accesses { events.push(Event { access: one, point: [column, row] }) }
    }
  }

  events
}

test "no instruction's view of two loops gets an unsafe swap of them suggested" {
  set_time_limit(120s)
  (down, back) = (each(-1, 0, 1), each(0, 1, 4, 8))
  events = routine_of(each(Indexing.all), each(false, true), down, back, each(false, true))
  if reverses_in(events, [1, 0]) { expect not suggests_a_swap(events) }
}

// The columns of one stretch of a loop.
fn stretch(first: Int, step: Int, count: Int) -> List<Int> {
  List.filled_by(count, at => first + step * at)
}

test "a loop that goes over an array in two stretches is never swapped unsafely" {
  set_time_limit(120s)
  going = stretch(8, each(1, -1), 5)
  coming = stretch(each(2..15), each(1, -1), each(4, 5, 6))
  if coming[0] == going[0] { return }  // That's what a second call looks like.

  down = each(1, -1)
  var events = List<Event>()
  for x, column in going + coming {
    for y in 0..20 {
      accesses = [load(1, cell(down * (y + 1), column, 800)), store(2, cell(down * y, column, 800))]
      for one in accesses { events.push(Event { access: one, point: [x, y] }) }
    }
  }

  if reverses_in(events, [1, 0]) { expect not suggests_a_swap(events) }
}

// The values of a loop that leaves out one after every 4, and perhaps more after every 16.
fn skipping(levels: Int) -> List<Int> {
  List.filled_by([16, 16, 64][levels], at => [at, at + at / 4, at + at / 4 + at / 16][levels])
}

// What the loops read before they copy. It's indexed by how many columns they've done.
type Lookup = nothing | per_module | per_pair_of_modules | packed

// Calls of two loops that copy within an array, each over its own columns and a new array.
fn copies(calls: [List<Int>], rows: [Int], down: Int, back: Int, lookup: Lookup) -> List<Event> {
  var events = List<Event>()
  for call, columns in calls {
    for done, x in columns {
      for y in rows {
        address = 1_000_000 * (call + 1) + cell(y, x, 800)
        var accesses: List<Access> = [load(1, address + 800 * down - 8 * back), store(2, address)]
        if lookup is not :nothing {
          accesses.insert(0, load(0, cell(y, done % [1, 4, 8, 64][Int(lookup)], 800)))
        }

        for one in accesses { events.push(Event { access: one, point: [call, x, y] }) }
      }
    }
  }

  events
}

test "two loops with regular gaps are told to swap just if that's safe" (seed: u64) {
  set_time_limit(120s)
  var rng = random.new(seed)
  calls = List.filled_by(rng.between(1, 2), _ => skipping(rng.below(3)))
  (down, back) = ([0, 1, -1, 4, -4, 5][rng.below(6)], [0, 1, -1, 5, -5, 21][rng.below(6)])
  lookup = Lookup.all[rng.below(4)]
  events = copies(calls, skipping(rng.below(2)), down, back, lookup)
  if reverses_in(events, [0, 2, 1]) {
    expect not suggests_a_swap(events)
  } else if down * back <= 0 and down.abs() != 4 and lookup is :nothing {
    // The printed swap is safe too, so only the gain can be against it.
    [one] = advice_on(events) else panic("there's one nest")
    expect (one.verdict is :swap) == (10 * one.estimate.after <= 9 * one.estimate.before)
  }
}

// The memory that it takes to find that a swap is safe. Instruction 0 is the walker, and is first.
fn bytes_to_check(accesses: [Access]) -> Int {
  recording = record(accesses)
  body = Body.find(recording, 0, inner_swap)
  sim.bytes_allocated(() => { expect first_reversal(recording, body) is none })
}

test "a mask takes about as much memory as the doubles beside it" {
  (one_in, is_read) = (each(1, 50), each(false, true))
  accesses = by_columns(64, 64, (row, column) => {
    flag = 900_000 + 64 * row + column
    var made: List<Access> = [
      load(0, cell(row - 1, column, 800)),
      access(1, :modify, cell(row, column, 800)),
    ]
    if is_read { made.push(access(2, :load, flag - 64, 1)) }
    if (row + 64 * column) % one_in == 0 { made.push(access(3, :store, flag, 1)) }
    made
  })

  without_mask = bytes_to_check(accesses.filter(one => one.instruction.size == 8))
  expect bytes_to_check(accesses) < without_mask * 500 / 185
}

test "checking two arrays takes no more memory than checking each, whatever their items' sizes" {
  set_time_limit(120s)
  (first, second) = (each(2, 4, 8, 16), each(1, 2, 4, 8))
  if second >= first { return }

  // The second array comes after all of the first, or their rows take turns.
  (pitch, offset) = each((1024, 65_536), (2048, 1024))
  [one, other] = [(first, 0), (second, offset)].map(((size, base)) => {
    by_columns(32, 64, (row, column) => {
      address = 1_048_576 + base + pitch * row + size * column
      [access(2 * base, :load, address - pitch, size), access(2 * base + 1, :store, address, size)]
    })
  }) else panic("there are two")

  both = List.filled_by(one.size / 2, at => one[2 * at..][..2] + other[2 * at..][..2]).join([])
  expect bytes_to_check(both) <= bytes_to_check(one) + bytes_to_check(other)
}

test "using part of every item takes no more memory than the parts alone" {
  size = each(1, 4)
  accesses = by_columns(64, 64, (row, column) => {
    part_of_it = cell(row, column, 800) + 4
    [
      access(0, :load, part_of_it - 800, size),
      access(1, :store, part_of_it, size),
      store(2, cell(row, column, 800)),
    ]
  })

  parts_alone = bytes_to_check(accesses.filter(one => one.instruction.size == size))
  expect bytes_to_check(accesses) < parts_alone * 11 / 10
}
