// Draws programs, and carries out the advice on their own loops, as a user would.
import random
import ./advice { Advice }
import ./body { Body }
import ./cache { Geometry }
import ./estimate
import ./helpers { cell, load, offset, record, store, tiny }
import ./plain { misses_of }
import ./programs {
  Event, Program, Statement, accesses_of, random_copies, random_routine, reverses, reverses_in,
  routine_swap,
}
import ./selection { PcRange }
import ./sequence { Id }
import ./tiles { Tiling }
import ./trace { Access }
import ./walks { Arrangement, Order, Plan }

// Returns the verdict on the swap, if the loops were recovered and are column-wise.
fn follow_advice(program: Program) -> advice.Verdict? {
  events = program.run()
  recording = record(accesses_of(events))
  Advice { walk, verdict, best, .. } = try advice.for_every_walk(recording, tiny, :best)
    .first_where(
      one => one.walkers.any(
        id => program.statements[recording.streams[id].instruction.pc].place is :inside
      )
    )
  if walk.largest.loops.size != program.ranges.size {
    expect verdict is not :swap and best is :not_found
    return none
  }

  if verdict is :swap { expect not reverses_in(events, walk.loops_in(:swap)) }
  :found(choice) = best else return verdict
  match choice.candidate {
    :order(order) => { expect not reverses_in(events, walk.loops_in(order)) }
    :tiles(side) => {
      expect not reverses(events, point => plain.in_tiles(point, walk.reach, side))
    }
  }

  verdict
}

test "doing as the advice says never changes a program's results" (seed: u64) {
  set_time_limit(120s)
  var rng = random.new(seed)
  for _ in 0..10 { _ = follow_advice(random_copies(edit rng)) }
}

test "many of the programs are told to swap, and many aren't" {
  set_time_limit(120s)
  var rng = random.new(1)
  verdicts = List.filled_by(600, _ => random_copies(edit rng)).filter_map(follow_advice)
  expect 100 < verdicts.count(verdict => verdict is :swap) < verdicts.size - 100
}

// Code at the top or the bottom of a loop, with an array of its own.
fn random_edge(edit rng: random.Rng, depth: Int, number: Int) -> Statement {
  at = rng.below(depth - 1)
  Statement {
    place: if rng.chance(0.5) { :top(at) } else { :bottom(at) },
    kind: :load,
    base: 20_000_000 + 100_000 * number,
    strides: List.filled_by(depth, loop_at => if loop_at > at {
      0
    } else {
      [0, 8, 64, 512][rng.below(4)]
    }),
  }
}

// Where a statement comes in the source.
fn line_of(statement: Statement, depth: Int) -> Int {
  match statement.place {
    :top(at) => at - depth
    :inside => 0
    :bottom(at) => depth - at
  }
}

// Returns false if the program's own loops weren't recovered.
fn check_estimates(edit rng: random.Rng) -> Bool {
  var program = Program { ..random_copies(edit rng), has_edge_rows: false }
  depth = program.ranges.size
  program.statements.retain(statement => statement.place is :inside)
  inside = record(accesses_of(program.run()))
  walk = walks.find(inside.streams[0].addresses) else return false
  if walk.largest.loops.size != depth or not walk.open_pairs.is_empty() { return false }

  // What's further out than the loops that may move isn't counted.
  plan = Plan { reach: walk.reach, order: :second }
  fixed = depth - plan.depth(walk.largest)
  edges = List.filled_by(3, number => random_edge(edit rng, depth, number))
  program.statements.append(
    edges.filter(edge => edge.place is :top(at) | :bottom(at) and at >= fixed)
  )
  program.statements.sort_by(statement => line_of(statement, depth))

  recording = record(accesses_of(program.run()))
  walker =
    program.statements.find_where(statement => statement.place is :inside) else panic("it's there")
  second = Body.find(recording, Id(walker), plan)

  var moving = List.filled_by(depth - fixed, at => at)
  rng.shuffle(edit moving)
  listed = Order.listed(Arrangement(moving))
  loops = walk.loops_in(listed)
  reordered = program.run_as(
    point => loops.map(at => point[at]),
    edge => (loops.find_last_where(at => at <= edge) else panic("it has every loop")) + 1,
  )

  expect estimate.misses_after(recording, second.in_order(listed), tiny)
    == misses_of(accesses_of(reordered))

  (side, outer) = (rng.between(2, 4), depth - 1 - walk.reach)
  tiled = program.run_as(
    point => plain.in_tiles(point, walk.reach, side),
    edge => if edge < outer { edge + 1 } else { depth + 1 },
  )

  tiling = Tiling.new(recording, second, side)
  expect estimate.misses_after(recording, second, tiny, tiling, rng.below(200))
    == misses_of(accesses_of(tiled))
  true
}

test "the estimate is what the program gives when it's rewritten in any order or tiles" (
  seed: u64,
) {
  set_time_limit(120s)
  var rng = random.new(seed)
  while not check_estimates(edit rng) {}
}

test "where the addresses settle each end, the program's own loops are found as a walk" (
  seed: u64,
) {
  set_time_limit(120s)
  var rng = random.new(seed)
  for _ in 0..10 {
    program = random_copies(edit rng)
    strides = program.statements[0].strides

    // Each range follows a loop along its row. Two that follow the same one move both their ends.
    is_settled = every at, range in program.ranges {
      range.is_fixed()
        or (strides[range.follows] < strides[at]
          and (range.moves_both_ends()
            or program.ranges.count(
              other => not other.is_fixed() and other.follows == range.follows
            ) == 1))
    }

    if not is_settled { continue }

    accesses = program.points().map(point => load(0, offset(strides, point)))
    folded = record(accesses).streams[0].addresses

    // A pyramid this small may have too few whole triangles to be one formula.
    is_pyramid = program.ranges.any(range => {
      not range.is_fixed() and not program.ranges[range.follows].is_fixed()
    })

    if is_pyramid and folded.pieces.size > 1 { continue }

    walk = walks.find(folded) else panic("it goes down columns")
    expect walk.accesses == accesses.size
    expect walk.largest.loops.map(found => Int(found.stride)) == strides
  }
}

// Even the shortest columns don't fit in this.
const four_lines = Geometry { kibibytes: 1, ways: 1, line_bytes: 256 }

// Returns whether the swap really reverses something.
fn check_verdict(seed: u64) -> Bool {
  var rng = random.new(seed)
  (routine, walker) = random_routine(edit rng)
  events = routine.run()
  if not reverses_in(events, routine_swap) { return false }

  // The advice that names the walker may have been worked out for another.
  recording = record(accesses_of(events))
  all = advice.for_every_walk(recording, four_lines)
  [named] = all.filter(one => one.walkers.any(id => recording.streams[id].instruction.pc == walker))
    else panic("each walker is advised once")
  expect named.verdict is :reverses(_)
  true
}

test "a swap that really reverses something is withheld for that reason" (seed: u64) {
  set_time_limit(120s)
  _ = check_verdict(seed)
}

test "that's so for plenty of the random routines" {
  set_time_limit(120s)
  expect List.filled_by(300, seed => check_verdict(u64(seed))).count(reversed => reversed) > 60
}

test "selecting some instructions changes no advice, and hides no reversal" (
  seed: u64,
  ends: (u8, u8),
) {
  set_time_limit(120s)
  var rng = random.new(seed)
  (routine, walker) = random_routine(edit rng)
  events = routine.run()
  recording = record(accesses_of(events))
  (low, count) = (u64(ends.0 % 5), 1 + u64(ends.1 % 3))
  expected = advice.for_every_walk(recording, four_lines, :best).filter_map(one => {
    walkers = one.walkers.filter(id => low <= recording.streams[id].instruction.pc < low + count)
    walk = try walks.find(recording.streams[try walkers.first()].addresses)
    Advice { ..one, walkers, walk }
  })

  found = advice.for_every_walk(recording, four_lines, :best, PcRange { low, high: low + count })
  expect found == expected
  if reverses_in(events, routine_swap) {
    for one in found {
      is_named = one.walkers.any(id => recording.streams[id].instruction.pc == walker)
      expect not is_named or (one.verdict is :reverses(_) and one.best is :not_found)
    }
  }
}

fn advice_on(events: [Event]) -> List<Advice> {
  recording = record(accesses_of(events))
  advice.for_every_walk(recording, four_lines)
}

fn suggests_a_swap(events: [Event]) -> Bool { advice_on(events).any(one => one.verdict is :swap) }

// Ways to index an array that make two loops look like others.
type Indexing = direct | repeating | mirrored | with_gaps | from_the_diagonal

fn Indexing.address(self, row: Int, column: Int) -> Int {
  match self {
    :direct => cell(row, column, 800)
    :repeating => cell(row, column % 4, 800)
    :mirrored => cell(row, min(column, 15 - column), 800)
    :with_gaps => cell(row, column + column / 4, 800)
    :from_the_diagonal => cell(row - column, column, 800)
  }
}

// Two loops that copy within an array and read another. Either one is indexed directly.
fn routine_of(
  indexing: Indexing,
  is_copy_direct: Bool,
  down: Int,
  back: Int,
  is_triangle: Bool,
) -> List<Event> {
  (copied, other) = if is_copy_direct {
    (Indexing.direct, indexing)
  } else {
    (indexing, Indexing.direct)
  }

  var events = List<Event>()
  for column in 0..16 {
    for row in (if is_triangle { column } else { 0 })..20 {
      address = copied.address(row, column)
      accesses = [
        load(0, 50_000 + other.address(row, column)),
        load(1, address + 800 * down - 8 * back),
        store(2, address),
      ]

      for one in accesses { events.push(Event { access: one, point: [column, row] }) }
    }
  }

  events
}

test "no instruction's view of two loops gets an unsafe swap of them suggested" {
  set_time_limit(120s)
  (down, back) = (each(-1, 0, 1), each(0, 1, 4, 8))
  events = routine_of(each(Indexing.all), each(false, true), down, back, each(false, true))
  if reverses_in(events, [1, 0]) { expect not suggests_a_swap(events) }
}

// The columns of one stretch of a loop.
fn stretch(first: Int, step: Int, count: Int) -> List<Int> {
  List.filled_by(count, at => first + step * at)
}

test "a loop that goes over an array in two stretches is never swapped unsafely" {
  set_time_limit(120s)
  going = stretch(8, each(1, -1), 5)
  coming = stretch(each(2..15), each(1, -1), each(4, 5, 6))
  if coming[0] == going[0] { return }  // That's what a second call looks like.

  down = each(1, -1)
  var events = List<Event>()
  for x, column in going + coming {
    for y in 0..20 {
      accesses = [load(1, cell(down * (y + 1), column, 800)), store(2, cell(down * y, column, 800))]
      for one in accesses { events.push(Event { access: one, point: [x, y] }) }
    }
  }

  if reverses_in(events, [1, 0]) { expect not suggests_a_swap(events) }
}

// The values of a loop that leaves out one after every 4, and perhaps more after every 16.
fn skipping(levels: Int) -> List<Int> {
  List.filled_by([16, 16, 64][levels], at => [at, at + at / 4, at + at / 4 + at / 16][levels])
}

// What the loops read before they copy. It's indexed by how many columns they've done.
type Lookup = nothing | per_module | per_pair_of_modules | packed

// Calls of two loops that copy within an array, each over its own columns and a new array.
fn copies(calls: [List<Int>], rows: [Int], down: Int, back: Int, lookup: Lookup) -> List<Event> {
  var events = List<Event>()
  for call, columns in calls {
    for done, x in columns {
      for y in rows {
        address = 1_000_000 * (call + 1) + cell(y, x, 800)
        var accesses: List<Access> = [load(1, address + 800 * down - 8 * back), store(2, address)]
        if lookup is not :nothing {
          accesses.insert(0, load(0, cell(y, done % [1, 4, 8, 64][Int(lookup)], 800)))
        }

        for one in accesses { events.push(Event { access: one, point: [call, x, y] }) }
      }
    }
  }

  events
}

test "two loops with regular gaps are told to swap just if that's safe" (seed: u64) {
  set_time_limit(120s)
  var rng = random.new(seed)
  calls = List.filled_by(rng.between(1, 2), _ => skipping(rng.below(3)))
  (down, back) = ([0, 1, -1, 4, -4, 5][rng.below(6)], [0, 1, -1, 5, -5, 21][rng.below(6)])
  lookup = Lookup.all[rng.below(4)]
  events = copies(calls, skipping(rng.below(2)), down, back, lookup)
  if reverses_in(events, [0, 2, 1]) {
    expect not suggests_a_swap(events)
  } else if down * back <= 0 and down.abs() != 4 and lookup is :nothing {
    // The printed swap is safe too, so only the gain can be against it.
    [one] = advice_on(events) else panic("there's one nest")
    expect (one.verdict is :swap) == (10 * one.estimate.after <= 9 * one.estimate.before)
  }
}
