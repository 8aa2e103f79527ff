import random
import ./hazards
import ./helpers { access, by_columns, load, nest_of, offset, points, record, store, tiny }
import ./loops { variable_name }
import ./plain
import ./programs { Program, Range, Statement, accesses_of, reverses, up_to }
import ./trace { Access, Kind }

fn walk_in(recording: Recording) -> Walk {
  walks.find(recording.streams[0].addresses) else panic("it's column-wise")
}

fn Candidate.name(self, walk: Walk) -> Text {
  match self {
    :order(order) => walk.loops_in(order).map(at => variable_name(at)).join("")
    :tiles(side) => "{side}"
  }
}

fn tried_for(accesses: [Access]) -> Text {
  walk = walk_in(record(accesses))
  candidates(walk).map(one => one.name(walk)).join(" ")
}

test "the candidates are the second order, the swap, the others alphabetically, and tiles" {
  (strides, orders) = each(
    (copy [8, 9000][..], "ji"),
    (copy [0, 8, 9000][..], "ikj"),
    (copy [40, 8, 9000][..], "kij ikj jik jki kji"),
    (copy [0, 8, 90_000, 9000][..], "iklj ilkj ijlk ikjl iljk"),
    (copy [1000, 200, 40, 8, 9000][..], "mijkl ijkml"),
    (
      copy [200, 40, 8, 9000][..],
      "lijk ijlk ikjl iklj iljk ilkj jikl jilk jkil jkli jlik jlki "
        + "kijl kilj kjil kjli klij klji likj ljik ljki lkij lkji",
    ),
  )

  expect tried_for(nest_of(strides)) == "{orders} 8 16 32 64"
}

test "the other orders are left out if the number of loops that may move differs between calls" {
  first = nest_of([40, 8, 9000])
  expect tried_for(first + nest_of([8, 5000], 1_000_000)) == "kij ikj 8 16 32 64"
  expect tried_for(first + nest_of([48, 8, 5000], 1_000_000)) == tried_for(first)
}

// Takes each candidate's misses out of 1000, and whether it's safe. Returns the chosen one's index.
fn chosen_from(all: [(Int, Bool)]) -> Int? {
  tried = List.filled_by(all.size, at => {
    estimate = Estimate { accesses: 1000, before: 1000, after: all[at].0 }
    Choice { candidate: :tiles(at + 1), estimate }
  })

  choice = try choose(tried, candidate => candidate is :tiles(number) and all[number - 1].1)
  tried.find(choice)
}

test "a choice saves a tenth, and is the first within 1.1 times the fewest that's safe" {
  expect chosen_from([]) is none
  expect chosen_from([(901, true), (100, false)]) is none
  expect chosen_from([(901, true), (900, true)]) == 1
  expect chosen_from([(110, true), (100, true)]) == 0
  expect chosen_from([(111, true), (110, true), (100, true)]) == 1
  expect chosen_from([(120, true), (110, true), (100, false)]) == 0
  expect chosen_from([(105, false), (100, false), (100, true), (100, true)]) == 2
}

test "a transpose gets the smallest tiles that use whole lines" {
  size = each(8, 4, 2, 1)
  recording = record(by_columns(256, 256, (row, column) => {
    read = access(1, :load, 2112 * row + size * column, size)
    [read, access(2, :store, 1_048_576 + 2112 * column + size * row, size)]
  }))

  geometry = Geometry { kibibytes: 8, ways: 8, line_bytes: 64 }
  choice = find(recording, 0, walk_in(recording), geometry) else panic("tiles gain")
  expect choice.candidate == :tiles(64 / size) and choice.estimate.after == 2 * 1024 * size
}

test "with conditional code and stray accesses, each order is judged as a plain replay judges it" (
  seed: u64,
) {
  set_time_limit(120s)
  var rng = random.new(seed)
  recording = record(programs.random_calls(edit rng))
  walker = plain.bodies(recording).first()?.members[0].id else return
  walk = walks.find(recording.streams[walker].addresses) else panic("it's column-wise")
  second = Body.find(recording, walker, Plan { reach: walk.reach, order: :second })
  (all, pieces) = (candidates(walk), [1 << 16, rng.between(1, 200)][rng.below(2)])
  match all[rng.below(all.size)] {
    :order(order) => {
      body = second.in_order(order)
      expect estimate.misses_after(recording, body, tiny) == plain.misses(recording, body, tiny).1
      expect hazards.first_reversal(recording, body)?.id == plain.first_reversal(recording, body)?.0
    }
    :tiles(side) => {
      expect estimate.misses_after(
        recording,
        second,
        tiny,
        Tiling.new(recording, second, side),
        pieces,
      ) == plain.misses_in_tiles(recording, second, tiny, side)
    }
  }
}

// The rest of this file really runs random loops in every order that's allowed.

// The first `fixed` loops stay where they are.
type Routine { program: Program, fixed: Int, reach: Int }

fn random_routine(edit rng: random.Rng) -> Routine {
  // The walker's strides, the loops' counts, how many are fixed, and the swap's reach.
  var strides: List<Int> = [8, 328], counts: List<Int> = [rng.between(9, 20), rng.between(9, 40)]
  var fixed = 0, reach = 1
  match rng.below(5) {
    0 => {}
    1 => (strides, counts, fixed) = ([0, 8, 328], [4, 9, 18], 1)
    2 => (strides, counts) = ([80, 8, 328], [4, 9, 18])
    3 => (strides, counts, reach) = ([8, 9000, 328], [12, 5, 9], 2)
    else => (strides, counts, reach) = ([40, 8, 9000, 328], [4, 4, 4, 5], 2)
  }

  var statements: List<Statement> = [Statement { kind: :load, base: 100_000, strides }]
  for number in 1..rng.between(2, 3) {
    var own = copy strides
    if rng.chance(0.7) { rng.shuffle(edit own) }
    if rng.chance(0.3) { own[rng.below(own.size)] = 0 }
    shift = offset(strides, strides.map(_ => rng.between(-1, 1)))
    base = if rng.chance(0.2) { 100_000 + shift } else { 100_000 * (number + 1) }
    statements.push(Statement { kind: Kind.all[rng.below(3)], base, strides: own })
  }

  var ranges = counts.map(up_to)
  if counts.size == 2 and counts[1] >= counts[0] and rng.chance(0.5) {
    ranges[1] = Range { ..ranges[1], from: (0, 1) }
  }

  Routine { program: Program { ranges, statements }, fixed, reach }
}

// Takes the variables of new loops, and returns none if they reverse a write and another access.
fn Routine.misses_if_safe(self, key: fn([Int]) -> List<Int>) -> Int? {
  if reverses(@program.run(), key) { return none }
  plain.misses_of(accesses_of(@program.run_as(key, _ => panic("all of its code is inside"))))
}

// Returns the name of the choice, and the misses before and after it.
fn Routine.plain_choice(self) -> (Text, Int, Int)? {
  count = @program.ranges.size
  all = List.filled_by(count, at => at)
  outer = count - 1 - @reach
  var swap = copy all
  swap.swap(outer, count - 1)
  orders = [all[..@fixed] + all[outer + 1..] + all[@fixed..outer + 1], swap]
    + points(all.map(_ => count))
      .filter(one => one.sorted() == all and one[..@fixed] == all[..@fixed])

  var tried = orders.map(order => {
    name = order.map(at => variable_name(at)).join("")
    (name, @misses_if_safe(point => order.map(at => point[at])))
  })

  if tried[0].1 is none { return none }
  for side in [8, 16, 32, 64] {
    misses = @misses_if_safe(point => plain.in_tiles(point, @reach, side))
    expect misses is not none
    tried.push(("{side}", misses))
  }

  before = try @misses_if_safe(point => copy point)
  kept =
    tried.filter_map(((name, after)) => (name, try after)).filter(one => 10 * one.1 <= 9 * before)
  fewest = try kept.map(one => one.1).min()
  (name, after) = try kept.first_where(one => 10 * one.1 <= 11 * fewest)
  (name, before, after)
}

// Returns the name of the choice.
fn check_routine(seed: u64) -> Text {
  var rng = random.new(seed)
  routine = random_routine(edit rng)
  recording = record(accesses_of(routine.program.run()))
  walk = walk_in(recording)
  found = find(recording, 0, walk, tiny).map(choice => {
    (choice.candidate.name(walk), choice.estimate.before, choice.estimate.after)
  })

  expect found == routine.plain_choice()
  found?.0 else "nothing"
}

test "the choice is what really running every candidate gives" (seed: u64) {
  set_time_limit(120s)
  _ = check_routine(seed)
}

test "the random routines include every kind of choice" {
  set_time_limit(120s)
  names = Set.of(List.filled_by(120, seed => check_routine(u64(seed))))
  for name in ["nothing", "ji", "ikj", "kij", "jki", "kji", "jik", "8"] { expect names.has(name) }

  expect names.count(name => name.size == 4) > 3
}

// Three loops that copy within an array. Only a short `outer_stride` goes along the row.
fn copies(base: Int, outer_stride: Int, rows: Int, source: Int) -> List<Access> {
  points([4, 4, rows]).flat_map(point => {
    address = base + offset([outer_stride, 8, 328], point)
    [load(1, address + source), store(2, address)]
  })
}

test "the order that's printed is safe in a call where its outer loop doesn't go along the row" {
  // In the order k, i, j, a frame that reads a later row of the one before would read it too soon.
  (outer_stride, source, expected) = each(
    (90_000, 328 - 90_000, "ikj"),
    (90_000, -90_000, "kij"),
    (0, 328, "kij"),  // This loop only calls the routine again, so it stays where it is.
  )

  recording = record(copies(100_000, 40, 60, 0) + copies(1_000_000, outer_stride, 20, source))
  walk = walk_in(recording)
  expect walk.second_depths == [3, 2]
  expect find(recording, 0, walk, tiny).map(choice => choice.candidate.name(walk)) == expected
}
