// Draws programs, and carries out the advice on their own loops, as a user would.
import random
import ./advice { Advice }
import ./body { Body }
import ./helpers { access, offset, record, tiny }
import ./plain
import ./tiles { Tiling }
import ./trace { Access, Kind }
import ./walks { Arrangement, Order, Plan }
import ./sequence { Id }
import ./estimate

// Every variable stays below this, unless both ends of its range move.
const size = 7

// How a loop's range follows the variable of a loop further out, as a constant and a factor.
table Ends   | from: (Int, Int) | to: (Int, Int) {
  fixed      | (0, 0)           | (size, 0)
  rising     | (0, 1)           | (size, 0)
  shortening | (0, 0)           | (size, -1)
  growing    | (0, 0)           | (1, 1)
  falling    | (size - 1, -1)   | (size, 0)
  narrowing  | (0, 1)           | (2 * size, -1)
  widening   | (size - 1, -1)   | (size, 1)
  lopsided   | (0, 2)           | (3 * size, -1)
}

fn Ends.are_both_moving(self) -> Bool { @from.1 != 0 and @to.1 != 0 }

type Range { ends: Ends = :fixed, follows: Int = 0 }

fn Range.at(self, outer: [Int]) -> (Int, Int) {
  (from, to, value) = (@ends.from, @ends.to, outer.get(@follows) else 0)
  (from.0 + from.1 * value, to.0 + to.1 * value)
}

// Code is in the innermost loop, or at the top or the bottom of the loop with that number.
type Where = inside | top(Int) | bottom(Int)

type Statement {
  place: Where = :inside,
  kind: Kind,
  base: Int,
  strides: List<Int>,
  is_conditional: Bool = false,
}

// With `has_edge_rows`, the code at the top and the bottom is a branch for a row of its own.
type Program { ranges: List<Range>, statements: List<Statement>, has_edge_rows: Bool = false }

// An access, and the values of the source's variables when it was made.
type Event { access: Access, point: List<Int> }

// Some loops that copy within an array. Each has one of its indexes, and the innermost doesn't have
// the last.
fn random_program(edit rng: random.Rng) -> Program {
  depth = [2, 3, 3, 3, 4][rng.below(5)]
  var ranges: List<Range> = [Range {}]
  for at in 1..depth {
    follows = rng.below(at)
    may_follow = not ranges[follows].ends.are_both_moving()
    ranges.push(
      if may_follow {
        Range { ends: Ends.all[rng.below(Ends.all.size)], follows }
      } else {
        Range {}
      }
    )
  }

  var strides = copy [8, 328, 10_504, 336_136][..depth]
  while strides[depth - 1] == 8 or rng.chance(0.5) { rng.shuffle(edit strides) }
  if strides[0] == 8 and rng.chance(0.5) { strides[1..].sort_by(stride => -stride) }

  beside = List.filled_by(3, _ => offset(strides, strides.map(_ => rng.between(-1, 1))))
  var statements: List<Statement> = [
    Statement { kind: :load, base: 10_000_000 + beside[0] * rng.below(2), strides },
    Statement { kind: :store, base: 10_000_000, strides },
  ]

  // This code is in the loops that move, and uses the same array.
  for shift in beside[1..] {
    if rng.chance(0.6) { continue }
    at = rng.between(strides.find(8) else panic("it's the first"), depth - 2)
    edge = Statement {
      place: if rng.chance(0.5) { :top(at) } else { :bottom(at) },
      kind: Kind.all[rng.below(3)],
      base: 10_000_000 + shift,
      strides,
      is_conditional: rng.chance(0.2),
    }

    statements.insert(if edge.place is :top(_) { 0 } else { statements.size }, edge)
  }

  Program { ranges, statements, has_edge_rows: rng.chance(0.7) }
}

// Returns the values of the variables in each iteration.
fn Program.points(self) -> List<List<Int>> {
  var all: List<List<Int>> = [[]]
  for range in @ranges {
    all = all.flat_map(outer => {
      (from, to) = range.at(outer)
      List.filled_by(to - from, at => outer + [from + at])
    })
  }

  all
}

fn Program.is_inside(self, pc: u64) -> Bool { @statements[pc].place is :inside }

fn Program.run(self) -> List<Event> { @run_as(point => copy point, at => at + 1) }

// Runs the program with new loops, whose variables `key` gives. Code at the top or the bottom of an
// old loop goes inside as many of the new ones as `home` says.
fn Program.run_as(self, key: fn([Int]) -> List<Int>, home: fn(Int) -> Int) -> List<Event> {
  points = @points().map(point => (key(point), point)).sorted_by(one => one.0[..])
  var events = List<Event>()
  for number, (variables, own) in points {
    for pc, statement in @statements {
      (step, at) = match statement.place {
        :inside => (0, 0)
        :top(at) => (-1, at)
        :bottom(at) => (1, at)
      }

      // It runs only if the iteration before, or the one after, is in another pass of its loop.
      if step != 0
          and points.get(number + step) is some((others, _))
          and others[..home(at)] == variables[..home(at)] {
        continue
      }

      if statement.is_conditional and own[at] % 3 == 1 { continue }

      var point = copy own
      if @has_edge_rows { point[point.size - 1] += step }
      address = statement.base + offset(statement.strides, point)
      events.push(Event { access: access(pc, statement.kind, address), point })
    }
  }

  events
}

// Whether running the events in the order of their keys reverses a write and another access.
fn reverses(events: [Event], key: fn([Int]) -> List<Int>) -> Bool {
  var earlier = Map<u64, List<(List<Int>, Bool)>>()
  for event in events {
    (time, is_write) = (key(event.point), event.access.instruction.kind is not :load)
    edit others = earlier.get_or_insert(event.access.address, [])
    if others.any(((then, wrote)) => then > time and (wrote or is_write)) { return true }
    others.push((time, is_write))
  }

  false
}

fn reverses_in(events: [Event], loops: [Int]) -> Bool {
  reverses(events, point => loops.map(at => point[at]))
}

// Returns the verdict on the swap, if the loops were recovered and are column-wise.
fn follow_advice(program: Program) -> advice.Verdict? {
  events = program.run()
  recording = record(events.map(event => event.access))
  Advice { walk, verdict, best, .. } = try advice.for_every_walk(recording, tiny, :best)
    .first_where(
      one => one.walkers.any(id => program.is_inside(recording.streams[id].instruction.pc))
    )
  if walk.largest.loops.size != program.ranges.size {
    expect verdict is not :swap and best is :not_found
    return none
  }

  if verdict is :swap { expect not reverses_in(events, walk.loops_in(:swap)) }
  :found(choice) = best else return verdict
  match choice.candidate {
    :order(order) => { expect not reverses_in(events, walk.loops_in(order)) }
    :tiles(side) => {
      expect not reverses(events, point => plain.in_tiles(point, walk.reach, side))
    }
  }

  verdict
}

test "doing as the advice says never changes a program's results" (seed: u64) {
  set_time_limit(120s)
  var rng = random.new(seed)
  for _ in 0..10 { _ = follow_advice(random_program(edit rng)) }
}

test "many of the programs are told to swap, and many aren't" {
  set_time_limit(120s)
  var rng = random.new(1)
  verdicts = List.filled_by(600, _ => random_program(edit rng)).filter_map(follow_advice)
  expect 100 < verdicts.count(verdict => verdict is :swap) < verdicts.size - 100
}

// Code at the top or the bottom of a loop, with an array of its own.
fn random_edge(edit rng: random.Rng, depth: Int, number: Int) -> Statement {
  at = rng.below(depth - 1)
  Statement {
    place: if rng.chance(0.5) { :top(at) } else { :bottom(at) },
    kind: :load,
    base: 20_000_000 + 100_000 * number,
    strides: List.filled_by(depth, loop_at => if loop_at > at {
      0
    } else {
      [0, 8, 64, 512][rng.below(4)]
    }),
  }
}

// Where a statement comes in the source.
fn Statement.line(self) -> Int {
  match @place {
    :top(at) => at - size
    :inside => 0
    :bottom(at) => size - at
  }
}

// Returns false if the program's own loops weren't recovered.
fn check_estimates(edit rng: random.Rng) -> Bool {
  var program = Program { ..random_program(edit rng), has_edge_rows: false }
  depth = program.ranges.size
  program.statements.retain(statement => statement.place is :inside)
  inside = record(program.run().map(event => event.access))
  walk = walks.find(inside.streams[0].addresses) else return false
  if walk.largest.loops.size != depth or not walk.open_pairs.is_empty() { return false }

  // What's further out than the loops that may move isn't counted.
  plan = Plan { reach: walk.reach, order: :second }
  fixed = depth - plan.depth(walk.largest)
  edges = List.filled_by(3, number => random_edge(edit rng, depth, number))
  program.statements.append(
    edges.filter(edge => edge.place is :top(at) | :bottom(at) and at >= fixed)
  )
  program.statements.sort_by(statement => statement.line())

  recording = record(program.run().map(event => event.access))
  walker =
    program.statements.find_where(statement => statement.place is :inside) else panic("it's there")
  second = Body.find(recording, Id(walker), plan)

  var moving = List.filled_by(depth - fixed, at => at)
  rng.shuffle(edit moving)
  listed = Order.listed(Arrangement(moving))
  loops = walk.loops_in(listed)
  reordered = program.run_as(
    point => loops.map(at => point[at]),
    edge => (loops.find_last_where(at => at <= edge) else panic("it has every loop")) + 1,
  )

  expect estimate.misses_after(recording, second.in_order(listed), tiny)
    == plain.misses_of(reordered.map(event => event.access))

  (side, outer) = (rng.between(2, 4), depth - 1 - walk.reach)
  tiled = program.run_as(
    point => plain.in_tiles(point, walk.reach, side),
    edge => if edge < outer { edge + 1 } else { depth + 1 },
  )

  tiling = Tiling.new(recording, second, side)
  expect estimate.misses_after(recording, second, tiny, tiling, rng.below(200))
    == plain.misses_of(tiled.map(event => event.access))
  true
}

test "the estimate is what the program gives when it's rewritten in any order or tiles" (
  seed: u64,
) {
  set_time_limit(120s)
  var rng = random.new(seed)
  while not check_estimates(edit rng) {}
}

test "where the addresses settle each end, the program's own loops are found as a walk" (
  seed: u64,
) {
  set_time_limit(120s)
  var rng = random.new(seed)
  for _ in 0..10 {
    program = random_program(edit rng)
    strides = program.statements[0].strides

    // Each range follows a loop along its row. Two that follow the same one move both their ends.
    is_settled = every at, range in program.ranges {
      range.ends is :fixed
        or (strides[range.follows] < strides[at]
          and (range.ends.are_both_moving()
            or program.ranges.count(
              other => other.ends is not :fixed and other.follows == range.follows
            ) == 1))
    }

    if not is_settled { continue }

    accesses = program.points().map(point => access(0, :load, offset(strides, point)))
    folded = record(accesses).streams[0].addresses

    // A pyramid this small may have too few whole triangles to be one formula.
    is_pyramid = program.ranges.any(range => {
      range.ends is not :fixed and program.ranges[range.follows].ends is not :fixed
    })

    if is_pyramid and folded.pieces.size > 1 { continue }

    walk = walks.find(folded) else panic("it goes down columns")
    expect walk.accesses == accesses.size
    expect walk.largest.loops.map(found => Int(found.stride)) == strides
  }
}
