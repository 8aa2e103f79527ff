// Draws programs, and carries out the advice on their own loops, as a user would.
import random
import ./advice { Advice }
import ./body { Body }
import ./helpers { load, offset, record, tiny }
import ./plain { misses_of }
import ./programs { Program, Statement, accesses_of, random_copies, reverses, reverses_in }
import ./tiles { Tiling }
import ./walks { Arrangement, Order, Plan }
import ./sequence { Id }
import ./estimate

// Returns the verdict on the swap, if the loops were recovered and are column-wise.
fn follow_advice(program: Program) -> advice.Verdict? {
  events = program.run()
  recording = record(accesses_of(events))
  Advice { walk, verdict, best, .. } = try advice.for_every_walk(recording, tiny, :best)
    .first_where(
      one => one.walkers.any(
        id => program.statements[recording.streams[id].instruction.pc].place is :inside
      )
    )
  if walk.largest.loops.size != program.ranges.size {
    expect verdict is not :swap and best is :not_found
    return none
  }

  if verdict is :swap { expect not reverses_in(events, walk.loops_in(:swap)) }
  :found(choice) = best else return verdict
  match choice.candidate {
    :order(order) => { expect not reverses_in(events, walk.loops_in(order)) }
    :tiles(side) => {
      expect not reverses(events, point => plain.in_tiles(point, walk.reach, side))
    }
  }

  verdict
}

test "doing as the advice says never changes a program's results" (seed: u64) {
  set_time_limit(120s)
  var rng = random.new(seed)
  for _ in 0..10 { _ = follow_advice(random_copies(edit rng)) }
}

test "many of the programs are told to swap, and many aren't" {
  set_time_limit(120s)
  var rng = random.new(1)
  verdicts = List.filled_by(600, _ => random_copies(edit rng)).filter_map(follow_advice)
  expect 100 < verdicts.count(verdict => verdict is :swap) < verdicts.size - 100
}

// Code at the top or the bottom of a loop, with an array of its own.
fn random_edge(edit rng: random.Rng, depth: Int, number: Int) -> Statement {
  at = rng.below(depth - 1)
  Statement {
    place: if rng.chance(0.5) { :top(at) } else { :bottom(at) },
    kind: :load,
    base: 20_000_000 + 100_000 * number,
    strides: List.filled_by(depth, loop_at => if loop_at > at {
      0
    } else {
      [0, 8, 64, 512][rng.below(4)]
    }),
  }
}

// Where a statement comes in the source.
fn line_of(statement: Statement, depth: Int) -> Int {
  match statement.place {
    :top(at) => at - depth
    :inside => 0
    :bottom(at) => depth - at
  }
}

// Returns false if the program's own loops weren't recovered.
fn check_estimates(edit rng: random.Rng) -> Bool {
  var program = Program { ..random_copies(edit rng), has_edge_rows: false }
  depth = program.ranges.size
  program.statements.retain(statement => statement.place is :inside)
  inside = record(accesses_of(program.run()))
  walk = walks.find(inside.streams[0].addresses) else return false
  if walk.largest.loops.size != depth or not walk.open_pairs.is_empty() { return false }

  // What's further out than the loops that may move isn't counted.
  plan = Plan { reach: walk.reach, order: :second }
  fixed = depth - plan.depth(walk.largest)
  edges = List.filled_by(3, number => random_edge(edit rng, depth, number))
  program.statements.append(
    edges.filter(edge => edge.place is :top(at) | :bottom(at) and at >= fixed)
  )
  program.statements.sort_by(statement => line_of(statement, depth))

  recording = record(accesses_of(program.run()))
  walker =
    program.statements.find_where(statement => statement.place is :inside) else panic("it's there")
  second = Body.find(recording, Id(walker), plan)

  var moving = List.filled_by(depth - fixed, at => at)
  rng.shuffle(edit moving)
  listed = Order.listed(Arrangement(moving))
  loops = walk.loops_in(listed)
  reordered = program.run_as(
    point => loops.map(at => point[at]),
    edge => (loops.find_last_where(at => at <= edge) else panic("it has every loop")) + 1,
  )

  expect estimate.misses_after(recording, second.in_order(listed), tiny)
    == misses_of(accesses_of(reordered))

  (side, outer) = (rng.between(2, 4), depth - 1 - walk.reach)
  tiled = program.run_as(
    point => plain.in_tiles(point, walk.reach, side),
    edge => if edge < outer { edge + 1 } else { depth + 1 },
  )

  tiling = Tiling.new(recording, second, side)
  expect estimate.misses_after(recording, second, tiny, tiling, rng.below(200))
    == misses_of(accesses_of(tiled))
  true
}

test "the estimate is what the program gives when it's rewritten in any order or tiles" (
  seed: u64,
) {
  set_time_limit(120s)
  var rng = random.new(seed)
  while not check_estimates(edit rng) {}
}

test "where the addresses settle each end, the program's own loops are found as a walk" (
  seed: u64,
) {
  set_time_limit(120s)
  var rng = random.new(seed)
  for _ in 0..10 {
    program = random_copies(edit rng)
    strides = program.statements[0].strides

    // Each range follows a loop along its row. Two that follow the same one move both their ends.
    is_settled = every at, range in program.ranges {
      range.is_fixed()
        or (strides[range.follows] < strides[at]
          and (range.moves_both_ends()
            or program.ranges.count(
              other => not other.is_fixed() and other.follows == range.follows
            ) == 1))
    }

    if not is_settled { continue }

    accesses = program.points().map(point => load(0, offset(strides, point)))
    folded = record(accesses).streams[0].addresses

    // A pyramid this small may have too few whole triangles to be one formula.
    is_pyramid = program.ranges.any(range => {
      not range.is_fixed() and not program.ranges[range.follows].is_fixed()
    })

    if is_pyramid and folded.pieces.size > 1 { continue }

    walk = walks.find(folded) else panic("it goes down columns")
    expect walk.accesses == accesses.size
    expect walk.largest.loops.map(found => Int(found.stride)) == strides
  }
}
