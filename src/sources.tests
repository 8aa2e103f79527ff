// Draws programs, and carries out the advice on their own loops, as a user would.
import random
import ./advice { Advice }
import ./cache { Geometry }
import ./helpers { access, offset, record }
import ./plain
import ./trace { Access, Kind }

const tiny = Geometry { kibibytes: 1, ways: 2, line_bytes: 64 }

// Every variable stays below this.
const size = 7

// How a loop's range follows the variable of a loop further out.
table Ends   | from: (Int, Int) | to: (Int, Int) {
  fixed      | (0, 0)           | (size, 0)
  rising     | (0, 1)           | (size, 0)
  shortening | (0, 0)           | (size, -1)
  growing    | (0, 0)           | (1, 1)
  falling    | (size - 1, -1)   | (size, 0)
}

type Range { ends: Ends = :fixed, follows: Int = 0 }

fn Range.at(self, outer: [Int]) -> (Int, Int) {
  (from, to, value) = (@ends.from, @ends.to, outer.get(@follows) else 0)
  (from.0 + from.1 * value, to.0 + to.1 * value)
}

type Statement { kind: Kind, base: Int, strides: List<Int> }

type Program { ranges: List<Range>, body: List<Statement> }

// An access, and the values of the source's variables when it was made.
type Event { access: Access, point: List<Int> }

// Some loops that copy within an array. Each has one of its indexes, and the innermost doesn't have
// the last.
fn random_program(edit rng: random.Rng) -> Program {
  depth = [2, 3, 3, 3, 4][rng.below(5)]
  ranges = List.filled_by(depth, at => {
    if at == 0 { return Range {} }
    Range { ends: Ends.all[rng.below(Ends.all.size)], follows: rng.below(at) }
  })

  var strides = copy [8, 328, 5256, 84_104][..depth]
  while strides[depth - 1] == 8 or rng.chance(0.5) { rng.shuffle(edit strides) }
  if strides[0] == 8 and rng.chance(0.5) { strides[1..].sort_by(stride => -stride) }

  near = 1_000_000 + offset(strides, strides.map(_ => rng.between(-1, 1)))
  body: List<Statement> = [
    Statement { kind: :load, base: near, strides },
    Statement { kind: :store, base: 1_000_000, strides },
  ]

  Program { ranges, body }
}

fn Program.run(self, point: [Int], edit events: List<Event>) {
  range = @ranges.get(point.size) else {
    for pc, statement in @body {
      address = statement.base + offset(statement.strides, point)
      events.push(Event { access: access(pc, statement.kind, address), point })
    }

    return
  }

  (from, to) = range.at(point)
  for value in from..to { @run(point + [value], edit events) }
}

// Whether running the events in the order of their keys reverses a write and another access.
fn reverses(events: [Event], key: fn([Int]) -> List<Int>) -> Bool {
  var earlier = Map<u64, List<(List<Int>, Bool)>>()
  for event in events {
    (time, is_write) = (key(event.point), event.access.instruction.kind is not :load)
    edit others = earlier.get_or_insert(event.access.address, [])
    if others.any(((then, wrote)) => then > time and (wrote or is_write)) { return true }
    others.push((time, is_write))
  }

  false
}

fn reverses_in(events: [Event], loops: [Int]) -> Bool {
  reverses(events, point => loops.map(at => point[at]))
}

// Returns the verdict on the swap, if the loops were recovered and are column-wise.
fn follow_advice(program: Program) -> advice.Verdict? {
  var events = List<Event>()
  program.run([], edit events)

  recording = record(events.map(event => event.access))
  Advice { walk, verdict, best, .. } = try advice.for_every_walk(recording, tiny, :best).first()
  if walk.largest.loops.size != program.ranges.size {
    expect verdict is not :swap and best is :not_found
    return none
  }

  if verdict is :swap { expect not reverses_in(events, walk.loops_in(:swap)) }
  :found(choice) = best else return verdict
  match choice.candidate {
    :order(order) => { expect not reverses_in(events, walk.loops_in(order)) }
    :tiles(side) => {
      expect not reverses(events, point => plain.in_tiles(point, walk.reach, side))
    }
  }

  verdict
}

test "doing as the advice says never changes a program's results" (seed: u64) {
  set_time_limit(120s)
  var rng = random.new(seed)
  for _ in 0..10 { _ = follow_advice(random_program(edit rng)) }
}

test "many of the programs are told to swap, and many aren't" {
  set_time_limit(120s)
  var rng = random.new(1)
  verdicts = List.filled_by(600, _ => random_program(edit rng)).filter_map(follow_advice)
  expect 100 < verdicts.count(verdict => verdict is :swap) < verdicts.size - 100
}
