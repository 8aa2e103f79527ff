// Small programs for the other tests to draw at random, and to run as they are or rewritten.
import random
import ./helpers { access, offset }
import ./trace { Access, ByteCount, Kind }

// Each end is a constant, and a factor for the variable of the loop that it `follows`.
pub data Range { from: (Int, Int) = (0, 0), to: (Int, Int), follows: Int = 0 }

pub fn up_to(count: Int) -> Range { Range { to: (count, 0) } }

pub fn Range.is_fixed(self) -> Bool { @from.1 == 0 and @to.1 == 0 }
pub fn Range.moves_both_ends(self) -> Bool { @from.1 != 0 and @to.1 != 0 }

fn Range.at(self, outer: [Int]) -> (Int, Int) {
  value = outer.get(@follows) else 0
  (@from.0 + @from.1 * value, @to.0 + @to.1 * value)
}

// Code is in the innermost loop, or at the top or the bottom of the loop with that number.
pub type Where = inside | top(Int) | bottom(Int)

pub type When =
  | always
  | skips_passes  // It's left out of every third pass of its loop.

// Its PC is its position in the program.
pub data Statement {
  place: Where = :inside,
  when: When = :always,
  kind: Kind,
  size: ByteCount = 8,
  base: Int,
  strides: List<Int>,
}

// With `has_edge_rows`, the code at the top and the bottom is a branch for a row of its own.
pub data Program { ranges: List<Range>, statements: List<Statement>, has_edge_rows: Bool = false }

// An access, and the values of the source's variables when it was made.
pub data Event { access: Access, point: List<Int> }

pub fn accesses_of(events: [Event]) -> List<Access> { events.map(event => event.access) }

// Returns the values of the variables in each iteration.
pub fn Program.points(self) -> List<List<Int>> {
  var all: List<List<Int>> = [[]]
  for range in @ranges {
    all = all.flat_map(outer => {
      (from, to) = range.at(outer)
      List.filled_by(to - from, at => outer + [from + at])
    })
  }

  all
}

pub fn Program.run(self) -> List<Event> { @run_as(point => copy point, at => at + 1) }

// Runs the program with new loops, whose variables `key` gives. Code at the top or the bottom of an
// old loop goes inside as many of the new ones as `home` says.
pub fn Program.run_as(self, key: fn([Int]) -> List<Int>, home: fn(Int) -> Int) -> List<Event> {
  points = @points().map(point => (key(point), point)).sorted_by(one => one.0[..])
  var events = List<Event>()
  for number, (variables, own) in points {
    for pc, statement in @statements {
      (step, at) = match statement.place {
        :inside => (0, 0)
        :top(at) => (-1, at)
        :bottom(at) => (1, at)
      }

      // It runs only if the iteration before, or the one after, is in another pass of its loop.
      if step != 0
          and points.get(number + step) is some((others, _))
          and others[..home(at)] == variables[..home(at)] {
        continue
      }

      if statement.when is :skips_passes and own[at] % 3 == 1 { continue }

      var point = copy own
      if @has_edge_rows { point[point.size - 1] += step }
      address = statement.base + offset(statement.strides, point)
      events.push(Event { access: access(pc, statement.kind, address, statement.size), point })
    }
  }

  events
}

// Whether running the events in the order of their keys reverses a write and another access to the
// same byte. It compares every pair that's in one word of memory.
pub fn reverses(events: [Event], key: fn([Int]) -> List<Int>) -> Bool {
  var earlier = Map<u64, List<(List<Int>, Access)>>()
  for event in events {
    (time, mine) = (key(event.point), event.access)
    for word in mine.address / 8..end_of(mine).ceil_div(8) {
      edit others = earlier.get_or_insert(word, [])
      if others.any(((then, theirs)) => then > time and clash(mine, theirs)) { return true }
      others.push((time, mine))
    }
  }

  false
}

fn end_of(one: Access) -> u64 { one.address + u64(one.instruction.size) }

fn clash(a: Access, b: Access) -> Bool {
  a.address < end_of(b)
    and b.address < end_of(a)
    and (a.instruction.kind is not :load or b.instruction.kind is not :load)
}

// The same for the loops in that order, outermost first.
pub fn reverses_in(events: [Event], loops: [Int]) -> Bool {
  reverses(events, point => loops.map(at => point[at]))
}

// Every variable stays below this, unless both ends of its range move.
const size = 7

// How a loop's range follows the variable of a loop further out, as a constant and a factor.
table Ends   | from: (Int, Int) | to: (Int, Int) {
  fixed      | (0, 0)           | (size, 0)
  rising     | (0, 1)           | (size, 0)
  shortening | (0, 0)           | (size, -1)
  growing    | (0, 0)           | (1, 1)
  falling    | (size - 1, -1)   | (size, 0)
  narrowing  | (0, 1)           | (2 * size, -1)
  widening   | (size - 1, -1)   | (size, 1)
  lopsided   | (0, 2)           | (3 * size, -1)
}

fn Ends.range(self, follows: Int) -> Range { Range { from: @from, to: @to, follows } }

// Some loops that copy within an array. Each has one of its indexes, and the innermost doesn't have
// the last.
pub fn random_copies(edit rng: random.Rng) -> Program {
  depth = [2, 3, 3, 3, 4][rng.below(5)]
  var ranges: List<Range> = [up_to(size)]
  for at in 1..depth {
    follows = rng.below(at)
    may_follow = not ranges[follows].moves_both_ends()
    ranges.push(
      if may_follow { Ends.all[rng.below(Ends.all.size)].range(follows) } else { up_to(size) }
    )
  }

  var strides = copy [8, 328, 10_504, 336_136][..depth]
  while strides[depth - 1] == 8 or rng.chance(0.5) { rng.shuffle(edit strides) }
  if strides[0] == 8 and rng.chance(0.5) { strides[1..].sort_by(stride => -stride) }

  beside = List.filled_by(3, _ => offset(strides, strides.map(_ => rng.between(-1, 1))))
  var statements: List<Statement> = [
    Statement { kind: :load, base: 10_000_000 + beside[0] * rng.below(2), strides },
    Statement { kind: :store, base: 10_000_000, strides },
  ]

  // This code is in the loops that move, and uses the same array.
  for shift in beside[1..] {
    if rng.chance(0.6) { continue }
    at = rng.between(strides.find(8) else panic("it's the first"), depth - 2)
    edge = Statement {
      place: if rng.chance(0.5) { :top(at) } else { :bottom(at) },
      kind: Kind.all[rng.below(3)],
      base: 10_000_000 + shift,
      strides,
      when: if rng.chance(0.2) { :skips_passes } else { :always },
    }

    statements.insert(if edge.place is :top(_) { 0 } else { statements.size }, edge)
  }

  Program { ranges, statements, has_edge_rows: rng.chance(0.7) }
}
