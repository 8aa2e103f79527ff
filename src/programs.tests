// Small programs for the other tests to draw at random, and to run as they are or rewritten.
import random
import ./helpers { access, offset }
import ./trace { Access, ByteCount, Kind }

// Each end is a constant, and a factor for the variable of the loop that it `follows`.
pub data Range { from: (Int, Int) = (0, 0), to: (Int, Int), follows: Int = 0 }

pub fn up_to(count: Int) -> Range { Range { to: (count, 0) } }

pub fn Range.is_fixed(self) -> Bool { @from.1 == 0 and @to.1 == 0 }
pub fn Range.moves_both_ends(self) -> Bool { @from.1 != 0 and @to.1 != 0 }

fn Range.at(self, outer: [Int]) -> (Int, Int) {
  value = outer.get(@follows) else 0
  (@from.0 + @from.1 * value, @to.0 + @to.1 * value)
}

// Code is in the innermost loop, or at the top or the bottom of the loop with that number.
pub type Where = inside | top(Int) | bottom(Int)

pub type When =
  | always
  | twice
  | skips_passes  // It's left out of every third pass of its loop.
  | rarely        // At random, in one iteration in ten.
  | sometimes     // In three in ten, and whenever a run begins with the second variable at 3.

// Its PC is its position in the program.
pub data Statement {
  place: Where = :inside,
  when: When = :always,
  kind: Kind,
  size: ByteCount = 8,
  base: Int,
  strides: List<Int>,
  scatter: Int? = none,  // If given, its innermost index is a random number below this.
}

// With `has_edge_rows`, the code at the top and the bottom is a branch for a row of its own.
pub data Program {
  ranges: List<Range>,
  statements: List<Statement>,
  has_edge_rows: Bool = false,
  seed: u64 = 0,  // For what its statements do at random.
}

// An access, and the values of the source's variables when it was made.
pub data Event { access: Access, point: List<Int> }

pub fn accesses_of(events: [Event]) -> List<Access> { events.map(event => event.access) }

// Returns the values of the variables in each iteration.
pub fn Program.points(self) -> List<List<Int>> {
  var all: List<List<Int>> = [[]]
  for range in @ranges {
    all = all.flat_map(outer => {
      (from, to) = range.at(outer)
      List.filled_by(to - from, at => outer + [from + at])
    })
  }

  all
}

pub fn Program.run(self) -> List<Event> { @run_as(point => copy point, at => at + 1) }

// Runs the program with new loops, whose variables `key` gives. Code at the top or the bottom of an
// old loop goes inside as many of the new ones as `home` says.
pub fn Program.run_as(self, key: fn([Int]) -> List<Int>, home: fn(Int) -> Int) -> List<Event> {
  points = @points().map(point => (key(point), point)).sorted_by(one => one.0[..])
  var events = List<Event>(), rng = random.new(@seed)
  for number, (variables, own) in points {
    for pc, statement in @statements {
      (step, at) = match statement.place {
        :inside => (0, 0)
        :top(at) => (-1, at)
        :bottom(at) => (1, at)
      }

      // It runs only if the iteration before, or the one after, is in another pass of its loop.
      if step != 0
          and points.get(number + step) is some((others, _))
          and others[..home(at)] == variables[..home(at)] {
        continue
      }

      times = match statement.when {
        :always => 1
        :twice => 2
        :skips_passes => Int(own[at] % 3 != 1)
        :rarely => Int(rng.chance(0.1))
        :sometimes => Int(rng.chance(0.3) or (own[1] == 3 and @begins_a_run(own)))
      }

      var point = copy own
      if @has_edge_rows { point[point.size - 1] += step }
      address = statement.address(point, edit rng)
      events.grow_by(times, Event {
        access: access(pc, statement.kind, address, statement.size),
        point,
      })
    }
  }

  events
}

fn Program.begins_a_run(self, point: [Int]) -> Bool {
  point.last() == @ranges[@ranges.size - 1].at(point).0
}

fn Statement.address(self, point: [Int], edit rng: random.Rng) -> Int {
  count = @scatter else return @base + offset(@strides, point)
  @base + offset(@strides, point[..point.size - 1] + [rng.below(count)])
}

// Whether running the events in the order of their keys reverses a write and another access to the
// same byte. It compares every pair that's in one word of memory.
pub fn reverses(events: [Event], key: fn([Int]) -> List<Int>) -> Bool {
  var earlier = Map<u64, List<(List<Int>, Access)>>()
  for event in events {
    (time, mine) = (key(event.point), event.access)
    for word in mine.address / 8..end_of(mine).ceil_div(8) {
      edit others = earlier.get_or_insert(word, [])
      if others.any(((then, theirs)) => then > time and clash(mine, theirs)) { return true }
      others.push((time, mine))
    }
  }

  false
}

fn end_of(one: Access) -> u64 { one.address + u64(one.instruction.size) }

fn clash(a: Access, b: Access) -> Bool {
  a.address < end_of(b)
    and b.address < end_of(a)
    and (a.instruction.kind is not :load or b.instruction.kind is not :load)
}

// The same for the loops in that order, outermost first.
pub fn reverses_in(events: [Event], loops: [Int]) -> Bool {
  reverses(events, point => loops.map(at => point[at]))
}

// In these, every variable stays below this, unless both ends of its range move.
const size = 7

// How a loop's range follows the variable of a loop further out, as a constant and a factor.
table Ends   | from: (Int, Int) | to: (Int, Int) {
  fixed      | (0, 0)           | (size, 0)
  rising     | (0, 1)           | (size, 0)
  shortening | (0, 0)           | (size, -1)
  growing    | (0, 0)           | (1, 1)
  falling    | (size - 1, -1)   | (size, 0)
  narrowing  | (0, 1)           | (2 * size, -1)
  widening   | (size - 1, -1)   | (size, 1)
  lopsided   | (0, 2)           | (3 * size, -1)
}

fn Ends.range(self, follows: Int) -> Range { Range { from: @from, to: @to, follows } }

// Some loops that copy within an array. Each has one of its indexes, and the innermost doesn't have
// the last.
pub fn random_copies(edit rng: random.Rng) -> Program {
  depth = [2, 3, 3, 3, 4][rng.below(5)]
  var ranges: List<Range> = [up_to(size)]
  for at in 1..depth {
    follows = rng.below(at)
    may_follow = not ranges[follows].moves_both_ends()
    ranges.push(
      if may_follow { Ends.all[rng.below(Ends.all.size)].range(follows) } else { up_to(size) }
    )
  }

  var strides = copy [8, 328, 10_504, 336_136][..depth]
  while strides[depth - 1] == 8 or rng.chance(0.5) { rng.shuffle(edit strides) }
  if strides[0] == 8 and rng.chance(0.5) { strides[1..].sort_by(stride => -stride) }

  beside = List.filled_by(3, _ => offset(strides, strides.map(_ => rng.between(-1, 1))))
  var statements: List<Statement> = [
    Statement { kind: :load, base: 10_000_000 + beside[0] * rng.below(2), strides },
    Statement { kind: :store, base: 10_000_000, strides },
  ]

  // This code is in the loops that move, and uses the same array.
  for shift in beside[1..] {
    if rng.chance(0.6) { continue }
    at = rng.between(strides.find(8) else panic("it's the first"), depth - 2)
    edge = Statement {
      place: if rng.chance(0.5) { :top(at) } else { :bottom(at) },
      kind: Kind.all[rng.below(3)],
      base: 10_000_000 + shift,
      strides,
      when: if rng.chance(0.2) { :skips_passes } else { :always },
    }

    statements.insert(if edge.place is :top(_) { 0 } else { statements.size }, edge)
  }

  Program { ranges, statements, has_edge_rows: rng.chance(0.7) }
}

// The loops of a routine are over frames, columns, planes and rows, and this is their swap.
pub const routine_swap: List<Int> = [0, 3, 2, 1]

fn random_neighbor(
  edit rng: random.Rng,
  place: Where = :inside,
  when: When = :always,
) -> Statement {
  (per_row, per_column) = [(800, 8), (800, 8), (800, 8), (8, 800), (0, 8), (800, 0)][rng.below(6)]
  Statement {
    place,
    when,
    kind: [Kind.load, Kind.load, Kind.store, Kind.modify][rng.below(4)],
    size: [8, 8, 4, 16][rng.below(4)],
    base: 100_000 + 50_000 * rng.below(3) + 800 * rng.between(-1, 1) + 4 * rng.between(-2, 2),
    strides: [0, per_column, 8000, per_row],
  }
}

// Returns a routine whose accesses often overlap, and the PC of one that goes down columns.
pub fn random_routine(edit rng: random.Rng) -> (Program, Int) {
  var statements = List.filled_by(rng.between(1, 4), _ => {
    random_neighbor(edit rng, when: if rng.chance(0.2) { :sometimes } else { :always })
  })

  if rng.chance(0.3) { statements.insert(0, random_neighbor(edit rng, :top(2))) }

  walker = rng.between(Int(statements[0].place is :top(_)), statements.size)
  statements.insert(walker, Statement { ..random_neighbor(edit rng), strides: [0, 8, 8000, 800] })
  if rng.chance(0.3) { statements.push(random_neighbor(edit rng, :bottom(2))) }

  shapes: List<Range> = [
    up_to(8),
    Range { to: (1, 1), follows: 1 },
    Range { from: (0, 1), to: (8, 0), follows: 1 },
    Range { to: (8, -1), follows: 1 },
    Range { from: (7, -1), to: (8, 0), follows: 1 },
  ]

  rows = shapes[rng.below(5)]
  (frames, planes) = [(1, 1), (2, 1), (5, 1), (1, 4)][rng.below(4)]
  ranges: List<Range> = [up_to(frames), up_to(8), up_to(planes), rows]
  (Program { ranges, statements, seed: u64(rng.below(1 << 50)) }, walker)
}

// A few calls of loops over columns, planes and rows, among other accesses by the same
// instructions.
pub fn random_calls(edit rng: random.Rng) -> List<Access> {
  (rows, columns) = (rng.between(4, [9, 70, 200][rng.below(3)]), rng.between(4, 12))
  (pitch, width) = ([1024, 2000, 512, 96, -1024, 1032][rng.below(6)], [8, 8, 4][rng.below(3)])
  is_tidy = rng.chance(0.6)
  odds = if is_tidy { 0.03 } else { 0.3 }
  timings: List<(Where, When)> = [
    (:inside, :always),
    (:inside, :twice),
    (:top(1), :always),
    (:bottom(1), :always),
    (:inside, :rarely),
  ]

  var statements = List.filled_by(rng.between(1, 4), _ => {
    (per_row, per_column) = if rng.chance(odds) {
      [(width, pitch), (0, width), (pitch, 0), (0, 0), (64, width)][rng.below(5)]
    } else {
      (pitch, width)
    }

    (place, when) = timings[if rng.chance(odds) { rng.below(5) } else { 0 }]
    Statement {
      place,
      when,
      kind: Kind.all[rng.below(3)],
      size: if rng.chance(odds) { [1, 12, 16, 130][rng.below(4)] } else { ByteCount(width) },
      base: (4 + rng.below(3)) * 1_048_576
        + if rng.chance(odds) { pitch - rng.below(9) } else { 0 },
      strides: [per_column, 300 * pitch, per_row],
      scatter: if rng.chance(odds / 3.0) { rows } else { none },
    }
  })

  (shape, planes, drift) = (rng.below(6), [1, 1, 4][rng.below(3)], [0, 0, 40][rng.below(3)])
  triangles: List<Range> = [
    Range { from: (0, 1), to: (rows + 12, 0) },
    Range { to: (rows, 1) },
    Range { from: (12, -1), to: (rows + 12, 0) },
  ]

  ranges: List<Range> = [up_to(columns), up_to(planes), triangles.get(shape) else up_to(rows)]
  var accesses = List<Access>()
  for _ in 0..[1, 2, 4][rng.below(3)] {
    if rng.chance(odds) {
      pc = rng.below(statements.size)
      for at in 0..rng.below(9) { accesses.push(access(pc, statements[pc].kind, 8 * at, 8)) }
    }

    accesses.append(
      accesses_of(Program { ranges, statements, seed: u64(rng.below(1 << 50)) }.run())
    )
    for edit statement in statements { statement.base += drift }
  }

  if rng.chance(odds) { accesses.truncate(rng.below(accesses.size + 1)) }
  accesses
}
