// Builds traces for the other tests.
import random
import ./batch { Gatherer }
import ./body { Body }
import ./cache { Geometry }
import ./folded { Repeats }
import ./formula { moved }
import ./leftovers { Leftovers }
import ./recording { Recorder, Recording }
import ./scanner
import ./sequence { Id }
import ./strips { Slot }
import ./trace { Access, ByteCount, DamagedLine, Instruction, Kind }
import ./walks { Plan }

// The swap of the two innermost loops.
pub const inner_swap = Plan { reach: 1 }

// These have 16 lines, so that small loops don't fit.
pub const tiny = Geometry { kibibytes: 1, ways: 2, line_bytes: 64 }
pub const tiny_four_way = Geometry { ..tiny, ways: 4 }

// The address of a double in an array whose rows are `pitch` bytes apart.
pub fn cell(row: Int, column: Int, pitch: Int = 320) -> Int { 64_000 + pitch * row + 8 * column }

pub fn access(pc: Int, kind: Kind, address: Int, size: ByteCount = 8) -> Access {
  Access { instruction: Instruction { pc: u64(pc), kind, size }, address: u64(address) }
}

pub fn load(pc: Int, address: Int) -> Access { access(pc, :load, address) }
pub fn store(pc: Int, address: Int) -> Access { access(pc, :store, address) }

// The trace of `for column in 0..columns { for row in 0..rows { body(row, column) } }`.
pub fn by_columns(rows: Int, columns: Int, body: fn(Int, Int) -> List<Access>) -> List<Access> {
  var accesses = List<Access>()
  for column in 0..columns {
    for row in 0..rows { accesses.append(body(row, column)) }
  }

  accesses
}

// `for x in 0..columns { top(x); for y in 0..rows { inside(y, x) }; bottom(x) }`
pub fn with_edges(
  rows: Int,
  columns: Int,
  top: fn(Int) -> List<Access>,
  inside: fn(Int, Int) -> Access,
  bottom: fn(Int) -> List<Access>,
) -> List<Access> {
  List
    .filled_by(columns, x => top(x) + List.filled_by(rows, y => inside(y, x)) + bottom(x))
    .join([])
}

// Whether a cell is in a square of 12, or in one of its four triangles.
pub fn in_shape(shape: Int, row: Int, column: Int) -> Bool {
  [true, row <= column, row >= column, row + column < 12, row + column >= 11][shape]
}

// Every value of the variables of loops with these counts, in order.
pub fn points(counts: [Int]) -> List<List<Int>> {
  var all: List<List<Int>> = [[]]
  for count in counts {
    all = all.flat_map(outer => List.filled_by(count, at => outer + [at]))
  }

  all
}

pub fn offset(strides: [Int], point: [Int]) -> Int {
  List.filled_by(point.size, at => strides[at] * point[at]).sum()
}

// Loops of four passes, with these strides.
pub fn nest_of(strides: [Int], base: Int = 0) -> List<Access> {
  points(strides.map(_ => 4)).map(point => load(1, base + offset(strides, point)))
}

pub fn record(accesses: [Access], min_repeats: Repeats = 4, batch_size: Int = 20_000) -> Recording {
  var recorder = Recorder.new(min_repeats)
  for some_accesses in accesses.chunks(batch_size) {
    var gatherer = Gatherer.new()
    for each_access in some_accesses { gatherer.add(each_access) }
    recorder.add(gatherer.finish())
  }

  recorder.finish()
}

// The same by way of the accesses' text, which is how whole loops get into the sequence.
pub fn scanned(accesses: [Access]) -> Recording {
  var recorder = Recorder.new(4)
  for some_accesses in accesses.chunks(6000) {
    recorder.add(scanner.scan(trace_text(some_accesses)).batch)
  }

  recorder.finish()
}

pub fn replayed(recording: Recording, ids: [Id]) -> List<Access> {
  var accesses = List<Access>()
  recording.replay(ids, (index, address) => {
    accesses.push(Access { instruction: recording.streams[ids[index]].instruction, address })
  })

  accesses
}

// Returns each access in the strips of a body's loops.
pub fn in_strips(recording: Recording, body: Body) -> List<(Id, u64, Slot)> {
  var found = List<(Id, u64, Slot)>()
  strips.replay(recording, body, strip => {
    for pass in 0..strip.passes {
      later = pass * strip.step
      for lane in strip.lanes {
        Slot { earliest, latest, sweep } = lane.slot
        slot = Slot { earliest: earliest + later, latest: latest + later, sweep }
        found.push((lane.id, moved(lane.address, lane.stride, pass), slot))
      }
    }
  })

  found
}

pub fn listed(leftovers: Leftovers) -> List<u64> {
  List.filled_by(leftovers.size(), at => leftovers.get(at))
}

// Reads a trace in the plainest way, a line at a time.
pub fn plain_accesses(text: [u8]) -> List<Access> {
  var accesses = List<Access>(), latest: u64? = none, number = 0
  lines = text.split('\n').list()
  for line in lines[..lines.size - 1] {
    number += 1
    match trace.parse_line(line) catch problem { fail DamagedLine { number, problem } } {
      :access(found) => accesses.push(found)
      :instruction(pc) => latest = pc
      :operand(found) => {
        pc = latest else fail DamagedLine { number, problem: :no_instruction }
        accesses.push(Access { ..found, instruction: Instruction { ..found.instruction, pc } })
      }
      :comment => {}
    }
  }

  if not lines[lines.size - 1].is_empty() {
    fail DamagedLine { number: lines.size, problem: :cut_off }
  }

  accesses
}

pub fn trace_text(accesses: [Access]) -> Text { accesses.map(one => one.line()).join("") }

// A line of a loop, whose address goes between `before` and `after`. `noise` is how often it jumps.
type LoopLine { before: Text, address: u64, stride: u64, noise: F64, width: Int, after: Text }

fn random_line(edit rng: random.Rng, is_valgrind: Bool) -> LoopLine {
  pc = [0x401130, 0x401134, 0xa, 0x7f00_0040_1130][rng.below(4)] + rng.below(3)
  size = [8, 8, 8, 4, 1, 16, 65_535][rng.below(7)]
  (kind, is_odd) = (rng.below(3), rng.chance(0.1))
  (before, after) = if is_valgrind {
    skipped = "I  00401100,12\n".repeat(rng.below(3))
    owner = if is_odd { "" } else { "{skipped}I  {pc.hex(8)},3\n" }
    ("{owner} {["L", "S", "M"][kind]} ", ",{size}\n")
  } else if is_odd {
    ("# R 10\n 0x{pc.hex(1)}:\t{["R", "W", "M"][kind]} 0x", ["\n", " 2 \r\n"][rng.below(2)])
  } else {
    ("{pc.hex(1)} {["R", "W", "M"][kind]} ", " {size}\n")
  }

  // Most of these are just below a number with more digits.
  starts: [u64; 6] = [0, 0xff_f000, 0x40_4040, 0xffff_fe00, 0x1f_feff_fd00, u64.wrap(-70_000)]
  LoopLine {
    before,
    address: starts[rng.below(6)],
    stride: u64.wrap([0, 8, 8, 8, 64, 2000, -8][rng.below(7)]),
    noise: [0.0, 0.0, 0.02, 1.0][rng.below(4)],
    width: if is_valgrind { 8 } else { [1, 1, 1, 16, 20][rng.below(5)] },
    after,
  }
}

// The text of a few loops, in either notation or both. Some have a byte or two changed.
pub fn random_trace(edit rng: random.Rng) -> List<u8> {
  var text = List<u8>()
  if rng.chance(0.9) { text.extend("I  5,1\n") }

  share = [0.0, 1.0, 0.5][rng.below(3)]
  for _ in 0..rng.between(1, 3) {
    body = List.filled_by(rng.between(1, 4), _ => random_line(edit rng, rng.chance(share)))
    between_rows = ["", "I  00401200,2\n", "40 W 10 8\n"][rng.below(3)]
    row_size = rng.between(2, 1 << rng.between(2, 8))
    for pass in 0..rng.below(1 << rng.between(5, 9)) {
      for line in body {
        jump = if rng.chance(line.noise) { 8 * rng.below(4096) } else { 0 }
        address = line.address +% line.stride *% u64(pass) +% u64(jump)
        text.extend("{line.before}{address.hex(line.width)}{line.after}")
      }

      if pass % row_size == 0 { text.extend(between_rows) }
    }
  }

  for _ in 0..rng.below(3) {
    if text.is_empty() { break }
    changes = "09afAFgG/:`@xI \n\r,\u{10}\u{19}".bytes
    at = rng.below(text.size)
    text[at] = if rng.chance(0.1) { u8(rng.below(256)) } else { changes[rng.below(changes.size)] }
  }

  if rng.chance(0.2) { _ = text.pop() }
  text
}
