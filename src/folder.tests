import random
import ./folded { Expander, Piece, Stretch }
import ./formula { Loop }
import ./helpers { listed, record }
import ./trace { Access, Instruction }

fn fold(addresses: [u64], min_repeats: Repeats = 4) -> Folded {
  var folder = Folder.new(min_repeats)
  for address in addresses { folder.add(address) }
  folder.finish()
}

fn expanded(folded: Folded) -> List<u64> {
  var expander = Expander.new(), addresses = List<u64>()
  for _ in 0..folded.pieces.sum(piece => piece.size()) { addresses.push(expander.next(folded)) }
  addresses
}

fn run(start: u64, stride: Int, count: Int) -> Piece {
  :regular(Formula { first: Run { start, stride: u64.wrap(stride), count } })
}

test "a stride is claimed only after enough repetitions" {
  expect listed(fold([8, 16, 24]).leftovers) == [8, 16, 24]
  expect fold([8, 16, 24, 32]).pieces == [run(8, 8, 4)]
  expect fold([8, 16, 24], min_repeats: 3).pieces == [run(8, 8, 3)]
  expect listed(fold([8, 16, 24, 32], min_repeats: 5).leftovers) == [8, 16, 24, 32]
}

test "irregular addresses are kept apart, in their places" {
  folded = fold([99, 5, 4, 3, 2, 1, 70, 7, 7, 7, 7])
  expect listed(folded.leftovers) == [99, 70]
  expect folded.pieces == [
    :irregular(Stretch { from: 0, to: 1 }),
    run(5, -1, 5),
    :irregular(Stretch { from: 1, to: 2 }),
    run(7, 0, 4),
  ]
}

test "any addresses come back exactly" (addresses: List<u64>) {
  expect expanded(fold(addresses, each(3, 4))) == addresses
}

// for i in 0..rows, for j in columns(i): address(i, j)
fn grid(rows: Int, columns: fn(Int) -> (Int, Int), address: fn(Int, Int) -> Int) -> List<u64> {
  var addresses = List<u64>()
  for i in 0..rows {
    (from, to) = columns(i)
    for j in from..to { addresses.push(u64(address(i, j))) }
  }

  addresses
}

fn nest(start: u64, stride: u64, count: Int, take outer: List<Loop>) -> Piece {
  :regular(Formula { first: Run { start, stride, count }, outer })
}

test "rows fold into a nest, and an unfinished one stays outside it" {
  columns = grid(6, _ => (0, 9), (i, j) => 8 * i + 800 * j)
  expect fold(columns).pieces == [nest(0, 800, 9, [Loop { count: 6, stride: 8 }])]
  expect fold(columns[..50]).pieces
    == [nest(0, 800, 9, [Loop { count: 5, stride: 8 }]), run(40, 800, 5)]
  expect fold(columns[..27]).pieces == [run(0, 800, 9), run(8, 800, 9), run(16, 800, 9)]
}

test "each operand of a matrix product is one formula" {
  left = grid(25, _ => (0, 5), (ij, k) => 40 * (ij / 5) + 8 * k)
  right = grid(25, _ => (0, 5), (ij, k) => 40 * k + 8 * (ij % 5))
  expect fold(left).pieces
    == [nest(0, 8, 5, [Loop { count: 5, stride: 0 }, Loop { count: 5, stride: 40, growth: [0] }])]
  expect fold(right).pieces
    == [nest(0, 40, 5, [Loop { count: 5, stride: 8 }, Loop { count: 5, stride: 0, growth: [0] }])]
}

test "a triangle that shrinks keeps its short rows" {
  upper = grid(9, i => (i, 9), (i, j) => 72 * i + 8 * j)
  expect fold(upper).pieces == [nest(0, 8, 9, [Loop { count: 9, stride: 80, run_growth: -1 }])]
}

test "a triangle may shrink past nothing" {
  steep = grid(6, i => (0, 11 - 2 * i), (i, j) => 800 * i + 8 * j)
  expect fold(steep).pieces == [nest(0, 8, 11, [Loop { count: 6, stride: 800, run_growth: -2 }])]
}

test "a triangle that grows gets its short rows back" {
  lower = grid(9, i => (0, i + 1), (i, j) => 72 * i + 8 * j)
  expect fold(lower).pieces == [nest(0, 8, 1, [Loop { count: 9, stride: 72, run_growth: 1 }])]
}

test "a first row that runs into the second is split from it" {
  corner = grid(9, i => (0, 9 - i), (i, j) => 72 * i + 8 * j)
  expect fold(corner).pieces == [nest(0, 8, 9, [Loop { count: 9, stride: 72, run_growth: -1 }])]
}

// Which of a loop's bounds follows the loop outside it.
type Bound = neither | upper | lower | mirrored

fn bounds(bound: Bound, outside: Int, size: Int) -> (Int, Int) {
  match bound {
    :neither => (0, size)
    :upper => (0, outside + 1)
    :lower => (outside, size)
    :mirrored => (0, size - outside)
  }
}

test "every triangle and pyramid is one formula, in any layout" {
  middle = each(Bound.all)
  inner = each(Bound.all)
  (a, b, c) = each((4000, 160, 8), (8, 160, 4000), (160, 8, 4000), (0, 8, 160), (4000, 0, -8))
  var addresses = List<u64>()
  for i in 0..16 {
    (j_from, j_to) = bounds(middle, i, 16)
    for j in j_from..j_to {
      (k_from, k_to) = bounds(inner, j, 16)
      for k in k_from..k_to { addresses.push(u64(100_000 + a * i + b * j + c * k)) }
    }
  }

  folded = fold(addresses)
  expect folded.pieces.size == 1
  expect expanded(folded) == addresses
}

type Level { count: Int, stride: Int, growth: Int }

// Runs the loops plainly. Each pass changes the count of every loop inside by its `growth`.
fn run_loops(levels: [Level], start: Int, extra: Int, edit addresses: List<u64>) {
  level = levels.first() else {
    addresses.push(u64.wrap(start))
    return
  }

  for pass in 0..level.count + extra {
    inner_extra = extra + pass * level.growth
    run_loops(levels[1..], start + pass * level.stride, inner_extra, edit addresses)
  }
}

// The stride of each loop was really seen on that many passes in a row.
fn shows_repeats(formula: Formula, repeats: Int) -> Bool {
  longest_counts(formula).all(count => count >= repeats)
}

fn longest_counts(formula: Formula) -> List<Int> {
  top = formula.outer.last() else return [formula.first.count]
  var longest = List.filled(formula.outer.size, 0)
  for pass in 0..top.count {
    for level, count in longest_counts(formula.pass(pass)) {
      longest[level] = max(longest[level], count)
    }
  }

  longest + [top.count]
}

// With such small numbers, loops often run into each other by accident.
fn random_loops(edit rng: random.Rng) -> List<u64> {
  var addresses = List<u64>()
  for _ in 0..rng.between(1, 6) {
    levels = List.filled_by(rng.below(5), _ => Level {
      count: rng.between(1, 7),
      stride: rng.between(-2, 2),
      growth: [-2, -1, -1, 0, 0, 0, 0, 0, 0, 1, 1][rng.below(11)],
    })

    run_loops(levels, rng.below(3), 0, edit addresses)
    if rng.chance(0.3) { addresses.truncate(rng.below(addresses.size + 1)) }
  }

  addresses
}

test "any series of loops comes back exactly, and no stride is claimed early" (seed: u64) {
  var rng = random.new(seed)
  addresses = random_loops(edit rng)
  repeats = rng.between(3, 5)
  folded = fold(addresses, repeats)
  expect expanded(folded) == addresses
  for piece in folded.pieces {
    if piece is :regular(formula) { expect shows_repeats(formula, repeats) }
  }
}

test "batches of any size fold as single addresses do" (seed: u64) {
  var rng = random.new(seed)
  addresses = [u64(0)] + random_loops(edit rng)
  repeats = rng.between(3, 5)
  instruction = Instruction { pc: 1, kind: :load, size: 1 }
  accesses = addresses.map(address => Access { instruction, address })
  batched = record(accesses, repeats, rng.between(1, 400)).streams[0].addresses
  expect batched.pieces == fold(addresses, repeats).pieces
  expect expanded(batched) == addresses
}

test "long irregular stretches fold as single addresses do" (seed: u64) {
  var rng = random.new(seed), folder = Folder.new(4), addresses = List<u64>()
  for _ in 0..3 {
    range = [3, 40, 9000][rng.below(3)]
    more = List.filled_by(rng.below(900), _ => u64(rng.below(range))) + random_loops(edit rng)
    folder.add_all(more)
    addresses.extend(more)
  }

  folded = folder.finish()
  expect folded.pieces == fold(addresses).pieces
  expect expanded(folded) == addresses
}

test "a high threshold is kept exactly, though its run has to be unpacked again" {
  (repeats, short_by) = (each(64, 65, 600, 1000), each(0, 1))
  addresses = List.filled_by(500, at => u64(at * at))
    + List.filled_by(repeats - short_by, at => u64.wrap(80 - 8 * at))
  folded = fold(addresses, repeats)
  expect folded.leftovers.size() == if short_by == 0 { 500 } else { addresses.size }
  expect expanded(folded) == addresses
}
