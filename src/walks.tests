import ./helpers { by_columns, load, record }
import ./trace { Access }

fn walk_of(accesses: [Access]) -> Walk? { find(record(accesses).streams[0].addresses) }

fn sweep(base: Int, outer_stride: Int, inner_stride: Int) -> List<Access> {
  by_columns(9, 9, (inner, outer) => [load(1, base + outer_stride * outer + inner_stride * inner)])
}

fn cube(a: Int, b: Int, c: Int) -> List<Access> {
  List.filled_by(5 * 5 * 5, at => load(1, a * (at / 25) + b * (at / 5 % 5) + c * (at % 5)))
}

test "a walk down the columns is found, in either direction" {
  expect walk_of(sweep(9000, each(8, -8), each(72, -800)))
    is some(Walk { reach: 1, accesses: 81, is_fragmented: false, .. })
}

test "rows, repeated columns and sliding windows aren't column-wise" {
  (outer, inner) = each((800, 8), (72, 8), (0, 800), (8, 0), (8, 16))
  expect walk_of(sweep(0, outer, inner)) is none
}

test "in a deeper nest, the loop with the shortest stride belongs innermost" {
  expect walk_of(cube(8, 64, 512))?.reach == 2
  expect walk_of(cube(64, 8, 512))?.reach == 1
  expect walk_of(cube(0, 8, 512))?.reach == 1
  expect walk_of(cube(64, 512, 8)) is none
}

test "separate walks are told from the parts of one" {
  first = sweep(0, 8, 800)
  expect walk_of(first + first) is some(Walk { accesses: 162, is_fragmented: false, .. })
  expect walk_of(first + sweep(50_000, 8, 800))?.is_fragmented == false
  expect walk_of(first + sweep(80, 8, 800))?.is_fragmented == true
  expect walk_of(first + [load(1, 5)])?.accesses == 81
}
