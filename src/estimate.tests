import ./helpers { by_columns, load, record, store }
import ./trace { Access }

const tiny = Geometry { kibibytes: 1, ways: 2, line_bytes: 64 }

fn estimate(accesses: [Access], sample_size: Int = default_sample_size) -> Estimate {
  recording = record(accesses)
  misses(recording, Body.find(recording, 0, 1), tiny, sample_size)
}

fn misses_of(accesses: [Access]) -> Int {
  var plain = Cache.new(tiny)
  for one in accesses { plain.touch(one.address, one.instruction.size) }
  plain.misses
}

fn read_cell(row: Int, column: Int) -> List<Access> { [load(1, 320 * row + 8 * column)] }

test "a column walk misses every time, and a row walk once for each line" {
  accesses = by_columns(64, 40, read_cell)
  expect estimate(accesses) == Estimate { accesses: 2560, before: 2560, after: 320 }
  expect estimate(accesses, sample_size: each(80, 400, 2000))
    == Estimate { accesses: 2560, before: 2560, after: 320 }
}

fn transpose(row: Int, column: Int) -> List<Access> {
  read_cell(row, column) + [store(2, 64_000 + 320 * column + 8 * row)]
}

test "the estimate is what really running the swapped loops gives" {
  frames = each(1, 2, 5)
  original = List.filled(frames, by_columns(30, 40, transpose)).flat_map(frame => frame)
  swapped = List.filled(frames, by_columns(40, 30, (column, row) => transpose(row, column)))
    .flat_map(frame => frame)
  expect estimate(original + [load(3, 1 << 30)])
    == Estimate { accesses: original.size, before: misses_of(original), after: misses_of(swapped) }
}

test "a sample that fits in the cache doesn't make later sweeps look free" {
  frames = List.filled(5, by_columns(64, 40, read_cell)).flat_map(frame => frame)
  expect estimate(frames, sample_size: 80) == estimate(frames)
}
