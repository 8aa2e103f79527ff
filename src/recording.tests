import ./helpers { access, by_columns, load, record, replayed, store }
import ./sequence { page_size }
import ./trace { Kind }

test "any trace is replayed exactly" (steps: List<(u8, Kind, Bool, u8)>, batch_size: u8) {
  accesses = steps.map(((pc, kind, is_wide, address)) => {
    access(pc % 2, kind, address % 3, if is_wide { 8 } else { 4 })
  })

  recording = record(accesses, batch_size: 1 + Int(batch_size))
  expect replayed(recording, recording.all_ids()) == accesses
}

test "a trace of many pages and instructions is replayed, whole or in part" {
  loops = by_columns(100, 100, (row, column) => [load(1, 800 * row + 8 * column), store(2, 0)])
  others = List.filled_by(2 * page_size, at => load(3 + at % 6000, at))
  recording = record(loops + others + loops)
  expect replayed(recording, recording.all_ids()) == loops + others + loops
  expect replayed(recording, [1, 0]) == loops + loops
  expect recording.streams.size == 6002
  expect recording.streams[1] is Stream { count: 20_000, first_time: 1, last_time: 72_767, .. }
}
