// Builds traces for the other tests.
import ./folded { Repeats }
import ./recording { Recorder, Recording }
import ./trace { Access, ByteCount, Instruction, Kind }

pub fn access(pc: Int, kind: Kind, address: Int, size: ByteCount = 8) -> Access {
  Access { instruction: Instruction { pc: u64(pc), kind, size }, address: u64(address) }
}

pub fn load(pc: Int, address: Int) -> Access { access(pc, :load, address) }
pub fn store(pc: Int, address: Int) -> Access { access(pc, :store, address) }

// The trace of `for column in 0..columns { for row in 0..rows { body(row, column) } }`.
pub fn by_columns(rows: Int, columns: Int, body: fn(Int, Int) -> List<Access>) -> List<Access> {
  var accesses = List<Access>()
  for column in 0..columns {
    for row in 0..rows { accesses.append(body(row, column)) }
  }

  accesses
}

pub fn record(accesses: [Access], min_repeats: Repeats = 4) -> Recording {
  var recorder = Recorder.new(min_repeats)
  for each_access in accesses { recorder.add(each_access) }
  recorder.finish()
}

pub fn trace_text(accesses: [Access]) -> Text { accesses.map(one => one.line()).join("") }
