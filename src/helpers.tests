// Builds traces for the other tests.
import ./batch { Gatherer }
import ./folded { Repeats }
import ./recording { Recorder, Recording }
import ./trace { Access, ByteCount, DamagedLine, Instruction, Kind }

pub fn access(pc: Int, kind: Kind, address: Int, size: ByteCount = 8) -> Access {
  Access { instruction: Instruction { pc: u64(pc), kind, size }, address: u64(address) }
}

pub fn load(pc: Int, address: Int) -> Access { access(pc, :load, address) }
pub fn store(pc: Int, address: Int) -> Access { access(pc, :store, address) }

// The trace of `for column in 0..columns { for row in 0..rows { body(row, column) } }`.
pub fn by_columns(rows: Int, columns: Int, body: fn(Int, Int) -> List<Access>) -> List<Access> {
  var accesses = List<Access>()
  for column in 0..columns {
    for row in 0..rows { accesses.append(body(row, column)) }
  }

  accesses
}

pub fn record(accesses: [Access], min_repeats: Repeats = 4, batch_size: Int = 20_000) -> Recording {
  var recorder = Recorder.new(min_repeats)
  for some_accesses in accesses.chunks(batch_size) {
    var gatherer = Gatherer.new()
    for each_access in some_accesses { gatherer.add(each_access) }
    recorder.add(gatherer.finish())
  }

  recorder.finish()
}

// Reads a trace in the plainest way, a line at a time.
pub fn plain_accesses(text: [u8]) -> List<Access> {
  var accesses = List<Access>(), latest: u64? = none, number = 0
  for line in text.split('\n') {
    number += 1
    match trace.parse_line(line) catch problem { fail DamagedLine { number, problem } } {
      :access(found) => accesses.push(found)
      :instruction(pc) => latest = pc
      :operand(found) => {
        pc = latest else fail DamagedLine { number, problem: :no_instruction }
        accesses.push(Access { ..found, instruction: Instruction { ..found.instruction, pc } })
      }
      :comment => {}
    }
  }

  accesses
}

pub fn trace_text(accesses: [Access]) -> Text { accesses.map(one => one.line()).join("") }
