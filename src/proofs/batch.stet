// What a batch stands for, and why gathering keeps that.
part of batch

spec fn singles_before_last(runs: [PlacedRun]) -> Int { runs.last()?.singles_before else 0 }

// The addresses up to the end of the last run. It takes the singles that come before that.
spec fn through_runs(runs: [PlacedRun], singles: [u64]) -> [Int] {
  opaque

  last = runs.last() else return []
  earlier = runs[..runs.size - 1]
  from = singles_before_last(earlier).clamp(0, singles.size)
  through_runs(earlier, singles[..from]) + singles[from..] + last.run.addresses()
}

pub spec fn Part.addresses(self) -> [Int] {
  (singles, from) = (@singles.items(), singles_before_last(@runs))
  through_runs(@runs, singles[..from]) + singles[from..] + @open.addresses()
}

proof fn four_make_a_run(a: u64, b: u64, c: u64, d: u64) {
  require b -% a == c -% b, c -% b == d -% c
  claim shape.spaced(a, b -% a, 4) == [Int(a), Int(b), Int(c), Int(d)]
    and stepped(a, b -% a, 4) == d +% (b -% a)
}

pub spec fn instructions_of(parts: [Part]) -> [Instruction] { parts.map(part => part.instruction) }

pub spec fn are_distinct<T: Exact>(items: [T]) -> Bool {
  every later in 0..items.size {
    every at in 0..later { not identical(items[at], items[later]) }
  }
}

// Whether the map gives each instruction's position, and has no other.
pub spec fn is_index_of(ids: Map<Instruction, Id>, known: [Instruction]) -> Bool {
  (every at in 0..known.size { ids.get(known[at]) is some(id) and id == at })
    and every instruction, id in ids { known.get(id) == instruction }
}

// Whether the ids say which instruction made each of the accesses.
pub spec fn is_sequence_of(ids: [Id], known: [Instruction], accesses: [Access]) -> Bool {
  ids.size == accesses.size
    and every at in 0..ids.size { known.get(ids[at]) == accesses[at].instruction }
}

pub spec fn Part.is_share_of(self, accesses: [Access]) -> Bool {
  @addresses() == addresses_of(accesses, @instruction) and @count == @addresses().size
}

pub spec fn are_shares_of(parts: [Part], accesses: [Access]) -> Bool {
  every part in parts { part.is_share_of(accesses) }
}

pub spec fn Part.is_timed(self, accesses: [Access]) -> Bool {
  0 <= @first_time <= accesses.size
    and @last_time >= 0
    and trace.runs_within(accesses, @instruction, @first_time, @last_time)
}

spec fn are_timed(parts: [Part], accesses: [Access]) -> Bool {
  every part in parts { part.is_timed(accesses) }
}

spec fn have_same_times(these: [Part], those: [Part]) -> Bool {
  these.size == those.size and every at, part in these {
    part.first_time == those[at].first_time and part.last_time == those[at].last_time
  }
}

pub proof fn unknown_instruction(
  ids: [Id],
  known: [Instruction],
  accesses: [Access],
  instruction: Instruction,
) {
  require is_sequence_of(ids, known, accesses)
  claim known.has(instruction) or addresses_of(accesses, instruction) == []
}

proof fn one_more_access(
  before: [Part],
  after: [Part],
  id: Int,
  earlier: [Access],
  access: Access,
) {
  require 0 <= id < before.size, after.size == before.size, are_distinct(instructions_of(before))
  require every at in 0..before.size { at == id or identical(after[at], before[at]) }
  require are_shares_of(before, earlier),
    before[id].instruction == access.instruction,
    after[id].instruction == access.instruction
  require after[id].addresses() == before[id].addresses() + [Int(access.address)],
    after[id].count == before[id].count + 1
  claim are_shares_of(after, earlier + [access])
    and instructions_of(after) == instructions_of(before)

  prove every at in 0..before.size {
    at == id or instructions_of(before)[at] != instructions_of(before)[id]
  }
}

spec fn Passes.column(self, at: Int, count: Int) -> [Int] {
  range_list(0, count).map(pass => Int(@item(at, pass)))
}

proof fn column_of_passes(passes: Passes, body: [Instruction], at: Int, count: Int) {
  require are_distinct(body), 0 <= at < body.size, count >= 0
  decreases count
  claim addresses_of(passes.accesses(body, count), body[at]) == passes.column(at, count)

  unfold passes.accesses(body, count)
  if count > 0 {
    column_of_passes(passes, body, at, count - 1)
    last = passes.one(body, count - 1)
    prove last == last[..at] + [last[at]] + last[at + 1..]
    prove addresses_of(last[..at], body[at]) == [] and addresses_of(last[at + 1..], body[at]) == []
    prove addresses_of(last, body[at]) == [Int(passes.item(at, count - 1))]
  }
}

proof fn absent_from_passes(
  passes: Passes,
  body: [Instruction],
  instruction: Instruction,
  count: Int,
) {
  require not body.has(instruction), count >= 0
  decreases count
  claim addresses_of(passes.accesses(body, count), instruction) == []

  if count > 0 { absent_from_passes(passes, body, instruction, count - 1) }
}

proof fn order_of_passes(
  cycle: Cycle,
  passes: Passes,
  body: [Instruction],
  known: [Instruction],
  count: Int,
) {
  require cycle.names(body, known), count >= 0
  decreases count
  claim is_sequence_of(
    sequence.cycled(cycle.ids, body.size * count),
    known,
    passes.accesses(body, count),
  )

  if count > 0 { order_of_passes(cycle, passes, body, known, count - 1) }
}
