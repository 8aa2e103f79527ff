// The accesses in one stretch of a trace, sorted by instruction.
//
// Batches are gathered on all cores, and only one core at a time can fold them. So a batch already
// has evenly spaced addresses as runs, and each of those costs that core one step.
part proofs/batch

import ./folder { Folder }
import ./formula { Run, find_even_spacing, moved }
import ./leftovers { Leftovers, SharedBlocks }
import ./sequence { Id, Sequence, Page }
import ./shape { stepped }
import ./trace { Access, Instruction, addresses_of }

// One instruction's share of a batch. A time is counted in accesses from the batch's start.
pub type Part {
  pub readonly instruction: Instruction,
  pub readonly count: Int = 0,
  pub readonly first_time: Int,
  pub readonly last_time: Int = 0,
  singles: Leftovers = Leftovers.new(),
  runs: List<PlacedRun> = [],

  // The run that's still growing, unless its count is 0, and the address that would continue it.
  open: Run = Run { start: 0, stride: 0, count: 0 },
  expected: u64 = 0,
}
  claim 0 <= singles_before_last(@runs) <= @singles.items().size and @open.count >= 0
  claim @open.count == 0 or @expected == stepped(@open.start, @open.stride, @open.count)

data PlacedRun { singles_before: Int, run: Run }

// A run takes as much room as this many single addresses. It claims nothing: the folder decides.
const shortest_run = 4

// Adds the addresses, in order.
pub fn Part.add_to(self, edit folder: Folder) {
  proved require folder.is_valid()
  claim folder.extends(old folder, @addresses())

  var from = 0
  for done, placed in @runs {
    invariant from == singles_before_last(@runs[..done]) and 0 <= from <= @singles.items().size
    invariant folder.extends(old folder, through_runs(@runs[..done], @singles.items()[..from]))

    add_singles(@singles, from, placed.singles_before, edit folder)
    folder.add_run(placed.run)
    from = placed.singles_before
  }

  add_singles(@singles, from, @singles.size(), edit folder)
  folder.add_run(@open)
}

inline fn add_singles(singles: Leftovers, from: Int, to: Int, edit folder: Folder) {
  require 0 <= from <= to <= singles.size()
  proved require folder.is_valid()
  claim folder.extends(old folder, singles.items()[from..to])

  singles.each_piece(from, to, (_at, piece) => {
    invariant from <= _at <= to and folder.extends(old folder, singles.items()[from.._at])

    folder.add_all(piece)
  })
}

inline fn Part.add(edit self, address: u64) {
  claim @addresses() == (old self).addresses() + [Int(address)]

  if @open.count > 0 and address == @expected {
    @open.count += 1
    @expected +%= @open.stride
  } else {
    @add_unexpected(address)
  }
}

fn Part.add_unexpected(edit self, address: u64) {
  claim @addresses() == (old self).addresses() + [Int(address)]

  @close_run()
  @singles.push(address)
  from = @singles.size() - shortest_run
  if from < (@runs.last()?.singles_before else 0) { return }

  (a, b, c, d) = (@singles.get(from), @singles.get(from + 1), @singles.get(from + 2), address)
  if (b -% a == c -% b) & (c -% b == d -% c) {
    proof four_make_a_run(a, b, c, d)
    @singles.truncate(from)
    (@open, @expected) = (Run { start: a, stride: b -% a, count: shortest_run }, d +% (b -% a))
  }
}

inline fn Part.add_run(edit self, run: Run) {
  require run.count >= 0
  claim @addresses() == (old self).addresses() + run.addresses()

  expected = moved(run.start, run.stride, run.count)
  if @open.count > 0 and run.start == @expected and run.stride == @open.stride {
    @open.count += run.count
  } else {
    @close_run()
    @open = run
  }

  @expected = expected
}

fn Part.add_all(edit self, addresses: [u64]) {
  claim @addresses() == (old self).addresses() + addresses

  var rest = addresses
  while not rest.is_empty() {
    invariant @addresses() + rest == (old self).addresses() + addresses

    if @open.count > 0 {
      count = count_evenly_spaced(rest, @expected, @open.stride)
      @add_run(Run { start: @expected, stride: @open.stride, count })
      rest = rest[count..]
      if rest.is_empty() { return }
      @close_run()
    }

    irregular = find_even_spacing(rest) else rest.size
    @singles.extend(rest[..irregular])
    run_start = rest[irregular..].first_items(shortest_run)
    spec before = @addresses()
    for done, address in run_start {
      invariant @addresses() == before + run_start[..done]

      @add(address)
    }

    rest = rest[irregular + run_start.size..]
  }
}

// Counts the first addresses that go on from `start` by `stride`.
simd fn count_evenly_spaced(addresses: [u64], start: u64, stride: u64) -> Int {
  claim 0 <= result <= addresses.size and addresses[..result] == shape.spaced(start, stride, result)

  if addresses.first() != start { return 0 }

  for at in 1..addresses.size {
    if addresses[at] -% addresses[at - 1] != stride { return at }
  }

  addresses.size
}

inline fn Part.close_run(edit self) {
  claim @addresses() == (old self).addresses() and @open.count == 0

  if @open.count > 0 {
    @runs.push(PlacedRun { singles_before: @singles.size(), run: @open })
    @open.count = 0
  }
}

// The ids in `pages` are positions in `parts`, which are in the order of their first accesses.
pub type Batch {
  pub readonly parts: List<Part>,
  pub readonly pages: List<Page>,
  pub readonly accesses: ProofOnly<List<Access>>,
}
  claim are_shares_of(@parts, @accesses) and are_distinct(instructions_of(@parts))
  claim is_sequence_of(sequence.ids_of(@pages), instructions_of(@parts), @accesses)
  claim are_timed(@parts, @accesses)

pub fn Batch.into_pages(take self) -> List<Page> { @pages }

const recent_bits = 12

pub type Gatherer {
  time: Int = 0,
  parts: List<Part> = [],
  ids: Map<Instruction, Id> = Map(),

  // A guess at each instruction's id, by its hash, which saves most lookups in `ids`.
  recent_ids: List<Id> = List.filled(1 << recent_bits, Id(0)),
  sequence: Sequence = Sequence.new(),
  pub readonly accesses: ProofOnly<List<Access>> = proof_only([]),
}
  claim are_shares_of(@parts, @accesses) and is_index_of(@ids, instructions_of(@parts))
  claim is_sequence_of(@sequence.ids(), instructions_of(@parts), @accesses)
  claim @time == @accesses.size and are_timed(@parts, @accesses)

// The instructions that it has seen, by id.
pub spec fn Gatherer.instructions(self) -> [Instruction] { instructions_of(@parts) }

pub fn Gatherer.new() -> Gatherer {
  claim result.accesses == []

  Gatherer {}
}

// Returns the id of the access's instruction.
pub inline fn Gatherer.add(edit self, access: Access) -> ignorable Id {
  claim @accesses == old @accesses + [access]
  claim (old self).instructions().is_prefix_of(@instructions())

  id = @id_of(access.instruction)
  spec known = @instructions()
  edit part = @parts[id]
  part.add(access.address)
  part.count += 1
  part.last_time = @time
  @time += 1
  @sequence.add(id)
  @accesses = proof_only(@accesses + [access])
  prove instructions_of(@parts) == known
  id
}

// The instructions of a loop's body, in the order that they run.
pub type Cycle { ids: List<Id>, has_repeats: Bool }
  claim @has_repeats or are_distinct(@ids)

// Whether its ids stand for the instructions of `body`, in a gatherer that has seen `known`.
pub spec fn Cycle.names(self, body: [Instruction], known: [Instruction]) -> Bool {
  @ids.size == body.size and every at in 0..body.size { known.get(@ids[at]) == body[at] }
}

// Returns none unless the batch already has all of the instructions.
pub fn Gatherer.cycle_of(self, instructions: [Instruction]) -> Cycle? {
  claim if result is some(cycle) { cycle.names(instructions, @instructions()) }

  var ids = List<Id>(), has_repeats = false
  for instruction in instructions {
    id = try @ids.get(instruction)
    has_repeats = has_repeats or ids.has(id)
    ids.push(id)
  }

  Cycle { has_repeats, ids }
}

// The addresses that a loop's instructions made on `count` passes. Where an instruction has no run,
// they're listed in `addresses`, which has `count` places for each instruction.
pub data Passes { count: Int = 0, runs: List<Run?> = [], addresses: List<u64> = [] }

pub spec fn Passes.are_whole(self) -> Bool {
  every found in @runs {
    if found is some(run) { run.count == @count }
  }
}

pub spec fn Passes.item(self, at: Int, pass: Int) -> u64 {
  opaque

  if @runs.get(at) is some(some(run)) {
    stepped(run.start, run.stride, pass)
  } else {
    @addresses.get(at * @count + pass) else 0
  }
}

pub spec fn Passes.one(self, body: [Instruction], pass: Int) -> [Access] {
  opaque

  claim result.size == body.size
  claim every at in 0..body.size {
    result[at] == Access { instruction: body[at], address: @item(at, pass) }
  }

  range_list(0, body.size).map(at => Access { instruction: body[at], address: @item(at, pass) })
}

// The accesses of the first `count` passes.
pub spec fn Passes.accesses(self, body: [Instruction], count: Int) -> [Access] {
  opaque

  decreases count

  if count <= 0 { [] } else { @accesses(body, count - 1) + @one(body, count - 1) }
}

pub inline fn Passes.address(self, at: Int, pass: Int) -> u64 {
  claim result == @item(at, pass)

  run = @runs[at] else return @addresses[at * @count + pass]
  moved(run.start, run.stride, pass)
}

pub fn Gatherer.add_passes(
  edit self,
  cycle: Cycle,
  passes: Passes,
  body: ProofOnly<List<Instruction>>,
) {
  proved require cycle.names(body, @instructions()) and passes.are_whole() and passes.count > 0
  claim @accesses == old @accesses + passes.accesses(body, passes.count)
  claim @instructions() == (old self).instructions()

  size = cycle.ids.size
  if cycle.has_repeats {
    add_by_pass(edit @parts, cycle, passes, body, @accesses)
  } else {
    add_by_instruction(edit @parts, cycle, passes, body, @accesses)
  }

  @accesses = proof_only(@accesses + passes.accesses(body, passes.count))
  @time += size * passes.count
  proof {
    order_of_passes(cycle, passes, body, instructions_of(@parts), passes.count)
  }

  prove every at in old @time..@time { body.has(@accesses[at].instruction) }
  prove every at in @time - size..@time { @accesses[at].instruction == body[at - @time + size] }
  for at, id in cycle.ids {
    invariant are_shares_of(@parts, @accesses)
      and instructions_of(@parts) == (old self).instructions()
    invariant every part in @parts {
      part.is_timed(
        if body[..at].has(part.instruction) {
          @accesses[..@time - size + at]
        } else {
          old @accesses
        }
      )
    }

    @parts[id].last_time = @time - size + at
  }

  @sequence.add_loop(cycle.ids, passes.count)
}

inline fn add_by_pass(
  edit parts: List<Part>,
  cycle: Cycle,
  passes: Passes,
  body: ProofOnly<List<Instruction>>,
  earlier: ProofOnly<List<Access>>,
) {
  spec known = instructions_of(old parts)
  proved require are_shares_of(parts, earlier) and are_distinct(known) and cycle.names(body, known)
  claim are_shares_of(parts, earlier + passes.accesses(body, passes.count))
    and instructions_of(parts) == known
  claim have_same_times(parts, old parts)

  for pass in 0..passes.count {
    spec done = earlier + passes.accesses(body, pass)

    for at, id in cycle.ids {
      invariant are_shares_of(parts, done + passes.one(body, pass)[..at])
        and instructions_of(parts) == known

      spec before = parts
      parts[id].add(passes.address(at, pass))
      parts[id].count += 1
      proof one_more_access(
        before,
        parts,
        id,
        done + passes.one(body, pass)[..at],
        passes.one(body, pass)[at],
      )
    }
  }
}

inline fn add_by_instruction(
  edit parts: List<Part>,
  cycle: Cycle,
  passes: Passes,
  body: ProofOnly<List<Instruction>>,
  earlier: ProofOnly<List<Access>>,
) {
  spec known = instructions_of(old parts)
  spec all = earlier + passes.accesses(body, passes.count)
  proved require are_shares_of(parts, earlier) and are_distinct(known) and cycle.names(body, known)
  proved require not cycle.has_repeats and passes.are_whole() and passes.count > 0
  claim are_shares_of(parts, all) and instructions_of(parts) == known
  claim have_same_times(parts, old parts)

  for at, id in cycle.ids {
    invariant instructions_of(parts) == known
    invariant every part in parts {
      part.is_share_of(if body[..at].has(part.instruction) { all } else { earlier })
    }

    proof column_of_passes(passes, body, at, passes.count)
    prove parts[id].instruction == body[at] and parts[id].is_share_of(earlier)
    parts[id].add_column(passes, at)
    prove parts[id].is_share_of(all)
  }

  prove every part in parts { part.is_share_of(all) } by {
    if not body.has(part.instruction) {
      absent_from_passes(passes, body, part.instruction, passes.count)
    }
  }
}

inline fn Part.add_column(edit self, passes: Passes, at: Int) {
  proved require passes.are_whole() and passes.count > 0
  claim @addresses() == (old self).addresses() + passes.column(at, passes.count)
  claim @count == old @count + passes.count and @instruction == old @instruction

  if passes.runs[at] is some(run) {
    prove run.addresses() == passes.column(at, passes.count)
    @add_run(run)
  } else {
    listed = passes.addresses.chunk(at, passes.count)
    prove listed == passes.column(at, passes.count)
    @add_all(listed)
  }

  @count += passes.count
}

pub fn Gatherer.finish(take self) -> Batch {
  claim result.accesses == @accesses

  var known_blocks = SharedBlocks.new()
  for at in 0..@parts.size {
    invariant are_shares_of(@parts, @accesses)
      and instructions_of(@parts) == instructions_of(old @parts)
    invariant are_timed(@parts, @accesses)

    @parts[at].singles.share(edit known_blocks)
  }

  Batch { parts: @parts, pages: @sequence.finish(), accesses: @accesses }
}

inline fn Gatherer.id_of(edit self, instruction: Instruction) -> Id {
  claim @instructions().get(result) == instruction and @accesses == old @accesses
  claim (old self).instructions().is_prefix_of(@instructions())

  key = (instruction.pc <<% 2) +% u64(Int(instruction.kind))
  slot = Int((key *% 0x9e37_79b9_7f4a_7c15) >> (64 - recent_bits))
  if @parts.get(@recent_ids[slot])?.instruction != instruction {
    @recent_ids[slot] = @look_up(instruction)
  }

  @recent_ids[slot]
}

fn Gatherer.look_up(edit self, instruction: Instruction) -> Id {
  claim @instructions().get(result) == instruction and @accesses == old @accesses
  claim (old self).instructions().is_prefix_of(@instructions())

  proof unknown_instruction(@sequence.ids(), @instructions(), @accesses, instruction)
  id = @ids.get_or_insert(instruction, Id(@parts.size))
  if id == @parts.size { @parts.push(Part { instruction, first_time: @time }) }
  id
}
