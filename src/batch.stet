// The accesses in one stretch of a trace, sorted by instruction.
//
// Batches are gathered on all cores, and only one core at a time can fold them. So a batch already
// has evenly spaced addresses as runs, and each of those costs that core one step.
part proofs/batch

import ./folder { Folder }
import ./formula { Run, find_even_spacing, moved }
import ./leftovers { Leftovers, SharedBlocks }
import ./order { Id, Order, Page }
import ./shape { stepped }
import ./trace { Access, Instruction }

// One instruction's share of a batch. A time is counted in accesses from the batch's start.
pub type Part {
  pub readonly instruction: Instruction,
  pub readonly count: Int = 0,
  pub readonly first_time: Int,
  pub readonly last_time: Int = 0,
  singles: Leftovers = Leftovers.new(),
  runs: List<PlacedRun> = [],

  // The run that's still growing, unless its count is 0, and the address that would continue it.
  open: Run = Run { start: 0, stride: 0, count: 0 },
  expected: u64 = 0,
}
  claim 0 <= singles_before_last(@runs) <= @singles.items().size and @open.count >= 0
  claim @open.count == 0 or @expected == stepped(@open.start, @open.stride, @open.count)

data PlacedRun { singles_before: Int, run: Run }

// A run takes as much room as this many single addresses. It claims nothing: the folder decides.
const shortest_run = 4

// Adds the addresses, in order.
pub fn Part.add_to(self, edit folder: Folder) {
  proved require folder.is_valid()
  claim folder.extends(old folder, @addresses())

  var from = 0
  for done, placed in @runs {
    invariant from == singles_before_last(@runs[..done]) and 0 <= from <= @singles.items().size
    invariant folder.extends(old folder, through_runs(@runs[..done], @singles.items()[..from]))

    add_singles(@singles, from, placed.singles_before, edit folder)
    folder.add_run(placed.run)
    proof one_more_run(@runs[..done + 1], @runs[..done], @singles.items())
    from = placed.singles_before
  }

  add_singles(@singles, from, @singles.size(), edit folder)
  folder.add_run(@open)
}

inline fn add_singles(singles: Leftovers, from: Int, to: Int, edit folder: Folder) {
  require 0 <= from <= to <= singles.size()
  proved require folder.is_valid()
  claim folder.extends(old folder, singles.items()[from..to])

  singles.each_piece(from, to, (_at, piece) => {
    invariant from <= _at <= to and folder.extends(old folder, singles.items()[from.._at])

    folder.add_all(piece)
  })
}

inline fn Part.add(edit self, address: u64) {
  claim @addresses() == (old self).addresses() + [Int(address)]

  if @open.count > 0 and address == @expected {
    proof shape.one_more_step(@open.start, @open.stride, @open.count)
    @open.count += 1
    @expected +%= @open.stride
  } else {
    @add_unexpected(address)
  }
}

fn Part.add_unexpected(edit self, address: u64) {
  claim @addresses() == (old self).addresses() + [Int(address)]

  @close_run()
  @singles.push(address)
  from = @singles.size() - shortest_run
  if from < (@runs.last()?.singles_before else 0) { return }

  (a, b, c, d) = (@singles.get(from), @singles.get(from + 1), @singles.get(from + 2), address)
  if (b -% a == c -% b) & (c -% b == d -% c) {
    proof four_make_a_run(a, b, c, d)
    prove @singles.items()[from..] == [a, b, c, d]
    @singles.truncate(from)
    (@open, @expected) = (Run { start: a, stride: b -% a, count: shortest_run }, d +% (b -% a))
  }
}

inline fn Part.add_run(edit self, run: Run) {
  require run.count >= 0
  claim @addresses() == (old self).addresses() + run.addresses()

  expected = moved(run.start, run.stride, run.count)
  if @open.count > 0 and run.start == @expected and run.stride == @open.stride {
    proof {
      shape.spaced_splits(@open.start, run.stride, @open.count + run.count, @open.count)
      shape.steps_add(@open.start, run.stride, @open.count, run.count)
    }

    @open.count += run.count
  } else {
    @close_run()
    @open = run
  }

  @expected = expected
}

fn Part.add_all(edit self, addresses: [u64]) {
  claim @addresses() == (old self).addresses() + addresses

  var rest = addresses
  while not rest.is_empty() {
    invariant @addresses() + rest == (old self).addresses() + addresses

    if @open.count > 0 {
      count = count_evenly_spaced(rest, @expected, @open.stride)
      @add_run(Run { start: @expected, stride: @open.stride, count })
      rest = rest[count..]
      if rest.is_empty() { return }
      @close_run()
    }

    irregular = find_even_spacing(rest) else rest.size
    @singles.extend(rest[..irregular])
    run_start = rest[irregular..].first_items(shortest_run)
    spec before = @addresses()
    for done, address in run_start {
      invariant @addresses() == before + run_start[..done]

      @add(address)
    }

    rest = rest[irregular + run_start.size..]
  }
}

// Counts the first addresses that go on from `start` by `stride`.
simd fn count_evenly_spaced(addresses: [u64], start: u64, stride: u64) -> Int {
  claim 0 <= result <= addresses.size and addresses[..result] == shape.spaced(start, stride, result)

  if addresses.first() != start { return 0 }

  proof shape.first_steps(start, stride)
  for at in 1..addresses.size {
    invariant every i in 0..at { addresses[i] == stepped(start, stride, i) }

    proof shape.one_more_step(start, stride, at - 1)
    if addresses[at] -% addresses[at - 1] != stride { return at }
  }

  addresses.size
}

inline fn Part.close_run(edit self) {
  claim @addresses() == (old self).addresses() and @open.count == 0

  if @open.count > 0 {
    @runs.push(PlacedRun { singles_before: @singles.size(), run: @open })
    @open.count = 0
    proof one_more_run(@runs, old @runs, @singles.items())
  }
}

// The ids in `pages` are positions in `parts`, which are in the order of their first accesses.
pub data Batch { parts: List<Part>, pages: List<Page> }

const recent_bits = 12

pub type Gatherer {
  time: Int = 0,
  parts: List<Part> = [],
  ids: Map<Instruction, Id> = Map(),

  // A guess at each instruction's id, by its hash, which saves most lookups in `ids`.
  recent_ids: List<Id> = List.filled(1 << recent_bits, Id(0)),
  order: Order = Order.new(),
}

pub fn Gatherer.new() -> Gatherer { Gatherer {} }

// Returns the id of the access's instruction.
pub inline fn Gatherer.add(edit self, access: Access) -> ignorable Id {
  id = @id_of(access.instruction)
  edit part = @parts[id]
  part.add(access.address)
  part.count += 1
  part.last_time = @time
  @time += 1
  @order.add(id)
  id
}

// The instructions of a loop's body, in the order that they run.
pub type Cycle { ids: List<Id>, has_repeats: Bool }

// Returns none unless the batch already has all of the instructions.
pub fn Gatherer.cycle_of(self, instructions: [Instruction]) -> Cycle? {
  var ids = List<Id>()
  for instruction in instructions { ids.push(try @ids.get(instruction)) }

  var distinct = ids.sorted()
  distinct.dedup()
  Cycle { has_repeats: distinct.size < ids.size, ids }
}

// The addresses that a loop's instructions made on `count` passes. Where an instruction has no run,
// they're listed in `addresses`, which has `count` places for each instruction.
pub data Passes { count: Int = 0, runs: List<Run?> = [], addresses: List<u64> = [] }

pub inline fn Passes.address(self, at: Int, pass: Int) -> u64 {
  run = @runs[at] else return @addresses[at * @count + pass]
  moved(run.start, run.stride, pass)
}

pub fn Gatherer.add_passes(edit self, cycle: Cycle, passes: Passes) {
  size = cycle.ids.size
  if cycle.has_repeats {
    for pass in 0..passes.count {
      for at, id in cycle.ids { @parts[id].add(passes.address(at, pass)) }
    }
  } else {
    for at, id in cycle.ids {
      if passes.runs[at] is some(run) {
        @parts[id].add_run(run)
      } else {
        @parts[id].add_all(passes.addresses.chunk(at, passes.count))
      }
    }
  }

  @time += size * passes.count
  for at, id in cycle.ids {
    edit part = @parts[id]
    part.count += passes.count
    part.last_time = @time - size + at
  }

  @order.add_loop(cycle.ids, passes.count)
}

pub fn Gatherer.finish(take self) -> Batch {
  var known_blocks = SharedBlocks.new()
  for edit part in @parts { part.singles.share(edit known_blocks) }
  Batch { parts: @parts, pages: @order.finish() }
}

inline fn Gatherer.id_of(edit self, instruction: Instruction) -> Id {
  key = (instruction.pc <<% 2) +% u64(Int(instruction.kind))
  slot = Int((key *% 0x9e37_79b9_7f4a_7c15) >> (64 - recent_bits))
  if @parts.get(@recent_ids[slot])?.instruction != instruction {
    @recent_ids[slot] = @look_up(instruction)
  }

  @recent_ids[slot]
}

fn Gatherer.look_up(edit self, instruction: Instruction) -> Id {
  id = @ids.get_or_insert(instruction, Id(@parts.size))
  if id == @parts.size { @parts.push(Part { instruction, first_time: @time }) }
  id
}
