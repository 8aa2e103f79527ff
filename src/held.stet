// Holds accesses with their positions in a new order, and runs them through a cache in that order.
//
// What an instruction or a side loop does in one run of the innermost loop is held as one column,
// whose passes are `step` positions apart. The new order goes across the columns, a round of `step`
// positions at a time. With tiles, a round is one tile, and a column has several passes together in
// each round.
import ./cache { Cache, Geometry, LineBits }
import ./formula { moved }
import ./side_loops { SideLoop }
import ./strips { Lane }
import ./tiles { Side, Tiling }

// What runs at one position, in order: a loop's top, an iteration, and a loop's bottom.
pub type Phase = entering | inside | leaving

// Numbers the phases of all the positions.
inline fn moment(position: Int, phase: Phase) -> Int { Phase.all.size * position + Int(phase) }

type AccessSize = u16 where it >= 1

// What has the same moment runs in the order in which it was added, which is that of the ranks.
data Single { moment: Int, rank: u32, work: SingleWork }
data Column { position: Int, phase: Phase, rank: u32, passes: Int, work: Work }

// This has no stride, since there can be a great many of these.
type SingleWork = access(address: u64, size: AccessSize) | side_loop(index: Int)

// What a column does in its first pass.
type Work = access(address: u64, stride: u64, size: AccessSize) | side_loop(index: Int, later: Int)

// Returns what it does that many passes later.
inline fn Work.after(self, passes: Int) -> Work {
  match self {
    :access(address, stride, size) => :access(moved(address, stride, passes), stride, size)
    :side_loop(index, later) => :side_loop(index, later + passes)
  }
}

pub type Held {
  together: Side,  // How many passes of a column inside the loops are in each round.
  step: Int = 1,
  singles: List<Single> = [],
  columns: List<Column> = [],
  side_loops: List<SideLoop> = [],
}

Held is Equal

pub fn Held.new(tiling: Tiling?) -> Held { Held { together: tiling?.side else 1 } }

// Counts its single accesses and its columns.
pub inline fn Held.size(self) -> Int { @singles.size + @columns.size }

// Adds that many passes of the lane, from that position on.
pub inline fn Held.add(edit self, lane: Lane, position: Int, phase: Phase, passes: Int, step: Int) {
  (rank, size) = (u32(@size()), AccessSize(lane.size))
  if passes == 1 {
    @singles.push(Single {
      moment: moment(position, phase),
      rank,
      work: :access(lane.address, size),
    })
  } else {
    work = Work.access(lane.address, lane.stride, size)
    @add_column(Column { position, phase, rank, passes, work }, step)
  }
}

pub fn Held.add_side_loop(
  edit self,
  take side_loop: SideLoop,
  position: Int,
  passes: Int,
  step: Int,
) {
  (rank, index) = (u32(@size()), @side_loops.size)
  @side_loops.push(side_loop)
  if passes == 1 {
    @singles.push(Single { moment: moment(position, :inside), rank, work: :side_loop(index) })
  } else {
    @add_column(Column { position, phase: :inside, rank, passes, work: :side_loop(index, 0) }, step)
  }
}

// A column that begins inside a tile has to end there, so the rest becomes a second one.
inline fn Held.add_column(edit self, column: Column, step: Int) {
  @step = step
  together = @together_in(column)
  skipped = if together == 1 { 0 } else { column.position % together }
  passes = if skipped == 0 { column.passes } else { min(column.passes, together - skipped) }
  @columns.push(Column { ..column, passes })
  if passes == column.passes { return }

  @columns.push(Column {
    ..column,
    position: column.position - skipped + step,
    passes: column.passes - passes,
    work: column.work.after(passes),
  })
}

inline fn Held.together_in(self, column: Column) -> Int {
  if column.phase is :inside { @together } else { 1 }
}

// Puts it in the new order, and counts its positions from its first tile or position. It's then
// equal to any other that makes the same accesses in the same way.
pub fn Held.sort(edit self) {
  @singles.sort_by_int(single => single.moment)
  @columns.sort_by_int(column => moment(column.position, column.phase))

  first = min(
    @singles.first().map(single => single.moment / Phase.all.size) else Int.max_value(),
    @columns.first()?.position else Int.max_value(),
  ).round_down(@together)

  if first == 0 { return }

  for edit single in @singles { single.moment -= moment(first, :entering) }
  for edit column in @columns { column.position -= first }
}

// A column's pass in each round before `end_round`, at `offset` moments from the round's start.
// `work` is what it would do in round 0.
data Crossing { offset: Int, rank: u32, end_round: Int, work: Work }

inline fn Crossing.key(self) -> (Int, u32) { (@offset, @rank) }

// Takes a column that begins in this round, and gives a crossing for each of its passes there.
inline fn Held.each_crossing(self, column: Column, round: Int, visit: fn(Crossing)) {
  Column { position, phase, rank, passes, work } = column
  first = Crossing {
    offset: moment(position - round * @step, phase),
    rank,
    end_round: round + passes,
    work: work.after(-round * @together),
  }

  together = @together_in(column)
  if together == 1 { return visit(first) }

  for pass in 0..min(together, passes) {
    visit(Crossing {
      ..first,
      offset: first.offset + moment(pass, :entering),
      end_round: round + (passes - pass).ceil_div(together),
      work: first.work.after(pass),
    })
  }
}

pub type HeldCache {
  cache: Cache,
  pub width: Int = 1,  // How many accesses an iteration usually has. It only affects the speed.

  // The current round's, in order, and the first round that one of them isn't in.
  crossings: List<Crossing> = [],
  first_end: Int = Int.max_value(),
  lines: List<u64> = [],  // Scratch space.
}

pub fn HeldCache.new(geometry: Geometry) -> HeldCache { HeldCache { cache: Cache.new(geometry) } }

// Takes what's been sorted, and returns how many of its accesses miss.
pub fn HeldCache.run(edit self, held: Held) -> Int {
  earlier = @cache.misses
  var columns = held.columns[..], singles = held.singles[..], round = 0
  while not (@crossings.is_empty() and columns.is_empty()) {
    if @crossings.is_empty() { round = columns[0].position / held.step }

    end = (round + 1) * held.step
    if columns.first() is some(next) and next.position < end {
      begun = columns.partition_point(column => column.position < end)
      @begin(held, columns[..begun], round)
      columns = columns[begun..]
    }

    due = count_while(singles, single => single.moment < moment(end, :entering))
    @run_round(held, round, singles[..due])
    (singles, round) = (singles[due..], round + 1)
    if round == @first_end { @end_before(round) }
  }

  for single in singles { @run_single(held, single) }
  @cache.misses - earlier
}

inline fn count_while<T>(items: [T], is_so: fn(T) -> Bool) -> Int {
  items.find_where(item => not is_so(item)) else items.size
}

fn HeldCache.begin(edit self, held: Held, columns: [Column], round: Int) {
  var is_sorted = true, last_key = @crossings.last()?.key() else (0, 0)
  for column in columns {
    held.each_crossing(column, round, crossing => {
      if crossing.key() < replace(edit last_key, crossing.key()) { is_sorted = false }
      @first_end = min(@first_end, crossing.end_round)
      @crossings.push(crossing)
    })
  }

  if not is_sorted { @crossings.sort_by(crossing => crossing.key()) }
}

fn HeldCache.end_before(edit self, round: Int) {
  @crossings.retain(crossing => crossing.end_round > round)
  @first_end = Int.max_value()
  for crossing in @crossings { @first_end = min(@first_end, crossing.end_round) }
}

// `singles` are those that haven't run, up to the round's end.
inline fn HeldCache.run_round(edit self, held: Held, round: Int, singles: [Single]) {
  (start, passes) = (moment(round * held.step, :entering), round * held.together)
  var from = 0
  for single in singles {
    key = (single.moment - start, single.rank)
    to = from + count_while(@crossings[from..], crossing => crossing.key() < key)
    @run_crossings(held, from, to, passes)
    @run_single(held, single)
    from = to
  }

  @run_crossings(held, from, @crossings.size, passes)
}

inline fn HeldCache.run_single(edit self, held: Held, single: Single) {
  match single.work {
    :access(address, size) => @cache.touch(address, size)
    :side_loop(index) => held.side_loops[index].run(edit @cache, 0)
  }
}

// From this many crossings on, it pays to touch their lines together.
const many_crossings = 8

inline fn HeldCache.run_crossings(edit self, held: Held, from: Int, to: Int, passes: Int) {
  crossings = @crossings[from..to]
  if crossings.size >= many_crossings
      and list_lines(crossings, passes, @cache.line_bits, edit @lines) {
    return @cache.touch_lines(@lines, @width)
  }

  for crossing in crossings {
    match crossing.work.after(passes) {
      :access(address, _, size) => @cache.touch(address, size)
      :side_loop(index, later) => held.side_loops[index].run(edit @cache, later)
    }
  }
}

// Replaces `lines` by those that the crossings touch that many passes on. Returns false unless each
// is an access within one line, as nearly all are.
fn list_lines(
  crossings: [Crossing],
  passes: Int,
  line_bits: LineBits,
  edit lines: List<u64>,
) -> Bool {
  lines.truncate(crossings.size)
  lines.grow_to(crossings.size, 0)

  var changed_bits = u64(0)
  for at, crossing in crossings {
    :access(first, stride, size) = crossing.work else return false
    address = moved(first, stride, passes)
    lines[at] = address >> line_bits
    changed_bits |= address ^ (address + (u64(size) - 1))
  }

  changed_bits >> line_bits == 0
}
