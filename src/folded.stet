// One instruction's addresses, in order, as formulas and stretches of irregular leftovers.
import ./formula { Formula, Loop, Run }
import ./leftovers { Leftovers, SharedBlocks }

// How many passes a loop has to make before its stride is claimed.
pub type Repeats = Int where 3 <= it <= 1000

// A range of the leftovers.
pub data Stretch { from: Int, to: Int }

pub type Piece = regular(Formula) | irregular(Stretch)

pub fn Piece.size(self) -> Int {
  match self {
    :regular(formula) => formula.size()
    :irregular(stretch) => stretch.to - stretch.from
  }
}

pub type Folded {
  pub readonly min_repeats: Repeats,
  pub readonly pieces: List<Piece> = [],
  pub readonly leftovers: Leftovers = Leftovers.new(),
}

pub fn Folded.new(min_repeats: Repeats) -> Folded { Folded { min_repeats } }

pub fn Folded.push_leftover(edit self, address: u64) {
  @leftovers.push(address)
  @grow_last_stretch(1)
}

pub fn Folded.push_leftovers(edit self, addresses: [u64]) {
  if addresses.is_empty() { return }

  @leftovers.extend(addresses)
  @grow_last_stretch(addresses.size)
}

inline fn Folded.grow_last_stretch(edit self, count: Int) {
  to = @leftovers.size()
  if edit @pieces.last() is some(:irregular(stretch)) {
    stretch.to = to
  } else {
    @pieces.push(:irregular(Stretch { from: to - count, to }))
  }
}

pub fn Folded.share_leftovers(edit self, edit known: SharedBlocks) { @leftovers.share(edit known) }

// This is the only way in for a formula, so no stride is ever claimed too early.
pub fn Folded.push_formula(edit self, take formula: Formula) {
  if not formula.repeats_at_least(@min_repeats) { panic("the formula repeats enough") }

  @pieces.push(:regular(formula))
}

// If the last addresses are enough evenly spaced leftovers, this removes them and returns them.
pub fn Folded.take_run(edit self) -> Run? {
  some(:irregular(stretch)) = @pieces.last() else return none
  from = stretch.to - @min_repeats
  if from < stretch.from { return none }

  stride = @leftovers.get(from + 1) -% @leftovers.get(from)
  for at in from + 2..stretch.to {
    if @leftovers.get(at) -% @leftovers.get(at - 1) != stride { return none }
  }

  run = Run { start: @leftovers.get(from), stride, count: @min_repeats }
  @drop_leftovers(@min_repeats)
  run
}

// If the last pieces are enough formulas that each differ from the one before in the same way, this
// removes them, and returns them as one formula with a loop more.
pub fn Folded.take_nest(edit self) -> Formula? {
  from = @pieces.size - @min_repeats
  if from < 0 { return none }

  step = try @loop_ending_at(@pieces.size - 1)
  for at in reverse from + 1..@pieces.size - 1 {
    if @loop_ending_at(at) != step { return none }
  }

  @pieces.truncate(from + 1)
  some(:regular(first_pass)) = @pieces.pop() else panic("a loop starts at this piece")
  Formula { ..first_pass, outer: first_pass.outer + [Loop { ..step, count: @min_repeats }] }
}

fn Folded.loop_ending_at(self, at: Int) -> Loop? {
  :regular(before) = @pieces[at - 1] else return none
  :regular(after) = @pieces[at] else return none
  before.loop_to(after)
}

// If the last addresses are the ones that `pass` gives, this removes them and returns true. It
// leaves a formula that's deeper than `pass` alone, since that describes them at least as well.
pub fn Folded.take_matching(edit self, pass: Formula) -> Bool {
  size = pass.size()
  var from = @pieces.size, available = 0
  while available < size {
    if from == 0 { return false }
    from -= 1
    if @pieces[from] is :regular(formula) and formula.depth() > pass.depth() { return false }
    available += @pieces[from].size()
  }

  var expander = Expander.new(from), matches = true
  expander.skip(self, available - size)
  pass.each_of_first(size, address => { matches = matches and expander.next(self) == address })
  if matches { @drop_last(size) }
  matches
}

fn Folded.drop_last(edit self, count: Int) {
  var left = count
  while left > 0 {
    last = @pieces.last() else panic("there are that many addresses")
    size = last.size()
    dropped = min(left, size)
    left -= dropped
    if last is :irregular(_) {
      @drop_leftovers(dropped)
    } else if @pieces.pop() is some(:regular(formula)) and dropped < size {
      @push_start_of(formula, size - dropped)
    }
  }
}

// Pushes the first `count` addresses of a formula that has more.
fn Folded.push_start_of(edit self, formula: Formula, count: Int) {
  if formula.outer.is_empty() {
    @push_or_unroll(Formula { first: Run { ..formula.first, count } })
    return
  }

  var whole = 0, left = count
  while formula.pass(whole).size() <= left {
    left -= formula.pass(whole).size()
    whole += 1
  }

  if whole > 0 { @push_or_unroll(formula.with_passes(0, whole)) }
  if left > 0 { @push_start_of(formula.pass(whole), left) }
}

// A formula that was cut short may no longer repeat enough to be claimed.
fn Folded.push_or_unroll(edit self, formula: Formula) {
  if formula.repeats_at_least(@min_repeats) {
    @push_formula(formula)
  } else if formula.outer.last() is some(top) {
    for number in 0..top.count { @push_or_unroll(formula.pass(number)) }
  } else {
    formula.each_of_first(formula.first.count, address => @push_leftover(address))
  }
}

fn Folded.drop_leftovers(edit self, count: Int) {
  some(:irregular(stretch)) = @pieces.pop() else panic("the last piece is irregular")
  to = stretch.to - count
  @leftovers.truncate(to)
  if to > stretch.from { @pieces.push(:irregular(Stretch { from: stretch.from, to })) }
}

// Gives back the addresses of a Folded, one at a time.
pub type Expander {
  next_piece: Int,
  passes: List<Int> = [],
  pub readonly row: Run = Run { start: 0, stride: 0, count: 0 },  // What's left of the current row.
  stretch: Stretch = Stretch { from: 0, to: 0 },  // What's left of the current stretch.
}

pub fn Expander.new(first_piece: Int = 0) -> Expander { Expander { next_piece: first_piece } }

// The caller knows how many addresses there are, and mustn't ask for more.
pub inline fn Expander.next(edit self, folded: Folded) -> u64 {
  if @row.count == 0 and @stretch.from == @stretch.to { @refill(folded) }
  if @row.count > 0 { return @row.take_first() }
  @stretch.from += 1
  folded.leftovers.get(@stretch.from - 1)
}

pub fn Expander.skip(edit self, folded: Folded, count: Int) {
  var left = count
  while left > 0 {
    if @row.count == 0 and @stretch.from == @stretch.to { @refill(folded) }
    in_row = min(left, @row.count)
    in_stretch = min(left, @stretch.to - @stretch.from)
    @row.skip(in_row)
    @stretch.from += in_stretch
    left -= in_row + in_stretch
  }
}

fn Expander.refill(edit self, folded: Folded) {
  if not @passes.is_empty() and folded.pieces[@next_piece - 1] is :regular(nest) {
    if nest.advance(edit @passes) is not none {
      @row = nest.row_at(@passes)
      return
    }
  }

  @passes.clear()
  match folded.pieces[@next_piece] {
    :regular(formula) => {
      @passes.grow_to(formula.outer.size, 0)
      @row = formula.first
    }
    :irregular(stretch) => @stretch = stretch
  }

  @next_piece += 1
}
