// One instruction's addresses, in order, as formulas and stretches of irregular leftovers.
part proofs/folded

import ./formula { Formula, Loop, Run, moved }
import ./leftovers { Leftovers, SharedBlocks }
import ./shape { are_real, spaced, stepped }

// How many passes a loop has to make before its stride is claimed.
pub type Repeats = Int where 3 <= it <= 1000

// A range of the leftovers.
pub data Stretch { from: Int, to: Int }

pub type Piece = regular(Formula) | irregular(Stretch)

pub spec fn Piece.addresses(self, leftovers: [u64]) -> [Int] {
  match self {
    :regular(formula) => formula.addresses()
    :irregular(stretch) => stretch.addresses(leftovers)
  }
}

spec fn Stretch.addresses(self, leftovers: [u64]) -> [Int] {
  if 0 <= @from <= @to <= leftovers.size { leftovers[@from..@to] } else { [] }
}

spec fn expanded(pieces: [Piece], leftovers: [u64]) -> [Int] {
  opaque

  last = pieces.last() else return []
  expanded(pieces[..pieces.size - 1], leftovers) + last.addresses(leftovers)
}

// Whether the stretches take up that many leftovers, in order, and none is empty.
spec fn use_each_leftover(pieces: [Piece], count: Int) -> Bool {
  opaque

  last = pieces.last() else return count == 0
  earlier = pieces[..pieces.size - 1]
  :irregular(stretch) = last else return use_each_leftover(earlier, count)
  0 <= stretch.from < stretch.to
    and stretch.to == count
    and use_each_leftover(earlier, stretch.from)
}

// Whether no loop is ever empty, and each makes enough passes in the longest of its executions.
pub spec fn may_be_claimed(formula: Formula, min_repeats: Int) -> Bool {
  are_real(formula.addresses()) and formula.shape().repeats(min_repeats)
}

pub fn Piece.size(self) -> Int {
  match self {
    :regular(formula) => formula.size()
    :irregular(stretch) => stretch.to - stretch.from
  }
}

pub type Folded {
  pub readonly min_repeats: Repeats,
  pub readonly pieces: List<Piece> = [],
  pub readonly leftovers: Leftovers = Leftovers.new(),
}
  // A stride is claimed only after enough repetitions.
  claim every piece in @pieces {
    if piece is :regular(formula) { may_be_claimed(formula, @min_repeats) }
  }
  claim use_each_leftover(@pieces, @leftovers.items().size)

// What the formulas and leftovers expand to.
pub spec fn Folded.addresses(self) -> [Int] { expanded(@pieces, @leftovers.items()) }

pub fn Folded.new(min_repeats: Repeats) -> Folded {
  claim result.addresses() == [] and result.min_repeats == min_repeats

  Folded { min_repeats }
}

pub fn Folded.push_leftover(edit self, address: u64) {
  claim @addresses() == (old self).addresses() + [Int(address)]

  @leftovers.push(address)
  grow_last_stretch(edit @pieces, 1, @leftovers.size())
  proof grown_stretch(old @pieces, @pieces, (old @leftovers).items(), [address])
}

pub fn Folded.push_leftovers(edit self, addresses: [u64]) {
  claim @addresses() == (old self).addresses() + addresses

  if addresses.is_empty() { return }

  @leftovers.extend(addresses)
  grow_last_stretch(edit @pieces, addresses.size, @leftovers.size())
  proof grown_stretch(old @pieces, @pieces, (old @leftovers).items(), addresses)
}

inline fn grow_last_stretch(edit pieces: List<Piece>, count: Int, to: Int) {
  claim has_grown(old pieces, pieces, count, to)

  if edit pieces.last() is some(:irregular(stretch)) {
    stretch.to = to
  } else {
    pieces.push(:irregular(Stretch { from: to - count, to }))
  }
}

pub fn Folded.share_leftovers(edit self, edit known: SharedBlocks) {
  claim @addresses() == (old self).addresses()

  @leftovers.share(edit known)
}

pub fn Folded.push_formula(edit self, take formula: Formula) {
  proved require may_be_claimed(formula, @min_repeats)
  claim @addresses() == (old self).addresses() + formula.addresses()

  @pieces.push(:regular(formula))
}

// If the last addresses are enough evenly spaced leftovers, this removes them and returns them.
pub fn Folded.take_run(edit self) -> Run? {
  claim if result is some(run) {
    (old self).addresses() == @addresses() + run.addresses() and run.count == @min_repeats
  } else {
    @addresses() == (old self).addresses()
  }

  some(:irregular(stretch)) = @pieces.last() else return none
  proof last_piece(@pieces, @pieces[..@pieces.size - 1], @leftovers.items())
  from = stretch.to - @min_repeats
  if from < stretch.from { return none }

  stride = @leftovers.get(from + 1) -% @leftovers.get(from)
  spec items = @leftovers.items()
  for at in from + 2..stretch.to {
    invariant every i in 0..at - from { items[from + i] == stepped(items[from], stride, i) }

    proof shape.one_more_step(items[from], stride, at - from - 1)
    if @leftovers.get(at) -% @leftovers.get(at - 1) != stride { return none }
  }

  run = Run { start: @leftovers.get(from), stride, count: @min_repeats }
  @drop_leftovers(@min_repeats)
  run
}

// If the last pieces are enough formulas that each differ from the one before in the same way, this
// removes them, and returns them as one formula with a loop more.
pub fn Folded.take_nest(edit self) -> Formula? {
  claim if result is some(nest) {
    (old self).addresses() == @addresses() + nest.addresses()
      and nest.outer.size > 0
      and may_be_claimed(nest, @min_repeats)
  } else {
    @addresses() == (old self).addresses()
  }

  from = @pieces.size - @min_repeats
  if from < 0 { return none }

  step = try @loop_ending_at(@pieces.size - 1)
  for at in reverse from + 1..@pieces.size - 1 {
    invariant every i in at..@pieces.size { is_step(@pieces[i - 1], @pieces[i], step) }

    if @loop_ending_at(at) != step { return none }
  }

  @pieces.truncate(from + 1)
  some(:regular(first_pass)) = @pieces.pop() else panic("a loop starts at this piece")
  spec (first, same_step) = (first_pass.shape(), step)
  nest = Formula { ..first_pass, outer: first_pass.outer + [Loop { ..step, count: @min_repeats }] }
  prove nest.shape().outer
    == first.outer + [shape.Level { ..same_step.level(), count: @min_repeats }]
  proof steps_make_a_nest(old @pieces, from, same_step, nest, @leftovers.items(), @min_repeats)
  proof shape.loop_repeats(nest.shape(), @min_repeats)
  prove nest.addresses() == nest.shape().passes(0, @min_repeats)
  prove @pieces == (old @pieces)[..from]
  nest
}

fn Folded.loop_ending_at(self, at: Int) -> Loop? {
  claim if result is some(step) { is_step(@pieces[at - 1], @pieces[at], step) }

  :regular(before) = @pieces[at - 1] else return none
  :regular(after) = @pieces[at] else return none
  before.loop_to(after)
}

// If the last addresses are the ones that `pass` gives, this removes them and returns true. It
// leaves a formula that's deeper than `pass` alone, since that describes them at least as well.
pub fn Folded.take_matching(edit self, pass: Formula) -> Bool {
  proved require are_real(pass.addresses())
  claim (old self).addresses()
    == if result { @addresses() + pass.addresses() } else { @addresses() }

  size = pass.size()
  var from = @pieces.size, available = 0
  while available < size {
    invariant 0 <= from <= @pieces.size and @offset(from) + available == @addresses().size

    if from == 0 { return false }
    from -= 1
    proof piece_is_at_its_offset(self, from)
    if @pieces[from] is :regular(formula) and formula.depth() > pass.depth() { return false }
    available += @pieces[from].size()
  }

  var expander = Expander.new(from)
  proof expander_starts(expander, self, from)
  expander.skip(self, available - size)
  matches = expander.takes_formula(self, pass)
  if matches { @drop_last(size) }
  matches
}

fn Folded.drop_last(edit self, count: Int) {
  proved require 0 <= count <= @addresses().size
  spec kept = (old self).addresses().size - count
  claim @addresses() == (old self).addresses()[..kept]

  var left = count
  while left > 0 {
    invariant 0 <= left <= count and @addresses() == (old self).addresses()[..kept + left]

    last = @pieces.last() else panic("there are that many addresses")
    proof last_piece(@pieces, @pieces[..@pieces.size - 1], @leftovers.items())
    size = last.size()
    dropped = min(left, size)
    left -= dropped
    if last is :irregular(_) {
      @drop_leftovers(dropped)
    } else if @pieces.pop() is some(:regular(formula)) and dropped < size {
      @push_start_of(formula, size - dropped)
    }
  }
}

// Pushes the first `count` addresses of a formula that has more.
fn Folded.push_start_of(edit self, formula: Formula, count: Int) {
  proved require are_real(formula.addresses()) and 0 < count < formula.addresses().size
  claim @addresses() == (old self).addresses() + formula.addresses()[..count]

  spec nest = formula.shape()
  if formula.outer.is_empty() {
    @push_or_unroll(Formula { first: Run { ..formula.first, count } })
    return
  }

  var whole = 0, left = count
  while formula.pass(whole).size() <= left {
    invariant 0 <= whole < nest.pass_count()
      and left >= 0
      and nest.passes(0, whole).size + left == count

    proof shape.real_pass(nest, whole)
    left -= formula.pass(whole).size()
    whole += 1
  }

  proof shape.real_pass(nest, whole)
  if whole > 0 { @push_or_unroll(formula.with_passes(0, whole)) }
  if left > 0 { @push_start_of(formula.pass(whole), left) }
}

// A formula that was cut short may no longer repeat enough to be claimed.
fn Folded.push_or_unroll(edit self, formula: Formula) {
  proved require are_real(formula.addresses())
  claim @addresses() == (old self).addresses() + formula.addresses()

  proof shape.has_an_address(formula.shape())
  if formula.repeats_at_least(@min_repeats) {
    @push_formula(formula)
  } else if formula.outer.last() is some(top) {
    for number in 0..top.count {
      invariant @addresses() == (old self).addresses() + formula.shape().passes(0, number)

      proof shape.real_pass(formula.shape(), number)
      @push_or_unroll(formula.pass(number))
    }
  } else {
    run = formula.first
    for at in 0..run.count {
      invariant @addresses() == (old self).addresses() + run.addresses()[..at]

      @push_leftover(moved(run.start, run.stride, at))
    }
  }
}

fn Folded.drop_leftovers(edit self, count: Int) {
  proved require @pieces.last() is some(:irregular(last)) and 0 <= count <= last.to - last.from
  claim count <= (old self).addresses().size
    and @addresses() == (old self).addresses()[..(old self).addresses().size - count]

  some(:irregular(stretch)) = @pieces.pop() else panic("the last piece is irregular")
  to = stretch.to - count
  @leftovers.truncate(to)
  spec earlier = @pieces
  proof later_leftovers_are_unused(
    earlier,
    stretch.from,
    (old @leftovers).items(),
    @leftovers.items(),
  )
  if to > stretch.from { @pieces.push(:irregular(Stretch { from: stretch.from, to })) }
}

// Gives back the addresses of a Folded, one at a time.
pub type Expander {
  next_piece: Int,
  passes: List<Int> = [],
  pub readonly run: Run = Run { start: 0, stride: 0, count: 0 },  // What's left of the current run.
  stretch: Stretch = Stretch { from: 0, to: 0 },  // What's left of the current stretch.
}

// Whether it's going through these addresses, and `position` of them are behind it.
pub spec fn Expander.is_at(self, folded: Folded, position: Int) -> Bool {
  @follows(folded) and @position(folded) == position
}

pub fn Expander.new(first_piece: Int = 0) -> Expander { Expander { next_piece: first_piece } }

// The caller knows how many addresses there are, and mustn't ask for more.
pub inline fn Expander.next(edit self, folded: Folded) -> u64 {
  spec at = (old self).position(folded)
  claim if (old self).follows(folded) {
    folded.addresses().get(at) == Int(result) and @is_at(folded, at + 1)
  }

  if @run.count == 0 and @stretch.from == @stretch.to { @refill(folded) }
  if @run.count > 0 {
    address = @run.take_first()
    return address
  }

  @stretch.from += 1
  folded.leftovers.get(@stretch.from - 1)
}

// Whether the next addresses are the formula's. If they aren't, it stops anywhere among them.
fn Expander.takes_formula(edit self, folded: Folded, formula: Formula) -> Bool {
  proved require @follows(folded) and are_real(formula.addresses())
  spec from = (old self).position(folded)
  claim if result { formula.addresses().is_prefix_of(folded.addresses()[from..]) }

  var passes = formula.first_passes()
  loop {
    spec done = formula.shape().offset(passes)

    invariant formula.shape().reaches(passes) and @is_at(folded, from + done)
    invariant folded.addresses()[from..from + done] == formula.addresses().first_items(done)

    proof shape.through_run(formula.shape(), passes)
    if not @takes_run(folded, formula.run_at(passes)) { return false }
    if formula.advance(edit passes) is none { return true }
  }
}

fn Expander.takes_run(edit self, folded: Folded, run: Run) -> Bool {
  spec from = (old self).position(folded)
  claim if result and (old self).follows(folded) and run.count > 0 {
    @is_at(folded, from + run.count)
      and 0 <= from
      and from + run.count <= folded.addresses().size
      and folded.addresses()[from..from + run.count] == run.addresses()
  }

  for at in 0..run.count {
    invariant if (old self).follows(folded) {
      @is_at(folded, from + at)
        and every i in 0..at { folded.addresses().get(from + i) == run.addresses()[i] }
    }

    if @next(folded) != moved(run.start, run.stride, at) { return false }
  }

  true
}

pub fn Expander.skip(edit self, folded: Folded, count: Int) {
  spec end = (old self).position(folded) + count
  spec applies = (old self).follows(folded) and count >= 0
  claim if applies { @is_at(folded, end) }

  var left = count
  while left > 0 {
    invariant if applies { left >= 0 and @is_at(folded, end - left) }

    if @run.count == 0 and @stretch.from == @stretch.to { @refill(folded) }
    in_run = min(left, @run.count)
    in_stretch = min(left, @stretch.to - @stretch.from)
    @run.skip(in_run)
    @stretch.from += in_stretch
    left -= in_run + in_stretch
  }
}

fn Expander.refill(edit self, folded: Folded) {
  proved require @run.count == 0 and @stretch.from == @stretch.to
  spec applies = (old self).follows(folded)
  claim if applies { @is_at(folded, (old self).position(folded)) and @ready() > 0 }

  if not @passes.is_empty() and folded.pieces[@next_piece - 1] is :regular(nest) {
    if nest.advance(edit @passes) is not none {
      @run = nest.run_at(@passes)
      proof if applies { begins_run(self, folded, nest) }
      return
    }
  }

  @passes.clear()
  match folded.pieces[@next_piece] {
    :regular(formula) => {
      @passes.grow_to(formula.outer.size, 0)
      @run = formula.first
    }
    :irregular(stretch) => @stretch = stretch
  }

  @next_piece += 1
  proof if applies { begins_piece(self, folded) }
}
