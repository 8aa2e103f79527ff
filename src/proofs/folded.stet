// Why each change to the pieces keeps their addresses, and why an Expander gives those back.
part of folded

proof fn last_piece(pieces: [Piece], earlier: [Piece], leftovers: [u64]) {
  require pieces.size > 0, earlier == pieces[..pieces.size - 1]

  spec last = pieces[pieces.size - 1]
  claim expanded(pieces, leftovers) == expanded(earlier, leftovers) + last.addresses(leftovers)
  claim use_each_leftover(pieces, leftovers.size) == match last {
    :regular(_) => use_each_leftover(earlier, leftovers.size)
    :irregular(stretch) => 0 <= stretch.from < stretch.to
      and stretch.to == leftovers.size
      and use_each_leftover(earlier, stretch.from)
  }
}

proof fn later_leftovers_are_unused(pieces: [Piece], used: Int, these: [u64], those: [u64]) {
  require use_each_leftover(pieces, used),
    0 <= used <= min(these.size, those.size),
    these[..used] == those[..used]
  decreases pieces.size
  claim expanded(pieces, these) == expanded(pieces, those)

  if pieces.last() is some(last) {
    later_leftovers_are_unused(
      pieces[..pieces.size - 1],
      if last is :irregular(stretch) { stretch.from } else { used },
      these,
      those,
    )
  }
}

// Whether the last stretch has taken in `count` more leftovers, or is a new one that has them.
spec fn has_grown(before: [Piece], after: [Piece], count: Int, to: Int) -> Bool {
  some(:irregular(grown)) = after.last() else return false
  grown.to == to
    and if before.last() is some(:irregular(stretch)) {
      grown.from == stretch.from and after[..after.size - 1] == before[..before.size - 1]
    } else {
      grown.from == to - count and after[..after.size - 1] == before
    }
}

proof fn grown_stretch(before: [Piece], after: [Piece], leftovers: [u64], more: [u64]) {
  require more.size > 0,
    use_each_leftover(before, leftovers.size),
    has_grown(before, after, more.size, leftovers.size + more.size)
  claim use_each_leftover(after, leftovers.size + more.size)
  claim expanded(after, leftovers + more) == expanded(before, leftovers) + more

  earlier = after[..after.size - 1]
  if before.last() is some(:irregular(stretch)) {
    later_leftovers_are_unused(earlier, stretch.from, leftovers, leftovers + more)
  } else {
    later_leftovers_are_unused(earlier, leftovers.size, leftovers, leftovers + more)
  }
}

spec fn is_step(before: Piece, after: Piece, step: Loop) -> Bool {
  before is :regular(first)
    and after is :regular(second)
    and second.shape() == first.shape().shifted(step.level(), 1)
}

proof fn steps_make_a_nest(
  pieces: [Piece],
  from: Int,
  step: Loop,
  nest: Formula,
  leftovers: [u64],
  count: Int,
) {
  require 0 <= from < from + count <= pieces.size
  require every at in from + 1..pieces.size { is_step(pieces[at - 1], pieces[at], step) }
  require every piece in pieces {
    if piece is :regular(formula) { are_real(formula.addresses()) }
  }

  require pieces[from] is :regular(first)
    and shape.is_loop_over(nest.shape(), first.shape(), step.level())
  decreases count
  claim pieces[from] is :regular(first) and first.shape() == nest.shape().pass(0)
  claim pieces[from + count - 1] is :regular(last) and last.shape() == nest.shape().pass(count - 1)
  claim expanded(pieces[..from + count], leftovers)
    == expanded(pieces[..from], leftovers) + nest.shape().passes(0, count)
  claim use_each_leftover(pieces[..from + count], leftovers.size)
    == use_each_leftover(pieces[..from], leftovers.size)
  claim are_real(nest.shape().passes(0, count))

  if pieces[from] is :regular(first) {
    if count > 1 {
      steps_make_a_nest(pieces, from, step, nest, leftovers, count - 1)
      shape.pass_of_loop(nest.shape(), first.shape(), step.level(), 0, count - 2)
      shape.shifts_add(first.shape(), step.level(), step.level(), count - 2, 1)
    }
  }
}

// How many addresses come before a piece.
pub spec fn Folded.offset(self, piece: Int) -> Int {
  expanded(@pieces[..piece.clamp(0, @pieces.size)], @leftovers.items()).size
}

proof fn first_pieces_come_first(pieces: [Piece], leftovers: [u64], count: Int) {
  require 0 <= count <= pieces.size
  decreases pieces.size - count
  claim expanded(pieces[..count], leftovers).is_prefix_of(expanded(pieces, leftovers))

  if count < pieces.size { first_pieces_come_first(pieces, leftovers, count + 1) }
}

pub proof fn piece_is_at_its_offset(folded: Folded, at: Int) {
  require 0 <= at < folded.pieces.size

  spec mine = folded.pieces[at].addresses(folded.leftovers.items())
  claim folded.offset(at + 1) == folded.offset(at) + mine.size
    and folded.offset(at + 1) <= folded.addresses().size
  claim folded.addresses()[folded.offset(at)..folded.offset(at + 1)] == mine
  claim if folded.pieces[at] is :irregular(stretch) {
    0 <= stretch.from < stretch.to <= folded.leftovers.items().size
  }

  first_pieces_come_first(folded.pieces, folded.leftovers.items(), at + 1)
  stretch_is_in_range(folded.pieces, folded.leftovers.items().size, at)
}

proof fn stretch_is_in_range(pieces: [Piece], count: Int, at: Int) {
  require 0 <= at < pieces.size, use_each_leftover(pieces, count)
  decreases pieces.size
  claim if pieces[at] is :irregular(stretch) { 0 <= stretch.from < stretch.to <= count }

  if at < pieces.size - 1 {
    stretch_is_in_range(
      pieces[..pieces.size - 1],
      if pieces[pieces.size - 1] is :irregular(last) { last.from } else { count },
      at,
    )
  }
}

// How many addresses are left of the current run or stretch.
spec fn Expander.ready(self) -> Int { @run.count + @stretch.to - @stretch.from }

pub spec fn Expander.position(self, folded: Folded) -> Int {
  opaque

  if @passes.size > 0 and folded.pieces.get(@next_piece - 1) is some(:regular(nest)) {
    folded.offset(@next_piece - 1) + nest.shape().run_end(@passes) - @ready()
  } else {
    folded.offset(@next_piece) - @ready()
  }
}

pub spec fn Expander.follows(self, folded: Folded) -> Bool {
  opaque

  claim if result { 0 <= @position(folded) <= folded.addresses().size }

  at = @position(folded)
  0 <= @next_piece <= folded.pieces.size
    and 0 <= @stretch.from <= @stretch.to <= folded.leftovers.items().size
    and (@run.count == 0 or (@run.count > 0 and @stretch.from == @stretch.to))
    and 0 <= at <= folded.addresses().size - @ready()
    and folded.addresses()[at..at + @ready()]
      == @run.addresses() + @stretch.addresses(folded.leftovers.items())
    and (@passes.size == 0
      or (folded.pieces.get(@next_piece - 1) is some(:regular(nest))
        and nest.shape().reaches(@passes)
        and nest.shape().has_run(@passes)))
}

pub proof fn expander_starts(expander: Expander, folded: Folded, piece: Int) {
  require 0 <= piece <= folded.pieces.size, expander == Expander.new(piece)
  claim expander.is_at(folded, folded.offset(piece)) and folded.offset(0) == 0
}

proof fn begins_run(expander: Expander, folded: Folded, nest: Formula) {
  spec passes = expander.passes

  require folded.pieces.get(expander.next_piece - 1) == :regular(nest), nest.shape().reaches(passes)
  require expander.run.shape() == nest.shape().run(passes)
  require 0 <= expander.stretch.from <= folded.leftovers.items().size,
    expander.stretch.to == expander.stretch.from

  claim expander.is_at(folded, folded.offset(expander.next_piece - 1) + nest.shape().offset(passes))
    and expander.ready() > 0

  piece_is_at_its_offset(folded, expander.next_piece - 1)
  shape.run_is_at_its_offset(nest.shape(), passes)
}

proof fn begins_piece(expander: Expander, folded: Folded) {
  require 0 < expander.next_piece <= folded.pieces.size
  require match folded.pieces[expander.next_piece - 1] {
    :regular(formula) => expander.run == formula.first
      and expander.passes.size == formula.outer.size
      and (every pass in expander.passes { pass == 0 })
      and 0 <= expander.stretch.from <= folded.leftovers.items().size
      and expander.stretch.to == expander.stretch.from
    :irregular(stretch) =>
      expander.stretch == stretch and expander.run.count == 0 and expander.passes.size == 0
  }

  claim expander.is_at(folded, folded.offset(expander.next_piece - 1)) and expander.ready() > 0

  if folded.pieces[expander.next_piece - 1] is :regular(formula) {
    shape.first_run(formula.shape(), expander.passes)
    begins_run(expander, folded, formula)
  } else {
    piece_is_at_its_offset(folded, expander.next_piece - 1)
  }
}
