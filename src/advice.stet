// Decides, for each column-wise walk, whether to suggest swapping its loops, or something better.
import parallel
import ./best { Choice }
import ./body { Body }
import ./cache { Geometry }
import ./estimate { Estimate, gains_enough }
import ./forms
import ./hazards { Reversal }
import ./loops { Nest }
import ./sequence { Id }
import ./recording { Recording }
import ./safety
import ./selection { PcRange, is_selected }
import ./walks { Order, Plan, Walk }

pub type Verdict =
  | swap
  | reverses(Reversal)
  | disputed(Reversal)  // Another walker shows the same loops differently, and its swap is unsafe.
  | has_strays(Int)     // That many of the walker's accesses aren't in the nests that were checked.
  | fragmented          // The order between the fragments wasn't checked.
  | gains_too_little
  | may_be_one_loop   // Nothing else is against the swap, but the second order may be unsafe.
  | loops_may_differ  // All is well as the loops are printed, but not in another of their forms.

pub data Advice {
  walkers: List<Id>,  // The column-wise instructions of one loop body. `walk` is the first one's.
  walk: Walk,
  estimate: Estimate,
  verdict: Verdict,
  best: Best = :not_sought,
}

pub type Best = not_sought | not_found | found(Choice)

// Whether to try only the swap, or other orders and tiles too.
pub type Goal = swap | best

// Returns the advice for each loop nest, with the one that misses the cache most first.
//
// `only` decides which walkers are named. The others are checked all the same, since what they do
// can rule out a selected one's swap.
pub fn for_every_walk(
  recording: Recording,
  geometry: Geometry,
  goal: Goal = :swap,
  only: PcRange? = none,
) -> List<Advice> {
  var all_walks = parallel.map(recording.streams, stream => walks.find(stream.addresses))
  var unexplained = copy all_walks, questions = List<Question>()
  for id in 0..unexplained.size {
    var walk = unexplained[id].take() else continue
    loop_body = Body.find(recording, Id(id), Plan { reach: walk.reach })
    var walkers: List<Id> = [Id(id)]
    for member in loop_body.members {
      other = member.id
      if member.place.is_once_per_iteration()
          and unexplained[other] is some(theirs)
          and theirs.moves_with(walk) {
        walk.is_fragmented = walk.is_fragmented or theirs.is_fragmented
        for pair in theirs.open_pairs { walk.open_pairs.push_unique(pair) }
        walkers.push(other)
        unexplained[other] = none
      }
    }

    // What's open for one walker is open for the loops, whichever of them is printed.
    for walker in walkers {
      edit own = all_walks[walker] else panic("a walker has a walk")
      own.open_pairs = walk.open_pairs
    }

    strays = recording.streams[id].count - walk.accesses
    questions.push(Question { loop_body, walkers, walk, strays })
  }

  var all = parallel.map(questions, one => {
    advise(recording, one.loop_body, one.walkers, one.walk, one.strays, geometry)
  })

  unsafe = unsafe_walks(all)
  all.parallel_each((at, edit one) => {
    one.keep_selected(recording, only, all_walks)
    if one.walkers.is_empty() { return }

    question = questions[at]
    (dispute, views) = (question.dispute(unsafe), question.views(all_walks))
    one.withhold_if_disputed(dispute)
    one.withhold_if_unsafe(recording, question.loop_body, views)
    if goal is :best {
      (walker, walk) = question.chooser(one)
      one.best = question.best(recording, walker, walk, dispute, views, geometry)
    }
  })

  all.retain(advice => not advice.walkers.is_empty())
  all.sorted_by(advice => -advice.estimate.before)
}

fn Advice.keep_selected(edit self, recording: Recording, only: PcRange?, all_walks: [Walk?]) {
  // The estimate and the verdict stay as they are, and just the selected walkers are named.
  claim self == Advice { ..old self, walkers: @walkers, walk: @walk }
  claim @walkers == (old @walkers).filter(id => is_selected(recording, id, only))

  // The formula that's printed is the first named walker's own.
  claim if @walkers.first() is some(id) {
    all_walks[id] is some(own) and @walk.largest == own.largest and @walk.reach == own.reach
  }

  @walkers.retain(id => is_selected(recording, id, only))
  first = @walkers.first() else return
  own = all_walks[first] else panic("a walker has a walk")
  @walk = Walk { ..own, is_fragmented: @walk.is_fragmented }
}

type UnsafeWalk { loops: Nest, reversal: Reversal }

// Returns them by their walkers.
fn unsafe_walks(all: [Advice]) -> Map<Id, UnsafeWalk> {
  var found = Map<Id, UnsafeWalk>()
  for one in all {
    :reverses(reversal) = one.verdict else continue
    for id in one.walkers { found[id] = UnsafeWalk { loops: one.walk.largest, reversal } }
  }

  found
}

fn Advice.withhold_if_disputed(edit self, dispute: Reversal?) {
  // What's proved of a suggestion still holds.
  claim self == Advice { ..old self, verdict: @verdict }
  claim @verdict == old @verdict or @verdict is :disputed(_)

  if @verdict is :swap and dispute is some(reversal) { @verdict = :disputed(reversal) }
}

// A loop nest to advise on.
type Question { loop_body: Body, walkers: List<Id>, walk: Walk, strays: Int }
  // The swap that's checked is the one that the advice names.
  claim @loop_body.plan == Plan { reach: @walk.reach }
  claim @loop_body.members.first()?.id == @walkers.first()

// Walkers that run in step can show different loops, as `gain[y][x % 8]` and `a[y][x]` do. Either
// could be what the programmer wrote, so both swaps have to be safe. This returns what's against
// another's.
fn Question.dispute(self, unsafe: Map<Id, UnsafeWalk>) -> Reversal? {
  for member in @loop_body.members {
    if member.place.is_once_per_iteration()
        and unsafe.get(member.id) is some(theirs)
        and not theirs.loops.has_bounds_of(@walk.largest) {
      return theirs.reversal
    }
  }

  none
}

// The loops as one of their walkers shows them.
data View { walker: Id, walk: Walk }

fn View.body(self, recording: Recording, take order: Order) -> Body {
  Body.find(recording, @walker, Plan { reach: @walk.reach, order })
}

// Returns a view for each different second order that the loops' walkers show, with their own
// first.
//
// A loop may go along the row for only one of them, as for `a[y][x]` and not `gain[y][x % 9]`. As
// in a dispute, only a walker that wants two others of the same loops swapped is left out.
fn Question.views(self, all_walks: [Walk?]) -> List<View> {
  claim result.first() == View { walker: @walkers[0], walk: @walk }

  var shown: List<View> = [View { walker: @walkers[0], walk: @walk }]
  for member in @loop_body.members {
    theirs = all_walks[member.id] else continue
    if member.place.is_once_per_iteration()
        and (theirs.reach == @walk.reach or not theirs.largest.has_bounds_of(@walk.largest))
        and not shown.any(known => known.walk.has_second_order_of(theirs)) {
      shown.push(View { walker: member.id, walk: theirs })
    }
  }

  shown
}

// Returns the walker whose loops `--best` may move. They're those of the printed formula. Where the
// body's first walker has the same ones it stands in, so that the choice is as without `--only`.
fn Question.chooser(self, printed: Advice) -> (Id, Walk) {
  is_alike = printed.walk.has_second_order_of(@walk)
    and printed.walk.loops_in(:second) == @walk.loops_in(:second)
  if is_alike { (@walkers[0], @walk) } else { (printed.walkers[0], printed.walk) }
}

// This doesn't go by the verdict, since that only gives the first reason against the swap.
fn Question.best(
  self,
  recording: Recording,
  walker: Id,
  walk: Walk,
  dispute: Reversal?,
  views: [View],
  geometry: Geometry,
) -> Best {
  // Nothing is chosen unless all of the walk was checked, and no other walker's loops are unsafe.
  // That includes the body's first walker, if it's left out of the selection.
  claim if result is :found(_) {
    @strays <= 0 and not @walk.is_fragmented and dispute is none and every view in views {
      if view.walker != walker and view.body(recording, :second) returns found {
        safety.is_safe(recording, found, view.walk)
      }
    }
  }

  claim if result is :found(choice) { best.find returned choice }

  if @strays > 0 or @walk.is_fragmented or dispute is not none { return :not_found }

  // The chooser's own is checked as the choice is made.
  for view in views {
    if view.walker != walker
        and not forms.are_all_safe(recording, view.body(recording, :second), view.walk) {
      return :not_found
    }
  }

  if best.find(recording, walker, walk, geometry) is some(choice) {
    :found(choice)
  } else {
    :not_found
  }
}

// `loop_body` is that of the first view's swap.
fn Advice.withhold_if_unsafe(edit self, recording: Recording, loop_body: Body, views: [View]) {
  // If the swap is still suggested, no second order reverses a write and another access to the same
  // address either, in any form of the loops.
  claim if @verdict is :swap {
    every view in views {
      if view.walk.has_second_order() and view.body(recording, :second) returns found {
        safety.is_safe(recording, found, view.walk)
      }
    }
  }

  // The swap itself is as safe in every form as in the printed one.
  claim if @verdict is :swap and safety.is_safe_among(recording, loop_body, loop_body.members) {
    safety.is_safe(recording, loop_body, views[0].walk)
  }

  // Every other verdict stays as it is, and so does the rest of the advice.
  claim self == Advice { ..old self, verdict: @verdict }
  claim @verdict == old @verdict
    or (old @verdict is :swap and @verdict is :may_be_one_loop | :loops_may_differ)

  if @verdict is not :swap { return }

  var are_others_safe = forms.are_others_safe(recording, loop_body, views[0].walk)
    and views[1..].all(view => {
      forms.are_others_safe(recording, view.body(recording, :swap), view.walk)
    })

  for view in views {
    if not view.walk.has_second_order() { continue }

    // This order's loops may reach further out than the swap's, and so have more code in them.
    second = view.body(recording, :second)
    if hazards.first_reversal(recording, second) is not none {
      @verdict = :may_be_one_loop
      return
    }

    are_others_safe = are_others_safe and forms.are_others_safe(recording, second, view.walk)
  }

  if not are_others_safe { @verdict = :loops_may_differ }
}

fn advise(
  recording: Recording,
  loop_body: Body,
  take walkers: List<Id>,
  take walk: Walk,
  strays: Int,
  geometry: Geometry,
) -> Advice {
  // A swap is suggested only if all of the walk was checked, and no reversal was found.
  claim if result.verdict is :swap {
    hazards.first_reversal returned none and strays <= 0 and not (old walk).is_fragmented
  }

  // A swap that's suggested never reverses a write and another access to the same address.
  // - Finding the body's members and their places is only tested.
  claim if result.verdict is :swap {
    safety.is_safe_among(recording, loop_body, loop_body.members)
  }

  // A swap that's suggested is never estimated to leave things as they are, or make them worse.
  claim if result.verdict is :swap { result.estimate.after < result.estimate.before }

  // It saves at least a tenth of the estimated misses.
  claim if result.verdict is :swap { 10 * result.estimate.after <= 9 * result.estimate.before }

  // It's withheld for too small a gain only if the gain really is under a tenth.
  claim if result.verdict is :gains_too_little and result.estimate.before > 0 {
    10 * result.estimate.after > 9 * result.estimate.before
  }

  misses = estimate.misses(recording, loop_body, geometry)
  verdict: Verdict = if hazards.first_reversal(recording, loop_body) is some(reversal) {
    :reverses(reversal)
  } else if not gains_enough(misses) {
    :gains_too_little
  } else if strays > 0 {
    :has_strays(strays)
  } else if walk.is_fragmented {
    :fragmented
  } else {
    :swap
  }

  Advice { walkers, walk, estimate: misses, verdict }
}
