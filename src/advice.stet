// Decides, for each column-wise walk, whether to suggest swapping its loops, or something better.
import parallel
import ./best { Choice }
import ./body { Body }
import ./cache { Geometry }
import ./estimate { Estimate, gains_enough }
import ./forms
import ./groups { Group, Walker }
import ./hazards { Reversal }
import ./recording { Recording }
import ./safety
import ./selection { PcRange, is_selected }
import ./sequence { Id }
import ./walks { Walk }

// The reasons against a swap come in this order, and `Findings.verdict` gives the first.
pub type Verdict =
  | reverses(Reversal)
  | gains_too_little
  | has_strays(Int)     // That many of the walker's accesses aren't in the nests that were checked.
  | fragmented          // The order between the fragments wasn't checked.
  | disputed(Reversal)  // Another walker shows the same loops differently, and its swap is unsafe.
  | may_be_one_loop     // A second order may be unsafe.
  | loops_may_differ    // All is well as the loops are printed, but not in another of their forms.
  | swap

pub data Advice {
  walkers: List<Id>,  // The column-wise instructions of one loop body. `walk` is the first one's.
  walk: Walk,
  estimate: Estimate,
  verdict: Verdict,
  best: Best = :not_sought,
}

pub type Best = not_sought | not_found | found(Choice)

// Whether to try only the swap, or other orders and tiles too.
pub type Goal = swap | best

// Returns the advice for each loop nest, with the one that misses the cache most first.
//
// `only` decides which walkers are named. The others are checked all the same, since what they do
// can rule out a selected one's swap.
pub fn for_every_walk(
  recording: Recording,
  geometry: Geometry,
  goal: Goal = :swap,
  only: PcRange? = none,
) -> List<Advice> {
  all_groups = groups.find(recording)
  all_findings = parallel.map(all_groups, group => Findings.of(recording, group, geometry))
  context = Context.of(all_findings)
  parallel
    .map(all_findings, findings => findings.advise(context, goal, only))
    .filter_map(advice => advice)
    .sorted_by(advice => -advice.estimate.before)
}

// What a group's swap would do to the loops as they're printed, whatever the other groups show.
type Findings {
  recording: read Recording,
  geometry: Geometry,
  group: read Group,
  estimate: Estimate,
  reversal: Reversal?,
}
  // If none was found, the swap reverses no write and another access to the same address.
  // - Finding the body's members and their places is only tested.
  claim if @reversal is none {
    safety.is_safe_among(@recording, @group.body, @group.body.members)
  }

fn Findings.of(recording: Recording, group: Group, geometry: Geometry) -> Findings {
  from recording, group
  claim if result.reversal is none { hazards.first_reversal returned none }

  misses = estimate.misses(recording, group.body, geometry)
  reversal = hazards.first_reversal(recording, group.body)
  Findings { recording, geometry, group, estimate: misses, reversal }
}

// Each walker in the trace, and what its group's swap would reverse.
type Context { walkers: Map<Id, (Walker, Reversal?)> }

fn Context.of(all: [Findings]) -> Context {
  var walkers = Map<Id, (Walker, Reversal?)>()
  for findings in all {
    for walker in findings.group.walkers { walkers[walker.id] = (walker, findings.reversal) }
  }

  Context { walkers }
}

fn Context.in_step_with(self, group: Group) -> List<(Walker, Reversal?)> {
  group.body.members
    .filter(member => member.place.is_once_per_iteration())
    .filter_map(member => @walkers.get(member.id))
}

// Walkers that run in step can show different loops, as `gain[y][x % 8]` and `a[y][x]` do. Either
// could be what the programmer wrote, so both swaps have to be safe. This returns what's against
// another's.
fn Context.dispute(self, group: Group) -> Reversal? {
  for (other, reversal) in @in_step_with(group) {
    if reversal is not none and not other.has_bounds_of(group.leader()) { return reversal }
  }

  none
}

// Returns a walker for each different second order that the group's loops show, with its leader
// first.
//
// A loop may go along the row for only one of them, as for `a[y][x]` and not `gain[y][x % 9]`. As
// in a dispute, only a walker that wants two others of the same loops swapped is left out.
fn Context.witnesses(self, group: Group) -> List<Walker> {
  claim result.first() == group.leader()

  leader = group.leader()
  var shown: List<Walker> = [leader]
  for (other, _) in @in_step_with(group) {
    if (other.walk.reach == leader.walk.reach or not other.has_bounds_of(leader))
        and not shown.any(known => known.walk.has_second_order_of(other.walk)) {
      shown.push(other)
    }
  }

  shown
}

// Returns none if no walker is selected.
fn Findings.advise(self, context: Context, goal: Goal, only: PcRange?) -> Advice? {
  // Just the selected walkers are named, and the formula that's printed is the first one's own.
  spec selected = @group.walkers.filter(walker => is_selected(@recording, walker.id, only))
  claim (result is none) == selected.is_empty()
  claim if result is some(advice) {
    advice.walkers == selected.map(walker => walker.id) and advice.walk == selected[0].walk
  }

  // The estimate and the verdict are the whole group's, whichever are selected.
  claim if result is some(advice) {
    advice.estimate == @estimate
      and if @verdict(context.dispute(@group), context.witnesses(@group)) returns verdict {
        advice.verdict == verdict
      }
  }

  named = @group.walkers.filter(walker => is_selected(@recording, walker.id, only))
  printed = try named.first()
  (dispute, witnesses) = (context.dispute(@group), context.witnesses(@group))
  Advice {
    walkers: named.map(walker => walker.id),
    walk: printed.walk,
    estimate: @estimate,
    verdict: @verdict(dispute, witnesses),
    best: match goal {
      :swap => :not_sought
      :best => @best(@group.chooser(printed), dispute, witnesses)
    },
  }
}

fn Findings.verdict(self, dispute: Reversal?, witnesses: [Walker]) -> Verdict {
  // A swap is suggested only if all of the walk was checked, and no reversal was found.
  claim if result is :swap {
    @group.is_all_checked() and @reversal is none and dispute is none
  }

  // A swap that's suggested never reverses a write and another access to the same address, in any
  // form of the loops. Nor does any second order.
  claim if result is :swap {
    safety.is_safe(@recording, @group.body, @group.leader().walk)
  }

  claim if result is :swap {
    every witness in witnesses {
      if witness.walk.has_second_order() { witness.is_second_order_safe(@recording) }
    }
  }

  // A swap that's suggested is never estimated to leave things as they are, or make them worse.
  claim if result is :swap { @estimate.after < @estimate.before }

  // It saves at least a tenth of the estimated misses.
  claim if result is :swap { 10 * @estimate.after <= 9 * @estimate.before }

  // It's withheld for too small a gain only if the gain really is under a tenth.
  claim if result is :gains_too_little and @estimate.before > 0 {
    10 * @estimate.after > 9 * @estimate.before
  }

  if @reversal is some(reversal) { return :reverses(reversal) }
  if not gains_enough(@estimate) { return :gains_too_little }
  if reason_against_any_change(@group, dispute) is some(reason) { return reason }

  // A second order's loops may reach further out than the swap's, and so have more code in them.
  seconds = witnesses
    .filter(witness => witness.walk.has_second_order())
    .map(witness => (witness, witness.body(@recording, :second)))

  if seconds.any(((_, body)) => hazards.first_reversal(@recording, body) is not none) {
    return :may_be_one_loop
  }

  are_other_forms_safe = forms.are_others_safe(@recording, @group.body, @group.leader().walk)
    and witnesses[1..].all(other => {
      forms.are_others_safe(@recording, other.body(@recording, :swap), other.walk)
    })
    and seconds.all(((witness, body)) => forms.are_others_safe(@recording, body, witness.walk))

  if are_other_forms_safe { :swap } else { :loops_may_differ }
}

// These rule out other orders and tiles as well as the swap.
fn reason_against_any_change(group: Group, dispute: Reversal?) -> Verdict? {
  claim (result is none) == (group.is_all_checked() and dispute is none)

  if group.strays > 0 { return :has_strays(group.strays) }
  if group.leader().walk.is_fragmented { return :fragmented }
  dispute.map(reversal => Verdict.disputed(reversal))
}

// `chooser` is the walker whose loops may move.
fn Findings.best(self, chooser: Walker, dispute: Reversal?, witnesses: [Walker]) -> Best {
  // Nothing is chosen unless all of the walk was checked, and no other walker's loops are unsafe.
  // That includes the leader, if it's left out of the selection.
  claim if result is :found(_) {
    @group.is_all_checked() and dispute is none and every witness in witnesses {
      if witness.id != chooser.id { witness.is_second_order_safe(@recording) }
    }
  }

  claim if result is :found(choice) { best.find returned choice }

  if reason_against_any_change(@group, dispute) is not none { return :not_found }

  // The chooser's own second order is checked as the choice is made.
  for other in witnesses {
    if other.id != chooser.id
        and not forms.are_all_safe(@recording, other.body(@recording, :second), other.walk) {
      return :not_found
    }
  }

  choice = best.find(@recording, chooser.id, chooser.walk, @geometry) else return :not_found
  :found(choice)
}
