// Chooses the best order of a walk's loops, or tiles.
import parallel
import ./body { Body }
import ./cache { Geometry }
import ./estimate { Estimate, gains_enough }
import ./forms
import ./recording { Recording }
import ./safety { is_candidate_safe }
import ./sequence { Id }
import ./tiles { Side, Tiling }
import ./walks { Arrangement, Order, Plan, Walk }

pub type Candidate = order(Order) | tiles(Side)

pub data Choice { candidate: Candidate, estimate: Estimate }

// If more loops than this may move, the only orders to be tried are the second and the swap.
const most_listed_loops = 4

const tile_sides: List<Side> = [8, 16, 32, 64]

// Returns none if no candidate is safe and gains enough, or if the second order may be unsafe.
pub fn find(recording: Recording, walker: Id, walk: Walk, geometry: Geometry) -> Choice? {
  // What's chosen is safe, and so is the second order.
  // - Finding the body's members and their places is only tested.
  claim if result is some(choice) {
    if Body.find(recording, walker, Plan { reach: walk.reach, order: :second }) returns body {
      is_candidate_safe(recording, body, walk, choice.candidate)
        and is_candidate_safe(recording, body, walk, :order(:second))
    }
  }

  // It saves at least a tenth of the estimated misses.
  claim if result is some(choice) {
    choice.estimate.after < choice.estimate.before
      and 10 * choice.estimate.after <= 9 * choice.estimate.before
  }

  // The misses that it gives are its own.
  claim if result is some(choice)
      and Body.find(recording, walker, Plan { reach: walk.reach, order: :second }) returns body
      and misses_of(recording, body, choice.candidate, geometry) returns misses {
    choice.estimate.after == misses
  }

  // It has at most 1.1 times the misses of any candidate that can be shown safe.
  claim if result is some(choice)
      and Body.find(recording, walker, Plan { reach: walk.reach, order: :second }) returns body {
    every other in candidates(walk) {
      if is_shown_safe(recording, body, walk, other) returns true
          and misses_of(recording, body, other, geometry) returns misses {
        10 * choice.estimate.after <= 11 * misses
      }
    }
  }

  second = Body.find(recording, walker, Plan { reach: walk.reach, order: :second })
  if not forms.are_all_safe(recording, second, walk) { return none }

  unchanged = estimate.unchanged(recording, second, geometry, _ => {})
  tried = parallel.map(candidates(walk), candidate => {
    after = misses_of(recording, second, candidate, geometry)
    Choice { candidate, estimate: Estimate { ..unchanged, after } }
  })

  choose(tried, candidate => is_shown_safe(recording, second, walk, candidate))
}

// Returns them with the most preferred first. An order that would come twice is only the first.
fn candidates(walk: Walk) -> List<Candidate> {
  var orders: List<Order> = [:second]
  if walk.has_second_order() { orders.push(:wide_swap) }

  depth = walk.second_depths[0]
  if depth <= most_listed_loops and walk.second_depths.all(other => other == depth) {
    var known = orders.map(order => walk.loops_in(order))
    known.push(List.filled_by(walk.largest.loops.size, at => at))
    listed = arrangements(depth).map(loops => Order.listed(loops))
    orders.append(listed.filter(order => not known.has(walk.loops_in(order))))
  }

  orders.map(order => Candidate.order(order)) + tile_sides.map(side => Candidate.tiles(side))
}

// Returns every order of that many loops, alphabetically.
fn arrangements(count: Int) -> List<Arrangement> {
  var begun: List<List<Int>> = [[]]
  for _ in 0..count {
    begun = begun.flat_map(first => {
      List.filled_by(count, at => at).filter(at => not first.has(at)).map(at => first + [at])
    })
  }

  begun.map(loops => Arrangement(loops))
}

fn misses_of(recording: Recording, second: Body, candidate: Candidate, geometry: Geometry) -> Int {
  match candidate {
    :order(order) => estimate.misses_after(recording, second.in_order(order), geometry)
    :tiles(side) =>
      estimate.misses_after(recording, second, geometry, Tiling.new(recording, second, side))
  }
}

// `second` is the body of the second order, which has been found safe.
fn is_shown_safe(recording: Recording, second: Body, walk: Walk, candidate: Candidate) -> Bool {
  claim if result
      and second.plan.order is :second
      and is_candidate_safe(recording, second, walk, :order(:second)) {
    is_candidate_safe(recording, second, walk, candidate)
  }

  proof if second.plan.order is :second
      and is_candidate_safe(recording, second, walk, :order(:second))
      and candidate is :tiles(side) {
    safety.tiles_are_safe(recording, second, walk, side)
  }

  match candidate {
    :tiles(_) => true  // They only reverse what the second order does.
    :order(:second) => is_safe_as_printed(recording, second, walk)
    :order(order) => forms.are_all_safe(recording, second.in_order(order), walk)
  }
}

// The second order is printed for the largest call. Another call with a shorter chain may have the
// same loops in the source, and then all of those would move in it too.
fn is_safe_as_printed(recording: Recording, second: Body, walk: Walk) -> Bool {
  printed = second.plan.depth(walk.largest)
  if walk.second_depths.all(depth => depth >= printed) { return true }

  plan = Plan { reach: walk.reach, order: :stretched(printed) }
  forms.are_all_safe(recording, Body.find(recording, second.members[0].id, plan), walk)
}

// Takes the most preferred first. A check of safety is slow, so it makes only those that matter.
fn choose(tried: [Choice], passes: fn(Candidate) -> Bool) -> Choice? {
  claim if result is some(choice) {
    tried.has(choice) and gains_enough(choice.estimate) and passes(choice.candidate)
  }

  // If any is safe and gains enough, one is chosen, and it has at most 1.1 times that one's misses.
  claim every other in tried {
    if gains_enough(other.estimate) and passes(other.candidate) {
      result is some(choice) and 10 * choice.estimate.after <= 11 * other.estimate.after
    }
  }

  // It's the first such: each one before it has over 1.1 times the misses of one that's safe.
  claim if result is some(choice) {
    every other in tried[..tried.find(choice) else 0] {
      if gains_enough(other.estimate) and passes(other.candidate) {
        any better in tried {
          passes(better.candidate) and 10 * other.estimate.after > 11 * better.estimate.after
        }
      }
    }
  }

  gaining = tried.filter(one => gains_enough(one.estimate))
  by_misses = gaining.sorted_by(one => one.estimate.after)
  fewest = try by_misses.first_where(one => passes(one.candidate))

  // Those with fewer misses than that were found unsafe.
  least = fewest.estimate.after
  gaining.first_where(one => {
    least <= one.estimate.after
      and 10 * one.estimate.after <= 11 * least
      and (one == fewest or passes(one.candidate))
  })
}
