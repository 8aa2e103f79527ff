// Runs each sweep through a cache, in the order that a plan or tiles would give it.
//
// It finds the new positions of a strip's accesses, and holds them until nothing more can come
// before them.
import ./body { Body }
import ./cache { Geometry }
import ./held { Held, HeldCache, Phase }
import ./recording { Recording }
import ./sequence { Id }
import ./side_loops { SideLoop }
import ./strips { Lane, Slot, Strip }
import ./tiles { Tiling }
import ./visits { Itinerary }

pub type ReorderedCache {
  cache: HeldCache,
  walker: Id,
  itinerary: Itinerary,
  tiling: Tiling?,
  misses: Int = 0,

  // Accesses are held until the walker leaves the sweep. Tiles don't have to wait as long, so once
  // more than `enough` pieces are held, it's only until the `end` of their stripe.
  held: Held,
  sweep: Int = 0,
  enough: Int,
  end: Int? = none,
  beyond: Held,  // Other instructions may get there first.

  // A routine's calls often make the same accesses. The second such sweep leaves the cache as it
  // found it, so each later one misses as often.
  latest: Held,
  repeat_misses: Int? = none,
}

// For tiles, the body's plan has to be the second order.
pub fn ReorderedCache.new(
  recording: Recording,
  body: Body,
  geometry: Geometry,
  take tiling: Tiling? = none,
  enough: Int = Int.max_value(),
) -> ReorderedCache {
  walker = body.members[0].id
  (itinerary, empty) =
    (Itinerary.new(recording.streams[walker].addresses, body, tiling), Held.new(tiling))
  ReorderedCache {
    cache: HeldCache.new(geometry),
    walker,
    itinerary,
    tiling,
    held: empty,
    enough,
    beyond: empty,
    latest: empty,
  }
}

// Takes the strips in the trace's order.
pub fn ReorderedCache.add(edit self, strip: Strip) {
  if strip.passes == 1 { return @add_lanes(strip, _ => true) }

  // A lane that's a step ahead comes to each position a pass before the others do.
  first = strip.lanes[0].slot.earliest
  @add_lanes(strip, slot => slot.earliest > first)
  @add_lanes(strip, slot => slot.earliest <= first)
  @cache.width = strip.lanes.size + @itinerary.per_iteration
}

// Returns the misses of all the sweeps.
pub fn ReorderedCache.finish(take self) -> Int {
  @run_held()
  @run_held()  // This is what was beyond.
  @misses
}

inline fn ReorderedCache.add_lanes(edit self, strip: Strip, is_wanted: fn(Slot) -> Bool) {
  (lanes, passes, step) = (strip.lanes, strip.passes, @tiling?.step() else strip.step)
  may_have_loop = passes == 1 or strip.has_side_loop
  var at = 0
  while lanes.get(at) is some(lane) {
    if not is_wanted(lane.slot) {
      at += 1
    } else if may_have_loop and SideLoop.at_start_of(lanes[at..]) is some(found) {
      at += found.size()
      position = @position_of(lane.slot)
      @holder(lane.slot.sweep, position).add_side_loop(found, position, passes, step)
    } else {
      @add_lane(lane, passes, step)
      at += 1
    }
  }
}

inline fn ReorderedCache.position_of(self, slot: Slot) -> Int {
  if @tiling is some(tiling) { tiling.earliest(slot) } else { slot.earliest }
}

inline fn ReorderedCache.add_lane(edit self, lane: Lane, passes: Int, step: Int) {
  if @itinerary.per_pass(lane.id) is some(own) {
    return @add_visits(lane, if own.is_at_top { :entering } else { :leaving })
  }

  position = @position_of(lane.slot)
  if lane.id == @walker { @walk_to(lane.slot.sweep, position) }
  @holder(lane.slot.sweep, position).add(lane, position, :inside, passes, step)
}

// Code that runs once in each pass of an outer loop makes the same access in each visit to that
// pass.
fn ReorderedCache.add_visits(edit self, lane: Lane, phase: Phase) {
  unmoving = Lane { ..lane, stride: 0 }
  for one in @itinerary.visits(lane.id, lane.slot.earliest, @tiling) {
    @holder(lane.slot.sweep, one.position).add(unmoving, one.position, phase, one.count, one.step)
  }
}

inline fn ReorderedCache.holder(self, sweep: Int, position: Int) -> edit Held {
  if @is_beyond(sweep, position) { @beyond } else { @held }
}

inline fn ReorderedCache.is_beyond(self, sweep: Int, position: Int) -> Bool {
  sweep > @sweep or (@end is some(end) and position >= end)
}

inline fn ReorderedCache.walk_to(edit self, sweep: Int, position: Int) {
  if @is_beyond(sweep, position) {
    @run_held()
    (@sweep, @end) = (sweep, none)
  } else if @held.size() > @enough and @end is none {
    @end = @tiling.map(tiling => tiling.stripe_end(position))
  }
}

fn ReorderedCache.run_held(edit self) {
  var due = replace(edit @held, replace(edit @beyond, Held.new(@tiling)))
  if due.size() == 0 { return }

  due.sort()
  is_repeat = due == @latest
  known = if is_repeat { @repeat_misses } else { none }
  misses = known else @cache.run(due)
  @misses += misses
  @repeat_misses = if is_repeat { misses } else { none }
  @latest = due
}
