// Finds what else runs in the loops of a column-wise walk, and in which iteration.
//
// A trace has no branches in it, so an access between two of the walker's could belong to the end
// of one iteration or to the start of the next. That's settled for an instruction that runs exactly
// once on every pass of one of the loops. Any other is taken to be in both.
import ./order { Id, page_size }
import ./recording { Recording, Stream }
import ./schedule { Iteration, Schedule }

// Where an instruction is in the loops, compared with the walker.
pub type Place = outside | walker | before | after | unknown

pub type Body {
  walker: Id,
  reach: Int,
  pub readonly places: List<Place>,

  // The instructions that run once in every iteration, including the walker.
  pub readonly in_step: List<Id>,
}

// The positions that an access could have after the swap.
pub data Slot { earliest: Int, latest: Int, sweep: Int }

// What an instruction did in the gaps between the iterations of a sweep. A gap's level is the
// number of loops that restart after it.
type Tally {
  count: Int = 0,
  lowest_level: Int = Int.max_value(),
  last_gap: Int = -1,
  ran_twice_in_a_gap: Bool = false,
}

type Survey { tallies: List<Tally>, gaps_by_level: List<Int>, sweeps: Int }

pub fn Body.find(recording: Recording, walker: Id, reach: Int) -> Body {
  survey = Survey.of(recording, walker, reach)
  var places = List.filled_by(recording.streams.size, id => {
    survey.place(survey.tallies[id], recording.streams[id], recording.streams[walker])
  })

  places[walker] = :walker
  var in_step = List<Id>()
  for id, place in places {
    if place is :walker or (place is :before | :after and survey.tallies[id].lowest_level == 0) {
      in_step.push(Id(id))
    }
  }

  Body { walker, reach, places, in_step }
}

// Returns the instructions that run in the loops, including the walker.
pub fn Body.members(self) -> List<Id> {
  List.filled_by(@places.size, id => Id(id)).filter(id => @places[id] is not :outside)
}

fn Survey.of(recording: Recording, walker: Id, reach: Int) -> Survey {
  stream = recording.streams[walker]
  var tallies = List.filled(recording.streams.size, Tally {})
  var gaps_by_level = List.filled(reach + 1, 0), sweeps = 1
  var schedule = Schedule.new(reach), gap = 0
  var level = reach + 1  // This is above the reach between sweeps.
  _ = schedule.next(stream.addresses)
  for page in recording.pages[stream.first_time / page_size..stream.last_time / page_size + 1] {
    if level > reach and not page.has_any(id => id == walker) { continue }
    for id in page.unpacked() {
      if id == walker {
        next = schedule.next(stream.addresses) else break
        (gap, level, sweeps) = (gap + 1, next.restarted, next.sweep + 1)
        if level <= reach { gaps_by_level[level] += 1 }
      } else if level <= reach {
        tallies[id].add(gap, level)
      }
    }
  }

  Survey { tallies, gaps_by_level, sweeps }
}

inline fn Tally.add(edit self, gap: Int, level: Int) {
  @count += 1
  @lowest_level = min(@lowest_level, level)
  if @last_gap == gap { @ran_twice_in_a_gap = true }
  @last_gap = gap
}

// An instruction that runs on every pass of a loop is seen once in each gap at that level or above,
// and once more for each sweep. Its first and last accesses show at which end of the sweep that is.
fn Survey.place(self, tally: Tally, stream: Stream, walker: Stream) -> Place {
  if tally.count == 0 { return :outside }

  is_in_every_gap = tally.count == @gaps_by_level[tally.lowest_level..].sum()
  if tally.ran_twice_in_a_gap or not is_in_every_gap or stream.count != tally.count + @sweeps {
    return :unknown
  }

  match (stream.first_time < walker.first_time, stream.last_time < walker.last_time) {
    (true, true) => :before
    (false, false) => :after
    else => :unknown
  }
}

// Visits the accesses of the chosen instructions, in the trace's order. None may be outside the
// loops.
pub fn Body.replay<E>(
  self,
  recording: Recording,
  is_chosen: [Bool],
  visit: fn(Id, u64, Slot) fails E,
) {
  addresses = recording.streams[@walker].addresses
  var schedule = Schedule.new(@reach)
  var next = schedule.next(addresses) else panic("an instruction has an access")
  var previous = next
  recording.replay(
    id => is_chosen[id] or id == @walker,
    (id, address) => {
      if id == @walker {
        previous = next
        next = schedule.next(addresses) else previous
      }

      if is_chosen[id] {
        visit(id, address, slot_between(previous, next, @places[id]))
      }
    },
  )
}

inline fn slot_between(previous: Iteration, next: Iteration, place: Place) -> Slot {
  match place {
    :walker | :after => slot_in(previous)
    :before => slot_in(next)
    :unknown => Slot {
      earliest: min(previous.position, next.position),
      latest: max(previous.position, next.position),
      sweep: previous.sweep,
    }
    :outside => panic("only the body is replayed")
  }
}

inline fn slot_in(iteration: Iteration) -> Slot {
  Slot { earliest: iteration.position, latest: iteration.position, sweep: iteration.sweep }
}
