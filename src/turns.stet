// Cuts the sequence of instructions into turns, and counts equal turns that come together.
//
// A turn goes from one of the leader's accesses up to its next. A regular loop is then one turn and
// a count, wherever the pages' ends fall.
import ./sequence { Id, Page }

// A longer turn is passed on in parts.
const longest_turn = 4096

// Ids are passed to `visit` with the number of times that they come. If that's more than once, the
// leader is either the first of them and no other, or isn't among them.
pub type Turns { leader: Id, finished: List<Id> = [], times: Int = 0, unfinished: List<Id> = [] }

pub fn Turns.new(leader: Id) -> Turns { Turns { leader } }

// Leaves out the ids that aren't wanted. It may hold some others back, until `flush`.
pub fn Turns.add_page<E>(
  edit self,
  page: Page,
  is_wanted: fn(Id) -> Bool,
  visit: fn([Id], Int) fails E,
) {
  page.each_stretch((all_ids, times) => {
    ids = all_ids.filter(is_wanted)
    if ids.is_empty() { return }

    leaders = ids.count(id => id == @leader)
    if leaders == 0 and times > 1 {
      @flush(visit)
      visit(ids, times)
      return
    }

    // Two passes finish a turn, and each later pass would finish the same one again.
    written = if leaders == 1 and ids.size < longest_turn { min(times, 2) } else { times }
    for _ in 0..written {
      for id in ids { @add(id, visit) }
    }

    @times += times - written
  })
}

pub fn Turns.flush<E>(edit self, visit: fn([Id], Int) fails E) {
  if @times > 0 and @unfinished == @finished {
    @times += 1
    @unfinished.clear()
  }

  if @times > 0 { visit(@finished, @times) }
  if not @unfinished.is_empty() { visit(@unfinished, 1) }
  @times = 0
  @finished.clear()
  @unfinished.clear()
}

inline fn Turns.add<E>(edit self, id: Id, visit: fn([Id], Int) fails E) {
  if id == @leader and not @unfinished.is_empty() {
    if @unfinished != @finished {
      if @times > 0 { visit(@finished, @times) }
      swap(edit @finished, edit @unfinished)
      @times = 0
    }

    @times += 1
    @unfinished.clear()
  } else if @unfinished.size == longest_turn {
    @flush(visit)
  }

  @unfinished.push(id)
}
