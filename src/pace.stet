// Checks that an instruction keeps step with the walker, so that its nth access is in the nth
// iteration.
import ./body { Body, Member }
import ./recording { Recording, access_is_in_its_stream }
import ./safety { has_walker, iterations_at }
import ./sequence { Id, Page, cycled, ids_of }

pub spec fn is_in_step(recording: Recording, body: Body, member: Member) -> Bool {
  opaque

  has_walker(recording, body) and every time, id in recording.ids() {
    count = recording.count_before(id, time)
    id != member.id or iterations_at(recording, body, member, time) == (count, count)
  }
}

pub fn keeps_step(recording: Recording, body: Body, member: Member) -> Bool {
  claim if result { is_in_step(recording, body, member) }

  pace = Pace { walker: body.members[0].id, member: member.id, lead: Int(member.place is :after) }
  has_same_count = recording.streams[pace.member].count == recording.streams[pace.walker].count
  is_steady = if pace.member == pace.walker {
    member.place is :walker
  } else {
    member.place is :before | :after and has_same_count and pace.is_kept(recording)
  }

  proof if is_steady {
    prove every time, id in recording.ids() {
      count = recording.count_before(id, time)
      id != member.id or iterations_at(recording, body, member, time) == (count, count)
    } by {
      access_is_in_its_stream(recording, time)
    }
  }

  is_steady
}

// At each of the member's accesses, the walker should have made `lead` more than it has.
data Pace { walker: Id, member: Id, lead: Int }

spec fn Pace.lead_in(self, ids: [Id]) -> Int { ids.count_of(@walker) - ids.count_of(@member) }

// Whether these ids keep the pace, if the walker is `ahead` by that many at their start.
spec fn Pace.holds(self, ids: [Id], ahead: Int) -> Bool {
  opaque

  claim result or ids.has(@member)

  every at, id in ids { id != @member or ahead + @lead_in(ids[..at]) == @lead }
}

fn Pace.is_kept(self, recording: Recording) -> Bool {
  claim if result { @holds(recording.ids(), 0) }

  (from, to) = recording.page_range([@walker, @member])
  spec skipped = ids_of(recording.pages[..from])
  proof sequence.first_pages_come_first(recording.pages, from)
  prove not skipped.has(@member) and not skipped.has(@walker)

  var ahead = 0
  for at in from..to {
    spec done = ids_of(recording.pages[..at])

    invariant @holds(done, 0) and ahead == @lead_in(done)

    ahead = @after_page(recording.pages[at], ahead) else return false
    proof {
      sequence.first_pages_come_first(recording.pages, at + 1)
      holds_in_parts(self, done, recording.pages[at].ids(), 0)
    }
  }

  spec checked = ids_of(recording.pages[..max(from, to)])
  proof {
    sequence.first_pages_come_first(recording.pages, max(from, to))
    prove not recording.ids()[checked.size..].has(@member)
    holds_in_parts(self, checked, recording.ids()[checked.size..], 0)
  }

  true
}

// This and `after` return how far ahead the walker then is, or none if the pace is broken.
fn Pace.after_page(self, page: Page, ahead: Int) -> Int? {
  claim if result is some(then) {
    @holds(page.ids(), ahead) and then == ahead + @lead_in(page.ids())
  }

  ids = page.unpacked()
  then = try @after(ids, ahead)
  if page.passes == 0 { return then }

  repeated = ids.last_items(page.loop_size)
  if @after(repeated, then) != then { return none }
  proof {
    holds_on_every_pass(self, repeated, page.passes, then)
    holds_in_parts(self, ids, cycled(repeated, repeated.size * page.passes), ahead)
  }

  then
}

fn Pace.after(self, ids: [Id], ahead: Int) -> Int? {
  claim if result is some(then) { @holds(ids, ahead) and then == ahead + @lead_in(ids) }

  var now = ahead, at = 0, turn = 0  // `turn` is where the member's latest access may have been.
  while at < ids.size {
    invariant 0 <= turn <= at <= ids.size
      and @holds(ids[..at], ahead)
      and now == ahead + @lead_in(ids[..at])

    if ids[at] == @member {
      if now != @lead { return none }

      // Turns that repeat the latest one are passed over in bulk.
      size = at - replace(edit turn, at)
      repeats = if size > 0 and ids[at - size] == @member {
        sequence.shared_size(ids[at..], ids[at - size..]) / size
      } else {
        0
      }

      if repeats > 0 {
        proof holds_on_equal_turns(self, ids, ahead, at, size, repeats)
        at += repeats * size
        continue
      }
    }

    now += Int(ids[at] == @walker) - Int(ids[at] == @member)
    at += 1
  }

  now
}

proof fn holds_in_parts(pace: Pace, first: [Id], second: [Id], ahead: Int) {
  require pace.holds(first, ahead), pace.holds(second, ahead + pace.lead_in(first))
  claim pace.holds(first + second, ahead)
}

proof fn holds_on_every_pass(pace: Pace, ids: [Id], passes: Int, ahead: Int) {
  require pace.holds(ids, ahead), pace.lead_in(ids) == 0, passes >= 0
  decreases passes

  spec all = cycled(ids, ids.size * passes)
  claim pace.holds(all, ahead) and pace.lead_in(all) == 0

  if passes > 0 {
    holds_on_every_pass(pace, ids, passes - 1, ahead)
    sequence.after_whole_passes(ids, passes - 1, ids.size)
    holds_in_parts(pace, cycled(ids, ids.size * (passes - 1)), ids, ahead)
  }
}

proof fn holds_on_equal_turns(pace: Pace, ids: [Id], ahead: Int, at: Int, size: Int, repeats: Int) {
  spec end = at + repeats * size

  require 0 < size <= at < end <= ids.size, repeats > 0, ids[at - size] == pace.member
  require pace.holds(ids[..at], ahead), ahead + pace.lead_in(ids[..at]) == pace.lead
  require every i in 0..end - at { ids[at..][i] == ids[at - size..][i] }

  claim pace.holds(ids[..end], ahead) and pace.lead_in(ids[..end]) == pace.lead_in(ids[..at])

  (earlier, turn) = (ids[..at - size], ids[at - size..at])

  sequence.repeating_continues(ids[..end], at, size)
  holds_on_every_pass(pace, turn, repeats, pace.lead)
  holds_in_parts(pace, ids[..at], cycled(turn, size * repeats), ahead)
}
