// The sequence in which instructions made their accesses, which the formulas alone don't give.
//
// It's kept in pages that can each be unpacked alone. A loop repeats the same few instructions, so
// a page of one takes a few bytes.
part proofs/sequence

// An instruction's position in the recording.
pub type Id = u32

pub const page_size = 1 << 14

// From this length on, it pays to compare and copy ids in bulk.
const long_phrase = 16

// One instruction, and then `length` more that each repeat the one `distance` before it.
type Phrase { id: Id, distance: u16, length: u16 }

// A page may end in a long loop: its last `loop_size` ids are then run `passes` more times.
pub type Page {
  pub readonly start: Int = 0,  // How many accesses came before the page.
  phrases: List<Phrase>,
  pub readonly loop_size: Int = 0,
  pub readonly passes: Int = 0,
}
  claim are_valid(@phrases) and 0 <= @loop_size <= spelled(@phrases).size and @passes >= 0

// The first `count` ids of a loop that runs these over and over.
pub spec fn cycled<T: Exact>(items: [T], count: Int) -> [T] {
  opaque

  claim result.size == if items.size == 0 { 0 } else { max(count, 0) }
  claim every at in 0..result.size { result[at] == items[at % items.size] }
  claim if count == items.size { result == items }

  if items.size == 0 { [] } else { range_list(0, count).map(at => items[at % items.size]) }
}

// The ids, and then `count` more that each repeat the one `distance` before it.
spec fn continued(ids: [Id], distance: Int, count: Int) -> [Id] {
  ids + cycled(ids.last_items(max(distance, 0)), count)
}

spec fn spelled(phrases: [Phrase]) -> [Id] {
  opaque

  last = phrases.last() else return []
  continued(spelled(phrases[..phrases.size - 1]) + [last.id], last.distance, last.length)
}

pub spec fn Page.ids(self) -> [Id] {
  continued(spelled(@phrases), @loop_size, @loop_size * @passes)
}

pub spec fn ids_of(pages: [Page]) -> [Id] { pages.flat_map(page => page.ids()) }

// Whether each page's `start` is right.
pub spec fn are_numbered(pages: [Page]) -> Bool {
  every at, page in pages { page.start == ids_of(pages[..at]).size }
}

pub fn Page.pack(ids: [Id]) -> Page {
  require ids.size <= page_size
  claim spelled(result.phrases) == ids and result.ids() == ids

  // Where each instruction last began a phrase. A collision only costs space.
  var began_at = [u16(0); 1024], phrases = List<Phrase>(), at = 0
  while at < ids.size {
    invariant 0 <= at <= ids.size and are_valid(phrases) and spelled(phrases) == ids[..at]

    id = ids[at]
    distance = max(at - replace(edit began_at[id % 1024], u16(at)), 1)
    var end = at + 1
    while end < ids.size and ids[end] == ids[end - distance] {
      end += 1
      if end - at == long_phrase { end += shared_size(ids[end..], ids[end - distance..]) }
    }

    phrases.push(Phrase { id, distance: u16(distance), length: u16(end - at - 1) })
    proof { repeating_continues(ids[..end], at + 1, distance) }

    at = end
  }

  Page { phrases }
}

// Returns how many ids the two have in common at the start.
pub simd fn shared_size(shorter: [Id], longer: [Id]) -> Int {
  require shorter.size <= longer.size
  claim 0 <= result <= shorter.size and every at in 0..result { shorter[at] == longer[at] }

  for at in 0..shorter.size {
    if shorter[at] != longer[at] { return at }
  }

  shorter.size
}

fn Page.unpacked_size(self) -> Int {
  claim result == spelled(@phrases).size

  proof spelled_size(@phrases)
  @phrases.sum(phrase => 1 + Int(phrase.length))
}

// This leaves out the loop's further passes.
pub fn Page.unpacked(self) -> List<Id> {
  claim result == spelled(@phrases)

  var ids = List.filled(@unpacked_size(), Id(0)), at = 0
  for done, phrase in @phrases {
    invariant ids.size == spelled(@phrases).size
      and 0 <= at <= ids.size
      and ids[..at] == spelled(@phrases[..done])

    proof { first_phrases_are_valid(@phrases, done + 1) }

    ids[at] = phrase.id
    end = at + 1 + phrase.length
    repeat_from(edit ids[..end], at + 1, phrase.distance)
    at = end
  }

  ids
}

// Makes each id from `from` on repeat the one `distance` before it.
inline fn repeat_from(edit ids: [Id], from: Int, distance: Int) {
  proved require 0 <= distance <= from <= ids.size and (distance > 0 or from == ids.size)
  claim ids == continued((old ids)[..from], distance, ids.size - from)

  if ids.size - from < long_phrase {
    for at in from..ids.size { ids[at] = ids[at - distance] }

    proof if distance > 0 { repeating_continues(ids, from, distance) }
    return
  }

  var at = from
  while at < ids.size {
    count = min(ids.size - at, at - from + distance)
    proof copying_continues((old ids)[..from], distance, at - from, count)
    ids.copy_items(from - distance, at, count)
    at += count
  }
}

// Visits all of the page's ids, in stretches that each come some number of times running.
pub fn Page.each_stretch<E>(self, visit: fn([Id], Int) fails E) {
  ids = @unpacked()
  visit(ids, 1)
  if @passes > 0 { visit(ids.last_items(@loop_size), @passes) }
}

pub inline fn Page.each_id<E>(self, visit: fn(Id) fails E) {
  @each_stretch((ids, times) => {
    for _ in 0..times {
      for id in ids { visit(id) }
    }
  })
}

// An instruction's first access in a page always begins a phrase, so this needn't unpack it.
pub fn Page.has_any(self, is_wanted: fn(Id) -> Bool) -> Bool {
  claim result or every id in @ids() { not is_wanted(id) }

  proof { each_id_begins_a_phrase(@phrases) }

  @phrases.any(phrase => is_wanted(phrase.id))
}

// Replaces each id by the one at that position.
pub fn Page.renumbered(take self, new_ids: [Id]) -> Page {
  claim are_renumbered(result.ids(), @ids(), new_ids)

  spec before = @phrases
  for edit phrase in @phrases { phrase.id = new_ids[phrase.id] }
  proof {
    renumbered_phrases(@phrases, before, new_ids)
    renumbered_loop(spelled(@phrases), spelled(before), new_ids, @loop_size, @loop_size * @passes)
  }

  self
}

// A loop of at least this many accesses ends its page, and is never written out.
const long_loop = page_size / 4

// Collects ids into pages.
pub type Sequence {
  pages: List<Page> = [],
  paged_size: Int = 0,
  unpacked: List<Id> = [],

  // Unless `loop_size` is 0, that many of the last unpacked ids have since been run `passes` more
  // times, and then as far as `phase`.
  loop_size: Int = 0,
  passes: Int = 0,
  phase: Int = 0,
}
  claim @paged_size == ids_of(@pages).size and 0 <= @loop_size <= @unpacked.size and @passes >= 0
  claim 0 <= @phase < max(@loop_size, 1) and are_numbered(@pages)

pub spec fn Sequence.ids(self) -> [Id] {
  ids_of(@pages) + continued(@unpacked, @loop_size, @loop_size * @passes + @phase)
}

pub fn Sequence.new() -> Sequence {
  claim result.ids() == []

  Sequence {}
}

pub fn Sequence.size(self) -> Int {
  claim result == @ids().size

  @paged_size + @unpacked.size + @loop_size * @passes + @phase
}

pub inline fn Sequence.add(edit self, id: Id) {
  claim @ids() == (old self).ids() + [id]

  if @loop_size > 0 {
    if id == @loop_ids()[@phase] {
      @phase += 1
      if @phase == @loop_size { (@passes, @phase) = (@passes + 1, 0) }
      return
    }

    @end_loop()
  }

  if @unpacked.size == page_size { @end_page() }
  @unpacked.push(id)
}

// Adds the ids `passes` times over.
pub fn Sequence.add_loop(edit self, ids: [Id], passes: Int) {
  require 1 <= ids.size <= long_loop, passes >= 1
  claim @ids() == (old self).ids() + cycled(ids, ids.size * passes)

  if ids.size == @loop_size
      and ids.starts_with(@loop_ids()[@phase..])
      and ids.ends_with(@loop_ids()[..@phase]) {
    proof same_loop_goes_on(
      @unpacked.last_items(@loop_size),
      @passes,
      @phase,
      ids,
      ids.size * passes,
    )
    @passes += passes
    return
  }

  @end_loop()

  // This leaves room to write the loop out, if it ends before it's long.
  if @unpacked.size + long_loop + 2 * ids.size > page_size { @end_page() }
  @unpacked.extend(ids)
  (@loop_size, @passes) = (ids.size, passes - 1)
  proof after_whole_passes(ids, 1, ids.size * (passes - 1))
}

pub fn Sequence.add_page(edit self, take page: Page) {
  claim @ids() == (old self).ids() + page.ids()

  if page.unpacked_size() > 256 {
    @end_loop()
    @end_page()
    @push(page)
    return
  }

  // A small page is taken apart, so that a loop is joined up again where a batch's end cut it.
  proof after_whole_passes(spelled(page.phrases), 1, 0)
  page.each_stretch((ids, times) => @add_stretch(ids, times))
}

// Adds another sequence's pages, whose ids are positions in `new_ids`.
pub fn Sequence.add_pages(edit self, take pages: List<Page>, new_ids: [Id]) {
  spec earlier = (old self).ids()
  claim earlier.is_prefix_of(@ids())
    and are_renumbered(@ids()[earlier.size..], ids_of(pages), new_ids)

  spec var added: [Id] = []
  for done, page in take pages {
    invariant @ids() == earlier + added
      and are_renumbered(added, ids_of((old pages)[..done]), new_ids)

    renumbered = page.renumbered(new_ids)
    spec added = added + renumbered.ids()
    @add_page(renumbered)
  }
}

fn Sequence.add_stretch(edit self, ids: [Id], times: Int) {
  claim if times >= 1 { @ids() == (old self).ids() + cycled(ids, ids.size * times) }

  if times > 1 {
    @add_loop(ids, times)
  } else {
    for done, id in ids {
      invariant @ids() == (old self).ids() + ids[..done]

      @add(id)
    }
  }
}

pub fn Sequence.finish(take self) -> List<Page> {
  claim ids_of(result) == @ids() and are_numbered(result)

  @end_loop()
  @end_page()
  @pages
}

inline fn Sequence.loop_ids(self) -> [Id] { @unpacked[@unpacked.size - @loop_size..] }

fn Sequence.end_loop(edit self) {
  claim @ids() == (old self).ids() and @loop_size == 0

  written = @unpacked.size
  proof if @loop_size > 0 {
    after_whole_passes(@unpacked.last_items(@loop_size), @passes, @phase)
  }

  if @loop_size * @passes >= long_loop {
    @push(Page { ..Page.pack(@unpacked), loop_size: @loop_size, passes: @passes })
    @unpacked.copy_items(written - @loop_size, 0, @phase)
    @unpacked.truncate(@phase)
  } else {
    @unpacked.grow_by(@loop_size * @passes + @phase, 0)
    repeat_from(edit @unpacked, written, @loop_size)
  }

  (@loop_size, @passes, @phase) = (0, 0, 0)
}

fn Sequence.end_page(edit self) {
  proved require @loop_size == 0
  claim @ids() == (old self).ids() and @unpacked == [] and @loop_size == 0

  if @unpacked.is_empty() { return }

  @push(Page.pack(@unpacked))
  @unpacked.clear()
}

fn Sequence.push(edit self, take page: Page) {
  claim ids_of(@pages) == ids_of(old @pages) + page.ids()

  page.start = @paged_size
  @paged_size += page.unpacked_size() + page.loop_size * page.passes
  @pages.push(page)
}

test "a page unpacks to what was packed" (choices: List<u8>, wanted: u8) {
  ids = choices.map(choice => Id(choice % 3) * 512)
  page = Page.pack(ids)
  expect page.unpacked() == ids
  expect page.has_any(id => id == Id(wanted % 3) * 512) == ids.has(Id(wanted % 3) * 512)
}

test "a full page of nested loops packs into a few phrases" {
  ids = List.filled_by(page_size, at => Id(if at % 21 == 0 { 7 } else { at % 21 % 2 }))
  expect Page.pack(ids).unpacked() == ids
  expect Page.pack(ids).phrases.size <= 10
}
