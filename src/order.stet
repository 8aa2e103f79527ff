// The order in which instructions made their accesses, which the formulas alone don't give.
//
// It's kept in pages that can each be unpacked alone. A loop repeats the same few instructions, so
// a page of one takes a few bytes.

// An instruction's position in the recording.
pub type Id = u32

pub const page_size = 1 << 14

// One instruction, and then `length` more that each repeat the one `distance` before it.
type Phrase { id: Id, distance: u16, length: u16 }

// `start` is how many accesses came before the page.
pub type Page { pub readonly start: Int = 0, phrases: List<Phrase> }

pub fn Page.pack(ids: [Id]) -> Page {
  require ids.size <= page_size
  tested claim result.unpacked() == ids

  // Where each instruction last began a phrase. A collision only costs space.
  var began_at = [u16(0); 1024], phrases = List<Phrase>(), at = 0
  while at < ids.size {
    id = ids[at]
    distance = max(at - replace(edit began_at[id % 1024], u16(at)), 1)
    var end = at + 1
    while end < ids.size and ids[end] == ids[end - distance] { end += 1 }
    phrases.push(Phrase { id, distance: u16(distance), length: u16(end - at - 1) })
    at = end
  }

  Page { phrases }
}

fn Page.size(self) -> Int { @phrases.sum(phrase => 1 + Int(phrase.length)) }

pub fn Page.unpacked(self) -> List<Id> {
  var ids = List.filled(@size(), Id(0)), at = 0
  for phrase in @phrases {
    ids[at] = phrase.id
    end = at + 1 + phrase.length
    for next in at + 1..end { ids[next] = ids[next - phrase.distance] }
    at = end
  }

  ids
}

// An instruction's first access in a page always begins a phrase, so this needn't unpack it.
pub fn Page.has_any(self, is_wanted: fn(Id) -> Bool) -> Bool {
  @phrases.any(phrase => is_wanted(phrase.id))
}

// Replaces each id by the one at that position.
pub fn Page.renumbered(take self, new_ids: [Id]) -> Page {
  for edit phrase in @phrases { phrase.id = new_ids[phrase.id] }
  self
}

// Collects ids into pages.
pub type Order { pages: List<Page> = [], paged_size: Int = 0, unpacked: List<Id> = [] }

pub fn Order.new() -> Order { Order {} }

pub fn Order.size(self) -> Int { @paged_size + @unpacked.size }

pub inline fn Order.add(edit self, id: Id) {
  @unpacked.push(id)
  if @unpacked.size == page_size { @end_page() }
}

pub fn Order.add_page(edit self, take page: Page) {
  @end_page()
  @push(page)
}

pub fn Order.finish(take self) -> List<Page> {
  @end_page()
  @pages
}

fn Order.end_page(edit self) {
  if @unpacked.is_empty() { return }

  @push(Page.pack(@unpacked))
  @unpacked.clear()
}

fn Order.push(edit self, take page: Page) {
  page.start = @paged_size
  @paged_size += page.size()
  @pages.push(page)
}

test "a page unpacks to what was packed" (choices: List<u8>, wanted: u8) {
  ids = choices.map(choice => Id(choice % 3) * 512)
  page = Page.pack(ids)
  expect page.unpacked() == ids
  expect page.has_any(id => id == Id(wanted % 3) * 512) == ids.has(Id(wanted % 3) * 512)
}

test "a full page of nested loops packs into a few phrases" {
  ids = List.filled_by(page_size, at => Id(if at % 21 == 0 { 7 } else { at % 21 % 2 }))
  expect Page.pack(ids).unpacked() == ids
  expect Page.pack(ids).phrases.size <= 10
}
