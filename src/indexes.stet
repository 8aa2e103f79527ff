// Finds an instruction in some other list, more quickly than a Map would.
import ./sequence { Id }

// An instruction's entry is its index plus 1, or 0 if it has none.
pub type Indexes { entries: List<u32> = [] }

pub fn Indexes.new() -> Indexes { Indexes {} }

// Whether it gives each of these instructions its position among them, and has no others.
pub spec fn Indexes.are_of(self, ids: [Id]) -> Bool {
  (every index, id in ids { @get(id) == index }) and every id: Id {
    if @get(id) is some(index) { ids.get(index) == id }
  }
}

pub fn Indexes.of(ids: [Id]) -> Indexes {
  claim result.are_of(ids)

  var indexes = Indexes.new()
  for index, id in ids { indexes.add(id, index) }

  indexes
}

pub fn Indexes.add(edit self, id: Id, index: Size) {
  claim not (old self).has(id)
  claim every other: Id {
    @get(other) == if other == id { index } else { (old self).get(other) }
  }

  if @has(id) { panic("an instruction has only one index") }
  @entries.grow_to(id + 1, 0)
  @entries[id] = u32(index + 1)
}

pub inline fn Indexes.get(self, id: Id) -> Int? {
  entry = try @entries.get(id)
  if entry == 0 { none } else { Int(entry) - 1 }
}

pub inline fn Indexes.has(self, id: Id) -> Bool { @get(id) is not none }

// Takes an instruction that has an index.
pub inline fn Indexes.at(self, id: Id) -> Int { @get(id) else panic("it was added") }

test "each instruction is found at its position, and no other is found" (drawn: List<u8>, id: u8) {
  ids = Set.of(drawn).keys().map(one => Id(one))
  expect Indexes.of(ids).get(id) == ids.find(id)
}
