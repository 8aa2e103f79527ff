// A set-associative cache that evicts the least recently used line, and counts its misses.

pub type Kibibytes = Int where 1 <= it <= 1 << 20
pub type Ways = Int where 1 <= it <= 64

pub type LineBytes = Int
  where 16 <= it <= 4096 and it.is_power_of_two(), "must be a power of two from 16 to 4096"

pub data Geometry { kibibytes: Kibibytes, ways: Ways, line_bytes: LineBytes }
  where makes_whole_sets(kibibytes, ways, line_bytes)

pub fn makes_whole_sets(kibibytes: Kibibytes, ways: Ways, line_bytes: LineBytes) -> Bool {
  kibibytes * 1024 % (ways * line_bytes) == 0
}

const no_line = u64.max_value()

pub type Cache {
  ways: Ways,
  line_bits: Int,
  sets: u64,
  lines: List<u64>,  // Each set's lines, most recently used first.
  pub readonly misses: Int = 0,
}

pub fn Cache.new(geometry: Geometry) -> Cache {
  line_count = geometry.kibibytes * 1024 / geometry.line_bytes
  Cache {
    ways: geometry.ways,
    line_bits: u64(geometry.line_bytes).trailing_zeros(),
    sets: u64(line_count / geometry.ways),
    lines: List.filled(line_count, no_line),
  }
}

pub fn Cache.evict_all(edit self) { @lines.fill(no_line) }

pub inline fn Cache.touch(edit self, address: u64, size: Int) {
  var line = address >> @line_bits
  while line <= (address + u64(size - 1)) >> @line_bits {
    @touch_line(line)
    line += 1
  }
}

inline fn Cache.touch_line(edit self, line: u64) {
  first = @ways * Int(if @sets.is_power_of_two() { line & (@sets - 1) } else { line % @sets })
  var carried = line
  for edit held in @lines[first..first + @ways] {
    carried = replace(edit held, carried)
    if carried == line { return }
  }

  @misses += 1
}

test "an access can cover two lines" {
  var cache = Cache.new(Geometry { kibibytes: 1, ways: 2, line_bytes: 64 })
  cache.touch(60, 8)
  cache.touch(127, 1)
  cache.touch(u64.max_value(), 1)
  expect cache.misses == 3
}

test "a line hits if fewer lines of its set than there are ways came since" (lines: List<u8>) {
  sets = each(1, 3, 4)
  var cache = Cache.new(Geometry { kibibytes: 2 * sets, ways: 2, line_bytes: 1024 }), expected = 0
  few = lines.map(line => Int(line) % 12)
  for at, line in few {
    cache.touch(u64(1024 * line), 1)
    since = few[..at].find_last_where(other => other == line).map(last => copy few[last + 1..at])
    rivals = since.map(others => Set.of(others.filter(other => other % sets == line % sets)).size)
    if (rivals else 2) >= 2 { expected += 1 }
  }

  expect cache.misses == expected
}
