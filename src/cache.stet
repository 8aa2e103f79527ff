// A set-associative cache that evicts the least recently used line, and counts its misses.
import masks

pub type Kibibytes = Int where 1 <= it <= 1 << 20
pub type Ways = Int where 1 <= it <= 64

pub type LineBytes = Int
  where 16 <= it <= 4096 and it.is_power_of_two(), "must be a power of two from 16 to 4096"

// How many of an address's bits are its place in a line.
pub type LineBits = Int where 0 <= it < 64

pub data Geometry { kibibytes: Kibibytes, ways: Ways, line_bytes: LineBytes }
  where makes_whole_sets(kibibytes, ways, line_bytes)

pub fn makes_whole_sets(kibibytes: Kibibytes, ways: Ways, line_bytes: LineBytes) -> Bool {
  kibibytes * 1024 % (ways * line_bytes) == 0
}

const no_line = u64.max_value()

pub type Cache {
  ways: Ways,
  pub readonly line_bits: LineBits,
  sets: u64,
  lines: List<u64>,  // Each set's lines, most recently used first.
  pub readonly misses: Int = 0,
}

pub fn Cache.new(geometry: Geometry) -> Cache {
  line_count = geometry.kibibytes * 1024 / geometry.line_bytes
  Cache {
    ways: geometry.ways,
    line_bits: u64(geometry.line_bytes).trailing_zeros(),
    sets: u64(line_count / geometry.ways),
    lines: List.filled(line_count, no_line),
  }
}

pub inline fn Cache.touch(edit self, address: u64, size: Int) {
  var line = address >> @line_bits
  while line <= (address + u64(size - 1)) >> @line_bits {
    @touch_line(line)
    line += 1
  }
}

// This is quick if groups of `width` lines often come several times running, as they do along a
// row.
pub simd fn Cache.touch_lines(edit self, lines: [u64], width: Int) {
  require width >= 1

  var at = 0
  while at < lines.size {
    end = min(at + width, lines.size)
    for line in lines[at..end] { @touch_line(line) }

    // A group that fits in one set would hit throughout, and leave the cache as it is.
    repeats = if width <= @ways { count_repeats(lines[at..], width) } else { 0 }
    at = end
    while at + width <= end + repeats { at += width }
  }
}

// Counts the lines after the first `width` that are each the same as the one that far back.
inline fn count_repeats(lines: [u64], width: Int) -> Int {
  var count = 0
  while count + width + 32 <= lines.size {
    (these, earlier) = (lines[count + width..count + width + 32], lines[count..count + 32])
    changes = masks.bitmask_x32(k => these[k] != earlier[k])
    if changes != 0 { return count + changes.trailing_zeros() }
    count += 32
  }

  while count + width < lines.size and lines[count + width] == lines[count] { count += 1 }
  count
}

inline fn Cache.touch_line(edit self, line: u64) {
  first = @ways * Int(if @sets.is_power_of_two() { line & (@sets - 1) } else { line % @sets })
  var carried = line
  for edit held in @lines[first..first + @ways] {
    carried = replace(edit held, carried)
    if carried == line { return }
  }

  @misses += 1
}

test "an access can cover two lines" {
  var cache = Cache.new(Geometry { kibibytes: 1, ways: 2, line_bytes: 64 })
  cache.touch(60, 8)
  cache.touch(127, 1)
  cache.touch(u64.max_value(), 1)
  expect cache.misses == 3
}

test "a line hits if fewer lines of its set than there are ways came since" (lines: List<u8>) {
  sets = each(1, 3, 4)
  var cache = Cache.new(Geometry { kibibytes: 2 * sets, ways: 2, line_bytes: 1024 }), expected = 0
  few = lines.map(line => Int(line) % 12)
  for at, line in few {
    cache.touch(u64(1024 * line), 1)
    since = few[..at].find_last_where(other => other == line).map(last => copy few[last + 1..at])
    rivals = since.map(others => Set.of(others.filter(other => other % sets == line % sets)).size)
    if (rivals else 2) >= 2 { expected += 1 }
  }

  expect cache.misses == expected
}

test "touching lines together is touching each in turn" (groups: List<(u8, u8)>) {
  geometry = Geometry { kibibytes: 4, ways: 2, line_bytes: 1024 }
  width = each(1, 2, 3)
  lines = groups.flat_map(((first, times)) => {
    List.filled_by(width, at => u64(first % 5 + 2 * at)).repeat(times % 24)
  })

  var together = Cache.new(geometry), in_turn = Cache.new(geometry)
  together.touch_lines(lines, width)
  for line in lines { in_turn.touch(1024 * line, 1) }
  expect together == in_turn
}
