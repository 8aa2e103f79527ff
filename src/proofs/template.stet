// Why text that matches a template has the template's lines, with the addresses in its holes.
part of template

spec fn is_like(byte: u8, wanted: u8) -> Bool { wanted == anything or byte == wanted }

// Whether the text has the pattern's bytes, and digits in its holes.
spec fn fills(text: [u8], pattern: [u8], holes: [Hole]) -> Bool {
  opaque

  text.size == pattern.size
    and (every at in 0..text.size { is_like(text[at], pattern[at]) })
    and every hole in holes { are_hex(text, hole.at, hole.at + hole.size()) }
}

spec fn Hole.access_in(self, text: [u8]) -> Access {
  opaque

  address = if @at + @size() <= text.size { @high + hex_value(text[@at..@at + @size()]) } else { 0 }
  Access { instruction: @instruction, address: u64(min(address, u64.max_value())) }
}

// Whether all text that fills the pattern has that many lines, and takes `pc` to `latest`.
spec fn stands_for(pattern: [u8], holes: [Hole], lines: Int, pc: u64?, latest: u64?) -> Bool {
  opaque

  every text: List<u8> {
    if fills(text, pattern, holes) {
      read_text(text, pc)
        == Reading { accesses: holes.map(hole => hole.access_in(text)), lines, pc: latest }
    }
  }
}

spec fn are_within(holes: [Hole], size: Int) -> Bool {
  every hole in holes { hole.at + hole.size() <= size }
}

// What a pattern stood for before its last line, and its bytes and holes with that line.
spec data Growth {
  from: Int,
  lines: Int,
  pc: u64?,
  latest: u64?,
  earlier: List<Hole>,
  pattern: List<u8>,
  holes: List<Hole>,
}

spec fn Growth.is_by(self, line: [u8]) -> Bool {
  @from >= 0
    and @pattern.size == @from + line.size + 1
    and @pattern.last() == '\n'
    and is_whole_lines(@pattern[..@from])
    and are_within(@earlier, @from)
    and @earlier.is_prefix_of(@holes)
    and stands_for(@pattern[..@from], @earlier, @lines, @pc, @latest)
    and read_line(line, @latest).problem is none
    and every byte in line { byte != '\n' and byte != anything }
}

proof fn reads_up_to_last_line(growth: Growth, line: [u8], text: [u8]) {
  require growth.is_by(line),
    fills(text, growth.pattern, growth.holes),
    text.size == growth.pattern.size,
    text.size <= 1 << 48

  spec last = text[growth.from..text.size - 1]

  require every byte in last { byte != '\n' }

  claim read_text(text, growth.pc)
    == Reading {
      accesses: growth.earlier.map(hole => hole.access_in(text)),
      lines: growth.lines,
      pc: growth.latest,
    }.then(read_line(last, growth.latest))

  (start, rest) = (text[..growth.from], text[growth.from..])
  unfold fills(text, growth.pattern, growth.holes)

  prove fills(start, growth.pattern[..growth.from], growth.earlier)

  prove growth.earlier.map(hole => hole.access_in(start))
    == growth.earlier.map(hole => hole.access_in(text))
  notation.reads_in_parts(start, rest, growth.pc)
}

proof fn line_without_hole(growth: Growth, line: [u8]) {
  spec next = read_line(line, growth.latest)

  require growth.is_by(line), next.accesses == [], next.lines == 1, growth.holes == growth.earlier
  require growth.pattern[growth.from..growth.from + line.size] == line

  claim stands_for(growth.pattern, growth.holes, growth.lines + 1, growth.pc, next.pc)

  prove every text: List<u8> {
    if fills(text, growth.pattern, growth.holes) {
      read_text(text, growth.pc) == Reading {
        accesses: growth.holes.map(hole => hole.access_in(text)),
        lines: growth.lines + 1,
        pc: next.pc,
      }
    }
  } by {
    reads_up_to_last_line(growth, line, text)
  }
}

// Whether it's the hole for a line that begins at `from`, and has that access.
spec fn Hole.is_for(self, line: [u8], from: Int, access: Access) -> Bool {
  first = notation.digits_start(line, notation.address_from(line))
  end = notation.number_end(line, notation.address_from(line))
  notation.access_in(line)?.address == access.address
    and access.address >> 32 != 0xffff_ffff
    and @size() == min(end - first, hole_size)
    and @at + @size() == from + end
    and @instruction == access.instruction
    and @high == access.address & ~u64(0xffff_ffff)
}

proof fn line_with_hole(growth: Growth, line: [u8], hole: Hole, access: Access) {
  require growth.is_by(line),
    read_line(line, growth.latest).accesses == [access],
    growth.holes == growth.earlier + [hole]
  require hole.is_for(line, growth.from, access)
  require every at in 0..line.size {
    hole.at <= growth.from + at < hole.at + hole.size()
      or growth.pattern[growth.from + at] == line[at]
  }

  claim stands_for(growth.pattern, growth.holes, growth.lines + 1, growth.pc, growth.latest)

  prove every text: List<u8> {
    if fills(text, growth.pattern, growth.holes) {
      read_text(text, growth.pc) == Reading {
        accesses: growth.holes.map(one => one.access_in(text)),
        lines: growth.lines + 1,
        pc: growth.latest,
      }
    }
  } by {
    (other, from) = (text[growth.from..text.size - 1], hole.at - growth.from)
    value_with_other_digits(hole, line, other, growth.from, access)
    notation.other_digits(line, other, from, hole.access_in(text).address, growth.latest)
    reads_up_to_last_line(growth, line, text)
  }
}

proof fn value_with_other_digits(hole: Hole, line: [u8], other: [u8], from: Int, access: Access) {
  spec first = notation.digits_start(line, notation.address_from(line))
  spec (at, end) = (hole.at - from, hole.at - from + hole.size())

  require hole.is_for(line, from, access), notation.differ_in_digits(line, other, at, end)

  claim hex_value(other[first..end]) == hole.high + hex_value(other[at..end])
  claim hex_value(other[first..end]) + 65_535 < 1 << 64

  notation.address_of_access(line)
  notation.hex_splits(line, first, at, end)
  notation.hex_splits(other, first, at, end)
  prove 1 << (4 * (end - at)) <= 1 << 32
  prove hole.high == access.address - access.address % (1 << 32)
}

// Whether the text begins with that many passes, apart from what's in their holes.
pub spec fn Template.matches(self, text: [u8], passes: Int) -> Bool {
  opaque

  claim if result { 0 <= passes and 0 <= passes * @period <= text.size }
  claim if passes == 0 { result }

  0 <= passes and passes * @period <= text.size and @is_like(text, passes * @period)
}

spec fn Template.is_like(self, text: [u8], size: Int) -> Bool {
  size <= text.size and every at in 0..size { is_like(text[at], @bytes[at % @period]) }
}

pub proof fn matches_in_parts(template: Template, text: [u8], first: Int, second: Int) {
  spec size = first * template.period

  require first >= 0, second >= 0, 0 <= size <= text.size

  claim template.matches(text, first + second)
    == (template.matches(text, first) and template.matches(text[size..], second))
}

// Whether each pass's address for the hole of that number is the one that the text has.
spec fn Template.has_read(self, text: [u8], passes: Passes, number: Int) -> Bool {
  opaque

  @holes.get(number) is some(hole) and every pass in 0..passes.count {
    hole.holds(text, pass * @period + hole.at, passes.item(number, pass))
  }
}

spec fn Template.has_read_so_far(self, text: [u8], passes: Passes) -> Bool {
  every number in 0..passes.runs.size {
    @has_read(text, passes, number)
      and (passes.runs[number] is not none or passes.addresses.size >= @holes.size * passes.count)
  }
}

proof fn hole_is_read(template: Template, text: [u8], passes: Passes, number: Int) {
  require 0 <= number < template.holes.size

  spec hole = template.holes[number]

  require hole.at <= text.size,
    every pass in 0..passes.count {
      hole.holds(text[hole.at..], pass * template.period, passes.item(number, pass))
    }

  claim template.has_read(text, passes, number)
}

proof fn reads_one_pass(template: Template, text: [u8], passes: Passes, pass: Int) {
  spec (period, from) = (template.period, pass * template.period)

  require template.matches(text, passes.count), 0 <= pass < passes.count
  require every number in 0..template.holes.size { template.has_read(text, passes, number) }

  claim 0 <= from <= text.size - period and text[from + period - 1] == '\n'
  claim read_text(text[from..from + period], template.pc) == Reading {
    accesses: passes.one(template.body(), pass),
    lines: template.lines,
    pc: template.pc,
  }

  own = text[from..from + period]
  prove every at in 0..period { is_like(own[at], template.bytes[at]) }

  prove every number, hole in template.holes {
    are_hex(own, hole.at, hole.at + hole.size())
      and hole.access_in(own) == passes.one(template.body(), pass)[number]
  } by {
    prove hole.holds(text, pass * period + hole.at, passes.item(number, pass))
  }
}

proof fn reads_passes(template: Template, text: [u8], passes: Passes, count: Int) {
  spec size = count * template.period

  require template.matches(text, passes.count), 0 <= count <= passes.count
  require every number in 0..template.holes.size { template.has_read(text, passes, number) }
  decreases count

  claim 0 <= size <= text.size and is_whole_lines(text[..size])
  claim read_text(text[..size], template.pc) == Reading {
    accesses: passes.accesses(template.body(), count),
    lines: count * template.lines,
    pc: template.pc,
  }

  if count > 0 {
    reads_passes(template, text, passes, count - 1)
    reads_one_pass(template, text, passes, count - 1)
    notation.reads_in_parts(
      text[..size - template.period],
      text[size - template.period..size],
      template.pc,
    )
  }
}
