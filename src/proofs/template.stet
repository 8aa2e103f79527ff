// Why text that matches a template has the template's lines, with the addresses in its holes.
part of template

spec fn is_like(byte: u8, wanted: u8) -> Bool { wanted == anything or byte == wanted }

// Whether the text has the pattern's bytes, and digits in its holes.
spec fn fills(text: [u8], pattern: [u8], holes: [Hole]) -> Bool {
  opaque

  text.size == pattern.size
    and (every at in 0..text.size { is_like(text[at], pattern[at]) })
    and every hole in holes { are_hex(text, hole.at, hole.at + hole.size()) }
}

spec fn Hole.access_in(self, text: [u8]) -> Access {
  opaque

  address = if @at + @size() <= text.size { @high + hex_value(text[@at..@at + @size()]) } else { 0 }
  Access { instruction: @instruction, address: u64(min(address, u64.max_value())) }
}

// Whether all text that fills the pattern has that many lines, and takes `pc` to `latest`.
spec fn stands_for(pattern: [u8], holes: [Hole], lines: Int, pc: u64?, latest: u64?) -> Bool {
  opaque

  every text: List<u8> {
    if fills(text, pattern, holes) {
      read_text(text, pc)
        == Reading { accesses: holes.map(hole => hole.access_in(text)), lines, pc: latest }
    }
  }
}

spec fn are_within(holes: [Hole], size: Int) -> Bool {
  every hole in holes { hole.at + hole.size() <= size }
}

// What a pattern stood for before its last line, and its bytes and holes with that line.
spec data Growth {
  from: Int,
  lines: Int,
  pc: u64?,
  latest: u64?,
  earlier: List<Hole>,
  pattern: List<u8>,
  holes: List<Hole>,
}

spec fn Growth.is_by(self, line: [u8]) -> Bool {
  @from >= 0
    and @pattern.size == @from + line.size + 1
    and @pattern.last() == '\n'
    and is_whole_lines(@pattern[..@from])
    and are_within(@earlier, @from)
    and @earlier.is_prefix_of(@holes)
    and stands_for(@pattern[..@from], @earlier, @lines, @pc, @latest)
    and read_line(line, @latest).problem is none
    and every byte in line { byte != '\n' and byte != anything }
}

proof fn reads_up_to_last_line(growth: Growth, line: [u8], text: [u8]) {
  require growth.is_by(line),
    fills(text, growth.pattern, growth.holes),
    text.size == growth.pattern.size,
    text.size <= 1 << 48

  spec last = text[growth.from..text.size - 1]

  require every byte in last { byte != '\n' }

  claim read_text(text, growth.pc)
    == Reading {
      accesses: growth.earlier.map(hole => hole.access_in(text)),
      lines: growth.lines,
      pc: growth.latest,
    }.then(read_line(last, growth.latest))

  (start, rest) = (text[..growth.from], text[growth.from..])
  unfold fills(text, growth.pattern, growth.holes)
  prove every at in 0..growth.earlier.size {
    growth.earlier[at] == growth.holes[at]
      and are_hex(start, growth.holes[at].at, growth.holes[at].at + growth.holes[at].size())
  }

  prove fills(start, growth.pattern[..growth.from], growth.earlier) by {
    unfold fills(start, growth.pattern[..growth.from], growth.earlier)
  }

  reads_as_it_stands(
    start,
    growth.pattern[..growth.from],
    growth.earlier,
    growth.lines,
    growth.pc,
    growth.latest,
  )
  prove every hole in growth.earlier { hole.access_in(start) == hole.access_in(text) } by {
    unfold hole.access_in(start)
    unfold hole.access_in(text)
  }

  prove growth.earlier.map(hole => hole.access_in(start))
    == growth.earlier.map(hole => hole.access_in(text))
  notation.reads_in_parts(start, rest, growth.pc)
  prove every at in 0..last.size { rest[at] == last[at] }
  notation.first_line(rest, last.size, growth.latest)
}

proof fn reads_as_it_stands(
  text: [u8],
  pattern: [u8],
  holes: [Hole],
  lines: Int,
  pc: u64?,
  latest: u64?,
) {
  require stands_for(pattern, holes, lines, pc, latest),
    fills(text, pattern, holes),
    text.size <= 1 << 48
  claim read_text(text, pc)
    == Reading { accesses: holes.map(hole => hole.access_in(text)), lines, pc: latest }

  unfold stands_for(pattern, holes, lines, pc, latest)
}

proof fn line_without_hole(growth: Growth, line: [u8]) {
  spec next = read_line(line, growth.latest)

  require growth.is_by(line), next.accesses == [], next.lines == 1, growth.holes == growth.earlier
  require growth.pattern[growth.from..growth.from + line.size] == line

  claim stands_for(growth.pattern, growth.holes, growth.lines + 1, growth.pc, next.pc)

  prove every text: List<u8> {
    if fills(text, growth.pattern, growth.holes) {
      read_text(text, growth.pc) == Reading {
        accesses: growth.holes.map(hole => hole.access_in(text)),
        lines: growth.lines + 1,
        pc: next.pc,
      }
    }
  } by {
    unfold fills(text, growth.pattern, growth.holes)
    prove text[growth.from..text.size - 1] == line
    reads_up_to_last_line(growth, line, text)
  }

  unfold stands_for(growth.pattern, growth.holes, growth.lines + 1, growth.pc, next.pc)
}

// Whether it's the hole for a line that begins at `from`, and has that access.
spec fn Hole.is_for(self, line: [u8], from: Int, access: Access) -> Bool {
  first = notation.digits_start(line, notation.address_from(line))
  end = notation.number_end(line, notation.address_from(line))
  notation.access_in(line)?.address == access.address
    and access.address >> 32 != 0xffff_ffff
    and @size() == min(end - first, hole_size)
    and @at + @size() == from + end
    and @instruction == access.instruction
    and @high == access.address & ~u64(0xffff_ffff)
}

proof fn line_with_hole(growth: Growth, line: [u8], hole: Hole, access: Access) {
  require growth.is_by(line),
    read_line(line, growth.latest).accesses == [access],
    growth.holes == growth.earlier + [hole]
  require hole.is_for(line, growth.from, access)
  require every at in 0..line.size {
    hole.at <= growth.from + at < hole.at + hole.size()
      or growth.pattern[growth.from + at] == line[at]
  }

  claim stands_for(growth.pattern, growth.holes, growth.lines + 1, growth.pc, growth.latest)

  notation.address_of_access(line)
  prove every text: List<u8> {
    if fills(text, growth.pattern, growth.holes) {
      read_text(text, growth.pc) == Reading {
        accesses: growth.holes.map(one => one.access_in(text)),
        lines: growth.lines + 1,
        pc: growth.latest,
      }
    }
  } by {
    unfold fills(text, growth.pattern, growth.holes)
    (other, from) = (text[growth.from..text.size - 1], hole.at - growth.from)
    prove growth.holes[growth.earlier.size] == hole
      and are_hex(text, hole.at, hole.at + hole.size())
    prove notation.differ_in_digits(line, other, from, from + hole.size())
    value_with_other_digits(hole, line, other, growth.from, access)
    unfold hole.access_in(text)
    notation.other_digits(line, other, from, hole.access_in(text).address, growth.latest)
    reads_up_to_last_line(growth, line, text)
  }

  unfold stands_for(growth.pattern, growth.holes, growth.lines + 1, growth.pc, growth.latest)
}

proof fn value_with_other_digits(hole: Hole, line: [u8], other: [u8], from: Int, access: Access) {
  spec first = notation.digits_start(line, notation.address_from(line))
  spec (at, end) = (hole.at - from, hole.at - from + hole.size())

  require hole.is_for(line, from, access), notation.differ_in_digits(line, other, at, end)

  claim hex_value(other[first..end]) == hole.high + hex_value(other[at..end])
  claim hex_value(other[first..end]) + 65_535 < 1 << 64

  notation.address_of_access(line)
  prove hex_value(line[first..end]) == access.address
  notation.hex_splits(line, first, at, end)
  notation.hex_splits(other, first, at, end)
  prove other[first..at] == line[first..at]
  prove 1 << (4 * (end - at)) <= 1 << 32
  prove hole.high == access.address - access.address % (1 << 32)
  prove if first == at { hex_value(line[first..at]) == 0 } else { 1 << (4 * (end - at)) == 1 << 32 }
}

// Whether the text begins with that many passes, apart from what's in their holes.
pub spec fn Template.matches(self, text: [u8], passes: Int) -> Bool {
  opaque

  claim if result { 0 <= passes and 0 <= passes * @period <= text.size }
  claim if passes == 0 { result }

  0 <= passes and passes * @period <= text.size and @is_like(text, passes * @period)
}

spec fn Template.is_like(self, text: [u8], size: Int) -> Bool {
  size <= text.size and every at in 0..size { is_like(text[at], @bytes[at % @period]) }
}

pub proof fn matches_in_parts(template: Template, text: [u8], first: Int, second: Int) {
  spec size = first * template.period

  require first >= 0, second >= 0, 0 <= size <= text.size

  claim template.matches(text, first + second)
    == (template.matches(text, first) and template.matches(text[size..], second))

  rest = second * template.period
  prove (first + second) * template.period == size + rest and rest >= 0
  unfold template.matches(text, first + second)
  unfold template.matches(text, first)
  unfold template.matches(text[size..], second)
  if template.is_like(text, size + rest) {
    prove every at in 0..rest {
      is_like(text[size..][at], template.bytes[at % template.period])
    } by {
      order.remainder_after_passes(template.period, first, at)
    }
  } else if template.is_like(text[size..], rest) {
    prove every at in size..size + rest {
      is_like(text[at], template.bytes[at % template.period])
    } by {
      order.remainder_after_passes(template.period, first, at - size)
      prove text[at] == text[size..][at - size]
    }
  }
}

proof fn step_is_like(template: Template, text: [u8], from: Int, size: Int) {
  spec phase = from % template.period

  require from >= 0, 0 <= size <= step, from + size <= text.size, template.is_like(text, from)
  require every k in 0..size { is_like(text[from + k], template.bytes[phase + k]) }

  claim template.is_like(text, from + size)

  prove every at in from..from + size {
    is_like(text[at], template.bytes[at % template.period])
  } by {
    order.remainder_after_passes(template.period, from / template.period, phase + at - from)
    prove is_like(text[from + (at - from)], template.bytes[phase + (at - from)])
  }
}

proof fn next_phase(at: Int, period: Period) {
  require at >= 0

  spec sum = at % period + step % period
  claim (at + step) % period == if sum < period { sum } else { sum - period }

  order.remainder_after_passes(period, at / period + step / period, sum)
  if sum >= period { order.remainder_after_passes(period, 1, sum - period) }
}

// Whether each pass's address for the hole of that number is the one that the text has.
spec fn Template.has_read(self, text: [u8], passes: Passes, number: Int) -> Bool {
  opaque

  @holes.get(number) is some(hole) and every pass in 0..passes.count {
    hole.holds(text, pass * @period + hole.at, passes.item(number, pass))
  }
}

spec fn Template.has_read_so_far(self, text: [u8], passes: Passes) -> Bool {
  every number in 0..passes.runs.size {
    @has_read(text, passes, number)
      and (passes.runs[number] is not none or passes.addresses.size >= @holes.size * passes.count)
  }
}

proof fn hole_is_read(template: Template, text: [u8], passes: Passes, number: Int) {
  require 0 <= number < template.holes.size

  spec hole = template.holes[number]

  require hole.at <= text.size,
    every pass in 0..passes.count {
      hole.holds(text[hole.at..], pass * template.period, passes.item(number, pass))
    }

  claim template.has_read(text, passes, number)

  prove every pass in 0..passes.count {
    hole.holds(text, pass * template.period + hole.at, passes.item(number, pass))
  } by {
    holds_further_on(hole, text, hole.at, pass * template.period, passes.item(number, pass))
  }

  unfold template.has_read(text, passes, number)
}

proof fn holds_further_on(hole: Hole, text: [u8], skipped: Int, from: Int, address: u64) {
  require 0 <= skipped <= text.size, hole.holds(text[skipped..], from, address)
  claim hole.holds(text, from + skipped, address)

  unfold hole.holds(text[skipped..], from, address)
  unfold hole.holds(text, from + skipped, address)
  prove every at in from + skipped..from + skipped + hole.size() {
    text[at] == text[skipped..][at - skipped]
  }
}

proof fn earlier_hole_stays_read(
  template: Template,
  text: [u8],
  before: Passes,
  after: Passes,
  number: Int,
) {
  spec kept = min(before.addresses.size, before.runs.size * before.count)

  require template.has_read(text, before, number),
    0 <= number < before.runs.size,
    after.count == before.count,
    before.count >= 0
  require before.runs.is_prefix_of(after.runs),
    before.runs[number] is not none or kept == before.runs.size * before.count
  require every at in 0..kept { after.addresses.get(at) == before.addresses[at] }

  claim template.has_read(text, after, number)

  prove (number + 1) * before.count <= before.runs.size * before.count
    and number * before.count >= 0
  prove every pass in 0..before.count { after.item(number, pass) == before.item(number, pass) } by {
    unfold after.item(number, pass)
    unfold before.item(number, pass)
  }

  unfold template.has_read(text, before, number)
  unfold template.has_read(text, after, number)
}

proof fn reads_one_pass(template: Template, text: [u8], passes: Passes, pass: Int) {
  spec (period, from) = (template.period, pass * template.period)

  require template.matches(text, passes.count), 0 <= pass < passes.count
  require every number in 0..template.holes.size { template.has_read(text, passes, number) }

  claim 0 <= from <= text.size - period and text[from + period - 1] == '\n'
  claim read_text(text[from..from + period], template.pc) == Reading {
    accesses: passes.one(template.body(), pass),
    lines: template.lines,
    pc: template.pc,
  }

  prove 0 <= from and from + period <= passes.count * period
  own = text[from..from + period]
  prove every at in 0..period { is_like(own[at], template.bytes[at]) } by {
    unfold template.matches(text, passes.count)
    order.remainder_after_passes(period, pass, at)
    prove is_like(text[from + at], template.bytes[(from + at) % period])
  }

  prove every number, hole in template.holes {
    are_hex(own, hole.at, hole.at + hole.size())
      and hole.access_in(own) == passes.one(template.body(), pass)[number]
  } by {
    unfold template.has_read(text, passes, number)
    prove hole.holds(text, pass * period + hole.at, passes.item(number, pass))
    unfold hole.holds(text, from + hole.at, passes.item(number, pass))
    unfold hole.access_in(own)
  }

  prove is_like(own[period - 1], template.bytes[period - 1])
  unfold fills(own, template.bytes[..period], template.holes)
  reads_as_it_stands(
    own,
    template.bytes[..period],
    template.holes,
    template.lines,
    template.pc,
    template.pc,
  )
  prove template.holes.map(hole => hole.access_in(own)) == passes.one(template.body(), pass)
}

proof fn reads_passes(template: Template, text: [u8], passes: Passes, count: Int) {
  spec size = count * template.period

  require template.matches(text, passes.count), 0 <= count <= passes.count
  require every number in 0..template.holes.size { template.has_read(text, passes, number) }
  decreases count

  claim 0 <= size <= text.size and is_whole_lines(text[..size])
  claim read_text(text[..size], template.pc) == Reading {
    accesses: passes.accesses(template.body(), count),
    lines: count * template.lines,
    pc: template.pc,
  }

  unfold passes.accesses(template.body(), count)
  if count > 0 {
    reads_passes(template, text, passes, count - 1)
    reads_one_pass(template, text, passes, count - 1)
    notation.reads_in_parts(
      text[..size - template.period],
      text[size - template.period..size],
      template.pc,
    )
  }
}
