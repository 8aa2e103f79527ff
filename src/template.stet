// The text of one pass of a loop, with holes for the last digits of its addresses.
//
// Text that matches it, and has hexadecimal digits in the holes, would parse to the same lines
// with other addresses. So a loop is read by comparing its text 64 bytes at a time, and looking
// only at what's in the holes.
part proofs/holes, proofs/template

import masks
import ./batch { Passes }
import ./formula { Run, moved }
import ./notation {
  Reading, are_hex, digit_value, hex_value, is_hex, is_whole_lines, read_line, read_text,
}
import ./sequence
import ./shape { stepped }
import ./trace { Access, Instruction }
import ./usual { byte_of, eight_digits, packed_digits, word_value }

pub const longest_period = 4096
pub type Period = Int where 1 <= it <= longest_period

// Addresses are converted this many passes at a time.
pub const group = 8

// The most passes that are read at once. So few can't go all the way round memory.
const most_passes = 512

// How many bytes are compared between tests for a difference.
const step = 256

// A hole has the last 8 digits of an address, or all of them if there are fewer.
const hole_size = 8

// The byte that stands for a hole.
const anything: u8 = 0

type MissingBits = Int where 0 <= it <= 56

pub type Hole {
  pub readonly instruction: Instruction,
  at: Size,
  missing_bits: MissingBits,  // 8 for each digit that it's short of a full hole.
  high: u64,                  // The part of the address that's before it.
}
  claim @missing_bits % 8 == 0 and @high & 0xffff_ffff == 0

spec fn Hole.size(self) -> Int { hole_size - @missing_bits / 8 }

// Whether it's filled with that address's digits, if it begins at `from`.
spec fn Hole.holds(self, text: [u8], from: Int, address: u64) -> Bool {
  opaque

  are_hex(text, from, from + @size()) and address == @high + hex_value(text[from..from + @size()])
}

pub type Template {
  pub readonly period: Period,
  pub readonly lines: Int,
  pub readonly pc: u64?,  // The latest I line's, both before a pass and after it.
  pub readonly holes: List<Hole>,
  bytes: List<u8>,  // The text, repeated so that a step can begin anywhere in it.
}
  claim @bytes.size >= @period + step
    and @bytes[@period - 1] == '\n'
    and are_within(@holes, @period)
  claim @holes.size <= @period
    and every at in @period..@bytes.size { @bytes[at] == @bytes[at % @period] }
  claim stands_for(@bytes[..@period], @holes, @lines, @pc, @pc)

pub spec fn Template.body(self) -> [Instruction] { @holes.map(hole => hole.instruction) }

// Takes the text of a pass. It returns none unless that's whole lines, which leave `pc` as it is.
pub fn Template.of(text: [u8], pc: u64?) -> Template? {
  claim never panics

  period = try Period.of(text.size)
  if text.has(anything) { return none }

  var bytes = copy text, holes = List<Hole>(), latest = pc, lines = 0, from = 0
  while from < period {
    invariant 0 <= from <= period and bytes.size == period and bytes[from..] == text[from..]
    invariant is_whole_lines(bytes[..from]) and are_within(holes, from) and holes.size <= from
    invariant stands_for(bytes[..from], holes, lines, pc, latest)

    spec before = Growth { from, lines, pc, latest, earlier: holes, pattern: bytes[..from], holes }
    line = text[from..from + try text[from..].find('\n')]
    parsed = trace.parse_line(line) catch _ { return none }
    found = trace.follow(parsed, edit latest) catch _ { return none }
    proof {
      unfold notation.read_line(line, before.latest)
      unfold notation.access_in(line)
    }

    proof if found is none {
      line_without_hole(Growth { ..before, pattern: bytes[..from + line.size + 1] }, line)
    }

    if found is some(access) {
      proof notation.address_of_access(line)

      // There, other digits could run past the end of memory.
      if access.address >> 32 == 0xffff_ffff { return none }

      (first, end) = trace.address_digits(line) catch _ { return none }
      size = min(end - first, hole_size)
      bytes[from + end - size..from + end].fill(anything)
      holes.push(Hole {
        instruction: access.instruction,
        at: from + end - size,
        missing_bits: 8 * (hole_size - size),
        high: access.address & ~u64(0xffff_ffff),
      })

      prove bytes[..from + line.size + 1][..from] == before.pattern
      proof line_with_hole(
        Growth { ..before, pattern: bytes[..from + line.size + 1], holes },
        line,
        holes[holes.size - 1],
        access,
      )
    }

    from += line.size + 1
    lines += 1
  }

  if latest != pc or holes.is_empty() { return none }

  spec pattern = bytes
  for at in 0..step {
    invariant bytes.size == period + at and bytes[..period] == pattern
    invariant every i in 0..bytes.size { bytes[i] == pattern[i % period] }

    proof sequence.remainder_after_passes(period, 1, at)
    bytes.push(bytes[at])
  }

  Template { period, lines, pc, holes, bytes }
}

// Counts the passes at the start of the text that match, apart from their holes, up to `limit`. It
// may stop a step short of the text's end, and always leaves a hole's worth of bytes after them.
pub simd fn Template.matching_passes(self, text: [u8], limit: Int) -> Int {
  // The plain `require` removes guards from the loop. The proved one makes each caller prove it, so
  // that it can't panic either.
  require 0 <= limit <= most_passes
  proved require 0 <= limit <= most_passes
  claim never panics
  claim result <= limit and @matches(text, result)
  claim result == 0 or result * @period + hole_size <= text.size

  end = min(limit * @period, text.size - step - hole_size)
  turn = step % @period
  var at = 0, phase = 0
  while at < end {
    invariant at >= 0
      and phase == at % @period
      and @is_like(text, at)
      and (at == 0 or at + hole_size <= text.size)

    found = text[at..at + step]
    wanted = @bytes[phase..phase + step]

    for row in 0..step / 64 { text.prefetch(at + 4 * step + 64 * row) }

    // The smaller of the two is 0 if the bytes are equal, or if it's a hole.
    var wrong = [u8(0); 64]
    for row in 0..step / 64 {
      invariant every i in 0..64 * row {
        if wrong[i % 64] == 0 { is_like(found[i], wanted[i]) }
      }

      for k in 0..64 {
        wrong[k] |= min(found[64 * row + k] ^ wanted[64 * row + k], wanted[64 * row + k])
      }
    }

    if masks.bitmask_x64(k => wrong[k] != 0) != 0 {
      same = first_difference(found, wanted)
      at += same
      break
    }

    prove every k in 0..step { is_like(found[k], wanted[k]) }

    at += step
    phase = if phase + turn < @period { phase + turn } else { phase + turn - @period }
  }

  passes = min(at / @period, limit)
  passes
}

inline fn first_difference(found: [u8], wanted: [u8]) -> Int {
  require found.size == step, wanted.size == step
  claim 0 <= result <= step and every k in 0..result { is_like(found[k], wanted[k]) }

  var first = step
  for row in reverse 0..step / 64 {
    invariant 64 * row <= first <= step
      and every k in 64 * row..first { is_like(found[k], wanted[k]) }

    at = 64 * row
    wrong = masks.bitmask_x64(k => min(found[at + k] ^ wanted[at + k], wanted[at + k]) != 0)

    first = if wrong != 0 { at + wrong.trailing_zeros() } else { first }
  }

  first
}

const digits: [u8; 16] = [
  '0', '1', '2', '3', '4', '5', '6', '7', '8', '9', 'a', 'b', 'c', 'd', 'e', 'f',
]

// Reads the addresses of some passes that match. Returns false if a hole has anything but digits.
pub simd fn Template.read_holes(self, text: [u8], count: Int, edit passes: Passes) -> Bool {
  // It's written twice for the same reason as in `matching_passes`.
  require group <= count <= most_passes, text.size >= count * @period + hole_size
  proved require group <= count <= most_passes, text.size >= count * @period + hole_size
  claim never panics
  claim passes.count == count and passes.are_whole()

  // It only accepts lines that the notation does, and gives the accesses that they mean.
  claim if result and @matches(text, count) {
    is_whole_lines(text[..count * @period])
      and read_text(text[..count * @period], @pc)
        == Reading { accesses: passes.accesses(@body(), count), lines: count * @lines, pc: @pc }
  }

  passes.count = count
  passes.runs.clear()
  for _number in 0..@holes.size {
    invariant passes.count == count and passes.are_whole() and passes.runs.size == _number

    if not @read_next_hole(text, edit passes) { return false }
  }

  proof if @matches(text, count) { reads_passes(self, text, passes, count) }
  true
}

inline fn Template.read_next_hole(self, text: [u8], edit passes: Passes) -> Bool {
  require group <= passes.count <= most_passes, text.size >= passes.count * @period + hole_size
  require passes.runs.size < @holes.size
  proved require passes.are_whole() and @has_read_so_far(text, passes)
  claim passes.count == old passes.count
    and passes.are_whole()
    and passes.runs.size == old passes.runs.size + 1
  claim if result { @has_read_so_far(text, passes) }

  (number, count) = (passes.runs.size, passes.count)
  hole = @holes[number]
  from_hole = text[hole.at..]
  if hole.guess_run(from_hole, @period, count) is some(run)
      and hole.shows(run, from_hole, @period) {
    passes.runs.push(run)
  } else {
    passes.runs.push(none)
    passes.addresses.grow_to(@holes.size * count, 0)
    edit column = passes.addresses.chunk(number, count)
    if not hole.convert(from_hole, @period, edit column) { return false }
  }

  proof hole_is_read(self, text, passes, number)
  prove every earlier in 0..number { @has_read(text, passes, earlier) } by {
    prove number * count <= @holes.size * count
  }

  true
}

// Returns the run that the first two passes begin, if it would end at the last one's address. It
// doesn't check that they're digits.
inline fn Hole.guess_run(self, text: [u8], period: Period, count: Int) -> Run? {
  require group <= count <= most_passes, text.size >= (count - 1) * period + hole_size
  claim if result is some(run) { run.count == count and @has_room_for(run) }

  first = eight_digits(text, 0) >> (@missing_bits / 2)
  stride = (eight_digits(text, period) >> (@missing_bits / 2)) -% first
  last = eight_digits(text, (count - 1) * period) >> (@missing_bits / 2)
  if moved(first, stride, count - 1) != last { return none }
  prove every pass in 0..count { @has_room(stepped(@high | first, stride, pass)) } by {
    stays_between_its_ends(self, first, first +% stride, last, count - 1, pass)
  }

  Run { start: @high | first, stride, count }
}

// Whether each pass has the run's address, in lowercase. It's quicker to write digits than to read
// them, since the next ones can be counted up to without being packed into a number.
inline fn Hole.shows(self, run: Run, text: [u8], period: Period) -> Bool {
  require group <= run.count <= most_passes, text.size >= (run.count - 1) * period + hole_size
  proved require @has_room_for(run)
  claim if result { @holds_run(text, period, run, run.count) }

  shift = @missing_bits / 2
  leap = spread_digits((run.stride *% group) <<% shift)
  var wrong = [u64(0); group], values = spread_group(run, 0, shift), from = 0
  for _done in 0..(run.count - 1) / group {
    invariant from == group * _done * period and are_spread(values, run, group * _done, shift)
    invariant if @finds_none(wrong) { @holds_run(text, period, run, group * _done) }

    words = load_group(text, from, period)
    compare_group(values, words, edit wrong, proof_only(@missing_bits))
    proof if @finds_none(wrong) {
      group_shows_run(self, text, period, run, group * _done, group * _done, values, words)
    }

    spec before = values
    for k in 0..group { values[k] = (values[k] +% leap) | carry_bits }
    proof leaps_a_group(before, values, run, group * _done, shift)
    from += group * period
  }

  last = run.count - group  // This group may overlap the one before.
  (last_values, last_words) =
    (spread_group(run, last, shift), load_group(text, last * period, period))
  compare_group(last_values, last_words, edit wrong, proof_only(@missing_bits))
  proof if @finds_none(wrong) {
    group_shows_run(
      self,
      text,
      period,
      run,
      (run.count - 1) / group * group,
      last,
      last_values,
      last_words,
    )
  }

  var any_wrong = u64(0)
  for k in 0..group { any_wrong |= wrong[k] }
  any_wrong <<% @missing_bits == 0
}

// With these set beside each digit, a sum of more than 15 carries into the next byte.
const carry_bits: u64 = 0xf0f0_f0f0_f0f0_f0f0

// Puts each of a number's last 8 digits in a byte of its own, with the last in the lowest.
inline fn spread_digits(number: u64) -> u64 {
  fours = ((number & 0xffff_0000) <<% 16) | (number & 0xffff)
  pairs = ((fours <<% 8) | fours) & 0x00ff_00ff_00ff_00ff
  ((pairs <<% 4) | pairs) & ~carry_bits
}

inline fn spread_group(run: Run, first: Int, shift: Int) -> [u64; group] {
  require 0 <= shift < 64
  claim are_spread(result, run, first, shift)

  start = moved(run.start, run.stride, first)
  var values = [u64(0); group]
  for k in 0..group {
    values[k] = spread_digits(moved(start, run.stride, k) <<% shift) | carry_bits
  }

  values
}

inline fn compare_group(
  values: [u64; group],
  words: [u64; group],
  edit wrong: [u64; group],
  missing_bits: ProofOnly<MissingBits>,
) {
  claim every k in 0..group {
    if wrong[k] <<% missing_bits == 0 {
      (old wrong)[k] <<% missing_bits == 0 and is_written(values[k], words[k], missing_bits)
    }
  }

  var bytes = [u8(0); 8 * group]
  for k in 0..group {
    invariant every at in 0..8 * k { bytes[at] == byte_of(values[at / 8].swap_bytes(), at % 8) }

    bytes.store_le64(8 * k, values[k].swap_bytes())
  }

  for k in 0..8 * group { bytes[k] = digits[bytes[k] & 15] }
  for k in 0..group { wrong[k] |= bytes.load_le64(8 * k) ^ words[k] }
  prove every at in 0..8 * group {
    bytes[at] == digits[byte_of(values[at / 8].swap_bytes(), at % 8) & 15]
  }

  prove every k in 0..group {
    if wrong[k] <<% missing_bits == 0 {
      (old wrong)[k] <<% missing_bits == 0 and is_written(values[k], words[k], missing_bits)
    }
  } by {
    usual.loads_bytes(bytes, 8 * k)
    no_difference((old wrong)[k], values[k], bytes.load_le64(8 * k), words[k], missing_bits)
  }
}

inline fn load_group(text: [u8], from: Int, period: Period) -> [u64; group] {
  claim are_loaded(result, text, from, period)

  part = text[from..from + (group - 1) * period + hole_size]
  var words = [u64(0); group]
  for k in 0..group { words[k] = part.load_le64(k * period) }
  words
}

// Reads an address from each pass. Returns false if any has something other than digits.
inline fn Hole.convert(self, text: [u8], period: Period, edit addresses: [u64]) -> Bool {
  require group <= addresses.size <= most_passes,
    text.size >= (addresses.size - 1) * period + hole_size
  claim if result {
    every pass, address in addresses { @holds(text, pass * period, address) }
  }

  (missing_bits, high) = (@missing_bits, @high)
  padding = u64(0x3030_3030_3030_3030) & ~(u64.max_value() <<% missing_bits)
  var wrong = [u8(0); 8 * group], next = 0
  while next < addresses.size {
    invariant if every byte in wrong { byte == 0 } {
      every pass in 0..min(next, addresses.size) { @holds(text, pass * period, addresses[pass]) }
    }

    first = min(next, addresses.size - group)  // The last group may overlap the one before.
    var words = load_group(text, first * period, period)
    spec loaded = words
    for k in 0..group { words[k] = (words[k] <<% missing_bits) | padding }

    values = convert_group(words, edit wrong)
    edit out = addresses[first..first + group]
    for k in 0..group { out[k] = high | values[k] }
    proof if every byte in wrong { byte == 0 } {
      prove every pass in first..first + group { @holds(text, pass * period, addresses[pass]) } by {
        word_fills_hole(self, text, pass * period, loaded[pass - first], values[pass - first])
      }
    }

    next += group
  }

  masks.bitmask_x64(k => wrong[k] != 0) == 0
}

// Returns the value of each word's 8 digits. Any other byte leaves a mark in `wrong`.
inline fn convert_group(words: [u64; group], edit wrong: [u8; 8 * group]) -> [u64; group] {
  claim if every byte in wrong { byte == 0 } {
    (every byte in old wrong { byte == 0 }) and every k in 0..group { spells(words[k], result[k]) }
  }

  var bytes = [u8(0); 8 * group], values = [u64(0); group]
  for k in 0..group {
    invariant every at in 0..8 * k { bytes[at] == byte_of(words[at / 8], at % 8) }

    bytes.store_le64(8 * k, words[k])
  }

  // A byte is a digit if its value, written as a digit, gives the byte again.
  spec text = bytes
  for k in 0..8 * group {
    invariant every at in 0..k {
      if wrong[at] == 0 { (old wrong)[at] == 0 and is_digit_of(text[at], bytes[at]) }
    }

    is_letter = bytes[k] > '9'
    value = (if is_letter { bytes[k] +% 9 } else { bytes[k] }) & 15
    wrong[k] |= digits[value] ^ if is_letter { bytes[k] | 0x20 } else { bytes[k] }
    bytes[k] = value
  }

  for k in 0..group { values[k] = bytes.load_le64(8 * k) }
  for k in 0..group { values[k] = packed_digits(values[k]) }
  proof if every byte in wrong { byte == 0 } {
    prove every k in 0..group { spells(words[k], values[k]) } by {
      usual.loads_bytes(bytes, 8 * k)
      packs_its_digits(words[k], bytes.load_le64(8 * k))
    }
  }

  values
}
