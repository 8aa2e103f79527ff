// Why both ways of reading holes give the addresses that their digits spell.
part of template

// Whether the address differs from the template's only in the hole's digits.
spec fn Hole.has_room(self, address: u64) -> Bool {
  opaque

  @high <= address <= @high + (u64(0xffff_ffff) >> (@missing_bits / 2))
}

spec fn Hole.has_room_for(self, run: Run) -> Bool {
  every pass in 0..run.count { @has_room(stepped(run.start, run.stride, pass)) }
}

spec fn Hole.holds_run(self, text: [u8], period: Int, run: Run, passes: Int) -> Bool {
  opaque

  every pass in 0..passes {
    @holds(text, pass * period, stepped(run.start, run.stride, pass))
  }
}

proof fn stays_between_its_ends(
  hole: Hole,
  first: u64,
  second: u64,
  last: u64,
  steps: Int,
  pass: Int,
) {
  spec most = u64(0xffff_ffff) >> (hole.missing_bits / 2)

  require first <= most, second <= most, last <= most, 0 <= pass <= steps <= most_passes
  require stepped(first, second -% first, steps) == last

  claim hole.has_room(stepped(hole.high | first, second -% first, pass))

  change = Int(second) - Int(first)
  prove hole.high | first == hole.high + first by bits
  shape.stepped_by(first, second -% first, change, steps)
  shape.stepped_by(hole.high | first, second -% first, change, pass)
  prove 0 <= first + change * pass <= most
}

spec fn is_digit_of(byte: u8, value: u8) -> Bool { is_hex(byte) and value == digit_value(byte) }

// Whether a word of text is 8 digits with that value.
spec fn spells(word: u64, value: u64) -> Bool {
  opaque

  (every k in 0..8 { is_hex(byte_of(word, k)) }) and word_value(word) == value
}

// A hole's digits, with zeros before them.
spec fn padded(word: u64, missing_bits: MissingBits) -> u64 {
  (word <<% missing_bits) | (u64(0x3030_3030_3030_3030) & ~(u64.max_value() <<% missing_bits))
}

proof fn word_fills_hole(hole: Hole, text: [u8], from: Int, word: u64, value: u64) {
  require 0 <= from,
    from + 8 <= text.size <= 1 << 48,
    word == text.load_le64(from),
    spells(padded(word, hole.missing_bits), value)
  claim hole.holds(text, from, hole.high | value)

  padding_drops_digits(word, hole.missing_bits, value)
  usual.word_has_value(word, text[from..from + 8])
  notation.first_digits(text, from, from + hole.size(), from + 8, word_value(word))
  prove hole.high | value == hole.high + value by bits
}

proof fn padding_drops_digits(word: u64, missing_bits: MissingBits, value: u64) {
  require missing_bits % 8 == 0, spells(padded(word, missing_bits), value)
  claim value == word_value(word) >> (missing_bits / 2) and value <= 0xffff_ffff
  claim every k in 0..8 {
    if 8 * k + missing_bits < 64 { is_hex(byte_of(word, k)) }
  }

  full = padded(word, missing_bits)
  unfold spells(full, value)
  prove word_value(full) == word_value(word) >> (missing_bits / 2)
    and word_value(full) <= 0xffff_ffff by bits
  prove if every k in 0..8 { is_hex(byte_of(full, k)) } {
    every k in 0..8 {
      if 8 * k + missing_bits < 64 { is_hex(byte_of(word, k)) }
    }
  } by bits
}

proof fn packs_its_digits(word: u64, values: u64) {
  require every k in 0..8 { is_digit_of(byte_of(word, k), byte_of(values, k)) }
  claim spells(word, packed_digits(values))

  prove word_value(word) == packed_digits(values) by bits
}

spec fn are_loaded(words: [u64; group], text: [u8], from: Int, period: Period) -> Bool {
  text.size <= 1 << 48 and every k in 0..group {
    0 <= from + k * period <= text.size - 8 and words[k] == text.load_le64(from + k * period)
  }
}

spec fn spread(address: u64, shift: Int) -> u64 {
  require 0 <= shift < 64

  spread_digits(address <<% shift) | carry_bits
}

spec fn are_spread(values: [u64; group], run: Run, first: Int, shift: Int) -> Bool {
  opaque

  0 <= shift < 64 and every k in 0..group {
    values[k] == spread(stepped(run.start, run.stride, first + k), shift)
  }
}

proof fn spread_numbers_add(a: u64, b: u64, shift: Int) {
  require 0 <= shift < 64
  claim (spread(a, shift) +% spread_digits(b <<% shift)) | carry_bits == spread(a +% b, shift)
}

proof fn leaps_a_group(
  before: [u64; group],
  after: [u64; group],
  run: Run,
  first: Int,
  shift: Int,
) {
  require 0 <= shift < 64, are_spread(before, run, first, shift)
  require every k in 0..group {
    after[k] == (before[k] +% spread_digits((run.stride *% group) <<% shift)) | carry_bits
  }

  claim are_spread(after, run, first + group, shift)

  prove every k in 0..group {
    after[k] == spread(stepped(run.start, run.stride, first + group + k), shift)
  } by {
    address = stepped(run.start, run.stride, first + k)
    spread_numbers_add(address, run.stride *% group, shift)
  }
}

spec fn Hole.finds_none(self, wrong: [u64; group]) -> Bool {
  every k in 0..group { wrong[k] <<% @missing_bits == 0 }
}

// Whether the hole's part of a word of text has the first of a number's spread digits.
spec fn is_written(value: u64, word: u64, missing_bits: MissingBits) -> Bool {
  opaque

  every k in 0..8 {
    if 8 * k + missing_bits <= 56 {
      is_digit_of(byte_of(word, k), byte_of(value.swap_bytes(), k) & 15)
    }
  }
}

proof fn no_difference(wrong: u64, value: u64, text: u64, word: u64, missing_bits: MissingBits) {
  require every k in 0..8 {
    byte_of(text, k) == digits[byte_of(value.swap_bytes(), k) & 15]
  }

  require (wrong | (text ^ word)) <<% missing_bits == 0
  claim wrong <<% missing_bits == 0 by bits
  claim is_written(value, word, missing_bits)

  prove every k in 0..8 {
    if 8 * k + missing_bits <= 56 { byte_of(word, k) == byte_of(text, k) }
  } by bits
}

proof fn written_spells(hole: Hole, address: u64, word: u64) {
  require hole.has_room(address),
    is_written(spread(address, hole.missing_bits / 2), word, hole.missing_bits)
  claim spells(padded(word, hole.missing_bits), address & 0xffff_ffff)
    and hole.high | (address & 0xffff_ffff) == address

  unfold hole.has_room(address)
  padding_shifts_back(address, word, hole.missing_bits)
  packs_its_digits(padded(word, hole.missing_bits), spread_digits(address).swap_bytes())
}

proof fn padding_shifts_back(address: u64, word: u64, missing_bits: MissingBits) {
  require missing_bits % 8 == 0, address & 0xffff_ffff <= u64(0xffff_ffff) >> (missing_bits / 2)
  require is_written(spread(address, missing_bits / 2), word, missing_bits)
  claim every k in 0..8 {
    is_digit_of(
      byte_of(padded(word, missing_bits), k),
      byte_of(spread_digits(address).swap_bytes(), k),
    )
  }

  values = spread(address, missing_bits / 2).swap_bytes()
  prove spread_digits(address).swap_bytes() == (values & ~carry_bits) <<% missing_bits by bits
  prove every k in 0..8 {
    is_digit_of(
      byte_of(padded(word, missing_bits), k),
      byte_of((values & ~carry_bits) <<% missing_bits, k),
    )
  } by {
    padded_byte(word, values, missing_bits, k)
  }
}

proof fn padded_byte(word: u64, values: u64, missing_bits: MissingBits, at: Int) {
  require missing_bits % 8 == 0, 0 <= at < 8

  spec from = at - missing_bits / 8
  claim byte_of(padded(word, missing_bits), at)
    == if from < 0 { '0' } else { byte_of(word, from) } by bits
  claim byte_of((values & ~carry_bits) <<% missing_bits, at)
    == if from < 0 { 0 } else { byte_of(values, from) & 15 } by bits
}

proof fn group_shows_run(
  hole: Hole,
  text: [u8],
  period: Period,
  run: Run,
  done: Int,
  first: Int,
  values: [u64; group],
  words: [u64; group],
) {
  require hole.has_room_for(run),
    hole.holds_run(text, period, run, done),
    0 <= first <= done,
    first + group <= run.count
  require are_spread(values, run, first, hole.missing_bits / 2),
    are_loaded(words, text, first * period, period)
  require every k in 0..group { is_written(values[k], words[k], hole.missing_bits) }
  claim hole.holds_run(text, period, run, first + group)

  prove every pass in first..first + group {
    hole.holds(text, pass * period, stepped(run.start, run.stride, pass))
  } by {
    address = stepped(run.start, run.stride, pass)
    written_spells(hole, address, words[pass - first])
    word_fills_hole(hole, text, pass * period, words[pass - first], address & 0xffff_ffff)
  }
}
