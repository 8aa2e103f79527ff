// What a trace's text means, read a byte and a line at a time. Only claims use this.
part proofs/notation, proofs/other_digits

import ./trace { Access, ByteCount, Instruction, Kind, Line, Problem }

pub spec type Class = blank | hexadecimal | decimal

pub spec fn is_hex(byte: u8) -> Bool { byte is '0'..='9' | 'a'..='f' | 'A'..='F' }

pub spec fn Class.has(self, byte: u8) -> Bool {
  match self {
    :blank => byte is ' ' | '\t' | '\r'
    :hexadecimal => is_hex(byte)
    :decimal => byte is '0'..='9'
  }
}

// Where the bytes of that class that begin at `from` end.
pub spec fn end_of(class: Class, line: [u8], from: Int) -> Int {
  opaque

  require from >= 0
  decreases line.size - from
  claim from <= result <= max(from, line.size) and every at in from..result { class.has(line[at]) }
  claim result >= line.size or not class.has(line[result])

  if from < line.size and class.has(line[from]) { end_of(class, line, from + 1) } else { from }
}

// This gives other bytes some value too, as the fast parsers do.
pub spec fn digit_value(byte: u8) -> u8 {
  claim result < 16 and (byte.to_digit(16) is not none) == is_hex(byte)
  claim if byte.to_digit(16) is some(digit) { result == digit }

  ((byte & 15) +% 9 *% ((byte >> 6) & 1)) & 15
}

pub spec fn hex_value(digits: [u8]) -> Int {
  opaque

  claim result >= 0

  last = digits.last() else return 0
  16 * hex_value(digits[..digits.size - 1]) + digit_value(last)
}

pub spec fn decimal_value(digits: [u8]) -> Int {
  opaque

  claim result >= 0

  last = digits.last() else return 0
  10 * decimal_value(digits[..digits.size - 1]) + max(Int(last) - '0', 0)
}

pub spec fn digits_start(line: [u8], from: Int) -> Int {
  if line.get(from) == '0' and line.get(from + 1) == 'x' { from + 2 } else { from }
}

pub spec fn number_end(line: [u8], from: Int) -> Int {
  require from >= 0

  end_of(:hexadecimal, line, digits_start(line, from))
}

pub spec fn number_at(line: [u8], from: Int) -> u64 fails Problem {
  require from >= 0

  (start, end) = (digits_start(line, from), number_end(line, from))
  if end == start or hex_value(line[start..end]) > u64.max_value() { fail :bad_number }
  u64(hex_value(line[start..end]))
}

pub spec fn size_at(line: [u8], from: Int) -> ByteCount fails Problem {
  require from >= 0

  end = end_of(:decimal, line, from)
  if end == from or end_of(:blank, line, end) < line.size { fail :bad_size }
  size = decimal_value(line[from..end])
  if 1 <= size <= 65_535 { size } else { fail :bad_size }
}

pub spec fn access_of(pc: u64, kind: Kind, address: u64, size: ByteCount) -> Access fails Problem {
  if address + size > 1 << 64 { fail :past_the_end }
  Access { instruction: Instruction { pc, kind, size }, address }
}

// Where the letter is, in a line of the plain notation whose first number is at `from`.
pub spec fn letter_at(line: [u8], from: Int) -> Int {
  require from >= 0

  end = number_end(line, from)
  end_of(:blank, line, if line.get(end) == ':' { end + 1 } else { end })
}

pub spec fn plain_access(line: [u8], from: Int) -> Access fails Problem {
  require from >= 0

  pc = number_at(line, from)
  kind: Kind = match line.get(letter_at(line, from)) {
    some('R') => :load
    some('W') => :store
    some('M') => :modify
    else => fail :bad_kind
  }

  address_from = end_of(:blank, line, letter_at(line, from) + 1)
  address = number_at(line, address_from)
  size_from = end_of(:blank, line, number_end(line, address_from))
  access_of(pc, kind, address, if size_from == line.size { 1 } else { size_at(line, size_from) })
}

pub spec fn operand_at(line: [u8], from: Int) -> (u64, ByteCount) fails Problem {
  require from >= 0

  address = number_at(line, end_of(:blank, line, from))
  end = number_end(line, end_of(:blank, line, from))
  if line.get(end) != ',' { fail :bad_size }
  (address, size_at(line, end + 1))
}

// Takes a line without its newline.
pub spec fn meaning(line: [u8]) -> Line fails Problem {
  opaque

  at = end_of(:blank, line, 0)
  first = line.get(at) else return :comment
  if first == '#' or (first is '=' | '-' and line.get(at + 1) == first) { return :comment }
  if first == 'I' { return :instruction(operand_at(line, at + 1).0) }
  if first is not 'L' | 'S' | 'M' { return :access(plain_access(line, at)) }

  (address, size) = operand_at(line, at + 1)
  kind: Kind = if first == 'L' { :load } else if first == 'S' { :store } else { :modify }
  :operand(access_of(0, kind, address, size))
}

// What some lines say, up to the first that's damaged. `pc` is the latest I line's.
pub spec data Reading {
  accesses: List<Access> = [],
  lines: Int = 0,
  pc: u64?,
  problem: Problem? = none,
}

pub spec fn Reading.then(self, next: Reading) -> Reading {
  if @problem is not none { return self }
  Reading { ..next, accesses: @accesses + next.accesses, lines: @lines + next.lines }
}

pub spec fn read_line(line: [u8], pc: u64?) -> Reading {
  opaque

  followed(meaning(line) catch problem { return Reading { pc, problem } }, pc)
}

pub spec fn followed(line: Line, pc: u64?) -> Reading {
  match line {
    :access(access) => Reading { accesses: [access], lines: 1, pc }
    :instruction(latest) => Reading { lines: 1, pc: latest }
    :operand(access) => {
      owner = pc else return Reading { pc, problem: :no_instruction }
      instruction = Instruction { ..access.instruction, pc: owner }
      Reading { accesses: [Access { ..access, instruction }], lines: 1, pc }
    }
    :comment => Reading { lines: 1, pc }
  }
}

pub spec fn read_text(text: [u8], pc: u64?) -> Reading {
  opaque

  decreases text.size

  if text.size == 0 { return Reading { pc } }
  end = text.find('\n') else return Reading { pc, problem: :cut_off }
  first = read_line(text[..end], pc)
  first.then(read_text(text[end + 1..], first.pc))
}
