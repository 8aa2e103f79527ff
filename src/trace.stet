// Reads the lines of a trace. There are two notations, and a trace may mix them:
//
//   401136 R 7f0000001000 8     the instruction, R, W or M, the address, and the size if it isn't 1
//
//   I  00401136,4               Valgrind's: an instruction,
//    L 7f0000001000,8           and then each load (L), store (S) or modification (M) that it makes
//
// Sizes are decimal. The other numbers are hexadecimal, with or without 0x. Every line ends in a
// newline.

// No trace, however damaged, can crash the parser.
must not panic

import ./notation { decimal_value, digit_value, end_of, hex_value, is_hex }

pub table Kind | letter: Str | verb: Str | is_write: Bool {
  load         | "R"         | "reads"   | false
  store        | "W"         | "writes"  | true
  modify       | "M"         | "updates" | true
}

pub type ByteCount = Int where 1 <= it <= 65_535

// A machine instruction that makes accesses of several kinds or sizes has one of these for each.
pub data Instruction { pc: u64, kind: Kind, size: ByteCount }

pub data Access { instruction: Instruction, address: u64 }

// One instruction's addresses, in order.
pub spec fn addresses_of(accesses: [Access], instruction: Instruction) -> [Int] {
  accesses.filter(access => access.instruction == instruction).map(access => Int(access.address))
}

// Whether the instruction made no access before the time `first`, or after `last`.
pub spec fn runs_within(
  accesses: [Access],
  instruction: Instruction,
  first: Int,
  last: Int,
) -> Bool {
  every time, access in accesses { access.instruction != instruction or first <= time <= last }
}

pub table Problem | message: LogLine {
  bad_number      | "expected a hexadecimal number of at most 64 bits"
  bad_kind        | "expected R, W or M after the instruction's address"
  bad_size        | "expected a size from 1 to 65535, and then the end of the line"
  past_the_end    | "the access runs past the end of memory"
  no_instruction  | "there's no I line before this access"
  cut_off         | "this line has no newline, so the trace may be cut off"
}

// What one line says by itself.
pub type Line =
  | access(Access)
  | instruction(u64)
  | operand(Access)  // Its pc is that of the latest instruction, and isn't filled in yet.
  | comment

pub data DamagedLine { number: Int, problem: Problem }

// Takes a line without its newline.
pub inline fn parse_line(line: [u8]) -> Line fails Problem {
  claim if notation.meaning(line) returns meant { succeeds and result == meant }
  claim if notation.meaning(line) fails problem { fails problem }

  at = skip_blanks(line, 0)
  first = line.get(at) else return :comment
  match first {
    '#' => :comment
    '=' | '-' if line.get(at + 1) == first => :comment  // One of Valgrind's own messages.
    'I' => :instruction(parse_operand(line, at + 1).0)
    'L' | 'S' | 'M' => {
      (address, size) = parse_operand(line, at + 1)
      kind: Kind = if first == 'L' { :load } else if first == 'S' { :store } else { :modify }
      :operand(checked_access(Instruction { pc: 0, kind, size }, address))
    }
    else => :access(parse_plain(line, at))
  }
}

// Returns the line's access, if it has one. `latest` is the pc of the latest I line.
pub inline fn follow(line: Line, edit latest: u64?) -> Access? fails Problem {
  match line {
    :access(access) => access
    :instruction(pc) => {
      latest = pc
      none
    }
    :operand(access) => {
      pc = latest else fail :no_instruction
      Access { ..access, instruction: Instruction { ..access.instruction, pc } }
    }
    :comment => none
  }
}

const kind_letters = ascii_set("RWMLS")

// Returns where the address's digits start and end, in a line that has an access.
pub fn address_digits(line: [u8]) -> (Size, Size) fails Problem {
  spec address = notation.address_from(line)
  claim if notation.access_in(line) is not none {
    succeeds
      and result.0 == notation.digits_start(line, address)
      and result.1 == notation.number_end(line, address)
  }

  proof if notation.access_in(line) is not none { notation.address_of_access(line) }
  kind_at = line.find_in(kind_letters) else fail :bad_kind
  from = skip_blanks(line, kind_at + 1)
  (skip_hex_prefix(line, from), parse_hex(line, from).1)
}

inline fn parse_plain(line: [u8], from: Size) -> Access fails Problem {
  claim if notation.plain_access(line, from) returns meant { succeeds and result == meant }
  claim if notation.plain_access(line, from) fails problem { fails problem }

  (pc, pc_end) = parse_hex(line, from)
  kind_at = skip_blanks(line, if line.get(pc_end) == ':' { pc_end + 1 } else { pc_end })
  kind: Kind = match line.get(kind_at) {
    some('R') => :load
    some('W') => :store
    some('M') => :modify
    else => fail :bad_kind
  }

  (address, address_end) = parse_hex(line, skip_blanks(line, kind_at + 1))
  size_at = skip_blanks(line, address_end)
  size = if size_at == line.size { 1 } else { parse_size(line, size_at) }
  checked_access(Instruction { pc, kind, size }, address)
}

// Reads Valgrind's ADDRESS,SIZE.
inline fn parse_operand(line: [u8], from: Size) -> (u64, ByteCount) fails Problem {
  claim if notation.operand_at(line, from) returns meant { succeeds and result == meant }
  claim if notation.operand_at(line, from) fails problem { fails problem }

  (address, end) = parse_hex(line, skip_blanks(line, from))
  if line.get(end) != ',' { fail :bad_size }
  (address, parse_size(line, end + 1))
}

inline fn checked_access(instruction: Instruction, address: u64) -> Access fails Problem {
  if address > u64.max_value() - u64(instruction.size - 1) { fail :past_the_end }
  Access { instruction, address }
}

inline fn skip_blanks(line: [u8], from: Size) -> Size {
  claim result == end_of(:blank, line, from)

  var at = from
  while at < line.size and line[at] is ' ' | '\t' | '\r' { at += 1 }
  at
}

// Each byte's value as a digit, or 16 if it isn't one. A table has no branch to mispredict.
const hex_values = all_hex_values()

fn all_hex_values() -> [u8; 256] {
  claim every byte: u8 {
    result[byte] == if is_hex(byte) { digit_value(byte) } else { 16 }
  }

  var values = [u8(0); 256]
  for byte in 0..256 { values[byte] = u8(u8(byte).to_digit(16) else 16) }
  values
}

inline fn skip_hex_prefix(line: [u8], from: Size) -> Size {
  if line.get(from) == '0' and line.get(from + 1) == 'x' { from + 2 } else { from }
}

// Returns the number, and where it ends.
inline fn parse_hex(line: [u8], from: Size) -> (u64, Size) fails Problem {
  claim if notation.number_at(line, from) returns meant {
    succeeds and result.0 == meant and result.1 == notation.number_end(line, from)
  }

  claim if notation.number_at(line, from) fails problem { fails problem }

  start = skip_hex_prefix(line, from)
  var at = start, value = u64(0)
  while at < line.size and hex_values[line[at]] < 16 {
    invariant start <= at <= end_of(:hexadecimal, line, start)
    invariant value == if at == start { 0 } else { hex_value(line[start..at]) }

    prove is_hex(line[at]) and hex_values[line[at]] == digit_value(line[at])
    proof {
      notation.more_digits_are_no_less(line, start, at + 1, end_of(:hexadecimal, line, start))
    }

    if value >> 60 != 0 { fail :bad_number }
    value = (value << 4) | u64(hex_values[line[at]])
    at += 1
  }

  if at == start { fail :bad_number }
  (value, at)
}

// Reads a size, which has to be the last thing on its line.
inline fn parse_size(line: [u8], from: Size) -> ByteCount fails Problem {
  claim if notation.size_at(line, from) returns meant { succeeds and result == meant }
  claim if notation.size_at(line, from) fails problem { fails problem }

  var at = from, size = 0
  while at < line.size and line[at].is_digit() and size <= 65_535 {
    invariant size == if at == from { 0 } else { decimal_value(line[from..at]) }

    size = size * 10 + Int(line[at] - '0')
    at += 1
  }

  proof if at > from {
    notation.more_digits_are_no_less(line, from, at, end_of(:decimal, line, from))
  }

  if skip_blanks(line, at) < line.size { fail :bad_size }
  ByteCount.of(size) else fail :bad_size
}

// Writes the access as a line in the plain notation.
pub fn Access.line(self) -> Text {
  Instruction { pc, kind, size } = @instruction
  "{pc.hex(1)} {kind.letter} {@address.hex(1)} {size}\n"
}
