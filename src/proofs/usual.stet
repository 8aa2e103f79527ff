// Why the usual lines mean what they're taken to.
part of usual

spec fn marks_digits(digits: u64, text: [u8]) -> Bool {
  text.size >= 32 and every k in 0..64 {
    if has_bit(digits, k) { k < 32 and is_hex(text[k]) }
  }
}

proof fn counts_digits(digits: u64, text: [u8], from: Int, count: Int) {
  require marks_digits(digits, text),
    0 <= from < 32,
    count == (~digits >> from).trailing_zeros(),
    1 <= count < 32
  claim are_hex(text, from, from + count)

  prove every at in from..from + count { has_bit(digits, at) }
}

// Whether a line of `end` bytes with its newline has just those from `from` on.
spec fn ends_with(
  text: [u8],
  from: Int,
  separator: u8,
  address: u64,
  size: ByteCount,
  end: Int,
) -> Bool {
  opaque

  if not 0 <= from < end - 1 < text.size { return false }
  line = text[..end - 1]
  at = notation.number_end(line, from)
  text[end - 1] == '\n'
    and (every k in from..end - 1 { text[k] != '\n' })
    and end_of(:blank, line, from) == from
    and notation.number_at(line, from) returns number
    and number == address
    and address < 1 << 60
    and line.get(at) == separator
    and line.get(at + 1) is some('0'..='9')
    and notation.size_at(line, at + 1) returns bytes
    and bytes == size
}

proof fn usual_ending(text: [u8], from: Int, at: Int, end: Int, address: u64, size: ByteCount) {
  require are_hex(text, from, at),
    1 <= at - from <= longest_number,
    at + 3 <= end <= min(at + 4, text.size)
  require text[at] is ' ' | ',',
    text[end - 1] == '\n',
    text[at + 1] is '1'..='9',
    text[end - 2] is '0'..='9'
  require address == hex_value(text[from..at])
  require size
    == Int(text[end - 2]) - '0' + if end == at + 4 { 10 * (Int(text[at + 1]) - '0') } else { 0 }
  claim ends_with(text, from, text[at], address, size, end)

  notation.hex_splits(text, from, from, at)
}

proof fn instruction_line(text: [u8], pc: u64, size: ByteCount, end: Int) {
  require text.size >= 4,
    text[0] == 'I',
    text[1] == ' ',
    text[2] == ' ',
    ends_with(text, 3, ',', pc, size, end)
  claim begins_with(text, :instruction(pc), end)
}

proof fn operand_line(text: [u8], kind: Kind, address: u64, size: ByteCount, end: Int) {
  require text.size >= 4,
    text[0] == ' ',
    kind_of(text[1], 'L', 'S') == kind,
    text[2] == ' ',
    ends_with(text, 3, ',', address, size, end)
  claim begins_with(
    text,
    :operand(Access { instruction: Instruction { pc: 0, kind, size }, address }),
    end,
  )
}

proof fn plain_line(text: [u8], pc_size: Int, access: Access, end: Int) {
  spec (pc, kind, size) = (access.instruction.pc, access.instruction.kind, access.instruction.size)

  require are_hex(text, 0, pc_size), 0 < pc_size < text.size - 3, pc == hex_value(text[..pc_size])
  require text[pc_size] == ' ',
    kind_of(text[pc_size + 1], 'R', 'W') == kind,
    text[pc_size + 2] == ' '
  require ends_with(text, pc_size + 3, ' ', access.address, size, end)

  claim begins_with(text, :access(access), end)
}

spec fn kind_of(letter: u8, load: u8, store: u8) -> Kind? {
  if letter == 'M' {
    :modify
  } else if letter == store {
    :store
  } else if letter == load {
    :load
  } else {
    none
  }
}

proof fn plain_kind(letter: u8) { claim plain_kinds[letter] == kind_of(letter, 'R', 'W') }

pub spec fn byte_of(word: u64, at: Int) -> u8 {
  require 0 <= at < 8

  u8.wrap(word >> (8 * at))
}

pub proof fn loads_bytes(text: [u8], from: Int) {
  require 0 <= from, from + 8 <= text.size <= 1 << 48
  claim every k in 0..8 { byte_of(text.load_le64(from), k) == text[from + k] }
}

// The value of the 8 digits in a word that was loaded from text.
pub spec fn word_value(word: u64) -> u64 {
  var value = u64(0)
  for k in 0..8 { value = (value <<% 4) | u64(digit_value(byte_of(word, k))) }
  value
}

pub proof fn word_has_value(word: u64, digits: [u8]) {
  require digits.size == 8, every k in 0..8 { byte_of(word, k) == digits[k] }
  claim word_value(word) == hex_value(digits)

  prove every k in 0..8 {
    hex_value(digits[0..k + 1]) == 16 * hex_value(digits[0..k]) + digit_value(digits[k])
  } by {
    notation.one_more_digit(digits, 0, k)
  }

  prove hex_value(digits[0..0]) == 0
}
