// Reads the lines that simulators usually write, without a branch for each byte. Any other line is
// left to trace.stet, which decides what a line means and what's wrong with it.

// No trace, however damaged, can crash the parser.
must not panic

part proofs/usual

import masks
import ./notation { are_hex, begins_with, digit_value, end_of, hex_value, is_hex }
import ./trace { Access, ByteCount, Instruction, Kind, Line }

// How many bytes have to be left in the text. A usual line is shorter than 32.
pub const lookahead = 64

// Returns the text's first line and its size with the newline, if it's spaced in the usual way, has
// no 0x, and has a size of one or two digits.
pub inline fn parse(text: [u8]) -> (Line, Size)? {
  require text.size >= lookahead
  claim if result is some((line, size)) { begins_with(text, line, size) }

  digits = u64(masks.bitmask_x32(k => (text[k] -% '0' < 10) | ((text[k] | 0x20) -% 'a' < 6)))
  start = text.load_le32(0) & 0xff_ffff
  if start == instruction_start {
    // Most lines of all are like this, and a fixed size lets the processor run on to the next.
    if digits & 0x3ff8 == 0x17f8
        and text[11] == ','
        and text[13] == '\n'
        and text[12] is '1'..='9' {
      pc = eight_digits(text, 3)
      proof {
        usual_ending(text, 3, 11, 14, pc, Int(text[12]) - '0')
        instruction_line(text, pc, Int(text[12]) - '0', 14)
      }

      return (:instruction(pc), 14)
    }

    (pc, _size, end) = try address_and_size(text, digits, 3, ',')
    return (:instruction(pc), end)
  }

  if text[0] == ' ' {
    kind = try valgrind_kinds[text[1]]
    if text[2] != ' ' { return none }
    (address, size, end) = try address_and_size(text, digits, 3, ',')
    proof operand_line(text, kind, address, size, end)
    return (:operand(Access { instruction: Instruction { pc: 0, kind, size }, address }), end)
  }

  pc_size = (~digits).trailing_zeros()
  if not 1 <= pc_size <= longest_number { return none }
  kind = try plain_kinds[text[pc_size + 1]]
  if text[pc_size] != ' ' or text[pc_size + 2] != ' ' { return none }

  (address, size, end) = try address_and_size(text, digits, pc_size + 3, ' ')
  pc = if pc_size <= 8 {
    proof notation.first_digits(text, 0, pc_size, 8, eight_digits(text, 0))
    eight_digits(text, 0) >> (32 - 4 * pc_size)
  } else {
    number(text, 0, pc_size)
  }

  access = Access { instruction: Instruction { pc, kind, size }, address }
  proof {
    counts_digits(digits, text, 0, pc_size)
    plain_kind(text[pc_size + 1])
    plain_line(text, pc_size, access, end)
  }

  (:access(access), end)
}

const instruction_start = "I  \n".bytes.load_le32(0) & 0xff_ffff
const valgrind_kinds = kinds_by_letter('L', 'S')
const plain_kinds = kinds_by_letter('R', 'W')

fn kinds_by_letter(load: u8, store: u8) -> [Kind?; 256] {
  claim every letter: u8 { result[letter] == kind_of(letter, load, store) }

  var kinds: [Kind?; 256] = [none; 256]
  kinds[load] = :load
  kinds[store] = :store
  kinds['M'] = :modify
  kinds
}

// An access at an address of this many digits can't run past the end of memory.
const longest_number = 15

// `digits` has a bit for each of the first 32 bytes that's a digit. This also returns the line's
// size.
inline fn address_and_size(
  text: [u8],
  digits: u64,
  from: Int,
  separator: u8,
) -> (u64, ByteCount, Size)? {
  require text.size >= lookahead, 0 <= from <= longest_number + 3
  proved require marks_digits(digits, text) and separator is ' ' | ','
  claim if result is some((address, size, end)) {
    ends_with(text, from, separator, address, size, end)
  }

  count = (~digits >> from).trailing_zeros()
  if not 1 <= count <= longest_number { return none }

  at = from + count
  (first, second) = (Int(text[at + 1]) - '0', Int(text[at + 2]) - '0')
  has_two = 0 <= second <= 9
  end = at + 3 + Int(has_two)
  if text[at] != separator or not 1 <= first <= 9 or text[end - 1] != '\n' { return none }
  (address, size) = (number(text, from, count), if has_two { 10 * first + second } else { first })
  proof { usual_ending(text, from, at, end, address, size) }

  (address, size, end)
}

inline fn number(text: [u8], from: Int, count: Int) -> u64 {
  require 0 <= from, from + 16 <= text.size, 1 <= count <= 16
  claim result == hex_value(text[from..from + count])

  sixteen = (eight_digits(text, from) <<% 32) | eight_digits(text, from + 8)
  proof {
    notation.first_digits(text, from, from + count, from + 16, sixteen)
  }

  sixteen >> (64 - 4 * count)
}

// A byte that isn't a digit spoils only its own four bits.
pub inline fn eight_digits(text: [u8], from: Int) -> u64 {
  require 0 <= from, from + 8 <= text.size
  claim result == hex_value(text[from..from + 8]) and result < 1 << 32

  word = text.load_le64(from)
  letters = (word >> 6) & 0x0101_0101_0101_0101
  value = packed_digits(((word & 0x0f0f_0f0f_0f0f_0f0f) +% 9 *% letters) & 0x0f0f_0f0f_0f0f_0f0f)

  value
}

// Takes the values of 8 digits, one in each byte. The lowest byte's is the most significant.
pub inline fn packed_digits(values: u64) -> u64 {
  pairs = ((values <<% 4) | (values >> 8)) & 0x00ff_00ff_00ff_00ff
  fours = ((pairs <<% 8) | (pairs >> 16)) & 0x0000_ffff_0000_ffff
  ((fours <<% 16) | (fours >> 32)) & 0xffff_ffff
}
