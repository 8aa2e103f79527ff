// Why a line with other digits at the end of its address means the same, but for that address.
part of notation

// Where the letter is that says which kind of access a line has.
pub spec fn kind_at(line: [u8]) -> Int {
  claim result >= 0

  at = end_of(:blank, line, 0)
  if line.get(at) is some('L' | 'S' | 'M') { at } else { letter_at(line, at) }
}

pub spec fn address_from(line: [u8]) -> Int { end_of(:blank, line, kind_at(line) + 1) }

pub spec fn access_in(line: [u8]) -> Access? {
  opaque

  match meaning(line) catch _ { return none } {
    :access(access) | :operand(access) => access
    :instruction(_) | :comment => none
  }
}

pub proof fn address_of_access(line: [u8]) {
  require access_in(line) is not none
  claim number_at(line, address_from(line)) == access_in(line)?.address
  claim line.get(kind_at(line)) is some('R' | 'W' | 'M' | 'L' | 'S')
  claim every at in 0..kind_at(line) { line[at] is not 'R' | 'W' | 'M' | 'L' | 'S' }
}

// Whether both lines have digits in `from..to`, and are the same elsewhere.
pub spec fn differ_in_digits(line: [u8], other: [u8], from: Int, to: Int) -> Bool {
  from < to
    and are_hex(line, from, to)
    and are_hex(other, from, to)
    and other.size == line.size
    and every at in 0..line.size { from <= at < to or other[at] == line[at] }
}

proof fn same_end(class: Class, line: [u8], other: [u8], from: Int, to: Int, start: Int) {
  require differ_in_digits(line, other, from, to), start >= 0, class is not :decimal or start >= to
  claim end_of(class, other, start) == end_of(class, line, start)
}

proof fn same_size(line: [u8], other: [u8], from: Int, to: Int, start: Int) {
  require differ_in_digits(line, other, from, to), start >= to, size_at(line, start) succeeds
  claim size_at(other, start) == size_at(line, start)
}

proof fn same_start(line: [u8], other: [u8], from: Int, to: Int) {
  require differ_in_digits(line, other, from, to), digits_start(line, address_from(line)) <= from
  require line.get(to) != 'x'

  spec at = end_of(:blank, line, 0)
  claim end_of(:blank, other, 0) == at and other.get(at) == line.get(at)
  claim kind_at(other) == kind_at(line) and other.get(kind_at(line)) == line.get(kind_at(line))
  claim address_from(other) == address_from(line)
    and digits_start(other, address_from(line)) == digits_start(line, address_from(line))
  claim number_end(other, address_from(line)) == number_end(line, address_from(line))
  claim if number_at(line, at) returns pc { number_at(other, at) == pc }

  if line.get(at) is not some('L' | 'S' | 'M') {
    (start, end) = (digits_start(line, at), number_end(line, at))
    prove end < from and digits_start(other, at) == start
    same_end(:hexadecimal, line, other, from, to, start)
  }

  same_end(:blank, line, other, from, to, kind_at(line) + 1)
}

pub proof fn other_digits(line: [u8], other: [u8], from: Int, address: u64, pc: u64?) {
  spec start = digits_start(line, address_from(line))
  spec to = number_end(line, address_from(line))

  require access_in(line) is not none, differ_in_digits(line, other, from, to), start <= from
  require address == hex_value(other[start..to]),
    address + 65_535 < 1 << 64,
    read_line(line, pc).accesses.size == 1

  claim read_line(other, pc)
    == Reading { accesses: [Access { ..read_line(line, pc).accesses[0], address }], lines: 1, pc }

  at = end_of(:blank, line, 0)
  unfold access_in(line)
  same_start(line, other, from, to)
  prove number_at(other, address_from(line)) == address
  if line.get(at) is some('L' | 'S' | 'M') {
    prove operand_at(other, at + 1) == (address, operand_at(line, at + 1).1)
  } else {
    same_end(:blank, line, other, from, to, to)
    if end_of(:blank, line, to) != line.size {
      same_size(line, other, from, to, end_of(:blank, line, to))
    }

    prove plain_access(other, at) == Access { ..plain_access(line, at), address }
  }
}
