// Why a block gives back the addresses that were packed into it.
part of leftovers

spec fn mask_of(width: Width) -> u64 { u64.max_value() >> (64 - width) }

// The `width` bits that begin `used` bits into `low`, and may run on into `high`.
spec fn field(low: u64, high: u64, used: Shift, width: Width) -> u64 {
  ((low >> used) | ((high <<% 1) <<% (63 - used))) & mask_of(width)
}

spec fn Block.number(self, row: Int, lane: Int) -> u64 {
  require row >= 0

  word = row * @width / 64 * lanes + lane
  field(@words.get(word) else 0, @words.get(word + lanes) else 0, row * @width % 64, @width)
}

spec fn Block.item(self, at: Int) -> u64 {
  opaque

  require at >= 0

  @base +% (@number(at / lanes, at % lanes) <<% @shift)
}

spec fn unpacked(blocks: [Frozen<Block>]) -> [u64] {
  opaque

  claim result.size == blocks.size * block_size
  claim every at in 0..result.size { result[at] == blocks[at / block_size].item(at % block_size) }

  range_list(0, blocks.size * block_size).map(at => blocks[at / block_size].item(at % block_size))
}

spec fn numbers_of(addresses: [u64], low: u64, shift: Shift) -> [u64] {
  addresses.map(address => (address -% low) >> shift)
}

// Nothing is lost by leaving out the base, the low bits that never differ, and the high zeros.
proof fn number_fits(
  address: u64,
  first: u64,
  low: u64,
  high: u64,
  differing: u64,
  shift: Shift,
  width: Width,
) {
  require low <= address <= high
  require (address ^ first) & ~differing == 0, (low ^ first) & ~differing == 0
  require shift == if differing == 0 { 0 } else { differing.trailing_zeros() }
  require width >= ((high -% low) >> shift).bit_width()
  claim (address -% low) >> shift <= mask_of(width)
  claim low +% (((address -% low) >> shift) <<% shift) == address

  fits_its_width((high -% low) >> shift, width)
  prove (address ^ low) & ~differing == 0 by bits
  prove is_clear_below(address ^ low, shift) by bits
  difference_shifts_back(address, low, shift)
}

proof fn fits_its_width(number: u64, width: Width) {
  claim if width >= number.bit_width() { number <= mask_of(width) }
}

proof fn difference_shifts_back(a: u64, b: u64, shift: Shift) {
  claim if is_clear_below(a ^ b, shift) { ((a -% b) >> shift) <<% shift == a -% b } by bits
}

// What a number adds to a word, if it begins `offset` bits after that word does.
spec fn placed(number: u64, offset: Int) -> u64 {
  if 0 <= offset < 64 {
    number <<% offset
  } else if -64 < offset < 0 {
    number >> -offset
  } else {
    0
  }
}

// One of a lane's words, once `rows` rows have been packed.
spec fn packed_word(numbers: [u64], width: Width, rows: Int, lane: Int, word: Int) -> u64 {
  opaque

  decreases rows

  if rows <= 0 { return 0 }
  packed_word(numbers, width, rows - 1, lane, word)
    | placed(numbers.get((rows - 1) * lanes + lane) else 0, (rows - 1) * width - 64 * word)
}

spec fn is_clear_from(word: u64, bit: Int) -> Bool {
  if bit <= 0 { word == 0 } else { bit >= 64 or word >> bit == 0 }
}

proof fn placing_leaves_the_rest_clear(word: u64, number: u64, offset: Int, width: Width) {
  require is_clear_from(word, offset), number <= mask_of(width)
  claim is_clear_from(word | placed(number, offset), offset + width)
}

proof fn rest_is_clear(numbers: [u64], width: Width, rows: Int, lane: Int, word: Int) {
  require rows >= 0, every number in numbers { number <= mask_of(width) }
  decreases rows
  claim is_clear_from(packed_word(numbers, width, rows, lane, word), rows * width - 64 * word)

  if rows > 0 {
    rest_is_clear(numbers, width, rows - 1, lane, word)
    placing_leaves_the_rest_clear(
      packed_word(numbers, width, rows - 1, lane, word),
      numbers.get((rows - 1) * lanes + lane) else 0,
      (rows - 1) * width - 64 * word,
      width,
    )
  }
}

proof fn packs_one_row(numbers: [u64], width: Width, row: Int, word: Int, used: Shift) {
  require 0 <= row < 64, numbers.size == block_size, row * width == 64 * word + used
  require every number in numbers { number <= mask_of(width) }
  claim every i in 0..word * lanes {
    packed_word(numbers, width, row + 1, i % lanes, i / lanes)
      == packed_word(numbers, width, row, i % lanes, i / lanes)
  }

  claim every k in 0..lanes {
    packed_word(numbers, width, row + 1, k, word)
      == packed_word(numbers, width, row, k, word) | (numbers[row * lanes + k] <<% used)
  }

  claim every k in 0..lanes {
    packed_word(numbers, width, row + 1, k, word + 1)
      == (numbers[row * lanes + k] >> 1) >> (63 - used)
  } by {
    rest_is_clear(numbers, width, row, k, word + 1)
    spills(numbers[row * lanes + k], used)
  }
}

proof fn spills(number: u64, used: Shift) {
  claim placed(number, used - 64) == (number >> 1) >> (63 - used) by bits
}

proof fn reads_what_was_placed(low: u64, number: u64, used: Shift, width: Width) {
  require is_clear_from(low, used), number <= mask_of(width)
  claim field(low | placed(number, used), placed(number, used - 64), used, width) == number by bits
}

proof fn ignores_later_numbers(
  low: u64,
  high: u64,
  later: u64,
  offset: Int,
  used: Shift,
  width: Width,
) {
  require offset >= used + width

  spec changed = field(low | placed(later, offset), high | placed(later, offset - 64), used, width)
  claim changed == field(low, high, used, width)

  field_of_both(low, high, placed(later, offset), placed(later, offset - 64), used, width)
  placed_above(later, offset, used + width)
  field_below(placed(later, offset), placed(later, offset - 64), used, width)
}

spec fn is_clear_below(word: u64, bit: Int) -> Bool {
  if bit >= 64 { word == 0 } else { bit <= 0 or word & mask_of(bit) == 0 }
}

proof fn placed_above(number: u64, offset: Int, bit: Int) {
  require offset >= bit
  claim is_clear_below(placed(number, offset), bit)
}

proof fn field_below(low: u64, high: u64, used: Shift, width: Width) {
  require is_clear_below(low, used + width), is_clear_below(high, used + width - 64)
  claim field(low, high, used, width) == 0 by bits
}

proof fn field_of_both(a: u64, b: u64, c: u64, d: u64, used: Shift, width: Width) {
  claim field(a | c, b | d, used, width)
    == field(a, b, used, width) | field(c, d, used, width) by bits
}

proof fn ignores_next_word(low: u64, high: u64, used: Shift, width: Width) {
  claim if used + width <= 64 {
    field(low, high, used, width) == (low >> used) & mask_of(width)
  } by bits

  claim if used > 0 { (high <<% 1) <<% (63 - used) == high <<% (64 - used) } by bits
}

proof fn words_have_number(
  numbers: [u64],
  width: Width,
  rows: Int,
  row: Int,
  lane: Int,
  word: Int,
  used: Shift,
) {
  require 0 <= row < rows, row * width == 64 * word + used
  require every number in numbers { number <= mask_of(width) }
  decreases rows
  claim field(
    packed_word(numbers, width, rows, lane, word),
    packed_word(numbers, width, rows, lane, word + 1),
    used,
    width,
  ) == (numbers.get(row * lanes + lane) else 0)

  low = packed_word(numbers, width, rows - 1, lane, word)
  high = packed_word(numbers, width, rows - 1, lane, word + 1)
  latest = numbers.get((rows - 1) * lanes + lane) else 0
  if row == rows - 1 {
    rest_is_clear(numbers, width, row, lane, word + 1)
    reads_what_was_placed(low, latest, used, width)
  } else {
    words_have_number(numbers, width, rows - 1, row, lane, word, used)
    ignores_later_numbers(low, high, latest, (rows - 1) * width - 64 * word, used, width)
  }
}

proof fn block_has_number(block: Block, numbers: [u64], row: Int, lane: Int) {
  require 0 <= row < 64, 0 <= lane < lanes, numbers.size == block_size
  require every number in numbers { number <= mask_of(block.width) }
  require every i in 0..block.words.size {
    block.words[i] == packed_word(numbers, block.width, 64, i % lanes, i / lanes)
  }

  claim block.number(row, lane) == numbers[row * lanes + lane]

  (word, used) = (row * block.width / 64, row * block.width % 64)
  low = packed_word(numbers, block.width, 64, lane, word)
  words_have_number(numbers, block.width, 64, row, lane, word, used)
  prove block.words[word * lanes + lane] == low
}

// A row that ends with the block's last word needs no word after that.
proof fn item_of_row(block: Block, row: Int, lane: Int) {
  spec word = row * block.width / 64 * lanes
  spec next = min(word + lanes, block.words.size - lanes)
  spec used = row * block.width % 64

  require 0 <= row < 64, 0 <= lane < lanes, 0 <= word, word + lanes <= block.words.size

  claim block.item(row * lanes + lane)
    == block.base
      +% (field(block.words[word + lane], block.words[next + lane], used, block.width)
        <<% block.shift)

  prove (row + 1) * block.width <= 64 * block.width
  ignores_next_word(block.words[word + lane], block.words[next + lane], used, block.width)
  ignores_next_word(block.words[word + lane], 0, used, block.width)
}
