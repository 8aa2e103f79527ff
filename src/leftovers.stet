// A list of irregular addresses, packed into as few bits as each block of them needs.
//
// Scattered accesses usually stay within one array, and so differ in only a few of their bits. Two
// instructions often make the same ones, as in `counts[pixel] += 1`, and then share their blocks.
part proofs/leftovers

// A block is packed as rows of this many addresses, side by side, so that a row is one vector.
const lanes = 8
const block_size = 64 * lanes

// The newest addresses are often taken back, to become a run. This many stay unpacked.
const margin = 64

// Each address is `base`, plus a number of `width` bits that's shifted up by `shift`.
type Block { base: u64, shift: Shift, width: Width, words: List<u64> }
  claim @words.size == @width * lanes

type Shift = Int where 0 <= it < 64
type Width = Int where 1 <= it <= 64

pub type Leftovers {
  blocks: List<Frozen<Block>> = [],
  tail: List<u64> = [],
  offered: Int = 0,  // How many of the blocks have been offered for sharing.
}

// The plain list that this stands for. Each method claims to do what that list's would.
pub spec fn Leftovers.items(self) -> [u64] {
  opaque

  claim result.size == @blocks.size * block_size + @tail.size

  unpacked(@blocks) + @tail
}

pub fn Leftovers.new() -> Leftovers {
  claim result.items() == []

  Leftovers {}
}

pub inline fn Leftovers.size(self) -> Int {
  claim result == @items().size

  @blocks.size * block_size + @tail.size
}

pub inline fn Leftovers.get(self, at: Int) -> u64 {
  claim if 0 <= at < @items().size { result == @items()[at] }

  packed = @blocks.size * block_size
  if at >= packed { @tail[at - packed] } else { @blocks[at / block_size].get(at % block_size) }
}

// Visits the addresses in `from..to`, in pieces, each with its position.
pub inline fn Leftovers.each_piece(self, from: Int, to: Int, visit: fn(Int, [u64])) {
  require 0 <= from <= to <= @size()

  packed = @blocks.size * block_size
  if from < packed {
    var piece = List<u64>(), at = from
    while at < min(to, packed) {
      end = min(to, at.round_down(block_size) + block_size)
      @unpack(at, end, edit piece)
      visit(at, piece[at % lanes..at % lanes + end - at])
      at = end
    }
  }

  if to > packed {
    visit(max(from, packed), @tail[max(from - packed, 0)..to - packed])
  }
}

// Takes a range within one block.
inline fn Leftovers.unpack(self, from: Int, to: Int, edit rows: List<u64>) {
  require 0 <= from < to <= from / block_size * block_size + block_size
  spec skipped = from % lanes
  claim rows.size >= skipped + to - from
    and rows[skipped..skipped + to - from] == @items()[from..to]

  if @blocks.get(from / block_size + 1) is some(next) { next.prefetch() }
  @blocks[from / block_size].unpack(from % block_size, to - from, edit rows)
}

pub inline fn Leftovers.push(edit self, address: u64) {
  claim @items() == (old self).items() + [address]

  @tail.push(address)
  if @tail.size == block_size + margin { @pack_block() }
}

pub fn Leftovers.extend(edit self, addresses: [u64]) {
  claim @items() == (old self).items() + addresses

  var rest = addresses
  while not rest.is_empty() {
    invariant @items() + rest == (old self).items() + addresses

    fitting = rest.first_items(block_size + margin - @tail.size)
    @tail.extend(fitting)
    rest = rest[fitting.size..]
    if @tail.size == block_size + margin { @pack_block() }
  }
}

pub fn Leftovers.truncate(edit self, size: Int) {
  claim if 0 <= size <= (old self).items().size { @items() == (old self).items()[..size] }

  if size < @blocks.size * block_size {
    kept = size / block_size
    @tail = List.filled_by(size % block_size, at => @blocks[kept].get(at))
    @blocks.truncate(kept)
    @offered = min(@offered, kept)
  }

  @tail.truncate(size - @blocks.size * block_size)
}

fn Leftovers.pack_block(edit self) {
  claim @items() == (old self).items()

  @blocks.push(Frozen.of(Block.pack(@tail[..block_size])))
  @tail.remove_range(0, block_size)
}

// Blocks that other instructions made lately, by their first words.
pub type SharedBlocks { by_first_word: Map<u64, Frozen<Block>> = Map() }

pub fn SharedBlocks.new() -> SharedBlocks { SharedBlocks {} }

// Replaces each new block by an equal one that's already known, or else makes it known.
pub fn Leftovers.share(edit self, edit known: SharedBlocks) {
  claim @items() == (old self).items()

  for edit block in @blocks[@offered..] {
    other = known.by_first_word.get_or_insert(block.words[0], block)
    if other == block { block = copy other }
  }

  @offered = @blocks.size
}

simd fn Block.pack(addresses: [u64]) -> Block {
  require addresses.size == block_size
  claim every at in 0..block_size { result.item(at) == addresses[at] }

  var low = u64.max_value(), high = u64(0), differing = u64(0)
  for done, address in addresses {
    invariant every i in 0..done { low <= addresses[i] <= high }
    invariant every i in 0..done { (addresses[i] ^ addresses[0]) & ~differing == 0 }
    invariant if done == 0 {
      low == u64.max_value()
    } else {
      (low ^ addresses[0]) & ~differing == 0
    }

    (low, high) = (min(low, address), max(high, address))
    differing |= address ^ addresses[0]
  }

  shift = if differing == 0 { 0 } else { differing.trailing_zeros() }
  width = max(((high - low) >> shift).bit_width(), 1)
  var words = List.filled(width * lanes, u64(0)), pending = [u64(0); lanes], used = 0, at = 0
  spec numbers = numbers_of(addresses, low, shift)
  prove every i in 0..block_size {
    numbers[i] <= mask_of(width) and low +% (numbers[i] <<% shift) == addresses[i]
  } by {
    number_fits(addresses[i], addresses[0], low, high, differing, shift, width)
  }

  for row in 0..64 {
    invariant 0 <= used < 64 and at % lanes == 0 and 8 * at + used == row * width
    invariant every i in 0..at {
      words[i] == packed_word(numbers, width, row, i % lanes, i / lanes)
    }

    invariant every k in 0..lanes {
      pending[k] == packed_word(numbers, width, row, k, at / lanes)
    }

    proof packs_one_row(numbers, width, row, at / lanes, used)
    var values = [u64(0); lanes]
    for k in 0..lanes { values[k] = (addresses[row * lanes + k] -% low) >> shift }
    for k in 0..lanes { pending[k] |= values[k] <<% used }
    if used + width < 64 {
      used += width
      continue
    }

    edit out = words[at..at + lanes]
    for k in 0..lanes { out[k] = pending[k] }
    for k in 0..lanes { pending[k] = (values[k] >> 1) >> (63 - used) }
    (used, at) = (used + width - 64, at + lanes)
  }

  block = Block { base: low, shift, width, words }
  prove every i in 0..block_size { block.number(i / lanes, i % lanes) == numbers[i] } by {
    block_has_number(block, numbers, i / lanes, i % lanes)
  }

  block
}

// Fills `rows` with the whole rows that hold `count` addresses from `from` on.
simd fn Block.unpack(self, from: Int, count: Int, edit rows: List<u64>) {
  proved require 0 <= from < from + count <= block_size
  claim rows.size >= from % lanes + count
  claim every at in from..from + count { rows[at - from / lanes * lanes] == @item(at) }

  (first, end) = (from / lanes, (from + count).ceil_div(lanes))
  rows.grow_to((end - first) * lanes, 0)
  (base, shift, width) = (@base, @shift, @width)
  mask = u64.max_value() >> (64 - width)
  for row in first..end {
    invariant every i in 0..(row - first) * lanes { rows[i] == @item(first * lanes + i) }

    (at, used) = (row * width / 64 * lanes, row * width % 64)
    next = min(at + lanes, @words.size - lanes)  // Its bits are masked out if they aren't needed.
    (low, high) = (@words[at..at + lanes], @words[next..next + lanes])
    var values = [u64(0); lanes]
    for k in 0..lanes {
      values[k] = (low[k] >> used) | ((high[k] <<% 1) <<% (63 - used))
    }

    prove every k in 0..lanes {
      base +% ((values[k] & mask) <<% shift) == @item(row * lanes + k)
    } by {
      item_of_row(self, row, k)
    }

    edit out = rows.chunk(row - first, lanes)
    for k in 0..lanes { out[k] = base +% ((values[k] & mask) <<% shift) }
  }
}

// A batch's blocks are usually in the cache of the core that gathered it.
inline fn Block.prefetch(self) {
  for at in 0..@words.size by lanes { @words.prefetch(at) }
}

fn Block.get(self, at: Int) -> u64 {
  require at >= 0
  claim result == @item(at)

  bit = at / lanes * @width
  (word, used) = (bit / 64 * lanes + at % lanes, bit % 64)
  var value = @words[word] >> used
  if used + @width > 64 { value |= @words[word + lanes] <<% (64 - used) }
  proof ignores_next_word(@words[word], @words.get(word + lanes) else 0, used, @width)
  @base + ((value & (u64.max_value() >> (64 - @width))) << @shift)
}
