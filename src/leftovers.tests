import random
import ./helpers { listed }

test "it holds what a list would, at every width" (seed: u64) {
  var rng = random.new(seed), packed = Leftovers.new(), plain = List<u64>()
  var known = SharedBlocks.new()
  for _ in 0..rng.below(6) {
    (base, width, shift) = (rng.next(), rng.between(0, 64), [0, 3, rng.below(64)][rng.below(3)])
    mask = if width == 0 { 0 } else { u64.max_value() >> (64 - width) }
    more = List.filled_by(rng.below(1400), _ => base +% ((rng.next() & mask) <<% shift))
    plain.extend(more)
    if rng.chance(0.5) {
      packed.extend(more)
    } else {
      for address in more { packed.push(address) }
    }

    packed.share(edit known)
    if rng.chance(0.4) {
      plain.truncate(rng.below(plain.size + 1))
      packed.truncate(plain.size)
    }

    expect listed(packed) == plain

    to = rng.between(0, plain.size)
    from = rng.between(0, to)
    var pieces = List<u64>()
    packed.each_piece(from, to, (_, piece) => pieces.extend(piece))
    expect pieces == plain[from..to]
  }
}

test "a block is shared only if all of it is the same" {
  addresses = List.filled_by(2000, at => u64(8 * (at * at % 1021)))
  var changed = copy addresses, first = Leftovers.new(), second = Leftovers.new()
  var known = SharedBlocks.new()
  changed[1000] ^= 8
  first.extend(addresses)
  second.extend(changed)
  first.share(edit known)
  second.share(edit known)
  expect listed(first) == addresses and listed(second) == changed
  expect first.blocks[0].width == 10
}
