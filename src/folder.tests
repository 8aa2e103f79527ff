import ./folded { Expander, Piece, Stretch }

fn fold(addresses: [u64], min_repeats: Repeats = 4) -> Folded {
  var folder = Folder.new(min_repeats)
  for address in addresses { folder.add(address) }
  folder.finish()
}

fn expanded(folded: Folded) -> List<u64> {
  var expander = Expander.new(), addresses = List<u64>()
  for _ in 0..folded.pieces.sum(piece => piece.size()) { addresses.push(expander.next(folded)) }
  addresses
}

fn run(start: u64, stride: Int, count: Int) -> Piece {
  :regular(Formula { first: Run { start, stride: u64.wrap(stride), count } })
}

test "a stride is claimed only after enough repetitions" {
  expect fold([8, 16, 24]).leftovers == [8, 16, 24]
  expect fold([8, 16, 24, 32]).pieces == [run(8, 8, 4)]
  expect fold([8, 16, 24], min_repeats: 3).pieces == [run(8, 8, 3)]
  expect fold([8, 16, 24, 32], min_repeats: 5).leftovers == [8, 16, 24, 32]
}

test "irregular addresses are kept apart, in their places" {
  folded = fold([99, 5, 4, 3, 2, 1, 70, 7, 7, 7, 7])
  expect folded.leftovers == [99, 70]
  expect folded.pieces == [
    :irregular(Stretch { from: 0, to: 1 }),
    run(5, -1, 5),
    :irregular(Stretch { from: 1, to: 2 }),
    run(7, 0, 4),
  ]
}

test "any addresses come back exactly" (addresses: List<u64>) {
  expect expanded(fold(addresses, each(3, 4))) == addresses
}
