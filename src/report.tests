import ./helpers { access, by_columns, cell, load, record, store, tiny_four_way }
import ./trace { Access }

fn report_text(accesses: [Access], detail: Detail = :brief) -> Text {
  var bytes = List<u8>()
  write(record(accesses), none, tiny_four_way, detail, :swap, piece => bytes.extend(piece))
  bytes.into_text() else panic("a report is text")
}

test "an empty trace" {
  expect report_text([]) == "0 accesses by 0 instructions: 0 in 0 formulas, 0 irregular\n"
}

test "formulas and leftovers are listed under their instructions" {
  scattered = [7, 1, 8, 2, 9, 5].map(address => access(0x20, :modify, address, 1))
  rows = by_columns(40, 30, (inner, outer) => [load(0x10, 0x1000 + 512 * outer + 8 * inner)])
  expect report_text(scattered + rows + [load(0x10, 3)]) == """
    1,207 accesses by 2 instructions: 1,200 in 1 formula, 7 irregular

    No column-wise walks were found.

    Recovered loops, busiest instruction first

    0x10 reads 8 bytes, 1,201 times (1 irregular)
      for i in 0..30, j in 0..40: 0x1000 + 512*i + 8*j
      irregular: 0x3

    0x20 updates 1 byte, 6 times (6 irregular)
      irregular: 0x7 0x1 0x8 0x2 and 2 more

    """
}

test "a brief report says what it leaves out, and a full one leaves out nothing" {
  var accesses = List.filled_by(21, pc => load(pc + 1, 0))
  for run in 0..7 {
    accesses.append(List.filled_by(4 + run, at => load(0, 999 * run * run + at)))
  }

  brief = report_text(accesses)
  expect brief.contains("0..10") and not brief.contains("0..5")
  expect brief.contains("  and 2 more pieces, which --all shows\n")
  expect brief.ends_with("\nand 2 more instructions, which --all shows\n")

  full = report_text(accesses, :full)
  expect full.count("for i") == 7 and full.count("irregular: 0x0\n") == 21
}

test "a column-wise walk gets an estimate and a suggestion" {
  accesses = by_columns(40, 16, (row, column) => {
    [load(0x10, cell(row, column)), store(0x14, cell(row, column))]
  })

  expect report_text(accesses).contains("""
    Column-wise walks, most misses first (in a 1 KiB 4-way cache with 64-byte lines)

    0x10, 0x14 walk down columns
      for i in 0..16, j in 0..40: 0xfa00 + 8*i + 320*j
      With i and j swapped:
        inner stride  320 -> 8 bytes
        cache misses  640 -> about 80 (88% fewer), in the loops' 1,280 accesses
      Suggestion: swap loops i and j. No write would cross another access to its address.

    Recovered loops
    """)
}

test "a swap that's withheld comes with its reason" {
  diagonal = by_columns(40, 16, (row, column) => {
    [load(0x10, cell(row + 1, column - 1)), store(0x14, cell(row, column))]
  })

  columns = by_columns(40, 16, (row, column) => [load(0x10, cell(row, column))])
  clamped = by_columns(40, 16, (row, column) => {
    fixed: List<Access> = if row == 39 and column < 2 {
      [store(0x14, cell(row, column))]
    } else {
      []
    }

    [load(0x10, cell(row, column))] + fixed
  })

  tiled = by_columns(40, 16, (row, column) => {
    gain = load(0x18, 0x10000 + cell(row, column % 4))
    [gain, load(0x10, cell(row + 1, column - 4)), store(0x14, cell(row, column))]
  })

  (accesses, reason) = each(
    (tiled, "show these loops differently.\n  A swap of theirs might move 0x10's read of 0xfb40"),
    (clamped, "No suggestion: a swap might move 0x14's write of 0x12ac0 ahead of an earlier read"),
    (diagonal, "a swap would move 0x10's read of 0xfb40 ahead of an earlier write of it."),
    (copy columns[..603], "No suggestion: the swap can't be checked for 3 accesses outside"),
    (columns[..200] + columns[240..], "No suggestion: the array is walked in parts"),
    (columns.filter(one => one.address < u64(cell(8, 0))), "a swap would save under 10%"),
  )

  expect report_text(accesses).contains(reason)
  expect not report_text(accesses).contains("Suggestion")
}
