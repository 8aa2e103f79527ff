import ./helpers { access, by_columns, load, record }
import ./trace { Access }

fn report_text(accesses: [Access], detail: Detail = :brief) -> Text {
  var bytes = List<u8>()
  write(record(accesses), detail, piece => bytes.extend(piece))
  bytes.into_text() else panic("a report is text")
}

test "an empty trace" {
  expect report_text([]) == "0 accesses by 0 instructions: 0 in 0 formulas, 0 irregular\n"
}

test "formulas and leftovers are listed under their instructions" {
  scattered = [7, 1, 8, 2, 9, 5].map(address => access(0x20, :modify, address, 1))
  rows = by_columns(40, 30, (inner, outer) => [load(0x10, 0x1000 + 512 * outer + 8 * inner)])
  expect report_text(scattered + rows + [load(0x10, 3)]) == """
    1,207 accesses by 2 instructions: 1,200 in 1 formula, 7 irregular

    Recovered loops, busiest instruction first

    0x10 reads 8 bytes, 1,201 times (1 irregular)
      for i in 0..30, j in 0..40: 0x1000 + 512*i + 8*j
      irregular: 0x3

    0x20 updates 1 byte, 6 times (6 irregular)
      irregular: 0x7 0x1 0x8 0x2 and 2 more

    """
}

test "a brief report says what it leaves out, and a full one leaves out nothing" {
  var accesses = List.filled_by(21, pc => load(pc + 1, 0))
  for run in 0..7 {
    accesses.append(List.filled_by(4 + run, at => load(0, 999 * run * run + at)))
  }

  brief = report_text(accesses)
  expect brief.contains("0..10") and not brief.contains("0..5")
  expect brief.contains("  and 2 more pieces, which --all shows\n")
  expect brief.ends_with("\nand 2 more instructions, which --all shows\n")

  full = report_text(accesses, :full)
  expect full.count("for i") == 7 and full.count("irregular: 0x0\n") == 21
}
