import ./helpers { access, load, record, replayed }
import ./trace { Access, Instruction, Kind }

test "a range is two hexadecimal numbers, written in any usual way" {
  text = each(
    "4a0..4b0",
    "4A0..4B0",
    "0x4a0..0x4B0",
    "0X4A0..4b0",
    "00000000000004a0..0x000000000000000004b0",
  )

  expect PcRange.read(text) == PcRange { low: 0x4a0, high: 0x4b0 }
}

expect PcRange.read("0..ffffffffffffffff") == PcRange { low: 0, high: u64.max_value() }

test "any range can be read" (low: u64, high: u64) {
  found = PcRange.read("{low.hex(16)}..0x{high.hex(1)}")
  expect found == if low < high { some(PcRange { low, high }) } else { none }
}

test "nothing else is a range" {
  wrong = each("", "0x", "g", "-1", "+1", " 1", "1 ", "1_0", "0x0x1", "0x0X1", ".1", "1.", "é")
  expect PcRange.read("{wrong}..ff") is none and PcRange.read("0..{wrong}") is none
}

test "a range has just two ends, which fit in 64 bits and go up" {
  text =
    each("", "40", "40-50", "40..50..60", "40..=50", "40..40", "50..40", "1..10000000000000005")
  expect PcRange.read(text) is none
}

test "with no range, even the highest PC is selected" {
  instruction = Instruction { pc: u64.max_value(), kind: :load, size: 1 }
  recording = record([load(0, 8), Access { instruction, address: 8 }])
  expect selected_ids(recording, none) == [0, 1]
  expect selected_ids(recording, PcRange { low: 0, high: u64.max_value() }) == [0]
}

test "the selected instructions are replayed exactly" (
  steps: List<(u8, Kind, u8)>,
  ends: (u8, u8),
) {
  low = u64(ends.0 % 6)
  high = low + 1 + u64(ends.1 % 4)
  accesses = steps.map(((pc, kind, address)) => access(pc % 6, kind, address % 3))
  recording = record(accesses, batch_size: 7)
  expect replayed(recording, selected_ids(recording, PcRange { low, high }))
    == accesses.filter(one => low <= one.instruction.pc < high)
}
