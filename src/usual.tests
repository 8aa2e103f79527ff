const samples = [
  "I  0401137b,5",
  "I  7f000401137b,11",
  " L 1ffefffd48,8",
  " S 0040A0c0,32",
  "40117b R 276b5d0 8",
  "7f000401137b W 7ffc0000ffff 16",
  "a M 0 1",
]

fn padded(line: Str) -> List<u8> { concat([line, "\n1 R 2 3\n".repeat(9)]) }

// Returns whether the line was a usual one.
fn check_against_parser(text: [u8]) -> Bool {
  (line, size) = parse(text) else return false
  expect size == text.find_or_end('\n') + 1
  expect line == trace.parse_line(text[..size - 1])
  true
}

test "the usual lines are taken" { expect check_against_parser(padded(each(samples))) }

test "a line with any byte changed is read as the parser reads it, or left to it" {
  sample = each(samples)
  for at in 0..=sample.size {
    for byte in 0..256 {
      var text = padded(sample)
      text[at] = u8(byte)
      _ = check_against_parser(text)
    }
  }
}

test "so is one with numbers of any length" {
  for pc in 0..19 {
    for address in 0..19 {
      for size in ["", "0", "08", "9", "99", "100"] {
        (first, second) = ("f".repeat(pc), "f".repeat(address))
        _ = check_against_parser(padded("{first} R {second} {size}"))
        for start in ["I ", " L"] { _ = check_against_parser(padded("{start} {second},{size}")) }
      }
    }
  }
}
