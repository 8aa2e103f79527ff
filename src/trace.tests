import ./helpers { plain_accesses, trace_text }

// The last line gets a newline here.
fn parse_all(text: Str) -> Text {
  trace_text(plain_accesses(text + "\n") catch damaged { fail damaged.problem })
}

test "the plain notation" {
  expect parse_all("401136 R 7f00 8") == "401136 R 7f00 8\n"
  expect parse_all("  0x40AB:\tW  0x7F00  ") == "40ab W 7f00 1\n"
  expect parse_all("0 M ffffffffffffffff") == "0 M ffffffffffffffff 1\n"
  expect parse_all("1 R 000000000000000000012 65535") == "1 R 12 65535\n"
  expect parse_all("# a comment\n\n  \n") == ""
}

test "Valgrind's notation" {
  text = "==7== Lackey\n--7-- note\nI  0400,3\nI  0403,5\n L 1ffe,8\n S 10,4\nI  0408,1\n M 20,2"
  expect parse_all(text) == "403 R 1ffe 8\n403 W 10 4\n408 M 20 2\n"
}

test "each kind of damage is named" {
  expect parse_all(
    each("hello", "1 R", "1 R 0x", "1 R 10000000000000000", "-1 R 2", "I")
  ) fails :bad_number
  expect parse_all(each("1", "1 X 2", "1 2 3")) fails :bad_kind
  expect parse_all(
    each("1 R 2 0", "1 R 2 65536", "1 R 2 8 9", "1 R 2g", "I 4", "I 4,")
  ) fails :bad_size
  expect parse_all("1 R ffffffffffffffff 2") fails :past_the_end
  expect parse_all(" L 10,4") fails :no_instruction
}

test "a line that's written reads back the same" (access: Access) {
  if i128(access.address) + access.instruction.size - 1 > u64.max_value() {
    expect parse_all(access.line()) fails :past_the_end
  } else {
    expect plain_accesses(access.line()) == [access]
  }
}
