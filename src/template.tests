fn template(text: Str, pc: u64? = none) -> Template {
  Template.of(text, pc) else panic("it's a pass")
}

const slack = "#".repeat(step + hole_size)

test "passes match up to the first difference outside the holes" {
  pass = " L 1ffe0000a0,8\nI  0403,5\n"
  changed = each(0..pass.size)
  var text = copy (pass.repeat(40) + slack).bytes
  text[25 * pass.size + changed] ^= 1
  expected = if 5 <= changed < 13 { 40 } else { 25 }
  expect template(pass, 0x403).matching_passes(text, 99) == expected
  expect template(pass, 0x403).matching_passes(text, 9) == 9
}

test "a hole takes any hexadecimal digit, and nothing else" {
  byte = u8(each(0..256))
  pass = "1 R 0x7f00000010 8\n2 W 123\n"
  var text = copy (pass.repeat(11) + slack).bytes, addresses = List.filled(22, u64(0))
  text[10 * pass.size + 24] = byte
  expect template(pass).read_holes(text, 11, edit addresses) == (byte.to_digit(16) is not none)
  if byte.to_digit(16) is some(digit) {
    expect addresses
      == List.filled(11, u64(0x7f_0000_0010))
        + List.filled(10, u64(0x123))
        + [u64(0x103 + 16 * digit)]
  }
}

test "there's no template for text whose next pass could mean something else" {
  expect Template.of(" L 10,8\nI  0404,5\n", 0x403) is none
  expect Template.of("1 R ffffffff00000000 8\n", none) is none
  expect Template.of("1 R 10 8\n#\u{0}\n", none) is none
  expect Template.of(each("1 R 10 8\n1 R", "I  0403,5\n"), 0x403) is none
}
