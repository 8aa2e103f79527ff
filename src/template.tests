fn template(text: Str, pc: u64? = none) -> Template {
  Template.of(text, pc) else panic("it's a pass")
}

const slack = "#".repeat(step + hole_size)

test "passes match up to the first difference outside the holes" {
  pass = " L 1ffe0000a0,8\nI  0403,5\n"
  changed = each(0..pass.size)
  var text = copy (pass.repeat(40) + slack).bytes
  text[25 * pass.size + changed] ^= 1
  expected = if 5 <= changed < 13 { 40 } else { 25 }
  expect template(pass, 0x403).matching_passes(text, 99) == expected
  expect template(pass, 0x403).matching_passes(text, 9) == 9
}

// Returns each hole's addresses in turn.
fn read_back(pass: Str, text: [u8], count: Int) -> List<u64>? {
  var passes = Passes {}
  if not template(pass).read_holes(text, count, edit passes) { return none }
  List.filled_by(passes.runs.size * count, at => passes.address(at / count, at % count))
}

test "a hole takes any hexadecimal digit, and nothing else" {
  (byte, changed) = (u8(each(0..256)), each(0, 1, 5, 9, 10))
  pass = "1 R 0x7f00000010 8\n2 W 123\n"
  var text = copy (pass.repeat(11) + slack).bytes
  text[changed * pass.size + 24] = byte
  expect read_back(pass, text, 11) == byte.to_digit(16).map(digit => {
    List.filled(11, u64(0x7f_0000_0010))
      + List.filled_by(11, at => u64(if at == changed { 0x103 + 16 * digit } else { 0x123 }))
  })
}

test "evenly spaced addresses are seen as a run, across carries in either direction" {
  (stride, count) = (each(1, 8, 2000, -8, -0x1fff, 0), each(8, 9, 40))
  start = each(0x7f_fff0, 0x8000_0010, 0x7f_0fff_ffe0)
  lines = List.filled_by(count, at => "1 R {(start + stride * at).hex(1)} 8\n")
  var passes = Passes {}
  expect template(lines[0]).read_holes(lines.join("") + slack, count, edit passes)
  expect passes.runs == [Run { start: u64(start), stride: u64.wrap(stride), count }]
}

test "there's no template for text whose next pass could mean something else" {
  expect Template.of(" L 10,8\nI  0404,5\n", 0x403) is none
  expect Template.of("1 R ffffffff00000000 8\n", none) is none
  expect Template.of("1 R 10 8\n#\u{0}\n", none) is none
  expect Template.of(each("1 R 10 8\n1 R", "I  0403,5\n"), 0x403) is none
}
