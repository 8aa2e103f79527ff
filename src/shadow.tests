import ./trace { Instruction, Kind }

type Small = Int where 0 <= it < 12
type Step { kind: Kind, cell: Small, cells: Small, earliest: Small, slack: Small }

test "it fails just where comparing every pair does, even at the end of memory" (
  steps: List<Step>,
) {
  bits = each(0, 3)
  base = each(u64(0), u64.wrap(-(14 << bits)))
  var shadow = Shadow.new(), added = List<Step>()
  for step in steps {
    size = 1 + step.cells % 3
    overtaken = added.any(earlier => {
      (earlier.kind is not :load or step.kind is not :load)
        and earlier.cell < step.cell + size
        and step.cell <= earlier.cell + earlier.cells % 3
        and step.earliest < earlier.earliest + earlier.slack % 2
    })

    instruction = Instruction { pc: 0, kind: step.kind, size: size << bits }
    access = Access { instruction, address: base + u64(step.cell << bits) }
    shadow.add(access, bits, step.earliest, step.earliest + step.slack % 2) catch _ {
      expect overtaken
      return
    }

    expect not overtaken
    added.push(step)
  }
}

test "with cells of several sizes, it fails at the byte that a history for each byte gives" (
  steps: List<Step>,
) {
  base = each(u64(0), u64.wrap(-32))
  var shadow = Shadow.new(), bytes = List.filled(32, History {})
  for step in steps {
    bits = step.cells % 4
    (from, size) = ((step.cell % 3) << bits, (1 + step.cells / 4 % 2) << bits)
    (earliest, latest) = (step.earliest, step.earliest + step.slack % 2)
    touch = Touch { is_write: step.kind.is_write, earliest, latest }
    expected = bytes[from..from + size].find_where(byte => byte.is_reversed_by(touch)).map(at => {
      Overtaking { address: base + u64(from + at), is_of_write: earliest < bytes[from + at].write }
    })

    instruction = Instruction { pc: 0, kind: step.kind, size }
    access = Access { instruction, address: base + u64(from) }
    shadow.add(access, bits, earliest, latest) catch found {
      expect expected == found
      return
    }

    expect expected is none
    for edit byte in bytes[from..from + size] { byte.add(touch) }
  }
}
