import ./trace { Instruction, Kind }

type Small = Int where 0 <= it < 12
type Step { kind: Kind, cell: Small, cells: Small, earliest: Small, slack: Small }

test "it fails just where comparing every pair does, even at the end of memory" (
  steps: List<Step>,
) {
  bits = each(0, 3)
  base = each(u64(0), u64.wrap(-(14 << bits)))
  var shadow = Shadow.new(bits), added = List<Step>()
  for step in steps {
    size = 1 + step.cells % 3
    overtaken = added.any(earlier => {
      (earlier.kind is not :load or step.kind is not :load)
        and earlier.cell < step.cell + size
        and step.cell <= earlier.cell + earlier.cells % 3
        and step.earliest < earlier.earliest + earlier.slack % 2
    })

    instruction = Instruction { pc: 0, kind: step.kind, size: size << bits }
    access = Access { instruction, address: base + u64(step.cell << bits) }
    shadow.add(access, step.earliest, step.earliest + step.slack % 2) catch _ {
      expect overtaken
      return
    }

    expect not overtaken
    added.push(step)
  }
}
