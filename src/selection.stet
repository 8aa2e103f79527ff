// Which instructions the output is about. The others are still recorded, since they may run in the
// same loops.
import ./recording { Recording }
import ./sequence { Id }

// It leaves out its upper end.
pub data PcRange { low: u64, high: u64 } where low < high

PcRange is Shown {
  fn text(self) -> Text { "{@low.hex(1)}..{@high.hex(1)}" }
}

pub PcRange is FromText {
  misfit = "must be LOW..HIGH, in hexadecimal of at most 64 bits, with LOW less than HIGH"

  fn read(text: Str) -> PcRange? {
    (first, rest) = text.cut_text("..")
    (low, high) = (try parse_pc(first), try parse_pc(try rest))
    if low < high { PcRange { low, high } } else { none }
  }
}

fn parse_pc(text: Str) -> u64? {
  digits = text.strip_prefix("0x") else text.strip_prefix("0X") else text
  digits.parse_digits_u64(16)
}

// With no range, every instruction is selected.
pub fn is_selected(recording: Recording, id: Id, only: PcRange?) -> Bool {
  range = only else return true
  range.low <= recording.streams[id].instruction.pc < range.high
}

pub fn selected_ids(recording: Recording, only: PcRange?) -> List<Id> {
  // It has just the instructions whose PC is at least `low` and less than `high`.
  claim every id in result { id < recording.streams.size }
  claim every id, stream in recording.streams {
    result.has(Id(id))
      == (only is none
        or (only is some(range)
          and range.low <= stream.instruction.pc
          and stream.instruction.pc < range.high))
  }

  // None comes twice.
  claim every at in 1..result.size { result[at - 1] < result[at] }

  recording.all_ids().filter(id => is_selected(recording, id, only))
}
