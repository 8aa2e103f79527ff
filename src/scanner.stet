// Turns a stretch of a trace's text into a batch, without waiting for the text before it.
import ./batch { Batch, Gatherer }
import ./trace { Access, Instruction, Line, Problem }

pub data Scanned {
  batch: Batch,
  lines: Int,  // These are the lines before the problem, if there is one.
  pc: u64?,    // The latest I line's.
  problem: Problem?,

  // If the problem is that no I line came before an access, this is the text from that access on.
  // It can be scanned once the earlier text's last I line is known.
  rest: List<u8>,
}

pub type Scanner {
  gatherer: Gatherer = Gatherer.new(),
  lines: Int = 0,
  pc: u64?,
  problem: Problem? = none,
  rest: List<u8> = [],
}

pub fn Scanner.new(pc: u64? = none) -> Scanner { Scanner { pc } }

// Takes whole lines. Only the trace's last line may lack its newline.
pub fn Scanner.add(edit self, text: [u8]) {
  var at = 0
  while at < text.size and @problem is none {
    end = at + text[at..].find_or_end('\n')
    @add_line(trace.parse_line(text[at..end])) catch problem {
      @problem = problem
      break
    }

    at = end + 1
  }

  if @problem == :no_instruction { @rest.extend(text[at..]) }
}

inline fn Scanner.add_line(edit self, line: Line) fails Problem {
  match line {
    :access(access) => @gatherer.add(access)
    :instruction(pc) => @pc = pc
    :operand(access) => {
      pc = @pc else fail :no_instruction
      @gatherer.add(Access { ..access, instruction: Instruction { ..access.instruction, pc } })
    }
    :comment => {}
  }

  @lines += 1
}

pub fn Scanner.finish(take self) -> Scanned {
  Scanned { batch: @gatherer.finish(), lines: @lines, pc: @pc, problem: @problem, rest: @rest }
}

pub fn scan(text: [u8], pc: u64? = none) -> Scanned {
  var scanner = Scanner.new(pc)
  scanner.add(text)
  scanner.finish()
}
