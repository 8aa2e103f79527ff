// strides [TRACE]
//
// Reads an address trace once, and describes it.
import cli
import io
import ./trace

// Recovers nested loops and strides from an address trace.
data Options { file: cli.FileOrDash? }

Options is cli.Cli { file as "TRACE" }

type DamagedLine { number: Int, problem: trace.Problem }

fn count_accesses(options: Options) -> Int {
  var parser = trace.Parser.new(), count = 0, number = 0
  io.reader_or_stdin(options.file?.path()).each_line(line => {
    number += 1
    parsed = parser.parse(line) catch problem { fail DamagedLine { number, problem } }
    if parsed is not none { count += 1 }
  })

  count
}

fn main() -> u8 {
  options = cli.read<Options>("strides") catch e { return cli.report(e) }
  count = count_accesses(options) catch e {
    return match e {
      DamagedLine(line) => io.report(1, "strides: line {line.number}: {line.problem.message}")
      io.Error(reason) => io.report(2, "strides: {reason}")
    }
  }

  io.with_stdout(add => add("{count} accesses\n")) catch e {
    return io.report(3, "strides: the output is incomplete: {e}")
  }

  0
}
