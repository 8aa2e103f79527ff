// strides [TRACE]
//
// Reads an address trace once, and describes it.
import cli
import io
import ./cache { Geometry, Kibibytes, LineBytes, Ways, makes_whole_sets }
import ./folded { Repeats }
import ./recording { Recorder, Recording }
import ./report
import ./trace { Access }

// Recovers nested loops and strides from an address trace.
data Options {
  file: cli.FileOrDash?,
  all: Bool,                   // list every instruction, formula and leftover
  expand: Bool,                // print the trace, rebuilt from the formulas and leftovers
  min_repeats: Repeats = 4,    // claim a stride only after N passes of its loop
  cache_kib: Kibibytes = 32,   // estimate for a cache of N KiB
  cache_ways: Ways = 8,        // with N lines in each set
  line_bytes: LineBytes = 64,  // and N bytes in each line
}
  where makes_whole_sets(cache_kib, cache_ways, line_bytes),
    "the cache's size must be a multiple of --cache-ways times --line-bytes"

Options is cli.Cli { file as "TRACE" }

type DamagedLine { number: Int, problem: trace.Problem }

fn read_trace(options: Options) -> Recording {
  var parser = trace.Parser.new(), recorder = Recorder.new(options.min_repeats), number = 0
  io.reader_or_stdin(options.file?.path()).each_line(line => {
    number += 1
    parsed = parser.parse(line) catch problem { fail DamagedLine { number, problem } }
    if parsed is some(access) { recorder.add(access) }
  })

  recorder.finish()
}

fn write_output(recording: Recording, options: Options) {
  io.with_stdout(add => {
    if options.expand {
      recording.replay(
        _ => true,
        (id, address) => {
          add(Access { instruction: recording.streams[id].instruction, address }.line())
        },
      )
    } else {
      geometry = Geometry {
        kibibytes: options.cache_kib,
        ways: options.cache_ways,
        line_bytes: options.line_bytes,
      }

      report.write(recording, geometry, if options.all { :full } else { :brief }, add)
    }
  })
}

fn main() -> u8 {
  options = cli.read<Options>("strides") catch e { return cli.report(e) }
  recording = read_trace(options) catch e {
    return match e {
      DamagedLine(line) => io.report(1, "strides: line {line.number}: {line.problem.message}")
      io.Error(reason) => io.report(2, "strides: {reason}")
    }
  }

  write_output(recording, options) catch e {
    return io.report(3, "strides: the output is incomplete: {e}")
  }

  0
}
