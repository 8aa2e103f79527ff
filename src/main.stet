// strides [TRACE]
//
// Reads an address trace once, and describes it.
import cli
import io
import ./advice { Goal }
import ./cache { Geometry, Kibibytes, LineBytes, Ways, makes_whole_sets }
import ./folded { Repeats }
import ./input
import ./recording { Recording }
import ./report
import ./selection { PcRange, selected_ids }
import ./trace { Access, DamagedLine }

// Recovers nested loops and strides from an address trace.
data Options {
  file: cli.FileOrDash?,
  all: Bool,                   // list every instruction, formula and leftover
  best: Bool,                  // try other orders of the loops, and tiles
  expand: Bool,                // print the trace, rebuilt from the formulas and leftovers
  only: PcRange?,              // show only the instructions at these hexadecimal addresses
  min_repeats: Repeats = 4,    // claim a stride only after N passes of its loop
  cache_kib: Kibibytes = 32,   // estimate for a cache of N KiB
  cache_ways: Ways = 8,        // with N lines in each set
  line_bytes: LineBytes = 64,  // and N bytes in each line
}
  where makes_whole_sets(cache_kib, cache_ways, line_bytes),
    "the cache's size must be a multiple of --cache-ways times --line-bytes"

Options is cli.Cli { file as "TRACE", only as "--only LOW..HIGH" }

fn write_output(recording: Recording, options: Options) {
  geometry = Geometry {
    kibibytes: options.cache_kib,
    ways: options.cache_ways,
    line_bytes: options.line_bytes,
  }

  io.with_stdout(add => {
    if options.expand {
      write_trace(recording, options.only, add)
    } else {
      detail: report.Detail = if options.all { :full } else { :brief }
      goal: Goal = if options.best { :best } else { :swap }
      report.write(recording, options.only, geometry, detail, goal, add)
    }
  })
}

fn write_trace(recording: Recording, only: PcRange?, add: fn([u8]) fails io.Error) {
  ids = selected_ids(recording, only)
  instructions = ids.map(id => recording.streams[id].instruction)
  recording.replay(ids, (index, address) => {
    add(Access { instruction: instructions[index], address }.line())
  })
}

fn main() -> u8 {
  options = cli.read<Options>("strides") catch e { return cli.report(e) }
  recording = input.read(options.file?.path(), options.min_repeats) catch e {
    return match e {
      DamagedLine(line) => io.report(1, "strides: line {line.number}: {line.problem.message}")
      io.Error(reason) => io.report(2, "strides: {reason}")
    }
  }

  write_output(recording, options) catch e {
    return io.report(3, "strides: the output is incomplete: {e}")
  }

  0
}
