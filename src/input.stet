// Reads a trace once, from start to end. Batches of lines are scanned on all cores, and folded in
// order.
import cores
import io
import streams
import system
import ./folded { Repeats }
import ./recording { Recorder, Recording }
import ./scanner { Scanned }
import ./trace { DamagedLine }

const batch_bytes = 1 << 19

type Source { file: io.Reader, lines: streams.LineReader }

fn Source.next_batch(edit self) -> List<u8>? {
  has_more = @lines.next(() => @file.next()) catch streams.LineTooLong(_) {
    panic("lines have no limit")
  }

  if has_more { @lines.take_line_with_ending() } else { none }
}

type Progress { lines: Int = 0, pc: u64? = none, recorder: Recorder }

fn Progress.add(edit self, take scanned: Scanned) fails DamagedLine {
  @recorder.add(take scanned.batch)
  @lines += scanned.lines
  @pc = scanned.pc else @pc
  problem = scanned.problem else return
  if problem is not :no_instruction or @pc is none {
    fail DamagedLine { number: @lines + 1, problem }
  }

  @add(scanner.scan(scanned.rest, @pc))
}

// Reads standard input if there's no path.
pub fn read(path: Path?, min_repeats: Repeats) -> Recording {
  (progress, _) = cores.fold_stream(
    Source {
      file: io.reader_or_stdin(path),
      lines: streams.LineReader.new_batching(system.no_limit, batch_bytes),
    },
    Source.next_batch,
    :in_order,
    Progress { recorder: Recorder.new(min_repeats) },
    text => scanner.scan(text),
    (edit so_far, take scanned) => so_far.add(scanned),
  )

  progress.recorder.finish()
}
