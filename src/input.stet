// Reads a trace once, from start to end. Batches of lines are parsed on all cores, and folded in
// order.
import cores
import io
import streams
import system
import ./folded { Repeats }
import ./recording { Recorder, Recording }
import ./trace { Cursor, Line }

const batch_bytes = 1 << 17

type Source { file: io.Reader, lines: streams.LineReader }

fn Source.next_batch(edit self) -> List<u8>? {
  has_more = @lines.next(() => @file.next()) catch streams.LineTooLong(_) {
    panic("lines have no limit")
  }

  if has_more { @lines.take_line_with_ending() } else { none }
}

type Progress { cursor: Cursor, recorder: Recorder }

fn Progress.add(edit self, lines: [Line]) {
  for line in lines {
    if @cursor.advance(line) is some(access) { @recorder.add(access) }
  }
}

// Reads standard input if there's no path.
pub fn read(path: Path?, min_repeats: Repeats) -> Recording {
  (progress, _) = cores.fold_stream(
    Source {
      file: io.reader_or_stdin(path),
      lines: streams.LineReader.new_batching(system.no_limit, batch_bytes),
    },
    Source.next_batch,
    :in_order,
    Progress { cursor: Cursor.new(), recorder: Recorder.new(min_repeats) },
    batch => trace.parse_lines(batch),
    (edit so_far, take lines) => so_far.add(lines),
  )

  progress.recorder.finish()
}
