// Reads a trace once, from start to end. Stretches of it are scanned on all cores, and folded in
// order.
import cores
import io
import streams
import system
import ./folded { Repeats }
import ./notation { is_whole_lines, read_text }
import ./recording { Recorder, Recording }
import ./scanner { Scanned, Scanner }
import ./trace { DamagedLine }

// A core takes `batch` bytes at a time. It reads a file `buffer` bytes at a time, so that they're
// still in its cache when it scans them.
data Sizes { batch: Int, buffer: Int = 1 << 17 }

// Large batches cost less, but a stream's are held in memory, and a file has to keep all cores
// busy.
const smallest_batch = 1 << 18
const largest_batch = 1 << 22

// Reads standard input if there's no path.
pub fn read(path: Path?, min_repeats: Repeats) -> Recording {
  opened = if path is some(named) { some(io.open(named)) } else { io.open_stdin() }
  progress = Progress { recorder: Recorder.new(min_repeats) }
  file = take opened else return read_stream(io.stdin(), progress)
  stat = file.stat()
  if stat.kind is :file and stat.size > smallest_batch {
    batch = (stat.size / 64).clamp(smallest_batch, largest_batch)
    read_file(file, stat.size, progress, Sizes { batch })
  } else {
    read_stream(file.into_reader(), progress)
  }
}

type Progress { lines: Int = 0, pc: u64? = none, recorder: Recorder }

// Whether it's what `earlier` would be after reading the text a line at a time, with none damaged.
spec fn Progress.has_read(self, earlier: Progress, text: [u8]) -> Bool {
  found = read_text(text, earlier.pc)
  found.problem is none
    and @recorder.accesses == earlier.recorder.accesses + found.accesses
    and @lines == earlier.lines + found.lines
    and @pc == found.pc
}

spec fn Progress.would_refuse(self, text: [u8], line: DamagedLine) -> Bool {
  found = read_text(text, @pc)
  found.problem == line.problem and line.number == @lines + found.lines + 1
}

fn Progress.add(edit self, take scanned: Scanned) fails DamagedLine {
  // Each stretch is recorded in full, or else refused with the number of its first damaged line.
  claim every text: List<u8> {
    if scanned.is_of(text, none) or scanned.is_of(text, old @pc) {
      if fails line { (old self).would_refuse(text, line) } else { @has_read(old self, text) }
    }
  }

  // A stretch that stops inside a line is never accepted.
  claim every text: List<u8> {
    if succeeds and (scanned.is_of(text, none) or scanned.is_of(text, old @pc)) {
      is_whole_lines(text)
    }
  } by {
    notation.only_whole_lines_are_read(text, old @pc)
  }

  prove every text: List<u8> {
    if scanned.is_of(text, none) or scanned.is_of(text, @pc) { scanned.goes_on_from(text, @pc) }
  } by {
    scanner.goes_on(scanned, text, @pc)
  }

  @recorder.add(take scanned.batch)
  @lines += scanned.lines
  @pc = scanned.pc else @pc
  problem = scanned.problem else return
  if problem is not :no_instruction or @pc is none {
    fail DamagedLine { number: @lines + 1, problem }
  }

  @add(scanner.scan(scanned.rest, @pc))
}

type Stream { reader: io.Reader, lines: streams.LineReader }

fn Stream.next_batch(edit self) -> List<u8>? {
  has_more = @lines.next(() => @reader.next()) catch streams.LineTooLong(_) {
    panic("lines have no limit")
  }

  if has_more { @lines.take_line_with_ending() } else { none }
}

fn read_stream(take reader: io.Reader, take progress: Progress) -> Recording {
  (finished, _) = cores.fold_stream(
    Stream { reader, lines: streams.LineReader.new_batching(system.no_limit, smallest_batch) },
    Stream.next_batch,
    :in_order,
    progress,
    text => scanner.scan(text),
    (edit so_far, take scanned) => so_far.add(scanned),
  )

  finished.recorder.finish()
}

// Some whole lines of a file.
data Extent { from: Int, to: Int }

// Each core reads its own extents. Whatever is added to the file meanwhile is left out.
fn read_file(file: io.File, size: Int, take progress: Progress, sizes: Sizes) -> Recording {
  (finished, _) = cores.fold_stream(
    Extent { from: 0, to: size },
    (edit unread) => unread.take_first(file, sizes.batch),
    :in_order,
    progress,
    extent => extent.scan(file, sizes.buffer),
    (edit so_far, take scanned) => so_far.add(scanned),
  )

  finished.recorder.finish()
}

// Removes at least `size` bytes, or all that are left. Where it can, it leaves Valgrind's accesses
// with their I line, since a core can't go on from an access whose instruction it doesn't know.
fn Extent.take_first(edit self, file: io.File, size: Int) -> Extent? {
  if @from == @to { return none }

  var end = min(@from + size, @to), window = [u8(0); 256]
  while end < @to {
    edit ahead = window.first_items(@to - end)
    read_fully(file, end, edit ahead)
    if (ahead.find_bytes("\nI") else ahead.find('\n')) is some(newline) {
      end += newline + 1
      break
    }

    end += ahead.size
  }

  Extent { from: replace(edit @from, end), to: end }
}

fn Extent.scan(self, file: io.File, buffer_size: Int) -> Scanned {
  var lines = Scanner.new(), buffer = List.filled(buffer_size, u8(0)), kept = 0, at = @from
  while at < @to {
    if kept == buffer.size { buffer.grow_by(kept, 0) }  // One line has filled it.

    filled = min(buffer.size, kept + @to - at)
    read_fully(file, at, edit buffer[kept..filled])
    at += filled - kept
    whole = if at == @to { filled } else { (buffer[..filled].find_last('\n') else -1) + 1 }
    lines.add(buffer[..whole])
    kept = filled - whole
    buffer.copy_items(whole, 0, kept)
  }

  lines.finish()
}

// This fails as an io.Reader does if the file has become shorter.
fn read_fully(file: io.File, at: Int, edit into: [u8]) {
  if file.read_at(at, edit into) < into.size { fail file.error(:busy) }
}
