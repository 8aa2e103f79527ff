// A whole trace, folded: each instruction's addresses, and the sequence in which they ran.
import ./batch { Batch, Part, instructions_of, is_index_of, is_sequence_of }
import ./folded { Expander, Folded, Repeats }
import ./folder { Folder }
import ./indexes { Indexes }
import ./leftovers { SharedBlocks }
import ./sequence { Id, Sequence, Page, are_numbered, ids_of }
import ./trace { Access, Instruction, addresses_of, runs_within }

// An instruction's accesses. A time is a position in the trace, counted in accesses from 0.
pub data Stream {
  instruction: Instruction,
  count: Int,
  first_time: Int,
  last_time: Int,
  addresses: Folded,
}

pub type Recording {
  pub readonly streams: List<Stream>,
  pub readonly pages: List<Page>,
  pub readonly accesses: ProofOnly<List<Access>>,  // Those that were recorded.
}
  // Expanding an instruction's formulas and leftovers gives its addresses, exactly and in order.
  claim every stream in @streams {
    stream.addresses.addresses() == addresses_of(@accesses, stream.instruction)
      and stream.count == stream.addresses.addresses().size
  }
  claim are_numbered(@pages) and every stream in @streams {
    runs_within(@accesses, stream.instruction, stream.first_time, stream.last_time)
  }
  // No instruction is left out, and the pages have the sequence in which they ran.
  claim is_sequence_of(ids_of(@pages), @streams.map(stream => stream.instruction), @accesses)
  claim batch.are_distinct(@streams.map(stream => stream.instruction))

// The instruction that made each access.
pub spec fn Recording.ids(self) -> [Id] { ids_of(@pages) }

// How many accesses an instruction made before that time.
pub spec fn Recording.count_before(self, id: Id, time: Int) -> Int {
  @ids().first_items(max(time, 0)).count_of(id)
}

proof fn counts_its_addresses(recording: Recording, id: Id, time: Int) {
  require id < recording.streams.size, 0 <= time <= recording.accesses.size
  decreases time
  claim recording.count_before(id, time)
    == addresses_of(recording.accesses[..time], recording.streams[id].instruction).size

  if time > 0 { counts_its_addresses(recording, id, time - 1) }
}

// An access is the next one of its instruction's stream.
pub proof fn access_is_in_its_stream(recording: Recording, time: Int) {
  require 0 <= time < recording.ids().size

  spec id = recording.ids()[time]
  spec access = recording.accesses[time]
  claim id < recording.streams.size and recording.streams[id].instruction == access.instruction
  claim recording.streams[id].addresses.addresses().get(recording.count_before(id, time))
    == Int(access.address)

  counts_its_addresses(recording, id, time)
  (earlier, later) = (recording.accesses[..time], recording.accesses[time + 1..])
  prove recording.accesses == earlier + [access] + later
}

pub fn Recording.all_ids(self) -> List<Id> { List.filled_by(@streams.size, id => Id(id)) }

// Returns the pages from the first access of any of the instructions to the last.
pub fn Recording.pages_of(self, ids: [Id]) -> [Page] {
  (from, to) = @page_range(ids)
  @pages[from..to]
}

pub fn Recording.page_range(self, ids: [Id]) -> (Size, Size) {
  claim result.0 <= @pages.size and result.1 <= @pages.size and every time, id in @ids() {
    if ids.has(id) {
      ids_of(@pages[..result.0]).size <= time < ids_of(@pages[..result.1]).size
    }
  }

  first = ids.map(id => @streams[id].first_time).min() else return (0, 0)
  last = ids.map(id => @streams[id].last_time).max() else return (0, 0)
  prove every id in ids {
    id < @streams.size and first <= @streams[id].first_time and @streams[id].last_time <= last
  }

  prove every time, id in @ids() {
    if ids.has(id) { first <= time <= last }
  } by {
    access_is_in_its_stream(self, time)
  }

  from = @pages.partition_point(page => page.start <= first) - 1
  to = @pages.partition_point(page => page.start <= last)
  prove from < 0
    or (ids_of(@pages[..from]).size == @pages[from].start and @pages[from].start <= first)
  prove if to < @pages.size {
    ids_of(@pages[..to]).size == @pages[to].start and @pages[to].start > last
  } else {
    @pages[..to] == @pages
  }

  (from, to)
}

// Visits the accesses of some instructions in the trace's order, each with its index in `ids`.
pub fn Recording.replay<E>(self, ids: [Id], visit: fn(Int, u64) fails E) {
  indexes = Indexes.of(ids)
  var expanders = List.filled(ids.size, Expander.new())
  for page in @pages_of(ids) {
    if not page.has_any(id => indexes.has(id)) { continue }
    page.each_id(id => {
      index = indexes.get(id) else return
      visit(index, expanders[index].next(@streams[id].addresses))
    })
  }
}

type Track {
  instruction: Instruction,
  count: Int = 0,
  first_time: Int,
  last_time: Int = 0,
  folder: Folder,
}
  claim @folder.is_valid()

pub type Recorder {
  pub readonly min_repeats: Repeats,
  tracks: List<Track> = [],
  ids: Map<Instruction, Id> = Map(),
  sequence: Sequence = Sequence.new(),
  pub readonly accesses: ProofOnly<List<Access>> = proof_only([]),
}
  claim every track in @tracks { track.has_folded(@accesses, @min_repeats) }
  claim is_index_of(@ids, tracked(@tracks))
    and is_sequence_of(@sequence.ids(), tracked(@tracks), @accesses)

spec fn tracked(tracks: [Track]) -> [Instruction] { tracks.map(track => track.instruction) }

spec fn Track.has_folded(self, accesses: [Access], min_repeats: Int) -> Bool {
  @folder.addresses() == addresses_of(accesses, @instruction)
    and @count == @folder.addresses().size
    and @folder.min_repeats() == min_repeats
    and @first_time <= accesses.size
    and runs_within(accesses, @instruction, @first_time, @last_time)
}

pub fn Recorder.new(min_repeats: Repeats) -> Recorder {
  claim result.accesses == [] and result.min_repeats == min_repeats

  Recorder { min_repeats }
}

// Takes the trace's next batch.
pub fn Recorder.add(edit self, take next: Batch) {
  claim @accesses == old @accesses + next.accesses

  spec (earlier, all) = (@accesses, @accesses + next.accesses)
  spec (known, added) = (tracked(@tracks), instructions_of(next.parts))
  start = @sequence.size()
  var ids = List<Id>(), known_blocks = SharedBlocks.new()
  for done, part in next.parts {
    invariant is_index_of(@ids, tracked(@tracks)) and known.is_prefix_of(tracked(@tracks))
    invariant ids.size == done
      and every at in 0..done { tracked(@tracks).get(ids[at]) == added[at] }
    invariant every track in @tracks {
      track.has_folded(
        if added[..done].has(track.instruction) { all } else { earlier },
        @min_repeats,
      )
    }

    proof batch.unknown_instruction(@sequence.ids(), known, earlier, part.instruction)
    prove added[done] == part.instruction and not added[..done].has(part.instruction)
    id = @ids.get_or_insert(part.instruction, Id(@tracks.size))
    if id == @tracks.size {
      folder = Folder.new(@min_repeats)
      @tracks.push(Track {
        instruction: part.instruction,
        first_time: start + part.first_time,
        folder,
      })
    }

    spec with_part = tracked(@tracks)
    prove is_index_of(@ids, with_part)
      and known.is_prefix_of(with_part)
      and with_part.get(id) == part.instruction
    prove Track { ..@tracks[id], first_time: min(@tracks[id].first_time, start) }.has_folded(
      earlier, @min_repeats,
    )
    prove @tracks[id].first_time <= start + part.first_time
    prove runs_within(earlier, part.instruction, @tracks[id].first_time, start)
    @tracks[id].add(part, start, edit known_blocks)
    prove @tracks[id].has_folded(all, @min_repeats) and tracked(@tracks) == with_part
    ids.push(id)
  }

  prove every track in @tracks { track.has_folded(all, @min_repeats) } by {
    batch.unknown_instruction(ids_of(next.pages), added, next.accesses, track.instruction)
  }

  @accesses = proof_only(all)
  @sequence.add_pages(next.into_pages(), ids)
}

inline fn Track.add(edit self, part: Part, start: Int, edit known_blocks: SharedBlocks) {
  claim @folder.extends(old @folder, part.addresses())
  claim @count == old @count + part.count and @instruction == old @instruction
  claim @first_time == old @first_time and @last_time == start + part.last_time

  part.add_to(edit @folder)
  @folder.share_leftovers(edit known_blocks)
  @count += part.count
  @last_time = start + part.last_time
}

pub fn Recorder.finish(take self) -> Recording {
  claim result.accesses == @accesses
  claim every stream in result.streams { stream.addresses.min_repeats == @min_repeats }

  var streams = List<Stream>()
  for done, track in take @tracks {
    invariant streams.size == done
      and every at in 0..done { is_finished((old @tracks)[at], streams[at]) }

    Track { instruction, count, first_time, last_time, folder } = take track
    streams.push(Stream { instruction, count, first_time, last_time, addresses: folder.finish() })
  }

  prove streams.map(stream => stream.instruction) == tracked(old @tracks)
  Recording { streams, pages: @sequence.finish(), accesses: @accesses }
}

spec fn is_finished(track: Track, stream: Stream) -> Bool {
  stream.instruction == track.instruction
    and stream.count == track.count
    and (stream.first_time, stream.last_time) == (track.first_time, track.last_time)
    and stream.addresses.addresses() == track.folder.addresses()
    and stream.addresses.min_repeats == track.folder.min_repeats()
}
