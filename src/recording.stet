// A whole trace, folded: each instruction's addresses, and the order in which instructions ran.
import ./folded { Expander, Folded, Repeats }
import ./folder { Folder }
import ./order { Id, Page, page_size }
import ./trace { Access, Instruction }

// An instruction's accesses. A time is a position in the trace, counted in accesses from 0.
pub data Stream {
  instruction: Instruction,
  count: Int,
  first_time: Int,
  last_time: Int,
  addresses: Folded,
}

pub data Recording { streams: List<Stream>, pages: List<Page> }

pub fn Recording.all_ids(self) -> List<Id> { List.filled_by(@streams.size, id => Id(id)) }

// Returns the pages from the first access of any of the instructions to the last.
pub fn Recording.pages_of(self, ids: [Id]) -> [Page] {
  first = ids.map(id => @streams[id].first_time).min() else return @pages[..0]
  last = ids.map(id => @streams[id].last_time).max() else return @pages[..0]
  @pages[first / page_size..last / page_size + 1]
}

// Visits the accesses of some instructions in the trace's order, each with its index in `ids`.
pub fn Recording.replay<E>(self, ids: [Id], visit: fn(Int, u64) fails E) {
  var numbers = List.filled(@streams.size, u32(0))  // Each index plus 1, or 0 for the others.
  for index, id in ids { numbers[id] = u32(index + 1) }

  var expanders = List.filled(ids.size, Expander.new())
  for page in @pages_of(ids) {
    if not page.has_any(id => numbers[id] > 0) { continue }
    for id in page.unpacked() {
      index = Int(numbers[id]) - 1
      if index >= 0 { visit(index, expanders[index].next(@streams[id].addresses)) }
    }
  }
}

type Track {
  instruction: Instruction,
  count: Int = 0,
  first_time: Int,
  last_time: Int = 0,
  folder: Folder,
}

const recent_bits = 12

pub type Recorder {
  min_repeats: Repeats,
  time: Int = 0,
  tracks: List<Track> = [],
  ids: Map<Instruction, Id> = Map(),

  // A guess at each instruction's id, by its hash, which saves most lookups in `ids`.
  recent_ids: List<Id> = List.filled(1 << recent_bits, Id(0)),
  pages: List<Page> = [],
  unpacked: List<Id> = [],
}

pub fn Recorder.new(min_repeats: Repeats) -> Recorder { Recorder { min_repeats } }

pub inline fn Recorder.add(edit self, access: Access) {
  id = @id_of(access.instruction)
  edit track = @tracks[id]
  track.folder.add(access.address)
  track.count += 1
  track.last_time = @time
  @time += 1
  @unpacked.push(id)
  if @unpacked.size == page_size { @end_page() }
}

pub fn Recorder.finish(take self) -> Recording {
  @end_page()
  var streams = List<Stream>()
  for track in take @tracks {
    Track { instruction, count, first_time, last_time, folder } = take track
    streams.push(Stream { instruction, count, first_time, last_time, addresses: folder.finish() })
  }

  Recording { streams, pages: @pages }
}

inline fn Recorder.id_of(edit self, instruction: Instruction) -> Id {
  key = (instruction.pc <<% 2) +% u64(Int(instruction.kind))
  slot = Int((key *% 0x9e37_79b9_7f4a_7c15) >> (64 - recent_bits))
  if @tracks.get(@recent_ids[slot])?.instruction != instruction {
    @recent_ids[slot] = @look_up(instruction)
  }

  @recent_ids[slot]
}

fn Recorder.look_up(edit self, instruction: Instruction) -> Id {
  id = @ids.get_or_insert(instruction, Id(@tracks.size))
  if id == @tracks.size {
    @tracks.push(Track { instruction, first_time: @time, folder: Folder.new(@min_repeats) })
  }

  id
}

fn Recorder.end_page(edit self) {
  @pages.push(Page.pack(@unpacked))
  @unpacked.clear()
}
