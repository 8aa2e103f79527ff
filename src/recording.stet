// A whole trace, folded: each instruction's addresses, and the order in which instructions ran.
import ./batch { Batch }
import ./folded { Expander, Folded, Repeats }
import ./folder { Folder }
import ./leftovers { SharedBlocks }
import ./order { Id, Order, Page }
import ./trace { Instruction }

// An instruction's accesses. A time is a position in the trace, counted in accesses from 0.
pub data Stream {
  instruction: Instruction,
  count: Int,
  first_time: Int,
  last_time: Int,
  addresses: Folded,
}

pub data Recording { streams: List<Stream>, pages: List<Page> }

pub fn Recording.all_ids(self) -> List<Id> { List.filled_by(@streams.size, id => Id(id)) }

// Returns the pages from the first access of any of the instructions to the last.
pub fn Recording.pages_of(self, ids: [Id]) -> [Page] {
  first = ids.map(id => @streams[id].first_time).min() else return @pages[..0]
  last = ids.map(id => @streams[id].last_time).max() else return @pages[..0]
  from = @pages.partition_point(page => page.start <= first) - 1
  @pages[from..@pages.partition_point(page => page.start <= last)]
}

// Visits the accesses of some instructions in the trace's order, each with its index in `ids`.
pub fn Recording.replay<E>(self, ids: [Id], visit: fn(Int, u64) fails E) {
  var numbers = List.filled(@streams.size, u32(0))  // Each index plus 1, or 0 for the others.
  for index, id in ids { numbers[id] = u32(index + 1) }

  var expanders = List.filled(ids.size, Expander.new())
  for page in @pages_of(ids) {
    if not page.has_any(id => numbers[id] > 0) { continue }
    page.each_id(id => {
      index = Int(numbers[id]) - 1
      if index >= 0 { visit(index, expanders[index].next(@streams[id].addresses)) }
    })
  }
}

type Track {
  instruction: Instruction,
  count: Int = 0,
  first_time: Int,
  last_time: Int = 0,
  folder: Folder,
}
  claim @folder.is_valid()

pub type Recorder {
  min_repeats: Repeats,
  tracks: List<Track> = [],
  ids: Map<Instruction, Id> = Map(),
  order: Order = Order.new(),
}

pub fn Recorder.new(min_repeats: Repeats) -> Recorder { Recorder { min_repeats } }

// Takes the trace's next batch.
pub fn Recorder.add(edit self, take batch: Batch) {
  start = @order.size()
  var ids = List<Id>(), known_blocks = SharedBlocks.new()
  for part in batch.parts {
    id = @id_of(part.instruction, start + part.first_time)
    edit track = @tracks[id]
    part.add_to(edit track.folder)
    track.folder.share_leftovers(edit known_blocks)
    track.count += part.count
    track.last_time = start + part.last_time
    ids.push(id)
  }

  for page in take batch.pages { @order.add_page(page.renumbered(ids)) }
}

pub fn Recorder.finish(take self) -> Recording {
  var streams = List<Stream>()
  for track in take @tracks {
    Track { instruction, count, first_time, last_time, folder } = take track
    streams.push(Stream { instruction, count, first_time, last_time, addresses: folder.finish() })
  }

  Recording { streams, pages: @order.finish() }
}

fn Recorder.id_of(edit self, instruction: Instruction, time: Int) -> Id {
  id = @ids.get_or_insert(instruction, Id(@tracks.size))
  if id == @tracks.size {
    @tracks.push(Track { instruction, first_time: time, folder: Folder.new(@min_repeats) })
  }

  id
}
