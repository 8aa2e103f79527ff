// A whole trace, folded: each instruction's addresses, and the order in which instructions ran.
import ./batch { Batch, Part, instructions_of, is_index_of, is_order_of }
import ./folded { Expander, Folded, Repeats }
import ./folder { Folder }
import ./leftovers { SharedBlocks }
import ./order { Id, Order, Page, ids_of }
import ./trace { Access, Instruction, addresses_of }

// An instruction's accesses. A time is a position in the trace, counted in accesses from 0.
pub data Stream {
  instruction: Instruction,
  count: Int,
  first_time: Int,
  last_time: Int,
  addresses: Folded,
}

pub type Recording {
  pub readonly streams: List<Stream>,
  pub readonly pages: List<Page>,
  pub readonly accesses: ProofOnly<List<Access>>,  // Those that were recorded.
}
  // Expanding an instruction's formulas and leftovers gives its addresses, exactly and in order.
  claim every stream in @streams {
    stream.addresses.addresses() == addresses_of(@accesses, stream.instruction)
      and stream.count == stream.addresses.addresses().size
  }
  // No instruction is left out, and the pages have the order in which they ran.
  claim is_order_of(ids_of(@pages), @streams.map(stream => stream.instruction), @accesses)

pub fn Recording.all_ids(self) -> List<Id> { List.filled_by(@streams.size, id => Id(id)) }

// Returns the pages from the first access of any of the instructions to the last.
pub fn Recording.pages_of(self, ids: [Id]) -> [Page] {
  first = ids.map(id => @streams[id].first_time).min() else return @pages[..0]
  last = ids.map(id => @streams[id].last_time).max() else return @pages[..0]
  from = @pages.partition_point(page => page.start <= first) - 1
  @pages[from..@pages.partition_point(page => page.start <= last)]
}

// Visits the accesses of some instructions in the trace's order, each with its index in `ids`.
pub fn Recording.replay<E>(self, ids: [Id], visit: fn(Int, u64) fails E) {
  var numbers = List.filled(@streams.size, u32(0))  // Each index plus 1, or 0 for the others.
  for index, id in ids { numbers[id] = u32(index + 1) }

  var expanders = List.filled(ids.size, Expander.new())
  for page in @pages_of(ids) {
    if not page.has_any(id => numbers[id] > 0) { continue }
    page.each_id(id => {
      index = Int(numbers[id]) - 1
      if index >= 0 { visit(index, expanders[index].next(@streams[id].addresses)) }
    })
  }
}

type Track {
  instruction: Instruction,
  count: Int = 0,
  first_time: Int,
  last_time: Int = 0,
  folder: Folder,
}
  claim @folder.is_valid()

pub type Recorder {
  pub readonly min_repeats: Repeats,
  tracks: List<Track> = [],
  ids: Map<Instruction, Id> = Map(),
  order: Order = Order.new(),
  pub readonly accesses: ProofOnly<List<Access>> = proof_only([]),
}
  claim every track in @tracks { track.has_folded(@accesses, @min_repeats) }
  claim is_index_of(@ids, tracked(@tracks))
    and is_order_of(@order.ids(), tracked(@tracks), @accesses)

spec fn tracked(tracks: [Track]) -> [Instruction] { tracks.map(track => track.instruction) }

spec fn Track.has_folded(self, accesses: [Access], min_repeats: Int) -> Bool {
  @folder.addresses() == addresses_of(accesses, @instruction)
    and @count == @folder.addresses().size
    and @folder.min_repeats() == min_repeats
}

pub fn Recorder.new(min_repeats: Repeats) -> Recorder {
  claim result.accesses == [] and result.min_repeats == min_repeats

  Recorder { min_repeats }
}

// Takes the trace's next batch.
pub fn Recorder.add(edit self, take next: Batch) {
  claim @accesses == old @accesses + next.accesses

  spec (earlier, all) = (@accesses, @accesses + next.accesses)
  spec (known, added) = (tracked(@tracks), instructions_of(next.parts))
  start = @order.size()
  var ids = List<Id>(), known_blocks = SharedBlocks.new()
  for done, part in next.parts {
    invariant is_index_of(@ids, tracked(@tracks)) and known.is_prefix_of(tracked(@tracks))
    invariant ids.size == done
      and every at in 0..done { tracked(@tracks).get(ids[at]) == added[at] }
    invariant every track in @tracks {
      track.has_folded(
        if added[..done].has(track.instruction) { all } else { earlier },
        @min_repeats,
      )
    }

    proof batch.unknown_instruction(@order.ids(), known, earlier, part.instruction)
    prove added[done] == part.instruction and not added[..done].has(part.instruction)
    id = @ids.get_or_insert(part.instruction, Id(@tracks.size))
    if id == @tracks.size {
      folder = Folder.new(@min_repeats)
      @tracks.push(Track {
        instruction: part.instruction,
        first_time: start + part.first_time,
        folder,
      })
    }

    spec with_part = tracked(@tracks)
    prove is_index_of(@ids, with_part)
      and known.is_prefix_of(with_part)
      and with_part.get(id) == part.instruction
    prove @tracks[id].has_folded(earlier, @min_repeats)
    @tracks[id].add(part, start, edit known_blocks)
    prove @tracks[id].has_folded(all, @min_repeats) and tracked(@tracks) == with_part
    ids.push(id)
  }

  prove every track in @tracks { track.has_folded(all, @min_repeats) } by {
    batch.unknown_instruction(ids_of(next.pages), added, next.accesses, track.instruction)
  }

  @accesses = proof_only(all)
  @order.add_pages(next.into_pages(), ids)
}

inline fn Track.add(edit self, part: Part, start: Int, edit known_blocks: SharedBlocks) {
  claim @folder.extends(old @folder, part.addresses())
  claim @count == old @count + part.count and @instruction == old @instruction

  part.add_to(edit @folder)
  @folder.share_leftovers(edit known_blocks)
  @count += part.count
  @last_time = start + part.last_time
}

pub fn Recorder.finish(take self) -> Recording {
  claim result.accesses == @accesses
  claim every stream in result.streams { stream.addresses.min_repeats == @min_repeats }

  var streams = List<Stream>()
  for done, track in take @tracks {
    invariant streams.size == done
      and every at in 0..done { is_finished((old @tracks)[at], streams[at]) }

    Track { instruction, count, first_time, last_time, folder } = take track
    streams.push(Stream { instruction, count, first_time, last_time, addresses: folder.finish() })
  }

  prove streams.map(stream => stream.instruction) == tracked(old @tracks)
  Recording { streams, pages: @order.finish(), accesses: @accesses }
}

spec fn is_finished(track: Track, stream: Stream) -> Bool {
  stream.instruction == track.instruction
    and stream.count == track.count
    and stream.addresses.addresses() == track.folder.addresses()
    and stream.addresses.min_repeats == track.folder.min_repeats()
}
