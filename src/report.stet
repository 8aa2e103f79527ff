// The report that a user reads.
import io
import ./folded { Folded, Piece }
import ./loops { Nest }
import ./recording { Recording, Stream }
import ./trace { Instruction }

// How many of each thing a report shows, before it says how many it left out.
pub table Detail | instructions: Int | pieces: Int     | leftovers: Int {
  brief          | 20                | 5               | 4
  full           | Int.max_value()   | Int.max_value() | Int.max_value()
}

pub fn write(recording: Recording, detail: Detail, add: fn([u8]) fails io.Error) {
  add(summary(recording.streams))
  if recording.streams.is_empty() { return }

  add("\nRecovered loops, busiest instruction first\n")
  busiest =
    List.filled_by(recording.streams.size, id => id).sorted_by(id => -recording.streams[id].count)
  for id in busiest.first_items(detail.instructions) {
    write_stream(recording.streams[id], detail, add)
  }

  if busiest.size > detail.instructions {
    add("\n{left_out(busiest.size - detail.instructions, "instruction")}")
  }
}

fn summary(streams: [Stream]) -> Text {
  accesses = streams.sum(stream => stream.count)
  irregular = streams.sum(stream => stream.addresses.leftovers.size)
  formulas = streams.sum(stream => stream.addresses.pieces.count(piece => piece is :regular(_)))
  "{accesses.with_noun("access", "accesses")} "
    + "by {streams.size.with_noun("instruction")}: "
    + "{(accesses - irregular).with_commas()} in {formulas.with_noun("formula")}, "
    + "{irregular.with_commas()} irregular\n"
}

fn write_stream(stream: Stream, detail: Detail, add: fn([u8]) fails io.Error) {
  Instruction { pc, kind, size } = stream.instruction
  add("\n0x{pc.hex(1)} {kind.verb} {size.with_noun("byte")}, ")
  add("{stream.count.with_noun("time")}")
  irregular = stream.addresses.leftovers.size
  add(if irregular > 0 { " ({irregular.with_commas()} irregular)\n" } else { "\n" })

  // A brief report shows the largest pieces, in the trace's order.
  pieces = stream.addresses.pieces
  sizes = pieces.map(piece => piece.size())
  var largest = List.filled_by(pieces.size, at => at)
  largest.sort_by_int(at => -sizes[at])
  for at in largest.first_items(detail.pieces).sorted() {
    write_piece(stream.addresses, pieces[at], detail, add)
  }

  if pieces.size > detail.pieces { add("  {left_out(pieces.size - detail.pieces, "piece")}") }
}

fn write_piece(folded: Folded, piece: Piece, detail: Detail, add: fn([u8]) fails io.Error) {
  match piece {
    :regular(formula) => add("  {Nest.of(formula).text()}\n")
    :irregular(stretch) => {
      addresses = folded.leftovers[stretch.from..stretch.to]
      add("  irregular:")
      for address in addresses.first_items(detail.leftovers) { add(" 0x{address.hex(1)}") }
      hidden = addresses.size - detail.leftovers
      add(if hidden > 0 { " and {hidden.with_commas()} more\n" } else { "\n" })
    }
  }
}

fn left_out(count: Int, noun: Str) -> Text {
  "and {count.with_noun("more {noun}")}, which --all shows\n"
}
