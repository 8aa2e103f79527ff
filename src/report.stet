// The report that a user reads.
import io
import ./advice { Advice, Goal, Verdict }
import ./best { Choice }
import ./cache { Geometry }
import ./estimate { Estimate, min_gain_percent }
import ./folded { Folded, Piece }
import ./formula { distance }
import ./hazards { Reversal }
import ./loops { Nest, variable_name }
import ./recording { Recording, Stream }
import ./selection { PcRange, selected_ids }
import ./sequence { Id }
import ./trace { Instruction }
import ./walks { Walk }

// How many of each thing a report shows, before it says how many it left out.
pub table Detail | instructions: Int | pieces: Int     | leftovers: Int {
  brief          | 20                | 5               | 4
  full           | Int.max_value()   | Int.max_value() | Int.max_value()
}

pub fn write(
  recording: Recording,
  only: PcRange?,
  geometry: Geometry,
  detail: Detail,
  goal: Goal,
  add: fn([u8]) fails io.Error,
) {
  ids = selected_ids(recording, only)
  add(summary(recording.streams, ids))
  if ids.is_empty() { return }

  all_advice = advice.for_every_walk(recording, geometry, goal, only)
  add(walks_heading(all_advice.size, geometry))
  for one in all_advice { add(advice_text(recording.streams, one)) }

  add("\nRecovered loops, busiest instruction first\n")
  busiest = ids.sorted_by(id => -recording.streams[id].count)
  for id in busiest.first_items(detail.instructions) {
    write_stream(recording.streams[id], detail, add)
  }

  if busiest.size > detail.instructions {
    add("\n{left_out(busiest.size - detail.instructions, "instruction")}")
  }
}

fn summary(streams: [Stream], ids: [Id]) -> Text {
  accesses = ids.sum(id => streams[id].count)
  irregular = ids.sum(id => streams[id].addresses.leftovers.size())
  formulas = ids.sum(id => streams[id].addresses.pieces.count(piece => piece is :regular(_)))
  "{accesses.with_noun("access", "accesses")} "
    + "by {ids.size.with_noun("instruction")}: "
    + "{(accesses - irregular).with_commas()} in {formulas.with_noun("formula")}, "
    + "{irregular.with_commas()} irregular\n"
}

fn walks_heading(count: Int, geometry: Geometry) -> Text {
  if count == 0 { return "\nNo column-wise walks were found.\n" }

  "\nColumn-wise walks, most misses first (in a {geometry.kibibytes} KiB {geometry.ways}-way cache "
    + "with {geometry.line_bytes}-byte lines)\n"
}

const nothing_is_reversed = "No write would cross another access to its address."

fn advice_text(streams: [Stream], one: Advice) -> Text {
  walkers = one.walkers.map(id => "0x{streams[id].instruction.pc.hex(1)}").join(", ")
  cure = match one.best {
    :not_sought => swap_text(streams, one)
    :not_found => swap_text(streams, one)
      + "\n  No other order or tiling was found to be safe and save {min_gain_percent}%."
    :found(choice) => choice_text(one.walk, choice)
  }

  """

    {walkers} {if one.walkers.size == 1 { "walks" } else { "walk" }} down columns
      {one.walk.largest.text()}
      {cure}

    """
}

// Names the swap's two loops.
fn pair_text(walk: Walk) -> Text {
  inner = walk.largest.loops.size - 1
  "{variable_name(inner - walk.reach)} and {variable_name(inner)}"
}

fn swap_text(streams: [Stream], one: Advice) -> Text {
  (loops, pair) = (one.walk.largest.loops, pair_text(one.walk))
  old_stride = distance(loops[loops.size - 1].stride)
  new_stride = distance(loops[loops.size - 1 - one.walk.reach].stride)

  """
    With {pair} swapped:
        inner stride  {old_stride} -> {new_stride} bytes
        cache misses  {estimate_text(one.estimate)}
      {verdict_text(streams, one.verdict, pair)}
    """
}

fn choice_text(walk: Walk, choice: Choice) -> Text {
  (change, noun) = match choice.candidate {
    :order(order) => {
      names = walk.loops_in(order).map(at => variable_name(at))
      ("the loops in the order {names.join(", ")}", "this order")
    }
    :tiles(side) => ("{pair_text(walk)} in tiles of {side} by {side}", "these tiles")
  }

  """
    With {change}:
        cache misses  {estimate_text(choice.estimate)}
      Suggestion: use {noun}. {nothing_is_reversed}
    """
}

fn verdict_text(streams: [Stream], verdict: Verdict, pair: Str) -> Text {
  match verdict {
    :swap => "Suggestion: swap loops {pair}. {nothing_is_reversed}"
    :reverses(reversal) if reversal.is_certain =>
      "Keep this order: a swap would move {reversal_text(streams, reversal)}."
    :reverses(reversal) => "No suggestion: a swap might move {reversal_text(streams, reversal)}.\n"
      + "  The trace doesn't show which iteration some of the loops' accesses belong to."
    :disputed(reversal) => "No suggestion: other instructions show these loops differently.\n"
      + "  A swap of theirs might move {reversal_text(streams, reversal)}."
    :has_strays(count) => "No suggestion: the swap can't be checked for "
      + "{count.with_noun("access", "accesses")} outside these loops."
    :fragmented => "No suggestion: the array is walked in parts, whose order can't be checked."
    :may_be_one_loop => "No suggestion: two of these loops may be one in the source, "
      + "and that swap may be unsafe."
    :loops_may_differ =>
      "No suggestion: the source's loops may differ from these, " + "and that swap may be unsafe."
    :gains_too_little => "No suggestion: a swap would save under {min_gain_percent}% of the misses."
  }
}

fn estimate_text(misses: Estimate) -> Text {
  // The loops begin with an empty cache, so there's at least one miss.
  percent = (100 * (misses.after - misses.before).abs() + misses.before / 2) / misses.before
  change = if misses.after == misses.before {
    "no change"
  } else {
    "{percent}% {if misses.after < misses.before { "fewer" } else { "more" }}"
  }

  "{misses.before.with_commas()} -> about {misses.after.with_commas()} ({change}), "
    + "in the loops' {misses.accesses.with_commas()} accesses"
}

fn reversal_text(streams: [Stream], reversal: Reversal) -> Text {
  instruction = streams[reversal.id].instruction
  "0x{instruction.pc.hex(1)}'s "
    + "{if instruction.kind.is_write { "write" } else { "read" }} of 0x{reversal.address.hex(1)} "
    + "ahead of an earlier {if reversal.overtakes_write { "write" } else { "read" }} of it"
}

fn write_stream(stream: Stream, detail: Detail, add: fn([u8]) fails io.Error) {
  Instruction { pc, kind, size } = stream.instruction
  add("\n0x{pc.hex(1)} {kind.verb} {size.with_noun("byte")}, ")
  add("{stream.count.with_noun("time")}")
  irregular = stream.addresses.leftovers.size()
  add(if irregular > 0 { " ({irregular.with_commas()} irregular)\n" } else { "\n" })

  // A brief report shows the largest pieces, in the trace's order.
  pieces = stream.addresses.pieces
  sizes = pieces.map(piece => piece.size())
  var largest = List.filled_by(pieces.size, at => at)
  largest.sort_by_int(at => -sizes[at])
  for at in largest.first_items(detail.pieces).sorted() {
    write_piece(stream.addresses, pieces[at], detail, add)
  }

  if pieces.size > detail.pieces { add("  {left_out(pieces.size - detail.pieces, "piece")}") }
}

fn write_piece(folded: Folded, piece: Piece, detail: Detail, add: fn([u8]) fails io.Error) {
  match piece {
    :regular(formula) => add("  {Nest.of(formula).text()}\n")
    :irregular(stretch) => {
      shown = min(piece.size(), detail.leftovers)
      add("  irregular:")
      for at in stretch.from..stretch.from + shown { add(" 0x{folded.leftovers.get(at).hex(1)}") }
      hidden = piece.size() - shown
      add(if hidden > 0 { " and {hidden.with_commas()} more\n" } else { "\n" })
    }
  }
}

fn left_out(count: Int, noun: Str) -> Text {
  "and {count.with_noun("more {noun}")}, which --all shows\n"
}
