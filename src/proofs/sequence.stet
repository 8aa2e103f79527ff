// Why phrases and loops give back the ids that they were made from.
part of sequence

// Whether each phrase only looks back at ids that are there.
spec fn are_valid(phrases: [Phrase]) -> Bool {
  opaque

  last = phrases.last() else return true
  earlier = phrases[..phrases.size - 1]
  are_valid(earlier) and 1 <= last.distance <= spelled(earlier).size + 1
}

proof fn first_phrases_are_valid(phrases: [Phrase], count: Int) {
  require are_valid(phrases), 0 <= count <= phrases.size
  decreases phrases.size - count
  claim are_valid(phrases[..count])

  if count < phrases.size { first_phrases_are_valid(phrases, count + 1) }
}

proof fn spelled_size(phrases: [Phrase]) {
  require are_valid(phrases)
  decreases phrases.size
  claim spelled(phrases).size == phrases.sum(phrase => 1 + Int(phrase.length))

  if phrases.size > 0 { spelled_size(phrases[..phrases.size - 1]) }
}

pub spec fn repeats_from(ids: [Id], from: Int, distance: Int) -> Bool {
  0 <= distance <= from and every at in from..ids.size { ids[at] == ids[at - distance] }
}

pub proof fn remainder_after_passes(size: Int, passes: Int, more: Int) {
  require size > 0, passes >= 0, more >= 0
  claim (size * passes + more) % size == more % size
  claim (size * passes + more) / size == passes + more / size
}

proof fn repeats_the_first_pass(ids: [Id], from: Int, distance: Int, at: Int) {
  require distance > 0, repeats_from(ids, from, distance), 0 <= at < ids.size - from
  decreases at
  claim ids[from + at] == ids[from - distance + at % distance]

  if at >= distance { repeats_the_first_pass(ids, from, distance, at - distance) }
}

pub proof fn repeating_continues(ids: [Id], from: Int, distance: Int) {
  require distance > 0, from <= ids.size, repeats_from(ids, from, distance)
  claim ids == continued(ids[..from], distance, ids.size - from)

  rest = cycled(ids[..from].last_items(distance), ids.size - from)
  prove every at in 0..ids.size - from { rest[at] == ids[from + at] } by {
    repeats_the_first_pass(ids, from, distance, at)
  }
}

pub proof fn after_whole_passes<T: Exact>(items: [T], passes: Int, more: Int) {
  require passes >= 0, more >= 0

  spec whole = items.size * passes
  claim cycled(items, whole + more) == cycled(items, whole) + cycled(items, more)
  claim cycled(items, items.size) == items
    and (more > items.size or cycled(items, more) == items[..more])
}

proof fn copying_continues(ids: [Id], distance: Int, done: Int, count: Int) {
  require 0 < distance <= ids.size, done >= 0, done % distance == 0, 0 <= count <= done + distance

  spec so_far = continued(ids, distance, done)
  spec from = ids.size - distance
  claim continued(ids, distance, done + count) == so_far + so_far[from..from + count]
  claim (2 * done + distance) % distance == 0

  last = ids.last_items(distance)
  after_whole_passes(last, done / distance, count)
}

// `turned` is the same loop, begun at `phase`.
proof fn same_loop_goes_on(ids: [Id], passes: Int, phase: Int, turned: [Id], more: Int) {
  require passes >= 0, 0 <= phase < ids.size, more >= 0, turned == ids[phase..] + ids[..phase]

  spec done = ids.size * passes + phase
  claim cycled(ids, done + more) == cycled(ids, done) + cycled(turned, more)
}

pub spec fn are_renumbered(after: [Id], before: [Id], new_ids: [Id]) -> Bool {
  after.size == before.size and every at in 0..after.size { new_ids.get(before[at]) == after[at] }
}

proof fn renumbered_loop(after: [Id], before: [Id], new_ids: [Id], distance: Int, count: Int) {
  require are_renumbered(after, before, new_ids), distance >= 0
  claim are_renumbered(
    continued(after, distance, count),
    continued(before, distance, count),
    new_ids,
  )
}

proof fn renumbered_phrases(after: [Phrase], before: [Phrase], new_ids: [Id]) {
  require are_valid(before), after.size == before.size
  require every at in 0..after.size {
    new_ids.get(before[at].id) == after[at].id
      and after[at] == Phrase { ..before[at], id: after[at].id }
  }

  decreases after.size
  claim are_valid(after) and are_renumbered(spelled(after), spelled(before), new_ids)

  last = after.size - 1
  if last >= 0 { renumbered_phrases(after[..last], before[..last], new_ids) }
}

proof fn each_id_begins_a_phrase(phrases: [Phrase]) {
  decreases phrases.size
  claim every id in spelled(phrases) {
    any phrase in phrases { phrase.id == id }
  }

  if phrases.last() is some(last) {
    earlier = phrases[..phrases.size - 1]
    each_id_begins_a_phrase(earlier)
  }
}

pub proof fn first_pages_come_first(pages: [Page], count: Int) {
  require 0 <= count <= pages.size
  claim ids_of(pages[..count]).is_prefix_of(ids_of(pages))
  claim count == 0 or ids_of(pages[..count]) == ids_of(pages[..count - 1]) + pages[count - 1].ids()
}
