// Why phrases and loops give back the ids that they were made from.
part of order

// Whether each phrase only looks back at ids that are there.
spec fn are_valid(phrases: [Phrase]) -> Bool {
  opaque

  last = phrases.last() else return true
  earlier = phrases[..phrases.size - 1]
  are_valid(earlier) and 1 <= last.distance <= spelled(earlier).size + 1
}

proof fn last_phrase(phrases: [Phrase], earlier: [Phrase]) {
  require phrases.size > 0, earlier == phrases[..phrases.size - 1]

  spec last = phrases[phrases.size - 1]
  claim spelled(phrases) == continued(spelled(earlier) + [last.id], last.distance, last.length)
  claim are_valid(phrases)
    == (are_valid(earlier) and 1 <= last.distance <= spelled(earlier).size + 1)

  unfold spelled(phrases)
  unfold are_valid(phrases)
}

proof fn first_phrases_are_valid(phrases: [Phrase], count: Int) {
  require are_valid(phrases), 0 <= count <= phrases.size
  decreases phrases.size - count
  claim are_valid(phrases[..count])

  if count < phrases.size {
    first_phrases_are_valid(phrases, count + 1)
    last_phrase(phrases[..count + 1], phrases[..count])
  }
}

proof fn spelled_size(phrases: [Phrase]) {
  require are_valid(phrases)
  decreases phrases.size
  claim spelled(phrases).size == phrases.sum(phrase => 1 + Int(phrase.length))

  if phrases.size > 0 {
    last_phrase(phrases, phrases[..phrases.size - 1])
    spelled_size(phrases[..phrases.size - 1])
  }
}

pub spec fn repeats_from(ids: [Id], from: Int, distance: Int) -> Bool {
  0 <= distance <= from and every at in from..ids.size { ids[at] == ids[at - distance] }
}

pub proof fn remainder_after_passes(size: Int, passes: Int, more: Int) {
  require size > 0, passes >= 0, more >= 0
  claim (size * passes + more) % size == more % size
  claim (size * passes + more) / size == passes + more / size
}

proof fn repeats_the_first_pass(ids: [Id], from: Int, distance: Int, at: Int) {
  require distance > 0, repeats_from(ids, from, distance), 0 <= at < ids.size - from
  decreases at
  claim ids[from + at] == ids[from - distance + at % distance]

  if at >= distance {
    repeats_the_first_pass(ids, from, distance, at - distance)
    remainder_after_passes(distance, 1, at - distance)
  }
}

pub proof fn repeating_continues(ids: [Id], from: Int, distance: Int) {
  require distance > 0, from <= ids.size, repeats_from(ids, from, distance)
  claim ids == continued(ids[..from], distance, ids.size - from)

  rest = cycled(ids[..from].last_items(distance), ids.size - from)
  prove every at in 0..ids.size - from { rest[at] == ids[from + at] } by {
    repeats_the_first_pass(ids, from, distance, at)
  }
}

pub proof fn after_whole_passes<T: Exact>(items: [T], passes: Int, more: Int) {
  require passes >= 0, more >= 0

  spec whole = items.size * passes
  claim cycled(items, whole + more) == cycled(items, whole) + cycled(items, more)
  claim cycled(items, items.size) == items
    and (more > items.size or cycled(items, more) == items[..more])

  if items.size > 0 {
    prove every at in whole..whole + more {
      cycled(items, whole + more)[at] == cycled(items, more)[at - whole]
    } by {
      remainder_after_passes(items.size, passes, at - whole)
    }
  }
}

proof fn one_more_id(ids: [Id], passes: Int, phase: Int) {
  require passes >= 0, 0 <= phase < ids.size

  spec count = ids.size * passes + phase
  claim cycled(ids, count + 1) == cycled(ids, count) + [ids[phase]]

  after_whole_passes(ids, passes, phase)
  after_whole_passes(ids, passes, phase + 1)
}

proof fn copying_continues(ids: [Id], distance: Int, done: Int, count: Int) {
  require 0 < distance <= ids.size, done >= 0, done % distance == 0, 0 <= count <= done + distance

  spec so_far = continued(ids, distance, done)
  spec from = ids.size - distance
  claim continued(ids, distance, done + count) == so_far + so_far[from..from + count]
  claim (2 * done + distance) % distance == 0

  last = ids.last_items(distance)
  after_whole_passes(last, done / distance, count)
  after_whole_passes(last, 1, done)
  prove so_far[from..] == cycled(last, distance + done)
  prove cycled(last, distance + done)[..count] == cycled(last, count)
  remainder_after_passes(distance, 2 * (done / distance) + 1, 0)
}

// `turned` is the same loop, begun at `phase`.
proof fn same_loop_goes_on(ids: [Id], passes: Int, phase: Int, turned: [Id], more: Int) {
  require passes >= 0, 0 <= phase < ids.size, more >= 0, turned == ids[phase..] + ids[..phase]

  spec done = ids.size * passes + phase
  claim cycled(ids, done + more) == cycled(ids, done) + cycled(turned, more)

  prove every at in done..done + more {
    cycled(ids, done + more)[at] == cycled(turned, more)[at - done]
  } by {
    (later, place) = ((at - done) / ids.size, (at - done) % ids.size)
    if phase + place < ids.size {
      remainder_after_passes(ids.size, passes + later, phase + place)
    } else {
      remainder_after_passes(ids.size, passes + later + 1, phase + place - ids.size)
    }
  }
}

pub spec fn are_renumbered(after: [Id], before: [Id], new_ids: [Id]) -> Bool {
  after.size == before.size and every at in 0..after.size { new_ids.get(before[at]) == after[at] }
}

pub proof fn renumbered_parts(a: [Id], old_a: [Id], b: [Id], old_b: [Id], new_ids: [Id]) {
  require are_renumbered(a, old_a, new_ids), are_renumbered(b, old_b, new_ids)
  claim are_renumbered(a + b, old_a + old_b, new_ids)
}

proof fn renumbered_loop(after: [Id], before: [Id], new_ids: [Id], distance: Int, count: Int) {
  require are_renumbered(after, before, new_ids), distance >= 0
  claim are_renumbered(
    continued(after, distance, count),
    continued(before, distance, count),
    new_ids,
  )

  prove are_renumbered(after.last_items(distance), before.last_items(distance), new_ids)

  renumbered_parts(
    after,
    before,
    cycled(after.last_items(distance), count),
    cycled(before.last_items(distance), count),
    new_ids,
  )
}

proof fn renumbered_phrases(after: [Phrase], before: [Phrase], new_ids: [Id]) {
  require are_valid(before), after.size == before.size
  require every at in 0..after.size {
    new_ids.get(before[at].id) == after[at].id
      and after[at] == Phrase { ..before[at], id: after[at].id }
  }

  decreases after.size
  claim are_valid(after) and are_renumbered(spelled(after), spelled(before), new_ids)

  last = after.size - 1
  if last >= 0 {
    last_phrase(after, after[..last])
    last_phrase(before, before[..last])
    renumbered_phrases(after[..last], before[..last], new_ids)
    renumbered_loop(
      spelled(after[..last]) + [after[last].id],
      spelled(before[..last]) + [before[last].id],
      new_ids,
      after[last].distance,
      after[last].length,
    )
  }
}

proof fn continues_with_the_same_ids(ids: [Id], distance: Int, count: Int) {
  require distance >= 0
  claim every id in continued(ids, distance, count) { ids.has(id) }

  prove every id in cycled(ids.last_items(distance), count) { ids.has(id) }
}

proof fn each_id_begins_a_phrase(phrases: [Phrase]) {
  decreases phrases.size
  claim every id in spelled(phrases) {
    any phrase in phrases { phrase.id == id }
  }

  if phrases.last() is some(last) {
    earlier = phrases[..phrases.size - 1]
    last_phrase(phrases, earlier)
    each_id_begins_a_phrase(earlier)
    continues_with_the_same_ids(spelled(earlier) + [last.id], last.distance, last.length)
  }
}

pub proof fn first_pages_come_first(pages: [Page], count: Int) {
  require 0 <= count <= pages.size
  claim ids_of(pages[..count]).is_prefix_of(ids_of(pages))
  claim count == 0 or ids_of(pages[..count]) == ids_of(pages[..count - 1]) + pages[count - 1].ids()

  prove ids_of(pages) == ids_of(pages[..count]) + ids_of(pages[count..])
}
