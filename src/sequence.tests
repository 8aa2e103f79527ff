import random

fn all_ids(pages: [Page]) -> List<Id> {
  var ids = List<Id>()
  for page in pages {
    expect page.start == ids.size
    page.each_id(id => ids.push(id))
  }

  ids
}

test "ids and loops come back in order, through any batches" (seed: u64) {
  set_time_limit(120s)
  var rng = random.new(seed), whole = Sequence.new(), expected = List<Id>()
  for _ in 0..rng.below(4) {
    var batch = Sequence.new()
    for _ in 0..rng.below(8) {
      ids = List.filled_by(rng.between(1, [2, 3, 700][rng.below(3)]), _ => Id(rng.below(2)))
      passes = rng.between(1, [3, 9000 / ids.size][rng.below(2)])
      expected.append(ids.repeat(passes))
      if rng.chance(0.6) {
        batch.add_loop(ids, passes)
      } else {
        for id in ids.repeat(passes) { batch.add(id) }
      }
    }

    for page in take batch.finish() { whole.add_page(page) }
    expect whole.size() == expected.size
  }

  expect all_ids(whole.finish()) == expected
}

test "a loop that was cut into batches is one page again" {
  var whole = Sequence.new()
  for _ in 0..50 {
    var batch = Sequence.new()
    batch.add(7)
    batch.add_loop([8, 9, 7], 5000)
    batch.add(8)
    batch.add(9)
    for page in take batch.finish() { whole.add_page(page) }
  }

  expect whole.finish().size <= 2
}
