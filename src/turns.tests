import random
import ./sequence { Sequence }

fn turns_of(pages: [Page]) -> List<(List<Id>, Int)> {
  var turns = Turns.new(0), found = List<(List<Id>, Int)>()
  for page in pages {
    turns.add_page(page, id => id != 3, (ids, times) => found.push((copy ids, times)))
  }

  turns.flush((ids, times) => found.push((copy ids, times)))
  found
}

test "turns add up to the wanted ids, and only whole ones repeat" (seed: u64) {
  set_time_limit(120s)
  var rng = random.new(seed), ran = Sequence.new(), expected = List<Id>()
  for _ in 0..rng.below(6) {
    ids = List.filled_by(rng.between(1, 4), _ => Id(rng.below(4)))
    passes = rng.between(1, [4, 5000][rng.below(2)])
    ran.add_loop(ids, passes)
    expected.append(ids.filter(id => id != 3).repeat(passes))
  }

  found = turns_of(ran.finish())
  expect found.flat_map(((ids, times)) => ids.repeat(times)) == expected
  expect found.all(((ids, times)) => times == 1 or not ids[1..].has(0))
}

test "a loop is one turn, wherever its page begins" {
  var ran = Sequence.new()
  ran.add_loop([0, 1, 3], each(1, 2, 9))
  ran.add(0)
  ran.add_loop([1, 3, 0], 5000)
  expect turns_of(ran.finish()) is [([0, 1], 5001 | 5002 | 5009), ([0], 1)]
}

test "a loop's last turn is counted with the others" {
  var ran = Sequence.new()
  ran.add_loop([0, 1], 5000)
  expect turns_of(ran.finish()) is [([0, 1], 5000)]
}
