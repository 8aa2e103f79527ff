// What a batch stands for, and why gathering keeps that.
part of batch

spec fn singles_before_last(runs: [PlacedRun]) -> Int { runs.last()?.singles_before else 0 }

// The addresses up to the end of the last run. It takes the singles that come before that.
spec fn through_runs(runs: [PlacedRun], singles: [u64]) -> [Int] {
  opaque

  last = runs.last() else return []
  earlier = runs[..runs.size - 1]
  from = singles_before_last(earlier).clamp(0, singles.size)
  through_runs(earlier, singles[..from]) + singles[from..] + last.run.addresses()
}

pub spec fn Part.addresses(self) -> [Int] {
  (singles, from) = (@singles.items(), singles_before_last(@runs))
  through_runs(@runs, singles[..from]) + singles[from..] + @open.addresses()
}

proof fn one_more_run(runs: [PlacedRun], earlier: [PlacedRun], singles: [u64]) {
  spec from = singles_before_last(earlier)
  spec to = singles_before_last(runs)

  require runs.size > 0, earlier == runs[..runs.size - 1], 0 <= from <= to <= singles.size

  claim through_runs(runs, singles[..to])
    == through_runs(earlier, singles[..from])
      + singles[from..to]
      + runs[runs.size - 1].run.addresses()

  unfold through_runs(runs, singles[..to])
}

proof fn four_make_a_run(a: u64, b: u64, c: u64, d: u64) {
  require b -% a == c -% b, c -% b == d -% c
  claim shape.spaced(a, b -% a, 4) == [Int(a), Int(b), Int(c), Int(d)]
    and stepped(a, b -% a, 4) == d +% (b -% a)

  shape.one_more_step(a, b -% a, 0)
  shape.one_more_step(a, b -% a, 1)
  shape.one_more_step(a, b -% a, 2)
  shape.one_more_step(a, b -% a, 3)
}
