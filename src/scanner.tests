import random
import ./helpers { plain_accesses, random_trace, record, replayed }
import ./recording { Recorder }

// Returns whether any loop was read by a template.
fn check_against_plain(text: [u8]) -> Bool {
  var scanner = Scanner.new()
  scanner.add(text)
  used_template = scanner.passes.count > 0
  scanned = scanner.finish()
  expected = plain_accesses(text) catch damaged {
    expect scanned.lines + 1 == damaged.number and scanned.problem == damaged.problem
    return used_template
  }

  var recorder = Recorder.new(4)
  recorder.add(scanned.batch)
  (found, plain) = (recorder.finish(), record(expected))
  expect scanned.problem is none
  expect replayed(found, found.all_ids()) == expected
  expect found.streams.map(stream => (stream.count, stream.first_time, stream.last_time))
    == plain.streams.map(stream => (stream.count, stream.first_time, stream.last_time))
  used_template
}

test "scanning gives what reading a line at a time does" (seed: u64) {
  set_time_limit(120s)
  var rng = random.new(seed)
  _ = check_against_plain(random_trace(edit rng))
}

test "plenty of the random traces are read by templates" {
  set_time_limit(120s)
  expect List.filled_by(200, seed => seed).count(seed => {
    var rng = random.new(u64(seed))
    check_against_plain(random_trace(edit rng))
  }) > 80
}

test "damage anywhere in a loop's pass is noticed" {
  passes =
    List.filled_by(60, at => "I  0403,5\n L {(8 * at).hex(8)},8\n9 W {(4096 + at).hex(1)} 4\n")
  var text = copy passes.join("").bytes
  text[30 * passes[0].size + each(0..passes[0].size)] = each('0', 'F', 'g', ' ', '\n')
  expect check_against_plain(text)
}
