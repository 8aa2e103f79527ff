import random
import system { FakeDisk }
import ./helpers { plain_accesses, random_trace, replayed }
import ./trace { Access }

with Fs, Disk, FileInfo, FileControl = FakeDisk.new()

fn read_as_file(text: [u8], sizes: Sizes, size_at_first: Int) -> List<Access> {
  io.save("trace", text)
  progress = Progress { recorder: Recorder.new(4) }
  recording = read_file(io.open("trace"), size_at_first, progress, sizes)
  replayed(recording, recording.all_ids())
}

fn check_against_plain(text: [u8], sizes: Sizes) {
  expected = plain_accesses(text) catch damaged {
    _ = read_as_file(text, sizes, text.size) catch DamagedLine(line) {
      expect line == damaged
      return
    }

    panic("line {damaged.number} is damaged")
  }

  expect read_as_file(text, sizes, text.size) == expected
}

test "a file gives what reading a line at a time does, wherever it's cut" (seed: u64) {
  set_time_limit(120s)
  var rng = random.new(seed)
  sizes = Sizes { batch: 1 << rng.between(6, 16), buffer: rng.between(1, 1 << rng.between(4, 15)) }
  check_against_plain(random_trace(edit rng), sizes)
}

test "a line may be longer than a batch" {
  text = "I  5,3\n#{"x".repeat(3000)}\n L 10,8\n1 R{" ".repeat(3000)}18"
  check_against_plain(text + each("\n", ""), Sizes { batch: each(1, 100), buffer: 16 })
}

test "a file that shrinks is refused, and one that grows is read to its first size" {
  text = "1 R 10 8\n".repeat(100)
  sizes = Sizes { batch: each(100, 2000), buffer: 64 }
  expect read_as_file(text, sizes, text.size + 1) fails io.Error { reason: :busy, .. }
  expect read_as_file(text, sizes, text.size - 9).size == 99
}
