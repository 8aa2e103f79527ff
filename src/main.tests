// These tests run the real main on a simulated machine.
import server/scenarios { CommandResult, run_command, write_file }
import ./helpers { access, by_columns, load, offset, points, store, trace_text }
import ./trace { ByteCount, Kind }

fn with_tool(scene: fn()) {
  scenarios.run(main, autostart: false, files: [("in", "1 R 10 8\n1 R 18 8\n")], scene)
}

test "a trace comes from a file or from standard input" with scenarios {
  with_tool(() => {
    from_file = run_command("in")
    expect from_file.stdout.starts_with("2 accesses")
    expect run_command(each("", "-"), input: "1 R 10 8\r\n1 R 18 8\r\n") == from_file
  })
}

test "a damaged or missing trace gives no report" with scenarios {
  with_tool(() => {
    expect run_command("", input: "1 R 10\n\n1 Q 18\n") == CommandResult {
      exit_code: 1,
      stderr: "strides: line 3: expected R, W or M after the instruction's address\n",
    }

    expect run_command("x")
      == CommandResult { exit_code: 2, stderr: "strides: \"x\": no such file or folder\n" }
  })
}

test "--expand gives the trace back" with scenarios {
  text = trace_text(by_columns(9, 7, (row, column) => {
    [load(1, 800 * row + 8 * column), store(2, row * row * column % 11)]
  }))

  with_tool(() => {
    expect run_command("--expand", input: text) == CommandResult { stdout: text }
    expect run_command("--expand", input: "") == CommandResult {}
    expect run_command("--min-repeats 2", input: text).exit_code == 2
  })
}

test "--min-repeats is how many passes a loop needs" with scenarios {
  (option, needed) = each(("", 4), ("--min-repeats 3", 3), ("--min-repeats 9", 9))
  passes = each(needed - 1, needed)
  text = trace_text(List.filled_by(passes, at => load(1, 8 * at)))
  with_tool(() => {
    expect run_command(option, input: text).stdout.contains("for i in") == (passes == needed)
  })
}

test "the cache can be chosen" with scenarios {
  text = trace_text(by_columns(40, 16, (row, column) => [load(1, 320 * row + 8 * column)]))
  with_tool(() => {
    expect run_command("", input: text).stdout.contains("80 -> about 80 (no change)")
    expect run_command("--cache-kib 1 --cache-ways 2 --line-bytes 32", input: text).stdout
      .contains("640 -> about 160 (75% fewer)")
    expect run_command(each("--cache-ways 7", "--line-bytes 48", "--cache-kib 0")).exit_code == 2
  })
}

test "lines keep their order, numbers and instruction across batches" with scenarios {
  plain = trace_text(List.filled_by(30_000, at => load(5, at * at)))
  valgrind = "I  5,3\n" + List.filled_by(30_000, at => " L {(at * at).hex(1)},8\n").join("")
  comment = "#" + "x".repeat(300_000) + "\n"
  with_tool(() => {
    expect run_command("--expand", input: valgrind + comment + plain).stdout == plain + plain
    expect run_command("", input: plain + "?\n" + plain + "?").stderr.contains("line 30001:")
  })
}

// `a[y][x] = a[y + down][x - back]`, by columns.
fn copy_within(columns: [Int], rows: [Int], down: Int, back: Int) -> Text {
  trace_text(by_columns(rows.size, columns.size, (row, column) => {
    address = 0x100000 + 512 * rows[row] + 8 * columns[column]
    [load(0x400, address + 512 * down - 8 * back), store(0x404, address)]
  }))
}

test "loops that skip columns or rows aren't told to swap if the source's can't be" with scenarios {
  (whole, gapped) = (List.filled_by(8, at => at), List.filled_by(16, at => at + at / 4))
  withheld =
    "No suggestion: two of these loops may be one in the source, " + "and that swap may be unsafe."
  (text, loops, misses, verdict) = each(
    (
      copy_within(gapped, whole, 1, 5),
      "i in 0..4, j in 0..4, k in 0..8: 0x1001d8 + 40*i + 8*j + 512*k\n  With j and k",
      "256 -> about 67 (74% fewer), in the loops' 256",
      withheld,
    ),
    (
      copy_within(whole, gapped, 4, 1),
      "i in 0..8, j in 0..4, k in 0..4: 0x1007f8 + 8*i + 2560*j + 512*k\n  With i and k",
      "256 -> about 48 (81% fewer), in the loops' 256",
      withheld,
    ),
    (
      copy_within(gapped, whole, 0, 5).repeat(4),
      "i in 0..4, j in 0..4, k in 0..4, l in 0..8: 0xfffd8 + 40*j + 8*k + 512*l\n  With k and l",
      "864 -> about 256 (70% fewer), in the loops' 1,024",
      "Suggestion: swap loops k and l. No write would cross another access to its address.",
    ),
    (
      copy_within(gapped, whole, 1, 1),
      "i in 0..4, j in 0..4, k in 0..8: 0x1001f8 + 40*i + 8*j + 512*k\n  With j and k",
      "256 -> about 68 (73% fewer), in the loops' 256",
      "Keep this order: a swap would move 0x400's read of 0x100200 "
        + "ahead of an earlier write of it.",
    ),
  )

  with_tool(() => {
    expect run_command("--cache-kib 1 --cache-ways 2", input: text).stdout.contains("""
      0x400, 0x404 walk down columns
        for {loops} swapped:
          inner stride  512 -> 8 bytes
          cache misses  {misses} accesses
        {verdict}

      Recovered loops
      """)
  })
}

fn cut_off_at(line: Int) -> CommandResult {
  message = "this line has no newline, so the trace may be cut off"
  CommandResult { exit_code: 1, stderr: "strides: line {line}: {message}\n" }
}

test "a trace that stops inside a line gives no report and no expansion" with scenarios {
  with_tool(() => {
    expect run_command("", input: "40 R 7f000 8\n40 R 7f008 8\n40 R 7f0") == cut_off_at(3)
    expect run_command("--expand", input: "40 R 7f000 8\n# second fra") == cut_off_at(2)

    write_file("cut.trace", "I  00400000,3\n L 7f000,16\nI  00400003,3\n S 7f010,1")
    expect run_command("cut.trace") == cut_off_at(4)
  })
}

test "wherever a trace is cut, it's accepted only if that's between two lines" with scenarios {
  set_time_limit(120s)
  whole = "==7== Lackey\nI  0400,3\n S 7f010,16\n\n # note\n40 R 7f010 8 \r\n"
  text = whole[..each(0..=whole.size)]
  with_tool(() => {
    write_file("cut", text)
    for found in [run_command("cut"), run_command("--expand", input: text)] {
      if text.is_empty() or text.ends_with("\n") {
        expect found.exit_code == 0
      } else {
        expect found == cut_off_at(text.count("\n") + 1)
      }
    }
  })
}

test "a byte that's written inside a double is the same address, beside a mask" with scenarios {
  text = trace_text(by_columns(8, 8, (row, column) => {
    at = 512 * row + 8 * column
    inside = access(0x408, :store, 0x1001fb + at, 1)
    [store(0x404, 0x100000 + at), inside, access(0x40c, :store, 0x200000 + at, 1)]
  }))

  with_tool(() => {
    expect run_command("--cache-kib 1 --cache-ways 2", input: text).stdout.contains("""
          cache misses  143 -> about 177 (24% more), in the loops' 192 accesses
        Keep this order: a swap would move 0x408's write of 0x100203 ahead of an earlier write of it.
      """)
  })
}

// Each statement's kind, first address and strides. Their PCs go up in fours from 0x400.
fn loops_text(counts: [Int], size: ByteCount, statements: [(Kind, Int, List<Int>)]) -> Text {
  trace_text(points(counts).flat_map(point => {
    List.filled_by(statements.size, at => {
      (kind, base, strides) = statements[at]
      access(0x400 + 4 * at, kind, base + offset(strides, point), size)
    })
  }))
}

fn transpose_text() -> Text {
  loops_text([20, 20], 8, [(:load, 0x100000, [8, 192]), (:store, 0x200000, [192, 8])])
}

// Only the lines after the first walk's formula differ from the report without the option.
fn expect_best(text: Str, lines: Str) {
  with_tool(() => {
    usual = run_command("--cache-kib 1 --cache-ways 2", input: text).stdout
    from = usual.find_bytes("  With ") else panic("it's column-wise")
    to = usual.find_bytes("\n\nRecovered loops") else panic("it's a whole report")
    expect run_command("--best --cache-kib 1 --cache-ways 2", input: text)
      == CommandResult { stdout: "{usual[..from]}  {lines}{usual[to..]}" }
  })
}

test "--best names the order that it chooses" with scenarios {
  (text, order, misses) = each(
    (
      loops_text([16, 5, 5], 4, [
        (:load, 0x100000, [4, 1536, 192]),
        (:modify, 0x200040, [4, 0, 0]),
      ]),
      "j, k, i",
      "401 -> about 26 (94% fewer), in the loops' 800",
    ),
    (
      loops_text([4, 8, 16], 8, [(:load, 0x100000, [0, 8, 192]), (:store, 0x200040, [0, 8, 192])]),
      "i, k, j",
      "1,024 -> about 128 (88% fewer), in the loops' 1,024",
    ),
    (
      loops_text([12, 4, 4], 8, [
        (:load, 0x100000, [8, 192, 2880]),
        (:load, 0x200040, [8, 0, 192]),
        (:modify, 0x300080, [192, 0, 8]),
      ]),
      "k, i, j",
      "194 -> about 95 (51% fewer), in the loops' 576",
    ),
  )

  expect_best(text, """
    With the loops in the order {order}:
        cache misses  {misses} accesses
      Suggestion: use this order. No write would cross another access to its address.
    """)
}

test "--best chooses tiles for a transpose" with scenarios {
  triangle = trace_text(by_columns(28, 28, (row, column) => {
    read = access(0x400, :load, 0x100000 + 192 * row + 4 * column, 4)
    write = access(0x404, :store, 0x200000 + 192 * column + 4 * row, 4)
    if row >= column { [read, write] } else { [] }
  }))

  (text, misses) = each(
    (transpose_text(), "393 -> about 120 (69% fewer), in the loops' 800"),
    (triangle, "302 -> about 108 (64% fewer), in the loops' 812"),
  )

  expect_best(text, """
    With i and j in tiles of 8 by 8:
        cache misses  {misses} accesses
      Suggestion: use these tiles. No write would cross another access to its address.
    """)
}

test "if --best chooses nothing, it adds a line to the swap's" with scenarios {
  (text, pair, stride, misses, verdict) = each(
    (
      loops_text([12, 20], 8, [(:load, 0x1000f8, [8, 192]), (:store, 0x100040, [8, 192])]),
      "i and j",
      192,
      "242 -> about 62 (74% fewer), in the loops' 480",
      "Keep this order: a swap would move 0x400's read of 0x100100 "
        + "ahead of an earlier write of it.",
    ),
    (
      loops_text([4, 4, 20], 8, [
        (:load, 0x100158, [40, 8, 320]),
        (:store, 0x100040, [40, 8, 320]),
      ]),
      "j and k",
      320,
      "527 -> about 163 (69% fewer), in the loops' 640",
      "No suggestion: two of these loops may be one in the source, and that swap may be unsafe.",
    ),
    (
      transpose_text().lines()[..774].join("\n") + "\n",
      "i and j",
      192,
      "373 -> about 354 (5% fewer), in the loops' 760",
      "No suggestion: a swap would save under 10% of the misses.",
    ),
  )

  expect_best(text, """
    With {pair} swapped:
        inner stride  {stride} -> 8 bytes
        cache misses  {misses} accesses
      {verdict}
      No other order or tiling was found to be safe and save 10%.
    """)
}

test "--best works on a file and with --all, and has no effect on --expand" with scenarios {
  text = transpose_text()
  with_tool(() => {
    write_file("t", text)
    expect run_command("--all --best --min-repeats 5 --cache-kib 1 --cache-ways 2 t")
      == run_command("--best --cache-kib 1 --cache-ways 2", input: text)
    expect run_command("--best --expand t") == CommandResult { stdout: text }
    expect run_command("--best in") == run_command("in")
  })
}
