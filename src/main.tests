// These tests run the real main on a simulated machine.
import server/scenarios { CommandResult, run_command, write_file }
import ./helpers { access, by_columns, load, offset, points, store, trace_text, with_edges }
import ./trace { ByteCount, Kind }

fn with_tool(scene: fn()) {
  scenarios.run(main, autostart: false, files: [("in", "1 R 10 8\n1 R 18 8\n")], scene)
}

test "a trace comes from a file or from standard input" with scenarios {
  with_tool(() => {
    from_file = run_command("in")
    expect from_file.stdout.starts_with("2 accesses")
    expect run_command(each("", "-"), input: "1 R 10 8\r\n1 R 18 8\r\n") == from_file
  })
}

test "a damaged or missing trace gives no report" with scenarios {
  with_tool(() => {
    expect run_command("", input: "1 R 10\n\n1 Q 18\n") == CommandResult {
      exit_code: 1,
      stderr: "strides: line 3: expected R, W or M after the instruction's address\n",
    }

    expect run_command("x")
      == CommandResult { exit_code: 2, stderr: "strides: \"x\": no such file or folder\n" }
  })
}

test "--expand gives the trace back" with scenarios {
  text = trace_text(by_columns(9, 7, (row, column) => {
    [load(1, 800 * row + 8 * column), store(2, row * row * column % 11)]
  }))

  with_tool(() => {
    expect run_command("--expand", input: text) == CommandResult { stdout: text }
    expect run_command("--expand", input: "") == CommandResult {}
    expect run_command("--min-repeats 2", input: text).exit_code == 2
  })
}

test "--min-repeats is how many passes a loop needs" with scenarios {
  (option, needed) = each(("", 4), ("--min-repeats 3", 3), ("--min-repeats 9", 9))
  passes = each(needed - 1, needed)
  text = trace_text(List.filled_by(passes, at => load(1, 8 * at)))
  with_tool(() => {
    expect run_command(option, input: text).stdout.contains("for i in") == (passes == needed)
  })
}

test "the cache can be chosen" with scenarios {
  text = trace_text(by_columns(40, 16, (row, column) => [load(1, 320 * row + 8 * column)]))
  with_tool(() => {
    expect run_command("", input: text).stdout.contains("80 -> about 80 (no change)")
    expect run_command("--cache-kib 1 --cache-ways 2 --line-bytes 32", input: text).stdout
      .contains("640 -> about 160 (75% fewer)")
    expect run_command(each("--cache-ways 7", "--line-bytes 48", "--cache-kib 0")).exit_code == 2
  })
}

test "a cache that doesn't divide into sets is refused with the reason" with scenarios {
  with_tool(() => {
    found = run_command("--cache-ways 7", input: "40 R 0 8\n")
    expect found.exit_code == 2 and found.stdout == "" and found.stderr.contains("multiple")
  })
}

test "one trace may mix the notations, and a colon may follow the PC" with scenarios {
  text = "# frame 1\n41: R 10 4\n0x41\tW 0x7F00\r\n\n==7== Lackey\nI  00000050,3\n M 20,16\n  41 R 14 4\n"
  with_tool(() => {
    expect run_command("--expand", input: text)
      == CommandResult { stdout: "41 R 10 4\n41 W 7f00 1\n50 M 20 16\n41 R 14 4\n" }
  })
}

test "a brief report has the largest pieces in the trace's order, and --all has every one"
    with scenarios {
  runs = [
    (0x1000, 4, 9),
    (0x9000, -4, 5),
    (0x2300, 8, 8),
    (0x7700, 4, 4),
    (0x3100, 16, 7),
    (0xf000, -8, 10),
    (0x5500, 4, 6),
  ]
  regular = runs.flat_map(((start, stride, count)) => {
    List.filled_by(count, at => access(0x10, :load, start + stride * at, 4))
  })

  scattered = [0x70, 0x11, 0x12, 0x13, 0x99, 0x5].map(at => access(0x20, :modify, at, 1))
  text = trace_text(regular + scattered)
  with_tool(() => {
    expect run_command("", input: text).stdout == """
      55 accesses by 2 instructions: 49 in 7 formulas, 6 irregular

      No column-wise walks were found.

      Recovered loops, busiest instruction first

      0x10 reads 4 bytes, 49 times
        for i in 0..9: 0x1000 + 4*i
        for i in 0..8: 0x2300 + 8*i
        for i in 0..7: 0x3100 + 16*i
        for i in 0..10: 0xf000 - 8*i
        for i in 0..6: 0x5500 + 4*i
        and 2 more pieces, which --all shows

      0x20 updates 1 byte, 6 times (6 irregular)
        irregular: 0x70 0x11 0x12 0x13 and 2 more

      """

    expect run_command("--all --min-repeats 3", input: text).stdout == """
      55 accesses by 2 instructions: 52 in 8 formulas, 3 irregular

      No column-wise walks were found.

      Recovered loops, busiest instruction first

      0x10 reads 4 bytes, 49 times
        for i in 0..9: 0x1000 + 4*i
        for i in 0..5: 0x9000 - 4*i
        for i in 0..8: 0x2300 + 8*i
        for i in 0..4: 0x7700 + 4*i
        for i in 0..7: 0x3100 + 16*i
        for i in 0..10: 0xf000 - 8*i
        for i in 0..6: 0x5500 + 4*i

      0x20 updates 1 byte, 6 times (3 irregular)
        irregular: 0x70
        for i in 0..3: 0x11 + 1*i
        irregular: 0x99 0x5

      """
  })
}

test "lines keep their order, numbers and instruction across batches" with scenarios {
  plain = trace_text(List.filled_by(30_000, at => load(5, at * at)))
  valgrind = "I  5,3\n" + List.filled_by(30_000, at => " L {(at * at).hex(1)},8\n").join("")
  comment = "#" + "x".repeat(300_000) + "\n"
  with_tool(() => {
    expect run_command("--expand", input: valgrind + comment + plain).stdout == plain + plain
    expect run_command("", input: plain + "?\n" + plain + "?").stderr.contains("line 30001:")
  })
}

// `a[y][x] = a[y + down][x - back]`, by columns.
fn copy_within(columns: [Int], rows: [Int], down: Int, back: Int) -> Text {
  trace_text(by_columns(rows.size, columns.size, (row, column) => {
    address = 0x100000 + 512 * rows[row] + 8 * columns[column]
    [load(0x400, address + 512 * down - 8 * back), store(0x404, address)]
  }))
}

test "loops that skip columns or rows aren't told to swap if the source's can't be" with scenarios {
  (whole, gapped) = (List.filled_by(8, at => at), List.filled_by(16, at => at + at / 4))
  withheld =
    "No suggestion: two of these loops may be one in the source, " + "and that swap may be unsafe."
  (text, loops, misses, verdict) = each(
    (
      copy_within(gapped, whole, 1, 5),
      "i in 0..4, j in 0..4, k in 0..8: 0x1001d8 + 40*i + 8*j + 512*k\n  With j and k",
      "256 -> about 67 (74% fewer), in the loops' 256",
      withheld,
    ),
    (
      copy_within(whole, gapped, 4, 1),
      "i in 0..8, j in 0..4, k in 0..4: 0x1007f8 + 8*i + 2560*j + 512*k\n  With i and k",
      "256 -> about 48 (81% fewer), in the loops' 256",
      withheld,
    ),
    (
      copy_within(gapped, whole, 0, 5).repeat(4),
      "i in 0..4, j in 0..4, k in 0..4, l in 0..8: 0xfffd8 + 40*j + 8*k + 512*l\n  With k and l",
      "864 -> about 256 (70% fewer), in the loops' 1,024",
      "Suggestion: swap loops k and l. No write would cross another access to its address.",
    ),
    (
      copy_within(gapped, whole, 1, 1),
      "i in 0..4, j in 0..4, k in 0..8: 0x1001f8 + 40*i + 8*j + 512*k\n  With j and k",
      "256 -> about 68 (73% fewer), in the loops' 256",
      "Keep this order: a swap would move 0x400's read of 0x100200 "
        + "ahead of an earlier write of it.",
    ),
  )

  with_tool(() => {
    expect run_command("--cache-kib 1 --cache-ways 2", input: text).stdout.contains("""
      0x400, 0x404 walk down columns
        for {loops} swapped:
          inner stride  512 -> 8 bytes
          cache misses  {misses} accesses
        {verdict}

      Recovered loops
      """)
  })
}

fn cut_off_at(line: Int) -> CommandResult {
  message = "this line has no newline, so the trace may be cut off"
  CommandResult { exit_code: 1, stderr: "strides: line {line}: {message}\n" }
}

test "a trace that stops inside a line gives no report and no expansion" with scenarios {
  with_tool(() => {
    expect run_command("", input: "40 R 7f000 8\n40 R 7f008 8\n40 R 7f0") == cut_off_at(3)
    expect run_command("--expand", input: "40 R 7f000 8\n# second fra") == cut_off_at(2)

    write_file("cut.trace", "I  00400000,3\n L 7f000,16\nI  00400003,3\n S 7f010,1")
    expect run_command("cut.trace") == cut_off_at(4)
  })
}

test "wherever a trace is cut, it's accepted only if that's between two lines" with scenarios {
  set_time_limit(120s)
  whole = "==7== Lackey\nI  0400,3\n S 7f010,16\n\n # note\n40 R 7f010 8 \r\n"
  text = whole[..each(0..=whole.size)]
  with_tool(() => {
    write_file("cut", text)
    for found in [run_command("cut"), run_command("--expand", input: text)] {
      if text.is_empty() or text.ends_with("\n") {
        expect found.exit_code == 0
      } else {
        expect found == cut_off_at(text.count("\n") + 1)
      }
    }
  })
}

test "a byte that's written inside a double is the same address, beside a mask" with scenarios {
  text = trace_text(by_columns(8, 8, (row, column) => {
    at = 512 * row + 8 * column
    inside = access(0x408, :store, 0x1001fb + at, 1)
    [store(0x404, 0x100000 + at), inside, access(0x40c, :store, 0x200000 + at, 1)]
  }))

  with_tool(() => {
    expect run_command("--cache-kib 1 --cache-ways 2", input: text).stdout.contains("""
          cache misses  143 -> about 177 (24% more), in the loops' 192 accesses
        Keep this order: a swap would move 0x408's write of 0x100203 ahead of an earlier write of it.
      """)
  })
}

// Each statement's kind, first address and strides. Their PCs go up in fours from 0x400.
fn loops_text(counts: [Int], size: ByteCount, statements: [(Kind, Int, List<Int>)]) -> Text {
  trace_text(points(counts).flat_map(point => {
    List.filled_by(statements.size, at => {
      (kind, base, strides) = statements[at]
      access(0x400 + 4 * at, kind, base + offset(strides, point), size)
    })
  }))
}

fn transpose_text() -> Text {
  loops_text([20, 20], 8, [(:load, 0x100000, [8, 192]), (:store, 0x200000, [192, 8])])
}

// Only the lines after the first walk's formula differ from the report without the option.
fn expect_best(text: Str, lines: Str) {
  with_tool(() => {
    usual = run_command("--cache-kib 1 --cache-ways 2", input: text).stdout
    from = usual.find_bytes("  With ") else panic("it's column-wise")
    to = usual.find_bytes("\n\nRecovered loops") else panic("it's a whole report")
    expect run_command("--best --cache-kib 1 --cache-ways 2", input: text)
      == CommandResult { stdout: "{usual[..from]}  {lines}{usual[to..]}" }
  })
}

test "--best names the order that it chooses" with scenarios {
  (text, order, misses) = each(
    (
      loops_text([16, 5, 5], 4, [
        (:load, 0x100000, [4, 1536, 192]),
        (:modify, 0x200040, [4, 0, 0]),
      ]),
      "j, k, i",
      "401 -> about 26 (94% fewer), in the loops' 800",
    ),
    (
      loops_text([4, 8, 16], 8, [(:load, 0x100000, [0, 8, 192]), (:store, 0x200040, [0, 8, 192])]),
      "i, k, j",
      "1,024 -> about 128 (88% fewer), in the loops' 1,024",
    ),
    (
      loops_text([12, 4, 4], 8, [
        (:load, 0x100000, [8, 192, 2880]),
        (:load, 0x200040, [8, 0, 192]),
        (:modify, 0x300080, [192, 0, 8]),
      ]),
      "k, i, j",
      "194 -> about 95 (51% fewer), in the loops' 576",
    ),
  )

  expect_best(text, """
    With the loops in the order {order}:
        cache misses  {misses} accesses
      Suggestion: use this order. No write would cross another access to its address.
    """)
}

test "--best chooses tiles for a transpose" with scenarios {
  triangle = trace_text(by_columns(28, 28, (row, column) => {
    read = access(0x400, :load, 0x100000 + 192 * row + 4 * column, 4)
    write = access(0x404, :store, 0x200000 + 192 * column + 4 * row, 4)
    if row >= column { [read, write] } else { [] }
  }))

  (text, misses) = each(
    (transpose_text(), "393 -> about 120 (69% fewer), in the loops' 800"),
    (triangle, "302 -> about 108 (64% fewer), in the loops' 812"),
  )

  expect_best(text, """
    With i and j in tiles of 8 by 8:
        cache misses  {misses} accesses
      Suggestion: use these tiles. No write would cross another access to its address.
    """)
}

test "if --best chooses nothing, it adds a line to the swap's" with scenarios {
  (text, pair, stride, misses, verdict) = each(
    (
      loops_text([12, 20], 8, [(:load, 0x1000f8, [8, 192]), (:store, 0x100040, [8, 192])]),
      "i and j",
      192,
      "242 -> about 62 (74% fewer), in the loops' 480",
      "Keep this order: a swap would move 0x400's read of 0x100100 "
        + "ahead of an earlier write of it.",
    ),
    (
      loops_text([4, 4, 20], 8, [
        (:load, 0x100158, [40, 8, 320]),
        (:store, 0x100040, [40, 8, 320]),
      ]),
      "j and k",
      320,
      "527 -> about 163 (69% fewer), in the loops' 640",
      "No suggestion: two of these loops may be one in the source, and that swap may be unsafe.",
    ),
    (
      transpose_text().lines()[..774].join("\n") + "\n",
      "i and j",
      192,
      "373 -> about 354 (5% fewer), in the loops' 760",
      "No suggestion: a swap would save under 10% of the misses.",
    ),
  )

  expect_best(text, """
    With {pair} swapped:
        inner stride  {stride} -> 8 bytes
        cache misses  {misses} accesses
      {verdict}
      No other order or tiling was found to be safe and save 10%.
    """)
}

test "--best works on a file and with --all, and has no effect on --expand" with scenarios {
  text = transpose_text()
  with_tool(() => {
    write_file("t", text)
    expect run_command("--all --best --min-repeats 5 --cache-kib 1 --cache-ways 2 t")
      == run_command("--best --cache-kib 1 --cache-ways 2", input: text)
    expect run_command("--best --expand t") == CommandResult { stdout: text }
    expect run_command("--best in") == run_command("in")
  })
}

// One instruction's pass over that many items.
fn sweep(pc: Int, kind: Kind, base: Int, count: Int, size: ByteCount) -> List<Access> {
  List.filled_by(count, at => access(pc, kind, base + size * at, size))
}

fn column_copy() -> List<Access> {
  by_columns(20, 16, (row, column) => {
    at = 160 * row + 8 * column
    [load(0x401298, 0x10000 + at), store(0x4012a2, 0x20000 + at)]
  })
}

// Sets up its data, runs the routines, and reads the result.
fn program_text(routines: [Access]) -> Text {
  scattered = [0x900, 0x77c, 0x1234, 0x88, 0x5550].map(at => access(0x4885794, :load, at, 4))
  set_up = sweep(0x401100, :store, 0x10000, 400, 8) + scattered
  trace_text(set_up + routines + sweep(0x401400, :load, 0x20000, 30, 8))
}

test "--only reports on one routine of a program" with scenarios {
  options = "--only 0000000000401260..00000000004012d0 --cache-kib 1 --cache-ways 2"
  report = """
    640 accesses by 2 instructions: 640 in 2 formulas, 0 irregular

    Column-wise walks, most misses first (in a 1 KiB 2-way cache with 64-byte lines)

    0x401298, 0x4012a2 walk down columns
      for i in 0..16, j in 0..20: 0x10000 + 8*i + 160*j
      With i and j swapped:
        inner stride  160 -> 8 bytes
        cache misses  622 -> about 100 (84% fewer), in the loops' 640 accesses
      Suggestion: swap loops i and j. No write would cross another access to its address.

    Recovered loops, busiest instruction first

    0x401298 reads 8 bytes, 320 times
      for i in 0..16, j in 0..20: 0x10000 + 8*i + 160*j

    0x4012a2 writes 8 bytes, 320 times
      for i in 0..16, j in 0..20: 0x20000 + 8*i + 160*j

    """
  with_tool(() => {
    expect run_command(options, input: program_text(column_copy()))
      == CommandResult { stdout: report }
  })
}

test "--only works with --best, on a file" with scenarios {
  transpose = by_columns(24, 24, (row, column) => {
    [
      load(0x4012e0, 0x30000 + 192 * row + 8 * column),
      store(0x4012e8, 0x40000 + 192 * column + 8 * row),
    ]
  })

  report = """
    1,152 accesses by 2 instructions: 1,152 in 2 formulas, 0 irregular

    Column-wise walks, most misses first (in a 1 KiB 2-way cache with 64-byte lines)

    0x4012e0 walks down columns
      for i in 0..24, j in 0..24: 0x30000 + 8*i + 192*j
      With i and j in tiles of 8 by 8:
        cache misses  648 -> about 144 (78% fewer), in the loops' 1,152 accesses
      Suggestion: use these tiles. No write would cross another access to its address.

    Recovered loops, busiest instruction first

    0x4012e0 reads 8 bytes, 576 times
      for i in 0..24, j in 0..24: 0x30000 + 8*i + 192*j

    0x4012e8 writes 8 bytes, 576 times
      for i in 0..576: 0x40000 + 8*i

    """
  with_tool(() => {
    write_file("trace", program_text(column_copy() + transpose))
    expect run_command("--only 0x4012D0..0x401400 --best --cache-kib 1 --cache-ways 2 trace")
      == CommandResult { stdout: report }
  })
}

fn neighbors() -> List<Access> {
  sweep(0x49f, :load, 0x1000, 5, 4)
    + sweep(0x4a0, :store, 0x2000, 6, 4)
    + sweep(0x4af, :modify, 0x3000, 7, 4)
    + sweep(0x4b0, :load, 0x4000, 8, 4)
}

test "--only takes in LOW and leaves out HIGH, in Valgrind's notation too" with scenarios {
  lines = (column_copy() + neighbors() + [access(0x4a0, :store, 0x9990, 4)]).map(one => {
    letter = ["L", "S", "M"][Int(one.instruction.kind)]
    "I  {one.instruction.pc.hex(8)},4\n {letter} {one.address.hex(8)},{one.instruction.size}\n"
  })

  report = """
    14 accesses by 2 instructions: 13 in 2 formulas, 1 irregular

    No column-wise walks were found.

    Recovered loops, busiest instruction first

    0x4a0 writes 4 bytes, 7 times (1 irregular)
      for i in 0..6: 0x2000 + 4*i
      irregular: 0x9990

    0x4af updates 4 bytes, 7 times
      for i in 0..7: 0x3000 + 4*i

    """
  with_tool(() => {
    expect run_command("--only 4a0..4B0", input: lines.join("")) == CommandResult { stdout: report }
  })
}

test "--only lists the 20 busiest of the selected instructions, or all of them" with scenarios {
  busier = List.filled_by(3, at => sweep(0x100 + at, :load, 0x8000 + 0x1000 * at, 50, 8))
  mine = List.filled_by(22, at => sweep(0x200 + 4 * at, :load, 0x20000 + 0x100 * at, 26 - at, 4))
  text = trace_text((busier + mine).join([]))
  listed = List.filled_by(22, at => """

    0x{(0x200 + 4 * at).hex(1)} reads 4 bytes, {26 - at} times
      for i in 0..{26 - at}: 0x{(0x20000 + 0x100 * at).hex(1)} + 4*i

    """)

  top = """
    341 accesses by 22 instructions: 341 in 22 formulas, 0 irregular

    No column-wise walks were found.

    Recovered loops, busiest instruction first

    """
  with_tool(() => {
    expect run_command("--only 200..300", input: text).stdout
      == "{top}{listed[..20].join("")}\nand 2 more instructions, which --all shows\n"
    expect run_command("--all --only 200..300", input: text).stdout == top + listed.join("")
  })
}

test "--only expands just the selected instructions, in the trace's order" with scenarios {
  mine = List.filled_by(5, at => "ffffffff80000000 W {(0x900 + at * at).hex(1)} 1\n20 M 500 4\n")
  whole = List.filled_by(5, at => {
    "10 R {(0x100 + 8 * at).hex(1)} 8\n{mine[at]}1f R {(0x700 - 2 * at).hex(1)} 2\n"
  })

  with_tool(() => {
    expect run_command("--only 20..ffffffffffffffff --expand", input: whole.join(""))
      == CommandResult { stdout: mine.join("") }
  })
}

test "if --only selects nothing, the output is an empty trace's" with scenarios {
  (option, stdout) =
    each(("", "0 accesses by 0 instructions: 0 in 0 formulas, 0 irregular\n"), (" --expand", ""))

  with_tool(() => {
    expect run_command("--only 500..600{option}", input: trace_text(neighbors()))
      == CommandResult { stdout }
  })
}

test "a write that isn't selected still keeps the order" with scenarios {
  text = loops_text([12, 20], 8, [(:load, 0x1000f8, [8, 192]), (:store, 0x100040, [8, 192])])
  (range, walker, start) =
    each(("400..404", "0x400", "0x1000f8"), ("404..408", "0x404", "0x100040"))
  with_tool(() => {
    expect run_command("--only {range} --cache-kib 1 --cache-ways 2", input: text).stdout
      .contains("""

        {walker} walks down columns
          for i in 0..12, j in 0..20: {start} + 8*i + 192*j
          With i and j swapped:
            inner stride  192 -> 8 bytes
            cache misses  242 -> about 62 (74% fewer), in the loops' 480 accesses
          Keep this order: a swap would move 0x400's read of 0x100100 ahead of an earlier write of it.
        """)
  })
}

test "--only doesn't hide a damaged line" with scenarios {
  text = "40 R 0 8\n40 R 8 8\n99 R zz 8\n40 R 10 8\n"
  with_tool(() => {
    expect run_command("--only 40..50", input: text) == CommandResult {
      exit_code: 1,
      stderr: "strides: line 3: expected a hexadecimal number of at most 64 bits\n",
    }

    expect run_command("--only 40..50", input: "40 R 0 8\n99 R 8") == cut_off_at(2)
  })
}

test "a wrong range is a wrong option" with scenarios {
  range = each(" 40..40", " 50..40", " 40", " 40..", " -4..5", " 0..10000000000000000", "=", "")
  with_tool(() => {
    found = run_command("--only{range}", input: "40 R 0 8\n")
    expect found.exit_code == 2 and found.stdout == ""
    expect found.stderr.lines()[0].contains("--only")
  })
}

// The part of the report that is on walks, for a cache of 16 lines.
fn advice_on(accesses: [Access], options: Str = "") -> Text {
  report = run_command("{options}--cache-kib 1 --cache-ways 16", input: trace_text(accesses)).stdout
  from = report.find_bytes("lines)\n\n") else return report
  report[from + 8..report.find_bytes("\n\nRecovered loops") else panic("it's a whole report")]
}

const loops_may_differ =
  "No suggestion: the source's loops may differ from these, and that swap may be unsafe."

// `for p, n in 1..9, t in 0..9-n: d[n][t][p] = d[n-1][t+1][p] - d[n-1][t][p]`
fn differences() -> List<Access> {
  points([8, 8, 8]).filter(point => point[1] + point[2] < 8).flat_map(point => {
    below = 0x100000 + offset([8, 1728, 192], point)
    [load(0x400, below + 192), load(0x404, below), store(0x408, below + 1728)]
  })
}

test "a triangle isn't told to swap if that's unsafe with its other end moving" with scenarios {
  with_tool(() => {
    expect advice_on(differences()) == """
      0x400, 0x404, 0x408 walk down columns
        for i in 0..8, j in 0..8, k in j..8: 0x1000c0 + 8*i + 1536*j + 192*k
        With i and k swapped:
          inner stride  192 -> 8 bytes
          cache misses  360 -> about 45 (88% fewer), in the loops' 864 accesses
        {loops_may_differ}
      """

    expect advice_on(differences(), "--best ").ends_with("""
      With the loops in the order j, k, i:
          cache misses  360 -> about 45 (88% fewer), in the loops' 864 accesses
        Suggestion: use this order. No write would cross another access to its address.
      """)
  })
}

test "a branch for the first row isn't told to swap if that's unsafe" with scenarios {
  // `if (y == 0) s[x] = a[1][x-1]; else a[y][x] += ...`
  accesses = with_edges(
    20,
    15,
    x => [load(0x400, 0x1000c0 + 8 * x), store(0x404, 0x200008 + 8 * x)],
    (y, x) => access(0x408, :modify, 0x1000c8 + 192 * y + 8 * x),
    _ => [],
  )

  with_tool(() => {
    expect advice_on(accesses, "--best ") == """
      0x408 walks down columns
        for i in 0..15, j in 0..20: 0x1000c8 + 8*i + 192*j
        With i and j swapped:
          inner stride  192 -> 8 bytes
          cache misses  316 -> about 42 (87% fewer), in the loops' 330 accesses
        {loops_may_differ}
        No other order or tiling was found to be safe and save 10%.
      """
  })
}

test "nor is a branch for the last row" with scenarios {
  accesses = with_edges(
    20,
    15,
    _ => [],
    (y, x) => load(0x400, 0x100000 + 192 * y + 8 * x),
    x => [store(0x404, 0x100e48 + 8 * x)],
  )

  with_tool(() => {
    expect advice_on(accesses).ends_with("""
      301 -> about 40 (87% fewer), in the loops' 315 accesses
        {loops_may_differ}
      """)
  })
}

test "loops that are safe in every form are still told to swap" with scenarios {
  triangle = points([16, 8, 8]).filter(point => point[1] + point[2] < 8).map(point => {
    access(0x400, :modify, 0x100000 + offset([8, 1728, 192], point))
  })

  counted_columns = with_edges(
    20,
    16,
    _ => [access(0x500, :modify, 0x300000)],
    (y, x) => load(0x504, 0x200000 + 192 * y + 8 * x),
    x => [store(0x508, 0x280000 + 8 * x)],
  )

  with_tool(() => {
    report = advice_on(triangle + counted_columns)
    expect report.contains("""
      576 -> about 72 (88% fewer), in the loops' 576 accesses
        Suggestion: swap loops i and k.
      """)

    expect report.contains("""
      352 -> about 43 (88% fewer), in the loops' 352 accesses
        Suggestion: swap loops i and j.
      """)
  })
}

test "constants for each column are read again whenever the new order comes back" with scenarios {
  // `a[y][x] = (a[y][x] - dark[x][0]) * gain[x][0]`
  accesses = with_edges(
    24,
    24,
    x => [load(0x400, 0x200000 + 64 * x), load(0x404, 0x300000 + 64 * x)],
    (y, x) => access(0x408, :modify, 0x100000 + 192 * y + 8 * x),
    _ => [],
  )

  with_tool(() => {
    expect advice_on(accesses).ends_with("""
      624 -> about 1,224 (96% more), in the loops' 624 accesses
        No suggestion: a swap would save under 10% of the misses.
      """)

    expect advice_on(accesses, "--best ").ends_with("""
      With i and j in tiles of 8 by 8:
          cache misses  624 -> about 216 (65% fewer), in the loops' 624 accesses
        Suggestion: use these tiles. No write would cross another access to its address.
      """)
  })
}

test "columns that shorten or lengthen at both ends are walks" with scenarios {
  shortening = by_columns(40, 16, (y, x) => {
    if x <= y < 40 - x { [load(0x400, 0x100000 + 320 * y + 8 * x)] } else { [] }
  })

  lengthening = by_columns(35, 18, (y, x) => {
    if 17 - x <= y < 18 + x { [store(0x500, 0x200000 + 320 * y + 8 * x)] } else { [] }
  })

  with_tool(() => {
    expect advice_on(shortening + lengthening) == """
      0x400 walks down columns
        for i in 0..16, j in i..40-i: 0x100000 + 8*i + 320*j
        With i and j swapped:
          inner stride  320 -> 8 bytes
          cache misses  364 -> about 64 (82% fewer), in the loops' 400 accesses
        Suggestion: swap loops i and j. No write would cross another access to its address.

      0x500 walks down columns
        for i in 0..18, j in 17-i..i+18: 0x200000 + 8*i + 320*j
        With i and j swapped:
          inner stride  320 -> 8 bytes
          cache misses  275 -> about 81 (71% fewer), in the loops' 324 accesses
        Suggestion: swap loops i and j. No write would cross another access to its address.
      """
  })
}

test "a walk that can't all be checked is given its gain, and the reason" with scenarios {
  cut_off = by_columns(24, 17, (y, x) => [load(0x400, 0x100000 + 192 * y + 8 * x)])[..387]
  in_parts = by_columns(20, 22, (y, x) => {
    if 8 <= x < 16 { [] } else { [store(0x500, 0x200000 + 192 * y + 8 * x)] }
  })

  with_tool(() => {
    expect advice_on(cut_off + in_parts) == """
      0x400 walks down columns
        for i in 0..16, j in 0..24: 0x100000 + 8*i + 192*j
        With i and j swapped:
          inner stride  192 -> 8 bytes
          cache misses  384 -> about 48 (88% fewer), in the loops' 384 accesses
        No suggestion: the swap can't be checked for 3 accesses outside these loops.

      0x500 walks down columns
        for i in 0..8, j in 0..20: 0x200000 + 8*i + 192*j
        With i and j swapped:
          inner stride  192 -> 8 bytes
          cache misses  280 -> about 40 (86% fewer), in the loops' 280 accesses
        No suggestion: the array is walked in parts, whose order can't be checked.
      """
  })
}

test "a table's own loops aren't told to swap if the array's can't be" with scenarios {
  accesses = by_columns(12, 16, (y, x) => {
    pixel = 0x100040 + 192 * y + 8 * x
    [load(0x400, 0x200000 + 192 * y + 8 * (x % 4)), load(0x404, pixel + 160), store(0x408, pixel)]
  })

  with_tool(() => {
    expect advice_on(accesses) == """
      0x400 walks down columns
        for i in 0..4, j in 0..4, k in 0..12: 0x200000 + 8*j + 192*k
        With j and k swapped:
          inner stride  192 -> 8 bytes
          cache misses  488 -> about 122 (75% fewer), in the loops' 576 accesses
        No suggestion: other instructions show these loops differently.
        A swap of theirs might move 0x404's read of 0x100100 ahead of an earlier write of it.

      0x404, 0x408 walk down columns
        for i in 0..16, j in 0..12: 0x1000e0 + 8*i + 192*j
        With i and j swapped:
          inner stride  192 -> 8 bytes
          cache misses  488 -> about 50 (90% fewer), in the loops' 576 accesses
        Keep this order: a swap would move 0x404's read of 0x100100 ahead of an earlier write of it.
      """
  })
}

test "both ends are checked where two loops follow one" with scenarios {
  // `for x, y in 0..8-x, z in x..8: a[z][y][x] = a[z][y+1][x-1]`
  inside = points([8, 8, 8]).filter(point => point[0] + point[1] < 8 and point[2] >= point[0])
  accesses = inside.flat_map(point => {
    address = 0x100000 + offset([8, 328, 5256], point)
    [load(0x400, address + 320), store(0x404, address)]
  })

  with_tool(() => {
    expect advice_on(accesses, "--best ") == """
      0x400, 0x404 walk down columns
        for i in 0..8, j in i..8, k in i..8: 0x100140 - 320*i + 328*j + 5256*k
        With i and k swapped:
          inner stride  5256 -> 320 bytes
          cache misses  295 -> about 95 (68% fewer), in the loops' 408 accesses
        No suggestion: the source's loops may differ from these, and that swap may be unsafe.
        No other order or tiling was found to be safe and save 10%.
      """
  })
}

test "a short loop in each iteration counts until the walk's last access" with scenarios {
  text = trace_text(by_columns(40, 8, (y, x) => {
    [load(0x400, 0x100000 + 192 * y + 8 * x)] + sweep(0x404, :load, 0x200000, 4, 8)
  }))

  with_tool(() => {
    expect run_command("--cache-kib 1 --cache-ways 32 --line-bytes 32", input: text).stdout == """
      1,600 accesses by 2 instructions: 1,600 in 2 formulas, 0 irregular

      Column-wise walks, most misses first (in a 1 KiB 32-way cache with 32-byte lines)

      0x400 walks down columns
        for i in 0..8, j in 0..40: 0x100000 + 8*i + 192*j
        With i and j swapped:
          inner stride  192 -> 8 bytes
          cache misses  321 -> about 81 (75% fewer), in the loops' 1,596 accesses
        Suggestion: swap loops i and j. No write would cross another access to its address.

      Recovered loops, busiest instruction first

      0x404 reads 8 bytes, 1,280 times
        for i in 0..320, j in 0..4: 0x200000 + 8*j

      0x400 reads 8 bytes, 320 times
        for i in 0..8, j in 0..40: 0x100000 + 8*i + 192*j

      """
  })
}
