// Facts about numbers and lines that the parsers' proofs share.
part of notation

pub proof fn one_more_digit(text: [u8], from: Int, at: Int) {
  require 0 <= from <= at < text.size
  claim hex_value(text[from..at + 1]) == 16 * hex_value(text[from..at]) + digit_value(text[at])
  claim decimal_value(text[from..at + 1])
    == 10 * decimal_value(text[from..at]) + max(Int(text[at]) - '0', 0)
}

pub proof fn more_digits_are_no_less(text: [u8], from: Int, at: Int, end: Int) {
  require 0 <= from <= at <= end <= text.size
  decreases end - at
  claim hex_value(text[from..at]) <= hex_value(text[from..end])
  claim decimal_value(text[from..at]) <= decimal_value(text[from..end])

  if at < end { more_digits_are_no_less(text, from, at, end - 1) }
}

pub spec fn is_whole_lines(text: [u8]) -> Bool { text.size == 0 or text[text.size - 1] == '\n' }

// What the line at `from..end` says, if a newline or the end of the text comes next.
spec fn line_in(text: [u8], from: Int, end: Int, pc: u64?) -> Reading {
  require 0 <= from <= end <= text.size

  if end < text.size { read_line(text[from..end], pc) } else { Reading { pc, problem: :cut_off } }
}

// The first line ends at `end`, with a newline or with the text.
pub proof fn first_line(text: [u8], end: Int, pc: u64?) {
  require 0 <= end <= text.size,
    text.size > 0,
    end == text.size or text[end] == '\n',
    every at in 0..end { text[at] != '\n' }

  spec first = line_in(text, 0, end, pc)
  claim read_text(text, pc) == first.then(read_text(text[min(end + 1, text.size)..], first.pc))
  claim if end + 1 >= text.size { read_text(text, pc) == first }
}

pub proof fn reads_in_parts(first: [u8], second: [u8], pc: u64?) {
  require is_whole_lines(first)
  decreases first.size
  claim read_text(first + second, pc)
    == read_text(first, pc).then(read_text(second, read_text(first, pc).pc))

  if first.find('\n') is some(end) {
    first_line(first + second, end, pc)
    reads_in_parts(first[end + 1..], second, read_line(first[..end], pc).pc)
  }
}

pub proof fn only_whole_lines_are_read(text: [u8], pc: u64?) {
  decreases text.size
  claim is_whole_lines(text) or read_text(text, pc).problem is not none

  if text.find('\n') is some(end) {
    only_whole_lines_are_read(text[end + 1..], read_line(text[..end], pc).pc)
  }
}

pub spec fn are_hex(text: [u8], from: Int, to: Int) -> Bool {
  0 <= from <= to <= text.size and every at in from..to { is_hex(text[at]) }
}

pub proof fn hex_splits(text: [u8], from: Int, at: Int, to: Int) {
  require 0 <= from <= at <= to <= text.size
  decreases to - at
  claim hex_value(text[from..to])
    == hex_value(text[from..at]) * (1 << (4 * (to - at))) + hex_value(text[at..to])
  claim hex_value(text[at..to]) < 1 << (4 * (to - at))

  if at < to { hex_splits(text, from, at, to - 1) }
}

// Shifting a number down drops its last digits.
pub proof fn first_digits(text: [u8], from: Int, at: Int, to: Int, whole: u64) {
  require 0 <= from <= at <= to <= text.size, to - at < 16, whole == hex_value(text[from..to])
  claim whole >> (4 * (to - at)) == hex_value(text[from..at])

  hex_splits(text, from, at, to)
}

// Whether the text begins with a line that means this, and has that size with its newline.
pub spec fn begins_with(text: [u8], line: Line, size: Int) -> Bool {
  1 <= size <= text.size
    and text[size - 1] == '\n'
    and (every at in 0..size - 1 { text[at] != '\n' })
    and meaning(text[..size - 1]) returns meant
    and meant == line
}

// The line that's at `from..end`, after some whole ones.
pub proof fn next_line(text: [u8], from: Int, end: Int, pc: u64?) {
  require 0 <= from <= end <= text.size, from < text.size, is_whole_lines(text[..from])
  require end == text.size or text[end] == '\n',
    every at in 0..end - from { text[from..][at] != '\n' }

  spec before = read_text(text[..from], pc)
  spec through = before.then(line_in(text, from, end, before.pc))
  claim read_text(text.first_items(end + 1), pc) == through
  claim through.problem is none or read_text(text, pc) == through

  line = text[from..].first_items(end - from + 1)
  reads_in_parts(text[..from], line, pc)
  first_line(line, end - from, before.pc)
  first_line(text[from..], end - from, before.pc)
}

// Text that doesn't need an earlier I line reads the same after one.
pub proof fn earlier_pc_is_unused(text: [u8], pc: u64?) {
  spec alone = read_text(text, none)

  require alone.problem != :no_instruction
  decreases text.size

  claim read_text(text, pc) == Reading { ..alone, pc: alone.pc else pc }

  if text.size > 0 {
    end = text.find('\n') else text.size
    rest = text[min(end + 1, text.size)..]
    first_line(text, end, none)
    first_line(text, end, pc)
    unfold read_line(text[..end], none)
    unfold read_line(text[..end], pc)
    first = read_line(text[..end], none)
    pc_is_kept(rest, first.pc)
    if first.problem is none and first.pc is none { earlier_pc_is_unused(rest, pc) }
  }
}

pub proof fn pc_is_kept(text: [u8], pc: u64?) {
  decreases text.size
  claim pc is none
    or (read_text(text, pc).pc is not none and read_text(text, pc).problem != :no_instruction)

  if text.size > 0 {
    end = text.find('\n') else text.size
    pc_is_kept(text[min(end + 1, text.size)..], read_line(text[..end], pc).pc)
  }
}
