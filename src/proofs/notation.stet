// Facts about numbers and lines that the parsers' proofs share.
part of notation

pub proof fn ends_at(class: Class, line: [u8], from: Int, end: Int) {
  require 0 <= from <= end <= max(from, line.size), every at in from..end { class.has(line[at]) }
  require end >= line.size or not class.has(line[end])
  claim end_of(class, line, from) == end
}

pub proof fn one_more_digit(text: [u8], from: Int, at: Int) {
  require 0 <= from <= at < text.size
  claim hex_value(text[from..at + 1]) == 16 * hex_value(text[from..at]) + digit_value(text[at])
  claim decimal_value(text[from..at + 1])
    == 10 * decimal_value(text[from..at]) + max(Int(text[at]) - '0', 0)

  unfold hex_value(text[from..at + 1])
  unfold decimal_value(text[from..at + 1])
}

pub proof fn more_digits_are_no_less(text: [u8], from: Int, at: Int, end: Int) {
  require 0 <= from <= at <= end <= text.size
  decreases end - at
  claim hex_value(text[from..at]) <= hex_value(text[from..end])
  claim decimal_value(text[from..at]) <= decimal_value(text[from..end])

  if at < end {
    more_digits_are_no_less(text, from, at, end - 1)
    one_more_digit(text, from, end - 1)
  }
}

pub spec fn is_whole_lines(text: [u8]) -> Bool { text.size == 0 or text[text.size - 1] == '\n' }

// The first line ends at `end`, with a newline or with the text.
pub proof fn first_line(text: [u8], end: Int, pc: u64?) {
  require 0 <= end <= text.size,
    text.size > 0,
    end == text.size or text[end] == '\n',
    every at in 0..end { text[at] != '\n' }

  spec first = read_line(text[..end], pc)
  claim read_text(text, pc) == first.then(read_text(text[min(end + 1, text.size)..], first.pc))
  claim if end + 1 >= text.size { read_text(text, pc) == first }

  unfold read_text(text, pc)
  unfold read_text(text[text.size..], first.pc)
}

pub proof fn reads_in_parts(first: [u8], second: [u8], pc: u64?) {
  require is_whole_lines(first)
  decreases first.size
  claim read_text(first + second, pc)
    == read_text(first, pc).then(read_text(second, read_text(first, pc).pc))

  if first.find('\n') is some(end) {
    first_line(first, end, pc)
    first_line(first + second, end, pc)
    prove (first + second)[..end] == first[..end]
      and (first + second)[end + 1..] == first[end + 1..] + second
    reads_in_parts(first[end + 1..], second, read_line(first[..end], pc).pc)
  } else {
    unfold read_text(first, pc)
  }
}
