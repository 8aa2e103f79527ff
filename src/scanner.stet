// Turns a stretch of a trace's text into a batch, without waiting for the text before it.
//
// Lines are parsed one at a time until an instruction turns up at even distances in the text. The
// text between two of its accesses then becomes a template, which reads the loop's further passes.
import ./batch { Batch, Cycle, Gatherer, Passes }
import ./notation { Reading, is_whole_lines, read_text }
import ./sequence { Id }
import ./template { Template, group, longest_period, matches_in_parts }
import ./trace { Line, Problem }
import ./usual

pub data Scanned {
  batch: Batch,
  lines: Int,  // These are the lines before the problem, if there is one.
  pc: u64?,    // The latest I line's.
  problem: Problem?,

  // If the problem is that no I line came before an access, this is the text from that access on.
  // It can be scanned once the earlier text's last I line is known.
  rest: List<u8>,
}

// Whether it has what reading the text a line at a time gives, if `pc` was the latest I line's.
pub spec fn Scanned.is_of(self, text: [u8], pc: u64?) -> Bool {
  is_scan(
    Reading { accesses: @batch.accesses, lines: @lines, pc: @pc, problem: @problem },
    @rest,
    text,
    pc,
  )
}

spec fn is_scan(found: Reading, rest: [u8], text: [u8], pc: u64?) -> Bool {
  done = text.size - rest.size
  found == read_text(text, pc)
    and if found.problem == :no_instruction {
      done >= 0
        and text[done..] == rest
        and is_whole_lines(text[..done])
        and read_text(text[..done], pc) == Reading { ..found, problem: none }
    } else {
      rest == []
    }
}

// Whether this, and then any rest, is what the text gives if `pc` was the latest I line's.
pub spec fn Scanned.goes_on_from(self, text: [u8], pc: u64?) -> Bool {
  found = Reading { accesses: @batch.accesses, lines: @lines, pc: @pc else pc }
  read_text(text, pc)
    == if @problem == :no_instruction and found.pc is not none {
      found.then(read_text(@rest, found.pc))
    } else {
      Reading { ..found, problem: @problem }
    }
}

pub proof fn goes_on(scanned: Scanned, text: [u8], pc: u64?) {
  require scanned.is_of(text, none) or scanned.is_of(text, pc)
  claim scanned.goes_on_from(text, pc)

  notation.pc_is_kept(text, pc)
  if scanned.is_of(text, none) {
    done = text[..text.size - scanned.rest.size]
    notation.earlier_pc_is_unused(done, pc)
    if scanned.problem == :no_instruction { notation.reads_in_parts(done, scanned.rest, pc) }
  }
}

// How regularly an instruction's accesses turn up in the text.
type Rhythm {
  last_end: Int = 0,
  period: Int = 0,  // The distance between the ends of its last two lines.
  streak: Int = 0,  // How many distances in a row were the same as the one before.

  // The streak that's needed for a template. It doubles while they turn out to be no use.
  patience: Int = 1,
  known_loop: Box<KnownLoop>? = none,
}

// A loop whose passes begin just after the instruction's line.
type KnownLoop { template: Template, cycle: Cycle, failures: Int = 0 }

spec fn KnownLoop.is_in(self, gatherer: Gatherer) -> Bool {
  @cycle.names(@template.body(), gatherer.instructions())
}

const most_failures = 6

pub type Scanner {
  gatherer: Gatherer = Gatherer.new(),
  lines: Int = 0,
  pc: u64?,
  problem: Problem? = none,
  rest: List<u8> = [],
  offset: Int = 0,  // How much text came before the piece that's being scanned.
  rhythms: List<Rhythm> = [],

  // No template is made before this offset, so that making them never takes most of the time.
  quiet_until: Int = 0,
  passes: Passes = Passes {},  // Scratch space.
}
  claim every rhythm in @rhythms {
    if rhythm.known_loop is some(known) { known.is_in(@gatherer) }
  }

spec fn Scanner.reading(self) -> Reading {
  Reading { accesses: @gatherer.accesses, lines: @lines, pc: @pc, problem: @problem }
}

// What it would have after reading more text a line at a time.
spec fn Scanner.after(self, text: [u8]) -> Reading { @reading().then(read_text(text, @pc)) }

pub spec fn Scanner.has_scanned(self, text: [u8], pc: u64?) -> Bool {
  is_scan(@reading(), @rest, text, pc)
}

pub fn Scanner.new(pc: u64? = none) -> Scanner {
  claim result.has_scanned([], pc)

  Scanner { pc }
}

// Takes whole lines, unless the trace is cut off at the end of them.
pub fn Scanner.add(edit self, text: [u8]) {
  claim every earlier: List<u8> {
    every pc: u64? {
      if (old self).has_scanned(earlier, pc) and is_whole_lines(earlier) {
        @has_scanned(earlier + text, pc)
      }
    }
  }

  var at = 0
  if @problem is none {
    @add_lines(text, edit at) catch problem { @problem = problem }
  }

  @offset += text.size
  if @problem == :no_instruction { @rest.extend(text[at..]) }
  prove every earlier: List<u8> {
    every pc: u64? {
      if (old self).has_scanned(earlier, pc) and is_whole_lines(earlier) {
        @has_scanned(earlier + text, pc)
      }
    }
  } by {
    notation.reads_in_parts(earlier, text, pc)
    notation.reads_in_parts(earlier, text.first_items(at), pc)
  }
}

// If a line is damaged, this leaves `at` at its start.
simd fn Scanner.add_lines(edit self, text: [u8], edit at: Int) fails Problem {
  proved require at == 0 and @problem is none
  claim at >= 0 and @reading() == (old self).after(text.first_items(at))
  claim if succeeds { at >= text.size }
  claim if fails problem {
    at <= text.size
      and is_whole_lines(text[..at])
      and (old self).after(text) == Reading { ..@reading(), problem }
  }

  while at < text.size {
    invariant at >= 0 and @reading() == (old self).after(text.first_items(at))
    invariant at >= text.size or is_whole_lines(text[..at])

    spec end = text[at..].find_or_end('\n')
    proof notation.next_line(text, at, at + end, old @pc)
    proof unfold notation.read_line(text[at..at + end], @pc)
    rest = text[at..]
    quick = if rest.size >= usual.lookahead { usual.parse(rest) } else { none }
    (line, size) = quick else parse_any(rest)
    prove size == end + 1 and notation.meaning(text[at..at + end]) == line
    found = trace.follow(line, edit @pc)
    @lines += 1
    at += size
    if found is some(access) {
      id = @gatherer.add(access)
      prove @reading() == (old self).after(text.first_items(at))
      if @may_begin_loop(id, @offset + at) and at < text.size {
        looped = @read_loop(id, text, at)
        proof notation.reads_in_parts(text[..at], text[at..at + looped], old @pc)
        at += looped
      }
    }
  }
}

// Returns the text's first line, and its size with the newline.
fn parse_any(text: [u8]) -> (Line, Size) fails Problem {
  end = text.find('\n') else fail :cut_off
  (trace.parse_line(text[..end]), end + 1)
}

// Notes that one of the instruction's lines ends at this offset.
inline fn Scanner.may_begin_loop(edit self, id: Id, end: Int) -> Bool {
  if id == @rhythms.size { @rhythms.push(Rhythm {}) }

  edit rhythm = @rhythms[id]
  period = end - replace(edit rhythm.last_end, end)
  rhythm.streak = (rhythm.streak + 1) * Int(period == replace(edit rhythm.period, period))
  (rhythm.known_loop is not none) | ((rhythm.streak >= rhythm.patience) & (end >= @quiet_until))
}

// Reads what passes it can of a loop that begins at `at`, and returns how many bytes they took.
fn Scanner.read_loop(edit self, id: Id, text: [u8], at: Int) -> Int {
  proved require @problem is none and 0 <= at <= text.size
  claim 0 <= result <= text.size - at and is_whole_lines(text[at..at + result])
  claim @reading() == (old self).after(text[at..at + result])

  var known = @rhythms[id].known_loop.take() else @learn_loop(id, text[..at]) else return 0
  passes = if known.template.pc == @pc { @read_passes(known, text[at..]) } else { 0 }
  size = passes * known.template.period
  known.failures = if passes > 0 { 0 } else { known.failures + 1 }
  edit rhythm = @rhythms[id]
  if passes > 0 { rhythm.patience = 1 }
  if known.failures < most_failures { rhythm.known_loop = known } else { rhythm.patience *= 2 }

  size
}

// The instruction's latest period is at the end of `before`, unless it began in an earlier piece.
fn Scanner.learn_loop(edit self, id: Id, before: [u8]) -> Box<KnownLoop>? {
  claim if result is some(known) { known.is_in(@gatherer) }

  period = @rhythms[id].period
  if period > min(before.size, longest_period) { return none }

  @quiet_until = @offset + before.size + 16 * period
  template = try Template.of(before.last_items(period), @pc)
  cycle = try @gatherer.cycle_of(template.holes.map(hole => hole.instruction))
  Box.of(KnownLoop { template, cycle })
}

// Whether it's what `earlier` would be after the text's first `size` bytes, which are whole lines.
spec fn Scanner.has_read(self, earlier: Scanner, text: [u8], size: Int) -> Bool {
  0 <= size <= text.size
    and is_whole_lines(text[..size])
    and @reading() == earlier.after(text[..size])
}

// Passes are taken in blocks, whose text is still in the nearest cache when their holes are read.
fn Scanner.read_passes(edit self, known: KnownLoop, text: [u8]) -> Int {
  proved require known.is_in(@gatherer) and known.template.pc == @pc and @problem is none
  claim known.is_in(@gatherer) and @has_read(old self, text, result * known.template.period)

  period = known.template.period
  block = (16_384 / period).clamp(group, 256).round_down(group)
  var done = 0, matched = 0
  loop {
    invariant known.is_in(@gatherer) and @has_read(old self, text, done * period)
    invariant 0 <= done <= matched <= done + group and known.template.matches(text, matched)
    invariant matched == 0 or matched * period + 8 <= text.size

    // Looking a group ahead means that the last block is never too short to read.
    limit = done + block + group
    more = known.template.matching_passes(text[matched * period..], limit - matched)
    proof matches_in_parts(known.template, text, matched, more)
    matched += more
    passes = if matched == limit { block } else { matched - done }
    if passes < group { return done }

    proof {
      matches_in_parts(known.template, text, done + passes, matched - done - passes)
      matches_in_parts(known.template, text, done, passes)
      notation.reads_in_parts(text[..done * period], text[done * period..][..passes * period], @pc)
    }

    if not known.template.read_holes(text[done * period..], passes, edit @passes) { return done }

    @gatherer.add_passes(known.cycle, @passes, proof_only(known.template.body()))
    @lines += passes * known.template.lines
    done += passes
    if done == matched { return done }
  }
}

pub fn Scanner.finish(take self) -> Scanned {
  claim every text: List<u8> {
    every pc: u64? {
      if @has_scanned(text, pc) { result.is_of(text, pc) }
    }
  }

  Scanned { batch: @gatherer.finish(), lines: @lines, pc: @pc, problem: @problem, rest: @rest }
}

pub fn scan(text: [u8], pc: u64? = none) -> Scanned {
  // Templates and the quick parser change nothing: not an address, nor which line is refused.
  claim result.is_of(text, pc)

  var scanner = Scanner.new(pc)
  scanner.add(text)
  scanner.finish()
}
