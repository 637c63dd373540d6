// Reads the file of one run, which has one timing on each line.
import masks

// How long one iteration took, in any unit.
pub type Timing = Int where it >= 0

pub table Problem | message: Str {
  not_a_timing    | "expected a whole number, such as a count of nanoseconds"
  too_large       | "the timing doesn't fit in 63 bits"
}

pub data BadLine { number: Size, problem: Problem }

// Takes a file in pieces, which may be cut anywhere.
pub type Parser {
  timings: List<Timing> = [],
  skipped_lines: Size = 0,
  unfinished_line: List<u8> = [],
}

pub fn Parser.new() -> Parser { Parser {} }

pub fn Parser.add(edit self, piece: [u8]) {
  (end_of_first, some(rest)) = piece.cut('\n') else {
    @unfinished_line.extend(piece)
    return
  }

  @unfinished_line.extend(end_of_first)
  @add_line(replace(edit @unfinished_line, []))

  whole_size = if rest.find_last('\n') is some(last) { last + 1 } else { 0 }
  @add_lines(rest[..whole_size])
  @unfinished_line.extend(rest[whole_size..])
}

// Returns the timings in the file's order. The last line needs no newline.
pub fn Parser.finish(take self) -> List<Timing> {
  @add_line(replace(edit @unfinished_line, []))
  take @timings
}

// Reads lines that each end with a newline. `add_line` gets those that the fast path leaves.
fn Parser.add_lines(edit self, text: [u8]) {
  var start: Size = 0
  loop {
    start += read_bare_numbers(text[start..], edit @timings)
    size = text[start..].find('\n') else return
    @add_line(text[start..start + size])
    start += size + 1
  }
}

fn Parser.add_line(edit self, line: [u8]) {
  found = parse_line(line) catch problem {
    fail BadLine { number: @timings.size + @skipped_lines + 1, problem }
  }

  if found is some(timing) { @timings.push(timing) } else { @skipped_lines += 1 }
}

// Returns none for a blank line or a comment.
pub fn parse_line(line: [u8]) -> Timing? {
  word = line.trim()
  if word.is_empty() or word.starts_with("#") { return none }
  if word.parse_digits(10) is some(timing) { return timing }
  fail if word.all(byte => byte.is_digit()) { Problem.too_large } else { Problem.not_a_timing }
}

simd fn read_bare_numbers(text: [u8], edit timings: List<Timing>) -> Size {
  each_bare_number(text, timing => timings.push(timing))
}

// Reads lines of 1 to 16 digits and nothing else, and returns how many bytes they took. It stops at
// any other line, and near the end of the text, where its loads would go too far.
pub inline fn each_bare_number(text: [u8], add: fn(Timing)) -> Size {
  var start: Size = 0, block: Size = 0
  while block + 64 + 8 <= text.size {
    newlines = masks.bitmask_x64(lane => text[block + lane] == '\n')
    others = ~(newlines | masks.bitmask_x64(lane => text[block + lane].is_digit()))
    var line_ends = newlines & (others -% 1) & ~others  // The newlines before any other byte.
    while line_ends != 0 {
      end = block + masks.first_set_bit(line_ends)
      size = end - start
      if not 1 <= size <= 16 { return start }

      add(bare_number(text, start, size))
      start = end + 1
      line_ends = masks.clear_first_set_bit(line_ends)
    }

    if others != 0 { break }
    block += 64
  }

  start
}

// The number that `size` digits spell. It loads eight bytes, even if there are fewer digits.
pub inline fn bare_number(text: [u8], at: Size, size: Int) -> Timing {
  require 1 <= size <= 16, at + max(size, 8) <= text.size

  if size <= 8 { return leading_digits(text.load_le64(at), size) }

  high = leading_digits(text.load_le64(at), size - 8)
  high * 100_000_000 + leading_digits(text.load_le64(at + size - 8), 8)
}

// The number that the first `count` bytes of a little-endian word spell, which are all digits.
// Each multiplication joins neighbors: digits into pairs, pairs into fours, and fours into eight.
inline fn leading_digits(word: u64, count: Int) -> Timing {
  require 1 <= count <= 8

  digits = (word <<% (64 - 8 * count)) & 0x0f0f_0f0f_0f0f_0f0f
  pairs = ((digits *% ((10 << 8) + 1)) >> 8) & 0x00ff_00ff_00ff_00ff
  fours = ((pairs *% ((100 << 16) + 1)) >> 16) & 0x0000_ffff_0000_ffff
  Int((fours *% ((10_000 << 32) + 1)) >> 32)
}
