// Reads the file of one run, which has one timing on each line.
import masks
import ./line_model { has_bad_line, is_bare, spells, timings_in }

// How long one iteration took, in any unit.
pub type Timing = Int where it >= 0

pub table Problem | message: Str {
  not_a_timing    | "expected a whole number, such as a count of nanoseconds"
  too_large       | "the timing doesn't fit in 63 bits"
}

pub data BadLine { number: Size, problem: Problem }

// Takes a file in pieces, which may be cut anywhere.
pub type Parser {
  timings: List<Timing> = [],
  skipped_lines: Size = 0,
  unfinished_line: List<u8> = [],
  finished_lines: ProofOnly<List<u8>> = proof_only([]),
}
  claim spells(@finished_lines, @timings) and not @unfinished_line.has('\n')

// All that it has been given.
pub spec fn Parser.text(self) -> [u8] { @finished_lines + @unfinished_line }

pub fn Parser.new() -> Parser {
  claim result.text() == []

  Parser {}
}

pub fn Parser.add(edit self, piece: [u8]) {
  spec all = (old self).text() + piece
  claim if succeeds { @text() == all } else { has_bad_line(all) }

  (end_of_first, some(rest)) = piece.cut('\n') else {
    @unfinished_line.extend(piece)
    return
  }

  @unfinished_line.extend(end_of_first)
  @add_line(replace(edit @unfinished_line, []), proof_only(rest))

  whole_size = @add_lines(rest)
  @unfinished_line.extend(rest[whole_size..])
}

// Returns the timings in the file's order. The last line needs no newline.
pub fn Parser.finish(take self) -> List<Timing> {
  claim succeeds == line_model.is_readable(@text())
  claim if succeeds { result == timings_in(@text()) }

  spec all = @text()
  proof line_model.last_newline_is_optional(all)
  proof if has_bad_line(all + ['\n']) { line_model.bad_line_stays(all + ['\n'], []) }
  @add_line(replace(edit @unfinished_line, []), proof_only([]))
  prove @finished_lines == all + ['\n']
  proof unfold spells(@finished_lines, @timings)
  take @timings
}

// Reads the lines that end with a newline, and returns how many bytes they took. `add_line` gets
// those that the fast path leaves.
fn Parser.add_lines(edit self, text: [u8]) -> Size {
  claim @unfinished_line == old @unfinished_line
  claim if fails { has_bad_line(old @finished_lines + text) }
  claim if succeeds {
    result <= text.size
      and @finished_lines == old @finished_lines + text[..result]
      and not text[result..].has('\n')
  }

  var start: Size = 0
  loop {
    start += @add_bare_numbers(text[start..])
    size = text[start..].find('\n') else return start
    end = start + size
    @add_line(text[start..end], proof_only(text[end + 1..]))
    start = end + 1
  }
}

inline fn Parser.add_bare_numbers(edit self, text: [u8]) -> Size {
  claim result <= text.size and @finished_lines == old @finished_lines + text[..result]
  claim @unfinished_line == old @unfinished_line

  size = read_bare_numbers(text, edit @timings)
  spec added = @timings[old @timings.size..]
  proof line_model.spellings_join(@finished_lines, old @timings, text[..size], added)
  @finished_lines = proof_only(@finished_lines + text[..size])
  size
}

fn Parser.add_line(edit self, line: [u8], later_text: ProofOnly<List<u8>>) {
  proved require not line.has('\n')

  spec lines = old @finished_lines + line + ['\n']
  claim if succeeds { @finished_lines == lines } else { has_bad_line(lines + later_text) }
  claim @unfinished_line == old @unfinished_line

  found = parse_line(line) catch problem {
    proof line_model.bad_line_spoils(@finished_lines, @timings, line, later_text)
    fail BadLine { number: @timings.size + @skipped_lines + 1, problem }
  }

  proof line_model.one_line(line)
  proof line_model.spellings_join(
    @finished_lines,
    @timings,
    line + ['\n'],
    line_model.timings_on(line),
  )
  if found is some(timing) { @timings.push(timing) } else { @skipped_lines += 1 }
  @finished_lines = proof_only(lines)
}

// Returns none for a blank line or a comment.
pub fn parse_line(line: [u8]) -> Timing? {
  claim succeeds == line_model.is_valid(line)
  claim if succeeds {
    line_model.timings_on(line) == if result is some(timing) { [timing] } else { [] }
  }

  word = line.trim()
  if word.is_empty() or word.starts_with("#") { return none }
  if word.parse_digits(10) is some(timing) { return timing }
  fail if word.all(byte => byte.is_digit()) { Problem.too_large } else { Problem.not_a_timing }
}

// Reads lines of 1 to 16 digits and nothing else, and returns how many bytes they took. It stops at
// any other line, and near the end of the text, where its loads would go too far.
pub simd fn read_bare_numbers(text: [u8], edit timings: List<Timing>) -> Size {
  spec before = old timings
  claim result <= text.size and before.is_prefix_of(timings)
  claim spells(text[..result], timings[before.size..])

  var start: Size = 0, block: Size = 0
  while block + 64 + 8 <= text.size {
    invariant start <= block <= text.size and every at in start..block { text[at].is_digit() }

    // The lines before `start` have been read.
    invariant before.is_prefix_of(timings) and spells(text[..start], timings[before.size..])

    newlines = masks.bitmask_x64(lane => text[block + lane] == '\n')
    others = ~(newlines | masks.bitmask_x64(lane => text[block + lane].is_digit()))
    spec first_other = masks.first_set_bit(others)

    prove every at in block..block + first_other { text[at] == '\n' or text[at].is_digit() }

    var line_ends = bits_before(newlines, others)
    while line_ends != 0 {
      invariant every k in 0..64 {
        has_bit(line_ends, k)
          == (start <= block + k and k < first_other and text[block + k] == '\n')
      }

      end = block + masks.first_set_bit(line_ends)
      size = end - start
      if not 1 <= size <= 16 { return start }

      timing = bare_number(text, start, size)
      proof line_model.bare_line(text[start..end])
      proof line_model.spellings_join(
        text[..start],
        timings[before.size..],
        text[start..end] + ['\n'],
        [timing],
      )
      timings.push(timing)
      start = end + 1
      line_ends = masks.clear_first_set_bit(line_ends)
    }

    if others != 0 { break }

    block += 64
  }

  start
}

// The bits of `mask` that come before any of `stops`.
pub inline fn bits_before(mask: u64, stops: u64) -> u64 {
  claim every k in 0..64 {
    has_bit(result, k) == (has_bit(mask, k) and k < masks.first_set_bit(stops))
  }

  mask & (stops -% 1) & ~stops
}

// The number that `size` digits spell. It loads eight bytes, even if there are fewer digits.
pub inline fn bare_number(text: [u8], at: Size, size: Int) -> Timing {
  require 1 <= size <= 16, at + max(size, 8) <= text.size
  proved require is_bare(text[at..at + size])

  claim result == value_of_digits(text[at..at + size], 10)

  if size <= 8 { return leading_digits(text, at, size) }

  middle = at + size - 8
  proof line_model.digits_join(text[at..middle], text[middle..middle + 8])
  leading_digits(text, at, size - 8) * 100_000_000 + leading_digits(text, middle, 8)
}

// The number that up to eight digits spell.
inline fn leading_digits(text: [u8], at: Size, count: Int) -> Timing {
  require 1 <= count <= 8, at + 8 <= text.size
  proved require is_bare(text[at..at + count])

  spec digits = text[at..at + count]
  claim result == value_of_digits(digits, 10)

  word = text.load_le64(at)
  aligned = right_aligned(word, count)
  proof loaded_word_has_bytes(text, at)
  prove every power in 0..8 {
    byte_of(aligned, 7 - power) == line_model.digit_at(digits, power)
  }

  proof line_model.value_by_digits(digits)
  join_digits(aligned)
}

// Moves a word's first `count` digits to its end, with zeros before them, and keeps their values.
inline fn right_aligned(word: u64, count: Int) -> u64 {
  require 1 <= count <= 8

  claim every k in 0..8 {
    byte_of(result, k) == if k >= 8 - count { byte_of(word, k - (8 - count)) % 16 } else { 0 }
  }

  (word <<% (64 - 8 * count)) & 0x0f0f_0f0f_0f0f_0f0f
}

// Each multiplication joins neighbors: digits into pairs, pairs into fours, and fours into eight.
inline fn join_digits(digits: u64) -> Timing {
  proved require every k in 0..8 { byte_of(digits, k) <= 9 }

  claim result == line_model.number_of(power => byte_of(digits, 7 - power))

  pairs = ((digits *% ((10 << 8) + 1)) >> 8) & 0x00ff_00ff_00ff_00ff
  fours = ((pairs *% ((100 << 16) + 1)) >> 16) & 0x0000_ffff_0000_ffff
  Int((fours *% ((10_000 << 32) + 1)) >> 32)
}
