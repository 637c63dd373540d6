// Reads the file of one run, which has one timing on each line.

// How long one iteration took, in any unit.
pub type Timing = Int where it >= 0

pub table Problem | message: Str {
  not_a_timing    | "expected a whole number, such as a count of nanoseconds"
  too_large       | "the timing doesn't fit in 63 bits"
}

pub data BadLine { number: Size, problem: Problem }

// Takes a file in pieces, which may be cut anywhere.
pub type Parser {
  timings: List<Timing> = [],
  skipped_lines: Size = 0,
  unfinished_line: List<u8> = [],
}

pub fn Parser.new() -> Parser { Parser {} }

pub fn Parser.add(edit self, piece: [u8]) {
  (end_of_first, some(rest)) = piece.cut('\n') else {
    @unfinished_line.extend(piece)
    return
  }

  @unfinished_line.extend(end_of_first)
  @add_line(replace(edit @unfinished_line, []))

  whole_size = if rest.find_last('\n') is some(last) { last + 1 } else { 0 }
  @add_lines(rest[..whole_size])
  @unfinished_line.extend(rest[whole_size..])
}

// Returns the timings in the file's order. The last line needs no newline.
pub fn Parser.finish(take self) -> List<Timing> {
  @add_line(replace(edit @unfinished_line, []))
  take @timings
}

// Reads lines that each end with a newline.
fn Parser.add_lines(edit self, text: [u8]) {
  var start: Size = 0
  while text[start..].find('\n') is some(size) {
    @add_line(text[start..start + size])
    start += size + 1
  }
}

fn Parser.add_line(edit self, line: [u8]) {
  word = line.trim()
  if word.is_empty() or word.starts_with("#") {
    @skipped_lines += 1
    return
  }

  timing = word.parse_digits(10) else {
    problem: Problem = if word.all(byte => byte.is_digit()) { :too_large } else { :not_a_timing }
    fail BadLine { number: @timings.size + @skipped_lines + 1, problem }
  }

  @timings.push(timing)
}
