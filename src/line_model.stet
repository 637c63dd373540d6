// What a run's file holds, as NOTES.md gives it. It's never compiled. `parse_line` and every faster
// reader are proved against it, so it must share no code with them.

// A blank line or a comment.
pub spec fn is_skipped(line: [u8]) -> Bool { line.trim().size == 0 or line.trim()[0] == '#' }

pub spec fn is_valid(line: [u8]) -> Bool {
  is_skipped(line) or line.trim().parse_digits(10) is not none
}

// The line's timing, if it has one.
pub spec fn timings_on(line: [u8]) -> [Int] {
  if line.trim().parse_digits(10) is some(timing) { [timing] } else { [] }
}

pub spec fn is_readable(text: [u8]) -> Bool {
  opaque

  every line in text.parts('\n') { is_valid(line) }
}

pub spec fn timings_in(text: [u8]) -> [Int] {
  opaque

  text.parts('\n').flat_map(line => timings_on(line))
}

// The text is valid lines that each end with a newline, and these are their timings.
pub spec fn spells(text: [u8], timings: [Int]) -> Bool {
  opaque

  (text.size == 0 or text[text.size - 1] == '\n')
    and is_readable(text)
    and timings_in(text) == timings
}

// No file that starts with this text can be read.
pub spec fn has_bad_line(text: [u8]) -> Bool {
  opaque

  any end in 0..text.size { text[end] == '\n' and not is_readable(text[..end]) }
}

// A line that the fast readers take.
pub spec fn is_bare(line: [u8]) -> Bool {
  1 <= line.size <= 16 and every byte in line { '0' <= byte <= '9' }
}

// The digit that's worth 10 to this power.
pub spec fn digit_at(digits: [u8], power: Int) -> Int {
  if 0 <= power < digits.size { Int(digits[digits.size - 1 - power]) - '0' } else { 0 }
}

// The number whose last eight digits these are, from the ones up.
pub spec fn number_of(digit: fn(Int) -> Int) -> Int {
  digit(0)
    + 10 * digit(1)
    + 100 * digit(2)
    + 1000 * digit(3)
    + 10_000 * (digit(4) + 10 * digit(5) + 100 * digit(6) + 1000 * digit(7))
}

pub proof fn nothing_is_spelled() { claim spells([], []) }

proof fn newline_splits(before: [u8], after: [u8]) {
  claim is_readable(before + ['\n'] + after) == (is_readable(before) and is_readable(after))
  claim timings_in(before + ['\n'] + after) == timings_in(before) + timings_in(after)
}

pub proof fn last_newline_is_optional(text: [u8]) {
  claim is_readable(text + ['\n']) == is_readable(text)
  claim timings_in(text + ['\n']) == timings_in(text)

  nothing_is_spelled()
}

pub proof fn one_line(line: [u8]) {
  require not line.has('\n')

  claim is_readable(line) == is_valid(line)
  claim if is_valid(line) { spells(line + ['\n'], timings_on(line)) }

  last_newline_is_optional(line)
}

proof fn more_follows(text: [u8], timings: [Int], more: [u8]) {
  require spells(text, timings)

  claim is_readable(text + more) == is_readable(more)
  claim timings_in(text + more) == timings + timings_in(more)

  if text.size == 0 {
    nothing_is_spelled()
  } else {
    before = text[..text.size - 1]
    last_newline_is_optional(before)
  }
}

pub proof fn spellings_join(text: [u8], timings: [Int], more: [u8], others: [Int]) {
  require spells(text, timings), spells(more, others)

  claim spells(text + more, timings + others)

  more_follows(text, timings, more)
}

pub proof fn bad_line_spoils(text: [u8], timings: [Int], line: [u8], more: [u8]) {
  require spells(text, timings), not line.has('\n'), not is_valid(line)

  spec all = text + line + ['\n'] + more
  claim has_bad_line(all)

  one_line(line)
}

pub proof fn bad_line_stays(text: [u8], more: [u8]) {
  require has_bad_line(text)

  claim not is_readable(text + more)

  prove every end in 0..text.size {
    if text[end] == '\n' and not is_readable(text[..end]) { not is_readable(text + more) }
  } by {
    newline_splits(text[..end], text[end + 1..] + more)
  }
}

pub proof fn bare_line(line: [u8]) {
  require is_bare(line)

  claim spells(line + ['\n'], [value_of_digits(line, 10)])

  digits_are_bounded(line)
  one_line(line)
}

proof fn digits_are_bounded(digits: [u8]) {
  require every byte in digits { '0' <= byte <= '9' }
  decreases digits.size

  claim value_of_digits(digits, 10) < 10.power(digits.size)

  if digits.size > 0 { digits_are_bounded(digits[..digits.size - 1]) }
}

pub proof fn value_by_digits(digits: [u8]) {
  require digits.size <= 8, every byte in digits { '0' <= byte <= '9' }
  decreases digits.size

  claim value_of_digits(digits, 10) == number_of(power => digit_at(digits, power))

  if digits.size > 0 {
    front = digits[..digits.size - 1]
    value_by_digits(front)
  }
}

pub proof fn digits_join(high: [u8], low: [u8]) {
  decreases low.size

  claim value_of_digits(high + low, 10)
    == value_of_digits(high, 10) * 10.power(low.size) + value_of_digits(low, 10)

  if low.size > 0 { digits_join(high, low[..low.size - 1]) }
}
