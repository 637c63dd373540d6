// Why the vector readers read what `parse_line` does.
part of lines

// What has been read is whole lines.
pub proof fn reading_ends_a_line(text: [u8]) {
  require are_lines(text)

  claim text.size == 0 or text[text.size - 1] == '\n'
  claim line_model.is_readable(text)
}

pub proof fn lines_go_on(text: [u8], more: [u8]) {
  require are_lines(text), are_lines(more)

  claim are_lines(text + more) and timings_in(text + more) == timings_in(text) + timings_in(more)

  line_model.spellings_join(text, timings_in(text), more, timings_in(more))
}

// The same, for two stretches of one text.
pub proof fn lines_join(text: [u8], from: Int, at: Int, to: Int) {
  require 0 <= from <= at <= to <= text.size, are_lines(text[from..at]), are_lines(text[at..to])

  spec (first, second) = (text[from..at], text[at..to])
  claim are_lines(text[from..to])
  claim timings_in(text[from..to]) == timings_in(first) + timings_in(second)

  lines_go_on(first, second)
}

pub proof fn bad_line_follows(text: [u8], at: Int, end: Int) {
  require 0 <= at <= end < text.size, are_lines(text[..at])
  require text[end] == '\n', not text[at..end].has('\n'), not line_model.is_valid(text[at..end])

  claim line_model.has_bad_line(text)

  line_model.bad_line_spoils(text[..at], timings_in(text[..at]), text[at..end], text[end + 1..])
}

proof fn bare_line_is_read(text: [u8], start: Int, end: Int) {
  require 0 <= start <= end < text.size, is_bare(text[start..end]), text[end] == '\n'

  spec line = text[start..end + 1]
  claim are_lines(line) and timings_in(line) == [value_of_digits(text[start..end], 10)]

  line_model.bare_line(text[start..end])
}

// These are the lines' timings, and none has more than eight digits.
spec fn are_numbers_of(lines: [u8], numbers: [Int]) -> Bool {
  are_lines(lines)
    and timings_in(lines) == numbers
    and every number in numbers { number < 100_000_000 }
}

// All that the reader relies on.
spec fn Layout.is_right(self) -> Bool {
  opaque

  1 <= @lines <= 16
    and @lines * (@digits + 1) <= 64
    and @lines * lane_size(@digits) <= 64
    and (every line in 0..@lines {
      (every column in 0..@digits + 1 { @has_column(line, column) })
        and every place in 0..lane_size(@digits) { @has_place(line, place) }
    })
    and every at in 0..64 {
      @lines_before[at] <= @lines and @lines_before[at] * (@digits + 1) <= at
    }
}

spec fn Layout.has_column(self, line: Int, column: Int) -> Bool {
  at = line * (@digits + 1) + column
  0 <= at < 64
    and if column < @digits {
      @least[at] == '0' and @spread[at] == 9
    } else {
      @least[at] == '\n' and @spread[at] == 0
    }
}

spec fn Layout.has_place(self, line: Int, place: Int) -> Bool {
  (at, column) = (line * lane_size(@digits) + place, place + @digits - lane_size(@digits))
  0 <= at < 64 and @order[at] == if column < 0 { @digits } else { line * (@digits + 1) + column }
}

proof fn layout_is_right(digits: Digits) {
  claim layouts[digits - 1].digits == digits and layouts[digits - 1].is_right()
}

// `row` is the window's bytes, less the least that each can be.
spec fn Layout.gives(self, window: [u8], row: Row) -> Bool {
  window.size == 64 and every k in 0..64 { row[k] == window[k] -% @least[k] }
}

spec fn Layout.shuffles(self, row: Row, shuffled: Row) -> Bool {
  every k in 0..64 { shuffled[k] == row[Int(@order[k] & 63)] }
}

proof fn uniform_line(window: [u8], layout: Layout, row: Row, shuffled: Row, line: Int) {
  require layout.is_right()
  require layout.gives(window, row), layout.shuffles(row, shuffled), 0 <= line < layout.lines
  require (line + 1) * (layout.digits + 1) <= 64
  require every k in 0..(line + 1) * (layout.digits + 1) { row[k] <= layout.spread[k] }

  spec start = line * (layout.digits + 1)
  spec digits = window[start..start + layout.digits]
  spec size = lane_size(layout.digits)
  claim is_bare(digits) and window[start + layout.digits] == '\n'
  claim every power in 0..8 {
    lane_digit(shuffled, size, line, power) == digit_at(digits, power)
  }

  unfold layout.is_right()
  prove every column in 0..layout.digits { layout.has_column(line, column) }
}

proof fn uniform_lines(window: [u8], layout: Layout, row: Row, shuffled: Row, found: [u32]) {
  require layout.is_right()
  require layout.gives(window, row), layout.shuffles(row, shuffled), found.size <= layout.lines
  require found.size * (layout.digits + 1) <= 64
  require every k in 0..found.size * (layout.digits + 1) { row[k] <= layout.spread[k] }
  require are_numbers_in(found, shuffled, lane_size(layout.digits))
  decreases found.size

  claim are_numbers_of(window[..found.size * (layout.digits + 1)], found)

  if found.size > 0 {
    line = found.size - 1
    start = line * (layout.digits + 1)
    end = start + layout.digits
    uniform_lines(window, layout, row, shuffled, found[..line])
    uniform_line(window, layout, row, shuffled, line)
    line_model.value_by_digits(window[start..end])
    bare_line_is_read(window, start, end)
    lines_join(window, 0, start, end + 1)
  }
}

spec fn Layout.fitting_lines(self, misfits: u64) -> Int {
  if misfits == 0 { @lines } else { @lines_before[masks.first_set_bit(misfits)] }
}

// The lines before the first byte that doesn't fit the layout are read right.
proof fn uniform_window(
  text: [u8],
  at: Int,
  layout: Layout,
  row: Row,
  shuffled: Row,
  misfits: u64,
  numbers: [u32],
) {
  require layout.is_right(),
    0 <= at <= text.size - 64,
    numbers.size * lane_size(layout.digits) == 64
  require layout.gives(text[at..at + 64], row), layout.shuffles(row, shuffled)
  require every k in 0..64 { has_bit(misfits, k) == (row[k] > layout.spread[k]) }
  require are_numbers_in(numbers, shuffled, lane_size(layout.digits))

  spec fit = layout.fitting_lines(misfits)
  spec size = fit * (layout.digits + 1)
  claim 0 <= fit <= numbers.size
    and 0 <= size <= 64
    and are_numbers_of(text[at..at + size], numbers[..fit])

  uniform_lines(text[at..at + 64], layout, row, shuffled, numbers[..fit])
}
