// Why the vector readers read what `parse_line` does.
part of lines

pub proof fn nothing_is_read() { claim has_read([], [], []) }

pub proof fn spelled_is_read(text: [u8], timings: [Int]) {
  require spells(text, timings)

  claim has_read(text, narrowed(timings), large_among(timings))
}

pub proof fn readings_join(
  text: [u8],
  found: [Int],
  more: [u8],
  others: [Int],
  large: [Int],
  more_large: [Int],
) {
  require has_read(text, found, large), has_read(more, others, more_large)

  claim has_read(text + more, found + others, large + more_large)

  line_model.spellings_join(text, timings_in(text), more, timings_in(more))
}

// What has been read is whole lines.
pub proof fn reading_ends_a_line(text: [u8], found: [Int], large: [Int]) {
  require has_read(text, found, large)

  claim text.size == 0 or text[text.size - 1] == '\n'
  claim line_model.is_readable(text) and found == narrowed(timings_in(text))
}

// The same as `readings_join`, for two stretches of one text.
pub proof fn reading_goes_on(
  text: [u8],
  from: Int,
  at: Int,
  to: Int,
  found: [Int],
  more: [Int],
  large: [Int],
  more_large: [Int],
) {
  require 0 <= from <= at <= to <= text.size
  require has_read(text[from..at], found, large), has_read(text[at..to], more, more_large)

  claim has_read(text[from..to], found + more, large + more_large)

  readings_join(text[from..at], found, text[at..to], more, large, more_large)
}

pub proof fn cursors_follow(
  text: [u8],
  a: Cursor,
  b: Cursor,
  c: Cursor,
  at_a: [u32],
  at_b: [u32],
  at_c: [u32],
  large_at_a: [Int],
  large_at_b: [Int],
  large_at_c: [Int],
) {
  require b.follows(a, text, at_a, at_b, large_at_a, large_at_b)
  require c.follows(b, text, at_b, at_c, large_at_b, large_at_c)

  claim c.follows(a, text, at_a, at_c, large_at_a, large_at_c)

  reading_goes_on(
    text,
    a.at,
    b.at,
    c.at,
    at_b[a.count..b.count],
    at_c[b.count..c.count],
    large_at_b[large_at_a.size..],
    large_at_c[large_at_b.size..],
  )
}

pub proof fn bad_line_follows(text: [u8], at: Int, end: Int, found: [Int], large: [Int]) {
  require 0 <= at <= end < text.size, has_read(text[..at], found, large)
  require text[end] == '\n', not text[at..end].has('\n'), not line_model.is_valid(text[at..end])

  claim line_model.has_bad_line(text)

  line_model.bad_line_spoils(text[..at], timings_in(text[..at]), text[at..end], text[end + 1..])
}

proof fn bare_line_is_read(text: [u8], start: Int, end: Int) {
  require 0 <= start <= end < text.size, is_bare(text[start..end]), text[end] == '\n'

  spec timing = value_of_digits(text[start..end], 10)
  claim has_read(text[start..end + 1], [min(timing, u32.max_value())], large_among([timing]))

  line_model.bare_line(text[start..end])
}

// All that the reader relies on.
spec fn Layout.is_right(self) -> Bool {
  opaque

  1 <= @lines <= 16
    and @lines * (@digits + 1) <= 64
    and @lines * lane_size(@digits) <= 64
    and (every line in 0..@lines {
      (every column in 0..@digits + 1 { @has_column(line, column) })
        and every place in 0..lane_size(@digits) { @has_place(line, place) }
    })
    and every at in 0..64 {
      @lines_before[at] <= @lines and @lines_before[at] * (@digits + 1) <= at
    }
}

spec fn Layout.has_column(self, line: Int, column: Int) -> Bool {
  at = line * (@digits + 1) + column
  0 <= at < 64
    and if column < @digits {
      @least[at] == '0' and @spread[at] == 9
    } else {
      @least[at] == '\n' and @spread[at] == 0
    }
}

spec fn Layout.has_place(self, line: Int, place: Int) -> Bool {
  (at, column) = (line * lane_size(@digits) + place, place + @digits - lane_size(@digits))
  0 <= at < 64 and @order[at] == if column < 0 { @digits } else { line * (@digits + 1) + column }
}

proof fn layout_is_right(digits: Digits) {
  claim layouts[digits - 1].digits == digits and layouts[digits - 1].is_right()
}

// `row` is the window's bytes, less the least that each can be.
spec fn Layout.gives(self, window: [u8], row: Row) -> Bool {
  window.size == 64 and every k in 0..64 { row[k] == window[k] -% @least[k] }
}

spec fn Layout.shuffles(self, row: Row, shuffled: Row) -> Bool {
  every k in 0..64 { shuffled[k] == row[Int(@order[k] & 63)] }
}

proof fn uniform_line(window: [u8], layout: Layout, row: Row, shuffled: Row, line: Int) {
  require layout.is_right()
  require layout.gives(window, row), layout.shuffles(row, shuffled), 0 <= line < layout.lines
  require (line + 1) * (layout.digits + 1) <= 64
  require every k in 0..(line + 1) * (layout.digits + 1) { row[k] <= layout.spread[k] }

  spec start = line * (layout.digits + 1)
  spec digits = window[start..start + layout.digits]
  spec size = lane_size(layout.digits)
  claim is_bare(digits) and window[start + layout.digits] == '\n'
  claim every power in 0..8 {
    lane_digit(shuffled, size, line, power) == digit_at(digits, power)
  }

  unfold layout.is_right()
  prove every column in 0..layout.digits { layout.has_column(line, column) }
}

proof fn uniform_lines(window: [u8], layout: Layout, row: Row, shuffled: Row, found: [u32]) {
  require layout.is_right()
  require layout.gives(window, row), layout.shuffles(row, shuffled), found.size <= layout.lines
  require found.size * (layout.digits + 1) <= 64
  require every k in 0..found.size * (layout.digits + 1) { row[k] <= layout.spread[k] }
  require are_numbers_in(found, shuffled, lane_size(layout.digits))
  decreases found.size

  claim has_read(window[..found.size * (layout.digits + 1)], found, [])

  if found.size > 0 {
    line = found.size - 1
    start = line * (layout.digits + 1)
    end = start + layout.digits
    uniform_lines(window, layout, row, shuffled, found[..line])
    uniform_line(window, layout, row, shuffled, line)
    line_model.value_by_digits(window[start..end])
    bare_line_is_read(window, start, end)
    reading_goes_on(window, 0, start, end + 1, found[..line], [found[line]], [], [])
  }
}

// The lines before the first byte that doesn't fit the layout are read right.
proof fn uniform_window(
  text: [u8],
  at: Int,
  layout: Layout,
  row: Row,
  shuffled: Row,
  misfits: u64,
  numbers: [u32],
) {
  require layout.is_right(),
    0 <= at <= text.size - 64,
    numbers.size * lane_size(layout.digits) == 64
  require layout.gives(text[at..at + 64], row), layout.shuffles(row, shuffled)
  require every k in 0..64 { has_bit(misfits, k) == (row[k] > layout.spread[k]) }
  require are_numbers_in(numbers, shuffled, lane_size(layout.digits))

  spec fit = if misfits == 0 {
    layout.lines
  } else {
    layout.lines_before[masks.first_set_bit(misfits)]
  }

  spec size = fit * (layout.digits + 1)
  claim 0 <= fit <= numbers.size
    and 0 <= size <= 64
    and has_read(text[at..at + size], numbers[..fit], [])

  uniform_lines(text[at..at + 64], layout, row, shuffled, numbers[..fit])
}
