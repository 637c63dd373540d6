// Why the words that `read_mixed` gathers are the text's lines, each once and in order.
part of lines

// The place after the next newline.
spec fn next_line(text: [u8], at: Int) -> Int {
  opaque

  claim at < result

  if 0 <= at <= text.size { at + text[at..].find_or_end('\n') + 1 } else { at + 1 }
}

// At most eight digits come before the next newline.
spec fn is_near_newline(text: [u8], at: Int) -> Bool {
  end = next_line(text, at) - 1
  0 <= at
    and end <= at + 8
    and end < text.size
    and text[end] == '\n'
    and every k in at..end { text[k].is_digit() }
}

proof fn newline_is_next(text: [u8], at: Int, end: Int) {
  require 0 <= at <= end <= at + 8, end < text.size, text[end] == '\n'
  require every k in at..end { text[k].is_digit() }

  claim next_line(text, at) == end + 1 and is_near_newline(text, at)
}

spec fn word_digit(word: u64, power: Int) -> Int {
  opaque

  if 0 <= power < 8 { byte_of(own_digits(word), power) } else { 0 }
}

spec fn is_digit_word(word: u64) -> Bool {
  every power in 0..8 { word_digit(word, power) <= 9 }
}

spec fn word_number(word: u64) -> Int { line_model.number_of(power => word_digit(word, power)) }

spec fn are_words_of(lines: [u8], words: [u64]) -> Bool {
  (every word in words { is_digit_word(word) })
    and are_lines(lines)
    and timings_in(lines) == words.map(word => word_number(word))
}

// The words are the lines between the next newline from one place, and the next from another.
spec fn gives_lines(text: [u8], from: Int, to: Int, words: [u64]) -> Bool {
  0 <= from
    and is_near_newline(text, to)
    and next_line(text, from) <= next_line(text, to)
    and are_words_of(text[next_line(text, from)..next_line(text, to)], words)
}

proof fn no_words(lines: [u8], words: [u64]) {
  require lines.size == 0, words.size == 0

  claim are_words_of(lines, words)
}

proof fn words_go_on(text: [u8], from: Int, at: Int, to: Int, words: [u64], more: [u64]) {
  require 0 <= from <= at <= to <= text.size
  require are_words_of(text[from..at], words), are_words_of(text[at..to], more)

  claim are_words_of(text[from..to], words + more)

  lines_join(text, from, at, to)
}

proof fn word_ends_with_digits(word: u64, count: Int) {
  require 1 <= count <= 8, count == 8 or byte_of(word, 7 - count) == '\n'
  require every k in 0..8 { k < 8 - count or '0' <= byte_of(word, k) <= '9' }

  claim every power in 0..8 {
    byte_of(own_digits(word), power)
      == if power < count { byte_of(word, 7 - power) - '0' } else { 0 }
  }
}

// A line of 1 to 8 digits lies between these two newlines.
spec fn is_short_line(text: [u8], before: Int, end: Int) -> Bool {
  0 <= before
    and before + 2 <= end <= before + 9
    and end < text.size
    and text[before] == '\n'
    and text[end] == '\n'
    and every k in before + 1..end { text[k].is_digit() }
}

proof fn word_has_the_line(text: [u8], before: Int, end: Int, word: u64) {
  require is_short_line(text, before, end), end >= 8
  require every k in 0..8 { byte_of(word, k) == text[end - 8 + k] }

  claim are_words_of(text[before + 1..end + 1], [word])

  digits = text[before + 1..end]
  word_ends_with_digits(word, digits.size)

  prove is_digit_word(word)
  line_model.value_by_digits(digits)
  bare_line_is_read(text, before + 1, end)
}

spec fn starts_nine(digits: u64, k: Int) -> Bool {
  has_bit(digits, k)
    and has_bit(digits, k + 1)
    and has_bit(digits, k + 2)
    and has_bit(digits, k + 3)
    and has_bit(digits, k + 4)
    and has_bit(digits, k + 5)
    and has_bit(digits, k + 6)
    and has_bit(digits, k + 7)
    and has_bit(digits, k + 8)
}

spec fn are_misfits(misfits: u64, newlines: u64, digits: u64) -> Bool {
  every k in 0..64 {
    has_bit(misfits, k)
      == (not (has_bit(newlines, k) or has_bit(digits, k))
        or (has_bit(newlines, k) and has_bit(newlines, k - 1))
        or starts_nine(digits, k))
  }
}

// Neither a stray byte, the end of a blank line, nor the first of nine digits in the window.
spec fn fits(window: [u8], k: Int) -> Bool {
  require window.size == 64, 0 <= k < 64

  if window[k] == '\n' {
    k == 0 or window[k - 1] != '\n'
  } else {
    window[k].is_digit() and (k + 8 >= 64 or any j in k..k + 9 { not window[j].is_digit() })
  }
}

// The window at `at` has these newlines, the first of them comes early, and all fits up to `limit`.
spec fn is_window(text: [u8], at: Int, newlines: u64, limit: Int) -> Bool {
  8 <= at <= text.size - 64
    and 0 <= limit <= 64
    and (every k in 0..64 { has_bit(newlines, k) == (text[at + k] == '\n') })
    and (every k in 0..limit { fits(text[at..at + 64], k) })
    and masks.first_set_bit(newlines) < min(limit, 9)
    and next_line(text, at) == at + masks.first_set_bit(newlines) + 1
}

proof fn masks_describe(text: [u8], at: Int, newlines: u64, digits: u64, misfits: u64) {
  require 8 <= at <= text.size - 64,
    is_near_newline(text, at),
    are_misfits(misfits, newlines, digits)
  require every k in 0..64 { has_bit(newlines, k) == (text[at + k] == '\n') }
  require every k in 0..64 { has_bit(digits, k) == text[at + k].is_digit() }

  claim is_window(text, at, newlines, masks.first_set_bit(misfits))

  prove every k in 0..masks.first_set_bit(misfits) { fits(text[at..at + 64], k) } by {
    prove not starts_nine(digits, k)
  }
}

// From a place that fits, only a few digits come before the next newline.
proof fn digits_run_out(text: [u8], at: Int, newlines: u64, limit: Int, from: Int, to: Int) {
  require is_window(text, at, newlines, limit), 0 <= from <= to <= limit
  require every k in from..to { not has_bit(newlines, k) }

  claim to <= from + 8 and every k in at + from..at + to { text[k].is_digit() }

  if to > from + 8 {
    prove fits(text[at..at + 64], from) and text[at + from].is_digit()
  }
}

// The first `count` words are those before the newlines, from the second on.
spec fn are_gathered(words: [u64], window: [u8], newlines: u64, count: Int) -> Bool {
  window.size == 72 and count <= words.size and every j in 0..count {
    if j + 1 < positions(newlines).size { words[j] == window.load_le64(positions(newlines)[j + 1]) }
  }
}

proof fn newlines_are_apart(text: [u8], at: Int, newlines: u64, limit: Int, count: Int) {
  require is_window(text, at, newlines, limit)
  require 0 <= count < positions(newlines).size, positions(newlines)[count] < limit
  decreases count

  spec ends = positions(newlines)
  claim ends[count] >= ends[0] + 2 * count
  claim if count > 0 { is_short_line(text, at + ends[count - 1], at + ends[count]) }

  if count > 0 {
    bit_lists.none_between(newlines, count - 1)
    newlines_are_apart(text, at, newlines, limit, count - 1)
    digits_run_out(text, at, newlines, limit, ends[count - 1] + 1, ends[count])
    prove has_bit(newlines, ends[count]) and has_bit(newlines, ends[count - 1])
    prove fits(text[at..at + 64], ends[count])
  }
}

proof fn words_are_lines(text: [u8], at: Int, newlines: u64, limit: Int, words: [u64], count: Int) {
  require is_window(text, at, newlines, limit)
  require 0 <= count < positions(newlines).size, positions(newlines)[count] < limit
  require are_gathered(words, text[at - 8..at + 64], newlines, count)
  decreases count

  spec ends = positions(newlines)
  claim ends[0] <= ends[count]
    and are_words_of(text[at + ends[0] + 1..at + ends[count] + 1], words[..count])

  newlines_are_apart(text, at, newlines, limit, count)
  if count == 0 {
    no_words(text[at + ends[0] + 1..at + ends[count] + 1], words[..count])
  } else {
    (before, end, word) = (at + ends[count - 1], at + ends[count], words[count - 1])
    words_are_lines(text, at, newlines, limit, words, count - 1)
    loaded_word_has_bytes(text[at - 8..at + 64], ends[count])
    word_has_the_line(text, before, end, word)
    words_go_on(text, at + ends[0] + 1, before + 1, end + 1, words[..count - 1], [word])
  }
}

// With no misfit, each newline in the stride is followed by a line that ends in the window.
proof fn window_fits(
  text: [u8],
  at: Int,
  newlines: u64,
  in_stride: u64,
  words: [u64],
  gathered: Int,
) {
  require is_window(text, at, newlines, 64), gathered >= min(in_stride.count_ones(), 32)
  require every k in 0..64 {
    has_bit(in_stride, k) == (has_bit(newlines, k) and k < stride)
  }

  require are_gathered(words, text[at - 8..at + 64], newlines, gathered)

  spec count = in_stride.count_ones()
  claim count <= 32 and gives_lines(text, at, at + stride, words[..count])

  ends = positions(newlines)
  bit_lists.low_bits_come_first(newlines, in_stride, stride)
  prove ends.size > 0 and ends[0] == masks.first_set_bit(newlines)
  bit_lists.none_between(newlines, count - 1)
  end = if count < ends.size { ends[count] } else { 64 }
  digits_run_out(text, at, newlines, 64, stride, end)
  newline_is_next(text, at + stride, at + end)
  newlines_are_apart(text, at, newlines, 64, count)
  words_are_lines(text, at, newlines, 64, words, count)
}

// Otherwise the lines that end before the first misfit are taken.
proof fn window_stops(text: [u8], at: Int, newlines: u64, limit: Int, fitting: u64, words: [u64]) {
  require is_window(text, at, newlines, limit),
    are_gathered(words, text[at - 8..at + 64], newlines, 32)
  require every k in 0..64 { has_bit(fitting, k) == (has_bit(newlines, k) and k < limit) }

  spec (count, end) = (fitting.count_ones() - 1, at + fitting.bit_width() - 1)
  claim 0 <= count <= 32 and gives_lines(text, at, end, words[..count])
  claim at <= end and next_line(text, end) == end + 1

  ends = positions(newlines)
  bit_lists.low_bits_come_first(newlines, fitting, limit)
  prove ends.size > 0 and ends[0] == masks.first_set_bit(newlines)
  prove count >= 0
  bit_lists.none_between(newlines, count)
  prove has_bit(newlines, ends[count])
  bit_lists.width_follows_the_last(fitting, ends[count])
  newline_is_next(text, end, end)
  newlines_are_apart(text, at, newlines, limit, count)
  words_are_lines(text, at, newlines, limit, words, count)
}
