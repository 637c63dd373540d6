// Reads a vector's worth of lines at a time, if they hold up to eight digits and nothing else.
//
// Each line gets a lane of four or eight bytes, with its digits at the end and zeros before them.
// Multiplications then join neighbors: digits into pairs, pairs into fours, and fours into eight.
part proofs/lines, proofs/mixed_lines

import masks
import ./bit_lists { positions }
import ./line_model { digit_at, is_bare, spells, timings_in }
import ./narrowing { Batch, batch_size }
import ./timings

// A reader stops when there's less than this much text left.
pub const text_margin = 128

// The text is whole lines that `parse_line` accepts.
pub spec fn are_lines(text: [u8]) -> Bool {
  opaque

  spells(text, timings_in(text))
}

// A reader has added the timings of these lines to its batch, each once and in order.
pub spec fn has_read(lines: [u8], before: Batch, after: Batch) -> Bool {
  are_lines(lines)
    and after.has_gained(before, timings_in(lines))
    and after.dropped == before.dropped
}

type Digits = Int where 1 <= it <= 8

// An *irregular* line, such as a spike, doesn't fit the lanes, and is read by itself. A reader
// gives up once they come more often than one in this many lines, since a slower reader that
// expects them is then quicker.
const uniform_irregular_one_in = 32
const mixed_irregular_one_in = 12
const irregular_lines_in_a_row = 4

type Row = [u8; 64]

// Where everything is in a row whose lines all have the same number of digits.
data Layout {
  digits: Digits,
  lines: Size,
  least: Row,   // The least that each byte can be, which is '0' or a newline,
  spread: Row,  // and how much more.
  order: Row,   // The byte that the shuffle takes for each place in the lanes.
  lines_before: Row,
}

const layouts: List<Layout> = List.filled_by(8, at => Layout.of(at + 1))

fn Layout.of(digits: Digits) -> Layout {
  line_size = digits + 1
  lines = 64 / max(line_size, lane_size(digits))
  var least = [u8(0); 64], spread = [u8(255); 64], lines_before = [u8(0); 64]
  var order = [u8(digits); 64]  // A newline, less the least that it can be, gives a zero.
  for line in 0..lines {
    for column in 0..line_size {
      at = line * line_size + column
      lines_before[at] = u8(line)
      (least[at], spread[at]) = if column < digits { ('0', 9) } else { ('\n', 0) }
      if column < digits {
        order[(line + 1) * lane_size(digits) - digits + column] = u8(at)
      }
    }
  }

  Layout { digits, lines, least, spread, order, lines_before }
}

fn lane_size(digits: Digits) -> Int {
  if digits <= 4 { 4 } else { 8 }
}

// Reads lines until the text runs out or the batch is full, or until they no longer suit vectors.
// Like the readers below, it starts at a line, and returns where the next one starts.
pub fn read(text: [u8], from: Size, edit batch: Batch) -> Size {
  require from <= text.size, from == 0 or text[from - 1] == '\n'

  claim from <= result <= text.size and has_read(text[from..result], old batch, batch)

  if from + text_margin > text.size { return from }

  usual = Digits.of(leading_digit_count(text, from)) else return from
  at = read_uniform(text, from, edit batch, usual)
  if at <= 8 or batch.size > batch_size { return at }

  end = read_mixed(text, at, edit batch)
  proof lines_join(text, from, at, end)
  end
}

// Reads lines for as long as nearly all of them have this many digits.
simd fn read_uniform(text: [u8], from: Size, edit batch: Batch, digits: Digits) -> Size {
  proved require from <= text.size

  claim from <= result <= text.size and has_read(text[from..result], old batch, batch)

  if digits <= 4 {
    read_uniform_lanes<16>(text, from, edit batch, digits)
  } else {
    read_uniform_lanes<8>(text, from, edit batch, digits)
  }
}

inline fn read_uniform_lanes<lanes>(
  text: [u8],
  from: Size,
  edit batch: Batch,
  digits: Digits,
) -> Size {
  proved require from <= text.size and lanes * lane_size(digits) == 64

  claim from <= result <= text.size and has_read(text[from..result], old batch, batch)

  layout = layouts[digits - 1]
  proof layout_is_right(digits)
  (least, spread, order, lines) = (layout.least, layout.spread, layout.order, layout.lines)
  var at = from, due: Size = 0
  while at + text_margin <= text.size and batch.size <= batch_size {
    invariant from <= at <= text.size and has_read(text[from..at], old batch, batch)

    text.prefetch(at + 512)
    var row = [u8(0); 64]
    for k in 0..64 { row[k] = text[at + k] -% least[k] }
    shuffled = shuffle(row, order)
    numbers = numbers_in<lanes>(shuffled)
    misfits = masks.bitmask_x64(k => row[k] > spread[k])
    proof {
      uniform_window(text, at, layout, row, shuffled, misfits, numbers)
      lines_join(text, from, at, at + layout.fitting_lines(misfits) * (digits + 1))
    }

    if misfits == 0 {
      batch.add_row(numbers, lines)
      at += lines * (digits + 1)
      continue
    }

    fitting = layout.lines_before[masks.first_set_bit(misfits)]
    batch.add_row(numbers, fitting)
    at += fitting * (digits + 1)
    if is_too_often(edit due, batch.size, uniform_irregular_one_in) { break }

    end = read_irregular_line(text, at, edit batch) else break
    proof lines_join(text, from, at, end)
    at = end
  }

  at
}

// A window of 64 bytes has all of any line of up to eight digits that follows a newline in its
// first 55. A fixed stride means that a window needn't wait for the one before it.
const stride = 55
const max_words = 256

// Reads lines of different lengths, at about a quarter of the speed. It first gathers the eight
// bytes before each newline as a word, and then converts the words together.
simd fn read_mixed(text: [u8], from: Size, edit batch: Batch) -> Size {
  require from > 8
  proved require from <= text.size and text[from - 1] == '\n'

  claim from <= result <= text.size and has_read(text[from..result], old batch, batch)

  var words = [u64(0); max_words + 32]
  var at: Size = from - 1, due: Size = 0, most_lines = 0
  while at + text_margin <= text.size and batch.size <= batch_size {
    // A newline is always close ahead, so a window never starts in a line that's too long.
    invariant from - 1 <= at and is_near_newline(text, at)

    // `at` may be inside the last line that was read.
    invariant has_read(text[from..next_line(text, at)], old batch, batch)

    spec start = next_line(text, at)
    wanted = min(max_words, batch_size - batch.size + 1)
    (found, is_at_irregular_line) = gather_lines(text, edit at, wanted, edit words, edit most_lines)
    add_words(words, found, edit batch)
    proof lines_join(text, from, start, next_line(text, at))
    if not is_at_irregular_line { continue }
    if is_too_often(edit due, batch.size, mixed_irregular_one_in) { break }

    end = read_irregular_line(text, at + 1, edit batch) else break
    proof lines_join(text, from, at + 1, end)
    at = end - 1
  }

  // The next newline ends the last line that was read.
  proof unfold next_line(text, at)
  at + text[at..].find_or_end('\n') + 1
}

// Gathers a word for each line, until it has about as many as are wanted. Returns how many, and
// whether it stopped at the newline before an irregular line.
inline fn gather_lines(
  text: [u8],
  edit at: Size,
  wanted: Int,
  edit words: [u64; max_words + 32],
  edit most_lines: Int,
) -> (Size, Bool) {
  proved require at >= 8 and is_near_newline(text, at) and 0 < wanted <= max_words

  spec start = next_line(text, old at)
  claim result.0 < wanted + 32 and at >= old at and is_near_newline(text, at)
  claim start <= next_line(text, at)
    and are_words_of(text[start..next_line(text, at)], words[..result.0])
  claim if result.1 { next_line(text, at) == at + 1 }

  var found: Size = 0
  while found < wanted and at + text_margin <= text.size {
    // A window adds at most 32 words, which is why `words` has that much spare room.
    invariant found < wanted + 32 and at >= old at and is_near_newline(text, at)

    // There's a word for each line so far.
    invariant start <= next_line(text, at)
      and are_words_of(text[start..next_line(text, at)], words[..found])

    spec (middle, earlier) = (next_line(text, at), words[..found])
    (lines, step, is_irregular) =
      gather_window(text, at, edit words[found..found + 32], edit most_lines)
    proof words_go_on(
      text,
      start,
      middle,
      next_line(text, at + step),
      earlier,
      words[found..found + lines],
    )
    found += lines
    at += step
    if is_irregular { return (found, true) }
  }

  (found, false)
}

// Returns how many lines the window gave, how far to move on, and whether an irregular line stopped
// it.
inline fn gather_window(
  text: [u8],
  at: Size,
  edit words: [u64],
  edit most_lines: Int,
) -> (Size, Size, Bool) {
  require words.size == 32, at >= 8, at + 64 <= text.size
  proved require is_near_newline(text, at)

  claim result.0 <= 32 and gives_lines(text, at, at + result.1, words[..result.0])
  claim if result.2 { next_line(text, at + result.1) == at + result.1 + 1 }

  newlines = masks.bitmask_x64(k => text[at + k] == '\n')
  digits = masks.bitmask_x64(k => text[at + k].is_digit())
  misfits = misfits_among(newlines, digits)
  in_stride = newlines & ((1 << stride) - 1)
  lines = in_stride.count_ones()
  proof masks_describe(text, at, newlines, digits, misfits)

  // Gathering as many for each window is quicker than a branch that can't be predicted.
  most_lines = max(most_lines, lines)
  gather_words(text[at - 8..at + 64], newlines, most_lines, edit words)
  if misfits == 0 {
    proof window_fits(text, at, newlines, in_stride, words, min(most_lines, 32))
    return (lines, stride, false)
  }

  fitting = timings.bits_before(newlines, misfits)
  gather_words(text[at - 8..at + 64], newlines, 32, edit words)
  proof window_stops(text, at, newlines, masks.first_set_bit(misfits), fitting, words)
  (fitting.count_ones() - 1, fitting.bit_width() - 1, true)
}

// Adds the numbers of the first `count` words, and loads up to seven more.
inline fn add_words(words: [u64], count: Size, edit batch: Batch) {
  require count <= words.size
  proved require every word in words[..count] { is_digit_word(word) }

  claim batch.has_gained(old batch, words[..count].map(word => word_number(word)))
  claim batch.dropped == old batch.dropped

  // Only the last row can be short, and giving the others a fixed count makes their loop quicker.
  full = count - count % 8
  for group in 0..count / 8 {
    invariant batch.written == old batch.written + words[..8 * group].map(word => word_number(word))

    batch.add_row(numbers_in<8>(digits_in(words[8 * group..8 * group + 8])), 8)
  }

  if full < count {
    batch.add_row(numbers_in<8>(digits_in(words[full..full + 8])), count - full)
  }
}

// Stores the word before each newline but the first, for at least `count` of them. The text starts
// eight bytes before the window.
inline fn gather_words(text: [u8], newlines: u64, count: Int, edit words: [u64]) {
  require text.size == 72, words.size == 32

  claim are_gathered(words, text, newlines, min(count, 32))

  spec all = positions(newlines)
  var ends = newlines
  for group in 0..8 {
    invariant positions(ends) == all[min(4 * group, all.size)..]

    start = 4 * group
    if start >= count { break }
    for k in 0..4 {
      invariant positions(ends) == all[min(start + k, all.size)..]
      invariant are_gathered(words, text, newlines, start + k)

      ends = masks.clear_first_set_bit(ends)
      proof bit_lists.clearing_drops_the_first(ends, all, start + k + 1)
      words[start + k] = text.load_le64(masks.first_set_bit(ends))
    }
  }
}

// Marks each byte that isn't a digit or a newline, that ends a blank line, or that starts nine
// digits.
inline fn misfits_among(newlines: u64, digits: u64) -> u64 {
  claim are_misfits(result, newlines, digits)

  twos = digits & (digits >> 1)
  fours = twos & (twos >> 2)
  nines = fours & (fours >> 4) & (digits >> 8)
  ~(newlines | digits) | (newlines & (newlines <<% 1)) | nines
}

// Gives each word a lane with just its own line's digits.
inline fn digits_in(words: [u64]) -> Row {
  require words.size == 8

  claim every lane in 0..8 {
    every power in 0..8 {
      lane_digit(result, 8, lane, power) == word_digit(words[lane], power)
    }
  }

  var own = [u64(0); 8], row = [u8(0); 64]
  for k in 0..8 { own[k] = own_digits(words[k]) }
  for k in 0..64 {
    invariant every j in 0..k { row[j] == byte_of(own[j / 8], 7 - j % 8) }

    row[k] = u8.wrap(own[k / 8] >> (56 - k % 8 * 8))
  }

  row
}

// Of digits and newlines, only a newline lacks bit 4, and with the bytes swapped, a word's own line
// is all that's below the lowest one.
inline fn own_digits(word: u64) -> u64 {
  swapped = word.swap_bytes()
  newlines = (~swapped >> 4) & 0x0101_0101_0101_0101
  swapped & (newlines -% 1) & ~newlines & 0x0f0f_0f0f_0f0f_0f0f
}

inline fn shuffle(row: Row, order: Row) -> Row {
  claim every k in 0..64 { result[k] == row[Int(order[k] & 63)] }

  var shuffled = [u8(0); 64]
  for k in 0..64 { shuffled[k] = row[Int(order[k] & 63)] }
  shuffled
}

// Counts an irregular line. `due` is the count of lines at which those so far will have been made
// up for.
inline fn is_too_often(edit due: Size, count: Size, one_in: Size) -> Bool {
  due = max(due, count) + one_in
  due > count + irregular_lines_in_a_row * one_in
}

// Reads a line of 1 to 16 digits, and returns where the next one starts.
inline fn read_irregular_line(text: [u8], at: Size, edit batch: Batch) -> Size? {
  require at + 17 <= text.size

  claim if result is some(end) {
    at + 2 <= end <= at + 17 and text[end - 1] == '\n' and has_read(text[at..end], old batch, batch)
  } else {
    identical(batch, old batch)
  }

  digits = leading_digit_count(text, at)
  if digits == 0 or text[at + digits] != '\n' { return none }
  proof bare_line_is_read(text, at, at + digits)
  batch.push(timings.bare_number(text, at, digits))
  at + digits + 1
}

inline fn leading_digit_count(text: [u8], at: Size) -> Int {
  require at + 16 <= text.size

  claim 0 <= result <= 16 and every k in 0..result { text[at + k].is_digit() }

  (~masks.bitmask_x16(k => text[at + k].is_digit())).trailing_zeros()
}

const tens_and_ones: [i8; 64] = alternating(10, 1)

fn alternating(even: i8, odd: i8) -> [i8; 64] {
  var row = [even; 64]
  for k in 1..64 by 2 { row[k] = odd }
  row
}

// The digit that's worth 10 to this power, in a row whose lanes have `size` bytes.
spec fn lane_digit(row: Row, size: Int, lane: Int, power: Int) -> Int {
  if power < size and row.get((lane + 1) * size - 1 - power) is some(digit) { digit } else { 0 }
}

spec fn is_digit_lane(row: Row, size: Int, lane: Int) -> Bool {
  every power in 0..8 { lane_digit(row, size, lane, power) <= 9 }
}

spec fn are_numbers_in(numbers: [u32], row: Row, size: Int) -> Bool {
  every lane, number in numbers {
    if is_digit_lane(row, size, lane) {
      number == line_model.number_of(power => lane_digit(row, size, lane, power))
    }
  }
}

// The number that each lane's digits spell. A lane that has other bytes gets any number.
inline fn numbers_in<lanes>(digits: Row) -> [u32; lanes] {
  proved require lanes == 8 or lanes == 16

  claim are_numbers_in(result, digits, 64 / lanes)

  fours = join_fours(digits)
  var numbers = [u32(0); lanes]
  if lanes == 16 {
    for k in 0..lanes { numbers[k] = u32.wrap(fours[k]) }
  } else {
    var packed = [i16(0); 16]
    for k in 0..16 { packed[k] = i16.wrap(fours[k]) }
    for k in 0..8 {
      numbers[k] = u32.wrap(i32(packed[2 * k]) * 10_000 + i32(packed[2 * k + 1]))
    }
  }

  numbers
}

inline fn join_fours(digits: Row) -> [i32; 16] {
  claim every k in 0..16 {
    (a, b, c, d) = (digits[4 * k], digits[4 * k + 1], digits[4 * k + 2], digits[4 * k + 3])
    if a <= 9 and b <= 9 and c <= 9 and d <= 9 {
      result[k] == 1000 * Int(a) + 100 * Int(b) + 10 * Int(c) + d
    }
  }

  // The clamp changes nothing, but it's what makes this one instruction on x86-64.
  var pairs = [i16(0); 32], fours = [i32(0); 16]
  for k in 0..32 {
    tens = i32(digits[2 * k]) * i32(tens_and_ones[2 * k])
    ones = i32(digits[2 * k + 1]) * i32(tens_and_ones[2 * k + 1])
    pairs[k] = i16((tens + ones).clamp(-32_768, 32_767))
  }

  for k in 0..16 { fours[k] = i32(pairs[2 * k]) * 100 + i32(pairs[2 * k + 1]) }
  fours
}
