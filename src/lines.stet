// Reads a vector's worth of lines at a time, if they hold up to eight digits and nothing else.
//
// Each line gets a lane of four or eight bytes, with its digits at the end and zeros before them.
// Multiplications then join neighbors: digits into pairs, pairs into fours, and fours into eight.
part proofs/lines, proofs/mixed_lines

import masks
import ./bit_lists { positions }
import ./line_model { digit_at, is_bare, spells, timings_in }
import ./timings { Timing }

// A reader stops when there's less than this much text left, or less room for timings.
pub const text_margin = 128
pub const room_margin = 48

// A place in the text, which is the start of a line, and how many timings have been stored.
pub data Cursor { at: Size, count: Size }

pub spec fn narrowed(timings: [Int]) -> [Int] {
  timings.map(timing => min(timing, u32.max_value()))
}

// A timing is *large* if narrowing makes it the largest u32.
pub spec fn large_among(timings: [Int]) -> [Int] {
  timings.filter(timing => timing >= u32.max_value())
}

// The text is whole lines that `parse_line` accepts. `found` is their timings, narrowed, and
// `large` is the large ones as written.
pub spec fn has_read(text: [u8], found: [Int], large: [Int]) -> Bool {
  opaque

  spells(text, timings_in(text))
    and found == narrowed(timings_in(text))
    and large == large_among(timings_in(text))
}

// A reader has added the timings of the lines that it passed over, and has kept the earlier ones.
pub spec fn Cursor.follows(
  self,
  from: Cursor,
  text: [u8],
  before: [u32],
  out: [u32],
  large_before: [Int],
  large: [Int],
) -> Bool {
  from.at <= @at <= text.size
    and from.count <= @count <= out.size == before.size
    and out[..from.count] == before[..from.count]
    and large_before.is_prefix_of(large)
    and has_read(text[from.at..@at], out[from.count..@count], large[large_before.size..])
}

type Digits = Int where 1 <= it <= 8

// An *irregular* line, such as a spike, doesn't fit the lanes, and is read by itself. A reader
// gives up once they come more often than one in this many lines, since a slower reader that
// expects them is then quicker.
const uniform_irregular_one_in = 32
const mixed_irregular_one_in = 12
const irregular_lines_in_a_row = 4

type Row = [u8; 64]

// Where everything is in a row whose lines all have the same number of digits.
data Layout {
  digits: Digits,
  lines: Size,
  least: Row,   // The least that each byte can be, which is '0' or a newline,
  spread: Row,  // and how much more.
  order: Row,   // The byte that the shuffle takes for each place in the lanes.
  lines_before: Row,
}

const layouts: List<Layout> = List.filled_by(8, at => Layout.of(at + 1))

fn Layout.of(digits: Digits) -> Layout {
  line_size = digits + 1
  lines = 64 / max(line_size, lane_size(digits))
  var least = [u8(0); 64], spread = [u8(255); 64], lines_before = [u8(0); 64]
  var order = [u8(digits); 64]  // A newline, less the least that it can be, gives a zero.
  for line in 0..lines {
    for column in 0..line_size {
      at = line * line_size + column
      lines_before[at] = u8(line)
      (least[at], spread[at]) = if column < digits { ('0', 9) } else { ('\n', 0) }
      if column < digits {
        order[(line + 1) * lane_size(digits) - digits + column] = u8(at)
      }
    }
  }

  Layout { digits, lines, least, spread, order, lines_before }
}

fn lane_size(digits: Digits) -> Int {
  if digits <= 4 { 4 } else { 8 }
}

// Reads lines until the text or the room runs out, or until they no longer suit vectors.
pub fn read(text: [u8], edit out: [u32], edit large: List<Timing>, from: Cursor) -> Cursor {
  require from.at <= text.size, from.count <= out.size
  require from.at == 0 or text[from.at - 1] == '\n'

  claim result.follows(from, text, old out, out, old large, large)

  if from.at + text_margin > text.size { return from }

  usual = Digits.of(leading_digit_count(text, from.at)) else return from
  cursor = read_uniform(text, edit out, edit large, from, usual)
  if cursor.at <= 8 or cursor.count + room_margin > out.size { return cursor }

  spec (between, large_between) = (out, large)
  end = read_mixed(text, edit out, edit large, cursor)
  proof cursors_follow(
    text,
    from,
    cursor,
    end,
    old out,
    between,
    out,
    old large,
    large_between,
    large,
  )
  end
}

// Reads lines for as long as nearly all of them have this many digits.
simd fn read_uniform(
  text: [u8],
  edit out: [u32],
  edit large: List<Timing>,
  from: Cursor,
  digits: Digits,
) -> Cursor {
  proved require from.at <= text.size and from.count <= out.size

  claim result.follows(from, text, old out, out, old large, large)

  if digits <= 4 {
    read_uniform_lanes<16>(text, edit out, edit large, from, digits)
  } else {
    read_uniform_lanes<8>(text, edit out, edit large, from, digits)
  }
}

inline fn read_uniform_lanes<lanes>(
  text: [u8],
  edit out: [u32],
  edit large: List<Timing>,
  from: Cursor,
  digits: Digits,
) -> Cursor {
  proved require from.at <= text.size and from.count <= out.size
  proved require lanes * lane_size(digits) == 64

  claim result.follows(from, text, old out, out, old large, large)

  layout = layouts[digits - 1]
  proof layout_is_right(digits)
  (least, spread, order, lines) = (layout.least, layout.spread, layout.order, layout.lines)
  var at = from.at, count = from.count, due: Size = 0
  while at + text_margin <= text.size and count + room_margin <= out.size {
    invariant Cursor { at, count }.follows(from, text, old out, out, old large, large)

    spec (earlier, kept) = (out[from.count..count], large[old large.size..])
    text.prefetch(at + 512)
    var row = [u8(0); 64]
    for k in 0..64 { row[k] = text[at + k] -% least[k] }
    shuffled = shuffle(row, order)
    store_numbers<lanes>(shuffled, edit out, count)
    misfits = masks.bitmask_x64(k => row[k] > spread[k])
    spec fit = if misfits == 0 {
      layout.lines
    } else {
      layout.lines_before[masks.first_set_bit(misfits)]
    }

    spec end = at + fit * (digits + 1)
    proof {
      uniform_window(text, at, layout, row, shuffled, misfits, out[count..count + lanes])
      reading_goes_on(text, from.at, at, end, earlier, out[count..count + fit], kept, [])
    }

    if misfits == 0 {
      at += lines * (digits + 1)
      count += lines
      continue
    }

    fitting = layout.lines_before[masks.first_set_bit(misfits)]
    at += fitting * (digits + 1)
    count += fitting
    if is_too_often(edit due, count, uniform_irregular_one_in) { break }

    (timing, size) = irregular_line(text, at, edit large) else break
    spec so_far = out[from.count..count]
    proof reading_goes_on(
      text,
      from.at,
      at,
      at + size,
      so_far,
      [timing],
      kept,
      large[old large.size + kept.size..],
    )
    out[count] = timing
    at += size
    count += 1
  }

  Cursor { at, count }
}

// A window of 64 bytes has all of any line of up to eight digits that follows a newline in its
// first 55. A fixed stride means that a window needn't wait for the one before it.
const stride = 55
const max_words = 256

// Reads lines of different lengths, at about a quarter of the speed. It first gathers the eight
// bytes before each newline as a word, and then converts the words together.
simd fn read_mixed(text: [u8], edit out: [u32], edit large: List<Timing>, from: Cursor) -> Cursor {
  require from.at > 8
  proved require from.at <= text.size and from.count <= out.size and text[from.at - 1] == '\n'

  claim result.follows(from, text, old out, out, old large, large)

  var words = [u64(0); max_words + 32]
  var at: Size = from.at - 1, count = from.count, due: Size = 0, most_lines = 0
  while at + text_margin <= text.size and count + room_margin <= out.size {
    // A newline is always close ahead, so a window never starts in a line that's too long.
    invariant from.at - 1 <= at and is_near_newline(text, at)
    invariant from.count <= count <= out.size and out[..from.count] == (old out)[..from.count]

    // `at` may be inside the last line that was read.
    invariant has_read(
      text[from.at..next_line(text, at)],
      out[from.count..count],
      large[old large.size..],
    )

    spec (start, earlier) = (next_line(text, at), out[from.count..count])
    spec kept = large[old large.size..]
    wanted = min(max_words, out.size - room_margin - count + 1)
    (found, is_at_irregular_line) = gather_lines(text, edit at, wanted, edit words, edit most_lines)
    store_words(words, found, edit out, count)
    proof reading_goes_on(
      text,
      from.at,
      start,
      next_line(text, at),
      earlier,
      out[count..count + found],
      kept,
      [],
    )
    count += found
    if not is_at_irregular_line { continue }
    if is_too_often(edit due, count, mixed_irregular_one_in) { break }

    (timing, size) = irregular_line(text, at + 1, edit large) else break
    spec so_far = out[from.count..count]
    proof reading_goes_on(
      text,
      from.at,
      at + 1,
      at + 1 + size,
      so_far,
      [timing],
      kept,
      large[old large.size + kept.size..],
    )
    out[count] = timing
    at += size
    count += 1
  }

  // The next newline ends the last line that was read.
  proof unfold next_line(text, at)
  Cursor { at: at + text[at..].find_or_end('\n') + 1, count }
}

// Gathers a word for each line, until it has about as many as are wanted. Returns how many, and
// whether it stopped at the newline before an irregular line.
inline fn gather_lines(
  text: [u8],
  edit at: Size,
  wanted: Int,
  edit words: [u64; max_words + 32],
  edit most_lines: Int,
) -> (Size, Bool) {
  proved require at >= 8 and is_near_newline(text, at) and 0 < wanted <= max_words

  spec start = next_line(text, old at)
  claim result.0 < wanted + 32 and at >= old at and is_near_newline(text, at)
  claim start <= next_line(text, at)
    and are_words_of(text[start..next_line(text, at)], words[..result.0])
  claim if result.1 { next_line(text, at) == at + 1 }

  var found: Size = 0
  while found < wanted and at + text_margin <= text.size {
    // A window adds at most 32 words, which is why `words` has that much spare room.
    invariant found < wanted + 32 and at >= old at and is_near_newline(text, at)

    // There's a word for each line so far.
    invariant start <= next_line(text, at)
      and are_words_of(text[start..next_line(text, at)], words[..found])

    spec (middle, earlier) = (next_line(text, at), words[..found])
    (lines, step, is_irregular) =
      gather_window(text, at, edit words[found..found + 32], edit most_lines)
    proof words_go_on(
      text,
      start,
      middle,
      next_line(text, at + step),
      earlier,
      words[found..found + lines],
    )
    found += lines
    at += step
    if is_irregular { return (found, true) }
  }

  (found, false)
}

// Returns how many lines the window gave, how far to move on, and whether an irregular line stopped
// it.
inline fn gather_window(
  text: [u8],
  at: Size,
  edit words: [u64],
  edit most_lines: Int,
) -> (Size, Size, Bool) {
  require words.size == 32, at >= 8, at + 64 <= text.size
  proved require is_near_newline(text, at)

  claim result.0 <= 32 and gives_lines(text, at, at + result.1, words[..result.0])
  claim if result.2 { next_line(text, at + result.1) == at + result.1 + 1 }

  newlines = masks.bitmask_x64(k => text[at + k] == '\n')
  digits = masks.bitmask_x64(k => text[at + k].is_digit())
  misfits = misfits_among(newlines, digits)
  in_stride = newlines & ((1 << stride) - 1)
  lines = in_stride.count_ones()
  proof masks_describe(text, at, newlines, digits, misfits)

  // Gathering as many for each window is quicker than a branch that can't be predicted.
  most_lines = max(most_lines, lines)
  gather_words(text[at - 8..at + 64], newlines, most_lines, edit words)
  if misfits == 0 {
    proof window_fits(text, at, newlines, in_stride, words, min(most_lines, 32))
    return (lines, stride, false)
  }

  fitting = timings.bits_before(newlines, misfits)
  gather_words(text[at - 8..at + 64], newlines, 32, edit words)
  proof window_stops(text, at, newlines, masks.first_set_bit(misfits), fitting, words)
  (fitting.count_ones() - 1, fitting.bit_width() - 1, true)
}

// Stores the numbers of the first `count` words, and up to seven more.
inline fn store_words(words: [u64], count: Size, edit out: [u32], at: Size) {
  require count <= words.size, at + count <= out.size
  proved require every word in words[..count] { is_digit_word(word) }

  claim out[..at] == (old out)[..at]
  claim out[at..at + count] == words[..count].map(word => word_number(word))

  for group in 0..(count + 7) / 8 {
    start = 8 * group
    row = digits_in(words[start..start + 8])
    store_numbers<8>(row, edit out, at + start)
  }
}

// Stores the word before each newline but the first, for at least `count` of them. The text starts
// eight bytes before the window.
inline fn gather_words(text: [u8], newlines: u64, count: Int, edit words: [u64]) {
  require text.size == 72, words.size == 32

  claim are_gathered(words, text, newlines, min(count, 32))

  spec all = positions(newlines)
  var ends = newlines
  for group in 0..8 {
    invariant positions(ends) == all[min(4 * group, all.size)..]

    start = 4 * group
    if start >= count { break }
    for k in 0..4 {
      invariant positions(ends) == all[min(start + k, all.size)..]
      invariant are_gathered(words, text, newlines, start + k)

      ends = masks.clear_first_set_bit(ends)
      proof bit_lists.clearing_drops_the_first(ends, all, start + k + 1)
      words[start + k] = text.load_le64(masks.first_set_bit(ends))
    }
  }
}

// Marks each byte that isn't a digit or a newline, that ends a blank line, or that starts nine
// digits.
inline fn misfits_among(newlines: u64, digits: u64) -> u64 {
  claim are_misfits(result, newlines, digits)

  twos = digits & (digits >> 1)
  fours = twos & (twos >> 2)
  nines = fours & (fours >> 4) & (digits >> 8)
  ~(newlines | digits) | (newlines & (newlines <<% 1)) | nines
}

// Gives each word a lane with just its own line's digits.
inline fn digits_in(words: [u64]) -> Row {
  require words.size == 8

  claim every lane in 0..8 {
    every power in 0..8 {
      lane_digit(result, 8, lane, power) == word_digit(words[lane], power)
    }
  }

  var own = [u64(0); 8], row = [u8(0); 64]
  for k in 0..8 { own[k] = own_digits(words[k]) }
  for k in 0..64 {
    invariant every j in 0..k { row[j] == byte_of(own[j / 8], 7 - j % 8) }

    row[k] = u8.wrap(own[k / 8] >> (56 - k % 8 * 8))
  }

  row
}

// Of digits and newlines, only a newline lacks bit 4, and with the bytes swapped, a word's own line
// is all that's below the lowest one.
inline fn own_digits(word: u64) -> u64 {
  swapped = word.swap_bytes()
  newlines = (~swapped >> 4) & 0x0101_0101_0101_0101
  swapped & (newlines -% 1) & ~newlines & 0x0f0f_0f0f_0f0f_0f0f
}

inline fn shuffle(row: Row, order: Row) -> Row {
  claim every k in 0..64 { result[k] == row[Int(order[k] & 63)] }

  var shuffled = [u8(0); 64]
  for k in 0..64 { shuffled[k] = row[Int(order[k] & 63)] }
  shuffled
}

// Counts an irregular line. `due` is the count of lines at which those so far will have been made
// up for.
inline fn is_too_often(edit due: Size, count: Size, one_in: Size) -> Bool {
  due = max(due, count) + one_in
  due > count + irregular_lines_in_a_row * one_in
}

// Reads a line of 1 to 16 digits, and returns its timing and its size.
inline fn irregular_line(text: [u8], at: Size, edit large: List<Timing>) -> (u32, Size)? {
  require at + 17 <= text.size

  claim if result is some((timing, size)) {
    2 <= size <= 17
      and (old large).is_prefix_of(large)
      and has_read(text[at..at + size], [timing], large[old large.size..])
  } else {
    large == old large
  }

  digits = leading_digit_count(text, at)
  if digits == 0 or text[at + digits] != '\n' { return none }
  proof bare_line_is_read(text, at, at + digits)
  (narrow(timings.bare_number(text, at, digits), edit large), digits + 1)
}

// A sieve caps a timing that doesn't fit just as it does the largest that fits. Only the uncapped
// mean needs the rest of its bits, so it's kept in `large` for that.
pub inline fn narrow(timing: Timing, edit large: List<Timing>) -> u32 {
  claim result == min(timing, u32.max_value()) and large == old large + large_among([timing])

  if timing < u32.max_value() { return u32(timing) }

  large.push(timing)
  u32.max_value()
}

inline fn leading_digit_count(text: [u8], at: Size) -> Int {
  require at + 16 <= text.size

  claim 0 <= result <= 16 and every k in 0..result { text[at + k].is_digit() }

  (~masks.bitmask_x16(k => text[at + k].is_digit())).trailing_zeros()
}

const tens_and_ones: [i8; 64] = alternating(10, 1)

fn alternating(even: i8, odd: i8) -> [i8; 64] {
  var row = [even; 64]
  for k in 1..64 by 2 { row[k] = odd }
  row
}

// The digit that's worth 10 to this power, in a row whose lanes have `size` bytes.
spec fn lane_digit(row: Row, size: Int, lane: Int, power: Int) -> Int {
  if power < size and row.get((lane + 1) * size - 1 - power) is some(digit) { digit } else { 0 }
}

spec fn is_digit_lane(row: Row, size: Int, lane: Int) -> Bool {
  every power in 0..8 { lane_digit(row, size, lane, power) <= 9 }
}

spec fn are_numbers_in(numbers: [u32], row: Row, size: Int) -> Bool {
  every lane, number in numbers {
    if is_digit_lane(row, size, lane) {
      number == line_model.number_of(power => lane_digit(row, size, lane, power))
    }
  }
}

// Stores the number that each lane's digits spell. A lane that has other bytes gets any number.
inline fn store_numbers<lanes>(digits: Row, edit out: [u32], at: Size) {
  require at + lanes <= out.size

  claim out[..at] == (old out)[..at] and are_numbers_in(out[at..at + lanes], digits, 64 / lanes)

  fours = join_fours(digits)
  if lanes == 16 {
    for k in 0..16 { out[at + k] = u32.wrap(fours[k]) }
  } else {
    var packed = [i16(0); 16]
    for k in 0..16 { packed[k] = i16.wrap(fours[k]) }
    for k in 0..8 {
      out[at + k] = u32.wrap(i32(packed[2 * k]) * 10_000 + i32(packed[2 * k + 1]))
    }
  }
}

inline fn join_fours(digits: Row) -> [i32; 16] {
  claim every k in 0..16 {
    (a, b, c, d) = (digits[4 * k], digits[4 * k + 1], digits[4 * k + 2], digits[4 * k + 3])
    if a <= 9 and b <= 9 and c <= 9 and d <= 9 {
      result[k] == 1000 * Int(a) + 100 * Int(b) + 10 * Int(c) + d
    }
  }

  // The clamp changes nothing, but it's what makes this one instruction on x86-64.
  var pairs = [i16(0); 32], fours = [i32(0); 16]
  for k in 0..32 {
    tens = i32(digits[2 * k]) * i32(tens_and_ones[2 * k])
    ones = i32(digits[2 * k + 1]) * i32(tens_and_ones[2 * k + 1])
    pairs[k] = i16((tens + ones).clamp(-32_768, 32_767))
  }

  for k in 0..16 { fours[k] = i32(pairs[2 * k]) * 100 + i32(pairs[2 * k + 1]) }
  fours
}
