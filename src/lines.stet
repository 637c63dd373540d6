// Reads a vector's worth of lines at a time, if they hold up to eight digits and nothing else.
//
// A shuffle gives each line a lane of four or eight bytes, with its digits at the end and zeros
// before them. Multiplications then join neighbors: digits into pairs, pairs into fours, and fours
// into eight.
import chip { VectorWidth }
import masks
import cpu/simd
import cpu/simd512
import ./timings { Timing }

// A reader stops when there's less than this much text left, or less room for timings.
pub const text_margin = 128
pub const room_margin = 32

// A place in the text, which is the start of a line, and how many timings have been stored.
pub data Cursor { at: Size, count: Size }

type Digits = Int where 1 <= it <= 8

// An odd line, such as a spike, is read by itself. A reader gives up once they come more often than
// one in this many lines, since a slower reader that expects them is then quicker.
const uniform_odd_one_in = 48
const mixed_odd_one_in = 12
const odd_lines_in_a_row = 4

// Where everything is in a row of `n` bytes, if its lines all have the same number of digits.
data Layout<n> {
  lines: Size,
  least: [u8; n],   // The least that each byte can be, which is '0' or a newline,
  spread: [u8; n],  // and how much more.
  order: [u8; n],   // The byte that the shuffle takes for each place in the lanes.
  lines_before: [u8; n],
}

const wide_layouts: List<Layout<64>> = List.filled_by(8, at => layout_of<64>(at + 1))
const narrow_layouts: List<Layout<16>> = List.filled_by(8, at => layout_of<16>(at + 1))

fn layout_of<n>(digits: Digits) -> Layout<n> {
  (line_size, lane_size) = (digits + 1, if digits <= 4 { 4 } else { 8 })
  lines = n / max(line_size, lane_size)
  var least = [u8(0); n], spread = [u8(255); n], lines_before = [u8(0); n]
  var order = [u8(digits); n]  // A newline, less the least that it can be, gives a zero.
  for line in 0..lines {
    for column in 0..line_size {
      at = line * line_size + column
      lines_before[at] = u8(line)
      (least[at], spread[at]) = if column < digits { ('0', 9) } else { ('\n', 0) }
      if column < digits { order[(line + 1) * lane_size - digits + column] = u8(at) }
    }
  }

  Layout { lines, least, spread, order, lines_before }
}

// Reads lines until the text or the room runs out, or until they no longer suit vectors.
pub fn read(text: [u8], edit out: [u32], from: Cursor, width: VectorWidth) -> Cursor {
  usual = digits_at(text, from) else return from
  if width is not :bytes64 { return read_uniform_narrow(text, edit out, from, usual) }

  cursor = read_uniform_wide(text, edit out, from, usual)
  if cursor.count + room_margin > out.size or cursor.at == from.at { return cursor }

  other = digits_at(text, cursor) else return cursor
  read_mixed(text, edit out, cursor, min(usual, other), max(usual, other))
}

inline fn digits_at(text: [u8], cursor: Cursor) -> Digits? {
  if cursor.at + text_margin > text.size { return none }
  Digits.of(leading_digit_count(text, cursor.at))
}

simd fn read_uniform_wide(text: [u8], edit out: [u32], from: Cursor, digits: Digits) -> Cursor {
  layout = wide_layouts[digits - 1]
  if digits <= 4 {
    read_uniform(text, edit out, from, digits, layout, read_wide_row<16>)
  } else {
    read_uniform(text, edit out, from, digits, layout, read_wide_row<8>)
  }
}

// Without AVX-512, a shuffle can't move a byte out of its own 16.
simd fn read_uniform_narrow(text: [u8], edit out: [u32], from: Cursor, digits: Digits) -> Cursor {
  layout = narrow_layouts[digits - 1]
  if digits <= 4 {
    read_uniform(text, edit out, from, digits, layout, read_narrow_row<4>)
  } else {
    read_uniform(text, edit out, from, digits, layout, read_narrow_row<2>)
  }
}

// Reads lines for as long as nearly all of them have this many digits. `read_row` stores a row's
// numbers, and returns a bit for each byte that doesn't fit the layout.
inline fn read_uniform<n>(
  text: [u8],
  edit out: [u32],
  from: Cursor,
  digits: Digits,
  layout: Layout<n>,
  read_row: fn([u8; n], [u8; n], [u8; n], edit [u32]) -> u64,
) -> Cursor {
  (least, spread, order, lines) = (layout.least, layout.spread, layout.order, layout.lines)
  var at = from.at, count = from.count, due: Size = 0
  while at + text_margin <= text.size and count + room_margin <= out.size {
    text.prefetch(at + 512)
    var row = [u8(0); n]
    for k in 0..n { row[k] = text[at + k] -% least[k] }
    misfits = read_row(row, spread, order, edit out[count..count + 16])
    if misfits == 0 {
      at += lines * (digits + 1)
      count += lines
      continue
    }

    fitting = layout.lines_before[masks.first_set_bit(misfits)]
    at += fitting * (digits + 1)
    count += fitting
    if is_too_often(edit due, count, uniform_odd_one_in) { break }

    (timing, size) = odd_line(text, at) else break
    out[count] = timing
    at += size
    count += 1
  }

  Cursor { at, count }
}

inline fn read_wide_row<lanes>(
  row: [u8; 64],
  spread: [u8; 64],
  order: [u8; 64],
  edit out: [u32],
) -> u64 {
  digits = simd512.permute_u8x64(row, order)
  store_numbers<lanes, 32>(simd512.mul_add_pairs_u8x64(digits, wide_tens), edit out)
  masks.bitmask_x64(k => row[k] > spread[k])
}

inline fn read_narrow_row<lanes>(
  row: [u8; 16],
  spread: [u8; 16],
  order: [u8; 16],
  edit out: [u32],
) -> u64 {
  digits = simd.shuffle_u8x16(row, order)
  store_numbers<lanes, 8>(simd.mul_add_pairs_u8x16(digits, narrow_tens), edit out)
  masks.bitmask_x16(k => row[k] > spread[k])
}

// Reads lines of different lengths, at about half the speed. Any that are shorter than `shortest`
// or longer than `longest` only slow it down.
simd fn read_mixed(
  text: [u8],
  edit out: [u32],
  from: Cursor,
  shortest: Digits,
  longest: Digits,
) -> Cursor {
  require from.at > 0

  if longest <= 4 {
    read_mixed_lanes<16>(text, edit out, from, min(16 * (shortest + 1), 63 - longest))
  } else {
    read_mixed_lanes<8>(text, edit out, from, min(8 * (shortest + 1), 63 - longest))
  }
}

// Each pass reads the lines that follow the newlines in the first `stride` of 64 bytes. The stride
// is fixed, so that a pass needn't wait for the one before it to find its last line.
inline fn read_mixed_lanes<lanes>(
  text: [u8],
  edit out: [u32],
  from: Cursor,
  stride: Int,
) -> Cursor {
  require from.at > 0, 16 <= stride < 64

  lane_size = 64 / lanes
  var places = [u8(0); 64], lane_of = [u8(0); 64], next_lane = [u8(0); 64], to_end = [u8(0); 64]
  for k in 0..64 { places[k] = u8(k) }
  for k in 0..64 { lane_of[k] = u8(k / lane_size) }
  for k in 0..64 { next_lane[k] = u8(k / lane_size + 1) }
  for k in 0..64 { to_end[k] = u8(lane_size - k % lane_size) }

  in_stride = (u64(1) << stride) - 1
  var at: Size = from.at - 1, count = from.count, due: Size = 0
  while at + text_margin <= text.size and count + room_margin <= out.size {
    var row = [u8(0); 64], order = [u8(0); 64]
    newlines = masks.bitmask_x64(k => text[at + k] == '\n')
    for k in 0..64 {
      row[k] = if text[at + k] == '\n' { 0 } else { text[at + k] -% '0' }
    }

    // A lane takes the bytes before its line's end, but none before the newline that precedes it.
    ends = simd512.compress_u8x64(places, newlines)
    (before, after) = (simd512.permute_u8x64(ends, lane_of), simd512.permute_u8x64(ends, next_lane))
    for k in 0..64 {
      order[k] = max(after[k].saturating_sub(to_end[k]), before[k])
    }

    digits = simd512.permute_u8x64(row, order)
    store_numbers<lanes, 32>(
      simd512.mul_add_pairs_u8x64(digits, wide_tens),
      edit out[count..count + 16],
    )

    // The subtraction wraps for a blank line, and for one that doesn't end in these bytes.
    misfits =
      masks.bitmask_x64(k => (digits[k] > 9) | (after[k] -% before[k] -% 2 >= u8(lane_size)))
    (fitting, lines) =
      (masks.first_set_bit(misfits) / lane_size, (newlines & in_stride).count_ones())
    if fitting >= lines {
      at += stride
      count += lines
      continue
    }

    at += simd.deposit_bits(u64(1) << fitting, newlines).trailing_zeros()
    count += fitting
    if is_too_often(edit due, count, mixed_odd_one_in) { break }

    (timing, size) = odd_line(text, at + 1) else break
    out[count] = timing
    at += size
    count += 1
  }

  // The next newline ends the last line that was read.
  Cursor { at: at + text[at..].find_or_end('\n') + 1, count }
}

// Counts an odd line. `due` is the count of lines at which those so far will have been made up for.
inline fn is_too_often(edit due: Size, count: Size, one_in: Size) -> Bool {
  due = max(due, count) + one_in
  due > count + odd_lines_in_a_row * one_in
}

// Reads a line of 1 to 16 digits, and returns its timing and its size.
inline fn odd_line(text: [u8], at: Size) -> (u32, Size)? {
  require at + 17 <= text.size

  digits = leading_digit_count(text, at)
  if digits == 0 or text[at + digits] != '\n' { return none }
  (narrow(timings.bare_number(text, at, digits)), digits + 1)
}

// A sieve caps a timing that doesn't fit just as it does the largest that fits.
pub inline fn narrow(timing: Timing) -> u32 { u32.of(timing) else u32.max_value() }

inline fn leading_digit_count(text: [u8], at: Size) -> Int {
  require at + 16 <= text.size

  (~masks.bitmask_x16(k => text[at + k].is_digit())).trailing_zeros()
}

const wide_tens: [i8; 64] = tens_and_ones<64>()
const narrow_tens: [i8; 16] = tens_and_ones<16>()

fn tens_and_ones<n>() -> [i8; n] {
  var row = [i8(1); n]
  for k in 0..n by 2 { row[k] = 10 }
  row
}

// Stores the number that each lane's pairs of digits spell. A lane of other bytes gets any number.
inline fn store_numbers<lanes, n>(pairs: [i16; n], edit out: [u32]) {
  require lanes <= out.size

  var fours = [i32(0); n / 2]
  for k in 0..n / 2 { fours[k] = i32(pairs[2 * k]) * 100 + i32(pairs[2 * k + 1]) }
  if lanes == n / 2 {
    for k in 0..n / 2 { out[k] = u32.wrap(fours[k]) }
  } else {
    var packed = [i16(0); n / 2]
    for k in 0..n / 2 { packed[k] = i16.wrap(fours[k]) }
    for k in 0..n / 4 {
      out[k] = u32.wrap(i32(packed[2 * k]) * 10_000 + i32(packed[2 * k + 1]))
    }
  }
}
