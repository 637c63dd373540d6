// Summarizes a long run as its timings go by, and holds on to only a few of them.
//
// The caps aren't known until the run ends. But given a *core*, a range that lies within the 1st
// and 99th percentiles, a timing near it is sure to be ordinary, and can be added to its block's
// sums at once. The others are *held* until the end. Those of the second half then give the exact
// percentiles, which show whether the core was right. So a bad core never gives a wrong summary.
import masks
import ./caps { Caps }
import ./ranks
import ./runs { Run }
import ./tally { Tally }

pub const block_size = tally.max_block_size
const lanes = 16
const words_per_block = block_size / 64

// About 4% of a late block is held, so that only one word in a hundred has more than this.
const usual_held_per_word = 6

// A bit for each timing in a block.
type BlockBits = [u64; words_per_block]

// The core is below this, so that a sieved timing is below 2^28, and a block's sums fit their
// lanes.
pub const core_limit = 100_000_000

// Both ends are included.
pub data Range { low: u32, high: u32 } where low <= high
pub type Core = Range where it.high < core_limit

// Takes timings as u32s. It only answers if the high cap fits in one, so the caller may pass the
// largest u32 for any timing above that.
pub type Sieve {
  core: Core,
  has_ties: Bool,

  // One item for each block. The sums leave out the timings that it holds.
  sums: List<Int> = [],
  squares: List<u64> = [],
  held_ends: List<Size> = [],

  held: List<u32> = [],  // After the last block's end, it has spare room.

  // The *late* blocks are the last ones, and should cover the second half. They hold every timing
  // outside the core. An earlier block only holds those outside the caps that the core would give.
  is_late: Bool = false,

  // One item for each late block: a bit for each timing, which is set if it's held, and with
  // `has_ties`, how many timings equal each end of the core.
  held_bits: List<BlockBits> = [],
  ties: List<(u16, u16)> = [],
}

// With `has_ties`, a percentile may be an end of the core. Otherwise both have to be beyond it.
pub fn Sieve.new(core: Core, has_ties: Bool) -> Sieve { Sieve { core, has_ties } }

// Makes room for a usual run of this many timings. Lists that grow would leave their old copies
// behind, which about doubles the memory.
pub fn Sieve.reserve(edit self, timing_count: Size) {
  blocks = timing_count / block_size
  @sums.reserve(blocks)
  @squares.reserve(blocks)
  @held_ends.reserve(blocks)
  @held_bits.reserve(blocks * 5 / 8)
  @held.reserve(timing_count / 20)
}

// Call this shortly before the middle of the run.
pub fn Sieve.begin_late_blocks(edit self) { @is_late = true }

pub simd fn Sieve.add_blocks(edit self, timings: [u32]) {
  require timings.size % block_size == 0

  range = if @is_late { @core } else { @core.widened() }
  var held_bits = [u64(0); words_per_block], held_count = @held_start(@sums.size)
  @held.grow_to(held_count + timings.size + usual_held_per_word, 0)
  for start in 0..timings.size by block_size {
    block = timings[start..start + block_size]
    (sum, squares) = sum_inside(block, range, edit held_bits)
    edit room = @held[held_count..held_count + block_size + usual_held_per_word]
    held_count += if @is_late {
      copy_marked<usual_held_per_word>(block, held_bits, edit room)
    } else {
      copy_marked<1>(block, held_bits, edit room)
    }

    @sums.push(sum)
    @squares.push(squares)
    @held_ends.push(held_count)
    if @is_late { @held_bits.push(held_bits) }
    if @is_late and @has_ties {
      @ties.push((count_of(block, range.low), count_of(block, range.high)))
    }
  }
}

// Sums the timings in the range, and their squares, and sets a bit for each of the others.
inline fn sum_inside(block: [u32], range: Range, edit outside: BlockBits) -> (Int, u64) {
  require block.size == block_size

  // None of these can wrap: a lane adds 2^4 timings of 28 bits, and a block 2^8 of their squares.
  var sums = [u32(0); lanes], squares = [u64(0); lanes / 2]
  for word in 0..words_per_block {
    var bits: u64 = 0
    for row_number in 0..64 / lanes {
      var row = [u32(0); lanes], inside = [u32(0); lanes]
      for k in 0..lanes { row[k] = block[word * 64 + row_number * lanes + k] }
      bits |= u64(masks.bitmask_x16(k => not range.has(row[k]))) << (row_number * lanes)
      for k in 0..lanes {
        inside[k] = if not range.has(row[k]) { 0 } else { row[k] }
      }

      for k in 0..lanes { sums[k] = sums[k] +% inside[k] }
      for k in 0..lanes / 2 {
        (even, odd) = (u64(inside[2 * k]), u64(inside[2 * k + 1]))
        squares[k] = squares[k] +% even * even +% odd * odd
      }
    }

    outside[word] = bits
  }

  var square_sum: u64 = 0
  for k in 0..lanes / 2 { square_sum = square_sum +% squares[k] }
  (sum_of_lanes(sums), square_sum)
}

// Copies the timings whose bits are set, and counts them. It copies `usual` timings for each word
// whether or not there are that many, which is quicker than a branch that can't be predicted.
inline fn copy_marked<usual>(block: [u32], marks: BlockBits, edit to: [u32]) -> Size {
  require block.size == block_size, to.size >= block_size + usual

  var count: Size = 0
  for word in 0..words_per_block {
    var bits = marks[word]
    end = count + bits.count_ones()
    for k in 0..usual {
      to[count + k] = block[word * 64 + masks.first_set_bit(bits) % 64]
      bits = masks.clear_first_set_bit(bits)
    }

    for at in count + usual..end {
      to[at] = block[word * 64 + masks.first_set_bit(bits) % 64]
      bits = masks.clear_first_set_bit(bits)
    }

    count = end
  }

  count
}

fn Range.widened(self) -> Range {
  widened = Caps.widening(@low, @high)
  Range { low: u32(widened.low), high: u32(widened.high) }
}

inline fn Range.has(self, timing: u32) -> Bool { timing -% @low <= @high - @low }

inline fn Range.cap(self, timing: u32) -> u32 { timing.clamp(@low, @high) }

inline fn sum_of_lanes(row: [u32; lanes]) -> Int {
  var sum = 0
  for k in 0..lanes { sum += row[k] }
  sum
}

inline fn count_of(block: [u32], wanted: u32) -> u16 {
  require block.size == block_size

  var count: u32 = 0
  for k in 0..block_size { count = count +% u32(block[k] == wanted) }
  u16(count)
}

// Takes the timings after the last whole block. Returns what `Run.of` would for the whole run, or
// none if the run is short, its caps are too far apart, or the core or the late blocks were wrong.
pub fn Sieve.finish(take self, rest: [u32]) -> Run? {
  require rest.size < block_size

  // The counts add up to the run's timings, and warm-up is at most half of them.
  claim if result is some(run) {
    count = @sums.size * block_size + rest.size
    run.warm_up + run.capped + run.ordinary == count and run.warm_up <= count / 2
  }

  count = @sums.size * block_size + rest.size
  if runs.block_size_for(count) != block_size { return none }

  @held.truncate(@held_start(@sums.size))
  @held.extend(rest)
  caps = try @caps(count)
  if tally.step_bits(caps) > 0 { return none }

  // With the held timings, each sum is that of its block's capped timings. They aren't measured
  // from the low cap, as a Tally's steps are, but that changes neither the cut nor the variance.
  range = Range { low: u32(caps.low), high: u32(caps.high) }
  @held.grow_by(lanes, 0)
  add_held_sums(edit @sums, @held, @held_ends, range)
  first_steady = runs.end_of_warm_up(@sums)

  steady_held = @held[@held_start(first_steady)..@held.size - lanes]
  (capped, held_squares) = count_capped_and_sum_squares(steady_held, range)
  sum = @sums[first_steady..].sum(block_sum => i128(block_sum))
    + rest.sum(timing => i128(range.cap(timing)))
  squares = @squares[first_steady..].sum(block_squares => i128(block_squares)) + held_squares

  warm_up = first_steady * block_size
  ordinary = count - warm_up - capped
  steady = Tally { capped, ordinary, sum, steps: sum, squared_steps: squares }
  Run { warm_up, capped, ordinary, caps, mean: steady.mean(), variance: steady.variance(caps) }
}

// Adds each block's held timings to its sum, once they're capped. Most blocks hold less than a row,
// so one row with the other lanes zeroed does for them, and `held` has a spare row at its end.
simd fn add_held_sums(edit block_sums: [Int], held: [u32], held_ends: [Size], caps: Range) {
  require block_sums.size == held_ends.size, caps.high < 1 << 28

  var start: Size = 0
  for block, end in held_ends {
    var sums = [u32(0); lanes], at = start
    loop {
      (row, left) = (held[at..at + lanes], u32(min(end - at, lanes)))
      for k in 0..lanes {
        sums[k] = sums[k] +% if u32(k) < left { caps.cap(row[k]) } else { 0 }
      }

      at += lanes
      if at >= end { break }
    }

    block_sums[block] += sum_of_lanes(sums)
    start = end
  }
}

simd fn count_capped_and_sum_squares(timings: [u32], caps: Range) -> (Size, i128) {
  require caps.high < 1 << 28

  var capped: Size = 0, squares: i128 = 0
  for chunk in timings.chunks(block_size) {
    var chunk_capped: u32 = 0, chunk_squares: u64 = 0
    for timing in chunk {
      kept = caps.cap(timing)
      chunk_capped = chunk_capped +% u32(kept != timing)
      chunk_squares = chunk_squares +% u64(kept) * u64(kept)
    }

    capped += chunk_capped
    squares += chunk_squares
  }

  (capped, squares)
}

fn Sieve.held_start(self, block: Size) -> Size {
  if block == 0 { 0 } else { @held_ends[block - 1] }
}

// The caps of a run of `count` timings, or none if what's held isn't enough to tell.
fn Sieve.caps(self, count: Size) -> Caps? {
  middle = count / 2
  middle_block = middle / block_size
  late_at = try Size.of(middle_block - (@sums.size - @held_bits.size))
  in_first_half = count_set_before(@held_bits[late_at], middle % block_size)
  held = @held[@held_start(middle_block) + in_first_half..]

  // Ties in the middle block are left out, so these are lower bounds.
  ties = @ties.last_items(@sums.size - middle_block - 1)
  (at_low, at_high) = (ties.sum(pair => Int(pair.0)), ties.sum(pair => Int(pair.1)))

  // Any timing that isn't held is in the core, so the held ones beyond it have their true ranks.
  rank = caps.tail_size(count - middle)
  (below, above) = (ranks.count_below(held, @core.low), ranks.count_above(held, @core.high))
  if below + at_low <= rank or above + at_high <= rank { return none }

  reach = (@core.high - @core.low) / 4 + 1
  low = if below > rank { ranks.nth(held, rank, @core.low, reach) } else { @core.low }
  high = if above > rank {
    ranks.nth(held, held.size - 1 - rank, @core.high, reach)
  } else {
    @core.high
  }

  Caps.widening(low, high)
}

fn count_set_before(bits: BlockBits, end: Size) -> Size {
  require end <= block_size

  var count: Size = 0
  for at in 0..end { count += Int((bits[at / 64] >> (at % 64)) & 1) }
  count
}
