// Summarizes a long run as its timings go by, and holds on to only a few of them.
//
// The caps aren't known until the run ends. But given a *core*, a range that lies within the 1st
// and 99th percentiles, a timing near it is sure to be ordinary, and can be added to its block's
// sums at once. The others are *held* until the end. Those of the second half then give the exact
// percentiles, which show whether the core was right. So a bad core never gives a wrong summary.
part proofs/sieve

import masks
import ./bit_lists { positions }
import ./caps { Caps }
import ./model
import ./ranks
import ./runs { Run }
import ./tally { Tally }
import ./timings { Timing }

pub const block_size = tally.max_block_size
const lanes = 16
const words_per_block = block_size / 64

// About 4% of a strict block is held, so that only one word in a hundred has more than this.
const usual_held_per_word = 6

// A bit for each timing in a block.
type BlockBits = [u64; words_per_block]

// The core is below this, so that a sieved timing is below 2^28, and a block's sums fit their
// lanes.
pub const core_limit = 100_000_000

const largest_sieved = (1 << 28) - 1
const largest_square = largest_sieved * largest_sieved

// Both ends are included.
pub data Range { low: u32, high: u32 } where low <= high
pub type Core = Range where it.high < core_limit

spec fn Range.excludes(self, timing: Int) -> Bool { timing < @low or timing > @high }

spec fn Range.outside(self, timings: [u32]) -> [u32] { timings.filter(timing => @excludes(timing)) }

spec fn Range.inside_sum(self, timings: [u32]) -> Int {
  timings.sum(timing => if @excludes(timing) { 0 } else { Int(timing) })
}

spec fn Range.inside_squares(self, timings: [u32]) -> Int {
  timings.sum(timing => if @excludes(timing) { 0 } else { Int(timing) * Int(timing) })
}

// A bit is set for each timing outside the range.
spec fn Range.is_marked_by(self, bits: BlockBits, block: [u32]) -> Bool {
  opaque

  block.size == block_size and every word in 0..words_per_block {
    every k in 0..64 { has_bit(bits[word], k) == @excludes(block[word * 64 + k]) }
  }
}

spec fn Range.as_caps(self) -> Caps { Caps { low: @low, high: @high } }

// Takes timings as u32s. It only answers if the high cap fits in one, so the caller may pass the
// largest u32 for any timing above that, and give `finish` those *large* timings as written.
pub type Sieve {
  core: Core,
  has_ties: Bool,

  // One item for each block. The sums leave out the timings that it holds.
  sums: List<Int> = [],
  squares: List<u64> = [],
  held_ends: List<Size> = [],

  held: List<u32> = [],  // After the last block's end, it has spare room.

  // The *strict* blocks are the last ones, and should cover the second half. They hold every timing
  // outside the core. An earlier block only holds those outside the caps that the core would give.
  is_strict: Bool = false,

  // One item for each strict block: a bit for each timing, which is set if it's held, and with
  // `has_ties`, how many timings equal each end of the core.
  held_bits: List<BlockBits> = [],
  ties: List<(u16, u16)> = [],

  // Every timing that it has been given.
  pub readonly seen: ProofOnly<List<u32>> = proof_only([]),
}
  claim @seen.size == @sums.size * block_size
  claim @squares.size == @sums.size and @held_ends.size == @sums.size
  claim @held_bits.size <= if @is_strict { @sums.size } else { 0 }
  claim @ties.size == if @has_ties { @held_bits.size } else { 0 }
  claim are_ends_within(@held_ends, start_of(@held_ends, @held_ends.size))
  claim start_of(@held_ends, @held_ends.size) <= @held.size

  // Each timing is either in its block's sums or held.
  claim every block in 0..@sums.size {
    range = if block < @sums.size - @held_bits.size { @core.widened() } else { @core }
    held = @held[start_of(@held_ends, block)..@held_ends[block]]
    range.splits(block_of(@seen, block), @sums[block], @squares[block], held)
  }
  claim every at, bits in @held_bits {
    @core.is_marked_by(bits, block_of(@seen, @sums.size - @held_bits.size + at))
  }
  claim every at, pair in @ties {
    @core.has_ties(pair, block_of(@seen, @sums.size - @held_bits.size + at))
  }

spec fn block_of(timings: [u32], block: Int) -> [u32] {
  require 0 <= block and (block + 1) * block_size <= timings.size

  timings[block * block_size..(block + 1) * block_size]
}

spec fn Range.splits(self, block: [u32], sum: Int, squares: Int, held: [u32]) -> Bool {
  opaque

  sum == @inside_sum(block) and squares == @inside_squares(block) and held == @outside(block)
}

spec fn Range.has_ties(self, pair: (u16, u16), block: [u32]) -> Bool {
  pair.0 == block.count(timing => timing == @low)
    and pair.1 == block.count(timing => timing == @high)
}

// With `has_ties`, a percentile may be an end of the core. Otherwise both have to be beyond it.
pub fn Sieve.new(core: Core, has_ties: Bool) -> Sieve {
  claim result.seen == []

  Sieve { core, has_ties }
}

// Makes room for a usual run of this many timings. Lists that grow would leave their old copies
// behind, which about doubles the memory.
pub fn Sieve.reserve(edit self, timing_count: Size) {
  claim @seen == old @seen

  blocks = timing_count / block_size
  @sums.reserve(blocks)
  @squares.reserve(blocks)
  @held_ends.reserve(blocks)
  @held_bits.reserve(blocks * 5 / 8)
  @held.reserve(timing_count / 20)
}

// Call this shortly before the middle of the run.
pub fn Sieve.begin_strict_blocks(edit self) {
  claim @seen == old @seen

  @is_strict = true
}

pub simd fn Sieve.add_blocks(edit self, timings: [u32]) {
  require timings.size % block_size == 0

  claim @seen == old @seen + timings

  range = if @is_strict { @core } else { @core.widened() }
  @held.grow_to(start_of(@held_ends, @sums.size) + timings.size + usual_held_per_word, 0)
  for block in 0..timings.size / block_size {
    @add_block(timings[block * block_size..(block + 1) * block_size], range)
  }
}

inline fn Sieve.add_block(edit self, block: [u32], range: Range) {
  require block.size == block_size
  proved require range == if @is_strict { @core } else { @core.widened() }

  claim @seen == old @seen + block
  claim @is_strict == old @is_strict and @core == old @core

  var held_bits = [u64(0); words_per_block]
  (sum, squares) = sum_inside(block, range, edit held_bits)
  start = start_of(@held_ends, @sums.size)
  edit room = @held[start..start + block_size + usual_held_per_word]
  held_count = if @is_strict {
    copy_marked<usual_held_per_word>(block, held_bits, edit room, proof_only(range))
  } else {
    copy_marked<1>(block, held_bits, edit room, proof_only(range))
  }

  prove range.splits(block, sum, squares, @held[start..start + held_count])
  prove @held[..start] == (old @held)[..start]
  @sums.push(sum)
  @squares.push(squares)
  @held_ends.push(start + held_count)
  if @is_strict { @held_bits.push(held_bits) }
  if @is_strict and @has_ties {
    @ties.push((count_of(block, range.low), count_of(block, range.high)))
  }

  @seen = proof_only(@seen + block)
  prove block_of(@seen, old @sums.size) == block
  prove every earlier in 0..old @sums.size {
    block_of(@seen, earlier) == block_of(old @seen, earlier)
  }
}

// Sums the timings in the range, and their squares, and sets a bit for each of the others.
inline fn sum_inside(block: [u32], range: Range, edit outside: BlockBits) -> (Int, u64) {
  require block.size == block_size
  proved require range.high <= largest_sieved

  claim result.0 == range.inside_sum(block) and result.1 == range.inside_squares(block)
  claim range.is_marked_by(outside, block)

  // None of these can wrap: a lane adds 2^4 timings of 28 bits, and a block 2^8 of their squares.
  var sums = [u32(0); lanes], squares = [u64(0); lanes / 2]
  for word in 0..words_per_block {
    var bits: u64 = 0
    for row_number in 0..64 / lanes {
      spec at = word * 64 + row_number * lanes

      invariant are_lanes_of(sums, squares, block[..at], range)
      invariant every k in 0..64 {
        has_bit(bits, k) == (k < row_number * lanes and range.excludes(block[word * 64 + k]))
      }

      var row = [u32(0); lanes]
      for k in 0..lanes { row[k] = block[word * 64 + row_number * lanes + k] }
      row_bits = masks.bitmask_x16(k => not range.has(row[k]))
      bits |= u64(row_bits) << (row_number * lanes)
      add_inside(row, range, edit sums, edit squares, proof_only(block[..at]))
    }

    outside[word] = bits
  }

  var square_sum: u64 = 0
  for k in 0..lanes / 2 {
    invariant square_sum == squares[..k].sum() and square_sum <= k * 32 * largest_square

    square_sum = square_sum +% squares[k]
  }

  (sum_of_lanes(sums), square_sum)
}

// The lanes add up to the sums of the timings so far, and each has no more than its share.
spec fn are_lanes_of(
  sums: [u32; lanes],
  squares: [u64; lanes / 2],
  done: [u32],
  range: Range,
) -> Bool {
  opaque

  sums.sum() == range.inside_sum(done)
    and squares.sum() == range.inside_squares(done)
    and (every k in 0..lanes { sums[k] <= done.size / lanes * largest_sieved })
    and every k in 0..lanes / 2 { squares[k] <= done.size / lanes * 2 * largest_square }
}

inline fn add_inside(
  row: [u32; lanes],
  range: Range,
  edit sums: [u32; lanes],
  edit squares: [u64; lanes / 2],
  done: ProofOnly<List<u32>>,
) {
  proved require range.high <= largest_sieved and done.size < block_size
  proved require are_lanes_of(sums, squares, done, range)

  claim are_lanes_of(sums, squares, done + row, range)

  var inside = [u32(0); lanes]
  for k in 0..lanes {
    inside[k] = if not range.has(row[k]) { 0 } else { row[k] }
  }

  prove every k in 0..lanes {
    inside[k] == if range.excludes(row[k]) { 0 } else { row[k] }
  }

  prove inside.sum() == range.inside_sum(row)
  prove inside.sum(timing => Int(timing) * Int(timing)) == range.inside_squares(row)
  add_lanes(edit sums, inside)
  add_squares(edit squares, inside)
}

inline fn add_lanes(edit sums: [u32; lanes], row: [u32; lanes]) {
  proved require every k in 0..lanes { sums[k] + row[k] <= u32.max_value() }

  claim every k in 0..lanes { sums[k] == (old sums)[k] + row[k] }
  claim sums.sum() == (old sums).sum() + row.sum()

  for k in 0..lanes { sums[k] = sums[k] +% row[k] }
}

inline fn add_squares(edit squares: [u64; lanes / 2], row: [u32; lanes]) {
  proved require every k in 0..lanes { row[k] <= largest_sieved }
  proved require every k in 0..lanes / 2 { squares[k] <= 30 * largest_square }

  claim every k in 0..lanes / 2 { squares[k] <= (old squares)[k] + 2 * largest_square }
  claim squares.sum() == (old squares).sum() + row.sum(timing => Int(timing) * Int(timing))

  for k in 0..lanes / 2 {
    invariant squares.sum()
      == (old squares).sum() + row[..2 * k].sum(timing => Int(timing) * Int(timing))

    (even, odd) = (u64(row[2 * k]), u64(row[2 * k + 1]))
    squares[k] = squares[k] +% even * even +% odd * odd
  }
}

// Copies the timings whose bits are set, and counts them. It copies `usual` timings for each word
// whether or not there are that many, which is quicker than a branch that can't be predicted.
inline fn copy_marked<usual>(
  block: [u32],
  marks: BlockBits,
  edit to: [u32],
  range: ProofOnly<Range>,
) -> Size {
  require block.size == block_size, to.size >= block_size + usual
  proved require range.is_marked_by(marks, block)

  claim result <= block_size and to[..result] == range.outside(block)

  var count: Size = 0
  for word in 0..words_per_block {
    invariant count <= word * 64 and to[..count] == range.outside(block[..word * 64])

    timings = block[word * 64..word * 64 + 64]
    proof bit_lists.positions_filter(marks[word], timings, 0, timing => range.excludes(timing))
    count = copy_word<usual>(timings, marks[word], edit to, count)
  }

  count
}

// Copies them to the place `from`, and returns where they end.
inline fn copy_word<usual>(timings: [u32], marks: u64, edit to: [u32], from: Size) -> Size {
  require timings.size == 64, from + 64 + usual <= to.size

  claim result == from + marks.count_ones()
  claim to[..result] == (old to)[..from] + positions(marks).map(k => timings[k])

  spec marked = positions(marks)
  var bits = marks
  end = from + bits.count_ones()
  for k in 0..usual {
    invariant positions(bits) == marked[min(k, marked.size)..] and to[..from] == (old to)[..from]
    invariant every j in 0..min(k, marked.size) { to[from + j] == timings[marked[j]] }

    proof bit_lists.clearing_drops_the_first(bits, marked, k)
    to[from + k] = timings[masks.first_set_bit(bits) % 64]
    bits = masks.clear_first_set_bit(bits)
  }

  for at in from + usual..end {
    invariant positions(bits) == marked[min(at - from, marked.size)..]
      and to[..from] == (old to)[..from]
    invariant every j in 0..min(at - from, marked.size) { to[from + j] == timings[marked[j]] }

    proof bit_lists.clearing_drops_the_first(bits, marked, at - from)
    to[at] = timings[masks.first_set_bit(bits) % 64]
    bits = masks.clear_first_set_bit(bits)
  }

  prove to[from..end] == marked.map(k => timings[k])
  end
}

fn Range.widened(self) -> Range {
  require @high < core_limit

  widened = Caps.widening(@low, @high)
  Range { low: u32(widened.low), high: u32(widened.high) }
}

inline fn Range.has(self, timing: u32) -> Bool {
  claim result != @excludes(timing)

  timing -% @low <= @high - @low
}

inline fn Range.cap(self, timing: u32) -> u32 { timing.clamp(@low, @high) }

inline fn sum_of_lanes(row: [u32; lanes]) -> Int {
  claim result == row.sum()

  var sum = 0
  for k in 0..lanes { sum += row[k] }
  sum
}

inline fn count_of(block: [u32], wanted: u32) -> u16 {
  require block.size == block_size

  claim result == block.count(timing => timing == wanted)

  var count: u32 = 0
  for k in 0..block_size { count = count +% u32(block[k] == wanted) }
  u16(count)
}

// Takes the timings after the last whole block, and the large timings, from the first strict block
// or earlier. Returns what `Run.of` would for the whole run, or none if the run is short, its caps
// are too far apart, or the core or the strict blocks were wrong.
pub fn Sieve.finish(take self, rest: [u32], large: [Timing]) -> Run? {
  require rest.size < block_size

  claim if result is some(run) {
    model.is_capped_summary(run, @seen + rest)
      and model.counts_each_once(run, @seen + rest)
      and run.caps.high <= largest_sieved
      and has_restored_mean(run, @seen + rest, large)
  }

  count = @sums.size * block_size + rest.size
  if runs.block_size_for(count) != block_size { return none }

  @hold_rest(rest)
  caps = try @caps(rest)
  if tally.step_bits(caps) > 0 { return none }

  // With the held timings, each sum is that of its block's capped timings. They aren't measured
  // from the low cap, as a Tally's steps are, but that changes neither the cut nor the variance.
  range = Range { low: u32(caps.low), high: u32(caps.high) }
  prove range.as_caps() == caps
  sums = @capped_sums(range)
  first_steady = runs.end_of_warm_up(sums)
  warm_up = first_steady * block_size
  steady = @tally_from(first_steady, sums, rest, range)
  (middle, last_quarter) = (@sums.size / 2, @sums.size * 3 / 4)

  spec all = @seen + rest
  proof cut_ignores_the_low_cap(sums, @seen, rest, caps, first_steady)
  proof variance_ignores_the_low_cap(all[warm_up..], caps)
  prove all[warm_up..] == @seen[warm_up..] + rest
  prove model.block_size_of(all.size) == block_size
  prove all[model.end_of_quarters(all.size, 2)..] == @seen[middle * block_size..] + rest
  prove all[model.end_of_quarters(all.size, 3)..] == @seen[last_quarter * block_size..] + rest
  Run {
    warm_up,
    capped: steady.capped,
    ordinary: steady.ordinary,
    caps,
    mean: steady.mean(),
    variance: steady.variance(caps),
    late_mean: @tally_from(last_quarter, sums, rest, range).mean(),
    uncapped_mean: F64(@uncapped_sum_from(middle, rest, large)) / F64(count - middle * block_size),
    ordinary_mean: steady.ordinary_mean(),
  }
}

// After the blocks' held timings come `rest` and a spare row.
spec fn Sieve.holds_rest(self, rest: [u32]) -> Bool {
  end = start_of(@held_ends, @sums.size)
  @held.size == end + rest.size + lanes and @held[end..end + rest.size] == rest
}

fn Sieve.hold_rest(edit self, rest: [u32]) {
  claim @holds_rest(rest) and @seen == old @seen

  @held.truncate(start_of(@held_ends, @sums.size))
  @held.extend(rest)
  @held.grow_by(lanes, 0)
}

fn Sieve.capped_sums(self, range: Range) -> List<Int> {
  proved require @is_covered_by(range.as_caps())

  claim are_capped_sums(result, @seen, range.as_caps())

  var sums = copy @sums
  add_held_sums(edit sums, @held, @held_ends, range)
  prove every block in 0..sums.size {
    sums[block] == model.capped_sum(block_of(@seen, block), range.as_caps())
  } by {
    block_adds_up(self, block, range.as_caps())
  }

  sums
}

// Tallies the timings from a block to the end of the run, with steps that are measured from 0.
fn Sieve.tally_from(self, block: Size, sums: [Int], rest: [u32], range: Range) -> Tally {
  require block <= @sums.size, range.high <= largest_sieved
  proved require @holds_rest(rest) and @is_covered_by(range.as_caps())
  proved require are_capped_sums(sums, @seen, range.as_caps())

  spec timings = @seen[block * block_size..] + rest
  claim result.capped == model.count_outside(timings, range.as_caps())
  claim result.capped + result.ordinary == timings.size
  claim result.sum == model.capped_sum(timings, range.as_caps()) and result.steps == result.sum
  claim result.squared_steps == model.capped_squares(timings, range.as_caps())
  claim result.ordinary_sum == model.ordinary_sum(timings, range.as_caps())

  held = @held[start_of(@held_ends, block)..@held.size - lanes]
  prove held == @held_from(block) + rest
  proof blocks_add_up(self, block, range.as_caps())
  proof sums_add_up(sums, @seen, range.as_caps(), block)
  (capped, held_squares) = count_capped_and_sum_squares(held, range)
  sum = sums[block..].sum(block_sum => i128(block_sum))
    + rest.sum(timing => i128(range.cap(timing)))
  squares = @squares[block..].sum(block_squares => i128(block_squares)) + held_squares
  ordinary = (@sums.size - block) * block_size + rest.size - capped
  ordinary_sum = @sums[block..].sum(block_sum => i128(block_sum))
    + held.sum(timing => if range.has(timing) { i128(timing) } else { 0 })
  Tally { capped, ordinary, sum, ordinary_sum, steps: sum, squared_steps: squares }
}

// Sums the timings as they were written, from a block to the end of the run.
fn Sieve.uncapped_sum_from(self, block: Size, rest: [u32], large: [Timing]) -> i128 {
  require block <= @sums.size
  proved require @holds_rest(rest)

  spec narrow = @seen[block * block_size..] + rest
  claim narrow.count(timing => timing == u32.max_value()) <= large.size
  claim result == restored_sum(narrow, large)

  held = @held[start_of(@held_ends, block)..@held.size - lanes]
  prove held == @held_from(block) + rest
  proof uncapped_blocks_add_up(self, block)
  large_count = ranks.count_above(held, u32.max_value() - 1)
  @sums[block..].sum(block_sum => i128(block_sum))
    + held.sum(timing => i128(timing))
    + large[large.size - large_count..].sum(timing => i128(timing) - u32.max_value())
}

pub spec fn has_restored_mean(run: Run, narrow: [Int], large: [Int]) -> Bool {
  half = narrow[model.end_of_quarters(narrow.size, 2)..]
  half.count(timing => timing == u32.max_value()) <= large.size
    and identical(
      run.uncapped_mean,
      model.float(restored_sum(half, large)) / model.float(half.size),
    )
}

// The sum of a run's last timings, with what narrowing took from the large ones.
pub spec fn restored_sum(narrow: [Int], large: [Int]) -> Int {
  count = narrow.count(timing => timing == u32.max_value())
  narrow.sum() + large[max(large.size - count, 0)..].sum(timing => timing - u32.max_value())
}

// Adds each block's held timings to its sum, once they're capped. `held` has a spare row at its
// end.
simd fn add_held_sums(edit block_sums: [Int], held: [u32], held_ends: [Size], caps: Range) {
  require block_sums.size == held_ends.size, caps.high < 1 << 28
  proved require are_ends_within(held_ends, held.size)

  claim every block, end in held_ends {
    block_sums[block]
      == (old block_sums)[block]
        + model.capped_sum(held[start_of(held_ends, block)..end], caps.as_caps())
  }

  var start: Size = 0
  for block, end in held_ends {
    invariant start == start_of(held_ends, block)

    block_sums[block] += sum_capped(held, start, end, caps)
    start = end
  }
}

// Most blocks hold less than a row, so one row with the other lanes zeroed does for them.
inline fn sum_capped(held: [u32], start: Size, end: Size, caps: Range) -> Int {
  proved require start <= end <= min(start + block_size, held.size) and caps.high <= largest_sieved

  claim result == model.capped_sum(held[start..end], caps.as_caps())

  var sums = [u32(0); lanes], at = start
  loop {
    invariant sums.sum() == model.capped_sum(held[start..at], caps.as_caps())
    invariant every k in 0..lanes { sums[k] <= (at - start) / lanes * largest_sieved }

    (row, left) = (held[at..at + lanes], u32(min(end - at, lanes)))
    var kept = [u32(0); lanes]
    for k in 0..lanes {
      invariant kept.sum() == model.capped_sum(row[..min(k, left)], caps.as_caps())

      kept[k] = if u32(k) < left { caps.cap(row[k]) } else { 0 }
    }

    add_lanes(edit sums, kept)
    at += lanes
    if at >= end { break }
  }

  sum_of_lanes(sums)
}

// Where a block's held timings start.
fn start_of(held_ends: [Size], block: Size) -> Size {
  require block <= held_ends.size

  if block == 0 { 0 } else { held_ends[block - 1] }
}

spec fn are_ends_within(held_ends: [Size], limit: Int) -> Bool {
  every block, end in held_ends {
    start_of(held_ends, block) <= end <= min(start_of(held_ends, block) + block_size, limit)
  }
}

simd fn count_capped_and_sum_squares(timings: [u32], caps: Range) -> (Size, i128) {
  require caps.high < 1 << 28

  claim result.0 == model.count_outside(timings, caps.as_caps())
  claim result.1 == model.capped_squares(timings, caps.as_caps())

  var capped: Size = 0, squares: i128 = 0
  for chunk in timings.chunks(block_size) {
    var chunk_capped: u32 = 0, chunk_squares: u64 = 0
    for at, timing in chunk {
      invariant chunk_capped == model.count_outside(chunk[..at], caps.as_caps())
      invariant chunk_squares == model.capped_squares(chunk[..at], caps.as_caps())
      invariant chunk_squares <= at * largest_square

      kept = caps.cap(timing)
      prove kept * kept <= largest_square
      chunk_capped = chunk_capped +% u32(kept != timing)
      chunk_squares = chunk_squares +% u64(kept) * u64(kept)
    }

    capped += chunk_capped
    squares += chunk_squares
  }

  (capped, squares)
}

// The caps of the run, or none if what's held isn't enough to tell.
fn Sieve.caps(self, rest: [u32]) -> Caps? {
  require rest.size < block_size, @sums.size > 0
  proved require @holds_rest(rest)

  spec half = (@seen + rest)[(@seen.size + rest.size) / 2..]
  claim if result is some(found) { model.are_caps_of(found, half) and @is_covered_by(found) }

  count = @sums.size * block_size + rest.size
  middle = count / 2
  held = @held[(try @held_start_at(middle))..@held.size - lanes]
  prove held == @core.outside(@seen[middle..]) + rest

  // Ties in the middle block are left out, so these are lower bounds.
  later_blocks = @sums.size - middle / block_size - 1
  ties = @ties.last_items(later_blocks)
  (at_low, at_high) = (ties.sum(pair => Int(pair.0)), ties.sum(pair => Int(pair.1)))
  spec tied_from = (@sums.size - ties.size) * block_size
  proof ties_add_up(self, ties.size)
  prove half == @seen[middle..tied_from] + @seen[tied_from..] + rest

  rank = caps.tail_size(count - middle)
  percentiles = try percentiles_from(held, @core, rank, (at_low, at_high), proof_only(half))
  Caps.widening(percentiles.low, percentiles.high)
}

// Where the held timings start that come from this place in the run on, if it's in a strict block.
fn Sieve.held_start_at(self, at: Size) -> Size? {
  require at < @sums.size * block_size

  spec end = start_of(@held_ends, @sums.size)
  claim if result is some(start) {
    start <= end and @held[start..end] == @core.outside(@seen[at..])
  }

  block = at / block_size
  strict_at = try Size.of(block - (@sums.size - @held_bits.size))
  spec earlier = @seen[block * block_size..at]
  proof {
    strict_blocks_hold_all(self, block)
    bits_count_the_held(@core, @held_bits[strict_at], block_of(@seen, block), at % block_size)
    prove @seen[block * block_size..] == earlier + @seen[at..]
  }

  start_of(@held_ends, block) + count_set_before(@held_bits[strict_at], at % block_size)
}

// The timings at this rank from either end of the second half, or none if the core was wrong. Any
// timing that isn't held is in the core, so the held ones beyond it have their true ranks.
fn percentiles_from(
  held: [u32],
  core: Core,
  rank: Size,
  ties: (Int, Int),
  half: ProofOnly<List<u32>>,
) -> Range? {
  proved require core.keeps_tails(held, half)
  proved require ties.0 <= half.count(timing => timing == core.low)
  proved require ties.1 <= half.count(timing => timing == core.high)

  claim if result is some(found) {
    model.is_at_rank(half, rank, found.low)
      and model.is_at_rank(half, half.size - 1 - rank, found.high)
      and found.low == model.at_rank(half, rank)
      and found.high == model.at_rank(half, half.size - 1 - rank)
      and found.low <= core.low
      and core.high <= found.high
  }

  (below, above) = (ranks.count_below(held, core.low), ranks.count_above(held, core.high))
  if below + ties.0 <= rank or above + ties.1 <= rank { return none }

  reach = (core.high - core.low) / 4 + 1
  low = if below > rank { ranks.nth(held, rank, core.low, reach) } else { core.low }
  high = if above > rank {
    ranks.nth(held, held.size - 1 - rank, core.high, reach)
  } else {
    core.high
  }

  proof {
    tails_keep_ranks(core, held, half, core.low)
    tails_keep_ranks(core, held, half, core.high)
    ties_fill_ranks(half, core.low)
    ties_fill_ranks(half, core.high)
    if below > rank { low_rank_is_held(core, held, half, rank, low) }
    if above > rank { high_rank_is_held(core, held, half, rank, high) }
    model.rank_has_one_value(half, rank, low)
  }

  Range { low, high }
}

fn count_set_before(bits: BlockBits, end: Size) -> Size {
  require end <= block_size

  claim result == range_list(0, end).count(at => has_bit(bits[at / 64], at % 64))

  var count: Size = 0
  for at in 0..end { count += Int((bits[at / 64] >> (at % 64)) & 1) }
  count
}
