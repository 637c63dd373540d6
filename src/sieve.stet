// Summarizes a long run as its timings go by, and holds on to only a few of them.
//
// The caps aren't known until the run ends. But given a *core*, a range that lies within the 1st
// and 99th percentiles, a timing near it is sure to be ordinary, and can be added to its block's
// sums at once. The others are *held* until the end. Those of the second half then give the exact
// percentiles, which show whether the core was right. So a bad core never gives a wrong summary.
//
// This file says what a sieve keeps. sieve/pass.stet adds the blocks, and sieve/finish.stet works
// out the summary.
part sieve/pass, sieve/finish, proofs/sieve

import masks
import ./bit_lists { positions }
import ./caps { Caps }
import ./model
import ./narrowing { Batch, count_large, narrowed }
import ./ranks
import ./runs { Run }
import ./tally { Tally }

pub const block_size = tally.max_block_size
const lanes = 16
const words_per_block = block_size / 64

// About 4% of a strict block is held, so that only one word in a hundred has more than this.
const usual_held_per_word = 6

// A bit for each timing in a block.
type BlockBits = [u64; words_per_block]

// The core is below this, so that no sieved timing is above `largest_sieved`, and a block's sums
// fit their lanes.
pub const core_limit = 100_000_000

const largest_sieved = (1 << 28) - 1
const largest_square = largest_sieved * largest_sieved

// Both ends are included.
pub data Range { low: u32, high: u32 } where low <= high
pub type Core = Range where it.high < core_limit

fn Range.widened(self) -> Range {
  require @high < core_limit

  widened = Caps.widening(@low, @high)
  Range { low: u32(widened.low), high: u32(widened.high) }
}

inline fn Range.has(self, timing: u32) -> Bool {
  claim result != @excludes(timing)

  timing -% @low <= @high - @low
}

inline fn Range.cap(self, timing: u32) -> u32 { timing.clamp(@low, @high) }

spec fn Range.excludes(self, timing: Int) -> Bool { timing < @low or timing > @high }

spec fn Range.outside(self, timings: [u32]) -> [u32] { timings.filter(timing => @excludes(timing)) }

spec fn Range.inside_sum(self, timings: [u32]) -> Int {
  timings.sum(timing => if @excludes(timing) { 0 } else { Int(timing) })
}

spec fn Range.inside_squares(self, timings: [u32]) -> Int {
  timings.sum(timing => if @excludes(timing) { 0 } else { Int(timing) * Int(timing) })
}

// A bit is set for each timing outside the range.
spec fn Range.is_marked_by(self, bits: BlockBits, block: [u32]) -> Bool {
  opaque

  block.size == block_size and every word in 0..words_per_block {
    every k in 0..64 { has_bit(bits[word], k) == @excludes(block[word * 64 + k]) }
  }
}

spec fn Range.as_caps(self) -> Caps { Caps { low: @low, high: @high } }

// Takes narrowed timings, a block at a time.
pub type Sieve {
  core: Core,
  has_ties: Bool,

  // One item for each block. The sums leave out the timings that it holds.
  sums: List<Int> = [],
  squares: List<u64> = [],
  held_ends: List<Size> = [],

  held: List<u32> = [],  // After the last block's end, it has spare room.

  // The *strict* blocks are the last ones, and should cover the second half. They hold every timing
  // outside the core. An earlier block only holds those outside the caps that the core would give.
  is_strict: Bool = false,

  // One item for each strict block: a bit for each timing, which is set if it's held, and with
  // `has_ties`, how many timings equal each end of the core.
  held_bits: List<BlockBits> = [],
  ties: List<(u16, u16)> = [],

  // Every timing that it has been given.
  pub readonly seen: ProofOnly<List<u32>> = proof_only([]),
}
  claim @seen.size == @sums.size * block_size
  claim @squares.size == @sums.size and @held_ends.size == @sums.size
  claim @held_bits.size <= if @is_strict { @sums.size } else { 0 }
  claim @ties.size == if @has_ties { @held_bits.size } else { 0 }
  claim are_ends_within(@held_ends, start_of(@held_ends, @held_ends.size))
  claim start_of(@held_ends, @held_ends.size) <= @held.size

  // Each timing is either in its block's sums or held.
  claim every block in 0..@sums.size {
    range = if block < @sums.size - @held_bits.size { @core.widened() } else { @core }
    held = @held[start_of(@held_ends, block)..@held_ends[block]]
    range.splits(block_of(@seen, block), @sums[block], @squares[block], held)
  }
  claim every at, bits in @held_bits {
    @core.is_marked_by(bits, block_of(@seen, @sums.size - @held_bits.size + at))
  }
  claim every at, pair in @ties {
    @core.has_ties(pair, block_of(@seen, @sums.size - @held_bits.size + at))
  }

// Where a block's held timings start.
fn start_of(held_ends: [Size], block: Size) -> Size {
  require block <= held_ends.size

  if block == 0 { 0 } else { held_ends[block - 1] }
}

spec fn are_ends_within(held_ends: [Size], limit: Int) -> Bool {
  every block, end in held_ends {
    start_of(held_ends, block) <= end <= min(start_of(held_ends, block) + block_size, limit)
  }
}

spec fn block_of(timings: [u32], block: Int) -> [u32] {
  require 0 <= block and (block + 1) * block_size <= timings.size

  timings[block * block_size..(block + 1) * block_size]
}

spec fn Range.splits(self, block: [u32], sum: Int, squares: Int, held: [u32]) -> Bool {
  opaque

  sum == @inside_sum(block) and squares == @inside_squares(block) and held == @outside(block)
}

spec fn Range.has_ties(self, pair: (u16, u16), block: [u32]) -> Bool {
  pair.0 == block.count(timing => timing == @low)
    and pair.1 == block.count(timing => timing == @high)
}

// With `has_ties`, a percentile may be an end of the core. Otherwise both have to be beyond it.
pub fn Sieve.new(core: Core, has_ties: Bool) -> Sieve {
  claim result.seen == []

  Sieve { core, has_ties }
}

// Makes room for a usual run of this many timings. Lists that grow would leave their old copies
// behind, which about doubles the memory.
pub fn Sieve.reserve(edit self, timing_count: Size) {
  claim @seen == old @seen

  blocks = timing_count / block_size
  @sums.reserve(blocks)
  @squares.reserve(blocks)
  @held_ends.reserve(blocks)
  @held_bits.reserve(blocks * 5 / 8)
  @held.reserve(timing_count / 20)
}

// Call this shortly before the middle of the run.
pub fn Sieve.begin_strict_blocks(edit self) {
  claim @seen == old @seen

  @is_strict = true
}
