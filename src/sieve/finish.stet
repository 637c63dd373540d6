// Works out the caps from the held timings, and then the rest of the summary.
part of sieve

// Takes the batch that the blocks came from, which still has the timings after the last whole one,
// and has forgotten no large timing of a strict block. Returns what `Run.of` would for the whole
// run, or none if the run is short, its caps are too far apart, or the core or the strict blocks
// were wrong.
pub fn Sieve.finish(take self, batch: Batch) -> Run? {
  require batch.size < block_size
  proved require @seen == batch.dropped

  claim if result is some(run) {
    model.is_summary(run, batch.written) and model.counts_each_once(run, batch.written)
  }

  rest = batch.timings()
  count = @sums.size * block_size + rest.size
  if runs.block_size_for(count) != block_size { return none }

  @hold_rest(rest)
  caps = try @caps(rest)
  if tally.step_bits(caps) > 0 { return none }

  // With the held timings, each sum is that of its block's capped timings. They aren't measured
  // from the low cap, as a Tally's steps are, but that changes neither the cut nor the variance.
  range = Range { low: u32(caps.low), high: u32(caps.high) }
  prove range.as_caps() == caps
  sums = @capped_sums(range)
  first_steady = runs.end_of_warm_up(sums)
  warm_up = first_steady * block_size
  steady = @tally_from(first_steady, sums, rest, range)
  (middle, last_quarter) = (@sums.size / 2, @sums.size * 3 / 4)

  spec all = @seen + rest
  proof cut_ignores_the_low_cap(sums, @seen, rest, caps, first_steady)
  proof variance_ignores_the_low_cap(all[warm_up..], caps)
  prove all[warm_up..] == @seen[warm_up..] + rest
  prove model.block_size_of(all.size) == block_size
  prove model.end_of_quarters(all.size, 2) == middle * block_size
  prove all[model.end_of_quarters(all.size, 3)..] == @seen[last_quarter * block_size..] + rest
  run = Run {
    warm_up,
    capped: steady.capped,
    ordinary: steady.ordinary,
    caps,
    mean: steady.mean(),
    variance: steady.variance(caps),
    late_mean: @tally_from(last_quarter, sums, rest, range).mean(),
    uncapped_mean: F64(@uncapped_sum_from(middle, batch)) / F64(count - middle * block_size),
    ordinary_mean: steady.ordinary_mean(),
  }

  prove all == narrowed(batch.written)
  prove steady.size() == all.size - warm_up
    and steady.steps == model.capped_sum(all[warm_up..], caps)
  prove steady.squared_steps == model.capped_squares(all[warm_up..], caps)
  prove identical(run.variance, model.variance_of(all[warm_up..], caps))
  prove model.is_capped_summary(run, all)
  proof narrowing.narrowing_keeps_the_summary(run, batch.written)
  run
}

// After the blocks' held timings come `rest` and a spare row.
spec fn Sieve.holds_rest(self, rest: [u32]) -> Bool {
  end = start_of(@held_ends, @sums.size)
  @held.size == end + rest.size + lanes and @held[end..end + rest.size] == rest
}

fn Sieve.hold_rest(edit self, rest: [u32]) {
  claim @holds_rest(rest) and @seen == old @seen

  @held.truncate(start_of(@held_ends, @sums.size))
  @held.extend(rest)
  @held.grow_by(lanes, 0)
}

// The held timings from a place on, with `rest` but without the spare row.
fn Sieve.held_to_end(self, start: Size) -> [u32] { @held[start..@held.size - lanes] }

fn Sieve.capped_sums(self, range: Range) -> List<Int> {
  proved require @is_covered_by(range.as_caps())

  claim are_capped_sums(result, @seen, range.as_caps())

  var sums = copy @sums
  add_held_sums(edit sums, @held, @held_ends, range)
  prove every block in 0..sums.size {
    sums[block] == model.capped_sum(block_of(@seen, block), range.as_caps())
  } by {
    block_adds_up(self, block, range.as_caps())
  }

  sums
}

// Tallies the timings from a block to the end of the run, with steps that are measured from 0.
fn Sieve.tally_from(self, block: Size, sums: [Int], rest: [u32], range: Range) -> Tally {
  require block <= @sums.size, range.high <= largest_sieved
  proved require @holds_rest(rest) and @is_covered_by(range.as_caps())
  proved require are_capped_sums(sums, @seen, range.as_caps())

  spec timings = @seen[block * block_size..] + rest
  claim result.capped == model.count_outside(timings, range.as_caps())
  claim result.capped + result.ordinary == timings.size
  claim result.sum == model.capped_sum(timings, range.as_caps()) and result.steps == result.sum
  claim result.squared_steps == model.capped_squares(timings, range.as_caps())
  claim result.ordinary_sum == model.ordinary_sum(timings, range.as_caps())

  held = @held_to_end(start_of(@held_ends, block))
  prove held == @held_from(block) + rest
  proof blocks_add_up(self, block, range.as_caps())
  proof sums_add_up(sums, @seen, range.as_caps(), block)
  (capped, held_squares) = count_capped_and_sum_squares(held, range)
  sum = sums[block..].sum(block_sum => i128(block_sum))
    + rest.sum(timing => i128(range.cap(timing)))
  squares = @squares[block..].sum(block_squares => i128(block_squares)) + held_squares
  ordinary = (@sums.size - block) * block_size + rest.size - capped
  ordinary_sum = @sums[block..].sum(block_sum => i128(block_sum))
    + held.sum(timing => if range.has(timing) { i128(timing) } else { 0 })
  Tally { capped, ordinary, sum, ordinary_sum, steps: sum, squared_steps: squares }
}

// Sums the timings as they were written, from a block to the end of the run.
fn Sieve.uncapped_sum_from(self, block: Size, batch: Batch) -> i128 {
  require block <= @sums.size
  proved require @seen == batch.dropped and @holds_rest(batch.timings())

  claim result == batch.written[block * block_size..].sum()

  held = @held_to_end(start_of(@held_ends, block))
  prove held == @held_from(block) + batch.timings()
  prove narrowed(batch.written)[block * block_size..]
    == @seen[block * block_size..] + batch.timings()
  proof uncapped_blocks_add_up(self, block)
  @sums[block..].sum(block_sum => i128(block_sum))
    + held.sum(timing => i128(timing))
    + batch.excess_in(held, proof_only(block * block_size))
}

// Adds each block's held timings to its sum, once they're capped. `held` has a spare row at its
// end.
simd fn add_held_sums(edit block_sums: [Int], held: [u32], held_ends: [Size], caps: Range) {
  require block_sums.size == held_ends.size, caps.high <= largest_sieved
  proved require are_ends_within(held_ends, held.size)

  claim every block, end in held_ends {
    block_sums[block]
      == (old block_sums)[block]
        + model.capped_sum(held[start_of(held_ends, block)..end], caps.as_caps())
  }

  var start: Size = 0
  for block, end in held_ends {
    invariant start == start_of(held_ends, block)

    block_sums[block] += sum_capped(held, start, end, caps)
    start = end
  }
}

// Most blocks hold less than a row, so one row with the other lanes zeroed does for them.
inline fn sum_capped(held: [u32], start: Size, end: Size, caps: Range) -> Int {
  proved require start <= end <= min(start + block_size, held.size) and caps.high <= largest_sieved

  claim result == model.capped_sum(held[start..end], caps.as_caps())

  var sums = [u32(0); lanes], at = start
  loop {
    invariant sums.sum() == model.capped_sum(held[start..at], caps.as_caps())
    invariant every k in 0..lanes { sums[k] <= (at - start) / lanes * largest_sieved }

    (row, left) = (held[at..at + lanes], u32(min(end - at, lanes)))
    var kept = [u32(0); lanes]
    for k in 0..lanes {
      invariant kept.sum() == model.capped_sum(row[..min(k, left)], caps.as_caps())

      kept[k] = if u32(k) < left { caps.cap(row[k]) } else { 0 }
    }

    add_lanes(edit sums, kept)
    at += lanes
    if at >= end { break }
  }

  sum_of_lanes(sums)
}

simd fn count_capped_and_sum_squares(timings: [u32], caps: Range) -> (Size, i128) {
  require caps.high <= largest_sieved

  claim result.0 == model.count_outside(timings, caps.as_caps())
  claim result.1 == model.capped_squares(timings, caps.as_caps())

  var capped: Size = 0, squares: i128 = 0
  for chunk in timings.chunks(block_size) {
    var chunk_capped: u32 = 0, chunk_squares: u64 = 0
    for at, timing in chunk {
      invariant chunk_capped == model.count_outside(chunk[..at], caps.as_caps())
      invariant chunk_squares == model.capped_squares(chunk[..at], caps.as_caps())
      invariant chunk_squares <= at * largest_square

      kept = caps.cap(timing)
      prove kept * kept <= largest_square
      chunk_capped = chunk_capped +% u32(kept != timing)
      chunk_squares = chunk_squares +% u64(kept) * u64(kept)
    }

    capped += chunk_capped
    squares += chunk_squares
  }

  (capped, squares)
}

// The caps of the run, or none if what's held isn't enough to tell.
fn Sieve.caps(self, rest: [u32]) -> Caps? {
  require rest.size < block_size, @sums.size > 0
  proved require @holds_rest(rest)

  spec half = (@seen + rest)[(@seen.size + rest.size) / 2..]
  claim if result is some(found) { model.are_caps_of(found, half) and @is_covered_by(found) }

  count = @sums.size * block_size + rest.size
  middle = count / 2
  held = @held_to_end(try @held_start_at(middle))
  prove held == @core.outside(@seen[middle..]) + rest

  // Ties in the middle block are left out, so these are lower bounds.
  later_blocks = @sums.size - middle / block_size - 1
  ties = @ties.last_items(later_blocks)
  (at_low, at_high) = (ties.sum(pair => Int(pair.0)), ties.sum(pair => Int(pair.1)))
  spec tied_from = (@sums.size - ties.size) * block_size
  proof ties_add_up(self, ties.size)
  prove half == @seen[middle..tied_from] + @seen[tied_from..] + rest

  rank = caps.tail_size(count - middle)
  percentiles = try percentiles_from(held, @core, rank, (at_low, at_high), proof_only(half))
  Caps.widening(percentiles.low, percentiles.high)
}

// Where the held timings start that come from this place in the run on, if it's in a strict block.
fn Sieve.held_start_at(self, at: Size) -> Size? {
  require at < @sums.size * block_size

  spec end = start_of(@held_ends, @sums.size)
  claim if result is some(start) {
    start <= end and @held[start..end] == @core.outside(@seen[at..])
  }

  block = at / block_size
  strict_at = try Size.of(block - (@sums.size - @held_bits.size))
  spec earlier = @seen[block * block_size..at]
  proof {
    strict_blocks_hold_all(self, block)
    bits_count_the_held(@core, @held_bits[strict_at], block_of(@seen, block), at % block_size)
    prove @seen[block * block_size..] == earlier + @seen[at..]
  }

  start_of(@held_ends, block) + count_set_before(@held_bits[strict_at], at % block_size)
}

// The timings at this rank from either end of the second half, or none if the core was wrong. Any
// timing that isn't held is in the core, so the held ones beyond it have their true ranks.
fn percentiles_from(
  held: [u32],
  core: Core,
  rank: Size,
  ties: (Int, Int),
  half: ProofOnly<List<u32>>,
) -> Range? {
  proved require core.keeps_tails(held, half)
  proved require ties.0 <= half.count(timing => timing == core.low)
  proved require ties.1 <= half.count(timing => timing == core.high)

  claim if result is some(found) {
    model.is_at_rank(half, rank, found.low)
      and model.is_at_rank(half, half.size - 1 - rank, found.high)
      and found.low == model.at_rank(half, rank)
      and found.high == model.at_rank(half, half.size - 1 - rank)
      and found.low <= core.low
      and core.high <= found.high
  }

  (below, above) = (ranks.count_below(held, core.low), ranks.count_above(held, core.high))
  if below + ties.0 <= rank or above + ties.1 <= rank { return none }

  reach = (core.high - core.low) / 4 + 1
  low = if below > rank { ranks.nth(held, rank, core.low, reach) } else { core.low }
  high = if above > rank {
    ranks.nth(held, held.size - 1 - rank, core.high, reach)
  } else {
    core.high
  }

  proof {
    tails_keep_ranks(core, held, half, core.low)
    tails_keep_ranks(core, held, half, core.high)
    ties_fill_ranks(half, core.low)
    ties_fill_ranks(half, core.high)
    if below > rank { low_rank_is_held(core, held, half, rank, low) }
    if above > rank { high_rank_is_held(core, held, half, rank, high) }
    model.rank_has_one_value(half, rank, low)
  }

  Range { low, high }
}

fn count_set_before(bits: BlockBits, end: Size) -> Size {
  require end <= block_size

  claim result == range_list(0, end).count(at => has_bit(bits[at / 64], at % 64))

  var count: Size = 0
  for at in 0..end { count += Int((bits[at / 64] >> (at % 64)) & 1) }
  count
}
