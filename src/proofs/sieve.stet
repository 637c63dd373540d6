// Why what a sieve keeps is enough to give the summary of all that it has seen.
part of sieve

// Caps that cover a range leave the timings inside it alone.
proof fn held_make_up_the_rest(range: Range, timings: [u32], caps: Caps) {
  require caps.low <= range.low, range.high <= caps.high
  decreases timings.size

  spec held = range.outside(timings)
  claim model.count_outside(timings, caps) == model.count_outside(held, caps)
  claim model.capped_sum(timings, caps) == range.inside_sum(timings) + model.capped_sum(held, caps)
  claim model.ordinary_sum(timings, caps)
    == range.inside_sum(timings) + model.ordinary_sum(held, caps)
  claim model.capped_squares(timings, caps)
    == range.inside_squares(timings) + model.capped_squares(held, caps)

  if timings.size > 0 {
    held_make_up_the_rest(range, timings[..timings.size - 1], caps)
  }
}

spec fn Sieve.is_covered_by(self, caps: Caps) -> Bool {
  caps.low <= @core.widened().low and @core.widened().high <= caps.high
}

proof fn block_adds_up(sieve: Sieve, block: Int, caps: Caps) {
  require 0 <= block < sieve.sums.size, sieve.is_covered_by(caps)

  spec timings = block_of(sieve.seen, block)
  spec held = sieve.held[start_of(sieve.held_ends, block)..sieve.held_ends[block]]
  claim model.count_outside(timings, caps) == model.count_outside(held, caps)
  claim model.capped_sum(timings, caps) == sieve.sums[block] + model.capped_sum(held, caps)
  claim model.ordinary_sum(timings, caps) == sieve.sums[block] + model.ordinary_sum(held, caps)
  claim model.capped_squares(timings, caps)
    == sieve.squares[block] + model.capped_squares(held, caps)

  range = if block < sieve.sums.size - sieve.held_bits.size {
    sieve.core.widened()
  } else {
    sieve.core
  }

  held_make_up_the_rest(range, timings, caps)
}

// The same, for all that comes from a block on.
proof fn blocks_add_up(sieve: Sieve, from: Int, caps: Caps) {
  require 0 <= from <= sieve.sums.size, sieve.is_covered_by(caps)
  decreases sieve.sums.size - from

  spec timings = sieve.seen[from * block_size..]
  spec held = sieve.held_from(from)
  claim model.count_outside(timings, caps) == model.count_outside(held, caps)
  claim model.ordinary_sum(timings, caps)
    == sieve.sums[from..].sum() + model.ordinary_sum(held, caps)
  claim model.capped_squares(timings, caps)
    == sieve.squares[from..].sum() + model.capped_squares(held, caps)

  if from < sieve.sums.size {
    blocks_add_up(sieve, from + 1, caps)
    block_adds_up(sieve, from, caps)
    prove timings == block_of(sieve.seen, from) + sieve.seen[(from + 1) * block_size..]
    prove held
      == sieve.held[start_of(sieve.held_ends, from)..sieve.held_ends[from]]
        + sieve.held_from(from + 1)
  }
}

// With no caps, the held timings make up the rest too, and every large one is among them.
proof fn uncapped_blocks_add_up(sieve: Sieve, from: Int) {
  require 0 <= from <= sieve.sums.size
  decreases sieve.sums.size - from

  spec (seen, held) = (sieve.seen[from * block_size..], sieve.held_from(from))
  claim seen.sum() == sieve.sums[from..].sum() + held.sum()
  claim count_large(seen) == count_large(held)

  if from < sieve.sums.size {
    uncapped_blocks_add_up(sieve, from + 1)
    is_early = from < sieve.sums.size - sieve.held_bits.size
    range = if is_early { sieve.core.widened() } else { sieve.core }
    block = block_of(sieve.seen, from)
    uncapped_held_make_up_the_rest(range, block)
    prove seen == block + sieve.seen[(from + 1) * block_size..]
    prove held == range.outside(block) + sieve.held_from(from + 1)
  }
}

proof fn uncapped_held_make_up_the_rest(range: Range, block: [u32]) {
  require range.high < u32.max_value()
  decreases block.size

  spec held = range.outside(block)
  claim block.sum() == range.inside_sum(block) + held.sum()
  claim count_large(block) == count_large(held)

  if block.size > 0 {
    uncapped_held_make_up_the_rest(range, block[..block.size - 1])
  }
}

spec fn Sieve.held_from(self, block: Int) -> [u32] {
  require 0 <= block <= @sums.size

  @held[start_of(@held_ends, block)..start_of(@held_ends, @sums.size)]
}

// From any strict block on, the sieve holds every timing outside the core, and may count the ties.
proof fn strict_blocks_hold_all(sieve: Sieve, from: Int) {
  require sieve.sums.size - sieve.held_bits.size <= from <= sieve.sums.size
  decreases sieve.sums.size - from

  claim sieve.held_from(from) == sieve.core.outside(sieve.seen[from * block_size..])

  if from < sieve.sums.size { strict_blocks_hold_all(sieve, from + 1) }
}

proof fn ties_add_up(sieve: Sieve, blocks: Int) {
  require 0 <= blocks <= sieve.ties.size
  decreases blocks

  spec ties = sieve.ties[sieve.ties.size - blocks..]
  spec timings = sieve.seen[(sieve.sums.size - blocks) * block_size..]
  claim ties.sum(pair => Int(pair.0)) == timings.count(timing => timing == sieve.core.low)
  claim ties.sum(pair => Int(pair.1)) == timings.count(timing => timing == sieve.core.high)

  if blocks > 0 { ties_add_up(sieve, blocks - 1) }
}

proof fn bits_count_the_held(range: Range, bits: BlockBits, block: [u32], end: Int) {
  require range.is_marked_by(bits, block), 0 <= end <= block.size == block_size
  decreases end

  claim range_list(0, end).count(at => has_bit(bits[at / 64], at % 64))
    == range.outside(block[..end]).size

  if end > 0 { bits_count_the_held(range, bits, block, end - 1) }
}

// `held` has all of the timings that are beyond the core, and may have others.
spec fn Range.keeps_tails(self, held: [u32], timings: [u32]) -> Bool {
  @outside(held) == @outside(timings)
}

proof fn tails_keep_ranks(core: Range, held: [u32], timings: [u32], value: Int) {
  require core.keeps_tails(held, timings)

  claim if value <= core.low {
    held.count(timing => timing < value) == timings.count(timing => timing < value)
  }

  claim if value >= core.high {
    held.count(timing => timing > value) == timings.count(timing => timing > value)
  }

  prove if value <= core.low {
    held.count(timing => timing < value) == core.outside(held).count(timing => timing < value)
      and timings.count(timing => timing < value)
        == core.outside(timings).count(timing => timing < value)
  }

  prove if value >= core.high {
    held.count(timing => timing > value) == core.outside(held).count(timing => timing > value)
      and timings.count(timing => timing > value)
        == core.outside(timings).count(timing => timing > value)
  }
}

proof fn low_rank_is_held(core: Range, held: [u32], timings: [u32], rank: Int, value: Int) {
  require core.keeps_tails(held, timings), model.is_at_rank(held, rank, value)
  require held.count(timing => timing < core.low) > rank

  claim value < core.low and model.is_at_rank(timings, rank, value)

  tails_keep_ranks(core, held, timings, value)
  tails_keep_ranks(core, held, timings, value + 1)
}

proof fn high_rank_is_held(core: Range, held: [u32], timings: [u32], rank: Int, value: Int) {
  require core.keeps_tails(held, timings), model.is_at_rank(held, held.size - 1 - rank, value)
  require held.count(timing => timing > core.high) > rank

  claim value > core.high and model.is_at_rank(timings, timings.size - 1 - rank, value)

  tails_keep_ranks(core, held, timings, value)
  tails_keep_ranks(core, held, timings, value - 1)
}

proof fn ties_fill_ranks(timings: [u32], value: Int) {
  spec ties = timings.count(timing => timing == value)
  claim timings.count(timing => timing <= value) == timings.count(timing => timing < value) + ties
  claim timings.size
    == timings.count(timing => timing <= value) + timings.count(timing => timing > value)
}

spec fn are_capped_sums(sums: [Int], timings: [u32], caps: Caps) -> Bool {
  timings.size == sums.size * block_size and every block in 0..sums.size {
    sums[block] == model.capped_sum(block_of(timings, block), caps)
  }
}

proof fn sums_add_up(sums: [Int], timings: [u32], caps: Caps, from: Int) {
  require are_capped_sums(sums, timings, caps), 0 <= from <= sums.size
  decreases sums.size - from

  claim sums[from..].sum() == model.capped_sum(timings[from * block_size..], caps)

  if from < sums.size { sums_add_up(sums, timings, caps, from + 1) }
}

proof fn steps_are_units(timings: [Int], caps: Caps) {
  require model.halvings(caps.high - caps.low) == 0
  decreases timings.size

  spec sum = model.capped_sum(timings, caps)
  claim model.step_sum(timings, caps) == sum - timings.size * caps.low
  claim model.squared_step_sum(timings, caps)
    == model.capped_squares(timings, caps) - 2 * caps.low * sum + timings.size * caps.low * caps.low

  if timings.size > 0 { steps_are_units(timings[..timings.size - 1], caps) }
}

proof fn variance_ignores_the_low_cap(timings: [Int], caps: Caps) {
  require model.halvings(caps.high - caps.low) == 0

  claim model.scatter(
    timings.size,
    model.step_sum(timings, caps),
    model.squared_step_sum(timings, caps),
  )
    == model.scatter(
      timings.size,
      model.capped_sum(timings, caps),
      model.capped_squares(timings, caps),
    )

  steps_are_units(timings, caps)
}

proof fn sums_less_an_offset(sums: [Int], lowered: [Int], offset: Int) {
  require lowered.size == sums.size, every at in 0..sums.size { lowered[at] == sums[at] - offset }
  decreases sums.size

  claim lowered.sum() == sums.sum() - sums.size * offset
  claim lowered.sum(sum => sum * sum)
    == sums.sum(sum => sum * sum) - 2 * offset * sums.sum() + sums.size * offset * offset

  if sums.size > 0 {
    sums_less_an_offset(sums[..sums.size - 1], lowered[..sums.size - 1], offset)
  }
}

proof fn error_ignores_an_offset(sums: [Int], lowered: [Int], offset: Int) {
  require lowered.size == sums.size, every at in 0..sums.size { lowered[at] == sums[at] - offset }

  claim identical(model.squared_error(lowered), model.squared_error(sums))

  sums_less_an_offset(sums, lowered, offset)
}

proof fn cut_ignores_the_low_cap(sums: [Int], seen: [u32], rest: [u32], caps: Caps, cut: Int) {
  require are_capped_sums(sums, seen, caps), rest.size < block_size
  require model.halvings(caps.high - caps.low) == 0, model.is_best_cut(sums, cut)

  spec lowered = model.block_sums(seen + rest, block_size, caps)
  claim model.is_best_cut(lowered, cut)

  prove every block in 0..sums.size { lowered[block] == sums[block] - block_size * caps.low } by {
    steps_are_units(block_of(seen, block), caps)
  }

  prove every from in 0..sums.size + 1 {
    identical(model.squared_error(lowered[from..]), model.squared_error(sums[from..]))
  } by {
    error_ignores_an_offset(sums[from..], lowered[from..], block_size * caps.low)
  }
}
