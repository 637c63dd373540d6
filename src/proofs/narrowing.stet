// Why it does no harm that a sieve is given the largest u32 in place of any larger timing.
part of narrowing

proof fn narrowing_keeps_sums(timings: [Int], caps: Caps) {
  require caps.high < u32.max_value()
  decreases timings.size

  spec narrow = narrowed(timings)
  claim model.count_outside(narrow, caps) == model.count_outside(timings, caps)
  claim model.capped_sum(narrow, caps) == model.capped_sum(timings, caps)
  claim model.ordinary_sum(narrow, caps) == model.ordinary_sum(timings, caps)
  claim model.step_sum(narrow, caps) == model.step_sum(timings, caps)
  claim model.squared_step_sum(narrow, caps) == model.squared_step_sum(timings, caps)

  if timings.size > 0 {
    last = timings.size - 1
    narrowing_keeps_sums(timings[..last], caps)
    prove narrow == narrowed(timings[..last]) + [narrow[last]]
    prove model.capped(narrow[last], caps) == model.capped(timings[last], caps)
  }
}

proof fn narrowing_keeps_ranks(timings: [Int], rank: Int, value: Int) {
  require model.is_at_rank(narrowed(timings), rank, value), value < u32.max_value()

  claim model.is_at_rank(timings, rank, value) and model.at_rank(timings, rank) == value

  prove narrowed(timings).count(timing => timing < value) == timings.count(timing => timing < value)
}

proof fn narrowing_keeps_caps(half: [Int], caps: Caps) {
  require model.are_caps_of(caps, narrowed(half)), caps.high < u32.max_value()

  claim model.are_caps_of(caps, half)

  (low_rank, high_rank) = (model.tail_of(half.size), half.size - 1 - model.tail_of(half.size))
  (first, last) =
    (model.at_rank(narrowed(half), low_rank), model.at_rank(narrowed(half), high_rank))
  prove first <= last
  narrowing_keeps_ranks(half, low_rank, first)
}

pub proof fn narrowing_keeps_the_summary(run: Run, timings: [Int]) {
  require model.is_capped_summary(run, narrowed(timings)), run.caps.high < u32.max_value()

  claim model.is_capped_summary(run, timings)

  (narrow, size) = (narrowed(timings), model.block_size_of(timings.size))
  narrowing_keeps_caps(timings[timings.size / 2..], run.caps)
  prove narrow[run.warm_up..] == narrowed(timings[run.warm_up..])
  narrowing_keeps_sums(timings[run.warm_up..], run.caps)
  last_quarter = model.end_of_quarters(timings.size, 3)
  prove narrow[last_quarter..] == narrowed(timings[last_quarter..])
  narrowing_keeps_sums(timings[last_quarter..], run.caps)
  prove every block in 0..timings.size / size {
    model.block_sums(narrow, size, run.caps)[block]
      == model.block_sums(timings, size, run.caps)[block]
  } by {
    prove narrow[block * size..][..size] == narrowed(timings[block * size..][..size])
    narrowing_keeps_sums(timings[block * size..][..size], run.caps)
  }
}

// The large timings from any place on are the last ones, so they restore the sum from there.
proof fn large_ones_restore_the_sum(written: [Int], from: Int, last: [Int]) {
  require 0 <= from <= written.size, last == large_among(written).last_items(last.size)
  require last.size == count_large(narrowed(written)[from..])

  spec excess = last.sum(timing => timing - u32.max_value())
  claim narrowed(written)[from..].sum() + excess == written[from..].sum()

  narrowing_takes_from_large_ones(written[from..])
}

proof fn narrowing_takes_from_large_ones(written: [Int]) {
  decreases written.size

  spec (narrow, large) = (narrowed(written), large_among(written))
  claim count_large(narrow) == large.size
  claim narrow.sum() + large.sum(timing => timing - u32.max_value()) == written.sum()

  if written.size > 0 { narrowing_takes_from_large_ones(written[..written.size - 1]) }
}
