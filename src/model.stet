// What a run's summary has to be: README.md's "How it decides", in exact arithmetic. It's never
// compiled. Both ways of reading a run are proved against it, so it must share no code with them.
import ./caps { Caps }
import ./line_model { is_readable, timings_in }
import ./runs { Run }
import ./timings { Timing }

// The file has no bad line, each of its timings is counted once, and this is their summary.
pub spec fn is_summary_of_file(run: Run, contents: [u8]) -> Bool {
  timings = timings_in(contents)
  is_readable(contents) and counts_each_once(run, timings) and is_summary(run, timings)
}

// Every field of the summary is the one that the plain version gives.
pub spec fn is_summary(run: Run, timings: [Int]) -> Bool {
  half = timings[end_of_quarters(timings.size, 2)..]
  is_capped_summary(run, timings)
    and identical(run.uncapped_mean, float(half.sum()) / float(half.size))
}

// The same, for the fields to which it makes no difference how far a timing is beyond its cap.
pub spec fn is_capped_summary(run: Run, timings: [Int]) -> Bool {
  opaque

  size = block_size_of(timings.size)
  counts_each_once(run, timings)
    and are_caps_of(run.caps, timings[timings.size / 2..])
    and run.warm_up % size == 0
    and is_best_cut(block_sums(timings, size, run.caps), run.warm_up / size)
    and identical(run.mean, mean_of(timings[run.warm_up..], run.caps))
    and identical(run.variance, variance_of(timings[run.warm_up..], run.caps))
    and identical(run.late_mean, mean_of(timings[end_of_quarters(timings.size, 3)..], run.caps))
    and identical(run.ordinary_mean, ordinary_mean_of(timings[run.warm_up..], run.caps))
}

// Every timing is counted once: as warm-up, which is at most half of the run, or else as capped if
// it's outside the caps, or else as ordinary.
pub spec fn counts_each_once(run: Run, timings: [Int]) -> Bool {
  run.warm_up + run.capped + run.ordinary == timings.size
    and run.warm_up <= timings.size / 2
    and run.capped == count_outside(timings[run.warm_up..], run.caps)
}

// Sorting the timings would put `value` at this rank.
pub spec fn is_at_rank(timings: [Int], rank: Int, value: Int) -> Bool {
  timings.count(timing => timing < value) <= rank < timings.count(timing => timing <= value)
}

pub spec fn at_rank(timings: [Int], rank: Int) -> Int {
  opaque
  timings.first_where(timing => is_at_rank(timings, rank, timing)) else 0
}

// The fastest and slowest 1% are set aside, rounded up, leaving at least one timing.
pub spec fn tail_of(count: Int) -> Int { min((count + 99) / 100, (count - 1) / 2) }

// The caps are the range of the rest, widened on each side by its own width plus 1.
pub spec fn are_caps_of(caps: Caps, half: [Int]) -> Bool {
  (low_rank, high_rank) = (tail_of(half.size), half.size - 1 - tail_of(half.size))
  (first, last) = (at_rank(half, low_rank), at_rank(half, high_rank))
  is_at_rank(half, low_rank, first)
    and is_at_rank(half, high_rank, last)
    and caps.low == max(2 * first - last - 1, 0)
    and caps.high == min(2 * last - first + 1, Int.max_value())
}

pub spec fn count_outside(timings: [Int], caps: Caps) -> Int {
  timings.count(timing => timing < caps.low or timing > caps.high)
}

// A timing outside the caps counts as the nearer one.
pub spec fn capped(timing: Int, caps: Caps) -> Int { min(max(timing, caps.low), caps.high) }

pub spec fn capped_sum(timings: [Int], caps: Caps) -> Int {
  timings.sum(timing => capped(timing, caps))
}

// The sum of just the timings that are within the caps.
pub spec fn ordinary_sum(timings: [Int], caps: Caps) -> Int {
  timings.sum(timing => if timing < caps.low or timing > caps.high { 0 } else { timing })
}

pub spec fn capped_squares(timings: [Int], caps: Caps) -> Int {
  timings.sum(timing => capped(timing, caps) * capped(timing, caps))
}

// How often a width has to be halved to fit in 27 bits.
pub spec fn halvings(width: Int) -> Int {
  decreases max(width, 0)
  claim result >= 0

  if width < 1 << 27 { 0 } else { 1 + halvings(width / 2) }
}

// Spread is measured by the top 27 bits of a capped timing's distance from the low cap.
pub spec fn steps(timing: Int, caps: Caps) -> Int {
  (capped(timing, caps) - caps.low) >> halvings(caps.high - caps.low)
}

pub spec fn step_sum(timings: [Int], caps: Caps) -> Int {
  timings.sum(timing => steps(timing, caps))
}

pub spec fn squared_step_sum(timings: [Int], caps: Caps) -> Int {
  timings.sum(timing => steps(timing, caps) * steps(timing, caps))
}

pub spec fn block_size_of(count: Int) -> Int { max(1, min(count / 100, 256)) }

// How many timings are in the first quarters of a run's full blocks, rounded down to a block.
pub spec fn end_of_quarters(count: Int, quarters: Int) -> Int {
  require count >= 0, 0 <= quarters <= 3

  claim 0 <= result <= count

  size = block_size_of(count)
  count / size * quarters / 4 * size
}

// A short last block has no say in where warm-up ends.
pub spec fn block_sums(timings: [Int], size: Int, caps: Caps) -> [Int] {
  require size >= 1

  claim result.size == timings.size / size

  range_list(0, timings.size / size)
    .map(block => { step_sum(timings[block * size..][..size], caps) })
}

// Warm-up ends at the earliest block, in the first half, that leaves the least error.
pub spec fn is_best_cut(sums: [Int], cut: Int) -> Bool {
  opaque

  0 <= cut <= sums.size / 2
    and (every other in 0..cut { squared_error(sums[cut..]) < squared_error(sums[other..]) })
    and every other in cut..sums.size / 2 + 1 {
      not squared_error(sums[other..]) < squared_error(sums[cut..])
    }
}

// The variance of the sums, divided by their count.
pub spec fn squared_error(sums: [Int]) -> F64 {
  opaque

  count = float(sums.size)
  float(scatter(sums.size, sums.sum(), sums.sum(sum => sum * sum))) / (count * count * count)
}

// The variance of some numbers, times the square of their count.
pub spec fn scatter(count: Int, sum: Int, squares: Int) -> Int { squares * count - sum * sum }

pub spec fn mean_of(steady: [Int], caps: Caps) -> F64 {
  float(capped_sum(steady, caps)) / float(steady.size)
}

pub spec fn ordinary_mean_of(steady: [Int], caps: Caps) -> F64 {
  float(ordinary_sum(steady, caps)) / float(steady.size - count_outside(steady, caps))
}

pub spec fn variance_of(steady: [Int], caps: Caps) -> F64 {
  if steady.size < 2 { return 0.0 }

  spread = scatter(steady.size, step_sum(steady, caps), squared_step_sum(steady, caps))
  in_steps = float(spread) / (float(steady.size) * float(steady.size - 1))
  in_steps.ldexp(2 * min(halvings(caps.high - caps.low), 64))
}

// The nearest float. No sum of a run that fits in memory is beyond an i128.
pub spec fn float(number: Int) -> F64 {
  if i128.min_value() <= number <= i128.max_value() { F64(i128(number)) } else { 0.0 }
}

pub proof fn rank_has_one_value(timings: [Int], rank: Int, value: Int) {
  require is_at_rank(timings, rank, value)

  claim at_rank(timings, rank) == value
}

// Counting gives the same percentiles as sorting does.
pub proof fn ranks_are_those_of_a_sort(timings: [Timing], rank: Size) {
  require rank < timings.size

  claim is_at_rank(timings, rank, timings.sorted()[rank])
  claim at_rank(timings, rank) == timings.sorted()[rank]

  in_order = timings.sorted()
  value = in_order[rank]
  rank_has_one_value(timings, rank, value)
}

// A run has only one summary, so every way of reading it gives the same one, to the last bit.
pub proof fn summaries_agree(a: Run, b: Run, timings: [Int]) {
  require is_summary(a, timings), is_summary(b, timings)

  claim identical(a, b)

  size = block_size_of(timings.size)
  one_cut_is_best(block_sums(timings, size, a.caps), a.warm_up / size, b.warm_up / size)
}

proof fn one_cut_is_best(sums: [Int], a: Int, b: Int) {
  require is_best_cut(sums, a), is_best_cut(sums, b)

  claim a == b
}

// A slowdown in many iterations isn't capped away: of the half that sets the caps, at most 1% is
// beyond either one, rounded up.
pub proof fn few_are_capped(half: [Timing], caps: Caps) {
  require are_caps_of(caps, half)

  claim half.count(timing => timing > caps.high) <= (half.size + 99) / 100
  claim half.count(timing => timing < caps.low) <= (half.size + 99) / 100
}
