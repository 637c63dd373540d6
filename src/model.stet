// What a run's summary has to be: README.md's "How it decides", in exact arithmetic. It's never
// compiled. Both ways of reading a run are proved against it, so it must share no code with them.
import ./caps { Caps }
import ./runs { Run }
import ./timings { Timing }

// Sorting the timings would put `value` at this rank.
pub spec fn is_at_rank(timings: [Int], rank: Int, value: Int) -> Bool {
  timings.count(timing => timing < value) <= rank < timings.count(timing => timing <= value)
}

pub spec fn at_rank(timings: [Int], rank: Int) -> Int {
  opaque
  timings.first_where(timing => is_at_rank(timings, rank, timing)) else 0
}

// The fastest and slowest 1% are set aside, rounded up, leaving at least one timing.
pub spec fn tail_of(count: Int) -> Int { min((count + 99) / 100, (count - 1) / 2) }

// The caps are the range of the rest, widened on each side by its own width plus 1.
pub spec fn are_caps_of(caps: Caps, half: [Int]) -> Bool {
  (first, last) =
    (at_rank(half, tail_of(half.size)), at_rank(half, half.size - 1 - tail_of(half.size)))
  caps.low == max(2 * first - last - 1, 0)
    and caps.high == min(2 * last - first + 1, Int.max_value())
}

pub spec fn count_outside(timings: [Int], caps: Caps) -> Int {
  timings.count(timing => timing < caps.low or timing > caps.high)
}

// A timing outside the caps counts as the nearer one.
pub spec fn capped(timing: Int, caps: Caps) -> Int { min(max(timing, caps.low), caps.high) }

pub spec fn capped_sum(timings: [Int], caps: Caps) -> Int {
  timings.sum(timing => capped(timing, caps))
}

// How often a width has to be halved to fit in 27 bits.
pub spec fn halvings(width: Int) -> Int {
  decreases max(width, 0)
  claim result >= 0

  if width < 1 << 27 { 0 } else { 1 + halvings(width / 2) }
}

// Spread is measured by the top 27 bits of a capped timing's distance from the low cap.
pub spec fn steps(timing: Int, caps: Caps) -> Int {
  (capped(timing, caps) - caps.low) >> halvings(caps.high - caps.low)
}

pub spec fn step_sum(timings: [Int], caps: Caps) -> Int {
  timings.sum(timing => steps(timing, caps))
}

pub spec fn squared_step_sum(timings: [Int], caps: Caps) -> Int {
  timings.sum(timing => steps(timing, caps) * steps(timing, caps))
}

pub proof fn rank_has_one_value(timings: [Int], rank: Int, value: Int) {
  require is_at_rank(timings, rank, value)

  claim at_rank(timings, rank) == value

  prove timings.has(value)
  prove every other in timings {
    if is_at_rank(timings, rank, other) { other == value }
  }

  unfold at_rank(timings, rank)
}

// Counting gives the same percentiles as sorting does.
pub proof fn ranks_are_those_of_a_sort(timings: [Timing], rank: Size) {
  require rank < timings.size

  claim is_at_rank(timings, rank, timings.sorted()[rank])
  claim at_rank(timings, rank) == timings.sorted()[rank]

  in_order = timings.sorted()
  value = in_order[rank]
  prove in_order[rank..].count(timing => timing < value) == 0
  prove in_order[..rank + 1].count(timing => timing <= value) == rank + 1
  prove is_at_rank(in_order, rank, value)
  rank_has_one_value(timings, rank, value)
}
