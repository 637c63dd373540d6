// Decides which timings of a run are extreme.
import sorted
import ./timings { Timing }

// A timing outside the caps counts as if it were at the nearer one.
pub data Caps { low: Timing, high: Timing } where low <= high

// Widens the range from the 1st to the 99th percentile by its own width on each side. The extra
// unit allows for a coarse timer, on which both percentiles may be the same number.
pub fn Caps.around(timings: [Timing]) -> Caps {
  require not timings.is_empty()

  tail_size = min(timings.size.ceil_div(100), (timings.size - 1) / 2)
  low = nth_smallest(timings, tail_size)
  high = nth_smallest(timings, timings.size - 1 - tail_size)
  margin = i128(high) - low + 1
  Caps { low: Int(max(low - margin, 0)), high: Int(min(high + margin, Int.max_value())) }
}

fn nth_smallest(timings: [Timing], rank: Size) -> Timing {
  require rank < timings.size

  var scratch = copy timings
  sorted.select_nth(edit scratch, rank, (a, b) => a < b)
  scratch[rank]
}
