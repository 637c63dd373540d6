// Finds the timing at a rank by halving a range of values, and counting with vector code. On a few
// thousand timings that's quicker than moving them about, since no branch depends on them.
import cpu/simd512

// Returns the timing that sorting would put at `rank`.
pub fn nth(timings: [u32], rank: Size) -> u32 {
  require rank < timings.size

  var low: u32 = 0, high = u32.max_value()
  while low < high {
    middle = low + (high - low) / 2
    if count_up_to(timings, middle) > rank { high = middle } else { low = middle + 1 }
  }

  low
}

pub simd fn count_up_to(timings: [u32], limit: u32) -> Size {
  simd512.enable()
  var total: Size = 0

  // Counting in 32 bits keeps the lanes as narrow as the timings, and a chunk can't wrap that.
  for chunk in timings.chunks(1 << 30) {
    var count: u32 = 0
    for timing in chunk { count = count +% u32(timing <= limit) }
    total += count
  }

  total
}

test "nth agrees with a sort" (timings: List<u32>) {
  for rank, timing in timings.sorted() { expect nth(timings, rank) == timing }
}
