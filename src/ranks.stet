// Finds the timing at a rank by halving a range of values, and counting with vector code. On a few
// thousand timings that's quicker than moving them about, since no branch depends on them.
import ./model

// Returns the timing that sorting would put at `rank`. It's quicker if that's within `reach` of
// the guess.
pub fn nth(timings: [u32], rank: Size, guess: u32, reach: u32) -> u32 {
  require rank < timings.size

  claim model.is_at_rank(timings, rank, result)

  var low = guess.saturating_sub(reach), high = guess.saturating_add(reach)
  if count_below(timings, low) > rank { low = 0 }
  if count_up_to(timings, high) <= rank { high = u32.max_value() }
  while low < high {
    invariant timings.count(timing => timing < low)
      <= rank
      < timings.count(timing => timing <= high)

    middle = low + (high - low) / 2
    if count_up_to(timings, middle) > rank { high = middle } else { low = middle + 1 }
  }

  low
}

pub fn count_below(timings: [u32], limit: u32) -> Size {
  claim result == timings.count(timing => timing < limit)

  if limit == 0 { 0 } else { count_up_to(timings, limit - 1) }
}

pub fn count_above(timings: [u32], limit: u32) -> Size {
  claim result == timings.count(timing => timing > limit)

  timings.size - count_up_to(timings, limit)
}

simd fn count_up_to(timings: [u32], limit: u32) -> Size {
  claim result == timings.count(timing => timing <= limit)

  var total: Size = 0

  // A chunk is too short to wrap a lane.
  for chunk in timings.chunks(1 << 30) {
    var counts = [u32(0); 32], at: Size = 0
    while at + 32 <= chunk.size {
      invariant at <= chunk.size and counts.sum() == chunk[..at].count(timing => timing <= limit)

      for k in 0..32 {
        invariant counts.sum() == chunk[..at + k].count(timing => timing <= limit)

        counts[k] = counts[k] +% u32(chunk[at + k] <= limit)
      }

      at += 32
    }

    var count: u32 = 0
    for k in 0..32 {
      invariant count == counts[..k].sum()

      count = count +% counts[k]
    }

    for done, timing in chunk[at..] {
      invariant count == chunk[..at + done].count(other => other <= limit)

      count = count +% u32(timing <= limit)
    }

    total += count
  }

  total
}
