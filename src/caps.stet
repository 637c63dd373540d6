// Decides which timings of a run are extreme.
import masks
import sorted
import ./timings { Timing }

// A timing outside the caps counts as if it were at the nearer one.
pub data Caps { low: Timing, high: Timing } where low <= high

pub spec fn Caps.count_outside(self, timings: [Timing]) -> Int {
  timings.count(timing => timing < @low or timing > @high)
}

// Widens the range from the 1st to the 99th percentile.
pub fn Caps.around(timings: [Timing]) -> Caps {
  require not timings.is_empty()

  rank = tail_size(timings.size)
  Caps.widening(nth(timings, rank, (a, b) => a < b), nth(timings, rank, (a, b) => a > b))
}

// How many of `count` timings are set aside at each end, to leave the 1st to the 99th percentile.
pub fn tail_size(count: Size) -> Size {
  require count > 0

  min(count.ceil_div(100), (count - 1) / 2)
}

// Widens a range by its own width on each side. The extra unit allows for a coarse timer, on which
// both ends may be the same number.
pub fn Caps.widening(low: Timing, high: Timing) -> Caps {
  require low <= high

  margin = i128(high) - low + 1
  Caps { low: Int(max(low - margin, 0)), high: Int(min(high + margin, Int.max_value())) }
}

// Returns the timing that sorting by `before` would put at `rank`. It's exact for any rank, and
// quick for one in the first percent: a sample says where the first 2% end, and only the timings
// before that are copied and searched.
fn nth(timings: [Timing], rank: Size, before: fn(Timing, Timing) -> Bool) -> Timing {
  require rank < timings.size

  sample_size = min(timings.size / 16, 4096)
  if sample_size >= 64 {
    stride = timings.size / sample_size
    sample = List.filled_by(sample_size, at => timings[at * stride])
    limit = select(sample, sample_size / 50 + 4, before)
    front = keep_few(timings, timing => before(timing, limit))
    if rank < front.size { return select(front, rank, before) }

    // A coarse timer gives many ties, so the answer is often the limit itself.
    if rank < front.size + count_of(timings, limit) { return limit }
  }

  select(timings, rank, before)
}

fn select(take timings: List<Timing>, rank: Size, before: fn(Timing, Timing) -> Bool) -> Timing {
  require rank < timings.size

  sorted.select_nth(edit timings, rank, before)
  timings[rank]
}

// A filter that tests 64 timings at once, for when it keeps few of them.
simd fn keep_few(timings: [Timing], is_kept: fn(Timing) -> Bool) -> List<Timing> {
  var kept = List<Timing>(), at: Size = 0
  while at + 64 <= timings.size {
    var found = masks.bitmask_x64(lane => is_kept(timings[at + lane]))
    while found != 0 {
      kept.push(timings[at + masks.first_set_bit(found)])
      found = masks.clear_first_set_bit(found)
    }

    at += 64
  }

  kept.append(timings[at..].filter(is_kept))
  kept
}

simd fn count_of(timings: [Timing], wanted: Timing) -> Size {
  var count: Size = 0
  for timing in timings { count += Int(timing == wanted) }
  count
}
