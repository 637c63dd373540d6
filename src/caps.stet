// Decides which timings of a run are extreme.
import masks
import sorted
import ./model
import ./timings { Timing }

// A timing outside the caps counts as if it were at the nearer one.
pub data Caps { low: Timing, high: Timing } where low <= high

// Widens the range from the 1st to the 99th percentile.
pub fn Caps.around(timings: [Timing]) -> Caps {
  require not timings.is_empty()

  claim model.are_caps_of(result, timings)

  rank = tail_size(timings.size)
  (first, last) = (nth(timings, rank, (a, b) => a < b), nth(timings, rank, (a, b) => a > b))
  proof model.rank_has_one_value(timings, rank, first)
  proof model.rank_has_one_value(timings, timings.size - 1 - rank, last)
  Caps.widening(first, last)
}

// How many of `count` timings are set aside at each end, to leave the 1st to the 99th percentile.
pub fn tail_size(count: Size) -> Size {
  require count > 0

  min(count.ceil_div(100), (count - 1) / 2)
}

// Widens a range by its own width on each side. The extra unit allows for a coarse timer, on which
// both ends may be the same number.
pub fn Caps.widening(low: Timing, high: Timing) -> Caps {
  require low <= high

  margin = i128(high) - low + 1
  Caps { low: Int(max(low - margin, 0)), high: Int(min(high + margin, Int.max_value())) }
}

// Returns the timing that sorting by `before` would put at `rank`. It's exact for any rank, and
// quick for one in the first percent: a sample says where the first 2% end, and only the timings
// before that are copied and searched.
fn nth(timings: [Timing], rank: Size, before: fn(Timing, Timing) -> Bool) -> Timing {
  require rank < timings.size

  claim is_nth(timings, rank, result, before)

  sample_size = min(timings.size / 16, 4096)
  if sample_size >= 64 {
    stride = timings.size / sample_size
    sample = List.filled_by(sample_size, at => timings[at * stride])
    limit = select(sample, sample_size / 50 + 4, before)
    front = keep_few(timings, timing => before(timing, limit))
    if rank < front.size { return select(front, rank, before) }

    // A coarse timer gives many ties, so the answer is often the limit itself.
    if rank < front.size + count_of(timings, limit) { return limit }
  }

  select(timings, rank, before)
}

spec fn is_nth(
  timings: [Timing],
  rank: Int,
  value: Timing,
  before: fn(Timing, Timing) -> Bool,
) -> Bool {
  timings.count(timing => before(timing, value)) <= rank
    and timings.count(timing => not before(value, timing)) > rank
}

// select_nth doesn't claim an order, so its answer is checked, and a sort stands behind it.
fn select(timings: [Timing], rank: Size, before: fn(Timing, Timing) -> Bool) -> Timing {
  require rank < timings.size

  claim is_nth(timings, rank, result, before)

  var moved = copy timings
  sorted.select_nth(edit moved, rank, before)
  found = moved[rank]
  if timings.count(timing => before(timing, found)) <= rank
      and timings.count(timing => not before(found, timing)) > rank {
    return found
  }

  select_by_sorting(timings, rank, before)
}

fn select_by_sorting(timings: [Timing], rank: Size, before: fn(Timing, Timing) -> Bool) -> Timing {
  require rank < timings.size

  claim is_nth(timings, rank, result, before)

  var in_order = copy timings
  in_order.sort_with(before)
  found = in_order[rank]
  found
}

// A filter that tests 64 timings at once, for when it keeps few of them.
simd fn keep_few(timings: [Timing], is_kept: fn(Timing) -> Bool) -> List<Timing> {
  claim result == timings.filter(is_kept)

  var kept = List<Timing>(), at: Size = 0
  while at + 64 <= timings.size {
    invariant at <= timings.size and kept == timings[..at].filter(is_kept)

    var found = masks.bitmask_x64(lane => is_kept(timings[at + lane]))
    spec var from = 0
    while found != 0 {
      invariant 0 <= from <= 64 and kept == timings[..at + from].filter(is_kept)
      invariant every k in 0..64 {
        has_bit(found, k) == (k >= from and is_kept(timings[at + k]))
      }

      spec next = masks.first_set_bit(found)
      proof filter_none(timings[at + from..at + next], is_kept)
      prove timings[..at + next].filter(is_kept) == kept
      spec from = next + 1
      kept.push(timings[at + masks.first_set_bit(found)])
      found = masks.clear_first_set_bit(found)
    }

    proof filter_none(timings[at + from..at + 64], is_kept)
    at += 64
  }

  kept.append(timings[at..].filter(is_kept))
  kept
}

simd fn count_of(timings: [Timing], wanted: Timing) -> Size {
  claim result == timings.count(timing => timing == wanted)

  var count: Size = 0
  for timing in timings { count += Int(timing == wanted) }
  count
}
