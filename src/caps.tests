import random

fn with_spikes(count: Size) -> List<Timing> {
  List.filled_by(1000, i => if i < count { 5000 } else { 100 + i % 11 })
}

test "one slow timing in a hundred is extreme, but any more are part of the benchmark" {
  expect Caps.around(with_spikes(10)) == Caps { low: 89, high: 121 }
  expect Caps.around(with_spikes(11)).high > 5000
}

test "a short run's spike is extreme too" {
  expect Caps.around([101, 9000, 100, 104, 102]) == Caps { low: 97, high: 108 }
}

test "caps stay within the range of a timing" {
  expect Caps.around([0]) == Caps { low: 0, high: 1 }
  expect Caps.around([Int.max_value(), 0]) == Caps { low: 0, high: Int.max_value() }
}

test "at most 2% of the timings, rounded up at each end, are outside the caps" (
  timings: List<Timing>,
) {
  if timings.is_empty() { return }
  caps = Caps.around(timings)
  expect timings.count(timing => timing < caps.low) <= timings.size.ceil_div(100)
  expect timings.count(timing => timing > caps.high) <= timings.size.ceil_div(100)
}

test "nth agrees with a sort, at every rank near the sample's limit" {
  var rng = random.new(3)
  distinct_values = each(1, 3, 200, 1 << 40)
  timings: List<Timing> = List.filled_by(each(1024, 1087), _ => rng.below(distinct_values))
  in_order = timings.sorted()
  for rank in 0..400 {
    expect nth(timings, rank, (a, b) => a < b) == in_order[rank]
    expect nth(timings, rank, (a, b) => a > b) == in_order[timings.size - 1 - rank]
  }

  expect select_by_sorting(timings, 10, (a, b) => a < b) == in_order[10]
}

test "a sample that only meets the fastest timings doesn't mislead it" {
  timings: List<Timing> = List.filled_by(1600, at => if at % 16 == 0 { at } else { 5000 + at })
  expect nth(timings, 16, (a, b) => a < b) == 256
}
