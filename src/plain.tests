// The plain version of a run's summary, written from README.md. It sorts, takes one timing at a
// time, and tries each cut from scratch. It must share no code with the version that it checks.

pub data Summary {
  warm_up: Int = 0,
  capped: Int = 0,
  ordinary: Int = 0,
  low: Int,
  high: Int,
  mean: F64 = 0.0,
  variance: F64 = 0.0,
  late_mean: F64 = 0.0,
  uncapped_mean: F64 = 0.0,
  ordinary_mean: F64 = 0.0,
}

pub fn summarize(timings: [Int]) -> Summary {
  (low, high) = caps_of(timings)
  limited = timings.map(timing => min(max(timing, low), high))
  warm_up = warm_up_of(limited, low, high)

  var summary = Summary { low, high }
  for at, timing in timings {
    if at < warm_up {
      summary.warm_up += 1
    } else if timing < low or timing > high {
      summary.capped += 1
    } else {
      summary.ordinary += 1
    }
  }

  steady = limited[warm_up..]
  total = steady.sum(timing => i128(timing))
  summary.mean = F64(total) / F64(steady.size)
  if steady.size > 1 {
    deviations = steady.map(timing => F64(i128(timing) * steady.size - total) / F64(steady.size))
    summary.variance = deviations.sum(deviation => deviation * deviation) / F64(steady.size - 1)
  }

  block_size = block_size_of(timings)
  full_blocks = timings.size / block_size
  summary.late_mean = mean_of(limited[full_blocks * 3 / 4 * block_size..])
  summary.uncapped_mean = mean_of(timings[full_blocks / 2 * block_size..])
  summary.ordinary_mean = mean_of(timings[warm_up..].filter(timing => low <= timing <= high))
  summary
}

fn mean_of(timings: [Int]) -> F64 { F64(timings.sum(timing => i128(timing))) / F64(timings.size) }

fn block_size_of(timings: [Int]) -> Int { max(1, min(timings.size / 100, 256)) }

fn caps_of(timings: [Int]) -> (Int, Int) {
  var middle = timings[timings.size / 2..].sorted()
  for _ in 0..(middle.size + 99) / 100 {
    if middle.size > 2 { middle = copy middle[1..middle.size - 1] }
  }

  (first, last) = (i128(middle[0]), i128(middle[middle.size - 1]))
  (Int(max(2 * first - last - 1, 0)), Int(min(2 * last - first + 1, Int.max_value())))
}

fn warm_up_of(limited: [Int], low: Int, high: Int) -> Int {
  var step = 1
  while (high - low) / step >= 2.pow(27) { step *= 2 }

  block_size = block_size_of(limited)
  var sums = List.filled(limited.size / block_size, i128(0))
  for at in 0..sums.size * block_size { sums[at / block_size] += (limited[at] - low) / step }

  var best = 0
  for cut in 1..=sums.size / 2 {
    if squared_error(sums[cut..]) < squared_error(sums[best..]) { best = cut }
  }

  best * block_size
}

// The variance of the sums, divided by their count.
fn squared_error(sums: [i128]) -> F64 {
  count = F64(sums.size)
  F64(sums.sum(sum => sum * sum) * sums.size - sums.sum() * sums.sum()) / (count * count * count)
}
