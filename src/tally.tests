import random

test "an extreme timing counts as its cap, and one at a cap is ordinary" {
  caps = Caps { low: 10, high: 20 }
  tally = Tally.of_block([9, 10, 15, 20, 900], caps)
  expect (tally.capped, tally.ordinary, tally.mean(), tally.variance(caps)) == (2, 3, 15.0, 25.0)
}

test "a full block of the largest timings doesn't overflow a lane" {
  caps = Caps { low: 0, high: each((1 << 27) - 1, 1 << 27, 1 << 32, Int.max_value()) }
  tally = Tally.of_block(List.filled(max_block_size, Int.max_value()), caps)
  expect tally.sum == i128(caps.high) * max_block_size
  expect tally.variance(caps) == 0.0
}

test "a small spread isn't lost beside a huge mean" {
  base = 1 << 62
  caps = Caps { low: base, high: base + 9 }
  expect Tally.of_block([base + 1, base + 2, base + 3], caps).variance(caps) == 1.0
}

test "blocks add up to what one timing at a time gives" (seed: u64, size: u8) {
  var rng = random.new(seed)
  limit = 1 << rng.between(1, 62)
  low = rng.below(limit / 2)
  caps = Caps { low, high: low + rng.below(limit / 2) }
  timings: List<Timing> = List.filled_by(Int(size) * 3, _ => rng.below(limit))

  var total = Tally {}
  for block in timings.chunks(rng.between(1, max_block_size)) {
    total.add(Tally.of_block(block, caps))
  }

  expect total.ordinary == timings.count(timing => caps.low <= timing <= caps.high)
  expect total.capped == timings.count(timing => timing < caps.low or timing > caps.high)
  expect total.sum == timings.sum(timing => i128(min(max(timing, caps.low), caps.high)))
  expect total.ordinary_sum
    == timings.filter(timing => caps.low <= timing <= caps.high).sum(timing => i128(timing))
}
