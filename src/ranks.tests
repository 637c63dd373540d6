import random

test "nth agrees with a sort" (seed: u64, size: u8) {
  var rng = random.new(seed)
  spread = 1 << rng.between(0, 32)
  least = each(0, (1 << 32) - spread)
  timings = List.filled_by(size, _ => u32(least + rng.below(spread)))
  for rank, timing in timings.sorted() { expect nth(timings, rank) == timing }
}

test "so it does if every pivot is the least timing left" {
  var timings = List<u32>()
  for timing in reverse 0..200 { timings.insert((timings.size + 1) / 2, u32(timing)) }
  expect nth(timings, 150) == 150
}
