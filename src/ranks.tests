import random

test "nth agrees with a sort, whatever the guess" (seed: u64, size: u8) {
  var rng = random.new(seed)
  spread = 1 << rng.between(0, 32)
  least = each(0, (1 << 32) - spread)
  timings = List.filled_by(size, _ => u32(least + rng.below(spread)))
  for rank, timing in timings.sorted() {
    (guess, reach) = (u32(least + rng.below(spread)), u32(rng.below(spread)))
    expect nth(timings, rank, guess, reach) == timing
  }
}
