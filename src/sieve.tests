import random
import ./timings { Timing }

// Sieves a run, whose strict blocks start at the block that has the timing at `strict_from`.
fn sieved(timings: [Timing], core: Core, strict_from: Size, has_ties: Bool = true) -> Run? {
  var sieve = Sieve(core, has_ties), batch = Batch()
  for at, block in timings.chunks(block_size).list() {
    if at == strict_from / block_size { sieve.begin_strict_blocks() }
    batch.extend(block)
    if batch.size < block_size { break }

    sieve.add_blocks(batch.timings())
    batch.drop_first(block_size)
  }

  sieve.finish(batch)
}

// The range that's left of the second half without this many timings at each end.
fn core_without(timings: [Timing], low_count: Size, high_count: Size) -> Core {
  half = timings[timings.size / 2..].sorted()
  Range { low: u32(half[low_count]), high: u32(half[half.size - 1 - high_count]) }
}

// A run with warm-up, dips and spikes, whose other timings take `spread` different values.
fn noisy_run(edit rng: random.Rng, size: Size, level: Timing, spread: Timing) -> List<Timing> {
  warm_up = rng.below(size / 3)
  List.filled_by(size, at => match rng.below(1000) {
    0 => rng.below(1 << rng.below(63))
    1 => rng.below(level + 1)
    else => (level + rng.below(spread)) * if at < warm_up { 3 } else { 1 }
  })
}

test "a core within the percentiles gives the summary of the whole run" {
  (level, spread) = each((0, 1), (0, 3), (40, 1), (40, 9), (3_000_000, 300_000), (1, 40_000_000))
  size = each(25_600, 25_601, 26_111, 26_113)
  var rng = random.new(u64(size + spread))
  timings = noisy_run(edit rng, size, level, spread)
  core = core_without(timings, 400, 400)
  expect sieved(timings, core, each(0, size / 2)) == Run.of(timings)
}

test "any core gives that summary or none" (seed: u64, has_ties: Bool) {
  var rng = random.new(seed)
  size = rng.between(25_500, 27_000)
  timings = noisy_run(edit rng, size, rng.below(1 << rng.below(26)), 1 << rng.below(26))

  // These are within a few timings of the percentiles, where a miscount would show.
  rank = size / 200
  core = core_without(timings, rank + rng.between(-1, 6), rank + rng.between(-1, 6))
  if sieved(timings, core, rng.below(size / 2 + 600), has_ties) is some(run) {
    expect run == Run.of(timings)
  }
}

test "the second half starts at its own timing, wherever that is in a block" {
  size = 25_600 + each(0, 2, 30, 32, 35, 510)

  // The slowest 1% end at the middle, so that one timing more or less would move the high cap.
  first_slow = size / 2 - 20
  end_of_slow = size / 2 + caps.tail_size(size - size / 2) + each(0, 1)
  timings: List<Timing> = List.filled_by(size, at => {
    if first_slow <= at < end_of_slow { 5000 + at } else { 100 + at % 11 }
  })

  expect sieved(timings, Range { low: 101, high: 109 }, 0) == Run.of(timings)
}

test "the largest core doesn't overflow a lane" {
  // The early timings are at the high cap, which is as large as a sieved timing can be.
  (low, high) = (core_limit - 1 - (1 << 27) / 3 + 2, core_limit - 1)
  timings: List<Timing> = List.filled_by(25_600, at => {
    if at < 1000 { Caps.widening(low, high).high } else if at % 2 == 0 { low } else { high }
  })

  expect sieved(timings, Range { low: u32(low), high: u32(high) }, 12_000) == Run.of(timings)
}

test "it has no answer for a short run, a wrong core, too few strict blocks, or wide caps" {
  timings: List<Timing> = List.filled_by(30_000, at => 100 + at % 11)
  core = Range { low: 100, high: 110 }
  expect sieved(timings, core, 15_000) == Run.of(timings)
  expect sieved(timings, core, 15_000, has_ties: false) is none
  expect sieved(timings, Range { low: 101, high: 109 }, 15_000, has_ties: false) == Run.of(timings)
  expect sieved(timings[..25_599], core, 0) is none
  expect sieved(timings, Range { low: 99, high: 110 }, 0) is none
  expect sieved(timings, Range { low: 100, high: 111 }, 0) is none
  expect sieved(timings, core, 15_256) is none
  expect sieved(timings.map(timing => if timing == 110 { 1 << 40 } else { timing }), core, 0)
    is none
}
