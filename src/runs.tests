import random
import ./checks { expect_plain_summary }

test "any timings get the plain version's summary" (timings: List<Timing>) {
  if not timings.is_empty() { expect_plain_summary(Run.of(timings), timings) }
}

type Shape = steady | slow_start | fast_start | rising | falling | periodic | coarse_timer

fn shaped_run(edit rng: random.Rng, shape: Shape, size: Size) -> List<Timing> {
  noise = 1 << rng.below(40)
  (turn, period) = (rng.below(size), 1 << rng.below(8))
  List.filled_by(size, at => {
    level = match shape {
      :steady => 10
      :slow_start => if at < turn { 30 } else { 10 }
      :fast_start => if at < turn { 1 } else { 10 }
      :rising => at
      :falling => size - at
      :periodic => if at % period == 0 { 50 } else { 10 }
      :coarse_timer => return noise * (10 + Int(rng.chance(0.01)) - Int(rng.chance(0.01)))
    }

    if rng.chance(0.003) { rng.below(Int.max_value()) } else { level * noise + rng.below(noise) }
  })
}

test "runs of every shape get the plain version's summary" (seed: u64, shape: Shape) {
  var rng = random.new(seed)
  size = rng.between(1, 1 << rng.between(1, 13))
  timings = shaped_run(edit rng, shape, size)
  expect_plain_summary(Run.of(timings), timings)
}

test "runs at the sizes where the blocks change get the plain version's summary" {
  size = each(1, 2, 3, 4, 5, 199, 200, 201, 25_599, 25_600, 25_601, 25_855, 70_001)
  var rng = random.new(u64(size))
  timings = shaped_run(edit rng, each(Shape.all), size)
  expect_plain_summary(Run.of(timings), timings)
}

// Timings of 1,000 give or take 10, after a warm-up that's twice as slow.
fn warming_run(warm_up: Size, size: Size) -> List<Timing> {
  var rng = random.new(1)
  List.filled_by(size, at => rng.between(990, 1010) * if at < warm_up { 2 } else { 1 })
}

test "warm-up is discarded, to the end of its block" {
  (warm_up, size) = each((3, 20), (150, 1000), (450, 1000), (1000, 100_000))
  run = Run.of(warming_run(warm_up, size))
  expect warm_up <= run.warm_up <= warm_up + size / 20
  expect run.capped == 0 and run.mean.is_near(1000.0, 3.0)
}

test "a huge spike neither hides warm-up nor passes for it" {
  var timings = warming_run(500, 10_000)
  timings[each(4000, 9000)] = 1_000_000_000_000
  run = Run.of(timings)
  expect (run.warm_up, run.capped) == (500, 1)
  expect run.mean.is_near(1000.0, 0.5)
}

test "identical timings have no warm-up, unless slower ones come first" {
  expect Run.of(List.filled(500, 7)).warm_up == 0
  expect Run.of(List.filled_by(500, at => if at < 50 { 70 } else { 7 })).warm_up == 50
}

test "a stall in one iteration out of fifty counts in full" {
  run = Run.of(List.filled_by(10_000, at => if at % 50 == 49 { 51_000 } else { 1000 }))
  expect (run.capped, run.mean) == (0, 2000.0)
}

test "the late mean starts at a block, is capped, and includes a short last block" {
  // There are 101 full blocks of 3, so it's of the timings from 75 * 3 to 304.
  expect Run.of(List.filled_by(305, at => at)).late_mean == 264.5
  expect Run.of(List.filled_by(40, at => if at == 35 { 9000 } else { 10 })).late_mean == 10.1
  expect Run.of([7]).late_mean == 7.0
}

test "the uncapped mean starts at a block, and takes timings of any size in full" {
  // It's of the timings from 50 * 3 to 304.
  expect Run.of(List.filled_by(305, at => at)).uncapped_mean == 227.0
  expect Run.of(List.filled_by(40, at => if at == 35 { 9000 } else { 10 })).uncapped_mean == 459.5
  expect Run.of(List.filled(40, Int.max_value())).uncapped_mean == F64(Int.max_value())
}

test "the ordinary mean leaves out warm-up, dips and spikes, but not a timing at a cap" {
  // The caps are 999 and 1001.
  var timings: List<Timing> = List.filled_by(1000, at => if at < 196 { 3000 } else { 1000 })
  for at, timing in [0, 998, 999, 1001, 1001, 1002, Int.max_value()] {
    timings[600 + 50 * at] = timing
  }

  run = Run.of(timings)
  expect (run.warm_up, run.capped, run.ordinary) == (200, 4, 796)
  expect run.ordinary_mean == 796_001.0 / 796.0
}

test "the ordinary mean uses every bit, however wide the caps are" {
  run = Run.of(List.filled_by(1000, at => if at == 700 {
    1 << 60
  } else if at % 2 == 0 {
    1
  } else {
    (1 << 40) + 3
  }))

  expect (run.warm_up, run.capped) == (0, 1)
  expect run.ordinary_mean == F64(499 + 500 * ((1 << 40) + 3)) / 999.0
}
