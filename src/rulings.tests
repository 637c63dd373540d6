import random
import ./samples { runs_at, usual }

// What a new build takes, as a percentage of the old one.
table Truth  | percent: Int {
  faster     | 95
  equivalent | 100
  slower     | 105
}

// How a benchmark's own timings vary. The more they do, the more a capped spike counts for.
type Shape = steady | slow_path | skewed

// Timings that repeat every 50, so that each part of a run takes as long as any other.
fn pattern_of(edit rng: random.Rng, shape: Shape) -> List<Int> {
  slow = rng.between(2000, 30_000)
  List.filled_by(50, at => match shape {
    :steady => rng.between(990, 1010)
    :slow_path => if at == 49 { slow } else { 1000 }
    :skewed => (1000.0 * rng.normal().exp()).to_int() else panic("it's a small number")
  })
}

// Runs of the pattern, in which one timing in each `period` also has a spike that the caps catch.
fn spiky_runs(edit rng: random.Rng, pattern: [Int], percent: Int, period: Int?) -> List<Run> {
  (spike, first) = (10_000_000 << rng.below(36), rng.below(100))
  run = Run.of(List.filled_by(5000, at => {
    has_spike = period is some(gap) and at % gap == first
    pattern[at % 50] * percent + if has_spike { spike } else { 0 }
  }))

  List.filled(20, run)
}

test "rare spikes can withhold a verdict, but don't change it" (
  seed: u64,
  truth: Truth,
  shape: Shape,
) {
  var rng = random.new(seed)
  pattern = pattern_of(edit rng, shape)
  periods: List<Int?> = [none, 127, 199, 499]
  (old_period, new_period) = (periods[rng.below(4)], periods[rng.below(4)])
  old_runs = spiky_runs(edit rng, pattern, 100, old_period)
  new_runs = spiky_runs(edit rng, pattern, truth.percent, new_period)
  verdict = Ruling.of(old_runs, new_runs, usual).verdict
  expect verdict.name == truth.name or verdict == :needs_more_runs
}

// Runs of 200 timings that are `cold` times as slow at first, and then settle at these levels.
fn warming_runs(levels: [Int], warm_up: Int, cold: Int) -> List<Run> {
  levels.map(level => Run.of(List.filled_by(200, at => if at < warm_up {
    cold * level
  } else {
    level
  })))
}

test "warm-up that ends before the last quarter is never most of a change that stands" (seed: u64) {
  var rng = random.new(seed)
  noise = 1 << rng.below(9)
  cold_levels = List.filled_by(10, _ => 1000 + rng.below(noise))
  level = rng.between(800, 1200)
  warm_levels = List.filled_by(10, _ => level + rng.below(noise))
  cold = warming_runs(cold_levels, rng.between(90, 150), rng.between(2, 5))
  warm = warming_runs(warm_levels, 0, 1)

  // Both are in units. Only the first is a difference between the builds.
  true_change = F64(warm_levels.sum() - cold_levels.sum()) / 10.0
  change = judge.mean(warm) - judge.mean(cold)
  for ruling in [Ruling.of(cold, warm, usual), Ruling.of(warm, cold, usual)] {
    if ruling.verdict is :slower | :faster { expect true_change / change > 0.499_999 }
  }
}

// Runs whose means are these sums of 21 timings, which few floats hold exactly. This doubt's means
// come from `others`.
fn Doubt.runs_with(self, sums: [Int], others: [Int]) -> List<Run> {
  var runs = runs_at(sums.map(sum => F64(sum) / 21.0))
  for at, edit run in runs {
    mean = F64(others[at]) / 21.0
    if self == :spikes { run.ordinary_mean = mean } else { run.late_mean = mean }
  }

  runs
}

test "exactly half of a change bears it out, however the means round, and less doesn't" (
  seed: u64,
) {
  var rng = random.new(seed)
  (level, run_count) = (10.pow(rng.between(4, 12)), rng.between(3, 9))
  sums = List.filled_by(run_count, _ => level + rng.below(50))
  rises = List.filled_by(run_count, _ => level / 3 + rng.below(50))
  (doubt, shortfall) = (each(Doubt.not_settled, Doubt.spikes), each(0, 1))
  faster = doubt.runs_with(sums, sums)
  slower = doubt.runs_with(
    List.filled_by(run_count, at => sums[at] + 2 * rises[at] + if at == 0 { shortfall } else { 0 }),
    List.filled_by(run_count, at => sums[at] + rises[at]),
  )

  doubts: List<Doubt> = if shortfall == 0 { [] } else { [doubt] }
  for (old_runs, new_runs, judged) in [
    (faster, slower, Verdict.slower),
    (slower, faster, Verdict.faster),
  ] {
    verdict = if shortfall == 0 { judged } else { :needs_more_runs }
    expect Ruling.of(old_runs, new_runs, usual) == Ruling { verdict, doubts }
  }
}

// Three runs a build, whose means go from one figure to the other. Given a doubt, only its means
// do.
fn ruling_on(from: F64, to: F64, doubt: Doubt?, policy: Policy) -> Ruling {
  old_runs = runs_at([from, from, from])
  new_runs = match doubt {
    none => runs_at([to, to, to])
    some(:not_settled) => old_runs.map(run => Run { ..run, late_mean: to })
    some(:stalls) => old_runs.map(run => Run { ..run, uncapped_mean: to })
    some(:spikes) => old_runs.map(run => Run { ..run, ordinary_mean: to })
  }

  Ruling.of(old_runs, new_runs, policy)
}

test "every kind of mean is beyond the tolerance only past a billionth of it" (seed: u64) {
  var rng = random.new(seed)
  (hundredths, scale) = (rng.between(1, 10_000), rng.between(1, 1000))
  policy = Policy { ..usual, tolerance: F64(hundredths) / 100.0 }

  // Before they're rounded, the means differ by the tolerance and this many ten-billionths of it.
  excess = each(0, 9, 11)
  (sum, rise) = (scale * 10.pow(14), scale * hundredths * (10.pow(10) + excess))
  (low, high) = (F64(sum) / 7e6, F64(sum + rise) / 7e6)
  for (from, to, beyond) in [(low, high, Verdict.slower), (high, low, Verdict.faster)] {
    verdict = if excess > 10 { beyond } else { :needs_more_runs }
    expect ruling_on(from, to, none, policy) == Ruling { verdict, doubts: [] }
    for doubt in Doubt.all {
      expect ruling_on(from, to, doubt, policy).doubts.has(doubt) == (excess > 10)
    }
  }
}
