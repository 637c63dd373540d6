import random
import ./samples { runs_at, usual }
import ./timings { Timing }

fn verdict_on(old_means: [F64], new_means: [F64]) -> Verdict {
  tentative_verdict(runs_at(old_means), runs_at(new_means), usual)
}

test verdict_on {
  [999.0, 1000.0, 1001.0], [1099.0, 1100.0, 1101.0] => :slower
  [999.0, 1000.0, 1001.0], [899.0, 900.0, 901.0]    => :faster
  [999.0, 1000.0, 1001.0], [1000.0, 1001.0, 1002.0] => :equivalent
  [999.0, 1000.0, 1001.0], [1000.0, 1001.0, 1600.0] => :needs_more_runs
  [900.0, 1000.0, 1100.0], [900.0, 1000.0, 1100.0]  => :needs_more_runs
  [1000.0, 1000.0], [1019.9, 1019.9]                => :equivalent
  [1000.0, 1000.0], [1020.1, 1020.1]                => :slower
  [1020.1, 1020.1], [1000.0, 1000.0]                => :faster
  [0.0, 0.0], [0.0, 0.0]                            => :needs_more_runs
  [0.0, 0.0], [5.0, 5.0]                            => :slower
  [1000.0], [9000.0]                                => :needs_more_runs
  [1000.0], [1000.0, 1000.0, 1000.0]                => :needs_more_runs
  [], [1000.0, 1000.0]                              => :needs_more_runs
}

test "the margin is the one worked out by hand" {
  // The margins are 4.303 * 10 / sqrt(3) and 12.706 * 2.
  found = change(runs_at([90.0, 100.0, 110.0]), runs_at([118.0, 122.0]), 95.0)
  expect found is some(gap) and gap.value == 20.0 and gap.margin.to_fixed(2) == "35.54"
}

test "a spread is the variance of the means, or what the runs' own variances allow" {
  runs = runs_at([90.0, 100.0, 110.0])
  expect spread(runs) == 100.0
  expect spread(runs.map(run => Run { ..run, ordinary: 10, variance: 5000.0 })).to_fixed(2)
    == "500.01"
}

test "short runs that happen to agree aren't taken as precise" {
  (before, after) = (Run.of([90, 90, 130, 80, 100, 120]), Run.of([95, 95, 140, 90, 110, 130]))
  expect tentative_verdict([before, before], [after, after], usual) == :needs_more_runs
  expect tentative_verdict([Run.of([5]), Run.of([5])], [Run.of([6]), Run.of([6])], usual)
    == :needs_more_runs
}

// Judges 1,000 pairs of builds, whose runs vary by `noise` of their mean, and counts the verdicts.
fn trials(run_counts: (Size, Size), noise: (F64, F64), slowdown: F64, wanted: [Verdict]) -> Int {
  var rng = random.new(7), count = 0
  for _ in 0..1000 {
    before = List.filled_by(run_counts.0, _ => 1000.0 * (1.0 + noise.0 * rng.normal()))
    after = List.filled_by(run_counts.1, _ => 1000.0 * (1.0 + slowdown + noise.1 * rng.normal()))
    count += Int(wanted.has(verdict_on(before, after)))
  }

  count
}

// At 99% confidence, 10 mistakes in 1,000 are allowed on average, and 20 is three deviations more.
test "noise is seldom blamed on the build" {
  run_counts = each((2, 2), (2, 20), (5, 5))
  noise = each((0.1, 0.1), (0.1, 0.001))
  expect trials(run_counts, noise, 0.0, [:faster, :slower]) <= 20
}

test "a slowdown just past the tolerance is seldom called equivalent or faster" {
  noise = each(0.002, 0.02, 0.1)
  expect trials(each((2, 2), (10, 10)), (noise, noise), 0.021, [:equivalent, :faster]) <= 10
}

test "enough runs reach the right verdict" {
  expect trials((10, 10), (0.02, 0.02), 0.1, [:slower]) >= 990
  expect trials((10, 10), (0.005, 0.005), 0.0, [:equivalent]) >= 990
}

// Five runs of 2,000 timings, which are near 1,000 until `change_timing` is applied.
fn measure(seed: u64, change_timing: fn(Int, Timing) -> Timing) -> List<Run> {
  var rng = random.new(seed)
  List.filled_by(5, _ => {
    Run.of(List.filled_by(2000, at => change_timing(at, rng.between(950, 1050))))
  })
}

test "from raw timings, only a lasting slowdown is called one" {
  before = measure(1, (_, timing) => timing)
  long_warm_up = measure(2, (at, timing) => if at < 700 { timing * 5 } else { timing })
  rare_spikes = measure(3, (at, timing) => if at % 400 == 399 { timing * 1000 } else { timing })
  frequent_stalls = measure(4, (at, timing) => if at % 20 == 19 { timing * 5 } else { timing })
  expect tentative_verdict(before, long_warm_up, usual) == :equivalent
  expect tentative_verdict(before, rare_spikes, usual) == :equivalent
  expect tentative_verdict(before, frequent_stalls, usual) == :slower
}

test "a long run weighs no more than a short one" {
  expect mean([Run.of(List.filled(10_000, 100)), Run.of([200])]) == 150.0
}

// Moving a run to another folder changes its place in the list, and one bit could tip a verdict.
test "the order of the runs changes no bit of their mean or spread" (seed: u64) {
  var rng = random.new(seed)
  (scale, own_scale) = (1e18.pow(rng.float()), 1e36.pow(rng.float()))
  var runs = runs_at(List.filled_by(rng.between(2, 60), _ => scale.pow(rng.float())))
  for edit run in runs { run.variance = own_scale.pow(rng.float()) }

  before = (mean(runs).bits(), spread(runs).bits())
  rng.shuffle(edit runs)
  expect (mean(runs).bits(), spread(runs).bits()) == before
}
