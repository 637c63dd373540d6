import random
import ./samples { runs_at }

fn odd_among(means: [F64]) -> List<Size> { find(runs_at(means)) }

test odd_among {
  [1000.0, 1001.0, 999.0, 1000.0, 1400.0]  => [4]
  [400.0, 1001.0, 999.0, 1000.0, 1000.0]   => [0]
  [1000.0, 1001.0, 999.0, 1400.0]          => []
  [1000.0, 1000.0, 1000.0, 1000.0, 1000.0] => []
  [1000.0, 1001.0, 999.0, 1000.0, 1500.0, 1500.0] => []
  []                                       => []
}

test "exactly a tenth of the spread isn't less" {
  // These have a spread of 14, and with 135 it's 140.
  means: List<F64> = [100.0, 100.0, 100.0, 100.0, 107.0, 107.0, 107.0]
  expect odd_among(means + [135.0]) == []
  expect odd_among(means + [135.001]) == [7]
}

test "a run can be odd for its own variance" {
  var runs = runs_at([1000.0, 1001.0, 1000.0, 999.0, 1000.0])
  runs[2].variance = 1e9
  expect find(runs) == [2]
}

test "a run isn't odd if the others agree only by luck" {
  runs = runs_at([1000.0, 1000.0, 1000.0, 1000.0, 1010.0])
  expect find(runs) == [4]
  expect find(runs.map(run => Run { ..run, variance: 3e6 })) == []
}

test "it finds the same runs as leaving out each in turn" {
  var rng = random.new(1), odd_count = 0
  for _ in 0..20_000 {
    var runs = runs_at(List.filled_by(5 + rng.below(1 << rng.below(6)), _ => 1000.0 + rng.normal()))
    for _ in 0..rng.below(4) {
      edit run = runs[rng.below(runs.size)]
      if rng.chance(0.5) { run.mean += 10.0 * rng.normal() }
      if rng.chance(0.5) { run.variance = 1e5 * 1e4.pow(rng.float()) }
    }

    expected = List.filled_by(runs.size, at => Size(at)).filter(at => {
      var rest = copy runs
      _ = rest.remove(at)
      10.0 * judge.spread(rest) < judge.spread(runs)
    })

    expect find(runs) == expected
    odd_count += expected.size
  }

  expect odd_count > 1000
}
