// Finds the runs that are to blame for a build's spread.
import ./judge
import ./runs { Run }

// Returns the positions of the odd runs, without which the spread falls below a tenth.
pub fn find(runs: [Run]) -> List<Size> {
  // No run is blamed unless it's odd.
  claim every at in result {
    runs.size >= 5
      and at < runs.size
      and judge.spread(runs[..at] + runs[at + 1..]) < judge.spread(runs) / 10.0
  }

  if runs.size < 5 { return [] }

  (mean, spread) = (judge.mean(runs), judge.spread(runs))
  var odd = List<Size>()
  for at, run in runs {
    // Leaving out every run in turn would take quadratic time. But an odd run's own term is most of
    // the sum that the spread comes from: over 0.59 of spread * size if that's between the runs, or
    // 0.9 if it's within them. At most two runs have half.
    own_term = max((run.mean - mean).powi(2), judge.variance_of_mean(run))
    if own_term < spread * F64(runs.size) / 2.0 { continue }

    if judge.spread(others(runs, at)) < spread / 10.0 { odd.push(at) }
  }

  odd
}

// All the runs but one.
pub fn others(runs: [Run], at: Size) -> List<Run> {
  require at < runs.size

  runs[..at] + runs[at + 1..]
}
