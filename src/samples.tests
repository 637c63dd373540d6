// Made-up runs, and the default policy, for the tests of what's done with summaries.
import ./caps { Caps }
import ./judge { Policy }
import ./runs { Run }

pub const usual = Policy { tolerance: 2.0, confidence: 99.0 }

// Runs that each have a million timings with no spread.
pub fn runs_at(means: [F64]) -> List<Run> {
  caps = Caps { low: 0, high: Int.max_value() }
  means.map(mean => Run {
    warm_up: 0,
    capped: 0,
    ordinary: 1_000_000,
    caps,
    mean,
    variance: 0.0,
    late_mean: mean,
    uncapped_mean: mean,
    ordinary_mean: mean,
  })
}
