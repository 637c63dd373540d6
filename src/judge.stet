// Compares the runs of one benchmark in two builds. Each run is one piece of evidence.
import math
import ./runs { Run }
import ./student

pub table Verdict | label: Str {
  faster          | "faster"
  slower          | "slower"
  equivalent      | "equivalent"
  needs_more_runs | "needs more runs"
}

// Both are percentages.
pub type Tolerance = F64 where 0.0 <= it <= 100.0, "has to be from 0 to 100"
pub type Confidence = F64 where 50.0 <= it < 100.0, "has to be at least 50, and below 100"

pub data Policy { tolerance: Tolerance, confidence: Confidence }

// The true value is within `margin` of `value`, at the policy's confidence.
pub data Estimate { value: F64, margin: F64 }

// What the runs' means and margins call for. It isn't given out as it is, since a `Ruling` may
// withhold it.
pub fn tentative_verdict(old_runs: [Run], new_runs: [Run], policy: Policy) -> Verdict {
  // One run of a build never yields a verdict.
  claim if old_runs.size < 2 or new_runs.size < 2 { result == :needs_more_runs }

  // A build is never blamed or praised against the direction of its own mean.
  claim if result == :slower { mean(new_runs) > mean(old_runs) }
  claim if result == :faster { mean(new_runs) < mean(old_runs) }

  // Each verdict is given just when the change and its margin call for it.
  claim if change(old_runs, new_runs, policy.confidence) is some(gap) {
    is_called_for(result, mean(old_runs), mean(new_runs), gap.margin, policy.tolerance)
  }

  // This is for the proof about swapping, which can't see inside the function.
  claim result == decide(
    estimate(old_runs, policy.confidence),
    estimate(new_runs, policy.confidence),
    policy.tolerance,
  )

  before = estimate(old_runs, policy.confidence)
  after = estimate(new_runs, policy.confidence)
  decide(before, after, policy.tolerance)
}

// "Slower" and "faster" mean that the change is beyond both its margin and the tolerance, and
// "equivalent" that the change and its whole margin are within the tolerance.
pub spec fn is_called_for(
  given: Verdict,
  before: F64,
  after: F64,
  margin: F64,
  percent: F64,
) -> Bool {
  (rise, most_rise) = (after - before, before * percent / 100.0)
  (fall, most_fall) = (before - after, after * percent / 100.0)
  (given == :slower) == (rise > margin and has_risen(before, after, percent))
    and (given == :faster) == (fall > margin and has_risen(after, before, percent))
    and (given == :equivalent) == (rise + margin <= most_rise and fall + margin <= most_fall)
}

// A rise is beyond the tolerance if it exceeds it by more than a billionth of the tolerance.
pub spec fn has_risen(from: F64, to: F64, percent: F64) -> Bool {
  most = from * percent / 100.0
  to > from and to - from - most > most * 1e-9
}

pub fn decide(old_mean: Estimate?, new_mean: Estimate?, tolerance: Tolerance) -> Verdict {
  claim if old_mean is some(before) and new_mean is some(after) {
    is_called_for(result, before.value, after.value, difference(before, after).margin, tolerance)
  }

  // Noise is never taken as evidence: however wide the margins are, builds whose means differ by
  // more than the tolerance aren't equivalent.
  claim if result == :equivalent and old_mean is some(before) and new_mean is some(after) {
    after.value - before.value <= before.value * tolerance / 100.0
      and before.value - after.value <= after.value * tolerance / 100.0
  }

  (some(before), some(after)) = (old_mean, new_mean) else return :needs_more_runs
  if is_slower(after, before, tolerance) { return :slower }
  if is_slower(before, after, tolerance) { return :faster }
  if is_within(after, before, tolerance) and is_within(before, after, tolerance) {
    return :equivalent
  }

  :needs_more_runs
}

// Whether a build is surely slower than the other, and probably by more than the tolerance.
fn is_slower(build: Estimate, other: Estimate, tolerance: Tolerance) -> Bool {
  gap = difference(other, build)
  gap.value > gap.margin and is_beyond(build.value, other.value, tolerance)
}

// Whether a mean is above the other by more than the tolerance. The billionth keeps rounding from
// taking a change of exactly the tolerance past it.
pub fn is_beyond(mean: F64, other: F64, tolerance: Tolerance) -> Bool {
  allowed = allowance(other, tolerance)
  mean > other and mean - other - allowed > allowed * 1e-9
}

// Whether a build is surely no slower than the other by more than the tolerance.
fn is_within(build: Estimate, other: Estimate, tolerance: Tolerance) -> Bool {
  gap = difference(other, build)
  gap.value + gap.margin <= allowance(other.value, tolerance)
}

fn allowance(mean: F64, tolerance: Tolerance) -> F64 { mean * tolerance / 100.0 }

// How much longer the new build takes, or none if either has too few runs to tell.
pub fn change(old_runs: [Run], new_runs: [Run], confidence: Confidence) -> Estimate? {
  claim (result is none) == (old_runs.size < 2 or new_runs.size < 2)
  claim if estimate(old_runs, confidence) is some(before)
      and estimate(new_runs, confidence) is some(after) {
    identical(result, some(difference(before, after)))
  }

  difference(try estimate(old_runs, confidence), try estimate(new_runs, confidence))
}

// This is Banerjee's interval. It's wider than Welch's, which is too sure of itself when one build
// has very few runs.
pub fn difference(from: Estimate, to: Estimate) -> Estimate {
  claim not result.margin < 0.0

  margin = (from.margin * from.margin + to.margin * to.margin).sqrt()
  Estimate { value: to.value - from.value, margin }
}

// Every run has the same weight, however many timings it has.
pub fn mean(runs: [Run]) -> F64 {
  require not runs.is_empty()

  math.exact_sum(runs.map(run => run.mean)) / F64(runs.size)
}

// Estimates a build's mean. Its sums are exact, so the order of the runs can't tip a verdict.
fn estimate(runs: [Run], confidence: Confidence) -> Estimate? {
  claim (result is none) == (runs.size < 2)
  claim if result is some(found) { identical(found.value, mean(runs)) }

  if runs.size < 2 { return none }

  t = t_value(runs.size, confidence)
  Estimate { value: mean(runs), margin: t * standard_error(spread(runs), runs.size) }
}

// How many standard errors a build's margin is.
pub fn t_value(run_count: Size, confidence: Confidence) -> F64 {
  require run_count >= 2

  student.critical_value(confidence / 100.0, run_count - 1)
}

pub fn standard_error(variance: F64, run_count: Size) -> F64 { (variance / F64(run_count)).sqrt() }

// The variance that a build's margin rests on.
pub fn spread(runs: [Run]) -> F64 {
  require runs.size >= 2

  (center, count) = (mean(runs), F64(runs.size))
  between_runs = math.exact_sum(runs.map(run => (run.mean - center).powi(2))) / (count - 1.0)

  // A few runs can agree by luck, more closely than their own timings allow.
  within_runs = math.exact_sum(runs.map(variance_of_mean)) / count
  max(between_runs, within_runs)
}

// Rounding a timing to a whole number hides a variance of 1/12.
pub fn variance_of_mean(run: Run) -> F64 {
  (run.variance + 1.0 / 12.0) / F64(run.capped + run.ordinary)
}

// Swapping the builds swaps faster with slower, and changes no other verdict.
pub proof fn swapping_mirrors_the_verdict(a: [Run], b: [Run], policy: Policy) {
  claim tentative_verdict(b, a, policy) == match tentative_verdict(a, b, policy) {
    :faster => Verdict.slower
    :slower => Verdict.faster
    :equivalent => Verdict.equivalent
    :needs_more_runs => Verdict.needs_more_runs
  }
}
