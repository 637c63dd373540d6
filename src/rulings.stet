// Withholds a verdict of the judge's if the runs' other means don't support it.
import ./judge { Policy, Tolerance, Verdict }
import ./runs { Run }

// A reason to withhold a verdict, and the mean that it rests on.
pub table Doubt | label: Str    | mean_label: Str {
  not_settled   | "not settled" | "late mean"
  stalls        | "stalls"      | "uncapped mean"
  spikes        | "spikes"      | "ordinary mean"
}

// The verdict that's given out. If it has any doubts, they're why the judge's was withheld.
pub data Ruling { verdict: Verdict, doubts: List<Doubt> }

pub fn Ruling.of(old_runs: [Run], new_runs: [Run], policy: Policy) -> Ruling {
  spec judged = judge.verdict(old_runs, new_runs, policy)

  // Withholding only ever turns a verdict into "needs more runs", and always says why.
  claim result.verdict == judged or result.verdict == :needs_more_runs
  claim (result.verdict == judged) == result.doubts.is_empty()

  // One run of a build never yields a verdict.
  claim if old_runs.size < 2 or new_runs.size < 2 { result.verdict == :needs_more_runs }

  // A verdict is withheld for a reason just when that reason's means don't support it.
  claim if judged != :needs_more_runs {
    own = (judge.mean(old_runs), judge.mean(new_runs))
    before = judge.mean(old_runs.map(run => Run { ..run, mean: run.late_mean }))
    after = judge.mean(new_runs.map(run => Run { ..run, mean: run.late_mean }))
    result.doubts.has(:not_settled) != is_borne_out(judged, own, before, after, policy.tolerance)
  }

  claim if judged != :needs_more_runs {
    before = old_runs.map(run => Run { ..run, mean: run.uncapped_mean })
    after = new_runs.map(run => Run { ..run, mean: run.uncapped_mean })
    uncapped = judge.verdict(before, after, policy)
    result.doubts.has(:stalls)
      == ((uncapped == :slower and judged != :slower)
        or (uncapped == :faster and judged != :faster))
  }

  claim if judged != :needs_more_runs {
    own = (judge.mean(old_runs), judge.mean(new_runs))
    before = judge.mean(old_runs.map(run => Run { ..run, mean: run.ordinary_mean }))
    after = judge.mean(new_runs.map(run => Run { ..run, mean: run.ordinary_mean }))
    result.doubts.has(:spikes) != is_borne_out(judged, own, before, after, policy.tolerance)
  }

  verdict = judge.verdict(old_runs, new_runs, policy)
  if verdict == :needs_more_runs { return Ruling { verdict, doubts: [] } }

  var doubts = List<Doubt>()
  if not Doubt.not_settled.bears_out(verdict, old_runs, new_runs, policy.tolerance) {
    doubts.push(:not_settled)
  }

  uncapped = judge.verdict(Doubt.stalls.view(old_runs), Doubt.stalls.view(new_runs), policy)
  if uncapped is :slower | :faster and uncapped != verdict { doubts.push(:stalls) }
  if not Doubt.spikes.bears_out(verdict, old_runs, new_runs, policy.tolerance) {
    doubts.push(:spikes)
  }

  Ruling { verdict: if doubts.is_empty() { verdict } else { :needs_more_runs }, doubts }
}

// Two means say "slower" or "faster" if their change is beyond the tolerance, and else
// "equivalent". To bear out a change, they also have to differ by at least half as much as the
// builds' own means, but for rounding.
spec fn is_borne_out(
  verdict: Verdict,
  own: (F64, F64),
  before: F64,
  after: F64,
  percent: F64,
) -> Bool {
  opaque

  (rise, fall) = (after - before, before - after)
  has_risen = judge.has_risen(before, after, percent)
  has_fallen = judge.has_risen(after, before, percent)
  match verdict {
    :slower => has_risen and rise >= (own.1 - own.0) / 2.0 - (after + own.1) * 1e-15
    :faster => has_fallen and fall >= (own.0 - own.1) / 2.0 - (before + own.0) * 1e-15
    :equivalent => not has_risen and not has_fallen
    :needs_more_runs => false
  }
}

// Whether the means that this doubt rests on say the same as a verdict, with no margin, and show at
// least half of any change.
fn Doubt.bears_out(
  self,
  verdict: Verdict,
  old_runs: [Run],
  new_runs: [Run],
  tolerance: Tolerance,
) -> Bool {
  require not old_runs.is_empty(), not new_runs.is_empty()

  spec own = (judge.mean(old_runs), judge.mean(new_runs))
  claim result == is_borne_out(verdict, own, @mean(old_runs), @mean(new_runs), tolerance)

  (before, after) = (@mean(old_runs), @mean(new_runs))
  if judge.is_beyond(after, before, tolerance) {
    return verdict == :slower and @shows_half(new_runs, old_runs)
  }

  if judge.is_beyond(before, after, tolerance) {
    return verdict == :faster and @shows_half(old_runs, new_runs)
  }

  verdict == :equivalent
}

fn Doubt.shows_half(self, slower: [Run], faster: [Run]) -> Bool {
  half = (judge.mean(slower) - judge.mean(faster)) / 2.0

  // Exactly half will do, so this allows for the most that rounding the four means can lose.
  rounding = (@mean(slower) + judge.mean(slower)) * 1e-15
  @mean(slower) - @mean(faster) >= half - rounding
}

// A build's mean of the kind that this doubt rests on.
pub fn Doubt.mean(self, runs: [Run]) -> F64 {
  require not runs.is_empty()

  judge.mean(@view(runs))
}

// The runs, each with that kind of mean in place of its own.
fn Doubt.view(self, runs: [Run]) -> List<Run> {
  match self {
    :not_settled => runs.map(run => Run { ..run, mean: run.late_mean })
    :stalls => runs.map(run => Run { ..run, mean: run.uncapped_mean })
    :spikes => runs.map(run => Run { ..run, mean: run.ordinary_mean })
  }
}

// Swapping the builds withholds the same verdicts, for the same reasons. So it still swaps faster
// with slower, and changes no other verdict.
pub proof fn swapping_mirrors_the_ruling(a: [Run], b: [Run], policy: Policy) {
  claim Ruling.of(b, a, policy).doubts == Ruling.of(a, b, policy).doubts
  claim Ruling.of(b, a, policy).verdict == match Ruling.of(a, b, policy).verdict {
    :faster => Verdict.slower
    :slower => Verdict.faster
    :equivalent => Verdict.equivalent
    :needs_more_runs => Verdict.needs_more_runs
  }

  judge.swapping_mirrors_the_verdict(a, b, policy)
  judge.swapping_mirrors_the_verdict(Doubt.stalls.view(a), Doubt.stalls.view(b), policy)
}
