// Withholds the judge's tentative verdict if the runs' other means don't support it.
import ./judge { Policy, Tolerance, Verdict }
import ./means { MeanKind, Means }
import ./runs { Run }

// A reason to withhold a verdict, and the kind of mean that it rests on.
pub table Doubt | label: Str    | mean_kind: MeanKind {
  not_settled   | "not settled" | :late
  stalls        | "stalls"      | :uncapped
  spikes        | "spikes"      | :ordinary
}

// The verdict that's given out. If it has any doubts, they're why the tentative one was withheld.
pub data Ruling { verdict: Verdict, doubts: List<Doubt> }

pub fn Ruling.of(old_runs: [Run], new_runs: [Run], policy: Policy) -> Ruling {
  spec tentative = judge.tentative_verdict(old_runs, new_runs, policy)

  // Withholding only ever turns a verdict into "needs more runs", and always says why.
  claim result.verdict == tentative or result.verdict == :needs_more_runs
  claim (result.verdict == tentative) == result.doubts.is_empty()

  // One run of a build never yields a verdict.
  claim if old_runs.size < 2 or new_runs.size < 2 { result.verdict == :needs_more_runs }

  // A verdict is withheld for a reason just when that reason's means don't support it.
  claim if tentative != :needs_more_runs {
    own = Means { before: judge.mean(old_runs), after: judge.mean(new_runs) }
    before = judge.mean(old_runs.map(run => Run { ..run, mean: run.late_mean }))
    after = judge.mean(new_runs.map(run => Run { ..run, mean: run.late_mean }))
    result.doubts.has(:not_settled)
      != is_borne_out(tentative, own, Means { before, after }, policy.tolerance)
  }

  claim if tentative != :needs_more_runs {
    before = old_runs.map(run => Run { ..run, mean: run.uncapped_mean })
    after = new_runs.map(run => Run { ..run, mean: run.uncapped_mean })
    uncapped = judge.tentative_verdict(before, after, policy)
    result.doubts.has(:stalls)
      == ((uncapped == :slower and tentative != :slower)
        or (uncapped == :faster and tentative != :faster))
  }

  claim if tentative != :needs_more_runs {
    own = Means { before: judge.mean(old_runs), after: judge.mean(new_runs) }
    before = judge.mean(old_runs.map(run => Run { ..run, mean: run.ordinary_mean }))
    after = judge.mean(new_runs.map(run => Run { ..run, mean: run.ordinary_mean }))
    result.doubts.has(:spikes)
      != is_borne_out(tentative, own, Means { before, after }, policy.tolerance)
  }

  verdict = judge.tentative_verdict(old_runs, new_runs, policy)
  if verdict == :needs_more_runs { return Ruling { verdict, doubts: [] } }

  doubts = Doubt.all.filter(doubt => doubt.applies(verdict, old_runs, new_runs, policy))
  Ruling { verdict: if doubts.is_empty() { verdict } else { :needs_more_runs }, doubts }
}

// Late and ordinary means have to bear a verdict out. Uncapped means only count against it if they
// have a contrary verdict of their own, beyond their margin.
fn Doubt.applies(self, verdict: Verdict, old_runs: [Run], new_runs: [Run], policy: Policy) -> Bool {
  require not old_runs.is_empty(), not new_runs.is_empty()

  (old_view, new_view) = (@mean_kind.view(old_runs), @mean_kind.view(new_runs))
  match self {
    :not_settled | :spikes => {
      own = Means.of(old_runs, new_runs)
      not bears_out(Means.of(old_view, new_view), verdict, own, policy.tolerance)
    }
    :stalls => contradicts(judge.tentative_verdict(old_view, new_view, policy), verdict)
  }
}

fn contradicts(other: Verdict, verdict: Verdict) -> Bool {
  other is :slower | :faster and other != verdict
}

// Whether other means say the same as a verdict, with no margin, and show at least half of any
// change in the builds' own means.
fn bears_out(other: Means, verdict: Verdict, own: Means, tolerance: Tolerance) -> Bool {
  claim result == is_borne_out(verdict, own, other, tolerance)

  if judge.is_beyond(other.after, other.before, tolerance) {
    return verdict == :slower and shows_half_of_rise(other, own)
  }

  if judge.is_beyond(other.before, other.after, tolerance) {
    return verdict == :faster and shows_half_of_rise(other.swapped(), own.swapped())
  }

  verdict == :equivalent
}

fn shows_half_of_rise(other: Means, own: Means) -> Bool {
  half = (own.after - own.before) / 2.0

  // Exactly half will do, so this allows for the most that rounding the four means can lose.
  rounding = (other.after + own.after) * 1e-15
  other.after - other.before >= half - rounding
}

// Two means say "slower" or "faster" if their change is beyond the tolerance, and else
// "equivalent". To bear out a change, they also have to differ by at least half as much as the
// builds' own means, but for rounding.
spec fn is_borne_out(verdict: Verdict, own: Means, other: Means, percent: F64) -> Bool {
  opaque

  (rise, own_rise) = (other.after - other.before, own.after - own.before)
  (fall, own_fall) = (other.before - other.after, own.before - own.after)
  has_risen = judge.has_risen(other.before, other.after, percent)
  has_fallen = judge.has_risen(other.after, other.before, percent)
  match verdict {
    :slower => has_risen and rise >= own_rise / 2.0 - (other.after + own.after) * 1e-15
    :faster => has_fallen and fall >= own_fall / 2.0 - (other.before + own.before) * 1e-15
    :equivalent => not has_risen and not has_fallen
    :needs_more_runs => false
  }
}

// Swapping the builds withholds the same verdicts, for the same reasons. So it still swaps faster
// with slower, and changes no other verdict.
pub proof fn swapping_mirrors_the_ruling(a: [Run], b: [Run], policy: Policy) {
  claim Ruling.of(b, a, policy).doubts == Ruling.of(a, b, policy).doubts
  claim Ruling.of(b, a, policy).verdict == match Ruling.of(a, b, policy).verdict {
    :faster => Verdict.slower
    :slower => Verdict.faster
    :equivalent => Verdict.equivalent
    :needs_more_runs => Verdict.needs_more_runs
  }

  judge.swapping_mirrors_the_verdict(a, b, policy)
  judge.swapping_mirrors_the_verdict(MeanKind.uncapped.view(a), MeanKind.uncapped.view(b), policy)
}
