// Says how many more runs to take of a benchmark that needs them.
import ./judge { Confidence, Estimate, Policy, Tolerance }
import ./rulings { Ruling }
import ./runs { Run }

// A goal is a number of runs. A build with fewer is brought up to it, and one with more keeps them.
const min_goal = 2
const max_goal = 2000
const goal_count = max_goal - min_goal + 1

// How many further runs to take of each build.
pub data Counts { of_old: Size, of_new: Size }

// An estimate is none if no goal will do.
pub type Plan =
  | at_least(Counts)
  | withheld
  | estimated(for_verdict: Counts?, for_precision: Counts?)

// Student's t is slow to work out, so all the benchmarks share one value for each goal.
pub type Planner { policy: Policy, t_values: List<F64> }
  claim @t_values.size == goal_count
  claim every at in 0..goal_count {
    identical(@t_values[at], judge.t_value(min_goal + at, @policy.confidence))
  }

pub fn Planner.new(policy: Policy) -> Planner {
  claim identical(result.policy, policy)

  t_values = List.filled_by(goal_count, at => judge.t_value(min_goal + at, policy.confidence))
  Planner { policy, t_values }
}

// Takes the ruling on these runs, and returns none if that gives the benchmark its verdict.
pub fn Planner.plan(self, old_runs: [Run], new_runs: [Run], ruling: Ruling) -> Plan? {
  proved require ruling == Ruling.of(old_runs, new_runs, @policy)

  spec tentative = judge.tentative_verdict(old_runs, new_runs, @policy)

  claim (result is none) == (ruling.verdict != :needs_more_runs)
  claim (result is some(:withheld)) == (ruling.verdict != tentative)
  claim (result is some(:at_least(_))) == (old_runs.size < 2 or new_runs.size < 2)
  claim if result is some(:at_least(counts)) { reaches(counts, 2, old_runs, new_runs) }

  // Each estimate is the least that will do.
  claim if result is some(:estimated(for_verdict, for_precision)) {
    is_least(for_verdict, :verdict, old_runs, new_runs, @policy)
      and is_least(for_precision, :precision, old_runs, new_runs, @policy)
  }

  // Nobody who needs more runs for a verdict is told to take none.
  claim if result is some(:estimated(some(counts), _)) { counts.of_old + counts.of_new > 0 }

  if ruling.verdict != :needs_more_runs { return none }
  if not ruling.doubts.is_empty() { return :withheld }
  if old_runs.size < 2 or new_runs.size < 2 { return :at_least(counts_for(2, old_runs, new_runs)) }

  :estimated(@estimate(:verdict, old_runs, new_runs), @estimate(:precision, old_runs, new_runs))
}

// The counts for the lowest goal that meets an aim. It tries each in turn, which is quick enough,
// and doesn't suppose that a rounded margin falls with every run.
fn Planner.estimate(self, aim: Aim, old_runs: [Run], new_runs: [Run]) -> Counts? {
  require old_runs.size >= 2, new_runs.size >= 2

  claim is_least(result, aim, old_runs, new_runs, @policy)

  (before, after) = (@project(old_runs), @project(new_runs))
  for at in 0..goal_count {
    invariant every goal in 2..at + 2 { not will_do(goal, aim, old_runs, new_runs, @policy) }

    if aim.is_met(before[at], after[at], @policy.tolerance) {
      return counts_for(min_goal + at, old_runs, new_runs)
    }
  }

  none
}

// A build's mean and margin at each goal, if its mean and spread stay as they are.
fn Planner.project(self, runs: [Run]) -> List<Estimate> {
  require runs.size >= 2

  claim result.size == goal_count
  claim every at in 0..goal_count {
    identical(result[at].value, judge.mean(runs))
      and identical(result[at].margin, margin_at(at + 2, runs, @policy.confidence))
  }

  (value, spread) = (judge.mean(runs), judge.spread(runs))

  // This isn't looked up, since a build may have more runs than any goal.
  todays_t = judge.t_value(runs.size, @policy.confidence)
  List.filled_by(goal_count, at => {
    goal = min_goal + at
    t = if goal > runs.size { @t_values[at] } else { todays_t }
    Estimate { value, margin: t * judge.standard_error(spread, max(goal, runs.size)) }
  })
}

// What the further runs are for.
type Aim = verdict | precision

fn Aim.is_met(self, before: Estimate, after: Estimate, tolerance: Tolerance) -> Bool {
  match self {
    :verdict => judge.decide(before, after, tolerance) != :needs_more_runs
    :precision => {
      judge.difference(before, after).margin <= min(before.value, after.value) * tolerance / 200.0
    }
  }
}

fn counts_for(goal: Size, old_runs: [Run], new_runs: [Run]) -> Counts {
  Counts { of_old: max(goal - old_runs.size, 0), of_new: max(goal - new_runs.size, 0) }
}

// The counts reach a goal from 2 to 2000 that will do, and no lower one will. There are none only
// if no goal will do.
spec fn is_least(
  counts: Counts?,
  aim: Aim,
  old_runs: [Run],
  new_runs: [Run],
  policy: Policy,
) -> Bool {
  require old_runs.size >= 2, new_runs.size >= 2

  match counts {
    none => every goal in 2..2001 { not will_do(goal, aim, old_runs, new_runs, policy) }
    some(more) => any goal in 2..2001 {
      reaches(more, goal, old_runs, new_runs)
        and will_do(goal, aim, old_runs, new_runs, policy)
        and every lower in 2..goal { not will_do(lower, aim, old_runs, new_runs, policy) }
    }
  }
}

spec fn reaches(counts: Counts, goal: Int, old_runs: [Run], new_runs: [Run]) -> Bool {
  old_runs.size + counts.of_old == max(old_runs.size, goal)
    and new_runs.size + counts.of_new == max(new_runs.size, goal)
}

// With the margin at this goal, today's change would have a verdict. Or for precision, that margin
// is at most half of the tolerance, as a share of the lower mean.
spec fn will_do(goal: Int, aim: Aim, old_runs: [Run], new_runs: [Run], policy: Policy) -> Bool {
  require old_runs.size >= 2, new_runs.size >= 2, goal <= 2000

  (before, after) = (judge.mean(old_runs), judge.mean(new_runs))
  old_margin = margin_at(goal, old_runs, policy.confidence)
  new_margin = margin_at(goal, new_runs, policy.confidence)
  margin = (old_margin * old_margin + new_margin * new_margin).sqrt()
  match aim {
    :verdict => not judge.is_called_for(:needs_more_runs, before, after, margin, policy.tolerance)
    :precision => margin <= min(before, after) * policy.tolerance / 200.0
  }
}

spec fn margin_at(goal: Int, runs: [Run], confidence: Confidence) -> F64 {
  require runs.size >= 2, goal <= 2000

  run_count = max(goal, runs.size)
  judge.t_value(run_count, confidence) * (judge.spread(runs) / F64(run_count)).sqrt()
}

// Swapping the builds swaps the two sides of each count, and changes nothing else.
pub proof fn swapping_mirrors_the_plan(planner: Planner, a: [Run], b: [Run]) {
  spec forward = planner.plan(a, b, Ruling.of(a, b, planner.policy))
  spec backward = planner.plan(b, a, Ruling.of(b, a, planner.policy))
  claim match forward {
    none => backward is none
    some(:withheld) => backward is some(:withheld)
    some(:at_least(counts)) => backward == some(Plan.at_least(swapped(counts)))
    some(:estimated(for_verdict, for_precision)) => {
      backward == some(
        Plan.estimated(
          for_verdict.map(counts => swapped(counts)),
          for_precision.map(counts => swapped(counts)),
        )
      )
    }
  }

  rulings.swapping_mirrors_the_ruling(a, b, planner.policy)
}

spec fn swapped(counts: Counts) -> Counts {
  Counts { of_old: counts.of_new, of_new: counts.of_old }
}
