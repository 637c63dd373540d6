// Says how many more runs to take of a benchmark that needs them.
import ./judge { Estimate, Policy, Tolerance }
import ./rulings { Ruling }
import ./runs { Run }

// A goal is a number of runs. A build with fewer is brought up to it, and one with more keeps them.
const min_goal = 2
const max_goal = 2000
const goal_count = max_goal - min_goal + 1

// How many further runs to take of each build.
pub data Counts { of_old: Size, of_new: Size }

// An estimate is none if no goal will do.
pub type Plan =
  | at_least(Counts)
  | withheld
  | estimated(for_verdict: Counts?, for_precision: Counts?)

// Student's t is slow to work out, so all the benchmarks share one value for each goal.
pub type Planner { policy: Policy, t_values: List<F64> }

pub fn Planner.new(policy: Policy) -> Planner {
  t_values = List.filled_by(goal_count, at => judge.t_value(min_goal + at, policy.confidence))
  Planner { policy, t_values }
}

// Returns none if the benchmark has its verdict.
pub fn Planner.plan(self, old_runs: [Run], new_runs: [Run]) -> Plan? {
  ruling = Ruling.of(old_runs, new_runs, @policy)
  if ruling.verdict != :needs_more_runs { return none }
  if not ruling.doubts.is_empty() { return :withheld }
  if old_runs.size < 2 or new_runs.size < 2 { return :at_least(counts_for(2, old_runs, new_runs)) }

  :estimated(@estimate(:verdict, old_runs, new_runs), @estimate(:precision, old_runs, new_runs))
}

// The counts for the lowest goal that meets an aim. It tries each in turn, which is quick enough,
// and doesn't suppose that a rounded margin falls with every run.
fn Planner.estimate(self, aim: Aim, old_runs: [Run], new_runs: [Run]) -> Counts? {
  require old_runs.size >= 2, new_runs.size >= 2

  (before, after) = (@project(old_runs), @project(new_runs))
  for at in 0..goal_count {
    if aim.is_met(before[at], after[at], @policy.tolerance) {
      return counts_for(min_goal + at, old_runs, new_runs)
    }
  }

  none
}

// A build's mean and margin at each goal, if its mean and spread stay as they are.
fn Planner.project(self, runs: [Run]) -> List<Estimate> {
  require runs.size >= 2

  (value, spread) = (judge.mean(runs), judge.spread(runs))

  // This isn't looked up, since a build may have more runs than any goal.
  todays_t = judge.t_value(runs.size, @policy.confidence)
  List.filled_by(goal_count, at => {
    goal = min_goal + at
    t = if goal > runs.size { @t_values[at] } else { todays_t }
    Estimate { value, margin: t * judge.standard_error(spread, max(goal, runs.size)) }
  })
}

// What the further runs are for.
type Aim = verdict | precision

fn Aim.is_met(self, before: Estimate, after: Estimate, tolerance: Tolerance) -> Bool {
  match self {
    :verdict => judge.decide(before, after, tolerance) != :needs_more_runs
    :precision => {
      judge.difference(before, after).margin <= min(before.value, after.value) * tolerance / 200.0
    }
  }
}

fn counts_for(goal: Size, old_runs: [Run], new_runs: [Run]) -> Counts {
  Counts { of_old: max(goal - old_runs.size, 0), of_new: max(goal - new_runs.size, 0) }
}
