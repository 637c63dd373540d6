import random
import ./samples { runs_at, usual }

fn more(of_old: Size, of_new: Size) -> Counts { Counts { of_old, of_new } }

fn plan_for(old_runs: [Run], new_runs: [Run]) -> Plan? {
  Planner(usual).plan(old_runs, new_runs, Ruling.of(old_runs, new_runs, usual))
}

fn plan_on(old_means: [F64], new_means: [F64]) -> Plan? {
  plan_for(runs_at(old_means), runs_at(new_means))
}

test plan_on {
  [999.0, 1000.0, 1001.0], [1099.0, 1100.0, 1101.0] => none
  [970.0, 1000.0, 1030.0], [1070.0, 1100.0, 1130.0] => :estimated(more(2, 2), more(121, 121))
  [999.0, 1000.0, 1001.0], [1017.0, 1018.0, 1019.0] => :estimated(more(4, 4), more(0, 0))
  [990.0, 1000.0, 1010.0], [1010.0, 1020.0, 1030.0] => :estimated(none, more(15, 15))
  [700.0, 1000.0, 1300.0], [1100.0, 1400.0, 1700.0] => :estimated(more(9, 9), none)
  [0.0, 0.0], [0.0, 0.0]             => :estimated(none, none)
  [1000.0], [1000.0, 1000.0, 1000.0] => :at_least(more(1, 0))
  [], []                             => :at_least(more(2, 2))
}

test "a withheld verdict gets no estimate" {
  steady = runs_at([999.0, 1000.0, 1001.0])
  stalling = steady.map(run => Run { ..run, uncapped_mean: 2000.0 })
  expect plan_for(steady, stalling) == :withheld
}

// Runs whose spread comes from their own variance, so it's the same however many there are.
fn alike(run_count: Size, mean: Int, variance: Int) -> List<Run> {
  runs = runs_at(List.filled(run_count, F64(mean)))
  runs.map(run => Run { ..run, ordinary: 1, variance: F64(variance) })
}

test "the last goal is 2000, and a build with more runs keeps them all" {
  // The margins at 2000 are 2.5783 * sqrt(variance / 1000), on either side of 10.
  planner = Planner(usual)
  (within, beyond) = (alike(2, 1000, 15_040), alike(2, 1000, 15_045))
  expect planner.estimate(:precision, within, within) == more(1998, 1998)
  expect planner.estimate(:precision, beyond, beyond) == none
  expect planner.estimate(:precision, alike(4000, 1000, 15_045), beyond) == more(0, 1333)
}

// What the judge says of these runs themselves, with no projection.
fn Aim.is_met_today(self, old_runs: [Run], new_runs: [Run], policy: Policy) -> Bool {
  change = judge.change(old_runs, new_runs, policy.confidence) else panic("each has two runs")
  percent = 100.0 * change.margin / min(judge.mean(old_runs), judge.mean(new_runs))
  match self {
    :verdict => judge.tentative_verdict(old_runs, new_runs, policy) != :needs_more_runs
    :precision => percent <= policy.tolerance / 2.0
  }
}

test "taking the planned runs meets the aim, and one fewer doesn't" {
  (aim, policy) = (each(Aim.all), each(usual, Policy { tolerance: 5.0, confidence: 80.0 }))
  planner = Planner(policy)
  var rng = random.new(1)
  for _ in 0..200 {
    before = alike(rng.between(2, 30), 1000, 1 << rng.below(18))
    after = alike(rng.between(2, 30), rng.between(900, 1100), 1 << rng.below(18))
    some(counts) = planner.estimate(aim, before, after) else {
      expect not aim.is_met_today(List.filled(2000, before[0]), List.filled(2000, after[0]), policy)
      continue
    }

    for fewer in 0..=Int(counts != more(0, 0)) {
      old_runs = before + List.filled(max(counts.of_old - fewer, 0), before[0])
      new_runs = after + List.filled(max(counts.of_new - fewer, 0), after[0])
      expect aim.is_met_today(old_runs, new_runs, policy) == (fewer == 0)
    }
  }
}
