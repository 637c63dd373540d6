// The three further means that each run has, against which a verdict is checked.
import ./judge
import ./runs { Run }

pub table MeanKind | label: Str {
  late             | "late mean"
  uncapped         | "uncapped mean"
  ordinary         | "ordinary mean"
}

// The old build's mean, and the new one's.
pub data Means { before: F64, after: F64 }

pub fn Means.of(old_runs: [Run], new_runs: [Run]) -> Means {
  require not old_runs.is_empty(), not new_runs.is_empty()

  Means { before: judge.mean(old_runs), after: judge.mean(new_runs) }
}

pub fn Means.swapped(self) -> Means { Means { before: @after, after: @before } }

pub fn MeanKind.means(self, old_runs: [Run], new_runs: [Run]) -> Means {
  require not old_runs.is_empty(), not new_runs.is_empty()

  Means.of(@view(old_runs), @view(new_runs))
}

// The runs, each with this kind of mean in place of its own.
pub fn MeanKind.view(self, runs: [Run]) -> List<Run> {
  match self {
    :late => runs.map(run => Run { ..run, mean: run.late_mean })
    :uncapped => runs.map(run => Run { ..run, mean: run.uncapped_mean })
    :ordinary => runs.map(run => Run { ..run, mean: run.ordinary_mean })
  }
}
