// Lays out the results as tables.
import unicode
import ./benchmarks { Benchmark }
import ./builds { Build }
import ./comparisons { Comparison, Finding }
import ./judge { Policy }
import ./odd_runs
import ./plans { Counts, Plan, Planner }
import ./runs { Run }

// One row for each benchmark.
pub fn verdicts(comparison: Comparison) -> Text {
  var rows: List<List<Text>> = [
    ["benchmark", "verdict", "change", "margin", "old mean", "new mean", "runs"],
  ]

  for Finding { benchmark, ruling } in comparison.findings {
    (old_runs, new_runs) = (benchmark.summaries(:old_build), benchmark.summaries(:new_build))
    (change, margin) = change_cells(benchmark, comparison.policy)
    rows.push([
      benchmark.name,
      ruling.verdict.label,
      change,
      margin,
      mean_cell(old_runs),
      mean_cell(new_runs),
      "{old_runs.size}+{new_runs.size}",
    ])
  }

  unicode.format_table(rows, [:left, :left, :right, :right, :right, :right, :right])
}

// The change and its margin, as percentages of the old mean. If that's 0, they're in units.
fn change_cells(benchmark: Benchmark, policy: Policy) -> (Text, Text) {
  (old_runs, new_runs) = (benchmark.summaries(:old_build), benchmark.summaries(:new_build))
  change = judge.change(old_runs, new_runs, policy.confidence) else return ("-", "-")
  old_mean = judge.mean(old_runs)
  (scale, suffix) = if old_mean > 0.0 { (100.0 / old_mean, "%") } else { (1.0, "") }
  sign = if change.value < 0.0 { "-" } else { "+" }
  (
    "{sign}{(change.value.abs() * scale).to_fixed(2)}{suffix}",
    "±{(change.margin * scale).to_fixed(2)}{suffix}",
  )
}

fn mean_cell(runs: [Run]) -> Text {
  if runs.is_empty() { "-" } else { judge.mean(runs).to_fixed(2) }
}

// One line for each reason that a verdict was withheld.
pub fn doubts(comparison: Comparison) -> Text {
  var rows = List<List<Text>>()
  for Finding { benchmark, ruling } in comparison.findings {
    for doubt in ruling.doubts {
      means =
        doubt.mean_kind.means(benchmark.summaries(:old_build), benchmark.summaries(:new_build))
      figures = "{means.before.to_fixed(2)} to {means.after.to_fixed(2)}"
      rows.push(["{benchmark.name}: {doubt.label}, {doubt.mean_kind.label} {figures}"])
    }
  }

  // As a table of one column, it replaces a name's control characters as the other tables do.
  unicode.format_table(rows, [:left])
}

// One row for each benchmark that needs more runs, and then their odd runs. It's empty if none
// does.
pub fn plan(comparison: Comparison) -> Text {
  if not comparison.has(:needs_more_runs) { return "" }

  planner = Planner(comparison.policy)
  var rows: List<List<Text>> = [["benchmark", "more for a verdict", "more for precision"]]
  var odd_lines = List<List<Text>>()
  for Finding { benchmark, ruling } in comparison.findings {
    (old_runs, new_runs) = (benchmark.summaries(:old_build), benchmark.summaries(:new_build))
    found = planner.plan(old_runs, new_runs, ruling) else continue
    (for_verdict, for_precision) = plan_cells(found)
    rows.push([benchmark.name, for_verdict, for_precision])
    for build in Build.all { odd_lines.append(odd_rows(benchmark, build)) }
  }

  counts = unicode.format_table(rows, [:left, :right, :right])
  if odd_lines.is_empty() { counts } else { "{counts}\n{unicode.format_table(odd_lines, [:left])}" }
}

fn plan_cells(found: Plan) -> (Text, Text) {
  match found {
    :at_least(counts) => ("at least {counts_cell(counts)}", "-")
    :withheld => ("withheld", "-")
    :estimated(for_verdict, for_precision) => (counts_cell(for_verdict), counts_cell(for_precision))
  }
}

fn counts_cell(counts: Counts?) -> Text {
  if counts is some(more) { "{more.of_old}+{more.of_new}" } else { "too many" }
}

fn odd_rows(benchmark: Benchmark, build: Build) -> List<List<Text>> {
  runs = benchmark.runs.of(build)
  var rows = List<List<Text>>()
  for at in odd_runs.find(runs.summaries) {
    (name, mean) = (runs.names[at].label(), runs.summaries[at].mean.to_fixed(2))
    others = judge.mean(odd_runs.others(runs.summaries, at)).to_fixed(2)
    rows.push(["{benchmark.name}: {build.label} run {name} is odd, mean {mean} against {others}"])
  }

  rows
}

// One row for each run, which accounts for all of its timings.
pub fn details(comparison: Comparison) -> Text {
  var rows: List<List<Text>> = [
    ["benchmark", "build", "run", "warm-up", "capped", "ordinary", "caps", "mean", "variance"],
  ]

  for Finding { benchmark, .. } in comparison.findings {
    for build in Build.all { rows.append(run_rows(benchmark, build)) }
  }

  unicode.format_table(rows, [:left, :left, :left, :right, :right, :right, :right, :right, :right])
}

fn run_rows(benchmark: Benchmark, build: Build) -> List<List<Text>> {
  runs = benchmark.runs.of(build)
  var rows = List<List<Text>>()
  for at, run in runs.summaries {
    rows.push([
      benchmark.name,
      build.label,
      runs.names[at].label(),
      "{run.warm_up}",
      "{run.capped}",
      "{run.ordinary}",
      "{run.caps.low}..{run.caps.high}",
      run.mean.to_fixed(2),
      run.variance.to_fixed(2),
    ])
  }

  rows
}
