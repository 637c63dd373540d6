// slowdown OLD NEW
//
// Compares the timings of two builds, and prints a verdict for each benchmark.
import cli
import io
import system
import ./benchmarks
import ./builds { BadInput, PerBuild }
import ./comparisons { Comparison }
import ./judge { Confidence, Policy, Tolerance }
import ./report

// Says whether each benchmark has become faster or slower. OLD and NEW are folders, in which
// each run is a file, BENCHMARK/RUN, with one timing on each line, as a whole number.
// Exits with 1 if any is slower, or else with 3 if any needs more runs, and with 2 on an error.
data Options {
  old_folder: cli.File,
  new_folder: cli.File,
  more_old: List<cli.File>,       // a further folder of the old build's runs
  more_new: List<cli.File>,       // a further folder of the new build's runs
  tolerance: Tolerance = 2.0,     // the largest change that counts as equivalent
  confidence: Confidence = 99.0,  // how sure each verdict has to be
  plan: Bool,                     // also print how many more runs to take
  runs: Bool,                     // also print each run's counts, mean and variance
}

Options is cli.Cli {
  old_folder as "OLD",
  new_folder as "NEW",
  more_old as "--more-old FOLDER",
  more_new as "--more-new FOLDER",
  tolerance as "-t --tolerance PERCENT",
  confidence as "-c --confidence PERCENT",
  plan as "-p --plan",
  runs as "-r --runs"
}

fn exit_code(comparison: Comparison) -> u8 {
  spec rulings = comparison.findings.map(finding => finding.ruling)

  // A slowdown is never hidden behind another code, and success needs a verdict on everything.
  claim every ruling in rulings {
    if ruling.verdict == :slower { result == 1 }
  }

  claim every ruling in rulings {
    if ruling.verdict == :needs_more_runs { result != 0 }
  }

  // Nor is there a false alarm.
  claim result == 0
    or (result == 1 and rulings.any(ruling => ruling.verdict == :slower))
    or (result == 3 and rulings.any(ruling => ruling.verdict == :needs_more_runs))

  if comparison.has(:slower) { 1 } else if comparison.has(:needs_more_runs) { 3 } else { 0 }
}

fn report_error(message: Str) -> u8 { io.report(2, "slowdown: {system.unquoted_line(message)}") }

fn report_skipped(paths: Set<Text>) {
  for path in paths { Log.line("slowdown: skipped {system.unquoted_line(path)}") }
}

fn main() -> u8 {
  options = cli.read<Options>("slowdown") catch e { return cli.report(e) }
  folders = PerBuild(
    [options.old_folder.path()] + options.more_old.map(folder => folder.path()),
    [options.new_folder.path()] + options.more_new.map(folder => folder.path()),
  )

  var skipped = Set<Text>()
  found = benchmarks.read(folders, edit skipped) catch e {
    report_skipped(skipped)  // They may be why neither build has a benchmark.
    return match e {
      BadInput(bad) => report_error(bad.message)
      io.Error(reason) => report_error(reason.unquoted())
    }
  }

  report_skipped(skipped)

  policy = Policy { tolerance: options.tolerance, confidence: options.confidence }
  comparison = Comparison.of(found, policy)
  var output = report.verdicts(comparison)
  doubts = report.doubts(comparison)
  if not doubts.is_empty() { output.add("\n{doubts}") }
  plan = if options.plan { report.plan(comparison) } else { "" }
  if not plan.is_empty() { output.add("\n{plan}") }
  if options.runs { output.add("\n{report.details(comparison)}") }
  io.with_stdout(add => add(output)) catch e {
    return report_error("the output is incomplete: {e.text()}")
  }

  exit_code(comparison)
}
