// Rules on each benchmark once, for the tables and the exit code to share.
import ./benchmarks { Benchmark }
import ./judge { Policy, Verdict }
import ./rulings { Ruling }

pub data Finding { benchmark: Benchmark, ruling: Ruling }

pub type Comparison { pub readonly policy: Policy, pub readonly findings: List<Finding> }
  // Each ruling is its own benchmark's, so all that's proved of a ruling holds here too.
  claim every finding in @findings {
    (old_runs, new_runs) =
      (finding.benchmark.summaries(:old_build), finding.benchmark.summaries(:new_build))
    finding.ruling == Ruling.of(old_runs, new_runs, @policy)
  }

pub fn Comparison.of(take benchmarks: List<Benchmark>, policy: Policy) -> Comparison {
  claim identical(result.policy, policy)
  claim identical(result.findings.map(finding => finding.benchmark), old benchmarks)

  var findings = List<Finding>()
  for benchmark in take benchmarks { findings.push(Finding.of(benchmark, policy)) }
  Comparison { policy, findings }
}

fn Finding.of(take benchmark: Benchmark, policy: Policy) -> Finding {
  // The builds aren't mixed up on their way to the judge.
  claim if result.ruling.verdict == :slower {
    judge.mean(result.benchmark.summaries(:new_build))
      > judge.mean(result.benchmark.summaries(:old_build))
  }

  ruling = Ruling.of(benchmark.summaries(:old_build), benchmark.summaries(:new_build), policy)
  Finding { benchmark, ruling }
}

pub fn Comparison.has(self, verdict: Verdict) -> Bool {
  @findings.any(finding => finding.ruling.verdict == verdict)
}
