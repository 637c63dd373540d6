// Verdicts that are withheld: for each reason in turn, and then for several or none.
import random
import server/scenarios { CommandResult, run_command, write_file }
import /src/main { with_tool }
import ./fixtures {
  Truth, slow_path, slow_to_warm, stall_at, write_close_runs, write_equal_runs, write_flat_runs,
  write_runs,
}

// The verdict on the only benchmark of two builds.
fn printed_verdict(builds: Str) -> Text {
  row = run_command(builds).stdout.lines()[1]
  if row.contains("needs more runs") { "needs more runs" } else { row.words().list()[1] }
}

test "a verdict that the late means contradict is withheld" with scenarios {
  with_tool(() => {
    write_close_runs("old/parse", 40, slow_to_warm)
    write_close_runs("new/parse", 40, _ => 1200)
    stdout = """
      benchmark  verdict           change   margin  old mean  new mean  runs
      parse      needs more runs  -45.43%  ±40.85%   2201.00   1201.00   3+3

      parse: not settled, late mean 1001.00 to 1201.00

      """
    expect run_command("old new") == CommandResult { exit_code: 3, stdout }
  })
}

test "warm-up doesn't make a verdict out of runs that differ" with scenarios {
  with_tool(() => {
    for run, level in [1000, 1000, 1000, 1000, 1300] {
      write_file("old/parse/{run + 1}", "{3 * level}\n".repeat(600) + "{level}\n".repeat(400))
    }

    write_equal_runs("new/parse", 5, 1000, _ => 1030)
    stdout = """
      benchmark  verdict           change   margin  old mean  new mean  runs
      parse      needs more runs  -55.83%  ±26.06%   2332.00   1030.00   5+5

      parse: not settled, late mean 1060.00 to 1030.00

      """
    expect run_command("old new") == CommandResult { exit_code: 3, stdout }
  })
}

test "late means may show exactly half of a change, and no less" with scenarios {
  with_tool(() => {
    for (name, swapped, early) in [("at", "back", 1260), ("under", "under-back", 1264)] {
      for folder in ["old/{name}", "new/{swapped}"] { write_equal_runs(folder, 3, 40, _ => 1000) }
      for folder in ["new/{name}", "old/{swapped}"] {
        write_equal_runs(folder, 3, 40, at => if at < 25 { early } else { 1100 })
      }
    }

    stdout = """
      benchmark   verdict           change  margin  old mean  new mean  runs
      at          slower           +20.00%  ±7.11%   1000.00   1200.00   3+3
      back        faster           -16.67%  ±5.92%   1200.00   1000.00   3+3
      under       needs more runs  +20.25%  ±7.29%   1000.00   1202.50   3+3
      under-back  needs more runs  -16.84%  ±6.06%   1202.50   1000.00   3+3

      under: not settled, late mean 1000.00 to 1100.00
      under-back: not settled, late mean 1100.00 to 1000.00

      """
    expect run_command("old new") == CommandResult { exit_code: 1, stdout }
  })
}

test "no warm-up that ends before the last quarter gives a wrong verdict" (seed: u64, truth: Truth)
    with scenarios {
  with_tool(() => {
    var rng = random.new(seed), is_early = true
    for (build, level) in [("old", 1000), ("new", truth.level)] {
      size = rng.between(40, 700)
      (warm_up, cold) = (rng.below(size * 7 / 10), rng.between(100, 5000))
      write_close_runs("{build}/x", size, at => if at < warm_up { cold } else { level })
      if warm_up > size * 4 / 10 { is_early = false }
    }

    verdict = printed_verdict("old new")
    expect verdict == truth.name or (verdict == "needs more runs" and not is_early)
  })
}

test "a verdict that the uncapped means contradict is withheld" with scenarios {
  with_tool(() => {
    write_close_runs("old/parse", 40, _ => 1000)
    write_close_runs("new/parse", 40, at => 1000 + stall_at(at))
    stdout = """
      benchmark  verdict          change  margin  old mean  new mean  runs
      parse      needs more runs  +0.00%  ±0.81%   1001.00   1001.03   3+3

      parse: stalls, uncapped mean 1001.00 to 2001.00

      benchmark  build  run  warm-up  capped  ordinary        caps     mean  variance
      parse      old    1          0       0        40   999..1001  1000.00      0.00
      parse      old    2          0       0        40  1000..1002  1001.00      0.00
      parse      old    3          0       0        40  1001..1003  1002.00      0.00
      parse      new    1         10       1        29   999..1001  1000.03      0.03
      parse      new    2         10       1        29  1000..1002  1001.03      0.03
      parse      new    3         10       1        29  1001..1003  1002.03      0.03

      """
    expect run_command("old new -r") == CommandResult { exit_code: 3, stdout }
  })
}

test "a stall beyond 32 bits counts in full in a run that's long enough to stream" with scenarios {
  with_tool(() => {
    write_flat_runs("old/scan", [10_000_300, 10_000_301])
    write_runs("new/scan", [10_000_000, 10_000_003], 30_001, (level, at) => match at {
      5 | 20_000 => 9_000_000_000
      else => if at < 1000 { 30_000_000 } else { level + at % 7 * 100 }
    })

    stdout = """
      benchmark  verdict          change  margin     old mean     new mean  runs
      scan       needs more runs  +0.00%  ±0.00%  10000300.50  10000301.54   2+2

      scan: stalls, uncapped mean 10000300.50 to 10593583.35

      benchmark  build  run  warm-up  capped  ordinary                caps         mean  variance
      scan       old    1          0       0         8  10000299..10000301  10000300.00      0.00
      scan       old    2          0       0         8  10000300..10000302  10000301.00      0.00
      scan       new    1       1024       1     28976   9999399..10001201  10000300.04  40024.56
      scan       new    2       1024       1     28976   9999402..10001204  10000303.04  40024.56

      """
    expect run_command("old new -r") == CommandResult { exit_code: 3, stdout }
  })
}

test "stalls that double the time of every run never pass" (seed: u64, truth: Truth)
    with scenarios {
  with_tool(() => {
    var rng = random.new(seed)
    size = rng.between(40, 700)
    period = rng.between(2, size / 2)
    (phase, stall) = (rng.below(period), (3000 * period) << rng.below(40))
    write_close_runs("steady/x", size, _ => 1000)
    write_close_runs("stalling/x", size, at => if at % period == phase {
      stall
    } else {
      truth.level
    })

    expect printed_verdict("steady stalling") is "slower" | "needs more runs"
    expect printed_verdict("stalling steady") is "faster" | "needs more runs"
  })
}

test "capped spikes don't make a slower build faster" with scenarios {
  with_tool(() => {
    write_equal_runs("old/parse", 6, 2000, at => if at % 125 == 0 {
      1_000_000
    } else {
      slow_path(at, 1000)
    })

    write_equal_runs("new/parse", 6, 2000, at => slow_path(at, 1050))
    stdout = """
      benchmark  verdict           change   margin  old mean  new mean  runs
      parse      needs more runs  -13.32%  ±11.18%   1671.72   1449.00   6+6

      parse: spikes, ordinary mean 1386.77 to 1449.00

      """
    expect run_command("old new") == CommandResult { exit_code: 3, stdout }
  })
}

test "spikes that hide a change, or make most of one, withhold its verdict and its plan"
    with scenarios {
  with_tool(() => {
    write_equal_runs("old/hidden", 8, 400, at => if at % 100 == 0 {
      3100
    } else {
      1000 + at % 2 * 1000
    })

    write_equal_runs("new/hidden", 8, 400, at => 1021 + at % 2 * 1000)
    write_equal_runs("old/real", 2, 400, at => 1000 + at % 2 * 1000)
    write_equal_runs("new/real", 2, 400, at => if at % 100 == 0 {
      1_000_000
    } else {
      1100 + at % 2 * 1100
    })

    for (name, level) in [("mostly", 1030), ("same", 1000)] {
      write_equal_runs("old/{name}", 3, 400, at => slow_path(at, 1000))
      write_equal_runs("new/{name}", 3, 400, at => if at % 100 == 0 {
        1_000_000
      } else {
        slow_path(at, level)
      })
    }

    stdout = """
      benchmark  verdict           change  margin  old mean  new mean  runs
      hidden     needs more runs   +0.39%  ±0.60%   1515.16   1521.00   8+8
      mostly     needs more runs  +24.77%  ±8.74%   1380.00   1721.88   3+3
      real       slower           +11.11%  ±1.79%   1500.00   1666.67   2+2
      same       needs more runs  +21.14%  ±8.56%   1380.00   1671.72   3+3

      hidden: spikes, ordinary mean 1503.82 to 1521.00
      mostly: spikes, ordinary mean 1380.00 to 1428.37
      same: spikes, ordinary mean 1380.00 to 1386.77

      benchmark  more for a verdict  more for precision
      hidden               withheld                   -
      mostly               withheld                   -
      same                 withheld                   -

      """
    expect run_command("old new -t 1 -c 50 --plan") == CommandResult { exit_code: 1, stdout }
  })
}

test "a benchmark can have two reasons" with scenarios {
  with_tool(() => {
    write_close_runs("old/parse", 40, slow_to_warm)
    write_close_runs("new/parse", 40, at => 1200 + stall_at(at, 10_000_000_000))
    stdout = """
      benchmark  verdict           change   margin  old mean  new mean  runs
      parse      needs more runs  -45.43%  ±40.85%   2201.00   1201.03   3+3

      parse: not settled, late mean 1001.00 to 1201.00
      parse: stalls, uncapped mean 1401.00 to 500001201.00

      """
    expect run_command("old new") == CommandResult { exit_code: 3, stdout }
  })
}

test "a benchmark can have all three reasons, which change no run's figures" with scenarios {
  with_tool(() => {
    write_equal_runs("old/parse", 3, 1000, at => if at % 50 == 0 and at < 750 {
      1_000_000
    } else {
      slow_path(at, 1000)
    })

    write_equal_runs("new/parse", 3, 1000, at => if at == 600 {
      1_000_000_000_000
    } else {
      slow_path(at, 1050)
    })

    stdout = """
      benchmark  verdict           change   margin  old mean  new mean  runs
      parse      needs more runs  -22.50%  ±10.83%   1921.23   1488.90   3+3

      parse: not settled, late mean 1380.00 to 1449.00
      parse: stalls, uncapped mean 11370.00 to 2000001446.90
      parse: spikes, ordinary mean 1389.34 to 1449.40

      benchmark  build  run  warm-up  capped  ordinary      caps     mean     variance
      parse      old    1         10      14       976  0..39001  1921.23  26892712.60
      parse      old    2         10      14       976  0..39001  1921.23  26892712.60
      parse      old    3         10      14       976  0..39001  1921.23  26892712.60
      parse      new    1          0       1       999  0..40951  1488.90   9368874.59
      parse      new    2          0       1       999  0..40951  1488.90   9368874.59
      parse      new    3          0       1       999  0..40951  1488.90   9368874.59

      """
    expect run_command("old new -c 80 -r") == CommandResult { exit_code: 3, stdout }
  })
}

test "swapped builds are withheld too, with the reasons in the table's order" with scenarios {
  with_tool(() => {
    write_close_runs("old/parse", 40, slow_to_warm)
    write_close_runs("new/parse", 40, _ => 1200)
    write_close_runs("old/alloc", 40, _ => 1000)
    write_close_runs("new/alloc", 40, at => 900 + stall_at(at))
    stdout = """
      benchmark  verdict           change   margin  old mean  new mean  runs
      alloc      needs more runs  +11.09%   ±0.90%    901.03   1001.00   3+3
      parse      needs more runs  +83.26%  ±74.86%   1201.00   2201.00   3+3

      alloc: stalls, uncapped mean 1901.00 to 1001.00
      parse: not settled, late mean 1201.00 to 1001.00

      """
    expect run_command("new old") == CommandResult { exit_code: 3, stdout }
  })
}

test "a name can't break its reason's line" with scenarios {
  with_tool(() => {
    write_close_runs("old/a\nb", 40, slow_to_warm)
    write_close_runs("new/a\nb", 40, _ => 1200)
    expect run_command("old new").stdout.lines()[3..]
      == ["a\u{fffd}b: not settled, late mean 1001.00 to 1201.00"]
  })
}

test "a benchmark that needed more runs anyway gets no reason" with scenarios {
  with_tool(() => {
    write_close_runs("old/parse", 40, slow_to_warm)
    write_close_runs("new/parse", 40, _ => 1200)
    result = run_command("old new -c 99.9")
    expect (result.exit_code, result.stdout.lines().size) == (3, 2)
  })
}

test "a slowdown stands if the other means agree, even with stalls or drift" with scenarios {
  with_tool(() => {
    for name in ["alloc", "leak", "parse"] { write_close_runs("old/{name}", 40, _ => 1000) }
    write_close_runs("new/alloc", 40, at => 1100 + stall_at(at))
    write_close_runs("new/leak", 40, at => 1000 + 10 * at)
    write_close_runs("new/parse", 40, slow_to_warm)
    stdout = """
      benchmark  verdict            change   margin  old mean  new mean  runs
      alloc      slower             +9.99%   ±0.81%   1001.00   1101.03   3+3
      leak       slower            +29.47%   ±7.59%   1001.00   1296.00   3+3
      parse      needs more runs  +119.88%  ±89.81%   1001.00   2201.00   3+3

      parse: not settled, late mean 1001.00 to 1001.00

      """
    expect run_command("old new") == CommandResult { exit_code: 1, stdout }
  })
}

test "stalls in both builds, a lone spike and a slow start withhold nothing" with scenarios {
  with_tool(() => {
    for build in ["old", "new"] {
      write_close_runs("{build}/both", 40, at => 1000 + stall_at(at))
      write_close_runs("{build}/spike", 40, _ => 1000)
    }

    write_file("new/spike/2", "1001\n".repeat(33) + "50000\n" + "1001\n".repeat(6))
    write_close_runs("old/start", 40, _ => 1000)
    write_close_runs("new/start", 40, at => if at < 4 { 900_000 } else { 1000 })
    stdout = """
      benchmark  verdict     change  margin  old mean  new mean  runs
      both       equivalent  +0.00%  ±0.81%   1001.03   1001.03   3+3
      spike      equivalent  +0.00%  ±0.81%   1001.00   1001.01   3+3
      start      equivalent  +0.00%  ±0.81%   1001.00   1001.00   3+3

      """
    expect run_command("old new") == CommandResult { exit_code: 0, stdout }
  })
}
