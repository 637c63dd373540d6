// These tests run the real main on a simulated machine.
import file_details
import random
import server/scenarios { CommandResult, main_host, run_command, start_command, write_file }
import ./command/fixtures {
  Truth, slow_path, slow_to_warm, stall_at, write_close_runs, write_equal_runs, write_flat_runs,
  write_spiky_runs,
}

fn with_tool(scene: fn()) { scenarios.run(main, autostart: false, scene) }

fn write_suite() {
  write_spiky_runs("a/parse", [1000, 1002, 1004])
  write_spiky_runs("b/parse", [1100, 1102, 1104])
  write_spiky_runs("a/hash", [500, 500, 501])
  write_spiky_runs("b/hash", [500, 501, 501])
  write_spiky_runs("a/busy", [700, 701, 702])
  write_spiky_runs("b/busy", [700, 701, 1100])
  write_spiky_runs("a/once", [100])
  write_spiky_runs("b/once", [900])
  write_spiky_runs("b/added", [40, 40])
}

test "every benchmark of either build gets a verdict" with scenarios {
  with_tool(() => {
    write_suite()
    forward = """
      benchmark  verdict           change    margin  old mean  new mean  runs
      added      needs more runs        -         -         -     40.04   0+2
      busy       needs more runs  +18.92%  ±188.53%    701.04    833.71   3+3
      hash       equivalent        +0.07%    ±0.94%    500.38    500.71   3+3
      once       needs more runs        -         -    100.04    900.04   1+1
      parse      slower            +9.98%    ±1.62%   1002.04   1102.04   3+3

      """
    expect run_command("a b") == CommandResult { exit_code: 1, stdout: forward }

    backward = """
      benchmark  verdict           change    margin  old mean  new mean  runs
      added      needs more runs        -         -     40.04         -   2+0
      busy       needs more runs  -15.91%  ±158.53%    833.71    701.04   3+3
      hash       equivalent        -0.07%    ±0.93%    500.71    500.38   3+3
      once       needs more runs        -         -    900.04    100.04   1+1
      parse      faster            -9.07%    ±1.47%   1102.04   1002.04   3+3

      """
    expect run_command("b a") == CommandResult { exit_code: 3, stdout: backward }
  })
}

test "--runs accounts for each run's timings" with scenarios {
  with_tool(() => {
    write_spiky_runs("a/x", [1000])
    write_file("b/x/first", "90\n10\n12\n14\n")
    stdout = """
      benchmark  verdict          change  margin  old mean  new mean  runs
      x          needs more runs       -       -   1000.04     13.00   1+1

      benchmark  build  run    warm-up  capped  ordinary       caps     mean  variance
      x          old    1           10       1        89  996..1004  1000.04      0.85
      x          new    first        2       0         2      9..17    13.00      2.00

      """
    expect run_command("a b --runs") == CommandResult { exit_code: 3, stdout }
  })
}

test "each run is printed under its own benchmark, build and name" with scenarios {
  with_tool(() => {
    // Names are shared between the builds and the benchmarks, and each run has its own mean.
    files = ["a/x/1", "a/x/2", "b/x/1", "a/y/2", "b/y/1", "b/y/2", "b/y/3", "b/z/x"]
    for at, file in files { write_file(file, "{100 + at}\n") }

    (_, some(details)) = run_command("a b --runs").stdout.cut_text("\n\n") else {
      panic("--runs prints two tables")
    }

    rows = details.lines()[1..].map(line => line.words().list())
    expect rows.map(row => "{row[0]} {row[1]} {row[2]} {row[7]}") == [
      "x old 1 100.00",
      "x old 2 101.00",
      "x new 1 102.00",
      "y old 2 103.00",
      "y new 1 104.00",
      "y new 2 105.00",
      "y new 3 106.00",
      "z new x 107.00",
    ]
  })
}

test "the options move the verdict and the exit code" with scenarios {
  with_tool(() => {
    write_spiky_runs("a/x", [1000, 1010, 1020])
    write_spiky_runs("b/x", [1050, 1060, 1070])
    expect run_command("a b").exit_code == 3
    expect run_command("a b --confidence 95").exit_code == 1
    expect run_command("b a --confidence 95").exit_code == 0
    expect run_command("a b --tolerance 15").exit_code == 0
    for bad in ["-c 100", "-c 0.99", "-t -1", "-t nan", "-t x", "c"] {
      expect run_command("a b {bad}").exit_code == 2
    }
  })
}

test "a change from a mean of 0 is shown in units" with scenarios {
  with_tool(() => {
    for run in 1..=3 {
      write_file("a/x/{run}", "0\n0\n")
      write_file("b/x/{run}", "7\n7\n")
    }

    expect run_command("a b").stdout.contains("slower    +7.00   ±1.65 ")
  })
}

fn refusal(message: Str, skipped: [Str] = []) -> CommandResult {
  notices = skipped.map(path => "slowdown: skipped {path}\n").join("")
  CommandResult { exit_code: 2, stderr: "{notices}slowdown: {message}\n" }
}

test "input that can't be read stops the command, and hidden files are skipped" with scenarios {
  with_tool(() => {
    write_file("a/.DS_Store", "junk")
    expect run_command("a b") == refusal("b: no such file or folder", ["a/.DS_Store"])
    expect run_command("a a") == refusal("neither build has a benchmark", ["a/.DS_Store"])

    write_file("b/x/.1.swp", "junk")
    hidden = ["a/.DS_Store", "b/x/.1.swp"]
    expect run_command("a b").exit_code == 3

    write_file("b/x/1", "# crashed\n")
    expect run_command("a b") == refusal("b/x/1: the run has no timings", hidden)

    write_file("b/x/1", "12\n1.5\n")
    expect run_command("a b")
      == refusal("b/x/1:2: expected a whole number, such as a count of nanoseconds", hidden)

    write_file("a/stray.txt", "12\n")
    expect run_command("a b") == refusal("a/stray.txt: it isn't a folder", ["a/.DS_Store"])
  })
}

type Link = symbolic | hard

// Gives the folder's run 1 another name.
fn add_link(link: Link, folder: Path, name: Str) {
  main_host().edit_disk(disk => {
    with Fs, Disk, FileInfo, FileControl = edit disk {
      match link {
        :symbolic => file_details.make_symlink("1", "{folder}/{name}")
        :hard => file_details.make_hard_link("{folder}/1", "{folder}/{name}")
      }
    }
  })
}

test "a link to a run isn't a second run" with scenarios {
  link = each(Link.all)
  with_tool(() => {
    write_spiky_runs("a/x", [1000])
    write_spiky_runs("b/x", [2000])
    add_link(link, "a/x", "latest")
    add_link(link, "b/x", "latest")
    expect run_command("a b") == refusal("a/x/latest: it's the same file as the run 1")
  })
}

test "a linked run is refused in either build, but equal runs aren't" with scenarios {
  (link, build) = (each(Link.all), each("a", "b"))
  with_tool(() => {
    write_spiky_runs("a/x", [1000, 1000, 1000])
    write_spiky_runs("b/x", [1000, 1000, 1000])
    expect run_command("a b").exit_code == 0

    add_link(link, "./{build}/x", "latest")
    expect run_command("a b") == refusal("{build}/x/latest: it's the same file as the run 1")
  })
}

test "a long run is counted in full, and its bad line is named" with scenarios {
  with_tool(() => {
    timings = "3000000\n".repeat(1024) + "1000000\n".repeat(40_000)
    write_file("a/x/1", timings + "9000000000")
    expect run_command("a a --runs").stdout.contains("1024       1     40000  999999..1000001")

    write_file("a/x/1", timings + "1.5\n" + timings)
    expect run_command("a a")
      == refusal("a/x/1:41025: expected a whole number, such as a count of nanoseconds")
  })
}

test "a reader that goes away ends the tool with 141" with scenarios {
  with_tool(() => {
    write_spiky_runs("a/x", [10])
    process = start_command("a a")
    process.close_output()
    expect process.wait_for_exit(1m) == 141
  })
}

test "a verdict that the late means contradict is withheld" with scenarios {
  with_tool(() => {
    write_close_runs("old/parse", 40, slow_to_warm)
    write_close_runs("new/parse", 40, _ => 1200)
    stdout = """
      benchmark  verdict           change   margin  old mean  new mean  runs
      parse      needs more runs  -45.43%  ±40.85%   2201.00   1201.00   3+3

      parse: not settled, late mean 1001.00 to 1201.00

      """
    expect run_command("old new") == CommandResult { exit_code: 3, stdout }
  })
}

test "late means may differ by the tolerance, and no more" with scenarios {
  with_tool(() => {
    for (name, late) in [("at", 1099), ("past", 1100)] {
      write_close_runs("old/{name}", 40, _ => 999)
      write_close_runs("new/{name}", 40, at => if at < 30 { 999 } else { late })
    }

    stdout = """
      benchmark  verdict          change  margin  old mean  new mean  runs
      at         equivalent       +2.50%  ±4.01%   1000.00   1025.00   3+3
      past       needs more runs  +2.53%  ±4.05%   1000.00   1025.25   3+3

      past: not settled, late mean 1000.00 to 1101.00

      """
    expect run_command("old new -t 10") == CommandResult { exit_code: 3, stdout }
    swapped = run_command("new old -t 10").stdout
    expect swapped.ends_with("3+3\n\npast: not settled, late mean 1101.00 to 1000.00\n")
  })
}

test "warm-up doesn't make a verdict out of runs that differ" with scenarios {
  with_tool(() => {
    for run, level in [1000, 1000, 1000, 1000, 1300] {
      write_file("old/parse/{run + 1}", "{3 * level}\n".repeat(600) + "{level}\n".repeat(400))
    }

    write_equal_runs("new/parse", 5, 1000, _ => 1030)
    stdout = """
      benchmark  verdict           change   margin  old mean  new mean  runs
      parse      needs more runs  -55.83%  ±26.06%   2332.00   1030.00   5+5

      parse: not settled, late mean 1060.00 to 1030.00

      """
    expect run_command("old new") == CommandResult { exit_code: 3, stdout }
  })
}

test "late means may show exactly half of a change, and no less" with scenarios {
  with_tool(() => {
    for (name, swapped, early) in [("at", "back", 1260), ("under", "under-back", 1264)] {
      for folder in ["old/{name}", "new/{swapped}"] { write_equal_runs(folder, 3, 40, _ => 1000) }
      for folder in ["new/{name}", "old/{swapped}"] {
        write_equal_runs(folder, 3, 40, at => if at < 25 { early } else { 1100 })
      }
    }

    stdout = """
      benchmark   verdict           change  margin  old mean  new mean  runs
      at          slower           +20.00%  ±7.11%   1000.00   1200.00   3+3
      back        faster           -16.67%  ±5.92%   1200.00   1000.00   3+3
      under       needs more runs  +20.25%  ±7.29%   1000.00   1202.50   3+3
      under-back  needs more runs  -16.84%  ±6.06%   1202.50   1000.00   3+3

      under: not settled, late mean 1000.00 to 1100.00
      under-back: not settled, late mean 1100.00 to 1000.00

      """
    expect run_command("old new") == CommandResult { exit_code: 1, stdout }
  })
}

test "a benchmark that needed more runs anyway gets no reason" with scenarios {
  with_tool(() => {
    write_close_runs("old/parse", 40, slow_to_warm)
    write_close_runs("new/parse", 40, _ => 1200)
    result = run_command("old new -c 99.9")
    expect (result.exit_code, result.stdout.lines().size) == (3, 2)
  })
}

test "a name can't break its reason's line" with scenarios {
  with_tool(() => {
    write_close_runs("old/a\nb", 40, slow_to_warm)
    write_close_runs("new/a\nb", 40, _ => 1200)
    expect run_command("old new").stdout.lines()[3..]
      == ["a\u{fffd}b: not settled, late mean 1001.00 to 1201.00"]
  })
}

// The verdict on the only benchmark of two builds.
fn printed_verdict(builds: Str) -> Text {
  row = run_command(builds).stdout.lines()[1]
  if row.contains("needs more runs") { "needs more runs" } else { row.words().list()[1] }
}

test "no warm-up that ends before the last quarter gives a wrong verdict" (seed: u64, truth: Truth)
    with scenarios {
  with_tool(() => {
    var rng = random.new(seed), is_early = true
    for (build, level) in [("old", 1000), ("new", truth.level)] {
      size = rng.between(40, 700)
      (warm_up, cold) = (rng.below(size * 7 / 10), rng.between(100, 5000))
      write_close_runs("{build}/x", size, at => if at < warm_up { cold } else { level })
      if warm_up > size * 4 / 10 { is_early = false }
    }

    verdict = printed_verdict("old new")
    expect verdict == truth.name or (verdict == "needs more runs" and not is_early)
  })
}

test "a verdict that the uncapped means contradict is withheld" with scenarios {
  with_tool(() => {
    write_close_runs("old/parse", 40, _ => 1000)
    write_close_runs("new/parse", 40, at => 1000 + stall_at(at))
    stdout = """
      benchmark  verdict          change  margin  old mean  new mean  runs
      parse      needs more runs  +0.00%  ±0.81%   1001.00   1001.03   3+3

      parse: stalls, uncapped mean 1001.00 to 2001.00

      benchmark  build  run  warm-up  capped  ordinary        caps     mean  variance
      parse      old    1          0       0        40   999..1001  1000.00      0.00
      parse      old    2          0       0        40  1000..1002  1001.00      0.00
      parse      old    3          0       0        40  1001..1003  1002.00      0.00
      parse      new    1         10       1        29   999..1001  1000.03      0.03
      parse      new    2         10       1        29  1000..1002  1001.03      0.03
      parse      new    3         10       1        29  1001..1003  1002.03      0.03

      """
    expect run_command("old new -r") == CommandResult { exit_code: 3, stdout }
  })
}

test "swapped builds are withheld too, with the reasons in the table's order" with scenarios {
  with_tool(() => {
    write_close_runs("old/parse", 40, slow_to_warm)
    write_close_runs("new/parse", 40, _ => 1200)
    write_close_runs("old/alloc", 40, _ => 1000)
    write_close_runs("new/alloc", 40, at => 900 + stall_at(at))
    stdout = """
      benchmark  verdict           change   margin  old mean  new mean  runs
      alloc      needs more runs  +11.09%   ±0.90%    901.03   1001.00   3+3
      parse      needs more runs  +83.26%  ±74.86%   1201.00   2201.00   3+3

      alloc: stalls, uncapped mean 1901.00 to 1001.00
      parse: not settled, late mean 1201.00 to 1001.00

      """
    expect run_command("new old") == CommandResult { exit_code: 3, stdout }
  })
}

test "a benchmark can have two reasons" with scenarios {
  with_tool(() => {
    write_close_runs("old/parse", 40, slow_to_warm)
    write_close_runs("new/parse", 40, at => 1200 + stall_at(at, 10_000_000_000))
    stdout = """
      benchmark  verdict           change   margin  old mean  new mean  runs
      parse      needs more runs  -45.43%  ±40.85%   2201.00   1201.03   3+3

      parse: not settled, late mean 1001.00 to 1201.00
      parse: stalls, uncapped mean 1401.00 to 500001201.00

      """
    expect run_command("old new") == CommandResult { exit_code: 3, stdout }
  })
}

test "a slowdown stands if the other means agree, even with stalls or drift" with scenarios {
  with_tool(() => {
    for name in ["alloc", "leak", "parse"] { write_close_runs("old/{name}", 40, _ => 1000) }
    write_close_runs("new/alloc", 40, at => 1100 + stall_at(at))
    write_close_runs("new/leak", 40, at => 1000 + 10 * at)
    write_close_runs("new/parse", 40, slow_to_warm)
    stdout = """
      benchmark  verdict            change   margin  old mean  new mean  runs
      alloc      slower             +9.99%   ±0.81%   1001.00   1101.03   3+3
      leak       slower            +29.47%   ±7.59%   1001.00   1296.00   3+3
      parse      needs more runs  +119.88%  ±89.81%   1001.00   2201.00   3+3

      parse: not settled, late mean 1001.00 to 1001.00

      """
    expect run_command("old new") == CommandResult { exit_code: 1, stdout }
  })
}

test "stalls in both builds, a lone spike and a slow start withhold nothing" with scenarios {
  with_tool(() => {
    for build in ["old", "new"] {
      write_close_runs("{build}/both", 40, at => 1000 + stall_at(at))
      write_close_runs("{build}/spike", 40, _ => 1000)
    }

    write_file("new/spike/2", "1001\n".repeat(33) + "50000\n" + "1001\n".repeat(6))
    write_close_runs("old/start", 40, _ => 1000)
    write_close_runs("new/start", 40, at => if at < 4 { 900_000 } else { 1000 })
    stdout = """
      benchmark  verdict     change  margin  old mean  new mean  runs
      both       equivalent  +0.00%  ±0.81%   1001.03   1001.03   3+3
      spike      equivalent  +0.00%  ±0.81%   1001.00   1001.01   3+3
      start      equivalent  +0.00%  ±0.81%   1001.00   1001.00   3+3

      """
    expect run_command("old new") == CommandResult { exit_code: 0, stdout }
  })
}

test "stalls that double the time of every run never pass" (seed: u64, truth: Truth)
    with scenarios {
  with_tool(() => {
    var rng = random.new(seed)
    size = rng.between(40, 700)
    period = rng.between(2, size / 2)
    (phase, stall) = (rng.below(period), (3000 * period) << rng.below(40))
    write_close_runs("steady/x", size, _ => 1000)
    write_close_runs("stalling/x", size, at => if at % period == phase {
      stall
    } else {
      truth.level
    })

    expect printed_verdict("steady stalling") is "slower" | "needs more runs"
    expect printed_verdict("stalling steady") is "faster" | "needs more runs"
  })
}

test "capped spikes don't make a slower build faster" with scenarios {
  with_tool(() => {
    write_equal_runs("old/parse", 6, 2000, at => if at % 125 == 0 {
      1_000_000
    } else {
      slow_path(at, 1000)
    })

    write_equal_runs("new/parse", 6, 2000, at => slow_path(at, 1050))
    stdout = """
      benchmark  verdict           change   margin  old mean  new mean  runs
      parse      needs more runs  -13.32%  ±11.18%   1671.72   1449.00   6+6

      parse: spikes, ordinary mean 1386.77 to 1449.00

      """
    expect run_command("old new") == CommandResult { exit_code: 3, stdout }
  })
}

test "spikes that hide a change, or make most of one, withhold its verdict and its plan"
    with scenarios {
  with_tool(() => {
    write_equal_runs("old/hidden", 8, 400, at => if at % 100 == 0 {
      3100
    } else {
      1000 + at % 2 * 1000
    })

    write_equal_runs("new/hidden", 8, 400, at => 1021 + at % 2 * 1000)
    write_equal_runs("old/real", 2, 400, at => 1000 + at % 2 * 1000)
    write_equal_runs("new/real", 2, 400, at => if at % 100 == 0 {
      1_000_000
    } else {
      1100 + at % 2 * 1100
    })

    for (name, level) in [("mostly", 1030), ("same", 1000)] {
      write_equal_runs("old/{name}", 3, 400, at => slow_path(at, 1000))
      write_equal_runs("new/{name}", 3, 400, at => if at % 100 == 0 {
        1_000_000
      } else {
        slow_path(at, level)
      })
    }

    stdout = """
      benchmark  verdict           change  margin  old mean  new mean  runs
      hidden     needs more runs   +0.39%  ±0.60%   1515.16   1521.00   8+8
      mostly     needs more runs  +24.77%  ±8.74%   1380.00   1721.88   3+3
      real       slower           +11.11%  ±1.79%   1500.00   1666.67   2+2
      same       needs more runs  +21.14%  ±8.56%   1380.00   1671.72   3+3

      hidden: spikes, ordinary mean 1503.82 to 1521.00
      mostly: spikes, ordinary mean 1380.00 to 1428.37
      same: spikes, ordinary mean 1380.00 to 1386.77

      benchmark  more for a verdict  more for precision
      hidden               withheld                   -
      mostly               withheld                   -
      same                 withheld                   -

      """
    expect run_command("old new -t 1 -c 50 --plan") == CommandResult { exit_code: 1, stdout }
  })
}

test "a benchmark can have all three reasons, which change no run's figures" with scenarios {
  with_tool(() => {
    write_equal_runs("old/parse", 3, 1000, at => if at % 50 == 0 and at < 750 {
      1_000_000
    } else {
      slow_path(at, 1000)
    })

    write_equal_runs("new/parse", 3, 1000, at => if at == 600 {
      1_000_000_000_000
    } else {
      slow_path(at, 1050)
    })

    stdout = """
      benchmark  verdict           change   margin  old mean  new mean  runs
      parse      needs more runs  -22.50%  ±10.83%   1921.23   1488.90   3+3

      parse: not settled, late mean 1380.00 to 1449.00
      parse: stalls, uncapped mean 11370.00 to 2000001446.90
      parse: spikes, ordinary mean 1389.34 to 1449.40

      benchmark  build  run  warm-up  capped  ordinary      caps     mean     variance
      parse      old    1         10      14       976  0..39001  1921.23  26892712.60
      parse      old    2         10      14       976  0..39001  1921.23  26892712.60
      parse      old    3         10      14       976  0..39001  1921.23  26892712.60
      parse      new    1          0       1       999  0..40951  1488.90   9368874.59
      parse      new    2          0       1       999  0..40951  1488.90   9368874.59
      parse      new    3          0       1       999  0..40951  1488.90   9368874.59

      """
    expect run_command("old new -c 80 -r") == CommandResult { exit_code: 3, stdout }
  })
}

test "a benchmark that's skipped is named" with scenarios {
  with_tool(() => {
    write_close_runs("old/.NET startup", 4, _ => 1000)
    write_close_runs("new/.NET startup", 4, _ => 2000)
    write_close_runs("old/parse", 4, _ => 1000)
    write_close_runs("new/parse", 4, _ => 1000)
    stdout = """
      benchmark  verdict     change  margin  old mean  new mean  runs
      parse      equivalent  +0.00%  ±0.81%   1001.00   1001.00   3+3

      """
    stderr = "slowdown: skipped old/.NET startup\nslowdown: skipped new/.NET startup\n"
    expect run_command("old new") == CommandResult { exit_code: 0, stdout, stderr }
  })
}

test "every name in a build is either counted or named once" (seed: u64) with scenarios {
  with_tool(() => {
    var rng = random.new(seed), files = Set<(Text, Text, Text)>()
    names: List<Text> = ["x", "y.z", "1~", "_a", "#b", "-c", ".x", "..d", ".e."]
    for build in ["old", "new"] {
      files.add((build, "x", "x"))
      for _ in 0..rng.below(12) {
        files.add((build, names[rng.below(names.size)], names[rng.below(names.size)]))
      }
    }

    for (build, benchmark, run) in files { write_file("{build}/{benchmark}/{run}", "1\n") }

    result = run_command("old new --runs")
    rows = result.stdout.lines().map(line => line.words().list().first_items(3).join(" "))
    for (build, benchmark, run) in files {
      skipped = "slowdown: skipped {build}/{benchmark}"
      times_named =
        result.stderr.lines().count(line => line == skipped or line == "{skipped}/{run}")
      times_counted = rows.count(row => row == "{benchmark} {build} {run}")
      expect times_named + times_counted == 1
    }
  })
}

test "--plan has a row for each benchmark that needs more runs" with scenarios {
  with_tool(() => {
    write_flat_runs("old/load", [1000, 1001, 1002])
    write_flat_runs("new/load", [1200, 1201, 1202])
    write_flat_runs("old/parse", [970, 1000, 1030])
    write_flat_runs("new/parse", [1070, 1100, 1130])
    write_flat_runs("old/sort", [490, 500, 510])
    write_flat_runs("new/sort", [492, 502, 512])
    stdout = """
      benchmark  verdict           change   margin  old mean  new mean  runs
      load       slower           +19.98%   ±0.81%   1001.00   1201.00   3+3
      parse      needs more runs  +10.00%  ±24.31%   1000.00   1100.00   3+3
      sort       needs more runs   +0.40%  ±16.21%    500.00    502.00   3+3

      benchmark  more for a verdict  more for precision
      parse                     2+2             121+121
      sort                    22+22               54+54

      """
    expect run_command("old new --plan") == CommandResult { exit_code: 1, stdout }
  })
}

test "a count may be 0+0 for precision, or too many for either" with scenarios {
  with_tool(() => {
    write_flat_runs("old/close", [999, 1000, 1001])
    write_flat_runs("new/close", [1017, 1018, 1019])
    write_flat_runs("old/edge", [990, 1000, 1010])
    write_flat_runs("new/edge", [1010, 1020, 1030])
    write_flat_runs("old/wild", [700, 1000, 1300])
    write_flat_runs("new/wild", [1100, 1400, 1700])
    stdout = """
      benchmark  verdict           change    margin  old mean  new mean  runs
      close      needs more runs   +1.80%    ±0.81%   1000.00   1018.00   3+3
      edge       needs more runs   +2.00%    ±8.10%   1000.00   1020.00   3+3
      wild       needs more runs  +40.00%  ±243.11%   1000.00   1400.00   3+3

      benchmark  more for a verdict  more for precision
      close                     4+4                 0+0
      edge                 too many               15+15
      wild                      9+9            too many

      """
    expect run_command("old new --plan") == CommandResult { exit_code: 3, stdout }
  })
}

test "exactly the tolerance isn't beyond it, for a verdict, late means or a plan" with scenarios {
  with_tool(() => {
    for (name, old_level, new_level) in [
      ("at", 3000, 3069),
      ("back", 3069, 3000),
      ("past", 3000, 3070),
    ] {
      write_equal_runs("old/{name}", 3, 1000, _ => old_level)
      write_equal_runs("new/{name}", 3, 1000, _ => new_level)
    }

    write_equal_runs("old/late", 3, 1000, _ => 3000)
    write_equal_runs("new/late", 3, 1000, at => if at < 750 { 3000 } else { 3069 })
    stdout = """
      benchmark  verdict          change  margin  old mean  new mean  runs
      at         needs more runs  +2.30%  ±0.00%   3000.00   3069.00   3+3
      back       needs more runs  -2.25%  ±0.00%   3069.00   3000.00   3+3
      late       equivalent       +0.57%  ±0.18%   3000.00   3017.25   3+3
      past       slower           +2.33%  ±0.00%   3000.00   3070.00   3+3

      benchmark  more for a verdict  more for precision
      at                   too many                 0+0
      back                 too many                 0+0

      """
    expect run_command("old new -t 2.3 --plan") == CommandResult { exit_code: 1, stdout }
  })
}

test "nor is it if a mean is what's rounded" with scenarios {
  with_tool(() => {
    write_equal_runs("old/parse", 2, 40, _ => 52)
    write_equal_runs("new/parse", 4, 40, _ => 57)
    write_file("new/parse/5", "58\n".repeat(40))
    stdout = """
      benchmark  verdict           change  margin  old mean  new mean  runs
      parse      needs more runs  +10.00%  ±4.33%     52.00     57.20   2+5

      """
    expect run_command("old new -t 10") == CommandResult { exit_code: 3, stdout }
  })
}

test "a plan uses the given tolerance and confidence" with scenarios {
  with_tool(() => {
    write_flat_runs("old/four", [1000, 1001, 999, 1400])
    write_flat_runs("new/four", [1000, 1001, 999, 1000])
    write_flat_runs("old/parse", [970, 1000, 1030])
    write_flat_runs("new/parse", [1070, 1100, 1130])
    stdout = """
      benchmark  verdict           change   margin  old mean  new mean  runs
      four       needs more runs   -9.09%  ±28.93%   1100.00   1000.00   4+4
      parse      needs more runs  +10.00%  ±10.54%   1000.00   1100.00   3+3

      benchmark  more for a verdict  more for precision
      four                    14+14             245+245
      parse                     1+1               11+11

      """
    expect run_command("old new -t 5 -c 95 --plan") == CommandResult { exit_code: 3, stdout }
  })
}

test "nothing is added if no benchmark needs more runs" with scenarios {
  with_tool(() => {
    write_flat_runs("old/parse", [1000, 1000, 1000, 1000, 1006])
    write_flat_runs("new/parse", [900, 901, 899])
    stdout = """
      benchmark  verdict   change  margin  old mean  new mean  runs
      parse      faster   -10.11%  ±0.80%   1001.20    900.00   5+3

      """
    expect run_command("old new --plan") == CommandResult { exit_code: 0, stdout }
  })
}

test "a plan comes after the reasons, and before the runs" with scenarios {
  with_tool(() => {
    for run in 1..=2 {
      write_file("old/parse/{run}", "1000\n".repeat(40))
      write_file(
        "new/parse/{run}",
        ("1000\n".repeat(10) + "21000\n" + "1000\n".repeat(9)).repeat(2),
      )
      write_file("old/sort/{run}", "900\n1100\n".repeat(4))
      write_file("new/sort/{run}", "950\n1150\n".repeat(4))
    }

    stdout = """
      benchmark  verdict          change    margin  old mean  new mean  runs
      parse      needs more runs  +0.00%    ±0.35%   1000.00   1000.03   2+2
      sort       needs more runs  +5.00%  ±240.60%   1000.00   1050.00   2+2

      parse: stalls, uncapped mean 1000.00 to 2000.00

      benchmark  more for a verdict  more for precision
      parse                withheld                   -
      sort                    10+10             192+192

      benchmark  build  run  warm-up  capped  ordinary       caps     mean  variance
      parse      old    1          0       0        40  999..1001  1000.00      0.00
      parse      old    2          0       0        40  999..1001  1000.00      0.00
      parse      new    1         11       1        28  999..1001  1000.03      0.03
      parse      new    2         11       1        28  999..1001  1000.03      0.03
      sort       old    1          0       0         8  699..1301  1000.00  11428.57
      sort       old    2          0       0         8  699..1301  1000.00  11428.57
      sort       new    1          0       0         8  749..1351  1050.00  11428.57
      sort       new    2          0       0         8  749..1351  1050.00  11428.57

      """
    expect run_command("old new --plan -r") == CommandResult { exit_code: 3, stdout }
  })
}

test "swapping the builds swaps the counts, and finds the same run odd" with scenarios {
  with_tool(() => {
    write_flat_runs("old/parse", [1000, 1010, 990, 1005, 995, 1002, 998, 1000])
    write_flat_runs("new/parse", [1090, 1110])
    write_flat_runs("old/sort", [1000, 1004, 996, 1002, 998])
    write_flat_runs("new/sort", [1100, 1104, 1650, 1096, 1102, 1098])
    forward = """
      benchmark  verdict           change   margin  old mean  new mean  runs
      parse      needs more runs  +10.00%  ±63.66%   1000.00   1100.00   8+2
      sort       needs more runs  +19.17%  ±36.97%   1000.00   1191.67   5+6

      benchmark  more for a verdict  more for precision
      parse                     0+1               12+18
      sort                      8+7            too many

      sort: new run 3 is odd, mean 1650.00 against 1100.00

      """
    expect run_command("old new -p") == CommandResult { exit_code: 3, stdout: forward }

    backward = """
      benchmark  verdict           change   margin  old mean  new mean  runs
      parse      needs more runs   -9.09%  ±57.87%   1100.00   1000.00   2+8
      sort       needs more runs  -16.08%  ±31.02%   1191.67   1000.00   6+5

      benchmark  more for a verdict  more for precision
      parse                     1+0               18+12
      sort                      7+8            too many

      sort: old run 3 is odd, mean 1650.00 against 1100.00

      """
    expect run_command("new old -p") == CommandResult { exit_code: 3, stdout: backward }
  })
}

test "too few runs get no estimate, but the other build's odd run is named" with scenarios {
  with_tool(() => {
    write_flat_runs("new/added", [700, 710])
    write_flat_runs("old/once", [1000])
    write_flat_runs("new/once", [1100])
    write_flat_runs("old/parse", [1000, 1001, 999, 1000, 400])
    write_flat_runs("new/parse", [1100])
    stdout = """
      benchmark  verdict          change  margin  old mean  new mean  runs
      added      needs more runs       -       -         -    705.00   0+2
      once       needs more runs       -       -   1000.00   1100.00   1+1
      parse      needs more runs       -       -    880.00   1100.00   5+1

      benchmark  more for a verdict  more for precision
      added            at least 2+0                   -
      once             at least 1+1                   -
      parse            at least 0+1                   -

      parse: old run 5 is odd, mean 400.00 against 1000.00

      """
    expect run_command("old new --plan") == CommandResult { exit_code: 3, stdout }
  })
}

test "odd runs go by their files' names, in the table's order, old before new" with scenarios {
  with_tool(() => {
    for folder in ["old/x", "new/x", "old/y"] {
      write_flat_runs(folder, [1000, 1000, 1000, 1000])
      write_file("{folder}/0\nlate", "1500\n")
    }

    expect run_command("old new -p").stdout.lines()[8..] == [
      "x: old run 0\u{fffd}late is odd, mean 1500.00 against 1000.00",
      "x: new run 0\u{fffd}late is odd, mean 1500.00 against 1000.00",
      "y: old run 0\u{fffd}late is odd, mean 1500.00 against 1000.00",
    ]
  })
}

test "a withheld benchmark's odd run is named" with scenarios {
  with_tool(() => {
    write_flat_runs("old/x", [1000, 1000, 1006, 1000, 1000])
    write_close_runs("new/x", 40, at => 1000 + stall_at(at))
    expect run_command("old new -p").stdout.lines()[6..] == [
      "x                    withheld                   -",
      "",
      "x: old run 3 is odd, mean 1006.00 against 1000.00",
    ]
  })
}

test "a build's runs are those in all of its folders, which may reuse names" with scenarios {
  with_tool(() => {
    write_flat_runs("old/parse", [990, 1010])
    write_flat_runs("new/parse", [1090, 1110])
    write_flat_runs("old2/parse", [995, 1000, 1005])
    write_flat_runs("new2/parse", [1094, 1101, 1105])
    stdout = """
      benchmark  verdict   change  margin  old mean  new mean  runs
      parse      slower   +10.00%  ±2.33%   1000.00   1100.00   5+5

      """
    expect run_command("old new --more-old old2 --more-new new2")
      == CommandResult { exit_code: 1, stdout }
  })
}

test "runs are listed by their folder's number, and then by name" with scenarios {
  with_tool(() => {
    write_file("old/parse/a", "1000\n".repeat(8))
    write_file("old/parse/z", "1002\n".repeat(8))
    write_file("extra/parse/a", "1001\n".repeat(8))
    write_file("new/parse/m", "1001\n".repeat(8))
    write_file("wed/parse/10", "1003\n".repeat(8))
    write_file("wed/parse/9", "1000\n".repeat(8))
    write_file("tue/parse/a", "1002\n".repeat(8))
    stdout = """
      benchmark  verdict     change  margin  old mean  new mean  runs
      parse      equivalent  +0.05%  ±0.69%   1001.00   1001.50   3+4

      benchmark  build  run   warm-up  capped  ordinary        caps     mean  variance
      parse      old    a           0       0         8   999..1001  1000.00      0.00
      parse      old    z           0       0         8  1001..1003  1002.00      0.00
      parse      old    2/a         0       0         8  1000..1002  1001.00      0.00
      parse      new    m           0       0         8  1000..1002  1001.00      0.00
      parse      new    2/10        0       0         8  1002..1004  1003.00      0.00
      parse      new    2/9         0       0         8   999..1001  1000.00      0.00
      parse      new    3/a         0       0         8  1001..1003  1002.00      0.00

      """
    expect run_command("--more-new wed old new --more-old extra -r --more-new tue")
      == CommandResult { exit_code: 0, stdout }
  })
}

test "an odd run in a further folder is called by that folder's number" with scenarios {
  with_tool(() => {
    write_flat_runs("old/sort", [1000, 1001, 999, 1000, 1000])
    write_flat_runs("new/sort", [1100, 1101])
    write_flat_runs("tue/sort", [1099, 1100])
    write_flat_runs("wed/sort", [1650])
    stdout = """
      benchmark  verdict           change   margin  old mean  new mean  runs
      sort       needs more runs  +21.00%  ±50.65%   1000.00   1210.00   5+5

      benchmark  more for a verdict  more for precision
      sort                      8+8            too many

      sort: new run 3/1 is odd, mean 1650.00 against 1100.00

      """
    expect run_command("old new --more-new tue --more-new wed -p")
      == CommandResult { exit_code: 3, stdout }
  })
}

test "a folder may have benchmarks that the others lack" with scenarios {
  with_tool(() => {
    write_flat_runs("old/parse", [1000, 1001, 1002])
    write_flat_runs("new/sort", [500, 501])
    write_flat_runs("old2/hash", [70, 71])
    write_flat_runs("new2/parse", [900, 901, 902])
    stdout = """
      benchmark  verdict          change  margin  old mean  new mean  runs
      hash       needs more runs       -       -     70.50         -   2+0
      parse      faster           -9.99%  ±0.81%   1001.00    901.00   3+3
      sort       needs more runs       -       -         -    500.50   0+2

      benchmark  more for a verdict  more for precision
      hash             at least 0+2                   -
      sort             at least 2+0                   -

      """
    expect run_command("old new --more-old old2 --more-new new2 --plan")
      == CommandResult { exit_code: 3, stdout }
  })
}

test "a further folder's runs count for withholding" with scenarios {
  with_tool(() => {
    write_flat_runs("old/parse", [1000, 1001, 1002])
    for run, file in ["new/parse/1", "tue/parse/1", "tue/parse/2"] {
      line = "{1000 + run}\n"
      write_file(file, line.repeat(30) + "{41_000 + run}\n" + line.repeat(9))
    }

    stdout = """
      benchmark  verdict          change  margin  old mean  new mean  runs
      parse      needs more runs  +0.00%  ±0.81%   1001.00   1001.02   3+3

      parse: stalls, uncapped mean 1001.00 to 3001.00

      benchmark  more for a verdict  more for precision
      parse                withheld                   -

      """
    expect run_command("old new --more-new tue -p") == CommandResult { exit_code: 3, stdout }
  })
}

test "a folder with no benchmarks still has its number" with scenarios {
  with_tool(() => {
    for folder in ["old", "new", "idle"] { write_file("{folder}/.keep", "") }
    write_flat_runs("old2/parse", [1000, 1001, 1002])
    write_flat_runs("new2/parse", [900, 901, 902])
    write_file("new2/parse/.4", "5000\n")
    stdout = """
      benchmark  verdict  change  margin  old mean  new mean  runs
      parse      faster   -9.99%  ±0.81%   1001.00    901.00   3+3

      benchmark  build  run  warm-up  capped  ordinary        caps     mean  variance
      parse      old    2/1        0       0         8   999..1001  1000.00      0.00
      parse      old    2/2        0       0         8  1000..1002  1001.00      0.00
      parse      old    2/3        0       0         8  1001..1003  1002.00      0.00
      parse      new    3/1        0       0         8    899..901   900.00      0.00
      parse      new    3/2        0       0         8    900..902   901.00      0.00
      parse      new    3/3        0       0         8    901..903   902.00      0.00

      """
    skipped = ["old/.keep", "new/.keep", "idle/.keep", "new2/parse/.4"]
    stderr = skipped.map(path => "slowdown: skipped {path}\n").join("")
    expect run_command("old new --more-old old2 --more-new idle --more-new new2 -r")
      == CommandResult { exit_code: 0, stdout, stderr }
  })
}

test "an error in a further folder gives the real path" with scenarios {
  option = each("--more-old", "--more-new")
  with_tool(() => {
    write_flat_runs("old/parse", [1000, 1001, 1002])
    write_flat_runs("new/parse", [1000, 1001, 1002])
    expect run_command("old new {option} nowhere") == refusal("nowhere: no such file or folder")

    write_file("tue/parse/1", "1000\n1000\nfailed\n")
    expect run_command("old new {option} tue")
      == refusal("tue/parse/1:3: expected a whole number, such as a count of nanoseconds")
  })
}

test "a folder can't be given twice for one build, but a copy counts" with scenarios {
  build = each("old", "new")
  with_tool(() => {
    for folder in ["old", "new", "tue"] { write_flat_runs("{folder}/x", [1000]) }
    expect run_command("old new --more-{build} {build}")
      == refusal("{build}/x/1: it's the same file as the run {build}/x/1")
    expect run_command("old new --more-{build} tue --more-{build} ./tue")
      == refusal("./tue/x/1: it's the same file as the run tue/x/1")

    expect run_command("old new --more-old tue --more-new tue").stdout.ends_with(" 2+2\n")
  })
}

test "skipped names come in the folders' order, all of the old build's first" with scenarios {
  with_tool(() => {
    skipped: List<Str> = ["old/x/.1", "wed/.x", "tue/x/.1", "new/.x", "fri/x/.1"]
    for path in skipped { write_file(path, "") }
    expect run_command("--more-new fri old new --more-old wed --more-old tue").stderr
      == skipped.map(path => "slowdown: skipped {path}\n").join("")
  })
}

test "folder 10 comes after folder 9" with scenarios {
  with_tool(() => {
    for day in 1..=11 { write_flat_runs("day{day}/x", [1000]) }
    options = List.filled_by(10, at => "--more-new day{at + 2}").join(" ")
    rows = run_command("day1 day1 --runs {options}").stdout.lines()[4..]
    expect rows.map(row => row.words().list()[2]).join(" ")
      == "1 1 2/1 3/1 4/1 5/1 6/1 7/1 8/1 9/1 10/1 11/1"
  })
}

// A run of 40 noisy timings, which may be slow to warm up, or stall, or be slow throughout.
fn random_run(edit rng: random.Rng, level: Int, noise: Int, warm_up: Int, stall: Int) -> Text {
  own_level = level + rng.below(noise) + if rng.chance(0.05) { 500 } else { 0 }
  timings = List.filled_by(40, at => {
    own_level + rng.below(noise) + stall_at(at, stall) + if at < warm_up { 2000 } else { 0 }
  })

  timings.map(timing => "{timing}\n").join("")
}

test "moving runs among a build's folders changes only what they're called" (seed: u64)
    with scenarios {
  with_tool(() => {
    var rng = random.new(seed), new_names = Map<Text, Text>()
    for build in ["old", "new"] {
      for suffix in ["", "1", "2", "3"] { write_file("{build}{suffix}/x/.keep", "") }
      for benchmark in ["x", "y", "z"] {
        (level, noise) = (Truth.all[rng.below(3)].level, 1 << rng.below(8))
        (warm_up, stall) = (24 * Int(rng.chance(0.1)), 20_000 * Int(rng.chance(0.2)))
        var run_counts = [0; 3]
        for run in 0..rng.below(10) {
          timings = random_run(edit rng, level, noise, warm_up, stall)
          write_file("{build}/{benchmark}/{run}", timings)

          at = rng.below(3)
          run_counts[at] += 1
          write_file("{build}{at + 1}/{benchmark}/{run_counts[at]}", timings)
          (words, prefix) = ("{benchmark}: {build} run", ["", "2/", "3/"][at])
          new_names["{words} {run}"] = "{words} {prefix}{run_counts[at]}"
        }
      }
    }

    together = run_command("old new -p")
    apart =
      run_command("old1 new1 -p --more-old old2 --more-old old3 --more-new new2 --more-new new3")
    expect apart.exit_code == together.exit_code and apart.exit_code is 0 | 1 | 3

    renamed = together.stdout.lines().map(line => {
      (run, some(rest)) = line.cut_text(" is odd") else return "{line}"
      "{new_names.get(run) else panic("every run was moved")} is odd{rest}"
    })

    expect apart.stdout == renamed.join("\n") + "\n"
  })
}
