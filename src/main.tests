// These tests run the real main on a simulated machine, and read its tables. Those in command/ do
// the same for its other jobs, with a file for each.
import server/scenarios { CommandResult, run_command, start_command, write_file }
import ./command/fixtures { write_spiky_runs }

pub fn with_tool(scene: fn()) { scenarios.run(main, autostart: false, scene) }

fn write_suite() {
  write_spiky_runs("a/parse", [1000, 1002, 1004])
  write_spiky_runs("b/parse", [1100, 1102, 1104])
  write_spiky_runs("a/hash", [500, 500, 501])
  write_spiky_runs("b/hash", [500, 501, 501])
  write_spiky_runs("a/busy", [700, 701, 702])
  write_spiky_runs("b/busy", [700, 701, 1100])
  write_spiky_runs("a/once", [100])
  write_spiky_runs("b/once", [900])
  write_spiky_runs("b/added", [40, 40])
}

test "every benchmark of either build gets a verdict" with scenarios {
  with_tool(() => {
    write_suite()
    forward = """
      benchmark  verdict           change    margin  old mean  new mean  runs
      added      needs more runs        -         -         -     40.04   0+2
      busy       needs more runs  +18.92%  ±188.53%    701.04    833.71   3+3
      hash       equivalent        +0.07%    ±0.94%    500.38    500.71   3+3
      once       needs more runs        -         -    100.04    900.04   1+1
      parse      slower            +9.98%    ±1.62%   1002.04   1102.04   3+3

      """
    expect run_command("a b") == CommandResult { exit_code: 1, stdout: forward }

    backward = """
      benchmark  verdict           change    margin  old mean  new mean  runs
      added      needs more runs        -         -     40.04         -   2+0
      busy       needs more runs  -15.91%  ±158.53%    833.71    701.04   3+3
      hash       equivalent        -0.07%    ±0.93%    500.71    500.38   3+3
      once       needs more runs        -         -    900.04    100.04   1+1
      parse      faster            -9.07%    ±1.47%   1102.04   1002.04   3+3

      """
    expect run_command("b a") == CommandResult { exit_code: 3, stdout: backward }
  })
}

test "--runs accounts for each run's timings" with scenarios {
  with_tool(() => {
    write_spiky_runs("a/x", [1000])
    write_file("b/x/first", "90\n10\n12\n14\n")
    stdout = """
      benchmark  verdict          change  margin  old mean  new mean  runs
      x          needs more runs       -       -   1000.04     13.00   1+1

      benchmark  build  run    warm-up  capped  ordinary       caps     mean  variance
      x          old    1           10       1        89  996..1004  1000.04      0.85
      x          new    first        2       0         2      9..17    13.00      2.00

      """
    expect run_command("a b --runs") == CommandResult { exit_code: 3, stdout }
  })
}

test "each run is printed under its own benchmark, build and name" with scenarios {
  with_tool(() => {
    // Names are shared between the builds and the benchmarks, and each run has its own mean.
    files = ["a/x/1", "a/x/2", "b/x/1", "a/y/2", "b/y/1", "b/y/2", "b/y/3", "b/z/x"]
    for at, file in files { write_file(file, "{100 + at}\n") }

    (_, some(details)) = run_command("a b --runs").stdout.cut_text("\n\n") else {
      panic("--runs prints two tables")
    }

    rows = details.lines()[1..].map(line => line.words().list())
    expect rows.map(row => "{row[0]} {row[1]} {row[2]} {row[7]}") == [
      "x old 1 100.00",
      "x old 2 101.00",
      "x new 1 102.00",
      "y old 2 103.00",
      "y new 1 104.00",
      "y new 2 105.00",
      "y new 3 106.00",
      "z new x 107.00",
    ]
  })
}

test "a change from a mean of 0 is shown in units" with scenarios {
  with_tool(() => {
    for run in 1..=3 {
      write_file("a/x/{run}", "0\n0\n")
      write_file("b/x/{run}", "7\n7\n")
    }

    expect run_command("a b").stdout.contains("slower    +7.00   ±1.65 ")
  })
}

test "a reader that goes away ends the tool with 141" with scenarios {
  with_tool(() => {
    write_spiky_runs("a/x", [10])
    process = start_command("a a")
    process.close_output()
    expect process.wait_for_exit(1m) == 141
  })
}
