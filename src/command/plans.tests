// What --plan prints: the counts, and then the odd runs.
import server/scenarios { CommandResult, run_command, write_file }
import /src/main { with_tool }
import ./fixtures { stall_at, write_close_runs, write_flat_runs }

test "--plan has a row for each benchmark that needs more runs" with scenarios {
  with_tool(() => {
    write_flat_runs("old/load", [1000, 1001, 1002])
    write_flat_runs("new/load", [1200, 1201, 1202])
    write_flat_runs("old/parse", [970, 1000, 1030])
    write_flat_runs("new/parse", [1070, 1100, 1130])
    write_flat_runs("old/sort", [490, 500, 510])
    write_flat_runs("new/sort", [492, 502, 512])
    stdout = """
      benchmark  verdict           change   margin  old mean  new mean  runs
      load       slower           +19.98%   ±0.81%   1001.00   1201.00   3+3
      parse      needs more runs  +10.00%  ±24.31%   1000.00   1100.00   3+3
      sort       needs more runs   +0.40%  ±16.21%    500.00    502.00   3+3

      benchmark  more for a verdict  more for precision
      parse                     2+2             121+121
      sort                    22+22               54+54

      """
    expect run_command("old new --plan") == CommandResult { exit_code: 1, stdout }
  })
}

test "a count may be 0+0 for precision, or too many for either" with scenarios {
  with_tool(() => {
    write_flat_runs("old/close", [999, 1000, 1001])
    write_flat_runs("new/close", [1017, 1018, 1019])
    write_flat_runs("old/edge", [990, 1000, 1010])
    write_flat_runs("new/edge", [1010, 1020, 1030])
    write_flat_runs("old/wild", [700, 1000, 1300])
    write_flat_runs("new/wild", [1100, 1400, 1700])
    stdout = """
      benchmark  verdict           change    margin  old mean  new mean  runs
      close      needs more runs   +1.80%    ±0.81%   1000.00   1018.00   3+3
      edge       needs more runs   +2.00%    ±8.10%   1000.00   1020.00   3+3
      wild       needs more runs  +40.00%  ±243.11%   1000.00   1400.00   3+3

      benchmark  more for a verdict  more for precision
      close                     4+4                 0+0
      edge                 too many               15+15
      wild                      9+9            too many

      """
    expect run_command("old new --plan") == CommandResult { exit_code: 3, stdout }
  })
}

test "builds whose timings are all 0 need too many runs" with scenarios {
  with_tool(() => {
    for folder in ["old/idle", "new/idle", "old/wake"] { write_flat_runs(folder, [0, 0, 0]) }
    write_flat_runs("new/wake", [7, 7, 7])
    stdout = """
      benchmark  verdict          change  margin  old mean  new mean  runs
      idle       needs more runs   +0.00   ±0.83      0.00      0.00   3+3
      wake       slower            +7.00   ±0.83      0.00      7.00   3+3

      benchmark  more for a verdict  more for precision
      idle                 too many            too many

      """
    expect run_command("old new -p") == CommandResult { exit_code: 1, stdout }
  })
}

test "a plan uses the given tolerance and confidence" with scenarios {
  with_tool(() => {
    write_flat_runs("old/four", [1000, 1001, 999, 1400])
    write_flat_runs("new/four", [1000, 1001, 999, 1000])
    write_flat_runs("old/parse", [970, 1000, 1030])
    write_flat_runs("new/parse", [1070, 1100, 1130])
    stdout = """
      benchmark  verdict           change   margin  old mean  new mean  runs
      four       needs more runs   -9.09%  ±28.93%   1100.00   1000.00   4+4
      parse      needs more runs  +10.00%  ±10.54%   1000.00   1100.00   3+3

      benchmark  more for a verdict  more for precision
      four                    14+14             245+245
      parse                     1+1               11+11

      """
    expect run_command("old new -t 5 -c 95 --plan") == CommandResult { exit_code: 3, stdout }
  })
}

test "nothing is added if no benchmark needs more runs" with scenarios {
  with_tool(() => {
    write_flat_runs("old/parse", [1000, 1000, 1000, 1000, 1006])
    write_flat_runs("new/parse", [900, 901, 899])
    stdout = """
      benchmark  verdict   change  margin  old mean  new mean  runs
      parse      faster   -10.11%  ±0.80%   1001.20    900.00   5+3

      """
    expect run_command("old new --plan") == CommandResult { exit_code: 0, stdout }
  })
}

test "a plan comes after the reasons, and before the runs" with scenarios {
  with_tool(() => {
    for run in 1..=2 {
      write_file("old/parse/{run}", "1000\n".repeat(40))
      write_file(
        "new/parse/{run}",
        ("1000\n".repeat(10) + "21000\n" + "1000\n".repeat(9)).repeat(2),
      )
      write_file("old/sort/{run}", "900\n1100\n".repeat(4))
      write_file("new/sort/{run}", "950\n1150\n".repeat(4))
    }

    stdout = """
      benchmark  verdict          change    margin  old mean  new mean  runs
      parse      needs more runs  +0.00%    ±0.35%   1000.00   1000.03   2+2
      sort       needs more runs  +5.00%  ±240.60%   1000.00   1050.00   2+2

      parse: stalls, uncapped mean 1000.00 to 2000.00

      benchmark  more for a verdict  more for precision
      parse                withheld                   -
      sort                    10+10             192+192

      benchmark  build  run  warm-up  capped  ordinary       caps     mean  variance
      parse      old    1          0       0        40  999..1001  1000.00      0.00
      parse      old    2          0       0        40  999..1001  1000.00      0.00
      parse      new    1         11       1        28  999..1001  1000.03      0.03
      parse      new    2         11       1        28  999..1001  1000.03      0.03
      sort       old    1          0       0         8  699..1301  1000.00  11428.57
      sort       old    2          0       0         8  699..1301  1000.00  11428.57
      sort       new    1          0       0         8  749..1351  1050.00  11428.57
      sort       new    2          0       0         8  749..1351  1050.00  11428.57

      """
    expect run_command("old new --plan -r") == CommandResult { exit_code: 3, stdout }
  })
}

test "swapping the builds swaps the counts, and finds the same run odd" with scenarios {
  with_tool(() => {
    write_flat_runs("old/parse", [1000, 1010, 990, 1005, 995, 1002, 998, 1000])
    write_flat_runs("new/parse", [1090, 1110])
    write_flat_runs("old/sort", [1000, 1004, 996, 1002, 998])
    write_flat_runs("new/sort", [1100, 1104, 1650, 1096, 1102, 1098])
    forward = """
      benchmark  verdict           change   margin  old mean  new mean  runs
      parse      needs more runs  +10.00%  ±63.66%   1000.00   1100.00   8+2
      sort       needs more runs  +19.17%  ±36.97%   1000.00   1191.67   5+6

      benchmark  more for a verdict  more for precision
      parse                     0+1               12+18
      sort                      8+7            too many

      sort: new run 3 is odd, mean 1650.00 against 1100.00

      """
    expect run_command("old new -p") == CommandResult { exit_code: 3, stdout: forward }

    backward = """
      benchmark  verdict           change   margin  old mean  new mean  runs
      parse      needs more runs   -9.09%  ±57.87%   1100.00   1000.00   2+8
      sort       needs more runs  -16.08%  ±31.02%   1191.67   1000.00   6+5

      benchmark  more for a verdict  more for precision
      parse                     1+0               18+12
      sort                      7+8            too many

      sort: old run 3 is odd, mean 1650.00 against 1100.00

      """
    expect run_command("new old -p") == CommandResult { exit_code: 3, stdout: backward }
  })
}

test "too few runs get no estimate, but the other build's odd run is named" with scenarios {
  with_tool(() => {
    write_flat_runs("new/added", [700, 710])
    write_flat_runs("old/once", [1000])
    write_flat_runs("new/once", [1100])
    write_flat_runs("old/parse", [1000, 1001, 999, 1000, 400])
    write_flat_runs("new/parse", [1100])
    stdout = """
      benchmark  verdict          change  margin  old mean  new mean  runs
      added      needs more runs       -       -         -    705.00   0+2
      once       needs more runs       -       -   1000.00   1100.00   1+1
      parse      needs more runs       -       -    880.00   1100.00   5+1

      benchmark  more for a verdict  more for precision
      added            at least 2+0                   -
      once             at least 1+1                   -
      parse            at least 0+1                   -

      parse: old run 5 is odd, mean 400.00 against 1000.00

      """
    expect run_command("old new --plan") == CommandResult { exit_code: 3, stdout }
  })
}

test "odd runs go by their files' names, in the table's order, old before new" with scenarios {
  with_tool(() => {
    for folder in ["old/x", "new/x", "old/y"] {
      write_flat_runs(folder, [1000, 1000, 1000, 1000])
      write_file("{folder}/0\nlate", "1500\n")
    }

    expect run_command("old new -p").stdout.lines()[8..] == [
      "x: old run 0\u{fffd}late is odd, mean 1500.00 against 1000.00",
      "x: new run 0\u{fffd}late is odd, mean 1500.00 against 1000.00",
      "y: old run 0\u{fffd}late is odd, mean 1500.00 against 1000.00",
    ]
  })
}

test "a run can be odd for its own variance, with the same mean as the others" with scenarios {
  with_tool(() => {
    write_flat_runs("old/sort", [1000, 1001, 999, 1000, 1000])
    write_file("old/sort/4", "800\n1200\n".repeat(4))
    write_flat_runs("new/sort", [1000, 1001, 999])
    stdout = """
      benchmark  verdict          change  margin  old mean  new mean  runs
      sort       needs more runs  +0.00%  ±6.98%   1000.00   1000.00   5+3

      benchmark  more for a verdict  more for precision
      sort                    18+20               75+77

      sort: old run 4 is odd, mean 1000.00 against 1000.00

      benchmark  build  run  warm-up  capped  ordinary        caps     mean  variance
      sort       old    1          0       0         8   999..1001  1000.00      0.00
      sort       old    2          0       0         8  1000..1002  1001.00      0.00
      sort       old    3          0       0         8   998..1000   999.00      0.00
      sort       old    4          0       0         8   399..1601  1000.00  45714.29
      sort       old    5          0       0         8   999..1001  1000.00      0.00
      sort       new    1          0       0         8   999..1001  1000.00      0.00
      sort       new    2          0       0         8  1000..1002  1001.00      0.00
      sort       new    3          0       0         8   998..1000   999.00      0.00

      """
    expect run_command("old new --plan -r") == CommandResult { exit_code: 3, stdout }
  })
}

test "a withheld benchmark's odd run is named" with scenarios {
  with_tool(() => {
    write_flat_runs("old/x", [1000, 1000, 1006, 1000, 1000])
    write_close_runs("new/x", 40, at => 1000 + stall_at(at))
    expect run_command("old new -p").stdout.lines()[6..] == [
      "x                    withheld                   -",
      "",
      "x: old run 3 is odd, mean 1006.00 against 1000.00",
    ]
  })
}
