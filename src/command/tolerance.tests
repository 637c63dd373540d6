// What the tolerance and the confidence do to a verdict.
import server/scenarios { CommandResult, run_command, write_file }
import /src/main { with_tool }
import ./fixtures { write_close_runs, write_equal_runs, write_spiky_runs }

test "the options move the verdict and the exit code" with scenarios {
  with_tool(() => {
    write_spiky_runs("a/x", [1000, 1010, 1020])
    write_spiky_runs("b/x", [1050, 1060, 1070])
    expect run_command("a b").exit_code == 3
    expect run_command("a b --confidence 95").exit_code == 1
    expect run_command("b a --confidence 95").exit_code == 0
    expect run_command("a b --tolerance 15").exit_code == 0
    for bad in ["-c 100", "-c 0.99", "-t -1", "-t nan", "-t x", "c"] {
      expect run_command("a b {bad}").exit_code == 2
    }
  })
}

test "late means may differ by the tolerance, and no more" with scenarios {
  with_tool(() => {
    for (name, late) in [("at", 1099), ("past", 1100)] {
      write_close_runs("old/{name}", 40, _ => 999)
      write_close_runs("new/{name}", 40, at => if at < 30 { 999 } else { late })
    }

    stdout = """
      benchmark  verdict          change  margin  old mean  new mean  runs
      at         equivalent       +2.50%  ±4.01%   1000.00   1025.00   3+3
      past       needs more runs  +2.53%  ±4.05%   1000.00   1025.25   3+3

      past: not settled, late mean 1000.00 to 1101.00

      """
    expect run_command("old new -t 10") == CommandResult { exit_code: 3, stdout }
    swapped = run_command("new old -t 10").stdout
    expect swapped.ends_with("3+3\n\npast: not settled, late mean 1101.00 to 1000.00\n")
  })
}

test "exactly the tolerance isn't beyond it, for a verdict, late means or a plan" with scenarios {
  with_tool(() => {
    for (name, old_level, new_level) in [
      ("at", 3000, 3069),
      ("back", 3069, 3000),
      ("past", 3000, 3070),
    ] {
      write_equal_runs("old/{name}", 3, 1000, _ => old_level)
      write_equal_runs("new/{name}", 3, 1000, _ => new_level)
    }

    write_equal_runs("old/late", 3, 1000, _ => 3000)
    write_equal_runs("new/late", 3, 1000, at => if at < 750 { 3000 } else { 3069 })
    stdout = """
      benchmark  verdict          change  margin  old mean  new mean  runs
      at         needs more runs  +2.30%  ±0.00%   3000.00   3069.00   3+3
      back       needs more runs  -2.25%  ±0.00%   3069.00   3000.00   3+3
      late       equivalent       +0.57%  ±0.18%   3000.00   3017.25   3+3
      past       slower           +2.33%  ±0.00%   3000.00   3070.00   3+3

      benchmark  more for a verdict  more for precision
      at                   too many                 0+0
      back                 too many                 0+0

      """
    expect run_command("old new -t 2.3 --plan") == CommandResult { exit_code: 1, stdout }
  })
}

test "a change of exactly the tolerance isn't beyond it, even if a build's mean is rounded"
    with scenarios {
  with_tool(() => {
    write_equal_runs("old/parse", 2, 40, _ => 52)
    write_equal_runs("new/parse", 4, 40, _ => 57)
    write_file("new/parse/5", "58\n".repeat(40))
    stdout = """
      benchmark  verdict           change  margin  old mean  new mean  runs
      parse      needs more runs  +10.00%  ±4.33%     52.00     57.20   2+5

      """
    expect run_command("old new -t 10") == CommandResult { exit_code: 3, stdout }
  })
}
