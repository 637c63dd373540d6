// A build whose runs are in several folders.
import random
import server/scenarios { CommandResult, run_command, write_file }
import /src/main { with_tool }
import ./fixtures { Truth, refusal, stall_at, write_flat_runs }

test "a build's runs are those in all of its folders, which may reuse names" with scenarios {
  with_tool(() => {
    write_flat_runs("old/parse", [990, 1010])
    write_flat_runs("new/parse", [1090, 1110])
    write_flat_runs("old2/parse", [995, 1000, 1005])
    write_flat_runs("new2/parse", [1094, 1101, 1105])
    stdout = """
      benchmark  verdict   change  margin  old mean  new mean  runs
      parse      slower   +10.00%  ±2.33%   1000.00   1100.00   5+5

      """
    expect run_command("old new --more-old old2 --more-new new2")
      == CommandResult { exit_code: 1, stdout }
  })
}

test "a folder may have benchmarks that the others lack" with scenarios {
  with_tool(() => {
    write_flat_runs("old/parse", [1000, 1001, 1002])
    write_flat_runs("new/sort", [500, 501])
    write_flat_runs("old2/hash", [70, 71])
    write_flat_runs("new2/parse", [900, 901, 902])
    stdout = """
      benchmark  verdict          change  margin  old mean  new mean  runs
      hash       needs more runs       -       -     70.50         -   2+0
      parse      faster           -9.99%  ±0.81%   1001.00    901.00   3+3
      sort       needs more runs       -       -         -    500.50   0+2

      benchmark  more for a verdict  more for precision
      hash             at least 0+2                   -
      sort             at least 2+0                   -

      """
    expect run_command("old new --more-old old2 --more-new new2 --plan")
      == CommandResult { exit_code: 3, stdout }
  })
}

test "a further folder's runs count for withholding" with scenarios {
  with_tool(() => {
    write_flat_runs("old/parse", [1000, 1001, 1002])
    for run, file in ["new/parse/1", "tue/parse/1", "tue/parse/2"] {
      line = "{1000 + run}\n"
      write_file(file, line.repeat(30) + "{41_000 + run}\n" + line.repeat(9))
    }

    stdout = """
      benchmark  verdict          change  margin  old mean  new mean  runs
      parse      needs more runs  +0.00%  ±0.81%   1001.00   1001.02   3+3

      parse: stalls, uncapped mean 1001.00 to 3001.00

      benchmark  more for a verdict  more for precision
      parse                withheld                   -

      """
    expect run_command("old new --more-new tue -p") == CommandResult { exit_code: 3, stdout }
  })
}

test "runs are listed by their folder's number, and then by name" with scenarios {
  with_tool(() => {
    write_file("old/parse/a", "1000\n".repeat(8))
    write_file("old/parse/z", "1002\n".repeat(8))
    write_file("extra/parse/a", "1001\n".repeat(8))
    write_file("new/parse/m", "1001\n".repeat(8))
    write_file("wed/parse/10", "1003\n".repeat(8))
    write_file("wed/parse/9", "1000\n".repeat(8))
    write_file("tue/parse/a", "1002\n".repeat(8))
    stdout = """
      benchmark  verdict     change  margin  old mean  new mean  runs
      parse      equivalent  +0.05%  ±0.69%   1001.00   1001.50   3+4

      benchmark  build  run   warm-up  capped  ordinary        caps     mean  variance
      parse      old    a           0       0         8   999..1001  1000.00      0.00
      parse      old    z           0       0         8  1001..1003  1002.00      0.00
      parse      old    2/a         0       0         8  1000..1002  1001.00      0.00
      parse      new    m           0       0         8  1000..1002  1001.00      0.00
      parse      new    2/10        0       0         8  1002..1004  1003.00      0.00
      parse      new    2/9         0       0         8   999..1001  1000.00      0.00
      parse      new    3/a         0       0         8  1001..1003  1002.00      0.00

      """
    expect run_command("--more-new wed old new --more-old extra -r --more-new tue")
      == CommandResult { exit_code: 0, stdout }
  })
}

test "folder 10 comes after folder 9" with scenarios {
  with_tool(() => {
    for day in 1..=11 { write_flat_runs("day{day}/x", [1000]) }
    options = List.filled_by(10, at => "--more-new day{at + 2}").join(" ")
    rows = run_command("day1 day1 --runs {options}").stdout.lines()[4..]
    expect rows.map(row => row.words().list()[2]).join(" ")
      == "1 1 2/1 3/1 4/1 5/1 6/1 7/1 8/1 9/1 10/1 11/1"
  })
}

test "a folder with no benchmarks still has its number" with scenarios {
  with_tool(() => {
    for folder in ["old", "new", "idle"] { write_file("{folder}/.keep", "") }
    write_flat_runs("old2/parse", [1000, 1001, 1002])
    write_flat_runs("new2/parse", [900, 901, 902])
    write_file("new2/parse/.4", "5000\n")
    stdout = """
      benchmark  verdict  change  margin  old mean  new mean  runs
      parse      faster   -9.99%  ±0.81%   1001.00    901.00   3+3

      benchmark  build  run  warm-up  capped  ordinary        caps     mean  variance
      parse      old    2/1        0       0         8   999..1001  1000.00      0.00
      parse      old    2/2        0       0         8  1000..1002  1001.00      0.00
      parse      old    2/3        0       0         8  1001..1003  1002.00      0.00
      parse      new    3/1        0       0         8    899..901   900.00      0.00
      parse      new    3/2        0       0         8    900..902   901.00      0.00
      parse      new    3/3        0       0         8    901..903   902.00      0.00

      """
    skipped = ["old/.keep", "new/.keep", "idle/.keep", "new2/parse/.4"]
    stderr = skipped.map(path => "slowdown: skipped {path}\n").join("")
    expect run_command("old new --more-old old2 --more-new idle --more-new new2 -r")
      == CommandResult { exit_code: 0, stdout, stderr }
  })
}

test "an odd run in a further folder is called by that folder's number" with scenarios {
  with_tool(() => {
    write_flat_runs("old/sort", [1000, 1001, 999, 1000, 1000])
    write_flat_runs("new/sort", [1100, 1101])
    write_flat_runs("tue/sort", [1099, 1100])
    write_flat_runs("wed/sort", [1650])
    stdout = """
      benchmark  verdict           change   margin  old mean  new mean  runs
      sort       needs more runs  +21.00%  ±50.65%   1000.00   1210.00   5+5

      benchmark  more for a verdict  more for precision
      sort                      8+8            too many

      sort: new run 3/1 is odd, mean 1650.00 against 1100.00

      """
    expect run_command("old new --more-new tue --more-new wed -p")
      == CommandResult { exit_code: 3, stdout }
  })
}

test "an error in a further folder gives the real path" with scenarios {
  option = each("--more-old", "--more-new")
  with_tool(() => {
    write_flat_runs("old/parse", [1000, 1001, 1002])
    write_flat_runs("new/parse", [1000, 1001, 1002])
    expect run_command("old new {option} nowhere") == refusal("nowhere: no such file or folder")

    write_file("tue/parse/1", "1000\n1000\nfailed\n")
    expect run_command("old new {option} tue")
      == refusal("tue/parse/1:3: expected a whole number, such as a count of nanoseconds")
  })
}

test "the two builds may share a folder" with scenarios {
  with_tool(() => {
    write_flat_runs("old/parse", [1000, 1001, 1002])
    stdout = """
      benchmark  verdict     change  margin  old mean  new mean  runs
      parse      equivalent  +0.00%  ±0.81%   1001.00   1001.00   3+3

      """
    expect run_command("old old") == CommandResult { exit_code: 0, stdout }
  })
}

test "a repeated folder is refused, even if its build has enough runs without it" with scenarios {
  with_tool(() => {
    for build in ["old", "new"] { write_flat_runs("{build}/parse", [1000, 1001]) }
    expect run_command("old new --more-new new")
      == refusal("new/parse/1: it's the same file as the run new/parse/1")
  })
}

test "a folder can't be given twice for one build, but a copy counts" with scenarios {
  build = each("old", "new")
  with_tool(() => {
    for folder in ["old", "new", "tue"] { write_flat_runs("{folder}/x", [1000]) }
    expect run_command("old new --more-{build} {build}")
      == refusal("{build}/x/1: it's the same file as the run {build}/x/1")
    expect run_command("old new --more-{build} tue --more-{build} ./tue")
      == refusal("./tue/x/1: it's the same file as the run tue/x/1")

    expect run_command("old new --more-old tue --more-new tue").stdout.ends_with(" 2+2\n")
  })
}

test "skipped names come in the folders' order, all of the old build's first" with scenarios {
  with_tool(() => {
    skipped: List<Str> = ["old/x/.1", "wed/.x", "tue/x/.1", "new/.x", "fri/x/.1"]
    for path in skipped { write_file(path, "") }
    expect run_command("--more-new fri old new --more-old wed --more-old tue").stderr
      == skipped.map(path => "slowdown: skipped {path}\n").join("")
  })
}

// A run of 40 noisy timings, which may be slow to warm up, or stall, or be slow throughout.
fn random_run(edit rng: random.Rng, level: Int, noise: Int, warm_up: Int, stall: Int) -> Text {
  own_level = level + rng.below(noise) + if rng.chance(0.05) { 500 } else { 0 }
  timings = List.filled_by(40, at => {
    own_level + rng.below(noise) + stall_at(at, stall) + if at < warm_up { 2000 } else { 0 }
  })

  timings.map(timing => "{timing}\n").join("")
}

test "moving runs among a build's folders changes only what they're called" (seed: u64)
    with scenarios {
  with_tool(() => {
    var rng = random.new(seed), new_names = Map<Text, Text>()
    for build in ["old", "new"] {
      for suffix in ["", "1", "2", "3"] { write_file("{build}{suffix}/x/.keep", "") }
      for benchmark in ["x", "y", "z"] {
        (level, noise) = (Truth.all[rng.below(3)].level, 1 << rng.below(8))
        (warm_up, stall) = (24 * Int(rng.chance(0.1)), 20_000 * Int(rng.chance(0.2)))
        var run_counts = [0; 3]
        for run in 0..rng.below(10) {
          timings = random_run(edit rng, level, noise, warm_up, stall)
          write_file("{build}/{benchmark}/{run}", timings)

          at = rng.below(3)
          run_counts[at] += 1
          write_file("{build}{at + 1}/{benchmark}/{run_counts[at]}", timings)
          (words, prefix) = ("{benchmark}: {build} run", ["", "2/", "3/"][at])
          new_names["{words} {run}"] = "{words} {prefix}{run_counts[at]}"
        }
      }
    }

    together = run_command("old new -p")
    apart =
      run_command("old1 new1 -p --more-old old2 --more-old old3 --more-new new2 --more-new new3")
    expect apart.exit_code == together.exit_code and apart.exit_code is 0 | 1 | 3

    renamed = together.stdout.lines().map(line => {
      (run, some(rest)) = line.cut_text(" is odd") else return "{line}"
      "{new_names.get(run) else panic("every run was moved")} is odd{rest}"
    })

    expect apart.stdout == renamed.join("\n") + "\n"
  })
}
