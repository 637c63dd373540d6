// Which files count as runs, and which stop the command.
import file_details
import random
import server/scenarios { CommandResult, main_host, run_command, write_file }
import /src/main { with_tool }
import ./fixtures { refusal, write_close_runs, write_flat_runs, write_spiky_runs }

test "comments, blank lines and white space aren't timings" with scenarios {
  with_tool(() => {
    write_file("old/parse/1", "# nanoseconds\n1000\n\n1000\n# 9999\n1000\n1000\n")
    write_file("old/parse/2", "1001\r\n1001\r\n\r\n1001\r\n1001\r\n")
    write_file("old/parse/3", "1002\n".repeat(4))
    write_file("new/parse/1", " 1100\n1100\t\n  # 5\n001100\n1100")
    write_file("new/parse/2", "1101\n".repeat(4))
    write_file("new/parse/3", "1102\n".repeat(4))
    stdout = """
      benchmark  verdict  change  margin  old mean  new mean  runs
      parse      slower   +9.99%  ±0.81%   1001.00   1101.00   3+3

      benchmark  build  run  warm-up  capped  ordinary        caps     mean  variance
      parse      old    1          0       0         4   999..1001  1000.00      0.00
      parse      old    2          0       0         4  1000..1002  1001.00      0.00
      parse      old    3          0       0         4  1001..1003  1002.00      0.00
      parse      new    1          0       0         4  1099..1101  1100.00      0.00
      parse      new    2          0       0         4  1100..1102  1101.00      0.00
      parse      new    3          0       0         4  1101..1103  1102.00      0.00

      """
    expect run_command("old new -r") == CommandResult { exit_code: 1, stdout }
  })
}

test "input that can't be read stops the command, and hidden files are skipped" with scenarios {
  with_tool(() => {
    write_file("a/.DS_Store", "junk")
    expect run_command("a b") == refusal("b: no such file or folder", ["a/.DS_Store"])
    expect run_command("a a") == refusal("neither build has a benchmark", ["a/.DS_Store"])

    write_file("b/x/.1.swp", "junk")
    hidden = ["a/.DS_Store", "b/x/.1.swp"]
    expect run_command("a b").exit_code == 3

    write_file("b/x/1", "# crashed\n")
    expect run_command("a b") == refusal("b/x/1: the run has no timings", hidden)

    write_file("b/x/1", "12\n1.5\n")
    expect run_command("a b")
      == refusal("b/x/1:2: expected a whole number, such as a count of nanoseconds", hidden)

    write_file("a/stray.txt", "12\n")
    expect run_command("a b") == refusal("a/stray.txt: it isn't a folder", ["a/.DS_Store"])
  })
}

test "one run with no timings, or with one beyond 63 bits, stops the command" with scenarios {
  with_tool(() => {
    for build in ["old", "new"] { write_flat_runs("{build}/parse", [1000, 1001]) }
    write_file("new/parse/3", "# crashed\n\n")
    expect run_command("old new") == refusal("new/parse/3: the run has no timings")

    write_file("new/parse/3", "1002\n")
    write_file("old/parse/3", "9223372036854775807\n9223372036854775808\n")
    expect run_command("old new") == refusal("old/parse/3:2: the timing doesn't fit in 63 bits")
  })
}

test "a long run is counted in full, and its bad line is named" with scenarios {
  with_tool(() => {
    timings = "3000000\n".repeat(1024) + "1000000\n".repeat(40_000)
    write_file("a/x/1", timings + "9000000000")
    expect run_command("a a --runs").stdout.contains("1024       1     40000  999999..1000001")

    write_file("a/x/1", timings + "1.5\n" + timings)
    expect run_command("a a")
      == refusal("a/x/1:41025: expected a whole number, such as a count of nanoseconds")
  })
}

type Link = symbolic | hard

// Gives the folder's run 1 another name.
fn add_link(link: Link, folder: Path, name: Str) {
  main_host().edit_disk(disk => {
    with Fs, Disk, FileInfo, FileControl = edit disk {
      match link {
        :symbolic => file_details.make_symlink("1", "{folder}/{name}")
        :hard => file_details.make_hard_link("{folder}/1", "{folder}/{name}")
      }
    }
  })
}

test "a link to a run isn't a second run" with scenarios {
  link = each(Link.all)
  with_tool(() => {
    write_spiky_runs("a/x", [1000])
    write_spiky_runs("b/x", [2000])
    add_link(link, "a/x", "latest")
    add_link(link, "b/x", "latest")
    expect run_command("a b") == refusal("a/x/latest: it's the same file as the run 1")
  })
}

test "a linked run is refused in either build, but equal runs aren't" with scenarios {
  (link, build) = (each(Link.all), each("a", "b"))
  with_tool(() => {
    write_spiky_runs("a/x", [1000, 1000, 1000])
    write_spiky_runs("b/x", [1000, 1000, 1000])
    expect run_command("a b").exit_code == 0

    add_link(link, "./{build}/x", "latest")
    expect run_command("a b") == refusal("{build}/x/latest: it's the same file as the run 1")
  })
}

test "a benchmark that's skipped is named" with scenarios {
  with_tool(() => {
    write_close_runs("old/.NET startup", 4, _ => 1000)
    write_close_runs("new/.NET startup", 4, _ => 2000)
    write_close_runs("old/parse", 4, _ => 1000)
    write_close_runs("new/parse", 4, _ => 1000)
    stdout = """
      benchmark  verdict     change  margin  old mean  new mean  runs
      parse      equivalent  +0.00%  ±0.81%   1001.00   1001.00   3+3

      """
    stderr = "slowdown: skipped old/.NET startup\nslowdown: skipped new/.NET startup\n"
    expect run_command("old new") == CommandResult { exit_code: 0, stdout, stderr }
  })
}

test "every name in a build is either counted or named once" (seed: u64) with scenarios {
  with_tool(() => {
    var rng = random.new(seed), files = Set<(Text, Text, Text)>()
    names: List<Text> = ["x", "y.z", "1~", "_a", "#b", "-c", ".x", "..d", ".e."]
    for build in ["old", "new"] {
      files.add((build, "x", "x"))
      for _ in 0..rng.below(12) {
        files.add((build, names[rng.below(names.size)], names[rng.below(names.size)]))
      }
    }

    for (build, benchmark, run) in files { write_file("{build}/{benchmark}/{run}", "1\n") }

    result = run_command("old new --runs")
    rows = result.stdout.lines().map(line => line.words().list().first_items(3).join(" "))
    for (build, benchmark, run) in files {
      skipped = "slowdown: skipped {build}/{benchmark}"
      times_named =
        result.stderr.lines().count(line => line == skipped or line == "{skipped}/{run}")
      times_counted = rows.count(row => row == "{benchmark} {build} {run}")
      expect times_named + times_counted == 1
    }
  })
}
