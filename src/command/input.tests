// Which files count as runs, and which stop the command.
import file_details
import random
import server/scenarios { CommandResult, main_host, run_command, write_file }
import /src/main { with_tool }
import ./fixtures { refusal, write_close_runs, write_spiky_runs }

test "input that can't be read stops the command, and hidden files are skipped" with scenarios {
  with_tool(() => {
    write_file("a/.DS_Store", "junk")
    expect run_command("a b") == refusal("b: no such file or folder", ["a/.DS_Store"])
    expect run_command("a a") == refusal("neither build has a benchmark", ["a/.DS_Store"])

    write_file("b/x/.1.swp", "junk")
    hidden = ["a/.DS_Store", "b/x/.1.swp"]
    expect run_command("a b").exit_code == 3

    write_file("b/x/1", "# crashed\n")
    expect run_command("a b") == refusal("b/x/1: the run has no timings", hidden)

    write_file("b/x/1", "12\n1.5\n")
    expect run_command("a b")
      == refusal("b/x/1:2: expected a whole number, such as a count of nanoseconds", hidden)

    write_file("a/stray.txt", "12\n")
    expect run_command("a b") == refusal("a/stray.txt: it isn't a folder", ["a/.DS_Store"])
  })
}

test "a long run is counted in full, and its bad line is named" with scenarios {
  with_tool(() => {
    timings = "3000000\n".repeat(1024) + "1000000\n".repeat(40_000)
    write_file("a/x/1", timings + "9000000000")
    expect run_command("a a --runs").stdout.contains("1024       1     40000  999999..1000001")

    write_file("a/x/1", timings + "1.5\n" + timings)
    expect run_command("a a")
      == refusal("a/x/1:41025: expected a whole number, such as a count of nanoseconds")
  })
}

type Link = symbolic | hard

// Gives the folder's run 1 another name.
fn add_link(link: Link, folder: Path, name: Str) {
  main_host().edit_disk(disk => {
    with Fs, Disk, FileInfo, FileControl = edit disk {
      match link {
        :symbolic => file_details.make_symlink("1", "{folder}/{name}")
        :hard => file_details.make_hard_link("{folder}/1", "{folder}/{name}")
      }
    }
  })
}

test "a link to a run isn't a second run" with scenarios {
  link = each(Link.all)
  with_tool(() => {
    write_spiky_runs("a/x", [1000])
    write_spiky_runs("b/x", [2000])
    add_link(link, "a/x", "latest")
    add_link(link, "b/x", "latest")
    expect run_command("a b") == refusal("a/x/latest: it's the same file as the run 1")
  })
}

test "a linked run is refused in either build, but equal runs aren't" with scenarios {
  (link, build) = (each(Link.all), each("a", "b"))
  with_tool(() => {
    write_spiky_runs("a/x", [1000, 1000, 1000])
    write_spiky_runs("b/x", [1000, 1000, 1000])
    expect run_command("a b").exit_code == 0

    add_link(link, "./{build}/x", "latest")
    expect run_command("a b") == refusal("{build}/x/latest: it's the same file as the run 1")
  })
}

test "a benchmark that's skipped is named" with scenarios {
  with_tool(() => {
    write_close_runs("old/.NET startup", 4, _ => 1000)
    write_close_runs("new/.NET startup", 4, _ => 2000)
    write_close_runs("old/parse", 4, _ => 1000)
    write_close_runs("new/parse", 4, _ => 1000)
    stdout = """
      benchmark  verdict     change  margin  old mean  new mean  runs
      parse      equivalent  +0.00%  ±0.81%   1001.00   1001.00   3+3

      """
    stderr = "slowdown: skipped old/.NET startup\nslowdown: skipped new/.NET startup\n"
    expect run_command("old new") == CommandResult { exit_code: 0, stdout, stderr }
  })
}

test "every name in a build is either counted or named once" (seed: u64) with scenarios {
  with_tool(() => {
    var rng = random.new(seed), files = Set<(Text, Text, Text)>()
    names: List<Text> = ["x", "y.z", "1~", "_a", "#b", "-c", ".x", "..d", ".e."]
    for build in ["old", "new"] {
      files.add((build, "x", "x"))
      for _ in 0..rng.below(12) {
        files.add((build, names[rng.below(names.size)], names[rng.below(names.size)]))
      }
    }

    for (build, benchmark, run) in files { write_file("{build}/{benchmark}/{run}", "1\n") }

    result = run_command("old new --runs")
    rows = result.stdout.lines().map(line => line.words().list().first_items(3).join(" "))
    for (build, benchmark, run) in files {
      skipped = "slowdown: skipped {build}/{benchmark}"
      times_named =
        result.stderr.lines().count(line => line == skipped or line == "{skipped}/{run}")
      times_counted = rows.count(row => row == "{benchmark} {build} {run}")
      expect times_named + times_counted == 1
    }
  })
}
