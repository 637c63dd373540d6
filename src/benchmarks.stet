// Reads the runs of both builds, and puts each under its benchmark.
part proofs/benchmarks

import cores
import ./builds { BadInput, Build, RunName }
import ./listing { RunFile, find_runs, has_files }
import ./repeats { are_separate_files, refuse_repeats }
import ./run_files { read_run }
import ./runs { Run }

// A build that lacks the benchmark has no runs of it.
pub data Benchmark { name: Text, old_runs: Runs = Runs {}, new_runs: Runs = Runs {} }
pub data Runs { names: List<RunName> = [], summaries: List<Run> = [] }

data Summarized { file: RunFile, run: Run }

// Returns the benchmarks of either build, sorted by name. Each core reads one run at a time. It
// adds the path of each name that it skips to `skipped`, even if it then fails.
pub fn read(old_folders: [Path], new_folders: [Path], edit skipped: Set<Text>) -> List<Benchmark> {
  claim never uses files except [files.read]

  // Each summary came from the file of its own build, folder, benchmark and name.
  claim if succeeds {
    every benchmark in result {
      are_read_from(benchmark.old_runs, old_folders, benchmark.name)
        and are_read_from(benchmark.new_runs, new_folders, benchmark.name)
    }
  }

  // No benchmark or run that the folders list is left out.
  claim if succeeds {
    covers(result, :old_build, old_folders) and covers(result, :new_build, new_folders)
  }

  // No run is counted twice, under any name or in any folder.
  claim if succeeds {
    every benchmark in result {
      are_separate_files(benchmark.old_runs.names, old_folders, benchmark.name)
        and are_separate_files(benchmark.new_runs.names, new_folders, benchmark.name)
    }
  }

  var names = Set<Text>()
  files = find_runs(:old_build, old_folders, edit names, edit skipped)
    + find_runs(:new_build, new_folders, edit names, edit skipped)
  if names.is_empty() { fail BadInput { message: "neither build has a benchmark" } }

  summarized = cores.map(files, file => {
    folders = if file.build is :old_build { old_folders } else { new_folders }
    Summarized { file, run: read_run(folders[file.name.folder_at], file.benchmark, file.name.file) }
  })

  prove every item in summarized {
    folders = if item.file.build is :old_build { old_folders } else { new_folders }
    was_read(item.run, folders, item.file.benchmark, item.file.name)
  }

  benchmarks = group(names, summarized)
  prove every benchmark in benchmarks {
    are_read_from(benchmark.old_runs, old_folders, benchmark.name)
  }

  prove every benchmark in benchmarks {
    are_read_from(benchmark.new_runs, new_folders, benchmark.name)
  }

  prove every build: Build {
    every benchmark: Text {
      every folder_at: Size {
        every runs: List<Text> {
          if has_files(names, files, build, benchmark, folder_at, runs) {
            has_runs(benchmarks, build, benchmark, folder_at, runs)
          }
        }
      }
    }
  } by {
    files_become_runs(names, summarized, benchmarks, build, benchmark, folder_at, runs)
  }

  // So what find_runs listed of each folder is still there after grouping.
  prove covers(benchmarks, :old_build, old_folders)
  prove covers(benchmarks, :new_build, new_folders)

  refuse_all_repeats(benchmarks, old_folders, new_folders)
  benchmarks
}

// They have each benchmark that any of the build's folders listed, and each run that it listed for
// that.
spec fn covers(benchmarks: [Benchmark], build: Build, folders: [Path]) -> Bool {
  every folder_at, folder in folders {
    any listing.visible_names(path, _) returned listed {
      path == folder and every benchmark in listed {
        any listing.run_names(its_folder, its_benchmark, _) returned runs {
          its_folder == folder
            and its_benchmark == benchmark
            and has_runs(benchmarks, build, benchmark, folder_at, runs)
        }
      }
    }
  }
}

spec fn has_runs(
  benchmarks: [Benchmark],
  build: Build,
  name: Text,
  folder_at: Size,
  runs: [Text],
) -> Bool {
  opaque

  any benchmark in benchmarks {
    own = if build is :old_build { benchmark.old_runs } else { benchmark.new_runs }
    benchmark.name == name and every file in runs { own.names.has(RunName { folder_at, file }) }
  }
}

spec fn was_read(summary: Run, folders: [Path], benchmark: Str, name: RunName) -> Bool {
  name.folder_at < folders.size and any read_run(its_folder, its_benchmark, its_name) returned run {
    its_folder == folders[name.folder_at]
      and its_benchmark == benchmark
      and its_name == name.file
      and identical(run, summary)
  }
}

spec fn are_read_from(runs: Runs, folders: [Path], benchmark: Str) -> Bool {
  runs.names.size == runs.summaries.size
    and every at, name in runs.names { was_read(runs.summaries[at], folders, benchmark, name) }
}

// Puts each run under its own benchmark and build.
fn group(names: Set<Text>, summarized: [Summarized]) -> List<Benchmark> {
  claim every benchmark in result {
    names.has(benchmark.name) and benchmark.has_own_runs(summarized)
  }

  claim every name in names {
    any benchmark in result { benchmark.name == name }
  }

  claim every item in summarized { names.has(item.file.benchmark) }
  claim result.size == names.size

  var benchmarks = Map<Text, Benchmark>()
  for name in names { benchmarks[name] = Benchmark { name } }
  for at, item in summarized {
    invariant every name, benchmark in benchmarks {
      benchmark.name == name and benchmark.has_own_runs(summarized[..at])
    }

    invariant every name: Text { benchmarks.has(name) == names.has(name) }

    edit benchmark = benchmarks.get(item.file.benchmark) else panic("find_runs added it")
    edit runs = if item.file.build is :old_build { benchmark.old_runs } else { benchmark.new_runs }
    runs.names.push(item.file.name)
    runs.summaries.push(item.run)
  }

  benchmarks.values().sorted_by(benchmark => benchmark.name[..])
}

spec fn Benchmark.has_own_runs(self, summarized: [Summarized]) -> Bool {
  @old_runs.are_those_of(summarized, :old_build, @name)
    and @new_runs.are_those_of(summarized, :new_build, @name)
}

// They're all the runs of this build and benchmark, each once and in order, and no others.
spec fn Runs.are_those_of(self, summarized: [Summarized], build: Build, benchmark: Str) -> Bool {
  own = summarized.filter(item => item.file.build == build and item.file.benchmark == benchmark)
  @names == own.map(item => item.file.name) and identical(@summaries, own.map(item => item.run))
}

fn refuse_all_repeats(benchmarks: [Benchmark], old_folders: [Path], new_folders: [Path]) {
  claim if succeeds {
    every benchmark in benchmarks {
      are_separate_files(benchmark.old_runs.names, old_folders, benchmark.name)
        and are_separate_files(benchmark.new_runs.names, new_folders, benchmark.name)
    }
  }

  for benchmark in benchmarks {
    refuse_repeats(benchmark.old_runs.names, old_folders, benchmark.name)
    refuse_repeats(benchmark.new_runs.names, new_folders, benchmark.name)
  }
}
