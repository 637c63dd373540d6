// Reads the runs of both builds, and puts each under its benchmark.
part proofs/benchmarks

import cores
import ./builds { BadInput, Build, Folders, PerBuild, RunName }
import ./listing { RunFile, find_runs, has_files }
import ./repeats { are_separate_files, refuse_repeats }
import ./run_files { read_run }
import ./runs { Run }

// A build that lacks the benchmark has no runs of it.
pub data Benchmark { name: Text, runs: PerBuild<Runs> = PerBuild(Runs {}, Runs {}) }
pub data Runs { names: List<RunName> = [], summaries: List<Run> = [] }

pub fn Benchmark.summaries(self, build: Build) -> [Run] { @runs.of(build).summaries }

data Summarized { file: RunFile, run: Run }

// Returns the benchmarks of either build, sorted by name. It adds the path of each name that it
// skips to `skipped`, even if it then fails.
pub fn read(folders: Folders, edit skipped: Set<Text>) -> List<Benchmark> {
  claim never uses files except [files.read]

  // Each summary came from the file of its own build, folder, benchmark and name.
  claim if succeeds {
    every benchmark in result { benchmark.is_read_from(folders) }
  }

  // No benchmark or run that the folders list is left out.
  claim if succeeds {
    every build: Build { covers(result, build, folders.of(build)) }
  }

  // No run is counted twice, under any name or in any folder.
  claim if succeeds {
    every benchmark in result { benchmark.has_separate_files(folders) }
  }

  var names = Set<Text>()
  files = find_runs(folders, edit names, edit skipped)
  if names.is_empty() { fail BadInput { message: "neither build has a benchmark" } }

  benchmarks = read_files(names, files, folders)
  for benchmark in benchmarks { benchmark.refuse_repeats(folders) }
  benchmarks
}

// Summarizes the files, one at a time on each core, and groups them.
fn read_files(names: Set<Text>, files: [RunFile], folders: Folders) -> List<Benchmark> {
  claim if succeeds {
    every benchmark in result { benchmark.is_read_from(folders) }
  }

  claim if succeeds { keeps_all(names, files, result) }

  summarized = cores.map(files, file => {
    folder = folders.of(file.build)[file.name.folder_at]
    Summarized { file, run: read_run(folder, file.benchmark, file.name.file) }
  })

  benchmarks = group(names, summarized)
  proof grouping_keeps_all(names, summarized, benchmarks)
  proof grouping_keeps_sources(summarized, benchmarks)
  benchmarks
}

// They have each benchmark that any of the build's folders listed, and each run that it listed for
// that.
spec fn covers(benchmarks: [Benchmark], build: Build, folders: [Path]) -> Bool {
  every folder_at, folder in folders {
    any listing.visible_names(path, _) returned listed {
      path == folder and every benchmark in listed {
        any listing.run_names(its_folder, its_benchmark, _) returned runs {
          its_folder == folder
            and its_benchmark == benchmark
            and has_runs(benchmarks, build, benchmark, folder_at, runs)
        }
      }
    }
  }
}

spec fn has_runs(
  benchmarks: [Benchmark],
  build: Build,
  name: Text,
  folder_at: Size,
  runs: [Text],
) -> Bool {
  opaque

  any benchmark in benchmarks {
    own = benchmark.runs.of(build)
    benchmark.name == name and every file in runs { own.names.has(RunName { folder_at, file }) }
  }
}

spec fn was_read(summary: Run, folders: [Path], benchmark: Str, name: RunName) -> Bool {
  name.folder_at < folders.size and any read_run(its_folder, its_benchmark, its_name) returned run {
    its_folder == folders[name.folder_at]
      and its_benchmark == benchmark
      and its_name == name.file
      and identical(run, summary)
  }
}

spec fn Benchmark.is_read_from(self, folders: Folders) -> Bool {
  every build: Build {
    own = @runs.of(build)
    own.names.size == own.summaries.size and every at, name in own.names {
      was_read(own.summaries[at], folders.of(build), @name, name)
    }
  }
}

spec fn Benchmark.has_separate_files(self, folders: Folders) -> Bool {
  every build: Build {
    are_separate_files(@runs.of(build).names, folders.of(build), @name)
  }
}

// Puts each run under its own benchmark and build.
fn group(names: Set<Text>, summarized: [Summarized]) -> List<Benchmark> {
  claim every benchmark in result {
    names.has(benchmark.name) and benchmark.has_own_runs(summarized)
  }

  claim every name in names {
    any benchmark in result { benchmark.name == name }
  }

  claim every item in summarized { names.has(item.file.benchmark) }
  claim result.size == names.size

  var benchmarks = Map<Text, Benchmark>()
  for name in names { benchmarks[name] = Benchmark { name } }
  for at, item in summarized {
    invariant every name, benchmark in benchmarks {
      benchmark.name == name and benchmark.has_own_runs(summarized[..at])
    }

    invariant every name: Text { benchmarks.has(name) == names.has(name) }

    edit benchmark = benchmarks.get(item.file.benchmark) else panic("find_runs added it")
    edit runs = benchmark.runs.of(item.file.build)
    runs.names.push(item.file.name)
    runs.summaries.push(item.run)
  }

  benchmarks.values().sorted_by(benchmark => benchmark.name[..])
}

spec fn Benchmark.has_own_runs(self, summarized: [Summarized]) -> Bool {
  every build: Build { @runs.of(build).are_those_of(summarized, build, @name) }
}

// They're all the runs of this build and benchmark, each once and in order, and no others.
spec fn Runs.are_those_of(self, summarized: [Summarized], build: Build, benchmark: Str) -> Bool {
  own = summarized.filter(item => item.file.build == build and item.file.benchmark == benchmark)
  @names == own.map(item => item.file.name) and identical(@summaries, own.map(item => item.run))
}

fn Benchmark.refuse_repeats(self, folders: Folders) {
  claim if succeeds { @has_separate_files(folders) }

  for build in Build.all {
    refuse_repeats(@runs.of(build).names, folders.of(build), @name)
  }
}
