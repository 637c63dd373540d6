// Why every run that a folder lists ends up under its benchmark.
part of builds

spec fn are_listed(
  names: Set<Text>,
  files: [RunFile],
  build: Build,
  folder: Path,
  folder_at: Size,
) -> Bool {
  any visible_names(path, _) returned listed {
    path == folder and every benchmark in listed {
      any run_names(its_folder, its_benchmark, _) returned runs {
        its_folder == folder
          and its_benchmark == benchmark
          and has_files(names, files, build, benchmark, folder_at, runs)
      }
    }
  }
}

spec fn has_files(
  names: Set<Text>,
  files: [RunFile],
  build: Build,
  benchmark: Text,
  folder_at: Size,
  runs: [Text],
) -> Bool {
  names.has(benchmark) and every file in runs {
    files.has(RunFile { build, benchmark, name: RunName { folder_at, file } })
  }
}

proof fn files_become_runs(
  names: Set<Text>,
  summarized: [Summarized],
  benchmarks: [Benchmark],
  build: Build,
  name: Text,
  folder_at: Size,
  runs: [Text],
) {
  require every benchmark in benchmarks { benchmark.has_own_runs(summarized) }
  require every each in names {
    any benchmark in benchmarks { benchmark.name == each }
  }

  require has_files(names, summarized.map(item => item.file), build, name, folder_at, runs)

  claim has_runs(benchmarks, build, name, folder_at, runs)

  if benchmarks.first_where(each => each.name == name) is some(benchmark) {
    own = if build is :old_build { benchmark.old_runs } else { benchmark.new_runs }
    prove own.are_those_of(summarized, build, name)
    prove every item in summarized {
      if item.file.build == build and item.file.benchmark == name { own.names.has(item.file.name) }
    }
  }
}
