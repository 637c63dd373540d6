// Why every run that a folder lists ends up under its benchmark.
part of benchmarks

proof fn files_become_runs(
  names: Set<Text>,
  summarized: [Summarized],
  benchmarks: [Benchmark],
  build: Build,
  name: Text,
  folder_at: Size,
  runs: [Text],
) {
  require every benchmark in benchmarks { benchmark.has_own_runs(summarized) }
  require every each in names {
    any benchmark in benchmarks { benchmark.name == each }
  }

  require has_files(names, summarized.map(item => item.file), build, name, folder_at, runs)

  claim has_runs(benchmarks, build, name, folder_at, runs)

  if benchmarks.first_where(each => each.name == name) is some(benchmark) {
    own = if build is :old_build { benchmark.old_runs } else { benchmark.new_runs }
    prove own.are_those_of(summarized, build, name)
    prove every item in summarized {
      if item.file.build == build and item.file.benchmark == name { own.names.has(item.file.name) }
    }
  }
}
