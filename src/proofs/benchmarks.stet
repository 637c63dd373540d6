// Why every run that a folder lists ends up under its benchmark, with its own summary.
part of benchmarks

// Whatever runs of a folder are among the files, the benchmarks have them too.
spec fn keeps_all(names: Set<Text>, files: [RunFile], benchmarks: [Benchmark]) -> Bool {
  every build: Build {
    every name: Text {
      every folder_at: Size {
        every runs: List<Text> {
          if has_files(names, files, build, name, folder_at, runs) {
            has_runs(benchmarks, build, name, folder_at, runs)
          }
        }
      }
    }
  }
}

proof fn grouping_keeps_all(names: Set<Text>, summarized: [Summarized], benchmarks: [Benchmark]) {
  require every benchmark in benchmarks { benchmark.has_own_runs(summarized) }
  require every each in names {
    any benchmark in benchmarks { benchmark.name == each }
  }

  spec files = summarized.map(item => item.file)
  claim keeps_all(names, files, benchmarks)

  prove every build: Build {
    every name: Text {
      every folder_at: Size {
        every runs: List<Text> {
          if has_files(names, files, build, name, folder_at, runs) {
            has_runs(benchmarks, build, name, folder_at, runs)
          }
        }
      }
    }
  } by {
    files_become_runs(names, summarized, benchmarks, build, name, folder_at, runs)
  }
}

proof fn files_become_runs(
  names: Set<Text>,
  summarized: [Summarized],
  benchmarks: [Benchmark],
  build: Build,
  name: Text,
  folder_at: Size,
  runs: [Text],
) {
  require every benchmark in benchmarks { benchmark.has_own_runs(summarized) }
  require every each in names {
    any benchmark in benchmarks { benchmark.name == each }
  }

  require has_files(names, summarized.map(item => item.file), build, name, folder_at, runs)

  claim has_runs(benchmarks, build, name, folder_at, runs)

  if benchmarks.first_where(each => each.name == name) is some(benchmark) {
    own = benchmark.runs.of(build)
    prove own.are_those_of(summarized, build, name)
    prove every item in summarized {
      if item.file.build == build and item.file.benchmark == name { own.names.has(item.file.name) }
    }
  }
}

proof fn grouping_keeps_sources(summarized: [Summarized], benchmarks: [Benchmark]) {
  require every benchmark in benchmarks { benchmark.has_own_runs(summarized) }

  claim every benchmark in benchmarks {
    every build: Build {
      benchmark.runs.of(build).come_from(summarized, build, benchmark.name)
    }
  }
}

spec fn Runs.come_from(self, summarized: [Summarized], build: Build, benchmark: Text) -> Bool {
  @names.size == @summaries.size and every at, name in @names {
    any item in summarized {
      item.file == RunFile { build, benchmark, name } and identical(item.run, @summaries[at])
    }
  }
}
