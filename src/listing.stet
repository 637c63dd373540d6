// Finds the benchmarks and runs in the builds' folders, and skips the names that start with a dot.
import io
import ./builds { Build, Folders, RunName }

pub data RunFile { build: Build, benchmark: Text, name: RunName }

// Lists the old build's runs and then the new one's, in the order of their folders. It adds their
// benchmarks, including any that has no runs.
pub fn find_runs(
  folders: Folders,
  edit benchmarks: Set<Text>,
  edit skipped: Set<Text>,
) -> List<RunFile> {
  claim if succeeds {
    every build: Build {
      every at, folder in folders.of(build) { are_listed(benchmarks, result, build, folder, at) }
    }
  }

  find_in_build(:old_build, folders.of(:old_build), edit benchmarks, edit skipped)
    + find_in_build(:new_build, folders.of(:new_build), edit benchmarks, edit skipped)
}

fn find_in_build(
  build: Build,
  folders: [Path],
  edit benchmarks: Set<Text>,
  edit skipped: Set<Text>,
) -> List<RunFile> {
  claim every name in old benchmarks { benchmarks.has(name) }
  claim if succeeds {
    every at, folder in folders { are_listed(benchmarks, result, build, folder, at) }
  }

  var files = List<RunFile>()
  for at, folder in folders {
    files.append(find_in_folder(build, folder, at, edit benchmarks, edit skipped))
  }

  files
}

fn find_in_folder(
  build: Build,
  folder: Path,
  folder_at: Size,
  edit benchmarks: Set<Text>,
  edit skipped: Set<Text>,
) -> List<RunFile> {
  claim every name in old benchmarks { benchmarks.has(name) }
  claim if succeeds { are_listed(benchmarks, result, build, folder, folder_at) }

  var files = List<RunFile>()
  listed = visible_names(folder, edit skipped)
  for at, benchmark in listed {
    invariant every done in 0..at {
      any run_names(its_folder, its_benchmark, _) returned runs {
        its_folder == folder
          and its_benchmark == listed[done]
          and has_files(benchmarks, files, build, listed[done], folder_at, runs)
      }
    }

    benchmarks.add(benchmark)
    names = run_names(folder, benchmark, edit skipped)
    files.append(names.map(file => RunFile { build, benchmark, name: RunName { folder_at, file } }))
  }

  files
}

fn run_names(folder: Path, benchmark: Str, edit skipped: Set<Text>) -> List<Text> {
  visible_names("{folder}/{benchmark}", edit skipped)
}

fn visible_names(folder: Path, edit skipped: Set<Text>) -> List<Text> {
  var visible = List<Text>()
  for name in io.list_names(folder) {
    if name.starts_with(".") {
      path: Path = "{folder}/{name}"
      skipped.add(path.display().replace("//", "/"))  // A build may be given as old/.
    } else {
      visible.push(name)
    }
  }

  visible
}

pub spec fn are_listed(
  names: Set<Text>,
  files: [RunFile],
  build: Build,
  folder: Path,
  folder_at: Size,
) -> Bool {
  any visible_names(path, _) returned listed {
    path == folder and every benchmark in listed {
      any run_names(its_folder, its_benchmark, _) returned runs {
        its_folder == folder
          and its_benchmark == benchmark
          and has_files(names, files, build, benchmark, folder_at, runs)
      }
    }
  }
}

pub spec fn has_files(
  names: Set<Text>,
  files: [RunFile],
  build: Build,
  benchmark: Text,
  folder_at: Size,
  runs: [Text],
) -> Bool {
  names.has(benchmark) and every file in runs {
    files.has(RunFile { build, benchmark, name: RunName { folder_at, file } })
  }
}
