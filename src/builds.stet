// Reads two builds. Each has a list of folders, in which a run is the file FOLDER/BENCHMARK/RUN.
part proofs/builds

import cores
import io
import ./line_model { is_readable, timings_in }
import ./model
import ./runs { Run }
import ./stream
import ./timings { BadLine, Parser, Timing }

const piece_size = 64 * 1024

type Build = old_build | new_build

// A build that lacks the benchmark has no runs of it.
pub data Benchmark { name: Text, old_runs: Runs = Runs {}, new_runs: Runs = Runs {} }
pub data Runs { names: List<RunName> = [], summaries: List<Run> = [] }

// Folders often reuse a file's name, so a run also goes by its folder's position in the build's
// list.
pub data RunName { folder_at: Size, file: Text }

pub fn RunName.label(self) -> Text {
  if @folder_at == 0 { @file } else { "{@folder_at + 1}/{@file}" }
}

pub data BadInput { message: Text }

data RunFile { build: Build, benchmark: Text, name: RunName }

data Summarized { file: RunFile, run: Run }

// Returns the benchmarks of either build, sorted by name. Each core reads one run at a time. It
// adds the path of each name that it skips to `skipped`, even if it then fails.
pub fn read(old_folders: [Path], new_folders: [Path], edit skipped: Set<Text>) -> List<Benchmark> {
  claim never uses files except [files.read]

  // Each summary came from the file of its own build, folder, benchmark and name.
  claim if succeeds {
    every benchmark in result {
      are_read_from(benchmark.old_runs, old_folders, benchmark.name)
        and are_read_from(benchmark.new_runs, new_folders, benchmark.name)
    }
  }

  // No benchmark or run that the folders list is left out.
  claim if succeeds {
    covers(result, :old_build, old_folders) and covers(result, :new_build, new_folders)
  }

  // No run is counted twice, under any name or in any folder.
  claim if succeeds {
    every benchmark in result {
      are_separate_files(benchmark.old_runs.names, old_folders, benchmark.name)
        and are_separate_files(benchmark.new_runs.names, new_folders, benchmark.name)
    }
  }

  var names = Set<Text>()
  files = find_runs(:old_build, old_folders, edit names, edit skipped)
    + find_runs(:new_build, new_folders, edit names, edit skipped)
  if names.is_empty() { fail BadInput { message: "neither build has a benchmark" } }

  summarized = cores.map(files, file => {
    folders = if file.build is :old_build { old_folders } else { new_folders }
    Summarized { file, run: read_run(folders[file.name.folder_at], file.benchmark, file.name.file) }
  })

  prove every item in summarized {
    folders = if item.file.build is :old_build { old_folders } else { new_folders }
    was_read(item.run, folders, item.file.benchmark, item.file.name)
  }

  benchmarks = group(names, summarized)
  prove every benchmark in benchmarks {
    are_read_from(benchmark.old_runs, old_folders, benchmark.name)
  }

  prove every benchmark in benchmarks {
    are_read_from(benchmark.new_runs, new_folders, benchmark.name)
  }

  prove every build: Build {
    every benchmark: Text {
      every folder_at: Size {
        every runs: List<Text> {
          if has_files(names, files, build, benchmark, folder_at, runs) {
            has_runs(benchmarks, build, benchmark, folder_at, runs)
          }
        }
      }
    }
  } by {
    files_become_runs(names, summarized, benchmarks, build, benchmark, folder_at, runs)
  }

  // So what find_runs listed of each folder is still there after grouping.
  prove covers(benchmarks, :old_build, old_folders)
  prove covers(benchmarks, :new_build, new_folders)

  refuse_all_repeats(benchmarks, old_folders, new_folders)
  benchmarks
}

// They have each benchmark that any of the build's folders listed, and each run that it listed for
// that.
spec fn covers(benchmarks: [Benchmark], build: Build, folders: [Path]) -> Bool {
  every folder_at, folder in folders {
    any visible_names(path, _) returned listed {
      path == folder and every benchmark in listed {
        any run_names(its_folder, its_benchmark, _) returned runs {
          its_folder == folder
            and its_benchmark == benchmark
            and has_runs(benchmarks, build, benchmark, folder_at, runs)
        }
      }
    }
  }
}

spec fn has_runs(
  benchmarks: [Benchmark],
  build: Build,
  name: Text,
  folder_at: Size,
  runs: [Text],
) -> Bool {
  opaque

  any benchmark in benchmarks {
    own = if build is :old_build { benchmark.old_runs } else { benchmark.new_runs }
    benchmark.name == name and every file in runs { own.names.has(RunName { folder_at, file }) }
  }
}

spec fn was_read(summary: Run, folders: [Path], benchmark: Str, name: RunName) -> Bool {
  name.folder_at < folders.size and any read_run(its_folder, its_benchmark, its_name) returned run {
    its_folder == folders[name.folder_at]
      and its_benchmark == benchmark
      and its_name == name.file
      and identical(run, summary)
  }
}

spec fn are_read_from(runs: Runs, folders: [Path], benchmark: Str) -> Bool {
  runs.names.size == runs.summaries.size
    and every at, name in runs.names { was_read(runs.summaries[at], folders, benchmark, name) }
}

// The system has said of each two of these runs that they're different files.
spec fn are_separate_files(runs: [RunName], folders: [Path], benchmark: Str) -> Bool {
  every at, run in runs {
    every earlier in runs[..at] {
      any io.stat(path) returned some(file) {
        is_path_of(path, folders, benchmark, run) and any io.stat(other_path) returned some(other) {
          is_path_of(other_path, folders, benchmark, earlier) and not file.is_same_file(other)
        }
      }
    }
  }
}

spec fn is_path_of(path: Path, folders: [Path], benchmark: Str, run: RunName) -> Bool {
  run.folder_at < folders.size and path == run_path(folders[run.folder_at], benchmark, run.file)
}

// Puts each run under its own benchmark and build.
fn group(names: Set<Text>, summarized: [Summarized]) -> List<Benchmark> {
  claim every benchmark in result {
    names.has(benchmark.name) and benchmark.has_own_runs(summarized)
  }

  claim every name in names {
    any benchmark in result { benchmark.name == name }
  }

  claim every item in summarized { names.has(item.file.benchmark) }
  claim result.size == names.size

  var benchmarks = Map<Text, Benchmark>()
  for name in names { benchmarks[name] = Benchmark { name } }
  for at, item in summarized {
    invariant every name, benchmark in benchmarks {
      benchmark.name == name and benchmark.has_own_runs(summarized[..at])
    }

    invariant every name: Text { benchmarks.has(name) == names.has(name) }

    edit benchmark = benchmarks.get(item.file.benchmark) else panic("find_runs added it")
    edit runs = if item.file.build is :old_build { benchmark.old_runs } else { benchmark.new_runs }
    runs.names.push(item.file.name)
    runs.summaries.push(item.run)
  }

  benchmarks.values().sorted_by(benchmark => benchmark.name[..])
}

spec fn Benchmark.has_own_runs(self, summarized: [Summarized]) -> Bool {
  @old_runs.are_those_of(summarized, :old_build, @name)
    and @new_runs.are_those_of(summarized, :new_build, @name)
}

// They're all the runs of this build and benchmark, each once and in order, and no others.
spec fn Runs.are_those_of(self, summarized: [Summarized], build: Build, benchmark: Str) -> Bool {
  own = summarized.filter(item => item.file.build == build and item.file.benchmark == benchmark)
  @names == own.map(item => item.file.name) and identical(@summaries, own.map(item => item.run))
}

fn refuse_all_repeats(benchmarks: [Benchmark], old_folders: [Path], new_folders: [Path]) {
  claim if succeeds {
    every benchmark in benchmarks {
      are_separate_files(benchmark.old_runs.names, old_folders, benchmark.name)
        and are_separate_files(benchmark.new_runs.names, new_folders, benchmark.name)
    }
  }

  for benchmark in benchmarks {
    refuse_repeats(benchmark.old_runs.names, old_folders, benchmark.name)
    refuse_repeats(benchmark.new_runs.names, new_folders, benchmark.name)
  }
}

// A link to a run, such as `latest`, would pass for a second run that agrees with it exactly, and
// so would a folder that's given twice. Equal contents are allowed, since a count of instructions
// can be the same each time.
fn refuse_repeats(runs: [RunName], folders: [Path], benchmark: Str) {
  claim if succeeds { are_separate_files(runs, folders, benchmark) }

  var run_by_file = Map<(Int, Int), RunName>()
  for at, run in runs {
    invariant every earlier in runs[..at] {
      any io.stat(its_path) returned some(seen) {
        is_path_of(its_path, folders, benchmark, earlier)
          and run_by_file.has((seen.device, seen.inode))
      }
    }

    path = run_path(folders[run.folder_at], benchmark, run.file)
    file = io.stat(path) else fail io.error(path, :missing)
    if run_by_file.get((file.device, file.inode)) is some(earlier) {
      earlier_path = run_path(folders[earlier.folder_at], benchmark, earlier.file)
      other = if earlier.folder_at == run.folder_at { earlier.file } else { earlier_path.display() }
      fail BadInput { message: "{path.display()}: it's the same file as the run {other}" }
    }

    run_by_file[(file.device, file.inode)] = run
  }
}

// Lists a build's runs in the order of its folders, and adds its benchmarks, including any that has
// no runs.
fn find_runs(
  build: Build,
  folders: [Path],
  edit benchmarks: Set<Text>,
  edit skipped: Set<Text>,
) -> List<RunFile> {
  claim every name in old benchmarks { benchmarks.has(name) }
  claim if succeeds {
    every at, folder in folders { are_listed(benchmarks, result, build, folder, at) }
  }

  var files = List<RunFile>()
  for at, folder in folders {
    files.append(find_in_folder(build, folder, at, edit benchmarks, edit skipped))
  }

  files
}

fn find_in_folder(
  build: Build,
  folder: Path,
  folder_at: Size,
  edit benchmarks: Set<Text>,
  edit skipped: Set<Text>,
) -> List<RunFile> {
  claim every name in old benchmarks { benchmarks.has(name) }
  claim if succeeds { are_listed(benchmarks, result, build, folder, folder_at) }

  var files = List<RunFile>()
  listed = visible_names(folder, edit skipped)
  for at, benchmark in listed {
    invariant every done in 0..at {
      any run_names(its_folder, its_benchmark, _) returned runs {
        its_folder == folder
          and its_benchmark == listed[done]
          and has_files(benchmarks, files, build, listed[done], folder_at, runs)
      }
    }

    benchmarks.add(benchmark)
    names = run_names(folder, benchmark, edit skipped)
    files.append(names.map(file => RunFile { build, benchmark, name: RunName { folder_at, file } }))
  }

  files
}

fn run_names(folder: Path, benchmark: Str, edit skipped: Set<Text>) -> List<Text> {
  visible_names("{folder}/{benchmark}", edit skipped)
}

fn visible_names(folder: Path, edit skipped: Set<Text>) -> List<Text> {
  var visible = List<Text>()
  for name in io.list_names(folder) {
    if name.starts_with(".") {
      path: Path = "{folder}/{name}"
      skipped.add(path.display().replace("//", "/"))  // A build may be given as old/.
    } else {
      visible.push(name)
    }
  }

  visible
}

fn read_run(folder: Path, benchmark: Str, name: Str) -> Run {
  claim every contents: List<u8> {
    if succeeds and io.holds(run_path(folder, benchmark, name).display(), contents) {
      model.is_summary_of_file(result, contents)
    }
  }

  summarize(io.open(run_path(folder, benchmark, name)))
}

fn run_path(folder: Path, benchmark: Str, name: Str) -> Path { "{folder}/{benchmark}/{name}" }

// A run that can't be streamed is read whole, which is also how a bad line gets reported.
fn summarize(file: io.File) -> Run {
  claim never uses files except [files.read]

  // However it's read, a run gets the plain version's summary, and a file with a bad line gets
  // none.
  claim every contents: List<u8> {
    if succeeds and io.holds(file.name, contents) { model.is_summary_of_file(result, contents) }
  }

  // A file is only refused if it has a bad line or no timings.
  claim every contents: List<u8> {
    if fails BadInput(_) and io.holds(file.name, contents) {
      not is_readable(contents) or timings_in(contents).size == 0
    }
  }

  size = file.size()
  stream.summarize(file, size) else Run.of(read_timings(file, size))
}

// The file has these contents, as far as its reads have shown.
spec fn is_contents(file: io.File, size: Size, contents: [u8]) -> Bool {
  io.holds(file.name, contents) and contents.size == size
}

fn read_timings(file: io.File, size: Size) -> List<Timing> {
  claim every contents: List<u8> {
    if succeeds and is_contents(file, size, contents) {
      is_readable(contents) and result == timings_in(contents) and result.size > 0
    }
  }

  claim every contents: List<u8> {
    if fails BadInput(_) and is_contents(file, size, contents) {
      not is_readable(contents) or timings_in(contents).size == 0
    }
  }

  timings = parse(file, size) catch BadLine(line) {
    fail BadInput { message: "{file.name}:{line.number}: {line.problem.message}" }
  }

  // A benchmark that crashed often leaves an empty file.
  if timings.is_empty() {
    fail BadInput { message: "{file.name}: the run has no timings" }
  }

  timings
}

// Reads up to the size that the file had at the start, and fails if it has become shorter.
fn parse(file: io.File, size: Size) -> List<Timing> {
  claim never uses files except [files.read]
  claim every contents: List<u8> {
    if succeeds and is_contents(file, size, contents) {
      is_readable(contents) and result == timings_in(contents)
    }
  }

  claim every contents: List<u8> {
    if fails BadLine(_) and is_contents(file, size, contents) { not is_readable(contents) }
  }

  var buffer = List.filled(min(size, piece_size), u8(0))
  var parser = Parser(), at: Size = 0
  while at < size {
    invariant every contents: List<u8> {
      if is_contents(file, size, contents) { parser.text() == contents[..at] }
    }

    end = min(buffer.size, size - at)
    if file.read_at(at, edit buffer[..end]) < end { fail file.error(:busy) }
    spec text = parser.text() + buffer[..end]

    prove every contents: List<u8> {
      if is_contents(file, size, contents) and line_model.has_bad_line(text) {
        not is_readable(contents)
      }
    } by {
      line_model.bad_line_stays(text, contents[at + end..])
    }

    parser.add(buffer[..end])
    at += end
  }

  parser.finish()
}
