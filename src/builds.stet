// Reads two builds' folders, in which each run is the file BUILD/BENCHMARK/RUN.
import cores
import io
import ./judge { Policy, Verdict }
import ./line_model { is_readable, timings_in }
import ./model
import ./runs { Run }
import ./stream
import ./timings { BadLine, Parser, Timing }

const piece_size = 64 * 1024

type Build = old_build | new_build

// A build that lacks the benchmark has no runs of it.
pub data Benchmark { name: Text, old_runs: Runs = Runs {}, new_runs: Runs = Runs {} }
pub data Runs { names: List<Text> = [], summaries: List<Run> = [] }

pub fn Benchmark.verdict(self, policy: Policy) -> Verdict {
  judge.verdict(@old_runs.summaries, @new_runs.summaries, policy)
}

pub data BadInput { message: Text }

data RunFile { build: Build, benchmark: Text, name: Text }

// Returns the benchmarks of either build, sorted by name. Each core reads one run at a time.
pub fn read(old_folder: Path, new_folder: Path) -> List<Benchmark> {
  var benchmarks = Map<Text, Benchmark>()
  files = find_runs(:old_build, old_folder, edit benchmarks)
    + find_runs(:new_build, new_folder, edit benchmarks)
  if benchmarks.is_empty() { fail BadInput { message: "neither build has a benchmark" } }

  summaries = cores.map(files, file => {
    folder = if file.build is :old_build { old_folder } else { new_folder }
    summarize(io.open("{folder}/{file.benchmark}/{file.name}"))
  })

  for at, file in files {
    edit benchmark = benchmarks.get(file.benchmark) else panic("find_runs added it")
    edit runs = if file.build is :old_build { benchmark.old_runs } else { benchmark.new_runs }
    runs.names.push(file.name)
    runs.summaries.push(summaries[at])
  }

  benchmarks.values().sorted_by(benchmark => benchmark.name[..])
}

// Lists a build's runs, and adds its benchmarks, including any whose folder is empty.
fn find_runs(build: Build, folder: Path, edit benchmarks: Map<Text, Benchmark>) -> List<RunFile> {
  var files = List<RunFile>()
  for benchmark in visible_names(folder) {
    benchmarks[benchmark] = Benchmark { name: benchmark }
    for name in visible_names("{folder}/{benchmark}") {
      files.push(RunFile { build, benchmark, name })
    }
  }

  files
}

fn visible_names(folder: Path) -> List<Text> {
  io.list_names(folder).filter(name => not name.starts_with("."))
}

// A run that can't be streamed is read whole, which is also how a bad line gets reported.
fn summarize(file: io.File) -> Run {
  claim never uses files except [files.read]

  // However it's read, a run gets the plain version's summary, and a file with a bad line gets
  // none.
  claim every contents: List<u8> {
    if succeeds and io.holds(file.name, contents) { model.is_summary_of_file(result, contents) }
  }

  // A file is only refused if it has a bad line or no timings.
  claim every contents: List<u8> {
    if fails BadInput(_) and io.holds(file.name, contents) {
      not is_readable(contents) or timings_in(contents).size == 0
    }
  }

  stream.summarize(file, file.size()) else Run.of(read_timings(file))
}

fn read_timings(file: io.File) -> List<Timing> {
  claim every contents: List<u8> {
    if succeeds and io.holds(file.name, contents) {
      is_readable(contents) and result == timings_in(contents) and result.size > 0
    }
  }

  claim every contents: List<u8> {
    if fails BadInput(_) and io.holds(file.name, contents) {
      not is_readable(contents) or timings_in(contents).size == 0
    }
  }

  timings = parse(file) catch BadLine(line) {
    fail BadInput { message: "{file.name}:{line.number}: {line.problem.message}" }
  }

  // A benchmark that crashed often leaves an empty file.
  if timings.is_empty() {
    fail BadInput { message: "{file.name}: the run has no timings" }
  }

  timings
}

// Reads up to the size that the file had at the start, and fails if it has become shorter.
fn parse(file: io.File) -> List<Timing> {
  claim never uses files except [files.read]
  claim every contents: List<u8> {
    if succeeds and io.holds(file.name, contents) {
      is_readable(contents) and result == timings_in(contents)
    }
  }

  claim every contents: List<u8> {
    if fails BadLine(_) and io.holds(file.name, contents) { not is_readable(contents) }
  }

  size = file.size()
  var buffer = List.filled(min(size, piece_size), u8(0))
  var parser = Parser(), at: Size = 0
  while at < size {
    invariant at <= size
    invariant every contents: List<u8> {
      if io.holds(file.name, contents) { contents.size == size and parser.text() == contents[..at] }
    }

    end = min(buffer.size, size - at)
    if file.read_at(at, edit buffer[..end]) < end { fail file.error(:busy) }
    spec text = parser.text() + buffer[..end]
    prove every contents: List<u8> {
      if io.holds(file.name, contents) { text == contents[..at + end] }
    }

    prove every contents: List<u8> {
      if io.holds(file.name, contents) and line_model.has_bad_line(text) {
        not is_readable(contents)
      }
    } by {
      line_model.bad_line_stays(text, contents[at + end..])
      prove contents == text + contents[at + end..]
    }

    parser.add(buffer[..end])
    at += end
  }

  parser.finish()
}
