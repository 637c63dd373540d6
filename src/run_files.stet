// Summarizes the file of one run, by streaming it or else by reading it whole.
import io
import ./builds { BadInput, run_path }
import ./line_model { is_readable, timings_in }
import ./model
import ./runs { Run }
import ./stream
import ./timings { BadLine, Parser, Timing }

const piece_size = 64 * 1024

pub fn read_run(folder: Path, benchmark: Str, name: Str) -> Run {
  claim every contents: List<u8> {
    if succeeds and io.holds(run_path(folder, benchmark, name).display(), contents) {
      model.is_summary_of_file(result, contents)
    }
  }

  summarize(io.open(run_path(folder, benchmark, name)))
}

// A run that can't be streamed is read whole, which is also how a bad line gets reported.
fn summarize(file: io.File) -> Run {
  claim never uses files except [files.read]

  // However it's read, a run gets the plain version's summary, and a file with a bad line gets
  // none.
  claim every contents: List<u8> {
    if succeeds and io.holds(file.name, contents) { model.is_summary_of_file(result, contents) }
  }

  // A file is only refused if it has a bad line or no timings.
  claim every contents: List<u8> {
    if fails BadInput(_) and io.holds(file.name, contents) {
      not is_readable(contents) or timings_in(contents).size == 0
    }
  }

  size = file.size()
  stream.summarize(file, size) else Run.of(read_timings(file, size))
}

// The file has these contents, as far as its reads have shown.
spec fn is_contents(file: io.File, size: Size, contents: [u8]) -> Bool {
  io.holds(file.name, contents) and contents.size == size
}

fn read_timings(file: io.File, size: Size) -> List<Timing> {
  claim every contents: List<u8> {
    if succeeds and is_contents(file, size, contents) {
      is_readable(contents) and result == timings_in(contents) and result.size > 0
    }
  }

  claim every contents: List<u8> {
    if fails BadInput(_) and is_contents(file, size, contents) {
      not is_readable(contents) or timings_in(contents).size == 0
    }
  }

  timings = parse(file, size) catch BadLine(line) {
    fail BadInput { message: "{file.name}:{line.number}: {line.problem.message}" }
  }

  // A benchmark that crashed often leaves an empty file.
  if timings.is_empty() {
    fail BadInput { message: "{file.name}: the run has no timings" }
  }

  timings
}

// Reads up to the size that the file had at the start, and fails if it has become shorter.
fn parse(file: io.File, size: Size) -> List<Timing> {
  claim never uses files except [files.read]
  claim every contents: List<u8> {
    if succeeds and is_contents(file, size, contents) {
      is_readable(contents) and result == timings_in(contents)
    }
  }

  claim every contents: List<u8> {
    if fails BadLine(_) and is_contents(file, size, contents) { not is_readable(contents) }
  }

  var buffer = List.filled(min(size, piece_size), u8(0))
  var parser = Parser(), at: Size = 0
  while at < size {
    invariant every contents: List<u8> {
      if is_contents(file, size, contents) { parser.text() == contents[..at] }
    }

    end = min(buffer.size, size - at)
    if file.read_at(at, edit buffer[..end]) < end { fail file.error(:busy) }
    spec text = parser.text() + buffer[..end]

    prove every contents: List<u8> {
      if is_contents(file, size, contents) and line_model.has_bad_line(text) {
        not is_readable(contents)
      }
    } by {
      line_model.bad_line_stays(text, contents[at + end..])
    }

    parser.add(buffer[..end])
    at += end
  }

  parser.finish()
}
