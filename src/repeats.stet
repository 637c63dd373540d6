// Refuses two names for one file among a build's runs of a benchmark.
import io
import ./builds { BadInput, RunName, run_path }

// A link to a run, such as `latest`, would pass for a second run that agrees with it exactly, and
// so would a folder that's given twice. Equal contents are allowed, since a count of instructions
// can be the same each time.
pub fn refuse_repeats(runs: [RunName], folders: [Path], benchmark: Str) {
  claim if succeeds { are_separate_files(runs, folders, benchmark) }

  var run_by_file = Map<(Int, Int), RunName>()
  for at, run in runs {
    invariant every earlier in runs[..at] {
      any io.stat(its_path) returned some(seen) {
        is_path_of(its_path, folders, benchmark, earlier)
          and run_by_file.has((seen.device, seen.inode))
      }
    }

    path = run_path(folders[run.folder_at], benchmark, run.file)
    file = io.stat(path) else fail io.error(path, :missing)
    if run_by_file.get((file.device, file.inode)) is some(earlier) {
      earlier_path = run_path(folders[earlier.folder_at], benchmark, earlier.file)
      other = if earlier.folder_at == run.folder_at { earlier.file } else { earlier_path.display() }
      fail BadInput { message: "{path.display()}: it's the same file as the run {other}" }
    }

    run_by_file[(file.device, file.inode)] = run
  }
}

// The system has said of each two of these runs that they're different files.
pub spec fn are_separate_files(runs: [RunName], folders: [Path], benchmark: Str) -> Bool {
  every at, run in runs {
    every earlier in runs[..at] {
      any io.stat(path) returned some(file) {
        is_path_of(path, folders, benchmark, run) and any io.stat(other_path) returned some(other) {
          is_path_of(other_path, folders, benchmark, earlier) and not file.is_same_file(other)
        }
      }
    }
  }
}

spec fn is_path_of(path: Path, folders: [Path], benchmark: Str, run: RunName) -> Bool {
  run.folder_at < folders.size and path == run_path(folders[run.folder_at], benchmark, run.file)
}
