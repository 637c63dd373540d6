// Made-up runs and expected results, for the tests of the whole command.
import server/scenarios { CommandResult, write_file }

// Writes a run for each level, and names them from 1. A timing depends on its run's level, and on
// its place in the run.
pub fn write_runs(folder: Str, levels: [Int], size: Size, timing_of: fn(Int, Int) -> Int) {
  for run, level in levels {
    timings = List.filled_by(size, at => "{timing_of(level, at)}\n")
    write_file("{folder}/{run + 1}", timings.join(""))
  }
}

// Each run has 8 timings, which all equal its level.
pub fn write_flat_runs(folder: Str, levels: [Int]) {
  write_runs(folder, levels, 8, (level, _) => level)
}

// Each run has 10 slow timings, and then 90 within 1 of its level, apart from one spike.
pub fn write_spiky_runs(folder: Str, levels: [Int]) {
  write_runs(folder, levels, 100, (level, at) => {
    if at < 10 { level * 3 } else if at == 70 { level * 50 } else { level - 1 + at % 3 }
  })
}

// The runs all have the same timings.
pub fn write_equal_runs(folder: Str, run_count: Size, size: Size, timing_at: fn(Int) -> Int) {
  write_runs(folder, List.filled(run_count, 0), size, (_, at) => timing_at(at))
}

// There are three runs, each 1 slower than the one before.
pub fn write_close_runs(folder: Str, size: Size, timing_at: fn(Int) -> Int) {
  write_runs(folder, [0, 1, 2], size, (extra, at) => timing_at(at) + extra)
}

// Of 40 timings, the first 60% are warm-up.
pub fn slow_to_warm(at: Int) -> Int {
  if at < 24 { 3000 } else { 1000 }
}

// One timing in 20 stalls, which the caps of a run of 40 hide.
pub fn stall_at(at: Int, stall: Int = 20_000) -> Int {
  if at % 20 == 9 { stall } else { 0 }
}

// One timing in 50 takes 20 times as long, which is too common to be capped.
pub fn slow_path(at: Int, level: Int) -> Int {
  if at % 50 == 49 { 20 * level } else { level }
}

// What a new build takes once it's warm, where the old one takes 1,000.
pub table Truth | level: Int {
  faster        | 800
  equivalent    | 1000
  slower        | 1200
}

// What the command gives for an error, after it has named these skipped paths.
pub fn refusal(message: Str, skipped: [Str] = []) -> CommandResult {
  notices = skipped.map(path => "slowdown: skipped {path}\n").join("")
  CommandResult { exit_code: 2, stderr: "{notices}slowdown: {message}\n" }
}
