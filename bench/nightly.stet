// nightly DIR
//
// Writes the load that the command is tuned on, 2 GB in all, to DIR/old and DIR/new.
import cores
import io
import random

const benchmark_count = 20
const runs_per_build = 10
const timings_per_run = 1_000_000

// A run starts three times as slow, and settles within its first few percent. It has about 5% of
// noise, skewed to the slow side, and a spike of 5 to 100 times in one timing of 500.
fn run_text(edit rng: random.Rng, level: F64) -> Text {
  settling = 4000.0 + 6000.0 * rng.float()
  var text = ""
  for at in 0..timings_per_run {
    warm_up = 1.0 + 2.0 * (-F64(at) / settling).exp()
    noise = 0.9 + 0.1 * (0.45 * rng.normal()).exp()
    spike = if rng.chance(0.002) { 5.0 + 95.0 * rng.float() } else { 1.0 }
    text.add("{(level * warm_up * noise * spike).to_fixed(0)}\n")
  }

  text
}

fn main() -> u8 {
  [folder] = Env.args() else return io.report(2, "usage: nightly DIR")
  _ = cores.map(List.filled_by(2 * benchmark_count, job => job), job => {
    (is_new, benchmark) = (job % 2 == 1, job / 2)
    var rng = random.new(u64(job))

    // The levels go from 40 to 3 million, and every fifth benchmark has become 5% slower.
    slowdown = if is_new and benchmark % 5 == 0 { 1.05 } else { 1.0 }
    level = 40.0 * 75_000.0.pow(F64(benchmark) / F64(benchmark_count - 1)) * slowdown

    runs: Path = "{folder}/{if is_new { "new" } else { "old" }}/b{benchmark.zero_pad(2)}"
    io.make_folders(runs)
    for run in 0..runs_per_build {
      run_level = level * (1.0 + 0.005 * rng.normal())
      io.save("{runs}/{run}", run_text(edit rng, run_level), durable: false)
    }
  })

  0
}
