import random
import system { FakeDisk }
import ./checks { expect_plain_summary }
import ./timings { Timing }

with Fs, Disk, FileInfo, FileControl = FakeDisk.new()

fn file_of(text: [u8]) -> io.File {
  io.save("run", text, durable: false)
  io.open("run")
}

// Streams the text, as a file whose size was `size` when it was opened.
fn streamed_as(text: [u8], size: Size) -> Run? { summarize(file_of(text), size) }

fn streamed(text: [u8]) -> Run? { streamed_as(text, text.size) }

fn by_usual_attempt(text: [u8]) -> Run? { sieve_file(file_of(text), text.size, usual) }

// A run with warm-up and spikes, that's long enough to stream.
fn long_run(level: Timing, spread: Timing) -> List<Timing> {
  var rng = random.new(u64(level))
  List.filled_by(min_file_size / ("{level}".size + 1) + 777, at => {
    timing = (level + rng.below(spread)) * if at < 1000 { 3 } else { 1 }
    if rng.chance(0.002) { timing * (1 << rng.below(20)) } else { timing }
  })
}

fn text_of(timings: [Timing], separator: Str = "\n") -> Text {
  timings.map(timing => "{timing}").join(separator)
}

test "a long run is streamed, and gets the summary of the whole" {
  (level, spread) = each((7, 1), (36, 9), (9000, 1100), (3_000_000, 300_000), (90_000_000, 500))
  timings = long_run(level, spread)
  text = text_of(timings) + each("", "\n")
  expect streamed(text) == Run.of(timings)
  expect by_usual_attempt(text) == Run.of(timings)
}

test "a run of any level and shape gets the plain version's summary, or none" (seed: u64) {
  set_time_limit(120s)
  var rng = random.new(seed)
  level = rng.between(1, 10.pow(rng.between(1, 8)))
  spread = 1 + level / (1 << rng.below(12))
  size = rng.between(26_000, 30_000)
  (warm_up, drift, spike_one_in) = (rng.below(size / 2), rng.below(2), 1 << rng.between(5, 12))
  timings: List<Timing> = List.filled_by(size, at => {
    timing = (level + rng.below(spread) + drift * spread * at / size)
      * if at < warm_up { 3 } else { 1 }
    if rng.below(spike_one_in) == 0 { rng.below(1 << rng.below(40)) } else { timing }
  })

  // Comments make the file long enough, so that the plain version's cost stays small.
  text = timings.chunks(40).map(lines => "{text_of(lines)}\n{"#".repeat(320)}\n").join("")
  run = streamed(text) else return
  expect run.caps.high - run.caps.low < 1 << 27
  expect_plain_summary(run, timings)
}

test "a run with timings beyond 32 bits is streamed, and they count in full" {
  var timings = long_run(each(1_000_000, 999_990), 20)

  // They're in the warm-up, on both sides of the uncapped mean's start, and in the short last
  // block.
  middle = timings.size / block_size / 2 * block_size
  large = each((1 << 32) - 3, 10.pow(15), Int.max_value() - 9)
  timings[..3000].fill(large + 9)
  for extra, at in [middle - 1, middle, middle + 1, middle + 999, timings.size - 1] {
    timings[at] = large + extra
  }

  expect streamed(text_of(timings, each("\n", "\r\n"))) == Run.of(timings)
}

test "a run with comments and white space is streamed too" {
  timings = long_run(1_000_000, 50_000)
  expect streamed(text_of(timings, each("\r\n", "\n\n # 5\n\t"))) == Run.of(timings)
}

test "a stall that misleads the sample only costs a second pass" {
  var timings = long_run(1_000_000, 50_000)
  for edit timing in timings[timings.size - 100..] { timing *= 3 }
  expect by_usual_attempt(text_of(timings)) is none
  expect streamed(text_of(timings)) == Run.of(timings)
}

test "a first half with much longer or shorter lines only costs a second pass" {
  (level, steady_level) = each((10, 1_000_000), (9_000_000, 10_000))
  steady = long_run(steady_level, 500)
  timings: List<Timing> = List.filled_by(steady.size * 4 / 5, at => level + at % 7) + steady
  expect by_usual_attempt(text_of(timings)) is none
  expect streamed(text_of(timings)) == Run.of(timings)
}

test "a file with a bad line, or a line that's longer than a piece, has to be read whole" {
  timings = long_run(1_000_000, 50_000)
  at = each(0, 100, timings.size * 3 / 4, timings.size)
  line = each("1.5", "12\u{0}", "9223372036854775808", "#".repeat(piece_size))
  expect streamed("{text_of(timings[..at])}\n{line}\n{text_of(timings[at..])}") is none
}

test "a file that's short, or has huge timings or none, has to be read whole" {
  expect streamed("12\n".repeat(30_000)) is none
  expect streamed("100000000\n".repeat(30_000)) is none
  expect streamed(each("\n", "# 1\n", "7").repeat(min_file_size)) is none
}

test "a file that shrinks isn't taken as a shorter run, and one that grows ends where it did" {
  timings = long_run(1_000_000, 50_000)
  text = text_of(timings)
  expect streamed_as(text, text.size + 1) is none
  expect streamed_as(text + "0\n5\n", text.size) == Run.of(timings)
}
