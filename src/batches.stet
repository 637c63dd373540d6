// Turns text into batches of timings for a sieve, which are small enough to stay in the cache.
import ./timings { Timing }

pub const batch_size = 2048

// How many zeros to put after a text, so that vector loads can reach its last lines.
pub const padding = 128

// The most text to read in one step, and so how far past a batch's end a step may go.
const step_size = 1024

pub type Reader { timings: List<u32> = List.filled(batch_size + step_size / 2, 0), count: Size = 0 }

pub fn Reader.new() -> Reader { Reader {} }

// Reads the text's whole lines, and returns how many bytes they took. It calls `add` each time that
// it has filled a batch, and keeps the rest for later.
pub fn Reader.read(edit self, text: [u8], add: fn([u32])) -> Size {
  var at: Size = 0
  loop {
    (bytes, lines) = read_bare_numbers(text[at..].first_items(step_size), edit @timings[@count..])
    at += bytes
    @count += lines
    if @count >= batch_size {
      add(@timings[..batch_size])
      @count -= batch_size
      @timings.copy_items(batch_size, 0, @count)
    }

    size = text[at..].find('\n') else return at
    if timings.parse_line(text[at..at + size]) is some(timing) { @push(timing) }
    at += size + 1
  }
}

// The timings that haven't been in a batch.
pub fn Reader.rest(self) -> [u32] { @timings[..@count] }

fn Reader.push(edit self, timing: Timing) {
  @timings[@count] = narrow(timing)
  @count += 1
}

// A sieve caps a timing that doesn't fit just as it does the largest that fits.
inline fn narrow(timing: Timing) -> u32 { u32.of(timing) else u32.max_value() }

// Returns how many bytes and lines it read.
simd fn read_bare_numbers(text: [u8], edit out: [u32]) -> (Size, Size) {
  var count: Size = 0
  size = timings.each_bare_number(text, timing => {
    out[count] = narrow(timing)
    count += 1
  })

  (size, count)
}
