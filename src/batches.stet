// Turns text into batches of timings for a sieve.
import ./line_model
import ./lines { has_read }
import ./narrowing { Batch, batch_size, spare_room }
import ./timings { Timing }

// How many zeros to put after a text, so that vector loads can reach its last lines.
pub const padding = lines.text_margin

// How much text is read a line at a time before vectors get another try. That may go past the end
// of a batch, by a timing for every two bytes.
const step_size = 2 * spare_room

pub type Reader {
  pub batch: Batch = Batch(),
  bare: List<Timing> = [],  // Scratch space for `read_step`.
}

pub fn Reader.new() -> Reader {
  claim result.batch.written == [] and result.batch.dropped == []

  Reader {}
}

// Reads the text's whole lines, and returns how many bytes they took. It stops early once the batch
// is full.
pub fn Reader.read(edit self, text: [u8]) -> Size {
  claim if fails { line_model.has_bad_line(text) }
  claim if succeeds {
    result <= text.size
      and has_read(text[..result], old @batch, @batch)
      and (@batch.size >= batch_size or not text[result..].has('\n'))
  }

  var at: Size = 0, next_try: Size = 0
  while @batch.size < batch_size {
    // Every line before `at` has given its timing, once.
    invariant at <= text.size and has_read(text[..at], old @batch, @batch)
    decreases text.size - at

    if at >= next_try {
      from = at
      at = read_some(text, from, edit @batch, edit @bare)
      proof lines.lines_join(text, 0, from, at)

      // Where most lines have a comment or white space, trying vectors on each would be wasted.
      if at < from + 32 { next_try = at + step_size }
      if @batch.size >= batch_size { break }
    }

    size = text[at..].find('\n') else break
    proof if not line_model.is_valid(text[at..at + size]) {
      lines.bad_line_follows(text, at, at + size)
    }

    read_line(text[at..at + size], edit @batch)
    proof lines.lines_join(text, 0, at, at + size + 1)
    at += size + 1
  }

  at
}

// Each way of reading is slower than the one before it, and takes over where that one gives up.
fn read_some(text: [u8], from: Size, edit batch: Batch, edit bare: List<Timing>) -> Size {
  proved require from <= text.size and (from == 0 or text[from - 1] == '\n')

  claim from <= result <= text.size and has_read(text[from..result], old batch, batch)

  at = lines.read(text, from, edit batch)
  if batch.size >= batch_size { return at }

  end = read_step(text, at, edit batch, edit bare)
  proof lines.lines_join(text, from, at, end)
  end
}

// Reads up to a step of the text, a line at a time, for as long as its lines are bare numbers.
simd fn read_step(text: [u8], from: Size, edit batch: Batch, edit bare: List<Timing>) -> Size {
  claim from <= result <= text.size and has_read(text[from..result], old batch, batch)

  bare.clear()
  size = timings.read_bare_numbers(text[from..].first_items(step_size), edit bare)
  batch.extend(bare)
  from + size
}

inline fn read_line(line: [u8], edit batch: Batch) {
  proved require not line.has('\n')

  claim succeeds == line_model.is_valid(line)
  claim if succeeds { has_read(line + ['\n'], old batch, batch) }

  found = timings.parse_line(line)
  proof line_model.one_line(line)
  if found is some(timing) { batch.push(timing) }
}
