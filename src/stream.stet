// Summarizes a long run in one pass over its file, without holding its timings.
import io
import ./batches { Reader }
import ./caps { Caps }
import ./line_model { timings_in }
import ./lines { are_lines }
import ./model
import ./narrowing { Batch, batch_size }
import ./ranks
import ./runs { Run }
import ./sieve { Core, Range, Sieve, block_size, core_limit }
import ./tally
import ./timings { Problem }

// A shorter file may have too few timings for a sieve, and takes little memory to read whole.
const min_file_size = 256 * 1024
const piece_size = 128 * 1024

// The sample is many short pieces, since a machine is often busy for a stretch of a run.
const sample_pieces = 32
const sample_piece_size = 512

// How much of the sample the core leaves out at each end, and where in the file the strict blocks
// begin, since the first half of the timings may take less than half of the bytes.
data Attempt { tail_percent: Int, strict_percent: Int }

// The usual tails are enough above 1% that chance seldom takes the core past a percentile. A stall
// or a long warm-up still can, and then the cautious attempt holds about a third of the run.
const usual = Attempt { tail_percent: 2, strict_percent: 45 }
const cautious = Attempt { tail_percent: 20, strict_percent: 25 }

// Returns what `Run.of` would for the timings in a file of `size` bytes, or none if the file has to
// be read whole: it's short, it has a bad line, or its sample doesn't give a core that works.
pub fn summarize(file: io.File, size: Size) -> Run? {
  claim never uses files except [files.read]
  claim every contents: List<u8> {
    if succeeds
        and result is some(run)
        and io.holds(file.name, contents)
        and contents.size == size {
      model.is_summary_of_file(run, contents)
    }
  }

  if size < min_file_size { return none }

  sieve_file(file, size, usual) else sieve_file(file, size, cautious)
}

fn sieve_file(file: io.File, size: Size, attempt: Attempt) -> Run? {
  claim every contents: List<u8> {
    if succeeds
        and result is some(run)
        and io.holds(file.name, contents)
        and contents.size == size {
      model.is_summary_of_file(run, contents)
    }
  }

  var sieve = try sieve_for(try take_sample(file, size), attempt, size)
  var buffer = List.filled(piece_size + batches.padding, u8(0))
  var reader = Reader(), at: Size = 0
  spec var text: [u8] = []
  while at < size {
    invariant at <= size + 1 and buffer.size == piece_size + batches.padding
    invariant are_lines(text) and reader.batch.written == timings_in(text)
    invariant every contents: List<u8> {
      if io.holds(file.name, contents) and contents.size == size {
        text == (contents + ['\n'])[..at]
      }
    }

    if at + piece_size > size / 100 * attempt.strict_percent {
      sieve.begin_strict_blocks()
    } else {
      reader.batch.forget_dropped()  // The uncapped mean only needs those of strict blocks.
    }

    // A line that's cut off is read again, at the start of the next piece.
    end = min(piece_size, size - at)
    if file.read_at(at, edit buffer[..end]) < end { return none }
    spec piece = buffer[..end] + if at + end == size { ['\n'] } else { [] }

    padded_size = end + batches.padding
    used = try pour_piece(edit buffer[..padded_size], at + end == size, edit reader, edit sieve)
    proof lines.lines_go_on(text, piece[..used])
    spec text = text + piece[..used]
    at += used
  }

  pour_blocks(reader.batch.size / block_size, edit reader.batch, edit sieve)
  proof lines.reading_ends_a_line(text)
  prove every contents: List<u8> {
    if io.holds(file.name, contents) and contents.size == size {
      line_model.is_readable(contents) and timings_in(contents) == timings_in(text)
    }
  } by {
    line_model.last_newline_is_optional(contents)
  }

  sieve.finish(reader.batch)
}

// Pads a piece of the file, and pours it. Returns none if it has a bad line, or no whole one.
fn pour_piece(edit padded: [u8], is_last: Bool, edit reader: Reader, edit sieve: Sieve) -> Size? {
  require padded.size >= batches.padding
  proved require sieve.seen == reader.batch.dropped

  spec piece = (old padded)[..old padded.size - batches.padding] + if is_last { ['\n'] } else { [] }
  claim if result is some(used) {
    0 < used <= piece.size and has_poured(piece[..used], old reader.batch, reader.batch, sieve)
  }

  end = padded.size - batches.padding
  padded[end..].fill(0)
  if is_last { padded[end] = '\n' }  // The last line needs no newline.

  used = pour(padded, edit reader, edit sieve) catch Problem(_) { return none }
  if used == 0 { return none }

  proof lines.reading_ends_a_line(padded[..used])
  used
}

// Reads the text's whole lines, and returns how many bytes they took. Each full batch goes to the
// sieve, and the reader keeps what's left over.
fn pour(text: [u8], edit reader: Reader, edit sieve: Sieve) -> Size {
  proved require sieve.seen == reader.batch.dropped

  claim if succeeds {
    result <= text.size
      and has_poured(text[..result], old reader.batch, reader.batch, sieve)
      and not text[result..].has('\n')
  }

  var used: Size = 0
  loop {
    // Each timing so far is either in the sieve or still in the batch.
    invariant used <= text.size and has_poured(text[..used], old reader.batch, reader.batch, sieve)

    size = reader.read(text[used..])
    proof lines.lines_join(text, 0, used, used + size)
    used += size
    if reader.batch.size < batch_size { return used }

    pour_blocks(batch_size / block_size, edit reader.batch, edit sieve)
  }
}

// The batch has been given the timings of these lines, and the sieve has all that it has dropped.
spec fn has_poured(text: [u8], before: Batch, after: Batch, sieve: Sieve) -> Bool {
  are_lines(text) and after.has_gained(before, timings_in(text)) and sieve.seen == after.dropped
}

fn pour_blocks(count: Size, edit batch: Batch, edit sieve: Sieve) {
  proved require sieve.seen == batch.dropped

  claim sieve.seen == batch.dropped and batch.has_gained(old batch, [])

  sieve.add_blocks(batch.timings()[..count * block_size])
  batch.drop_first(count * block_size)
}

// Reads timings from places that are spread evenly over the second half of the file.
fn take_sample(file: io.File, size: Size) -> List<u32>? {
  var buffer = [u8(0); sample_piece_size + batches.padding]
  var found = List<u32>(), reader = Reader()
  found.reserve(sample_pieces * sample_piece_size / 2)
  for piece in 0..sample_pieces {
    at = size / 2 + (size / 2 - sample_piece_size) / (sample_pieces - 1) * piece
    if file.read_at(at, edit buffer[..sample_piece_size]) < sample_piece_size { return none }

    (_, some(text)) = buffer.cut('\n') else continue
    _ = reader.read(text) catch Problem(_) { return none }
    found.extend(reader.batch.timings())
    reader.batch.drop_first(reader.batch.size)
  }

  found
}

// Returns none if the timings are too large for a sieve, or too far apart.
fn sieve_for(sample: [u32], attempt: Attempt, file_size: Size) -> Sieve? {
  claim if result is some(sieve) { sieve.seen == [] }

  // If the 99th percentile is beyond any core, the caps are most likely too far apart.
  if sample.is_empty() or ranks.count_above(sample, core_limit) > sample.size / 100 { return none }

  rank = sample.size * attempt.tail_percent / 100
  (guess, reach) = (sample[0], sample[0] / 2)
  low = ranks.nth(sample, rank, guess, reach)
  high = ranks.nth(sample, sample.size - 1 - rank, guess, reach)
  if tally.step_bits(Caps.widening(low, high)) > 0 { return none }

  // Counting ties takes time, so it's only done if they leave too little beyond the core.
  beyond = min(ranks.count_below(sample, low), ranks.count_above(sample, high))
  var sieve = Sieve(try Core.of(Range { low, high }), has_ties: beyond < rank - rank / 8)

  // The sample leaves out the lines that are cut off, so this estimate is a little low.
  expected_count = file_size / (sample_pieces * sample_piece_size) * sample.size
  sieve.reserve(expected_count + expected_count / 16)
  sieve
}
