// Turns text into batches of timings for a sieve, which are small enough to stay in the cache.
import ./line_model
import ./lines { Cursor, has_read }
import ./timings { Timing }

pub const batch_size = 2048

// How many zeros to put after a text, so that vector loads can reach its last lines.
pub const padding = lines.text_margin

// How much text is read a line at a time before vectors get another try. That may go past the end
// of a batch, by a timing for every two bytes.
const step_size = 1024

pub type Reader {
  timings: List<u32> = List.filled(batch_size + step_size / 2, 0),
  count: Size = 0,
  pub readonly large: List<Timing> = [],  // The latest large timings, even if they were dropped.
  bare: List<Timing> = [],                // Scratch space for `read_step`.
}
  claim @count <= @timings.size

pub fn Reader.new() -> Reader {
  claim result.found() == [] and result.large == []

  Reader {}
}

// The timings that it has read, and that haven't been dropped.
pub fn Reader.found(self) -> [u32] { @timings[..@count] }

pub fn Reader.drop_first(edit self, count: Size) {
  require count <= @found().size

  claim @found() == (old self).found()[count..] and @large == old @large

  @count -= count
  @timings.copy_items(count, 0, @count)
}

// Frees large timings that were dropped. It keeps at least those of `found`.
pub fn Reader.forget_dropped(edit self) {
  claim @found() == (old self).found() and @large == (old @large).last_items(@large.size)

  @large.remove_range(0, max(@large.size - @count, 0))
}

// Reads the text's whole lines, and returns how many bytes they took. It stops early once it has
// found a batch.
pub fn Reader.read(edit self, text: [u8]) -> Size {
  spec earlier = (old self).found()
  claim if fails { line_model.has_bad_line(text) }
  claim if succeeds {
    result <= text.size
      and earlier.is_prefix_of(@found())
      and (old @large).is_prefix_of(@large)
      and has_read(text[..result], @found()[earlier.size..], @large[old @large.size..])
      and (@found().size >= batch_size or not text[result..].has('\n'))
  }

  start = Cursor { at: 0, count: @count }
  var cursor = start, next_try: Size = 0
  while cursor.count < batch_size {
    // Every line before the cursor has given its timing, once.
    invariant cursor.follows(start, text, old @timings, @timings, old @large, @large)
    decreases text.size - cursor.at

    if cursor.at >= next_try {
      spec (between, large_between) = (@timings, @large)
      from = cursor
      cursor = read_some(text, edit @timings, edit @large, from, edit @bare)
      proof lines.cursors_follow(
        text,
        start,
        from,
        cursor,
        old @timings,
        between,
        @timings,
        old @large,
        large_between,
        @large,
      )

      // Where most lines have a comment or white space, trying vectors on each would be wasted.
      if cursor.at < from.at + 32 { next_try = cursor.at + step_size }
      if cursor.count >= batch_size { break }
    }

    size = text[cursor.at..].find('\n') else break
    spec (before, large_before, line_start) = (@timings, @large, cursor)
    proof if not line_model.is_valid(text[cursor.at..cursor.at + size]) {
      lines.bad_line_follows(
        text,
        cursor.at,
        cursor.at + size,
        @timings[start.count..cursor.count],
        @large[old @large.size..],
      )
    }

    cursor = read_line(text, edit @timings, edit @large, cursor, size)
    proof lines.cursors_follow(
      text,
      start,
      line_start,
      cursor,
      old @timings,
      before,
      @timings,
      old @large,
      large_before,
      @large,
    )
  }

  @count = cursor.count
  cursor.at
}

// Each way of reading is slower than the one before it, and takes over where that one gives up.
fn read_some(
  text: [u8],
  edit out: [u32],
  edit large: List<Timing>,
  from: Cursor,
  edit bare: List<Timing>,
) -> Cursor {
  proved require from.at <= text.size and from.count < batch_size
  proved require from.at == 0 or text[from.at - 1] == '\n'

  claim result.follows(from, text, old out, out, old large, large)

  cursor = lines.read(text, edit out[..batch_size + lines.room_margin], edit large, from)
  if cursor.count >= batch_size { return cursor }

  spec (between, large_between) = (out, large)
  end = read_step(text, edit out, edit large, cursor, edit bare)
  proof lines.cursors_follow(
    text,
    from,
    cursor,
    end,
    old out,
    between,
    out,
    old large,
    large_between,
    large,
  )
  end
}

// Reads up to a step of the text, a line at a time, for as long as its lines are bare numbers.
simd fn read_step(
  text: [u8],
  edit out: [u32],
  edit large: List<Timing>,
  from: Cursor,
  edit bare: List<Timing>,
) -> Cursor {
  claim result.follows(from, text, old out, out, old large, large)

  bare.clear()
  step = text[from.at..].first_items(step_size)
  size = timings.read_bare_numbers(step, edit bare)
  edit room = out[from.count..from.count + bare.size]
  for at, timing in bare {
    invariant large == old large + lines.large_among(bare[..at])

    room[at] = lines.narrow(timing, edit large)
  }

  Cursor { at: from.at + size, count: from.count + bare.size }
}

inline fn read_line(
  text: [u8],
  edit out: [u32],
  edit large: List<Timing>,
  from: Cursor,
  size: Size,
) -> Cursor {
  proved require from.at + size < text.size and from.count <= out.size
  proved require text[from.at + size] == '\n' and not text[from.at..from.at + size].has('\n')

  spec line = text[from.at..from.at + size]
  claim succeeds == line_model.is_valid(line)
  claim if succeeds {
    result.at > from.at and result.follows(from, text, old out, out, old large, large)
  }

  found = timings.parse_line(text[from.at..from.at + size])
  at = from.at + size + 1
  proof line_model.one_line(line)
  timing = found else return Cursor { at, count: from.count }
  out[from.count] = lines.narrow(timing, edit large)
  Cursor { at, count: from.count + 1 }
}
