// Turns text into batches of timings for a sieve, which are small enough to stay in the cache.
import ./lines { Cursor }
import ./timings { Timing }

pub const batch_size = 2048

// How many zeros to put after a text, so that vector loads can reach its last lines.
pub const padding = lines.text_margin

// How much text is read a line at a time before vectors get another try. That may go past the end
// of a batch, by a timing for every two bytes.
const step_size = 1024

pub type Reader {
  timings: List<u32> = List.filled(batch_size + step_size / 2, 0),
  count: Size = 0,
  bare: List<Timing> = [],  // Scratch space for `read_bare_numbers`.
}

pub fn Reader.new() -> Reader { Reader {} }

// Reads the text's whole lines, and returns how many bytes they took. It calls `add` each time that
// it has filled a batch, and keeps the rest for later.
pub fn Reader.read(edit self, text: [u8], add: fn([u32])) -> Size {
  var cursor = Cursor { at: 0, count: @count }, next_try: Size = 0
  while cursor.at < text.size {
    if cursor.at >= next_try {
      start = cursor.at
      cursor = @read_some(text, cursor)

      // Where most lines have a comment or white space, trying vectors on each would be wasted.
      if cursor.at < start + 32 { next_try = cursor.at + step_size }
    }

    if cursor.count >= batch_size {
      add(@timings[..batch_size])
      cursor.count -= batch_size
      @timings.copy_items(batch_size, 0, cursor.count)
    }

    size = text[cursor.at..].find('\n') else break
    if timings.parse_line(text[cursor.at..cursor.at + size]) is some(timing) {
      @timings[cursor.count] = lines.narrow(timing)
      cursor.count += 1
    }

    cursor.at += size + 1
  }

  @count = cursor.count
  cursor.at
}

// The timings that haven't been in a batch.
pub fn Reader.rest(self) -> [u32] { @timings[..@count] }

// Each way of reading is slower than the one before it, and takes over where that one gives up.
fn Reader.read_some(edit self, text: [u8], from: Cursor) -> Cursor {
  cursor = lines.read(text, edit @timings[..batch_size + lines.room_margin], from)
  if cursor.count >= batch_size { return cursor }
  read_bare_numbers(text, edit @timings, cursor, edit @bare)
}

simd fn read_bare_numbers(
  text: [u8],
  edit out: [u32],
  from: Cursor,
  edit bare: List<Timing>,
) -> Cursor {
  bare.clear()
  size = timings.read_bare_numbers(text[from.at..].first_items(step_size), edit bare)
  edit room = out[from.count..from.count + bare.size]
  for at, timing in bare { room[at] = lines.narrow(timing) }
  Cursor { at: from.at + size, count: from.count + bare.size }
}
