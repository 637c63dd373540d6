import ./timings { Timing }

// Returns the timings that a reader finds by itself, the large ones, and the text that it leaves.
fn read_with(
  text: Str,
  reader: fn([u8], Size, edit Batch) -> Size,
) -> (List<u32>, List<Timing>, Text) {
  padded = text.bytes.list() + List.filled(text_margin, u8(0))
  var batch = Batch()
  end = reader(padded, 0, edit batch)
  (batch.timings().list(), batch.large, text[end..])
}

// What `read_with` returns if the reader takes all of the text.
fn all_of(text: Str) -> (List<u32>, List<Timing>, Text) {
  numbers: List<Timing> = text.lines().map(line => line.to_int() else panic("it's a number"))
  limit = (1 << 32) - 1
  (numbers.map(number => u32(min(number, limit))), numbers.filter(number => number >= limit), "")
}

test "lines of one length are all read with vectors, along with rare spikes" {
  digits = each(1..=8)
  line = "98765432"[..digits] + "\n"
  spike = "1234567890123456"[..each(1..=16)] + "\n"
  text = (line.repeat(101) + spike).repeat(10) + line
  found =
    read_with(text, (bytes, from, edit batch) => read_uniform(bytes, from, edit batch, digits))
  expect found == all_of(text)
}

test "the uniform reader soon gives up on lines of two lengths" {
  text = "99\n100\n".repeat(500)
  (found, _, _) =
    read_with(text, (bytes, from, edit batch) => read_uniform(bytes, from, edit batch, 2))
  expect found.size < 20
}

test "lines of any two lengths are all read with vectors, along with rare spikes" {
  pair = "98765432"[..each(1..=8)] + "\n" + "10293847"[..each(1..=8)] + "\n"
  text = (pair.repeat(51) + each("123456789\n", "12345678901\n")).repeat(10) + pair
  expect read_with(text, read) == all_of(text)
}

test "no other byte passes for a digit or a newline" {
  pair = each("12\n34\n", "12\n345\n", "1234567\n1234567\n", "1234567\n12345678\n")
  for stray in 0..256 {
    for at in 20 * pair.size..21 * pair.size {
      var text = pair.repeat(60).into_bytes()
      text[at] = u8(stray)
      if text[at].is_digit() or text[at] == '\n' { continue }

      line_start = (text[..at].find_last('\n') else panic("it isn't the first line")) + 1
      var batch = Batch()
      expect read(text, 0, edit batch) == line_start
    }
  }
}
