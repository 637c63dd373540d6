// Returns the timings that a reader finds by itself, and the text that it leaves.
fn read_with(text: Str, reader: fn([u8], edit [u32], Cursor) -> Cursor) -> (List<u32>, Text) {
  padded = text.bytes.list() + List.filled(text_margin, u8(0))
  var out = List.filled(text.size + room_margin, u32(0))
  end = reader(padded, edit out, Cursor { at: 0, count: 0 })
  (out[..end.count].list(), text[end.at..])
}

fn numbers_in(text: Str) -> List<u32> {
  text.lines().map(line => narrow(line.to_int() else panic("the test's lines are numbers")))
}

test "lines of one length are all read with vectors, along with rare spikes" {
  digits = each(1..=8)
  line = "98765432"[..digits] + "\n"
  spike = "1234567890123456"[..each(1..=16)] + "\n"
  text = (line.repeat(101) + spike).repeat(10) + line
  found = read_with(text, (bytes, edit out, from) => read_uniform(bytes, edit out, from, digits))
  expect found == (numbers_in(text), "")
}

test "the uniform reader soon gives up on lines of two lengths" {
  text = "99\n100\n".repeat(500)
  (found, _) = read_with(text, (bytes, edit out, from) => read_uniform(bytes, edit out, from, 2))
  expect found.size < 20
}

test "lines of any two lengths are all read with vectors, along with rare spikes" {
  pair = "98765432"[..each(1..=8)] + "\n" + "10293847"[..each(1..=8)] + "\n"
  text = (pair.repeat(51) + "123456789\n").repeat(10) + pair
  expect read_with(text, read) == (numbers_in(text), "")
}

test "no other byte passes for a digit or a newline" {
  pair = each("12\n34\n", "12\n345\n", "1234567\n1234567\n", "1234567\n12345678\n")
  for stray in 0..256 {
    for at in 20 * pair.size..21 * pair.size {
      var text = pair.repeat(60).into_bytes(), out = List.filled(200, u32(0))
      text[at] = u8(stray)
      if text[at].is_digit() or text[at] == '\n' { continue }

      line_start = (text[..at].find_last('\n') else panic("it isn't the first line")) + 1
      expect read(text, edit out, Cursor { at: 0, count: 0 }).at == line_start
    }
  }
}
