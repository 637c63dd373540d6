// Returns the timings that a reader finds by itself, and the text that it leaves.
fn read_with(text: Str, reader: fn([u8], edit [u32], Cursor) -> Cursor) -> (List<u32>, Text) {
  padded = text.bytes.list() + List.filled(text_margin, u8(0))
  var out = List.filled(text.size + room_margin, u32(0))
  end = reader(padded, edit out, Cursor { at: 0, count: 0 })
  (out[..end.count].list(), text[end.at..])
}

fn timings_in(text: Str) -> List<u32> {
  text.lines().map(line => u32(line.to_int() else panic("the test's lines are numbers")))
}

test "lines of one length are all read with vectors, along with rare spikes" {
  line = "98765432"[..each(1..=8)] + "\n"
  spike = "123456789"[..each(1..=9)] + "\n"
  text = (line.repeat(101) + spike).repeat(10) + line
  expect read_with(text, read_uniform) == (timings_in(text), "")
}

test "the uniform reader soon gives up on lines of two lengths" {
  (found, _) = read_with("99\n100\n".repeat(500), read_uniform)
  expect found.size < 20
}

test "no other byte passes for a digit or a newline" {
  line = "98765432"[..each(2, 4, 7, 8)] + "\n"
  for stray in 0..256 {
    for at in 3 * line.size..4 * line.size {
      var text = line.repeat(40).into_bytes(), out = List.filled(80, u32(0))
      text[at] = u8(stray)
      if text[at].is_digit() or text[at] == '\n' { continue }
      expect read_uniform(text + text, edit out, Cursor { at: 0, count: 0 }).count == 3
    }
  }
}
