import random
import ./timings { Problem }

// Gives a reader the text in pieces, as a stream does, and returns all that it read, and the
// large timings.
fn read_all(text: [u8], piece_size: Size) -> (List<u32>, List<Timing>) {
  var reader = Reader(), found = List<u32>(), at: Size = 0
  while at < text.size {
    piece = text[at..].first_items(piece_size).list() + List.filled(padding, u8(0))
    at += reader.read(piece)
    if reader.found().size >= batch_size {
      found.extend(reader.found()[..batch_size])
      reader.drop_first(batch_size)
    }
  }

  found.extend(reader.found())
  (found, reader.large)
}

// A text whose lines mostly have one of a few lengths, and the timings that it holds.
fn any_text(edit rng: random.Rng, line_count: Size) -> (Text, List<Timing>) {
  shortest = rng.between(1, 9)
  longest = shortest + rng.below(2) * rng.below(4)
  odd_one_in = 1 << rng.between(1, 12)
  var text = "", expected = List<Timing>()
  for _ in 0..line_count {
    is_odd = rng.below(odd_one_in) == 0
    digits = if is_odd { rng.between(1, 18) } else { rng.between(shortest, longest) }
    timing = rng.below(10.pow(digits))
    match if is_odd { rng.below(10) } else { -1 } {
      0 => text.add("\n{timing}\n")
      1 => text.add("#12\n{timing}\n")
      2 => text.add("{timing}\r\n")
      3 => text.add(" {timing}\n")
      4 => text.add("{timing.zero_pad(70)}\n")
      else => text.add("{timing.zero_pad(digits)}\n")
    }

    expected.push(timing)
  }

  (text, expected)
}

test "a text reads back the same, wherever it's cut" (seed: u64) {
  var rng = random.new(seed)
  (text, expected) = any_text(edit rng, rng.below(1 << rng.between(4, 13)))
  (found, large) = read_all(text, 80 + rng.below(1 << rng.between(4, 16)))
  expect found == expected.map(timing => u32(min(timing, (1 << 32) - 1)))
  expect large == expected.filter(timing => timing >= (1 << 32) - 1)
}

test "only large timings that were dropped are forgotten" {
  var reader = Reader()
  _ = reader.read("5000000000\n4294967294\n4294967295\n4294967296\n")
  reader.drop_first(2)
  expect reader.large == [5_000_000_000, 4_294_967_295, 4_294_967_296]
  reader.forget_dropped()
  expect reader.large == [4_294_967_295, 4_294_967_296]
}

test "lines of one digit don't overrun a batch" (extra: u8) {
  count = 2 * batch_size + Int(extra)
  expect read_all("1\n".repeat(extra) + "#\n" + "1\n".repeat(2 * batch_size), 1 << 16).0
    == List.filled(count, u32(1))
}

test "a stray byte is never read as part of a number" (seed: u64, stray: u8) {
  if stray.is_digit() or stray.is_space() or stray == '#' { return }
  var rng = random.new(seed)
  (text, _) = any_text(edit rng, 200)
  var bytes = text.replace("#", "").into_bytes()
  bytes[rng.below(bytes.size - 1)] = stray
  expect read_all(bytes, 1 << 16) fails Problem.not_a_timing
}
