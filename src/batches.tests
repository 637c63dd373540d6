import random
import ./texts { any_text }
import ./timings { Problem }

// Gives a reader the text in pieces, as a stream does, and returns all that it read, and the
// large timings.
fn read_all(text: [u8], piece_size: Size) -> (List<u32>, List<Timing>) {
  var reader = Reader(), found = List<u32>(), at: Size = 0
  while at < text.size {
    piece = text[at..].first_items(piece_size).list() + List.filled(padding, u8(0))
    at += reader.read(piece)
    if reader.batch.size >= batch_size {
      found.extend(reader.batch.timings()[..batch_size])
      reader.batch.drop_first(batch_size)
    }
  }

  found.extend(reader.batch.timings())
  (found, reader.batch.large)
}

test "a text reads back the same, wherever it's cut" (seed: u64) {
  var rng = random.new(seed)
  (text, expected) = any_text(edit rng, :few, rng.below(1 << rng.between(4, 13)))
  (found, large) = read_all(text, 80 + rng.below(1 << rng.between(4, 16)))
  expect found == expected.map(timing => u32(min(timing, (1 << 32) - 1)))
  expect large == expected.filter(timing => timing >= (1 << 32) - 1)
}

test "lines of one digit don't overrun a batch" (extra: u8) {
  count = 2 * batch_size + Int(extra)
  expect read_all("1\n".repeat(extra) + "#\n" + "1\n".repeat(2 * batch_size), 1 << 16).0
    == List.filled(count, u32(1))
}

test "a stray byte is never read as part of a number" (seed: u64, stray: u8) {
  if stray.is_digit() or stray.is_space() or stray == '#' { return }
  var rng = random.new(seed)
  (text, _) = any_text(edit rng, :few, 200)
  var bytes = text.replace("#", "").into_bytes()
  bytes[rng.below(bytes.size - 1)] = stray
  expect read_all(bytes, 1 << 16) fails Problem.not_a_timing
}
