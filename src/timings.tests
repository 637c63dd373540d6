import random
import ./texts { any_text }

fn parse(text: [u8], piece_size: Size = 4096) -> List<Timing> {
  var parser = Parser()
  for piece in text.chunks(piece_size) { parser.add(piece) }
  parser.finish()
}

test "it reads a timing from each line, and skips comments and blank lines" {
  expect parse("") == []
  expect parse("12\n0\n007") == [12, 0, 7]
  expect parse("# nanoseconds\r\n 12\t\r\n\r\n13\r\n") == [12, 13]
  expect parse("9223372036854775807\n") == [Int.max_value()]
}

test "it names the first line that isn't a timing" {
  bad = each("-1", "+1", "1.5", "1e3", "1 2", "1,000", "12ns", "1/", "1:", "\u{0}", "½")
  expect parse("1\n\n# note\n{bad}\nx\n") fails BadLine { number: 4, problem: :not_a_timing }
  expect parse("9223372036854775808") fails BadLine { number: 1, problem: :too_large }
}

test "a file reads back the same, wherever it's cut" (seed: u64, line_count: u8) {
  var rng = random.new(seed)
  (text, timings) = any_text(edit rng, :many, line_count)
  for piece_size in [1, rng.between(2, 300), 4096] { expect parse(text, piece_size) == timings }
}

test "a stray byte anywhere in a number is reported on its line" (seed: u64, stray: u8) {
  if stray.is_digit() or stray.is_space() or stray == '#' { return }
  var rng = random.new(seed)
  (before, _) = any_text(edit rng, :many, rng.below(50))
  (after, _) = any_text(edit rng, :many, 50)
  var line = List.filled(rng.between(1, 18), u8('7'))
  line[rng.below(line.size)] = stray

  failure = BadLine { number: before.count("\n") + 1, problem: :not_a_timing }
  _ = parse(concat([before, line, "\n", after])) catch found {
    expect found == failure
    return
  }

  panic("the stray byte was accepted")
}

test "the fast path reads ordinary lines itself" {
  digits = "9876543210987654"[..each(1..=16)]
  text = "{digits}\n".repeat(500)
  var timings = List<Timing>()
  size = read_bare_numbers(text, edit timings)
  expect size > text.size - 100 and size == timings.size * (digits.size + 1)
  expect timings.all(timing => "{timing}" == digits)
}
