// Made-up contents of a run's file, for the tests of both readers.
import random
import ./timings { Timing }

// How many digits a text's usual lines have: a few lengths that mostly suit vectors, or every
// length up to some limit.
pub type Lengths = few | many

// A text with some irregular lines among its usual ones, and the timings that it holds.
pub fn any_text(edit rng: random.Rng, lengths: Lengths, line_count: Size) -> (Text, List<Timing>) {
  (shortest, longest, irregular_one_in) = match lengths {
    :few => {
      digits = rng.between(1, 9)
      (digits, digits + rng.below(2) * rng.below(4), 1 << rng.between(1, 12))
    }
    :many => (1, rng.between(1, 18), 8)
  }

  var text = "", timings = List<Timing>()
  for _ in 0..line_count {
    is_irregular = rng.below(irregular_one_in) == 0
    digits = if is_irregular { rng.between(1, 18) } else { rng.between(shortest, longest) }
    timing = rng.below(10.pow(digits))
    match if is_irregular { rng.below(12) } else { -1 } {
      0 => text.add("\n{timing}\n")
      1 => text.add("#12\n{timing}\n")
      2 => text.add("\n# 12\n{timing}\n")
      3 => text.add("{timing}\r\n")
      4 => text.add(" {timing}\n")
      5 => text.add(" {timing}\r\n")
      6 => text.add("{timing.zero_pad(70)}\n")
      else => text.add("{timing.zero_pad(digits)}\n")
    }

    timings.push(timing)
  }

  (text, timings)
}
