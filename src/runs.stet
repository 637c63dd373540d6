// Reduces the timings of one run to a summary.
import ./caps { Caps }
import ./model
import ./tally { Tally, max_block_size }
import ./timings { Timing }

// The mean and the variance are of the timings after warm-up, with extreme ones capped.
pub data Run {
  warm_up: Size,
  capped: Size,
  ordinary: Size,
  caps: Caps,
  mean: F64,
  variance: F64,
  late_mean: F64,      // Of the capped timings after three quarters of the full blocks.
  uncapped_mean: F64,  // Of the timings as written, after half of the full blocks.
  ordinary_mean: F64,  // Of just the ordinary timings. There are some, since they set the caps.
}

pub fn Run.of(timings: [Timing]) -> Run {
  require not timings.is_empty()

  // Every timing is counted once: as warm-up, or else as capped if it's outside the caps, or else
  // as ordinary.
  claim result.warm_up + result.capped + result.ordinary == timings.size
  claim result.warm_up <= timings.size / 2
  claim result.capped == model.count_outside(timings[result.warm_up..], result.caps)
  claim model.is_summary(result, timings)

  // The second half is never warm-up, so it can set the caps first. Then a spike can neither pass
  // for warm-up nor hide it, and each block only has to be tallied once.
  caps = Caps.around(timings[timings.size / 2..])
  block_size = block_size_for(timings.size)
  blocks = tally_blocks(timings, block_size, caps)
  sums = blocks[..timings.size / block_size].map(block => Int(block.steps))
  prove sums == model.block_sums(timings, block_size, caps)
  first_steady = end_of_warm_up(sums)
  warm_up = first_steady * block_size

  steady = tally_from(first_steady, blocks, proof_only(timings), proof_only(caps))
  late = tally_from(sums.size * 3 / 4, blocks, proof_only(timings), proof_only(caps))

  // A tally only sums timings up to the caps, so the uncapped mean takes a pass of its own.
  second_half = timings[sums.size / 2 * block_size..]

  prove warm_up % block_size == 0 and warm_up / block_size == first_steady
  Run {
    warm_up,
    capped: steady.capped,
    ordinary: steady.ordinary,
    caps,
    mean: steady.mean(),
    variance: steady.variance(caps),
    late_mean: late.mean(),
    uncapped_mean: F64(second_half.sum(timing => i128(timing))) / F64(second_half.size),
    ordinary_mean: steady.ordinary_mean(),
  }
}

pub fn block_size_for(timing_count: Size) -> Size { (timing_count / 100).clamp(1, max_block_size) }

// The last block may be short.
fn tally_blocks(timings: [Timing], block_size: Size, caps: Caps) -> List<Tally> {
  require 1 <= block_size <= max_block_size

  claim are_tallies_of(result, timings, block_size, caps)

  List.filled_by(timings.size.ceil_div(block_size), at => {
    Tally.of_block(timings[at * block_size..min((at + 1) * block_size, timings.size)], caps)
  })
}

spec fn are_tallies_of(blocks: [Tally], timings: [Int], block_size: Int, caps: Caps) -> Bool {
  block_size >= 1
    and blocks.size == timings.size.ceil_div(block_size)
    and every at, tally in blocks {
      tally.is_of(timings[at * block_size..min((at + 1) * block_size, timings.size)], caps)
    }
}

// Adds up the blocks from one on, to the end of the run.
fn tally_from(
  first: Size,
  blocks: [Tally],
  timings: ProofOnly<List<Timing>>,
  caps: ProofOnly<Caps>,
) -> Tally {
  spec block_size = model.block_size_of(timings.size)
  proved require are_tallies_of(blocks, timings, block_size, caps)
  proved require first * block_size <= timings.size

  claim result.is_of(timings[first * block_size..], caps)

  var total = Tally {}
  for at in first..blocks.size {
    invariant total.is_of(timings[first * block_size..min(at * block_size, timings.size)], caps)

    total.add(blocks[at])
  }

  total
}

// Returns how many blocks to discard, up to half of them. This is the marginal standard error rule
// (MSER): cut where the mean of the remaining block sums is most precise, and earliest in a tie.
pub fn end_of_warm_up(block_sums: [Int]) -> Size {
  claim result <= block_sums.size / 2
  claim model.is_best_cut(block_sums, result)

  var sum: i128 = 0, squares: i128 = 0
  var best_cut: Size = 0, least_error = F64.infinity()
  for cut, block_sum in reverse block_sums {
    spec half = block_sums.size / 2

    invariant sum == block_sums[cut..].sum() and squares == block_sums[cut..].sum(x => x * x)
    invariant 0 <= best_cut <= half
    invariant if cut > half { least_error == F64.infinity() }
    invariant if cut <= half and block_sums.size > 0 {
      cut <= best_cut and identical(least_error, model.squared_error(block_sums[best_cut..]))
    }

    invariant every other in cut..half + 1 {
      if other < block_sums.size {
        least_error <= model.squared_error(block_sums[other..])
          and (other >= best_cut or least_error < model.squared_error(block_sums[other..]))
      }
    }

    sum += block_sum
    squares += i128(block_sum) * block_sum
    if cut > block_sums.size / 2 { continue }

    error = squared_error(block_sums.size - cut, sum, squares)
    prove identical(error, model.squared_error(block_sums[cut..]))

    if error <= least_error { (best_cut, least_error) = (cut, error) }
  }

  best_cut
}

// This is checked as it runs, since the prover knows no range for a float that's made from an i128.
type SquaredError = F64 where it >= 0.0

fn squared_error(count: Size, sum: i128, squares: i128) -> SquaredError {
  require count > 0

  spec size = model.float(count)
  claim identical(result, model.float(model.scatter(count, sum, squares)) / (size * size * size))

  F64(squares * count - sum * sum) / (F64(count) * F64(count) * F64(count))
}
