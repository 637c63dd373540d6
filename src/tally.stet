// Counts and sums a block of timings in one pass of vector code.
//
// The sums are integers, so they don't depend on the order of the lanes. A square has to fit in a
// lane, so spread is measured in *steps* above the low cap. A step is one unit unless the caps are
// at least 2^27 units apart, and then it's the smallest power of two that brings them closer.
import ./caps { Caps }
import ./model
import ./timings { Timing }

pub const max_block_size = 256
const step_count_bits = 27

pub data Tally {
  capped: Size = 0,
  ordinary: Size = 0,
  sum: i128 = 0,           // This is in units, and so is exact for any caps.
  ordinary_sum: i128 = 0,  // So is this.
  steps: i128 = 0,
  squared_steps: i128 = 0,
}

// Its counts and sums are the plain ones.
pub spec fn Tally.is_of(self, timings: [Int], caps: Caps) -> Bool {
  @capped == model.count_outside(timings, caps)
    and @capped + @ordinary == timings.size
    and @sum == model.capped_sum(timings, caps)
    and @ordinary_sum == model.ordinary_sum(timings, caps)
    and @steps == model.step_sum(timings, caps)
    and @squared_steps == model.squared_step_sum(timings, caps)
}

// A step is 2 to this power.
pub fn step_bits(caps: Caps) -> Int {
  claim 0 <= result <= 63 - step_count_bits
  claim result == model.halvings(caps.high - caps.low)
  claim (caps.high - caps.low) >> result < 1 << step_count_bits

  proof halvings_by_width(u64(caps.high - caps.low))
  max(u64(caps.high - caps.low).bit_width() - step_count_bits, 0)
}

proof fn halvings_by_width(width: u64) {
  decreases width
  claim model.halvings(width) == max(width.bit_width() - step_count_bits, 0)

  if width >= 1 << step_count_bits { halvings_by_width(u64(width / 2)) }
}

pub simd fn Tally.of_block(block: [Timing], caps: Caps) -> Tally {
  require block.size <= max_block_size

  claim result.is_of(block, caps)

  (low, high, shift) = (caps.low, caps.high, step_bits(caps))
  below_step = (u64(1) << shift) - 1

  // None of these can wrap: the largest is 2^8 squares of 27 bits each.
  var steps: u64 = 0, squared_steps: u64 = 0, remainders: u64 = 0

  // Knowing how many were capped at each end gives the ordinary sum, without another wide lane.
  var capped = 0, too_high = 0
  for at, timing in block {
    invariant steps <= at << 27 and squared_steps <= at << 54 and remainders <= at << 36
    invariant steps == model.step_sum(block[..at], caps)
    invariant squared_steps == model.squared_step_sum(block[..at], caps)
    invariant low * at + (steps << shift) + remainders == model.capped_sum(block[..at], caps)
    invariant model.capped_sum(block[..at], caps)
      == model.ordinary_sum(block[..at], caps) + low * (capped - too_high) + high * too_high

    kept = timing.clamp(low, high)
    offset = u64(kept - low)
    step_count = u64(u32.wrap(offset >> shift))  // Lanes only multiply 32 bits at a time.
    prove offset >> shift < 1 << 27
    prove step_count == model.steps(timing, caps)
    prove step_count * step_count <= 1 << 54
    prove offset == (step_count << shift) + (offset & below_step)
    capped += Int(kept != timing)
    too_high += Int(timing > high)
    steps = steps +% step_count
    squared_steps = squared_steps +% step_count * step_count
    remainders = remainders +% (offset & below_step)
  }

  sum = i128(low) * block.size + (i128(steps) << shift) + remainders
  Tally {
    capped,
    ordinary: block.size - capped,
    sum,
    ordinary_sum: sum - i128(low) * (capped - too_high) - i128(high) * too_high,
    steps,
    squared_steps,
  }
}

pub fn Tally.add(edit self, other: Tally) {
  @capped += other.capped
  @ordinary += other.ordinary
  @sum += other.sum
  @ordinary_sum += other.ordinary_sum
  @steps += other.steps
  @squared_steps += other.squared_steps
}

pub fn Tally.size(self) -> Size { @capped + @ordinary }

pub fn Tally.mean(self) -> F64 {
  require @size() > 0

  claim identical(result, model.float(@sum) / model.float(@capped + @ordinary))

  F64(@sum) / F64(@size())
}

pub fn Tally.ordinary_mean(self) -> F64 {
  require @ordinary > 0

  claim identical(result, model.float(@ordinary_sum) / model.float(@ordinary))

  F64(@ordinary_sum) / F64(@ordinary)
}

// The sample variance, in squared units. A single timing has none to measure, and gives 0.
pub fn Tally.variance(self, caps: Caps) -> F64 {
  size = @size()
  if size < 2 { return 0.0 }

  // Subtracting as integers loses nothing, however small the spread is beside the mean.
  scatter = @squared_steps * size - @steps * @steps
  (F64(scatter) / (F64(size) * F64(size - 1))).ldexp(2 * step_bits(caps))
}
