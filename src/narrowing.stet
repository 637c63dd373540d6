// Keeps a stream's timings in 32 bits, so that twice as many fit in a vector.
//
// A timing that's the largest u32 or more is *large*. It's *narrowed* to the largest u32, and also
// kept as written, in a list of its own.
// - A sieve only answers if its high cap is below that, so it caps a narrowed timing just as it
//   would the real one. That leaves every figure of the summary alone but the uncapped mean.
// - The uncapped mean is of the end of the run, so its large timings are the last ones in the list.
//   `excess_in` gives back what narrowing took from them.
// - Earlier ones are never needed, and a warm-up can have any number, so they may be forgotten.
part proofs/narrowing

import ./caps { Caps }
import ./model
import ./ranks
import ./runs { Run }
import ./timings { Timing }

// A full batch is small enough to stay in the cache. A reader may go past it, into the spare room.
pub const batch_size = 2048
pub const spare_room = 512

pub spec fn narrowed(timings: [Int]) -> [Int] {
  timings.map(timing => min(timing, u32.max_value()))
}

spec fn large_among(timings: [Int]) -> [Int] { timings.filter(timing => timing >= u32.max_value()) }

pub spec fn count_large(narrow: [Int]) -> Int { narrow.count(timing => timing == u32.max_value()) }

// The timings that are on their way from a reader to a sieve.
pub type Batch {
  slots: [u32; batch_size + spare_room] = [0; batch_size + spare_room],
  pub readonly size: Size = 0,
  pub readonly large: List<Timing> = [],  // The latest large timings, even if they were dropped.

  // Every timing that it has been given, as written, those that it has dropped, as narrowed, and
  // the large ones that it has forgotten.
  pub readonly written: ProofOnly<List<Int>> = proof_only([]),
  pub readonly dropped: ProofOnly<List<u32>> = proof_only([]),
  pub readonly forgotten: ProofOnly<List<Int>> = proof_only([]),
}
  claim @size <= @slots.size
  claim narrowed(@written) == @dropped + @slots[..@size]
  claim large_among(@written) == @forgotten + @large

// It has been given just these timings since, and has forgotten no large one.
pub spec fn Batch.has_gained(self, before: Batch, timings: [Int]) -> Bool {
  @written == before.written + timings and @forgotten == before.forgotten
}

pub fn Batch.new() -> Batch {
  claim result.size == 0 and result.written == [] and result.dropped == []

  Batch {}
}

// The narrowed timings that haven't been dropped.
pub fn Batch.timings(self) -> [u32] {
  claim result.size == @size and narrowed(@written) == @dropped + result

  @slots[..@size]
}

pub inline fn Batch.push(edit self, timing: Timing) {
  claim @has_gained(old self, [timing]) and @size == old @size + 1

  @slots[@size] = narrow(timing, edit @large)
  @size += 1
  @written = proof_only(@written + [timing])
}

pub inline fn Batch.extend(edit self, timings: [Timing]) {
  claim @has_gained(old self, timings) and @size == old @size + timings.size

  edit room = @slots[@size..@size + timings.size]
  for at, timing in timings {
    // The two lists keep in step.
    invariant room[..at] == narrowed(timings[..at])
      and @large == old @large + large_among(timings[..at])

    room[at] = narrow(timing, edit @large)
  }

  @size += timings.size
  @written = proof_only(@written + timings)
}

// Adds the first timings of a vector, which are known not to be large. It stores all of the lanes,
// since that's one instruction.
pub inline fn Batch.add_row<lanes>(edit self, row: [u32; lanes], count: Size) {
  proved require count <= lanes and every timing in row[..count] { timing < u32.max_value() }

  claim @has_gained(old self, row[..count]) and @size == old @size + count

  start = @size
  edit room = @slots[start..start + lanes]
  for k in 0..lanes { room[k] = row[k] }
  @size = start + count
  @written = proof_only(@written + row[..count])
}

inline fn narrow(timing: Timing, edit large: List<Timing>) -> u32 {
  claim result == min(timing, u32.max_value()) and large == old large + large_among([timing])

  if timing < u32.max_value() { return u32(timing) }

  large.push(timing)
  u32.max_value()
}

pub fn Batch.drop_first(edit self, count: Size) {
  require count <= @size

  claim @dropped == old @dropped + (old self).timings()[..count] and @size == old @size - count
  claim @large == old @large

  @dropped = proof_only(@dropped + @slots[..count])
  @size -= count
  @slots.copy_items(count, 0, @size)
}

// Frees large timings that were dropped. It keeps at least those that are still in the batch.
pub fn Batch.forget_dropped(edit self) {
  claim @timings() == (old self).timings()

  count = max(@large.size - @size, 0)
  @forgotten = proof_only(@forgotten + @large[..count])
  @large.remove_range(0, count)
}

// What narrowing took from all the timings from a place on, given some that include every large one
// of them. None of those may have been forgotten.
pub fn Batch.excess_in(self, some_timings: [u32], from: ProofOnly<Int>) -> i128 {
  proved require 0 <= from <= @written.size
  proved require count_large(some_timings) == count_large(narrowed(@written)[from..])

  claim narrowed(@written)[from..].sum() + result == @written[from..].sum()

  count = ranks.count_above(some_timings, u32.max_value() - 1)
  own = @large[@large.size - count..]
  proof large_ones_restore_the_sum(@written, from, own)
  own.sum(timing => i128(timing) - u32.max_value())
}
