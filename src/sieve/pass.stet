// The vector pass, which sums the timings of each block that are in range, and holds the others.
part of sieve

pub simd fn Sieve.add_blocks(edit self, timings: [u32]) {
  require timings.size % block_size == 0

  claim @seen == old @seen + timings

  range = if @is_strict { @core } else { @core.widened() }
  @held.grow_to(start_of(@held_ends, @sums.size) + timings.size + usual_held_per_word, 0)
  for block in 0..timings.size / block_size {
    @add_block(timings[block * block_size..(block + 1) * block_size], range)
  }
}

inline fn Sieve.add_block(edit self, block: [u32], range: Range) {
  require block.size == block_size
  proved require range == if @is_strict { @core } else { @core.widened() }

  claim @seen == old @seen + block
  claim @is_strict == old @is_strict and @core == old @core

  var held_bits = [u64(0); words_per_block]
  (sum, squares) = sum_inside(block, range, edit held_bits)
  start = start_of(@held_ends, @sums.size)
  edit room = @held[start..start + block_size + usual_held_per_word]
  held_count = if @is_strict {
    copy_marked<usual_held_per_word>(block, held_bits, edit room, proof_only(range))
  } else {
    copy_marked<1>(block, held_bits, edit room, proof_only(range))
  }

  prove range.splits(block, sum, squares, @held[start..start + held_count])
  prove @held[..start] == (old @held)[..start]
  @sums.push(sum)
  @squares.push(squares)
  @held_ends.push(start + held_count)
  if @is_strict { @held_bits.push(held_bits) }
  if @is_strict and @has_ties {
    @ties.push((count_of(block, range.low), count_of(block, range.high)))
  }

  @seen = proof_only(@seen + block)
  prove block_of(@seen, old @sums.size) == block
  prove every earlier in 0..old @sums.size {
    block_of(@seen, earlier) == block_of(old @seen, earlier)
  }
}

// Sums the timings in the range, and their squares, and sets a bit for each of the others.
inline fn sum_inside(block: [u32], range: Range, edit outside: BlockBits) -> (Int, u64) {
  require block.size == block_size
  proved require range.high <= largest_sieved

  claim result.0 == range.inside_sum(block) and result.1 == range.inside_squares(block)
  claim range.is_marked_by(outside, block)

  // None of these can wrap: a lane adds 2^4 timings of 28 bits, and a block 2^8 of their squares.
  var sums = [u32(0); lanes], squares = [u64(0); lanes / 2]
  for word in 0..words_per_block {
    var bits: u64 = 0
    for row_number in 0..64 / lanes {
      spec at = word * 64 + row_number * lanes

      invariant are_lanes_of(sums, squares, block[..at], range)
      invariant every k in 0..64 {
        has_bit(bits, k) == (k < row_number * lanes and range.excludes(block[word * 64 + k]))
      }

      var row = [u32(0); lanes]
      for k in 0..lanes { row[k] = block[word * 64 + row_number * lanes + k] }
      row_bits = masks.bitmask_x16(k => not range.has(row[k]))
      bits |= u64(row_bits) << (row_number * lanes)
      add_inside(row, range, edit sums, edit squares, proof_only(block[..at]))
    }

    outside[word] = bits
  }

  var square_sum: u64 = 0
  for k in 0..lanes / 2 {
    invariant square_sum == squares[..k].sum() and square_sum <= k * 32 * largest_square

    square_sum = square_sum +% squares[k]
  }

  (sum_of_lanes(sums), square_sum)
}

// The lanes add up to the sums of the timings so far, and each has no more than its share.
spec fn are_lanes_of(
  sums: [u32; lanes],
  squares: [u64; lanes / 2],
  done: [u32],
  range: Range,
) -> Bool {
  opaque

  sums.sum() == range.inside_sum(done)
    and squares.sum() == range.inside_squares(done)
    and (every k in 0..lanes { sums[k] <= done.size / lanes * largest_sieved })
    and every k in 0..lanes / 2 { squares[k] <= done.size / lanes * 2 * largest_square }
}

inline fn add_inside(
  row: [u32; lanes],
  range: Range,
  edit sums: [u32; lanes],
  edit squares: [u64; lanes / 2],
  done: ProofOnly<List<u32>>,
) {
  proved require range.high <= largest_sieved and done.size < block_size
  proved require are_lanes_of(sums, squares, done, range)

  claim are_lanes_of(sums, squares, done + row, range)

  var inside = [u32(0); lanes]
  for k in 0..lanes {
    inside[k] = if not range.has(row[k]) { 0 } else { row[k] }
  }

  prove every k in 0..lanes {
    inside[k] == if range.excludes(row[k]) { 0 } else { row[k] }
  }

  prove inside.sum() == range.inside_sum(row)
  prove inside.sum(timing => Int(timing) * Int(timing)) == range.inside_squares(row)
  add_lanes(edit sums, inside)
  add_squares(edit squares, inside)
}

inline fn add_lanes(edit sums: [u32; lanes], row: [u32; lanes]) {
  proved require every k in 0..lanes { sums[k] + row[k] <= u32.max_value() }

  claim every k in 0..lanes { sums[k] == (old sums)[k] + row[k] }
  claim sums.sum() == (old sums).sum() + row.sum()

  for k in 0..lanes { sums[k] = sums[k] +% row[k] }
}

inline fn add_squares(edit squares: [u64; lanes / 2], row: [u32; lanes]) {
  proved require every k in 0..lanes { row[k] <= largest_sieved }
  proved require every k in 0..lanes / 2 { squares[k] <= 30 * largest_square }

  claim every k in 0..lanes / 2 { squares[k] <= (old squares)[k] + 2 * largest_square }
  claim squares.sum() == (old squares).sum() + row.sum(timing => Int(timing) * Int(timing))

  for k in 0..lanes / 2 {
    invariant squares.sum()
      == (old squares).sum() + row[..2 * k].sum(timing => Int(timing) * Int(timing))

    (even, odd) = (u64(row[2 * k]), u64(row[2 * k + 1]))
    squares[k] = squares[k] +% even * even +% odd * odd
  }
}

// Copies the timings whose bits are set, and counts them. It copies `usual` timings for each word
// whether or not there are that many, which is quicker than a branch that can't be predicted.
inline fn copy_marked<usual>(
  block: [u32],
  marks: BlockBits,
  edit to: [u32],
  range: ProofOnly<Range>,
) -> Size {
  require block.size == block_size, to.size >= block_size + usual
  proved require range.is_marked_by(marks, block)

  claim result <= block_size and to[..result] == range.outside(block)

  var count: Size = 0
  for word in 0..words_per_block {
    invariant count <= word * 64 and to[..count] == range.outside(block[..word * 64])

    timings = block[word * 64..word * 64 + 64]
    proof bit_lists.positions_filter(marks[word], timings, 0, timing => range.excludes(timing))
    count = copy_word<usual>(timings, marks[word], edit to, count)
  }

  count
}

// Copies them to the place `from`, and returns where they end.
inline fn copy_word<usual>(timings: [u32], marks: u64, edit to: [u32], from: Size) -> Size {
  require timings.size == 64, from + 64 + usual <= to.size

  claim result == from + marks.count_ones()
  claim to[..result] == (old to)[..from] + positions(marks).map(k => timings[k])

  spec marked = positions(marks)
  var bits = marks
  end = from + bits.count_ones()
  for k in 0..usual {
    invariant positions(bits) == marked[min(k, marked.size)..] and to[..from] == (old to)[..from]
    invariant every j in 0..min(k, marked.size) { to[from + j] == timings[marked[j]] }

    proof bit_lists.clearing_drops_the_first(bits, marked, k)
    to[from + k] = timings[masks.first_set_bit(bits) % 64]
    bits = masks.clear_first_set_bit(bits)
  }

  for at in from + usual..end {
    invariant positions(bits) == marked[min(at - from, marked.size)..]
      and to[..from] == (old to)[..from]
    invariant every j in 0..min(at - from, marked.size) { to[from + j] == timings[marked[j]] }

    proof bit_lists.clearing_drops_the_first(bits, marked, at - from)
    to[at] = timings[masks.first_set_bit(bits) % 64]
    bits = masks.clear_first_set_bit(bits)
  }

  prove to[from..end] == marked.map(k => timings[k])
  end
}

inline fn sum_of_lanes(row: [u32; lanes]) -> Int {
  claim result == row.sum()

  var sum = 0
  for k in 0..lanes { sum += row[k] }
  sum
}

inline fn count_of(block: [u32], wanted: u32) -> u16 {
  require block.size == block_size

  claim result == block.count(timing => timing == wanted)

  var count: u32 = 0
  for k in 0..block_size { count = count +% u32(block[k] == wanted) }
  u16(count)
}
