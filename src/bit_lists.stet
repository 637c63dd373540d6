// Describes a mask by the list of its set bits, for proofs of loops that visit them.
import masks

// The positions of a mask's set bits, from the lowest.
pub spec fn positions(mask: u64) -> [Int] {
  decreases mask
  claim result.size == mask.count_ones()
  claim every position in result { 0 <= position < 64 and has_bit(mask, position) }

  if mask == 0 { return [] }

  clearing_counts_down(mask)
  [masks.first_set_bit(mask)] + positions(masks.clear_first_set_bit(mask))
}

// Clearing the lowest set bit n times leaves the rest of the list.
pub proof fn clearing_drops_the_first(mask: u64, all: [Int], n: Int) {
  require n >= 0, positions(mask) == all[min(n, all.size)..]

  claim positions(masks.clear_first_set_bit(mask)) == all[min(n + 1, all.size)..]
  claim if n < all.size { masks.first_set_bit(mask) == all[n] }
}

// If a mask marks the items from `from` on that pass a test, its positions pick out just those.
pub proof fn positions_filter(mask: u64, items: [u32], from: Int, is_marked: fn(u32) -> Bool) {
  require items.size == 64, 0 <= from <= 64
  require every k in 0..64 { has_bit(mask, k) == (k >= from and is_marked(items[k])) }
  decreases mask

  claim positions(mask).map(k => items[k]) == items[from..].filter(is_marked)

  first = masks.first_set_bit(mask)
  filter_none(items[from..first], is_marked)
  if mask != 0 {
    positions_filter(masks.clear_first_set_bit(mask), items, first + 1, is_marked)
    prove items[from..] == items[from..first] + [items[first]] + items[first + 1..]
  }
}

proof fn clearing_counts_down(mask: u64) {
  require mask != 0

  claim masks.clear_first_set_bit(mask).count_ones() == mask.count_ones() - 1
}

// No bit is set between two neighbors in the list, or after the last.
pub proof fn none_between(mask: u64, index: Int) {
  require 0 <= index < positions(mask).size
  decreases mask

  spec all = positions(mask)
  spec next = if index + 1 < all.size { all[index + 1] } else { 64 }
  claim all[index] < next and every k in all[index] + 1..next { not has_bit(mask, k) }

  rest = masks.clear_first_set_bit(mask)
  prove all == [masks.first_set_bit(mask)] + positions(rest)
  if index > 0 { none_between(rest, index - 1) }
}

// The bits below a limit are the first ones in the list.
pub proof fn low_bits_come_first(mask: u64, low: u64, limit: Int) {
  require every k in 0..64 { has_bit(low, k) == (has_bit(mask, k) and k < limit) }
  decreases mask

  spec all = positions(mask)
  spec count = low.count_ones()
  claim count <= all.size and (count == 0 or all[count - 1] < limit)
  claim count == all.size or all[count] >= limit

  prove count == positions(low).size
  if low != 0 {
    first = masks.first_set_bit(low)
    prove has_bit(mask, first) and first < limit
    prove masks.first_set_bit(mask) == first by { prove has_bit(low, masks.first_set_bit(mask)) }
    low_bits_come_first(masks.clear_first_set_bit(mask), masks.clear_first_set_bit(low), limit)
    prove all == [first] + positions(masks.clear_first_set_bit(mask))
  } else if mask != 0 {
    prove not has_bit(low, masks.first_set_bit(mask))
  }
}

pub proof fn width_follows_the_last(mask: u64, last: Int) {
  require has_bit(mask, last), every k in last + 1..64 { not has_bit(mask, k) }

  claim mask.bit_width() == last + 1

  prove mask != 0 and has_bit(mask, mask.bit_width() - 1)
}
