// Describes a mask by the list of its set bits, for proofs of loops that visit them.
import masks

// The positions of a mask's set bits, from the lowest.
pub spec fn positions(mask: u64) -> [Int] {
  decreases mask
  claim result.size == mask.count_ones()
  claim every position in result { 0 <= position < 64 and has_bit(mask, position) }

  if mask == 0 { return [] }

  clearing_counts_down(mask)
  [masks.first_set_bit(mask)] + positions(masks.clear_first_set_bit(mask))
}

// Clearing the lowest set bit n times leaves the rest of the list.
pub proof fn clearing_drops_the_first(mask: u64, all: [Int], n: Int) {
  require n >= 0, positions(mask) == all[min(n, all.size)..]

  claim positions(masks.clear_first_set_bit(mask)) == all[min(n + 1, all.size)..]
  claim if n < all.size { masks.first_set_bit(mask) == all[n] }
}

// If a mask marks the items from `from` on that pass a test, its positions pick out just those.
pub proof fn positions_filter(mask: u64, items: [u32], from: Int, is_marked: fn(u32) -> Bool) {
  require items.size == 64, 0 <= from <= 64
  require every k in 0..64 { has_bit(mask, k) == (k >= from and is_marked(items[k])) }
  decreases mask

  claim positions(mask).map(k => items[k]) == items[from..].filter(is_marked)

  first = masks.first_set_bit(mask)
  prove first >= from
  filter_none(items[from..first], is_marked)
  if mask != 0 {
    positions_filter(masks.clear_first_set_bit(mask), items, first + 1, is_marked)
    prove items[from..] == items[from..first] + [items[first]] + items[first + 1..]
    prove items[from..].filter(is_marked) == [items[first]] + items[first + 1..].filter(is_marked)
  }
}

proof fn clearing_counts_down(mask: u64) {
  require mask != 0

  claim masks.clear_first_set_bit(mask).count_ones() == mask.count_ones() - 1
}
