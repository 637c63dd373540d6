// Finds the timing at a rank, by a quickselect that counts and filters with vector code.
import masks
import sorted
import cpu/filters
import cpu/simd512

// Returns the timing that sorting would put at `rank`.
pub fn nth(take timings: List<u32>, rank: Size) -> u32 {
  require rank < timings.size

  // A few timings, or any that are left by many bad pivots, go to the library's search.
  var place = rank
  for _ in 0..32 {
    if timings.size <= 16 { break }

    pivot = timings[timings.size / 2]
    (below, above) = count_around(timings, pivot)
    if place < below {
      keep_between(edit timings, 0, pivot - 1)
    } else if place >= timings.size - above {
      place -= timings.size - above
      keep_between(edit timings, pivot + 1, u32.max_value())
    } else {
      return pivot
    }
  }

  sorted.select_nth(edit timings, place, (a, b) => a < b)
  timings[place]
}

// How many timings are below the pivot, and how many above.
pub simd fn count_around(timings: [u32], pivot: u32) -> (Size, Size) {
  simd512.enable()
  var below: Size = 0, above: Size = 0, at: Size = 0
  while at + 16 <= timings.size {
    below += masks.bitmask_x16(k => timings[at + k] < pivot).count_ones()
    above += masks.bitmask_x16(k => timings[at + k] > pivot).count_ones()
    at += 16
  }

  for timing in timings[at..] {
    below += Int(timing < pivot)
    above += Int(timing > pivot)
  }

  (below, above)
}

// Both ends are included.
simd fn keep_between(edit timings: List<u32>, low: u32, high: u32) {
  require low <= high

  simd512.enable()
  var kept: Size = 0, at: Size = 0
  while at + 16 <= timings.size {
    var row = [u32(0); 16]
    for k in 0..16 { row[k] = timings[at + k] }
    between = masks.bitmask_x16(k => row[k] -% low <= high - low)
    kept = filters.append_selected_u32(row, between, edit timings, kept)
    at += 16
  }

  for last in at..timings.size {
    timings[kept] = timings[last]
    kept += Int(timings[last] -% low <= high - low)
  }

  timings.truncate(kept)
}
