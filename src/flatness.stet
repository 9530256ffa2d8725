// Looks for a flat stretch in one channel's values, as quickly for a long one as a short one.
import ./trial { max_level }

spec fn is_flat(values: [Int], limit: Size?) -> Bool {
  limit is some(least) and every high in values {
    every low in values { high - low < least }
  }
}

pub spec fn has_flat_stretch(values: [Int], size: Size, limit: Size?) -> Bool {
  any start in 0..values.size - size + 1 { is_flat(values[start..start + size], limit) }
}

// With `flat_samples` at the trial size, a channel is flat just when its whole window is.
pub proof fn longest_stretch_is_the_window(values: [Int], size: Size, limit: Size?) {
  require size == values.size
  claim has_flat_stretch(values, size, limit) == is_flat(values, limit)
}

// An electrode that sticks at one reading for long enough is caught, however lively it is before
// and after.
pub proof fn a_stuck_electrode_is_flat(values: [Int], start: Size, size: Size, limit: Size) {
  require start + size <= values.size and limit > 0
  require every at in start..start + size { values[at] == values[start] }
  claim has_flat_stretch(values, size, limit)
}

// Whether the highest and lowest of any `size` values in a row differ by less than `limit`.
pub fn goes_flat(values: [Int], size: Size, limit: Size) -> Bool {
  proved require 1 <= size <= values.size
  proved require every value in values { value.abs() <= max_level }
  claim never panics
  claim result == has_flat_stretch(values, size, limit)

  // The pivots are `size` apart, so each stretch has exactly one of them.
  var pivot = size - 1
  while pivot < values.size {
    invariant every start in 0..min(pivot, values.size) - size + 1 {
      not is_flat(values[start..start + size], limit)
    }

    if goes_flat_through(values, pivot, size, limit) { return true }
    pivot += size
  }

  false
}

// Tries each stretch that has the pivot in it, by joining the extents of its two sides.
fn goes_flat_through(values: [Int], pivot: Size, size: Size, limit: Size) -> Bool {
  proved require 0 <= size - 1 <= pivot < values.size
  proved require every value in values { value.abs() <= max_level }
  claim result == any start in pivot - size + 1..min(pivot, values.size - size) + 1 {
    is_flat(values[start..start + size], limit)
  }

  var left = Extent(values[pivot]), lefts = List<Extent>()
  for back in 0..size {
    invariant lefts.size == back
      and every at, extent in lefts { extent.is_of(values, pivot - at, pivot + 1) }

    left = left.join(Extent(values[pivot - back]))
    lefts.push(left)
  }

  var right = Extent(values[pivot])
  for start in pivot - size + 1..min(pivot, values.size - size) + 1 {
    invariant right.is_of(values, pivot, max(start + size - 1, pivot + 1))

    right = right.join(Extent(values[start + size - 1]))
    whole = lefts[pivot - start].join(right)

    // The two sides meet at the pivot, so together they cover just this stretch.
    prove whole.is_of(values, start, start + size)
    prove is_flat(values[start..start + size], limit) == (whole.high - whole.low < limit)
    if whole.high - whole.low < limit { return true }
  }

  false
}

// The lowest and the highest of some values.
data Extent { low: Int, high: Int }

fn Extent.new(value: Int) -> Extent { Extent { low: value, high: value } }

fn Extent.join(self, other: Extent) -> Extent {
  Extent { low: min(@low, other.low), high: max(@high, other.high) }
}

spec fn Extent.is_of(self, values: [Int], start: Int, end: Int) -> Bool {
  0 <= start < end <= values.size
    and (every at in start..end { @low <= values[at] <= @high })
    and (any at in start..end { values[at] == @low })
    and (any at in start..end { values[at] == @high })
}
