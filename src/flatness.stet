// Looks for a flat stretch in one channel's readings, as quickly for a long one as a short one.
import ./volts { Reading }

spec fn is_flat(readings: [Int], limit: Size?) -> Bool {
  limit is some(least) and every high in readings {
    every low in readings { high - low < least }
  }
}

pub spec fn has_flat_stretch(readings: [Int], size: Size, limit: Size?) -> Bool {
  any start in 0..readings.size - size + 1 { is_flat(readings[start..start + size], limit) }
}

// With `flat_samples` at the trial size, a channel is flat just when its whole window is.
pub proof fn longest_stretch_is_the_window(readings: [Reading], size: Size, limit: Size?) {
  require size == readings.size
  claim has_flat_stretch(readings, size, limit) == is_flat(readings, limit)
}

// An electrode that sticks at one reading for long enough is caught, however lively it is before
// and after.
pub proof fn a_stuck_electrode_is_flat(readings: [Reading], start: Size, size: Size, limit: Size) {
  require start + size <= readings.size and limit > 0
  require every at in start..start + size { readings[at] == readings[start] }
  claim has_flat_stretch(readings, size, limit)
}

// Whether the highest and lowest of any `size` readings in a row differ by less than `limit`.
pub fn goes_flat(readings: [Reading], size: Size, limit: Size) -> Bool {
  proved require 1 <= size <= readings.size
  claim never panics
  claim result == has_flat_stretch(readings, size, limit)

  // The pivots are `size` apart, so each stretch has exactly one of them.
  var pivot = size - 1
  while pivot < readings.size {
    invariant every start in 0..min(pivot, readings.size) - size + 1 {
      not is_flat(readings[start..start + size], limit)
    }

    if goes_flat_through(readings, pivot, size, limit) { return true }
    pivot += size
  }

  false
}

// Tries each stretch that has the pivot in it, by joining the extents of its two sides.
fn goes_flat_through(readings: [Reading], pivot: Size, size: Size, limit: Size) -> Bool {
  proved require 0 <= size - 1 <= pivot < readings.size
  claim result == any start in pivot - size + 1..min(pivot, readings.size - size) + 1 {
    is_flat(readings[start..start + size], limit)
  }

  var left = Extent(readings[pivot]), lefts = List<Extent>()
  for back in 0..size {
    invariant lefts.size == back
      and every at, extent in lefts { extent.is_of(readings, pivot - at, pivot + 1) }

    left = left.join(Extent(readings[pivot - back]))
    lefts.push(left)
  }

  var right = Extent(readings[pivot])
  for start in pivot - size + 1..min(pivot, readings.size - size) + 1 {
    invariant right.is_of(readings, pivot, max(start + size - 1, pivot + 1))

    right = right.join(Extent(readings[start + size - 1]))
    whole = lefts[pivot - start].join(right)

    // The two sides meet at the pivot, so together they cover just this stretch.
    prove whole.is_of(readings, start, start + size)
    prove is_flat(readings[start..start + size], limit) == (whole.high - whole.low < limit)
    if whole.high - whole.low < limit { return true }
  }

  false
}

// The lowest and the highest of some readings.
data Extent { low: Reading, high: Reading }

fn Extent.new(reading: Reading) -> Extent { Extent { low: reading, high: reading } }

fn Extent.join(self, other: Extent) -> Extent {
  Extent { low: min(@low, other.low), high: max(@high, other.high) }
}

spec fn Extent.is_of(self, readings: [Reading], start: Int, end: Int) -> Bool {
  0 <= start < end <= readings.size
    and (every at in start..end { @low <= readings[at] <= @high })
    and (any at in start..end { readings[at] == @low })
    and (any at in start..end { readings[at] == @high })
}
