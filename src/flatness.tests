test "a still stretch is found wherever it is, if it's long enough" {
  for total in 2..=16 {
    for start in 0..total {
      for end in start + 1..=total {
        readings = List.filled_by(total, at => if start <= at < end { -5 } else { at % 2 })
        for size in 2..=total { expect goes_flat(readings, size, 1) == (size <= end - start) }
      }
    }
  }
}

test "a slow ramp is flat only if a stretch of it climbs less than the limit" {
  slope = each(-1, 1)
  ramp = List.filled_by(50, at => slope * at)
  expect goes_flat(ramp, 10, 10)
  expect not goes_flat(ramp, 11, 10)
}

test "nothing is flat by a limit of zero" { expect not goes_flat([4, 4, 4], each(2, 3), 0) }
