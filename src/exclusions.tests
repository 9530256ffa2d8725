test "a channel is left out of just the windows that meet its exclusion" {
  var exclusions = Exclusions(2)
  exclusions.apply(Change { channel: 1, from: 4, is_excluded: true })
  expect exclusions.left_out(max_sample_number, max_sample_number + 1) == [false, true]

  exclusions.apply(Change { channel: 1, from: 6, is_excluded: false })
  for (start, end) in [(-2, 4), (6, 9)] { expect exclusions.left_out(start, end) == [false, false] }
  for (start, end) in [(0, 5), (5, 9), (0, 9)] {
    expect exclusions.left_out(start, end) == [false, true]
  }
}

type Early = Int where 0 <= it < 12

test "changes in any order agree with a flag for each sample" (changes: List<(Early, Bool)>) {
  var exclusions = Exclusions(1), flags = [false; 12]
  for (from, is_excluded) in changes {
    exclusions.apply(Change { channel: 0, from, is_excluded })
    for sample in from..12 { flags[sample] = is_excluded }
    for end in 1..=12 {
      for start in 0..end {
        expect exclusions.left_out(start, end) == [flags[start..end].has(true)]
      }
    }
  }
}
