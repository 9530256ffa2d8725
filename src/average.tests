test "each channel and sample has its own mean" {
  var average = Average(2, 2)
  average.add([[1, 10], [-1, 0]])
  expect average.waves() == [[1, 10], [-1, 0]]
  average.add([[3, 20], [-5, 100]])
  expect average.waves() == [[2, 15], [-3, 50]]
}

test "rounding errors don't build up" {
  var average = Average(1, 1)
  for _ in 0..400 { average.add([[0]]) }
  for _ in 0..600 { average.add([[5]]) }
  expect average.waves() == [[3]]
}

test "each channel is averaged over the trials that kept it" {
  var average = Average(3, 1)
  average.add([[1], none, none])
  average.add([[2], [10], none])
  average.add([[9], [15], none])
  expect average.waves() == [[4], [13], none]
  expect average.trial_count == 3 and average.times_kept == [3, 2, 0]
}

test "the counts are reported once any channel has fewer than all the trials" {
  var average = Average(2, 1)
  expect average.counts_if_short() is none
  average.add([[1], [1]])
  expect average.counts_if_short() is none
  average.add([[1], none])
  expect average.counts_if_short() == some([2, 1])
  average.add([none, [1]])
  expect average.counts_if_short() == some([2, 2])
}
