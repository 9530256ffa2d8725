test "each channel and sample has its own mean" {
  var average = Average(2, 2)
  average.add([[1, 10], [-1, 0]])
  expect average.waves() == [[1, 10], [-1, 0]]
  average.add([[3, 20], [-5, 100]])
  expect average.waves() == [[2, 15], [-3, 50]]
}

test "rounding errors don't build up" {
  var average = Average(1, 1)
  for _ in 0..400 { average.add([[0]]) }
  for _ in 0..600 { average.add([[5]]) }
  expect average.waves() == [[3]]
}
