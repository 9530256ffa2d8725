test "with no reference, each channel is only leveled" {
  expect of([[10, 20, 45], [-7, -7, 0]], [], 2, 3) == [[-5, 5, 30], [0, 0, 7]]
}

test "a single reference channel becomes zero" {
  expect of([[10, 20, 45], [1, 3, 8]], [1], 1, 3) == [[0, 8, 28], [0, 0, 0]]
}

test "several reference channels are averaged" {
  expect of([[0, 100], [0, 10], [0, 30]], [1, 2], 1, 2) == [[0, 80], [0, -10], [0, 10]]
}

test "a left-out channel has no wave, and no part in the reference" {
  expect of([[0, 100], none, [0, 30]], [0, 1, 2], 1, 2) == [[0, 35], none, [0, -35]]
}

test "the largest readings don't overflow" {
  top = Reading(10_000_000_000)
  expect of([[-top, top], [top, -top]], [1], 1, 2) == [[0, 4 * top], [0, 0]]
}

test "noise on every channel, and a channel's own offset, leave a referenced trial as it was" (
  readings: [[i16; 4]; 3],
  noise: [i16; 4],
  offset: i16,
) {
  quiet: Window = List.filled_by(3, c => List.filled_by(4, at => Reading(readings[c][at])))
  noisy: Window = List.filled_by(3, c => List.filled_by(4, at => {
    Reading(Int(readings[c][at]) + noise[at] + if c == 0 { offset } else { 0 })
  }))

  expect of(noisy, [1, 2], 2, 4) == of(quiet, [1, 2], 2, 4)
}
