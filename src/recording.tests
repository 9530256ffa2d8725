// Makes a recording of one channel, whose readings are ten times their sample's number.
fn recording_of(retain: Size, numbers: [SampleNumber]) -> Recording {
  var recording = Recording(1, retain)
  for number in numbers { recording.add(number, [number * 10]) }
  recording
}

fn Recording.readings(self, from: Int, to: Int) -> List<Int> {
  var found = List<Int>()
  for number in from..to {
    if @get(number) is some(row) { found.push(row[0]) }
  }

  found
}

test "only the latest samples are retained" {
  expect recording_of(3, [0, 1]).readings(-5, 9) == [0, 10]
  expect recording_of(3, [0, 1, 2, 3, 4]).readings(-5, 9) == [20, 30, 40]
}

test "a lost sample isn't replaced by the one whose slot it would have taken" {
  recording = recording_of(3, [0, 1, 2, 4])
  expect recording.get(3) is none
  expect recording.readings(-5, 9) == [20, 40]
}

test "a long gap leaves only the newest sample" {
  var recording = recording_of(3, [0, 1, 2])
  recording.add(max_sample_number, [7])
  expect recording.readings(0, 9) == []
  expect recording.readings(max_sample_number - 5, max_sample_number + 5) == [7]
}

test "a window is whole, or there's none" {
  recording = recording_of(5, [0, 1, 2, 3, 5, 6])
  expect recording.window(2, 2, [false]) == some([[20, 30]])
  expect recording.window(5, 2, [false]) == some([[50, 60]])
  expect recording.window(5, 2, [true]) == some([none])
  expect recording.window(each(1, 3, 4, 6), 2, [each(false, true)]) is none
}
