const criteria: Criteria = Criteria {
  flat: 2,
  flat_samples: 4,
  jump: 10,
  blink: 25,
  drift: 40,
  checked: [0, 1],
  blink_channels: [1],
}

const calm: List<Reading> = [0, 5, 0, 5]
const dead: List<Reading> = [7, 8, 7, 8]
const popping: List<Reading> = [0, 0, 40, 40]
const blinking: List<Reading> = [0, -10, -20, -26]
const drifting: List<Reading> = [0, 10, 20, 30, 40, 41]
const long_calm: List<Reading> = [0, 5, 0, 5, 0, 5]

// With no reference, leveling makes no difference to any check.
fn found(window: Window, by: Criteria = criteria) -> Text {
  size = window[0]?.size else panic("the first channel is kept")
  finding = by.inspect(window, trial.of(window, [], 1, size), []) else return "clean"
  "{finding.artifact.name} {finding.channels}"
}

test "a value that's exactly at a limit passes" {
  expect found([[7, 9, 7, 9], [0, 10, 20, 25]]) == "clean"
  expect found([[7, 8, 7, 8], calm]) == "flat [0]"
  expect found([calm, each([0, 11, 11, 11], [0, 0, 0, -11])]) == "jump [1]"
  expect found([calm, each([0, 10, 20, 26], [13, 3, -7, -13])]) == "blink [1]"
}

test "the first kind of artifact is reported, with every channel that shows it" {
  expect found([popping, dead]) == "flat [1]"
  expect found([popping, blinking]) == "jump [0]"
  expect found([popping, popping]) == "jump [0, 1]"
}

test "only the chosen channels are checked" {
  expect found([blinking, calm, each(dead, popping, blinking)]) == "clean"
}

test "a left-out channel is passed over, and the others are still checked" {
  expect found([calm, none]) == "clean"
  expect found([popping, none]) == "jump [0]"
}

test "a check can be turned off" {
  expect found([dead, calm], Criteria { ..criteria, flat: none }) == "clean"
  expect found([popping, calm], Criteria { ..criteria, jump: none }) == "clean"
  expect found([calm, blinking], Criteria { ..criteria, blink: none }) == "clean"
}

test "every checked channel can drift, even with the other checks off" {
  alone = Criteria { ..criteria, flat: none, jump: none, blink: none }
  expect found([drifting, long_calm]) == "drift [0]"
  expect found([drifting, drifting]) == "blink [1]"
  expect found([drifting, drifting, drifting], alone) == "drift [0, 1]"
}

test "a dead electrode can't hide behind the reference, and a healthy reference isn't flat" {
  healthy: Window = [[0, 3, 7, 4], calm]
  expect criteria.inspect(healthy, trial.of(healthy, [1], 1, 4), [1]) is none

  loose: Window = [dead, calm]
  expect criteria.inspect(loose, trial.of(loose, [1], 1, 4), [1])
    == Finding { artifact: :flat, channels: [0] }
}
