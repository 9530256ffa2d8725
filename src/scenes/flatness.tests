// Flat channels: electrodes that are dead, or bridged to the reference.
import server/scenarios
import ./recorder {
  Setup, error, exclude, gist, last_words, lively, marker, play, rejected, samples,
  samples_by_channel, send, set_up, trial, with_server,
}

const cz_alone: Setup = Setup { channels: ["Cz"], reference: [] }

test "flat_samples is a whole number from 2 to the trial size, even if flat is off" with scenarios {
  setup = Setup { ..cz_alone, after: 4, retain: 6, flat: each("0.5", "null") }
  with_server(() => {
    for count in ["2", "6"] { set_up(Setup { ..setup, flat_samples: count }, on: count) }

    for count in ["1", "7", "0", "-3", "1000001", "null"] {
      expect last_words(Setup { ..setup, flat_samples: count }.line())
        == error("flat_samples must be 2 to the trial size, which is 6")
    }

    for count in ["2.5", `"3"`, "true", "[3]", "[]"] {
      expect last_words(Setup { ..setup, flat_samples: count }.line())
        == error(`"flat_samples": must be a whole number`)
    }

    expect last_words(Setup { ..setup, flat_samples: "3.0" }.line())
      == error(`"flat_samples": must be a whole number, without a point`)
  })
}

// The samples of an electrode that's stuck from `first` to `last`.
fn stuck_samples(size: Size, first: Size, last: Size) -> Text {
  var readings = lively(size)
  for at in first..=last { readings[at] = 1.0 }
  samples_by_channel([readings])
}

test "an electrode that's dead for half of a long window is flat" with scenarios {
  long = Setup { ..cz_alone, before: 25, after: 150, retain: 175 }
  with_server(() => {
    expect play(long, [stuck_samples(175, 5, 174), marker(25)]) == [rejected(25, "flat", ["Cz"])]
    expect play(long, [stuck_samples(175, 40, 127), marker(25)]) == [rejected(25, "flat", ["Cz"])]
    expect gist(play(long, [stuck_samples(175, 40, 126), marker(25)])) == ["trial 25", "enough"]
  })
}

test "an electrode has to be dead for 20 samples of a short window to be flat" with scenarios {
  short = Setup { ..cz_alone, before: 5, after: 25, retain: 30 }
  with_server(() => {
    expect play(short, [stuck_samples(30, 0, 19), marker(5)]) == [rejected(5, "flat", ["Cz"])]
    expect gist(play(short, [stuck_samples(30, 0, 18), marker(5)])) == ["trial 5", "enough"]
  })
}

test "flat_samples sets how long a flat stretch is" with scenarios {
  strict = Setup { ..cz_alone, after: 4, retain: 6, flat_samples: "3" }
  with_server(() => {
    expect play(strict, [samples_by_channel([[0, 2, 5, 5.2, 5.499, 9]]), marker(2)])
      == [rejected(2, "flat", ["Cz"])]
    expect play(strict, [samples_by_channel([[0, 2, 5, 5.2, 5.5, 9]]), marker(2)])[0]
      == trial(2, "[[-1,1,4,4.2,4.5,8]]")
  })
}

test "samples outside the window don't count toward a flat stretch" with scenarios {
  with_server(() => {
    set_up(Setup { retain: 6, flat_samples: "3" })
    expect send([samples(0, "[[1,0],[1,1],[1,0],[9,1],[9,0],[9,1]]")]) == []
    expect gist(send([marker(2), marker(3), marker(4)]))
      == ["rejected 2 flat", "trial 3", "enough", "rejected 4 flat"]
  })
}

const m1: List<F64> = [0, 2, 9, 4]

test "an electrode that's bridged to the reference is flat, unless that check is off"
    with scenarios {
  lines = [samples_by_channel([m1, m1]), marker(2)]
  with_server(() => {
    expect play(Setup {}, lines) == [rejected(2, "flat", ["Cz"])]
    expect play(Setup { flat: "null" }, lines)[0] == trial(2, "[[0,0,0,0],[0,0,0,0]]")
  })
}

test "a bridged electrode is judged by flat and flat_samples, whatever its offset" with scenarios {
  just_flat = [samples_by_channel([[100, 102, 109, 104.499], m1]), marker(2)]
  nearly_flat = [samples_by_channel([[100, 102, 109, 104.5], m1]), marker(2)]
  with_server(() => {
    expect play(Setup {}, just_flat) == [rejected(2, "flat", ["Cz"])]
    expect play(Setup {}, nearly_flat)[0] == trial(2, "[[0,0,0,0.5],[0,0,0,0]]")
    expect play(Setup { flat_samples: "3" }, nearly_flat) == [rejected(2, "flat", ["Cz"])]
  })
}

test "a bridged electrode is let through if it's unchecked or left out" with scenarios {
  setup = Setup { channels: ["Cz", "Pz", "M1"] }
  block = samples_by_channel([m1, [0, 4, 8, 6], m1])
  with_server(() => {
    expect play(setup, [block, marker(2)]) == [rejected(2, "flat", ["Cz"])]
    expect play(Setup { ..setup, unchecked: `["Cz"]` }, [block, marker(2)])[0]
      == trial(2, "[[0,0,0,0],[-1,1,-2,1],[0,0,0,0]]")
    expect play(setup, [exclude("Cz"), block, marker(2)])[0]
      == trial(2, "[null,[-1,1,-2,1],[0,0,0,0]]")
  })
}

test "dead and bridged electrodes are listed together, once each and in order" with scenarios {
  setup = Setup { channels: ["Cz", "Pz", "M1"] }
  dead = List.filled(4, 7.0)
  with_server(() => {
    expect play(setup, [samples_by_channel([m1, dead, m1]), marker(2)])
      == [rejected(2, "flat", ["Cz", "Pz"])]
    expect play(setup, [samples_by_channel([dead, m1, m1]), marker(2)])
      == [rejected(2, "flat", ["Cz", "Pz"])]
    expect play(setup, [samples_by_channel([dead, m1, dead]), marker(2)])
      == [rejected(2, "flat", ["Cz", "M1"])]
  })
}

test "two references may read alike, but another channel can't read their mean" with scenarios {
  mastoids = Setup { channels: ["Cz", "M1", "M2"], reference: ["M1", "M2"] }
  with_server(() => {
    expect play(mastoids, [samples_by_channel([[0, 4, 8, 6], m1, m1]), marker(2)])[0]
      == trial(2, "[[-1,1,-2,1],[0,0,0,0],[0,0,0,0]]")
    expect play(mastoids, [samples_by_channel([[0, 3, 6, 5], m1, [0, 4, 3, 6]]), marker(2)])
      == [rejected(2, "flat", ["Cz"])]
  })
}

test "a channel is flat if it reads the same as what remains of the reference" with scenarios {
  setup = Setup { channels: ["Cz", "M1", "M2", "Oz"], reference: ["M1", "M2", "Oz"] }
  block = samples_by_channel([[0, 3, 6, 5], m1, [0, 4, 3, 6], [0, 6, 0, 2]])
  with_server(() => {
    expect play(setup, [block, marker(2)])[0]
      == trial(2, "[[0.5,-0.5,2.5,1.5],[1,-1,6,1],[0,0,-1,2],[-1,1,-5,-3]]")
    expect play(setup, [block, exclude("Oz"), marker(2)]) == [rejected(2, "flat", ["Cz"])]
  })
}
