// Jumps and drifts: how far a channel may move, in one step and over a trial.
import math { tau }
import server/scenarios
import ./recorder {
  Setup, gist, last_words, lively, marker, play, rejected, samples_by_channel, with_server,
}

const eyes_at_fp1: Setup = Setup {
  channels: ["Cz", "Fp1"],
  reference: [],
  blink_channels: `["Fp1"]`,
}

const long: Setup = Setup { ..eyes_at_fp1, before: 25, after: 150, retain: 175 }

// Cz has 280 uV of 60 Hz, from peak to peak.
fn humming_samples(rate: F64) -> Text {
  hum = List.filled_by(175, at => 140.0 * (tau * 60.0 * F64(at) / rate).sin())
  samples_by_channel([hum, lively(175)])
}

test "hum that's a jump at 1,000 Hz passes at 2,048, unless jump is lowered" with scenarios {
  with_server(() => {
    expect play(long, [humming_samples(1000), marker(25)]) == [rejected(25, "jump", ["Cz"])]
    expect gist(play(long, [humming_samples(2048), marker(25)])) == ["trial 25", "enough"]
    expect play(Setup { ..long, jump: "24" }, [humming_samples(2048), marker(25)])
      == [rejected(25, "jump", ["Cz"])]
  })
}

fn climbing_samples() -> Text {
  samples_by_channel([List.filled_by(175, at => F64(20 * at)), lively(175)])
}

test "a large, slow swing outside the blink channels is a drift" with scenarios {
  with_server(() => {
    expect play(long, [climbing_samples(), marker(25)]) == [rejected(25, "drift", ["Cz"])]
  })
}

test "a drift is let through if its check is off, or its channel is unchecked" with scenarios {
  setup = each(Setup { ..long, drift: "null" }, Setup { ..long, unchecked: `["Cz"]` })
  with_server(() => {
    expect gist(play(setup, [climbing_samples(), marker(25)])) == ["trial 25", "enough"]
  })
}

test "the limit on drift has the same range and rounding as the limit on blinks" with scenarios {
  cz_alone = Setup { channels: ["Cz"], reference: [] }
  lines = [samples_by_channel([lively(4)]), marker(2)]
  with_server(() => {
    expect play(Setup { ..cz_alone, drift: "2.9994" }, lines) == [rejected(2, "drift", ["Cz"])]
    for limit in ["2.9996", "10000000"] {
      expect gist(play(Setup { ..cz_alone, drift: limit }, lines)) == ["trial 2", "enough"]
    }

    for limit in ["-0.001", "10000000.001"] {
      expect last_words(Setup { ..cz_alone, drift: limit }.line())
        == last_words(Setup { ..cz_alone, blink: limit }.line()).replace("blink", "drift")
    }
  })
}

test "a drift is a swing of more than 300 uV, and a blink is reported before it" with scenarios {
  setup = Setup { ..eyes_at_fp1, jump: "null" }
  at_limit: List<F64> = [0, 100, 200, 300]
  over_limit: List<F64> = [0, 100, 200, 300.001]
  with_server(() => {
    expect gist(play(setup, [samples_by_channel([at_limit, lively(4)]), marker(2)]))
      == ["trial 2", "enough"]
    expect play(setup, [samples_by_channel([over_limit, lively(4)]), marker(2)])
      == [rejected(2, "drift", ["Cz"])]
    expect play(setup, [samples_by_channel([over_limit, [0, 3, 200, 3]]), marker(2)])
      == [rejected(2, "blink", ["Fp1"])]
  })
}
