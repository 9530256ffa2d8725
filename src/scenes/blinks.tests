// Blinks, and the channels where they're looked for.
import server/scenarios
import ./recorder {
  Setup, error, exclude, gist, last_words, lively, marker, play, rejected, samples,
  samples_by_channel, set_up, trial, with_server,
}

test "a setup can't look for blinks only on its lone reference, which is all zeros" with scenarios {
  with_server(() => {
    expect last_words(Setup { blink_channels: `["M1"]` }.line()) == error(
      "there must be a blink channel that isn't a lone reference. "
        + "Setting blink to null turns the check off"
    )
  })
}

test "a setup whose blink check could never fire is refused, with advice that works"
    with scenarios {
  blind = each(
    Setup { unchecked: `["Cz"]` },
    Setup { unchecked: `["Cz"]`, blink_channels: "null" },
    Setup { blink_channels: `["M1"]` },
    Setup { blink_channels: "[]" },
    Setup { unchecked: `["Cz","M1"]` },
    Setup { channels: ["M1"] },
  )
  with_server(() => {
    reply = last_words(blind.line())
    expect gist([reply]) == ["error"] and reply.contains("blink") and reply.contains("null")
    set_up(Setup { ..blind, blink: "null" })
  })
}

test "one blink channel is enough, if it isn't the lone reference" with scenarios {
  sighted = each(
    Setup { blink_channels: "null" },
    Setup { unchecked: `["M1"]` },
    Setup { unchecked: `["Cz"]`, reference: [] },
    Setup { unchecked: `["Cz"]`, reference: ["Cz", "M1"] },
  )
  with_server(() => set_up(sighted))
}

test "a trial that could no longer show a blink is rejected as excluded" with scenarios {
  at_oz = Setup { channels: ["Cz", "Pz", "Oz"], reference: [], blink_channels: `["Oz"]` }
  at_both = Setup { ..at_oz, blink_channels: `["Pz","Oz"]` }
  lines = [samples(0, "[[0,0,0],[2,4,900],[5,8,-900],[3,6,0]]"), exclude("Oz"), marker(2)]
  with_server(() => {
    accepted = trial(2, "[[-1,1,4,2],[-2,2,6,4],null]")
    expect play(at_oz, lines) == [rejected(2, "excluded", ["Oz"])]
    expect play(Setup { ..at_oz, blink: "null" }, lines)[0] == accepted
    expect play(at_both, lines)[0] == accepted
    expect play(Setup { ..at_both, reference: ["Pz"] }, lines) == [rejected(2, "excluded", ["Oz"])]
  })
}

const eyes_as_reference: Setup = Setup {
  channels: ["Cz", "Fp1", "Fp2"],
  reference: ["Fp1", "Fp2"],
  blink_channels: `["Fp1","Fp2"]`,
}

test "a large blink that cancels on its own channels is a drift on the others" with scenarios {
  eye: List<F64> = [0, 0, 400, 0]
  lines = [samples_by_channel([lively(4), eye, eye]), marker(2)]
  with_server(() => {
    expect play(Setup { ..eyes_as_reference, jump: "null" }, lines)
      == [rejected(2, "drift", ["Cz"])]
  })
}

test "a blink that cancels on its own channels, and is no drift, passes upside down"
    with scenarios {
  eye: List<F64> = [0, 40, 80, 120, 160, 200]
  lines = [samples_by_channel([lively(6), eye, eye]), marker(1)]
  with_server(() => {
    expect play(Setup { ..eyes_as_reference, before: 1, after: 5 }, lines)[0]
      == trial(1, "[[0,-37,-80,-117,-160,-197],[0,0,0,0,0,0],[0,0,0,0,0,0]]")
  })
}
