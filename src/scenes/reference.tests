// Subtracting the reference, and then each channel's baseline.
import server/scenarios
import ./recorder { Setup, exclude, marker, play, rejected, samples_by_channel, trial, with_server }

test "the reference is the mean of what remains of it, if that's more than half" with scenarios {
  common = Setup { channels: ["Cz", "Pz", "Oz"], reference: ["Cz", "Pz", "Oz"] }
  oz: List<F64> = each([0, 900, -900, 0], [7, 7, 7, 7])
  lines = [samples_by_channel([[0, 2, 5, 3], [0, 4, 8, 6], oz]), exclude("Oz"), marker(2)]
  with_server(() => {
    expect play(common, lines)[0] == trial(2, "[[0.5,-0.5,-1,-1],[-0.5,0.5,1,1],null]")
    expect play(Setup { ..common, reference: ["Pz", "Oz"] }, lines)
      == [rejected(2, "excluded", ["Oz"])]
  })
}

test "a jump on a lone reference is reported on the other channels, even if it's unchecked"
    with scenarios {
  setup = Setup { channels: ["Cz", "Pz", "M1"] }
  lines = [samples_by_channel([[0, 2, 5, 3], [0, 4, 8, 6], [0, 1, 90, 91]]), marker(2)]
  with_server(() => {
    expect play(setup, lines) == [rejected(2, "jump", ["Cz", "Pz"])]
    expect play(Setup { ..setup, unchecked: `["M1"]` }, lines)
      == [rejected(2, "jump", ["Cz", "Pz"])]
  })
}

test "half a nanovolt of baseline rounds up, on either side of zero" with scenarios {
  cz_alone = Setup { channels: ["Cz"], reference: [] }
  with_server(() => {
    expect play(cz_alone, [samples_by_channel([[0, 0.001, 5, 3]]), marker(2)])[0]
      == trial(2, "[[-0.001,0,4.999,2.999]]")
    expect play(cz_alone, [samples_by_channel([[0, -0.001, 5, 3]]), marker(2)])[0]
      == trial(2, "[[0,-0.001,5,3]]")
  })
}
