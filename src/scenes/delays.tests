// Conditions whose sound comes some samples after its marker, or before it.
import server/scenarios
import ./recorder {
  Setup, average, end, enough, error, exclude, gist, last_words, marker, play, rejected, restore,
  samples, samples_by_channel, send, set_up, status, trial, with_server,
}

const delayed: Setup = Setup {
  channels: ["Cz"],
  reference: [],
  conditions: `{"tone":1,"word":1}`,
  delays: `{"word":3}`,
}

const furthest: Setup = Setup { ..delayed, delays: `{"tone":-1000000,"word":1000000}` }

const readings: List<F64> = [0, 2, 5, 3, 1, 7, 4, 8, 6, 2, 9, 3]
const block: Text = samples_by_channel([readings])

// A condition's first trial is its average too.
fn trial_and_average(sample: Int, values: Str, condition: Str = "tone") -> List<Text> {
  [trial(sample, values, condition), average(1, values, condition)]
}

test "a delay may be a million samples either way, whatever is retained" with scenarios {
  with_server(() => set_up(furthest))
}

test "a setup is refused for a delay that isn't a whole number in range, or for a bad name"
    with scenarios {
  mistakes: List<(Text, Text)> = [
    (`{"click":1}`, "delays names click, which isn't a condition"),
    (`{"word":1000001}`, `"delays.*": must be -1000000 to 1000000`),
    (`{"word":-1000001}`, `"delays.*": must be -1000000 to 1000000`),
    (`{"word":1.5}`, `"delays.*": must be a whole number`),
    (`{"word":"1"}`, `"delays.*": must be a whole number`),
    (`{"word":null}`, `"delays.*": is null`),
    (`{"word":1.0}`, `"delays.*": must be a whole number, without a point`),
    (`{"word":1,"word":1}`, `"delays.*": appears twice`),
    ("null", `"delays": is null`),
    ("[]", `"delays": must be an object`),
    ("3", `"delays": must be an object`),
  ]
  with_server(() => {
    for (delays, problem) in mistakes {
      expect last_words(Setup { ..delayed, delays }.line()) == error(problem)
    }
  })
}

test "a trial is cut around its sound, and named by its marker" with scenarios {
  with_server(() => {
    set_up(delayed)
    expect send([block]) == []
    expect send([marker(2, "word")]) == trial_and_average(2, "[[1,-1,5,2]]", "word")
    expect send([marker(2)]) == trial_and_average(2, "[[-1,1,4,2]]") + [enough]
    expect send([marker(5, "word")])
      == [trial(5, "[[-2,2,0,-4]]", "word"), average(2, "[[-0.5,0.5,2.5,-1]]", "word")]
    expect send([marker(2, "word")]) == [error("the word marker at 2 was already sent")]
    expect send([end]) == [
      `{"type":"summary","next_sample":12,"waiting":0,"enough":true,"conditions":{`
        + `"tone":{"wanted":1,"accepted":1,"rejected":0,"missed":0},`
        + `"word":{"wanted":1,"accepted":2,"rejected":0,"missed":0}}}`,
    ]
  })
}

test "no delays, or only zeros, leave a window around its marker" with scenarios {
  setup = Setup { ..delayed, delays: each(`{}`, `{"tone":0,"word":0}`) }
  with_server(() => {
    expect play(setup, [block, marker(2, "word")]) == trial_and_average(2, "[[-1,1,4,2]]", "word")
  })
}

test "a sound may come before its marker" with scenarios {
  early = Setup { ..delayed, delays: `{"word":-2}` }
  with_server(() => {
    expect play(early, [block, marker(6, "word"), marker(3, "word")])
      == trial_and_average(6, "[[1,-1,-3,3]]", "word") + [rejected(3, "incomplete", [], "word")]
  })
}

test "a marker waits for the end of its delayed window" with scenarios {
  opening: List<Text> = [marker(2, "word"), samples_by_channel([readings[..6]])]
  with_server(() => {
    expect play(delayed, opening + [end])[0] == rejected(2, "incomplete", [], "word")

    set_up(delayed)
    expect send(opening) == []
    expect send([status])[0].contains(`"waiting":1,`)
    expect send([samples(6, "[[4]]")]) == trial_and_average(2, "[[1,-1,5,2]]", "word")
  })
}

test "two markers with one sound are answered in the order of their own samples" with scenarios {
  with_server(() => {
    expect play(delayed, [marker(5), marker(2, "word"), block])
      == trial_and_average(2, "[[1,-1,5,2]]", "word")
        + trial_and_average(5, "[[1,-1,5,2]]")
        + [enough]
  })
}

test "markers that a skip or the end makes due are answered by sample, and then by arrival"
    with scenarios {
  last: Text = each(samples(100, "[[0]]"), end)
  with_server(() => {
    expect play(delayed, [marker(3), marker(2, "word"), marker(2), last])[..3] == [
      rejected(2, "incomplete", [], "word"),
      rejected(2, "incomplete", []),
      rejected(3, "incomplete", []),
    ]
  })
}

test "a long delay holds up no later marker, however the samples are split" with scenarios {
  split = each(0..12)
  first = samples_by_channel([readings[..split]])
  second = samples_by_channel([readings[split..]], first: split)
  with_server(() => {
    expect play(Setup { ..delayed, retain: 4 }, [marker(2, "word"), marker(3), first, second])
      == trial_and_average(3, "[[-1.5,1.5,-0.5,-2.5]]")
        + trial_and_average(2, "[[1,-1,5,2]]", "word")
        + [enough]
  })
}

fn spiking_samples(at: Size) -> Text {
  samples_by_channel([readings[..at] + [90.0] + readings[at + 1..]])
}

test "the checks look at the delayed window" with scenarios {
  with_server(() => {
    expect play(delayed, [spiking_samples(1), marker(2, "word"), marker(2)])
      == trial_and_average(2, "[[1,-1,5,2]]", "word") + [rejected(2, "jump", ["Cz"])]
    expect play(delayed, [spiking_samples(6), marker(2, "word"), marker(2)])
      == [rejected(2, "jump", ["Cz"], "word")] + trial_and_average(2, "[[-1,1,4,2]]")
  })
}

test "an exclusion counts where it meets the delayed window" with scenarios {
  with_server(() => {
    expect play(delayed, [block, exclude("Cz", 6), marker(2, "word")])
      == [rejected(2, "excluded", ["Cz"], "word")]
    expect play(delayed, [block, exclude("Cz", 0), restore("Cz", 3), marker(2, "word")])
      == trial_and_average(2, "[[1,-1,5,2]]", "word")
  })
}

test "a marker is missed just when its delayed window begins too early" with scenarios {
  with_server(() => {
    set_up(Setup { ..delayed, delays: `{"word":3,"tone":-2}` })
    expect send([samples_by_channel([readings + readings])]) == []  // Samples 4 to 23 are retained.
    expect gist(send([marker(2, "word"), marker(3, "word"), marker(7), marker(8)]))
      == ["missed 2", "trial 3", "missed 7", "trial 8", "enough"]
  })
}

test "a marker is answered even if its sound is outside the sample numbers" with scenarios {
  top = 999_999_999_999_999
  with_server(() => {
    set_up(furthest)
    expect send([marker(top, "word")]) == []
    expect gist(send([marker(0), marker(999_990)])) == ["missed 0", "rejected 999990 incomplete"]
    expect send([samples_by_channel([readings], first: top - 11)]) == []
    expect gist(send([end])) == ["rejected {top} incomplete", "summary"]
  })
}
