// When a marker is answered, and which samples it gets.
import server/scenarios
import ./recorder { Setup, end, error, gist, marker, rejected, samples, send, set_up, with_server }

const retains_six: Setup = Setup { retain: 6, conditions: `{"tone":2,"word":1}` }

// Samples in which Cz is the square of the sample's number, and M1 is the number.
fn rising_samples(from: Size, to: Size) -> Text {
  rows = List.filled_by(to - from, at => "[{(from + at) * (from + at)},{from + at}]")
  samples(from, "[{rows.join(",")}]")
}

test "a trial is sent as soon as its marker and its last sample are both there" with scenarios {
  with_server(() => {
    set_up(retains_six)
    expect send([marker(3)]) == []
    expect send([rising_samples(0, 4)]) == []
    expect send([rising_samples(4, 5)]) == [
      `{"type":"trial","sample":3,"condition":"tone",`
        + `"values":[[-1.000,1.000,5.000,11.000],[0.000,0.000,0.000,0.000]]}`,
      `{"type":"average","condition":"tone","trials":1,`
        + `"values":[[-1.000,1.000,5.000,11.000],[0.000,0.000,0.000,0.000]]}`,
    ]
    expect gist(send([marker(2)])) == ["trial 2"]
  })
}

test "a marker is missed once its window's first sample is no longer retained" with scenarios {
  with_server(() => {
    set_up(retains_six)
    expect send([rising_samples(0, 10)]) == []
    expect gist(send([marker(6)])) == ["trial 6"]
    expect send([marker(5)]) == [`{"type":"missed","sample":5,"condition":"tone"}`]
  })
}

test "overlapping trials are all cut from a block longer than what's retained" with scenarios {
  with_server(() => {
    set_up(retains_six)
    for sample in [4, 2, 3] { expect send([marker(sample)]) == [] }
    expect gist(send([rising_samples(0, 20)])) == ["trial 2", "trial 3", "trial 4"]
  })
}

test "a window that the start, a gap or the end cuts short is rejected" with scenarios {
  with_server(() => {
    set_up(retains_six)
    for sample in [1, 5, 21, 22, 23] { expect send([marker(sample)]) == [] }
    expect send([rising_samples(0, 6)]) == [rejected(1, "incomplete", [])]
    expect gist(send([rising_samples(20, 24)]))
      == ["rejected 5 incomplete", "rejected 21 incomplete", "trial 22"]
    expect gist(send([end])) == ["rejected 23 incomplete", "summary"]
  })
}

test "a marker with an unknown condition, or one that's sent again, is refused" with scenarios {
  with_server(() => {
    set_up(retains_six)
    expect send([rising_samples(0, 4)]) == []
    expect send([marker(2, "loud")]) == [error("there's no condition named loud")]
    expect gist(send([marker(2)])) == ["trial 2"]
    expect send([marker(2)]) == [error("the tone marker at 2 was already sent")]
    expect gist(send([marker(2, "word")])) == ["trial 2"]
  })
}
