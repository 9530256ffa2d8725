// Blocks of samples: how they're numbered, and which are refused.
import server/scenarios
import ./recorder {
  Setup, ask_next_sample, end, error, gist, marker, marker_and_window, rejected, samples, send,
  set_up, trial, with_server,
}

test "samples may skip ahead, but can't go back" with scenarios {
  with_server(() => {
    set_up(Setup { retain: 6 })
    expect send([samples(0, "[[1,2],[3.5,-4e-1]]")]) == []
    expect ask_next_sample() == 2
    expect send([samples(1, "[[1,2],[3,4]]")])
      == [error("samples can't go back: the next one is 2")]
    expect send([samples(10, "[[1,2]]")]) == []
    expect ask_next_sample() == 11
  })
}

test "a block with no rows does nothing, wherever it claims to start" with scenarios {
  with_server(() => {
    set_up(Setup {})
    expect send([samples(0, "[[1,2],[3,4]]")]) == []
    for first in [0, 2, 50] { expect send([samples(first, "[]")]) == [] }
    expect ask_next_sample() == 2
  })
}

test "the last sample number can be used, and then no more" with scenarios {
  with_server(() => {
    set_up(Setup {})
    expect gist(send(marker_and_window(999_999_999_999_998, 1)))
      == ["trial 999999999999998", "enough"]
    expect send([samples(999_999_999_999_999, "[[1,2]]")])
      == [error("samples can't go back: the next one is 1000000000000000")]
    expect send([marker(999_999_999_999_999)]) == []
    expect gist(send([end])) == ["rejected 999999999999999 incomplete", "summary"]
  })
}

test "a block with one bad row is refused whole" with scenarios {
  with_server(() => {
    set_up(Setup {})
    expect send([samples(0, "[[1,2],[3]]")])
      == [error("each row must have 2 values, one for each channel")]
    expect send([samples(0, "[[1,2],[3,10000000.001]]")])
      == [error(`"rows[1][1]": must be -10000000.0 to 10000000.0`)]
    expect send([samples(0, `[[1,2],[3,"NaN"]]`)])
      == [error(`"rows[1][1]": must be a finite number`)]
    expect send([samples(999_999_999_999_999, "[[1,2],[3,4]]")])
      == [error("a sample's number may be at most 999999999999999")]
    expect ask_next_sample() == 0
  })
}

test "a block with NaN or an infinity is refused whole, with advice that works" with scenarios {
  reading = each("NaN", "Infinity", "-Infinity")
  with_server(() => {
    set_up(Setup { channels: ["Cz"], reference: [] })
    [reply] = send([samples(0, "[[0],[{reading}]]")]) else panic("there's one reply")
    expect gist([reply]) == ["error"]
    expect reply.contains("finite") and reply.contains("skip")
    expect not reply.contains("null") and not reply.contains("string")
    expect ask_next_sample() == 0

    expect send([samples(0, "[[0]]"), samples(2, "[[0]]")]) == []
    expect ask_next_sample() == 3
  })
}

test "a refused block may be corrected before the next one" with scenarios {
  with_server(() => {
    set_up(Setup {})
    expect gist(send([marker(2), samples(0, "[[0,0],[2]]")])) == ["error"]
    expect send([samples(0, "[[0,0],[2,1]]"), samples(2, "[[5,0],[3,1]]")])[0]
      == trial(2, "[[-0.5,0.5,4.5,1.5],[0,0,0,0]]")
  })
}

test "a refused block's samples are lost once the next block is taken" with scenarios {
  with_server(() => {
    set_up(Setup {})
    expect gist(send([marker(2), samples(0, "[[0,0],[2]]")])) == ["error"]
    expect send([samples(2, "[[5,0],[3,1]]")]) == [rejected(2, "incomplete", [])]
    expect send([samples(0, "[[0,0],[2,1]]")])
      == [error("samples can't go back: the next one is 4")]
    expect send([marker(2)]) == [error("the tone marker at 2 was already sent")]
  })
}
