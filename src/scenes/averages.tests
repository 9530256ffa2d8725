// Each condition's average and counts, and when there's enough.
import server/scenarios { write_bytes }
import ./recorder {
  Setup, as_text, average, end, enough, gist, marker, marker_and_window, rejected, send, set_up,
  status, with_server,
}

const two_conditions: Setup = Setup { retain: 6, conditions: `{"tone":2,"click":1}` }

test "an average has only its own condition's accepted trials" with scenarios {
  with_server(() => {
    set_up(two_conditions)
    expect send(marker_and_window(2, 10))[1] == average(1, "[[0,0,10,0],[0,0,0,0]]")
    expect send(marker_and_window(6, -40, "click"))[1]
      == average(1, "[[0,0,-40,0],[0,0,0,0]]", "click")
    expect send(marker_and_window(10, 900)) == [rejected(10, "jump", ["Cz"])]
    expect send([marker(3)]) == [`{"type":"missed","sample":3,"condition":"tone"}`]
    expect send(marker_and_window(14, 5))[1] == average(2, "[[0,0,7.5,0],[0,0,0,0]]")
    expect send(marker_and_window(18, 5))[1] == average(3, "[[0,0,6.667,0],[0,0,0,0]]")
  })
}

test "enough is said once, when the last condition has its trials" with scenarios {
  with_server(() => {
    set_up(two_conditions)
    expect gist(send(marker_and_window(2, 1))) == ["trial 2"]
    expect gist(send(marker_and_window(6, 1))) == ["trial 6"]
    expect gist(send(marker_and_window(10, 1))) == ["trial 10"]
    expect gist(send(marker_and_window(14, 900, "click"))) == ["rejected 14 jump"]
    expect send(marker_and_window(18, 1, "click"))[1..]
      == [average(1, "[[0,0,1,0],[0,0,0,0]]", "click"), enough]
    expect gist(send(marker_and_window(22, 1, "click"))) == ["trial 22"]
  })
}

test "the status and the summary count each condition's markers" with scenarios {
  with_server(() => {
    set_up(two_conditions)
    _ = send(marker_and_window(2, 1))
    _ = send(marker_and_window(6, 900, "click"))
    _ = send(marker_and_window(10, 1))
    _ = send([marker(3), marker(50)])
    expect send([status]) == [
      `{"type":"status","next_sample":12,"waiting":1,"enough":false,"conditions":{`
        + `"tone":{"wanted":2,"accepted":2,"rejected":0,"missed":1},`
        + `"click":{"wanted":1,"accepted":0,"rejected":1,"missed":0}}}`,
    ]

    expect gist(send(marker_and_window(14, 1, "click"))) == ["trial 14", "enough"]
    last = write_bytes("recorder", as_text([end]), 1s)
    expect last.is_closed()
    expect last.bytes().utf8_lossy().lines()[1]
      == `{"type":"summary","next_sample":16,"waiting":0,"enough":true,"conditions":{`
        + `"tone":{"wanted":2,"accepted":2,"rejected":1,"missed":1},`
        + `"click":{"wanted":1,"accepted":1,"rejected":1,"missed":0}}}`
  })
}
