// Several recorders at once, and ones that stall or leave.
import tasks
import server/scenarios { wait, write_bytes }
import ./recorder {
  Setup, as_text, average, error, marker_and_window, play, send, send_text, set_up, status,
  with_server,
}

test "recorders that stream at the same time each get their own averages" with scenarios {
  with_server(() => {
    replies = simulate(only: [], () => tasks.map_index(3, i => {
      name = "recorder-{i}"
      set_up(Setup {}, on: name)
      _ = send(marker_and_window(2, 10 * (i + 1)), on: name)
      send(marker_and_window(6, 2), on: name)[1]
    }))

    expect replies == [6, 11, 16].map(peak => average(2, "[[0,0,{peak},0],[0,0,0,0]]"))
  })
}

test "a recorder that stops reading doesn't hold up another" with scenarios {
  with_server(() => {
    set_up(Setup {}, on: "deaf")
    _ = write_bytes("deaf", as_text([status]).repeat(2000), 0s)
    wait(1s)
    expect play(Setup {}, marker_and_window(2, 10))[1] == average(1, "[[0,0,10,0],[0,0,0,0]]")
  })
}

test "a recorder that takes no replies for a minute is dropped" with scenarios {
  with_server(() => {
    for name in ["slow", "deaf"] {
      set_up(Setup {}, on: name)
      _ = write_bytes(name, as_text([status]).repeat(2000), 0s)
    }

    wait(55s)
    expect not write_bytes("slow", "", 1s).is_closed()
    wait(10s)
    expect write_bytes("deaf", "", 1s).is_closed()
  })
}

test "a recorder that drops its connection in the middle of a line starts afresh" with scenarios {
  with_server(() => {
    set_up(Setup {})
    _ = send(marker_and_window(2, 10))
    expect send_text(`{"type":"samples","first":4,"rows":[[1,`) == []
    scenarios.close("recorder")
    expect play(Setup {}, marker_and_window(2, 4))[1] == average(1, "[[0,0,4,0],[0,0,0,0]]")
  })
}

const silent_too_long: Text = error("the connection was silent for too long")

test "a session may pause for up to an hour, and a stranger for a minute" with scenarios {
  with_server(() => {
    set_up(Setup {})
    expect send_text("", on: "stranger") == []
    wait(61s)
    expect send_text("", on: "stranger") == [silent_too_long]
    wait(58m)
    expect send_text("") == []
    wait(1m)
    expect send_text("") == [silent_too_long]
  })
}

test "a line that's left unfinished for a minute ends its session" with scenarios {
  with_server(() => {
    set_up(Setup {})
    expect send_text(`{"type":"sta`) == []
    wait(55s)
    expect send_text("") == []
    wait(5s)
    expect send_text("") == [silent_too_long]
  })
}
