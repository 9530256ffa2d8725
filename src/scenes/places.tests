// Who keeps a place when the server is full.
import json
import server/listener
import server/scenarios { wait, write_bytes }
import ../listening
import ../talk
import ./recorder {
  Setup, as_text, ask_next_sample, end, error, last_words, marker, samples, send, send_text, set_up,
}

// A scene has no limit on memory, so this stands in for main on a machine with room for one
// session.
fn serve_one_place() -> u8 {
  has_listened = listener.serve(
    "127.0.0.1",
    8090,
    listener.Options { ..listening.options(), max_connections: 1 },
    _ => {},
    connection => talk.handle_connection(edit connection),
    listening.send_goodbye,
  )
  if has_listened { 0 } else { 1 }
}

const server_is_full: Text = error("the server is full")

test "a recorder keeps its place while it sends a long line at 100 bytes a second" with scenarios {
  scenarios.run(serve_one_place, () => {
    set_up(Setup {})
    line = samples(0, json.encode(List.filled(1300, [1, 2]))).pad_end(7999) + "\n"
    for second in 0..80 {
      expect send_text(line[100 * second..100 * (second + 1)]) == []
      if second is (30 | 70) { expect last_words(Setup {}.line()) == server_is_full }
    }

    expect ask_next_sample() == 1300
  })
}

// A recorder sends this many bytes, and then stops for less than any timeout.
type Spurt { bytes: u8, rest: Rest } where bytes >= 1

table Rest | length: Duration {
  brief    | 0s
  short    | 6s
  long     | 55s
}

test "however a recorder paces its lines, a newcomer is refused and changes none of its replies" (
  spurts: [Spurt; 8],
) with scenarios {
  text = as_text([
    marker(2),
    "not a message",
    samples(0, "[[0,0],[1,1],[9,0],[1,1]]").pad_end(2048),  // The spurts can't get past this.
    end,
  ])
  scenarios.run(serve_one_place, () => {
    undisturbed = send_text("{Setup {}.line()}\n{text}", on: "alone")
    scenarios.close("alone")

    var replies = send([Setup {}.line()]), sent = 0
    for spurt in spurts {
      replies += send_text(text[sent..sent + spurt.bytes])
      sent += spurt.bytes
      wait(spurt.rest.length)
      expect last_words(Setup {}.line()) == server_is_full
    }

    expect replies + send_text(text[sent..]) == undisturbed
  })
}

test "a connection that has sent no setup for 5 seconds gives way" with scenarios {
  setup_line = Setup {}.line()
  so_far = each("", setup_line[..20])
  scenarios.run(serve_one_place, () => {
    expect send_text(so_far, on: "stranger") == []
    wait(3s)
    expect last_words(setup_line) == server_is_full
    wait(2s)
    set_up(Setup {})
    expect write_bytes("stranger", "", 1s).is_closed()
  })
}
