// What a recorder gets when the server is told to shut down.
import net
import tasks
import server/listener
import server/scenarios { checkpoint, send_sigterm, wait }
import ./recorder {
  Setup, as_text, end, error, gist, marker, samples, send_text, set_up, status, with_server,
}

const shutting_down: Text = error("the server is shutting down")

test "a shutdown tells an idle recorder, and doesn't wait for it" with scenarios {
  with_server(() => {
    set_up(Setup {})
    since = checkpoint()
    send_sigterm()
    expect since.exit_codes() == [0]
    expect checkpoint().at - since.at < 1000
    expect send_text("") == [shutting_down]
  })
}

// Sends the lines, and reads 160 KB a second until the connection ends. The server is told to shut
// down after `delay`.
fn read_through_shutdown(lines: [Text], delay: Duration) -> List<Text> {
  socket = net.connect("127.0.0.1", 8090) catch _ { panic("the server is listening") }
  var received = List<u8>()
  _ = tasks.all(
    () => {
      var connection = listener.wrap_outgoing(socket.id(), 30s)
      loop {
        received.append(connection.read_some(16_000) catch _ { break })
        _ = tasks.sleep(100ms)
      }
    },
    () => Net.write(socket, as_text(lines)),
    () => {
      wait(delay)
      send_sigterm()
    },
  )

  received.utf8_lossy().lines().map(line => copy line)
}

// A setup, and then a block that makes this many trials due at once. Each reply has 12 KB.
fn burst(trials: Size) -> List<Text> {
  long = Setup { after: 998, retain: 2000, conditions: `{"tone":2,"word":1}`, flat: "null" }
  rows = List.filled(1000 + trials, "[0,0]").join(",")
  [long.line()] + List.filled_by(trials, at => marker(2 + at)) + [samples(0, "[{rows}]")]
}

test "a shutdown in a long run of trials stops between two of them, and says why" with scenarios {
  with_server(() => {
    replies = read_through_shutdown(burst(100), delay: 1s)
    expect replies.last() == shutting_down
  })
}

// Each is a way to have many replies to send, without waiting for the recorder to send more.
type Backlog = trials | late_trials | missed_markers | answers_to_end | statuses | errors

fn Backlog.session(self) -> List<Text> {
  trials = burst(40)
  name = "n".repeat(64)
  wordy = Setup { conditions: "\{\"{name}\":2,\"deviant\":1}" }
  markers = List.filled_by(8000, at => marker(at, name))
  lines: List<Text> = match self {
    :trials => trials
    :late_trials => [trials[0]] + trials[1..].reversed()
    :missed_markers => [wordy.line(), samples(9000, "[[0,0]]")] + markers
    :answers_to_end => [wordy.line()] + markers
    :statuses => [wordy.line()] + List.filled(4000, status)
    :errors => [Setup {}.line()] + markers
  }

  lines + [end]
}

test "whenever a shutdown comes, a recorder gets whole answers and then a summary or the reason"
    with scenarios {
  lines = each(Backlog.all).session()
  with_server(() => {
    whole = read_through_shutdown(lines, delay: 20s)
    expect gist(whole.last_items(1)) == ["summary"]
    for delay in [50ms, 720ms, 1.5s] {
      scenarios.start([])
      replies = read_through_shutdown(lines, delay)
      cut = replies.size - 1
      expect replies[cut] == shutting_down
      expect replies[..cut] == whole[..cut]
      expect not whole[cut].starts_with(`{"type":"average"`)
    }

    // One that's nearly done is allowed to finish.
    scenarios.start([])
    time_to_read = 100ms * (whole.sum(line => line.size + 1) / 16_000)
    expect read_through_shutdown(lines, delay: time_to_read - 1.5s) == whole
  })
}
