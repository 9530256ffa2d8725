// These tests run the real main on a simulated network and clock.
import json
import net
import tasks
import server/listener
import server/scenarios { checkpoint, send_sigterm, wait, write_bytes }

fn with_server(scenario: fn()) {
  scenarios.run(main, settings: ["--listen", "127.0.0.1:8090"], scenario)
}

// Sends a line on the named connection, which stays open, and returns the lines that come back.
fn send(line: Str, on: Str = "recorder") -> List<Text> { exchange("{line}\n", on) }

fn exchange(text: Str, on: Str = "recorder") -> List<Text> {
  write_bytes(on, text, 1s).bytes().utf8_lossy().lines().map(line => copy line)
}

fn error(message: Str) -> Text { `{"type":"error","message":` + json.quote(message) + "}" }

const setup = `{"type":"setup","channels":["Cz","M1"],"before":2,"after":2,"retain":6,`
  + `"reference":["M1"],"conditions":{"standard":2,"deviant":1}}`

const ready = `{"type":"ready","trial_size":4}`

fn samples(first: Int, rows: Str) -> Text {
  `{"type":"samples","first":` + "{first},\"rows\":{rows}}"
}

fn marker(sample: Int, condition: Str = "standard") -> Text {
  `{"type":"marker","sample":` + "{sample},\"condition\":\"{condition}\"}"
}

// Each reply's type and, where it has them, its sample and its reason. Averages are left out.
fn gist(replies: [Text]) -> List<Text> {
  replies.filter(line => not line.starts_with(`{"type":"average"`)).map(line => {
    reply = json.parse(line) catch _ { panic("a reply isn't JSON") }
    parts = ["type", "sample", "reason"].map(name => reply.at(name))
    parts.filter_map(part => part.as_text() else part.as_int().map(n => "{n}")).join(" ")
  })
}

test "a shutdown tells an idle recorder, and doesn't wait for it" with scenarios {
  with_server(() => {
    expect send(setup) == [ready]
    since = checkpoint()
    send_sigterm()
    expect since.exit_codes() == [0]
    expect checkpoint().at - since.at < 1000
    expect exchange("") == [error("the server is shutting down")]
  })
}

// Sends the lines, and reads 160 KB a second until the connection ends. The server is told to shut
// down after `delay`.
fn read_through_shutdown(lines: [Text], delay: Duration) -> List<Text> {
  socket = net.connect("127.0.0.1", 8090) catch _ { panic("the server is listening") }
  var received = List<u8>()
  _ = tasks.all(
    () => {
      var connection = listener.wrap_outgoing(socket.id(), 30s)
      loop {
        received.append(connection.read_some(16_000) catch _ { break })
        _ = tasks.sleep(100ms)
      }
    },
    () => Net.write(socket, lines.join("\n") + "\n"),
    () => {
      wait(delay)
      send_sigterm()
    },
  )

  received.utf8_lossy().lines().map(line => copy line)
}

// A setup, and then a block that makes this many trials due at once. Each reply has 12 KB.
fn burst(trials: Size) -> List<Text> {
  long_setup = setup.replace(`"after":2,"retain":6`, `"after":998,"retain":2000,"flat":null`)
  rows = List.filled(1000 + trials, "[0,0]").join(",")
  [long_setup] + List.filled_by(trials, at => marker(2 + at)) + [samples(0, "[{rows}]")]
}

test "a shutdown in a long run of trials stops between two of them, and says why" with scenarios {
  with_server(() => {
    replies = read_through_shutdown(burst(100), delay: 1s)
    expect replies.last() == error("the server is shutting down")
  })
}

// Each is a way to have many replies to send, without waiting for the recorder to send more.
type Backlog = trials | late_trials | missed_markers | answers_to_end | statuses | errors

fn Backlog.session(self) -> List<Text> {
  trials = burst(40)
  name = "n".repeat(64)
  long_setup = setup.replace("standard", name)
  markers = List.filled_by(8000, at => marker(at, name))
  lines: List<Text> = match self {
    :trials => trials
    :late_trials => [trials[0]] + trials[1..].reversed()
    :missed_markers => [long_setup, samples(9000, "[[0,0]]")] + markers
    :answers_to_end => [long_setup] + markers
    :statuses => [long_setup] + List.filled(4000, Text(`{"type":"status"}`))
    :errors => [setup] + markers
  }

  lines + [`{"type":"end"}`]
}

test "whenever a shutdown comes, a recorder gets whole answers and then a summary or the reason"
    with scenarios {
  lines = each(Backlog.all).session()
  with_server(() => {
    whole = read_through_shutdown(lines, delay: 20s)
    expect gist(whole.last_items(1)) == ["summary"]
    for delay in [50ms, 720ms, 1.5s] {
      scenarios.start([])
      replies = read_through_shutdown(lines, delay)
      cut = replies.size - 1
      expect replies[cut] == error("the server is shutting down")
      expect replies[..cut] == whole[..cut]
      expect not whole[cut].starts_with(`{"type":"average"`)
    }

    // One that's nearly done is allowed to finish.
    scenarios.start([])
    time_to_read = 100ms * (whole.sum(line => line.size + 1) / 16_000)
    expect read_through_shutdown(lines, delay: time_to_read - 1.5s) == whole
  })
}
