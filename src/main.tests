// These tests run the real main on a simulated network and clock.
import json
import net
import tasks
import server/listener
import server/scenarios { checkpoint, send_sigterm, wait, write_bytes }

fn with_server(scenario: fn()) {
  scenarios.run(main, settings: ["--listen", "127.0.0.1:8090"], scenario)
}

// Sends a line on the named connection, which stays open, and returns the lines that come back.
fn send(line: Str, on: Str = "recorder") -> List<Text> { exchange("{line}\n", on) }

fn exchange(text: Str, on: Str = "recorder") -> List<Text> {
  write_bytes(on, text, 1s).bytes().utf8_lossy().lines().map(line => copy line)
}

// Sends a line on a new connection, and returns the reply, after which the server has to close it.
fn last_words(line: Str) -> Text {
  reply = write_bytes("new", "{line}\n", 1s)
  expect reply.is_closed()
  scenarios.close("new")
  copy reply.bytes().utf8_lossy().trim()
}

fn error(message: Str) -> Text { `{"type":"error","message":` + json.quote(message) + "}" }

const setup = `{"type":"setup","channels":["Cz","M1"],"before":2,"after":2,"retain":6,`
  + `"reference":["M1"],"conditions":{"standard":2,"deviant":1}}`

const ready = `{"type":"ready","trial_size":4}`

fn samples(first: Int, rows: Str) -> Text {
  `{"type":"samples","first":` + "{first},\"rows\":{rows}}"
}

fn next_sample() -> Int {
  json.parse(send(`{"type":"status"}`)[0]).at("next_sample").int() catch _ { panic("no status") }
}

fn marker(sample: Int, condition: Str = "standard") -> Text {
  `{"type":"marker","sample":` + "{sample},\"condition\":\"{condition}\"}"
}

// Each reply's type and, where it has them, its sample and its reason. Averages are left out.
fn gist(replies: [Text]) -> List<Text> {
  replies.filter(line => not line.starts_with(`{"type":"average"`)).map(line => {
    reply = json.parse(line) catch _ { panic("a reply isn't JSON") }
    parts = ["type", "sample", "reason"].map(name => reply.at(name))
    parts.filter_map(part => part.as_text() else part.as_int().map(n => "{n}")).join(" ")
  })
}

// Sends a marker and its window, in which Cz rises to `peak` above M1 at the marker.
fn tone(sample: Int, condition: Str, peak: Int, on: Str = "recorder") -> List<Text> {
  rows = "[[0,0],[1,1],[{peak},0],[1,1]]"
  send(marker(sample, condition) + "\n" + samples(sample - 2, rows), on)
}

fn average(condition: Str, trials: Int, peak: Str) -> Text {
  `{"type":"average","condition":`
    + "\"{condition}\",\"trials\":{trials},"
    + `"values":[[0.000,0.000,`
    + peak
    + `,0.000],[0.000,0.000,0.000,0.000]]}`
}

test "recorders that stream at the same time each get their own averages" with scenarios {
  with_server(() => {
    replies = simulate(only: [], () => tasks.map_index(3, i => {
      name = "recorder-{i}"
      expect send(setup, name) == [ready]
      _ = tone(2, "standard", 10 * (i + 1), name)
      tone(6, "standard", 2, name)[1]
    }))

    expect replies == ["6.000", "11.000", "16.000"].map(peak => average("standard", 2, peak))
  })
}

test "a recorder that stops reading doesn't hold up another" with scenarios {
  with_server(() => {
    expect send(setup, on: "deaf") == [ready]
    _ = write_bytes("deaf", (`{"type":"status"}` + "\n").repeat(2000), 0s)
    wait(1s)
    expect send(setup) == [ready]
    expect tone(2, "standard", 10)[1] == average("standard", 1, "10.000")
  })
}

test "a recorder that takes no replies for a minute is dropped" with scenarios {
  with_server(() => {
    for name in ["slow", "deaf"] {
      expect send(setup, on: name) == [ready]
      _ = write_bytes(name, (`{"type":"status"}` + "\n").repeat(2000), 0s)
    }

    wait(55s)
    expect not write_bytes("slow", "", 1s).is_closed()
    wait(10s)
    expect write_bytes("deaf", "", 1s).is_closed()
  })
}

test "a recorder that drops its connection in the middle of a line starts afresh" with scenarios {
  with_server(() => {
    expect send(setup) == [ready]
    _ = tone(2, "standard", 10)
    expect exchange(`{"type":"samples","first":4,"rows":[[1,`) == []
    scenarios.close("recorder")
    expect send(setup) == [ready]
    expect tone(2, "standard", 4)[1] == average("standard", 1, "4.000")
  })
}

test "a session may pause for up to an hour, and a stranger for a minute" with scenarios {
  with_server(() => {
    silent = error("the connection was silent for too long")
    expect send(setup) == [ready]
    expect exchange("", on: "stranger") == []
    wait(61s)
    expect exchange("", on: "stranger") == [silent]
    wait(58m)
    expect exchange("") == []
    wait(1m)
    expect exchange("") == [silent]
  })
}

test "a line that's left unfinished for a minute ends its session" with scenarios {
  with_server(() => {
    expect send(setup) == [ready]
    expect exchange(`{"type":"sta`) == []
    wait(55s)
    expect exchange("") == []
    wait(5s)
    expect exchange("") == [error("the connection was silent for too long")]
  })
}

// A scene has no limit on memory, so this stands in for main on a machine with room for one
// session.
fn serve_one_place() -> u8 {
  has_listened = listener.serve(
    "127.0.0.1",
    8090,
    listener.Options { ..talk.options(), max_connections: 1 },
    _ => {},
    connection => talk.handle_connection(edit connection),
    talk.send_goodbye,
  )
  if has_listened { 0 } else { 1 }
}

const server_is_full: Text = error("the server is full")

test "a recorder keeps its place while it sends a long line at 100 bytes a second" with scenarios {
  scenarios.run(serve_one_place, () => {
    expect send(setup) == [ready]
    line = samples(0, json.encode(List.filled(1300, [1, 2]))).pad_end(7999) + "\n"
    for second in 0..80 {
      expect exchange(line[100 * second..100 * (second + 1)]) == []
      if second is (30 | 70) { expect last_words(setup) == server_is_full }
    }

    expect next_sample() == 1300
  })
}

// A recorder sends this many bytes, and then stops for less than any timeout.
type Spurt { bytes: u8, rest: Rest } where bytes >= 1

table Rest | length: Duration {
  brief    | 0s
  short    | 6s
  long     | 55s
}

test "however a recorder paces its lines, a newcomer is refused and changes none of its replies" (
  spurts: [Spurt; 8],
) with scenarios {
  lines: List<Text> = [
    marker(2),
    "not a message",
    samples(0, "[[0,0],[1,1],[9,0],[1,1]]").pad_end(2048),  // The spurts can't get past this.
    `{"type":"end"}`,
  ]
  text = lines.join("\n") + "\n"
  scenarios.run(serve_one_place, () => {
    undisturbed = exchange("{setup}\n{text}", on: "alone")
    scenarios.close("alone")

    var replies = send(setup), sent = 0
    for spurt in spurts {
      replies += exchange(text[sent..sent + spurt.bytes])
      sent += spurt.bytes
      wait(spurt.rest.length)
      expect last_words(setup) == server_is_full
    }

    expect replies + exchange(text[sent..]) == undisturbed
  })
}

test "a connection that has sent no setup for 5 seconds gives way" with scenarios {
  so_far = each("", setup[..20])
  scenarios.run(serve_one_place, () => {
    expect exchange(so_far, on: "stranger") == []
    wait(3s)
    expect last_words(setup) == server_is_full
    wait(2s)
    expect send(setup) == [ready]
    expect write_bytes("stranger", "", 1s).is_closed()
  })
}

test "a shutdown tells an idle recorder, and doesn't wait for it" with scenarios {
  with_server(() => {
    expect send(setup) == [ready]
    since = checkpoint()
    send_sigterm()
    expect since.exit_codes() == [0]
    expect checkpoint().at - since.at < 1000
    expect exchange("") == [error("the server is shutting down")]
  })
}

// Sends the lines, and reads 160 KB a second until the connection ends. The server is told to shut
// down after `delay`.
fn read_through_shutdown(lines: [Text], delay: Duration) -> List<Text> {
  socket = net.connect("127.0.0.1", 8090) catch _ { panic("the server is listening") }
  var received = List<u8>()
  _ = tasks.all(
    () => {
      var connection = listener.wrap_outgoing(socket.id(), 30s)
      loop {
        received.append(connection.read_some(16_000) catch _ { break })
        _ = tasks.sleep(100ms)
      }
    },
    () => Net.write(socket, lines.join("\n") + "\n"),
    () => {
      wait(delay)
      send_sigterm()
    },
  )

  received.utf8_lossy().lines().map(line => copy line)
}

// A setup, and then a block that makes this many trials due at once. Each reply has 12 KB.
fn burst(trials: Size) -> List<Text> {
  long_setup = setup.replace(`"after":2,"retain":6`, `"after":998,"retain":2000,"flat":null`)
  rows = List.filled(1000 + trials, "[0,0]").join(",")
  [long_setup] + List.filled_by(trials, at => marker(2 + at)) + [samples(0, "[{rows}]")]
}

test "a shutdown in a long run of trials stops between two of them, and says why" with scenarios {
  with_server(() => {
    replies = read_through_shutdown(burst(100), delay: 1s)
    expect replies.last() == error("the server is shutting down")
  })
}

// Each is a way to have many replies to send, without waiting for the recorder to send more.
type Backlog = trials | late_trials | missed_markers | answers_to_end | statuses | errors

fn Backlog.session(self) -> List<Text> {
  trials = burst(40)
  name = "n".repeat(64)
  long_setup = setup.replace("standard", name)
  markers = List.filled_by(8000, at => marker(at, name))
  lines: List<Text> = match self {
    :trials => trials
    :late_trials => [trials[0]] + trials[1..].reversed()
    :missed_markers => [long_setup, samples(9000, "[[0,0]]")] + markers
    :answers_to_end => [long_setup] + markers
    :statuses => [long_setup] + List.filled(4000, Text(`{"type":"status"}`))
    :errors => [setup] + markers
  }

  lines + [`{"type":"end"}`]
}

test "whenever a shutdown comes, a recorder gets whole answers and then a summary or the reason"
    with scenarios {
  lines = each(Backlog.all).session()
  with_server(() => {
    whole = read_through_shutdown(lines, delay: 20s)
    expect gist(whole.last_items(1)) == ["summary"]
    for delay in [50ms, 720ms, 1.5s] {
      scenarios.start([])
      replies = read_through_shutdown(lines, delay)
      cut = replies.size - 1
      expect replies[cut] == error("the server is shutting down")
      expect replies[..cut] == whole[..cut]
      expect not whole[cut].starts_with(`{"type":"average"`)
    }

    // One that's nearly done is allowed to finish.
    scenarios.start([])
    time_to_read = 100ms * (whole.sum(line => line.size + 1) / 16_000)
    expect read_through_shutdown(lines, delay: time_to_read - 1.5s) == whole
  })
}
