// These tests run the real main on a simulated network and clock.
import json
import server/scenarios { checkpoint, send_sigterm, wait, write_bytes }

fn with_server(scenario: fn()) {
  scenarios.run(main, settings: ["--listen", "127.0.0.1:8090"], scenario)
}

// Sends a line on the named connection, which stays open, and returns the lines that come back.
fn send(line: Str, on: Str = "recorder") -> List<Text> { exchange("{line}\n", on) }

fn exchange(text: Str, on: Str = "recorder") -> List<Text> {
  write_bytes(on, text, 1s).bytes().utf8_lossy().lines().map(line => copy line)
}

// Sends a line on a new connection, and returns the reply, after which the server has to close it.
fn last_words(line: Str) -> Text {
  reply = write_bytes("new", "{line}\n", 1s)
  expect reply.is_closed()
  scenarios.close("new")
  copy reply.bytes().utf8_lossy().trim()
}

fn error(message: Str) -> Text { `{"type":"error","message":` + json.quote(message) + "}" }

const setup = `{"type":"setup","channels":["Cz","M1"],"before":2,"after":2,"retain":6,`
  + `"conditions":{"standard":2,"deviant":1}}`

const ready = `{"type":"ready","trial_size":4}`

test "a session is set up once" with scenarios {
  with_server(() => {
    expect send(setup) == [ready]
    expect send(setup) == [error("the session is already set up")]
  })
}

test "a connection that doesn't begin with a good setup is closed" with scenarios {
  with_server(() => {
    expect last_words(`{"type":"end"}`) == error("the first message must be a setup")
    expect last_words(setup.replace(`"retain":6`, `"retain":3`))
      == error("retain must be at least before + after")
    expect last_words("hello") == error("must be JSON, but has a syntax error at byte 0")
    expect last_words(setup.replace("retain", "retian"))
      == error("line 1: retian isn't allowed here. Did you mean retain?")
    expect last_words(setup.replace("deviant", "standard"))
      == error(`"conditions.*": appears twice`)
    expect last_words(setup.replace(`"before":2`, `"before":0`))
      == error(`"before": must be 1 to 1000000`)
  })
}

test "a bad line later on is refused, and the session goes on" with scenarios {
  with_server(() => {
    expect send(setup) == [ready]
    expect send(`{"type":"dance"}`) == [error(`"type": must be setup, samples, status or end`)]
    expect send("x".repeat((1 << 20) + 1)) == [error("a line may have at most 1048576 bytes")]
    expect send(setup) == [error("the session is already set up")]
  })
}

fn samples(first: Int, rows: Str) -> Text {
  `{"type":"samples","first":` + "{first},\"rows\":{rows}}"
}

fn next_sample() -> Int {
  json.parse(send(`{"type":"status"}`)[0]).at("next_sample").int() catch _ { panic("no status") }
}

test "samples may skip ahead, but can't go back" with scenarios {
  with_server(() => {
    expect send(setup) == [ready]
    expect send(samples(0, "[[1,2],[3.5,-4e-1]]")) == []
    expect next_sample() == 2
    expect send(samples(1, "[[1,2],[3,4]]")) == [error("samples can't go back: the next one is 2")]
    expect send(samples(10, "[[1,2]]")) == []
    expect next_sample() == 11
  })
}

test "a block with one bad row is refused whole" with scenarios {
  with_server(() => {
    expect send(setup) == [ready]
    expect send(samples(0, "[[1,2],[3]]"))
      == [error("each row must have 2 values, one for each channel")]
    expect send(samples(0, "[[1,2],[3,10000000.001]]"))
      == [error(`"rows[1][1]": must be -10000000.0 to 10000000.0`)]
    expect send(samples(0, `[[1,2],[3,"NaN"]]`)) == [error(`"rows[1][1]": must be a finite number`)]
    expect send(samples(999_999_999_999_999, "[[1,2],[3,4]]"))
      == [error("a sample's number may be at most 999999999999999")]
    expect next_sample() == 0
  })
}

test "a session may pause for up to an hour, and a stranger for a minute" with scenarios {
  with_server(() => {
    silent = error("the connection was silent for too long")
    expect send(setup) == [ready]
    expect exchange("", on: "stranger") == []
    wait(61s)
    expect exchange("", on: "stranger") == [silent]
    wait(58m)
    expect exchange("") == []
    wait(1m)
    expect exchange("") == [silent]
  })
}

test "a shutdown tells an idle recorder, and doesn't wait for it" with scenarios {
  with_server(() => {
    expect send(setup) == [ready]
    since = checkpoint()
    send_sigterm()
    expect since.exit_codes() == [0]
    expect checkpoint().at - since.at < 1000
    expect exchange("") == [error("the server is shutting down")]
  })
}
