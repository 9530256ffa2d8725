// Plays a recorder against the real main, on a simulated network and clock. Each other file in this
// folder tests one subject with these helpers, and a new test usually looks like this:
//
//     test "an electrode that sticks is flat" with scenarios {
//       with_server(() => {
//         expect play(Setup {}, [samples(0, "[[7,0],[7,1],[7,0],[7,1]]"), marker(2)])
//           == [rejected(2, "flat", ["Cz"])]
//       })
//     }
//
// To see which message each reply follows, call `set_up` and then `send`, in place of `play`.
import json
import server/scenarios { write_bytes }
import ../main

// These talk to the server. Each reply comes back just as it was sent, less its line feed.

pub fn with_server(scene: fn()) {
  scenarios.run(main.main, settings: ["--listen", "127.0.0.1:8090"], scene)
}

// Plays a new session, and returns its replies but for those that only confirm a message.
pub fn play(setup: Setup, lines: [Text]) -> List<Text> {
  set_up(setup)
  replies = send(lines)
  scenarios.close("recorder")
  replies.filter(reply => gist([reply]) is not ["excluded" | "restored"])
}

// Starts a session on the named connection, which stays open.
pub fn set_up(setup: Setup, on: Str = "recorder") {
  expect send([setup.line()], on)
    == [message("ready", "\"trial_size\":{setup.before + setup.after}")]
}

pub fn send(lines: [Text], on: Str = "recorder") -> List<Text> { send_text(as_text(lines), on) }

// Adds no line feed, so it can send part of a line, or with "" only listen.
pub fn send_text(text: Str, on: Str = "recorder") -> List<Text> {
  write_bytes(on, text, 1s).bytes().utf8_lossy().lines().map(line => copy line)
}

// Sends a line on a new connection, and returns the reply, after which the server has to close it.
pub fn last_words(line: Str) -> Text {
  reply = write_bytes("new", "{line}\n", 1s)
  expect reply.is_closed()
  scenarios.close("new")
  copy reply.bytes().utf8_lossy().trim()
}

pub fn ask_next_sample() -> Int {
  json.parse(send([status])[0]).at("next_sample").int() catch _ { panic("no status") }
}

// These build what a recorder sends.

// The fields from `conditions` on are written in JSON, so that a test can send a null or a mistake.
// One that's none is left out.
pub data Setup {
  channels: List<Text> = ["Cz", "M1"],
  reference: List<Text> = ["M1"],
  before: Int = 2,
  after: Int = 2,
  retain: Int = 20,
  conditions: Text = `{"tone":1}`,
  delays: Text? = none,
  flat: Text? = none,
  flat_samples: Text? = none,
  jump: Text? = none,
  blink: Text? = none,
  drift: Text? = none,
  unchecked: Text? = none,
  blink_channels: Text? = none,
  essential: Text? = none,
}

pub fn Setup.line(self) -> Text {
  fields = "\"channels\":{json.encode(@channels)},\"reference\":{json.encode(@reference)},"
    + "\"before\":{@before},\"after\":{@after},\"retain\":{@retain},\"conditions\":{@conditions}"
    + optional_field("delays", @delays)
    + optional_field("flat", @flat)
    + optional_field("flat_samples", @flat_samples)
    + optional_field("jump", @jump)
    + optional_field("blink", @blink)
    + optional_field("drift", @drift)
    + optional_field("unchecked", @unchecked)
    + optional_field("blink_channels", @blink_channels)
    + optional_field("essential", @essential)
  message("setup", fields)
}

pub fn samples(first: Int, rows: Str) -> Text {
  message("samples", "\"first\":{first},\"rows\":{rows}")
}

// The same message, from a list of readings for each channel.
pub fn samples_by_channel(channels: [List<F64>], first: Int = 0) -> Text {
  rows = List.filled_by(channels[0].size, at => channels.map(readings => readings[at]))
  samples(first, json.encode(rows))
}

// The readings of a healthy electrode.
pub fn lively(size: Size) -> List<F64> { List.filled_by(size, at => F64(3 * (at % 2))) }

pub fn marker(sample: Int, condition: Str = "tone") -> Text {
  message("marker", marker_fields(sample, condition))
}

// A marker and its window for the usual setup, in which Cz rises to `peak` above M1 at the marker.
pub fn marker_and_window(sample: Int, peak: Int, condition: Str = "tone") -> List<Text> {
  [marker(sample, condition), samples(sample - 2, "[[0,0],[1,1],[{peak},0],[1,1]]")]
}

pub fn exclude(channel: Str, from: Int = 0) -> Text {
  message("exclude", "\"channel\":\"{channel}\",\"from\":{from}")
}

pub fn restore(channel: Str, from: Int = 0) -> Text {
  message("restore", "\"channel\":\"{channel}\",\"from\":{from}")
}

pub const status: Text = `{"type":"status"}`
pub const end: Text = `{"type":"end"}`

pub fn as_text(lines: [Text]) -> Text { lines.map(line => "{line}\n").join("") }

// These build what the server should reply. Write `values` without trailing zeros, as in
// "[[-0.5,2],null]".

pub fn trial(sample: Int, values: Str, condition: Str = "tone") -> Text {
  message("trial", "{marker_fields(sample, condition)},{values_field(values)}")
}

pub fn average(trials: Int, values: Str, condition: Str = "tone", counts: Text? = none) -> Text {
  heading = "\"condition\":\"{condition}\",\"trials\":{trials}" + optional_field("counts", counts)
  message("average", "{heading},{values_field(values)}")
}

pub fn rejected(sample: Int, reason: Str, channels: List<Text>, condition: Str = "tone") -> Text {
  why = "\"reason\":\"{reason}\",\"channels\":{json.encode(channels)}"
  message("rejected", "{marker_fields(sample, condition)},{why}")
}

pub const enough: Text = `{"type":"enough"}`

pub fn error(problem: Str) -> Text { message("error", "\"message\":{json.quote(problem)}") }

// Each reply's type and, where it has them, its sample and its reason. Averages are left out.
pub fn gist(replies: [Text]) -> List<Text> {
  replies.filter(line => not line.starts_with(`{"type":"average"`)).map(line => {
    reply = json.parse(line) catch _ { panic("a reply isn't JSON") }
    parts = ["type", "sample", "reason"].map(name => reply.at(name))
    parts.filter_map(part => part.as_text() else part.as_int().map(n => "{n}")).join(" ")
  })
}

fn message(kind: Str, fields: Str) -> Text { "\{\"type\":\"{kind}\",{fields}}" }

fn optional_field(name: Str, value: Text?) -> Text {
  if value is some(written) { ",\"{name}\":{written}" } else { "" }
}

fn marker_fields(sample: Int, condition: Str) -> Text {
  "\"sample\":{sample},\"condition\":\"{condition}\""
}

fn values_field(values: Str) -> Text {
  waves = json.decode<List<List<F64>?>>(values) catch _ { panic("the values aren't waves") }
  places = waves.map(place => {
    wave = place else return "null"
    "[{wave.map(value => value.to_fixed(3)).join(",")}]"
  })

  "\"values\":[{places.join(",")}]"
}
